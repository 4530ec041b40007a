// The matches that lie on each speaker's line.
import ./line { Line, Match }
import ./parallels { Bounds, Voice }
import ./rules
import ./span { Span }

pub data Voices {
  kept: List<Voice>,          // in the order of their first matches
  tolerance: F64,             // how many seconds a match may be from its voice's line
  early_split: Span? = none,  // the start is to be trimmed up to this split
  late_split: Span? = none,   // and the end from this one
  crew: List<Match> = [],     // the matches of the voices beyond those splits
}

// Without --spacing, all the matches have to be on one line.
pub fn Voices.single(fitted: Line, matches: [Match], tolerance: F64) -> Voices {
  claim rules.is_one_line(result, fitted) and identical(result.tolerance, tolerance)
  claim rules.voices_fit(result, matches) and rules.is_unsplit(result, matches)
  claim identical(result.kept[0].matches, matches.filter(found => rules.is_on(result, found)))

  Voices { kept: [Voice { line: fitted, matches: fitted.agreeing(matches, tolerance) }], tolerance }
}

// Returns none if no two matches are on a plausible line.
pub fn Voices.find(matches: [Match], bounds: Bounds) -> Voices? {
  claim if result is some(voiced) {
    identical(voiced.tolerance, bounds.tolerance)
      and voiced.early_split is none
      and voiced.late_split is none
  }

  claim if result is some(voiced) { rules.voices_fit(voiced, matches) }
  claim if result is some(voiced) { rules.are_parallel(voiced, bounds.span) }

  lines = parallels.fit(matches, bounds)
  all = List.filled_by(lines.size, at => voice_on(lines, at, matches, bounds.tolerance))
  kept = all.filter(voice => voice.matches.size > 0).sorted_by(voice => extent(voice.matches).start)
  prove every voice in all { rules.voice_fits(voice, matches, bounds.tolerance) }
  if kept.is_empty() { none } else { Voices { kept, tolerance: bounds.tolerance } }
}

// A match that's on two lines goes to the nearer alone, or it could join them across a gap.
fn voice_on(lines: [Line], at: Int, matches: [Match], tolerance: F64) -> Voice {
  claim rules.voice_fits(result, matches, tolerance)

  Voice {
    line: lines[at],
    matches: lines[at].agreeing(matches, tolerance)
      .filter(found => lines.find_min_by(other => other.miss(found)) == at),
  }
}

// Leaves out the voices beyond each split that's within `fifth` seconds of an end of the overlap.
// The rest are found again by themselves, so that their drift owes nothing to what's trimmed.
pub fn Voices.without_crew(
  self,
  matches: [Match],
  bounds: Bounds,
  overlap: Span,
  fifth: F64,
) -> Voices? {
  proved require identical(@tolerance, bounds.tolerance)
  proved require rules.voices_fit(self, matches), rules.are_parallel(self, bounds.span)
  claim if result is some(voiced) { identical(voiced.tolerance, bounds.tolerance) }
  claim if result is some(voiced) { rules.voices_fit(voiced, matches) }
  claim if result is some(voiced) { rules.are_parallel(voiced, bounds.span) }

  splits = @splits(matches)
  early_split = splits.last_where(split => split.end <= overlap.start + fifth)
  late_split = splits.first_where(split => split.start >= overlap.end - fifth)
  if early_split is none and late_split is none { return self }

  rest =
    try Voices.find(matches.filter(found => not is_beyond(found, early_split, late_split)), bounds)

  crew = @agreeing(matches).filter(found => is_beyond(found, early_split, late_split))
  Voices { ..rest, early_split, late_split, crew }
}

fn is_beyond(found: Match, early_split: Span?, late_split: Span?) -> Bool {
  (early_split is some(early) and found.first < early.end)
    or (late_split is some(late) and found.first > late.start)
}

// Whether a match is a kept voice's.
pub fn Voices.has(self, found: Match) -> Bool {
  claim result == rules.is_on(self, found)

  not is_beyond(found, @early_split, @late_split)
    and @kept.any(voice => voice.line.miss(found) <= @tolerance)
}

pub fn Voices.agreeing(self, matches: [Match]) -> List<Match> {
  matches.filter(found => @has(found))
}

// How many seconds a match is from the nearest line.
pub fn Voices.miss(self, found: Match) -> F64 {
  @kept.map(voice => voice.line.miss(found)).min() else panic("there's a voice")
}

// The one with the most matches, or the earlier in a tie.
pub fn Voices.busiest(self) -> Voice {
  @kept.max_by(voice => voice.matches.size) else panic("there's a voice")
}

// The voice with this number, counting from 1, or the busiest if there's no number.
pub fn Voices.chosen(self, number: Int?) -> Voice? {
  claim if result is some(followed) {
    any at, voice in @kept {
      rules.is_followed(@kept, at, number) and identical(voice, followed)
    }
  }

  claim (result is none) == (number is some(n) and not (1 <= n <= @kept.size))

  wanted = number else return @busiest()
  if 1 <= wanted <= @kept.size { @kept[wanted - 1] } else { none }
}

// Each stretch between two neighbouring matches that no voice has a match on each side of, in
// order. A new speaker looks just like lost samples, until an earlier one is heard again.
pub fn Voices.splits(self, matches: [Match]) -> List<Span> {
  claim result.is_empty() == rules.is_unsplit(self, matches)

  times = @agreeing(matches).map(found => found.first).sorted_by(time => time)
  prove every found in matches {
    if rules.is_on(self, found) {
      any time in times { identical(time, found.first) }
    }
  }

  prove every time in times {
    any found in matches { rules.is_on(self, found) and identical(time, found.first) }
  }

  unspanned(@kept, times)
}

// The times are in order.
fn unspanned(kept: [Voice], times: [F64]) -> List<Span> {
  claim result.is_empty() == every a in times {
    every b in times {
      if a < b { kept.any(voice => rules.is_heard_around(voice, a)) }
    }
  }

  times
    .filter(time => not kept.any(voice => voice.spans(time)))
    .filter_map(start => times.first_where(time => time > start).map(end => Span { start, end }))
}

// From the earliest match to the latest.
pub fn extent(matches: [Match]) -> Span {
  times = matches.map(found => found.first)
  Span {
    start: times.min() else panic("there's a match"),
    end: times.max() else panic("there's a match"),
  }
}
