// The terms of the claims on `verdict.judge`. They're written from README.md, and call none of the
// code that they check, so that one slip can't change both. Don't merge them with it.
import ./line { Line, Match }
import ./parallels { Voice }
import ./span { Span }
import ./verdict { Evidence, Limits }
import ./voices { Voices }

// The match is within the tolerance of where the line puts that moment in the second track.
pub spec fn is_on_line(fitted: Line, found: Match, tolerance: F64) -> Bool {
  (found.second - (found.first - fitted.offset) * (1.0 + fitted.drift_ppm / 1e6)).abs() <= tolerance
}

// It's on one of the kept voices' lines, and isn't beyond a split that's trimmed.
pub spec fn is_on(voiced: Voices, found: Match) -> Bool {
  voiced.kept.any(voice => is_on_line(voice.line, found, voiced.tolerance))
    and not (voiced.early_split is some(early) and found.first < early.end)
    and not (voiced.late_split is some(late) and found.first > late.start)
}

// Without --spacing, a match is "on" just when it's on this line.
pub spec fn is_one_line(voiced: Voices, fitted: Line) -> Bool {
  voiced.kept is [only]
    and identical(only.line, fitted)
    and voiced.early_split is none
    and voiced.late_split is none
    and voiced.crew.is_empty()
}

// The overlap runs from when the later recorder starts until either one stops.
pub spec fn overlap_start(fitted: Line) -> F64 { max(fitted.offset, 0.0) }

pub spec fn overlap_end(fitted: Line, evidence: Evidence) -> F64 {
  min(
    fitted.offset + evidence.second_length / (1.0 + fitted.drift_ppm / 1e6),
    evidence.first_length,
  )
}

pub spec fn support(evidence: Evidence, voiced: Voices) -> [Match] {
  evidence.matches.filter(found => is_on(voiced, found))
}

// The line has a match in the first fifth of the overlap, and one in the last.
pub spec fn reaches_both_ends(fitted: Line, evidence: Evidence, voiced: Voices) -> Bool {
  is_near_both_ends(support(evidence, voiced), overlap_start(fitted), overlap_end(fitted, evidence))
}

pub spec fn is_near_both_ends(on_line: [Match], start: F64, end: F64) -> Bool {
  on_line.any(found => found.first <= start + 0.2 * (end - start))
    and on_line.any(found => found.first >= end - 0.2 * (end - start))
}

// The tracks differ in at most four windows before the line's first match, and four after its last.
pub spec fn ends_are_alike(evidence: Evidence, voiced: Voices) -> Bool {
  on_line = support(evidence, voiced)
  evidence.mismatches.count(time => on_line.all(found => time < found.first)) <= 4
    and evidence.mismatches.count(time => on_line.all(found => time > found.first)) <= 4
}

// Each end where they differ in more, from the overlap's edge to the far side of the differing
// window that's nearest the matches, and on to the next hundredth of a second. An end beyond a
// split goes up to the nearest kept match's window, and one that's both gets the longer.
pub spec fn trimmed_ends(fitted: Line, evidence: Evidence, voiced: Voices) -> [Span] {
  on_line = support(evidence, voiced)
  early = evidence.mismatches.filter(time => on_line.all(found => time < found.first))
  late = evidence.mismatches.filter(time => on_line.all(found => time > found.first))
  half = evidence.window_length / 2.0
  start_differs_to: F64? = if early.size > 4 {
    early.max().map(time => ((time + half) * 100.0).ceil() / 100.0)
  } else {
    none
  }

  end_differs_from: F64? = if late.size > 4 {
    late.min().map(time => ((time - half) * 100.0).floor() / 100.0)
  } else {
    none
  }

  crew_to = voiced.early_split.map(split => ((split.end - half) * 100.0).ceil() / 100.0)
  crew_from = voiced.late_split.map(split => ((split.start + half) * 100.0).floor() / 100.0)
  (if later(start_differs_to, crew_to) is some(end) {
    [Span { start: overlap_start(fitted), end }]
  } else {
    []
  })
    + (if earlier(end_differs_from, crew_from) is some(start) {
      [Span { start, end: overlap_end(fitted, evidence) }]
    } else {
      []
    })
}

spec fn later(a: F64?, b: F64?) -> F64? {
  if a is some(one) and not (b is some(other) and other > one) { a } else { b }
}

spec fn earlier(a: F64?, b: F64?) -> F64? {
  if a is some(one) and not (b is some(other) and other < one) { a } else { b }
}

// However the ends were trimmed, the track that's written has at most four differing windows before
// its first match, and four after its last.
pub spec fn leaves_no_end_differing(
  fitted: Line,
  evidence: Evidence,
  voiced: Voices,
  trimmed: [Span],
) -> Bool {
  on_line = support(evidence, voiced)
  early = evidence.mismatches.filter(time => on_line.all(found => time < found.first))
  late = evidence.mismatches.filter(time => on_line.all(found => time > found.first))
  (early.size <= 4 or early.all(time => is_unwritten(fitted, evidence, trimmed, time)))
    and (late.size <= 4 or late.all(time => is_unwritten(fitted, evidence, trimmed, time)))
}

spec fn is_unwritten(fitted: Line, evidence: Evidence, trimmed: [Span], time: F64) -> Bool {
  not (overlap_start(fitted) <= time <= overlap_end(fitted, evidence))
    or trimmed.any(part => part.start <= time <= part.end)
}

// Windows are half a second long, or up to 2.56 s at a low rate.
pub spec fn is_ordinary(evidence: Evidence) -> Bool {
  0.1 <= evidence.window_length <= 10.0 and evidence.mismatches.all(time => -1e6 <= time <= 1e6)
}

// Either of the match's two moments is in one of those ends.
pub spec fn is_in_a_trimmed_end(
  fitted: Line,
  evidence: Evidence,
  voiced: Voices,
  found: Match,
) -> Bool {
  by_second = fitted.offset + found.second / (1.0 + fitted.drift_ppm / 1e6)
  trimmed_ends(fitted, evidence, voiced).any(part => {
    part.start <= found.first <= part.end or part.start <= by_second <= part.end
  })
}

// A match that's off the line counts as outside the overlap where the other track is silent, and in
// an end that's trimmed.
pub spec fn is_inside(fitted: Line, evidence: Evidence, voiced: Voices, found: Match) -> Bool {
  overlap_start(fitted) <= found.first <= overlap_end(fitted, evidence)
    and (is_on(voiced, found)
      or not (evidence.facing_silence.has(found)
        or is_in_a_trimmed_end(fitted, evidence, voiced, found)))
}

pub spec fn inside(fitted: Line, evidence: Evidence, voiced: Voices) -> [Match] {
  evidence.matches.filter(found => is_inside(fitted, evidence, voiced, found))
}

// At most one match in ten is off the line.
pub spec fn strays_are_few(matches: [Match], voiced: Voices) -> Bool {
  10 * matches.count(found => not is_on(voiced, found)) <= matches.size
}

// Every match that's off the line has one on it before it, and one after it. So the track didn't
// jump away from the line for good, as it does if it has lost samples.
pub spec fn strays_are_enclosed(matches: [Match], voiced: Voices) -> Bool {
  every stray in matches {
    if not is_on(voiced, stray) {
      (any found in matches { is_on(voiced, found) and found.first <= stray.first })
        and (any found in matches { is_on(voiced, found) and found.first >= stray.first })
    }
  }
}

// Any two matches that are off the line have one on it between them.
pub spec fn strays_are_apart(matches: [Match], voiced: Voices) -> Bool {
  every a in matches {
    every b in matches {
      if a.first < b.first and not is_on(voiced, a) and not is_on(voiced, b) {
        any found in matches { is_on(voiced, found) and a.first <= found.first <= b.first }
      }
    }
  }
}

// A trimmed voice's matches agree with each other, but they're no rival.
pub spec fn outside(fitted: Line, evidence: Evidence, voiced: Voices) -> [Match] {
  evidence.matches.filter(
    found => not is_inside(fitted, evidence, voiced, found) and not voiced.crew.has(found)
  )
}

// No two matches that are off the line agree on another offset, to 20 ms or the tolerance.
pub spec fn has_no_rival(fitted: Line, matches: [Match], voiced: Voices) -> Bool {
  every a in matches {
    every b in matches {
      if a.first < b.first and not is_on(voiced, a) and not is_on(voiced, b) {
        not is_on_line(through(a, fitted.drift_ppm), b, max(voiced.tolerance, 0.02))
      }
    }
  }
}

pub spec fn through(found: Match, drift_ppm: F64) -> Line {
  Line { offset: found.first - found.second / (1.0 + drift_ppm / 1e6), drift_ppm }
}

// No match comes before all the voices', kept or trimmed, in both tracks, or after them all in
// both.
pub spec fn spans_every_match(matches: [Match], voiced: Voices) -> Bool {
  on_line = matches.filter(found => is_on(voiced, found) or voiced.crew.has(found))
  every stray in matches {
    on_line.any(found => not (stray.first < found.first and stray.second < found.second))
      and on_line.any(found => not (found.first < stray.first and found.second < stray.second))
  }
}

pub spec fn is_unbroken(matches: [Match], voiced: Voices) -> Bool {
  strays_are_few(matches, voiced)
    and strays_are_enclosed(matches, voiced)
    and strays_are_apart(matches, voiced)
}

pub spec fn is_uncontradicted(fitted: Line, evidence: Evidence, voiced: Voices) -> Bool {
  opaque
  is_unbroken(inside(fitted, evidence, voiced), voiced)
    and has_no_rival(fitted, outside(fitted, evidence, voiced), voiced)
    and spans_every_match(evidence.matches, voiced)
}

// No two matches are at the same moment of the first track. If two were, neither would be "first".
pub spec fn has_no_ties(matches: [Match]) -> Bool {
  every j in 0..matches.size {
    every i in 0..j {
      matches[i].first < matches[j].first or matches[j].first < matches[i].first
    }
  }
}

// The voice's matches are evidence, and are within the tolerance of its line.
pub spec fn voice_fits(voice: Voice, matches: [Match], tolerance: F64) -> Bool {
  every found in voice.matches {
    (any given in matches { identical(given, found) }) and is_on_line(voice.line, found, tolerance)
  }
}

// So are every voice's, and none is beyond a split that's trimmed.
pub spec fn voices_fit(voiced: Voices, matches: [Match]) -> Bool {
  every voice in voiced.kept {
    voice_fits(voice, matches, voiced.tolerance)
      and voice.matches.all(found => is_on(voiced, found))
  }
}

// Only a match that's beyond a trimmed split is let off as the crew's.
pub spec fn crew_are_split_off(voiced: Voices) -> Bool {
  every found in voiced.crew {
    (voiced.early_split is some(early) and found.first < early.end)
      or (voiced.late_split is some(late) and found.first > late.start)
  }
}

// The voices have one drift, and their offsets span at most this many seconds.
pub spec fn are_parallel(voiced: Voices, span: F64) -> Bool {
  (every a in voiced.kept {
    every b in voiced.kept { identical(a.line.drift_ppm, b.line.drift_ppm) }
  })
    and any lowest: F64 {
      every voice in voiced.kept { lowest <= voice.line.offset <= lowest + span }
    }
}

// After each kept match but the last, some voice has a match so far and another still to come.
pub spec fn is_unsplit(voiced: Voices, matches: [Match]) -> Bool {
  every a in matches {
    every b in matches {
      if is_on(voiced, a) and is_on(voiced, b) and a.first < b.first {
        voiced.kept.any(voice => is_heard_around(voice, a.first))
      }
    }
  }
}

pub spec fn is_heard_around(voice: Voice, time: F64) -> Bool {
  voice.matches.any(found => found.first <= time) and voice.matches.any(found => found.first > time)
}

// The voice at this index is the one to follow: voice N, or else the first with the most matches.
pub spec fn is_followed(kept: [Voice], at: Int, follow: Int?) -> Bool {
  0 <= at < kept.size and match follow {
    some(number) => at + 1 == number
    none => every other, voice in kept {
      voice.matches.size < kept[at].matches.size
        or (voice.matches.size == kept[at].matches.size and at <= other)
    }
  }
}

pub spec fn follows(fitted: Line, voiced: Voices, follow: Int?) -> Bool {
  any at, voice in voiced.kept {
    is_followed(voiced.kept, at, follow)
      and identical(voice.line, fitted)
      and voice.matches.size >= 5
  }
}

// All that README.md asks of a line.
pub spec fn is_acceptable(
  fitted: Line,
  evidence: Evidence,
  voiced: Voices,
  limits: Limits,
) -> Bool {
  support(evidence, voiced).size >= 5
    and is_uncontradicted(fitted, evidence, voiced)
    and -limits.max_drift_ppm <= fitted.drift_ppm <= limits.max_drift_ppm
    and reaches_both_ends(fitted, evidence, voiced)
    and (limits.trims_ends
      or (ends_are_alike(evidence, voiced)
        and voiced.early_split is none
        and voiced.late_split is none))
}
