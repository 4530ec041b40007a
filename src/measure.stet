// Gathers the evidence. It searches for the line, and then compares the tracks beyond the outermost
// matches, which may give one more match at each end.
import ./compare { Comparison, Levels }
import ./guide { Guide, speakers_tolerance, voices_and_splits }
import ./line { Match }
import ./parallels { Bounds }
import ./pcm { Track }
import ./search
import ./signal { Signal }
import ./span { Span }
import ./surveyor { Stretcher, Surveyor }
import ./trust { Pair, Window }
import ./verdict { Evidence }

// At each end, this many windows are tried for a match that's further out than the survey's. Each
// takes a search of the whole track, and a loop of music would fail them all.
const outermost_tries = 8

// A voice is only looked for across a split if it's heard in this many windows there. Some cough or
// knock could have its offset by chance, and would hide a gap. Fewer are a second of talk to lose.
const windows_across_a_split = 3

pub type Measurement { pub readonly evidence: Evidence, pub readonly windows: List<Window> }
  // There's one match for each trustworthy window, and no other.
  claim @evidence.matches.size == @windows.count(window => trust.is_trustworthy(window.reading))
  claim every found in @evidence.matches {
    any window in @windows {
      trust.is_trustworthy(window.reading) and is_from(found, window)
    }
  }

// A window may come from either track.
spec fn is_from(found: Match, window: Window) -> Bool {
  window.finding is :matched(time)
    and (identical(found, Match { first: window.time, second: time })
      or identical(found, Match { first: time, second: window.time }))
}

// With `bounds`, the matches may fall into several voices.
pub fn measure(first: Track, second: Track, bounds: Bounds? = none) -> Measurement {
  // judge finds the ends of the overlap from these.
  claim identical(result.evidence.first_length, F64(first.frames()) / F64(first.layout.rate))
  claim identical(result.evidence.second_length, F64(second.frames()) / F64(second.layout.rate))

  // Windows come from the shorter track, since more of it is likely to be in the other.
  is_first_the_source = first.seconds() <= second.seconds()
  rate = signal.common_rate(first, second)
  (source_track, searched_track) = if is_first_the_source {
    (first, second)
  } else {
    (second, first)
  }

  source = Signal.new(source_track, rate)
  searched = Signal.new(searched_track, rate)
  surveyor = Surveyor.new(source, searched)
  findings = lay_together(surveyor, search.for_the_line(surveyor, bounds), bounds)
  Measurement {
    evidence: Evidence {
      matches: matches_in(findings.windows, is_first_the_source),
      mismatches: findings.mismatches.map(pair => oriented(pair, is_first_the_source).first),
      facing_silence: matches_in(findings.facing_silence, is_first_the_source),
      window_length: surveyor.window_seconds(),
      first_length: first.seconds(),
      second_length: second.seconds(),
    },
    windows: findings.windows,
  }
}

fn matches_in(windows: [Window], is_first_the_source: Bool) -> List<Match> {
  windows.filter_map(window => window.pair().map(pair => oriented(pair, is_first_the_source)))
}

fn oriented(pair: Pair, is_first_the_source: Bool) -> Match {
  if is_first_the_source {
    Match { first: pair.source, second: pair.searched }
  } else {
    Match { first: pair.searched, second: pair.source }
  }
}

// What's found by laying the tracks together.
type Findings {
  windows: List<Window>,  // the survey's that are kept, and those that are added at the ends
  mismatches: List<Pair> = [],
  facing_silence: List<Window> = [],
}

// Compares every window from each end of the overlap to the nearest match on the line, and finds
// the matches whose windows the line lays on silence.
fn lay_together(surveyor: Surveyor, windows: [Window], bounds: Bounds?) -> Findings {
  guide = Guide.for_all_speakers(windows, bounds) else return Findings { windows }
  times = guide.matched_times(windows)
  (some(earliest), some(latest)) = (times.min(), times.max()) else return Findings { windows }
  overlap = surveyor.overlap(guide)

  usual = Levels.of(surveyor, windows)
  early = compare.along(surveyor, Span { start: overlap.start, end: earliest }, guide, usual)
  late = compare.along(surveyor, Span { start: latest, end: overlap.end }, guide, usual)
  var kept = windows.filter(window => not is_drawn_to_an_edge(surveyor, window, guide))
  for inward in [early, late.reversed()] {
    kept += matches_at_an_end(surveyor, inward, windows, guide)
  }

  for outward in [-1.0, 1.0] {
    reach_padded_fifth(surveyor, edit kept, guide, overlap, outward)
  }

  if bounds is some(of_voices) {
    narrow_splits(surveyor, edit kept, guide, overlap, usual, of_voices)
  }

  Findings {
    windows: kept,
    mismatches: (early + late)
      .filter(window => window.likeness is :different)
      .map(window => Pair { source: window.time, searched: guide.searched_time(window.time) }),
    facing_silence: kept.filter(window => faces_silence(surveyor, window, guide)),
  }
}

// Such a window has no true match to find.
fn faces_silence(surveyor: Surveyor, window: Window, guide: Guide) -> Bool {
  compare.falls_on_silence(surveyor, window, guide.searched_time(window.time))
}

// The last instant of sound beside a silence draws false matches, as a click would. They come first
// or last in both tracks, so they'd pass for a gap, though they're mostly a match with silence.
fn is_drawn_to_an_edge(surveyor: Surveyor, window: Window, guide: Guide) -> Bool {
  window.pair() is some(pair)
    and not guide.has(pair)
    and faces_silence(surveyor, window, guide)
    and compare.falls_on_silence(surveyor, window, pair.searched)
}

// An end that differs may be trimmed, and what's left has to be checked to its own end. So if the
// search ends in that part with nothing on the line, it starts again from the part's inner edge.
fn matches_at_an_end(
  surveyor: Surveyor,
  inward: [Comparison],
  surveyed: [Window],
  guide: Guide,
) -> List<Window> {
  var found = List<Window>()
  if outermost_match(surveyor, inward, surveyed, guide.pace()) is some(window) {
    found.push(window)
  }

  if inward.count(window => window.likeness is :different) > verdict.max_mismatches
      and guide.matched_times(found).is_empty()
      and inward.find_last_where(window => window.likeness is :different) is some(edge)
      and outermost_match(surveyor, inward[edge + 1..], surveyed + found, guide.pace())
        is some(window) {
    found.push(window)
  }

  found
}

// If the sound stops well before the overlap does, the survey's last match can be a whole section
// short of that. A small gap in between would only show in a match that's beyond it.
fn outermost_match(
  surveyor: Surveyor,
  inward: [Comparison],
  surveyed: [Window],
  pace: F64,
) -> Window? {
  // No sample is evidence twice.
  taken = surveyed.filter(window => window.finding is :matched(_))
  candidates = inward.filter(window => {
    window.likeness is :same
      and taken.all(other => (other.start - window.start).abs() >= surveyor.window_size)
  })

  stretcher = Stretcher.new(pace)
  for candidate in candidates.first_items(outermost_tries) {
    window = surveyor.examine(candidate.start, stretcher)
    if window.finding is :matched(_) { return window }
  }

  none
}

// Where padding takes up nearly all of a fifth, what sound is left there can fall between two
// windows' middles. So one is put just inside it, in place of those whose samples it shares.
// `outward` is -1 for the first fifth, and 1 for the last.
fn reach_padded_fifth(
  surveyor: Surveyor,
  edit windows: List<Window>,
  guide: Guide,
  overlap: Span,
  outward: F64,
) {
  end = if outward < 0.0 { overlap.start } else { overlap.end }
  fifth = end - outward * verdict.end_share * (overlap.end - overlap.start)
  if guide.matched_times(windows).any(time => outward * (time - fifth) >= 0.0) { return }

  // judge's own line may put the fifth a little further out.
  time = fifth + outward * speakers_tolerance
  step = outward * surveyor.window_seconds()
  has_sound = not compare.is_either_silent(surveyor, time + 0.25 * step, guide)
  is_padded =
    overlap.has(time + 1.75 * step) and compare.is_either_silent(surveyor, time + 1.5 * step, guide)
  if not (has_sound and is_padded) { return }

  window = surveyor.examine(surveyor.start_at(time), Stretcher.new(guide.pace()))
  if window.finding is :matched(_) {
    windows.retain(other => (other.start - window.start).abs() >= surveyor.window_size)
    windows.push(window)
  }
}

// The survey skips most windows, so a voice can be heard well beyond its matches. If there's a
// split, every window is compared, and each voice gets a match as far toward it as it's heard.
fn narrow_splits(
  surveyor: Surveyor,
  edit windows: List<Window>,
  guide: Guide,
  overlap: Span,
  usual: Levels,
  bounds: Bounds,
) {
  (voices, splits) = voices_and_splits(windows, bounds) else return
  if splits.is_empty() { return }

  compared = compare.along(surveyor, overlap, guide, usual)
  for voice in voices {
    own = compared.filter(window => is_heard(voice.guide, window))
    var searches = List<List<Comparison>>()
    if splits.last_where(split => split.end <= voice.heard.start) is some(split) {
      earlier = own.filter(window => window.time < voice.heard.start)
      searches.push(without_a_few(earlier, window => window.time <= split.start))
    }

    if splits.first_where(split => split.start >= voice.heard.end) is some(split) {
      later = own.filter(window => window.time > voice.heard.end).reversed()
      searches.push(without_a_few(later, window => window.time >= split.end))
    }

    for inward in searches {
      if outermost_match(surveyor, inward, windows, guide.pace()) is some(window) {
        windows.push(window)
      }
    }
  }
}

fn is_heard(voice: Guide, window: Comparison) -> Bool {
  window.likeness is :same
    and window.match_time is some(searched)
    and voice.has(Pair { source: window.time, searched })
}

fn without_a_few(windows: [Comparison], is_across: fn(Comparison) -> Bool) -> List<Comparison> {
  are_enough = windows.count(is_across) >= windows_across_a_split
  windows.filter(window => are_enough or not is_across(window))
}
