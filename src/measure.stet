// Gathers the evidence. It searches for the line, and then compares the tracks beyond the outermost
// matches, which may give one more match at each end.
import ./compare { Comparison, Levels }
import ./ends { Margin }
import ./guide { Guide, VoiceGuide, speakers_tolerance, voices_and_splits }
import ./line { Match }
import ./parallels { Bounds }
import ./pcm { Track }
import ./search
import ./signal { Signal }
import ./span { End, Span }
import ./survey
import ./surveyor { Stretcher, Surveyor }
import ./trust { Pair, Window }
import ./verdict { Evidence }

// A voice is only looked for across a split if it's heard in this many windows there. Some cough or
// knock could have its offset by chance, and would hide a gap. Fewer are a second of talk to lose.
const windows_across_a_split = 3

pub type Measurement { pub readonly evidence: Evidence, pub readonly windows: List<Window> }
  // There's one match for each trustworthy window, and no other.
  claim @evidence.matches.size == @windows.count(window => trust.is_trustworthy(window.reading))
  claim every found in @evidence.matches {
    any window in @windows {
      trust.is_trustworthy(window.reading) and is_from(found, window)
    }
  }

// A window may come from either track.
spec fn is_from(found: Match, window: Window) -> Bool {
  window.finding is :matched(time)
    and (identical(found, Match { first: window.time, second: time })
      or identical(found, Match { first: time, second: window.time }))
}

// With `bounds`, the matches may fall into several voices.
pub fn measure(first: Track, second: Track, bounds: Bounds? = none) -> Measurement {
  // judge finds the ends of the overlap from these.
  claim identical(result.evidence.first_length, F64(first.frames()) / F64(first.layout.rate))
  claim identical(result.evidence.second_length, F64(second.frames()) / F64(second.layout.rate))

  // Windows come from the shorter track, since more of it is likely to be in the other.
  is_first_the_source = first.seconds() <= second.seconds()
  rate = signal.common_rate(first, second)
  (source_track, searched_track) = if is_first_the_source {
    (first, second)
  } else {
    (second, first)
  }

  source = Signal.new(source_track, rate)
  searched = Signal.new(searched_track, rate)
  surveyor = Surveyor.new(source, searched)
  findings = lay_together(surveyor, search.for_the_line(surveyor, bounds), bounds)
  Measurement {
    evidence: Evidence {
      matches: matches_in(findings.windows, is_first_the_source),
      mismatches: findings.mismatches.map(pair => oriented(pair, is_first_the_source).first),
      facing_silence: matches_in(findings.facing_silence, is_first_the_source),
      window_length: surveyor.window_seconds(),
      first_length: first.seconds(),
      second_length: second.seconds(),
    },
    windows: findings.windows,
  }
}

fn matches_in(windows: [Window], is_first_the_source: Bool) -> List<Match> {
  windows.filter_map(window => window.pair().map(pair => oriented(pair, is_first_the_source)))
}

fn oriented(pair: Pair, is_first_the_source: Bool) -> Match {
  if is_first_the_source {
    Match { first: pair.source, second: pair.searched }
  } else {
    Match { first: pair.searched, second: pair.source }
  }
}

// What's found by laying the tracks together.
type Findings {
  windows: List<Window>,  // the survey's that are kept, and those that are added at the ends
  mismatches: List<Pair> = [],
  facing_silence: List<Window> = [],
}

// Compares every window from each end of the overlap to the nearest match on the line, and finds
// the matches whose windows the line lays on silence.
fn lay_together(surveyor: Surveyor, windows: [Window], bounds: Bounds?) -> Findings {
  guide = Guide.for_all_speakers(windows, bounds) else return Findings { windows }
  times = guide.matched_times(windows)
  (some(earliest), some(latest)) = (times.min(), times.max()) else return Findings { windows }
  matched = Span { start: earliest, end: latest }
  usual = Levels.of(surveyor, windows)
  margins = End.all.map(end => Margin.new(surveyor, guide, usual, matched, end))

  var kept = windows.filter(window => not is_drawn_to_an_edge(surveyor, window, guide))
  for margin in margins { kept += margin.further_matches(surveyor, guide, windows) }
  for end in End.all { reach_padded_fifth(surveyor, guide, end, edit kept) }
  if bounds is some(of_voices) { narrow_splits(surveyor, guide, usual, of_voices, edit kept) }

  Findings {
    windows: kept,
    mismatches: margins
      .flat_map(margin => margin.mismatches())
      .map(time => Pair { source: time, searched: guide.searched_time(time) }),
    facing_silence: kept.filter(window => faces_silence(surveyor, window, guide)),
  }
}

// Such a window has no true match to find.
fn faces_silence(surveyor: Surveyor, window: Window, guide: Guide) -> Bool {
  compare.falls_on_silence(surveyor, window, guide.searched_time(window.time))
}

// The last instant of sound beside a silence draws false matches, as a click would. They come first
// or last in both tracks, so they'd pass for a gap, though they're mostly a match with silence.
fn is_drawn_to_an_edge(surveyor: Surveyor, window: Window, guide: Guide) -> Bool {
  window.pair() is some(pair)
    and not guide.has(pair)
    and faces_silence(surveyor, window, guide)
    and compare.falls_on_silence(surveyor, window, pair.searched)
}

// Where padding takes up nearly all of a fifth, what sound is left there can fall between two
// windows' middles. So one is put just inside it, in place of those whose samples it shares.
fn reach_padded_fifth(surveyor: Surveyor, guide: Guide, end: End, edit windows: List<Window>) {
  overlap = surveyor.overlap(guide)
  inner_edge = overlap.at(end) - end.outward * verdict.end_share * (overlap.end - overlap.start)
  if guide.matched_times(windows).any(time => not end.is_beyond(inner_edge, time)) { return }

  // judge's own line may put the fifth a little further out.
  time = inner_edge + end.outward * speakers_tolerance
  step = end.outward * surveyor.window_seconds()
  has_sound = not compare.is_either_silent(surveyor, time + 0.25 * step, guide)
  is_padded =
    overlap.has(time + 1.75 * step) and compare.is_either_silent(surveyor, time + 1.5 * step, guide)
  if not (has_sound and is_padded) { return }

  window = surveyor.examine(surveyor.start_at(time), Stretcher.new(guide.pace()))
  if window.finding is :matched(_) {
    windows.retain(other => (other.start - window.start).abs() >= surveyor.window_size)
    windows.push(window)
  }
}

// The survey skips most windows, so a voice can be heard well beyond its matches. If there's a
// split, every window is compared, and each voice gets a match as far toward it as it's heard.
fn narrow_splits(
  surveyor: Surveyor,
  guide: Guide,
  usual: Levels,
  bounds: Bounds,
  edit windows: List<Window>,
) {
  (voices, splits) = voices_and_splits(windows, bounds) else return
  if splits.is_empty() { return }

  compared = compare.along(surveyor, surveyor.overlap(guide), guide, usual)
  for voice in voices {
    for end in End.all {
      candidates = heard_toward_a_split(voice, end, splits, compared) else continue
      if survey.match_toward(end, surveyor, guide, candidates, windows) is some(window) {
        windows.push(window)
      }
    }
  }
}

// The windows where a voice is heard beyond one end of its matches, if there's a split that way.
fn heard_toward_a_split(
  voice: VoiceGuide,
  end: End,
  splits: [Span],
  compared: [Comparison],
) -> List<Comparison>? {
  outermost = voice.matched.at(end)
  nearest = try end.inward(splits).last_where(split => end.is_beyond(split.at(end), outermost))
  heard = compared.filter(window => {
    end.is_beyond(window.time, outermost) and is_heard(voice.guide, window)
  })

  short_of_it = heard.filter(window => end.is_beyond(nearest.at(end), window.time))
  if heard.size - short_of_it.size >= windows_across_a_split { heard } else { short_of_it }
}

fn is_heard(voice: Guide, window: Comparison) -> Bool {
  window.likeness is :same
    and window.match_time is some(searched)
    and voice.has(Pair { source: window.time, searched })
}
