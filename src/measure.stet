// Gathers the evidence for a verdict. The modules that it calls take windows from a source signal,
// and look for them in a searched one. Only this one knows which of those is the first track.
import ./compare { Levels }
import ./ends { Margin }
import ./guide { Guide }
import ./line { Match }
import ./padding
import ./parallels { Bounds }
import ./pcm { Track }
import ./search
import ./signal { Signal }
import ./span { End }
import ./splits
import ./surveyor { Surveyor }
import ./trust { Pair, Window }
import ./verdict { Evidence }

pub type Measurement { pub readonly evidence: Evidence, pub readonly windows: List<Window> }
  // There's one match for each trustworthy window, and no other.
  claim @evidence.matches.size == @windows.count(window => trust.is_trustworthy(window.reading))
  claim every found in @evidence.matches {
    any window in @windows {
      trust.is_trustworthy(window.reading) and is_from(found, window)
    }
  }

// A window may come from either track.
spec fn is_from(found: Match, window: Window) -> Bool {
  window.finding is :matched(time)
    and (identical(found, Match { first: window.time, second: time })
      or identical(found, Match { first: time, second: window.time }))
}

// With `bounds`, the matches may fall into several voices.
pub fn measure(first: Track, second: Track, bounds: Bounds? = none) -> Measurement {
  // judge finds the ends of the overlap from these.
  claim identical(result.evidence.first_length, F64(first.frames()) / F64(first.layout.rate))
  claim identical(result.evidence.second_length, F64(second.frames()) / F64(second.layout.rate))

  // Windows come from the shorter track, since more of it is likely to be in the other.
  is_first_the_source = first.seconds() <= second.seconds()
  rate = signal.common_rate(first, second)
  (source_track, searched_track) = if is_first_the_source {
    (first, second)
  } else {
    (second, first)
  }

  source = Signal.new(source_track, rate)
  searched = Signal.new(searched_track, rate)
  surveyor = Surveyor.new(source, searched)
  findings = lay_together(surveyor, search.for_the_line(surveyor, bounds), bounds)
  Measurement {
    evidence: Evidence {
      matches: matches_in(findings.windows, is_first_the_source),
      mismatches: findings.mismatches.map(pair => oriented(pair, is_first_the_source).first),
      facing_silence: matches_in(findings.facing_silence, is_first_the_source),
      window_length: surveyor.window_seconds(),
      first_length: first.seconds(),
      second_length: second.seconds(),
    },
    windows: findings.windows,
  }
}

fn matches_in(windows: [Window], is_first_the_source: Bool) -> List<Match> {
  windows.filter_map(window => window.pair().map(pair => oriented(pair, is_first_the_source)))
}

fn oriented(pair: Pair, is_first_the_source: Bool) -> Match {
  if is_first_the_source {
    Match { first: pair.source, second: pair.searched }
  } else {
    Match { first: pair.searched, second: pair.source }
  }
}

// What's found by laying the signals together.
type Findings {
  windows: List<Window>,              // the search's that are kept, and those that are added
  mismatches: List<Pair> = [],        // where the ends have different sound
  facing_silence: List<Window> = [],  // the windows that the line lays on silence
}

// The search examines only some of the windows. Once it has a line, the signals can be laid
// together, to look more closely wherever a verdict depends on it.
fn lay_together(surveyor: Surveyor, surveyed: [Window], bounds: Bounds?) -> Findings {
  guide = Guide.for_all_speakers(surveyed, bounds) else return Findings { windows: surveyed }
  matched = guide.matched_span(surveyed) else return Findings { windows: surveyed }
  usual = Levels.of(surveyor, surveyed)

  // Compare every window that's beyond the outermost matches.
  margins = End.all.map(end => Margin.new(surveyor, guide, usual, matched, end))
  mismatches = margins
    .flat_map(margin => margin.mismatches())
    .map(time => Pair { source: time, searched: guide.searched_time(time) })

  // Drop the false matches at the edge of a silence.
  var windows = surveyed.filter(window => not padding.is_drawn_to_an_edge(surveyor, window, guide))

  // Add matches toward each end, then in a fifth that's nearly all padding, and then beside each
  // split. Each step goes by the matches that the earlier ones have found.
  for margin in margins { windows += margin.further_matches(surveyor, guide, surveyed) }
  for end in End.all {
    padding.add_match_in_fifth(surveyor, guide, end, edit windows)
  }

  if bounds is some(of_voices) {
    splits.narrow(surveyor, guide, usual, of_voices, edit windows)
  }

  // Note which windows had no true match to find.
  facing_silence = windows.filter(window => padding.faces_silence(surveyor, window, guide))
  Findings { windows, mismatches, facing_silence }
}
