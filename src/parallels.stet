// Fits parallel lines to the matches of several speakers: one drift, and an offset for each line.
import ./line { Line, Match, Scatter }

// Drifts are tried at which the most pairs of matches agree to within each of these shares of the
// tolerance. The widest finds one line wherever one fits, and the others aren't misled by a step.
const agreement_shares = [2.0, 0.5, 0.125, 0.03125]

// The matches are also divided more finely than the tolerance asks, with each line's within these
// shares of it. Otherwise two speakers who fit on one line would tilt it.
const width_shares = [1.0, 0.5, 0.25]

// Speakers who are within the tolerance of each other still end up on one line, once the drift is
// known. So a speaker who leans back for good makes no split.
const narrowest_share = 0.5

// How many times the matches are divided at a drift, and the drift is fitted to that division.
const rounds = 4

// More lines than the fewest are only taken if their blur is this many times less.
const much_sharper = 4.0

// A line is placed by this share of the tolerance, so that rounding can't put its matches off it.
const inside_share = 0.999999

// In seconds.
pub data Bounds {
  tolerance: F64,  // how far a match may be from its line
  span: F64,       // how far the lines' offsets may be from each other
}

// One speaker's line, and the matches that are on it.
pub data Voice { line: Line, matches: List<Match> }

pub fn Voice.spans(self, time: F64) -> Bool {
  @matches.any(found => found.first <= time) and @matches.any(found => found.first > time)
}

// Every match is in one voice, and within `width` of its voice's middle. `error` is the sum of
// their squared misses.
type Division { voices: List<Voice>, drift_ppm: F64, width: F64, error: F64 }
  claim every a in @voices {
    every b in @voices { identical(a.line.drift_ppm, b.line.drift_ppm) }
  }

// Returns no lines if no two matches are on a plausible one.
pub fn fit(matches: [Match], bounds: Bounds) -> List<Line> {
  claim every a in result {
    every b in result { identical(a.drift_ppm, b.drift_ppm) }
  }

  claim any lowest: F64 {
    every fitted in result { lowest <= fitted.offset <= lowest + bounds.span }
  }

  // The span plays no part in choosing the drift, or a wrong one could be chosen to take in a
  // stray.
  all = best_division(matches, bounds.tolerance) else return []
  near = within_span(all.voices, bounds.span).flat_map(voice => voice.matches)
  without_strays = best_division(near, bounds.tolerance) else return []
  within_span(without_strays.voices, bounds.span).map(voice => voice.line)
}

// The voices that hold the most matches, of those whose offsets are within the span.
fn within_span(voices: [Voice], span: F64) -> List<Voice> {
  lowest = voices.max_by(low => from_offset(voices, low.line.offset, span)
      .sum(voice => { voice.matches.size }))
    else return []

  from_offset(voices, lowest.line.offset, span)
}

fn from_offset(voices: [Voice], lowest: F64, span: F64) -> List<Voice> {
  voices.filter(voice => lowest <= voice.line.offset <= lowest + span)
}

// The fewest lines, at the drift that fits them most closely. But a wrong drift can save a line by
// smearing the matches over the rest, as it folds several small gaps into a sawtooth. That would
// hide both the gaps and the true drift, so it gives way to a division that's much sharper.
fn best_division(matches: [Match], tolerance: F64) -> Division? {
  var tried = List<Division>()
  for share in agreement_shares {
    agreed_ppm = most_agreed_drift(matches, share * tolerance) else continue
    for width_share in width_shares {
      var drift_ppm = agreed_ppm
      for _ in 0..rounds {
        division = divide(matches, drift_ppm, width_share * tolerance, tolerance)
        pace = line.closest_pace(division.voices.map(voice => Scatter.of(voice.matches))) else break
        drift_ppm = line.drift_of(pace)
        tried.push(division)
      }
    }
  }

  fewest = try tried.min_by(division => (division.voices.size, division.error))
  sharpest = try tried.min_by(division => division.blur(tolerance))
  if not (much_sharper * sharpest.blur(tolerance) < fewest.blur(tolerance)) { return fewest }
  divide(matches, sharpest.drift_ppm, max(sharpest.width, narrowest_share * tolerance), tolerance)
}

// It's about the same if a line is cut in two, which halves its misses. A little error is added,
// since a line for each match would have none.
fn Division.blur(self, tolerance: F64) -> F64 {
  F64(@voices.size).powi(2) * (@error + (tolerance / 4.0).powi(2))
}

// The drift at which the most pairs of matches have offsets within `width` of each other.
fn most_agreed_drift(matches: [Match], width: F64) -> F64? {
  var lows = List<F64>(), highs = List<F64>()
  for at, a in matches {
    for b in matches[..at] {
      drift_ppm = line.drift_of((a.second - b.second) / (a.first - b.first))
      slack = width / (a.first - b.first).abs() * 1e6
      if not line.is_plausible(drift_ppm) { continue }
      lows.push(max(drift_ppm - slack, -line.steepest_ppm))
      highs.push(min(drift_ppm + slack, line.steepest_ppm))
    }
  }

  lows.sort_by(low => low)
  highs.sort_by(high => high)
  var best: F64? = none, most = 0, passed = 0
  for at, low in lows {
    while highs[passed] < low { passed += 1 }
    if at + 1 - passed > most {
      (best, most) = ((low + highs[passed]) / 2.0, at + 1 - passed)
    }
  }

  best
}

// The best way to divide the matches up to some point. Its last voice begins at `from`, and has its
// line at `lead`.
data Step { lines: Int, error: F64, from: Int, lead: F64 }

// The fewest lines that fit at this drift, and of those the closest.
fn divide(matches: [Match], drift_ppm: F64, width: F64, tolerance: F64) -> Division {
  // A lead is how far the second track is ahead, once the drift is taken out.
  level = Line { offset: 0.0, drift_ppm }
  in_order = matches.sorted_by(found => found.second - level.second_time(found.first))
  leads = in_order.map(found => found.second - level.second_time(found.first))
  var steps: List<Step> = [Step { lines: 0, error: 0.0, from: 0, lead: 0.0 }]
  for to in 1..=leads.size {
    steps.push(best_step(leads[..to], steps, inside_share * width, inside_share * tolerance))
  }

  var voices = List<Voice>(), end = leads.size
  while end > 0 {
    invariant every voice in voices { identical(voice.line.drift_ppm, drift_ppm) }

    step = steps[end]
    voices.push(Voice {
      line: Line { offset: -step.lead / level.pace(), drift_ppm },
      matches: in_order[step.from..end],
    })

    end = step.from
  }

  Division { voices, drift_ppm, width, error: steps[leads.size].error }
}

// The leads are in order, and `earlier` has the best step for each shorter run of them.
fn best_step(leads: [F64], earlier: [Step], width: F64, tolerance: F64) -> Step {
  top = leads[leads.size - 1]
  var choices = List<Step>(), sum = 0.0, squares = 0.0
  for from in reverse 0..leads.size {
    depth = top - leads[from]
    if depth > 2.0 * width { break }
    sum += depth
    squares += depth * depth

    // The line is at the mean, unless that would leave the top or the bottom match off it.
    count = F64(leads.size - from)
    middle = min(max(sum / count, depth - tolerance), tolerance)
    error = earlier[from].error + squares - middle * (2.0 * sum - count * middle)
    choices.push(Step { lines: earlier[from].lines + 1, error, from, lead: top - middle })
  }

  choices.min_by(step => (step.lines, step.error)) else panic("one match fits on a line")
}
