// The straight line that relates the two recorders' clocks.
import ./span { Span }

// Windows couldn't match at this drift, so a steeper line only joins unrelated matches.
pub const steepest_ppm = 100_000.0

// One moment of the event, in seconds by each track's clock.
pub data Match { first: F64, second: F64 }

pub data Line {
  offset: F64,     // the first track's time when the second starts
  drift_ppm: F64,  // positive if the second recorder's clock runs faster than the first's
}

// The second track's seconds for each of the first's.
pub fn Line.pace(self) -> F64 { 1.0 + @drift_ppm / 1e6 }

pub fn Line.second_time(self, first_time: F64) -> F64 { (first_time - @offset) * @pace() }

pub fn Line.first_time(self, second_time: F64) -> F64 { @offset + second_time / @pace() }

// How many seconds a match is from the line.
pub fn Line.miss(self, found: Match) -> F64 { (found.second - @second_time(found.first)).abs() }

spec fn is_ordinary(fitted: Line, first_length: F64, second_length: F64) -> Bool {
  -1e6 <= fitted.offset <= 1e6
    and -1e5 <= fitted.drift_ppm <= 1e5
    and 0.0 <= first_length <= 1e6
    and 0.0 <= second_length <= 1e6
}

// The part of the first track that the second covers too, for tracks of these lengths in seconds.
pub fn Line.overlap(self, first_length: F64, second_length: F64) -> Span {
  // For tracks of up to a million seconds, and to a microsecond: it begins as one track starts and
  // the other is running, and ends as one stops and the other hasn't.
  claim if is_ordinary(self, first_length, second_length) {
    (result.start >= 0.0 and @second_time(result.start) >= -1e-6)
      and (result.start <= 0.0 or @second_time(result.start) <= 1e-6)
      and (result.end <= first_length and @second_time(result.end) <= second_length + 1e-6)
      and (result.end >= first_length or @second_time(result.end) >= second_length - 1e-6)
  }

  Span { start: max(@offset, 0.0), end: min(@offset + second_length / @pace(), first_length) }
}

pub fn Line.agreeing(self, matches: [Match], tolerance: F64) -> List<Match> {
  matches.filter(found => @miss(found) <= tolerance)
}

// Fits a line to the largest group of matches that agree, so that a wrong match can't pull on it.
// Returns none if no two matches are on a plausible line.
pub fn fit(matches: [Match], tolerance: F64) -> Line? {
  var best: Line? = none, most = 0
  for later in 0..matches.size {
    for earlier in 0..later {
      line = least_squares([matches[earlier], matches[later]]) else continue
      count = matches.count(found => line.miss(found) <= tolerance)
      if count > most { (best, most) = (line, count) }
    }
  }

  // A line through two matches has their errors. The group's own line may take in a few more.
  var line = try best
  for _ in 0..3 { line = try least_squares(line.agreeing(matches, tolerance)) }
  line
}

fn least_squares(matches: [Match]) -> Line? {
  if matches.size < 2 { return none }
  scatter = Scatter.of(matches)
  pace = try closest_pace([scatter])
  Line { offset: scatter.mean.first - scatter.mean.second / pace, drift_ppm: drift_of(pace) }
}

// What least squares needs of one line's matches. The sums are of their distances from the mean.
pub type Scatter {
  mean: Match,
  spread: F64,  // the first times' squares
  rise: F64,    // the two times' products
}

pub fn Scatter.of(matches: [Match]) -> Scatter {
  count = F64(matches.size)
  mean = Match {
    first: matches.sum(found => found.first) / count,
    second: matches.sum(found => found.second) / count,
  }

  Scatter {
    mean,
    spread: matches.sum(found => (found.first - mean.first).powi(2)),
    rise: matches.sum(found => (found.first - mean.first) * (found.second - mean.second)),
  }
}

// The pace at which parallel lines, one through each mean, fit their matches most closely. Returns
// none if it isn't plausible.
pub fn closest_pace(scatters: [Scatter]) -> F64? {
  pace = scatters.sum(scatter => scatter.rise) / scatters.sum(scatter => scatter.spread)
  if is_plausible(drift_of(pace)) { pace } else { none }
}

// In parts per million.
pub fn drift_of(pace: F64) -> F64 { (pace - 1.0) * 1e6 }

// It's false for the drift of matches that are all at one moment, too.
pub fn is_plausible(drift_ppm: F64) -> Bool { drift_ppm.abs() <= steepest_ppm }
