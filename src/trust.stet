// Decides whether a window is evidence, from what's been measured of it.
import ./correlate { Correlation }
import ./signal

pub const min_strength = 0.2

// A rival with this share of the best match's strength, or more, is nearly equal to it.
pub const rival_share = 0.7

// What's measured of a window. Flattening hides how loud a track is, so the powers are as recorded.
pub data Reading {
  power: F64,
  correlation: Correlation?,
  match_time: F64,   // the searched signal's time at the middle of the best match, if there is one
  match_power: F64,  // and its power under that match
  beside_tone: F64,  // the window's or that match's power without its strongest pitch, if less
}

// A window is evidence just when it has a strong match with no close rival, and both it and that
// match are above -80 dBFS, even without a steady tone.
pub spec fn is_trustworthy(reading: Reading) -> Bool {
  reading.power >= 1e-8
    and reading.match_power >= 1e-8
    and reading.beside_tone >= 1e-8
    and reading.correlation is some(found)
    and found.best >= 0.2
    and found.rival < 0.7 * found.best
}

// Only :matched is evidence. It has the time of the match's middle in the searched signal.
pub type Finding = silent | unmatched | ambiguous | matched(time: F64)

// One moment of the event, in seconds by each signal's clock.
pub data Pair { source: F64, searched: F64 }

// `start` is the window's first sample, and `time` is its middle. Each time is in seconds, by its
// own track's clock.
pub type Window {
  pub readonly start: Int,
  pub readonly time: F64,
  pub readonly reading: Reading,
  pub readonly finding: Finding,
}
  claim (@finding is :matched(_)) == is_trustworthy(@reading)

pub fn Window.new(start: Int, time: F64, reading: Reading) -> Window {
  Window { start, time, reading, finding: assess(reading) }
}

// Its middle and its match's, if it's evidence.
pub fn Window.pair(self) -> Pair? {
  :matched(searched) = @finding else return none
  Pair { source: @time, searched }
}

// The strength of its match, or 0 if it isn't evidence.
pub fn Window.strength(self) -> F64 {
  if @finding is :matched(_) and @reading.correlation is some(found) { found.best } else { 0.0 }
}

fn assess(reading: Reading) -> Finding {
  claim (result is :matched(_)) == is_trustworthy(reading)

  // Neither digital silence, in either track, nor a tie ever is.
  claim if reading.power == 0.0 { result is :silent }
  claim if reading.match_power == 0.0 { result is not :matched(_) }
  claim if reading.correlation is some(found) and found.rival >= found.best {
    result is not :matched(_)
  }

  // Each test is written so that a NaN fails it.
  if not (reading.power >= signal.silence) { return :silent }
  found = reading.correlation else return :unmatched
  if not (found.best >= min_strength) { return :unmatched }
  if not (reading.match_power >= signal.silence) { return :silent }
  prove rival_share * found.best <= found.best by bits
  if not (found.rival < rival_share * found.best) { return :ambiguous }

  // A tone outside the band can leave nothing there but its rounding, which matches in one place.
  if not (reading.beside_tone >= signal.silence) { return :ambiguous }
  :matched(reading.match_time)
}
