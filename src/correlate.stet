// Slides a window along a whole signal, by normalized cross-correlation.
import math
import ./fft { Complexes, Fft, cross_spectrum }
import ./resample { Resampler, floor_to_int, padded }

const fft_size = 16_384

// Peaks this many samples from the best one belong to the same match, so they aren't its rivals.
const match_radius = 4.0

// A match that's between two lags looks up to 30% weaker at both, so this many of the strongest
// lags are measured at their peaks before any is chosen.
const kept_lags = 32

// A match's position is found to this fraction of a sample.
const steps_per_sample = 256

// This is added to a stretch's power, so that silence correlates with nothing.
const power_floor = 1e-3

// A strength runs from 0 for no match, up to this for a perfect one of either polarity.
pub const perfect_strength = 1.0

pub data Correlation {
  lag: Int,       // where the window's first sample is in the best match
  position: F64,  // the same, to a fraction of a sample
  best: F64,      // that match's strength
  rival: F64,     // the strength of the next best match, anywhere that was searched
}

type Lag { at: Int, strength: F32 }
type Peak { lag: Int, position: F64, strength: F64 }

// What can be worked out about a signal before the windows are known.
pub type Correlator {
  samples: [F32],
  window_size: Size,
  fft: Fft,
  // Each holds two blocks, one in its real parts and the next in the rest.
  spectra: List<Complexes>,
  scales: List<F32>,  // for each lag, 1 over the norm of the samples under the window
  between_lags: Resampler,
}

pub fn Correlator.new(samples: [F32], window_size: Size) -> Correlator {
  require 0 < window_size <= fft_size / 2

  fft = Fft.new(fft_size)
  scales = scales_by_lag(samples, window_size)
  block_lags = fft_size - window_size
  spectra = List.filled_by(scales.size.ceil_div(2 * block_lags), pair => {
    start = pair * 2 * block_lags
    var blocks = Complexes {
      re: padded(samples, start, start + fft_size),
      im: padded(samples, start + block_lags, start + block_lags + fft_size),
    }

    fft.forward(edit blocks)
    blocks
  })

  between_lags = Resampler.new(1.0 / F64(steps_per_sample), 16)
  Correlator { samples, window_size, fft, spectra, scales, between_lags }
}

fn scale(energy: F64, size: Size) -> F64 { 1.0 / (energy + power_floor * F64(size)).sqrt() }

fn scales_by_lag(samples: [F32], window_size: Size) -> List<F32> {
  var scales = List<F32>(), energy = 0.0
  for at, sample in samples {
    energy += F64(sample * sample)
    if at + 1 >= window_size {
      scales.push(F32(scale(energy, window_size)))
      leaving = samples[at + 1 - window_size]
      energy -= F64(leaving * leaving)
    }
  }

  scales
}

// Returns none if the window is longer than the signal.
pub fn Correlator.slide(self, window: [F32]) -> Correlation? {
  require window.size == @window_size

  if @scales.is_empty() { return none }
  @best_of(window, @strongest_lags(window, 0, @scales.size))
}

// Like `slide`, for the part of the signal that's within `radius` samples of a lag.
pub fn Correlator.slide_near(self, window: [F32], lag: Int, radius: Size) -> Correlation {
  require window.size == @window_size, 0 <= lag < @scales.size

  (from, to) = (max(lag - radius, 0), min(lag + radius + 1, @scales.size))
  var strongest = List<Lag>()
  @keep_strongest(edit strongest, from, @sums(window, from, to))
  @best_of(window, strongest)
}

// How far a window's strongest lag stands above its rival, in the blocks that are within `radius`
// samples of a lag. No peak is measured, so it's rough, but cheap enough to try on every window.
pub fn Correlator.clarity_near(self, window: [F32], lag: Int, radius: Size) -> F64 {
  require window.size == @window_size, 0 <= lag < @scales.size

  lags = @strongest_lags(window, max(lag - radius, 0), min(lag + radius + 1, @scales.size))
  rival = lags.first_where(other => F64((other.at - lags[0].at).abs()) > match_radius)
  lead = lags[0].strength - (rival?.strength else 0.0)
  F64(lead) * scale(F64(math.dot(window, window)), window.size)
}

fn Correlator.best_of(self, window: [F32], lags: [Lag]) -> Correlation {
  peaks = lags.map(lag => @peak_near(window, lag.at))
  best = peaks.max_by(peak => peak.strength) else panic("the window fits somewhere")
  rivals = peaks.filter(peak => (peak.position - best.position).abs() > match_radius)
  Correlation {
    lag: best.lag,
    position: best.position,
    best: best.strength,
    rival: rivals.map(peak => peak.strength).max() else 0.0,
  }
}

// The window's products with the signal, at each of the lags from..to.
fn Correlator.sums(self, window: [F32], from: Int, to: Int) -> List<F32> {
  nearby = padded(@samples, from, to + window.size)
  List.filled_by(to - from, at => math.dot(window, nearby[at..at + window.size]))
}

// Returns the strongest lags of the blocks that hold the lags from..to, best first. There are
// enough that one is outside the best match.
fn Correlator.strongest_lags(self, window: [F32], from: Int, to: Int) -> List<Lag> {
  var spectrum = Complexes { re: padded(window, 0, fft_size), im: List.filled(fft_size, F32(0)) }
  @fft.forward(edit spectrum)

  var strongest = List<Lag>()
  block_lags = fft_size - @window_size
  for pair in from / (2 * block_lags)..to.ceil_div(2 * block_lags) {
    var sums = cross_spectrum(@spectra[pair], spectrum)
    @fft.inverse(edit sums)
    @keep_strongest(edit strongest, pair * 2 * block_lags, sums.re[..block_lags])
    @keep_strongest(edit strongest, (pair * 2 + 1) * block_lags, sums.im[..block_lags])
  }

  strongest
}

fn Correlator.keep_strongest(self, edit strongest: List<Lag>, first_lag: Int, sums: [F32]) {
  for at in first_lag..min(first_lag + sums.size, @scales.size) {
    strength = sums[at - first_lag].abs() * @scales[at]
    if strongest.size < kept_lags or strength > strongest[kept_lags - 1].strength {
      strongest.insert(strongest.partition_point(lag => lag.strength >= strength), Lag {
        at,
        strength,
      })

      strongest.truncate(kept_lags)
    }
  }
}

// Returns the correlation's peak within a sample of this lag.
fn Correlator.peak_near(self, window: [F32], lag: Int) -> Peak {
  sums =
    @between_lags.run(F64(lag - 1), 2 * steps_per_sample + 1, (from, to) => @sums(window, from, to))
  step = sums.find_max_by(sum => sum.abs()) else panic("there's at least one sum")
  window_scale = scale(F64(math.dot(window, window)), window.size)
  position = F64(lag - 1) + F64(step) / F64(steps_per_sample)

  // The scale is that of the peak's own lag, so it's the same from whichever side it's reached.
  nearest = floor_to_int(position + 0.5).clamp(0, @scales.size - 1)
  Peak { lag: nearest, position, strength: F64(sums[step].abs() * @scales[nearest]) * window_scale }
}
