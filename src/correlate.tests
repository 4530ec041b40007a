import ./helpers { noise }

// Noise with nothing above a quarter of the sample rate, which can be read between its samples.
fn smooth_noise(start: F64, size: Size) -> List<F32> {
  source = noise(1, 2000)
  Resampler.new(0.5, 16).run(start / 2.0, size, (from, to) => padded(source, from, to))
}

fn slid(window: [F32], samples: [F32]) -> Correlation {
  Correlator.new(samples, window.size).slide(window) else panic("the window fits")
}

test "a window is found at the signal's ends, and on both sides of each block's edge" {
  samples = noise(1, 40_000)
  block = fft_size - 500
  at = each(0, block - 1, block, 2 * block - 1, 2 * block, 39_500)
  found = slid(samples[at..at + 500], samples)
  expect found.lag == at
  expect found.position.is_near(F64(at), 0.05)
  expect found.best > 0.99
  expect found.rival < 0.3
}

test "a match is found between samples, at any gain and polarity" {
  position = each(1000.0, 1000.25, 1000.5, 1000.9)
  gain: F32 = each(0.5, -3.0)
  found = slid(smooth_noise(position, 1000).map(sample => gain * sample), smooth_noise(0.0, 3000))
  expect found.position.is_near(position, 0.02)
  expect found.best.is_near(1.0, 0.01)
}

test "a repeat is an equal rival, even far away and between samples" {
  samples = smooth_noise(0.0, 1000) + noise(2, 35_000) + smooth_noise(0.5, 1000)
  found = slid(smooth_noise(200.0, 500), samples)
  expect found.best.is_near(1.0, 0.01)
  expect found.rival.is_near(1.0, 0.01)
}

// Noise that fills the band that's compared, so that its match is as narrow as any.
fn wide_noise(seed: Int, start: F64, size: Size) -> List<F32> {
  source = noise(seed, 2 * size)
  Resampler.new(0.84, 16).run(0.84 * (start + 50.0), size, (from, to) => padded(source, from, to))
}

// A copy of `wide_noise(1, …)` that's `shift` samples early, in enough other noise to match it with
// about this strength.
fn take_of(seed: Int, shift: F64, strength: F64) -> List<F32> {
  (same, other) = (wide_noise(1, shift, 2200), wide_noise(seed, shift, 2200))
  List.filled_by(2200, at => {
    F32(strength) * same[at] + F32((1.0 - strength * strength).sqrt()) * other[at]
  })
}

test "a close rival that's between samples isn't hidden by a weak one that's on a sample" {
  samples = take_of(2, 0.0, 1.0) + take_of(3, 0.5, 0.87) + take_of(4, 0.0, 0.67)
  expect slid(wide_noise(1, 100.0, 2000), samples).rival.is_near(0.87, 0.02)
}

// Each is a take's shift, in quarters of a sample, and its strength, in twentieths.
type Quarters = Int where 0 <= it <= 3
type Twentieths = Int where 10 <= it <= 20
type Takes = List<(Quarters, Twentieths)> where 2 <= it.size <= 8

test "the best and the rival are the two strongest matches, wherever the samples fall" (
  takes: Takes,
) {
  window = wide_noise(1, 100.0, 2000)
  var samples = List<F32>(), strengths = List<F64>()
  for at, (quarters, twentieths) in takes {
    strength = F64(twentieths) / 20.0
    samples.append(take_of(2 + at, F64(quarters) / 4.0, strength))

    // Without its shift, a take lines up with the window, and a plain sum gives its strength.
    lined_up = take_of(2 + at, 0.0, strength)[100..2100]
    energies = math.dot(window, window) * math.dot(lined_up, lined_up)
    strengths.push(F64(math.dot(window, lined_up) / energies.sqrt()))
  }

  (found, ranked) = (slid(window, samples), strengths.sorted().reversed())
  expect found.best.is_near(ranked[0], 0.01)
  expect found.rival.is_near(ranked[1], 0.01)
}

test "the strongest lags are those of a plain sliding comparison" (seed: u8) {
  samples = noise(seed, 600)
  window = noise(Int(seed) + 1, 50)
  plain = List.filled_by(551, lag => {
    var sum = 0.0, energy = 0.05
    for k in 0..50 {
      sum += F64(window[k]) * F64(samples[lag + k])
      energy += F64(samples[lag + k]).powi(2)
    }

    sum.abs() / energy.sqrt()
  })

  ranked = plain.sorted_by(strength => -strength)
  lags = Correlator.new(samples, 50).strongest_lags(window, 0, samples.size - 49)
  expect lags.size == 32
  for rank, lag in lags { expect plain[lag.at].is_near(ranked[rank], 1e-4) }
}

test "nothing matches silence, or a signal that's shorter than the window" {
  expect slid(noise(1, 100), List.filled(1000, F32(0))).best == 0.0
  expect Correlator.new(noise(1, each(0, 99)), 100).slide(noise(2, 100)) is none
}

test "a match near a lag is measured, and one that's further away isn't seen" {
  samples = noise(1, 3000)
  correlator = Correlator.new(samples, 500)
  at = each(0, 1200, 2500)
  toward_middle = if at == 0 { 1 } else { -1 }
  expect correlator.slide_near(samples[at..at + 500], at + 20 * toward_middle, 20).best > 0.99
  expect correlator.slide_near(samples[at..at + 500], at + 25 * toward_middle, 20).best < 0.2
}
