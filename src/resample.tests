// The largest difference between a resampled tone and the same tone, scaled by `gain`, as worked
// out at the new positions. The frequency is in cycles per sample.
fn tone_error(frequency: F64, start: F64, step: F64, gain: F64 = 1.0) -> F64 {
  values = Resampler.new(step, 32).run(start, 200, (from, to) => {
    List.filled_by(to - from, at => F32((tau * frequency * F64(from + at)).sin()))
  })

  var worst = 0.0
  for index, value in values {
    exact = gain * (tau * frequency * (start + F64(index) * step)).sin()
    worst = max(worst, (F64(value) - exact).abs())
  }

  worst
}

test "a tone is right to 80 dB between its samples, at any step" {
  step = each(0.25, 0.9999, 1.0, 1.0001, 48000.0 / 44100.0, 12.0)
  start = each(-17.3, 0.0, 1000.999)
  frequency = each(0.01, 0.42) / max(step, 1.0)
  expect tone_error(frequency, start, step) < 1e-4
}

test "a tone that the lower rate can't carry is removed" {
  expect tone_error(each(0.15, 0.25, 0.49), 0.3, 4.0, gain: 0.0) < 1e-4
}

test "a shift by whole samples changes none of them" (levels: List<i16>, shift: i8) {
  samples = levels.map(level => F32(level))
  shifted = Resampler.new(1.0, 4).run(F64(shift), 20, (from, to) => padded(samples, from, to))
  for index, value in shifted {
    expect (value - (samples.get(index + shift) else 0.0)).abs() < 1e-6
  }
}

test "a position just below a whole sample is read" { expect tone_error(0.1, -1e-20, 1.0) < 1e-4 }
