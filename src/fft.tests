import ./helpers { noise }

const level = 0.3

test "the inverse undoes the transform" (seed: u8) {
  fft = Fft.new(each(4, 8, 16, 256))
  original = Complexes {
    re: noise(seed, fft.size, level),
    im: noise(Int(seed) + 1, fft.size, level),
  }

  var values = copy original
  fft.forward(edit values)
  fft.inverse(edit values)
  for k in 0..fft.size {
    expect (values.re[k] / F32(fft.size) - original.re[k]).abs() < 1e-5
    expect (values.im[k] / F32(fft.size) - original.im[k]).abs() < 1e-5
  }
}

test "a tone shows only at its own frequency" {
  fft = Fft.new(64)
  frequency = F64(each(1..32)) / 64.0
  var values = Complexes {
    re: List.filled_by(64, k => F32((2.0 * pi * frequency * F64(k)).cos())),
    im: List.filled(64, F32(0)),
  }

  fft.forward(edit values)
  for k in 0..64 {
    expected: F32 = if fft.frequency(k) == frequency { 32.0 } else { 0.0 }
    expect (values.re[k].hypot(values.im[k]) - expected).abs() < 1e-4
  }
}

test "a cross spectrum gives the plain circular correlation" (seed: u8) {
  fft = Fft.new(32)
  (signal, window) = (noise(seed, 32, level), noise(Int(seed) + 1, 32, level))
  var a = Complexes { re: signal, im: List.filled(32, F32(0)) }
  var b = Complexes { re: window, im: List.filled(32, F32(0)) }
  fft.forward(edit a)
  fft.forward(edit b)
  var sums = cross_spectrum(a, b)
  fft.inverse(edit sums)
  for lag in 0..32 {
    var plain = F32(0)
    for k in 0..32 { plain += window[k] * signal[(lag + k) % 32] }
    expect (sums.re[lag] / 32.0 - plain).abs() < 1e-5
  }
}
