// The fast Fourier transform, for filtering and correlation. Neither needs the frequencies in
// order, so a spectrum is left in bit-reversed order, which saves two shuffles.
import math { pi }

// Complex numbers, with their parts kept apart so that loops over them vectorize.
pub data Complexes { re: List<F32>, im: List<F32> }

pub type Fft {
  pub readonly size: Size,
  cos: List<F32>,  // The butterflies that are `half` apart use the items half..2 * half.
  sin: List<F32>,
}

pub fn Fft.new(size: Size) -> Fft {
  require size >= 4, size.count_ones() == 1

  var cos = List.filled(size, F32(1)), sin = List.filled(size, F32(0)), half = 1
  while half < size {
    for k in 0..half {
      angle = pi * F64(k) / F64(half)
      cos[half + k] = F32(angle.cos())
      sin[half + k] = F32(-angle.sin())
    }

    half *= 2
  }

  Fft { size, cos, sin }
}

// Returns the frequency of a spectrum's item, in cycles per sample and without its sign.
pub fn Fft.frequency(self, index: Size) -> F64 {
  var cycles = 0
  for bit in 0..@size.trailing_zeros() { cycles = 2 * cycles + ((index >> bit) & 1) }
  F64(min(cycles, @size - cycles)) / F64(@size)
}

pub simd fn Fft.forward(self, edit values: Complexes) {
  require values.re.size == @size, values.im.size == @size

  var half = @size / 2
  while half >= 1 {
    for start in 0..@size by 2 * half {
      (middle, end) = (start + half, start + 2 * half)
      split(
        edit values.re[start..middle],
        edit values.im[start..middle],
        edit values.re[middle..end],
        edit values.im[middle..end],
        @cos[half..2 * half],
        @sin[half..2 * half],
      )
    }

    half /= 2
  }
}

// Undoes `forward`, except that the values come back `size` times as large.
pub simd fn Fft.inverse(self, edit values: Complexes) {
  require values.re.size == @size, values.im.size == @size

  var half = 1
  while half < @size {
    for start in 0..@size by 2 * half {
      (middle, end) = (start + half, start + 2 * half)
      merge(
        edit values.re[start..middle],
        edit values.im[start..middle],
        edit values.re[middle..end],
        edit values.im[middle..end],
        @cos[half..2 * half],
        @sin[half..2 * half],
      )
    }

    half *= 2
  }
}

// Replaces each a and b with a + b and (a - b) * twiddle.
inline fn split(
  edit a_re: [F32],
  edit a_im: [F32],
  edit b_re: [F32],
  edit b_im: [F32],
  cos: [F32],
  sin: [F32],
) {
  for k in 0..cos.size {
    (re, im) = (a_re[k] - b_re[k], a_im[k] - b_im[k])
    a_re[k] += b_re[k]
    a_im[k] += b_im[k]
    b_re[k] = re * cos[k] - im * sin[k]
    b_im[k] = re * sin[k] + im * cos[k]
  }
}

// Replaces each a and b with a + b / twiddle and a - b / twiddle.
inline fn merge(
  edit a_re: [F32],
  edit a_im: [F32],
  edit b_re: [F32],
  edit b_im: [F32],
  cos: [F32],
  sin: [F32],
) {
  for k in 0..cos.size {
    (re, im) = (b_re[k] * cos[k] + b_im[k] * sin[k], b_im[k] * cos[k] - b_re[k] * sin[k])
    b_re[k] = a_re[k] - re
    b_im[k] = a_im[k] - im
    a_re[k] += re
    a_im[k] += im
  }
}

// Multiplies each of `a` by the conjugate of `b`'s, which correlates the signals behind them.
pub simd fn cross_spectrum(a: Complexes, b: Complexes) -> Complexes {
  require a.im.size == a.re.size, b.re.size == a.re.size, b.im.size == a.re.size

  size = a.re.size
  Complexes {
    re: List.filled_by(size, k => a.re[k] * b.re[k] + a.im[k] * b.im[k]),
    im: List.filled_by(size, k => a.im[k] * b.re[k] - a.re[k] * b.im[k]),
  }
}
