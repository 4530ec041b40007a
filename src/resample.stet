// Band-limited interpolation, by a windowed sinc.
import math { pi, tau }

// With this many, reading between two rows of the table errs by less than -100 dB.
const rows_per_crossing = 512.0

// Reads a signal at positions that are `step` samples apart. If the step is over 1, it also
// filters out what the lower rate can't carry.
pub type Resampler {
  step: F64,
  radius: Int,            // how many samples it reads on each side of a position
  rows: List<List<F32>>,  // the weights for evenly spaced fractions of a sample, from 0 to 1
}

// More zero crossings on each side of the sinc give a sharper filter, and take longer.
pub fn Resampler.new(step: F64, crossings: Int) -> Resampler {
  require step > 0.0, crossings > 0

  stretch = max(step, 1.0)
  half_width = F64(crossings) * stretch
  radius = floor_to_int(half_width.ceil())
  last_row = floor_to_int((rows_per_crossing / stretch).ceil())
  rows = List.filled_by(last_row + 1, row => {
    position = F64(radius - 1) + F64(row) / F64(last_row)
    List.filled_by(2 * radius, tap => {
      distance = F64(tap) - position
      F32(sinc(distance / stretch) * blackman_harris(distance / half_width) / stretch)
    })
  })

  Resampler { step, radius, rows }
}

// Returns the signal at `start`, `start + step` and so on. `source(from, to)` gives the signal's
// samples from..to, which may lie outside it.
pub fn Resampler.run(
  self,
  start: F64,
  count: Size,
  source: fn(Int, Int) -> List<F32>,
) -> List<F32> {
  origin = start.floor()
  fraction = start - origin
  first = floor_to_int(origin) - (@radius - 1)
  size = floor_to_int(fraction + F64(count) * @step) + 2 * @radius
  @interpolate(source(first, first + size), fraction, count)
}

// Position 0 is at samples[radius - 1].
simd fn Resampler.interpolate(self, samples: [F32], start: F64, count: Size) -> List<F32> {
  var values = List.filled(count, F32(0))
  for index, edit value in values {
    position = start + F64(index) * @step
    at = floor_to_int(position)
    nearby = samples[at..at + 2 * @radius]

    between_rows = (position - F64(at)) * F64(@rows.size - 1)
    row = min(floor_to_int(between_rows), @rows.size - 2)  // Rounding can land on the last row.
    below = math.dot(nearby, @rows[row])
    above = math.dot(nearby, @rows[row + 1])
    value = below + (above - below) * F32(between_rows - F64(row))
  }

  values
}

fn sinc(x: F64) -> F64 {
  if x == 0.0 { 1.0 } else { (pi * x).sin() / (pi * x) }
}

// A bell that falls to 0 at -1 and 1.
fn blackman_harris(x: F64) -> F64 {
  if x.abs() >= 1.0 { return 0.0 }
  0.35875 + 0.48829 * (pi * x).cos() + 0.14128 * (tau * x).cos() + 0.01168 * (3.0 * pi * x).cos()
}

// Rounds a position in a track down.
pub inline fn floor_to_int(position: F64) -> Int {
  position.floor().to_int() else panic("a position in a track fits in an Int")
}

// Returns samples[start..end], with silence for any part that's outside them.
pub fn padded(samples: [F32], start: Int, end: Int) -> List<F32> {
  List.filled_by(end - start, at => samples.get(start + at) else 0.0)
}
