import ./events { Event, Recorder, speech }

fn retimed(first: Track, second: Track, fitted: Line, trimmed: [Span] = []) -> Track {
  var bytes = List<u8>()
  retime(first, second, fitted, trimmed, piece => bytes.extend(piece))
  Track.new(bytes, pcm.Layout { ..second.layout, rate: first.layout.rate })
}

fn worst_difference(a: [F32], b: [F32]) -> F32 {
  expect a.size == b.size
  var worst = F32(0)
  for at, sample in a { worst = max(worst, (sample - b[at]).abs()) }
  worst
}

test "the result is what the first recorder heard, to the last sample" {
  event = speech(1, -1.0, 6.0)
  first = Recorder { seconds: 5.0 }.track(event)
  drift_ppm = each(-300.0, 7000.0)
  second = Recorder { start: -0.43219, seconds: 6.0, drift_ppm, rate: each(8000, 11_025) }
  result = retimed(first, second.track(event), Line { offset: second.start, drift_ppm })
  expect result.frames() == 40_000
  expect worst_difference(result.mono(0, 40_000), first.mono(0, 40_000)) < 2e-4
}

test "each channel is kept, with silence before and after the second track" {
  format = each(pcm.Format.all)
  stereo = pcm.encode([[0.5, 0.25], [-0.125, 0.75]], format)
  second = Track.new(stereo, pcm.Layout { rate: 128, channels: 2, format })
  first = Track.new(List.filled(10, u8(0)), pcm.Layout { rate: 128 })
  result = retimed(first, second, Line { offset: 2.0 / 128.0, drift_ppm: 0.0 })
  expect result.frames() == 5
  expect worst_difference(result.channel(0, 0, 5), [0.0, 0.0, 0.5, 0.25, 0.0]) < 1e-9
  expect worst_difference(result.channel(1, 0, 5), [0.0, 0.0, -0.125, 0.75, 0.0]) < 1e-9
}

test "the result has the first track's length, whatever the two rates" {
  (first_rate, second_rate) = each((100, 1_000_000), (1_000_000, 100), (44_100, 48_000))
  first = Recorder { seconds: 0.05, rate: first_rate }.track(Event {})
  second = Recorder { seconds: 0.03, rate: second_rate }.track(Event {})
  expect retimed(first, second, Line { offset: 0.01, drift_ppm: 5.0 }).frames() == first.frames()
}

type Hundredths = Int where 1 <= it <= 150
type LowRate = Int where 100 <= it <= 3000

fn hiss(seconds: Int, rate: LowRate) -> List<F32> {
  Recorder { seconds: F64(seconds), rate, noise: 0.2 }.samples(Event {})
}

test "nothing that's trimmed is written, whatever it holds, and the rest is retimed as usual" (
  rates: (LowRate, LowRate),
  offset: i8,
  drift: i8,
  cuts: (Hundredths, Hundredths),
) {
  layout = pcm.Layout { rate: rates.1, channels: 2, format: :f32 }
  first = Recorder { seconds: 8.0, rate: rates.0 }.track(Event {})
  fitted = Line { offset: F64(offset) / 131.0, drift_ppm: 50.0 * F64(drift) }
  overlap = fitted.overlap(8.0, 8.0)
  (from, to) = (F64(200 + cuts.0) / 100.0, F64(450 + cuts.1) / 100.0)
  trimmed = [Span { start: overlap.start, end: from }, Span { start: to, end: overlap.end }]

  // The second channel differs from the first only in what's trimmed.
  sound = hiss(8, rates.1)
  other = List.filled_by(sound.size, at => {
    time = fitted.offset + F64(at) / F64(rates.1) / fitted.pace()
    if from - 1e-9 < time < to + 1e-9 { sound[at] } else { F32(1) }
  })

  second = Track.new(pcm.encode([sound, other], :f32), layout)
  (result, usual) = (retimed(first, second, fitted, trimmed), retimed(first, second, fitted))
  expect result.frames() == first.frames()
  written = result.channel(0, 0, first.frames())
  expect result.channel(1, 0, first.frames()) == written

  // The interpolation reaches this many seconds.
  radius = 34.0 / F64(min(rates.0, rates.1))
  for at, sample in usual.channel(0, 0, first.frames()) {
    time = F64(at) / F64(rates.0)
    if time <= from or time >= to { expect written[at].bits() == 0 }
    if from + radius < time < to - radius { expect written[at] == sample }
  }
}
