import ./events { Event, Recorder, speech }

fn retimed(first: Track, second: Track, fitted: Line) -> Track {
  var bytes = List<u8>()
  retime(first, second, fitted, piece => bytes.extend(piece))
  Track.new(bytes, pcm.Layout { ..second.layout, rate: first.layout.rate })
}

fn worst_difference(a: [F32], b: [F32]) -> F32 {
  expect a.size == b.size
  var worst = F32(0)
  for at, sample in a { worst = max(worst, (sample - b[at]).abs()) }
  worst
}

test "the result is what the first recorder heard, to the last sample" {
  event = speech(1, -1.0, 6.0)
  first = Recorder { seconds: 5.0 }.track(event)
  drift_ppm = each(-300.0, 7000.0)
  second = Recorder { start: -0.43219, seconds: 6.0, drift_ppm, rate: each(8000, 11_025) }
  result = retimed(first, second.track(event), Line { offset: second.start, drift_ppm })
  expect result.frames() == 40_000
  expect worst_difference(result.mono(0, 40_000), first.mono(0, 40_000)) < 2e-4
}

test "each channel is kept, with silence before and after the second track" {
  format = each(pcm.Format.all)
  stereo = pcm.encode([[0.5, 0.25], [-0.125, 0.75]], format)
  second = Track.new(stereo, pcm.Layout { rate: 128, channels: 2, format })
  first = Track.new(List.filled(10, u8(0)), pcm.Layout { rate: 128 })
  result = retimed(first, second, Line { offset: 2.0 / 128.0, drift_ppm: 0.0 })
  expect result.frames() == 5
  expect worst_difference(result.channel(0, 0, 5), [0.0, 0.0, 0.5, 0.25, 0.0]) < 1e-9
  expect worst_difference(result.channel(1, 0, 5), [0.0, 0.0, -0.125, 0.75, 0.0]) < 1e-9
}

test "the result has the first track's length, whatever the two rates" {
  (first_rate, second_rate) = each((100, 1_000_000), (1_000_000, 100), (44_100, 48_000))
  first = Recorder { seconds: 0.05, rate: first_rate }.track(Event {})
  second = Recorder { seconds: 0.03, rate: second_rate }.track(Event {})
  expect retimed(first, second, Line { offset: 0.01, drift_ppm: 5.0 }).frames() == first.frames()
}
