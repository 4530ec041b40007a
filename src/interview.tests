// Recordings in which the two microphones hear different things, as they do in an interview.
import random
import ./events { Event, Grain, Recorder, clicks, speech }
import ./helpers { add_rustle, track_of }
import ./line { Line }
import ./measure
import ./pcm { Track }
import ./verdict { Alignment, Limits }
import ./voices { extent }

// Sound takes this many seconds to travel a metre.
const metre = 0.0029

const first = Recorder { seconds: 12.0, noise: 0.001 }
const second = Recorder { start: 0.5, seconds: 12.0, drift_ppm: 50.0, noise: 0.001 }

fn line_for(heard_by_first: Event, heard_by_second: Event, tolerance: F64 = 0.001) -> Line {
  evidence = measure.measure(first.track(heard_by_first), second.track(heard_by_second)).evidence
  verdict.judge(evidence, Limits { max_drift_ppm: 200.0, tolerance }).line
}

// How far the line is, at the worse end of the overlap, from a sound that reaches the second
// microphone `delay` seconds after the first.
fn worst_error(fitted: Line, delay: F64 = 0.0) -> F64 {
  errors = [second.start, first.seconds].map(time => {
    (
      fitted.second_time(time) - (time + delay - second.start) * (1.0 + second.drift_ppm / 1e6)
    ).abs()
  })

  max(errors[0], errors[1])
}

// Two speakers who take turns, each at one of two microphones that are a metre apart. The first
// talks for `question` seconds at a time, and the second for `answer`.
fn conversation(question: F64, answer: F64) -> (Event, Event) {
  var host = Event {}, guest = Event {}
  for turn in 0..4 {
    start = F64(turn) * (question + answer)
    host = host.plus(speech(2 * turn, start, start + question))
    guest = guest.plus(speech(2 * turn + 1, start + question, start + question + answer))
  }

  (host.plus(guest.delayed(metre).scaled(0.3)), guest.plus(host.delayed(metre).scaled(0.3)))
}

test "the line follows the direct sound, under an echo that's as loud as it" {
  talk = speech(each(0, 1), 0.0, 13.0)
  (near, far) = each((0.05, 1.0), (1.0, 1.0))
  expect worst_error(line_for(talk.in_room(10, near), talk.in_room(20, far))) < 2e-5
}

test "a wall's echo is ignored if it's weak, and refused if it's as strong as the direct sound" {
  talk = speech(1, 0.0, 13.0)
  echo = talk.delayed(each(2.0, 20.0) * metre)
  expect worst_error(line_for(talk, talk.plus(echo.scaled(0.4)))) < 2e-5
  expect line_for(talk, talk.plus(echo)) fails :too_few_windows
}

test "a room that drowns the direct sound is refused" {
  talk = speech(0, 0.0, 13.0)
  expect line_for(talk.in_room(10, 8.0), talk.in_room(20, 8.0)) fails :too_few_windows
}

test "one speaker's distance goes into the offset, and not into the drift" {
  talk = speech(2, 0.0, 13.0)
  expect worst_error(line_for(talk, talk.delayed(4.0 * metre).scaled(0.2)), 4.0 * metre) < 2e-5
}

test "two speakers need a tolerance of 6 ms for each metre, and then both are within it" {
  (at_host, at_guest) = conversation(2.0, each(2.0, 6.0))
  (room_first, room_second) = (at_host.in_room(10, 0.1), at_guest.in_room(20, 0.1))
  expect line_for(room_first, room_second, each(0.001, 0.003)) fails :off_line(_, _)

  fitted = line_for(room_first, room_second, 0.006)
  expect worst_error(fitted, metre) <= 0.006
  expect worst_error(fitted, -metre) <= 0.006
}

test "a short remark from the other speaker is a stray, and is left out" {
  guest = speech(3, 0.0, 5.9).plus(speech(4, 6.6, 13.0))
  remark = speech(5, 6.0, 6.5)
  (at_first, at_second) = (guest.plus(remark), guest.plus(remark.delayed(2.0 * metre)))
  fitted = line_for(at_first, at_second)
  expect worst_error(fitted) < 2e-5

  matches = measure.measure(first.track(at_first), second.track(at_second)).evidence.matches
  expect matches.count(found => fitted.miss(found) > 0.001) == 1
}

test "a change of speaker halfway isn't taken for a drift" {
  (at_host, at_guest) = conversation(6.0, 7.0)
  expect line_for(at_host, at_guest) fails :off_line(_, _)
}

test "a pause is seen in a room, with two speakers and a raised tolerance" {
  (at_host, at_guest) = conversation(2.0, 2.0)
  recorder = Recorder { seconds: 19.5, noise: 0.001 }
  heard = [(at_host, 10), (at_guest, 20)].map(((talk, seed)) => {
    recorder.track(talk.plus(speech(seed, 16.0, 19.5)).in_room(seed, 0.1))
  })

  evidence = measure.measure(heard[0], heard[1]).evidence
  expect verdict.judge(evidence, Limits {
    max_drift_ppm: 200.0,
    tolerance: 0.006,
  }) fails :end_differs(_, _)
}

// The long takes below are of noise at 500 Hz, which is cheap to make and to search.
const low_rate = 500

// The second microphone hears a seat this many samples after the first does. The gains are each
// microphone's.
data Seat { delay: Int, gains: (F64, F64) }

// `seat_at` says who talks at each time. The windows may come from either track.
fn long_take(seconds: Int, seat_at: fn(F64) -> Seat) -> (Track, Track) {
  var rng = random.new(3)
  size = low_rate * seconds
  var a = List.filled(size + 100, F32(0)), b = List.filled(size + 100, F32(0))
  for at in 50..size {
    (seat, sound) = (seat_at(F64(at) / F64(low_rate)), 0.1 * rng.normal())
    a[at] += F32(seat.gains.0 * sound)
    b[at + seat.delay] += F32(seat.gains.1 * sound)
  }

  (track_of(a[..size], low_rate), track_of(b[..size + each(-20, 20)], low_rate))
}

fn with_spacing(tracks: (Track, Track), spacing: F64, trims_ends: Bool = false) -> Alignment {
  limits = Limits { max_drift_ppm: 200.0, tolerance: 0.001, trims_ends, spacing }
  verdict.judge(measure.measure(tracks.0, tracks.1, limits.bounds()).evidence, limits)
}

test "a voice that's 46 ms from another is checked right up to where its sound ends" {
  (near, far) = (Seat { delay: -11, gains: (1.0, 1.0) }, Seat { delay: 12, gains: (1.0, 1.0) })
  tracks = long_take(300, time => if time > 262.0 {
    Seat { ..far, gains: (0.0, 0.0) }
  } else if time > 259.0 {
    Seat { ..far, gains: (0.5, 0.5) }
  } else if time < 10.0 or time > 230.0 {
    far
  } else {
    near
  })

  alignment = with_spacing(tracks, 8.0)
  expect alignment.voices.kept.size == 2 and alignment.support.any(found => found.first > 261.0)
}

test "the ends that differ are found beyond the outermost match of any voice" {
  (near, far) = (Seat { delay: -11, gains: (1.0, 1.0) }, Seat { delay: 12, gains: (1.0, 1.0) })
  tracks = long_take(60, time => if time > 55.0 {
    Seat { ..far, gains: (1.0, 0.0) }
  } else if time < 5.0 or time > 45.0 {
    far
  } else {
    near
  })

  // The second microphone has other sound where it has missed the first's.
  var samples = tracks.1.mono(0, tracks.1.frames())
  for at in 55 * low_rate + 12..samples.size { samples[at] = samples[samples.size - at + 100] }
  other = track_of(samples, low_rate)
  expect with_spacing((tracks.0, other), 8.0) fails :end_differs(_, _)

  // At this rate, the first window that's compared starts 1.024 s after the last match. If it's
  // from the second track, it's placed by the line that's midway between the voices, 23 ms later.
  alignment = with_spacing((tracks.0, other), 8.0, true)
  latest = extent(alignment.support).end
  expect 54.0 < latest < 55.0
  edge = latest + 1.024 + if other.seconds() < tracks.0.seconds() { 0.023 } else { 0.0 }
  expect alignment.trimmed is [part] and edge - 0.011 < part.start < edge + 0.001
}

// Two lavaliers, each of which hears the other speaker 10 dB down.
const near_first = Seat { delay: 2, gains: (1.0, 0.3) }
const near_second = Seat { delay: -2, gains: (0.3, 1.0) }

// The turns are shorter than a section of the survey.
fn quick_turns(time: F64) -> Seat {
  if (time / 1.1).floor() % 2.0 == 0.0 { near_first } else { near_second }
}

test "each speaker has matches throughout, though just one is loud in each track" {
  voices = with_spacing(long_take(300, quick_turns), 1.5).voices.kept
  expect voices.size == 2
  for voice in voices {
    expect voice.matches.count(found => 100.0 < found.first < 200.0) >= 25
  }
}

test "each speaker has matches throughout, though one's loud track has a rustle in every section" {
  set_time_limit(120s)
  (clean, other) = long_take(300, quick_turns)
  var rng = random.new(4), samples = other.mono(0, other.frames())
  for time in 90..210 by 3 {
    add_rustle(edit samples[low_rate * time..low_rate * time + 250], 1.0, edit rng)
  }

  rustled = track_of(samples, low_rate, :f32)
  voices = with_spacing((clean, rustled), 1.5).voices.kept
  expect voices.size == 2
  for voice in voices {
    expect voice.matches.count(found => 100.0 < found.first < 200.0) >= 20
  }
}

const crew = Seat { delay: 0, gains: (1.5, 1.5) }

test "trimming the crew loses at most two seconds of the interview, however long the take is" {
  set_time_limit(120s)
  (start, end) = each((40.3, 830.0), (178.0, 722.0))
  tracks = long_take(900, time => if time < start {
    crew
  } else if time > end {
    Seat { ..crew, delay: 4 }
  } else {
    quick_turns(time)
  })

  [early, late] = with_spacing(tracks, 3.0, true).trimmed else panic("both ends are trimmed")
  expect start - 0.3 < early.end < start + 2.0 and end - 2.0 < late.start < end + 0.3
}

// The crew talk for 50 s, but for a quiet remark of this many seconds from the first speaker.
fn take_with_a_remark(seconds: F64) -> (Track, Track) {
  long_take(600, time => if 30.0 < time < 30.0 + seconds {
    Seat { ..near_first, gains: (0.5, 0.2) }
  } else if time < 50.0 {
    crew
  } else {
    quick_turns(time)
  })
}

test "a speaker who talks among the crew spans them, though the survey misses that" {
  set_time_limit(120s)
  expect with_spacing(take_with_a_remark(2.2), 1.5).voices.kept.size == 3
}

test "a moment's sound at a speaker's offset doesn't hide a step" {
  set_time_limit(120s)
  expect with_spacing(take_with_a_remark(0.6), 1.5) fails :split_near_an_end(_)
}

test "a gap in a long take is refused, and is placed to within two seconds" {
  set_time_limit(120s)
  tracks = long_take(600, time => {
    seat = quick_turns(time)
    if time > 301.0 { Seat { ..seat, delay: seat.delay - 2 } } else { seat }
  })

  _ = with_spacing(tracks, 3.0, true) catch refusal {
    expect refusal is :split(between)
      and 299.0 < between.start < 301.3
      and 300.7 < between.end < 303.0
    return
  }

  panic("it was accepted")
}

// A minute of clicks from two speakers who keep still, and take turns of 7.5 s. The second recorder
// starts 1 s late, and hears the second speaker `step` seconds sooner. It loses `lost` milliseconds
// halfway.
fn close_speakers(step: F64, drift_ppm: F64, lost: Int = 0) -> (Track, Track) {
  at_first = clicks(1, 0.0, 61.0)
  at_second = Event {
    grains: at_first.grains.map(click => {
      Grain { ..click, time: click.time - step * ((click.time / 7.5).floor() % 2.0) }
    }),
  }

  recorder = Recorder { seconds: 60.0, rate: 1000 }
  var samples = Recorder { ..recorder, start: 1.0, drift_ppm }.samples(at_second)
  samples.remove_range(29_000, 29_000 + lost)
  (recorder.track(at_first), track_of(samples, 1000))
}

test "close speakers don't hide a drift beyond the limit" {
  _ = with_spacing(close_speakers(each(0.0018, 0.0015), 205.0), 0.5) catch refusal {
    expect refusal is :too_much_drift(measured) and measured.is_near(205.0, 1.0)
    return
  }

  panic("it was accepted")
}

test "close speakers don't hide a drift beyond the limit if 2 ms are lost as well" {
  expect with_spacing(close_speakers(each(0.0015, 0.0018), 215.0, lost: 2), 1.5) fails
}

test "close speakers get a voice each, and the true drift" {
  (step, drift_ppm, max_drift_ppm) = each((0.0018, -195.0, 200.0), (0.0015, 205.0, 300.0))
  (a, b) = close_speakers(step, drift_ppm)
  limits = Limits { max_drift_ppm, tolerance: 0.001, spacing: 0.5 }
  alignment = verdict.judge(measure.measure(a, b, limits.bounds()).evidence, limits)
  expect alignment.line.drift_ppm.is_near(drift_ppm, 1.0)
  expect alignment.voices.kept is [one, other]
    and one.line.offset.is_near(1.0, 1e-4)
    and other.line.offset.is_near(1.0 + step, 1e-4)
}
