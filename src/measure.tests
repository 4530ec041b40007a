import math { tau }
import random
import ./events { Event, Grain, Recorder, buzz, hum, speech }
import ./helpers { add_rustle, track_of }
import ./verdict { Alignment, Limits }

fn aligned(first: Track, second: Track) -> Alignment {
  verdict.judge(measure(first, second).evidence, Limits { max_drift_ppm: 9000.0, tolerance: 0.001 })
}

// Expects the line to be within 20 microseconds of the truth at both ends of the second track, and
// the overlap to be the time that both were running.
fn expect_true_line(event: Event, first: Recorder, second: Recorder) {
  alignment = aligned(first.track(event), second.track(event))
  pace = 1.0 + second.drift_ppm / 1e6
  for second_time in [0.0, second.seconds] {
    expect alignment.line.second_time(second.start + second_time / pace).is_near(second_time, 2e-5)
  }

  expect alignment.overlap.start.is_near(max(second.start, 0.0), 1e-4)
  expect alignment.overlap.end.is_near(
    min(second.start + second.seconds / pace, first.seconds),
    1e-4,
  )
}

// The event as a recorder hears it if it loses `lost` seconds at `time`.
fn with_dropout(event: Event, time: F64, lost: F64) -> Event {
  grains = event.grains.filter(grain => not (time <= grain.time < time + lost))
  Event {
    grains: grains.map(grain => {
      if grain.time < time { grain } else { Grain { ..grain, time: grain.time - lost } }
    }),
  }
}

test "the line is found whichever track starts first, and whichever is longer" {
  (start, seconds) = each((1.2345, 5.0), (2.1, 9.0), (-1.7771, 6.5), (-1.0, 10.0))
  second = Recorder { start, seconds, drift_ppm: each(83.0, -140.0) }
  expect_true_line(speech(1, -2.0, 12.0), Recorder { seconds: 8.0 }, second)
}

test "the line is found for any talk, offset and drift" (seed: u16, offset: i8, drift: i8) {
  set_time_limit(120s)
  second = Recorder { start: F64(offset) / 101.0, seconds: 6.0, drift_ppm: 3.0 * F64(drift) }
  expect_true_line(speech(seed, -2.0, 8.0), Recorder { seconds: 6.0 }, second)
}

test "the line is found across rates, gains, polarity, hiss and a shared hum" {
  event = speech(2, 0.0, 9.0).plus(Event { tone: 0.1 })
  second = Recorder {
    start: 0.7,
    seconds: 8.0,
    drift_ppm: 40.0,
    rate: 11_025,
    gain: -0.1,
    noise: 0.001,
  }

  expect_true_line(event, Recorder { seconds: 8.0, noise: 0.01 }, second)
}

test "a drift that blurs every unstretched window is still measured" {
  second = Recorder { start: 0.5, seconds: 5.0, drift_ppm: each(1000.0, -3100.0, 8500.0) }
  expect_true_line(speech(3, 0.0, 6.0), Recorder { seconds: 6.0 }, second)
}

test "silence and a tone in the middle are left out, and the rest is enough" {
  first = Recorder { seconds: 10.0 }
  second = Recorder { start: 0.3, seconds: 9.5, drift_ppm: 60.0 }
  event = speech(4, 0.0, 3.0).plus(speech(5, 7.0, 10.0)).plus(Event { tone: each(0.0, 0.2) })
  expect_true_line(event, first, second)

  matches = measure(first.track(event), second.track(event)).evidence.matches
  expect not matches.any(found => 3.3 < found.first < 6.7)
}

test "evidence at only one end is refused" {
  (first, second) = (Recorder { seconds: 10.0 }, Recorder { start: 0.3, seconds: 9.5 })
  (early, late) = (speech(6, 0.0, 5.0), speech(6, 5.0, 10.0))
  expect aligned(first.track(early), second.track(early)) fails :end_unchecked(_, _)
  expect aligned(first.track(late), second.track(late)) fails :start_unchecked(_, _)
}

test "a recorder that lost samples is refused, even just before the end" {
  event = speech(7, 0.0, 12.0)
  damaged = with_dropout(event, each(4.0, 8.3), each(0.01, 1.0))
  second = Recorder { start: 0.3, seconds: 9.0 }.track(damaged)
  expect aligned(Recorder { seconds: 11.0 }.track(event), second) fails :off_line(_, _)
}

test "a passage that the first track has twice gives two lines, and is refused" {
  twice = speech(8, 0.0, 4.0).plus(speech(8, 4.0, 8.0))
  once = speech(8, 0.0, 4.0).plus(speech(9, 4.0, 9.0))
  expect aligned(
    Recorder { seconds: 8.0 }.track(twice),
    Recorder { seconds: 9.0 }.track(once),
  ) fails :off_line(_, _)
}

test "different events, and tracks too short to tell, are refused" {
  first = Recorder { seconds: 5.0 }.track(speech(10, 0.0, 5.0))
  expect aligned(
    first,
    Recorder { seconds: 5.0 }.track(speech(11, 0.0, 5.0)),
  ) fails :too_few_windows

  short = Recorder { seconds: each(0.0, 0.001, 0.8, 2.5) }.track(speech(10, 0.0, 5.0))
  expect aligned(first, short) fails :too_few_windows
  expect aligned(short, short) fails :too_few_windows
}

test "a silent track is refused, whether it's the first or the second, the shorter or the longer" {
  // The speech is at about -24 dBFS, and these gains put it at -84 and -110 dBFS.
  event = speech(12, 0.0, 7.0)
  loud = Recorder { seconds: 6.0 }.track(event)
  faint = Recorder { seconds: each(5.0, 7.0), gain: each(1e-3, 5e-5), format: :f32 }.track(event)
  (first, second) = each((loud, faint), (faint, loud))
  windows = measure(first, second).windows
  expect windows.size > 5 and windows.all(window => window.finding is :silent)
  expect aligned(first, second) fails :too_few_windows
}

test "a track that's faint but not silent is aligned" {
  // This puts the speech at about -70 dBFS.
  faint = Recorder { start: 0.2, seconds: each(5.0, 7.0), gain: 5e-3, format: :f32 }
  expect_true_line(speech(12, 0.0, 8.0), Recorder { seconds: 6.0 }, faint)
}

test "only the part of the longer track that's silent is left out" {
  (early, middle, late) = (speech(4, 0.0, 3.0), speech(13, 3.0, 7.0), speech(5, 7.0, 10.0))
  first = Recorder { seconds: 9.5 }.track(early.plus(middle).plus(late))
  second = Recorder { start: -4.0, seconds: 14.0, format: :f32 }.track(
    early.plus(middle.scaled(5e-5)).plus(late)
  )
  expect aligned(first, second) succeeds
  expect not measure(first, second).evidence.matches.any(found => 3.3 < found.first < 6.7)
}

// Both tracks have 24 s of the event, from 0 s. One runs from 6 s earlier to 1 s later, so that the
// windows come from the other. Every such test tries both orders, and either as the longer.
fn either_way(a: Event, b: Event, noise: F64 = 0.001) -> (Track, Track) {
  short = Recorder { seconds: 24.0, noise, rate: 4000 }
  long = Recorder { start: -6.0, seconds: 31.0, noise, rate: 4000, drift_ppm: 40.0 }
  (for_a, for_b) = each((short, long), (long, short))
  (one, other) = (for_a.track(a), for_b.track(b))
  each((one, other), (other, one))
}

// Expects the offset of two tracks from `either_way`, which is by the first one's clock.
fn expect_offset(first: Track, second: Track, error: F64) {
  offset = if first.seconds() < second.seconds() { -6.0 } else { 6.0 * (1.0 + 40.0 / 1e6) }
  expect aligned(first, second).line.offset.is_near(offset, error)
}

test "a recorder that was paused, and resumed after the other had stopped, is refused" {
  shared = speech(14, 0.0, 20.5)
  (first, second) =
    either_way(shared.plus(speech(15, 20.5, 25.0)), shared.plus(speech(16, 20.5, 25.0)))
  expect aligned(first, second) fails

  // In one order, the other speech also has a false match, which would be refused as a stray.
  var evidence = measure(first, second).evidence
  evidence.matches.retain(found => (found.first - found.second).abs().is_near(6.0, 0.01))
  expect verdict.judge(evidence, Limits {
    max_drift_ppm: 200.0,
    tolerance: 0.001,
  }) fails :end_differs(_, _)
}

test "a recorder that was paused before the other had started is refused" {
  shared = speech(14, 3.5, 25.0)
  (first, second) = either_way(shared.plus(speech(15, 0.0, 3.5)), shared.plus(speech(16, 0.0, 3.5)))
  expect aligned(first, second) fails :start_differs(_, _)
}

test "a recorder that was paused, and resumed in a quiet room, is refused at any gain" {
  (shared, gain) = (speech(14, 0.0, 20.5), each(1.0, 0.05))
  (first, second) = either_way(shared.plus(speech(15, 20.5, 25.0)).scaled(gain), shared, 0.0003)
  expect aligned(first, second) fails :end_differs(_, _)
}

test "a recorder that was paused in a room with a buzz is refused" {
  shared = speech(14, 0.0, 20.5).plus(buzz(50, 0.1, 25))
  (first, second) =
    either_way(shared.plus(speech(15, 20.5, 25.0)), shared.plus(speech(16, 20.5, 25.0)))
  expect aligned(first, second) fails :end_differs(_, _)
}

test "a recorder that was paused before talk that's 12 dB quieter is refused" {
  shared = speech(14, 0.0, 20.5)
  (first, second) = either_way(
    shared.plus(speech(19, 20.5, 25.0).scaled(0.25)),
    shared.plus(speech(20, 20.5, 25.0).scaled(0.25)),
  )
  expect aligned(first, second) fails :end_differs(_, _)
}

test "a shout in the middle doesn't make the rest too quiet to count" {
  shared = speech(14, 0.0, 9.0)
    .plus(speech(17, 9.0, 11.0).scaled(2.5))
    .plus(speech(18, 11.0, 20.5).scaled(0.4))
  (first, second) = either_way(shared.plus(speech(15, 20.5, 25.0).scaled(0.4)), shared)
  expect aligned(first, second) fails :end_differs(_, _)
}

test "a whisper in the middle doesn't make a murmur at the end loud" {
  shared = speech(14, 0.0, 9.0).plus(speech(17, 9.0, 11.0).scaled(0.1)).plus(speech(18, 11.0, 20.5))
  (first, second) = either_way(shared.plus(speech(15, 20.5, 25.0).scaled(0.1)), shared)
  expect measure(first, second).evidence.mismatches.is_empty()
}

test "silence, hiss or a shared tone at both ends isn't a pause" {
  (noise, tone) = each((0.0, 0.0), (0.03, 0.0), (0.001, 0.2))
  event = speech(14, 4.0, 20.0).plus(Event { tone })
  (first, second) = either_way(event, event, noise)
  expect_offset(first, second, 1e-4)
}

test "a mains hum in one track isn't a pause" {
  talk = speech(14, 4.0, 20.0)
  (first, second) = either_way(talk.plus(hum(50.0, 0.1)), talk)
  expect_offset(first, second, 1e-4)
}

test "a moment of handling at each end isn't a pause" {
  shared = speech(14, 1.5, 20.5)
  handled = shared.plus(speech(15, 0.0, 1.5)).plus(speech(16, 22.5, 25.0))
  (first, second) = either_way(handled, shared)
  expect_offset(first, second, 2e-5)
}

type LowHertz = Int where 5 <= it <= 60
type Tenths = Int where 0 <= it <= 4

test "sound below the band neither makes the tracks differ, nor hides that they do" (
  hertz: LowHertz,
  level: Tenths,
  is_in_first: Bool,
) {
  set_time_limit(120s)
  (shared, low) = (speech(14, 0.0, 4.0), hum(F64(hertz), F64(level) / 10.0))
  (for_first, for_second) = if is_in_first { (low, Event {}) } else { (Event {}, low) }
  recorder = Recorder { seconds: 8.0, rate: 4000, noise: 0.001 }
  second = Recorder { ..recorder, seconds: 8.1 }.track(shared.plus(for_second))
  counts = [Event {}, speech(15, 4.0, 8.0)].map(ending => {
    measure(recorder.track(shared.plus(ending).plus(for_first)), second).evidence.mismatches.size
  })

  expect counts[0] == 0 and counts[1] >= 5
}

test "a track that's padded with digital silence, as an aligned one is, has no mismatches" {
  shared = speech(14, 0.0, 20.5)
  (first, second) = either_way(shared.plus(speech(15, 20.5, 25.0)), shared, 0.0)
  evidence = measure(first, second).evidence
  expect evidence.matches.size > 30 and evidence.mismatches.is_empty()
}

// One of two tracks of 14 s of talk has zeros in place of its first or last 2 s, or both. The
// windows come from whichever is shorter.
type PaddedEnds = start | end | both
data Padding { ends: PaddedEnds, is_first: Bool = false, is_shorter: Bool = false }

fn expect_aligned_when_padded(seed: Int, padding: Padding, rate: pcm.Rate) {
  talk = speech(seed, 0.0, 14.0)
  recorder = Recorder { seconds: 14.0, rate, noise: 0.001 }
  var samples =
    Recorder { ..recorder, seconds: if padding.is_shorter { 13.9 } else { 14.1 } }.samples(talk)
  if padding.ends is :start | :both { samples[..2 * rate].fill(0.0) }
  if padding.ends is :end | :both { samples[12 * rate..].fill(0.0) }

  (padded, intact) = (track_of(samples, rate), recorder.track(talk))
  alignment = if padding.is_first { aligned(padded, intact) } else { aligned(intact, padded) }
  expect alignment.line.offset.is_near(0.0, 1e-4)
}

test "a padded track is aligned, though a window that faces its silence has a false match" {
  expect_aligned_when_padded(19, Padding { ends: :end }, 2000)
}

test "a padded track is aligned, though it has a false match at the very edge of its sound" {
  expect_aligned_when_padded(23, Padding { ends: :start, is_first: each(false, true) }, 4000)
}

type Seed = Int where 0 <= it < 100

test "any talk is aligned, whichever track is padded, and at whichever end" (
  seed: Seed,
  padding: Padding,
) {
  set_time_limit(120s)
  expect_aligned_when_padded(seed, padding, 2000)
}

// The tracks overlap from 1 s to 12 s, so the fifths end at 3.2 s and begin at 9.8 s. The second
// has sound for this many seconds of one of those, and is padded from there outward.
fn padded_into_a_fifth(seconds: F64, is_at_end: Bool) -> (Track, Track) {
  sound = helpers.noise(8, 14_000, 0.07)
  inside = (1000.0 * seconds).to_int() else panic("it's a few seconds")
  var padded = copy sound[1000..]
  if is_at_end { padded[8800 + inside..].fill(0.0) } else { padded[..2200 - inside].fill(0.0) }

  (track_of(sound[..12_000], 1000), track_of(padded, 1000))
}

test "padding that leaves any sound in a fifth is aligned, wherever the windows fall" {
  (first, second) = padded_into_a_fifth(0.05 * F64(each(1..=14)), each(false, true))
  expect aligned(first, second).line.offset.is_near(1.0, 1e-4)
}

test "a fifth that's all padding is refused" {
  seconds = each(-0.05, -0.2, -0.5)
  (first, late) = padded_into_a_fifth(seconds, false)
  expect aligned(first, late) fails :start_unchecked(_, _)
  (_, early) = padded_into_a_fifth(seconds, true)
  expect aligned(first, early) fails :end_unchecked(_, _)
}

test "sound that's out of step is still refused where the line says that its track is silent" {
  // The second recorder is paused for 2 s near the end, and its track is then padded.
  talk = speech(7, 0.0, 20.0)
  resumed = each(0.6, 1.5)
  cut_short = Event { grains: talk.grains.filter(grain => grain.time < 18.5 + resumed) }
  second =
    Recorder { seconds: each(19.9, 20.1), rate: 4000 }.track(with_dropout(cut_short, 16.5, 2.0))
  expect aligned(Recorder { seconds: 20.0, rate: 4000 }.track(talk), second) fails :off_line(_, _)
}

test "a recorder that was paused for long, just after it started, is refused" {
  event = speech(7, 0.0, 22.0)
  second = Recorder { seconds: each(9.0, 16.0) }.track(with_dropout(event, 0.7, 5.0))
  expect aligned(Recorder { seconds: 15.0 }.track(event), second) fails :off_line(_, _)
}

test "a recorder that lost 20 ms just before a long silence is refused" {
  set_time_limit(120s)
  var rng = random.new(1)

  // The last two seconds are quieter, so no window there is the loudest of its section.
  sound =
    List.filled_by(500 * 480, at => F32(rng.normal() * if at < 500 * 478 { 0.2 } else { 0.1 }))
  (kept, silence) = (500 * 478, List.filled(500 * 60, F32(0)))
  first = track_of(sound + silence, 500)
  second = track_of(sound[..kept] + sound[kept + 10..] + silence, 500)
  expect aligned(first, second) fails :off_line(_, _)
}

test "a recorder that lost 20 ms just before an end that would be trimmed is refused" {
  set_time_limit(120s)
  var rng = random.new(1)
  sound =
    List.filled_by(500 * 480, at => F32(rng.normal() * if at < 500 * 478 { 0.2 } else { 0.1 }))

  // Each has 20 s of its own sound, and then a loop that's the same but is no evidence.
  bar = List.filled_by(500, _ => F32(rng.normal() * 0.2))
  endings = List.filled_by(2, _ => {
    List.filled_by(500 * 60, at => if at < 500 * 20 {
      F32(rng.normal() * 0.2)
    } else {
      bar[at % 500]
    })
  })

  first = track_of(sound + endings[0], 500)
  evidence = [0, 10].map(lost => {
    second = track_of(sound[..500 * 478] + sound[500 * 478 + lost..] + endings[1], 500)
    measure(first, second).evidence
  })

  trimming = Limits { max_drift_ppm: 200.0, tolerance: 0.001, trims_ends: true }
  expect verdict.judge(evidence[0], trimming).trimmed is [part] and part.start.is_near(480.0, 0.6)
  expect verdict.judge(evidence[1], trimming) fails :off_line(_, _)
}

// Four minutes of shared noise, which the second recorder starts 1 s into. Every 2 s its track has
// a rustle that's 22 dB louder. Both have only their own room tone for `quiet` seconds at each end,
// and the second loses `lost` milliseconds at 120 s.
fn rustled_take(quiet: Int, lost: Int) -> (Track, Track) {
  var rng = random.new(1)
  first = List.filled_by(240_000, at => {
    F32(if 1000 * quiet <= at < 1000 * (240 - quiet) { 0.015 * rng.normal() } else { 0.0 })
  })

  var second = copy first
  for time in max(quiet, 4)..min(240 - quiet, 237) by 2 {
    add_rustle(edit second[1000 * time..1000 * time + 750], 0.19, edit rng)
  }

  second.remove_range(120_000, 120_000 + lost)
  tracks = [first[..], second[1000..]].map(samples => {
    with_tone = samples.map(sample => sample + F32(0.0003 * rng.normal()))
    track_of(with_tone, 1000)
  })

  (tracks[0], tracks[1])
}

test "a rustle in every section doesn't hide lost samples" {
  set_time_limit(120s)
  (first, second) = rustled_take(0, 30)
  expect aligned(first, second) fails :off_line(_, _)
}

test "a rustle in every section doesn't get a good take refused, with room tone at each end" {
  set_time_limit(120s)
  (first, second) = rustled_take(5, 0)
  fitted = aligned(first, second).line
  expect fitted.offset.is_near(1.0, 1e-4) and fitted.drift_ppm.is_near(0.0, 1.0)
}

test "a drift that blurs every unstretched window is measured between rustles too" {
  set_time_limit(120s)
  talk = speech(3, 5.0, 50.0)
  var rng = random.new(2)
  var samples = Recorder { start: 0.5, seconds: 54.0, drift_ppm: 4000.0, rate: 4000 }.samples(talk)
  for time in 4..51 by 2 {
    add_rustle(edit samples[4000 * time..4000 * (time + 1)], 1.0, edit rng)
  }

  second = track_of(samples, 4000, :f32)
  fitted = aligned(Recorder { seconds: 55.0, rate: 4000 }.track(talk), second).line
  expect fitted.offset.is_near(0.5, 1e-4) and fitted.drift_ppm.is_near(4000.0, 2.0)
}

test "a very low tone isn't evidence" {
  tracks = [0.0, 1.0].map(phase => {
    samples = List.filled_by(80_000, at => {
      F32(1000.0 / 32_768.0 * (phase + tau * 16.2 * F64(at) / 8000.0).sin())
    })

    track_of(samples, 8000)
  })

  expect measure(tracks[0], tracks[1]).evidence.matches.size == 0
}
