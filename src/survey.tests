import math { tau }
import random
import ./events { Event, Grain, Recorder, speech }
import ./helpers { track_of }
import ./signal { Signal }

// The findings for 4 s of one event, looked for in 6 s of another that starts 1 s earlier.
fn surveyed(source: Event, searched: Event, noise: F64 = 0.0) -> List<Window> {
  short = Signal.new(Recorder { seconds: 4.0, start: 1.0, noise }.track(source), 4000)
  long = Signal.new(Recorder { seconds: 6.0, noise }.track(searched), 4000)
  windows = loudest_windows(Surveyor.new(short, long), Span { start: 0.0, end: 4.0 }, 32, 1.0)
  expect windows.size == 7
  windows
}

test "each window of speech is found where it was spoken, despite hiss" {
  talk = speech(1, 0.0, 6.0)
  for window in surveyed(talk, talk, noise: each(0.0, 0.01)) {
    expect window.finding is :matched(time) and time.is_near(window.time + 1.0, 2e-5)
  }
}

test "silence and faint hiss are silent" {
  windows = surveyed(Event {}, Event {}, noise: each(0.0, 5e-5))
  expect windows.all(window => window.finding is :silent)
}

test "a steady tone is ambiguous" {
  tone = Event { tone: each(0.001, 0.5) }
  expect surveyed(tone, tone).all(window => window.finding is :ambiguous)
}

test "a steady tone in hiss isn't evidence" {
  tone = Event { tone: 0.1 }
  windows = surveyed(tone, tone, noise: each(0.001, 0.01, 0.1))
  expect windows.all(window => window.finding is :ambiguous | :unmatched)
}

test "a loop of speech is ambiguous" {
  var looped = Event {}
  for turn in 0..3 {
    for grain in speech(1, 0.0, 2.0).grains {
      looped.grains.push(Grain { ..grain, time: grain.time + 2.00012 * F64(turn) })
    }
  }

  expect surveyed(looped, looped).all(window => window.finding is :ambiguous)
}

test "speech doesn't match silence" {
  windows = surveyed(speech(1, 0.0, 6.0), Event {})
  expect windows.all(window => window.finding is :unmatched)
}

test "sections cover every slot once, and the outermost are single slots" (slot_count: u16) {
  ranges = sections(slot_count, 32)
  var covered = 0
  for (from, to) in ranges {
    expect from == covered and to > from
    if from == 0 or to == slot_count { expect to - from == 1 }
    covered = to
  }

  expect covered == slot_count
  expect ranges.size <= 70
}

// In thousandths of the sample rate. The band that's compared runs from 20 to 420.
table Register   | lowest: F64 | highest: F64 {
  below_the_band | 0.0         | 20.0
  in_the_band    | 20.0        | 420.0
  above_the_band | 420.0       | 500.0
}

// The tone's pitch and level come from the seed. Its peak is from 4 to 32,000 in s16.
test "a steady tone is never evidence, whatever its pitch, level and phase" (
  seed: u32,
  register: Register,
  is_in_phase: Bool,
) {
  set_time_limit(120s)
  var rng = random.new(seed)
  hertz = register.lowest + (register.highest - register.lowest) * rng.float()
  level = 0.98 * 2.0.pow(-13.0 * rng.float())
  signals = [0.0, if is_in_phase { 0.0 } else { tau * rng.float() }].map(phase => {
    samples =
      List.filled_by(3000, at => F32(level * (phase + tau * hertz * F64(at) / 1000.0).sin()))
    Signal.new(track_of(samples, 1000), 1000)
  })

  windows =
    loudest_windows(Surveyor.new(signals[0], signals[1]), Span { start: 0.0, end: 3.0 }, 32, 1.0)
  expect windows.size == 3 and windows.all(window => window.finding is not :matched(_))
}
