import ./events { Event, Grain, Recorder, buzz, speech }
import ./guide { exact_guide }
import ./pcm

// How many windows of one event are mismatches, against another event that's recorded from 1 s
// earlier. There are 7 windows in 4 s. Speech at full level has a power of about 0.004.
fn mismatch_count(
  source: Event,
  searched: Event,
  noise: F64 = 0.0,
  drift_ppm: F64 = 0.0,
  seconds: F64 = 4.0,
  rate: pcm.Rate = 8000,
) -> Int {
  short = Signal.new(Recorder { seconds, start: 1.0, noise, rate }.track(source), min(rate, 4000))
  long = Signal.new(
    Recorder { seconds: seconds + 2.0, noise, drift_ppm, rate }.track(searched),
    min(rate, 4000),
  )
  along(
    Surveyor.new(short, long),
    Span { start: 0.0, end: seconds },
    exact_guide(-1.0, drift_ppm),
    Levels { source: 0.004, searched: 0.004 },
  ).count(window => window.likeness is :different)
}

fn talk() -> Event { speech(1, 0.0, 6.0) }

test "the same sound isn't a mismatch, despite drift, hiss, an echo or a far-off speaker" {
  expect mismatch_count(talk(), talk(), drift_ppm: each(0.0, 9000.0, -9000.0)) == 0
  expect mismatch_count(talk(), talk().scaled(-0.1), noise: 0.01) == 0
  expect mismatch_count(talk().in_room(10, 1.0), talk().in_room(20, 1.0)) == 0
  expect mismatch_count(talk(), talk().delayed(each(0.045, -0.045))) == 0
}

test "other speech is a mismatch, even if it's quieter or has the same hum" {
  (gain, hum) = each((1.0, 0.0), (0.5, 0.0), (1.0, 0.03))
  heard = [talk(), speech(2, 0.0, 6.0)].map(said => said.scaled(gain).plus(Event { tone: hum }))
  expect mismatch_count(heard[0], heard[1]) == 7
}

test "the same speech at another time is a mismatch" {
  expect mismatch_count(talk(), talk().delayed(each(0.4, -0.4))) == 7
}

test "speech in either track is a mismatch if the other has only hiss, but not if it's silent" {
  (source, searched) = each((talk(), Event {}), (Event {}, talk()))
  expect mismatch_count(source, searched, noise: 0.001) == 7
  expect mismatch_count(source, searched) == 0
}

test "a shared tone isn't a mismatch, and nor is hiss unless it's about as loud as the speech" {
  expect mismatch_count(Event { tone: 0.5 }, Event { tone: 0.5 }) == 0
  expect mismatch_count(Event {}, Event {}, noise: each(0.001, 0.01, 0.05)) == 0
  expect mismatch_count(Event {}, Event {}, noise: 0.1) == 7
}

// Steady sound that both microphones hear. At the most, each part is about as loud as the speech.
type Tenths = Int where 0 <= it <= 10
type Hertz = Int where 50 <= it <= 120
data Background { tone: Tenths, buzz: Tenths, hertz: Hertz }

fn Background.under(self, event: Event) -> Event {
  event.plus(Event { tone: 0.01 * F64(@tone) }).plus(buzz(@hertz, 0.04 * F64(@buzz), 6))
}

// Five mismatches are a refusal.
test "no steady sound makes other speech pass for the same, or the same for other" (
  background: Background,
) {
  set_time_limit(120s)
  (talking, still) = (background.under(talk()), background.under(Event {}))
  expect mismatch_count(talking, background.under(speech(2, 0.0, 6.0)), noise: 0.001) >= 5
  expect mismatch_count(talking, still, noise: 0.001) >= 5
  expect mismatch_count(talking, background.under(talk().delayed(0.006)), noise: 0.001) == 0
  expect mismatch_count(still, still.delayed(0.007), noise: 0.001) == 0
}

type Decibels = Int where 0 <= it <= 20

// Ten seconds of talk, this far below its usual level.
fn quiet_talk(seed: Int, decibels: Int) -> Event {
  speech(seed, 0.0, 10.0).scaled(10.0.pow(F64(-decibels) / 20.0))
}

test "down to 20 dB below each track's usual level, other talk differs and the same talk doesn't" (
  seed: u8,
  here: Decibels,
  there: Decibels,
  tone: Tenths,
) {
  set_time_limit(120s)
  room = Event { tone: 0.01 * F64(tone) }
  heard = quiet_talk(seed, here).plus(room)
  (other, same) = (quiet_talk(Int(seed) + 1, there), quiet_talk(seed, there).delayed(0.006))
  expect mismatch_count(heard, other.plus(room), noise: 0.001, seconds: 8.0) >= 5
  expect mismatch_count(heard, same.plus(room), noise: 0.001, seconds: 8.0) == 0
}

type HissDecibels = Int where 10 <= it <= 40

test "steady hiss doesn't differ from hiss, or from quiet talk in just one track" (
  hiss: HissDecibels,
  tone: Tenths,
  seed: u8,
) {
  set_time_limit(120s)
  noise = 0.063 * 10.0.pow(F64(-hiss) / 20.0)
  room = Event { tone: 0.003 * F64(tone) }
  murmur = quiet_talk(seed, 20).plus(room)
  expect mismatch_count(room, room, noise) == 0
  expect mismatch_count(murmur, room, noise) + mismatch_count(room, murmur, noise) <= 1
}

test "steady hiss doesn't differ from hiss at a low rate, where it wavers more" {
  expect mismatch_count(Event {}, Event {}, each(0.005, 0.01, 0.02), seconds: 60.0, rate: 1000) == 0
}

test "quiet talk differs under a buzz, and the buzz alone doesn't, whatever the hiss" {
  room = buzz(each(50, 60), 0.1, 10)
  (one, other) = (quiet_talk(1, 12).plus(room), quiet_talk(2, 12).plus(room))
  expect mismatch_count(one, other, noise: 0.001) >= 5

  beating = room.plus(Event { tone: 0.03 })
  expect mismatch_count(beating, beating.delayed(0.004), noise: each(0.001, 0.003, 0.01)) == 0
}

test "two quiet tunes differ" {
  tunes = [(0.15, 300.0), (0.25, 355.0)].map(((beat, lowest)) => Event {
    grains: List.filled_by(40, note => Grain {
      time: beat * F64(note),
      width: 0.03,
      hertz: lowest + 110.0 * F64(3 * note % 11),
      level: 0.02,
    }),
  })

  expect mismatch_count(tunes[0], tunes[1], noise: 0.001) >= 5
}

// Five mismatches are a refusal.
test "the same quiet talk seldom differs, though hiss and echo keep it from matching" {
  murmur = speech(1, 0.0, 22.0).scaled(0.1)
  (here, there) = (murmur.in_room(1, 2.0), murmur.in_room(2, 2.0))
  expect mismatch_count(here, there, noise: 0.0063, seconds: 20.0) < 5
}

test "other talk that's 26 dB below its usual level doesn't count" {
  expect mismatch_count(quiet_talk(1, 26), quiet_talk(2, 26), noise: 0.0003, seconds: 8.0) == 0
}
