import ./events { Event, Recorder, buzz, speech }

// How many of the 7 windows in 4 s of one event are mismatches, against another event that's
// recorded from 1 s earlier. Speech at full level has a power of about 0.004.
fn mismatch_count(source: Event, searched: Event, noise: F64 = 0.0, drift_ppm: F64 = 0.0) -> Int {
  short = Signal.new(Recorder { seconds: 4.0, start: 1.0, noise }.track(source), 4000)
  long = Signal.new(Recorder { seconds: 6.0, noise, drift_ppm }.track(searched), 4000)
  along(
    Surveyor.new(short, long),
    Span { start: 0.0, end: 4.0 },
    Line { offset: -1.0, drift_ppm },
    Levels { source: 0.004, searched: 0.004 },
  ).count(window => window.likeness is :different)
}

fn talk() -> Event { speech(1, 0.0, 6.0) }

test "the same sound isn't a mismatch, despite drift, hiss, an echo or a far-off speaker" {
  expect mismatch_count(talk(), talk(), drift_ppm: each(0.0, 9000.0, -9000.0)) == 0
  expect mismatch_count(talk(), talk().scaled(-0.1), noise: 0.01) == 0
  expect mismatch_count(talk().in_room(10, 1.0), talk().in_room(20, 1.0)) == 0
  expect mismatch_count(talk(), talk().delayed(each(0.045, -0.045))) == 0
}

test "other speech is a mismatch, even if it's quieter or has the same hum" {
  (gain, hum) = each((1.0, 0.0), (0.5, 0.0), (1.0, 0.03))
  heard = [talk(), speech(2, 0.0, 6.0)].map(said => said.scaled(gain).plus(Event { tone: hum }))
  expect mismatch_count(heard[0], heard[1]) == 7
}

test "so is the same speech at another time" {
  expect mismatch_count(talk(), talk().delayed(each(0.4, -0.4))) == 7
}

test "speech in either track is a mismatch if the other has only hiss, but not if it's silent" {
  (source, searched) = each((talk(), Event {}), (Event {}, talk()))
  expect mismatch_count(source, searched, noise: 0.001) == 7
  expect mismatch_count(source, searched) == 0
}

test "a shared tone isn't a mismatch, and nor is hiss unless it's about as loud as the speech" {
  expect mismatch_count(Event { tone: 0.5 }, Event { tone: 0.5 }) == 0
  expect mismatch_count(Event {}, Event {}, noise: each(0.001, 0.01, 0.05)) == 0
  expect mismatch_count(Event {}, Event {}, noise: 0.1) == 7
}

// Steady sound that both microphones hear. At the most, each part is about as loud as the speech.
type Tenths = Int where 0 <= it <= 10
type Hertz = Int where 50 <= it <= 120
data Background { tone: Tenths, buzz: Tenths, hertz: Hertz }

fn Background.under(self, event: Event) -> Event {
  event.plus(Event { tone: 0.01 * F64(@tone) }).plus(buzz(@hertz, 0.04 * F64(@buzz), 6))
}

// Five mismatches are a refusal.
test "no steady sound makes other speech pass for the same, or the same for other" (
  background: Background,
) {
  set_time_limit(120s)
  (talking, still) = (background.under(talk()), background.under(Event {}))
  expect mismatch_count(talking, background.under(speech(2, 0.0, 6.0)), noise: 0.001) >= 5
  expect mismatch_count(talking, still, noise: 0.001) >= 5
  expect mismatch_count(talking, background.under(talk().delayed(0.006)), noise: 0.001) == 0
  expect mismatch_count(still, still.delayed(0.007), noise: 0.001) == 0
}
