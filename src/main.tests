// What the tests in src/command/ share. They run the real main on a simulated machine.
import server/scenarios { CommandResult, read_file_bytes }
import ./events { Event, Recorder, speech }

// Runs a scene on a machine that has these files.
pub fn with_files(files: [(Str, [u8])], scene: fn()) {
  scenarios.run(main, autostart: false, files: files, scene)
}

pub fn saved(name: Str, layout: Layout = Layout { rate: 8000 }) -> Track {
  Track.new(read_file_bytes(name) else [], layout) catch _ { panic("{name} is whole frames") }
}

// The power of the difference between two stretches of sound, as a share of the first's power.
pub fn mismatch(wanted: [F32], got: [F32]) -> F32 {
  var error = F32(0), power = F32(0)
  for at, sample in wanted {
    error += (sample - got[at]).powi(2)
    power += sample.powi(2)
  }

  error / power
}

pub fn refusal(lines: Str) -> CommandResult {
  CommandResult { exit_code: 1, stderr: "align: refused: {lines}\nNo aligned track was written.\n" }
}

pub fn bad_input(message: Str) -> CommandResult {
  CommandResult { exit_code: 2, stderr: "align: {message}\n" }
}

pub fn inverted(samples: [F32]) -> List<F32> { samples.map(sample => -sample) }

pub fn talk() -> Event { speech(1, 0.0, 7.0) }

// The command that aligns the tracks of `with_recordings`.
pub const command = "a b --first-rate 8000 --second-rate 8000 -o out"

// The second recorder starts 0.75 s late, and runs 120 ppm fast.
pub fn with_recordings(event: Event, scene: fn()) {
  a = Recorder { seconds: 6.0 }.file(event)
  b = Recorder { start: 0.75, seconds: 5.5, drift_ppm: 120.0 }.file(event)
  with_files([("a", a), ("b", b)], scene)
}

// A speaker's offset, and when each of their turns starts and ends.
pub data Speaker { offset: F64, turns: List<(F64, F64)> }

pub const asker = Speaker {
  offset: 0.997,
  turns: [(0.0, 4.0), (9.7, 12.2), (19.0, 21.2), (27.0, 32.0)],
}

pub const answerer = Speaker { offset: 1.004, turns: [(4.0, 9.7), (12.2, 19.0), (21.2, 27.0)] }

pub const crew_first = [
  Speaker { offset: 0.99, turns: [(0.0, 4.0)] },
  Speaker { ..asker, turns: [(4.0, 7.0), (12.7, 15.4), (21.7, 24.2), (29.0, 32.0)] },
  Speaker { ..answerer, turns: [(7.0, 12.7), (15.4, 21.7), (24.2, 29.0)] },
]

// The command that aligns an interview.
pub const interview = "a b --first-rate 4000 --second-rate 4000 -o out"

// Runs a scene on 31 s of talk. The second recorder starts 1 s late, and runs 100 ppm fast.
pub fn with_interview(speakers: [Speaker], scene: fn()) {
  var at_first = Event {}, at_second = Event {}, seed = 0
  for speaker in speakers {
    for (start, end) in speaker.turns {
      seed += 1
      at_first = at_first.plus(speech(seed, start, end))
      at_second = at_second.plus(speech(seed, start, end).delayed(1.0 - speaker.offset))
    }
  }

  a = Recorder { seconds: 31.0, rate: 4000 }.file(at_first)
  b = Recorder { start: 1.0, seconds: 30.0, rate: 4000, drift_ppm: 100.0 }.file(at_second)
  with_files([("a", a), ("b", b)], scene)
}
