// Ends where the tracks differ, and --trim-ends.
import server/scenarios { CommandResult, read_file_bytes, run_command }
import ../events { Event, Recorder, speech }
import ../main { mismatch, refusal, saved, with_files }
import ../pcm { Layout }
import ../resample { floor_to_int }

// Runs the command on 24 s of talk, and a second track that has other talk in one part of it.
fn with_other_talk(start: F64, end: F64, scene: fn(CommandResult)) {
  recorder = Recorder { seconds: 24.0, rate: 2000 }
  shared = speech(1, 0.0, start).plus(speech(2, end, 24.0))
  a = recorder.file(shared.plus(speech(3, start, end)))
  b = recorder.file(shared.plus(speech(4, start, end)))
  with_files([("a", a), ("b", b)], () => {
    scene(run_command("a b --first-rate 2000 --second-rate 2000 -o out"))
    expect read_file_bytes("out") is none
  })
}

// Runs a scene on 30 s of talk, and a second track that starts 1 s later and has this event. It
// gets the command.
fn with_take(first: Event, second: Event, scene: fn(Str)) {
  a = Recorder { seconds: 30.0, rate: 4000, noise: 0.001 }.file(first)
  b = Recorder {
    start: 1.0,
    seconds: each(29.5, 30.5),
    rate: 4000,
    noise: 0.001,
    drift_ppm: 30.0,
  }.file(second)

  with_files([("a", a), ("b", b)], () => {
    scene("a b --first-rate 4000 --second-rate 4000 -o out")
  })
}

// The parts that a report's last lines call trimmed. Expects the saved track to be the first's
// length, to be silent in those parts, and to match the first right beside them.
fn checked_trims(result: CommandResult) -> List<(F64, F64)> {
  expect result.exit_code == 0
  (first, out) = (saved("a", Layout { rate: 4000 }), saved("out", Layout { rate: 4000 }))
  expect out.frames() == first.frames()
  result.stdout.lines()[6..].map(line => {
    ["trimmed:", from, "s", "to", to, "s"] = line.words().list() else panic("it's a trimmed part")
    (some(start), some(end)) = (from.to_float(), to.to_float()) else panic("they're times")
    (low, high) = (floor_to_int(start * 4000.0 + 0.5), floor_to_int(end * 4000.0 + 0.5))
    (silent, beside) = if start < 2.0 {
      (out.mono(0, high + 1), high + 2400)
    } else {
      (out.mono(low, 120_000), low - 6400)
    }

    expect silent.all(sample => sample == 0.0)
    expect mismatch(first.mono(beside, beside + 4000), out.mono(beside, beside + 4000)) < 0.1
    (start, end)
  })
}

test "a recorder that was paused near the start is refused, and the report says where"
    with scenarios {
  with_other_talk(0.0, 3.5, result => {
    expect result == refusal("""
      the tracks have different sound at the start.
      The first trustworthy window is at 3.57 s, and 6 windows before it differ.
      A recorder may have been paused. To silence that part and align the rest, give --trim-ends.
      windows: 40 of 46 trustworthy (0 silent, 6 ambiguous, 0 unmatched)
      """)
  })
}

test "a recorder that was paused near the end is refused, and the report says where"
    with scenarios {
  with_other_talk(20.5, 24.0, result => {
    expect result == refusal("""
      the tracks have different sound at the end.
      The last trustworthy window is at 20.43 s, and 6 windows after it differ.
      A recorder may have been paused. To silence that part and align the rest, give --trim-ends.
      windows: 40 of 46 trustworthy (0 silent, 4 ambiguous, 2 unmatched)
      """)
  })
}

test "a pause before a quiet ending is refused, or trimmed if that's asked for" with scenarios {
  shared = speech(1, 0.0, 25.5)
  endings = [2, 3].map(seed => speech(seed, 25.5, 32.0).scaled(0.25))
  with_take(shared.plus(endings[0]), shared.plus(endings[1]), align => {
    refused = run_command(align)
    expect refused.exit_code == 1 and refused.stderr.contains("different sound at the end")
    expect read_file_bytes("out") is none

    [(start, end)] = checked_trims(run_command("{align} --trim-ends")) else panic("one is trimmed")
    expect start.is_near(25.5, 0.6) and end == 30.0
  })
}

test "sound that one microphone hears at both ends is refused, or trimmed from both"
    with scenarios {
  shared = speech(1, 5.0, 26.0)
  with_take(shared, shared.plus(speech(2, 0.0, 5.0)).plus(speech(3, 26.0, 32.0)), align => {
    refused = run_command(align)
    expect refused.exit_code == 1 and refused.stderr.contains("--trim-ends")

    [early, late] = checked_trims(run_command("{align} --trim-ends")) else panic("both are trimmed")
    expect early.0 == 1.0 and early.1.is_near(5.0, 0.6)
    expect late.0.is_near(26.0, 0.6) and late.1 == 30.0
  })
}

test "an end that would pass anyway isn't trimmed" with scenarios {
  shared = speech(1, 0.0, 28.5)
  with_take(shared, shared.plus(speech(2, 28.5, 32.0)), align => {
    (plain, track) = (run_command(align), read_file_bytes("out"))
    expect plain.exit_code == 0 and run_command("{align} --trim-ends") == plain
    expect read_file_bytes("out") == track
  })
}

test "an end that differs for over a fifth is refused, even with --trim-ends" with scenarios {
  shared = speech(1, 0.0, 22.0)
  with_take(shared.plus(speech(2, 22.0, 32.0)), shared.plus(speech(3, 22.0, 32.0)), align => {
    result = run_command("{align} --trim-ends")
    expect result.exit_code == 1 and result.stderr.contains("holds at the end")
    expect read_file_bytes("out") is none
  })
}
