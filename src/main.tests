// These tests run the real main on a simulated machine.
import server/scenarios {
  CommandResult, check_all_or_nothing, check_concurrent, main_host, read_file, read_file_bytes,
  run_command, write_file,
}
import ./events { Event, Recorder, speech }
import ./resample { floor_to_int }

const command = "a b --first-rate 8000 --second-rate 8000 -o out"

// The second recorder starts 0.75 s late, and runs 120 ppm fast.
fn with_recordings(event: Event, scene: fn()) {
  a = Recorder { seconds: 6.0 }.file(event)
  b = Recorder { start: 0.75, seconds: 5.5, drift_ppm: 120.0 }.file(event)
  scenarios.run(main, autostart: false, files: [("a", a), ("b", b)], scene)
}

fn talk() -> Event { speech(1, 0.0, 7.0) }

fn saved(name: Str, layout: Layout = Layout { rate: 8000 }) -> Track {
  Track.new(read_file_bytes(name) else [], layout) catch _ { panic("{name} is whole frames") }
}

// The power of the difference between two stretches of sound, as a share of the first's power.
fn mismatch(wanted: [F32], got: [F32]) -> F32 {
  var error = F32(0), power = F32(0)
  for at, sample in wanted {
    error += (sample - got[at]).powi(2)
    power += sample.powi(2)
  }

  error / power
}

fn refusal(lines: Str) -> CommandResult {
  CommandResult { exit_code: 1, stderr: "align: refused: {lines}\nNo aligned track was written.\n" }
}

fn bad_input(message: Str) -> CommandResult {
  CommandResult { exit_code: 2, stderr: "align: {message}\n" }
}

test "the aligned track matches the first at the end as well as at the start" with scenarios {
  with_recordings(talk(), () => {
    expect run_command(command) == CommandResult {
      stdout: """
        offset:  +0.750001 s
        drift:   +120.16 ppm
        overlap: 0.75 s to 6.00 s
        checked: 1.13 s to 5.62 s, within 0.001 ms
        windows: 9 of 9 trustworthy (0 silent, 0 ambiguous, 0 unmatched)
        used:    9, leaving out 0 off the line
        """
        + "\n",
    }

    (first, out) = (saved("a"), saved("out"))
    expect out.frames() == 48_000
    expect out.mono(0, 5900).all(sample => sample == 0.0)
    expect mismatch(first.mono(6100, 10_000), out.mono(6100, 10_000)) < 1e-3
    expect mismatch(first.mono(44_000, 48_000), out.mono(44_000, 48_000)) < 1e-3
  })
}

test "each track has its own rate, format and channels" with scenarios {
  with_recordings(talk(), () => {
    mono = Recorder { seconds: 6.0 }.samples(talk())
    left = Recorder { start: -0.2, seconds: 6.5, drift_ppm: -90.0, rate: 12_000 }.samples(talk())
    write_file("a", pcm.encode([mono, mono, mono], :f32))
    write_file("b", pcm.encode([left, left.map(sample => sample / 2.0)], :s24))
    layouts = "--first-format f32 --first-channels 3 --second-format s24 --second-channels 2"
    expect run_command("a b --first-rate 8000 --second-rate 12000 -o out {layouts}").exit_code == 0

    out = saved("out", Layout { rate: 8000, channels: 2, format: :s24 })
    expect out.frames() == 48_000
    expect mismatch(mono, out.channel(0, 0, 48_000)) < 1e-3
    expect mismatch(mono.map(sample => sample / 2.0), out.channel(1, 0, 48_000)) < 1e-3
  })
}

// Both tracks of `with_recordings`, as one list of samples each.
fn heard_by_both() -> (List<F32>, List<F32>) {
  (saved("a").mono(0, 48_000), saved("b").mono(0, 44_000))
}

fn inverted(samples: [F32]) -> List<F32> { samples.map(sample => -sample) }

test "channels that cancel are refused, with advice for each track whose channels were averaged"
    with scenarios {
  with_recordings(talk(), () => {
    (a, b) = heard_by_both()
    write_file("b", pcm.encode([b, inverted(b)], :s16))
    expect run_command("{command} --second-channels 2") == refusal("""
      too few trustworthy windows: at least 5 have to agree.
      The tracks need several seconds of the same, unrepeated sound. Check their rates and formats too.
      The second track's 2 channels were averaged. To measure just one, give --second-listen N.
      windows: 0 of 10 trustworthy (10 silent, 0 ambiguous, 0 unmatched)
      """)

    write_file("a", pcm.encode([a, inverted(a)], :s16))
    stereo = "{command} --first-channels 2 --second-channels 2"
    for (option, advice) in [
      ("", (true, true)),
      (" --first-listen 1", (false, true)),
      (" --second-listen 1", (true, false)),
    ] {
      explanation = run_command(stereo + option).stderr
      expect (explanation.contains("--first-listen"), explanation.contains("--second-listen"))
        == advice
    }
  })
}

test "a chosen channel gets the report that it would alone, and every channel is written"
    with scenarios {
  with_recordings(talk(), () => {
    (alone, (a, b)) = (run_command(command), heard_by_both())
    retimed = saved("out").mono(0, 48_000)
    write_file("a", pcm.encode([a.reversed(), a.reversed(), a], :s16))
    write_file("b", pcm.encode([b, inverted(b)], :s16))
    layouts = "--first-channels 3 --first-listen 3 --second-channels 2 --second-listen 1"
    expect alone.exit_code == 0 and run_command("{command} {layouts}") == alone

    out = saved("out", Layout { rate: 8000, channels: 2 })
    expect out.frames() == 48_000
    expect out.channel(0, 0, 48_000) == retimed and out.channel(1, 0, 48_000) == inverted(retimed)
  })
}

test "a silent channel is no evidence, though the one beside it would be" with scenarios {
  with_recordings(talk(), () => {
    (a, b) = heard_by_both()
    (name, track, samples) = each(("a", "first", a), ("b", "second", b))
    silence = samples.map(_ => F32(0))
    write_file(name, pcm.encode([silence], :s16))
    alone = run_command(command)
    expect alone.exit_code == 1 and alone.stderr.contains("windows: 0 of 10")

    write_file(name, pcm.encode([samples, silence], :s16))
    expect run_command("{command} --{track}-channels 2 --{track}-listen 2") == alone
    expect read_file_bytes("out") is none
  })
}

test "a channel that the track doesn't have exits with 2, and the option is named" with scenarios {
  with_recordings(talk(), () => {
    track = each("first", "second")
    for choice in ["2", "0", "-1", "1025", "left", "3 --{track}-channels 2"] {
      result = run_command("{command} --{track}-listen {choice}")
      expect result.exit_code == 2 and result.stderr.contains("--{track}-listen")
    }

    expect read_file_bytes("out") is none
  })
}

test "silence and a steady tone are refused, and nothing is written" with scenarios {
  (tone, counts) = each((0.0, "10 silent, 0 ambiguous"), (0.5, "0 silent, 10 ambiguous"))
  with_recordings(Event { tone }, () => {
    expect run_command(command) == refusal("""
      too few trustworthy windows: at least 5 have to agree.
      The tracks need several seconds of the same, unrepeated sound. Check their rates and formats too.
      windows: 0 of 10 trustworthy ({counts}, 0 unmatched)
      """)
    expect read_file_bytes("out") is none
  })
}

test "a drift over the limit is refused, and an earlier output is left alone" with scenarios {
  with_recordings(talk(), () => {
    write_file("out", "earlier")
    expect run_command("{command} --max-drift 100") == refusal("""
      the drift is +120.16 ppm, which exceeds the limit of 100 ppm (--max-drift).
      windows: 9 of 9 trustworthy (0 silent, 0 ambiguous, 0 unmatched)
      """)
    expect read_file_bytes("out") == copy "earlier".bytes
  })
}

test "a refusal for drift doesn't round it down to the limit" with scenarios {
  track = Recorder { seconds: 120.0, rate: 1000, noise: 0.1 }.file(Event {})
  scenarios.run(main, autostart: false, files: [("a", track)], () => {
    explanation =
      run_command("a a --first-rate 1000 --second-rate 1000 -o out --max-drift 0").stderr
    expect explanation.contains("ppm, which exceeds the limit of 0 ppm")
    expect not explanation.contains("0.00 ppm")
  })
}

test "the limit is 200 ppm unless it's given" with scenarios {
  with_recordings(talk(), () => {
    (drift_ppm, exit_code) = each((195.0, 0), (-195.0, 0), (205.0, 1), (-205.0, 1))
    write_file("b", Recorder { seconds: 6.0, drift_ppm }.file(talk()))
    expect run_command(command).exit_code == exit_code
  })
}

test "the report counts a stray that's left out" with scenarios {
  (guest, remark) = (speech(3, 0.0, 5.9).plus(speech(4, 6.6, 13.0)), speech(5, 6.0, 6.5))
  a = Recorder { seconds: 12.0 }.file(guest.plus(remark))
  b = Recorder { seconds: 12.0, start: 0.5 }.file(guest.plus(remark.delayed(0.006)))
  scenarios.run(main, autostart: false, files: [("a", a), ("b", b)], () => {
    expect run_command(command).stdout.ends_with(", leaving out 1 off the line\n")
  })
}

test "windows that match on no line are refused, with that reason" with scenarios {
  // The second track has the first's six phrases in the opposite order.
  var forward = Event {}, backward = Event {}
  for phrase in 0..6 {
    said = speech(phrase, 0.2, 0.6)
    forward = forward.plus(said.delayed(F64(phrase)))
    backward = backward.plus(said.delayed(F64(5 - phrase)))
  }

  recorder = Recorder { seconds: 6.26 }
  (a, b) = (recorder.file(forward), recorder.file(backward))
  scenarios.run(main, autostart: false, files: [("a", a), ("b", b)], () => {
    expect run_command(command) == refusal("""
      the trustworthy windows don't agree on any offset and drift.
      windows: 6 of 12 trustworthy (6 silent, 0 ambiguous, 0 unmatched)
      """)
    expect read_file_bytes("out") is none
  })
}

test "a gap is refused, unless it's within the tolerance" with scenarios {
  with_recordings(talk(), () => {
    samples = Recorder { seconds: 6.0 }.samples(talk())
    write_file("b", pcm.encode([samples[..36_000] + samples[36_040..]], :s16))
    expect run_command(command) == refusal("""
      the trustworthy windows don't agree on one offset and drift.
      The one at 5.10 s is 5.000 ms off the best line, and --tolerance is 1.000 ms.
      A track may have a gap or an edit, or the sound may have moved between the microphones.
      If the speakers sit apart, give the distance between the microphones as --spacing METRES.
      windows: 10 of 11 trustworthy (0 silent, 1 ambiguous, 0 unmatched)
      """)
    expect read_file_bytes("out") is none
    expect run_command("{command} --tolerance 6 --max-drift 2000").exit_code == 0
  })
}

test "a recording that falls silent halfway is refused" with scenarios {
  with_recordings(speech(1, 0.0, 4.0), () => {
    expect run_command(command) == refusal("""
      nothing shows that the alignment holds at the end.
      The tracks overlap from 0.75 s to 6.00 s, but the last trustworthy window is at 3.94 s.
      windows: 6 of 9 trustworthy (3 silent, 0 ambiguous, 0 unmatched)
      """)
    expect read_file_bytes("out") is none
  })
}

test "a recording that's silent until halfway is refused" with scenarios {
  with_recordings(speech(1, 2.8, 7.0), () => {
    result = run_command(command)
    expect result.exit_code == 1
    expect result.stderr.starts_with(
      "align: refused: nothing shows that the alignment holds at the start."
    )
    expect read_file_bytes("out") is none
  })
}

// Runs the command on 24 s of talk, and a second track that has other talk in one part of it.
fn with_other_talk(start: F64, end: F64, scene: fn(CommandResult)) {
  recorder = Recorder { seconds: 24.0, rate: 2000 }
  shared = speech(1, 0.0, start).plus(speech(2, end, 24.0))
  a = recorder.file(shared.plus(speech(3, start, end)))
  b = recorder.file(shared.plus(speech(4, start, end)))
  scenarios.run(main, autostart: false, files: [("a", a), ("b", b)], () => {
    scene(run_command("a b --first-rate 2000 --second-rate 2000 -o out"))
    expect read_file_bytes("out") is none
  })
}

test "a recorder that was paused near the start is refused, and the report says where"
    with scenarios {
  with_other_talk(0.0, 3.5, result => {
    expect result == refusal("""
      the tracks have different sound at the start.
      The first trustworthy window is at 3.57 s, and 6 windows before it differ.
      A recorder may have been paused. To silence that part and align the rest, give --trim-ends.
      windows: 40 of 46 trustworthy (0 silent, 6 ambiguous, 0 unmatched)
      """)
  })
}

test "a recorder that was paused near the end is refused, and the report says where"
    with scenarios {
  with_other_talk(20.5, 24.0, result => {
    expect result == refusal("""
      the tracks have different sound at the end.
      The last trustworthy window is at 20.43 s, and 6 windows after it differ.
      A recorder may have been paused. To silence that part and align the rest, give --trim-ends.
      windows: 40 of 46 trustworthy (0 silent, 4 ambiguous, 2 unmatched)
      """)
  })
}

// Runs a scene on 30 s of talk, and a second track that starts 1 s later and has this event. It
// gets the command.
fn with_take(first: Event, second: Event, scene: fn(Str)) {
  a = Recorder { seconds: 30.0, rate: 4000, noise: 0.001 }.file(first)
  b = Recorder {
    start: 1.0,
    seconds: each(29.5, 30.5),
    rate: 4000,
    noise: 0.001,
    drift_ppm: 30.0,
  }.file(second)

  scenarios.run(main, autostart: false, files: [("a", a), ("b", b)], () => {
    scene("a b --first-rate 4000 --second-rate 4000 -o out")
  })
}

// The parts that a report's last lines call trimmed. Expects the saved track to be the first's
// length, to be silent in those parts, and to match the first right beside them.
fn checked_trims(result: CommandResult) -> List<(F64, F64)> {
  expect result.exit_code == 0
  (first, out) = (saved("a", Layout { rate: 4000 }), saved("out", Layout { rate: 4000 }))
  expect out.frames() == first.frames()
  result.stdout.lines()[6..].map(line => {
    ["trimmed:", from, "s", "to", to, "s"] = line.words().list() else panic("it's a trimmed part")
    (some(start), some(end)) = (from.to_float(), to.to_float()) else panic("they're times")
    (low, high) = (floor_to_int(start * 4000.0 + 0.5), floor_to_int(end * 4000.0 + 0.5))
    (silent, beside) = if start < 2.0 {
      (out.mono(0, high + 1), high + 2400)
    } else {
      (out.mono(low, 120_000), low - 6400)
    }

    expect silent.all(sample => sample == 0.0)
    expect mismatch(first.mono(beside, beside + 4000), out.mono(beside, beside + 4000)) < 0.1
    (start, end)
  })
}

test "a pause before a quiet ending is refused, or trimmed if that's asked for" with scenarios {
  shared = speech(1, 0.0, 25.5)
  endings = [2, 3].map(seed => speech(seed, 25.5, 32.0).scaled(0.25))
  with_take(shared.plus(endings[0]), shared.plus(endings[1]), align => {
    refused = run_command(align)
    expect refused.exit_code == 1 and refused.stderr.contains("different sound at the end")
    expect read_file_bytes("out") is none

    [(start, end)] = checked_trims(run_command("{align} --trim-ends")) else panic("one is trimmed")
    expect start.is_near(25.5, 0.6) and end == 30.0
  })
}

test "sound that one microphone hears at both ends is refused, or trimmed from both"
    with scenarios {
  shared = speech(1, 5.0, 26.0)
  with_take(shared, shared.plus(speech(2, 0.0, 5.0)).plus(speech(3, 26.0, 32.0)), align => {
    refused = run_command(align)
    expect refused.exit_code == 1 and refused.stderr.contains("--trim-ends")

    [early, late] = checked_trims(run_command("{align} --trim-ends")) else panic("both are trimmed")
    expect early.0 == 1.0 and early.1.is_near(5.0, 0.6)
    expect late.0.is_near(26.0, 0.6) and late.1 == 30.0
  })
}

test "an end that would pass anyway isn't trimmed" with scenarios {
  shared = speech(1, 0.0, 28.5)
  with_take(shared, shared.plus(speech(2, 28.5, 32.0)), align => {
    (plain, track) = (run_command(align), read_file_bytes("out"))
    expect plain.exit_code == 0 and run_command("{align} --trim-ends") == plain
    expect read_file_bytes("out") == track
  })
}

test "an end that differs for over a fifth is refused, even with --trim-ends" with scenarios {
  shared = speech(1, 0.0, 22.0)
  with_take(shared.plus(speech(2, 22.0, 32.0)), shared.plus(speech(3, 22.0, 32.0)), align => {
    result = run_command("{align} --trim-ends")
    expect result.exit_code == 1 and result.stderr.contains("holds at the end")
    expect read_file_bytes("out") is none
  })
}

test "a recording is never the output" with scenarios {
  with_recordings(talk(), () => {
    before = (read_file_bytes("a"), read_file_bytes("b"))
    expect run_command("a b --first-rate 8000 --second-rate 8000 -o {each("a", "./b")}")
      == bad_input("--out is one of the recordings")
    expect (read_file_bytes("a"), read_file_bytes("b")) == before
  })
}

test "bad input exits with 2" with scenarios {
  scenarios.run(main, autostart: false, files: [("a", "abcd")], () => {
    expect run_command(command) == bad_input("\"b\": no such file or folder")
    write_file("b", "odd")
    expect run_command(command)
      == bad_input("b isn't a whole number of 2-byte frames, so check its format and channels")
    write_file("b", "RIFF....WAVEfmt ")
    expect run_command(command)
      == bad_input("b has a sound file's header, so decode it to raw samples first")
    write_file("b", [0xff; 4])
    expect run_command("{command} --second-format f32")
      == bad_input("b has no usable f32 sample at byte 0, so check its format")

    for option in ["--max-drift -1", "--max-drift nan", "--tolerance 0", "--first-channels 0"] {
      expect run_command("{command} {option}").exit_code == 2
    }

    expect run_command("a b --first-rate 0 --second-rate 8000 -o out").exit_code == 2
  })
}

// The start of each kind of file that a recorder or a decoder can put little-endian samples in.
const headers: List<List<u8>> = [
  concat(["RIFF", [0x24, 0x77, 1, 0], "WAVEfmt "]),
  concat(["RF64", [0xff; 4], "WAVEds64"]),
  concat(["BW64", [0xff; 4], "WAVEds64"]),
  concat(["riff", [0x2e, 0x91, 0xcf, 0x11, 0xa5, 0xd6, 0x28, 0xdb, 0x04, 0xc1, 0, 0]]),
  concat(["caff", [0, 1, 0, 0], "desc"]),
  concat(["FORM", [0, 1, 0x77, 0x40], "AIFCFVER"]),
]

test "a sound file's header is never taken for samples, which would shift the offset"
    with scenarios {
  with_recordings(talk(), () => {
    (header, name) = (headers[each(0..headers.size)], each("a", "b"))
    samples = read_file_bytes(name) else panic("it's there")
    write_file(name, header + List.filled(4096 - header.size, u8(0)) + samples)
    expect run_command(command).exit_code == 2
    expect read_file_bytes("out") is none
  })
}

test "an output that can't be written exits with 3" with scenarios {
  with_recordings(talk(), () => {
    expect run_command("a b --first-rate 8000 --second-rate 8000 -o nowhere/out") == CommandResult {
      exit_code: 3,
      stderr: "align: couldn't write the aligned track: \"nowhere/out\": no such file or folder\n",
    }
  })
}

test "whatever fails, the output is whole or absent" with scenarios {
  set_time_limit(120s)
  file = Recorder { seconds: 4.0, rate: 1000 }.file(talk())
  scenarios.run(main, autostart: false, files: [("a", file), ("b", file)], () => {
    check_all_or_nothing("a b --first-rate 1000 --second-rate 1000 -o out")
  })
}

// A speaker's offset, and when each of their turns starts and ends.
data Speaker { offset: F64, turns: List<(F64, F64)> }

const asker = Speaker {
  offset: 0.997,
  turns: [(0.0, 4.0), (9.7, 12.2), (19.0, 21.2), (27.0, 32.0)],
}

const answerer = Speaker { offset: 1.004, turns: [(4.0, 9.7), (12.2, 19.0), (21.2, 27.0)] }
const interview = "a b --first-rate 4000 --second-rate 4000 -o out"

// Runs a scene on 31 s of talk. The second recorder starts 1 s late, and runs 100 ppm fast.
fn with_interview(speakers: [Speaker], scene: fn()) {
  var at_first = Event {}, at_second = Event {}, seed = 0
  for speaker in speakers {
    for (start, end) in speaker.turns {
      seed += 1
      at_first = at_first.plus(speech(seed, start, end))
      at_second = at_second.plus(speech(seed, start, end).delayed(1.0 - speaker.offset))
    }
  }

  a = Recorder { seconds: 31.0, rate: 4000 }.file(at_first)
  b = Recorder { start: 1.0, seconds: 30.0, rate: 4000, drift_ppm: 100.0 }.file(at_second)
  scenarios.run(main, autostart: false, files: [("a", a), ("b", b)], scene)
}

// Whether the saved track matches the first for the second that starts at this time.
fn is_in_step(time: Int) -> Bool {
  [first, out] = ["a", "out"].map(name => {
    saved(name, Layout { rate: 4000 }).mono(4000 * time, 4000 * time + 4000)
  }) else panic("there are two")

  mismatch(first, out) < 0.05
}

test "speakers who sit apart are refused, with the advice to give --spacing" with scenarios {
  with_interview([asker, answerer], () => {
    result = run_command(interview)
    expect result.exit_code == 1 and result.stderr.contains("--spacing METRES")
  })
}

test "the advice to give --spacing is only for a match up to 48 ms off the line" with scenarios {
  with_recordings(talk(), () => {
    (lost, is_advised) = each((380, true), (388, false))
    samples = Recorder { seconds: 6.0 }.samples(talk())
    write_file("b", pcm.encode([samples[..36_000] + samples[36_000 + lost..]], :s16))
    explanation = run_command(command).stderr
    expect explanation.contains("off the best line")
    expect explanation.contains("--spacing") == is_advised
  })
}

test "with --spacing each voice is reported, and the busiest is in step throughout" with scenarios {
  with_interview([asker, answerer], () => {
    expect run_command("{interview} --spacing 1.5") == CommandResult {
      stdout: """
        offset:  +1.004005 s
        drift:   +100.12 ppm
        overlap: 1.00 s to 31.00 s
        checked: 1.37 s to 30.62 s, within 0.031 ms
        windows: 58 of 59 trustworthy (0 silent, 1 ambiguous, 0 unmatched)
        used:    58, leaving out 0 off the line
        voice 1: +0.997001 s, 23 used, 1.37 s to 30.62 s
        voice 2: +1.004005 s, 35 used, 4.41 s to 26.59 s
        """
        + "\n",
    }

    expect is_in_step(5) and is_in_step(25) and not is_in_step(2)
  })
}

test "--follow puts another voice in step, or lists the voices if it can't" with scenarios {
  with_interview([asker, answerer], () => {
    expect run_command("{interview} --spacing 1.5 --follow 3") == refusal("""
      there's no voice 3 to follow (--follow).
      voice 1: +0.997001 s, 23 used, 1.37 s to 30.62 s
      voice 2: +1.004005 s, 35 used, 4.41 s to 26.59 s
      windows: 58 of 59 trustworthy (0 silent, 1 ambiguous, 0 unmatched)
      """)
    expect read_file_bytes("out") is none

    printed = run_command("{interview} --spacing 1.5 --follow 1").stdout
    expect printed.starts_with("offset:  +0.997001 s\n")
    expect is_in_step(2) and is_in_step(29) and not is_in_step(5)
  })
}

test "a voice with under five matches can't be followed" with scenarios {
  most = Speaker { ..asker, turns: [(0.0, 15.0), (16.5, 32.0)] }
  with_interview([most, Speaker { ..answerer, turns: [(15.0, 16.5)] }], () => {
    result = run_command("{interview} --spacing 1.5 --follow 2")
    expect result.exit_code == 1 and result.stderr.contains("voice 2 doesn't have the 5 matches")
    expect result.stderr.contains("\nvoice 1: ") and result.stderr.contains("\nvoice 2: ")
  })
}

test "--follow exits with 2 without --spacing, or with no voice's number" with scenarios {
  with_recordings(talk(), () => {
    for choice in ["1", "0 --spacing 1", "-1 --spacing 1", "1.5 --spacing 1"] {
      result = run_command("{command} --follow {choice}")
      expect result.exit_code == 2 and result.stderr.contains("--follow")
    }

    expect read_file_bytes("out") is none
  })
}

test "voices are refused for their drift, or if they're too far apart for --spacing"
    with scenarios {
  with_interview([asker, answerer], () => {
    drifting = run_command("{interview} --spacing 1.5 --max-drift 50")
    expect drifting.exit_code == 1 and drifting.stderr.contains("--max-drift")
    expect run_command("{interview} --spacing 0.5") == refusal("""
      the trustworthy windows don't agree on one offset and drift.
      The one at 1.37 s is 7.005 ms off the best line, and --tolerance is 1.000 ms.
      A track may have a gap or an edit, or the sound may have moved between the microphones.
      The voices' offsets may span 3.000 ms. If the microphones were further apart, raise --spacing.
      windows: 58 of 59 trustworthy (0 silent, 1 ambiguous, 0 unmatched)
      """)
    expect read_file_bytes("out") is none
  })
}

test "4 ms that are lost between two voices' turns aren't taken for more speakers" with scenarios {
  with_interview([asker, answerer], () => {
    samples = saved("b", Layout { rate: 4000 }).mono(0, 120_000)
    write_file("b", pcm.encode([samples[..58_000] + samples[58_016..]], :s16))
    expect run_command("{interview} --spacing 3") == refusal("""
      the timing steps between 14.99 s and 16.00 s, and no voice is heard on both sides of that.
      There may be a gap in a track, or one speaker may have taken over from another for good.
      windows: 57 of 59 trustworthy (0 silent, 2 ambiguous, 0 unmatched)
      """)
    expect read_file_bytes("out") is none
  })
}

const crew_first = [
  Speaker { offset: 0.99, turns: [(0.0, 4.0)] },
  Speaker { ..asker, turns: [(4.0, 7.0), (12.7, 15.4), (21.7, 24.2), (29.0, 32.0)] },
  Speaker { ..answerer, turns: [(7.0, 12.7), (15.4, 21.7), (24.2, 29.0)] },
]

test "crew who talk before the interview are refused, or trimmed if that's asked for"
    with scenarios {
  with_interview(crew_first, () => {
    refused = run_command("{interview} --spacing 3")
    expect refused.exit_code == 1 and refused.stderr.contains("may be a gap")
    expect refused.stderr.contains("--trim-ends") and read_file_bytes("out") is none

    expect run_command("{interview} --spacing 3 --trim-ends").stdout
      == """
        offset:  +1.004001 s
        drift:   +100.05 ppm
        overlap: 1.00 s to 31.00 s
        checked: 4.40 s to 30.62 s, within 0.016 ms
        windows: 58 of 59 trustworthy (0 silent, 1 ambiguous, 0 unmatched)
        used:    53, leaving out 5 off the line
        voice 1: +0.997000 s, 20 used, 4.40 s to 30.62 s
        voice 2: +1.004001 s, 33 used, 7.43 s to 28.61 s
        trimmed: 1.00 s to 4.15 s
        """
        + "\n"
    expect saved("out", Layout { rate: 4000 }).mono(0, 16_000).all(sample => sample == 0.0)
    expect is_in_step(8) and is_in_step(27)
  })
}

test "a spacing that's out of range exits with 2, and the option is named" with scenarios {
  with_recordings(talk(), () => {
    for metres in ["0", "-1", "8.01", "nan", "far"] {
      result = run_command("{command} --spacing {metres}")
      expect result.exit_code == 2 and result.stderr.contains("--spacing")
    }

    expect read_file_bytes("out") is none
    alone = run_command(command).stdout
    expect run_command("{command} --spacing {each("8", "0.001")}").stdout
      == alone + "voice 1: +0.750001 s, 9 used, 1.13 s to 5.62 s\n"
  })
}

const pair = "a b --first-rate 1000 --second-rate 1000 --second-channels 2"
const aligned_pair = "{pair} --second-listen 1"

// Runs a scene on a short take whose second track has two channels that cancel. So `pair` is
// refused, and `aligned_pair` isn't.
fn with_pair(scene: fn()) {
  recorder = Recorder { seconds: 4.0, rate: 1000 }
  samples = recorder.samples(talk())
  (a, b) = (recorder.file(talk()), pcm.encode([samples, inverted(samples)], :s16))
  scenarios.run(main, autostart: false, files: [("a", a), ("b", b)], scene)
}

test "--report saves what each run prints in place of the last, and changes nothing else"
    with scenarios {
  with_pair(() => {
    (accepted, refused) = (run_command("{aligned_pair} -o plain"), run_command("{pair} -o plain"))
    expect accepted.exit_code == 0 and refused.stderr.starts_with("align: refused: ")

    expect run_command("{pair} -o out --report take.txt") == refused
    expect read_file("take.txt") == refused.stderr and read_file_bytes("out") is none

    expect run_command("{aligned_pair} -o out --report take.txt") == accepted
    expect read_file("take.txt") == accepted.stdout
    expect read_file_bytes("out") == read_file_bytes("plain")

    expect run_command("{pair} -o out --report take.txt") == refused
    expect read_file("take.txt") == refused.stderr
    expect read_file_bytes("out") == read_file_bytes("plain")
  })
}

test "a saved report has the voices and the trimmed part" with scenarios {
  with_interview(crew_first, () => {
    printed = run_command("{interview} --spacing 3 --trim-ends --report crew.txt").stdout
    expect read_file("crew.txt") == printed
    expect printed.lines()[6..].map(line => line.cut(':').0) == ["voice 1", "voice 2", "trimmed"]
  })
}

test "a bad option or input, or a track that can't be saved, neither makes a report nor changes one"
    with scenarios {
  with_pair(() => {
    write_file("take.txt", "earlier")
    for (arguments, exit_code) in [
      ("{pair} --second-listen 3 -o out", 2),
      ("{aligned_pair} -o a", 2),
      ("a absent --first-rate 1000 --second-rate 1000 -o out", 2),
      ("{aligned_pair} -o missing/out", 3),
    ] {
      plain = run_command(arguments)
      expect plain.exit_code == exit_code
      for name in ["take.txt", "new.txt"] {
        expect run_command("{arguments} --report {name}") == plain
      }

      expect read_file("take.txt") == "earlier" and read_file("new.txt") is none
    }
  })
}

test "a report that can't be written is still printed, and a last line says why" with scenarios {
  with_pair(() => {
    (name, reason) =
      each(("missing/take.txt", "no such file or folder"), ("a/take.txt", "it isn't a folder"))

    last_line = "align: couldn't write --report: \"{name}\": {reason}\n"
    (accepted, refused) = (run_command("{aligned_pair} -o plain"), run_command("{pair} -o plain"))
    expect run_command("{pair} -o out --report {name}")
      == CommandResult { exit_code: 1, stderr: refused.stderr + last_line }
    expect read_file_bytes("out") is none

    expect run_command("{aligned_pair} -o out --report {name}")
      == CommandResult { exit_code: 3, stdout: accepted.stdout, stderr: last_line }
    expect read_file_bytes("out") == read_file_bytes("plain")
  })
}

test "a refusal is saved even if --out couldn't have been" with scenarios {
  with_pair(() => {
    result = run_command("{pair} -o {each("missing/out", "missing/../out")} --report take.txt")
    expect result.exit_code == 1 and read_file("take.txt") == result.stderr
  })
}

test "a track is never the report, whether or not --out is there yet" with scenarios {
  with_pair(() => {
    if each(false, true) { write_file("out", "earlier") }
    before = ["a", "b", "out"].map(name => read_file_bytes(name))
    arguments = each(pair, aligned_pair)
    for name in ["a", "./b", "out", "./out"] {
      expect run_command("{arguments} -o out --report {name}")
        == bad_input("--report is one of the recordings, or is --out")
    }

    expect ["a", "b", "out"].map(name => read_file_bytes(name)) == before
  })
}

test "the report doesn't replace the new track on a disk that ignores case" with scenarios {
  with_pair(() => {
    main_host().edit_disk(disk => { disk.ignores_case = true })
    accepted = run_command("{aligned_pair} -o plain")
    expect run_command("{aligned_pair} -o out --report OUT") == CommandResult {
      exit_code: 3,
      stdout: accepted.stdout,
      stderr: "align: couldn't write --report: it's one of the recordings, or is --out\n",
    }

    expect read_file_bytes("out") == read_file_bytes("plain")
  })
}

test "whatever fails, a saved report is whole, and its track was saved too" with scenarios {
  set_time_limit(120s)
  with_pair(() => {
    accepted = run_command("{aligned_pair} -o plain")
    write_file("take.txt", "earlier")
    simulate(() => {
      result = run_command("{aligned_pair} -o out --report take.txt")
      expect result.exit_code != 0 or read_file("take.txt") == accepted.stdout
    })

    if read_file("take.txt") != "earlier" {
      expect read_file("take.txt") == accepted.stdout
      expect read_file_bytes("out") == read_file_bytes("plain")
    }
  })
}

test "whatever fails, a saved explanation is whole" with scenarios {
  set_time_limit(120s)
  with_pair(() => {
    refused = run_command("{pair} -o out")
    write_file("take.txt", "earlier")
    simulate(() => { _ = run_command("{pair} -o out --report take.txt") })
    expect read_file("take.txt") == "earlier" or read_file("take.txt") == refused.stderr
    expect read_file_bytes("out") is none
  })
}

test "two runs that share a report leave the whole of one's" with scenarios {
  set_time_limit(120s)
  with_pair(() => {
    check_concurrent("{aligned_pair} -o out --report take.txt", "{pair} -o out --report take.txt")
  })
}

test "the help has --report" with scenarios {
  scenarios.run(main, autostart: false, () => {
    expect run_command("--help").stdout.contains("--report FILE")
  })
}
