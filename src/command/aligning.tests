// Takes that are aligned.
import server/scenarios { CommandResult, run_command, write_file }
import ../events { Recorder, clicks, speech }
import ../main { command, mismatch, saved, talk, with_files, with_recordings }
import ../pcm { Layout }

test "the aligned track matches the first at the end as well as at the start" with scenarios {
  with_recordings(talk(), () => {
    expect run_command(command) == CommandResult {
      stdout: """
        offset:  +0.750001 s
        drift:   +120.16 ppm
        overlap: 0.75 s to 6.00 s
        checked: 1.13 s to 5.62 s, within 0.001 ms
        windows: 9 of 9 trustworthy (0 silent, 0 ambiguous, 0 unmatched)
        used:    9, leaving out 0 off the line
        """
        + "\n",
    }

    (first, out) = (saved("a"), saved("out"))
    expect out.frames() == 48_000
    expect out.mono(0, 5900).all(sample => sample == 0.0)
    expect mismatch(first.mono(6100, 10_000), out.mono(6100, 10_000)) < 1e-3
    expect mismatch(first.mono(44_000, 48_000), out.mono(44_000, 48_000)) < 1e-3
  })
}

test "each track has its own rate, format and channels" with scenarios {
  with_recordings(talk(), () => {
    mono = Recorder { seconds: 6.0 }.samples(talk())
    left = Recorder { start: -0.2, seconds: 6.5, drift_ppm: -90.0, rate: 12_000 }.samples(talk())
    write_file("a", pcm.encode([mono, mono, mono], :f32))
    write_file("b", pcm.encode([left, left.map(sample => sample / 2.0)], :s24))
    layouts = "--first-format f32 --first-channels 3 --second-format s24 --second-channels 2"
    expect run_command("a b --first-rate 8000 --second-rate 12000 -o out {layouts}").exit_code == 0

    out = saved("out", Layout { rate: 8000, channels: 2, format: :s24 })
    expect out.frames() == 48_000
    expect mismatch(mono, out.channel(0, 0, 48_000)) < 1e-3
    expect mismatch(mono.map(sample => sample / 2.0), out.channel(1, 0, 48_000)) < 1e-3
  })
}

test "the report counts a stray that's left out" with scenarios {
  (guest, remark) = (speech(3, 0.0, 5.9).plus(speech(4, 6.6, 13.0)), speech(5, 6.0, 6.5))
  a = Recorder { seconds: 12.0 }.file(guest.plus(remark))
  b = Recorder { seconds: 12.0, start: 0.5 }.file(guest.plus(remark.delayed(0.006)))
  with_files([("a", a), ("b", b)], () => {
    expect run_command(command).stdout.ends_with(", leaving out 1 off the line\n")
  })
}

test "a second recorder that starts early and runs slow gets a negative offset and drift"
    with scenarios {
  event = clicks(1, -2.0, 11.0)
  first = Recorder { seconds: 10.0, rate: 1000 }
  second = Recorder { start: -1.5, seconds: 12.0, drift_ppm: -120.0, rate: 1500, format: :s24 }
  with_files([("a", first.file(event)), ("b", second.file(event))], () => {
    result = run_command("a b -o out --first-rate 1000 --second-rate 1500 --second-format s24")
    expect result == CommandResult {
      stdout: """
        offset:  -1.500003 s
        drift:   -120.38 ppm
        overlap: 0.00 s to 10.00 s
        checked: 0.76 s to 9.24 s, within 0.009 ms
        windows: 17 of 17 trustworthy (0 silent, 0 ambiguous, 0 unmatched)
        used:    17, leaving out 0 off the line
        """
        + "\n",
    }

    out = saved("out", Layout { rate: 1000, format: :s24 })
    expect out.frames() == 10_000
    expect mismatch(first.samples(event), out.mono(0, 10_000)) < 1e-3
  })
}
