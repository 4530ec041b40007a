// Speakers who sit apart, and --spacing and --follow.
import server/scenarios { CommandResult, read_file_bytes, run_command, write_file }
import ../events { Recorder }
import ../main {
  Speaker, answerer, asker, command, crew_first, interview, mismatch, refusal, saved, talk,
  with_interview, with_recordings,
}
import ../pcm { Layout }

// Whether the saved track matches the first for the second that starts at this time.
fn is_in_step(time: Int) -> Bool {
  [first, out] = ["a", "out"].map(name => {
    saved(name, Layout { rate: 4000 }).mono(4000 * time, 4000 * time + 4000)
  }) else panic("there are two")

  mismatch(first, out) < 0.05
}

test "speakers who sit apart are refused, with the advice to give --spacing" with scenarios {
  with_interview([asker, answerer], () => {
    result = run_command(interview)
    expect result.exit_code == 1 and result.stderr.contains("--spacing METRES")
  })
}

test "the advice to give --spacing is only for a match up to 48 ms off the line" with scenarios {
  with_recordings(talk(), () => {
    (lost, is_advised) = each((380, true), (388, false))
    samples = Recorder { seconds: 6.0 }.samples(talk())
    write_file("b", pcm.encode([samples[..36_000] + samples[36_000 + lost..]], :s16))
    explanation = run_command(command).stderr
    expect explanation.contains("off the best line")
    expect explanation.contains("--spacing") == is_advised
  })
}

test "with --spacing each voice is reported, and the busiest is in step throughout" with scenarios {
  with_interview([asker, answerer], () => {
    expect run_command("{interview} --spacing 1.5") == CommandResult {
      stdout: """
        offset:  +1.004005 s
        drift:   +100.12 ppm
        overlap: 1.00 s to 31.00 s
        checked: 1.37 s to 30.62 s, within 0.031 ms
        windows: 58 of 59 trustworthy (0 silent, 1 ambiguous, 0 unmatched)
        used:    58, leaving out 0 off the line
        voice 1: +0.997001 s, 23 used, 1.37 s to 30.62 s
        voice 2: +1.004005 s, 35 used, 4.41 s to 26.59 s
        """
        + "\n",
    }

    expect is_in_step(5) and is_in_step(25) and not is_in_step(2)
  })
}

test "a spacing that's out of range exits with 2, and the option is named" with scenarios {
  with_recordings(talk(), () => {
    for metres in ["0", "-1", "8.01", "nan", "far"] {
      result = run_command("{command} --spacing {metres}")
      expect result.exit_code == 2 and result.stderr.contains("--spacing")
    }

    expect read_file_bytes("out") is none
    alone = run_command(command).stdout
    expect run_command("{command} --spacing {each("8", "0.001")}").stdout
      == alone + "voice 1: +0.750001 s, 9 used, 1.13 s to 5.62 s\n"
  })
}

test "voices are refused for their drift, or if they're too far apart for --spacing"
    with scenarios {
  with_interview([asker, answerer], () => {
    drifting = run_command("{interview} --spacing 1.5 --max-drift 50")
    expect drifting.exit_code == 1 and drifting.stderr.contains("--max-drift")
    expect run_command("{interview} --spacing 0.5") == refusal("""
      the trustworthy windows don't agree on one offset and drift.
      The one at 1.37 s is 7.005 ms off the best line, and --tolerance is 1.000 ms.
      A track may have a gap or an edit, or the sound may have moved between the microphones.
      The voices' offsets may span 3.000 ms. If the microphones were further apart, raise --spacing.
      windows: 58 of 59 trustworthy (0 silent, 1 ambiguous, 0 unmatched)
      """)
    expect read_file_bytes("out") is none
  })
}

test "4 ms that are lost between two voices' turns aren't taken for more speakers" with scenarios {
  with_interview([asker, answerer], () => {
    samples = saved("b", Layout { rate: 4000 }).mono(0, 120_000)
    write_file("b", pcm.encode([samples[..58_000] + samples[58_016..]], :s16))
    expect run_command("{interview} --spacing 3") == refusal("""
      the timing steps between 14.99 s and 16.00 s, and no voice is heard on both sides of that.
      There may be a gap in a track, or one speaker may have taken over from another for good.
      windows: 57 of 59 trustworthy (0 silent, 2 ambiguous, 0 unmatched)
      """)
    expect read_file_bytes("out") is none
  })
}

test "crew who talk before the interview are refused, or trimmed if that's asked for"
    with scenarios {
  with_interview(crew_first, () => {
    refused = run_command("{interview} --spacing 3")
    expect refused.exit_code == 1 and refused.stderr.contains("may be a gap")
    expect refused.stderr.contains("--trim-ends") and read_file_bytes("out") is none

    expect run_command("{interview} --spacing 3 --trim-ends").stdout
      == """
        offset:  +1.004001 s
        drift:   +100.05 ppm
        overlap: 1.00 s to 31.00 s
        checked: 4.40 s to 30.62 s, within 0.016 ms
        windows: 58 of 59 trustworthy (0 silent, 1 ambiguous, 0 unmatched)
        used:    53, leaving out 5 off the line
        voice 1: +0.997000 s, 20 used, 4.40 s to 30.62 s
        voice 2: +1.004001 s, 33 used, 7.43 s to 28.61 s
        trimmed: 1.00 s to 4.15 s
        """
        + "\n"
    expect saved("out", Layout { rate: 4000 }).mono(0, 16_000).all(sample => sample == 0.0)
    expect is_in_step(8) and is_in_step(27)
  })
}

test "--follow puts another voice in step, or lists the voices if it can't" with scenarios {
  with_interview([asker, answerer], () => {
    expect run_command("{interview} --spacing 1.5 --follow 3") == refusal("""
      there's no voice 3 to follow (--follow).
      voice 1: +0.997001 s, 23 used, 1.37 s to 30.62 s
      voice 2: +1.004005 s, 35 used, 4.41 s to 26.59 s
      windows: 58 of 59 trustworthy (0 silent, 1 ambiguous, 0 unmatched)
      """)
    expect read_file_bytes("out") is none

    printed = run_command("{interview} --spacing 1.5 --follow 1").stdout
    expect printed.starts_with("offset:  +0.997001 s\n")
    expect is_in_step(2) and is_in_step(29) and not is_in_step(5)
  })
}

test "a lone speaker has no voice 2 to follow" with scenarios {
  with_recordings(talk(), () => {
    expect run_command("{command} --spacing 1 --follow 2") == refusal("""
      there's no voice 2 to follow (--follow).
      voice 1: +0.750001 s, 9 used, 1.13 s to 5.62 s
      windows: 9 of 9 trustworthy (0 silent, 0 ambiguous, 0 unmatched)
      """)
    expect read_file_bytes("out") is none
  })
}

test "a voice with under five matches can't be followed" with scenarios {
  most = Speaker { ..asker, turns: [(0.0, 15.0), (16.5, 32.0)] }
  with_interview([most, Speaker { ..answerer, turns: [(15.0, 16.5)] }], () => {
    result = run_command("{interview} --spacing 1.5 --follow 2")
    expect result.exit_code == 1 and result.stderr.contains("voice 2 doesn't have the 5 matches")
    expect result.stderr.contains("\nvoice 1: ") and result.stderr.contains("\nvoice 2: ")
  })
}

test "--follow exits with 2 without --spacing, or with no voice's number" with scenarios {
  with_recordings(talk(), () => {
    for choice in ["1", "0 --spacing 1", "-1 --spacing 1", "1.5 --spacing 1"] {
      result = run_command("{command} --follow {choice}")
      expect result.exit_code == 2 and result.stderr.contains("--follow")
    }

    expect read_file_bytes("out") is none
  })
}
