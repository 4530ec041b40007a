// Takes that are refused, and the reasons that are given.
import server/scenarios { read_file_bytes, run_command, write_file }
import ../events { Event, Recorder, speech }
import ../main { command, refusal, talk, with_files, with_recordings }
import ../pcm

test "silence and a steady tone are refused, and nothing is written" with scenarios {
  (tone, counts) = each((0.0, "10 silent, 0 ambiguous"), (0.5, "0 silent, 10 ambiguous"))
  with_recordings(Event { tone }, () => {
    expect run_command(command) == refusal("""
      too few trustworthy windows: at least 5 have to agree.
      The tracks need several seconds of the same, unrepeated sound. Check their rates and formats too.
      windows: 0 of 10 trustworthy ({counts}, 0 unmatched)
      """)
    expect read_file_bytes("out") is none
  })
}

test "windows that match on no line are refused, with that reason" with scenarios {
  // The second track has the first's six phrases in the opposite order.
  var forward = Event {}, backward = Event {}
  for phrase in 0..6 {
    said = speech(phrase, 0.2, 0.6)
    forward = forward.plus(said.delayed(F64(phrase)))
    backward = backward.plus(said.delayed(F64(5 - phrase)))
  }

  recorder = Recorder { seconds: 6.26 }
  (a, b) = (recorder.file(forward), recorder.file(backward))
  with_files([("a", a), ("b", b)], () => {
    expect run_command(command) == refusal("""
      the trustworthy windows don't agree on any offset and drift.
      windows: 6 of 12 trustworthy (6 silent, 0 ambiguous, 0 unmatched)
      """)
    expect read_file_bytes("out") is none
  })
}

test "a drift over the limit is refused, and an earlier output is left alone" with scenarios {
  with_recordings(talk(), () => {
    write_file("out", "earlier")
    expect run_command("{command} --max-drift 100") == refusal("""
      the drift is +120.16 ppm, which exceeds the limit of 100 ppm (--max-drift).
      windows: 9 of 9 trustworthy (0 silent, 0 ambiguous, 0 unmatched)
      """)
    expect read_file_bytes("out") == copy "earlier".bytes
  })
}

test "a refusal for drift doesn't round it down to the limit" with scenarios {
  track = Recorder { seconds: 120.0, rate: 1000, noise: 0.1 }.file(Event {})
  with_files([("a", track)], () => {
    explanation =
      run_command("a a --first-rate 1000 --second-rate 1000 -o out --max-drift 0").stderr
    expect explanation.contains("ppm, which exceeds the limit of 0 ppm")
    expect not explanation.contains("0.00 ppm")
  })
}

test "the limit is 200 ppm unless it's given" with scenarios {
  with_recordings(talk(), () => {
    (drift_ppm, exit_code) = each((195.0, 0), (-195.0, 0), (205.0, 1), (-205.0, 1))
    write_file("b", Recorder { seconds: 6.0, drift_ppm }.file(talk()))
    expect run_command(command).exit_code == exit_code
  })
}

test "a gap is refused, unless it's within the tolerance" with scenarios {
  with_recordings(talk(), () => {
    samples = Recorder { seconds: 6.0 }.samples(talk())
    write_file("b", pcm.encode([samples[..36_000] + samples[36_040..]], :s16))
    expect run_command(command) == refusal("""
      the trustworthy windows don't agree on one offset and drift.
      The one at 5.10 s is 5.000 ms off the best line, and --tolerance is 1.000 ms.
      A track may have a gap or an edit, or the sound may have moved between the microphones.
      If the speakers sit apart, give the distance between the microphones as --spacing METRES.
      windows: 10 of 11 trustworthy (0 silent, 1 ambiguous, 0 unmatched)
      """)
    expect read_file_bytes("out") is none
    expect run_command("{command} --tolerance 6 --max-drift 2000").exit_code == 0
  })
}

test "a gap that's beyond a raised tolerance is refused, with that tolerance" with scenarios {
  with_recordings(talk(), () => {
    samples = Recorder { seconds: 6.0 }.samples(talk())
    write_file("b", pcm.encode([samples[..36_000] + samples[36_160..]], :s16))
    result = run_command("{command} --tolerance 2")
    expect result.exit_code == 1 and result.stderr.contains("--tolerance is 2.000 ms")
    expect result.stdout == "" and read_file_bytes("out") is none
  })
}

test "a recording that falls silent halfway is refused" with scenarios {
  with_recordings(speech(1, 0.0, 4.0), () => {
    expect run_command(command) == refusal("""
      nothing shows that the alignment holds at the end.
      The tracks overlap from 0.75 s to 6.00 s, but the last trustworthy window is at 3.94 s.
      windows: 6 of 9 trustworthy (3 silent, 0 ambiguous, 0 unmatched)
      """)
    expect read_file_bytes("out") is none
  })
}

test "a recording that's silent until halfway is refused" with scenarios {
  with_recordings(speech(1, 2.8, 7.0), () => {
    result = run_command(command)
    expect result.exit_code == 1
    expect result.stderr.starts_with(
      "align: refused: nothing shows that the alignment holds at the start."
    )
    expect read_file_bytes("out") is none
  })
}
