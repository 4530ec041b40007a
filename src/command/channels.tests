// Tracks with several channels, and --first-listen and --second-listen.
import server/scenarios { read_file_bytes, run_command, write_file }
import ../events { Recorder, clicks }
import ../main { command, inverted, mismatch, refusal, saved, talk, with_files, with_recordings }
import ../pcm { Layout }

// Both tracks of `with_recordings`, as one list of samples each.
fn heard_by_both() -> (List<F32>, List<F32>) {
  (saved("a").mono(0, 48_000), saved("b").mono(0, 44_000))
}

test "channels that cancel are refused, with advice for each track whose channels were averaged"
    with scenarios {
  with_recordings(talk(), () => {
    (a, b) = heard_by_both()
    write_file("b", pcm.encode([b, inverted(b)], :s16))
    expect run_command("{command} --second-channels 2") == refusal("""
      too few trustworthy windows: at least 5 have to agree.
      The tracks need several seconds of the same, unrepeated sound. Check their rates and formats too.
      The second track's 2 channels were averaged. To measure just one, give --second-listen N.
      windows: 0 of 10 trustworthy (10 silent, 0 ambiguous, 0 unmatched)
      """)

    write_file("a", pcm.encode([a, inverted(a)], :s16))
    stereo = "{command} --first-channels 2 --second-channels 2"
    for (option, advice) in [
      ("", (true, true)),
      (" --first-listen 1", (false, true)),
      (" --second-listen 1", (true, false)),
    ] {
      explanation = run_command(stereo + option).stderr
      expect (explanation.contains("--first-listen"), explanation.contains("--second-listen"))
        == advice
    }
  })
}

test "a chosen channel gets the report that it would alone, and every channel is written"
    with scenarios {
  with_recordings(talk(), () => {
    (alone, (a, b)) = (run_command(command), heard_by_both())
    retimed = saved("out").mono(0, 48_000)
    write_file("a", pcm.encode([a.reversed(), a.reversed(), a], :s16))
    write_file("b", pcm.encode([b, inverted(b)], :s16))
    layouts = "--first-channels 3 --first-listen 3 --second-channels 2 --second-listen 1"
    expect alone.exit_code == 0 and run_command("{command} {layouts}") == alone

    out = saved("out", Layout { rate: 8000, channels: 2 })
    expect out.frames() == 48_000
    expect out.channel(0, 0, 48_000) == retimed and out.channel(1, 0, 48_000) == inverted(retimed)
  })
}

test "a silent channel is no evidence, though the one beside it would be" with scenarios {
  with_recordings(talk(), () => {
    (a, b) = heard_by_both()
    (name, track, samples) = each(("a", "first", a), ("b", "second", b))
    silence = samples.map(_ => F32(0))
    write_file(name, pcm.encode([silence], :s16))
    alone = run_command(command)
    expect alone.exit_code == 1 and alone.stderr.contains("windows: 0 of 10")

    write_file(name, pcm.encode([samples, silence], :s16))
    expect run_command("{command} --{track}-channels 2 --{track}-listen 2") == alone
    expect read_file_bytes("out") is none
  })
}

test "a channel that the track doesn't have exits with 2, and the option is named" with scenarios {
  with_recordings(talk(), () => {
    track = each("first", "second")
    for choice in ["2", "0", "-1", "1025", "left", "3 --{track}-channels 2"] {
      result = run_command("{command} --{track}-listen {choice}")
      expect result.exit_code == 2 and result.stderr.contains("--{track}-listen")
    }

    expect read_file_bytes("out") is none
  })
}

test "the aligned track has the second's format and channels, whichever of the first's is chosen"
    with scenarios {
  event = clicks(1, 0.0, 12.0)
  first = Recorder { seconds: 10.0, rate: 1000 }.samples(event)
  b = Recorder { start: 2.0, seconds: 9.0, rate: 1000 }.file(event)
  with_files([("a", pcm.encode([inverted(first), first], :s32)), ("b", b)], () => {
    layout = "--first-format s32 --first-channels 2 --first-listen 2"
    result = run_command("a b -o out --first-rate 1000 --second-rate 1000 {layout}")
    expect result.exit_code == 0 and result.stdout.contains("overlap: 2.00 s to 10.00 s")

    out = saved("out", Layout { rate: 1000 })
    expect out.frames() == 10_000 and mismatch(first[2100..], out.mono(2100, 10_000)) < 1e-3
  })
}
