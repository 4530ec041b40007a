// Saving the report or the explanation with --report.
import server/scenarios {
  CommandResult, check_concurrent, main_host, read_file, read_file_bytes, run_command, write_file,
}
import ../events { Recorder }
import ../main { bad_input, crew_first, interview, inverted, talk, with_files, with_interview }
import ../pcm

const pair = "a b --first-rate 1000 --second-rate 1000 --second-channels 2"
const aligned_pair = "{pair} --second-listen 1"

// Runs a scene on a short take whose second track has two channels that cancel. So `pair` is
// refused, and `aligned_pair` isn't.
fn with_pair(scene: fn()) {
  recorder = Recorder { seconds: 4.0, rate: 1000 }
  samples = recorder.samples(talk())
  (a, b) = (recorder.file(talk()), pcm.encode([samples, inverted(samples)], :s16))
  with_files([("a", a), ("b", b)], scene)
}

test "--report saves what each run prints in place of the last, and changes nothing else"
    with scenarios {
  with_pair(() => {
    (accepted, refused) = (run_command("{aligned_pair} -o plain"), run_command("{pair} -o plain"))
    expect accepted.exit_code == 0 and refused.stderr.starts_with("align: refused: ")

    expect run_command("{pair} -o out --report take.txt") == refused
    expect read_file("take.txt") == refused.stderr and read_file_bytes("out") is none

    expect run_command("{aligned_pair} -o out --report take.txt") == accepted
    expect read_file("take.txt") == accepted.stdout
    expect read_file_bytes("out") == read_file_bytes("plain")

    expect run_command("{pair} -o out --report take.txt") == refused
    expect read_file("take.txt") == refused.stderr
    expect read_file_bytes("out") == read_file_bytes("plain")
  })
}

test "a saved report has the voices and the trimmed part" with scenarios {
  with_interview(crew_first, () => {
    printed = run_command("{interview} --spacing 3 --trim-ends --report crew.txt").stdout
    expect read_file("crew.txt") == printed
    expect printed.lines()[6..].map(line => line.cut(':').0) == ["voice 1", "voice 2", "trimmed"]
  })
}

test "a bad option or input, or a track that can't be saved, neither makes a report nor changes one"
    with scenarios {
  with_pair(() => {
    write_file("take.txt", "earlier")
    for (arguments, exit_code) in [
      ("{pair} --second-listen 3 -o out", 2),
      ("{aligned_pair} -o a", 2),
      ("a absent --first-rate 1000 --second-rate 1000 -o out", 2),
      ("{aligned_pair} -o missing/out", 3),
    ] {
      plain = run_command(arguments)
      expect plain.exit_code == exit_code
      for name in ["take.txt", "new.txt"] {
        expect run_command("{arguments} --report {name}") == plain
      }

      expect read_file("take.txt") == "earlier" and read_file("new.txt") is none
    }
  })
}

test "a report that can't be written is still printed, and a last line says why" with scenarios {
  with_pair(() => {
    (name, reason) =
      each(("missing/take.txt", "no such file or folder"), ("a/take.txt", "it isn't a folder"))

    last_line = "align: couldn't write --report: \"{name}\": {reason}\n"
    (accepted, refused) = (run_command("{aligned_pair} -o plain"), run_command("{pair} -o plain"))
    expect run_command("{pair} -o out --report {name}")
      == CommandResult { exit_code: 1, stderr: refused.stderr + last_line }
    expect read_file_bytes("out") is none

    expect run_command("{aligned_pair} -o out --report {name}")
      == CommandResult { exit_code: 3, stdout: accepted.stdout, stderr: last_line }
    expect read_file_bytes("out") == read_file_bytes("plain")
  })
}

test "a refusal is saved even if --out couldn't have been" with scenarios {
  with_pair(() => {
    result = run_command("{pair} -o {each("missing/out", "missing/../out")} --report take.txt")
    expect result.exit_code == 1 and read_file("take.txt") == result.stderr
  })
}

test "a track is never the report, whether or not --out is there yet" with scenarios {
  with_pair(() => {
    if each(false, true) { write_file("out", "earlier") }
    before = ["a", "b", "out"].map(name => read_file_bytes(name))
    arguments = each(pair, aligned_pair)
    for name in ["a", "./b", "out", "./out"] {
      expect run_command("{arguments} -o out --report {name}")
        == bad_input("--report is one of the recordings, or is --out")
    }

    expect ["a", "b", "out"].map(name => read_file_bytes(name)) == before
  })
}

test "the report doesn't replace the new track on a disk that ignores case" with scenarios {
  with_pair(() => {
    main_host().edit_disk(disk => { disk.ignores_case = true })
    accepted = run_command("{aligned_pair} -o plain")
    expect run_command("{aligned_pair} -o out --report OUT") == CommandResult {
      exit_code: 3,
      stdout: accepted.stdout,
      stderr: "align: couldn't write --report: it's one of the recordings, or is --out\n",
    }

    expect read_file_bytes("out") == read_file_bytes("plain")
  })
}

test "whatever fails, a saved report is whole, and its track was saved too" with scenarios {
  set_time_limit(120s)
  with_pair(() => {
    accepted = run_command("{aligned_pair} -o plain")
    write_file("take.txt", "earlier")
    simulate(() => {
      result = run_command("{aligned_pair} -o out --report take.txt")
      expect result.exit_code != 0 or read_file("take.txt") == accepted.stdout
    })

    if read_file("take.txt") != "earlier" {
      expect read_file("take.txt") == accepted.stdout
      expect read_file_bytes("out") == read_file_bytes("plain")
    }
  })
}

test "whatever fails, a saved explanation is whole" with scenarios {
  set_time_limit(120s)
  with_pair(() => {
    refused = run_command("{pair} -o out")
    write_file("take.txt", "earlier")
    simulate(() => { _ = run_command("{pair} -o out --report take.txt") })
    expect read_file("take.txt") == "earlier" or read_file("take.txt") == refused.stderr
    expect read_file_bytes("out") is none
  })
}

test "two runs that share a report leave the whole of one's" with scenarios {
  set_time_limit(120s)
  with_pair(() => {
    check_concurrent("{aligned_pair} -o out --report take.txt", "{pair} -o out --report take.txt")
  })
}

test "the help has --report" with scenarios {
  with_files([], () => {
    expect run_command("--help").stdout.contains("--report FILE")
  })
}
