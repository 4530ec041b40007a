// Bad input, and saving the aligned track.
import server/scenarios {
  CommandResult, check_all_or_nothing, read_file_bytes, run_command, write_file,
}
import ../events { Recorder }
import ../main { bad_input, command, talk, with_files, with_recordings }

// The start of each kind of file that a recorder or a decoder can put little-endian samples in.
const headers: List<List<u8>> = [
  concat(["RIFF", [0x24, 0x77, 1, 0], "WAVEfmt "]),
  concat(["RF64", [0xff; 4], "WAVEds64"]),
  concat(["BW64", [0xff; 4], "WAVEds64"]),
  concat(["riff", [0x2e, 0x91, 0xcf, 0x11, 0xa5, 0xd6, 0x28, 0xdb, 0x04, 0xc1, 0, 0]]),
  concat(["caff", [0, 1, 0, 0], "desc"]),
  concat(["FORM", [0, 1, 0x77, 0x40], "AIFCFVER"]),
]

test "bad input exits with 2" with scenarios {
  with_files([("a", "abcd")], () => {
    expect run_command(command) == bad_input("\"b\": no such file or folder")
    write_file("b", "odd")
    expect run_command(command)
      == bad_input("b isn't a whole number of 2-byte frames, so check its format and channels")
    write_file("b", "RIFF....WAVEfmt ")
    expect run_command(command)
      == bad_input("b has a sound file's header, so decode it to raw samples first")
    write_file("b", [0xff; 4])
    expect run_command("{command} --second-format f32")
      == bad_input("b has no usable f32 sample at byte 0, so check its format")

    for option in ["--max-drift -1", "--max-drift nan", "--tolerance 0", "--first-channels 0"] {
      expect run_command("{command} {option}").exit_code == 2
    }

    expect run_command("a b --first-rate 0 --second-rate 8000 -o out").exit_code == 2
  })
}

test "a sound file's header is never taken for samples, which would shift the offset"
    with scenarios {
  with_recordings(talk(), () => {
    (header, name) = (headers[each(0..headers.size)], each("a", "b"))
    samples = read_file_bytes(name) else panic("it's there")
    write_file(name, header + List.filled(4096 - header.size, u8(0)) + samples)
    expect run_command(command).exit_code == 2
    expect read_file_bytes("out") is none
  })
}

test "a recording is never the output" with scenarios {
  with_recordings(talk(), () => {
    before = (read_file_bytes("a"), read_file_bytes("b"))
    expect run_command("a b --first-rate 8000 --second-rate 8000 -o {each("a", "./b")}")
      == bad_input("--out is one of the recordings")
    expect (read_file_bytes("a"), read_file_bytes("b")) == before
  })
}

test "an output that can't be written exits with 3" with scenarios {
  with_recordings(talk(), () => {
    expect run_command("a b --first-rate 8000 --second-rate 8000 -o nowhere/out") == CommandResult {
      exit_code: 3,
      stderr: "align: couldn't write the aligned track: \"nowhere/out\": no such file or folder\n",
    }
  })
}

test "whatever fails, the output is whole or absent" with scenarios {
  set_time_limit(120s)
  file = Recorder { seconds: 4.0, rate: 1000 }.file(talk())
  with_files([("a", file), ("b", file)], () => {
    check_all_or_nothing("a b --first-rate 1000 --second-rate 1000 -o out")
  })
}
