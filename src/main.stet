import cli
import file_details
import io
import system
import ./measure
import ./pcm { Channels, Format, Layout, Rate, Track }
import ./report
import ./retime
import ./verdict { Alignment, Limits, Spacing }

// Measures the offset and clock drift between two recordings of one event, and writes the second
// retimed to the first. Tracks are raw, little-endian samples with no header. It exits with 1 if it
// refuses to align them, with 2 for a bad option or input, and with 3 if it can't write.
data Options {
  first: cli.File,    // the reference track
  second: cli.File,   // the track to retime
  out: cli.File,      // where to write the aligned track
  first_rate: Rate,   // FIRST's nominal sample rate
  second_rate: Rate,  // SECOND's nominal sample rate
  first_format: Format = :s16,
  second_format: Format = :s16,
  first_channels: Channels = 1,
  second_channels: Channels = 1,
  first_listen: Channels?,  // measure only this channel of FIRST, counting from 1
  second_listen: Channels?,  // the same for SECOND, whose channels are all still written
  max_drift: Ppm = 200.0,  // refuse a drift beyond this, in parts per million
  tolerance: Milliseconds = 1.0,  // how far a window's match may be from the fitted line
  trim_ends: Bool,  // silence an end that differs or is split off, instead of refusing
  spacing: Spacing?,  // the distance between the microphones, if the speakers sit apart
  follow: VoiceNumber?,  // retime by this voice, and not by the one with the most matches
  report: cli.File?,  // also save the report, or the explanation of a refusal, in this file
}
  where pcm.has_channel(first_channels, first_listen), "--first-listen is above --first-channels",
    pcm.has_channel(second_channels, second_listen), "--second-listen is above --second-channels",
    follow is none or spacing is not none, "--follow needs --spacing"

type Ppm = F64 where it >= 0.0, "can't be negative"
type Milliseconds = F64 where it > 0.0, "has to be above 0"
type VoiceNumber = Int where it >= 1, "has to be 1 or more"

Options is cli.Cli {
  first as "FIRST",
  second as "SECOND",
  out as "-o --out FILE",
  first_rate as "--first-rate HZ",
  second_rate as "--second-rate HZ",
  first_format as "--first-format",
  second_format as "--second-format",
  max_drift as "--max-drift PPM",
  tolerance as "--tolerance MS",
  spacing as "--spacing METRES",
  report as "--report FILE"
}

// Each holds the message for the editor.
type Failure = refused(Text) | bad_input(Text) | write_failed(Text)

// Only an alignment that was judged and accepted is saved.
claim before save(_, _, _, alignment) {
  any verdict.judge(_, _) returned accepted { identical(accepted, alignment) }
}

// What's judged is what was measured, so it's only trustworthy windows' matches.
claim before verdict.judge(evidence, _) {
  any measure.measure(_, _, _) returned measurement { identical(measurement.evidence, evidence) }
}

// What's announced is the whole report on a track that has been saved, or a whole explanation.
claim before announce(_, text, is_aligned) {
  if is_aligned {
    save returned _ and report.accepted returned text
  } else {
    save never called and any report.refused returned explanation { text == "align: {explanation}" }
  }
}

// No report is saved but the one that's announced.
claim never uses save_report except [announce]

// Nothing but the track and the report changes a file.
claim never uses files except [files.read, save, save_report]

fn read_track(path: Path, name: Str, layout: Layout) -> Track {
  bytes = io.read(path) catch e { fail Failure.bad_input("{e}") }
  Track.new(bytes, layout) catch damage {
    fail Failure.bad_input(match damage {
      :has_header => "{name} has a sound file's header, so decode it to raw samples first"
      :partial_frame => "{name} isn't a whole number of {layout.frame_bytes()}-byte frames, so check its format and channels"
      :not_a_sample(byte) => "{name} has no usable f32 sample at byte {byte}, so check its format"
    })
  }
}

fn is_a_recording(file: Path, options: Options) -> Bool {
  io.is_same_file(file, options.first.path()) or io.is_same_file(file, options.second.path())
}

// Like `io.is_same_file`, for a file that needn't exist yet.
fn is_same_file_once_saved(a: Path, b: Path) -> Bool {
  if io.is_same_file(a, b) { return true }
  (target_a, target_b) = (file_details.resolve_link(a), file_details.resolve_link(b))
  io.is_within(target_a, target_b) and io.is_within(target_b, target_a)
}

// Fails if --out or --report would replace a recording, or one would replace the other.
fn check_outputs(options: Options) {
  out = options.out.path()
  is_out_taken = is_a_recording(out, options) catch e { fail Failure.bad_input("{e}") }
  if is_out_taken { fail Failure.bad_input("--out is one of the recordings") }

  // A report that can't be looked at mustn't stop the alignment. Saving it will say what's wrong.
  file = options.report?.path() else return
  is_report_taken = (is_a_recording(file, options) or is_same_file_once_saved(file, out)) catch _ {
    false
  }

  if is_report_taken {
    fail Failure.bad_input("--report is one of the recordings, or is --out")
  }
}

fn save(out: Path, first: Track, second: Track, alignment: Alignment) {
  claim before retime.retime(_, _, fitted, trimmed, _) {
    identical(fitted, alignment.line) and identical(trimmed, alignment.trimmed)
  }

  io.save_with(
    out,
    add => retime.retime(first, second, alignment.line, alignment.trimmed, add),
  ) catch e {
    fail Failure.write_failed("couldn't write the aligned track: {e}")
  }
}

// Returns what went wrong, if anything did.
fn save_report(file: Path, text: Str, options: Options) -> Text? {
  // It goes to a file that was found to be neither recording, and not the aligned track.
  claim before io.save_with(path) {
    io.is_same_file(path, options.first.path()) returned false
      and io.is_same_file(path, options.second.path()) returned false
      and io.is_same_file(path, options.out.path()) returned false
  }

  claim if result is none { io.save_with(file) returned _ }

  {
    // On a disk that ignores case, two names are only seen to be one file once it's there.
    if is_a_recording(file, options) or io.is_same_file(file, options.out.path()) {
      return "it's one of the recordings, or is --out"
    }

    // Unlike `io.save`, this never writes straight to a device or to standard output.
    io.save_with(file, add => add("{text}\n"))
  } catch e {
    return "{e}"
  }

  none
}

// Prints the report or the explanation, saves it if that was asked for, and returns the exit code.
fn announce(options: Options, text: Str, is_aligned: Bool) -> u8 {
  // What's saved is what's printed, and nothing is saved unless the editor asked.
  claim before save_report(_, saved, _) { saved == text and options.report is not none }
  claim if is_aligned { Console.print(text) called } else { io.print_error(text) called }

  // Success is never claimed for a report that wasn't saved.
  claim if result == 0 {
    is_aligned and (options.report is none or save_report returned none)
  }

  // It's saved first, since printing to a closed pipe ends the program.
  problem = if options.report is some(file) {
    save_report(file.path(), text, options)
  } else {
    none
  }

  if is_aligned { Console.print(text) } else { io.print_error(text) }
  if problem is some(reason) { io.print_error("align: couldn't write --report: {reason}") }

  if not is_aligned { 1 } else if problem is none { 0 } else { 3 }
}

// Saves the aligned track, and returns its report.
fn run(options: Options) -> Text {
  // The alignment that's saved is within the limit that the editor gave.
  claim before save(_, _, _, alignment) {
    -options.max_drift <= alignment.line.drift_ppm <= options.max_drift
  }

  // It was judged by the editor's options, and is applied to the tracks that were measured.
  claim before save(_, _, _, _) {
    every verdict.judge(_, limits) returned _ {
      identical(limits.tolerance, options.tolerance / 1000.0)
        and identical(limits.spacing, options.spacing)
        and limits.follow == options.follow
    }
  }

  claim before save(_, reference, retimed, _) {
    any measure.measure(a, b, _) returned _ { identical(a, reference) and identical(b, retimed) }
  }

  // Nothing is trimmed unless the editor asked, and what's reported is what was saved.
  claim before save(_, _, _, alignment) { options.trim_ends or alignment.trimmed.is_empty() }
  claim before report.accepted(reported, _, _) {
    any save(_, _, _, alignment) returned _ { identical(alignment, reported) }
  }

  // Each track is measured by the channel that was chosen for it.
  claim before measure.measure(a, b, _) {
    a.layout.listen == options.first_listen and b.layout.listen == options.second_listen
  }

  // It goes to a file that was found to be neither recording.
  claim before save(out, _, _, _) {
    io.is_same_file(out, options.first.path()) returned false
      and io.is_same_file(out, options.second.path()) returned false
  }

  // A run that succeeds has saved one track.
  claim save.calls.size <= 1
  claim if succeeds { save returned _ }

  check_outputs(options)

  first = read_track(options.first.path(), options.first.text(), Layout {
    rate: options.first_rate,
    channels: options.first_channels,
    format: options.first_format,
    listen: options.first_listen,
  })

  second = read_track(options.second.path(), options.second.text(), Layout {
    rate: options.second_rate,
    channels: options.second_channels,
    format: options.second_format,
    listen: options.second_listen,
  })

  limits = Limits {
    max_drift_ppm: options.max_drift,
    tolerance: options.tolerance / 1000.0,
    trims_ends: options.trim_ends,
    spacing: options.spacing,
    follow: options.follow,
  }

  measurement = measure.measure(first, second, limits.bounds())
  alignment = verdict.judge(measurement.evidence, limits) catch refusal {
    fail Failure.refused(report.refused(refusal, measurement, limits, first.layout, second.layout))
  }

  save(options.out.path(), first, second, alignment)
  report.accepted(alignment, measurement, limits)
}

fn main() -> u8 {
  options = cli.read<Options>("align") catch e { return cli.report(e) }
  text = run(options) catch failure {
    return match failure {
      :refused(explanation) => announce(options, "align: {explanation}", is_aligned: false)
      :bad_input(message) => io.report(2, "align: {system.unquoted_line(message)}")
      :write_failed(message) => io.report(3, "align: {system.unquoted_line(message)}")
    }
  }

  announce(options, text, is_aligned: true)
}
