// What the tests of several modules share. Made-up events and their recorders are in events.tests.
import random
import ./pcm { Format, Layout, Rate, Track }
import ./verdict { Evidence, Limits }

// A track with one channel.
pub fn track_of(samples: [F32], rate: Rate, format: Format = :s16) -> Track {
  Track.new(pcm.encode([samples], format), Layout { rate, format }) catch _ {
    panic("they're samples")
  }
}

// White noise, whose RMS is `level`.
pub fn noise(seed: Int, size: Size, level: F64 = 1.0) -> List<F32> {
  var rng = random.new(seed)
  List.filled_by(size, _ => F32(level * rng.normal()))
}

// Adds a burst of white noise to these samples.
pub fn add_rustle(edit samples: [F32], level: F64, edit rng: random.Rng) {
  for edit sample in samples { sample += F32(level * rng.normal()) }
}

// The parts that are trimmed, as in "10 to 20.38, 94.87 to 110".
pub fn trimmed_text(evidence: Evidence, limits: Limits) -> Text {
  parts = verdict.judge(evidence, limits).trimmed
  parts.map(part => "{part.start.round_to(6)} to {part.end}").join(", ")
}
