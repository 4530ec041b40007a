// Rewrites the second track on the first one's clock.
import parallel
import ./line { Line }
import ./pcm { Rate, Track }
import ./resample { Resampler, floor_to_int }
import ./span { Span }

// This keeps frequencies up to 84% of the lower rate's Nyquist limit right to 80 dB.
const sinc_crossings = 32

// Each core takes about this many samples at a time, and a batch of such pieces is held in memory.
const piece_samples = 32_768.0
const pieces_per_batch = 64

// Passes `add` a track with the first's rate and length, and the second's channels and format.
// It's silent where the second recorder wasn't running, and in the first's times that are trimmed.
pub fn retime<E>(
  first: Track,
  second: Track,
  fitted: Line,
  trimmed: [Span],
  add: fn([u8]) fails E,
) {
  second_rate = F64(second.layout.rate)
  step = fitted.pace() * second_rate / F64(first.layout.rate)
  origin = fitted.second_time(0.0) * second_rate
  resampler = Resampler.new(step, sinc_crossings)

  // A sample is made from its neighbors, so a trimmed part is silenced before retiming as well.
  unread = trimmed.map(part => Span {
    start: fitted.second_time(part.start),
    end: fitted.second_time(part.end),
  })

  piece_frames = 1 + floor_to_int(piece_samples / max(step, 1.0) / F64(second.layout.channels))
  starts = List.filled_by(first.frames().ceil_div(piece_frames), piece => piece * piece_frames)
  for batch in starts.chunks(pieces_per_batch) {
    pieces = parallel.map(batch, start => {
      frames = min(piece_frames, first.frames() - start)
      channels = List.filled_by(second.layout.channels, channel => {
        samples = resampler.run(origin + F64(start) * step, frames, (from, to) => {
          silenced(second.channel(channel, from, to), from, second.layout.rate, unread)
        })

        silenced(samples, start, first.layout.rate, trimmed)
      })

      pcm.encode(channels, second.layout.format)
    })

    for piece in pieces { add(piece) }
  }
}

// The samples are a track's, from frame `start` on.
fn silenced(take samples: List<F32>, start: Int, rate: Rate, parts: [Span]) -> List<F32> {
  claim result.size == (old samples).size
  claim every at, sample in result {
    time = F64(start + at) / F64(rate)
    identical(
      sample,
      if parts.any(part => part.start <= time <= part.end) { 0.0 } else { (old samples)[at] },
    )
  }

  for part in parts {
    for at, edit sample in samples {
      if part.has(F64(start + at) / F64(rate)) { sample = 0.0 }
    }
  }

  samples
}
