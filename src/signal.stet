// A track as it's compared: in mono, at a low rate, and with its spectrum flattened.
import math { pi }
import ./fft { Complexes, Fft }
import ./pcm { Track }
import ./resample { Resampler, padded }

// Most of speech's energy is below 2 kHz. A wider band would be blurred more by drift.
const max_rate = 4000

// A stretch is silent if its power is below this, which is -80 dBFS.
pub const silence = 1e-8

// The spectrum is flattened in frames of this many samples. Within a frame of a track's edge, the
// edge itself sounds like a click, which would match the other track's edge.
pub const frame_size = 512

// The band that's kept, in cycles per sample. Below it are rumble and hum, and above it aliases.
const lowest_frequency = 0.02
const highest_frequency = 0.42

// A frequency with less than this share of a frame's mean power isn't raised to the others' level.
const noise_share = 0.1

// A piece is the shortest power of two of which this many cover a stretch: 64 ms, for half a
// second.
const pieces_per_stretch = 8

// Under a squared Hann taper, a tone spreads less than -100 dB of its power further than this many
// cycles per stretch.
const tone_spread = 16.0

pub type Signal {
  pub readonly rate: Int,
  pub readonly seconds: F64,     // the track's length
  pub readonly flat: List<F32>,  // Its power is at most about 1, however loud the track is.
  plain: List<F32>,
}

// The rate at which two tracks are compared.
pub fn common_rate(first: Track, second: Track) -> Int {
  min(max_rate, min(first.layout.rate, second.layout.rate))
}

pub fn Signal.new(track: Track, rate: Int) -> Signal {
  step = F64(track.layout.rate) / F64(rate)
  resampler = Resampler.new(step, 16)
  var plain = List.filled(track.frames() * rate / track.layout.rate, F32(0))
  plain.parallel_chunks(4096, (start, edit chunk) => {
    chunk.copy_from(
      resampler.run(F64(start) * step, chunk.size, (from, to) => track.mono(from, to))
    )
  })

  Signal { rate, seconds: track.seconds(), flat: flattened(plain), plain }
}

pub fn Signal.size(self) -> Size { @plain.size }

// The power of the samples start..start + size as they were recorded, leaving out any DC offset.
pub fn Signal.power(self, start: Int, size: Size) -> F64 {
  stretch = @plain[start..start + size]
  mean = math.sum_of(stretch, sample => F64(sample)) / F64(size)
  math.sum_of(stretch, sample => (F64(sample) - mean) * (F64(sample) - mean)) / F64(size)
}

// A stretch that isn't all in the signal is silent too.
pub fn Signal.is_silent(self, start: Int, size: Size) -> Bool {
  start < 0 or start + size > @size() or @power(start, size) < silence
}

// What the samples start..start + size hold of the band that's compared. For each of some
// overlapping pieces, it has the power at each frequency, and these add up to the piece's power.
pub fn Signal.spectra(self, start: Int, size: Size) -> List<List<F64>> {
  var piece = 4
  while piece * pieces_per_stretch < size { piece *= 2 }
  fft = Fft.new(piece)
  band = List.filled_by(piece, k => k).filter(k => is_in_band(fft.frequency(k)))
  hann = sine_taper(piece, 2)
  scale = 1.0 / (F64(piece) * F64(math.dot(hann, hann)))

  count = 2 * size / piece - 1
  List.filled_by(count, at => {
    from = start + at * (size - piece) / (count - 1)
    values = spectrum_of(@plain[from..from + piece], hann, fft)
    band.map(k => scale * (F64(values.re[k]).powi(2) + F64(values.im[k]).powi(2)))
  })
}

// The power around the samples start..start + size, in the band that's compared, without that of
// the strongest pitch there. A steady tone of any pitch leaves none.
pub fn Signal.power_beside_tone(self, start: Int, size: Size) -> F64 {
  // The stretch takes in the frames at each side, or the taper would hide the samples' own ends.
  (from, length) = (start - frame_size, size + 2 * frame_size)
  var fft_size = frame_size
  while fft_size < length { fft_size *= 2 }
  fft = Fft.new(fft_size)
  squared_hann = padded(sine_taper(length, 4), 0, fft_size)
  values = spectrum_of(padded(@plain, from, from + fft_size), squared_hann, fft)
  band = List
    .filled_by(fft_size, k => {
      (fft.frequency(k), F64(values.re[k]).powi(2) + F64(values.im[k]).powi(2))
    })
    .filter(((frequency, _)) => is_in_band(frequency))

  (tone, _) = band.max_by(((_, power)) => power) else panic("the band isn't empty")
  rest = band.filter(((frequency, _)) => (frequency - tone).abs() * F64(length) > tone_spread)
  rest.sum(((_, power)) => power) / (F64(fft_size) * F64(math.dot(squared_hann, squared_hann)))
}

fn is_in_band(frequency: F64) -> Bool { lowest_frequency <= frequency <= highest_frequency }

// Half a cycle of a sine, raised to a power. The Hann taper's is 2.
inline fn sine_taper(size: Size, power: Int) -> List<F32> {
  List.filled_by(size, k => F32((pi * (F64(k) + 0.5) / F64(size)).sin().powi(power)))
}

// Leaves out any DC offset.
fn spectrum_of(frame: [F32], taper: [F32], fft: Fft) -> Complexes {
  mean = math.sum(frame) / F32(frame.size)
  var values = Complexes {
    re: List.filled_by(frame.size, k => (frame[k] - mean) * taper[k]),
    im: List.filled(frame.size, F32(0)),
  }

  fft.forward(edit values)
  values
}

// Brings the frequencies that are present to one level, and leaves their phases alone. Otherwise
// a vowel's strongest harmonic would match at every pitch period, and the microphones' different
// tones would weaken a true match.
fn flattened(samples: [F32]) -> List<F32> {
  fft = Fft.new(frame_size)
  in_band = List.filled_by(frame_size, k => is_in_band(fft.frequency(k)))

  // It's applied before and after, and its squares add up to 1 where the frames overlap by half.
  root_hann = sine_taper(frame_size, 1)

  var flat = List.filled(samples.size, F32(0))
  for start in -frame_size / 2..samples.size by frame_size / 2 {
    var values = spectrum_of(padded(samples, start, start + frame_size), root_hann, fft)
    level_out(edit values, in_band)
    fft.inverse(edit values)
    for at in max(start, 0)..min(start + frame_size, samples.size) {
      flat[at] += values.re[at - start] * root_hann[at - start] / F32(frame_size).sqrt()
    }
  }

  flat
}

fn level_out(edit spectrum: Complexes, in_band: [Bool]) {
  powers = List.filled_by(frame_size, k => {
    if in_band[k] {
      spectrum.re[k] * spectrum.re[k] + spectrum.im[k] * spectrum.im[k]
    } else {
      0.0
    }
  })

  floor = F32(noise_share) * math.sum(powers) / F32(frame_size) + F32(silence) * F32(frame_size)
  for k, power in powers {
    gain: F32 = if in_band[k] { 1.0 / (power + floor).sqrt() } else { 0.0 }
    spectrum.re[k] *= gain
    spectrum.im[k] *= gain
  }
}
