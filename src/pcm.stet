// Tracks of raw, little-endian samples, with their channels interleaved and no header.

pub table Format | width: Size {
  s16            | 2
  s24            | 3
  s32            | 4
  f32            | 4
}

pub type Rate = Int where 100 <= it <= 1_000_000
pub type Channels = Int where 1 <= it <= 1024

pub data Layout {
  rate: Rate,
  channels: Channels = 1,
  format: Format = :s16,
  listen: Channels? = none,  // the one channel that's measured, counting from 1
} where has_channel(channels, listen)

pub fn has_channel(channels: Channels, listen: Channels?) -> Bool {
  if listen is some(number) { number <= channels } else { true }
}

// A frame is one sample of each channel.
pub fn Layout.frame_bytes(self) -> Int { @channels * @format.width }

// Full scale is 1. A float beyond this isn't sound, and its square would overflow in the analysis.
const max_float_sample: F32 = 1e12

pub type Damage = has_header | partial_frame | not_a_sample(byte: Int)

// The samples stay encoded, so a track takes no more memory than its file.
pub type Track { pub readonly layout: Layout, bytes: List<u8> }

pub fn Track.new(take bytes: List<u8>, layout: Layout) -> Track {
  // A header that was read as samples would shift the offset, and nobody would notice.
  if has_header(bytes) { fail Damage.has_header }
  if bytes.size % layout.frame_bytes() != 0 { fail Damage.partial_frame }
  if layout.format is :f32 {
    for at in 0..bytes.size by 4 {
      is_sample = decode(bytes, at, :f32).abs() <= max_float_sample  // This is false for a NaN.
      if not is_sample { fail Damage.not_a_sample(at) }
    }
  }

  Track { layout, bytes }
}

// Knows the sound files that can hold little-endian samples. Other kinds just wouldn't match.
fn has_header(bytes: [u8]) -> Bool {
  if bytes.size < 12 { return false }
  match bytes[..4] {
    "RIFF" | "RF64" | "BW64" => bytes[8..].starts_with("WAVE")
    "riff" => bytes[4..].starts_with([0x2e, 0x91, 0xcf, 0x11])  // Wave64
    "caff" => bytes[8..].starts_with("desc")
    "FORM" => bytes[8..].starts_with("AIF")
    else => false
  }
}

pub fn Track.frames(self) -> Int { @bytes.size / @layout.frame_bytes() }

// The track's length by its own clock.
pub fn Track.seconds(self) -> F64 { F64(@frames()) / F64(@layout.rate) }

// Returns one channel's samples for the frames start..end, with silence outside the track.
pub fn Track.channel(self, channel: Size, start: Int, end: Int) -> List<F32> {
  require channel < @layout.channels, start <= end

  var samples = List.filled(end - start, F32(0))
  stride = @layout.frame_bytes()
  first_byte = channel * @layout.format.width
  for frame in max(start, 0)..min(end, @frames()) {
    samples[frame - start] = decode(@bytes, first_byte + frame * stride, @layout.format)
  }

  samples
}

// Like `channel`, for the one that's listened to, or else the average of them all.
pub fn Track.mono(self, start: Int, end: Int) -> List<F32> {
  claim if @layout.listen is some(number) { identical(result, @channel(number - 1, start, end)) }

  if @layout.listen is some(number) { return @channel(number - 1, start, end) }
  var mix = @channel(0, start, end)
  for channel in 1..@layout.channels {
    for at, sample in @channel(channel, start, end) { mix[at] += sample }
  }

  for edit sample in mix { sample /= F32(@layout.channels) }

  mix
}

inline fn decode(bytes: [u8], at: Int, format: Format) -> F32 {
  match format {
    :s16 => F32(i16.wrap(bytes.load_le16(at))) / 32768.0
    :s24 => {
      high_bits = (u32(bytes.load_le16(at)) << 8) | (u32(bytes[at + 2]) << 24)
      F32(i32.wrap(high_bits)) / 2147483648.0
    }
    :s32 => F32(i32.wrap(bytes.load_le32(at))) / 2147483648.0
    :f32 => F32.from_bits(bytes.load_le32(at))
  }
}

// Interleaves channels of equal length. An integer format clips what's beyond full scale.
pub fn encode(channels: [List<F32>], format: Format) -> List<u8> {
  require channels.size > 0, channels.all(samples => samples.size == channels[0].size)

  stride = channels.size * format.width
  var bytes = List.filled(channels[0].size * stride, u8(0))
  for channel, samples in channels {
    for frame, sample in samples {
      at = frame * stride + channel * format.width
      match format {
        :s16 => bytes.store_le16(at, u16.wrap(quantize(sample, 1 << 15)))
        :s24 => {
          level = quantize(sample, 1 << 23)
          bytes.store_le16(at, u16.wrap(level))
          bytes[at + 2] = u8.wrap(level >> 16)
        }
        :s32 => bytes.store_le32(at, u32.wrap(quantize(sample, 1 << 31)))
        :f32 => bytes.store_le32(at, sample.bits())
      }
    }
  }

  bytes
}

inline fn quantize(sample: F32, full_scale: Int) -> Int {
  require full_scale > 0

  (F64(sample) * F64(full_scale)).round_half_even().to_int_clamped(-full_scale, full_scale - 1)
}
