fn track(bytes: [u8], format: Format, channels: Channels = 1) -> Track {
  Track.new(bytes, Layout { rate: 8000, channels, format })
}

test "each format is little-endian and signed, with 1 as full scale" {
  expect track([0, 0x40, 0, 0x80], :s16).mono(0, 2) == [0.5, -1.0]
  expect track([0, 0, 0x40, 0, 0, 0x80], :s24).mono(0, 2) == [0.5, -1.0]
  expect track([0, 0, 0, 0x40, 0, 0, 0, 0x80], :s32).mono(0, 2) == [0.5, -1.0]
  expect track([0, 0, 0, 0x3f, 0, 0, 0x80, 0xbf], :f32).mono(0, 2) == [0.5, -1.0]
}

test "what's encoded reads back the same" (frames: List<(i16, i16)>, format: Format) {
  left = frames.map(frame => F32(frame.0) / 32768.0)
  right = frames.map(frame => F32(frame.1) / 32768.0)
  stereo = track(encode([left, right], format), format, channels: 2)
  expect stereo.frames() == frames.size
  expect stereo.channel(0, 0, frames.size) == left
  expect stereo.channel(1, 0, frames.size) == right
}

test "24 bits keep their lowest byte" {
  bytes: List<u8> = [0x01, 0x02, 0x03, 0xff, 0xff, 0xff]
  expect encode([track(bytes, :s24).mono(0, 2)], :s24) == bytes
}

test "channels are averaged, and there's silence outside the track" {
  stereo = track(encode([[0.5], [0.25]], :s16), :s16, channels: 2)
  expect stereo.mono(-1, 2) == [0.0, 0.375, 0.0]
  expect stereo.mono(5, 7) == [0.0, 0.0]
}

test "a sample beyond full scale clips, and doesn't wrap" {
  expect encode([[1.5, -1.5]], :s16) == [0xff, 0x7f, 0x00, 0x80]
}

test "a file that isn't raw samples is rejected" {
  expect track("RIFF....WAVEfmt ", :s16) fails :has_header
  expect track([1, 2, 3], :s16) fails :partial_frame
  expect track([1, 2], :s16, channels: 2) fails :partial_frame

  bad = each(F32.nan(), F32.infinity(), F32(-1e30))
  expect track(encode([[0.0, bad]], :f32), :f32) fails :not_a_sample(4)
}
