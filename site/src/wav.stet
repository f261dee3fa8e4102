// Writes stereo sound as a 16-bit WAV file.

const bytes_per_frame = 4

// A file is this, and then its frames.
pub fn header(frame_count: Size, rate: u32) -> List<u8> {
  data_size = u32(frame_count * bytes_per_frame)
  var file = List<u8>()
  file.extend("RIFF")
  file.put_le32(36 + data_size)
  file.extend("WAVEfmt ")
  file.put_le32(16)  // The size of this chunk.
  file.put_le16(1)   // Plain, uncompressed samples.
  file.put_le16(2)   // Channels.
  file.put_le32(rate)
  file.put_le32(rate * bytes_per_frame)
  file.put_le16(bytes_per_frame)
  file.put_le16(16)  // Bits in a sample.
  file.extend("data")
  file.put_le32(data_size)
  file
}

pub fn frames(left: [F32], right: [F32]) -> List<u8> {
  require left.size == right.size

  var file = List<u8>()
  for i in 0..left.size {
    file.put_le16(quantize(left[i]))
    file.put_le16(quantize(right[i]))
  }

  file
}

fn quantize(sample: F32) -> u16 {
  u16.wrap((F64(sample) * 32767.0).round().to_int_clamped(-32767, 32767))
}
