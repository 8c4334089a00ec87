// Just enough of the WAV format for the demo. It reads 16-bit, 24-bit and float files, and writes
// float ones, which hold any of those exactly.

import cursor

pub data Sound { samples: List<F32>, channels: u16, sample_rate: u32 }

pub type Error = not_wav | cut_short | unsupported

Error is Shown {
  fn text(self) -> Text {
    match self {
      :not_wav => "this isn't a WAV file"
      :cut_short => "the WAV file ends too soon"
      :unsupported => "only 16-bit, 24-bit and 32-bit float samples are supported"
    }
  }
}

const integer_format = 1
const float_format = 3
const extensible_format = 0xfffe

pub fn decode(file: [u8]) -> Sound fails Error {
  if not file.starts_with("RIFF") or file.slice(8, 12) != "WAVE".bytes { fail :not_wav }

  format = find_chunk(file[12..], "fmt ")
  body = find_chunk(file[12..], "data")
  if format.size < 16 { fail :cut_short }

  var encoding = format.load_le16(0)
  if encoding == extensible_format { encoding = format.le16(24) else fail :cut_short }

  samples = match (encoding, format.load_le16(14)) {
    (wav.integer_format, 16) => integer_samples(body, 2)
    (wav.integer_format, 24) => integer_samples(body, 3)
    (wav.float_format, 32) =>
      List.filled_by(body.size / 4, i => F32.from_bits(body.load_le32(4 * i)))
    else => fail :unsupported
  }

  Sound { samples, channels: format.load_le16(2), sample_rate: format.load_le32(4) }
}

fn find_chunk(chunks: [u8], name: Str) -> [u8] fails Error {
  from chunks

  var reader = cursor.new(chunks)
  loop {
    id = reader.bytes(4) catch _ { fail :cut_short }
    body = reader.bytes(reader.le32()) catch _ { fail :cut_short }
    if id == name.bytes { return body }

    // A chunk of an odd size is padded.
    _ = reader.bytes(body.size % 2) catch _ { fail :cut_short }
  }
}

// Moves each sample to the top of 32 bits, which gives it its sign.
fn integer_samples(body: [u8], width: Size) -> List<F32> {
  List.filled_by(body.size / width, i => {
    var bits: u32 = 0
    for byte in body[i * width..(i + 1) * width] { bits = (bits >> 8) | (u32(byte) << 24) }
    F32(i32.wrap(bits)) / 2_147_483_648.0
  })
}

// Returns none if the sound is too large for the format's 32-bit sizes.
pub fn encode(sound: Sound) -> List<u8>? {
  body_size = sound.samples.size * 4
  frame_size = Int(sound.channels) * 4

  var file = copy "RIFF".bytes
  file.put_le32(try u32.of(36 + body_size))
  file.extend("WAVEfmt ")
  file.put_le32(16)
  file.put_le16(float_format)
  file.put_le16(sound.channels)
  file.put_le32(sound.sample_rate)
  file.put_le32(try u32.of(frame_size * sound.sample_rate))
  file.put_le16(try u16.of(frame_size))
  file.put_le16(32)
  file.extend("data")
  file.put_le32(u32(body_size))
  for sample in sound.samples { file.put_le32(sample.bits()) }
  file
}
