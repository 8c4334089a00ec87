import codec

// A mono file at 8000 Hz, with a chunk of an odd size before its six bytes of samples.
fn file_with(bits_hex: Str) -> List<u8> {
  header = "524946463600000057415645666d74201000000001000100401f0000803e00000200"
  chunks = "4c495354010000000000" + "6461746106000000" + "0000400000c0"
  codec.from_hex("{header}{bits_hex}00{chunks}") else panic("that's hex")
}

test "integer samples are scaled to a full scale of 1" {
  expect decode(file_with("10")).samples == [0.0, 1.0 / 512.0, -0.5]
  expect decode(file_with("18")) == Sound { samples: [0.5, -0.5], channels: 1, sample_rate: 8000 }
}

test "a file that can't be read is refused" {
  expect decode("hello") fails :not_wav
  expect decode(file_with("08")) fails :unsupported
  expect decode(file_with("10")[..58]) fails :cut_short
}

test "what's written reads back the same" {
  sound = Sound { samples: [0.25, -1.5, 1.0e-9, 0.0], channels: 2, sample_rate: 44_100 }
  expect decode(try encode(sound)) == sound
}
