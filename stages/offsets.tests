import math { tau }

const rate = 8000

fn offset_in(sample_at: fn(Int) -> F32) -> F32 {
  samples = List.filled_by(rate / 5, sample_at)
  offset_of(Recording.new(samples, 1, rate), 0)
}

fn tone(hz: F64, frame: Int) -> F32 { F32(0.5 * (tau * hz * F64(frame) / F64(rate)).cos()) }

test "a note that's held from frame 0 to the end has no offset" {
  hz = each(30.0, 55.0, 2000.0)
  expect offset_in(i => tone(hz, i)) == 0.0
  expect offset_in(i => if tone(hz, i) > 0.0 { 0.5 } else { -0.5 }) == 0.0
}

test "an offset is found if the recording rests at either end" {
  offset = each(F32(0.002), F32(-0.3), F32(0.9))
  (start, end) = each((0, 0), (0, 1200), (40, 1600), (270, 1600), (800, 1600))
  found = offset_in(i => offset + if start <= i < end { tone(55.0, i) } else { 0.0 })
  expect found == offset
}

test "each channel has its own offset" {
  recording = Recording.new([0.1, 0.0, -0.2, 0.1, 0.0, -0.2], 3, rate)
  expect List.filled_by(3, channel => offset_of(recording, channel)) == [0.1, 0.0, -0.2]
}
