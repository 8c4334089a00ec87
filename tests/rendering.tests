// Patterns of slices that are made by hand. A beat is 500 frames at tempo 120.

import slicer { Note, Pattern, Recording, Refusal }
import ./ramp { a, at, b, c }

fn recording() -> Recording { Recording.new(ramp.samples, 1, ramp.rate) }

fn two_beats(notes: List<Note>) -> List<F32> {
  slicer.render(recording(), Pattern { beats: 2, notes }, 120.0)
}

// Expects these values from `start` on.
fn expect_at(output: [F32], start: Size, values: [F64]) {
  for i, value in values { expect F64(output[start + i]).is_near(value, 1.0e-6) }
}

fn is_silent(samples: [F32]) -> Bool { samples.all(sample => sample == 0.0) }

test "a slice plays until it runs out or the next one starts, and wraps round" {
  output = two_beats([at(b, 1.5), at(c, 0.0), at(a, 1.0)])
  expect output[..398] == ramp.samples[602..] and is_silent(output[398..500])
  expect output[500..] == ramp.samples[..242] + ramp.samples[300..556] + ramp.samples[600..602]
}

test "a tail that's past the end wraps round" {
  output = two_beats([at(c, 1.8)])
  expect output[898..] + output[..298] == ramp.samples[600..] and is_silent(output[298..898])
}

test "a slice isn't cut short before halfway, rounded up" {
  output = two_beats([at(c, 0.2), at(b, 0.21)])
  expect_at(output, 100, [0.602, 0.603, 0.604, 0.306, 0.307, 0.308])
}

test "a slice that runs out before halfway leaves the rest to the next one" {
  output = two_beats([at(ramp.slice(602, 602, 603), 0.2), at(b, 0.21)])
  expect_at(output, 100, [0.602, 0.304, 0.305, 0.306, 0.307, 0.308])
}

test "a note plays at its gain" {
  expect_at(two_beats([Note { slice: b, time: 1.0, gain: 0.5 }]), 500, [0.154, 0.1545])
}

test "a bad pattern is refused" {
  expect two_beats([at(a, 0.0), at(b, 1.9999)]) fails Refusal { reason: :same_frame, notes: [0, 1] }
  expect two_beats([at(a, each(2.0, -0.25, F64.nan()))]) fails Refusal {
    reason: :bad_time,
    notes: [0],
  }

  expect two_beats([at(ramp.slice(900, 900, 1001), 0.0)]) fails Refusal {
    reason: :bad_slice,
    notes: [0],
  }

  expect slicer.render(recording(), Pattern { beats: 1_000_001, notes: [] }, 120.0) fails Refusal {
    reason: :too_long,
    notes: [],
  }
}
