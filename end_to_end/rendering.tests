// Patterns of slices that are made by hand. A beat is 500 frames at tempo 120.

import slicer { Fade, Note, Pattern, Recording, Refusal }
import ../sounds/ramp { a, at, at_gain, b, c, d }

fn recording() -> Recording { Recording.new(ramp.samples, 1, ramp.rate) }

fn two_beats(notes: List<Note>, fade: Fade = 0s) -> List<F32> {
  slicer.render(recording(), Pattern { beats: 2, notes }, 120.0, fade)
}

// Expects these values from `start` on.
fn expect_at(output: [F32], start: Size, values: [F64]) {
  for i, value in values { expect F64(output[start + i]).is_near(value, 1.0e-6) }
}

fn expect_each(output: [F32], frames: [Size], values: [F64]) {
  for i, frame in frames { expect_at(output, frame, [values[i]]) }
}

fn is_silent(samples: [F32]) -> Bool { samples.all(sample => sample == 0.0) }

test "a slice plays until it runs out or the next one starts, and wraps round" {
  output = two_beats([at(b, 1.5), at(c, 0.0), at(a, 1.0)])
  expect output[..398] == ramp.samples[602..] and is_silent(output[398..500])
  expect output[500..] == ramp.samples[..242] + ramp.samples[300..556] + ramp.samples[600..602]
}

test "a tail that's past the end wraps round" {
  output = two_beats([at(c, 1.8)])
  expect output[898..] + output[..298] == ramp.samples[600..] and is_silent(output[298..898])
}

test "a slice isn't cut short before halfway, rounded up" {
  output = two_beats([at(c, 0.2), at(b, 0.21)])
  expect_at(output, 100, [0.602, 0.603, 0.604, 0.306, 0.307, 0.308])
}

test "a slice that runs out before halfway leaves the rest to the next one" {
  output = two_beats([at(ramp.slice(602, 602, 603), 0.2), at(b, 0.21)])
  expect_at(output, 100, [0.602, 0.304, 0.305, 0.306, 0.307, 0.308])
}

test "a note plays at its gain" {
  expect_at(two_beats([Note { slice: b, time: 1.0, gain: 0.5 }]), 500, [0.154, 0.1545])
}

test "what's played of a slice fades in and out, over 5 ms by default" {
  pattern = Pattern { beats: 2, notes: [at(b, 1.5), at(c, 0.0), at(a, 1.0)] }
  output = slicer.render(recording(), pattern, 120.0)
  expect output.size == 1000

  expect_at(output, 998, [0.0, 0.3005])
  expect_each(output, [0, 392, 393, 396], [0.602, 0.994, 0.796, 0.1996])
  expect is_silent(output[397..501])
  expect_each(output, [501, 736, 737, 741], [0.001, 0.236, 0.1896, 0.0])
  expect_each(output, [742, 743, 747, 750, 992, 997], [0.0, 0.0602, 0.305, 0.308, 0.55, 0.0])
}

test "there's no fade where the sound carries straight on" {
  output = two_beats([at(a, 0.0), at(b, 0.616)], 5ms)
  expect output[..595] == ramp.samples[..595] and is_silent(output[599..])
  expect_at(output, 595, [0.476])
}

test "both sides of a join fade if their gains differ" {
  output = two_beats([at(a, 0.0), Note { slice: b, time: 0.616, gain: 0.5 }], 5ms)
  expect_each(output, [295, 299, 300, 308], [0.236, 0.0, 0.0, 0.154])
}

test "both sides of a join fade if there's a gap of one frame" {
  expect_at(two_beats([at(a, 0.0), at(b, 0.618)], 5ms), 298, [0.0596, 0.0, 0.0, 0.0, 0.0602])
}

test "the recording's first frame follows its last" {
  expect_at(two_beats([at(c, 0.0), at(a, 0.796)], 5ms), 396, [0.998, 0.999, 0.0, 0.001])
}

test "fades stop short of close attacks" {
  output = two_beats([at(c, 0.2), at(b, 0.212)], 5ms)
  expect_at(output, 98, [0.0, 0.3005, 0.602, 0.3015, 0.0, 0.0, 0.102, 0.204667, 0.308, 0.309])
}

test "a fade is rounded up to whole frames, and may be of any length" {
  expect_at(two_beats([at(b, 1.0)], 1001us), 492, [0.0, 0.1505, 0.302])
  output = two_beats([at(b, 1.0)], Duration.from_ms(Int.max_value()))
  expect_at(output, 499, [0.307 * 7.0 / 8.0, 0.308, 0.309 * 290.0 / 291.0])
}

test "a lone slice plays until it starts again, in every channel" {
  pattern = Pattern { beats: 1, notes: [at(c, 0.5)] }
  output = slicer.render(recording(), pattern, 240.0)
  expect output.size == 250
  expect_each(output, [0, 122, 123, 125, 249], [0.727, 0.0, 0.0, 0.602, 0.726])
  expect_at(slicer.render(recording(), pattern, 240.0, fade: 0s), 122, [0.849, 0.6])

  stereo = ramp.samples.flat_map(sample => [sample, -sample])
  expect slicer.render(Recording.new(stereo, 2, ramp.rate), pattern, 240.0)
    == output.flat_map(sample => [sample, -sample])
}

test "a bad pattern is refused" {
  expect two_beats([at(a, 0.0), at(b, 1.9999)]) fails Refusal { reason: :same_frame, notes: [0, 1] }
  expect two_beats([at(a, each(2.0, -0.25, F64.nan()))]) fails Refusal {
    reason: :bad_time,
    notes: [0],
  }

  expect two_beats([at(ramp.slice(900, 900, 1001), 0.0)]) fails Refusal {
    reason: :bad_slice,
    notes: [0],
  }

  expect slicer.render(recording(), Pattern { beats: 1_000_001, notes: [] }, 120.0) fails Refusal {
    reason: :too_long,
    notes: [],
  }
}

test "a note can be turned up" {
  output = two_beats([at_gain(a, 0.0, 3.0)], 5ms)
  expect_each(output, [100, 294, 295, 298], [0.3, 0.882, 0.708, 0.1788])
  expect is_silent(output[299..])
}

test "a gain can be exactly 4, in every channel" {
  note = at_gain(d, 1.0, 4.0)
  output = two_beats([note], 5ms)
  expect_each(output, [496, 497, 499, 500], [0.0, 0.101, 0.309, 0.416])
  expect_each(output, [590, 591, 595], [0.776, 0.624, 0.0])
  expect_each(two_beats([note], 0s), [496, 595], [0.4, 0.796])

  stereo = ramp.samples.flat_map(sample => [sample, -sample])
  expect slicer.render(
    Recording.new(stereo, 2, ramp.rate),
    Pattern { beats: 2, notes: [note] },
    120.0,
  ) == output.flat_map(sample => [sample, -sample])
}

test "two notes with the same raised gain carry straight on" {
  output = two_beats([at_gain(a, 0.0, 1.5), at_gain(b, 0.616, 1.5)], 5ms)
  expect output[..595] == ramp.samples[..595].map(sample => sample * 1.5)
  expect_at(output, 595, [0.714])
  expect is_silent(output[599..])
}

test "both sides of a join fade if only one is raised" {
  output = two_beats([at_gain(a, 0.0, 2.0), at(b, 0.616)], 5ms)
  expect_each(output, [294, 295, 299, 300, 301, 308], [0.588, 0.472, 0.0, 0.0, 0.0602, 0.308])
}

test "a gain that isn't from 0 to 4 is refused" {
  notes: List<Note> = [at(a, 0.0), at_gain(d, 1.0, each(4.001, -0.5, F32.nan()))]
  expect two_beats(notes, 5ms) fails Refusal { reason: :bad_gain, notes: [1] }
  expect "{Refusal { reason: :bad_gain, notes: [1] }}" == "a gain isn't from 0 to 4: notes [1]"
}

test "the notes that would be louder than the recording are refused, in the pattern's order" {
  // C is heard on both sides of the loop's end, and is only named once.
  notes: List<Note> = [at_gain(c, 1.9, 2.0), at_gain(d, 1.5, 4.0), at_gain(b, 0.8, 2.0)]
  expect two_beats(notes, 5ms) fails Refusal { reason: :too_loud, notes: [0, 2] }
}

test "a raised note can be exactly as loud as the recording's loudest, in any channel" {
  quiet = Recording.new([0.0, 0.125, -0.5, 0.0], 2, ramp.rate)
  slice = ramp.slice(0, 0, 1)
  expect slicer.render(quiet, Pattern { beats: 1, notes: [at_gain(slice, 0.0, 4.0)] }, 120.0)[..2]
    == [0.0, 0.5]

  loudest = Pattern { beats: 1, notes: [at_gain(ramp.slice(1, 1, 2), 0.0, F32(1).nextafter(2.0))] }
  expect slicer.render(quiet, loudest, 120.0) fails Refusal { reason: :too_loud, notes: [0] }
}

test "what's faded or cut off doesn't make a note too loud" {
  // A's last frame would be 1.0166, and B's would be 1.198.
  expect two_beats([at_gain(a, 0.0, 3.4)], 0s) fails Refusal { reason: :too_loud, notes: [0] }
  expect_at(two_beats([at_gain(a, 0.0, 3.4)], 10ms), 289, [0.9826])

  expect two_beats([at_gain(b, 0.0, 2.0)]) fails Refusal { reason: :too_loud, notes: [0] }
  expect_at(two_beats([at_gain(b, 0.0, 2.0), at(a, 0.2)]), 99, [0.814, 0.0])
}

test "a raised note can be allowed at one tempo, and refused at another" {
  pattern = Pattern { beats: 2, notes: [at_gain(b, 0.0, 2.0)] }
  expect slicer.render(recording(), pattern, 600.0, 0s)
    == (ramp.samples[308..500] + ramp.samples[300..308]).map(sample => 2.0 * sample)
  expect slicer.render(recording(), pattern, 597.0, 0s) fails Refusal {
    reason: :too_loud,
    notes: [0],
  }
}

test "a note with a gain of 0 silences the one before it" {
  output = two_beats([at(a, 0.0), at_gain(b, 0.2, 0.0)])
  expect output == ramp.samples[..92] + List.filled(908, F32(0))
}

test "a refusal gives the first reason that applies" {
  notes = [
    at_gain(b, 0.0, 2.0),
    at(a, 1.0),
    at(a, 1.0),
    at(ramp.slice(300, 600, 600), 0.5),
    at(ramp.slice(900, 900, 1001), 0.75),
    at_gain(a, 1.5, 5.0),
    at(a, 2.0),
  ]

  expect two_beats(notes[..7]) fails Refusal { reason: :bad_time, notes: [6] }
  expect two_beats(notes[..6]) fails Refusal { reason: :bad_gain, notes: [5] }
  expect two_beats(notes[..5]) fails Refusal { reason: :bad_slice, notes: [4] }
  expect two_beats(notes[..4]) fails Refusal { reason: :bad_attack, notes: [3] }
  expect two_beats(notes[..3]) fails Refusal { reason: :same_frame, notes: [1, 2] }
  expect two_beats(notes[..1]) fails Refusal { reason: :too_loud, notes: [0] }
}
