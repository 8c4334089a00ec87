// The example in README.md.

import slicer
import ../demo/kit

// The samples are interleaved stereo, from -1 to 1, and they last `beats` beats.
fn swap_hits(samples: [F32], beats: Int) -> List<F32> {
  recording = slicer.Recording.new(samples, channels: 2, sample_rate: 44_100)
  var pattern = slicer.analyze(recording).pattern(sensitivity: 85, beats: beats)

  // Note 0 may be a lead-in, and the rest are hits. The notes keep their times, and so the swing.
  if pattern.notes.size >= 3 {
    pattern.notes.edit_two(1, 2, (a, b) => swap(edit a.slice, edit b.slice))
  }

  // A bad edit fails with a slicer.Refusal.
  slicer.render(recording, pattern, tempo: 100.0)
}

test "the example swaps two hits and changes the tempo" {
  bar = kit.Pattern { tracks: [(:kick, "x.x."), (:snare, ".x.x")], tempo: 120.0, steps_per_beat: 1 }
  samples = bar.play(44_100).flat_map(sample => [sample, -sample])
  output = swap_hits(samples, 4)
  expect output.size == samples.size * 6 / 5

  attacks = slicer.analyze(slicer.Recording.new(samples, 2, 44_100)).cuts(85).map(cut => cut.attack)
  for place, hit in [0, 2, 1, 3] {
    frame = (attacks[place] * 6 + 2) / 5
    expect output[2 * frame..][..20_000] == samples[2 * attacks[hit]..][..20_000]
  }
}
