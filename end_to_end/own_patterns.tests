// A loop's own pattern, at its own tempo and at others.

import math { tau }
import random
import slicer { Analysis, Options, Pattern, Recording, Sensitivity }
import ../demo/kit
import ../sounds/grooves
import ../sounds/noise

const rate = 44_100

// Two bars of swung sixteenths at 120 bpm, which start with a rest.
fn swung_ticks() -> List<F32> {
  var rng = random.new(1)
  noise.render(List.filled_by(16, i => noise.tick(6615 + i * 11_025)), 176_400, rate, edit rng)
}

fn at_its_own_length(recording: Recording, pattern: Pattern) -> List<F32> {
  tempo = F64(60 * pattern.beats * recording.sample_rate) / F64(recording.frames)
  slicer.render(recording, pattern, tempo)
}

test "a loop's own pattern has a note for each slice, and keeps its swing" {
  samples = swung_ticks()
  analysis = slicer.analyze(Recording.new(samples, 1, rate))
  expect (try analysis.suggest_grid()).loop_beats is none

  Pattern { beats, notes } = analysis.pattern(100, beats: 8)
  expect beats == 8 and notes.size == 17
  expect notes.map(note => note.slice) == analysis.slices(100)
  expect notes[0].slice.cut is none and notes[0].time == 0.0
  for i, note in notes[1..] { expect note.time.is_near(0.3 + 0.5 * F64(i), 0.002) }
}

test "at its own tempo, it gives back the recording" {
  samples = swung_ticks()
  recording = Recording.new(samples, 1, rate)
  pattern = slicer.analyze(recording).pattern(each(0, 50, 100), beats: 8)
  expect slicer.render(recording, pattern, 120.0) == samples
}

test "at another tempo, its hits move and keep their sound" {
  samples = swung_ticks()
  recording = Recording.new(samples, 1, rate)
  pattern = slicer.analyze(recording).pattern(100, beats: 8)
  (tempo, frames, fifths) = each((100.0, 211_680, 6), (150.0, 141_120, 4))
  output = slicer.render(recording, pattern, tempo)
  expect output.size == frames
  for attack in pattern.notes.map(note => note.slice.attack()) {
    expect output[(attack * fifths + 2) / 5..][..rate / 20] == samples[attack..][..rate / 20]
  }
}

test "two of its hits can be swapped as the tempo changes" {
  bar = kit.Pattern { tracks: [(:kick, "x.x."), (:snare, ".x.x")], tempo: 120.0, steps_per_beat: 1 }
  samples = bar.play(rate).flat_map(sample => [sample, -sample])
  recording = Recording.new(samples, 2, rate)
  analysis = slicer.analyze(recording)
  var pattern = analysis.pattern(85, beats: 4)
  pattern.notes.edit_two(1, 2, (a, b) => swap(edit a.slice, edit b.slice))
  output = slicer.render(recording, pattern, 100.0)
  expect output.size == samples.size * 6 / 5

  attacks = analysis.cuts(85).map(cut => cut.attack)
  for place, hit in [0, 2, 1, 3] {
    frame = (attacks[place] * 6 + 2) / 5
    expect output[2 * frame..][..20_000] == samples[2 * attacks[hit]..][..20_000]
  }
}

test "its soft hits can be turned up, and the loud ones stay as they were" {
  var rng = random.new(1)
  ticks = List.filled_by(8, i => {
    noise.Burst { ..noise.tick(2205 + i * 11_025), gain: if i % 2 == 0 { 0.5 } else { 0.05 } }
  })

  samples = noise.render(ticks, 88_200, rate, edit rng)
  recording = Recording.new(samples, 1, rate)
  var pattern = slicer.analyze(recording).pattern(100, beats: 4)
  expect pattern.notes.size == 9 and pattern.notes[0].slice.cut is none

  for soft in 2..=8 by 2 { pattern.notes[soft].gain = 4.0 }
  output = slicer.render(recording, pattern, 120.0)
  for i, note in pattern.notes[1..] {
    (attack, gain) = (note.slice.attack(), if i % 2 == 0 { F32(1) } else { F32(4) })
    expect output[attack..][..rate / 20]
      == samples[attack..][..rate / 20].map(sample => sample * gain)
  }
}

test "a pattern with no notes is silent" {
  samples = swung_ticks()
  output = slicer.render(Recording.new(samples, 1, rate), Pattern { beats: 4, notes: [] }, 133.0)
  expect output == List.filled(79_579, F32(0))
}

test "an empty recording's pattern has no notes" {
  recording = Recording.new([], 2, 1000)
  pattern = slicer.analyze(recording).pattern(100, beats: 1)
  expect pattern.notes.is_empty()
  expect slicer.render(recording, pattern, 120.0) == List.filled(1000, F32(0))
}

test "a slice that ends before its attack doesn't spoil the pattern" {
  // A note stops dead, a soft one follows, and a loud hit's cut backs up past that one's.
  var rng = random.new(1)
  samples = List.filled_by(9000, i => {
    hiss = rng.float() * 2.0 - 1.0
    F32(match i {
      0..=4969 => 0.5 * (tau * 55.0 * F64(i) / F64(rate)).sin()
      4970..=5717 => 0.0005 * hiss
      5718..=5981 => 0.05 * (tau * 100.0 * F64(i - 5718) / F64(rate)).sin()
      else => 0.5 * hiss
    })
  })

  recording = Recording.new(samples, 1, rate)
  analysis = slicer.analyze(recording, Options { min_gap: 1ms })
  expect analysis.slices(100).any(slice => slice.attack() >= slice.end)
  expect at_its_own_length(recording, analysis.pattern(100, beats: 1)) == samples
}

test "any piece of a groove comes back, as any number of beats" (
  seed: u32,
  sensitivity: Sensitivity,
) {
  var rng = random.new(seed)
  (channels, sample_rate) = (rng.between(1, 3), rng.between(1000, 8000))
  bar = grooves.all[rng.below(grooves.all.size)].play(sample_rate)
  piece = bar[rng.below(bar.size / 4)..bar.size - rng.below(bar.size / 4)]
  samples = List.filled_by(piece.size * channels, i => piece[i / channels] / F32(1 + i % channels))

  recording = Recording.new(samples, channels, sample_rate)
  pattern = slicer.analyze(recording).pattern(sensitivity, beats: rng.between(1, 11))
  expect at_its_own_length(recording, pattern) == samples
}
