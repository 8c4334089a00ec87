// Loops of 1, 2, 4 or 8 bars whose hits are all on sixteenths. A syncopated one suggests other
// tempos more strongly than its own.

import random
import slicer { Recording, TempoRange }
import ../demo/kit { Drum, Pattern }
import ./helpers { analysis_of }

const rate = 44_100

test "a syncopated bar of kicks gets its own tempo" {
  (track, tempo, frames) = each(
    ("x..x..x...x..x..", 140.0, 75_600),
    ("x..x..x...x..x..", 100.0, 105_840),
    ("x..x..x.x..x..x.", 174.0, 60_828),
  )

  analysis = analysis_of(Pattern { tracks: [(:kick, track)], tempo }.play(rate), rate)
  grid = try analysis.suggest_grid()
  expect analysis.frames == frames
  expect grid.tempo.is_near(tempo, 0.01) and grid.loop_beats == 4 and grid.steps_per_beat == 4

  positions = analysis.cuts(100).map(cut => grid.position_of(cut.attack))
  expect positions.map(at => 4 * at.beat + at.step)
    == List.filled_by(16, step => step).filter(step => track[step] == 'x')
}

// The attacks of a sub and a shaker are found late, most of all under another drum's tail.
test "any bar of sixteenths gets a length, and has every hit on a step" (seed: u32) {
  var rng = random.new(seed)
  kits: List<List<Drum>> = [[:kick], [:kick, :snare, :hat], [:sub, :shaker, :tom]]
  marks = ["x", "x", "o", ".", ".", ".", ".", ".", ".", "."]
  tracks =
    kits[rng.below(3)].map(drum => (drum, List.filled_by(16, _ => marks[rng.below(10)]).join("")))
  pattern = Pattern { tracks, tempo: 70.0 + 110.0 * rng.float() }
  grid = analysis_of(pattern.play(rate), rate).suggest_grid() else return
  expect grid.loop_beats is not none
  for note in pattern.notes(rate) {
    expect grid.position_of(note.frame).offset.abs() <= rate / 100
  }
}

test "an exact loop of two hits gets no grid, but its own pattern still gives it back" {
  samples = Pattern { tracks: [(:kick, "x.......x.......")], tempo: 120.0 }.play(rate)
  analysis = analysis_of(samples, rate)
  expect analysis.frames == 88_200 and analysis.cuts(100).size == 2
  expect analysis.suggest_grid() is none

  pattern = analysis.pattern(100, beats: 4)
  expect slicer.render(Recording.new(samples, 1, rate), pattern, 120.0) == samples
}

test "a swung loop that's exact at a faster tempo gets that one, unless the range is narrower" {
  pattern = Pattern {
    tracks: [(:kick, "x.......x......."), (:snare, "....x.......x..."), (:hat, "x")],
    tempo: 80.0,
    swing: 0.5,
    repeats: 2,
  }

  analysis = analysis_of(pattern.play(rate), rate)
  expect analysis.frames == 264_600 and analysis.cuts(100).size == 32

  doubled = try analysis.suggest_grid()
  expect doubled.tempo == 160.0 and doubled.loop_beats == 16 and doubled.steps_per_beat == 4
  for note in pattern.notes(rate) {
    expect doubled.position_of(note.frame).offset.abs() <= rate / 100
  }

  own = try analysis.suggest_grid(TempoRange { slowest: 70.0, fastest: 100.0 })
  expect own.tempo == 80.0 and own.loop_beats == 8 and own.steps_per_beat == 4
}

test "a loop that's a little short keeps to the range, and so is rendered a little longer" {
  samples = Pattern { ..kit.rock(120.0), repeats: 2 }.play(rate)
  recording = Recording.new(samples[..samples.size - 100], 1, rate)
  analysis = slicer.analyze(recording)
  grid = try analysis.suggest_grid(TempoRange { slowest: 120.0, fastest: 120.0 })
  expect recording.frames == 176_300 and grid.tempo == 120.0 and grid.loop_beats == 8
  expect slicer.render(recording, analysis.pattern(100, beats: 8), 120.0).size == 176_400
}
