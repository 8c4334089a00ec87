// Loops that start with a rest, as hi-hat and percussion loops often do. Their hits alone can't say
// where the beat is.

import random
import slicer { Analysis, Grid }
import ../sounds/noise { Burst }
import ./helpers { analysis_of }

const rate = 44_100

// Two bars of off-beats at 120 bpm.
const off_beats: List<Size> = List.filled_by(8, i => 11_025 + i * 22_050)

fn analyze_ticks(starts: [Size], frames: Size) -> Analysis {
  var rng = random.new(1)
  samples = noise.render(starts.map(start => noise.tick(start)), frames, rate, edit rng)
  analysis_of(samples, rate)
}

fn beats_and_steps(analysis: Analysis, grid: Grid) -> List<(Int, Int)> {
  analysis.cuts(100).map(cut => grid.position_of(cut.attack)).map(at => (at.beat, at.step))
}

fn expect_two_bars(grid: Grid, tempo: F64) {
  expect grid.tempo.is_near(tempo, 1.0e-9) and grid.loop_beats == 8 and grid.frame_of(0) == 0
}

test "two bars of off-beats are off the beat" {
  analysis = analyze_ticks(off_beats, 176_400)
  grid = try analysis.suggest_grid()
  expect_two_bars(grid, 120.0)
  expect beats_and_steps(analysis, grid) == List.filled_by(8, beat => (beat, 2))
}

test "two bars of off-beats are off the beat when the last rings on over the start" {
  // With the second seed, a low band wavers in the first hit's ring.
  var rng = random.new(each(1, 97))
  hits = off_beats.map(start => Burst { start, gain: 0.3, decay: 180ms, length: 1s })
  var samples = noise.render(hits, 176_400 + rate, rate, edit rng)
  for i, sample in samples.split_off(176_400) { samples[i] += sample }

  analysis = analysis_of(samples, rate)
  grid = try analysis.suggest_grid()
  expect_two_bars(grid, 120.0)
  expect beats_and_steps(analysis, grid) == [(0, 0)] + List.filled_by(8, beat => (beat, 2))
}

test "two bars with no hit on a beat start on one" {
  analysis = analyze_ticks([3, 6, 11, 14, 19, 22, 27, 30].map(step => step * 6615), 211_680)
  grid = try analysis.suggest_grid()
  expect_two_bars(grid, 100.0)
  expect beats_and_steps(analysis, grid)
    == [(0, 3), (1, 2), (2, 3), (3, 2), (4, 3), (5, 2), (6, 3), (7, 2)]
}

test "a loop whose first beat is a rest counts that beat" {
  analysis = analyze_ticks([4, 12, 20, 28].map(step => step * 6615), 211_680)
  grid = try analysis.suggest_grid()
  expect_two_bars(grid, 100.0)
  expect beats_and_steps(analysis, grid) == [(1, 0), (3, 0), (5, 0), (7, 0)]
}

test "off-beats in a take that isn't whole bars are taken for beats" {
  analysis = analyze_ticks(off_beats, 191_835)
  grid = try analysis.suggest_grid()
  expect grid.loop_beats is none
  expect beats_and_steps(analysis, grid) == List.filled_by(8, beat => (beat, 0))
}
