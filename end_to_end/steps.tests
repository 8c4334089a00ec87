// Recordings whose busiest bars don't have the steps that the rest do.

import slicer { Analysis, Grid, TempoRange }
import ../demo/kit { Pattern }
import ./helpers { analysis_of }

const rate = 44_100

fn attacks_off(analysis: Analysis, grid: Grid) -> List<Size> {
  analysis.cuts(100)
    .map(cut => cut.attack)
    .filter(attack => grid.position_of(attack).offset.abs() > rate / 100)
}

test "a shuffle whose hats enter at bar 5 gets triplets" {
  shuffle = Pattern {
    tracks: [(:hat, ".".repeat(48) + "x.o".repeat(16)), (:kick, "x....."), (:snare, "...x..")],
    tempo: 120.0,
    steps_per_beat: 3,
  }

  analysis = analysis_of(shuffle.play(rate), rate)
  for range in [TempoRange {}, TempoRange { slowest: 120.0, fastest: 120.0 }] {
    grid = try analysis.suggest_grid(range)
    expect grid.tempo == 120.0 and grid.loop_beats == 32 and grid.steps_per_beat == 3
    expect analysis.cuts(100).size == 48 and attacks_off(analysis, grid).is_empty()
  }
}

test "rock with two bars of a triplet fill gets sixteenths" {
  fill = Pattern {
    tracks: [(:snare, "xxx"), (:kick, "x..")],
    tempo: 120.0,
    steps_per_beat: 3,
    repeats: 8,
  }

  parts = [
    Pattern { ..kit.rock(120.0), repeats: 12 },
    fill,
    Pattern { ..kit.rock(120.0), repeats: 2 },
  ]
  analysis = analysis_of(parts.flat_map(pattern => pattern.play(rate)), rate)
  grid = try analysis.suggest_grid()
  expect grid.tempo == 120.0 and grid.loop_beats == 64 and grid.steps_per_beat == 4

  missed = attacks_off(analysis, grid)
  expect missed.size == 16 and missed.all(attack => 24 * rate < attack < 28 * rate)
}
