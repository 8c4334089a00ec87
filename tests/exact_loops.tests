// Loops of 1, 2, 4 or 8 bars whose hits are all on sixteenths. A syncopated one suggests other
// tempos more strongly than its own.

import random
import slicer { Analysis, Recording }
import ../demo/kit { Drum, Pattern }

const rate = 44_100

fn analyze(samples: [F32]) -> Analysis { slicer.analyze(Recording.new(samples, 1, rate)) }

test "a syncopated bar of kicks gets its own tempo" {
  (track, tempo, frames) = each(
    ("x..x..x...x..x..", 140.0, 75_600),
    ("x..x..x...x..x..", 100.0, 105_840),
    ("x..x..x.x..x..x.", 174.0, 60_828),
  )

  analysis = analyze(Pattern { tracks: [(:kick, track)], tempo }.play(rate))
  grid = try analysis.suggest_grid()
  expect analysis.frames == frames
  expect grid.tempo.is_near(tempo, 0.01) and grid.loop_beats == 4 and grid.steps_per_beat == 4

  positions = analysis.cuts(100).map(cut => grid.position_of(cut.attack))
  expect positions.map(at => 4 * at.beat + at.step)
    == List.filled_by(16, step => step).filter(step => track[step] == 'x')
}

// The attacks of a sub and a shaker are found late, most of all under another drum's tail.
test "any bar of sixteenths gets a length, and has every hit on a step" (seed: u32) {
  var rng = random.new(seed)
  kits: List<List<Drum>> = [[:kick], [:kick, :snare, :hat], [:sub, :shaker, :tom]]
  marks = ["x", "x", "o", ".", ".", ".", ".", ".", ".", "."]
  tracks =
    kits[rng.below(3)].map(drum => (drum, List.filled_by(16, _ => marks[rng.below(10)]).join("")))
  pattern = Pattern { tracks, tempo: 70.0 + 110.0 * rng.float() }
  grid = analyze(pattern.play(rate)).suggest_grid() else return
  expect grid.loop_beats is not none
  for note in pattern.notes(rate) {
    expect grid.position_of(note.frame).offset.abs() <= rate / 100
  }
}
