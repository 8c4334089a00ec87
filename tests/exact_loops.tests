// Loops of 1, 2, 4 or 8 bars whose hits are all on sixteenths. A syncopated one suggests other
// tempos more strongly than its own.

import slicer { Analysis, Recording }
import ../demo/kit { Pattern }

const rate = 44_100

fn analyze(samples: [F32]) -> Analysis { slicer.analyze(Recording.new(samples, 1, rate)) }

test "a syncopated bar of kicks gets its own tempo" {
  (track, tempo, frames) = each(
    ("x..x..x...x..x..", 140.0, 75_600),
    ("x..x..x...x..x..", 100.0, 105_840),
    ("x..x..x.x..x..x.", 174.0, 60_828),
  )

  analysis = analyze(Pattern { tracks: [(:kick, track)], tempo }.play(rate))
  grid = try analysis.suggest_grid()
  expect analysis.frames == frames
  expect grid.tempo.is_near(tempo, 0.01) and grid.loop_beats == 4 and grid.steps_per_beat == 4

  positions = analysis.cuts(100).map(cut => grid.position_of(cut.attack))
  expect positions.map(at => 4 * at.beat + at.step)
    == List.filled_by(16, step => step).filter(step => track[step] == 'x')
}
