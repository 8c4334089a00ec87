// A trimmed loop has a hit on frame 0, where there's no earlier sound to compare it with.

import math { tau }
import slicer { Cut, Recording }

const rate = 44_100

fn cuts_in(samples: [F32]) -> List<Cut> {
  slicer.analyze(Recording.new(samples, 1, rate)).cuts(100)
}

// It lasts for 200 ms, and is followed by 50 ms of silence.
fn ping(level: F64) -> List<F32> {
  List.filled_by(11_025, i => {
    seconds = F64(i) / F64(rate)
    if i < 8820 {
      F32(level * (tau * 8000.0 * seconds).cos() * (-seconds / 0.015).exp())
    } else {
      0.0
    }
  })
}

fn eight_pings(first_level: F64) -> List<F32> {
  List.filled_by(8, i => if i == 0 { first_level } else { 0.5 }).flat_map(level => ping(level))
}

test "a soft ping on frame 0 is the last to appear on the slider" {
  cuts = cuts_in(eight_pings(0.15))
  expect cuts.size == 8 and 0.45 <= cuts[0].strength <= 0.65
  expect cuts[1..].all(cut => cut.min_sensitivity < cuts[0].min_sensitivity)
}

test "equal pings from frame 0 on are about equally strong" {
  cuts = cuts_in(eight_pings(0.5))
  expect cuts.size == 8 and cuts.all(cut => cut.strength >= 0.88)
}
