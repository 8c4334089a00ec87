// A drum machine's hand clap is a few quick bursts of noise, of which the last rings on.

import random
import slicer { Cut, Options, Recording }
import ./noise { Burst }

// The gap is too short to hide a second cut.
fn cuts_in(samples: [F32], rate: Int) -> List<Cut> {
  slicer.analyze(Recording.new(samples, 1, rate), Options { min_gap: 1ms }).cuts(100)
}

fn expect_attacks(cuts: [Cut], starts: [Size], rate: Int) {
  expect cuts.size == starts.size
  for i, cut in cuts { expect (cut.attack - starts[i]).abs() <= 2 * rate / 1000 }
}

// Four bursts that are 12 ms apart at 44,100 Hz.
fn wide_clap(start: Size) -> List<Burst> {
  List.filled_by(4, i => {
    (decay, length) = if i < 3 { (3ms, 12ms) } else { (60ms, 464ms) }
    Burst { start: start + i * 529, gain: 0.5, decay, length }
  })
}

test "a clap gets one cut, at its first burst" {
  var rng = random.new(each(0..40))
  samples = noise.render(wide_clap(4410), 26_460, 44_100, edit rng)
  expect_attacks(cuts_in(samples, 44_100), [4410], 44_100)
}
