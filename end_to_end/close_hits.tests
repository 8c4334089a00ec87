// The strengths of hits that follow each other within a tenth of a second, as in a drag. The
// detector's windows are about that long, so each hit is measured against the one before.

import random
import ../demo/kit { Drum, Note }
import ./helpers { any_length, any_rate, cuts_in, is_for }

test "of two hits on a drum, one that's four times as loud is the stronger" (seed: u32) {
  var rng = random.new(seed)
  (drum, rate) = (each(Drum.hat, Drum.kick, Drum.snare, Drum.tom), any_rate(edit rng))
  first = any_length(edit rng, 0, 10, rate)
  second = first + any_length(edit rng, 30, 100, rate)
  (loud_at, soft_at) = each((second, first), (first, second))
  loud = Note { drum, frame: loud_at, gain: 0.1 + 0.9 * rng.float() }
  soft = Note { drum, frame: soft_at, gain: loud.gain / (4.0 + 4.0 * rng.float()) }
  samples = kit.render([loud, soft], second + rate / 20, rate, seed)

  // It comes first on the slider, and it's the one that's left if the gap is too long for both.
  for cuts in [
    cuts_in(samples, rate, min_gap: 1ms).filter(cut => cut.min_sensitivity == 1),
    cuts_in(samples, rate, min_gap: 200ms),
  ] {
    expect cuts.size == 1 and is_for(cuts[0], loud.frame, rate, tolerance: 4ms)
  }
}

// This is the other side of the test above. However loud noise is, its wavering adds very little.
test "the cuts in steady noise stay in the top third of the slider" (seed: u32) {
  var rng = random.new(seed)
  rate = 44_100
  var samples = kit.render([Note { drum: :snare, frame: 0, gain: 0.5 }], 2 * rate, rate, seed)
  for edit sample in samples { sample += F32(0.02 * (rng.float() * 2.0 - 1.0)) }
  expect cuts_in(samples, rate)[1..].all(cut => cut.min_sensitivity > 67)
}
