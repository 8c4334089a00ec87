// A trimmed loop has a hit on frame 0, where there's no earlier sound to compare it with.

import math { tau }
import random
import ../demo/kit { Drum, Note }
import ../sounds/blips
import ./helpers { cuts_in }

const rate = 44_100

// It lasts for 200 ms, and is followed by 50 ms of silence.
fn ping(level: F64) -> List<F32> {
  List.filled_by(11_025, i => {
    seconds = F64(i) / F64(rate)
    if i < 8820 {
      F32(level * (tau * 8000.0 * seconds).cos() * (-seconds / 0.015).exp())
    } else {
      0.0
    }
  })
}

fn eight_pings(first_level: F64) -> List<F32> {
  List.filled_by(8, i => if i == 0 { first_level } else { 0.5 }).flat_map(level => ping(level))
}

test "a soft ping on frame 0 is the last to appear on the slider" {
  cuts = cuts_in(eight_pings(0.15), rate)
  expect cuts.size == 8 and 0.45 <= cuts[0].strength <= 0.65
  expect cuts[1..].all(cut => cut.min_sensitivity < cuts[0].min_sensitivity)
}

test "equal pings from frame 0 on are about equally strong" {
  cuts = cuts_in(eight_pings(0.5), rate)
  expect cuts.size == 8 and cuts.all(cut => cut.strength >= 0.88)
}

// Returns 150 ms that begin with a blip or a drum. A drum may still be ringing at the end.
fn any_hit(edit rng: random.Rng) -> List<F32> {
  gain = 0.05 + 0.9 * rng.float()
  drum = Drum.all[rng.below(Drum.all.size)]
  if rng.below(3) == 0 {
    return kit.render([Note { drum, frame: 0, gain }], 6615, rate, rng.below(1000))
  }

  var samples = blips.any_blip(gain, rate, edit rng)
  samples.grow_to(6615, 0.0)
  samples
}

// Each channel has its own volume, and every other one is out of phase.
fn spread(mono: [F32], channels: Int) -> List<F32> {
  List.filled_by(mono.size * channels, i => mono[i / channels] * F32(-0.7).powi(i % channels))
}

fn expect_the_same_strengths_a_frame_later(seed: u32) {
  var rng = random.new(seed)
  channels = rng.between(1, 3)
  mono = any_hit(edit rng) + ping(0.5) + any_hit(edit rng)
  cuts = cuts_in(spread(mono, channels), rate, channels)
  padded = cuts_in(spread([F32(0)] + mono, channels), rate, channels)

  // A hit that gets no cut has no strength.
  for (these, those) in [(cuts, padded), (padded, cuts)] {
    for cut in these {
      twin = those.first_where(other => (other.attack - cut.attack).abs() <= rate / 100)
      expect cut.strength.is_near(twin?.strength else 0.0, 0.1)
    }
  }
}

test "a frame of silence in front changes no strength by over 0.1" (seed: u32) {
  expect_the_same_strengths_a_frame_later(seed)
}

test "nor does it if a short hit then starts on one of a hop's last frames" {
  expect_the_same_strengths_a_frame_later(383_999)
}

// This is the other side of the tests above, since an offset doesn't start at 0 either.
test "an offset isn't a hit, however soon one follows" (seed: u32) {
  var rng = random.new(seed)
  (channels, start) = (rng.between(1, 3), rng.between(rate / 200, rate / 10))
  offset = F32(0.002 * 100.0.pow(rng.float())) * each(F32(1), F32(-1))
  mono = (List.filled(start, F32(0)) + any_hit(edit rng)).map(sample => sample + offset)
  for cut in cuts_in(spread(mono, channels), rate, channels) {
    expect cut.attack >= start - rate / 1000
  }
}
