// The plain version of stages/rings, which the tests compare it with.

// Returns the strength of a hit that lifts the last one's ring at `hop`, or 0 if there's none.
pub fn lift(trebles: [F32], long_rises: [F32], hop: Size, silent_level: F32) -> F32 {
  if hop < 36 or hop + 36 > trebles.size { return 0.0 }

  (before, after) = (level_from(trebles, hop - 12), level_from(trebles, hop))
  is_possible = after > 1.06 * before
    and after > 2.0 * silent_level
    and long_rises[hop - 8..hop + 12].all(rise => rise <= 0.4 * after)
    and List
      .filled_by(25, i => hop - 12 + i)
      .all(near => level_from(trebles, near) - level_from(trebles, near - 12) <= after - before)
  if not is_possible { return 0.0 }

  var excess: F32 = 0.0
  (edge, roll) = (fit(trebles, hop, 3), fit(trebles, hop, 9))
  if roll.is_noisy
      and roll.error < 0.17
      and roll.fade > 0.6 * roll.step
      and edge.step > 0.45 * roll.step {
    excess = max(excess, roll.step - max(5.0 * roll.error, 0.6))
  }

  if 92 <= hop <= trebles.size - 92 {
    cymbal = fit(trebles, hop, 23)
    if cymbal.is_noisy and cymbal.error < 0.03 and roll.step > 0.45 * cymbal.step {
      excess = max(excess, cymbal.step - (0.104 + 7.0 * max(cymbal.error - 0.025, 0.0)))
    }
  }

  min(4.0 * excess * after, after - before)
}

// The mean level of the 12 hops from `start` on. Each level covers the 4 hops that end with its
// own.
fn level_from(trebles: [F32], start: Int) -> F32 {
  (trebles[start + 3] + trebles[start + 7] + trebles[start + 11]) * (1.0 / 3.0)
}

data Line { step: F32, error: F32, fade: F32, is_noisy: Bool }

// Fits parallel lines to the logarithms of `span` levels on each side of `hop`.
fn fit(trebles: [F32], hop: Size, span: Size) -> Line {
  n = F32(span)
  blocks = List.filled_by(span, block => block)
  sides =
    [hop - 4 * span, hop].map(start => blocks.map(block => trebles[start + 4 * block + 3].ln()))
  means = sides.map(logs => logs.sum() / n)
  moments = [0, 1].map(side => blocks.sum(block => (sides[side][block] - means[side]) * F32(block)))
  spread = blocks.sum(block => (F32(block) - (n - 1.0) / 2.0).powi(2))
  slope = moments.sum() / (2.0 * spread)
  strays = [0, 1].flat_map(side => {
    blocks.map(block => sides[side][block] - means[side] - slope * (F32(block) - (n - 1.0) / 2.0))
  })

  squares = strays.sum(stray => stray * stray)
  changes = List.filled_by(strays.size - 1, i => strays[i + 1] - strays[i])
  Line {
    step: means[1] - means[0] - slope * n,
    error: (8.0 * squares / (2.0 * n - 3.0) / n).sqrt(),
    fade: -max(moments[0], moments[1]) / spread * n,
    is_noisy: changes.sum(change => change * change) > squares,
  }
}
