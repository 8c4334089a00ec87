// How strong a hit is. Only the ratios matter, so ranking gives a cut its share of the strongest.

import ./floats { larger }

// It's a sum of the bands' levels.
pub type Strength = F32 where it > 0.0

// A hit is as strong as the sound that it adds, up to this many times its excess over the
// threshold. The excess alone would rank an accent below the ghost note that it's measured against,
// and the added sound alone would make much of noise that barely gets over.
pub const max_boost: F32 = 4.0

pub fn boosted(excess: Strength, addition: F32) -> Strength {
  larger(if addition < max_boost * excess { addition } else { max_boost * excess }, excess)
}
