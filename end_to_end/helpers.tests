// What the tests of the whole package share. The options are the package's defaults unless a test
// gives others, and each test gives its own tolerance.

import random
import slicer { Analysis, Cut, Gap, Options, Recording }

const default_gap = Options {}.min_gap
const rates = [44_100, 48_000, 96_000]

pub fn analysis_of(
  samples: [F32],
  rate: Int,
  channels: Int = 1,
  min_gap: Gap = default_gap,
) -> Analysis {
  slicer.analyze(Recording.new(samples, channels, rate), Options { min_gap })
}

// Returns the cuts at sensitivity 100.
pub fn cuts_in(
  samples: [F32],
  rate: Int,
  channels: Int = 1,
  min_gap: Gap = default_gap,
) -> List<Cut> {
  analysis_of(samples, rate, channels, min_gap).cuts(100)
}

// Whether the cut's attack is within `tolerance` of the frame where a hit starts. An attack is
// usually noticed within the 4 ms over which power is smoothed.
pub fn is_for(cut: Cut, start: Int, rate: Int, tolerance: Duration) -> Bool {
  (cut.attack - start).abs() <= tolerance.micros() * rate / 1_000_000
}

// Expects one cut for each of the starts, in order, and no others.
pub fn expect_attacks(cuts: [Cut], starts: [Int], rate: Int, tolerance: Duration) {
  expect cuts.size == starts.size
  for i, cut in cuts { expect is_for(cut, starts[i], rate, tolerance) }
}

pub fn any_rate(edit rng: random.Rng) -> Int { rates[rng.below(rates.size)] }

// Returns a number of frames that lasts from `shortest` to `longest` milliseconds.
pub fn any_length(edit rng: random.Rng, shortest: Int, longest: Int, rate: Int) -> Int {
  rng.between(shortest * rate / 1000, longest * rate / 1000)
}
