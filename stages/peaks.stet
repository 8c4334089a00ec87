// The peak of some samples, which is the loudest one's magnitude, and two ways to find it.

import ./floats { larger }

// This is 180 dB over full scale. A much larger sample would overflow when its energy is added up.
const max_magnitude: F32 = 1.0e9

// No sample is NaN, or beyond a billion times full scale.
pub spec fn are_in_range(samples: [F32]) -> Bool {
  every sample in samples { -1.0e9 <= sample <= 1.0e9 }
}

// No sample is louder than `peak`, and one is that loud unless it's 0.
pub spec fn is_peak(samples: [F32], peak: F32) -> Bool {
  0.0 <= peak <= 1.0e9
    and (every sample in samples { sample.abs() <= peak })
    and is_magnitude_in(samples, peak)
}

spec fn is_magnitude_in(samples: [F32], level: F32) -> Bool {
  identical(level, F32(0)) or any sample in samples { identical(sample.abs(), level) }
}

// This suits a few samples that have been checked.
pub simd fn peak_of(samples: [F32]) -> F32 {
  proved require are_in_range(samples)

  claim is_peak(samples, result)

  if samples.size < 8 {
    var most: F32 = 0.0
    for sample in samples { most = larger(sample.abs(), most) }
    return most
  }

  // The last eight come first, and may overlap the vectors before them.
  var eights = [F32(0); 8], fours = [F32(0); 4]
  for k in 0..8 { eights[k] = larger(samples[samples.size - 8 + k].abs(), 0.0) }
  for at in 0..samples.size - 8 by 8 {
    invariant every k in 0..8 { is_magnitude_in(samples, eights[k]) }
    invariant every i in 0..samples.size {
      if i < at or i >= samples.size - 8 {
        any k in 0..8 { samples[i].abs() <= eights[k] }
      }
    }

    for k in 0..8 { eights[k] = larger(samples[at + k].abs(), eights[k]) }
  }

  for k in 0..4 { fours[k] = larger(eights[k], eights[k + 4]) }
  larger(larger(fours[0], fours[2]), larger(fours[1], fours[3]))
}

// A core reads faster from several places at once, and when it asks ahead.
const streams = 4
const lanes = 16
const prefetch_distance = 256

// This suits many samples that haven't been checked. It returns infinity if any is bad.
pub simd fn peak_or_infinity(samples: [F32]) -> F32 {
  spec are_good = are_in_range(samples)

  claim if are_good { is_peak(samples, result) } else { result == F32.infinity() }

  length = samples.size / (streams * lanes) * lanes
  var peaks = [F32(0); lanes]
  for offset in 0..length by lanes {
    for stream in 0..streams {
      invariant every k in 0..lanes {
        peaks[k] >= 0.0 and (not are_good or is_magnitude_in(samples, peaks[k]))
      }

      invariant every s in 0..streams {
        is_covered(samples, s * length, offset + if s < stream { lanes } else { 0 }, peaks)
      }

      at = stream * length + offset
      samples.prefetch(at + prefetch_distance)
      for k in 0..lanes { peaks[k] = louder(samples[at + k], peaks[k]) }
    }
  }

  var peak: F32 = 0.0
  for k in 0..lanes { peak = louder(peaks[k], peak) }
  prove every k in 0..lanes { peaks[k] <= peak }
  for at in streams * length..samples.size {
    invariant peak >= 0.0 and (not are_good or is_magnitude_in(samples, peak))

    peak = louder(samples[at], peak)
  }

  peak
}

// None of `count` samples from `start` on is louder than all of the peaks.
spec fn is_covered(samples: [F32], start: Int, count: Int, peaks: [F32; lanes]) -> Bool {
  every i in 0..samples.size {
    if start <= i < start + count {
      any k in 0..lanes { magnitude_or_infinity(samples[i]) <= peaks[k] }
    }
  }
}

fn louder(sample: F32, peak: F32) -> F32 {
  if magnitude_or_infinity(sample) > peak { magnitude_or_infinity(sample) } else { peak }
}

// A bad sample counts as infinitely loud, so that a comparison can't lose a NaN.
fn magnitude_or_infinity(sample: F32) -> F32 {
  if is_good(sample) { sample.abs() } else { F32.infinity() }
}

// A NaN fails every comparison, so it isn't good.
pub fn is_good(sample: F32) -> Bool {
  claim result == (-1.0e9 <= sample <= 1.0e9)

  sample.abs() <= max_magnitude
}
