// The plain version of stages/onsets, which the tests compare it with. It sees all the hops at
// once.

import math
import ../stages/bands { Bands, band_count }
import ../stages/onsets { Onset }

const smoothing = 4
const lag = 8
const memories: [Int; band_count] = [26, 26, 26, 26, 26, 26, 17, 17]
const margins: Bands = [1.5, 1.45, 1.4, 1.35, 1.3, 1.22, 1.16, 1.12]
const reach = 40
const loudness_share: F32 = 0.015
const foot_share: F32 = 0.08
const attack_length = 24
const max_boost: F32 = 4.0

// Returns the onsets in order. A band is ignored while it's well below the amplitude `silence`.
pub fn find(take rows: List<Bands>, silence: F32) -> List<Onset> {
  to_levels(edit rows)
  curves = measure(rows, (silence / 2.0).sqrt())

  var onsets = List<Onset>()
  for peak in curves.peaks() {
    onset = Onset { hop: curves.foot_of(peak.hop), rise: peak.rise }
    if edit onsets.last() is some(last) and onset.hop - last.hop < attack_length {
      last = merged(last, onset)
    } else {
      onsets.push(onset)
    }
  }

  onsets
}

// Two parts of one hit begin with the first, unless that's too faint to be part of the attack.
fn merged(first: Onset, second: Onset) -> Onset {
  if first.rise < foot_share * second.rise { return second }
  Onset { hop: first.hop, rise: max(first.rise, second.rise) }
}

// Replaces each power with the fourth root of its recent mean. That's close to how loud it sounds,
// and unlike a logarithm it doesn't make a faint tick after silence into the largest rise of all.
fn to_levels(edit rows: [Bands]) {
  // This goes backward, so that it only reads rows that haven't been replaced yet.
  for hop in reverse 0..rows.size {
    var total = [F32(0); band_count]
    for row in rows[max(hop + 1 - smoothing, 0)..hop + 1] {
      for k in 0..band_count { total[k] += row[k] }
    }

    for k in 0..band_count { rows[hop][k] = (total[k] / F32(smoothing)).sqrt().sqrt() }
  }
}

// For each hop, how far its bands have risen in all, the level of the sound that's new in it, and
// what it adds to the thresholds around it.
type Curves { rises: List<F32>, additions: List<F32>, weights: List<F32> }

fn measure(levels: [Bands], silent_level: F32) -> Curves {
  var rises = List.filled(levels.size, F32(0)), weights = List.filled(levels.size, F32(0))
  var additions = List<F32>()
  for hop, level in levels {
    var loudest = [F32(0); band_count]
    for k, memory in memories {
      for row in levels[max(hop - lag - memory, 0)..max(hop - lag, 0)] {
        loudest[k] = if row[k] > loudest[k] { row[k] } else { loudest[k] }
      }
    }

    var rise = [F32(0); band_count], added = [F32(0); band_count]
    for k in 0..band_count {
      above = level[k] - margins[k] * loudest[k]
      rise[k] = if (above > 0.0) & (level[k] > silent_level) { above } else { 0.0 }
      added[k] = max(power_of(level[k]) - power_of(loudest[k]), 0.0).sqrt().sqrt()
    }

    additions.push(total_of(added))
    rises[hop] = total_of(rise)
    weights[hop] = rises[hop] + loudness_share * total_of(level)
  }

  Curves { rises, additions, weights }
}

fn power_of(level: F32) -> F32 { (level * level) * (level * level) }

// Adds in pairs, which is the order that a vector is folded in.
fn total_of(row: Bands) -> F32 {
  ((row[0] + row[4]) + (row[2] + row[6])) + ((row[1] + row[5]) + (row[3] + row[7]))
}

// Returns the strongest point of each run of hops that's above the threshold.
fn Curves.peaks(self) -> List<Onset> {
  var peaks = List<Onset>(), was_above = false
  for hop, rise in @rises {
    // Most hops have no rise at all, and so need no threshold.
    excess = if rise > 0.0 { rise - @threshold(hop) } else { 0.0 }
    if excess > 0.0 {
      point = Onset { hop, rise: @additions[hop].clamp(excess, max_boost * excess) }
      if was_above and edit peaks.last() is some(peak) {
        if point.rise > peak.rise { peak = point }
      } else {
        peaks.push(point)
      }
    }

    was_above = excess > 0.0
  }

  peaks
}

// What's outside the recording counts as silence.
fn Curves.threshold(self, hop: Size) -> F32 {
  window = @weights[max(hop - reach, 0)..min(hop + reach + 1, @weights.size)]
  math.sum(window) / F32(2 * reach + 1)
}

// Walks back from a peak to where its rise began.
fn Curves.foot_of(self, peak: Size) -> Size {
  var foot = peak
  while foot > max(peak - attack_length, 0) and @rises[foot - 1] >= foot_share * @rises[peak] {
    decreases foot

    foot -= 1
  }

  foot
}
