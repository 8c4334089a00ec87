// The plain version of stages/rises, stages/onsets and stages/repeats, which the tests compare them
// with. It sees all the hops at once.

import math
import ../stages/bands { Bands, band_count }
import ../stages/onsets { Onset }
import ./plain_rings

const smoothing = 4
const lag = 8
const memories: [Int; band_count] = [26, 26, 26, 26, 26, 26, 17, 17]
const margins: Bands = [1.5, 1.45, 1.4, 1.35, 1.3, 1.22, 1.16, 1.12]
const reach = 40
const loudness_share: F32 = 0.015
const foot_share: F32 = 0.08
const attack_length = 24
const max_boost: F32 = 4.0

// Returns the onsets in order. A band is ignored while it's well below the amplitude `silence`.
pub fn find(take rows: List<Bands>, silence: F32) -> List<Onset> {
  to_levels(edit rows)
  silent_level = (silence / 2.0).sqrt()
  curves = measure(rows, silent_level)

  var onsets = List<Onset>()
  for onset in curves.runs(silent_level) {
    if edit onsets.last() is some(last) and onset.hop - last.hop < attack_length {
      last = merged(last, onset)
    } else {
      onsets.push(onset)
    }
  }

  onsets
}

// Two parts of one hit begin with the first, unless that's too faint to be part of the attack.
fn merged(first: Onset, second: Onset) -> Onset {
  if first.strength < foot_share * second.strength { return second }
  Onset { hop: first.hop, strength: max(first.strength, second.strength) }
}

// Replaces each power with the fourth root of its recent mean. That's close to how loud it sounds,
// and unlike a logarithm it doesn't make a faint tick after silence into the largest rise of all.
fn to_levels(edit rows: [Bands]) {
  // This goes backward, so that it only reads rows that haven't been replaced yet.
  for hop in reverse 0..rows.size {
    var total = [F32(0); band_count]
    for row in rows[max(hop + 1 - smoothing, 0)..hop + 1] {
      for k in 0..band_count { total[k] += row[k] }
    }

    for k in 0..band_count { rows[hop][k] = (total[k] / F32(smoothing)).sqrt().sqrt() }
  }
}

// For each hop, how far its bands have risen in all, the level of the sound that's new in it,
// what it adds to the thresholds around it, its treble's level, and its rise if the treble had the
// longest memory too.
type Curves {
  rises: List<F32>,
  additions: List<F32>,
  weights: List<F32>,
  trebles: List<F32>,
  long_rises: List<F32>,
}

fn measure(levels: [Bands], silent_level: F32) -> Curves {
  var rises = List.filled(levels.size, F32(0)), weights = List.filled(levels.size, F32(0))
  var additions = List<F32>(), long_rises = List<F32>()
  for hop, level in levels {
    var loudest = [F32(0); band_count]
    for k, memory in memories {
      for row in levels[max(hop - lag - memory, 0)..max(hop - lag, 0)] {
        loudest[k] = if row[k] > loudest[k] { row[k] } else { loudest[k] }
      }
    }

    var rise = [F32(0); band_count], added = [F32(0); band_count]
    for k in 0..band_count {
      above = level[k] - margins[k] * loudest[k]
      rise[k] = if (above > 0.0) & (level[k] > silent_level) { above } else { 0.0 }
      added[k] = max(power_of(level[k]) - power_of(loudest[k]), 0.0).sqrt().sqrt()
    }

    var long_rise = copy rise
    for row in levels[max(hop - lag - memories[0], 0)..max(hop - lag, 0)] {
      for k in 0..band_count {
        long_rise[k] = (level[k] - margins[k] * row[k]).clamp(0.0, long_rise[k])
      }
    }

    long_rises.push(total_of(long_rise))
    additions.push(total_of(added))
    rises[hop] = total_of(rise)
    weights[hop] = rises[hop] + loudness_share * total_of(level)
  }

  Curves {
    rises,
    additions,
    weights,
    trebles: levels.map(level => level[6] + level[7]),
    long_rises,
  }
}

fn power_of(level: F32) -> F32 { (level * level) * (level * level) }

// Adds in pairs, which is the order that a vector is folded in.
fn total_of(row: Bands) -> F32 {
  ((row[0] + row[4]) + (row[2] + row[6])) + ((row[1] + row[5]) + (row[3] + row[7]))
}

// Returns each lift of a ring, and the start of the strongest point of each run of hops that's
// above the threshold.
fn Curves.runs(self, silent_level: F32) -> List<Onset> {
  var peaks = List<Onset>(), was_above = false
  for hop, rise in @rises {
    lift = plain_rings.lift(@trebles, @long_rises, hop, silent_level)
    if lift > 0.0 {
      peaks.push(Onset { hop, strength: lift })
      was_above = false
      continue
    }

    // Most hops have no rise at all, and so need no threshold.
    excess = if rise > 0.0 { rise - @threshold(hop) } else { 0.0 }
    is_above = excess > 0.0 and not @is_cycle(hop) and not @is_wavering(hop, excess)
    if is_above {
      point = Onset {
        hop: @start_of(hop),
        strength: @additions[hop].clamp(excess, max_boost * excess),
      }

      if was_above and edit peaks.last() is some(peak) {
        if point.strength > peak.strength { peak = point }
      } else {
        peaks.push(point)
      }
    }

    was_above = is_above
  }

  peaks
}

// What's outside the recording counts as silence.
fn Curves.threshold(self, hop: Size) -> F32 {
  window = @weights[max(hop - reach, 0)..min(hop + reach + 1, @weights.size)]
  math.sum(window) / F32(2 * reach + 1)
}

// Walks back from a peak to where its rise began.
fn Curves.foot_of(self, peak: Size) -> Size {
  var foot = peak
  while foot > max(peak - attack_length, 0) and @rises[foot - 1] >= foot_share * @rises[peak] {
    decreases foot

    foot -= 1
  }

  foot
}

// A rise is a note's cycle if it's in a buzz, and is slight or only there because the treble
// forgets.
fn Curves.is_cycle(self, hop: Size) -> Bool {
  is_slight = @rises[hop] <= @trebles[hop] / 16.0
  if is_slight and not @bursts(hop - 31, hop - lag, @trebles[hop] / 1.25).is_empty() { return true }

  @long_rises[hop] <= @threshold(hop) and (@comes_again(@foot_of(hop)) or @came_before(hop))
}

// The burst at `foot` dies away, and another follows within a cycle at 30 Hz.
fn Curves.comes_again(self, foot: Size) -> Bool {
  top = @loudest(foot - lag, foot + lag)
  start = @bursts(foot - lag, foot, top / 1.4).first() else foot
  dies_away = top > 2.0 * @loudest(start + 15, start + 22)
  dies_away and not @bursts(start + 22, start + 35, top / 1.4).is_empty()
}

// A forgotten burst began within a cycle before this one, and wasn't the click of a stop.
fn Curves.came_before(self, hop: Size) -> Bool {
  floor = @trebles[hop] / 1.25
  own = @bursts(hop - lag, hop + 1, floor).first() else return false
  @quietest(hop - 68, hop - 34) <= 3.0 * @quietest(hop - 34, hop)
    and @bursts(own - 31, hop - 25, floor)
      .any(burst => @treble(burst) >= 1.1 * @loudest(hop - 25, hop - lag))
}

// A faint rise while the treble fades is only the ring of a noise.
fn Curves.is_wavering(self, hop: Size, excess: F32) -> Bool {
  treble = @trebles[hop]
  is_faint = excess < treble / 8.0 and @additions[hop] < 1.5 * treble
  is_faint and treble < @loudest(hop - 25, hop - lag)
}

// A sound starts at the foot of its rise, unless that's a burst of a clap or a buzzy note.
fn Curves.start_of(self, peak: Size) -> Size {
  foot = @foot_of(peak)
  floor = @trebles[peak] / 1.9
  bursts = @bursts(foot - 56, foot, floor)
  ends = hops(foot - 56, foot)
    .filter(hop => @treble(hop) >= floor and @treble(hop) > 1.25 * @treble(hop + 4))
  var earliest = foot
  for hop in reverse (bursts + ends).sorted() {
    if earliest - hop <= 14 { earliest = hop }
  }

  first = bursts.first_where(hop => hop >= earliest) else foot
  level = @loudest(first, first + 4)
  is_clap = foot - first >= 18
    and 1.15 * @loudest(first - 22, first - 4) < level <= 1.4 * @loudest(foot - 18, foot - 4)
    and @bursts(first - 31, first - 4, level / 1.25).is_empty()
  if is_clap { return first }
  if not @comes_again(foot) and not @came_before(foot) { return foot }

  near = hops(if @comes_again(foot) { max(foot - 36, 0) } else { foot }, peak + 1)
  near.first_where(hop => @long_rises[hop] >= foot_share * @rises[peak]) else foot
}

// Returns the hops from `start` up to `end` where the treble has jumped to `floor` or above.
fn Curves.bursts(self, start: Int, end: Int, floor: F32) -> List<Int> {
  hops(start, end).filter(hop => {
    @treble(hop) >= floor
      and hops(hop - 4, hop).any(before => @treble(hop) > 1.25 * @treble(before))
  })
}

fn Curves.loudest(self, start: Int, end: Int) -> F32 {
  hops(start, end).map(hop => @treble(hop)).max() else 0.0
}

fn Curves.quietest(self, start: Int, end: Int) -> F32 {
  hops(start, end).map(hop => @weights.get(hop) else 0.0).min() else 0.0
}

fn Curves.treble(self, hop: Int) -> F32 { @trebles.get(hop) else 0.0 }

fn hops(start: Int, end: Int) -> List<Int> { List.filled_by(end - start, i => start + i) }
