// Finds the hops where the sound rises suddenly. All times here are in hops, of about a
// millisecond, and each step of a window works on all the bands at once.

part proofs/onsets

import masks
import math
import ../plain/onset_model { Powers, but_last, joined }
import ./bands { Bands, band_count }
import ./curves { Curves, Reading }
import ./floats { larger }
import ./repeats { Stretch }
import ./rings { look_ahead }
import ./strengths { Strength, boosted }

// Power is averaged over this long, which steadies noise without blurring an attack.
pub const smoothing = 4

// A band is compared with its loudest level over `memory` hops, which end `lag` hops ago. The lag
// gives an attack time to build. The memory outlasts a cycle of a 40 Hz tone, so that the cycles of
// a bass note don't look like hits.
pub const lag = 8
const memory = 26

// The bands from `first_treble` up forget sooner, or each hit of a roll would hide the next. So a
// buzz below 40 Hz rises in each cycle. A hop's long rise is what's left of its rise if every band
// has the full memory, and those cycles have none.
pub const treble_memory = 17
const first_treble = 6

// A band only rises when it's this many times its remembered level. Noise wavers more in a narrow
// band, so the low ones need more. A factor of 1.19 is 3 dB.
const margins: Bands = [1.5, 1.45, 1.4, 1.35, 1.3, 1.22, 1.16, 1.12]

// The moving threshold is the mean rise plus a share of the mean loudness, over `reach` hops on
// each side.
const reach = 40
const loudness_share: F32 = 0.015

// An attack begins where its rise gets to this share of its peak.
const foot_share: F32 = 0.08

// A drum's click and its body can rise this far apart, and still sound like one hit.
pub const attack_length = 24

// How far before a hop the detector looks as it judges it.
const history = attack_length + repeats.look_back

pub data Onset { hop: Size, strength: Strength }

// Takes a recording's powers a piece at a time, and keeps only as much of the past as it needs.
pub type Detector {
  silent_level: F32,
  // The latest powers and levels, oldest first. What's before the recording counts as silence.
  powers: [Bands; smoothing - 1] = [[0; band_count]; smoothing - 1],
  levels: List<Bands> = List.filled(lag + memory, [F32(0); band_count]),
  // The hops from `first_hop` on. The first `judged` have been compared with their thresholds.
  curves: Curves = Curves.new(),
  first_hop: Size = 0,
  judged: Size = 0,
  // The onset of the latest run of hops that's above the threshold, and the hop after that run.
  run: Onset? = none,
  run_end: Size = 0,
  // The onset before that, which the run may still become a part of.
  last: Onset? = none,
  // All of the powers that it's going to get, which the claims describe its answers by.
  pub readonly whole: ProofOnly<Powers> = proof_only(Powers { rows: [], silence: 0.0 }),
}
  claim @judged <= @curves.size() and @hops() <= max_hops
  claim (@run?.hop else -1) < @hops() and (@last?.hop else -1) < @hops()

// No list is longer than this, so no recording has more hops.
const max_hops = 1 << 48

// How many hops it has been given.
pub spec fn Detector.hops(self) -> Int { @first_hop + @curves.size() }

pub spec fn are_before(onsets: [Onset], end: Int) -> Bool {
  every onset in onsets { onset.hop < end }
}

// A band is ignored while it's well below the amplitude `silence`.
pub fn Detector.new(silence: F32, whole: ProofOnly<Powers>) -> Detector {
  claim identical(result.whole, whole)
  claim if whole.are_numbers() and identical(silence, whole.silence) {
    result.is_on_track() and result.given().is_empty()
  }

  Detector { silent_level: (silence / 2.0).sqrt(), whole }
}

// Takes the next hops' powers, and returns in order the onsets that nothing later can change.
pub fn Detector.add(edit self, powers: [Bands]) -> List<Onset> {
  proved require @hops() + powers.size <= max_hops

  claim @hops() == (old self).hops() + powers.size and are_before(result, @hops())
  claim if (old self).is_on_track() and is_piece(@whole, (old self).hops(), powers) {
    @is_on_track() and identical((old self).given() + result, @given())
  }

  forgotten = max(@judged - history, 0)
  @curves.slide(forgotten, powers.size)
  (@first_hop, @judged) = (@first_hop + forgotten, @judged - forgotten)

  @levels.grow_to(lag + memory + powers.size, [0; band_count])
  edit levels = @levels[..lag + memory + powers.size]
  measure(
    powers,
    @silent_level,
    edit @powers,
    edit levels,
    edit @curves,
    @whole,
    proof_only(@hops() - powers.size),
  )
  levels.copy_items(powers.size, 0, lag + memory)

  @judge_until(max(@curves.size() - look_ahead, 0))
}

// Returns the rest of the onsets, once the recording has ended.
pub fn Detector.finish(take self) -> List<Onset> {
  claim are_before(result, (old self).hops())
  claim if (old self).is_on_track() and (old self).hops() == (old @whole).rows.size {
    identical((old self).given() + result, (old @whole).onsets())
  }

  var onsets = @judge_until(@curves.size())
  @end_run(edit onsets)
  if @last is some(last) { onsets.push(last) }
  onsets
}

// Works out the levels and the reading of each of `powers`. `levels` and `curves` begin with
// earlier ones.
//
// A level is the fourth root of the recent mean power. That's close to how loud it sounds, and
// unlike a logarithm it doesn't make a faint tick after silence into the largest rise of all.
simd fn measure(
  powers: [Bands],
  silent_level: F32,
  edit recent: [Bands; smoothing - 1],
  edit levels: [Bands],
  edit curves: Curves,
  whole: ProofOnly<Powers>,
  start: ProofOnly<Size>,
) {
  require levels.size == lag + memory + powers.size
  require powers.size <= curves.size()

  spec first_hop = start + powers.size - (old curves).size()
  spec applies = is_piece(whole, start, powers)
    and is_ready(whole, start, silent_level, old recent, old levels)
    and has_curves(whole, first_hop, start - first_hop, old curves)

  claim curves.size() == (old curves).size()
  claim if applies {
    has_curves(whole, first_hop, curves.size(), curves)
      and has_levels(whole, start, powers.size, levels)
      and has_powers(whole, start + powers.size - recent.size, recent)
  }

  var oldest = copy recent[0], older = copy recent[1], newer = copy recent[2]
  for hop, power in powers {
    invariant if applies {
      has_levels(whole, start, hop, levels)
        and has_powers(whole, start + hop - 3, [oldest, older, newer])
    }

    for k in 0..band_count {
      mean = (oldest[k] + older[k] + newer[k] + power[k]) / F32(smoothing)
      levels[lag + memory + hop][k] = mean.sqrt().sqrt()
      (oldest[k], older[k], newer[k]) = (older[k], newer[k], power[k])
    }
  }

  recent = [oldest, older, newer]

  // The hops go in groups of `treble_memory`. What each remembers of the treble is then the end of
  // one group of levels and the start of the next, so its loudest level takes three comparisons.
  kept = curves.size() - powers.size
  extra = memory - treble_memory
  var loudest_from = [[F32(0); band_count]; treble_memory]
  for group in 0..powers.size by treble_memory {
    invariant if applies {
      has_curves(whole, first_hop, min(kept + group, curves.size()), curves)
    }

    spec split = start + group - lag
    var running = [F32(0); band_count]
    for i in reverse 0..treble_memory {
      invariant if applies {
        is_loudest(whole, split - treble_memory + i, split, running)
          and every j in i..treble_memory {
            is_loudest(whole, split - treble_memory + j, split, loudest_from[j])
          }
      }

      proof split_window(whole, split - treble_memory + i, split - treble_memory + i + 1, split)
      for k in 0..band_count {
        running[k] = larger(running[k], levels[group + extra + i][k])
      }

      loudest_from[i] = running
    }

    running = [0; band_count]
    for hop in group..min(group + treble_memory, powers.size) {
      invariant if applies {
        is_loudest(whole, split, start + hop - lag, running)
          and has_curves(whole, first_hop, kept + hop, curves)
      }

      spec end = start + hop - lag
      proof split_window(whole, end - treble_memory, split, end)
      proof split_window(whole, end - memory, end - treble_memory, end)
      proof grow_window(whole, split, end)
      prove if applies {
        every k in 0..band_count { identical(levels[memory + hop][k], whole.level(end, k)) }
      }

      // The other bands remember these levels too.
      var earlier = [F32(0); band_count]
      for i in 0..extra {
        invariant if applies { is_loudest(whole, end - memory, end - memory + i, earlier) }

        for k in 0..band_count { earlier[k] = larger(earlier[k], levels[hop + i][k]) }
      }

      var level = [F32(0); band_count], rise = [F32(0); band_count], before = [F32(0); band_count]
      for k in 0..band_count {
        level[k] = levels[lag + memory + hop][k]
        lately = larger(running[k], loudest_from[hop - group][k])
        before[k] = if k < first_treble { larger(lately, earlier[k]) } else { lately }
        above = level[k] - margins[k] * before[k]
        rise[k] = if level[k] > silent_level { larger(above, 0.0) } else { 0.0 }
        running[k] = larger(running[k], levels[memory + hop][k])
      }

      prove every k in 0..band_count {
        if applies {
          identical(level[k], whole.level(start + hop, k))
            and identical(before[k], whole.remembered(start + hop, k))
            and identical(rise[k], whole.band_rise(start + hop, k))
        }
      }

      (total_rise, loudness) = totals_of(rise, level)
      var reading = Reading {
        rise: total_rise,
        long_rise: 0.0,
        addition: 0.0,
        weight: total_rise + loudness_share * loudness,
        treble: level[first_treble] + level[first_treble + 1],
      }

      if total_rise > 0.0 {
        var added = [F32(0); band_count], long_rise = [F32(0); band_count]
        for k in 0..band_count {
          added[k] = added_level(before[k], level[k])
          above = level[k] - margins[k] * larger(before[k], earlier[k])
          long_rise[k] = if level[k] > silent_level { larger(above, 0.0) } else { 0.0 }
        }

        prove every k in 0..band_count {
          if applies {
            identical(added[k], whole.added(start + hop, k))
              and identical(long_rise[k], whole.long_band_rise(start + hop, k))
          }
        }

        (reading.addition, reading.long_rise) = totals_of(added, long_rise)
      }

      curves.set(kept + hop, reading)
    }
  }
}

// Returns the level of a sound that would bring a band from `before` up to `after`. It's their
// powers that add, and not their levels.
inline fn added_level(before: F32, after: F32) -> F32 {
  (low, high) = (before * before, after * after)
  larger(high * high - low * low, 0.0).sqrt().sqrt()
}

// Folds two rows in half three times, in the two halves of one vector.
inline fn totals_of(a: Bands, b: Bands) -> (F32, F32) {
  claim identical(result.0, ((a[0] + a[4]) + (a[2] + a[6])) + ((a[1] + a[5]) + (a[3] + a[7])))
  claim identical(result.1, ((b[0] + b[4]) + (b[2] + b[6])) + ((b[1] + b[5]) + (b[3] + b[7])))

  var low = [F32(0); 8]
  var high = [F32(0); 8]
  var fours = [F32(0); 8]
  var twos = [F32(0); 8]
  var ones = [F32(0); 8]
  for k in 0..8 {
    low[k] = if k < 4 { a[k % 4] } else { b[k % 4] }
  }

  for k in 0..8 {
    high[k] = if k < 4 { a[k % 4 + 4] } else { b[k % 4 + 4] }
  }

  for k in 0..8 { fours[k] = low[k] + high[k] }
  for k in 0..8 { twos[k] = fours[k] + fours[k ^ 2] }
  for k in 0..8 { ones[k] = twos[k] + twos[k ^ 1] }
  (ones[0], ones[4])
}

// Most hops have no rise and no jump, and so need no threshold. They're passed over 32 at a time.
simd fn Detector.judge_until(edit self, end: Size) -> List<Onset> {
  proved require end <= @curves.size()

  spec given = (old self).given()
  spec applies = old @judged <= end
    and (old self).can_judge(old @judged, end)
    and (old self).has_judged(old @judged, given)

  claim are_before(result, @hops())
  claim @judged == end
  claim if applies { @has_judged(end, given + result) }

  var onsets = List<Onset>()
  for start in @judged..end by 32 {
    invariant if applies { @has_judged(start, given + onsets) }

    stop = min(start + 32, end)
    jumping = rings.jump_bits(@curves.trebles, start, stop, @silent_level)
    var rising = positive_bits(@curves.rises[start..stop]) | jumping
    spec var done = start
    while rising != 0 {
      invariant start <= done <= stop
      invariant every k in 0..64 {
        has_bit(rising, k) == (done <= start + k < stop and @may_be_hit(start + k))
      }

      invariant if applies { @has_judged(done, given + onsets) }
      decreases rising

      index = start + masks.first_set_bit(rising)
      proof pass_over(self, done, index, given + onsets)
      @judge(index, edit onsets, proof_only(given))
      rising = masks.clear_first_set_bit(rising)
      spec done = index + 1
    }

    proof pass_over(self, done, stop, given + onsets)
  }

  @judged = end
  onsets
}

inline fn Detector.judge(
  edit self,
  index: Size,
  edit onsets: List<Onset>,
  given: ProofOnly<List<Onset>>,
) {
  proved require index < @curves.size()

  claim if are_before(old onsets, @hops()) { are_before(onsets, @hops()) }
  claim if (old self).can_judge(index, index + 1)
      and (old self).has_judged(index, given + old onsets) {
    @has_judged(index + 1, given + onsets)
  }

  lift = @lift(index)
  if lift > 0.0 {
    @add_run(index, lift, edit onsets, given)
  } else if @curves.rises[index] > 0.0 {
    excess = @excess(index)
    if excess > 0.0 {
      @extend_run(index, boosted(excess, @curves.additions[index]), edit onsets, given)
    }
  }
}

// Returns the strength of a hit that lifts a ring at this hop, or 0 if there's none.
inline fn Detector.lift(self, index: Size) -> F32 {
  proved require index < @curves.size()

  claim if @can_judge(index, index + 1) { identical(result, @whole.lift(@first_hop + index)) }

  if not rings.jumps(@curves.trebles, index, @silent_level) { return 0.0 }
  rings.lift(@stretch_around(index), min(index, history))
}

// Returns how far a hop's rise is above its threshold, or 0 if it's no new sound.
inline fn Detector.excess(self, index: Size) -> F32 {
  proved require index < @curves.size()

  claim if @can_judge(index, index + 1)
      and @curves.rises[index] > 0.0
      and not (@whole.lift(@first_hop + index) > 0.0) {
    identical(result, @whole.excess(@first_hop + index))
  }

  threshold = @threshold(index)
  excess = @curves.rises[index] - threshold
  if not (excess > 0.0) { return 0.0 }

  (stretch, from) = (@stretch_around(index), max(index - history, 0))
  (foot, peak) = (@foot_of(index) - from, index - from)
  if stretch.is_cycle(foot, peak, @curves.rises[index], threshold) { return 0.0 }
  if stretch.is_wavering(peak, excess, @curves.additions[index]) { 0.0 } else { excess }
}

inline fn positive_bits(numbers: [F32]) -> u64 {
  require numbers.size <= 32

  claim every k in 0..64 {
    has_bit(result, k) == (k < numbers.size and numbers[k] > 0.0)
  }

  if numbers.size == 32 { return masks.bitmask_x32(k => numbers[k] > 0.0) }

  var bits: u64 = 0
  for k, number in numbers { bits |= u64(number > 0.0) << k }
  bits
}

// What's outside the recording counts as silence.
inline fn Detector.threshold(self, index: Size) -> F32 {
  proved require index < @curves.size()

  claim if @can_judge(index, index + 1) { identical(result, @whole.threshold(@first_hop + index)) }

  window = @curves.weights[max(index - reach, 0)..min(index + reach + 1, @curves.size())]

  sum(window) / F32(2 * reach + 1)
}

// The claims let a proof call this.
pub simd fn sum(weights: [F32]) -> F32 {
  claim never panics
  claim terminates

  math.sum(weights)
}

// Notes a hop that's above its threshold. A run's onset is the start of its strongest point.
fn Detector.extend_run(
  edit self,
  index: Size,
  strength: Strength,
  edit onsets: List<Onset>,
  given: ProofOnly<List<Onset>>,
) {
  proved require index < @curves.size()

  claim if are_before(old onsets, @hops()) { are_before(onsets, @hops()) }
  claim if (old self).can_judge(index, index + 1)
      and (old self).has_judged(index, given + old onsets)
      and @whole.excess(@first_hop + index) > 0.0
      and identical(strength, @whole.strength(@first_hop + index)) {
    @has_judged(index + 1, given + onsets)
  }

  hop = @first_hop + index
  if hop != @run_end { @end_run(edit onsets) }
  if strength > (@run?.strength else 0.0) {
    @run = Onset { hop: @first_hop + @start_of(index), strength }
  }

  @run_end = hop + 1
}

// Notes a lift as a run of its own, so that it keeps its start whatever rises follow it.
fn Detector.add_run(
  edit self,
  index: Size,
  strength: Strength,
  edit onsets: List<Onset>,
  given: ProofOnly<List<Onset>>,
) {
  proved require index < @curves.size()

  claim if are_before(old onsets, @hops()) { are_before(onsets, @hops()) }
  claim if (old self).has_judged(index, given + old onsets)
      and identical(strength, @whole.lift(@first_hop + index)) {
    @has_judged(index + 1, given + onsets)
  }

  @end_run(edit onsets)
  @run = Onset { hop: @first_hop + index, strength }
}

fn Detector.end_run(edit self, edit onsets: List<Onset>) {
  onset = @run.take() else return
  if @last is some(last) and onset.hop - last.hop < attack_length {
    @last = merged(last, onset)
  } else if replace(edit @last, onset) is some(last) {
    onsets.push(last)
  }
}

// Two parts of one hit begin with the first, unless that's too faint to be part of the attack.
fn merged(first: Onset, second: Onset) -> Onset {
  if first.strength < foot_share * second.strength { return second }
  Onset { hop: first.hop, strength: max(first.strength, second.strength) }
}

// Returns where the sound began that's rising at `peak`.
fn Detector.start_of(self, peak: Size) -> Size {
  proved require peak < @curves.size()

  claim result <= peak
  claim if @can_judge(peak, peak + 1) { @first_hop + result == @whole.start(@first_hop + peak) }

  from = max(peak - history, 0)
  (foot, min_rise) = (@foot_of(peak), foot_share * @curves.rises[peak])
  from + @stretch_around(peak).start_of(foot - from, peak - from, min_rise)
}

// It begins `history` hops before `index`, or where the recording does.
fn Detector.stretch_around(self, index: Size) -> Stretch {
  proved require index < @curves.size()

  claim if @can_judge(index, index + 1) {
    identical(result, @whole.stretch_around(@first_hop + index))
  }

  (start, end) = (max(index - history, 0), min(index + look_ahead + 1, @curves.size()))
  Stretch {
    trebles: @curves.trebles[start..end],
    weights: @curves.weights[start..end],
    long_rises: @curves.long_rises[start..end],
  }
}

// Walks back from a peak to where its rise began.
fn Detector.foot_of(self, peak: Size) -> Size {
  require peak < @curves.size()

  spec applies = @can_judge(peak, peak + 1)
  spec top = @first_hop + peak

  claim peak - attack_length <= result <= peak
  claim if applies { @first_hop + result == @whole.foot(top, top) }

  var foot = peak
  while foot > max(peak - attack_length, 0)
      and @curves.rises[foot - 1] >= foot_share * @curves.rises[peak] {
    decreases foot

    foot -= 1
  }

  foot
}
