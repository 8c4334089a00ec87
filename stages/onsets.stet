// Finds the hops where a hit begins, by comparing their rises with a moving threshold. All times
// here are in hops, of about a millisecond.

part proofs/onsets

import masks
import math
import ../models/onset_model { Powers, but_last, joined }
import ./bands { Bands }
import ./curves { Curves }
import ./repeats { Stretch }
import ./rings { look_ahead }
import ./rises { Gauge }
import ./strengths { Strength, boosted }

// The moving threshold is the mean weight over `reach` hops on each side.
const reach = 40

// An attack begins where its rise gets to this share of its peak.
const foot_share: F32 = 0.08

// A drum's click and its body can rise this far apart, and still sound like one hit.
pub const attack_length = 24

// How far before a hop the detector looks as it judges it.
const history = attack_length + repeats.look_back

pub data Onset { hop: Size, strength: Strength }

// Takes a recording's powers a piece at a time, and keeps only as much of the past as it needs.
pub type Detector {
  gauge: Gauge,
  // The hops from `first_hop` on. The first `judged` have been compared with their thresholds.
  curves: Curves = Curves.new(),
  first_hop: Size = 0,
  judged: Size = 0,
  // The onset of the latest run of hops that's above the threshold, and the hop after that run.
  run: Onset? = none,
  run_end: Size = 0,
  // The onset before that, which the run may still become a part of.
  last: Onset? = none,
  // All of the powers that it's going to get, which the claims describe its answers by.
  pub readonly whole: ProofOnly<Powers> = proof_only(Powers { rows: [], silence: 0.0 }),
}
  claim @judged <= @curves.size() and @hops() <= max_hops
  claim (@run?.hop else -1) < @hops() and (@last?.hop else -1) < @hops()

// No list is longer than this, so no recording has more hops.
const max_hops = 1 << 48

// How many hops it has been given.
pub spec fn Detector.hops(self) -> Int { @first_hop + @curves.size() }

pub spec fn are_before(onsets: [Onset], end: Int) -> Bool {
  every onset in onsets { onset.hop < end }
}

// A band is ignored while it's well below the amplitude `silence`.
pub fn Detector.new(silence: F32, whole: ProofOnly<Powers>) -> Detector {
  claim identical(result.whole, whole)
  claim if whole.are_numbers() and identical(silence, whole.silence) {
    result.is_on_track() and result.given().is_empty()
  }

  Detector { gauge: Gauge.new(silence), whole }
}

// Takes the next hops' powers, and returns in order the onsets that nothing later can change.
pub fn Detector.add(edit self, powers: [Bands]) -> List<Onset> {
  proved require @hops() + powers.size <= max_hops

  claim @hops() == (old self).hops() + powers.size and are_before(result, @hops())
  claim if (old self).is_on_track() and rises.is_piece(@whole, (old self).hops(), powers) {
    @is_on_track() and identical((old self).given() + result, @given())
  }

  forgotten = max(@judged - history, 0)
  @curves.slide(forgotten, powers.size)
  (@first_hop, @judged) = (@first_hop + forgotten, @judged - forgotten)

  @gauge.measure(powers, edit @curves, @whole, proof_only(@hops() - powers.size))
  @judge_until(max(@curves.size() - look_ahead, 0))
}

// Returns the rest of the onsets, once the recording has ended.
pub fn Detector.finish(take self) -> List<Onset> {
  claim are_before(result, (old self).hops())
  claim if (old self).is_on_track() and (old self).hops() == (old @whole).rows.size {
    identical((old self).given() + result, (old @whole).onsets())
  }

  var onsets = @judge_until(@curves.size())
  @end_run(edit onsets)
  if @last is some(last) { onsets.push(last) }
  onsets
}

// Most hops have no rise and no jump, and so need no threshold. They're passed over 32 at a time.
simd fn Detector.judge_until(edit self, end: Size) -> List<Onset> {
  proved require end <= @curves.size()

  spec given = (old self).given()
  spec applies = old @judged <= end
    and (old self).can_judge(old @judged, end)
    and (old self).has_judged(old @judged, given)

  claim are_before(result, @hops())
  claim @judged == end
  claim if applies { @has_judged(end, given + result) }

  var onsets = List<Onset>()
  for start in @judged..end by 32 {
    invariant if applies { @has_judged(start, given + onsets) }

    stop = min(start + 32, end)
    jumping = rings.jump_bits(@curves.trebles, start, stop, @gauge.silent_level)
    var rising = positive_bits(@curves.rises[start..stop]) | jumping
    spec var done = start
    while rising != 0 {
      invariant start <= done <= stop
      invariant every k in 0..64 {
        has_bit(rising, k) == (done <= start + k < stop and @may_be_hit(start + k))
      }

      invariant if applies { @has_judged(done, given + onsets) }
      decreases rising

      index = start + masks.first_set_bit(rising)
      proof pass_over(self, done, index, given + onsets)
      @judge(index, edit onsets, proof_only(given))
      rising = masks.clear_first_set_bit(rising)
      spec done = index + 1
    }

    proof pass_over(self, done, stop, given + onsets)
  }

  @judged = end
  onsets
}

inline fn Detector.judge(
  edit self,
  index: Size,
  edit onsets: List<Onset>,
  given: ProofOnly<List<Onset>>,
) {
  proved require index < @curves.size()

  claim if are_before(old onsets, @hops()) { are_before(onsets, @hops()) }
  claim if (old self).can_judge(index, index + 1)
      and (old self).has_judged(index, given + old onsets) {
    @has_judged(index + 1, given + onsets)
  }

  lift = @lift(index)
  if lift > 0.0 {
    @add_run(index, lift, edit onsets, given)
  } else if @curves.rises[index] > 0.0 {
    excess = @excess(index)
    if excess > 0.0 {
      @extend_run(index, boosted(excess, @curves.additions[index]), edit onsets, given)
    }
  }
}

// Returns the strength of a hit that lifts a ring at this hop, or 0 if there's none.
inline fn Detector.lift(self, index: Size) -> F32 {
  proved require index < @curves.size()

  claim if @can_judge(index, index + 1) { identical(result, @whole.lift(@first_hop + index)) }

  if not rings.jumps(@curves.trebles, index, @gauge.silent_level) { return 0.0 }
  rings.lift(@stretch_around(index), min(index, history))
}

// Returns how far a hop's rise is above its threshold, or 0 if it's no new sound.
inline fn Detector.excess(self, index: Size) -> F32 {
  proved require index < @curves.size()

  claim if @can_judge(index, index + 1)
      and @curves.rises[index] > 0.0
      and not (@whole.lift(@first_hop + index) > 0.0) {
    identical(result, @whole.excess(@first_hop + index))
  }

  threshold = @threshold(index)
  excess = @curves.rises[index] - threshold
  if not (excess > 0.0) { return 0.0 }

  (stretch, from) = (@stretch_around(index), max(index - history, 0))
  (foot, peak) = (@foot_of(index) - from, index - from)
  if stretch.is_cycle(foot, peak, @curves.rises[index], threshold) { return 0.0 }
  if stretch.is_wavering(peak, excess, @curves.additions[index]) { 0.0 } else { excess }
}

inline fn positive_bits(numbers: [F32]) -> u64 {
  require numbers.size <= 32

  claim every k in 0..64 {
    has_bit(result, k) == (k < numbers.size and numbers[k] > 0.0)
  }

  if numbers.size == 32 { return masks.bitmask_x32(k => numbers[k] > 0.0) }

  var bits: u64 = 0
  for k, number in numbers { bits |= u64(number > 0.0) << k }
  bits
}

// What's outside the recording counts as silence.
inline fn Detector.threshold(self, index: Size) -> F32 {
  proved require index < @curves.size()

  claim if @can_judge(index, index + 1) { identical(result, @whole.threshold(@first_hop + index)) }

  window = @curves.weights[max(index - reach, 0)..min(index + reach + 1, @curves.size())]

  sum(window) / F32(2 * reach + 1)
}

// The claims let a proof call this.
pub simd fn sum(weights: [F32]) -> F32 {
  claim never panics
  claim terminates

  math.sum(weights)
}

// Notes a hop that's above its threshold. A run's onset is the start of its strongest point.
fn Detector.extend_run(
  edit self,
  index: Size,
  strength: Strength,
  edit onsets: List<Onset>,
  given: ProofOnly<List<Onset>>,
) {
  proved require index < @curves.size()

  claim if are_before(old onsets, @hops()) { are_before(onsets, @hops()) }
  claim if (old self).can_judge(index, index + 1)
      and (old self).has_judged(index, given + old onsets)
      and @whole.excess(@first_hop + index) > 0.0
      and identical(strength, @whole.strength(@first_hop + index)) {
    @has_judged(index + 1, given + onsets)
  }

  hop = @first_hop + index
  if hop != @run_end { @end_run(edit onsets) }
  if strength > (@run?.strength else 0.0) {
    @run = Onset { hop: @first_hop + @start_of(index), strength }
  }

  @run_end = hop + 1
}

// Notes a lift as a run of its own, so that it keeps its start whatever rises follow it.
fn Detector.add_run(
  edit self,
  index: Size,
  strength: Strength,
  edit onsets: List<Onset>,
  given: ProofOnly<List<Onset>>,
) {
  proved require index < @curves.size()

  claim if are_before(old onsets, @hops()) { are_before(onsets, @hops()) }
  claim if (old self).has_judged(index, given + old onsets)
      and identical(strength, @whole.lift(@first_hop + index)) {
    @has_judged(index + 1, given + onsets)
  }

  @end_run(edit onsets)
  @run = Onset { hop: @first_hop + index, strength }
}

fn Detector.end_run(edit self, edit onsets: List<Onset>) {
  onset = @run.take() else return
  if @last is some(last) and onset.hop - last.hop < attack_length {
    @last = merged(last, onset)
  } else if replace(edit @last, onset) is some(last) {
    onsets.push(last)
  }
}

// Two parts of one hit begin with the first, unless that's too faint to be part of the attack.
fn merged(first: Onset, second: Onset) -> Onset {
  if first.strength < foot_share * second.strength { return second }
  Onset { hop: first.hop, strength: max(first.strength, second.strength) }
}

// Returns where the sound began that's rising at `peak`.
fn Detector.start_of(self, peak: Size) -> Size {
  proved require peak < @curves.size()

  claim result <= peak
  claim if @can_judge(peak, peak + 1) { @first_hop + result == @whole.start(@first_hop + peak) }

  from = max(peak - history, 0)
  (foot, min_rise) = (@foot_of(peak), foot_share * @curves.rises[peak])
  from + @stretch_around(peak).start_of(foot - from, peak - from, min_rise)
}

// It begins `history` hops before `index`, or where the recording does.
fn Detector.stretch_around(self, index: Size) -> Stretch {
  proved require index < @curves.size()

  claim if @can_judge(index, index + 1) {
    identical(result, @whole.stretch_around(@first_hop + index))
  }

  (start, end) = (max(index - history, 0), min(index + look_ahead + 1, @curves.size()))
  Stretch {
    trebles: @curves.trebles[start..end],
    weights: @curves.weights[start..end],
    long_rises: @curves.long_rises[start..end],
  }
}

// Walks back from a peak to where its rise began.
fn Detector.foot_of(self, peak: Size) -> Size {
  require peak < @curves.size()

  spec applies = @can_judge(peak, peak + 1)
  spec top = @first_hop + peak

  claim peak - attack_length <= result <= peak
  claim if applies { @first_hop + result == @whole.foot(top, top) }

  var foot = peak
  while foot > max(peak - attack_length, 0)
      and @curves.rises[foot - 1] >= foot_share * @curves.rises[peak] {
    decreases foot

    foot -= 1
  }

  foot
}
