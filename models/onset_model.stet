// What stages/rises and stages/onsets work out, as formulas that see a whole recording's powers at
// once. They're proved to give these answers to the bit, whatever pieces they get the powers in.

import ../stages/bands { Bands, band_count }
import ../stages/onsets { Onset, sum }
import ../stages/repeats { Stretch }
import ../stages/rings
import ./filter_model { Band }

const lag = 8
const memories: [Int; band_count] = [26, 26, 26, 26, 26, 26, 17, 17]
const margins: Bands = [1.5, 1.45, 1.4, 1.35, 1.3, 1.22, 1.16, 1.12]
const loudness_share: F32 = 0.015
const reach = 40
const foot_share: F32 = 0.08
const attack_length = 24
const history = 118
const look_ahead = 92
const max_boost: F32 = 4.0

// There's a row for each hop. What's outside the recording counts as silence.
pub spec data Powers { rows: List<Bands>, silence: F32 }

pub spec fn Powers.at(self, hop: Int, band: Band) -> F32 {
  if 0 <= hop < @rows.size { @rows[hop][band] } else { 0.0 }
}

pub spec fn Powers.level(self, hop: Int, band: Band) -> F32 {
  opaque

  if hop < 0 { return 0.0 }

  total = @at(hop - 3, band) + @at(hop - 2, band) + @at(hop - 1, band) + @at(hop, band)
  (total / 4.0).sqrt().sqrt()
}

// The proof supposes this, since a sliding maximum doesn't treat a NaN as a plain one does. It's
// only tested that the filters never overflow.
pub spec fn Powers.are_numbers(self) -> Bool {
  every hop: Int {
    every band in 0..band_count { is_magnitude(@level(hop, band)) }
  }
}

pub spec fn is_magnitude(x: F32) -> Bool { x > 0.0 or identical(x, F32(0)) }

pub spec fn Powers.loudest(self, start: Int, end: Int, band: Band) -> F32 {
  decreases max(end - start, 0)

  claim is_magnitude(result)

  if end <= start { return 0.0 }

  earlier = @loudest(start, end - 1, band)
  if @level(end - 1, band) > earlier { @level(end - 1, band) } else { earlier }
}

pub spec fn Powers.silent_level(self) -> F32 { (@silence / 2.0).sqrt() }

pub spec fn Powers.remembered(self, hop: Int, band: Band) -> F32 {
  @loudest(hop - lag - memories[band], hop - lag, band)
}

pub spec fn Powers.band_rise(self, hop: Int, band: Band) -> F32 {
  opaque

  above = @level(hop, band) - margins[band] * @remembered(hop, band)
  if above > 0.0 and @level(hop, band) > @silent_level() { above } else { 0.0 }
}

pub spec fn Powers.rise(self, hop: Int) -> F32 {
  opaque

  ((@band_rise(hop, 0) + @band_rise(hop, 4)) + (@band_rise(hop, 2) + @band_rise(hop, 6)))
    + ((@band_rise(hop, 1) + @band_rise(hop, 5)) + (@band_rise(hop, 3) + @band_rise(hop, 7)))
}

// What a band's rise would be with the longest memory.
pub spec fn Powers.long_band_rise(self, hop: Int, band: Band) -> F32 {
  opaque

  above = @level(hop, band) - margins[band] * @loudest(hop - lag - memories[0], hop - lag, band)
  if above > 0.0 and @level(hop, band) > @silent_level() { above } else { 0.0 }
}

pub spec fn Powers.long_rise(self, hop: Int) -> F32 {
  opaque

  if not (@rise(hop) > 0.0) { return 0.0 }

  even = (@long_band_rise(hop, 0) + @long_band_rise(hop, 4))
    + (@long_band_rise(hop, 2) + @long_band_rise(hop, 6))
  odd = (@long_band_rise(hop, 1) + @long_band_rise(hop, 5))
    + (@long_band_rise(hop, 3) + @long_band_rise(hop, 7))
  even + odd
}

// The level of the power that a band has over what it remembers.
pub spec fn Powers.added(self, hop: Int, band: Band) -> F32 {
  gained = power_of(@level(hop, band)) - power_of(@remembered(hop, band))
  (if gained > 0.0 { gained } else { 0.0 }).sqrt().sqrt()
}

spec fn power_of(level: F32) -> F32 { (level * level) * (level * level) }

pub spec fn Powers.addition(self, hop: Int) -> F32 {
  opaque

  if not (@rise(hop) > 0.0) { return 0.0 }

  ((@added(hop, 0) + @added(hop, 4)) + (@added(hop, 2) + @added(hop, 6)))
    + ((@added(hop, 1) + @added(hop, 5)) + (@added(hop, 3) + @added(hop, 7)))
}

// What a hop adds to the thresholds around it.
pub spec fn Powers.weight(self, hop: Int) -> F32 {
  opaque

  loudness = ((@level(hop, 0) + @level(hop, 4)) + (@level(hop, 2) + @level(hop, 6)))
    + ((@level(hop, 1) + @level(hop, 5)) + (@level(hop, 3) + @level(hop, 7)))
  @rise(hop) + loudness_share * loudness
}

pub spec fn Powers.weights_around(self, hop: Size) -> List<F32> {
  range_list(max(hop - reach, 0), min(hop + reach + 1, @rows.size)).map(near => @weight(near))
}

pub spec fn Powers.threshold(self, hop: Size) -> F32 {
  opaque

  sum(@weights_around(hop)) / F32(2 * reach + 1)
}

// The treble's mean level over the 12 hops before `end`.
spec fn Powers.treble_before(self, end: Int) -> F32 {
  (@treble(end - 9) + @treble(end - 5) + @treble(end - 1)) * (1.0 / 3.0)
}

// The treble is 1 dB louder after `hop` than before it, and above silence.
pub spec fn Powers.jumps(self, hop: Int) -> Bool {
  (louder, audible) = (1.06 * @treble_before(hop), 2.0 * @silent_level())
  12 <= hop <= @rows.size - 12
    and @treble_before(hop + 12) > if louder > audible { louder } else { audible }
}

// The strength of a hit that lifts the last one's ring.
pub spec fn Powers.lift(self, hop: Size) -> F32 {
  opaque

  claim @jumps(hop) or not (result > 0.0)

  if @jumps(hop) { rings.lift(@stretch_around(hop), min(hop, history)) } else { 0.0 }
}

// How far a rise is above its threshold. A lift, a note's cycles and a noise's wavering don't
// count.
pub spec fn Powers.excess(self, hop: Size) -> F32 {
  opaque

  claim @rise(hop) > 0.0 or not (result > 0.0)

  excess = @rise(hop) - @threshold(hop)
  if @lift(hop) > 0.0 or not (@rise(hop) > 0.0 and excess > 0.0) { return 0.0 }

  (stretch, from) = (@stretch_around(hop), max(hop - history, 0))
  (foot, peak) = (@foot(hop, hop) - from, hop - from)
  if stretch.is_cycle(foot, peak, @rise(hop), @threshold(hop)) { return 0.0 }
  if stretch.is_wavering(peak, excess, @addition(hop)) { 0.0 } else { excess }
}

// The sound that a hop adds, but from one to `max_boost` times its excess.
pub spec fn Powers.strength(self, hop: Size) -> F32 {
  most = max_boost * @excess(hop)
  capped = if @addition(hop) < most { @addition(hop) } else { most }
  if capped > @excess(hop) { capped } else { @excess(hop) }
}

// Walks back from `hop` to where the rise to `peak` began.
pub spec fn Powers.foot(self, peak: Size, hop: Size) -> Size {
  claim min(peak - attack_length, hop) <= result <= hop

  is_rising = hop > max(peak - attack_length, 0) and @rise(hop - 1) >= foot_share * @rise(peak)
  if is_rising { @foot(peak, hop - 1) } else { hop }
}

pub spec fn Powers.treble(self, hop: Int) -> F32 {
  opaque

  @level(hop, 6) + @level(hop, 7)
}

pub spec fn Powers.stretch_around(self, hop: Size) -> Stretch {
  hops = range_list(max(hop - history, 0), min(hop + look_ahead + 1, @rows.size))
  Stretch {
    trebles: hops.map(near => @treble(near)),
    weights: hops.map(near => @weight(near)),
    long_rises: hops.map(near => @long_rise(near)),
  }
}

// A sound starts at the foot of its rise, unless that's a burst of a clap or a buzzy note.
pub spec fn Powers.start(self, peak: Size) -> Size {
  opaque

  from = max(peak - history, 0)
  (foot, min_rise) = (@foot(peak, peak), foot_share * @rise(peak))
  from + @stretch_around(peak).start_of(foot - from, peak - from, min_rise)
}

// Each run of hops before `end` that's above the threshold, as the start of its strongest point.
// A lift is a run of its own.
pub spec fn Powers.runs(self, end: Size) -> List<Onset> {
  if end == 0 { return [] }

  hop = end - 1
  earlier = @runs(hop)
  if @lift(hop) > 0.0 { return earlier + [Onset { hop, strength: @lift(hop) }] }
  if not (@excess(hop) > 0.0) { return earlier }

  onset = Onset { hop: @start(hop), strength: @strength(hop) }
  if hop > 0 and @excess(hop - 1) > 0.0 and earlier.last() is some(highest) {
    if onset.strength > highest.strength { but_last(earlier) + [onset] } else { earlier }
  } else {
    earlier + [onset]
  }
}

// Runs that are close are one hit. It begins with the first, unless that's too faint.
pub spec fn joined(runs: [Onset]) -> List<Onset> {
  run = runs.last() else return []
  earlier = joined(runs[..runs.size - 1])
  if earlier.last() is some(last) and run.hop - last.hop < attack_length {
    both = Onset { hop: last.hop, strength: max(last.strength, run.strength) }
    but_last(earlier) + [if last.strength < foot_share * run.strength { run } else { both }]
  } else {
    earlier + [run]
  }
}

pub spec fn but_last(onsets: [Onset]) -> [Onset] { onsets[..max(onsets.size - 1, 0)] }

pub spec fn Powers.onsets(self) -> List<Onset> { joined(@runs(min(@rows.size, 1 << 56))) }
