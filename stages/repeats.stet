// Recognizes a rise that's only a later part of a sound, by the shape of the treble around it. All
// times here are in hops, and levels are fourth roots of power, so a factor of 1.19 is 3 dB.

import ./rises { lag, treble_memory }

// The detector's curves for the hops around a rise. What's beyond those counts as silence.
pub data Stretch { trebles: [F32], weights: [F32], long_rises: [F32] }

// In a burst, the treble grows by this factor within `burst_length`. Noise wavers less than that.
const burst_growth: F32 = 1.25
const burst_length = 4

// Two bursts have about one volume if they're within this factor.
const evenness: F32 = 1.4

// A clap's bursts are at most 12 ms apart, and its low bands can still be rising well after the
// fourth. Bursts that span less than `min_clap` are within one attack anyway.
const clap_gap = 14
const min_clap = clap_gap + burst_length
const max_clap = 4 * clap_gap

// The burst that rings on has a higher level than a short one of its volume, by up to this factor.
const ring_gain: F32 = 1.9

// A clap's first burst is this many times the level of the `min_clap` hops that lead up to it. One
// of a buzzy note's cycles isn't.
const clap_margin: F32 = 1.15

// The most excess and added sound that count as wavering, as shares of the treble's level.
const waver_excess: F32 = 0.125
const waver_addition: F32 = 1.5

// A buzzy note has a burst in each cycle. This is the cycle at 30 Hz, and a roll's hits are further
// apart. A burst's level can be this many times the last one's, by how it falls across the hops,
// so it can rise by `cycle_rise` times its treble even if the last is remembered.
const max_cycle = 34
const cycle_gain: F32 = 1.25
const cycle_rise: F32 = 0.0625

// A burst has been forgotten if it's this many times what the treble remembers.
const forgotten_margin: F32 = 1.1

// From `lull_start` to `lull_end` after a low note's burst, the treble is this many times lower.
const lull_start = 15
const lull_end = 22
const lull_depth: F32 = 2.0

// A sound has stopped if it gets this many times quieter than it did in the cycle before.
const stop_depth: F32 = 3.0

// A note begins at most this long before the foot of its first full burst, which can be late.
const note_lead = max_cycle + 2

// How far before a rise's foot the functions here look.
pub const look_back = max_clap + max_cycle + burst_length

// Returns where the sound began that rises from `foot` to `peak`. A long rise that's under
// `min_rise` is too faint to be its start.
pub fn Stretch.start_of(self, foot: Size, peak: Size, min_rise: F32) -> Size {
  claim never panics
  claim terminates
  claim result <= max(foot, peak)

  if @start_of_clap(foot, peak) is some(start) { return start }

  // A buzzy note can begin before its first full burst, and a hit can land just after any other.
  // Most hits' long rises begin at their foot, so there's no need to look for either.
  earliest = @first_long_rise(max(foot - note_lead, 0), peak, min_rise) else foot
  if earliest == foot or @begins_a_cycle(foot) { return earliest }
  if @ends_a_cycle(foot) { @first_long_rise(foot, peak, min_rise) else foot } else { foot }
}

fn Stretch.first_long_rise(self, first: Size, last: Size, min_rise: F32) -> Size? {
  claim if result is some(hop) { hop <= last }

  for hop in first..min(last + 1, @long_rises.size) {
    if @long_rises[hop] >= min_rise { return hop }
  }

  none
}

// If the rise from `foot` to `peak` is a clap's later burst, this returns where its first began.
fn Stretch.start_of_clap(self, foot: Size, peak: Size) -> Size? {
  claim if result is some(start) { start <= foot }

  // Two bursts that run together have only one jump, so their end has to link them to the next.
  floor = @treble(peak) / ring_gain
  var first = foot, link = foot
  for hop in reverse max(foot - max_clap, 0)..foot {
    if link - hop > clap_gap { break }
    if @is_burst(hop, floor) { (first, link) = (hop, hop) }
    if @ends_burst(hop, floor) { link = hop }
  }

  if foot - first < min_clap { return none }

  // The echoes of a roll's last hit are bursts too, but they've faded by the time of its next.
  level = @loudest(first, first + burst_length)
  is_even = level <= evenness * @loudest(foot - min_clap, foot - burst_length)
  lead_up = @loudest(first - burst_length - min_clap, first - burst_length)
  is_new = level > clap_margin * lead_up
    and not @has_earlier_burst(first, first - burst_length, level / cycle_gain)
  if is_even and is_new { first } else { none }
}

// As noise rings, its narrow low bands can rise by chance. Such a rise is faint beside the treble,
// which stays below what it remembers.
pub fn Stretch.is_wavering(self, hop: Size, excess: F32, addition: F32) -> Bool {
  claim never panics
  claim terminates

  level = @treble(hop)
  excess < waver_excess * level and addition < waver_addition * level and level < @remembered(hop)
}

// Whether the rise from `foot` to `peak` is only a cycle of a low buzzy note.
pub fn Stretch.is_cycle(self, foot: Size, peak: Size, rise: F32, threshold: F32) -> Bool {
  claim never panics
  claim terminates

  level = @treble(peak)
  if rise <= cycle_rise * level and @has_earlier_burst(peak, peak - lag, level / cycle_gain) {
    return true
  }

  (@long_rises.get(peak) else 0.0) <= threshold and (@begins_a_cycle(foot) or @ends_a_cycle(peak))
}

// Whether the rise at `foot` is in a burst that dies away, and comes again within a cycle.
fn Stretch.begins_a_cycle(self, foot: Size) -> Bool {
  level = @loudest(foot - lag, foot + lag)
  start = @first_burst(foot - lag, foot, level / evenness) else foot
  level > lull_depth * @loudest(start + lull_start, start + lull_end)
    and @first_burst(start + lull_end, start + max_cycle + 1, level / evenness) is not none
}

// Whether `hop` is in a burst that repeats one at most a cycle before, which has been forgotten.
fn Stretch.ends_a_cycle(self, hop: Size) -> Bool {
  floor = @treble(hop) / cycle_gain
  start = @first_burst(hop - lag, hop + 1, floor) else return false
  forgotten = max(floor, forgotten_margin * @remembered(hop))
  @has_earlier_burst(start, hop - lag - treble_memory, forgotten) and not @follows_a_stop(hop)
}

// The click of a sound that stops can look like the cycle before the next hit. This goes by the
// weights, which are a share of the loudness wherever nothing rises.
fn Stretch.follows_a_stop(self, hop: Size) -> Bool {
  @quietest(hop - 2 * max_cycle, hop - max_cycle) > stop_depth * @quietest(hop - max_cycle, hop)
}

// Whether there's a burst before `end` that began within a cycle of `start`. One shows for a few
// hops after it begins.
fn Stretch.has_earlier_burst(self, start: Size, end: Int, floor: F32) -> Bool {
  @first_burst(start - max_cycle + burst_length - 1, end, floor) is not none
}

fn Stretch.first_burst(self, start: Int, end: Int, floor: F32) -> Size? {
  for hop in max(start, 0)..min(end, @trebles.size) {
    if @is_burst(hop, floor) { return hop }
  }

  none
}

// Whether the treble has just jumped, to `floor` or above.
fn Stretch.is_burst(self, hop: Size, floor: F32) -> Bool {
  if not (@treble(hop) >= floor) { return false }

  for before in hop - burst_length..hop {
    if @treble(hop) > burst_growth * @treble(before) { return true }
  }

  false
}

fn Stretch.ends_burst(self, hop: Size, floor: F32) -> Bool {
  @treble(hop) >= floor and @treble(hop) > burst_growth * @treble(hop + burst_length)
}

fn Stretch.remembered(self, hop: Size) -> F32 { @loudest(hop - lag - treble_memory, hop - lag) }

fn Stretch.loudest(self, start: Int, end: Int) -> F32 {
  var level: F32 = 0.0
  for hop in start..end { level = max(level, @treble(hop)) }
  level
}

fn Stretch.quietest(self, start: Int, end: Int) -> F32 {
  var weight = F32.infinity()
  for hop in start..end { weight = min(weight, @weights.get(hop) else 0.0) }
  weight
}

fn Stretch.treble(self, hop: Int) -> F32 { @trebles.get(hop) else 0.0 }
