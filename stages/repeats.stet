// Recognizes a rise that's only a later part of a sound, by the shape of the treble around it. All
// times here are in hops, and levels are fourth roots of power, so a factor of 1.19 is 3 dB.

import ./onsets { lag, treble_memory }

// The treble's level at each hop around a rise. What's beyond those counts as silence.
pub data Treble { levels: [F32] }

// In a burst, the treble grows by this factor within `burst_length`. Noise wavers less than that.
const burst_growth: F32 = 1.25
const burst_length = 4

// Two bursts have about one volume if they're within this factor.
const evenness: F32 = 1.4

// A clap's bursts are at most 12 ms apart, and its low bands can still be rising well after the
// fourth. Bursts that span less than `min_clap` are within one attack anyway.
const clap_gap = 14
const min_clap = clap_gap + burst_length
const max_clap = 4 * clap_gap

// The burst that rings on has a higher level than a short one of its volume, by up to this factor.
const ring_gain: F32 = 1.9

// A clap's first burst is this many times the level of the `min_clap` hops that lead up to it. One
// of a buzzy note's cycles isn't.
const clap_margin: F32 = 1.15

// The treble is fading if it's below this share of what it remembers. While it is, these are the
// most excess and added sound that count as wavering, as shares of its level.
const fading_share: F32 = 0.95
const waver_excess: F32 = 0.125
const waver_addition: F32 = 1.5

// How far before a rise's foot the functions here look.
pub const look_back = max_clap + min_clap + burst_length

// If the rise from `foot` to `peak` is a clap's later burst, this returns where its first began.
pub fn Treble.start_of_clap(self, foot: Size, peak: Size) -> Size? {
  claim never panics
  claim terminates
  claim if result is some(start) { start <= foot }

  // Two bursts that run together have only one jump, so their end has to link them to the next.
  floor = @at(peak) / ring_gain
  var first = foot, link = foot
  for hop in reverse max(foot - max_clap, 0)..foot {
    if link - hop > clap_gap { break }
    if @is_burst(hop, floor) { (first, link) = (hop, hop) }
    if @ends_burst(hop, floor) { link = hop }
  }

  if foot - first < min_clap { return none }

  // The echoes of a roll's last hit are bursts too, but they've faded by the time of its next.
  level = @loudest(first, first + burst_length)
  is_even = level <= evenness * @loudest(foot - min_clap, foot - burst_length)
  lead_up = @loudest(first - burst_length - min_clap, first - burst_length)
  if is_even and level > clap_margin * lead_up { first } else { none }
}

// As noise rings, its narrow low bands can rise by chance. Such a rise is faint beside the treble,
// which goes on fading.
pub fn Treble.is_wavering(self, hop: Size, excess: F32, addition: F32) -> Bool {
  claim never panics
  claim terminates

  level = @at(hop)
  excess < waver_excess * level
    and addition < waver_addition * level
    and level < fading_share * @remembered(hop)
}

// Whether the treble has just jumped, to `floor` or above.
fn Treble.is_burst(self, hop: Size, floor: F32) -> Bool {
  if not (@at(hop) >= floor) { return false }

  for before in hop - burst_length..hop {
    if @at(hop) > burst_growth * @at(before) { return true }
  }

  false
}

fn Treble.ends_burst(self, hop: Size, floor: F32) -> Bool {
  @at(hop) >= floor and @at(hop) > burst_growth * @at(hop + burst_length)
}

fn Treble.remembered(self, hop: Size) -> F32 { @loudest(hop - lag - treble_memory, hop - lag) }

fn Treble.loudest(self, start: Int, end: Int) -> F32 {
  var level: F32 = 0.0
  for hop in start..end { level = max(level, @at(hop)) }
  level
}

fn Treble.at(self, hop: Int) -> F32 { @levels.get(hop) else 0.0 }
