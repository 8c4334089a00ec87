// What stages/placement works out, with plain loops. It's proved to give these answers. Unlike the
// other models this one can run, so the tests need no second copy of it in plain/.

import ../stages/bands { HopSize }
import ../stages/onsets { Onset }
import ../stages/ranking { Hit }
import ../stages/recording { Recording }

const attack_length = 24
const max_backup = 10
const backup_halving = 4
const max_click = 10
const rest_length = 4
const rest_depth: F32 = 64.0
const max_delay = 4

// Returns none if the onset is in silence, or is only the click of a sound that stops.
pub fn place(recording: Recording, onset: Onset, silence: F32) -> Hit? {
  require silence > 0.0
  proved require onset.hop < bands.hop_count(recording)

  claim never panics
  claim terminates

  hop = bands.hop_size(recording.sample_rate)
  attack = try find_attack(recording, onset.hop * hop, hop, silence)
  Hit { frame: quiet_point(recording, attack, hop), attack, strength: onset.strength }
}

// A rest may follow a short hit, which began at most `max_delay` hops before `start`. Otherwise the
// onset is the click of a sound that stops, and the hit is what ends the rest.
pub fn find_attack(recording: Recording, start: Size, hop: HopSize, silence: F32) -> Size? {
  require silence > 0.0
  proved require start < recording.frames

  faint = max(silence, peak(recording, start - rest_length * hop, start) / rest_depth)
  rest = first_rest(recording, start, hop, faint) else return start
  short_hit(recording, start, hop, rest, faint)
    else hit_after_stop(recording, start, hop, rest, faint)
}

pub fn short_hit(recording: Recording, start: Size, hop: HopSize, rest: Size, faint: F32) -> Size? {
  require faint > 0.0
  proved require start < recording.frames and rest <= max_click

  for delay in 0..max_delay + 1 {
    attack = max(start - delay * hop, 0)
    before = peak(recording, attack - attack_length * hop, attack)
    level = peak(recording, attack, start + rest * hop)
    if level > faint and level > 2.0 * before { return attack }
  }

  none
}

pub fn hit_after_stop(
  recording: Recording,
  start: Size,
  hop: HopSize,
  rest: Size,
  faint: F32,
) -> Size? {
  require faint > 0.0
  proved require start < recording.frames

  for i in rest..attack_length {
    if is_audible(recording, start + i * hop, start + (i + 1) * hop, faint) {
      return start + i * hop
    }
  }

  none
}

// Returns how many hops after `start` the sound first stays at or below `faint` for a while.
pub fn first_rest(recording: Recording, start: Size, hop: HopSize, faint: F32) -> Size? {
  require faint > 0.0
  proved require start < recording.frames

  for i in 0..=max_click {
    if not is_audible(recording, start + i * hop, start + (i + rest_length) * hop, faint) {
      return i
    }
  }

  none
}

// Goes back half a millisecond at a time, and weighs both how quiet each block is and how near it
// comes to 0. A search of single frames would stop at any zero crossing, even one that's inside an
// attack that began softly.
pub fn quiet_point(recording: Recording, attack: Size, hop: Size) -> Size {
  require hop >= 1

  block = hop.ceil_div(2)
  earliest = max(attack - max_backup * hop, 0)

  var best = attack, best_cost = F32.infinity(), end = attack
  while end > earliest {
    decreases end

    start = max(end - block, earliest)
    penalty = 1.0 + F32(attack - end) / F32(backup_halving * hop)
    level = peak(recording, end - block, end)
    if level * penalty < best_cost {
      frame = quietest_join(recording, start, end)
      cost = (level + 2.0 * join_level(recording, frame)) * penalty
      if cost < best_cost { (best, best_cost) = (frame, cost) }
    }

    end = start
  }

  best
}

// Of equally quiet joins, this returns the latest.
pub fn quietest_join(recording: Recording, first: Size, last: Size) -> Size {
  require first <= last

  var best = first, best_level = F32.infinity()
  for frame in first..=last {
    level = join_level(recording, frame)
    if level <= best_level { (best, best_level) = (frame, level) }
  }

  best
}

// Returns how far from 0 a cut at `frame` leaves the end of one slice or the start of the next.
pub fn join_level(recording: Recording, frame: Size) -> F32 {
  peak(recording, frame - 1, frame + 1)
}

pub fn is_audible(recording: Recording, start: Size, end: Size, silence: F32) -> Bool {
  require start <= end and silence > 0.0

  peak(recording, start, end) > silence
}

// Returns the largest magnitude in any channel. What's outside the recording counts as silence.
pub fn peak(recording: Recording, start: Int, end: Int) -> F32 {
  require start <= end

  samples = recording.between(start.clamp(0, recording.frames), end.clamp(0, recording.frames))
  samples.map(sample => sample.abs()).max() else 0.0
}
