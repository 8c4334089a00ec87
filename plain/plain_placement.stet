// The plain version of stages/placement, which is proved to give the same answers.

import ../stages/bands
import ../stages/onsets { Onset }
import ../stages/ranking { Hit }
import ../stages/recording { Recording }

const attack_length = 24
const max_backup = 10
const backup_halving = 4

// Returns none if the onset is in silence, or is only the click of a sound that stops.
pub fn place(recording: Recording, onset: Onset, silence: F32) -> Hit? {
  require silence > 0.0
  proved require onset.hop < bands.hop_count(recording)

  claim never panics
  claim terminates

  hop = bands.hop_size(recording.sample_rate)
  attack = onset.hop * hop
  loudest = peak(recording, attack, attack + attack_length * hop)
  if not (loudest > silence) { return none }

  was_as_loud = peak(recording, attack - attack_length * hop, attack) > loudest / 2.0
  falls_silent = peak(recording, attack + 10 * hop, attack + attack_length * hop) <= silence
  if was_as_loud and falls_silent { return none }

  Hit { frame: quiet_point(recording, attack, hop), attack, rise: onset.rise }
}

// Goes back half a millisecond at a time, and weighs both how quiet each block is and how near it
// comes to 0. A search of single frames would stop at any zero crossing, even one that's inside an
// attack that began softly.
pub fn quiet_point(recording: Recording, attack: Size, hop: Size) -> Size {
  require hop >= 1

  block = hop.ceil_div(2)
  earliest = max(attack - max_backup * hop, 0)

  var best = attack, best_cost = F32.infinity(), end = attack
  while end > earliest {
    decreases end

    start = max(end - block, earliest)
    penalty = 1.0 + F32(attack - end) / F32(backup_halving * hop)
    level = peak(recording, end - block, end)
    if level * penalty < best_cost {
      frame = quietest_join(recording, start, end)
      cost = (level + 2.0 * join_level(recording, frame)) * penalty
      if cost < best_cost { (best, best_cost) = (frame, cost) }
    }

    end = start
  }

  best
}

// Of equally quiet joins, this returns the latest.
pub fn quietest_join(recording: Recording, first: Size, last: Size) -> Size {
  require first <= last

  var best = first, best_level = F32.infinity()
  for frame in first..=last {
    level = join_level(recording, frame)
    if level <= best_level { (best, best_level) = (frame, level) }
  }

  best
}

// Returns how far from 0 a cut at `frame` leaves the end of one slice or the start of the next.
pub fn join_level(recording: Recording, frame: Size) -> F32 {
  peak(recording, frame - 1, frame + 1)
}

// Returns the largest magnitude in any channel. What's outside the recording counts as silence.
pub fn peak(recording: Recording, start: Int, end: Int) -> F32 {
  require start <= end

  samples = recording.between(start.clamp(0, recording.frames), end.clamp(0, recording.frames))
  samples.map(sample => sample.abs()).max() else 0.0
}
