// The terms of placement's claims. They have their own numbers, so that a slip in the code's can't
// change what's claimed. Lengths are in hops, of about a millisecond, unless they say otherwise.

import ../models/placement_model as model
import ./bands { HopSize }
import ./recording { Recording }

const max_backup_ms = 10

// How long an attack can last, and how far from its onset it can begin.
const attack_length = 24
const max_delay = 4

// A rest begins within `max_click` of an onset, and is silent or 36 dB down.
const rest_length = 4
const max_click = 10
const rest_depth: F32 = 64.0

// The cut is just before the attack, and there's sound soon after the attack.
pub spec fn is_well_placed(recording: Recording, frame: Int, attack: Int, silence: F32) -> Bool {
  hop = recording.sample_rate / 1000
  frame <= attack < recording.frames
    and (attack - frame) * 1000 <= max_backup_ms * recording.sample_rate
    and has_sound(recording, attack, attack + attack_length * hop, silence)
}

pub spec fn has_sound(recording: Recording, start: Int, end: Int, silence: F32) -> Bool {
  any i in 0..recording.samples.size {
    start * recording.channels <= i < end * recording.channels
      and recording.samples[i].abs() > silence
  }
}

// No rest follows the onset at frame `start`.
pub spec fn keeps_sounding(recording: Recording, start: Size, hop: HopSize, silence: F32) -> Bool {
  faint = faint_level(recording, start, hop, silence)
  every i in 0..=max_click {
    has_sound(recording, start + i * hop, start + (i + rest_length) * hop, faint)
  }
}

// There's sound in the part of the attack that comes after the latest rest would end.
pub spec fn sounds_late(recording: Recording, start: Size, hop: HopSize, silence: F32) -> Bool {
  faint = faint_level(recording, start, hop, silence)
  has_sound(recording, start + (max_click + rest_length) * hop, start + attack_length * hop, faint)
}

// The loudest that a rest can be, by the sound just before the onset.
spec fn faint_level(recording: Recording, start: Size, hop: HopSize, silence: F32) -> F32 {
  max(silence, model.peak(recording, start - rest_length * hop, start) / rest_depth)
}

// A sound comes out of silence within `max_delay` of `start`, on either side, and gets to three
// times its level. That level has a range so that rounding can't matter.
pub spec fn ends_a_silence(recording: Recording, start: Int, hop: Int, silence: F32) -> Bool {
  (earliest, latest) = (start - max_delay * hop, start + max_delay * hop)
  1.0e-20 <= silence <= 1.0e9
    and has_sound(recording, earliest, latest, 3.0 * silence)
    and not has_sound(recording, earliest - attack_length * hop, earliest, silence)
}
