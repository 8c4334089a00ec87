// Why a sound that comes out of silence isn't taken for the click of one that stops.

part of placement

// From the earliest frame that it could begin on, a short hit is far louder than what came before.
spec fn stands_out(
  recording: Recording,
  start: Size,
  hop: HopSize,
  rest: Size,
  faint: F32,
) -> Bool {
  require rest <= max_click

  attack = max(start - max_delay * hop, 0)
  level = model.peak(recording, attack, start + rest * hop)
  level > faint and level > 2.0 * model.peak(recording, attack - attack_length * hop, attack)
}

proof fn a_lone_sound_stands_out(
  recording: Recording,
  start: Size,
  hop: HopSize,
  rest: Size,
  silence: F32,
  faint: F32,
) {
  spec lead_up = peak(recording, start - rest_length * hop, start)

  require start < recording.frames, rest <= max_click, silence > 0.0
  require identical(faint, max(silence, lead_up / rest_depth))
  require not has_sound(recording, start + rest * hop, start + (rest + rest_length) * hop, faint)

  spec attack = max(start - max_delay * hop, 0)
  spec before = peak(recording, attack - attack_length * hop, attack)

  claim if ends_a_silence(recording, start, hop, silence) {
    stands_out(recording, start, hop, rest, faint)
  }

  if ends_a_silence(recording, start, hop, silence) {
    thrice_is_over_twice(before, silence)
    a_rest_is_quieter(lead_up, silence, faint)
    prove has_sound(recording, attack, start + rest * hop, max(faint, 3.0 * silence))
  }
}

proof fn a_rest_is_quieter(level: F32, silence: F32, faint: F32) {
  require 0.0 <= level <= 1.0e9, 1.0e-20 <= silence <= 1.0e9
  require identical(faint, max(silence, level / rest_depth))

  claim faint == silence or level > faint
}

proof fn thrice_is_over_twice(before: F32, silence: F32) {
  require 0.0 <= before <= silence, 1.0e-20 <= silence <= 1.0e9

  claim 3.0 * silence > 2.0 * before and 3.0 * silence > silence
}
