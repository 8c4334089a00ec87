// Compares `render` with its plain version, on drawn patterns.

import random
import slicer { Note, Pattern, Reason, Recording }
import ../plain/plain_render { Performance }
import ../sounds/ramp

// Slices, attacks and times are all multiples of `unit` frames, so that they often meet exactly.
fn any_note(
  unit: Int,
  recorded: Int,
  beats: Int,
  length: Int,
  gains: [F32],
  edit rng: random.Rng,
) -> (Note, Int) {
  start = rng.below(recorded / unit)
  end = rng.between(start + 1, recorded / unit)
  var slice = ramp.slice(start * unit, rng.between(start, end - 1) * unit, end * unit)
  if rng.below(4) == 0 { slice.cut = none }

  frame = rng.below(min(length / unit, 8)) * unit
  attack = (frame - 3 * unit).floor_mod(length)
  position = (F64(attack) + 0.98 * (rng.float() - 0.5)).floor_mod(F64(length))
  gain = gains[rng.below(gains.size)]
  (Note { slice, time: position / F64(length) * F64(beats), gain }, attack)
}

// All but one of the recording's samples are multiplied by `softness`.
fn compare(gains: [F32], softness: F32, edit rng: random.Rng) {
  (unit, channels, rate) = ([1, 1, 3, 10, 30][rng.below(5)], rng.between(1, 3), 1000)
  recorded = unit * rng.between(1, 6)
  loud = rng.below(recorded * channels)
  samples = List.filled_by(recorded * channels, i => {
    F32(rng.float() * 2.0 - 1.0) * if i == loud { 1.0 } else { softness }
  })

  recording = Recording.new(samples, channels, rate)

  beats = rng.between(1, 2)
  tempo = if rng.below(2) == 0 { 500 } else { rng.between(400, 999) }
  length = (120 * beats * rate + tempo) / (2 * tempo)
  fade = [0, 1, 2, 5, 40][rng.below(5)]
  drawn =
    List.filled_by(rng.below(5), _ => any_note(unit, recorded, beats, length, gains, edit rng))
  (notes, attacks) = (drawn.map(pair => pair.0), drawn.map(pair => pair.1))

  crowded =
    List.filled_by(notes.size, i => i).filter(i => attacks.count(at => at == attacks[i]) > 1)
  performance = Performance { recording, notes, attacks, length, fade }
  (reason, at_fault) = if crowded.is_empty() {
    (Reason.too_loud, performance.too_loud())
  } else {
    (Reason.same_frame, crowded)
  }

  output = slicer.render(
    recording,
    Pattern { beats, notes },
    F64(tempo),
    fade * 1ms,
  ) catch refusal {
    expect refusal.reason == reason and refusal.notes == at_fault and at_fault.size > 0
    return
  }

  expect at_fault.is_empty() and output.size == length * channels
  for frame in 0..length {
    for channel, sample in performance.samples_at(frame) {
      expect F64(output[frame * channels + channel]).is_near(sample, 1.0e-6)
    }
  }
}

test "any pattern is rendered as the rules say" (seed: u32) {
  var rng = random.new(seed)
  for _ in 0..20 { compare([1.0, 1.0, 1.0, 1.0, 0.7, 0.7, 0.0], 1.0, edit rng) }
}

test "any pattern with raised notes is rendered or refused as the rules say" (seed: u32) {
  var rng = random.new(seed)
  for _ in 0..20 { compare([4.0, 4.0, 1.5, 1.5, 1.01, 1.0, 0.7], 0.2, edit rng) }
}
