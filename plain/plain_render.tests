// Renders a pattern a frame at a time, in the words of the rules, and compares `render` with that.

import random
import slicer { Note, Pattern, Reason, Recording, Refusal, Segment }
import ../sounds/ramp

// The frame `source` of the recording, played by the note at index `note` on one lap of the loop.
data Heard { note: Size, lap: Int, source: Int }

// `attacks` has the frame that each note's attack lands on.
data Performance { recording: Recording, notes: [Note], attacks: [Int], length: Int, fade: Int }

fn attack_of(slice: Segment) -> Int {
  if slice.cut is some(cut) { cut.attack } else { slice.start }
}

// Returns what a note would play at a frame if it were alone.
fn Performance.solo(self, note: Size, lap: Int, frame: Int) -> Heard? {
  slice = @notes[note].slice
  source = attack_of(slice) + frame - (@attacks[note] + lap * @length)
  if slice.start <= source < slice.end { Heard { note, lap, source } } else { none }
}

// Only the notes on either side of a frame can sound there. The earlier has the first half of the
// way between their attacks, and the later has the rest, but each can use what the other doesn't.
fn Performance.heard_at(self, frame: Int) -> Heard? {
  indexes = List.filled_by(@notes.size, i => i)
  last = try indexes.min_by(i => (frame - @attacks[i]).floor_mod(@length))
  next = try indexes.min_by(i => (@attacks[i] - frame - 1).floor_mod(@length))
  since = (frame - @attacks[last]).floor_mod(@length)
  until = (@attacks[next] - frame - 1).floor_mod(@length) + 1

  ringing = @solo(last, (frame - since).floor_div(@length), frame)
  coming = @solo(next, (frame + until).floor_div(@length), frame)
  if since < until { ringing else coming } else { coming else ringing }
}

// Walks from a frame to the start or the end of what's played of its slice, and returns the level
// that the fade there gives that frame.
fn Performance.level(self, heard: Heard, frame: Int, direction: Int) -> F64 {
  for step in 0..@fade {
    beyond = @heard_at(frame + direction * (step + 1))
    edge = heard.source + direction * step
    if beyond is some(other) {
      if other.note == heard.note and other.lap == heard.lap { continue }

      is_next_frame = other.source == (edge + direction).floor_mod(@recording.frames)
      if is_next_frame and @notes[other.note].gain == @notes[heard.note].gain { return 1.0 }
    }

    frames = min(@fade, (edge - attack_of(@notes[heard.note].slice)).abs())
    return if step < frames { F64(step) / F64(frames) } else { 1.0 }
  }

  1.0
}

fn Performance.samples_at(self, frame: Int) -> List<F64> {
  heard = @heard_at(frame) else return List.filled(@recording.channels, 0.0)
  gain = F64(@notes[heard.note].gain) * @level(heard, frame, -1) * @level(heard, frame, 1)
  @recording.between(heard.source, heard.source + 1).map(sample => F64(sample) * gain)
}

// Returns the notes that play a sample that's louder than the recording's loudest. It works in
// 32 bits, as the output does, since a rounding can decide that.
fn Performance.too_loud(self) -> List<Int> {
  loudest = @recording.samples.map(sample => sample.abs()).max() else 0.0
  var notes = Set<Int>()
  for frame in 0..@length {
    heard = @heard_at(frame) else continue
    level = F32(@level(heard, frame, -1) * @level(heard, frame, 1))
    for sample in @recording.between(heard.source, heard.source + 1) {
      if (sample * @notes[heard.note].gain * level).abs() > loudest { notes.add(heard.note) }
    }
  }

  notes.keys().sorted()
}

// Slices, attacks and times are all multiples of `unit` frames, so that they often meet exactly.
fn any_note(
  unit: Int,
  recorded: Int,
  beats: Int,
  length: Int,
  gains: [F32],
  edit rng: random.Rng,
) -> (Note, Int) {
  start = rng.below(recorded / unit)
  end = rng.between(start + 1, recorded / unit)
  var slice = ramp.slice(start * unit, rng.between(start, end - 1) * unit, end * unit)
  if rng.below(4) == 0 { slice.cut = none }

  frame = rng.below(min(length / unit, 8)) * unit
  attack = (frame - 3 * unit).floor_mod(length)
  position = (F64(attack) + 0.98 * (rng.float() - 0.5)).floor_mod(F64(length))
  gain = gains[rng.below(gains.size)]
  (Note { slice, time: position / F64(length) * F64(beats), gain }, attack)
}

// All but one of the recording's samples are multiplied by `softness`.
fn compare(gains: [F32], softness: F32, edit rng: random.Rng) {
  (unit, channels, rate) = ([1, 1, 3, 10, 30][rng.below(5)], rng.between(1, 3), 1000)
  recorded = unit * rng.between(1, 6)
  loud = rng.below(recorded * channels)
  samples = List.filled_by(recorded * channels, i => {
    F32(rng.float() * 2.0 - 1.0) * if i == loud { 1.0 } else { softness }
  })

  recording = Recording.new(samples, channels, rate)

  beats = rng.between(1, 2)
  tempo = if rng.below(2) == 0 { 500 } else { rng.between(400, 999) }
  length = (120 * beats * rate + tempo) / (2 * tempo)
  fade = [0, 1, 2, 5, 40][rng.below(5)]
  drawn =
    List.filled_by(rng.below(5), _ => any_note(unit, recorded, beats, length, gains, edit rng))
  (notes, attacks) = (drawn.map(pair => pair.0), drawn.map(pair => pair.1))

  crowded =
    List.filled_by(notes.size, i => i).filter(i => attacks.count(at => at == attacks[i]) > 1)
  performance = Performance { recording, notes, attacks, length, fade }
  (reason, at_fault) = if crowded.is_empty() {
    (Reason.too_loud, performance.too_loud())
  } else {
    (Reason.same_frame, crowded)
  }

  output = slicer.render(
    recording,
    Pattern { beats, notes },
    F64(tempo),
    fade * 1ms,
  ) catch refusal {
    expect refusal.reason == reason and refusal.notes == at_fault and at_fault.size > 0
    return
  }

  expect at_fault.is_empty() and output.size == length * channels
  for frame in 0..length {
    for channel, sample in performance.samples_at(frame) {
      expect F64(output[frame * channels + channel]).is_near(sample, 1.0e-6)
    }
  }
}

test "any pattern is rendered as the rules say" (seed: u32) {
  var rng = random.new(seed)
  for _ in 0..20 { compare([1.0, 1.0, 1.0, 1.0, 0.7, 0.7, 0.0], 1.0, edit rng) }
}

test "any pattern with raised notes is rendered or refused as the rules say" (seed: u32) {
  var rng = random.new(seed)
  for _ in 0..20 { compare([4.0, 4.0, 1.5, 1.5, 1.01, 1.0, 0.7], 0.2, edit rng) }
}
