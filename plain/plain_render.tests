// The plain version of `render`, which the tests compare it with. It goes a frame at a time, in the
// words of the rules.

import slicer { Note, Recording, Segment }

// The frame `source` of the recording, played by the note at index `note` on one lap of the loop.
data Heard { note: Size, lap: Int, source: Int }

// `attacks` has the frame that each note's attack lands on.
pub data Performance { recording: Recording, notes: [Note], attacks: [Int], length: Int, fade: Int }

fn attack_of(slice: Segment) -> Int {
  if slice.cut is some(cut) { cut.attack } else { slice.start }
}

// Returns what a note would play at a frame if it were alone.
fn Performance.solo(self, note: Size, lap: Int, frame: Int) -> Heard? {
  slice = @notes[note].slice
  source = attack_of(slice) + frame - (@attacks[note] + lap * @length)
  if slice.start <= source < slice.end { Heard { note, lap, source } } else { none }
}

// Only the notes on either side of a frame can sound there. The earlier has the first half of the
// way between their attacks, and the later has the rest, but each can use what the other doesn't.
fn Performance.heard_at(self, frame: Int) -> Heard? {
  indexes = List.filled_by(@notes.size, i => i)
  last = try indexes.min_by(i => (frame - @attacks[i]).floor_mod(@length))
  next = try indexes.min_by(i => (@attacks[i] - frame - 1).floor_mod(@length))
  since = (frame - @attacks[last]).floor_mod(@length)
  until = (@attacks[next] - frame - 1).floor_mod(@length) + 1

  ringing = @solo(last, (frame - since).floor_div(@length), frame)
  coming = @solo(next, (frame + until).floor_div(@length), frame)
  if since < until { ringing else coming } else { coming else ringing }
}

// Walks from a frame to the start or the end of what's played of its slice, and returns the level
// that the fade there gives that frame.
fn Performance.level(self, heard: Heard, frame: Int, direction: Int) -> F64 {
  for step in 0..@fade {
    beyond = @heard_at(frame + direction * (step + 1))
    edge = heard.source + direction * step
    if beyond is some(other) {
      if other.note == heard.note and other.lap == heard.lap { continue }

      is_next_frame = other.source == (edge + direction).floor_mod(@recording.frames)
      if is_next_frame and @notes[other.note].gain == @notes[heard.note].gain { return 1.0 }
    }

    frames = min(@fade, (edge - attack_of(@notes[heard.note].slice)).abs())
    return if step < frames { F64(step) / F64(frames) } else { 1.0 }
  }

  1.0
}

pub fn Performance.samples_at(self, frame: Int) -> List<F64> {
  heard = @heard_at(frame) else return List.filled(@recording.channels, 0.0)
  gain = F64(@notes[heard.note].gain) * @level(heard, frame, -1) * @level(heard, frame, 1)
  @recording.between(heard.source, heard.source + 1).map(sample => F64(sample) * gain)
}

// Returns the notes that play a sample that's louder than the recording's loudest. It works in
// 32 bits, as the output does, since a rounding can decide that.
pub fn Performance.too_loud(self) -> List<Int> {
  loudest = @recording.samples.map(sample => sample.abs()).max() else 0.0
  var notes = Set<Int>()
  for frame in 0..@length {
    heard = @heard_at(frame) else continue
    level = F32(@level(heard, frame, -1) * @level(heard, frame, 1))
    for sample in @recording.between(heard.source, heard.source + 1) {
      if (sample * @notes[heard.note].gain * level).abs() > loudest { notes.add(heard.note) }
    }
  }

  notes.keys().sorted()
}
