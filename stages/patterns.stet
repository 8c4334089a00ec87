// Patterns of slices, as users edit them. One is checked here once, and turned from beats into
// frames, so that playing it can't fail.

import ./pulse { Tempo }
import ./ranking { Cut }
import ./recording { Recording }

pub const max_samples = 500_000_000

// The frames from `start` up to `end`. Of an analysis's slices, only a lead-in, before the first
// cut, has no `cut`.
pub data Segment { start: Size, end: Size, cut: Cut? }

// Returns the frame of the recording that lands on a note's time.
pub fn Segment.attack(self) -> Size { @cut?.attack else @start }

fn Segment.holds_its_attack(self) -> Bool { @start <= @attack() < @end }

// `time` is in beats from the pattern's start, and `gain` is from 0 to 1.
pub data Note { slice: Segment, time: F64, gain: F32 = 1.0 }

// The notes may be in any order. No field has a range, so that a bad edit is refused when it's
// rendered, and doesn't panic when it's made.
pub data Pattern { beats: Int, notes: List<Note> }

pub table Reason | description: Str {
  bad_length     | "a pattern needs at least one beat"
  too_long       | "the output would have over 500 million samples"
  bad_time       | "a time isn't at least 0 and less than the pattern's length"
  bad_gain       | "a gain isn't from 0 to 1"
  bad_slice      | "a slice is empty, or doesn't lie within the recording"
  bad_attack     | "a slice's attack is outside it"
  same_frame     | "notes land on the same frame"
}

// `notes` has the index in the pattern of each note that's at fault for this reason.
pub data Refusal { reason: Reason, notes: List<Size> = [] }

Refusal is Shown {
  fn text(self) -> Text {
    if @notes.is_empty() { @reason.description } else { "{@reason.description}: notes {@notes}" }
  }
}

pub type Gain = F32 where 0.0 <= it <= 1.0

// How many frames a rendered loop has.
pub type Length = Int where 1 <= it <= max_samples

// A note that has been checked. It plays the recording from `start` up to `end`, so that `attack`
// lands on the output's `frame`.
pub data Cue { frame: Size, start: Size, attack: Size, end: Size, gain: Gain }
  where start <= attack < end

// The cues are in order, each on a frame of its own, and they lie within the recording.
pub spec fn are_playable(cues: [Cue], length: Int, recorded: Int) -> Bool {
  (every cue in cues { cue.frame < length and cue.end <= recorded }) and every j in 0..cues.size {
    every i in 0..j { cues[i].frame < cues[j].frame }
  }
}

// The frame that's nearest to a time, when the beats divide `length` frames evenly.
pub spec fn landing(time: F64, beats: F64, length: Length) -> Int {
  ((time * F64(length) / beats).round().to_int(low: 0) else 0) % length
}

pub spec fn is_cue_of(cue: Cue, note: Note, beats: F64, length: Length) -> Bool {
  cue.frame == landing(note.time, beats, length)
    and cue.start == note.slice.start
    and cue.attack == note.slice.attack()
    and cue.end == note.slice.end
    and identical(cue.gain, note.gain)
}

// Returns a note for each slice of a recording of `frames` frames, at the time that it was played.
pub fn as_recorded(slices: [Segment], frames: Size, beats: Int) -> Pattern {
  Pattern { beats, notes: slices.map(slice => note_for(slice, frames, beats)) }
}

// With a very short minimum gap, a cut can back up past another's attack. The sliver between the
// two has no hit in it, so it's played as a lead-in is.
fn note_for(found: Segment, frames: Size, beats: Int) -> Note {
  slice = if found.holds_its_attack() { found } else { Segment { ..found, cut: none } }
  Note { slice, time: F64(slice.attack()) * F64(beats) / F64(frames) }
}

// Returns how many frames the pattern lasts at a tempo.
pub fn length_of(pattern: Pattern, recording: Recording, tempo: Tempo) -> Length fails Refusal {
  if pattern.beats < 1 { fail Refusal { reason: :bad_length } }

  exact = F64(pattern.beats) * F64(60 * recording.sample_rate) / tempo
  exact.round().to_int(0, max_samples / recording.channels) else fail Refusal { reason: :too_long }
}

// Returns a cue for each note, in the order that they're played.
pub fn cues_of(pattern: Pattern, recording: Recording, length: Length) -> List<Cue> fails Refusal {
  claim if succeeds { are_playable(result, length, recording.frames) }
  claim if succeeds {
    every note in pattern.notes {
      any cue in result { is_cue_of(cue, note, F64(pattern.beats), length) }
    }
  }

  Pattern { beats, notes } = pattern
  check(:bad_time, notes.map(note => 0.0 <= note.time < F64(beats)))
  check(:bad_gain, notes.map(note => 0.0 <= note.gain <= 1.0))
  check(:bad_slice, notes.map(note => note.slice.start < note.slice.end <= recording.frames))
  check(:bad_attack, notes.map(note => note.slice.holds_its_attack()))

  frames = notes.map(note => frame_of(note.time, beats, length))
  var cues = List.filled_by(notes.size, i => cue_for(notes[i], frames[i]))
  cues.sort_by(cue => cue.frame)
  crowded = shared_frames(cues)
  check(:same_frame, frames.map(frame => not crowded.has(frame)))
  cues
}

// Takes a verdict for each note, and refuses those that aren't good, if there are any.
fn check(reason: Reason, is_good: [Bool]) fails Refusal {
  claim succeeds == every i in 0..is_good.size { is_good[i] }

  if not is_good.has(false) { return }

  indexes: List<Size> = List.filled_by(is_good.size, i => i)
  fail Refusal { reason, notes: indexes.filter(i => not is_good[i]) }
}

// The beats divide the loop evenly, and its end is its start.
fn frame_of(time: F64, beats: Int, length: Length) -> Size {
  proved require beats >= 1 and 0.0 <= time < F64(beats)

  claim result < length and result == landing(time, F64(beats), length)

  exact = time * F64(length) / F64(beats)
  prove 0.0 <= exact <= 1.0e9
  prove exact.round().to_int(low: 0) is not none
  nearest = exact.round().to_int(low: 0) else never
  nearest % length
}

fn cue_for(note: Note, frame: Size) -> Cue {
  proved require note.slice.holds_its_attack() and 0.0 <= note.gain <= 1.0

  Note { slice, gain, .. } = note
  Cue { frame, start: slice.start, attack: slice.attack(), end: slice.end, gain }
}

fn shared_frames(cues: [Cue]) -> Set<Size> {
  proved require every j in 0..cues.size {
    every i in 0..j { cues[i].frame <= cues[j].frame }
  }

  claim every j in 0..cues.size {
    every i in 0..j {
      if cues[i].frame == cues[j].frame { result.has(cues[j].frame) }
    }
  }

  var frames = Set<Size>()
  for i in 1..cues.size {
    if cues[i - 1].frame == cues[i].frame { frames.add(cues[i].frame) }
  }

  frames
}
