// Patterns of slices, as users edit them. One is checked here once, and turned from beats into
// frames, so that playing it can only fail if a raised note turns out too loud.

part proofs/patterns

import ./pulse { Tempo }
import ./ranking { Cut }
import ./recording { Recording }

// In samples, counting every channel.
pub const max_output_size = 500_000_000

// The frames from `start` up to `end`. Of an analysis's slices, only a lead-in, before the first
// cut, has no `cut`.
pub data Segment { start: Size, end: Size, cut: Cut? }

// Returns the frame of the recording that lands on a note's time.
pub fn Segment.attack(self) -> Size { @cut?.attack else @start }

fn Segment.holds_its_attack(self) -> Bool { @start <= @attack() < @end }

// `time` is in beats from the pattern's start, and `gain` is from 0 to 4.
pub data Note { slice: Segment, time: F64, gain: F32 = 1.0 }

// The notes may be in any order. No field has a range, so that a bad edit is refused when it's
// rendered, and doesn't panic when it's made.
pub data Pattern { beats: Int, notes: List<Note> }

pub table Reason | description: Str {
  bad_length     | "a pattern needs at least one beat"
  too_long       | "the output would have over 500 million samples"
  bad_time       | "a time isn't at least 0 and less than the pattern's length"
  bad_gain       | "a gain isn't from 0 to 4"
  bad_slice      | "a slice is empty, or doesn't lie within the recording"
  bad_attack     | "a slice's attack is outside it"
  same_frame     | "notes land on the same frame"
  too_loud       | "a raised note would be louder than the recording's loudest sample"
}

// `notes` has the index in the pattern of each note that's at fault for this reason.
pub data Refusal { reason: Reason, notes: List<Size> = [] }

Refusal is Shown {
  fn text(self) -> Text {
    if @notes.is_empty() { @reason.description } else { "{@reason.description}: notes {@notes}" }
  }
}

pub type Gain = F32 where 0.0 <= it <= 4.0

// How many frames a rendered loop has.
pub type Length = Int where 1 <= it <= max_output_size

// A note that has been checked. It plays the recording from `start` up to `end`, so that `attack`
// lands on the output's `frame`. `note` is its index in the pattern.
pub data Cue { note: Size, frame: Size, start: Size, attack: Size, end: Size, gain: Gain }
  where start <= attack < end

// The cues are in order, each on a frame of its own, and they lie within the recording.
pub spec fn are_playable(cues: [Cue], length: Int, recorded: Int) -> Bool {
  (every cue in cues {
    cue.note < cues.size and cue.frame < length and cue.end <= recorded
  })
    and every j in 0..cues.size {
      every i in 0..j { cues[i].frame < cues[j].frame }
    }
}

// The frame that's nearest to a time, when the beats divide `length` frames evenly.
pub spec fn landing(time: F64, beats: F64, length: Length) -> Int {
  ((time * F64(length) / beats).round().to_int(low: 0) else 0) % length
}

pub spec fn is_cue_of(cue: Cue, note: Note, beats: F64, length: Length) -> Bool {
  cue.frame == landing(note.time, beats, length)
    and cue.start == note.slice.start
    and cue.attack == note.slice.attack()
    and cue.end == note.slice.end
    and identical(cue.gain, note.gain)
}

// Whether a note is too loud only shows as it's played, so that's left to playback.
pub spec fn is_at_fault(
  pattern: Pattern,
  index: Int,
  reason: Reason,
  recorded: Int,
  length: Length,
) -> Bool {
  Note { slice, time, gain } = pattern.notes.get(index) else return false
  beats = F64(pattern.beats)
  match reason {
    :bad_length | :too_long | :too_loud => false
    :bad_time => not (0.0 <= time < beats)
    :bad_gain => not (0.0 <= gain <= 4.0)
    :bad_slice => slice.end <= slice.start or slice.end > recorded
    :bad_attack => slice.attack() < slice.start or slice.attack() >= slice.end
    :same_frame => any other in 0..pattern.notes.size {
      other != index
        and landing(pattern.notes[other].time, beats, length) == landing(time, beats, length)
    }
  }
}

pub spec fn is_faultless(pattern: Pattern, recorded: Int, length: Length) -> Bool {
  every reason: Reason {
    every i in 0..pattern.notes.size { not is_at_fault(pattern, i, reason, recorded, length) }
  }
}

// The refusal names at least one note, and exactly those that are at fault for its reason.
pub spec fn is_fair(refusal: Refusal, pattern: Pattern, recorded: Int, length: Length) -> Bool {
  refusal.notes.size > 0 and every i: Size {
    refusal.notes.has(i) == is_at_fault(pattern, i, refusal.reason, recorded, length)
  }
}

// The gain is above 1, and takes a sample of these frames past the recording's peak.
pub spec fn overshoots(recording: Recording, start: Int, end: Int, gain: F32) -> Bool {
  gain > 1.0 and any i in 0..recording.samples.size {
    start * recording.channels <= i < end * recording.channels
      and (recording.samples[i] * gain).abs() > recording.peak
  }
}

// The notes' slices cover the recording in order, and each lands where it was, at full gain.
pub spec fn is_unedited(pattern: Pattern, length: Length) -> Bool {
  (notes, beats) = (pattern.notes, F64(pattern.beats))
  notes.size > 0
    and notes[0].slice.start == 0
    and notes[notes.size - 1].slice.end == length
    and (every i in 1..notes.size { notes[i].slice.start == notes[i - 1].slice.end })
    and every note in notes { is_in_place(note, beats, length) }
}

pub spec fn is_in_place(note: Note, beats: F64, length: Length) -> Bool {
  note.slice.start <= note.slice.attack() < note.slice.end <= length
    and identical(note.gain, F32(1))
    and 0.0 <= note.time < beats
    and landing(note.time, beats, length) == note.slice.attack()
}

// The same, of cues.
pub spec fn are_unedited(cues: [Cue], length: Int) -> Bool {
  cues.size > 0
    and cues[0].start == 0
    and cues[cues.size - 1].end == length
    and (every i in 1..cues.size { cues[i].start == cues[i - 1].end })
    and every cue in cues { cue.frame == cue.attack and identical(cue.gain, F32(1)) }
}

// Returns a note for each slice of a recording of `frames` frames, at the time that it was played.
pub fn as_recorded(slices: [Segment], frames: Size, beats: Int) -> Pattern {
  Pattern { beats, notes: slices.map(slice => note_for(slice, frames, beats)) }
}

// With a very short minimum gap, a cut can back up past another's attack. The sliver between the
// two has no hit in it, so it's played as a lead-in is.
fn note_for(found: Segment, frames: Size, beats: Int) -> Note {
  claim result.slice.start == found.start and result.slice.end == found.end
  claim if beats >= 1 and found.start < found.end <= frames <= max_output_size {
    is_in_place(result, F64(beats), frames)
  }

  slice = if found.holds_its_attack() { found } else { Segment { ..found, cut: none } }
  proof time_leads_back(slice.attack(), frames, beats)
  Note { slice, time: F64(slice.attack()) * F64(beats) / F64(frames) }
}

// Returns how many frames the pattern lasts at a tempo.
pub fn length_of(pattern: Pattern, recording: Recording, tempo: Tempo) -> Length fails Refusal {
  if pattern.beats < 1 { fail Refusal { reason: :bad_length } }

  exact = F64(pattern.beats) * F64(60 * recording.sample_rate) / tempo
  exact.round().to_int(0, max_output_size / recording.channels)
    else fail Refusal { reason: :too_long }
}

// Returns a cue for each note, in the order that they're played.
pub fn cues_of(pattern: Pattern, recording: Recording, length: Length) -> List<Cue> fails Refusal {
  claim if succeeds { is_faultless(pattern, recording.frames, length) }
  claim if fails Refusal(refusal) { is_fair(refusal, pattern, recording.frames, length) }
  claim if length == recording.frames and is_unedited(pattern, length) {
    succeeds and are_unedited(result, length)
  }

  claim if succeeds { are_playable(result, length, recording.frames) }
  claim if succeeds {
    every note in pattern.notes {
      any cue in result { is_cue_of(cue, note, F64(pattern.beats), length) }
    }
  }

  claim if succeeds {
    every cue in result {
      cue.note < pattern.notes.size
        and is_cue_of(cue, pattern.notes[cue.note], F64(pattern.beats), length)
    }
  }

  proof unedited_is_in_order(pattern, length)
  Pattern { beats, notes } = pattern
  check(:bad_time, notes.map(note => 0.0 <= note.time < F64(beats)))
  check(:bad_gain, notes.map(note => 0.0 <= note.gain <= 4.0))
  check(:bad_slice, notes.map(note => note.slice.start < note.slice.end <= recording.frames))
  check(:bad_attack, notes.map(note => note.slice.holds_its_attack()))

  frames = notes.map(note => frame_of(note.time, beats, length))
  order = List.filled_by(notes.size, i => i).sorted_by(i => frames[i])
  check(:same_frame, are_alone(frames, order))
  prove if is_unedited(pattern, length) {
    every i in 0..order.size { order[i] == i }
  } by {
    prove every j in 0..order.size {
      every i in 0..j { frames[i] < frames[j] }
    }

    rising_indexes(order)
  }

  order.map(i => cue_for(notes[i], i, frames[i]))
}

// Takes a verdict for each note, and refuses those that aren't good, if there are any.
pub fn check(reason: Reason, is_good: [Bool]) fails Refusal {
  claim succeeds == every i in 0..is_good.size { is_good[i] }
  claim if fails Refusal(refusal) {
    refusal.reason == reason and refusal.notes.size > 0 and every i: Size {
      refusal.notes.has(i) == (i < is_good.size and not is_good[i])
    }
  }

  if not is_good.has(false) { return }

  indexes: List<Size> = List.filled_by(is_good.size, i => i)
  fail Refusal { reason, notes: indexes.filter(i => not is_good[i]) }
}

// The beats divide the loop evenly, and its end is its start.
fn frame_of(time: F64, beats: Int, length: Length) -> Size {
  proved require beats >= 1 and 0.0 <= time < F64(beats)

  claim result < length and result == landing(time, F64(beats), length)

  exact = time * F64(length) / F64(beats)
  prove 0.0 <= exact <= 1.0e9
  prove exact.round().to_int(low: 0) is not none
  nearest = exact.round().to_int(low: 0) else never
  nearest % length
}

fn cue_for(note: Note, index: Size, frame: Size) -> Cue {
  proved require note.slice.holds_its_attack() and 0.0 <= note.gain <= 4.0

  Note { slice, gain, .. } = note
  Cue { note: index, frame, start: slice.start, attack: slice.attack(), end: slice.end, gain }
}

// Returns whether each frame differs from all the others. `order` has their indexes, by frame.
fn are_alone(frames: [Size], order: [Int]) -> List<Bool> {
  proved require order.size == frames.size and every i in order { 0 <= i < frames.size }
  proved require every i in 0..frames.size { order.has(i) }
  proved require every j in 0..order.size {
    every i in 0..j {
      order[i] != order[j] and frames[order[i]] <= frames[order[j]]
    }
  }

  claim result.size == frames.size
  claim every i in 0..frames.size {
    result[i] == every other in 0..frames.size { other == i or frames[other] != frames[i] }
  }

  var is_alone = List.filled(frames.size, true)
  for rank, index in order {
    invariant every k in 0..rank {
      is_alone[order[k]]
        == every other in 0..order.size { other == k or frames[order[other]] != frames[order[k]] }
    }

    is_alone[index] = (rank == 0 or frames[order[rank - 1]] < frames[index])
      and (rank + 1 == order.size or frames[index] < frames[order[rank + 1]])
  }

  is_alone
}
