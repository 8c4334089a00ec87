// Plays cues as a loop, one slice at a time. All times here are in frames.

import ./patterns { Cue, Gain, Length }
import ./recording { Recording }

// How one note gives way to the next. The first plays `tail` frames from its attack on, and the
// second plays `run_up` frames before its own.
data Join { tail: Size, run_up: Size }

// What's played of a cue: the recording from `start` up to `end`, at the output's frame `onset`.
data Voice { onset: Int, start: Size, end: Size, gain: Gain }

// Returns `length` frames. The cues are in order, and each has a frame of its own.
pub fn play(recording: Recording, cues: [Cue], length: Length) -> List<F32> {
  var output = List.filled(length * recording.channels, F32(0))
  for index in 0..cues.size {
    write(voice_of(cues, index, length), recording, length, edit output)
  }

  output
}

fn voice_of(cues: [Cue], index: Size, length: Length) -> Voice {
  cue = cues[index]
  before = join_after(cues, if index > 0 { index - 1 } else { cues.size - 1 }, length)
  after = join_after(cues, index, length)
  Voice {
    onset: cue.frame - before.run_up,
    start: cue.attack - before.run_up,
    end: cue.attack + after.tail,
    gain: cue.gain,
  }
}

// The first cue follows the last, a loop later.
fn join_after(cues: [Cue], index: Size, length: Length) -> Join {
  first = cues[index]
  (second, lap) = if index + 1 < cues.size { (cues[index + 1], 0) } else { (cues[0], length) }
  join(first, second, second.frame + lap - first.frame)
}

// `distance` is between the two attacks.
fn join(first: Cue, second: Cue, distance: Size) -> Join {
  (whole_tail, whole_run_up) = (first.end - first.attack, second.attack - second.start)
  tail = min(whole_tail, max(distance - whole_run_up, distance.ceil_div(2)))
  Join { tail, run_up: min(whole_run_up, distance - tail) }
}

// A voice that crosses an end of the loop is written in two pieces.
fn write(voice: Voice, recording: Recording, length: Length, edit output: [F32]) {
  for lap in -1..2 {
    onset = voice.onset + lap * length
    (from, to) = (max(onset, 0), min(onset + voice.end - voice.start, length))
    if from >= to { continue }

    sound = recording.between(voice.start + from - onset, voice.start + to - onset)
    scale(sound, voice.gain, edit output[from * recording.channels..to * recording.channels])
  }
}

simd fn scale(sound: [F32], gain: Gain, edit output: [F32]) {
  require sound.size == output.size

  for i, sample in sound { output[i] = sample * gain }
}
