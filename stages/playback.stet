// Plays cues as a loop, one slice at a time. All times here are in frames.

import ./patterns { Cue, Gain, Length }
import ./recording { ChannelCount, Recording }

// How one note gives way to the next. The first plays `tail` frames from its attack on, and the
// second plays `run_up` frames before its own. It's seamless if the sound carries straight on.
data Join { tail: Size, run_up: Size, is_seamless: Bool }

// What's played of a cue: the recording from `start` up to `end`, at the output's frame `onset`.
data Voice { onset: Int, start: Size, end: Size, gain: Gain, fade_in: Size, fade_out: Size }

// Returns `length` frames. The cues are in order, and each has a frame of its own.
pub fn play(recording: Recording, cues: [Cue], length: Length, fade: Int) -> List<F32> {
  joins = List.filled_by(cues.size, index => join_after(cues, index, length, recording.frames))
  var output = List.filled(length * recording.channels, F32(0))
  for index in 0..cues.size {
    voice = voice_of(
      cues[index],
      joins[if index > 0 { index - 1 } else { cues.size - 1 }],
      joins[index],
      fade,
    )
    write(voice, recording, length, edit output)
    fade_ends(voice, recording.channels, length, edit output)
  }

  output
}

// The first cue follows the last, a loop later.
fn join_after(cues: [Cue], index: Size, length: Length, recorded: Size) -> Join {
  first = cues[index]
  (second, lap) = if index + 1 < cues.size { (cues[index + 1], 0) } else { (cues[0], length) }
  join(first, second, second.frame + lap - first.frame, recorded)
}

// `distance` is between the two attacks, and `recorded` is the recording's length.
fn join(first: Cue, second: Cue, distance: Size, recorded: Size) -> Join {
  (whole_tail, whole_run_up) = (first.end - first.attack, second.attack - second.start)
  tail = min(whole_tail, max(distance - whole_run_up, distance.ceil_div(2)))
  run_up = min(whole_run_up, distance - tail)
  next_frame = if first.attack + tail == recorded { 0 } else { first.attack + tail }
  is_seamless =
    tail + run_up == distance and first.gain == second.gain and second.attack - run_up == next_frame
  Join { tail, run_up, is_seamless }
}

// Neither fade touches the attack's own frame.
fn voice_of(cue: Cue, before: Join, after: Join, fade: Int) -> Voice {
  Voice {
    onset: cue.frame - before.run_up,
    start: cue.attack - before.run_up,
    end: cue.attack + after.tail,
    gain: cue.gain,
    fade_in: if before.is_seamless { 0 } else { min(fade, before.run_up) },
    fade_out: if after.is_seamless { 0 } else { min(fade, after.tail - 1) },
  }
}

// A voice that crosses an end of the loop is written in two pieces.
fn write(voice: Voice, recording: Recording, length: Length, edit output: [F32]) {
  for lap in -1..2 {
    onset = voice.onset + lap * length
    (from, to) = (max(onset, 0), min(onset + voice.end - voice.start, length))
    if from >= to { continue }

    sound = recording.between(voice.start + from - onset, voice.start + to - onset)
    scale(sound, voice.gain, edit output[from * recording.channels..to * recording.channels])
  }
}

simd fn scale(sound: [F32], gain: Gain, edit output: [F32]) {
  require sound.size == output.size

  for i, sample in sound { output[i] = sample * gain }
}

fn fade_ends(voice: Voice, channels: ChannelCount, length: Length, edit output: [F32]) {
  last = voice.onset + voice.end - voice.start - 1
  for (edge, direction, frames) in [(voice.onset, 1, voice.fade_in), (last, -1, voice.fade_out)] {
    for step in 0..frames {
      frame = (edge + direction * step).floor_mod(length)
      level = F32(step) / F32(frames)
      for edit sample in output[frame * channels..(frame + 1) * channels] { sample *= level }
    }
  }
}
