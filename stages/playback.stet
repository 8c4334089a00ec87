// Plays cues as a loop, one slice at a time. All times here are in frames.

part proofs/playback

import ./patterns { Cue, Gain, Length, Refusal, max_output_size, overshoots }
import ./recording { ChannelCount, Recording }

// How much of a sample a fade leaves.
type Level = F32 where 0.0 <= it <= 1.0

// How one note gives way to the next. The first plays `tail` frames from its attack on, and the
// second plays `run_up` frames before its own. It's seamless if the sound carries straight on.
data Join { tail: Size, run_up: Size, is_seamless: Bool }

// What's played of a cue: the recording from `start` up to `end`, at the output's frame `onset`.
data Voice {
  note: Size,
  onset: Int,
  start: Size,
  end: Size,
  gain: Gain,
  fade_in: Size,
  fade_out: Size,
} where -2 * max_output_size <= onset <= 2 * max_output_size and start + fade_in < end - fade_out

// The voices are in order, one at a time, and they lie within the recording.
spec fn take_turns(voices: [Voice], recorded: Int) -> Bool {
  (every voice in voices { voice.end <= recorded })
    and every i in 1..voices.size { voices[i - 1].finish() <= voices[i].onset }
}

// Returns the output's frame after its last.
fn Voice.finish(self) -> Int { @onset + @end - @start }

// The output's frames from `from` up to `to` are the recording's, `delay` frames later, at a gain.
pub spec fn plays(
  output: [F32],
  from: Int,
  to: Int,
  recording: Recording,
  delay: Int,
  gain: F32,
) -> Bool {
  channels = recording.channels
  has_copy(output, from * channels, to * channels, recording.samples, delay * channels, gain)
}

// The same, in samples.
pub spec fn has_copy(
  output: [F32],
  from: Int,
  to: Int,
  sound: [F32],
  delay: Int,
  gain: F32,
) -> Bool {
  every i in from..to {
    0 <= i < output.size
      and 0 <= i - delay < sound.size
      and identical(output[i], sound[i - delay] * gain)
  }
}

pub spec fn has_attack(output: [F32], cue: Cue, recording: Recording) -> Bool {
  plays(output, cue.frame, cue.frame + 1, recording, cue.frame - cue.attack, cue.gain)
}

// The output has all of the voice that's between its fades and within the loop.
spec fn has_voice(output: [F32], voice: Voice, recording: Recording, length: Int) -> Bool {
  (from, to) = (max(voice.onset + voice.fade_in, 0), min(voice.finish() - voice.fade_out, length))
  plays(output, from, to, recording, voice.onset - voice.start, voice.gain)
}

pub spec fn are_within(samples: [F32], peak: F32) -> Bool {
  peak >= 0.0 and every sample in samples { sample.abs() <= peak and sample.abs() <= 1.0e9 }
}

// The voice plays part of the cue, with its attack unfaded and on its frame.
spec fn is_voice_of(voice: Voice, cue: Cue) -> Bool {
  voice.note == cue.note
    and identical(voice.gain, cue.gain)
    and voice.onset - voice.start == cue.frame - cue.attack
    and cue.start <= voice.start
    and voice.start + voice.fade_in <= cue.attack < voice.end - voice.fade_out
    and voice.end <= cue.end
}

spec fn is_to_blame(note: Int, voices: [Voice], recording: Recording) -> Bool {
  any voice in voices {
    voice.note == note and overshoots(recording, voice.start, voice.end, voice.gain)
  }
}

// Returns `length` frames. The cues are in order, and each has a frame of its own. It refuses
// the notes that would play a sample that's louder than the recording's peak.
pub fn play(recording: Recording, cues: [Cue], length: Length, fade: Int) -> List<F32>
    fails Refusal {
  proved require length * recording.channels <= max_output_size
  proved require fade >= 0 and patterns.are_playable(cues, length, recording.frames)

  claim if succeeds { result.size == length * recording.channels }
  claim if succeeds {
    every cue in cues { has_attack(result, cue, recording) }
  }

  claim if succeeds { are_within(result, recording.peak) }
  claim if fails Refusal(refusal) {
    refusal.reason == :too_loud and refusal.notes.size > 0 and every note in refusal.notes {
      any cue in cues {
        cue.note == note and overshoots(recording, cue.start, cue.end, cue.gain)
      }
    }
  }

  claim if length == recording.frames and patterns.are_unedited(cues, length) {
    succeeds and identical(result, recording.samples)
  }

  voices = voices_of(cues, length, recording.frames, fade)
  var fits = List.filled(cues.size, true)
  laps = wrapped(voices, length)
  prove every voice in laps {
    any cue in cues {
      cue.note == voice.note
        and identical(cue.gain, voice.gain)
        and cue.start <= voice.start
        and voice.end <= cue.end
    }
  }

  output = write(laps, recording, length, edit fits)
  prove every voice in laps {
    if overshoots(recording, voice.start, voice.end, voice.gain) {
      any cue in cues {
        cue.note == voice.note and overshoots(recording, cue.start, cue.end, cue.gain)
      }
    }
  }

  patterns.check(:too_loud, fits)
  prove every i in 0..cues.size { has_attack(output, cues[i], recording) } by {
    attack_is_heard(cues[i], voices[i], recording, length, output)
  }

  prove if length == recording.frames and patterns.are_unedited(cues, length) {
    identical(output, recording.samples)
  } by {
    copies_up_to(voices.size - 1, voices, recording, output)
  }

  output
}

// Returns what's played of each cue.
fn voices_of(cues: [Cue], length: Length, recorded: Size, fade: Int) -> List<Voice> {
  proved require fade >= 0 and patterns.are_playable(cues, length, recorded)

  claim result.size == cues.size and take_turns(result, recorded)
  claim every voice in result { -length <= voice.onset < length }
  claim if cues.size > 0 { result[cues.size - 1].finish() <= result[0].onset + length }
  claim every i in 0..cues.size { is_voice_of(result[i], cues[i]) }
  claim if length == recorded and patterns.are_unedited(cues, length) {
    every i in 0..cues.size {
      result[i].start == cues[i].start and result[i].end == cues[i].end and is_untouched(result[i])
    }
  }

  joins = List.filled_by(cues.size, index => join_after(cues, index, length, recorded))
  prove if length == recorded and patterns.are_unedited(cues, length) {
    every i in 0..cues.size {
      joins[i].is_seamless and joins[i].tail == cues[i].end - cues[i].attack
    }
  }

  List.filled_by(cues.size, index => {
    previous = if index > 0 { index - 1 } else { cues.size - 1 }
    voice_of(cues[index], joins[previous], joins[index], fade)
  })
}

// The first cue follows the last, a loop later.
fn join_after(cues: [Cue], index: Size, length: Length, recorded: Size) -> Join {
  proved require index < cues.size and patterns.are_playable(cues, length, recorded)

  first = cues[index]
  (second, lap) = if index + 1 < cues.size { (cues[index + 1], 0) } else { (cues[0], length) }
  join(first, second, second.frame + lap - first.frame, recorded)
}

// `distance` is between the two attacks, and `recorded` is the recording's length.
fn join(first: Cue, second: Cue, distance: Size, recorded: Size) -> Join {
  proved require distance >= 1

  (whole_tail, whole_run_up) = (first.end - first.attack, second.attack - second.start)
  tail = min(whole_tail, max(distance - whole_run_up, distance.ceil_div(2)))
  run_up = min(whole_run_up, distance - tail)
  next_frame = if first.attack + tail == recorded { 0 } else { first.attack + tail }
  is_seamless =
    tail + run_up == distance and first.gain == second.gain and second.attack - run_up == next_frame
  Join { tail, run_up, is_seamless }
}

// Neither fade touches the attack's own frame.
fn voice_of(cue: Cue, before: Join, after: Join, fade: Int) -> Voice {
  proved require fade >= 0 and cue.frame <= max_output_size and before.run_up <= max_output_size
  proved require before.run_up <= cue.attack and 1 <= after.tail <= cue.end - cue.attack

  Voice {
    note: cue.note,
    onset: cue.frame - before.run_up,
    start: cue.attack - before.run_up,
    end: cue.attack + after.tail,
    gain: cue.gain,
    fade_in: if before.is_seamless { 0 } else { min(fade, before.run_up) },
    fade_out: if after.is_seamless { 0 } else { min(fade, after.tail - 1) },
  }
}

// Adds the voices that can reach into the loop from the laps before and after it.
fn wrapped(voices: [Voice], length: Length) -> List<Voice> {
  proved require every voice in voices { -length <= voice.onset < length }

  if voices.is_empty() { return [] }

  (first, last) = (voices[0], voices[voices.size - 1])
  [Voice { ..last, onset: last.onset - length }]
    + voices
    + [Voice { ..first, onset: first.onset + length }]
}

// The output is written in order, since clearing it first would take half as long again. A note
// that turns out too loud has its place in `fits` set to false.
fn write(voices: [Voice], recording: Recording, length: Length, edit fits: [Bool]) -> List<F32> {
  proved require length * recording.channels <= max_output_size
  proved require take_turns(voices, recording.frames)
  proved require every voice in voices { voice.note < fits.size }
  proved require not fits.has(false)

  claim result.size == length * recording.channels
  claim every voice in voices { has_voice(result, voice, recording, length) }
  claim if not fits.has(false) { are_within(result, recording.peak) }
  claim every note in 0..fits.size { fits[note] or is_to_blame(note, voices, recording) }

  var output = List<F32>()
  output.reserve_exact(length * recording.channels)
  for index, voice in voices {
    invariant output.size
      <= if index == 0 {
        0
      } else {
        voices[index - 1].finish().clamp(0, length) * recording.channels
      }

    // A voice is never written over.
    invariant every i in 0..index { has_voice(output, voices[i], recording, length) }
    invariant if not fits.has(false) { are_within(output, recording.peak) }

    if not append(voice, recording, length, edit output) { fits[voice.note] = false }
  }

  output.grow_to(length * recording.channels, 0.0)
  output
}

// Adds the part of a voice that's within the loop, after any silence that comes before it. Returns
// false if it's louder than the recording's peak, which only a raised voice can be.
simd fn append(voice: Voice, recording: Recording, length: Length, edit output: List<F32>) -> Bool {
  proved require voice.end <= recording.frames
  proved require length * recording.channels <= max_output_size
  proved require output.size <= voice.onset.clamp(0, length) * recording.channels

  claim output.size <= voice.finish().clamp(0, length) * recording.channels
  claim output.size >= old output.size
    and every i in 0..old output.size { identical(output[i], (old output)[i]) }
  claim has_voice(output, voice, recording, length)
  claim if result and are_within(old output, recording.peak) { are_within(output, recording.peak) }
  claim result or overshoots(recording, voice.start, voice.end, voice.gain)

  (from, to) = (max(voice.onset, 0), min(voice.finish(), length))
  if from >= to { return true }

  (start, end) = (voice.start + from - voice.onset, voice.start + to - voice.onset)
  output.grow_to(from * recording.channels, 0.0)
  fits_unfaded = push_scaled(recording.between(start, end), voice.gain, recording.peak, edit output)
  edit sound = output[from * recording.channels..]
  fade_ends(voice, start, end, recording.channels, edit sound)

  // What was too loud may have been faded since.
  fits_unfaded or sound.all(sample => sample.abs() <= recording.peak)
}

// Adds samples at a gain, and returns whether they're still within `peak`. Raised ones are tested
// as they're copied, since reading them again would take half as long again.
inline fn push_scaled(samples: [F32], gain: Gain, peak: F32, edit output: List<F32>) -> Bool {
  proved require peak <= 1.0e9 and are_within(samples, peak)

  claim output.size == old output.size + samples.size
  claim every i in 0..old output.size { identical(output[i], (old output)[i]) }
  claim has_copy(output, old output.size, output.size, samples, old output.size, gain)
  claim if result and are_within(old output, peak) { are_within(output, peak) }
  claim result or (gain > 1.0 and any sample in samples { (sample * gain).abs() > peak })

  if gain <= 1.0 {
    proof never_amplifies(gain)
    for sample in samples { output.push(sample * gain) }
    return true
  }

  var is_over: u32 = 0
  for sample in samples {
    output.push(sample * gain)
    is_over |= if (sample * gain).abs() <= peak { 0 } else { 1 }
  }

  is_over == 0
}

// `sound` has the voice's frames from the recording's `start` up to `end`.
fn fade_ends(voice: Voice, start: Size, end: Size, channels: ChannelCount, edit sound: [F32]) {
  proved require voice.start <= start <= end <= voice.end and sound.size == (end - start) * channels

  spec steady_from = (voice.start + voice.fade_in - start) * channels
  spec steady_to = (voice.end - voice.fade_out - start) * channels

  claim every i in 0..sound.size {
    if steady_from <= i < steady_to { identical(sound[i], (old sound)[i]) }
  }

  claim every peak: F32 {
    if are_within(old sound, peak) { are_within(sound, peak) }
  }

  for frame in start..min(voice.start + voice.fade_in, end) {
    level = level_at(frame - voice.start, voice.fade_in)
    scale_frame(frame - start, level, channels, edit sound)
  }

  for frame in max(voice.end - voice.fade_out, start)..end {
    level = level_at(voice.end - 1 - frame, voice.fade_out)
    scale_frame(frame - start, level, channels, edit sound)
  }
}

fn level_at(step: Size, steps: Size) -> Level {
  proved require step < steps

  F32(step) / F32(steps)
}

fn scale_frame(frame: Size, level: Level, channels: ChannelCount, edit sound: [F32]) {
  proved require (frame + 1) * channels <= sound.size

  claim every i in 0..sound.size {
    is_inside = frame * channels <= i < (frame + 1) * channels
    identical(sound[i], if is_inside { (old sound)[i] * level } else { (old sound)[i] })
  }

  claim every peak: F32 {
    if are_within(old sound, peak) { are_within(sound, peak) }
  }

  proof never_amplifies(level)
  for edit sample in sound[frame * channels..(frame + 1) * channels] { sample *= level }
}
