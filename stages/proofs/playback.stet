// The lemmas behind playback's claims.

part of playback

proof fn attack_is_heard(
  cue: Cue,
  voice: Voice,
  recording: Recording,
  length: Length,
  output: [F32],
) {
  require has_voice(output, voice, recording, length), is_voice_of(voice, cue), cue.frame < length

  claim has_attack(output, cue, recording)
}

// Not even rounding makes a sample louder.
proof fn never_amplifies(gain: Level) {
  claim every sample: F32 {
    if sample.abs() <= 1.0e9 { (sample * gain).abs() <= sample.abs() }
  } by {
    if sample >= 0.0 {
      prove sample * gain <= sample * 1.0
      prove 0.0 <= sample * gain <= sample
    } else {
      prove sample * gain >= sample * 1.0
      prove sample <= sample * gain <= 0.0
    }
  }
}

spec fn is_untouched(voice: Voice) -> Bool {
  voice.onset == voice.start
    and voice.fade_in == 0
    and voice.fade_out == 0
    and identical(voice.gain, F32(1))
}

// Untouched voices that follow each other from frame 0 give back the recording.
proof fn copies_up_to(last: Size, voices: [Voice], recording: Recording, output: [F32]) {
  require last < voices.size, voices[0].start == 0, output.size == recording.samples.size
  require every i in 1..voices.size { voices[i].start == voices[i - 1].end }
  require every voice in voices {
    is_untouched(voice)
      and voice.end <= recording.frames
      and has_voice(output, voice, recording, recording.frames)
  }

  claim every i in 0..output.size {
    if i < voices[last].end * recording.channels { identical(output[i], recording.samples[i]) }
  }

  if last > 0 { copies_up_to(last - 1, voices, recording, output) }
  prove every sample in recording.samples { identical(sample * 1.0, sample) }
}
