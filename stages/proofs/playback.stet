// The lemmas behind playback's claims.

part of playback

proof fn attack_is_heard(
  cue: Cue,
  voice: Voice,
  recording: Recording,
  length: Length,
  output: [F32],
) {
  require has_voice(output, voice, recording, length), identical(voice.gain, cue.gain)
  require voice.onset - voice.start == cue.frame - cue.attack, cue.frame < length
  require voice.start + voice.fade_in <= cue.attack < voice.end - voice.fade_out

  claim has_attack(output, cue, recording)
}

// Not even rounding makes a sample louder.
proof fn never_amplifies(gain: Gain) {
  claim every sample: F32 {
    if sample.abs() <= 1.0e9 { (sample * gain).abs() <= sample.abs() }
  } by {
    if sample >= 0.0 {
      prove sample * gain <= sample * 1.0
      prove 0.0 <= sample * gain <= sample
    } else {
      prove sample * gain >= sample * 1.0
      prove sample <= sample * gain <= 0.0
    }
  }
}
