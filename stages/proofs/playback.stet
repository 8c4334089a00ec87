// The lemmas behind playback's claims.

part of playback

proof fn attack_is_heard(
  cue: Cue,
  voice: Voice,
  recording: Recording,
  length: Length,
  output: [F32],
) {
  require has_voice(output, voice, recording, length), identical(voice.gain, cue.gain)
  require voice.onset - voice.start == cue.frame - cue.attack, cue.frame < length
  require voice.start + voice.fade_in <= cue.attack < voice.end - voice.fade_out

  claim has_attack(output, cue, recording)
}
