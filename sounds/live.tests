// Makes loops that are more like recorded ones than the demo's are, and says where their hits are.
// The drums ring at several pitches, no two strokes are alike, and the sound is in stereo.

import math { tau }
import random
import ../demo/kit { Drum, Pattern }

pub data Setting {
  // In seconds, how long the room takes to die away by 60 dB. At 0 there's no room.
  room: F64 = 0.0,
  // The gain into a soft clipper. At 0 there's no clipper.
  drive: F64 = 0.0,
  // In seconds, how early or late a step may be played.
  looseness: F64 = 0.0,
  // The loop is cut out of a longer take, so the bar before rings on over its start.
  has_tail: Bool = false,
  // In seconds, how long before the first beat the recording starts.
  lead_in: F64 = 0.0,
}

// The drums on `step` were struck at `frame`. It's an accent if one of them was struck hard.
pub data Stroke { step: Int, frame: Int, is_accent: Bool }

// The samples are interleaved stereo.
pub data Loop { samples: List<F32>, strokes: List<Stroke> }

pub fn record(pattern: Pattern, setting: Setting, rate: Int, seed: Int) -> Loop {
  var rng = random.new(seed)
  frames = pattern.frames(rate)
  steps = pattern.tracks[0].1.size * pattern.repeats
  lead_in = whole(setting.lead_in * F64(rate))
  lead = if setting.has_tail { frames / pattern.repeats } else { lead_in }

  var dry = List.filled(lead + frames, 0.0), strokes = List<Stroke>()
  for step in (if setting.has_tail { -steps / pattern.repeats } else { 0 })..steps {
    due = (F64(step) + if step % 2 != 0 { pattern.swing } else { 0.0 }) * F64(frames) / F64(steps)
    error = if step == 0 { 0.0 } else { setting.looseness * noise(edit rng) * F64(rate) }
    frame = max(whole(due + error), -lead)
    marks = pattern.tracks.map(((drum, track)) => (drum, track[step.floor_mod(track.size)]))
    for (drum, mark) in marks {
      gain = (if mark == 'x' { 0.4 } else { 0.12 }) * (1.0 + 0.2 * noise(edit rng))
      if mark != '.' {
        strike(edit dry[lead + frame..], voice_of(drum), gain, rate, edit rng)
      }
    }

    if step >= 0 and marks.any(((_, mark)) => mark != '.') {
      strokes.push(Stroke {
        step,
        frame: lead_in + frame,
        is_accent: marks.any(((_, mark)) => mark == 'x'),
      })
    }
  }

  var samples = List.filled(2 * (lead_in + frames), F32(0))
  for channel in 0..2 {
    heard = if setting.room > 0.0 { in_room(dry, setting.room, rate, edit rng) } else { copy dry }
    for frame, sound in heard[lead - lead_in..] {
      clipped = if setting.drive > 0.0 { (setting.drive * sound).tanh() } else { sound }
      samples[2 * frame + channel] = F32(clipped + 0.0002 * noise(edit rng))
    }
  }

  Loop { samples, strokes }
}

// A mode is a pitch in Hz, a level, and the seconds in which it dies away by a factor of e. The
// rattle is noise with a level and such a time, and is hissier as `brightness` goes from -1 to 1.
data Voice { modes: List<(F64, F64, F64)>, rattle: (F64, F64), brightness: F64 }

fn voice_of(drum: Drum) -> Voice {
  match drum {
    :kick | :sub => Voice {
      modes: [(58.0, 1.0, 0.08), (93.0, 0.5, 0.05), (134.0, 0.3, 0.03), (410.0, 0.15, 0.01)],
      rattle: (0.3, 0.004),
      brightness: -1.0,
    }
    :snare | :tom => Voice {
      modes: [(185.0, 0.5, 0.04), (295.0, 0.3, 0.06), (395.0, 0.2, 0.05), (660.0, 0.1, 0.08)],
      rattle: (0.9, 0.055),
      brightness: -0.3,
    }
    :hat | :shaker | :crash => Voice {
      modes: [(3170.0, 0.03, 0.03), (5420.0, 0.04, 0.025), (7310.0, 0.04, 0.02)],
      rattle: (0.35, 0.02),
      brightness: 1.0,
    }
  }
}

fn strike(edit sound: [F64], voice: Voice, gain: F64, rate: Int, edit rng: random.Rng) {
  for (pitch, level, decay) in voice.modes {
    angle = tau * pitch * (1.0 + 0.02 * noise(edit rng)) / F64(rate)
    fade = (-1.0 / (decay * F64(rate))).exp()
    pull = 2.0 * fade * angle.cos()
    var now = 0.0, next = gain * level * fade * angle.sin()
    for edit sample in sound[..min(whole(9.0 * decay * F64(rate)), sound.size)] {
      sample += now
      (now, next) = (next, pull * next - fade * fade * now)
    }
  }

  (level, decay) = voice.rattle
  fade = (-1.0 / (decay * F64(rate))).exp()
  var envelope = gain * level, last = 0.0
  for edit sample in sound[..min(whole(9.0 * decay * F64(rate)), sound.size)] {
    fresh = noise(edit rng)
    sample += envelope * (fresh - voice.brightness * last) / 2.0
    (envelope, last) = (envelope * fade, fresh)
  }
}

// Schroeder's reverberator: echoes between eight pairs of walls, smeared by three all-pass filters.
fn in_room(dry: [F64], seconds: F64, rate: Int, edit rng: random.Rng) -> List<F64> {
  var wet = List.filled(dry.size, 0.0)
  for wall in 0..8 {
    time = 0.011 + 0.004 * (F64(wall) + rng.float())
    (delay, feedback) = (whole(time * F64(rate)), 0.001.pow(time / seconds))
    var echo = List.filled(dry.size, 0.0)
    for i in delay..dry.size {
      echo[i] = feedback * (dry[i - delay] + echo[i - delay])
      wet[i] += echo[i]
    }
  }

  for time in [0.005, 0.0017, 0.0006] {
    (delay, input) = (whole(time * F64(rate)), copy wet)
    for i in delay..wet.size {
      wet[i] = input[i - delay] + 0.7 * (wet[i - delay] - input[i])
    }
  }

  List.filled_by(dry.size, i => dry[i] + 0.1 * wet[i])
}

fn noise(edit rng: random.Rng) -> F64 { rng.float() * 2.0 - 1.0 }

fn whole(frames: F64) -> Int {
  frames.round().to_int() else panic("a loop is a few seconds long")
}
