// A small drum machine. It makes loops whose hits are at known frames, for the demo and the tests.

import math { tau }
import random

// A drum dies away by a factor of e in `decay` seconds.
pub table Drum | decay: F64 {
  kick         | 0.09
  sub          | 0.2  // A long, low sine with no click, which is the hardest attack to place.
  snare        | 0.05
  tom          | 0.12
  hat          | 0.015
  shaker       | 0.025  // It takes 8 ms to swell.
  crash        | 0.4
}

pub data Note { drum: Drum, frame: Size, gain: F64 }

// Each track has a character for each step: x is a hit, o is a soft one, and a dot is a rest.
pub data Pattern {
  tracks: List<(Drum, Text)>,
  tempo: F64,
  steps_per_beat: Int = 4,
  // How late every other step is, as a share of a step.
  swing: F64 = 0.0,
  repeats: Size = 1,
}

pub fn rock(tempo: F64) -> Pattern {
  Pattern {
    tracks: [(:kick, "x.......x.x....."), (:snare, "....x.......x..o"), (:hat, "x.o.x.o.x.o.x.o.")],
    tempo,
  }
}

pub fn Pattern.frames(self, sample_rate: Int) -> Size {
  @frame_at(F64(@steps() * @repeats), sample_rate)
}

// Returns the notes in the order that they're played.
pub fn Pattern.notes(self, sample_rate: Int) -> List<Note> {
  var notes = List<Note>()
  for step in 0..@steps() * @repeats {
    frame = @frame_at(F64(step) + if step % 2 == 1 { @swing } else { 0.0 }, sample_rate)
    for (drum, track) in @tracks {
      mark = track[step % track.size]
      if mark != '.' {
        notes.push(Note { drum, frame, gain: if mark == 'x' { 0.5 } else { 0.15 } })
      }
    }
  }

  notes
}

// Returns mono samples.
pub fn Pattern.play(self, sample_rate: Int) -> List<F32> {
  render(@notes(sample_rate), @frames(sample_rate), sample_rate)
}

fn Pattern.steps(self) -> Size { @tracks[0].1.size }

fn Pattern.frame_at(self, step: F64, sample_rate: Int) -> Size {
  seconds = step / F64(@steps_per_beat) * 60.0 / @tempo
  (seconds * F64(sample_rate)).round().to_int() else panic("the tempo is positive")
}

// Mixes the notes into mono samples. The seed chooses the noise in the snares and cymbals.
pub fn render(notes: [Note], frames: Size, sample_rate: Int, seed: Int = 0) -> List<F32> {
  var samples = List.filled(frames, F32(0)), rng = random.new(seed)
  for note in notes {
    fade = (-1.0 / (note.drum.decay * F64(sample_rate))).exp()
    var level = note.gain, last_noise = 0.0
    for age, edit sample in samples[note.frame..] {
      if level < 1.0e-5 { break }

      noise = rng.float() * 2.0 - 1.0
      hiss = (noise - last_noise) / 2.0
      sample += F32(level * note.drum.wave(F64(age) / F64(sample_rate), noise, hiss))
      (level, last_noise) = (level * fade, noise)
    }
  }

  samples
}

fn Drum.wave(self, seconds: F64, noise: F64, hiss: F64) -> F64 {
  match self {
    :kick => sweep(seconds, 170.0, 50.0) + 0.3 * noise * max(1.0 - seconds / 0.003, 0.0)
    :sub => (tau * 48.0 * seconds).sin()
    :snare => 0.5 * (tau * 190.0 * seconds).sin() + 0.6 * noise
    :tom => sweep(seconds, 200.0, 120.0) + 0.1 * noise * max(1.0 - seconds / 0.005, 0.0)
    :hat => 0.35 * hiss
    :shaker => 0.4 * hiss * min(seconds / 0.008, 1.0)
    :crash => 0.4 * hiss + 0.1 * noise
  }
}

// A sine whose pitch falls from `high` to `low` Hz, like a drumhead's after it's struck.
fn sweep(seconds: F64, high: F64, low: F64) -> F64 {
  glide = 0.025
  (tau * (low * seconds + (high - low) * glide * (1.0 - (-seconds / glide).exp()))).sin()
}
