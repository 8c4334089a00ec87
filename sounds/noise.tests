// Bursts of white noise, which the tests make ticks and claps from.

import random

// It dies away by a factor of e in `decay`, and is cut off after `length`.
pub data Burst { start: Size, gain: F64, decay: Duration, length: Duration }

pub fn tick(start: Size) -> Burst { Burst { start, gain: 0.3, decay: 20ms, length: 200ms } }

// Mixes the bursts into mono samples.
pub fn render(bursts: [Burst], frames: Size, rate: Int, edit rng: random.Rng) -> List<F32> {
  var samples = List.filled(frames, F32(0))
  for burst in bursts {
    fade = (-1.0 / (burst.decay.float_seconds() * F64(rate))).exp()
    end = min(burst.start + burst.length.micros() * rate / 1_000_000, frames)
    var level = burst.gain
    for edit sample in samples[burst.start..end] {
      sample += F32(level * (rng.float() * 2.0 - 1.0))
      level *= fade
    }
  }

  samples
}
