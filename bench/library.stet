// Makes up a producer's sample library, a recording at a time. It's the same on every run.

import random
import ../demo/kit { Drum, Note }
import ../demo/wav { Sound }

// There are 1,000 loops, with a five-minute take after each hundred.
pub const size = 1010

const rates = [44_100, 48_000, 96_000]

// A hit's drum is drawn from one of these.
const on_beat: [Drum] = [:kick, :snare, :kick, :snare, :kick, :snare, :sub, :crash]
const off_beat: [Drum] = [:hat, :hat, :hat, :shaker, :snare, :kick, :tom]

// `hits` has each drum at each rate, and `noise` is a floor at about -75 dBFS.
pub type Studio { hits: List<List<List<F32>>>, noise: List<F32> }

pub fn Studio.new() -> Studio {
  var rng = random.new(0)
  Studio {
    hits: rates.map(rate => Drum.all.map(drum => ringing(drum, rate))),
    noise: List.filled_by(100_003, _ => F32(0.0003 * (rng.float() * 2.0 - 1.0))),
  }
}

fn ringing(drum: Drum, rate: Int) -> List<F32> {
  frames = (10.0 * drum.decay * F64(rate)).to_int() else panic("a decay is finite")
  kit.render([Note { drum, frame: 0, gain: 1.0 }], frames, rate)
}

// Replaces `sound` with the library's recording at `index`, and reuses its memory.
pub fn Studio.record(self, index: Size, edit sound: Sound) {
  var rng = random.new(index)
  is_take = index % 101 == 100
  rate_index = if is_take { 1 } else if rng.below(10) == 0 { 2 } else { rng.below(2) }
  rate = rates[rate_index]
  frames = if is_take { 300 * rate } else { rng.between(2 * rate, 16 * rate) }
  sound.sample_rate = u32(rate)
  sound.channels = if is_take or rng.below(5) > 0 { 2 } else { 1 }

  sound.samples.clear()
  sound.samples.reserve(frames * sound.channels)
  for _ in 0..(frames * sound.channels).ceil_div(@noise.size) {
    sound.samples.extend(@noise.first_items(frames * sound.channels - sound.samples.size))
  }

  beats_a_second = (70.0 + 110.0 * rng.float()) / 60.0
  hits_a_second = 4.0 + 8.0 * rng.float()
  steps_per_beat = if hits_a_second > 4.0 * beats_a_second { 8 } else { 4 }
  chance = (hits_a_second / beats_a_second - 1.0) / F64(steps_per_beat - 1)
  for step in 0..frames {
    seconds = F64(step) / F64(steps_per_beat) / beats_a_second + 0.003 * rng.float()
    frame = (seconds * F64(rate)).to_int(0, frames - 1) else break
    is_beat = step % steps_per_beat == 0
    if not is_beat and rng.float() >= chance { continue }

    drums = if is_beat { on_beat } else { off_beat }
    hit = @hits[rate_index][Int(drums[rng.below(drums.size)])].first_items(frames - frame)
    gain = (if is_beat or rng.below(2) == 0 { 0.5 } else { 0.15 }) * (0.8 + 0.4 * rng.float())
    if sound.channels == 1 {
      mix_mono(edit sound.samples[frame..], hit, F32(gain))
    } else {
      pan = 0.6 * rng.float() - 0.3
      mix_stereo(
        edit sound.samples[2 * frame..],
        hit,
        F32(gain * (1.0 - pan)),
        F32(gain * (1.0 + pan)),
      )
    }
  }
}

simd fn mix_mono(edit samples: [F32], hit: [F32], gain: F32) {
  require hit.size <= samples.size

  for i, sample in hit { samples[i] += sample * gain }
}

simd fn mix_stereo(edit samples: [F32], hit: [F32], left: F32, right: F32) {
  require 2 * hit.size <= samples.size

  for i, sample in hit {
    samples[2 * i] += sample * left
    samples[2 * i + 1] += sample * right
  }
}
