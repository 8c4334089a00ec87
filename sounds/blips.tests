// Short sounds of many shapes, such as a metronome's beeps, a rim's ping and a digital click.

import math { tau }
import random

type Wave = sine | square | noise
type Envelope = gated | decaying | rounded

// It lasts from half a millisecond to a tenth of a second, has a pitch from 50 Hz to 12 kHz, and
// starts at any point of its cycle. Its loudest sample is at `peak`.
pub fn any_blip(peak: F64, rate: Int, edit rng: random.Rng) -> List<F32> {
  (wave, envelope) = (Wave.all[rng.below(3)], Envelope.all[rng.below(3)])
  frames = (F64(rate / 2000) * 200.0.pow(rng.float())).to_int() else panic("it's under a second")
  (hz, phase) = (50.0 * 240.0.pow(rng.float()), [0.0, 0.25, rng.float()][rng.below(3)])
  shape = List.filled_by(frames, i => {
    sine = (tau * (phase + hz * F64(i) / F64(rate))).sin()
    sample = match wave {
      :sine => sine
      :square => if sine < 0.0 { -1.0 } else { 1.0 }
      :noise => rng.float() * 2.0 - 1.0
    }

    done = (F64(i) + 0.5) / F64(frames)
    match envelope {
      :gated => sample
      :decaying => sample * (-6.0 * done).exp()
      :rounded => sample * (1.0 - (tau * done).cos())
    }
  })

  loudest = shape.map(sample => sample.abs()).max() else panic("it has a frame")
  shape.map(sample => F32(sample * peak / loudest))
}
