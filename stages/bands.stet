// Splits a recording into frequency bands, and measures the power in each, hop by hop.
//
// A filter has to run a sample at a time, so the bands run side by side instead, one in each lane
// of a vector.

import math { tau }
import ./recording { Recording, SampleRate }

pub const band_count = 8

// A number for each band, from the lowest to the highest. It fills one AVX2 vector.
pub type Bands = [F32; band_count]

// In Hz, from the body of a kick to the top of a cymbal. Neighboring bands overlap.
const centers: [F64; band_count] = [60.0, 130.0, 280.0, 600.0, 1300.0, 2800.0, 6000.0, 13_000.0]
const quality = 0.9

// This is added to each filter's input, 300 dB below full scale. Without it, the filters would
// decay into subnormal numbers during silence, which are many times slower to compute with.
const bias: F32 = 1.0e-15

// Each band goes through the same band-pass biquad twice, for slopes of 12 dB an octave. The
// biquad is y[n] = b * (x[n] - x[n - 2]) + feedback1 * y[n - 1] + feedback2 * y[n - 2], and `gain`
// is b * b, which is applied once for both passes.
type Filters { gain: Bands, feedback1: Bands, feedback2: Bands }

// Returns the number of frames in a hop, which is about a millisecond.
pub fn hop_size(sample_rate: SampleRate) -> Int { sample_rate / 1000 }

// Returns each hop's mean square in each band. The channels are filtered separately and then
// averaged, since mixing them first would lose a hit whose channels are out of phase.
pub fn powers(recording: Recording) -> List<Bands> {
  filters = Filters.new(recording.sample_rate)
  hop = hop_size(recording.sample_rate)
  var rows = List.filled(recording.frames.ceil_div(hop), [F32(0); band_count])
  if recording.frames == 0 { return rows }

  for channel in 0..recording.channels {
    add_channel(recording.samples[channel..], recording.channels, hop, filters, edit rows)
  }

  rows
}

fn Filters.new(sample_rate: SampleRate) -> Filters {
  var filters = Filters { gain: [0; 8], feedback1: [0; 8], feedback2: [0; 8] }
  for band, center in centers {
    // A band that the sample rate can't hold moves down to just below the Nyquist frequency.
    angle = tau * min(center / F64(sample_rate), 0.4)
    alpha = angle.sin() / (2.0 * quality)
    filters.gain[band] = F32((alpha / (1.0 + alpha)).powi(2))
    filters.feedback1[band] = F32(2.0 * angle.cos() / (1.0 + alpha))
    filters.feedback2[band] = F32((alpha - 1.0) / (1.0 + alpha))
  }

  filters
}

// Filters every `stride`th sample, and adds its share of the power to each row.
simd fn add_channel(samples: [F32], stride: Size, hop: Size, filters: Filters, edit rows: [Bands]) {
  require samples.size > 0, stride > 0

  gain = filters.gain
  feedback1 = filters.feedback1
  feedback2 = filters.feedback2
  share = 1.0 / F32(hop * stride)

  // The input is taken to have always been at its first value, so that an offset isn't a click.
  var x1 = samples[0], x2 = samples[0], at: Size = 0
  var y1 = [F32(0); band_count], y2 = [F32(0); band_count]
  var z1 = [F32(0); band_count], z2 = [F32(0); band_count]
  for edit row in rows {
    var energy = [F32(0); band_count]
    end = min(at + hop * stride, samples.size)
    while at < end {
      x = samples[at]
      change = x - x2 + bias
      for k in 0..band_count {
        // The newest output comes in last, so a sample waits for only one multiply-add.
        y = y1[k].mul_add(feedback1[k], y2[k].mul_add(feedback2[k], change * gain[k]))
        z = z1[k].mul_add(feedback1[k], z2[k].mul_add(feedback2[k], y - y2[k] + bias))
        (y2[k], y1[k], z2[k], z1[k]) = (y1[k], y, z1[k], z)
        energy[k] = z.mul_add(z, energy[k])
      }

      (x2, x1, at) = (x1, x, at + stride)
    }

    for k in 0..band_count { row[k] += energy[k] * share }
  }
}
