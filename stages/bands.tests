import random
import ../plain/plain_bands

fn powers(recording: Recording) -> List<Bands> {
  var rows = List.filled(hop_count(recording), [F32(0); band_count])
  var meter = Meter.new(recording)
  meter.measure(edit rows)
  rows
}

test "the vector filters agree with the plain ones" (seed: u32, frames: u8, rate: SampleRate) {
  var rng = random.new(seed)
  channels = rng.below(5) + 1
  samples = List.filled_by(Int(frames) * channels, _ => F32(rng.float() * 2.0 - 1.0))
  recording = Recording.new(samples, channels, rate)
  expect powers(recording) == plain_bands.powers(recording)
}

test "the powers are the same however many hops are measured at a time" (seed: u32, frames: u8) {
  var rng = random.new(seed)
  channels = rng.between(1, 5)
  samples = List.filled_by(Int(frames) * channels, _ => F32(rng.float() * 2.0 - 1.0))
  recording = Recording.new(samples, channels, rng.between(1000, 20_000))

  var rows = List.filled(hop_count(recording), [F32(9); band_count])
  var meter = Meter.new(recording), done = 0
  while done < rows.size {
    end = min(done + rng.below(4), rows.size)
    meter.measure(edit rows[done..end])
    done = end
  }

  expect rows == plain_bands.powers(recording)
}

test "they agree across the edges of blocks at any rate" (seed: u32, any_rate: SampleRate) {
  var rng = random.new(seed)
  rate = [any_rate, 44_100, 48_000, 88_200, 96_000, 192_000, 384_000][rng.below(7)]
  (hop, channels) = (rate / 1000, rng.between(1, 4))

  // The filters read a few frames ahead, so they're likeliest to slip if a hop ends near the end.
  frames = max(rng.between(2, 4) * hop + rng.between(-12, 12), 0)
  samples = List.filled_by(frames * channels, _ => F32(rng.float() * 2.0 - 1.0))
  recording = Recording.new(samples, channels, rate)

  var rows = List.filled(hop_count(recording), [F32(9); band_count])
  var meter = Meter.new(recording)
  block_size = rng.between(1, 2)
  for start in 0..rows.size by block_size {
    meter.measure(edit rows[start..min(start + block_size, rows.size)])
  }

  expect rows == plain_bands.powers(recording)
}

test "they also agree on sound that's as faint as the bias" {
  samples = List.filled_by(240, i => F32(i % 7) * bias)
  recording = Recording.new(samples, each(1, 2), each(1000, 44_100))
  expect powers(recording) == plain_bands.powers(recording)
}

// Returns a band's mean power over the second tenth of a second, once its filter has settled.
fn settled_power(rows: [Bands], band: Int) -> F32 { rows[100..].sum(row => row[band]) / 100.0 }

test "a tone passes through its own band, and is over 18 dB down two bands away" {
  rate = each(48_000, 384_000)
  band = each(0..band_count)
  tone = List.filled_by(rate / 5, i => F32((tau * centers[band] * F64(i) / F64(rate)).sin()))
  rows = powers(Recording.new(tone, 1, rate))

  expect settled_power(rows, band).is_near(0.5, 0.02)
  for other in 0..band_count {
    if (other - band).abs() >= 2 { expect settled_power(rows, other) < 0.5 / 63.0 }
  }
}

test "channels that are out of phase don't cancel" {
  together = powers(Recording.new([0.0, 0.0, 1.0, 1.0], 2, 44_100))
  opposed = powers(Recording.new([0.0, 0.0, 1.0, -1.0], 2, 44_100))
  expect opposed[0][7] > 0.0001 and opposed[0][7].is_near(together[0][7], 1.0e-9)
}

test "the loudest samples that are allowed don't overflow" {
  rate = each(1000, 44_100, 384_000)
  half_period = each(1, rate / 120)
  square =
    List.filled_by(rate / 10, i => F32(if i / half_period % 2 == 0 { 1.0e9 } else { -1.0e9 }))
  expect powers(Recording.new(square, 1, rate)).all(row => row.all(power => power.is_finite()))
}

// The proof of the onsets supposes this.
test "no power is NaN or negative, whatever the samples" (seed: u32, rate: SampleRate) {
  var rng = random.new(seed), sample: F32 = 0.0
  extremes: [F32] = [1.0e9, -1.0e9, 1.0, 0.0, -0.0, -bias, 1.0e-44]
  (channels, hold) = (rng.between(1, 3), 1 << rng.below(12))
  samples = List.filled_by(rate / 20 * channels, _ => {
    if rng.below(hold) == 0 { sample = extremes[rng.below(extremes.size)] }
    sample
  })

  for row in powers(Recording.new(samples, channels, rate)) {
    expect row.all(power => power < 1.0e20 and power.bits() >> 31 == 0)
  }
}

test "every filter dies away and stays at rest, at every sample rate" {
  set_time_limit(120s)
  for rate in 1000..=max_sample_rate {
    filters = Filters.new(rate)
    for band in 0..band_count {
      // A biquad is stable if its feedbacks are inside this triangle.
      (first, second) = (F64(filters.feedback1[band]), F64(filters.feedback2[band]))
      expect second > -1.0 and first.abs() < 1.0 - second and 0.0 < filters.gain[band] < 1.0

      // This is `model.stay_at_rest`, which the proof of the filters supposes.
      for feedback in [filters.feedback1[band], filters.feedback2[band]] {
        expect F32(0).mul_add(feedback, 0.0).bits() == 0
      }
    }
  }
}
