import random

// Filters one band of one channel at a time, in the same order of operations as the vector code.
fn plain_powers(recording: Recording) -> List<Bands> {
  filters = Filters.new(recording.sample_rate)
  hop = recording.sample_rate / 1000
  var rows = List.filled(recording.frames.ceil_div(hop), [F32(0); band_count])
  for channel in 0..recording.channels {
    input = List.filled_by(recording.frames, i => recording.between(i, i + 1)[channel])
    for band in 0..band_count {
      changes = List.filled_by(input.size, i => input[i] - input[max(i - 2, 0)])
      once = resonate(changes.map(x => (x + bias) * filters.gain[band]), filters, band)
      again = List.filled_by(once.size, i => once[i] - (once.get(i - 2) else 0.0) + bias)
      twice = resonate(again, filters, band)
      for index, edit row in rows {
        var energy: F32 = 0.0
        for z in twice[index * hop..].first_items(hop) { energy = z.mul_add(z, energy) }
        row[band] += energy * (1.0 / F32(hop * recording.channels))
      }
    }
  }

  rows
}

fn resonate(input: [F32], filters: Filters, band: Int) -> List<F32> {
  var output = List<F32>()
  for i, x in input {
    older = (output.get(i - 2) else 0.0).mul_add(filters.feedback2[band], x)
    output.push((output.get(i - 1) else 0.0).mul_add(filters.feedback1[band], older))
  }

  output
}

test "the vector filters agree with the plain ones" (seed: u32, frames: u8, rate: SampleRate) {
  var rng = random.new(seed)
  channels = rng.below(5) + 1
  samples = List.filled_by(Int(frames) * channels, _ => F32(rng.float() * 2.0 - 1.0))
  recording = Recording.new(samples, channels, rate)
  expect powers(recording) == plain_powers(recording)
}

test "the powers are the same however many hops are measured at a time" (seed: u32, frames: u8) {
  var rng = random.new(seed)
  channels = rng.between(1, 5)
  samples = List.filled_by(Int(frames) * channels, _ => F32(rng.float() * 2.0 - 1.0))
  recording = Recording.new(samples, channels, rng.between(1000, 20_000))

  var rows = List.filled(hop_count(recording), [F32(9); band_count])
  var meter = Meter.new(recording), done = 0
  while done < rows.size {
    end = min(done + rng.below(4), rows.size)
    meter.measure(edit rows[done..end])
    done = end
  }

  expect rows == plain_powers(recording)
}

test "they also agree on sound that's as faint as the bias" {
  samples = List.filled_by(240, i => F32(i % 7) * bias)
  recording = Recording.new(samples, each(1, 2), each(1000, 44_100))
  expect powers(recording) == plain_powers(recording)
}

// Returns a band's mean power over the second tenth of a second, once its filter has settled.
fn settled_power(rows: [Bands], band: Int) -> F32 { rows[100..].sum(row => row[band]) / 100.0 }

test "a tone passes through its own band, and is over 18 dB down two bands away" {
  rate = each(48_000, 384_000)
  band = each(0..band_count)
  tone = List.filled_by(rate / 5, i => F32((tau * centers[band] * F64(i) / F64(rate)).sin()))
  rows = powers(Recording.new(tone, 1, rate))

  expect settled_power(rows, band).is_near(0.5, 0.02)
  for other in 0..band_count {
    if (other - band).abs() >= 2 { expect settled_power(rows, other) < 0.5 / 63.0 }
  }
}

test "channels that are out of phase don't cancel" {
  together = powers(Recording.new([0.0, 0.0, 1.0, 1.0], 2, 44_100))
  opposed = powers(Recording.new([0.0, 0.0, 1.0, -1.0], 2, 44_100))
  expect opposed[0][7] > 0.0001 and opposed[0][7].is_near(together[0][7], 1.0e-9)
}

test "the loudest samples that are allowed don't overflow" {
  rate = each(1000, 44_100, 384_000)
  half_period = each(1, rate / 120)
  square =
    List.filled_by(rate / 10, i => F32(if i / half_period % 2 == 0 { 1.0e9 } else { -1.0e9 }))
  expect powers(Recording.new(square, 1, rate)).all(row => row.all(power => power.is_finite()))
}
