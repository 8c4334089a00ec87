import random

// Works out one band's rise at one hop, straight from the powers.
fn plain_rise(powers: [Bands], hop: Int, band: Int, silent_level: F32) -> F32 {
  var loudest: F32 = 0.0
  span = if band < first_treble { memory } else { treble_memory }
  for age in lag + 1..=lag + span { loudest = max(loudest, plain_level(powers, hop - age, band)) }

  level = plain_level(powers, hop, band)
  if level > silent_level { max(level - margins[band] * loudest, 0.0) } else { 0.0 }
}

fn plain_level(powers: [Bands], hop: Int, band: Int) -> F32 {
  if hop < 0 { return 0.0 }
  (powers[..hop + 1].last_items(smoothing).sum(row => row[band]) / F32(smoothing)).pow(0.25)
}

test "the vector windows agree with plain ones" (seed: u32, hops: u8) {
  var rng = random.new(seed), powers = List.filled(hops % 80, [F32(0); band_count])
  for edit row in powers {
    for edit power in row { power = F32(rng.float().powi(40)) }
  }

  var gauge = Gauge { silent_level: 0.1 }, curves = Curves.new()
  curves.slide(0, powers.size)
  gauge.measure(
    powers,
    edit curves,
    proof_only(Powers { rows: powers, silence: 0.02 }),
    proof_only(0),
  )
  for hop in 0..powers.size {
    var rise: F32 = 0.0, loudness: F32 = 0.0
    for band in 0..band_count {
      rise += plain_rise(powers, hop, band, 0.1)
      loudness += plain_level(powers, hop, band)
    }

    expect curves.rises[hop].is_near(rise, 1.0e-5)
    expect curves.weights[hop].is_near(rise + loudness_share * loudness, 1.0e-5)
  }
}
