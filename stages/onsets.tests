import random
import ../plain/plain_onsets
import ./bands { band_count }
import ./rises { first_treble }

// Returns 300 hops at a steady power, which is `factor` times higher in one band from hop 100 on.
fn step_up(band: Int, factor: F32) -> List<Bands> {
  var rows = List.filled(300, [F32(0.001); band_count])
  for edit row in rows[100..] { row[band] *= factor }
  rows
}

// Returns silence, but for 5 hops at each of the given powers.
fn bursts(hops_and_powers: [(Int, F32)]) -> List<Bands> {
  var rows = List.filled(300, [F32(0); band_count])
  for (hop, power) in hops_and_powers { rows[hop..hop + 5].fill([power; band_count]) }
  rows
}

fn find(rows: [Bands], piece_size: Int) -> List<Onset> {
  var detector = Detector.new(0.001, proof_only(Powers { rows, silence: 0.001 }))
  var onsets = List<Onset>()
  for piece in rows.chunks(piece_size) { onsets.append(detector.add(piece)) }
  onsets + detector.finish()
}

fn hops_in(rows: [Bands]) -> List<Size> { find(rows, 100).map(onset => onset.hop) }

test "a jump in any one band is an onset, and so is the start of the sound" {
  expect hops_in(step_up(each(0..band_count), 100.0)) == [0, 100]
}

test "a small step or a drop isn't an onset" {
  expect hops_in(step_up(each(0..band_count), each(F32(1.5), F32(0.01)))) == [0]
}

test "a slow swell isn't an onset" {
  swell = List.filled_by(600, hop => [F32(1.0e-5) * F32(1.02).powi(hop); band_count])
  expect hops_in(swell) == [0]
}

test "the threshold moves: a tick is found in quiet, but not over a roar in other bands" {
  var rows = List.filled(300, [F32(0); band_count])
  for edit row in rows[200..205] { row[7] = 1.0e-5 }
  expect hops_in(rows) == [200]

  for edit row in rows { row[..7].fill(1.0) }
  expect hops_in(rows) == [0]
}

test "two rises in one attack are one onset, which a faint tick doesn't bring forward" {
  expect hops_in(bursts([(100, 0.01), (120, 1.0)])) == [100]
  expect hops_in(bursts([(100, 0.0001), (120, 1.0)])) == [120]
  expect hops_in(bursts([(100, 0.01), (130, 1.0)])) == [100, 130]
}

test "a rise that stays below silence isn't an onset" {
  expect hops_in(bursts([(100, 1.0e-7), (200, 1.0e-5)])) == [200]
}

test "the onsets are the plain version's, in pieces of any size" (seed: u32) {
  var rng = random.new(seed), row = [F32(0); band_count]
  (spacing, fade) = (rng.between(5, 300), F32(0.5 + 0.5 * rng.float()))
  rows = List.filled_by(rng.below(400), _ => {
    for edit power in row {
      power = if rng.below(spacing) == 0 { F32(rng.float().powi(8)) } else { power * fade }
    }

    row
  })

  expected = plain_onsets.find(rows, 0.001)
  for piece_size in [1, rng.between(2, 100), 400] { expect find(rows, piece_size) == expected }
}

test "trains of even bursts have the plain version's onsets, in pieces of any size" (seed: u32) {
  var rng = random.new(seed), rows = List<Bands>(), row = [F32(0); band_count]
  while rows.size < 300 {
    (spacing, volume) = (rng.between(4, 40), F32(rng.float().powi(4)))
    for left in reverse 0..rng.between(1, 6) {
      fade = F32(if left > 0 { 0.4 + 0.3 * rng.float() } else { 0.96 })
      for edit power in row { power += volume * F32(0.5 + rng.float()) }
      for _ in 0..spacing {
        var noisy = row
        for edit power in noisy { power *= F32(0.5 + rng.float()) }
        rows.push(noisy)
        for edit power in row { power *= fade }
      }
    }
  }

  expected = plain_onsets.find(rows, 0.001)
  for piece_size in [1, rng.between(2, 100), 400] { expect find(rows, piece_size) == expected }
}

test "a rise that outlasts what the detector remembers has the plain version's onset" {
  growth = each(F32(1.2), F32(1.5))
  rows = List.filled_by(150, hop => [F32(1.0e-7) * growth.powi(hop); band_count])
  expect find(rows, each(1, 7, 64)) == plain_onsets.find(rows, 0.001)
}

test "rings that are struck again have the plain version's onsets, in pieces of any size" (
  seed: u32,
) {
  var rng = random.new(seed), rows = List<Bands>(), power = F32(0.1.powi(rng.between(1, 7)))

  // A cymbal is lifted a little and wavers a little, and a roll at a low rate does both a lot.
  (spacing, lift, wavering) = each((100, 2.0, 1.0), (40, 50.0, 6.0))
  while rows.size < 350 {
    power *= F32(lift * (0.7 + 0.6 * rng.float()))
    for _ in 0..spacing + rng.between(-8, 8) {
      var row = [power; band_count]
      for edit band in row[first_treble..] { band *= F32((wavering * (rng.float() - 0.5)).exp()) }
      rows.push(row)
      power *= F32(lift.pow(-1.0 / F64(spacing)))
    }
  }

  expected = plain_onsets.find(rows, 0.001)
  for piece_size in [1, rng.between(2, 100), 500] { expect find(rows, piece_size) == expected }
}
