// A drum machine's hand clap is a few quick bursts of noise, of which the last rings on.

import random
import ../sounds/noise { Burst }
import ./helpers { any_rate, cuts_in, expect_attacks, is_for }

// This is too short to hide a second cut.
const short_gap = 1ms

// Four bursts that are 12 ms apart at 44,100 Hz.
fn wide_clap(start: Size) -> List<Burst> {
  List.filled_by(4, i => {
    (decay, length) = if i < 3 { (3ms, 12ms) } else { (60ms, 464ms) }
    Burst { start: start + i * 529, gain: 0.5, decay, length }
  })
}

test "a clap gets one cut, at its first burst" {
  var rng = random.new(each(0..40))
  samples = noise.render(wide_clap(4410), 26_460, 44_100, edit rng)
  cuts = cuts_in(samples, 44_100, min_gap: short_gap)
  expect_attacks(cuts, [4410], 44_100, tolerance: 2ms)
}

// The bursts are within 2 dB of each other, and from `closest` to 12 ms apart.
fn any_clap(start: Size, gain: F64, closest: Int, rate: Int, edit rng: random.Rng) -> List<Burst> {
  decay = rng.between(2000, 5000) * 1us
  var bursts = List<Burst>(), next = start
  for left in reverse 0..rng.between(2, 4) {
    bursts.push(Burst {
      start: next,
      gain: gain * (0.8 + 0.2 * rng.float()),
      decay: if left > 0 { decay } else { rng.between(20, 80) * 1ms },
      length: if left > 0 { 12ms } else { 500ms },
    })

    next += rng.between(closest * rate / 1000, 12 * rate / 1000)
  }

  bursts
}

test "up to four bursts of about one volume, at most 12 ms apart, are one hit" (seed: u32) {
  var rng = random.new(seed)
  rate = any_rate(edit rng)
  start = rng.below(rate / 50)
  clap = any_clap(start, 0.05 + 0.9 * rng.float(), each(1, 10), rate, edit rng)
  cuts = cuts_in(noise.render(clap, rate / 5, rate, edit rng), rate, min_gap: short_gap)
  expect_attacks(cuts, [start], rate, tolerance: 2ms)
}

test "a clap in the ring of another has its attack at its first burst" (seed: u32) {
  var rng = random.new(seed)
  second = rng.between(6000, 8000)
  samples = noise.render(wide_clap(0) + wide_clap(second), second + 4410, 44_100, edit rng)
  cuts = cuts_in(samples, 44_100, min_gap: short_gap)
  expect cuts.size == 2 and is_for(cuts[1], second, 44_100, tolerance: 4ms)
}

fn expect_a_ghost_note_and_a_clap(seed: u32) {
  var rng = random.new(seed)
  rate = any_rate(edit rng)
  start = rng.between(30 * rate / 1000, 70 * rate / 1000)
  ghost = Burst { ..noise.tick(0), gain: 0.1 }
  bursts = [ghost] + any_clap(start, 0.8, 1, rate, edit rng)
  cuts = cuts_in(noise.render(bursts, rate / 6, rate, edit rng), rate, min_gap: short_gap)
  expect_attacks(cuts, [0, start], rate, tolerance: 2ms)
}

// This is the other side of the tests above.
test "a clap after a ghost note gets its own cut" (seed: u32) {
  expect_a_ghost_note_and_a_clap(seed)
}

test "a clap whose first two bursts run together gets one cut" {
  expect_a_ghost_note_and_a_clap(34)
}
