// A buzzy note gets one cut, though its cycles are like a roll that's too fast to hear as one.

import random
import ../demo/kit { Drum, Note }
import ./helpers { any_length, any_rate, cuts_in, expect_attacks, is_for }

// A sawtooth, or a pulse wave of any width, which starts at any point of its cycle and may decay.
fn any_buzz(hz: F64, gain: F64, frames: Size, rate: Int, edit rng: random.Rng) -> List<F32> {
  (is_sawtooth, width) = (rng.below(2) == 0, 0.05 + 0.45 * rng.float())
  (start, damping) = (rng.float(), F64(rng.below(5)))
  List.filled_by(frames, i => {
    seconds = F64(i) / F64(rate)
    cycles = start + hz * seconds
    phase = cycles - cycles.floor()
    wave = if is_sawtooth { 0.5 - phase } else if phase < width { 1.0 - width } else { -width }
    F32(gain * wave * (-damping * seconds).exp())
  })
}

test "the cycles of a buzzy note aren't hits, from 30 Hz up" (seed: u32) {
  var rng = random.new(seed)
  rate = any_rate(edit rng)
  cycle = rng.between(rate / 500, rate / 30)
  sawtooth = List.filled_by(rate / 5, i => F32(0.5 - F64(i % cycle) / F64(cycle)))
  cuts = cuts_in(sawtooth, rate)
  expect cuts.size == 1 and cuts[0].attack < 2 * cycle
}

// The note is up to `max_ratio` times 30 Hz.
fn expect_one_cut_for_a_buzz(seed: u32, max_ratio: F64) {
  var rng = random.new(seed)
  rate = any_rate(edit rng)
  hz = 30.0 * max_ratio.pow(rng.float())
  start = any_length(edit rng, 1, 10, rate)
  note = any_buzz(hz, 0.1 + 0.9 * rng.float(), rate / 5, rate, edit rng)
  cuts = cuts_in(List.filled(start, F32(0)) + note, rate, min_gap: 1ms)
  expect_attacks(cuts, [start], rate, tolerance: 4ms)
}

test "a buzzy note of 30 Hz or more gets one cut, whatever its shape" (seed: u32) {
  expect_one_cut_for_a_buzz(seed, each(1.0, 1.5, 16.0))
}

test "a pulse wave whose first pulse is cut short gets one cut" {
  expect_one_cut_for_a_buzz(687_095_425, 16.0)
  expect_one_cut_for_a_buzz(24_052, 1.0)
}

test "a pulse wave gets one cut if both of a pulse's edges are only now and then within 4 hops" {
  expect_one_cut_for_a_buzz(17_542, 1.5)
}

test "a drum over a low buzzy note gets a cut, at any point of the note's cycle" (seed: u32) {
  var rng = random.new(seed)
  rate = any_rate(edit rng)
  drum = each(Drum.kick, Drum.snare, Drum.hat)
  hit = Note { drum, frame: any_length(edit rng, 80, 120, rate), gain: 0.8 }
  var samples = kit.render([hit], rate / 6, rate, seed)
  note = any_buzz(30.0 + 10.0 * rng.float(), 0.2, samples.size - 1, rate, edit rng)
  for i, sample in note { samples[1 + i] += sample }
  expect cuts_in(samples, rate).any(cut => is_for(cut, hit.frame, rate, tolerance: 4ms))
}

test "a sawtooth at C1 gets one cut" {
  var samples = List.filled(52_920, F32(0))
  for i in 0..44_100 {
    seconds = F64(i) / 44_100.0
    (cycles, fade) = (32.7 * seconds, min((1.0 - seconds) / 0.05, 1.0))
    samples[4410 + i] = F32((cycles - cycles.round()) * (-seconds / 0.5).exp() * fade)
  }

  expect_attacks(cuts_in(samples, 44_100), [4410], 44_100, tolerance: 2ms)
}
