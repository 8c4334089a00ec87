// Hits that follow each other within a tenth of a second, as in a roll or a drag. The detector's
// windows are about that long, so each hit is measured against the one before.

import random
import ../demo/kit { Drum, Note }
import ../sounds/noise
import ./helpers { cuts_in, expect_attacks, is_for }

const rates = [44_100, 48_000, 96_000]

// Returns a number of frames that lasts from `shortest` to `longest` milliseconds.
fn any_length(edit rng: random.Rng, shortest: Int, longest: Int, rate: Int) -> Int {
  rng.between(shortest * rate / 1000, longest * rate / 1000)
}

test "each hit of a roll gets a cut, unless they're closer than the README allows" (seed: u32) {
  (drum, closest) = each((Drum.hat, 37), (Drum.kick, 37), (Drum.snare, 55))
  var rng = random.new(seed), frame = 0
  (rate, gain) = (rates[rng.below(rates.size)], 0.05 + 0.9 * rng.float())
  notes = List.filled_by(4, _ => {
    frame += any_length(edit rng, closest, closest + 10, rate)
    Note { drum, frame, gain }
  })

  cuts = cuts_in(kit.render(notes, frame + rate / 20, rate, seed), rate, min_gap: 1ms)
  for note in notes {
    expect cuts.count(cut => is_for(cut, note.frame, rate, tolerance: 4ms)) == 1
  }

  // The tails of several kicks can drift into phase, which is a real rise, though a faint one.
  for cut in cuts {
    expect notes.any(note => is_for(cut, note.frame, rate, tolerance: 4ms))
      or (drum == :kick and cut.strength < 0.1)
  }
}

// A sawtooth, or a pulse wave of any width, which starts at any point of its cycle and may decay.
fn any_buzz(hz: F64, gain: F64, frames: Size, rate: Int, edit rng: random.Rng) -> List<F32> {
  (is_sawtooth, width) = (rng.below(2) == 0, 0.05 + 0.45 * rng.float())
  (start, damping) = (rng.float(), F64(rng.below(5)))
  List.filled_by(frames, i => {
    seconds = F64(i) / F64(rate)
    cycles = start + hz * seconds
    phase = cycles - cycles.floor()
    wave = if is_sawtooth { 0.5 - phase } else if phase < width { 1.0 - width } else { -width }
    F32(gain * wave * (-damping * seconds).exp())
  })
}

// This is the other side of the test above, since a buzz is a roll that's too fast to hear as one.
test "the cycles of a buzzy note aren't hits, from 30 Hz up" (seed: u32) {
  var rng = random.new(seed)
  rate = rates[rng.below(rates.size)]
  cycle = rng.between(rate / 500, rate / 30)
  sawtooth = List.filled_by(rate / 5, i => F32(0.5 - F64(i % cycle) / F64(cycle)))
  cuts = cuts_in(sawtooth, rate)
  expect cuts.size == 1 and cuts[0].attack < 2 * cycle
}

// The note is up to `max_ratio` times 30 Hz.
fn expect_one_cut_for_a_buzz(seed: u32, max_ratio: F64) {
  var rng = random.new(seed)
  rate = rates[rng.below(rates.size)]
  hz = 30.0 * max_ratio.pow(rng.float())
  start = any_length(edit rng, 1, 10, rate)
  note = any_buzz(hz, 0.1 + 0.9 * rng.float(), rate / 5, rate, edit rng)
  cuts = cuts_in(List.filled(start, F32(0)) + note, rate, min_gap: 1ms)
  expect_attacks(cuts, [start], rate, tolerance: 4ms)
}

test "a buzzy note of 30 Hz or more gets one cut, whatever its shape" (seed: u32) {
  expect_one_cut_for_a_buzz(seed, each(1.0, 1.5, 16.0))
}

test "a pulse wave whose first pulse is cut short gets one cut" {
  expect_one_cut_for_a_buzz(687_095_425, 16.0)
  expect_one_cut_for_a_buzz(24_052, 1.0)
}

test "a pulse wave gets one cut if both of a pulse's edges are only now and then within 4 hops" {
  expect_one_cut_for_a_buzz(17_542, 1.5)
}

test "a drum over a low buzzy note gets a cut, at any point of the note's cycle" (seed: u32) {
  var rng = random.new(seed)
  rate = rates[rng.below(rates.size)]
  drum = each(Drum.kick, Drum.snare, Drum.hat)
  hit = Note { drum, frame: any_length(edit rng, 80, 120, rate), gain: 0.8 }
  var samples = kit.render([hit], rate / 6, rate, seed)
  note = any_buzz(30.0 + 10.0 * rng.float(), 0.2, samples.size - 1, rate, edit rng)
  for i, sample in note { samples[1 + i] += sample }
  expect cuts_in(samples, rate).any(cut => is_for(cut, hit.frame, rate, tolerance: 4ms))
}

test "a sawtooth at C1 gets one cut" {
  var samples = List.filled(52_920, F32(0))
  for i in 0..44_100 {
    seconds = F64(i) / 44_100.0
    (cycles, fade) = (32.7 * seconds, min((1.0 - seconds) / 0.05, 1.0))
    samples[4410 + i] = F32((cycles - cycles.round()) * (-seconds / 0.5).exp() * fade)
  }

  expect_attacks(cuts_in(samples, 44_100), [4410], 44_100, tolerance: 2ms)
}

test "sixteen ticks that are 40 ms apart get a cut each" {
  var rng = random.new(each(0..10))
  ticks = List.filled_by(16, i => noise.tick(4410 + i * 1764))
  cuts = cuts_in(noise.render(ticks, 88_200, 44_100, edit rng), 44_100)
  expect_attacks(cuts, ticks.map(tick => tick.start), 44_100, tolerance: 4ms)
}

test "of two hits on a drum, one that's four times as loud is the stronger" (seed: u32) {
  var rng = random.new(seed)
  (drum, rate) = (each(Drum.hat, Drum.kick, Drum.snare, Drum.tom), rates[rng.below(rates.size)])
  first = any_length(edit rng, 0, 10, rate)
  second = first + any_length(edit rng, 30, 100, rate)
  (loud_at, soft_at) = each((second, first), (first, second))
  loud = Note { drum, frame: loud_at, gain: 0.1 + 0.9 * rng.float() }
  soft = Note { drum, frame: soft_at, gain: loud.gain / (4.0 + 4.0 * rng.float()) }
  samples = kit.render([loud, soft], second + rate / 20, rate, seed)

  // It comes first on the slider, and it's the one that's left if the gap is too long for both.
  for cuts in [
    cuts_in(samples, rate, min_gap: 1ms).filter(cut => cut.min_sensitivity == 1),
    cuts_in(samples, rate, min_gap: 200ms),
  ] {
    expect cuts.size == 1 and is_for(cuts[0], loud.frame, rate, tolerance: 4ms)
  }
}

// This is the other side of the test above. However loud noise is, its wavering adds very little.
test "the cuts in steady noise stay in the top third of the slider" (seed: u32) {
  var rng = random.new(seed)
  rate = rates[0]
  var samples = kit.render([Note { drum: :snare, frame: 0, gain: 0.5 }], 2 * rate, rate, seed)
  for edit sample in samples { sample += F32(0.02 * (rng.float() * 2.0 - 1.0)) }
  expect cuts_in(samples, rate)[1..].all(cut => cut.min_sensitivity > 67)
}
