// Each hit of a roll gets its own cut. The tests of buzzy notes and claps are the other side.

import random
import ../demo/kit { Drum, Note }
import ../sounds/noise
import ./helpers { any_length, any_rate, cuts_in, expect_attacks, is_for }

test "each hit of a roll gets a cut" {
  // These are thirty-second-note triplets at 140 bpm, and thirty-second notes at 150.
  (drum, hits_a_second) = each((Drum.hat, 28), (Drum.snare, 20))
  rate = 44_100
  notes = List.filled_by(16, i => Note { drum, frame: 880 + i * rate / hits_a_second, gain: 0.4 })
  expect cuts_in(kit.render(notes, rate, rate), rate).size == 16
}

test "each hit of a roll gets a cut, unless they're closer than the README allows" (seed: u32) {
  (drum, closest) = each((Drum.hat, 37), (Drum.kick, 37), (Drum.snare, 55))
  var rng = random.new(seed), frame = 0
  (rate, gain) = (any_rate(edit rng), 0.05 + 0.9 * rng.float())
  notes = List.filled_by(4, _ => {
    frame += any_length(edit rng, closest, closest + 10, rate)
    Note { drum, frame, gain }
  })

  cuts = cuts_in(kit.render(notes, frame + rate / 20, rate, seed), rate, min_gap: 1ms)
  for note in notes {
    expect cuts.count(cut => is_for(cut, note.frame, rate, tolerance: 4ms)) == 1
  }

  // The tails of several kicks can drift into phase, which is a real rise, though a faint one.
  for cut in cuts {
    expect notes.any(note => is_for(cut, note.frame, rate, tolerance: 4ms))
      or (drum == :kick and cut.strength < 0.1)
  }
}

test "sixteen ticks that are 40 ms apart get a cut each" {
  var rng = random.new(each(0..10))
  ticks = List.filled_by(16, i => noise.tick(4410 + i * 1764))
  cuts = cuts_in(noise.render(ticks, 88_200, 44_100, edit rng), 44_100)
  expect_attacks(cuts, ticks.map(tick => tick.start), 44_100, tolerance: 4ms)
}

test "rolls at a low sample rate lose at most one cut in 40" {
  rate = each(8000, 11_025, 16_000)
  ticks = List.filled_by(16, i => noise.tick(rate / 10 + i * rate / 25))
  counts = List.filled_by(40, seed => {
    var rng = random.new(seed)
    cuts_in(noise.render(ticks, 2 * rate, rate, edit rng), rate).size
  })

  expect counts.sum() >= 624 and counts.all(count => count <= 16)
}
