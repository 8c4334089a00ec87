// Hits that follow each other within a tenth of a second, as in a roll or a drag. The detector's
// windows are about that long, so each hit is measured against the one before.

import random
import slicer { Cut, Options, Recording }
import ../demo/kit { Drum, Note }

const rates = [44_100, 48_000, 96_000]

fn cuts_in(samples: [F32], rate: Int, options: Options = Options {}) -> List<Cut> {
  slicer.analyze(Recording.new(samples, 1, rate), options).cuts(100)
}

// An attack is noticed within the 4 ms over which power is smoothed.
fn is_for(cut: Cut, note: Note, rate: Int) -> Bool {
  (cut.attack - note.frame).abs() <= 4 * rate / 1000
}

// Returns a number of frames that lasts from `shortest` to `longest` milliseconds.
fn any_length(edit rng: random.Rng, shortest: Int, longest: Int, rate: Int) -> Int {
  rng.between(shortest * rate / 1000, longest * rate / 1000)
}

test "each hit of a roll gets a cut, unless they're closer than the README allows" (seed: u32) {
  (drum, closest) = each((Drum.hat, 37), (Drum.kick, 37), (Drum.snare, 55))
  var rng = random.new(seed), frame = 0
  (rate, gain) = (rates[rng.below(rates.size)], 0.05 + 0.9 * rng.float())
  notes = List.filled_by(4, _ => {
    frame += any_length(edit rng, closest, closest + 10, rate)
    Note { drum, frame, gain }
  })

  cuts = cuts_in(kit.render(notes, frame + rate / 20, rate, seed), rate, Options { min_gap: 1ms })
  expect cuts.size == notes.size
  for index, cut in cuts { expect is_for(cut, notes[index], rate) }
}

// This is the other side of the test above, since a buzz is a roll that's too fast to hear as one.
test "the cycles of a buzzy note aren't hits, from 40 Hz up" (seed: u32) {
  var rng = random.new(seed)
  rate = rates[rng.below(rates.size)]
  cycle = any_length(edit rng, 2, 25, rate)
  sawtooth = List.filled_by(rate / 5, i => F32(0.5 - F64(i % cycle) / F64(cycle)))
  expect cuts_in(sawtooth, rate).all(cut => cut.attack < 2 * cycle)
}
