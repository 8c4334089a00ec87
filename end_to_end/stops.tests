// Notes that a sampler or a gate cuts off. The click that this leaves looks just like an attack.

import random
import slicer { Cut }
import ../demo/kit { Drum, Note }
import ./helpers { cuts_in, expect_attacks, is_for }

const rate = 48_000
const frames_per_ms = rate / 1000
const frames = 300 * frames_per_ms

// A long note from the start, which is cut off at frame `stop`, and then the `later` notes. Under
// them is an offset or a hiss, which may be above the level of silence.
fn cuts_with_a_stop(stop: Size, later: [Note], edit rng: random.Rng) -> List<Cut> {
  (offset, hiss) = [(0.0, 0.0), (0.002, 0.0), (0.0, 0.002)][rng.below(3)]
  var samples = kit.render(later, frames, rate, rng.below(1000))
  for i, sample in kit.render([Note { drum: :sub, frame: 0, gain: 0.9 }], stop, rate) {
    samples[i] += sample
  }

  for edit sample in samples { sample += F32(offset + hiss * (rng.float() * 2.0 - 1.0)) }
  cuts_in(samples, rate)
}

fn any_stop(edit rng: random.Rng) -> Size { rng.between(60 * frames_per_ms, 150 * frames_per_ms) }

test "a note gets no cut where it stops, at any point of its cycle" (seed: u32) {
  var rng = random.new(seed)
  stop = any_stop(edit rng)
  cuts = cuts_with_a_stop(stop, [], edit rng)
  expect cuts.all(cut => (cut.attack - stop).abs() > 30 * frames_per_ms)
}

test "the hit after a stop gets one cut, at its own attack" (seed: u32) {
  var rng = random.new(seed)
  stop = any_stop(edit rng)

  // With no rest, the hit chokes the note, and the click is part of its attack.
  rest = each(0, rng.between(0, 23 * frames_per_ms), rng.between(0, 60 * frames_per_ms))
  hit = Note { drum: each(Drum.kick, Drum.snare, Drum.hat), frame: stop + rest, gain: 0.8 }
  cuts = cuts_with_a_stop(stop, [hit], edit rng)
    .filter(cut => stop - 30 * frames_per_ms < cut.attack < hit.frame + 30 * frames_per_ms)
  expect_attacks(cuts, [hit.frame], rate, tolerance: 6ms)
}

test "a kick that's a low note's cycle after a stop gets a cut" {
  var rng = random.new(each(0..3))
  (stop, rest) = (each(95, 100, 110) * frames_per_ms, each(27, 30, 33) * frames_per_ms)
  hit = Note { drum: :kick, frame: stop + rest, gain: 0.4 }
  expect cuts_with_a_stop(stop, [hit], edit rng)
    .any(cut => is_for(cut, hit.frame, rate, tolerance: 2ms))
}
