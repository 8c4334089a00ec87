// Hits that are played while the last one still rings. The seeds are fixed, since noise can now and
// then waver by as much as such a hit adds.

import math { tau }
import random
import ../demo/kit { Note, Pattern }
import ../sounds/noise { Burst }
import ./helpers { cuts_in, expect_attacks }

test "a crash on every sixteenth gets a cut for each" {
  pattern = Pattern { tracks: [(:crash, "x".repeat(16))], tempo: each(80.0, 100.0) }
  cuts = cuts_in(pattern.play(44_100), 44_100)
  expect_attacks(cuts, pattern.notes(44_100).map(note => note.frame), 44_100, tolerance: 10ms)
}

test "so does an open hi-hat, whose hits each choke the last" {
  var rng = random.new(each(0..10))
  hits = List.filled_by(16, i => Burst {
    start: 4410 + i * 5512,
    gain: 0.3,
    decay: 300ms,
    length: 125ms,
  })

  samples = noise.render(hits, 4410 + 16 * 5512, 44_100, edit rng)
  expect_attacks(cuts_in(samples, 44_100), hits.map(hit => hit.start), 44_100, tolerance: 10ms)
}

test "a crash that's left to ring gets one cut" {
  samples =
    kit.render([Note { drum: :crash, frame: 0, gain: 0.5 }], 4 * 44_100, 44_100, each(0..10))
  expect_attacks(cuts_in(samples, 44_100), [0], 44_100, tolerance: 10ms)
}

test "a cymbal's hit gets a cut if it's 100 ms after the last, and lifts the ring by 3 dB" {
  var rng = random.new(each(0..100))
  rate = [44_100, 48_000, 96_000][rng.below(3)]
  (decay, is_choked) = (rng.between(150, 800) * 1ms, rng.below(2) == 0)
  var hits = List<Burst>(), start = rng.below(rate / 10), ring = 0.0
  for _ in 0..4 {
    // Half of the gaps and the lifts are right at the limit.
    gap = max(rng.between(0, 200), 100) * 1ms
    level = if ring == 0.0 {
      0.2
    } else {
      ring * 10.0.pow(max(12.0 * rng.float() - 3.0, 3.0) / 20.0)
    }

    hits.push(
      if is_choked {
        Burst { start, gain: level, decay, length: gap }
      } else {
        Burst { start, gain: (level * level - ring * ring).sqrt(), decay, length: 1s }
      }
    )

    start += gap.ms() * rate / 1000
    ring = level * (-gap.float_seconds() / decay.float_seconds()).exp()
  }

  // Noise that hardly fades can get a faint cut anywhere, at the top of the slider.
  cuts = cuts_in(noise.render(hits, start, rate, edit rng), rate)
    .filter(cut => cut.min_sensitivity <= 90)
  expect_attacks(cuts, hits.map(hit => hit.start), rate, tolerance: 10ms)
}

// This and the next are the other side of the tests above.
test "a note with a tremolo gets one cut" {
  (hz, wobble) = (each(440.0, 6000.0), each(3.0, 6.0, 9.0, 14.0))
  samples = List.filled_by(44_100, i => {
    seconds = F64(i) / 44_100.0
    F32((0.5 + 0.1 * (tau * wobble * seconds).sin()) * (tau * hz * seconds).sin())
  })

  expect_attacks(cuts_in(samples, 44_100), [0], 44_100, tolerance: 10ms)
}

test "a clap over a ring gets one cut, though it's the last burst that lifts the ring" {
  var rng = random.new(each(0..40))
  ring = Burst {
    start: 0,
    gain: 0.05 + 0.1 * rng.float(),
    decay: rng.between(60, 200) * 1ms,
    length: 1s,
  }

  clap = List.filled_by(4, i => {
    (decay, length) = if i < 3 { (3ms, 12ms) } else { (rng.between(20, 170) * 1ms, 1s) }
    Burst { start: 8000 + i * 490, gain: 0.5, decay, length }
  })

  cuts = cuts_in(noise.render([ring] + clap, 16_000, 44_100, edit rng), 44_100)
  expect_attacks(cuts, [0, 8000], 44_100, tolerance: 10ms)
}
