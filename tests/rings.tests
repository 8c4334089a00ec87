// Hits that are played while the last one still rings. The seeds are fixed, since noise can now and
// then waver by as much as such a hit adds.

import random
import slicer { Cut, Recording }
import ../demo/kit { Note, Pattern }
import ./noise { Burst }

fn cuts_in(samples: [F32], rate: Int = 44_100) -> List<Cut> {
  slicer.analyze(Recording.new(samples, 1, rate)).cuts(100)
}

fn expect_attacks(cuts: [Cut], starts: [Size], rate: Int = 44_100) {
  expect cuts.size == starts.size
  for i, cut in cuts { expect (cut.attack - starts[i]).abs() <= rate / 100 }
}

test "a crash on every sixteenth gets a cut for each" {
  pattern = Pattern { tracks: [(:crash, "x".repeat(16))], tempo: each(80.0, 100.0) }
  expect_attacks(cuts_in(pattern.play(44_100)), pattern.notes(44_100).map(note => note.frame))
}

test "so does an open hi-hat, whose hits each choke the last" {
  var rng = random.new(each(0..10))
  hits = List.filled_by(16, i => Burst {
    start: 4410 + i * 5512,
    gain: 0.3,
    decay: 300ms,
    length: 125ms,
  })

  samples = noise.render(hits, 4410 + 16 * 5512, 44_100, edit rng)
  expect_attacks(cuts_in(samples), hits.map(hit => hit.start))
}

test "a crash that's left to ring gets one cut" {
  samples =
    kit.render([Note { drum: :crash, frame: 0, gain: 0.5 }], 4 * 44_100, 44_100, each(0..10))
  expect_attacks(cuts_in(samples), [0])
}

test "rolls at a low sample rate lose at most one cut in 40" {
  rate = each(8000, 11_025, 16_000)
  ticks = List.filled_by(16, i => noise.tick(rate / 10 + i * rate / 25))
  counts = List.filled_by(40, seed => {
    var rng = random.new(seed)
    cuts_in(noise.render(ticks, 2 * rate, rate, edit rng), rate).size
  })

  expect counts.sum() >= 624 and counts.all(count => count <= 16)
}
