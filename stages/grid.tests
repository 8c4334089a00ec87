import random

const rate = 48_000

// A backbeat with a hit on each eighth. Each is up to `jitter` frames early or late.
fn backbeat(tempo: F64, beats: Int, start: Int, jitter: Int = 0) -> List<Cut> {
  var rng = random.new(7)
  List.filled_by(2 * beats, i => {
    attack = start + nearest_int(F64(i) * 30.0 * F64(rate) / tempo) + rng.between(-jitter, jitter)
    cut_at(attack, F32([0.8, 0.2, 1.0, 0.2][i % 4]))
  })
}

fn cut_at(attack: Size, strength: F32) -> Cut {
  Cut { frame: attack, attack, strength, min_sensitivity: 1 }
}

test "two hits get no grid" {
  expect suggest(backbeat(120.0, 1, 0), 24_000, rate, TempoRange {}) is none
}

test "a trimmed loop gets its exact tempo from its length" {
  beats = each(4, 7, 16)
  grid = try suggest(backbeat(120.0, beats, 100, 100), beats * 24_000, rate, TempoRange {})
  expect grid.tempo == 120.0 and grid.loop_beats == beats and grid.confidence == 1.0
  expect grid.frame_of(0) == 0 and grid.frame_of(1, 2) == 36_000
  expect grid.position_of(36_010) == Position { beat: 1, step: 2, offset: 10 }
  expect grid.position_of(47_000) == Position { beat: 2, step: 0, offset: -1000 }
}

test "a loop may be played loosely, but one that's exact can't be 20 ms too long" {
  expect (try suggest(backbeat(120.0, 4, 600, 600), 96_000, rate, TempoRange {})).loop_beats == 4

  grid = try suggest(backbeat(120.0, 4, 0), 96_960, rate, TempoRange {})
  expect grid.loop_beats is none and grid.tempo.is_near(120.0, 1.0e-6)
}

test "a loose take that starts 23 ms before the beat gets a grid that its hits are on" {
  grid = try suggest(backbeat(150.0, 16, 1100, 576), 16 * 19_200, rate, TempoRange {})
  expect grid.confidence == 1.0 and grid.loop_beats is none
}

test "most hits of a loose take are on its grid, however near to beats its ends are" (seed: u32) {
  var rng = random.new(seed)
  (beat, beats) = (rng.between(17_000, 26_000), 4 * rng.between(2, 16))
  cuts = backbeat(60.0 * F64(rate) / F64(beat), beats, rng.between(500, 1500), 500)
  grid = try suggest(cuts, beats * beat + rng.between(-1000, 2500), rate, TempoRange {})
  expect grid.confidence >= 0.75
}

// A backbeat that's cut `skipped` sixteenths into its first bar, and lasts for `beats`.
fn cut_backbeat(step: Size, skipped: Size, beats: Size, jitter: Size) -> List<Cut> {
  played = backbeat(15.0 * F64(rate) / F64(step), beats + 4, step, jitter)
  played.filter_map(cut => {
    attack = cut.attack - (skipped + 1) * step
    is_inside = -jitter <= attack < 4 * beats * step - jitter
    if is_inside { cut_at(max(attack, 0), cut.strength) } else { none }
  })
}

test "whole bars that start on any step start on beat 0, with their hits on steps" (seed: u32) {
  var rng = random.new(seed)
  (step, beats, jitter) = (rng.between(5200, 7100), 4 * rng.between(1, 8), each(0, 150))
  var cuts = cut_backbeat(step, rng.below(16), beats, jitter)
  has_tail = each(false, true)
  if has_tail and cuts[0].attack > jitter { cuts.insert(0, cut_at(0, F32(rng.float()))) }

  range = TempoRange {
    slowest: 13.0 * F64(rate) / F64(step),
    fastest: 17.0 * F64(rate) / F64(step),
  }

  grid = try suggest(cuts, 4 * beats * step, rate, range)
  expect grid.loop_beats == beats and grid.frame_of(0) == 0 and grid.frame_of(1) == 4 * step
  for cut in cuts { expect grid.position_of(cut.attack).offset.abs() <= jitter }
}

test "a take that starts off the beat keeps its beats, unless it's whole bars from a step" {
  // A step is 6,000 frames, and the leeway is 240.
  (start, frames, is_loop) = each(
    (12_000, 192_000, true),
    (12_200, 192_400, true),
    (12_300, 192_300, false),
    (12_000, 192_300, false),
    (9000, 192_000, false),
    (12_000, 216_000, false),
    (12_000, 240_000, false),
    (12_000, 198_000, false),
  )

  grid = try suggest(backbeat(120.0, 7, start), frames, rate, TempoRange {})
  expect (grid.loop_beats, grid.frame_of(0)) == if is_loop { (8, 0) } else { (none, start) }
}

test "a loop of any number of beats counts the rests that it starts with" {
  (rests, beats) = (each(1..6), each(4..8))
  cuts = backbeat(120.0, beats, rests * 24_000)
  grid =
    try suggest(cuts, (rests + beats) * 24_000, rate, TempoRange { slowest: 110.0, fastest: 130.0 })
  expect grid.loop_beats == rests + beats
  expect grid.position_of(cuts[0].attack) == Position { beat: rests, step: 0, offset: 0 }
}

test "the beats of an untrimmed recording count from its first hit" {
  grid = try suggest(backbeat(120.0, 8, 100_000), 300_000, rate, TempoRange {})
  expect grid.loop_beats is none and grid.frame_of(0) == 100_000
  expect grid.position_of(94_000) == Position { beat: -1, step: 3, offset: 0 }
}

test "the grid stays with a loose drummer for ten minutes" {
  cuts = backbeat(97.31, 1000, 5000, 500)
  grid = try suggest(cuts, 30_000_000, rate, TempoRange {})
  expect grid.tempo.is_near(97.31, 0.001)
  for i, cut in cuts {
    position = grid.position_of(cut.attack)
    expect (position.beat, position.step) == (i / 2, i % 2 * 2) and position.offset.abs() < 550
  }
}

test "confidence is the share of the strength that's within a fifth of a step" {
  // A step is 6,000 frames, and the backbeat's strengths add up to 8.8.
  (late, expected) = each((1150, 1.0), (1250, 8.8 / 9.3))
  var cuts = backbeat(120.0, 8, 0)
  cuts.insert(1, cut_at(6000 + late, 0.5))
  expect (try suggest(cuts, 192_000, rate, TempoRange {})).confidence.is_near(expected, 1.0e-6)
}

test "random hits get a low confidence" {
  var rng = random.new(1)
  cuts = List.filled_by(300, i => cut_at(i * 10_000 + rng.below(9000), 1.0))
  expect (try suggest(cuts, 3_000_000, rate, TempoRange {})).confidence < 0.6
}

test "any hits get a grid in the range" (seed: u32, range: TempoRange) {
  var rng = random.new(seed), frame = 0
  spread = 1 << rng.between(1, 24)
  cuts = List.filled_by(rng.between(3, 8), _ => {
    frame += 1 + rng.below(spread)
    cut_at(frame, F32(10.0.powi(-rng.below(12))))
  })

  grid = try suggest(cuts, frame + 1, rate, range)
  expect range.slowest <= grid.tempo <= range.fastest and 0.0 <= grid.confidence <= 1.0
  expect grid.position_of(if grid.loop_beats is none { cuts[0].attack } else { 0 }).beat == 0
  for cut in cuts {
    position = grid.position_of(cut.attack)
    expect F64(position.offset.abs())
      <= 30.0 * F64(rate) / grid.tempo / F64(grid.steps_per_beat) + 1.0
  }
}

test "a beat that's too far away for its frame to fit gets the furthest frame" {
  grid = try suggest(backbeat(120.0, 4, 0), 96_000, rate, TempoRange {})
  expect grid.frame_of(1 << 40) == 24_000 << 40
  expect grid.frame_of(Int.max_value(), each(0, Int.max_value())) == 1 << 62
  expect grid.frame_of(0, Int.min_value()) == -(1 << 62)
}

test "the grid doesn't depend on the order of the attacks" {
  cuts = backbeat(120.0, 8, 1000, 300)
  expect suggest(cuts.reversed(), 200_000, rate, TempoRange {})
    == suggest(cuts, 200_000, rate, TempoRange {})
}

const at_120 = TempoRange { slowest: 120.0, fastest: 120.0 }

// Returns a beat's hits at 120 bpm: an accent, and one that many frames later for each of `delays`.
fn beat_with(beat: Size, delays: [Int], strength: F32) -> List<Cut> {
  [cut_at(24_000 * beat, 1.0)] + delays.map(delay => cut_at(24_000 * beat + delay, strength))
}

test "the steps are those that more of the strength was played on" (seed: u32) {
  var rng = random.new(seed), cuts = List<Cut>(), on_triplets = 0.0, on_sixteenths = 0.0, beats = 0
  swing = [0, rng.below(1700)][rng.below(2)]
  sixteenths: List<List<Int>> = [
    [],
    [12_000],
    [18_000 + swing],
    [6000 + swing, 12_000, 18_000 + swing],
  ]
  triplets: List<List<Int>> = [[16_000], [8000, 16_000]]
  for _ in 0..rng.between(1, 5) {
    is_triplets = rng.below(2) == 0
    delays = if is_triplets { triplets[rng.below(2)] } else { sixteenths[rng.below(4)] }
    strength = 0.1 + 0.5 * rng.float()
    for _ in 0..4 * rng.between(1, 8) {
      cuts.append(beat_with(beats, delays, F32(strength)))
      beats += 1
      if is_triplets {
        on_triplets += F64(delays.size) * strength
      } else {
        on_sixteenths += F64(delays.size) * strength
      }
    }
  }

  grid = try suggest(cuts, 24_000 * beats + each(0, 5000), rate, at_120)
  expect grid.steps_per_beat == if on_triplets > on_sixteenths { 3 } else { 4 }
}

test "a tie gets sixteenths, whichever comes first" {
  (first, second) = each((12_000, 16_000), (16_000, 12_000))
  cuts = List.filled_by(64, beat => beat_with(beat, [if beat < 32 { first } else { second }], 0.3))
  grid = try suggest(cuts.flat_map(beat => copy beat), 64 * 24_000, rate, at_120)
  expect grid.steps_per_beat == 4
}

// The heaviest swing puts a beat's second sixteenth just where its second triplet would be.
test "a hit a third of the way through a beat is a swung sixteenth, if others are sixteenths" {
  (others, steps) = each(([12_000], 4), ([20_000], 4), ([16_000], 3))
  for (delays, expected) in [(others[..], steps), (others[..0], 3)] {
    cuts = List.filled_by(
      16,
      beat => beat_with(beat, delays, 0.15) + [cut_at(24_000 * beat + 8000, 0.6)],
    )
    grid = try suggest(cuts.flat_map(beat => copy beat), 16 * 24_000, rate, TempoRange {})
    expect grid.tempo == 120.0 and grid.steps_per_beat == expected
  }
}

test "a swung loop keeps its sixteenths if a swung one is taken for the beat" {
  (swing, extra) = each((1200, 0), (1500, 0), (1500, 5000), (2000, 0))
  cuts = List.filled_by(16, beat => 24_000 * beat).flat_map(start => {
    [
      cut_at(start + 6000 + swing, 1.0),
      cut_at(start + 18_000 + swing, 0.27),
      cut_at(start + 24_000, 0.3),
    ]
  })

  grid = try suggest(cuts[..cuts.size - 1], 16 * 24_000 + extra, rate, at_120)
  expect grid.steps_per_beat == 4
}

test "an exact loop gets a length, and has every hit within 10 ms of a step" (
  seed: u32,
  any_range: TempoRange,
) {
  var rng = random.new(seed)
  range = each(TempoRange {}, any_range)
  between = range.slowest + (range.fastest - range.slowest) * rng.float()
  step = 15.0 * F64(rate) / [range.slowest, range.fastest, between, between][rng.below(4)]
  var steps = List.filled_by(16 << rng.below(4), i => i)
  rng.shuffle(edit steps)

  // Each is played within 3 ms of its step, and is found up to 1 ms early or 4 ms late.
  hits = steps[..rng.between(3, steps.size / 2)].sorted()
    .map(i => max(nearest_int(F64(i) * step) + rng.between(-143, 143), 0))
  cuts =
    hits.map(frame => cut_at(max(frame + rng.between(-47, 192), 0), F32(1.0 - rng.float()).powi(3)))
  grid = try suggest(cuts, nearest_int(F64(steps.size) * step), rate, range)
  expect grid.loop_beats is not none
  for frame in hits { expect grid.position_of(frame).offset.abs() <= 480 }
}

test "a stray cut doesn't cost an exact loop its length, or double a swung loop's tempo" {
  kicks = [0, 3, 6, 10, 13].map(step => cut_at(7200 * step, 1.0))
  exact = try suggest(kicks + [cut_at(98_000, 0.05)], 16 * 7200, rate, TempoRange {})
  expect exact.tempo == 100.0 and exact.loop_beats == 4

  // The stray cut is on a sixteenth of 160 bpm, and the two ghost notes aren't.
  faint = [cut_at(11_000, 0.1), cut_at(47_000, 0.1), cut_at(76_500, 0.05)]
  swung = try suggest(backbeat(80.0, 8, 0) + faint, 8 * 36_000, rate, TempoRange {})
  expect swung.tempo == 80.0 and swung.loop_beats == 8
}
