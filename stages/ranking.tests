fn hits_at(frames_and_strengths: [(Size, F32)]) -> List<Hit> {
  frames_and_strengths.map(((frame, strength)) => Hit { frame, attack: frame, strength })
}

fn kept_frames(frames_and_strengths: [(Size, F32)], gap: Int) -> List<Size> {
  rank(hits_at(frames_and_strengths), gap).map(cut => cut.frame)
}

test "the stronger of two close hits gets the cut, and the earlier one wins a tie" {
  expect kept_frames([(0, 1.0), (9, 2.0)], 10) == [9]
  expect kept_frames([(9, 1.0), (0, 1.0)], 10) == [0]
}

test "hits that are exactly the gap apart both get cuts" {
  expect kept_frames([(10, 2.0), (0, 1.0), (20, 1.0)], 10) == [0, 10, 20]
}

test "a hit that lost its cut doesn't crowd out others" {
  expect kept_frames([(0, 1.0), (6, 2.0), (12, 3.0)], 10) == [0, 12]
}

test "stronger hits appear lower on the slider" {
  cuts = rank(hits_at([(0, 2.0), (10, 8.0), (20, 1.0e-9)]), 1)
  expect cuts.map(cut => cut.min_sensitivity) == [51, 1, 100]
  expect cuts[0].strength == 0.25 and cuts[1].strength == 1.0
}

test "the cuts are those of a plain search" (drawn: List<(u8, u8)>, gap_less_one: u8) {
  gap = Int(gap_less_one) % 40 + 1
  hits =
    drawn.map(((frame, strength)) => Hit { frame, attack: frame, strength: F32(strength) + 1.0 })

  var expected = List<Size>()
  for hit in hits.sorted_by(hit => (-hit.strength, hit.frame)) {
    if expected.all(frame => (frame - hit.frame).abs() >= gap) { expected.push(hit.frame) }
  }

  expect rank(hits, gap).map(cut => cut.frame) == expected.sorted()
}
