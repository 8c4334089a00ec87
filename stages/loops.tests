test "however loosely it's played, a loop can't be a tenth of a beat too long" {
  strokes = List.filled_by(4, beat => Stroke { time: 0.5 * F64(beat) + 0.03, weight: 1.0 })
  fitted = Pulse { origin: 0.0, period: 0.5, feel: :sixteenths }
  expect whole_beats(fitted, strokes, 2.03) == 4
  expect whole_beats(fitted, strokes, 2.05) is none
}
