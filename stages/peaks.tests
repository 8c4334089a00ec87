test "the vector peak agrees with a plain one" (drawn: List<i16>) {
  samples = drawn.map(n => F32(n))
  expect peak_of(samples) == (samples.map(sample => sample.abs()).max() else 0.0)
}
