test "a pattern's notes are on its steps, and swing delays the odd ones" {
  pattern = Pattern { tracks: [(:hat, "xo.x")], tempo: 120.0, swing: 0.25, repeats: 2 }
  expect pattern.notes(8000).map(note => note.frame) == [0, 1250, 3250, 4000, 5250, 7250]
  expect pattern.frames(8000) == 8000
}

test "a drum is silent until it's struck, and sounds within a millisecond" {
  samples = render([Note { drum: each(Drum.all), frame: 100, gain: 0.5 }], 200, 44_100)
  expect samples[..100].all(sample => sample == 0.0)
  expect samples[100..144].any(sample => sample.abs() > 0.005)
}
