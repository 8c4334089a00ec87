// Each character is a step, and a digit is a stroke of that weight.
fn strokes_of(steps: Str, steps_per_beat: Int, tempo: F64, start: F64 = 0.0) -> List<Stroke> {
  var strokes = List<Stroke>()
  for step, mark in steps.bytes {
    weight = mark.to_digit(10) else continue
    time = start + F64(step) / F64(steps_per_beat) * 60.0 / tempo
    strokes.push(Stroke { time, weight: F64(weight) / 9.0 })
  }

  strokes
}

fn expect_pulse(pulse: Pulse, tempo: F64, beat_time: F64) {
  expect (60.0 / pulse.period).is_near(tempo, 0.5)
  beats = (beat_time - pulse.origin) / pulse.period
  expect beats.is_near(beats.round(), 0.05)
}

const backbeat = "7.2.9.2.7.7.9.2."

test "a backbeat gives its tempo" {
  tempo = each(88.0, 101.3, 140.0, 172.0)
  pulse = find(strokes_of(backbeat.repeat(2), 4, tempo, 0.3), 9.1, TempoRange {})
  expect_pulse(pulse, tempo, 0.3)
  expect pulse.feel == :sixteenths
}

test "a shuffle or a run of triplets has three steps to the beat" {
  pulse = find(strokes_of(each("7.29.2", "722922").repeat(4), 3, 96.0), 5.7, TempoRange {})
  expect_pulse(pulse, 96.0, 0.0)
  expect pulse.feel == :triplets
}

test "a pickup isn't taken for the beat" {
  pulse = find(strokes_of("3" + backbeat.repeat(2), 4, 120.0), 4.7, TempoRange {})
  expect_pulse(pulse, 120.0, 0.125)
}

test "the range chooses between a tempo and its double" {
  strokes = strokes_of(backbeat.repeat(2), 4, 170.0)
  expect_pulse(find(strokes, 3.3, TempoRange { slowest: 70.0, fastest: 100.0 }), 85.0, 0.0)
  expect_pulse(find(strokes, 3.3, TempoRange { slowest: 170.0, fastest: 170.0 }), 170.0, 0.0)
}

test "stray sounds before the playing starts are ignored" {
  strays = strokes_of("9.9.9", 4, 77.0)
  pulse = find(strays + strokes_of(backbeat.repeat(4), 4, 110.0, 20.0), 31.0, TempoRange {})
  expect_pulse(pulse, 110.0, 20.0)
}
