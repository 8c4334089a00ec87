import random
import ../plain/plain_pulse

// Each character is a step, and a digit is a stroke of that weight.
fn strokes_of(steps: Str, steps_per_beat: Int, tempo: F64, start: F64 = 0.0) -> List<Stroke> {
  var strokes = List<Stroke>()
  for step, mark in steps.bytes {
    weight = mark.to_digit(10) else continue
    time = start + F64(step) / F64(steps_per_beat) * 60.0 / tempo
    strokes.push(Stroke { time, weight: F64(weight) / 9.0 })
  }

  strokes
}

fn expect_pulse(pulse: Pulse, tempo: F64, beat_time: F64) {
  expect (60.0 / pulse.period).is_near(tempo, 0.5)
  beats = (beat_time - pulse.origin) / pulse.period
  expect beats.is_near(beats.round(), 0.05)
}

const backbeat = "7.2.9.2.7.7.9.2."

test "a backbeat gives its tempo" {
  tempo = each(88.0, 101.3, 140.0, 172.0)
  pulse = find(strokes_of(backbeat.repeat(2), 4, tempo, 0.3), 9.1, TempoRange {})
  expect_pulse(pulse, tempo, 0.3)
  expect pulse.feel == :sixteenths
}

test "a shuffle or a run of triplets has three steps to the beat" {
  pulse = find(strokes_of(each("7.29.2", "722922").repeat(4), 3, 96.0), 5.7, TempoRange {})
  expect_pulse(pulse, 96.0, 0.0)
  expect pulse.feel == :triplets
}

test "a pickup isn't taken for the beat" {
  pulse = find(strokes_of("3" + backbeat.repeat(2), 4, 120.0), 4.7, TempoRange {})
  expect_pulse(pulse, 120.0, 0.125)
}

test "the range chooses between a tempo and its double" {
  strokes = strokes_of(backbeat.repeat(2), 4, 170.0)
  expect_pulse(find(strokes, 3.3, TempoRange { slowest: 70.0, fastest: 100.0 }), 85.0, 0.0)
  expect_pulse(find(strokes, 3.3, TempoRange { slowest: 170.0, fastest: 170.0 }), 170.0, 0.0)
}

test "a trimmed loop of 32 bars isn't taken at half its tempo" {
  strokes = strokes_of("9...95..8.3...2.".repeat(32), 4, 146.0)
  expect_pulse(find(strokes, 128.0 * 60.0 / 146.0, TempoRange {}), 146.0, 0.0)
}

test "a long loop keeps its tempo when it's played twice over, again and again" (seed: u32) {
  var rng = random.new(seed)
  bar = "9" + List.filled_by(15, _ => ["2", "5", "9", ".", ".", "."][rng.below(6)]).join("")
  tempo = 70.0 + 110.0 * rng.float()
  periods = [8, 16 << rng.below(6)].map(bars => {
    find(strokes_of(bar.repeat(bars), 4, tempo), F64(4 * bars) * 60.0 / tempo, TempoRange {}).period
  })

  expect periods[1].is_near(periods[0], 0.005)
}

test "stray sounds before the playing starts are ignored" {
  strays = strokes_of("9.9.9", 4, 77.0)
  pulse = find(strays + strokes_of(backbeat.repeat(4), 4, 110.0, 20.0), 31.0, TempoRange {})
  expect_pulse(pulse, 110.0, 20.0)
}

// Returns strokes on some of a grid's steps, which may be exact, loose or as good as random. The
// weights may be equal, so that guesses tie, or span many powers of ten.
fn any_strokes(edit rng: random.Rng, most: Int = 24) -> List<Stroke> {
  step = 60.0 / F64(rng.between(40, 300)) / F64(rng.between(1, 4))
  jitter = [0.0, 0.05, 0.9][rng.below(3)] * step
  (unevenness, start) = ([0, 1, 30][rng.below(3)], [0.0, 0.3, 1.0e5][rng.below(3)])

  var steps = 0
  List.filled_by(rng.between(1, most), _ => {
    time = start + F64(steps) * step + jitter * rng.float()
    steps += rng.between(1, 3)
    Stroke { time, weight: F64(F32((1.0 - 0.95 * rng.float()).powi(unevenness))) }
  })
}

// It's narrow, to keep the plain search quick.
fn any_range(edit rng: random.Rng) -> TempoRange {
  slowest = 20.0 * 40.0.pow(rng.float())
  TempoRange { slowest, fastest: slowest * (1.0 + 0.24 * rng.float()) }
}

test "the pulse is the one that scoring every guess finds" (seed: u32) {
  var rng = random.new(seed)
  (strokes, range) = (any_strokes(edit rng), any_range(edit rng))
  length = strokes[strokes.size - 1].time + rng.float()
  expect find(strokes, length, range) == plain_pulse.find(strokes, length, range)
}

test "so is a long, busy take's" (seed: u32) {
  var rng = random.new(seed)
  strokes =
    (any_strokes(edit rng, 150) + any_strokes(edit rng, 150)).sorted_by(stroke => stroke.time)
  (length, range) = (strokes[strokes.size - 1].time + rng.float(), any_range(edit rng))
  expect find(strokes, length, range) == plain_pulse.find(strokes, length, range)
}

test "so is a beat's, in the default range and the widest one" {
  strokes = strokes_of(each(backbeat, "9999999999999999", "7..29..2.5..9..3").repeat(2), 4, 120.0)
  range = each(TempoRange {}, TempoRange { slowest: 20.0, fastest: 999.0 })
  length = each(4.0, 4.3)
  expect find(strokes, length, range) == plain_pulse.find(strokes, length, range)
}

fn expect_within_limits(passage: [Stroke], periods: [PeriodGuess]) {
  origins = origins_to_try(passage)
  (limits, repeat_limits) = (ScoreLimits.new(passage, periods, origins), RepeatLimits.new(passage))
  for index, period in periods {
    for lag in [2.0 * period.time, 4.0 * period.time] {
      expect repetition(passage, lag) <= repeat_limits.at(lag)
    }

    for i, origin in origins {
      for score in scores(passage, origin.time, period.time) {
        expect score * period.appeal * origin.appeal <= limits.of(index, i)
      }

      expect limits.of(index, i) <= limits.highest[index]
    }
  }
}

test "no guess scores or repeats above its limit" (seed: u32) {
  var rng = random.new(seed)
  strokes = any_strokes(edit rng)
  expect_within_limits(busiest_passage(strokes), periods_in(any_range(edit rng)))
}

test "the limits allow for the credit at every place in a beat" {
  // The last beat of a passage at the fastest tempo has the most rounding.
  (period, beat) = each((0.5, 0.0), (60.0 / 999.0, 132.0))
  for place in 1..2000 {
    late = Stroke { time: (beat + F64(place) / 2000.0) * period, weight: 1.0 }
    expect_within_limits(
      [Stroke { time: 0.0, weight: 1.0 }, late],
      [PeriodGuess { time: period, appeal: 1.0 }],
    )
  }
}
