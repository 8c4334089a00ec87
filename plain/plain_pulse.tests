// The plain version of stages/pulse, which the tests compare it with. It scores every guess.

import ../stages/pulse { Feel, Pulse, Stroke, TempoRange }

// A period or an origin, with how likely it is before it's compared with the strokes.
data Guess { time: F64, appeal: F64 }

// Tempos are tried on a passage this long, and this far apart. Neighbors then drift by 16 ms.
const passage_length = 8.0
const tempo_ratio = 1.002

// A stroke that's this many beats from a step earns nothing for it.
const tolerance = 0.07

// The credit that a stroke earns at each of `phases` places in a beat, for each feel.
const phases = 192

const credits: List<List<F64>> = Feel.all.map(feel => {
  List.filled_by(phases + 1, phase => credit(feel, F64(phase) / F64(phases)))
})

// `strokes` are in order, and `length` is the whole recording's.
pub fn find(strokes: [Stroke], length: F64, range: TempoRange) -> Pulse {
  require not strokes.is_empty()

  passage = busiest_passage(strokes)
  origins = origins_to_try(passage)

  var best = Pulse { origin: passage[0].time, period: 60.0 / range.slowest, feel: :sixteenths }
  var best_score = 0.0
  for period in periods_to_try(length, range) {
    repeats = repetition(passage, 2.0 * period.time) + repetition(passage, 4.0 * period.time)
    appeal = period.appeal * (1.0 + 0.4 * repeats)
    for origin in origins {
      for feel in Feel.all {
        pulse = Pulse { origin: origin.time, period: period.time, feel }
        score = pulse.score(passage) * appeal * origin.appeal
        if score > best_score { (best, best_score) = (pulse, score) }
      }
    }
  }

  best
}

// Returns a stretch of `passage_length` that has much of the weight. A later one has to be clearly
// busier than an earlier one, since the opening says the most about where the beat is.
fn busiest_passage(strokes: [Stroke]) -> [Stroke] {
  var best_start = 0, best_end = 1, best_weight = 0.0, start = 0, weight = 0.0
  for index, stroke in strokes {
    weight += stroke.weight
    while start < index and stroke.time - strokes[start].time > passage_length {
      weight -= strokes[start].weight
      start += 1
    }

    needed = if start == 0 { best_weight } else { 1.25 * best_weight }
    if weight > needed {
      (best_start, best_end, best_weight) = (start, index + 1, weight)
    }
  }

  strokes[best_start..best_end]
}

// One of the strongest strokes is nearly always on a beat. So is the first, most of all if the
// recording was trimmed to start with it.
fn origins_to_try(passage: [Stroke]) -> List<Guess> {
  first = Guess { time: passage[0].time, appeal: if passage[0].time < 0.01 { 1.5 } else { 1.1 } }
  by_weight = passage.sorted_by(stroke => -stroke.weight)
  [first] + by_weight.first_items(4).map(stroke => Guess { time: stroke.time, appeal: 1.0 })
}

fn periods_to_try(length: F64, range: TempoRange) -> List<Guess> {
  var periods = List<Guess>()
  loop {
    tempo = range.slowest * tempo_ratio.powi(periods.size)
    if tempo > range.fastest { break }
    periods.push(Guess { time: 60.0 / tempo, appeal: appeal_of(tempo) })
  }

  // A loop is usually trimmed to 2, 4, 8 or more beats, by powers of two.
  for doublings in 1..=32 {
    tempo = 60.0 * 2.0.powi(doublings) / length
    if range.slowest <= tempo <= range.fastest {
      periods.push(Guess { time: 60.0 / tempo, appeal: 1.3 * appeal_of(tempo) })
    }
  }

  periods
}

// Listeners tend to hear a beat near 115 a minute. This is a bell curve over octaves from there.
fn appeal_of(tempo: F64) -> F64 { (-0.5 * (tempo / 115.0).log2().powi(2)).exp() }

// Returns the share of the strokes' weight that's played again `lag` later. Patterns repeat by the
// bar or the half bar, which tells a tempo from one that's 4/3 or 3/2 of it.
fn repetition(strokes: [Stroke], lag: F64) -> F64 {
  var repeated = 0.0, total = 0.0, later = 0
  for stroke in strokes {
    due = stroke.time + lag
    while later < strokes.size and strokes[later].time < due - 0.03 { later += 1 }
    if later == strokes.size { break }

    total += stroke.weight
    if strokes[later].time <= due + 0.03 { repeated += min(stroke.weight, strokes[later].weight) }
  }

  if total > 0.0 { repeated / total } else { 0.0 }
}

// Rewards strokes that are on strong steps, and beats that are struck hard. Without the second part
// a doubled tempo would always win, since it turns every offbeat into a beat.
fn Pulse.score(self, strokes: [Stroke]) -> F64 {
  by_phase = credits[Int(@feel)]
  var total = 0.0, on_beats = 0.0
  for stroke in strokes {
    beats = (stroke.time - @origin) / @period
    phase = beats - beats.floor()
    total += stroke.weight * by_phase[(phase * F64(phases) + 0.5).to_int_clamped(0, phases)]
    if (phase - 0.5).abs() > 0.5 - tolerance { on_beats += stroke.weight }
  }

  beat_count =
    ((strokes[strokes.size - 1].time - strokes[0].time) / @period + tolerance).floor() + 1.0
  total * (1.0 + 2.0 * on_beats / beat_count)
}

// Each step is given as its earliest and latest phase, and its worth. Swing delays the odd
// sixteenths by up to 0.06 of a beat.
fn credit(feel: Feel, phase: F64) -> F64 {
  between: List<(F64, F64, F64)> = match feel {
    :sixteenths => [(0.25, 0.31, 0.5), (0.5, 0.5, 0.75), (0.75, 0.81, 0.5)]
    :triplets => [(1.0 / 3.0, 1.0 / 3.0, 0.5), (2.0 / 3.0, 2.0 / 3.0, 0.6)]
  }

  var most = 0.0
  for (early, late, worth) in between + [(0.0, 0.0, 1.0), (1.0, 1.0, 1.0)] {
    distance = (phase - phase.clamp(early, late)).abs()
    most = max(most, worth * (1.0 - (distance / tolerance).powi(2)))
  }

  most
}
