// Finds the steady beat that best explains when the hits were played. Times here are in seconds.

part pulse_limits

// In beats a minute. The range is that of common sequencers, and it bounds the search.
pub type Tempo = F64 where 20.0 <= it <= 999.0

// Hits alone often can't tell a tempo from its double, so a narrower range settles that. If the
// tempo is known, give it as both ends.
pub data TempoRange { slowest: Tempo = 70.0, fastest: Tempo = 180.0 } where slowest <= fastest

// These are wide enough for any number of frames at 1 kHz, and for a beat at any tempo.
pub type Time = F64 where -1.0e14 <= it <= 1.0e14
pub type Period = F64 where 0.05 <= it <= 4.0

pub data Stroke { time: Time, weight: F64 }

pub spec fn are_in_order(strokes: [Stroke]) -> Bool {
  every j in 0..strokes.size {
    every i in 0..j { strokes[i].time <= strokes[j].time }
  }
}

// A beat falls at `origin`, and at every whole number of periods before and after it.
pub data Pulse { origin: Time, period: Period, feel: Feel }

pub fn Pulse.beats_at(self, time: F64) -> F64 { (time - @origin) / @period }

pub fn Pulse.steps_at(self, time: F64) -> F64 { @beats_at(time) * F64(@feel.steps_per_beat) }

// Steps are numbered from the origin.
pub fn Pulse.nearest_step(self, time: F64) -> F64 { @steps_at(time).round() }

// Returns how many seconds after its nearest step a time is. `steps_at` would round triplets
// differently, which matters if an attack is right on a limit.
pub fn Pulse.lateness(self, time: F64) -> F64 {
  step = @period / F64(@feel.steps_per_beat)
  ((time - @origin) / step - @nearest_step(time)) * step
}

pub table Feel | steps_per_beat: Int {
  sixteenths   | 4
  triplets     | 3
}

// A period or an origin, with how likely it is before it's compared with the strokes.
data PeriodGuess { time: Period, appeal: F64 }
data OriginGuess { time: Time, appeal: F64 }

// Tempos are tried on a passage this long, and this far apart. Neighbors then drift by 16 ms.
const passage_length = 8.0
const tempo_ratio = 1.002

// A stroke that's this many beats from a step earns nothing for it.
const tolerance = 0.07

// The credit that a stroke earns at each of `phases` places in a beat, for each feel.
const phases = 192

type ByFeel = [F64; 2]

const credits: List<ByFeel> = List.filled_by(phases + 1, place => {
  phase = F64(place) / F64(phases)
  [credit(:sixteenths, phase), credit(:triplets, phase)]
})

const max_origins = 5

// A stroke is played again if there's another this close to when it's due.
const repeat_tolerance = 0.03

// `length` is the whole recording's. Of the guesses that have the best score, this returns the
// first.
pub fn find(strokes: [Stroke], length: F64, range: TempoRange) -> Pulse {
  require not strokes.is_empty()
  proved require are_in_order(strokes)

  passage = busiest_passage(strokes)
  origins = origins_to_try(passage)
  periods = periods_to_try(length, range)
  limits = ScoreLimits.new(passage, periods, origins)
  repeat_limits = RepeatLimits.new(passage)

  // The winner scores at least as much as the most promising period, and few others could.
  var leader = Leader {
    pulse: Pulse { origin: passage[0].time, period: 60.0 / range.slowest, feel: :sixteenths },
  }

  promising = limits.highest.find_max_by(limit => limit) else never
  var pacer = copy leader
  pacer.challenge(passage, periods[promising], origins)

  for index, period in periods {
    needed = if leader.score > pacer.score { leader.score } else { pacer.score }
    if F64(limits.highest[index]) * repeat_factor(period, _ => 1.0) < needed { continue }

    max_factor = repeat_factor(period, lag => repeat_limits.at(lag))
    for i, origin in origins {
      if limits.of(index, i) * max_factor < needed { continue }

      by_feel = scores(passage, origin.time, period.time)
      if by_feel.any(score => score * (period.appeal * max_factor) * origin.appeal >= needed) {
        leader.challenge(passage, period, [origin])
      }
    }
  }

  leader.pulse
}

// The best guess so far.
type Leader { pulse: Pulse, score: F64 = 0.0 }

// Scores a period in full, from each of the origins.
fn Leader.challenge(edit self, passage: [Stroke], period: PeriodGuess, origins: [OriginGuess]) {
  require not passage.is_empty()

  appeal = period.appeal * repeat_factor(period, lag => repetition(passage, lag))
  for origin in origins {
    by_feel = scores(passage, origin.time, period.time)
    for feel in Feel.all {
      score = by_feel[Int(feel)] * appeal * origin.appeal
      if score > @score {
        (@pulse, @score) = (Pulse { origin: origin.time, period: period.time, feel }, score)
      }
    }
  }
}

// A period has more appeal if the strokes repeat by its half bar and its bar.
inline fn repeat_factor(period: PeriodGuess, repetition_at: fn(F64) -> F64) -> F64 {
  1.0 + 0.4 * (repetition_at(2.0 * period.time) + repetition_at(4.0 * period.time))
}

// Returns a stretch of `passage_length` that has much of the weight. A later one has to be clearly
// busier than an earlier one, since the opening says the most about where the beat is.
fn busiest_passage(strokes: [Stroke]) -> [Stroke] {
  require not strokes.is_empty()
  proved require are_in_order(strokes)

  claim is_passage(result)

  var best_start = 0, best_end = 1, best_weight = 0.0, start = 0, weight = 0.0
  for index, stroke in strokes {
    invariant 0 <= start <= index and 0 <= best_start < best_end <= strokes.size
    invariant strokes[best_end - 1].time - strokes[best_start].time <= passage_length

    weight += stroke.weight
    while start < index and stroke.time - strokes[start].time > passage_length {
      weight -= strokes[start].weight
      start += 1
    }

    needed = if start == 0 { best_weight } else { 1.25 * best_weight }
    if weight > needed {
      (best_start, best_end, best_weight) = (start, index + 1, weight)
    }
  }

  strokes[best_start..best_end]
}

spec fn is_passage(strokes: [Stroke]) -> Bool {
  not strokes.is_empty()
    and are_in_order(strokes)
    and strokes[strokes.size - 1].time - strokes[0].time <= passage_length
}

// One of the strongest strokes is nearly always on a beat. So is the first, most of all if the
// recording was trimmed to start with it.
fn origins_to_try(passage: [Stroke]) -> List<OriginGuess> {
  require not passage.is_empty()

  claim result.size <= max_origins

  first = OriginGuess {
    time: passage[0].time,
    appeal: if passage[0].time < 0.01 { 1.5 } else { 1.1 },
  }

  by_weight = passage.sorted_by(stroke => -stroke.weight)
  [first] + by_weight.first_items(max_origins - 1)
    .map(stroke => OriginGuess { time: stroke.time, appeal: 1.0 })
}

// Working these out takes about as long as the search does.
const default_periods: List<PeriodGuess> = periods_in(TempoRange {})

// The steps up from a range's slowest tempo. The last is over 50 times it, which no range reaches.
const speedups: List<F64> = List.filled_by(1958, i => tempo_ratio.powi(i + 1))

expect 20.0 * speedups[speedups.size - 1] > 999.0

fn periods_in(range: TempoRange) -> List<PeriodGuess> {
  claim not result.is_empty()

  var periods: List<PeriodGuess> = [guess_for(range.slowest)]
  for speedup in speedups {
    tempo = range.slowest * speedup
    if not (range.slowest <= tempo <= range.fastest) { break }
    periods.push(guess_for(tempo))
  }

  periods
}

fn guess_for(tempo: Tempo, bonus: F64 = 1.0) -> PeriodGuess {
  // This shows that it's a Period.
  prove 0.05 <= 60.0 / tempo <= 4.0
  PeriodGuess { time: 60.0 / tempo, appeal: bonus * appeal_of(tempo) }
}

fn periods_to_try(length: F64, range: TempoRange) -> List<PeriodGuess> {
  claim not result.is_empty()

  var periods = if range == (TempoRange {}) { copy default_periods } else { periods_in(range) }

  // A loop is usually trimmed to 2, 4, 8 or more beats, by powers of two.
  for doublings in 1..=32 {
    tempo = 60.0 * 2.0.powi(doublings) / length
    if range.slowest <= tempo <= range.fastest { periods.push(guess_for(tempo, bonus: 1.3)) }
  }

  periods
}

// Listeners tend to hear a beat near 115 a minute. This is a bell curve over octaves from there.
fn appeal_of(tempo: F64) -> F64 { (-0.5 * (tempo / 115.0).log2().powi(2)).exp() }

// Returns the share of the strokes' weight that's played again `lag` later. Patterns repeat by the
// bar or the half bar, which tells a tempo from one that's 4/3 or 3/2 of it.
fn repetition(strokes: [Stroke], lag: F64) -> F64 {
  var repeated = 0.0, total = 0.0, later = 0
  for stroke in strokes {
    due = stroke.time + lag
    while later < strokes.size and strokes[later].time < due - repeat_tolerance { later += 1 }
    if later == strokes.size { break }

    total += stroke.weight
    if strokes[later].time <= due + repeat_tolerance {
      repeated += min(stroke.weight, strokes[later].weight)
    }
  }

  if total > 0.0 { repeated / total } else { 0.0 }
}

// Rewards strokes that are on strong steps, and beats that are struck hard. Without the second part
// a doubled tempo would always win, since it turns every offbeat into a beat.
fn scores(strokes: [Stroke], origin: F64, period: F64) -> ByFeel {
  require not strokes.is_empty()

  var totals = [0.0; 2], on_beats = 0.0
  for stroke in strokes {
    beats = (stroke.time - origin) / period
    phase = beats - beats.floor()
    earned = credits[(phase * F64(phases) + 0.5).to_int_clamped(0, phases)]
    for feel in 0..2 { totals[feel] += stroke.weight * earned[feel] }
    if (phase - 0.5).abs() > 0.5 - tolerance { on_beats += stroke.weight }
  }

  beat_count =
    ((strokes[strokes.size - 1].time - strokes[0].time) / period + tolerance).floor() + 1.0
  emphasis = 1.0 + 2.0 * on_beats / beat_count
  [totals[0] * emphasis, totals[1] * emphasis]
}

// A step between two beats, with its earliest and latest phase.
data Step { feel: Feel, early: F64, late: F64, worth: F64 }

// Swing delays the odd sixteenths by up to 0.06 of a beat, which is about a quarter of a step.
const steps_between = [
  Step { feel: :sixteenths, early: 0.25, late: 0.31, worth: 0.5 },
  Step { feel: :sixteenths, early: 0.5, late: 0.5, worth: 0.75 },
  Step { feel: :sixteenths, early: 0.75, late: 0.81, worth: 0.5 },
  Step { feel: :triplets, early: 1.0 / 3.0, late: 1.0 / 3.0, worth: 0.5 },
  Step { feel: :triplets, early: 2.0 / 3.0, late: 2.0 / 3.0, worth: 0.6 },
]

fn Step.distance(self, phase: F64) -> F64 { max(max(@early - phase, phase - @late), 0.0) }

fn credit(feel: Feel, phase: F64) -> F64 {
  var most = max(nearness(min(phase, 1.0 - phase)), 0.0)
  for step in steps_between {
    if step.feel == feel {
      most = max(most, step.worth * nearness(step.distance(phase)))
    }
  }

  most
}

fn nearness(distance: F64) -> F64 { 1.0 - (distance / tolerance).powi(2) }

// Returns the feel that has the nearest step to a phase. It's none on a beat, or far from any step.
pub fn feel_at(phase: F64) -> Feel? {
  nearest = try steps_between.min_by(step => step.distance(phase))
  if nearest.distance(phase) < tolerance { nearest.feel } else { none }
}
