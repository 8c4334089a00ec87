// Suggests a beat grid. It takes the rough pulse of one passage, and fits it to all of the hits.

import ./pulse { Feel, Period, Pulse, Stroke, TempoRange, Time }
import ./ranking { Cut }
import ./recording { SampleRate }

// One or two hits fit any tempo.
const min_hits = 3

// In beats. Hits that are further than this from a step are left out of the fit.
const fit_tolerance = 0.08

// In seconds. The ends of a loop that's played exactly are on beats if they're this close to them.
const loop_tolerance = 0.005

const beats_per_bar = 4

// An exact loop is this many bars, and is played within 3 ms of their sixteenths. An attack is
// mostly found from 1 ms early to 5 ms late, so these are how many seconds off it can be in all.
const exact_bars = [1, 2, 4, 8]
const max_early = 0.004
const max_late = 0.008

// This share of the strength may be further off, since a faint hit can be found later than that,
// and a faint cut may be no hit at all.
const stray_share = 0.1

// This many hits aren't all within this many seconds of their steps by chance.
const min_machine_hits = 8
const machine_tolerance = 0.001

// Heavy swing puts a beat's second sixteenth on its second triplet. And if a swung one is taken for
// the beat, a straight one comes just after the third. So only hits between these phases are surely
// triplets. The others count for `doubtful_share`, unless there's a sure one within half a bar.
const first_sure_phase = 0.5
const last_sure_phase = 0.68
const doubtful_share = 0.0625

// In beats. A start that's this near to a sixth of a beat is on it.
const sixth_tolerance = 0.02

// A grid at one steady tempo. Beat 0 is at frame 0 if there's a `loop_beats`, and otherwise it's
// the one that the first hit belongs to.
pub type Grid {
  // In beats a minute.
  pub readonly tempo: F64,
  // This is 4 for sixteenths, or 3 for triplets.
  pub readonly steps_per_beat: Int,
  // The share of the hits' strength that's within a fifth of a step of the grid. Random hits get
  // about 0.4, and hits that are played in time get nearly 1, or less with heavy swing.
  pub readonly confidence: F64,
  // The length in beats, if the recording starts and ends on a beat. Whole bars that start on a
  // step are taken to start on a beat.
  pub readonly loop_beats: Int?,
  first_beat: F64,
  frames_per_step: F64,
} where 3 <= steps_per_beat <= 4
  claim @first_beat.abs() <= 1.0e30 and 1.0 <= @frames_per_step <= 1.0e6
  claim @loop_beats is none or @first_beat == 0.0

// `step` counts from the start of the beat. `offset` is in frames, and is positive if it's late.
pub data Position { beat: Int, step: Int, offset: Int }

// Returns the nearest step to a frame, such as a cut's attack.
pub fn Grid.position_of(self, frame: Size) -> Position {
  claim 0 <= result.step < @steps_per_beat
  claim @frame_of(result.beat, result.step) + result.offset == frame

  steps = nearest_int((F64(frame) - @first_beat) / @frames_per_step)
  (beat, step) = (steps.floor_div(@steps_per_beat), steps.floor_mod(@steps_per_beat))
  Position { beat, step, offset: frame - @frame_of(beat, step) }
}

// Returns the frame where a step falls, which may be outside the recording. It stops at 2^62
// frames either way, so that any beat and step have one.
pub fn Grid.frame_of(self, beat: Int, step: Int = 0) -> Int {
  claim result.abs() <= 1 << 62

  nearest_int(@first_beat + (F64(beat) * F64(@steps_per_beat) + F64(step)) * @frames_per_step)
}

pub fn suggest(cuts: [Cut], frames: Size, sample_rate: SampleRate, range: TempoRange) -> Grid? {
  claim (result is none) == (cuts.size < min_hits)
  claim if result is some(grid) { range.slowest <= grid.tempo <= range.fastest }

  if cuts.size < min_hits { return none }

  rate = F64(sample_rate)
  length = seconds(frames, sample_rate)

  // Cuts are in the order of their frames, and the search needs that of their attacks.
  var strokes =
    cuts.map(cut => Stroke { time: seconds(cut.attack, sample_rate), weight: F64(cut.strength) })
  strokes.sort_by(stroke => stroke.time)

  var fitted = refine(pulse.find(strokes, length, range), strokes, length, range)
  fitted = settle_feel(fitted, strokes, length, range)

  var loop_beats: Int? = none
  if whole_beats(fitted, strokes, length) is some(beats) {
    // A loop's length gives its tempo far more exactly than its hits do.
    looped = Pulse { ..fitted, origin: 0.0, period: within(length / F64(beats), range) }
    if keeps_the_hits(looped, fitted, strokes) { (fitted, loop_beats) = (looped, beats) }
  }

  // The search goes by where the accents fall, so a syncopated loop can lead it far astray.
  if better_loop(fitted, loop_beats is not none, strokes, length, range) is some(exact) {
    (fitted, loop_beats) = (exact.pulse, exact.beats)
  }

  steps_per_beat = fitted.feel.steps_per_beat
  Grid {
    // It's only off by rounding.
    tempo: (60.0 / fitted.period).clamp(range.slowest, range.fastest),
    steps_per_beat,
    confidence: confidence(fitted, strokes),
    loop_beats,
    first_beat: if loop_beats is none {
      start_of_beat(fitted, strokes[0].time) * rate
    } else {
      0.0
    },
    frames_per_step: fitted.period * rate / F64(steps_per_beat),
  }
}

// Returns when the beat begins that has the nearest step to `time`.
fn start_of_beat(fitted: Pulse, time: Time) -> F64 {
  claim result.abs() <= 1.0e19

  steps_per_beat = F64(fitted.feel.steps_per_beat)
  prove 3.0 <= steps_per_beat <= 4.0
  prove fitted.beats_at(time).abs() <= 1.0e16
  step = fitted.nearest_step(time)
  prove step.abs() <= 1.0e17
  fitted.origin + (step / steps_per_beat).floor() * fitted.period
}

fn seconds(frames: Size, sample_rate: SampleRate) -> F64 {
  claim 0.0 <= result <= 1.0e14

  F64(frames) / F64(sample_rate)
}

// Fits the strokes near the origin first, and then twice as far each time, so that a small error
// in the period never adds up to a whole step.
fn refine(rough: Pulse, strokes: [Stroke], length: F64, range: TempoRange) -> Pulse {
  proved require length >= 0.0

  var fitted = rough
  for doublings in 2..=max(nearest_int(length).bit_width() + 1, 3) {
    reach = 2.0.powi(doublings)
    near = strokes.filter(stroke => (stroke.time - rough.origin).abs() <= reach)
    fitted = fit_line(fitted, near, range)
  }

  fitted
}

// The search chose a feel for one passage, and this changes it if the whole recording disagrees.
fn settle_feel(fitted: Pulse, strokes: [Stroke], length: F64, range: TempoRange) -> Pulse {
  proved require length >= 0.0

  feel = best_feel(fitted, strokes)
  if feel == fitted.feel { return fitted }

  // With the beat on the wrong step, triplets and the heaviest swing pass for each other. They
  // don't from the start of a bar.
  from_start = Pulse { ..fitted, origin: 0.0 }
  if is_whole_bars_from_a_sixth(fitted, length) and best_feel(from_start, strokes) == fitted.feel {
    return fitted
  }

  refine(Pulse { ..fitted, feel }, strokes, length, range)
}

fn is_whole_bars_from_a_sixth(fitted: Pulse, length: F64) -> Bool {
  (sixths, bars) = (6.0 * fitted.beats_at(0.0), length / fitted.period / F64(beats_per_bar))
  (sixths - sixths.round()).abs() / 6.0 <= sixth_tolerance
    and (bars - bars.round()).abs() * F64(beats_per_bar) <= fit_tolerance
}

// Returns the feel that suits more of the strokes' weight. Those on beats suit both.
fn best_feel(fitted: Pulse, strokes: [Stroke]) -> Feel {
  var on_sixteenths = 0.0, triplets = List<(F64, F64)>(), sure = List<F64>()
  for stroke in strokes {
    beats = fitted.beats_at(stroke.time)
    phase = beats - beats.floor()
    feel = pulse.feel_at(phase) else continue
    match feel {
      :sixteenths => on_sixteenths += stroke.weight
      :triplets => {
        triplets.push((beats, stroke.weight))
        if first_sure_phase <= phase <= last_sure_phase { sure.push(beats) }
      }
    }
  }

  half_bar = F64(beats_per_bar / 2)
  on_triplets = triplets.sum(((beats, weight)) => {
    next = sure.get(sure.partition_point(other => other < beats - half_bar))
    if next is some(other) and other < beats + half_bar { weight } else { doubtful_share * weight }
  })

  if on_triplets > on_sixteenths { :triplets } else { :sixteenths }
}

// Pairs the strokes that are on a beat or a straight eighth with their beat numbers. The steps
// between those are left out, since swing moves them.
fn anchors(fitted: Pulse, strokes: [Stroke]) -> List<(F64, Stroke)> {
  divisions = if fitted.feel is :sixteenths { 2.0 } else { 1.0 }
  strokes.filter_map(stroke => {
    beats = fitted.beats_at(stroke.time)
    beat = (beats * divisions).round() / divisions
    if (beats - beat).abs() <= fit_tolerance { (beat, stroke) } else { none }
  })
}

// Fits time against beat number, by weighted least squares.
fn fit_line(guess: Pulse, strokes: [Stroke], range: TempoRange) -> Pulse {
  points = anchors(guess, strokes)
  if points.size < 2 or points[0].0 == points[points.size - 1].0 { return guess }

  weight = points.sum(((_, stroke)) => stroke.weight)
  mean_beat = points.sum(((beat, stroke)) => stroke.weight * beat) / weight
  mean_time = points.sum(((_, stroke)) => stroke.weight * stroke.time) / weight
  variance = points.sum(((beat, stroke)) => stroke.weight * (beat - mean_beat).powi(2))
  covariance =
    points.sum(((beat, stroke)) => stroke.weight * (beat - mean_beat) * (stroke.time - mean_time))

  // Strokes with no weight don't make a line either.
  slope = covariance / variance
  if slope.is_nan() { return guess }

  period = within(slope, range)
  origin = Time.of(mean_time - mean_beat * period) else return guess
  Pulse { ..guess, period, origin }
}

// Returns the number of beats in the recording, if both of its ends are on one, or it's whole bars
// from any step. Looser playing leaves more doubt about where the steps are, so it allows the ends
// to be further off.
fn whole_beats(fitted: Pulse, strokes: [Stroke], length: F64) -> Int? {
  claim if result is some(beats) { beats >= 1 }

  errors =
    anchors(fitted, strokes).map(((beat, stroke)) => (fitted.beats_at(stroke.time) - beat).abs())
  looseness = try errors.sorted().get(errors.size / 2)
  tolerance = min(loop_tolerance / fitted.period + 4.0 * looseness, fit_tolerance)

  // The ends are counted in beats from the step that's nearest to the start.
  start = fitted.nearest_step(0.0) / F64(fitted.feel.steps_per_beat)
  (first, last) = (fitted.beats_at(0.0) - start, fitted.beats_at(length) - start)
  if not [first, last].all(end => (end - end.round()).abs() <= tolerance) { return none }

  beats = try last.round().to_int(low: 1)
  if start == start.round() or beats % beats_per_bar == 0 { beats } else { none }
}

// A loose take's ends can be near beats by chance, and a grid through them then misses its hits.
fn keeps_the_hits(looped: Pulse, fitted: Pulse, strokes: [Stroke]) -> Bool {
  straight = anchors(fitted, strokes).map(((_, stroke)) => stroke)
  confidence(looped, straight) >= 0.75 * confidence(fitted, straight)
}

data ExactLoop { pulse: Pulse, beats: Int, missed: F64 }

// Returns the best way to take the recording as an exact loop, if there's one that beats `fitted`.
// Of those that miss equally little, it's the one with the nearest tempo.
fn better_loop(
  fitted: Pulse,
  is_loop: Bool,
  strokes: [Stroke],
  length: F64,
  range: TempoRange,
) -> ExactLoop? {
  proved require 0.0 <= length <= 1.0e14

  // Attacks that keep machine time weren't found late, so their take's ends get no extra leeway.
  latest = if is_machine_time(fitted, strokes) { loop_tolerance } else { max_late }
  loops = exact_bars.filter_map(bars => {
    beats = bars * beats_per_bar
    looped = Pulse { origin: 0.0, period: within(length / F64(beats), range), feel: :sixteenths }
    if (looped.period * F64(beats) - length).abs() > loop_tolerance { return none }

    missed = missed_weight(looped, strokes, latest)
    if missed > stray_share * strokes.sum(stroke => stroke.weight) { return none }
    if missed > 0.0 and best_feel(looped, strokes) is :triplets { return none }
    ExactLoop { pulse: looped, beats, missed }
  })

  best = try loops.min_by(exact => {
    (exact.missed, max(exact.pulse.period / fitted.period, fitted.period / exact.pulse.period))
  })

  // A loop has to be clearly worse to lose, or one stray cut could double a swung one's tempo.
  to_beat = missed_weight(fitted, strokes, latest)
  wins = if is_loop { best.missed < to_beat / 2.0 } else { best.missed <= to_beat }
  if wins { best } else { none }
}

fn is_machine_time(fitted: Pulse, strokes: [Stroke]) -> Bool {
  strokes.size >= min_machine_hits
    and strokes.all(stroke => fitted.lateness(stroke.time).abs() <= machine_tolerance)
}

fn missed_weight(fitted: Pulse, strokes: [Stroke], latest: F64) -> F64 {
  strokes.sum(stroke => {
    if -max_early <= fitted.lateness(stroke.time) <= latest { 0.0 } else { stroke.weight }
  })
}

fn confidence(fitted: Pulse, strokes: [Stroke]) -> F64 {
  on_grid = strokes.filter(stroke => {
    (fitted.steps_at(stroke.time) - fitted.nearest_step(stroke.time)).abs() <= 0.2
  })

  on_grid.sum(stroke => stroke.weight) / strokes.sum(stroke => stroke.weight)
}

// Returns the nearest period that the caller allows.
fn within(period: F64, range: TempoRange) -> Period {
  proved require not period.is_nan()

  period.clamp(60.0 / range.fastest, 60.0 / range.slowest)
}

fn nearest_int(x: F64) -> Int {
  proved require not x.is_nan()

  claim result.abs() <= 1 << 62 and (x < 0.0 or result >= 0)

  x.round().to_int_clamped(-(1 << 62), 1 << 62)
}
