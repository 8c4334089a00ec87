// Suggests a beat grid. It takes the rough pulse of one passage, and fits it to all of the hits.

import ./feels { best_feel }
import ./fitting { Playing, anchors, beats_per_bar, confidence, fit_tolerance, within }
import ./floats { nearest_int }
import ./pulse { Pulse, Stroke, TempoRange, Time }
import ./ranking { Cut }
import ./recording { SampleRate }

// One or two hits fit any tempo.
const min_hits = 3

// In seconds. The ends of a loop that's played exactly are on beats if they're this close to them.
const loop_tolerance = 0.005

// An exact loop is this many bars, and is played within 3 ms of their sixteenths. An attack is
// mostly found from 1 ms early to 5 ms late, so these are how many seconds off it can be in all.
const exact_bars = [1, 2, 4, 8]
const max_early = 0.004
const max_late = 0.008

// This share of the strength may be further off, since a faint hit can be found later than that,
// and a faint cut may be no hit at all.
const stray_share = 0.1

// This many hits aren't all within this many seconds of their steps by chance.
const min_machine_hits = 8
const machine_tolerance = 0.001

// A grid at one steady tempo. Beat 0 is at frame 0 if there's a `loop_beats`, and otherwise it's
// the one that the first hit belongs to.
pub type Grid {
  // In beats a minute.
  pub readonly tempo: F64,
  // This is 4 for sixteenths, or 3 for triplets.
  pub readonly steps_per_beat: Int,
  // The share of the hits' strength that's within a fifth of a step of the grid. Random hits get
  // about 0.4, and hits that are played in time get nearly 1, or less with heavy swing.
  pub readonly confidence: F64,
  // The length in beats, if the recording starts and ends on a beat. Whole bars that start on a
  // step are taken to start on a beat.
  pub readonly loop_beats: Int?,
  first_beat: F64,
  frames_per_step: F64,
} where 3 <= steps_per_beat <= 4
  claim @first_beat.abs() <= 1.0e30 and 1.0 <= @frames_per_step <= 1.0e6
  claim @loop_beats is none or @first_beat == 0.0

// `step` counts from the start of the beat. `offset` is in frames, and is positive if it's late.
pub data Position { beat: Int, step: Int, offset: Int }

// Returns the nearest step to a frame, such as a cut's attack.
pub fn Grid.position_of(self, frame: Size) -> Position {
  claim 0 <= result.step < @steps_per_beat
  claim @frame_of(result.beat, result.step) + result.offset == frame

  steps = nearest_int((F64(frame) - @first_beat) / @frames_per_step)
  (beat, step) = (steps.floor_div(@steps_per_beat), steps.floor_mod(@steps_per_beat))
  Position { beat, step, offset: frame - @frame_of(beat, step) }
}

// Returns the frame where a step falls, which may be outside the recording. It stops at 2^62
// frames either way, so that any beat and step have one.
pub fn Grid.frame_of(self, beat: Int, step: Int = 0) -> Int {
  claim result.abs() <= 1 << 62

  nearest_int(@first_beat + (F64(beat) * F64(@steps_per_beat) + F64(step)) * @frames_per_step)
}

pub fn suggest(cuts: [Cut], frames: Size, sample_rate: SampleRate, range: TempoRange) -> Grid? {
  claim (result is none) == (cuts.size < min_hits)
  claim if result is some(grid) { range.slowest <= grid.tempo <= range.fastest }

  if cuts.size < min_hits { return none }

  rate = F64(sample_rate)
  length = seconds(frames, sample_rate)

  // Cuts are in the order of their frames, and the search needs that of their attacks.
  var strokes =
    cuts.map(cut => Stroke { time: seconds(cut.attack, sample_rate), weight: F64(cut.strength) })
  strokes.sort_by(stroke => stroke.time)

  playing = Playing { strokes, length, range }
  rough = pulse.find(strokes, length, range)
  var fitted = feels.settle(fitting.refine(rough, playing), playing)

  var loop_beats: Int? = none
  if whole_beats(fitted, strokes, length) is some(beats) {
    // A loop's length gives its tempo far more exactly than its hits do.
    looped = Pulse { ..fitted, origin: 0.0, period: within(length / F64(beats), range) }
    if keeps_the_hits(looped, fitted, strokes) { (fitted, loop_beats) = (looped, beats) }
  }

  // The search goes by where the accents fall, so a syncopated loop can lead it far astray.
  if better_loop(fitted, loop_beats is not none, strokes, length, range) is some(exact) {
    (fitted, loop_beats) = (exact.pulse, exact.beats)
  }

  steps_per_beat = fitted.feel.steps_per_beat
  Grid {
    // It's only off by rounding.
    tempo: (60.0 / fitted.period).clamp(range.slowest, range.fastest),
    steps_per_beat,
    confidence: confidence(fitted, strokes),
    loop_beats,
    first_beat: if loop_beats is none {
      start_of_beat(fitted, strokes[0].time) * rate
    } else {
      0.0
    },
    frames_per_step: fitted.period * rate / F64(steps_per_beat),
  }
}

// Returns when the beat begins that has the nearest step to `time`.
fn start_of_beat(fitted: Pulse, time: Time) -> F64 {
  claim result.abs() <= 1.0e19

  steps_per_beat = F64(fitted.feel.steps_per_beat)
  prove 3.0 <= steps_per_beat <= 4.0
  prove fitted.beats_at(time).abs() <= 1.0e16
  step = fitted.nearest_step(time)
  prove step.abs() <= 1.0e17
  fitted.origin + (step / steps_per_beat).floor() * fitted.period
}

fn seconds(frames: Size, sample_rate: SampleRate) -> F64 {
  claim 0.0 <= result <= 1.0e14

  F64(frames) / F64(sample_rate)
}

// Returns the number of beats in the recording, if both of its ends are on one, or it's whole bars
// from any step. Looser playing leaves more doubt about where the steps are, so it allows the ends
// to be further off.
fn whole_beats(fitted: Pulse, strokes: [Stroke], length: F64) -> Int? {
  claim if result is some(beats) { beats >= 1 }

  errors =
    anchors(fitted, strokes).map(((beat, stroke)) => (fitted.beats_at(stroke.time) - beat).abs())
  looseness = try errors.sorted().get(errors.size / 2)
  tolerance = min(loop_tolerance / fitted.period + 4.0 * looseness, fit_tolerance)

  // The ends are counted in beats from the step that's nearest to the start.
  start = fitted.nearest_step(0.0) / F64(fitted.feel.steps_per_beat)
  (first, last) = (fitted.beats_at(0.0) - start, fitted.beats_at(length) - start)
  if not [first, last].all(end => (end - end.round()).abs() <= tolerance) { return none }

  beats = try last.round().to_int(low: 1)
  if start == start.round() or beats % beats_per_bar == 0 { beats } else { none }
}

// A loose take's ends can be near beats by chance, and a grid through them then misses its hits.
fn keeps_the_hits(looped: Pulse, fitted: Pulse, strokes: [Stroke]) -> Bool {
  straight = anchors(fitted, strokes).map(((_, stroke)) => stroke)
  confidence(looped, straight) >= 0.75 * confidence(fitted, straight)
}

data ExactLoop { pulse: Pulse, beats: Int, missed: F64 }

// Returns the best way to take the recording as an exact loop, if there's one that beats `fitted`.
// Of those that miss equally little, it's the one with the nearest tempo.
fn better_loop(
  fitted: Pulse,
  is_loop: Bool,
  strokes: [Stroke],
  length: F64,
  range: TempoRange,
) -> ExactLoop? {
  proved require 0.0 <= length <= 1.0e14

  // Attacks that keep machine time weren't found late, so their take's ends get no extra leeway.
  latest = if is_machine_time(fitted, strokes) { loop_tolerance } else { max_late }
  loops = exact_bars.filter_map(bars => {
    beats = bars * beats_per_bar
    looped = Pulse { origin: 0.0, period: within(length / F64(beats), range), feel: :sixteenths }
    if (looped.period * F64(beats) - length).abs() > loop_tolerance { return none }

    missed = missed_weight(looped, strokes, latest)
    if missed > stray_share * strokes.sum(stroke => stroke.weight) { return none }
    if missed > 0.0 and best_feel(looped, strokes) is :triplets { return none }
    ExactLoop { pulse: looped, beats, missed }
  })

  best = try loops.min_by(exact => {
    (exact.missed, max(exact.pulse.period / fitted.period, fitted.period / exact.pulse.period))
  })

  // A loop has to be clearly worse to lose, or one stray cut could double a swung one's tempo.
  to_beat = missed_weight(fitted, strokes, latest)
  wins = if is_loop { best.missed < to_beat / 2.0 } else { best.missed <= to_beat }
  if wins { best } else { none }
}

fn is_machine_time(fitted: Pulse, strokes: [Stroke]) -> Bool {
  strokes.size >= min_machine_hits
    and strokes.all(stroke => fitted.lateness(stroke.time).abs() <= machine_tolerance)
}

fn missed_weight(fitted: Pulse, strokes: [Stroke], latest: F64) -> F64 {
  strokes.sum(stroke => {
    if -max_early <= fitted.lateness(stroke.time) <= latest { 0.0 } else { stroke.weight }
  })
}
