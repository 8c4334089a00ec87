// Decides whether a recording is a loop, and of how many beats. Times here are in seconds.

import ./feels { best_feel }
import ./fitting { Playing, anchors, beats_per_bar, confidence, fit_tolerance, within }
import ./pulse { Feel, Pulse, Stroke }

// In seconds. The ends of a loop that's played exactly are on beats if they're this close to them.
const loop_tolerance = 0.005

// An exact loop is this many bars, and is played within 3 ms of their sixteenths. An attack is
// mostly found from 1 ms early to 5 ms late, so these are how many seconds off it can be in all.
const exact_bars = [1, 2, 4, 8]
const max_early = 0.004
const max_late = 0.008

// This share of the strength may be further off, since a faint hit can be found later than that,
// and a faint cut may be no hit at all.
const stray_share = 0.1

// This many hits aren't all within this many seconds of their steps by chance.
const min_machine_hits = 8
const machine_tolerance = 0.001

// The pulse has a beat at the recording's start, and `beats` fill its length.
pub data Loop { pulse: Pulse, beats: Int }

// A loop's length gives its tempo far more exactly than its hits do.
fn Loop.new(beats: Int, feel: Feel, playing: Playing) -> Loop {
  proved require beats >= 1

  period = within(playing.length / F64(beats), playing.range)
  Loop { pulse: Pulse { origin: 0.0, period, feel }, beats }
}

// Chooses between the loop that `fitted` suggests and the best exact one. The search goes by where
// the accents fall, so a syncopated loop can lead it far astray.
pub fn find(fitted: Pulse, playing: Playing) -> Loop? {
  suggested = suggested_loop(fitted, playing)
  rival = suggested?.pulse else fitted

  // Attacks that keep machine time weren't found late, so their take's ends get no extra leeway.
  latest = if is_machine_time(rival, playing.strokes) { loop_tolerance } else { max_late }
  (exact, missed) = best_exact_loop(rival.period, latest, playing) else return suggested

  // A loop has to be clearly worse to lose, or one stray cut could double a swung one's tempo.
  to_beat = missed_weight(rival, playing.strokes, latest)
  wins = if suggested is none { missed <= to_beat } else { missed < to_beat / 2.0 }
  if wins { exact } else { suggested }
}

fn suggested_loop(fitted: Pulse, playing: Playing) -> Loop? {
  beats = try whole_beats(fitted, playing.strokes, playing.length)
  suggested = Loop.new(beats, fitted.feel, playing)
  if keeps_the_hits(suggested.pulse, fitted, playing.strokes) { suggested } else { none }
}

// Returns the number of beats in the recording, if both of its ends are on one, or it's whole bars
// from any step. Looser playing leaves more doubt about where the steps are, so it allows the ends
// to be further off.
fn whole_beats(fitted: Pulse, strokes: [Stroke], length: F64) -> Int? {
  claim if result is some(beats) { beats >= 1 }

  errors =
    anchors(fitted, strokes).map(((beat, stroke)) => (fitted.beats_at(stroke.time) - beat).abs())
  looseness = try errors.sorted().get(errors.size / 2)
  tolerance = min(loop_tolerance / fitted.period + 4.0 * looseness, fit_tolerance)

  // The ends are counted in beats from the step that's nearest to the start.
  start = fitted.nearest_step(0.0) / F64(fitted.feel.steps_per_beat)
  (first, last) = (fitted.beats_at(0.0) - start, fitted.beats_at(length) - start)
  if not [first, last].all(end => (end - end.round()).abs() <= tolerance) { return none }

  beats = try last.round().to_int(low: 1)
  if start == start.round() or beats % beats_per_bar == 0 { beats } else { none }
}

// A loose take's ends can be near beats by chance, and a grid through them then misses its hits.
fn keeps_the_hits(looped: Pulse, fitted: Pulse, strokes: [Stroke]) -> Bool {
  straight = anchors(fitted, strokes).map(((_, stroke)) => stroke)
  confidence(looped, straight) >= 0.75 * confidence(fitted, straight)
}

// Returns the exact loop that misses the least weight, and that weight. Of those that miss equally
// little, it's the one that's nearest to `period`.
fn best_exact_loop(period: F64, latest: F64, playing: Playing) -> (Loop, F64)? {
  strokes = playing.strokes
  candidates = exact_bars.filter_map(bars => {
    exact = Loop.new(bars * beats_per_bar, :sixteenths, playing)
    if (exact.pulse.period * F64(exact.beats) - playing.length).abs() > loop_tolerance {
      return none
    }

    missed = missed_weight(exact.pulse, strokes, latest)
    if missed > stray_share * strokes.sum(stroke => stroke.weight) { return none }
    if missed > 0.0 and best_feel(exact.pulse, strokes) is :triplets { return none }
    (exact, missed)
  })

  candidates.min_by(((exact, missed)) => {
    (missed, max(exact.pulse.period / period, period / exact.pulse.period))
  })
}

fn is_machine_time(fitted: Pulse, strokes: [Stroke]) -> Bool {
  strokes.size >= min_machine_hits
    and strokes.all(stroke => fitted.lateness(stroke.time).abs() <= machine_tolerance)
}

// Returns the weight of the strokes that are too early for a step, or over `latest` after it.
fn missed_weight(fitted: Pulse, strokes: [Stroke], latest: F64) -> F64 {
  strokes.sum(stroke => {
    if -max_early <= fitted.lateness(stroke.time) <= latest { 0.0 } else { stroke.weight }
  })
}
