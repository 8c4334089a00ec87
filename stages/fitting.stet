// Fits a pulse to all of a recording's hits, and says how well it fits. Times here are in seconds.

import ./floats { nearest_int }
import ./pulse { Period, Pulse, Stroke, TempoRange, Time }

// In beats. Hits that are further than this from a step are left out of the fit.
pub const fit_tolerance = 0.08

pub const beats_per_bar = 4

// What a pulse is fitted to: a recording's strokes in order, its length, and the tempos allowed.
pub data Playing { strokes: [Stroke], length: Length, range: TempoRange }

pub type Length = F64 where 0.0 <= it <= 1.0e14

// Fits the strokes near the origin first, and then twice as far each time, so that a small error
// in the period never adds up to a whole step.
pub fn refine(rough: Pulse, playing: Playing) -> Pulse {
  var fitted = rough
  for doublings in 2..=max(nearest_int(playing.length).bit_width() + 1, 3) {
    reach = 2.0.powi(doublings)
    near = playing.strokes.filter(stroke => (stroke.time - rough.origin).abs() <= reach)
    fitted = fit_line(fitted, near, playing.range)
  }

  fitted
}

// Pairs the strokes that are on a beat or a straight eighth with their beat numbers. The steps
// between those are left out, since swing moves them.
pub fn anchors(fitted: Pulse, strokes: [Stroke]) -> List<(F64, Stroke)> {
  divisions = if fitted.feel is :sixteenths { 2.0 } else { 1.0 }
  strokes.filter_map(stroke => {
    beats = fitted.beats_at(stroke.time)
    beat = (beats * divisions).round() / divisions
    if (beats - beat).abs() <= fit_tolerance { (beat, stroke) } else { none }
  })
}

// Fits time against beat number, by weighted least squares.
fn fit_line(guess: Pulse, strokes: [Stroke], range: TempoRange) -> Pulse {
  points = anchors(guess, strokes)
  if points.size < 2 or points[0].0 == points[points.size - 1].0 { return guess }

  weight = points.sum(((_, stroke)) => stroke.weight)
  mean_beat = points.sum(((beat, stroke)) => stroke.weight * beat) / weight
  mean_time = points.sum(((_, stroke)) => stroke.weight * stroke.time) / weight
  variance = points.sum(((beat, stroke)) => stroke.weight * (beat - mean_beat).powi(2))
  covariance =
    points.sum(((beat, stroke)) => stroke.weight * (beat - mean_beat) * (stroke.time - mean_time))

  // Strokes with no weight don't make a line either.
  slope = covariance / variance
  if slope.is_nan() { return guess }

  period = within(slope, range)
  origin = Time.of(mean_time - mean_beat * period) else return guess
  Pulse { ..guess, period, origin }
}

// Returns the share of the strokes' weight that's within a fifth of a step.
pub fn confidence(fitted: Pulse, strokes: [Stroke]) -> F64 {
  on_grid = strokes.filter(stroke => {
    (fitted.steps_at(stroke.time) - fitted.nearest_step(stroke.time)).abs() <= 0.2
  })

  on_grid.sum(stroke => stroke.weight) / strokes.sum(stroke => stroke.weight)
}

// Returns the nearest period that the caller allows.
pub fn within(period: F64, range: TempoRange) -> Period {
  proved require not period.is_nan()

  period.clamp(60.0 / range.fastest, 60.0 / range.slowest)
}
