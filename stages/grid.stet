// Suggests a beat grid. It takes the rough pulse of one passage, and fits it to all of the hits.

import ./feels
import ./fitting { Playing }
import ./floats { nearest_int }
import ./loops
import ./pulse { Pulse, Stroke, TempoRange, Time }
import ./ranking { Cut }
import ./recording { SampleRate }

// One or two hits fit any tempo.
const min_hits = 3

// A grid at one steady tempo. Beat 0 is at frame 0 if there's a `loop_beats`, and otherwise it's
// the one that the first hit belongs to.
pub type Grid {
  // In beats a minute.
  pub readonly tempo: F64,
  // This is 4 for sixteenths, or 3 for triplets.
  pub readonly steps_per_beat: Int,
  // The share of the hits' strength that's within a fifth of a step of the grid. Random hits get
  // about 0.4, and hits that are played in time get nearly 1, or less with heavy swing.
  pub readonly confidence: F64,
  // The length in beats, if the recording starts and ends on a beat. Whole bars that start on a
  // step are taken to start on a beat.
  pub readonly loop_beats: Int?,
  first_beat: F64,
  frames_per_step: F64,
} where 3 <= steps_per_beat <= 4
  claim @first_beat.abs() <= 1.0e30 and 1.0 <= @frames_per_step <= 1.0e6
  claim @loop_beats is none or @first_beat == 0.0

// `step` counts from the start of the beat. `offset` is in frames, and is positive if it's late.
pub data Position { beat: Int, step: Int, offset: Int }

// Returns the nearest step to a frame, such as a cut's attack.
pub fn Grid.position_of(self, frame: Size) -> Position {
  claim 0 <= result.step < @steps_per_beat
  claim @frame_of(result.beat, result.step) + result.offset == frame

  steps = nearest_int((F64(frame) - @first_beat) / @frames_per_step)
  (beat, step) = (steps.floor_div(@steps_per_beat), steps.floor_mod(@steps_per_beat))
  Position { beat, step, offset: frame - @frame_of(beat, step) }
}

// Returns the frame where a step falls, which may be outside the recording. It stops at 2^62
// frames either way, so that any beat and step have one.
pub fn Grid.frame_of(self, beat: Int, step: Int = 0) -> Int {
  claim result.abs() <= 1 << 62

  nearest_int(@first_beat + (F64(beat) * F64(@steps_per_beat) + F64(step)) * @frames_per_step)
}

pub fn suggest(cuts: [Cut], frames: Size, sample_rate: SampleRate, range: TempoRange) -> Grid? {
  claim (result is none) == (cuts.size < min_hits)
  claim if result is some(grid) { range.slowest <= grid.tempo <= range.fastest }

  if cuts.size < min_hits { return none }

  rate = F64(sample_rate)
  length = seconds(frames, sample_rate)

  // Cuts are in the order of their frames, and the search needs that of their attacks.
  var strokes =
    cuts.map(cut => Stroke { time: seconds(cut.attack, sample_rate), weight: F64(cut.strength) })
  strokes.sort_by(stroke => stroke.time)

  playing = Playing { strokes, length, range }
  rough = pulse.find(strokes, length, range)
  fitted = feels.settle(fitting.refine(rough, playing), playing)
  found_loop = loops.find(fitted, playing)
  chosen = found_loop?.pulse else fitted

  start = if found_loop is none { start_of_beat(chosen, strokes[0].time) } else { 0.0 }
  prove start.abs() <= 1.0e19 and 1.0e3 <= rate <= 1.0e6
  steps_per_beat = chosen.feel.steps_per_beat
  Grid {
    // It's only off by rounding.
    tempo: (60.0 / chosen.period).clamp(range.slowest, range.fastest),
    steps_per_beat,
    confidence: fitting.confidence(chosen, strokes),
    loop_beats: found_loop?.beats,
    first_beat: start * rate,
    frames_per_step: chosen.period * rate / F64(steps_per_beat),
  }
}

// Returns when the beat begins that has the nearest step to `time`.
fn start_of_beat(fitted: Pulse, time: Time) -> F64 {
  claim result.abs() <= 1.0e19

  steps_per_beat = F64(fitted.feel.steps_per_beat)
  prove 3.0 <= steps_per_beat <= 4.0
  prove fitted.beats_at(time).abs() <= 1.0e16
  step = fitted.nearest_step(time)
  prove step.abs() <= 1.0e17
  fitted.origin + (step / steps_per_beat).floor() * fitted.period
}

fn seconds(frames: Size, sample_rate: SampleRate) -> F64 {
  claim 0.0 <= result <= 1.0e14

  F64(frames) / F64(sample_rate)
}
