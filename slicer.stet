// Finds the hits in a drum recording, cuts just before their attacks, and suggests a beat grid.
// `render` then plays the slices in a new order or at a new tempo.
//
// Call `analyze` once for a recording. Its `cuts` and `slices` are then cheap enough to call
// whenever the sensitivity slider moves.

pub module

// A panic would take down the program that imports this.
must not panic

import ./models/hit_model
import ./stages/grid
import ./stages/patterns
import ./stages/placement_rules
import ./stages/playback
import ./stages/pulse
import ./stages/ranking
import ./stages/recording as sound
import ./stages/scan

pub type Recording = sound.Recording
pub type SampleRate = sound.SampleRate
pub type ChannelCount = sound.ChannelCount
pub type Problem = sound.Problem
pub type Cut = ranking.Cut
pub type Sensitivity = ranking.Sensitivity
pub type Tempo = pulse.Tempo
pub type TempoRange = pulse.TempoRange
pub type Grid = grid.Grid
pub type Position = grid.Position
pub type Segment = patterns.Segment
pub type Note = patterns.Note
pub type Pattern = patterns.Pattern
pub type Refusal = patterns.Refusal
pub type Reason = patterns.Reason

pub type Gap = Duration where it > 0s
pub type Fade = Duration where it >= 0s
pub type Amplitude = F32 where it > 0.0

pub data Options {
  // No two cuts are closer than this.
  min_gap: Gap = 30ms,
  // Sound that never goes above this is silence. The default is -60 dBFS.
  silence: Amplitude = 0.001,
}

// Every cut that a recording can have. It doesn't borrow the samples.
pub type Analysis { pub readonly frames: Size, sample_rate: SampleRate, all_cuts: List<Cut> }
  claim ranking.are_apart(@all_cuts, 1)
  claim every cut in @all_cuts { cut.frame < @frames and cut.min_sensitivity >= 1 }

pub fn analyze(recording: Recording, options: Options = Options {}) -> Analysis {
  claim terminates
  claim result.frames == recording.frames
  claim ranking.are_apart(result.all_cuts, recording.frames_in(options.min_gap))
  claim every cut in result.all_cuts {
    placement_rules.is_well_placed(recording, cut.frame, cut.attack, options.silence)
  }

  claim if hit_model.applies(recording, options.silence) {
    ranking.are_cuts_of(
      hit_model.hits(recording, options.silence),
      result.all_cuts,
      recording.frames_in(options.min_gap),
    )
  }

  hits = scan.find_hits(recording, options.silence)
  all_cuts = ranking.rank(hits, recording.frames_in(options.min_gap))
  Analysis { frames: recording.frames, sample_rate: recording.sample_rate, all_cuts }
}

// Returns the cuts at a position of the slider, in order.
pub fn Analysis.cuts(self, sensitivity: Sensitivity) -> List<Cut> {
  claim identical(result, @all_cuts.filter(cut => cut.min_sensitivity <= sensitivity))
  claim if sensitivity == 100 { identical(result, @all_cuts) }
  claim every gap: Int {
    if ranking.are_apart(@all_cuts, gap) { ranking.are_apart(result, gap) }
  }

  @all_cuts.filter(cut => cut.min_sensitivity <= sensitivity)
}

// Returns the slices at a position of the slider, in order. They cover the whole recording, and
// none is empty. `Recording.between` gives a slice's samples.
pub fn Analysis.slices(self, sensitivity: Sensitivity) -> List<Segment> {
  claim terminates
  claim covers(result, @frames)

  // The slices start at the cuts, and nowhere else but at frame 0.
  claim every cut in @cuts(sensitivity) {
    any slice in result { slice.start == cut.frame }
  }

  claim every slice in result {
    slice.start == 0 or any cut in @cuts(sensitivity) { slice.start == cut.frame }
  }

  // A slice's `cut` is the one at its start, and it's only none if there's no cut there.
  claim every slice in result { is_opened_by(@cuts(sensitivity), slice.start, slice.cut) }

  cuts = @cuts(sensitivity)
  var slices = List<Segment>(), start: Size = 0, opening: Cut? = none
  slices.reserve_exact(cuts.size + 1)
  for index, cut in cuts {
    invariant covers(slices, start)
    invariant start == if index == 0 { 0 } else { cuts[index - 1].frame }
    invariant if index == 0 {
      opening is none
    } else {
      opening is some(last) and identical(last, cuts[index - 1])
    }

    if cut.frame > 0 { slices.push(Segment { start, end: cut.frame, cut: opening }) }
    (start, opening) = (cut.frame, cut)
  }

  if @frames > 0 { slices.push(Segment { start, end: @frames, cut: opening }) }
  slices
}

// The slices run from frame 0 to `frames`, each starting where the last one ended.
pub spec fn covers(slices: [Segment], frames: Int) -> Bool {
  frames == (slices.last()?.end else 0) and every i in 0..slices.size {
    slices[i].start < slices[i].end <= frames
      and slices[i].start == if i == 0 { 0 } else { slices[i - 1].end }
  }
}

spec fn is_opened_by(cuts: [Cut], start: Int, opening: Cut?) -> Bool {
  if opening is some(own) {
    own.frame == start and any cut in cuts { identical(cut, own) }
  } else {
    every cut in cuts { cut.frame != start }
  }
}

// Returns none if there are fewer than three cuts. The grid is fitted to all of the cuts, so it
// stays still as the slider moves.
pub fn Analysis.suggest_grid(self, range: TempoRange = TempoRange {}) -> Grid? {
  claim terminates
  claim (result is none) == (@cuts(100).size < 3)
  claim if result is some(found) { range.slowest <= found.tempo <= range.fastest }

  grid.suggest(@all_cuts, @frames, @sample_rate, range)
}

// Returns the recording's own pattern, if it's `beats` long. That has a note for each slice, in
// order, at its attack's exact time. `render` refuses it if `beats` is less than 1.
pub fn Analysis.pattern(self, sensitivity: Sensitivity, beats: Int) -> Pattern {
  claim terminates

  patterns.as_recorded(@slices(sensitivity), @frames, beats)
}

// Plays a pattern of the recording's slices, and returns a loop with its channels and rate. What's
// played of each slice fades in and out over `fade`, unless the sound carries straight on. It's
// never louder than the recording's `peak`, since a note that's raised past that is refused.
pub fn render(recording: Recording, pattern: Pattern, tempo: Tempo, fade: Fade = 5ms) -> List<F32>
    fails Refusal {
  claim terminates

  length = patterns.length_of(pattern, recording, tempo)
  cues = patterns.cues_of(pattern, recording, length)
  playback.play(recording, cues, length, recording.frames_in(fade))
}
