// Finds the hits in a drum recording, cuts just before their attacks, and suggests a beat grid.
//
// Call `analyze` once for a recording. Its `cuts` and `slices` are then cheap enough to call
// whenever the sensitivity slider moves.

pub module

import ./stages/bands
import ./stages/grid
import ./stages/onsets
import ./stages/placement
import ./stages/pulse
import ./stages/ranking
import ./stages/recording as sound

pub type Recording = sound.Recording
pub type SampleRate = sound.SampleRate
pub type ChannelCount = sound.ChannelCount
pub type Problem = sound.Problem
pub type Cut = ranking.Cut
pub type Sensitivity = ranking.Sensitivity
pub type Tempo = pulse.Tempo
pub type TempoRange = pulse.TempoRange
pub type Grid = grid.Grid
pub type Position = grid.Position

pub type Gap = Duration where it > 0s
pub type Amplitude = F32 where it > 0.0

pub data Options {
  // No two cuts are closer than this.
  min_gap: Gap = 30ms,
  // Sound that never goes above this is silence. The default is -60 dBFS.
  silence: Amplitude = 0.001,
}

// Every cut that a recording can have. It doesn't borrow the samples.
pub type Analysis { frames: Size, sample_rate: SampleRate, all_cuts: List<Cut> }

// The frames from `start` up to `end`. Only a lead-in, before the first cut, has no `cut`.
pub data Segment { start: Size, end: Size, cut: Cut? }

pub fn analyze(recording: Recording, options: Options = Options {}) -> Analysis {
  found = onsets.find(bands.powers(recording), options.silence)
  hits = found.filter_map(onset => placement.place(recording, onset, options.silence))
  all_cuts = ranking.rank(hits, recording.frames_in(options.min_gap))
  Analysis { frames: recording.frames, sample_rate: recording.sample_rate, all_cuts }
}

// Returns the cuts at a position of the slider, in order.
pub fn Analysis.cuts(self, sensitivity: Sensitivity) -> List<Cut> {
  @all_cuts.filter(cut => cut.min_sensitivity <= sensitivity)
}

// Returns the slices at a position of the slider, in order. They cover the whole recording, and
// none is empty. `Recording.between` gives a slice's samples.
pub fn Analysis.slices(self, sensitivity: Sensitivity) -> List<Segment> {
  var slices = List<Segment>(), start: Size = 0, opening: Cut? = none
  for cut in @cuts(sensitivity) {
    if cut.frame > 0 { slices.push(Segment { start, end: cut.frame, cut: opening }) }
    (start, opening) = (cut.frame, cut)
  }

  if @frames > 0 { slices.push(Segment { start, end: @frames, cut: opening }) }
  slices
}

// Returns none if there are fewer than three cuts. The grid is fitted to all of the cuts, so it
// stays still as the slider moves.
pub fn Analysis.suggest_grid(self, range: TempoRange = TempoRange {}) -> Grid? {
  grid.suggest(@all_cuts, @frames, @sample_rate, range)
}
