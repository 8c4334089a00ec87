// Finds the level that a channel rests at, which the filters take it to have had before frame 0.
//
// Any other level would put a click there. So 0 won't do if the recording has a constant offset,
// and its first sample won't do if it starts with a hit.

import ./recording { Recording }

// In milliseconds. A sound of 30 Hz or more swings to both sides of its offset within `cycle`, and
// few stay near their first sample for as long as `min_rest`.
const cycle = 35
const min_rest = 4

// Samples are near the first if they span no more than this share of it.
const nearness: F32 = 0.5

// The lowest and the highest of some samples.
data Swing { low: F32, high: F32 }

// The claims let a proof call this.
pub fn offset_of(recording: Recording, channel: Size) -> F32 {
  require channel < recording.channels

  claim never panics
  claim terminates

  if recording.frames == 0 { return 0.0 }

  first = recording.samples[channel]
  if first == 0.0 { return 0.0 }

  // A square wave stays at its first sample too, but it never swings out beyond it.
  ms = recording.sample_rate / 1000
  rest = swing_of(recording, channel, 0, min_rest * ms)
  starts_at_rest = rest.high - rest.low <= nearness * first.abs()
    and swing_of(recording, channel, 0, 2 * cycle * ms).has(first + nearness * first)

  // A constant offset is within the swing at both ends, so a quiet end settles it.
  opening = swing_of(recording, channel, 0, cycle * ms)
  ending = swing_of(recording, channel, max(recording.frames - cycle * ms, 0), recording.frames)
  opening.nearest(ending.nearest(if starts_at_rest { first } else { 0.0 }))
}

// `end` may be beyond the recording's.
fn swing_of(recording: Recording, channel: Size, start: Size, end: Size) -> Swing {
  require channel < recording.channels

  var low = F32.infinity(), high = -F32.infinity()
  for frame in start..min(end, recording.frames) {
    sample = recording.samples[frame * recording.channels + channel]
    (low, high) =
      (if sample < low { sample } else { low }, if sample > high { sample } else { high })
  }

  Swing { low, high }
}

fn Swing.has(self, level: F32) -> Bool { @low <= level <= @high }

fn Swing.nearest(self, level: F32) -> F32 { min(max(level, @low), @high) }
