// Recognizes a hit that's played over the last one's ring. Noise wavers by about as much as such a
// hit adds, so no one hop shows it. But a ring fades at a steady rate, which makes the logarithm of
// its treble a straight line, and the hit puts a step in that line.
//
// Times here are in hops, or in the blocks of `smoothing` hops that a level is measured over. Steps
// are in the logarithm of a level, so 0.17 is 3 dB.

import masks
import ./floats { larger }
import ./repeats { Stretch }
import ./rises { lag, smoothing }
import ./strengths { max_boost }

// The line is fitted to this many blocks on each side. The longest is just under the 100 ms between
// a cymbal's hits, and the next is just under the 37 ms between a roll's.
const cymbal_span = 23
const roll_span = 9
const edge_span = 3

type Span = Int where edge_span <= it <= cymbal_span

pub const look_ahead = cymbal_span * smoothing
const edge = edge_span * smoothing

// A hit may have lifted a ring where the treble jumps by this factor, which is 1 dB.
const min_jump: F32 = 1.06

// A rise of over this share of the treble's level is a plain hit, which needs no help.
const plain_rise: F32 = 0.4

// The least step that counts for a cymbal, which is about five standard errors of a bright noise.
// One that wavers more needs a higher step, and one that wavers too much is no cymbal.
const min_cymbal_step: F32 = 0.104
const usual_error: F32 = 0.025
const max_cymbal_error: F32 = 0.03
const cymbal_errors: F32 = 7.0

// A roll's step is over 10 dB, and this many standard errors. A buzzy note's error is higher.
const min_roll_step: F32 = 0.6
const roll_errors: F32 = 5.0
const max_roll_error: F32 = 0.17

// A roll fades by this share of the step, on each side of it. A clap doesn't.
const min_fade: F32 = 0.6

// A step shows in a shorter span too, by at least this share. A swell doesn't.
const min_suddenness: F32 = 0.45

// Whether the treble, which is two bands, jumps at `hop` to a level that's above silence. Only such
// a hop can have a lift.
pub inline fn jumps(trebles: [F32], hop: Size, silent_level: F32) -> Bool {
  edge <= hop <= trebles.size - edge
    and level_before(trebles, hop + edge)
      > larger(min_jump * level_before(trebles, hop), 2.0 * silent_level)
}

// Returns a bit for each hop from `start` up to `end`, which is set if the treble jumps there.
pub inline fn jump_bits(trebles: [F32], start: Size, end: Size, silent_level: F32) -> u64 {
  require start <= end <= start + 32

  claim every k in 0..64 {
    has_bit(result, k) == (start + k < end and jumps(trebles, start + k, silent_level))
  }

  // In a window of a known size, `jumps` needs no test of its bounds, and so it's vectorized.
  if end == start + 32 and edge <= start and end + edge <= trebles.size {
    window = trebles[start - edge..start + 32 + edge]
    return masks.bitmask_x32(k => jumps(window, edge + k, silent_level))
  }

  var bits: u64 = 0
  for k in 0..end - start { bits |= u64(jumps(trebles, start + k, silent_level)) << k }
  bits
}

// Returns the treble's mean level over the `edge` hops before `end`.
inline fn level_before(trebles: [F32], end: Size) -> F32 {
  require edge <= end <= trebles.size

  (trebles[end - 1 - 2 * smoothing] + trebles[end - 1 - smoothing] + trebles[end - 1]) * (1.0 / 3.0)
}

// Returns the strength of a hit that lifts the ring at a `hop` where the treble jumps, or 0 if
// there's none. That's what it adds to the treble's level, and less if it barely stands out.
pub fn lift(stretch: Stretch, hop: Size) -> F32 {
  claim never panics
  claim terminates

  trebles = stretch.trebles
  if not has_room(trebles, hop, roll_span) or not is_steepest(trebles, hop) { return 0.0 }

  level = level_before(trebles, hop + edge)
  for near in hop - lag..min(hop + edge, stretch.long_rises.size) {
    if stretch.long_rises[near] > plain_rise * level { return 0.0 }
  }

  short = fit(trebles, hop, roll_span)
  excess = larger(roll_excess(trebles, hop, short), larger(cymbal_excess(trebles, hop, short), 0.0))
  min(max_boost * excess * level, jump(trebles, hop))
}

fn has_room(trebles: [F32], hop: Size, span: Span) -> Bool {
  span * smoothing <= hop <= trebles.size - span * smoothing
}

// The nearest hops come first, since one of them is nearly always steeper.
fn is_steepest(trebles: [F32], hop: Size) -> Bool {
  require 2 * edge <= hop <= trebles.size - 2 * edge

  own = jump(trebles, hop)
  for distance in 1..=edge {
    if jump(trebles, hop + distance) > own or jump(trebles, hop - distance) > own { return false }
  }

  true
}

inline fn jump(trebles: [F32], hop: Size) -> F32 {
  require edge <= hop <= trebles.size - edge

  level_before(trebles, hop + edge) - level_before(trebles, hop)
}

// Returns how far the step is above the least that a cymbal's can be. `short` is a roll's line.
fn cymbal_excess(trebles: [F32], hop: Size, short: Line) -> F32 {
  if not has_room(trebles, hop, cymbal_span) or short.step <= min_suddenness * min_cymbal_step {
    return 0.0
  }

  line = fit(trebles, hop, cymbal_span)
  is_cymbal =
    line.is_noisy and line.error < max_cymbal_error and short.step > min_suddenness * line.step
  needed = min_cymbal_step + cymbal_errors * larger(line.error - usual_error, 0.0)
  if is_cymbal { line.step - needed } else { 0.0 }
}

// At a low sample rate the treble is narrow, and wavers so much that a roll's ring can pass for a
// clap's bursts or a buzzy note's cycles.
fn roll_excess(trebles: [F32], hop: Size, line: Line) -> F32 {
  require edge <= hop <= trebles.size - edge

  excess = line.step - larger(roll_errors * line.error, min_roll_step)
  is_roll = excess > 0.0
    and line.is_noisy
    and line.error < max_roll_error
    and line.fade > min_fade * line.step
    and fit(trebles, hop, edge_span).step > min_suddenness * line.step
  if is_roll { excess } else { 0.0 }
}

data Line {
  step: F32,
  // The standard error of the step, by how far the levels stray from the line.
  error: F32,
  // How far the levels fall over the span, on the side where that's less.
  fade: F32,
  // The levels stray anew in each block, and not smoothly, as a tremolo's do.
  is_noisy: Bool,
}

// Fits a line with one slope, and a step at `hop`, by least squares.
fn fit(trebles: [F32], hop: Size, span: Span) -> Line {
  require span * smoothing <= hop <= trebles.size - span * smoothing

  (before, after) =
    (side_of(trebles[hop - span * smoothing..], span), side_of(trebles[hop..], span))
  n = F32(span)
  spread = n * (n * n - 1.0) / 12.0
  slope = (before.moment + after.moment) / (2.0 * spread)

  var squares: F32 = 0.0, changes: F32 = 0.0, last: F32 = 0.0
  for i in 0..2 * span {
    (block, log) = if i < span { (i, before.logs[i]) } else { (i - span, after.logs[i - span]) }
    stray = log - slope * (F32(block) - (n - 1.0) / 2.0)
    squares += stray * stray
    if i > 0 { changes += (stray - last) * (stray - last) }
    last = stray
  }

  Line {
    step: after.mean - before.mean - slope * n,
    error: (8.0 * squares / (2.0 * n - 3.0) / n).sqrt(),
    fade: -larger(before.moment, after.moment) / spread * n,
    is_noisy: changes > squares,
  }
}

// `logs` has each block's logarithm less their `mean`, and `moment` is their sum, weighted by time.
data Side { logs: [F32; cymbal_span], mean: F32, moment: F32 }

fn side_of(trebles: [F32], span: Span) -> Side {
  require span * smoothing <= trebles.size

  var logs = [F32(0); cymbal_span], moment: F32 = 0.0
  for block in 0..span { logs[block] = trebles[(block + 1) * smoothing - 1].ln() }

  mean = logs[..span].sum() / F32(span)
  for block in 0..span {
    logs[block] -= mean
    moment += logs[block] * F32(block)
  }

  Side { logs, mean, moment }
}
