// Hits that are alone in silence. A short one ends as suddenly as a note that stops dead does, and
// the detector's hops fall across it differently for each frame that it could start on.

import math { tau }
import random
import ../sounds/blips
import ./helpers { analysis_of, cuts_in, expect_attacks }

fn in_silence(sound: [F32], starts: [Size], frames: Size) -> List<F32> {
  var samples = List<F32>()
  for start in starts {
    samples.grow_to(start, 0.0)
    samples.extend(sound)
  }

  samples.grow_to(frames, 0.0)
  samples
}

fn beep(level: F64, frames: Size, rate: Int) -> List<F32> {
  List.filled_by(frames, i => F32(level * (tau * 1000.0 * F64(i) / F64(rate)).sin()))
}

test "a metronome gets a cut for each beep, whichever frame it starts on" {
  first = each(4800..=4847)
  starts: List<Size> = List.filled_by(8, i => first + i * 24_000)
  analysis = analysis_of(in_silence(beep(0.1, 240, 48_000), starts, 192_000), 48_000)
  expect_attacks(analysis.cuts(100), starts, 48_000, tolerance: 2ms)
  expect (try analysis.suggest_grid()).tempo.is_near(120.0, 0.1)
}

test "a loud click, a soft beep and a note that stops dead get one cut, wherever they start" {
  set_time_limit(120s)
  square = beep(1.0, 220, 44_100).map(sample => F32(if sample < 0.0 { -0.8 } else { 0.8 }))
  sounds = [square, beep(0.03, 220, 44_100), beep(0.5, 8830, 44_100)]
  sound = sounds[each(0..3)]
  for start in 4410..=4850 {
    cuts = cuts_in(in_silence(sound, [start], 44_100), 44_100)
    expect_attacks(cuts, [start], 44_100, tolerance: 2ms)
  }
}

// Returns the amplitude that's this many dB over the default level of silence.
fn over_silence(decibels: F64) -> F64 { 0.001 * 10.0.pow(decibels / 20.0) }

fn peak(samples: [F32]) -> F32 { samples.map(sample => sample.abs()).max() else 0.0 }

fn expect_one_cut(sound: [F32], start: Size, rate: Int) {
  cuts = cuts_in(in_silence(sound, [start], start + sound.size + rate / 20), rate)
  expect not cuts.is_empty() and start - rate / 1000 <= cuts[0].attack < start + sound.size

  // Only rises within 24 ms are one hit, so a sound that's still swelling then may be two.
  is_swell = peak(sound.first_items(24 * rate / 1000)) < 0.95 * peak(sound)
  expect cuts.size == 1 or (is_swell and cuts.size == 2)
}

test "any blip that's 25 dB over silence gets one cut, wherever it starts" (seed: u32) {
  var rng = random.new(seed)
  rate = [44_100, 48_000][rng.below(2)]
  blip = blips.any_blip(over_silence(25.0 + 35.0 * rng.float().powi(3)), rate, edit rng)

  // An onset is likeliest to be late if its sound starts near the end of a hop.
  hop = rate / 1000
  for start in [0, rng.below(50 * hop), rng.between(1, 50) * hop - rng.between(1, 5)] {
    expect_one_cut(blip, start, rate)
  }
}

test "a click of one sample gets one cut on any frame, at the levels that the README gives" {
  (rate, decibels) =
    each((8000, 25.0), (44_100, 25.0), (48_000, 25.0), (96_000, 31.0), (192_000, 37.0))
  for start in 0..2 * rate / 1000 { expect_one_cut([F32(over_silence(decibels))], start, rate) }
}
