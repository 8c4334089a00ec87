import math { tau }
import random
import ../models/placement_model

// At this rate a hop is 8 frames, so the onset is at frame 800.
const rate = 8000
const onset = Onset { hop: 100, strength: 1.0 }

fn cut_in(samples: [F32], channels: Int = 1) -> Size? {
  place(Recording.new(samples, channels, rate), onset, 0.001)?.frame
}

// Returns a background that turns into a loud buzz at frame `start`.
fn hit_after(start: Int, background: fn(Int) -> F32) -> List<F32> {
  List.filled_by(1600, i => if i < start { background(i) } else { buzz(i) })
}

fn buzz(frame: Int) -> F32 {
  if frame % 2 == 0 { 0.9 } else { -0.9 }
}

fn hum(frames_after_zero: Int) -> F32 {
  F32(0.3 * (tau * 50.0 * F64(frames_after_zero) / F64(rate)).sin())
}

test "after silence, the cut is right at the attack" {
  expect cut_in(hit_after(803, _ => 0.0)) == 800
}

test "a cut backs up to before an attack that was noticed late" {
  expect cut_in(hit_after(770, _ => 0.0)) == 768  // The last quiet block ends there.
}

test "over a bass note, the cut backs up to its last zero crossing" {
  crossing = each(725..795)
  cut = try cut_in(hit_after(800, i => hum(i - crossing)))
  expect cut - crossing is 0 | 1
}

test "a cut is quiet in every channel" {
  left = hit_after(800, _ => 0.0)
  right = hit_after(800, i => hum(i - 750))
  stereo = List.filled_by(3200, i => if i % 2 == 0 { left[i / 2] } else { right[i / 2] })
  expect (try cut_in(stereo, 2)) - 750 is 0 | 1
}

test "a cut doesn't back up far for a point that's hardly quieter" {
  expect cut_in(hit_after(800, i => if i < 740 { 0.08 } else { 0.1 })) == 799
}

test "an onset in silence isn't a hit" {
  expect cut_in(hit_after(800, _ => 0.0).map(sample => sample / 1000.0)) is none
}

test "a sound that stops dead isn't a hit, but a lone click is" {
  expect cut_in(List.filled_by(1600, i => if i < 803 { hum(i - 760) } else { 0.0 })) is none
  expect cut_in(List.filled_by(1600, i => if i == 803 { 0.5 } else { 0.0 })) == 800
}

test "a hit is placed where the plain version places it" (seed: u32) {
  var rng = random.new(seed), level = 0
  (channels, hop, hops) = (rng.between(1, 9), rng.between(1, 12), rng.between(1, 60))

  // There are few different samples, so that many joins tie.
  samples = List.filled_by((hops * hop - rng.below(hop)) * channels, _ => {
    if rng.below(8 * hop * channels) == 0 { level = [0, 0, 1, 4, 100][rng.below(5)] }
    F32(rng.between(-level, level)) / 1000.0
  })

  recording = Recording.new(samples, channels, 1000 * hop)
  for at in [0, rng.below(hops), rng.below(hops), hops - 1] {
    found = Onset { hop: at, strength: 1.0 }
    expect place(recording, found, 0.001) == placement_model.place(recording, found, 0.001)
  }
}
