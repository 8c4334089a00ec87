import math { tau }
import random
import ./demo/kit { Drum, Note, Pattern }
import ./end_to_end/helpers { analysis_of }
import ./sounds/grooves

const rate = 44_100

// Expects one cut for each of the frames, from 0 to `max_early` before it.
fn expect_cuts_before(cuts: [Cut], frames: [Size], max_early: Int) {
  expect cuts.size == frames.size
  for index, cut in cuts { expect 0 <= frames[index] - cut.frame <= max_early }
}

test "the defaults are those that the README gives" {
  expect (Options {}) == Options { min_gap: 30ms, silence: 0.001 }
  expect (TempoRange {}) == TempoRange { slowest: 70.0, fastest: 180.0 }
}

test "each drum by itself gets one cut, within 2 ms before its attack" {
  sample_rate = each(22_050, 44_100, 96_000)
  start = each(0, 1234)
  note = Note { drum: each(Drum.all), frame: start, gain: 0.5 }
  analysis = analysis_of(kit.render([note], sample_rate / 2, sample_rate), sample_rate)
  expect_cuts_before(analysis.cuts(100), [start], sample_rate / 500)
}

test "each hit of a beat gets one cut, at a quiet point before its attack" {
  pattern = kit.rock(each(85.0, 120.0, 174.0))
  samples = pattern.play(rate)
  var frames = pattern.notes(rate).map(note => note.frame)
  frames.dedup()

  cuts = analysis_of(samples, rate).cuts(100)
  expect_cuts_before(cuts, frames, 11 * rate / 1000)
  for cut in cuts[1..] { expect samples[cut.frame].abs() < 0.005 }
  for index, cut in cuts {
    // A hit that barely clears a louder one's tail shows only once it fills the 4 ms of smoothing.
    max_error_ms = if cut.strength < 0.02 { 4 } else { 2 }
    expect (cut.attack - frames[index]).abs() <= max_error_ms * rate / 1000
  }
}

test "the slider brings in loud hits before soft ones, at any volume" {
  volume = each(1.0, 0.1)
  notes = [0.1, 0.8, 0.02, 0.4].map(gain => gain * volume)
  played = List.filled_by(4, i => Note { drum: :snare, frame: i * 22_000, gain: notes[i] })
  analysis = analysis_of(kit.render(played, 88_000, rate), rate)

  expect analysis.cuts(0).is_empty()
  expect analysis.cuts(1).map(cut => cut.attack) == [22_000]
  expect analysis.cuts(30).map(cut => cut.attack) == [22_000, 66_000]
  expect analysis.cuts(50).map(cut => cut.attack) == [0, 22_000, 66_000]
  expect analysis.cuts(100).size == 4
}

test "a longer minimum gap keeps the stronger hit of a flam" {
  flam = [
    Note { drum: :snare, frame: 880, gain: 0.1 },
    Note { drum: :snare, frame: 2640, gain: 0.8 },
  ]
  samples = kit.render(flam, 10_000, rate)
  recording = Recording.new(samples, 1, rate)
  expect analyze(recording).cuts(100).map(cut => cut.attack) == [880, 2640]
  expect analyze(recording, Options { min_gap: each(60ms, 1000h) }).cuts(100).map(cut => cut.attack)
    == [2640]
}

test "an accent is stronger than the ghost note before it, and gets the cut if only one can" {
  drag = [
    Note { drum: :snare, frame: 880, gain: 0.15 },
    Note { drum: :snare, frame: 3080, gain: 0.5 },
  ]
  samples = kit.render(drag, 10_000, rate)
  recording = Recording.new(samples, 1, rate)
  expect analyze(recording).cuts(1).map(cut => cut.attack) == [3080]
  expect analyze(recording, Options { min_gap: 60ms }).cuts(100).map(cut => cut.attack) == [3080]
}

test "a tight flam is one hit, however short the minimum gap" {
  (second, attacks) = each((880 + 15 * 44, 1), (880 + 28 * 44, 2))
  flam = [
    Note { drum: :snare, frame: 880, gain: 0.1 },
    Note { drum: :snare, frame: second, gain: 0.8 },
  ]
  samples = kit.render(flam, 10_000, rate)
  cuts = analyze(Recording.new(samples, 1, rate), Options { min_gap: 1us }).cuts(100)
  expect cuts.map(cut => cut.attack) == [880, second][..attacks]
}

test "a hit whose channels are out of phase is found" {
  hit = kit.render([Note { drum: :snare, frame: 880, gain: 0.5 }], 4000, rate)
  samples = hit.flat_map(sample => [sample, -sample])
  expect analyze(Recording.new(samples, 2, rate)).cuts(100).map(cut => cut.attack) == [880]
}

test "a rise in the last 10 ms is only a hit if it's twice as loud as what came before" {
  (gain, attacks) = each((0.2, 1), (1.0, 2))
  notes = [Note { drum: :sub, frame: 0, gain: 0.2 }, Note { drum: :hat, frame: 4400, gain }]
  expect analysis_of(kit.render(notes, 4400 + 8 * 44, rate), rate).cuts(100).size == attacks
  expect analysis_of(kit.render(notes, 4400 + 12 * 44, rate), rate).cuts(100).size == 2
}

test "a hit in just one channel is found" {
  hit = kit.render([Note { drum: :hat, frame: 880, gain: 0.5 }], 4000, rate)
  channel = each(0..3)
  samples = List.filled_by(12_000, i => if i % 3 == channel { hit[i / 3] } else { 0.0 })
  expect analyze(Recording.new(samples, 3, rate)).cuts(100).map(cut => cut.attack) == [880]
}

test "sound before the first cut is a lead-in" {
  analysis = analysis_of(kit.render([Note { drum: :hat, frame: 880, gain: 0.5 }], 4000, rate), rate)
  cut = analysis.cuts(100)[0]
  expect analysis.slices(100)
    == [Segment { start: 0, end: 879, cut: none }, Segment { start: 879, end: 4000, cut }]
  expect analysis.slices(0) == [Segment { start: 0, end: 4000, cut: none }]
}

test "an empty recording has no slices" { expect analysis_of([], rate).slices(100).is_empty() }

test "silence gets no cuts, even with dither or an offset" {
  var rng = random.new(1)
  offset = each(0.0, 0.05)
  dither = each(0.0, 0.0009)
  samples = List.filled_by(rate, _ => F32(offset + dither * (rng.float() * 2.0 - 1.0)))
  expect analysis_of(samples, rate).cuts(100).is_empty()
}

test "a beat below the level of silence gets cuts only when that level is lowered" {
  samples = kit.rock(174.0).play(rate).map(sample => sample / 2000.0)
  recording = Recording.new(samples, 1, rate)
  expect analyze(recording).cuts(100).is_empty()
  expect analyze(recording, Options { silence: 1.0e-6 }).cuts(100).size == 9
}

test "a held note gets a cut where it starts, and none while it lasts or where it stops" {
  hz = each(30.0, 55.0, 440.0)
  samples = List.filled_by(rate, i => {
    if 880 <= i < 30_000 { F32(0.5 * (tau * hz * F64(i - 880) / F64(rate)).sin()) } else { 0.0 }
  })

  expect analysis_of(samples, rate).cuts(100).map(cut => cut.attack) == [880]
}

// Returns a bass note that's cut off near a peak, at frame 7500.
fn gated_note() -> List<F32> {
  var samples = kit.render([Note { drum: :sub, frame: 880, gain: 0.8 }], 12_000, rate)
  samples[7500..].fill(0.0)
  samples
}

test "a note that stops dead doesn't take the cut of a hit that soon follows" {
  var samples = kit.render([Note { drum: :snare, frame: 8360, gain: 0.5 }], 12_000, rate)
  for i, sample in gated_note() { samples[i] += sample }
  expect_cuts_before(analysis_of(samples, rate).cuts(100), [880, 8360], rate / 500)
}

test "a note that stops dead gets no cut there, even if the recording has an offset" {
  samples = gated_note().map(sample => sample + 0.002)
  expect analysis_of(samples, rate).cuts(100).map(cut => cut.attack) == [880]
}

test "a loop gets its own tempo, and each cut is on the step that was played" {
  pattern = grooves.all[each(0..grooves.all.size)]
  analysis = analysis_of(pattern.play(rate), rate)
  suggested = try analysis.suggest_grid()
  expect suggested.tempo.is_near(pattern.tempo, 0.01) and suggested.loop_beats == 4
  expect suggested.steps_per_beat == pattern.steps_per_beat

  played = List
    .filled_by(4 * pattern.steps_per_beat, step => step)
    .filter(step => pattern.tracks.any(((_, track)) => track[step % track.size] != '.'))
  positions = analysis.cuts(100).map(cut => suggested.position_of(cut.attack))
  expect positions.map(position => position.beat * pattern.steps_per_beat + position.step) == played
}

test "a swung sixteenth is a late one" {
  // A step is 7,350 frames, and swing delays the odd ones by a fifth of that.
  pattern = Pattern {
    tracks: [(:kick, "x.......x......."), (:snare, "....x..."), (:hat, "x")],
    tempo: 90.0,
    swing: 0.2,
  }

  analysis = analysis_of(pattern.play(rate), rate)
  suggested = try analysis.suggest_grid()
  expect analysis.cuts(100).size == 16
  for step, cut in analysis.cuts(100) {
    position = suggested.position_of(cut.attack)
    expect position.step == step % 4
      and (position.offset - step % 2 * 1470).abs() <= 2 * rate / 1000
  }
}

type ShortGap = Int where 1 <= it <= 200_000

// Returns bursts of noise at random places and levels, with silence between some of them.
fn any_sound(edit rng: random.Rng, size: Size) -> List<F32> {
  var level = 0.0
  List.filled_by(size, _ => {
    level = if rng.below(80) == 0 { rng.float().powi(8) } else { level * 0.9 }
    F32(level * (rng.float() * 2.0 - 1.0))
  })
}

test "the rules hold for any sound" (seed: u32, gap_micros: ShortGap) {
  var rng = random.new(seed)
  (channels, sample_rate) = (rng.between(1, 3), rng.between(1000, 4000))
  samples = any_sound(edit rng, rng.below(2000) * channels)
  recording = Recording.new(samples, channels, sample_rate)
  analysis = analyze(recording, Options { min_gap: gap_micros * 1us })

  for sensitivity in 0..=100 by 10 {
    slices = analysis.slices(sensitivity)
    cuts = analysis.cuts(sensitivity)
    expect slices.flat_map(slice => copy recording.between(slice.start, slice.end)) == samples
    expect slices.filter_map(slice => slice.cut) == cuts
    expect analysis.cuts(max(sensitivity - 10, 0)).all(cut => cuts.has(cut))
    for i in 1..cuts.size {
      expect (cuts[i].frame - cuts[i - 1].frame) * 1_000_000 >= gap_micros * sample_rate
    }

    for cut in cuts {
      next = samples[cut.frame * channels..].first_items(sample_rate * 34 / 1000 * channels)
      expect next.any(sample => sample.abs() > 0.001)
    }
  }
}
