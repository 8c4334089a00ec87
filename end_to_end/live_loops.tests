// From samples to answer: each hit gets one cut, and the grid is the one that was played, on loops
// with a room, distortion, loose timing and tails. The seeds are fixed, since these rules are
// estimates, which a rare stroke can fall outside.

import slicer { Analysis, Cut }
import ../demo/kit { Pattern }
import ../sounds/grooves
import ../sounds/live { Loop, Setting, Stroke }
import ./helpers { analysis_of, expect_attacks, is_for }

const rate = 48_000
const frames_per_ms = rate / 1000

const club = Setting { room: 0.4, drive: 4.0, looseness: 0.008, has_tail: true }

fn peak(played: Loop, start: Size, frames: Size) -> F32 {
  played.samples[2 * start..].first_items(2 * frames).map(sample => sample.abs()).max() else 0.0
}

// `max_share` is how loud the sound may be at a cut, as a share of its hit's peak.
fn expect_a_clean_cut_for_each(played: Loop, cuts: [Cut], max_share: F32) {
  expect cuts.size == played.strokes.size
  for index, cut in cuts {
    stroke = played.strokes[index]
    expect is_for(cut, stroke.frame, rate, tolerance: 4ms)
      and 0 <= stroke.frame - cut.frame <= 11 * frames_per_ms
    if cut.frame > 0 {
      expect peak(played, cut.frame - 1, 2)
        <= max_share * peak(played, stroke.frame, 20 * frames_per_ms)
    }
  }
}

fn expect_the_played_grid(analysis: Analysis, pattern: Pattern, played: Loop) {
  grid = analysis.suggest_grid() else panic("there's no grid")
  expect grid.tempo.is_near(pattern.tempo, 0.01) and grid.loop_beats == 4 * pattern.repeats
  expect grid.steps_per_beat == pattern.steps_per_beat
  for stroke in played.strokes {
    position = grid.position_of(stroke.frame)
    expect position.beat * pattern.steps_per_beat + position.step == stroke.step
  }
}

test "each hit gets one quiet cut, and the loop gets its own grid" {
  (setting, max_share) = each(
    (Setting { room: 0.3 }, 0.33),
    (Setting { drive: 4.0 }, 0.1),
    (Setting { looseness: 0.012 }, 0.1),
    (Setting { has_tail: true }, 0.1),
    (club, 0.5),
  )
  index = each(0..grooves.all.size)
  pattern = grooves.all[index]
  played = live.record(pattern, setting, rate, seed: index)
  analysis = analysis_of(played.samples, rate, channels: 2)

  expect_a_clean_cut_for_each(played, analysis.cuts(100), F32(max_share))
  expect_the_played_grid(analysis, pattern, played)

  // The README suggests 85 to start with.
  for stroke in played.strokes {
    if stroke.is_accent {
      expect analysis.cuts(85).any(cut => is_for(cut, stroke.frame, rate, tolerance: 4ms))
    }
  }
}

test "a hall can hide hits, but its echoes get no cuts, and the grid is still right" {
  index = each(0..grooves.all.size)
  pattern = grooves.all[index]
  played = live.record(pattern, Setting { room: 1.5, has_tail: true }, rate, seed: index)
  analysis = analysis_of(played.samples, rate, channels: 2)

  cuts = analysis.cuts(100)
  expect cuts.all(
    cut => played.strokes.any(stroke => is_for(cut, stroke.frame, rate, tolerance: 4ms))
  )
  expect 4 * cuts.size >= 3 * played.strokes.size
  expect_the_played_grid(analysis, pattern, played)
}

test "a loop that's clipped nearly square still gets one cut for each hit" {
  index = each(0..grooves.all.size)
  pattern = grooves.all[index]
  played = live.record(pattern, Setting { drive: 20.0 }, rate, seed: index)
  analysis = analysis_of(played.samples, rate, channels: 2)

  // While a kick holds the clipper at its limit, a hat can't be heard for half a cycle.
  starts = played.strokes.map(stroke => stroke.frame)
  expect_attacks(analysis.cuts(100), starts, rate, tolerance: 9ms)
  expect_the_played_grid(analysis, pattern, played)
}

test "two bars that start in a tail get a cut there, and a grid that their hits fall on" {
  index = each(0..grooves.all.size)
  pattern = Pattern { ..grooves.all[index], repeats: 2 }
  setting = Setting { room: 0.3, looseness: 0.003, has_tail: true, lead_in: 0.07 }
  played = live.record(pattern, setting, rate, seed: index)
  analysis = analysis_of(played.samples, rate, channels: 2)

  // A bass drum's tail has no sharp attack, and only shows as the lowest filter begins to ring.
  cuts = analysis.cuts(100)
  expect cuts[0].frame <= 8 * frames_per_ms
  expect_a_clean_cut_for_each(played, cuts[1..], 0.33)

  grid = try analysis.suggest_grid()
  expect grid.loop_beats is none
  for stroke in played.strokes {
    is_swung = pattern.swing > 0.0 and stroke.step % 2 == 1
    if not is_swung {
      expect grid.position_of(stroke.frame).offset.abs() <= 6 * frames_per_ms
    }
  }
}
