// Hits that are alone in silence. A short one ends as suddenly as a note that stops dead does, and
// the detector's hops fall across it differently for each frame that it could start on.

import math { tau }
import slicer { Analysis, Recording }

fn analyze(samples: [F32], rate: Int) -> Analysis {
  slicer.analyze(Recording.new(samples, 1, rate))
}

fn in_silence(sound: [F32], starts: [Size], frames: Size) -> List<F32> {
  var samples = List<F32>()
  for start in starts {
    samples.grow_to(start, 0.0)
    samples.extend(sound)
  }

  samples.grow_to(frames, 0.0)
  samples
}

fn beep(level: F64, frames: Size, rate: Int) -> List<F32> {
  List.filled_by(frames, i => F32(level * (tau * 1000.0 * F64(i) / F64(rate)).sin()))
}

test "a metronome gets a cut for each beep, whichever frame it starts on" {
  first = each(4800..=4847)
  starts: List<Size> = List.filled_by(8, i => first + i * 24_000)
  analysis = analyze(in_silence(beep(0.1, 240, 48_000), starts, 192_000), 48_000)
  cuts = analysis.cuts(100)
  expect cuts.size == 8
  for i, cut in cuts { expect (cut.attack - starts[i]).abs() <= 96 }
  expect (try analysis.suggest_grid()).tempo.is_near(120.0, 0.1)
}

test "a loud click, a soft beep and a note that stops dead get one cut, wherever they start" {
  set_time_limit(120s)
  square = beep(1.0, 220, 44_100).map(sample => F32(if sample < 0.0 { -0.8 } else { 0.8 }))
  sounds = [square, beep(0.03, 220, 44_100), beep(0.5, 8830, 44_100)]
  sound = sounds[each(0..3)]
  for start in 4410..=4850 {
    cuts = analyze(in_silence(sound, [start], 44_100), 44_100).cuts(100)
    expect cuts.size == 1 and (cuts[0].attack - start).abs() <= 88
  }
}
