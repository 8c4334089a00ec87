// Times the rendering of an eight-second stereo loop, beside a plain copy of its samples.

import slicer { Note, Pattern }
import extra/timing
import ../demo/kit

const rate = 48_000
const tempo = 120.0

fn main() {
  bars = kit.Pattern { ..kit.rock(tempo), repeats: 4 }
  samples = bars.play(rate).flat_map(sample => [sample, -0.5 * sample])
  recording = slicer.Recording.new(samples, 2, rate)
  own = slicer.analyze(recording).pattern(100, beats: 16)

  // No two neighbors have the same gain, so every join fades.
  var edited = copy own
  for i, edit note in edited.notes {
    note.gain = if i % 2 == 0 { 0.9 } else { 0.6 }
  }

  // Every note is turned up, so all of the output is checked. One loud sample, which isn't
  // played, leaves room for that.
  with_room = samples + [8.0, 8.0]
  roomy = slicer.Recording.new(with_room, 2, rate)
  var raised = copy edited
  for edit note in raised.notes { note.gain *= 4.0 }

  tempos = timing.inputs([tempo])
  report = timing.run((edit bench) => {
    bench.time("copy", tempos, _ => copy samples)
    bench.time("own pattern", tempos, bpm => slicer.render(recording, own, bpm))
    bench.time("edited", tempos, bpm => slicer.render(recording, edited, bpm))
    bench.time("raised", tempos, bpm => slicer.render(roomy, raised, bpm))
    bench.time("50 ms fades", tempos, bpm => slicer.render(recording, edited, bpm, 50ms))
  })

  Console.print(report.comparison_text("copy"))
}
