import math { tau }
import slicer

const rate = 44_100

fn main() {
  // This is one bar at 120 bpm, in mono. Your own samples go from -1 to 1, and are interleaved.
  samples = drum(60.0) + drum(200.0) + drum(90.0) + drum(400.0)
  recording = slicer.Recording.new(samples, channels: 1, sample_rate: rate)
  analysis = slicer.analyze(recording)
  for slice in analysis.slices(sensitivity: 85) {
    Console.print("a slice from frame {slice.start} to {slice.end}")
  }

  grid = analysis.suggest_grid() else return Console.print("too few hits for a grid")
  beats = grid.loop_beats else return Console.print("not a whole number of beats")
  Console.print("{beats} beats at {grid.tempo} bpm, with {grid.steps_per_beat} steps a beat")

  // Swap the second and third slices, and slow the loop down. The notes keep their beats.
  var pattern = analysis.pattern(sensitivity: 85, beats: beats)
  if pattern.notes.size >= 3 {
    pattern.notes.edit_two(1, 2, (a, b) => swap(edit a.slice, edit b.slice))
  }

  output = slicer.render(recording, pattern, tempo: 100.0)
  starts = pattern.notes.map(note => note.slice.start)
  Console.print("{output.size} samples at 100 bpm, from the slices at {starts}")
}

// Returns half a second of a tone that dies away.
fn drum(hz: F64) -> List<F32> {
  List.filled_by(rate / 2, frame => {
    seconds = F64(frame) / F64(rate)
    F32(0.8 * (tau * hz * seconds).cos() * (-seconds / 0.05).exp())
  })
}
