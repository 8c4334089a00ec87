// Renders the largest output that's allowed, from a million notes in reverse order, and checks each
// one's attack, both turned down and turned up. The time only means something in an optimized
// build.

import slicer { Note, Pattern, Recording, Segment }
import ../demo/kit

const rate = 48_000

// At 720 bpm, a beat is 4,000 frames.
const beats = 62_500
const notes_per_beat = 16
const frames_per_note = 250

fn main() {
  samples = kit.rock(120.0).play(rate).flat_map(sample => [sample, -0.5 * sample])
  slices = slicer.analyze(Recording.new(samples, 2, rate)).slices(100)

  // One loud frame, which isn't played, leaves room to turn every note up.
  with_room = samples + [8.0, 8.0]
  recording = Recording.new(with_room, 2, rate)
  render_largest(recording, slices, 0.5)
  render_largest(recording, slices, 4.0)
}

fn render_largest(recording: Recording, slices: [Segment], gain: F32) {
  notes = List.filled_by(beats * notes_per_beat, i => {
    Note { slice: slices[i * 5 % slices.size], time: F64(i) / F64(notes_per_beat), gain }
  })

  start = Clock.monotonic()
  output = slicer.render(recording, Pattern { beats, notes: notes.reversed() }, 720.0)
  Console.print("{output.size} samples at a gain of {gain} in {Clock.monotonic() - start}")

  if output.size != 500_000_000 { panic("the output has the wrong length") }
  for i, note in notes {
    attack = recording.between(note.slice.attack(), note.slice.attack() + 1)
    if output[2 * i * frames_per_note..][..2] != attack.map(sample => sample * gain) {
      panic("note {i} isn't heard")
    }
  }
}
