// A program that uses the package. It lists the slices of a WAV file, and can save them in reverse
// order. With no arguments, it slices a beat of its own.

import io
import slicer
import ./kit
import ./wav

const usage = "usage: demo [LOOP.wav [SENSITIVITY [REVERSED.wav]]], with a sensitivity of 0 to 100"

fn main() -> u8 {
  args = Env.args()
  sensitivity = sensitivity_from(args.get(1) else "85") else return io.report(2, usage)
  if args.size > 3 { return io.report(2, usage) }

  sound = if args.first() is some(path) { wav.decode(io.read("{path}")) } else { own_beat() }
  recording = slicer.Recording.new(sound.samples, sound.channels, sound.sample_rate)
  analysis = slicer.analyze(recording)
  slices = analysis.slices(sensitivity)
  print_slices(slices, analysis.suggest_grid())

  if args.get(2) is some(path) {
    var samples = List<F32>()
    for slice in reverse slices { samples.extend(recording.between(slice.start, slice.end)) }

    file = wav.encode(wav.Sound { ..sound, samples }) else return io.report(1, "too large for WAV")
    io.save("{path}", file)
  }

  0
}

fn sensitivity_from(text: Str) -> slicer.Sensitivity? { slicer.Sensitivity.of(try text.to_int()) }

fn own_beat() -> wav.Sound {
  wav.Sound { samples: kit.rock(104.0).play(44_100), channels: 1, sample_rate: 44_100 }
}

fn print_slices(slices: [slicer.Segment], grid: slicer.Grid?) {
  Console.print(if grid is some(found) { describe(found) } else { "too few hits for a grid" })
  Console.print("    start      end strength     beat")
  for slice in slices {
    var cells: List<Text> = ["{slice.start}", "{slice.end}"]
    if slice.cut is some(cut) {
      cells.push(cut.strength.to_fixed(2))

      // Musicians count from 1.
      if grid?.position_of(cut.attack) is some(at) { cells.push("{at.beat + 1}.{at.step + 1}") }
    }

    Console.print(cells.map(cell => cell.pad_start(9)).join(""))
  }
}

fn describe(grid: slicer.Grid) -> Text {
  var text = "{grid.tempo.to_fixed(2)} bpm, {grid.steps_per_beat} steps a beat"
  if grid.loop_beats is some(beats) { text.add(", a loop of {beats.with_noun("beat", "beats")}") }
  "{text}, confidence {grid.confidence.to_fixed(2)}"
}
