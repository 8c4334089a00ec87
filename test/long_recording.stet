// Slices a short loop and an hour of stereo, checks the answers, and prints how long each step
// took. The times only mean something in an optimized build.

import slicer
import ../demo/kit

const rate = 48_000
const tempo = 120.0
const hits_per_bar = 9

fn main() {
  check("8 seconds", 4)
  check("1 hour", 1800)
}

fn check(label: Str, bars: Size) {
  bar = kit.rock(tempo).play(rate).flat_map(sample => [sample, -0.5 * sample])
  var samples = List<F32>()
  samples.reserve(bars * bar.size)
  for _ in 0..bars { samples.extend(bar) }

  start = Clock.monotonic()
  recording = slicer.Recording.new(samples, 2, rate)
  analysis = slicer.analyze(recording)
  analyzed = Clock.monotonic()
  slices = analysis.slices(100)
  sliced = Clock.monotonic()
  grid = analysis.suggest_grid() else panic("there's no grid")
  done = Clock.monotonic()
  Console.print(
    "{label}: analysis {analyzed - start}, slices {sliced - analyzed}, grid {done - sliced}"
  )

  if slices.size != bars * hits_per_bar { panic("there are {slices.size} slices") }
  if grid.tempo != tempo or grid.loop_beats != 4 * bars { panic("the tempo is {grid.tempo}") }

  var at = 0
  for slice in slices {
    piece = recording.between(slice.start, slice.end)
    if piece != samples[at..at + piece.size] { panic("the slice at {slice.start} is wrong") }
    at += piece.size
  }

  if at != samples.size { panic("the slices end at sample {at}") }
}
