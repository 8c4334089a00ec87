// Times the package on a sample library, and prints a checksum of all its answers. Making up the
// recordings isn't timed.

import io
import slicer
import ../demo/wav { Sound }
import ./library { Studio }

const usage = "usage: bench [ROUNDS [held]]. With `held`, all 4.5 GB of sound is made beforehand"

type Totals {
  checking: Duration = 0s,
  analyzing: Duration = 0s,
  gridding: Duration = 0s,
  slicing: Duration = 0s,
  cuts: Int = 0,
  checksum: u64 = 0,
}

fn main() -> u8 {
  args = Env.args()
  rounds = (args.get(0) else "1").to_int() else return io.report(2, usage)
  is_held = args.size == 2 and args[1] == "held"
  if args.size > 1 and not is_held { return io.report(2, usage) }

  studio = Studio.new()
  empty = Sound { samples: [], channels: 1, sample_rate: 48_000 }
  var totals = Totals {}
  if is_held {
    var sounds = List.filled(library.size, empty)
    for index, edit sound in sounds { studio.record(index, edit sound) }
    for turn in 0..rounds * library.size { totals.take_in(sounds[turn % library.size]) }
  } else {
    var sound = empty
    for turn in 0..rounds * library.size {
      studio.record(turn % library.size, edit sound)
      totals.take_in(sound)
    }
  }

  totals.print(max(rounds, 1))
  0
}

fn Totals.take_in(edit self, sound: Sound) {
  start = Clock.monotonic()
  recording = slicer.Recording.new(sound.samples, sound.channels, sound.sample_rate)
  checked = Clock.monotonic()
  analysis = slicer.analyze(recording)
  analyzed = Clock.monotonic()

  if analysis.suggest_grid() is some(grid) {
    @note([Int.wrap(grid.tempo.bits()), Int.wrap(grid.confidence.bits()), grid.loop_beats else 0])
    for cut in analysis.cuts(100) {
      at = grid.position_of(cut.attack)
      @note([cut.frame, cut.attack, cut.strength.bits(), at.beat, at.step, at.offset])
      @cuts += 1
    }
  }

  gridded = Clock.monotonic()
  for sensitivity in 5..=100 by 5 {
    slices = analysis.slices(sensitivity)
    @note([slices.size, slices.sum(slice => slice.start)])
  }

  @slicing += Clock.monotonic() - gridded
  @gridding += gridded - analyzed
  @analyzing += analyzed - checked
  @checking += checked - start
}

fn Totals.note(edit self, answers: [Int]) {
  for answer in answers {
    @checksum = (@checksum ^ u64.wrap(answer)) *% 0x100_0000_01b3
  }
}

fn Totals.print(self, rounds: Int) {
  Console.print("{@cuts / rounds} cuts, checksum {@checksum}")
  for (step, time) in [
    ("check", @checking),
    ("analyze", @analyzing),
    ("grid", @gridding),
    ("slices", @slicing),
    ("in all", @checking + @analyzing + @gridding + @slicing),
  ] {
    Console.print(
      "{step.pad_end(8)}{(1000.0 * (time / rounds).float_seconds()).to_fixed(1).pad_start(8)} ms a round"
    )
  }
}
