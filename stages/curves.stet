// What has been measured of some consecutive hops.

pub data Reading {
  // How far the hop's bands have risen in all.
  rise: F32,
  // What's left of the rise if every band has the longest memory.
  long_rise: F32,
  // The level of the sound that's new in the hop, if it has a rise.
  addition: F32,
  // What the hop adds to the thresholds around it.
  weight: F32,
  // The level of its two highest bands.
  treble: F32,
}

// A list of readings. Each field has a list of its own, so that a vector can load many hops of it.
pub type Curves {
  pub readonly rises: List<F32> = [],
  pub readonly long_rises: List<F32> = [],
  pub readonly additions: List<F32> = [],
  pub readonly weights: List<F32> = [],
  pub readonly trebles: List<F32> = [],
}
  claim @long_rises.size == @rises.size and @additions.size == @rises.size
  claim @weights.size == @rises.size and @trebles.size == @rises.size

pub fn Curves.new() -> Curves { Curves {} }

pub inline fn Curves.size(self) -> Size { @rises.size }

pub spec fn Curves.at(self, index: Int) -> Reading {
  require 0 <= index < @size()

  Reading {
    rise: @rises[index],
    long_rise: @long_rises[index],
    addition: @additions[index],
    weight: @weights[index],
    treble: @trebles[index],
  }
}

pub inline fn Curves.set(edit self, index: Size, reading: Reading) {
  proved require index < @size()

  @rises[index] = reading.rise
  @long_rises[index] = reading.long_rise
  @additions[index] = reading.addition
  @weights[index] = reading.weight
  @trebles[index] = reading.treble
}

// Forgets the first hops, and adds silent ones after the last.
pub fn Curves.slide(edit self, forgotten: Size, added: Size) {
  proved require forgotten <= @size()

  claim @size() == (old self).size() - forgotten + added
  claim every i in 0..@size() - added { identical(@at(i), (old self).at(forgotten + i)) }

  slide_curve(edit @rises, forgotten, added)
  slide_curve(edit @long_rises, forgotten, added)
  slide_curve(edit @additions, forgotten, added)
  slide_curve(edit @weights, forgotten, added)
  slide_curve(edit @trebles, forgotten, added)
}

inline fn slide_curve(edit curve: List<F32>, forgotten: Size, added: Size) {
  proved require forgotten <= curve.size

  curve.remove_range(0, forgotten)
  curve.grow_by(added, 0.0)
}
