// A second of sound at 1,000 Hz whose samples tell which frame they are, and slices of it.

import slicer { Cut, Note, Segment }

pub const rate = 1000
pub const samples: List<F32> = List.filled_by(1000, i => F32(i) / 1000.0)

pub const a = slice(0, 0, 300)
pub const b = slice(300, 308, 600)
pub const c = slice(600, 602, 1000)
pub const d = slice(100, 104, 200)

pub fn slice(start: Size, attack: Size, end: Size) -> Segment {
  Segment { start, end, cut: Cut { frame: start, attack, strength: 1.0, min_sensitivity: 1 } }
}

pub fn at(slice: Segment, time: F64) -> Note { Note { slice, time } }

pub fn at_gain(slice: Segment, time: F64, gain: F32) -> Note { Note { slice, time, gain } }
