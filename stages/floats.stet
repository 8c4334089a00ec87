// Arithmetic that several stages share.

// This is one instruction, unlike `max`, which has to look for a NaN.
pub inline fn larger(a: F32, b: F32) -> F32 {
  if a > b { a } else { b }
}

pub fn nearest_int(x: F64) -> Int {
  proved require not x.is_nan()

  claim result.abs() <= 1 << 62 and (x < 0.0 or result >= 0)

  x.round().to_int_clamped(-(1 << 62), 1 << 62)
}
