// Arithmetic for the stages' hot loops.

// This is one instruction, unlike `max`, which has to look for a NaN.
pub inline fn larger(a: F32, b: F32) -> F32 {
  if a > b { a } else { b }
}
