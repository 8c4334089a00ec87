// The lemmas behind the claims about a loop's own pattern.

part of patterns

// Rounding never moves a frame as it's turned into beats and back.
proof fn time_leads_back(frame: Size, frames: Size, beats: Int) {
  spec time = F64(frame) * F64(beats) / F64(frames)

  claim if beats >= 1 and frame < frames <= max_output_size {
    0.0 <= time < F64(beats) and landing(time, F64(beats), frames) == frame
  }

  if beats >= 1 and frame < frames <= max_output_size {
    prove (time * F64(frames) / F64(beats) - F64(frame)).abs() <= 0.01
    prove (time * F64(frames) / F64(beats)).round().to_int(low: 0) == frame
  }
}

proof fn unedited_is_in_order(pattern: Pattern, length: Length) {
  claim if is_unedited(pattern, length) {
    every j in 0..pattern.notes.size {
      every i in 0..j { pattern.notes[i].slice.end <= pattern.notes[j].slice.start }
    }
  }
}

// A list's own indexes have only one rising order.
proof fn rising_indexes(order: [Int]) {
  require every index in order { 0 <= index < order.size }
  require every i in 1..order.size { order[i - 1] < order[i] }

  claim every i in 0..order.size { order[i] == i }
}
