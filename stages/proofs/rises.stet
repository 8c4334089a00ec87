// What a gauge remembers and measures, in terms of models/onset_model.

part of rises

// `powers` are the whole recording's, from hop `start` on.
pub spec fn is_piece(whole: Powers, start: Int, powers: [Bands]) -> Bool {
  0 <= start <= whole.rows.size - powers.size and has_powers(whole, start, powers)
}

spec fn has_powers(whole: Powers, start: Int, rows: [Bands]) -> Bool {
  every i in 0..rows.size { is_power(whole, start + i, rows[i]) }
}

spec fn is_power(whole: Powers, hop: Int, row: Bands) -> Bool {
  every k in 0..band_count { identical(row[k], whole.at(hop, k)) }
}

spec fn is_level(whole: Powers, hop: Int, row: Bands) -> Bool {
  every k in 0..band_count { identical(row[k], whole.level(hop, k)) }
}

spec fn are_levels(whole: Powers, start: Int, rows: [Bands]) -> Bool {
  every i in 0..rows.size { is_level(whole, start + i, rows[i]) }
}

// `rows` begins with the levels that hop `start` remembers, and then `count` more.
spec fn has_levels(whole: Powers, start: Int, count: Int, rows: [Bands]) -> Bool {
  lag + memory + count <= rows.size
    and every i in 0..lag + memory + count { is_level(whole, start - lag - memory + i, rows[i]) }
}

spec fn is_loudest(whole: Powers, start: Int, end: Int, row: Bands) -> Bool {
  every k in 0..band_count { identical(row[k], whole.loudest(start, end, k)) }
}

spec fn is_reading(whole: Powers, hop: Int, reading: Reading) -> Bool {
  identical(reading.rise, whole.rise(hop))
    and identical(reading.long_rise, whole.long_rise(hop))
    and identical(reading.addition, whole.addition(hop))
    and identical(reading.weight, whole.weight(hop))
    and identical(reading.treble, whole.treble(hop))
}

// `curves` begins with the readings of `count` hops, from `start` on.
pub spec fn has_curves(whole: Powers, start: Int, count: Int, curves: Curves) -> Bool {
  count <= curves.size() and every i in 0..count { is_reading(whole, start + i, curves.at(i)) }
}

spec fn can_compare(whole: Powers, silent_level: F32) -> Bool {
  whole.are_numbers() and identical(silent_level, whole.silent_level())
}

// It has all that `measure` needs of the hops before `start`.
pub spec fn Gauge.is_ready(self, whole: Powers, start: Int) -> Bool {
  can_compare(whole, @silent_level)
    and has_powers(whole, start - @powers.size, @powers)
    and has_levels(whole, start, 0, @levels)
}

proof fn split_window(whole: Powers, start: Int, middle: Int, end: Int) {
  require start <= middle <= end

  claim every k in 0..band_count {
    identical(
      whole.loudest(start, end, k),
      larger(whole.loudest(middle, end, k), whole.loudest(start, middle, k)),
    )
  }
}
