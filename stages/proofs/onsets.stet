// What a detector remembers, in terms of plain/onset_model.

part of onsets

// `powers` are the whole recording's, from hop `start` on.
pub spec fn is_piece(whole: Powers, start: Int, powers: [Bands]) -> Bool {
  0 <= start <= whole.rows.size - powers.size and has_powers(whole, start, powers)
}

spec fn has_powers(whole: Powers, start: Int, rows: [Bands]) -> Bool {
  every i in 0..rows.size { is_power(whole, start + i, rows[i]) }
}

spec fn is_power(whole: Powers, hop: Int, row: Bands) -> Bool {
  every k in 0..band_count { identical(row[k], whole.at(hop, k)) }
}

// `rows` begins with the levels that hop `start` remembers, and then `count` more.
spec fn has_levels(whole: Powers, start: Int, count: Int, rows: [Bands]) -> Bool {
  lag + memory + count <= rows.size and every i in 0..lag + memory + count {
    every k in 0..band_count {
      identical(rows[i][k], whole.level(start - lag - memory + i, k))
    }
  }
}

spec fn is_loudest(whole: Powers, start: Int, end: Int, row: Bands) -> Bool {
  every k in 0..band_count { identical(row[k], whole.loudest(start, end, k)) }
}

spec fn has_curves(whole: Powers, start: Int, rises: [F32], weights: [F32]) -> Bool {
  (every i in 0..rises.size { identical(rises[i], whole.rise(start + i)) })
    and every i in 0..weights.size { identical(weights[i], whole.weight(start + i)) }
}

// This is all that `measure` needs of the hops before `start`.
spec fn is_ready(
  whole: Powers,
  start: Int,
  silent_level: F32,
  recent: [Bands; smoothing - 1],
  levels: [Bands],
) -> Bool {
  whole.are_numbers()
    and identical(silent_level, whole.silent_level())
    and has_powers(whole, start - recent.size, recent)
    and has_levels(whole, start, 0, levels)
}

spec fn Detector.has_measured(self) -> Bool {
  @hops() <= @whole.rows.size
    and is_ready(@whole, @hops(), @silent_level, @powers, @levels)
    and has_curves(@whole, @first_hop, @rises, @weights)
}

proof fn the_loudest_is_in_either_part(
  whole: Powers,
  start: Int,
  middle: Int,
  end: Int,
  band: Band,
) {
  require start <= middle <= end
  decreases end - middle

  claim identical(
    whole.loudest(start, end, band),
    larger(whole.loudest(middle, end, band), whole.loudest(start, middle, band)),
  )

  if middle < end {
    the_loudest_is_in_either_part(whole, start, middle, end - 1, band)
  }
}

proof fn one_hop_window(whole: Powers, hop: Int) {
  claim if whole.are_numbers() {
    every k in 0..band_count {
      identical(whole.loudest(hop, hop + 1, k), whole.level(hop, k))
    }
  }
}

proof fn grow_window(whole: Powers, start: Int, end: Int) {
  require start <= end

  claim if whole.are_numbers() {
    every k in 0..band_count {
      identical(
        whole.loudest(start, end + 1, k),
        larger(whole.loudest(start, end, k), whole.level(end, k)),
      )
    }
  }
}

proof fn split_window(whole: Powers, start: Int, middle: Int, end: Int) {
  require start <= middle <= end

  claim every k in 0..band_count {
    identical(
      whole.loudest(start, end, k),
      larger(whole.loudest(middle, end, k), whole.loudest(start, middle, k)),
    )
  } by {
    the_loudest_is_in_either_part(whole, start, middle, end, k)
  }
}
