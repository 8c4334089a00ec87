// Measures how far each hop's bands have risen above their recent peaks. All times here are in
// hops, of about a millisecond, and each step of a window works on all the bands at once.

part proofs/rises

import ../models/onset_model { Powers }
import ./bands { Bands, band_count }
import ./curves { Curves, Reading }
import ./floats { larger }

// Power is averaged over this long, which steadies noise without blurring an attack.
pub const smoothing = 4

// A band is compared with its loudest level over `memory` hops, which end `lag` hops ago. The lag
// gives an attack time to build. The memory outlasts a cycle of a 40 Hz tone, so that the cycles of
// a bass note don't look like hits.
pub const lag = 8
const memory = 26

// The bands from `first_treble` up forget sooner, or each hit of a roll would hide the next. So a
// buzz below 40 Hz rises in each cycle. Those cycles have no long rise.
pub const treble_memory = 17
pub const first_treble = 6
const extra_memory = memory - treble_memory

// A band only rises when it's this many times its remembered level. Noise wavers more in a narrow
// band, so the low ones need more. A factor of 1.19 is 3 dB.
const margins: Bands = [1.5, 1.45, 1.4, 1.35, 1.3, 1.22, 1.16, 1.12]

// A hop's weight is its rise plus this share of its loudness.
const loudness_share: F32 = 0.015

// Takes a recording's powers a piece at a time.
pub type Gauge {
  pub readonly silent_level: F32,
  // The latest powers and levels, oldest first. What's before the recording counts as silence.
  powers: [Bands; smoothing - 1] = [[0; band_count]; smoothing - 1],
  levels: List<Bands> = List.filled(lag + memory, [F32(0); band_count]),
}

// A band is ignored while it's well below the amplitude `silence`.
pub fn Gauge.new(silence: F32) -> Gauge { Gauge { silent_level: (silence / 2.0).sqrt() } }

// Sets the last readings of `curves` to those of the next hops' powers. Here and below, `whole` and
// `start` only tell the claims which recording and which hop the work begins at.
pub fn Gauge.measure(
  edit self,
  powers: [Bands],
  edit curves: Curves,
  whole: ProofOnly<Powers>,
  start: ProofOnly<Size>,
) {
  proved require powers.size <= curves.size()

  spec kept = (old curves).size() - powers.size

  claim curves.size() == (old curves).size()
  claim if is_piece(whole, start, powers)
      and (old self).is_ready(whole, start)
      and has_curves(whole, start - kept, kept, old curves) {
    @is_ready(whole, start + powers.size) and has_curves(whole, start - kept, curves.size(), curves)
  }

  @levels.grow_to(lag + memory + powers.size, [0; band_count])
  edit levels = @levels[..lag + memory + powers.size]
  find_levels(powers, edit @powers, edit levels, whole, start)
  find_readings(levels, @silent_level, edit curves, whole, start)
  levels.copy_items(powers.size, 0, lag + memory)
}

// Works out the levels of each of `powers`. `levels` begins with earlier ones.
//
// A level is the fourth root of the recent mean power. That's close to how loud it sounds, and
// unlike a logarithm it doesn't make a faint tick after silence into the largest rise of all.
simd fn find_levels(
  powers: [Bands],
  edit recent: [Bands; smoothing - 1],
  edit levels: [Bands],
  whole: ProofOnly<Powers>,
  start: ProofOnly<Size>,
) {
  require levels.size == lag + memory + powers.size

  spec applies = is_piece(whole, start, powers)
    and has_powers(whole, start - recent.size, old recent)
    and has_levels(whole, start, 0, old levels)

  claim if applies {
    has_levels(whole, start, powers.size, levels)
      and has_powers(whole, start + powers.size - recent.size, recent)
  }

  var oldest = copy recent[0], older = copy recent[1], newer = copy recent[2]
  for hop, power in powers {
    invariant if applies {
      has_levels(whole, start, hop, levels)
        and has_powers(whole, start + hop - 3, [oldest, older, newer])
    }

    for k in 0..band_count {
      mean = (oldest[k] + older[k] + newer[k] + power[k]) / F32(smoothing)
      levels[lag + memory + hop][k] = mean.sqrt().sqrt()
      (oldest[k], older[k], newer[k]) = (older[k], newer[k], power[k])
    }
  }

  recent = [oldest, older, newer]
}

// Compares each new level with the loudest that its hop remembers.
//
// The hops go in groups of `treble_memory`. What each remembers of the treble is then the end of
// one group of levels and the start of the next, so its loudest level takes three comparisons.
simd fn find_readings(
  levels: [Bands],
  silent_level: F32,
  edit curves: Curves,
  whole: ProofOnly<Powers>,
  start: ProofOnly<Size>,
) {
  require 0 <= levels.size - lag - memory <= curves.size()

  spec added = levels.size - lag - memory
  spec first_hop = start + added - (old curves).size()
  spec applies = can_compare(whole, silent_level)
    and has_levels(whole, start, added, levels)
    and has_curves(whole, first_hop, start - first_hop, old curves)

  claim curves.size() == (old curves).size()
  claim if applies { has_curves(whole, first_hop, curves.size(), curves) }

  count = levels.size - lag - memory
  kept = curves.size() - count
  for group in 0..count by treble_memory {
    invariant if applies {
      has_curves(whole, first_hop, kept + min(group, count), curves)
    }

    spec split = start + group - lag
    loudest_from =
      loudest_to_the_end(levels[group + extra_memory..group + memory], whole, proof_only(split))
    var running = [F32(0); band_count]
    for hop in group..min(group + treble_memory, count) {
      invariant if applies {
        is_loudest(whole, split, start + hop - lag, running)
          and has_curves(whole, first_hop, kept + hop, curves)
      }

      spec end = start + hop - lag
      proof split_window(whole, end - treble_memory, split, end)

      lately = louder(running, loudest_from[hop - group])
      earlier = loudest_of(levels[hop..hop + extra_memory], whole, proof_only(end - memory))
      level = levels[lag + memory + hop]
      reading = reading_of(level, lately, earlier, silent_level, whole, proof_only(start + hop))
      running = louder(running, levels[memory + hop])
      curves.set(kept + hop, reading)
    }
  }
}

// Returns the loudest of the levels from each one on.
inline fn loudest_to_the_end(
  levels: [Bands],
  whole: ProofOnly<Powers>,
  end: ProofOnly<Int>,
) -> [Bands; treble_memory] {
  require levels.size == treble_memory

  spec start = end - treble_memory
  spec applies = whole.are_numbers() and are_levels(whole, start, levels)

  claim if applies {
    every j in 0..treble_memory { is_loudest(whole, start + j, end, result[j]) }
  }

  var loudest_from = [[F32(0); band_count]; treble_memory], running = [F32(0); band_count]
  for i in reverse 0..treble_memory {
    invariant if applies {
      is_loudest(whole, start + i, end, running)
        and every j in i..treble_memory { is_loudest(whole, start + j, end, loudest_from[j]) }
    }

    proof split_window(whole, start + i, start + i + 1, end)
    running = louder(running, levels[i])
    loudest_from[i] = running
  }

  loudest_from
}

inline fn loudest_of(levels: [Bands], whole: ProofOnly<Powers>, start: ProofOnly<Int>) -> Bands {
  require levels.size == extra_memory
  proved require start + extra_memory <= Int.max_value()

  spec applies = whole.are_numbers() and are_levels(whole, start, levels)

  claim if applies { is_loudest(whole, start, start + extra_memory, result) }

  var loudest = [F32(0); band_count]
  for i in 0..extra_memory {
    invariant if applies { is_loudest(whole, start, start + i, loudest) }

    loudest = louder(loudest, levels[i])
  }

  loudest
}

inline fn louder(a: Bands, b: Bands) -> Bands {
  claim every k in 0..band_count { identical(result[k], larger(a[k], b[k])) }

  var row = [F32(0); band_count]
  for k in 0..band_count { row[k] = larger(a[k], b[k]) }
  row
}

// `lately` is the loudest level in the treble's memory, and `earlier` in the extra hops before it.
inline fn reading_of(
  level: Bands,
  lately: Bands,
  earlier: Bands,
  silent_level: F32,
  whole: ProofOnly<Powers>,
  hop: ProofOnly<Int>,
) -> Reading {
  spec end = hop - lag
  spec applies = can_compare(whole, silent_level)
    and is_level(whole, hop, level)
    and is_loudest(whole, end - treble_memory, end, lately)
    and is_loudest(whole, end - memory, end - treble_memory, earlier)

  claim if applies { is_reading(whole, hop, result) }

  proof split_window(whole, end - memory, end - treble_memory, end)
  var before = [F32(0); band_count], band_rises = [F32(0); band_count]
  for k in 0..band_count {
    before[k] = if k < first_treble { larger(lately[k], earlier[k]) } else { lately[k] }
    band_rises[k] = rise_over(margins[k] * before[k], level[k], silent_level)
  }

  prove every k in 0..band_count {
    if applies {
      identical(before[k], whole.remembered(hop, k))
        and identical(band_rises[k], whole.band_rise(hop, k))
    }
  }

  (rise, loudness) = totals_of(band_rises, level)
  weight = rise + loudness_share * loudness
  treble = level[first_treble] + level[first_treble + 1]
  if not (rise > 0.0) {
    return Reading { rise, long_rise: 0.0, addition: 0.0, weight, treble }
  }

  var added = [F32(0); band_count], long_rises = [F32(0); band_count]
  for k in 0..band_count {
    added[k] = added_level(before[k], level[k])
    long_rises[k] = rise_over(margins[k] * larger(before[k], earlier[k]), level[k], silent_level)
  }

  prove every k in 0..band_count {
    if applies {
      identical(added[k], whole.added(hop, k))
        and identical(long_rises[k], whole.long_band_rise(hop, k))
    }
  }

  (addition, long_rise) = totals_of(added, long_rises)
  Reading { rise, long_rise, addition, weight, treble }
}

inline fn rise_over(needed: F32, level: F32, silent_level: F32) -> F32 {
  if level > silent_level { larger(level - needed, 0.0) } else { 0.0 }
}

// Returns the level of a sound that would bring a band from `before` up to `after`. It's their
// powers that add, and not their levels.
inline fn added_level(before: F32, after: F32) -> F32 {
  (low, high) = (before * before, after * after)
  larger(high * high - low * low, 0.0).sqrt().sqrt()
}

// Folds two rows in half three times, in the two halves of one vector.
inline fn totals_of(a: Bands, b: Bands) -> (F32, F32) {
  claim identical(result.0, ((a[0] + a[4]) + (a[2] + a[6])) + ((a[1] + a[5]) + (a[3] + a[7])))
  claim identical(result.1, ((b[0] + b[4]) + (b[2] + b[6])) + ((b[1] + b[5]) + (b[3] + b[7])))

  var low = [F32(0); 8]
  var high = [F32(0); 8]
  var fours = [F32(0); 8]
  var twos = [F32(0); 8]
  var ones = [F32(0); 8]
  for k in 0..8 {
    low[k] = if k < 4 { a[k % 4] } else { b[k % 4] }
  }

  for k in 0..8 {
    high[k] = if k < 4 { a[k % 4 + 4] } else { b[k % 4 + 4] }
  }

  for k in 0..8 { fours[k] = low[k] + high[k] }
  for k in 0..8 { twos[k] = fours[k] + fours[k ^ 2] }
  for k in 0..8 { ones[k] = twos[k] + twos[k ^ 1] }
  (ones[0], ones[4])
}
