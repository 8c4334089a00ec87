// Decides which hits get a cut, and where on the sensitivity slider each cut appears.
//
// Hits that are too close together are settled here, once, before the slider is known. The slider
// then only picks from one fixed list, so it can't move a cut or take one away as it rises.

import ./strengths { Strength }

// A position of the slider. There are no cuts at 0, and all of them at 100.
pub type Sensitivity = Int where 0 <= it <= 100

// A hit that asks for a cut at `frame`.
pub data Hit { frame: Size, attack: Size, strength: Strength }

pub data Cut {
  // The first frame of the slice that starts here.
  frame: Size,
  // Where the hit begins, usually to a millisecond. This is the frame to line up with a beat.
  attack: Size,
  // This is 1 for the recording's strongest hit, and nears 0 for the faintest.
  strength: F32,
  // The lowest position of the slider that has this cut.
  min_sensitivity: Sensitivity,
}

// The cuts are in order, and every two of them are at least `gap` frames apart.
pub spec fn are_apart(cuts: [Cut], gap: Int) -> Bool {
  every j in 0..cuts.size {
    every i in 0..j { cuts[j].frame - cuts[i].frame >= gap }
  }
}

// Each cut is a hit's, and a hit only goes without one if there's another cut within the gap.
pub spec fn are_cuts_of(hits: [Hit], cuts: [Cut], gap: Int) -> Bool {
  (every cut in cuts {
    any hit in hits { cut.frame == hit.frame and cut.attack == hit.attack }
  })
    and every hit in hits {
      any cut in cuts { (cut.frame - hit.frame).abs() < gap }
    }
}

// Returns the cuts in order, at least `gap` frames apart. The stronger of two close hits wins.
pub fn rank(take hits: List<Hit>, gap: Int) -> List<Cut> {
  require gap >= 1

  claim are_apart(result, gap)
  claim every cut in result { cut.min_sensitivity >= 1 }
  claim are_cuts_of(old hits, result, gap)

  hits.sort_by(hit => hit.frame)
  is_kept = choose(hits, gap)
  strongest = hits.max_by(hit => hit.strength) else return []

  var cuts = List<Cut>()
  for index, hit in hits {
    invariant every cut in cuts {
      any i in 0..index {
        is_kept[i] and cut.frame == hits[i].frame and cut.attack == hits[i].attack
      }
    }

    invariant every i in 0..index {
      if is_kept[i] {
        any cut in cuts { cut.frame == hits[i].frame }
      }
    }

    if is_kept[index] { cuts.push(cut_for(hit, strongest.strength)) }
  }

  cuts
}

// Goes from the strongest hit to the weakest, and keeps each one that isn't too close to one that
// was kept. At most two kept hits are close to any other, so this is linear after the sort.
fn choose(hits: [Hit], gap: Int) -> List<Bool> {
  proved require gap >= 1
  proved require every j in 0..hits.size {
    every i in 0..j { hits[i].frame <= hits[j].frame }
  }

  claim result.size == hits.size
  claim every j in 0..hits.size {
    every i in 0..j {
      if result[i] and result[j] { are_clear(hits, i, j, gap) }
    }
  }

  claim every i in 0..hits.size {
    any k in 0..hits.size { result[k] and not are_clear(hits, i, k, gap) }
  }

  var is_kept = List.filled(hits.size, false), is_crowded = List.filled(hits.size, false)
  order = List.filled_by(hits.size, i => i).sorted_by(i => -hits[i].strength)
  for done, index in order {
    // A hit is crowded exactly when a kept one is within the gap, which may be itself.
    invariant every i in 0..hits.size {
      is_crowded[i] == any k in 0..hits.size { is_kept[k] and not are_clear(hits, i, k, gap) }
    }

    invariant every i in order[..done] { is_crowded[i] }

    if is_crowded[index] { continue }

    is_kept[index] = true
    frame = hits[index].frame
    first = hits.partition_point(hit => frame - hit.frame >= gap)
    end = hits.partition_point(hit => hit.frame - frame < gap)
    is_crowded[first..end].fill(true)
  }

  is_kept
}

spec fn are_clear(hits: [Hit], a: Int, b: Int, gap: Int) -> Bool {
  (hits[a].frame - hits[b].frame).abs() >= gap
}

fn cut_for(hit: Hit, strongest: Strength) -> Cut {
  // The strongest isn't divided by itself, so that even an infinite strength would have a share.
  strength: F32 = if hit.strength < strongest { hit.strength / strongest } else { 1.0 }
  Cut { frame: hit.frame, attack: hit.attack, strength, min_sensitivity: slider_position(strength) }
}

// The square root spreads out the faint hits, which would otherwise crowd the top of the slider.
fn slider_position(strength: F32) -> Sensitivity {
  proved require 0.0 <= strength <= 1.0

  (100.0 - 99.0 * strength.sqrt()).round().to_int(1, 100) else never
}
