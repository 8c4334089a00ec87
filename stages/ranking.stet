// Decides which hits get a cut, and where on the sensitivity slider each cut appears.
//
// Hits that are too close together are settled here, once, before the slider is known. The slider
// then only picks from one fixed list, so it can't move a cut or take one away as it rises.

// A position of the slider. There are no cuts at 0, and all of them at 100.
pub type Sensitivity = Int where 0 <= it <= 100

// A hit that asks for a cut at `frame`. Only the ratios between the rises of hits matter.
pub data Hit { frame: Size, attack: Size, rise: F32 }

pub data Cut {
  // The first frame of the slice that starts here.
  frame: Size,
  // Where the hit begins, usually to a millisecond. This is the frame to line up with a beat.
  attack: Size,
  // This is 1 for the recording's strongest hit, and nears 0 for the faintest.
  strength: F32,
  // The lowest position of the slider that has this cut.
  min_sensitivity: Sensitivity,
}

// Returns the cuts in order, at least `gap` frames apart. The stronger of two close hits wins.
pub fn rank(take hits: List<Hit>, gap: Int) -> List<Cut> {
  hits.sort_by(hit => hit.frame)
  is_kept = choose(hits, gap)
  strongest = hits.max_by(hit => hit.rise) else return []

  var cuts = List<Cut>()
  for index, hit in hits {
    if is_kept[index] { cuts.push(cut_for(hit, strongest.rise)) }
  }

  cuts
}

// Goes from the strongest hit to the weakest, and keeps each one that isn't too close to one that
// was kept. At most two kept hits are close to any other, so this is linear after the sort.
fn choose(hits: [Hit], gap: Int) -> List<Bool> {
  var is_kept = List.filled(hits.size, false), is_crowded = List.filled(hits.size, false)
  for index in List.filled_by(hits.size, i => i).sorted_by(i => -hits[i].rise) {
    if is_crowded[index] { continue }

    is_kept[index] = true
    frame = hits[index].frame
    first = hits.partition_point(hit => frame - hit.frame >= gap)
    end = hits.partition_point(hit => hit.frame - frame < gap)
    is_crowded[first..end].fill(true)
  }

  is_kept
}

fn cut_for(hit: Hit, strongest_rise: F32) -> Cut {
  strength = hit.rise / strongest_rise
  Cut { frame: hit.frame, attack: hit.attack, strength, min_sensitivity: slider_position(strength) }
}

// The square root spreads out the faint hits, which would otherwise crowd the top of the slider.
fn slider_position(strength: F32) -> Sensitivity {
  (100.0 - 99.0 * strength.sqrt()).round().to_int(1, 100) else panic("a strength is from 0 to 1")
}
