// Chooses a grid's steps, which are sixteenths or triplets.

import ./fitting { Playing, beats_per_bar, fit_tolerance }
import ./pulse { Feel, Pulse, Stroke }

// Heavy swing puts a beat's second sixteenth on its second triplet. And if a swung one is taken for
// the beat, a straight one comes just after the third. So only hits between these phases are surely
// triplets. The others count for `doubtful_share`, unless there's a sure one within half a bar.
const first_sure_phase = 0.5
const last_sure_phase = 0.68
const doubtful_share = 0.0625

// In beats. A start that's this near to a sixth of a beat is on it.
const sixth_tolerance = 0.02

// The search chose a feel for one passage, and this changes it if the whole recording disagrees.
pub fn settle(fitted: Pulse, playing: Playing) -> Pulse {
  feel = best_feel(fitted, playing.strokes)
  if feel == fitted.feel { return fitted }

  // With the beat on the wrong step, triplets and the heaviest swing pass for each other. They
  // don't from the start of a bar.
  from_start = Pulse { ..fitted, origin: 0.0 }
  if is_whole_bars_from_a_sixth(fitted, playing.length)
      and best_feel(from_start, playing.strokes) == fitted.feel {
    return fitted
  }

  fitting.refine(Pulse { ..fitted, feel }, playing)
}

// Triplets are 2 and 4 sixths into a beat, and the heaviest swing's sixteenths are 2, 3 and 5. So
// whichever step of either was taken for the beat, a bar starts a whole number of sixths from it.
fn is_whole_bars_from_a_sixth(fitted: Pulse, length: F64) -> Bool {
  (sixths, bars) = (6.0 * fitted.beats_at(0.0), length / fitted.period / F64(beats_per_bar))
  (sixths - sixths.round()).abs() / 6.0 <= sixth_tolerance
    and (bars - bars.round()).abs() * F64(beats_per_bar) <= fit_tolerance
}

// Returns the feel that suits more of the strokes' weight. Those on beats suit both.
pub fn best_feel(fitted: Pulse, strokes: [Stroke]) -> Feel {
  var on_sixteenths = 0.0, triplets = List<(F64, F64)>(), sure = List<F64>()
  for stroke in strokes {
    beats = fitted.beats_at(stroke.time)
    phase = beats - beats.floor()
    feel = pulse.feel_at(phase) else continue
    match feel {
      :sixteenths => on_sixteenths += stroke.weight
      :triplets => {
        triplets.push((beats, stroke.weight))
        if first_sure_phase <= phase <= last_sure_phase { sure.push(beats) }
      }
    }
  }

  half_bar = F64(beats_per_bar / 2)
  on_triplets = triplets.sum(((beats, weight)) => {
    next = sure.get(sure.partition_point(other => other < beats - half_bar))
    if next is some(other) and other < beats + half_bar { weight } else { doubtful_share * weight }
  })

  if on_triplets > on_sixteenths { :triplets } else { :sixteenths }
}
