// Takes a recording through the stages from bands to placement, a block at a time. So only the hits
// take more memory as it gets longer.
//
// The filters take most of the time, and can't be split among cores without changing how they
// round. So one core only filters, while another looks for hits in the block before.

import parallel
import ../models/hit_model as model
import ../models/filter_model { stay_at_rest }
import ../models/onset_model { Powers }
import ./bands { Bands, Meter, band_count }
import ./onsets { Detector, Onset }
import ./placement
import ./placement_rules { is_well_placed }
import ./ranking { Hit }
import ./recording { Recording }
import ./rises

// Returns the hits in the order of their onsets. `block_size` is in hops, and doesn't change them.
pub fn find_hits(recording: Recording, silence: F32, block_size: Size = 256) -> List<Hit> {
  require silence > 0.0, block_size > 0

  spec applies = model.applies(recording, silence)

  claim if applies { identical(result, model.hits(recording, silence)) }
  claim are_well_placed(recording, result, silence)

  hops = bands.hop_count(recording)
  var meter = Meter.new(recording), hits = List<Hit>()
  whole: ProofOnly<Powers> = proof_only(model.powers(recording, silence))
  var detector = Detector.new(silence, whole)
  var block = List.filled(min(block_size, hops), [F32(0); band_count])
  var next = List.filled(min(block_size, hops - block.size), [F32(0); band_count])
  measure(edit meter, edit block, whole)
  for start in block_size..hops by block_size {
    invariant identical(meter.sound(), model.filtered(recording))
      and identical(detector.whole, whole)
    invariant meter.hops == min(start, hops) and detector.hops() + block.size == meter.hops
    invariant if start < hops {
      block.size == block_size and min(block_size, hops - start) <= next.size <= block_size
    }

    invariant if applies {
      detector.is_on_track()
        and rises.is_piece(whole, detector.hops(), block)
        and identical(hits, model.placed(recording, detector.given(), silence))
    }

    next.truncate(hops - start)
    _ = parallel.both_complete(
      () => measure(edit meter, edit next, whole),
      () => place_all(recording, detector.add(block), silence, edit hits),
    )

    swap(edit block, edit next)
  }

  place_all(recording, detector.add(block), silence, edit hits)
  place_all(recording, detector.finish(), silence, edit hits)
  hits
}

// This only puts the meter's claim in the detector's terms.
fn measure(edit meter: Meter, edit rows: [Bands], whole: ProofOnly<Powers>) {
  proved require meter.hops + rows.size <= bands.hop_count(meter.recording)

  claim meter.hops == old meter.hops + rows.size
  claim if stay_at_rest(meter.sound().filters) and identical(whole.rows, meter.sound().rows()) {
    rises.is_piece(whole, old meter.hops, rows)
  }

  meter.measure(edit rows)
}

fn place_all(recording: Recording, found: [Onset], silence: F32, edit hits: List<Hit>) {
  require silence > 0.0
  proved require onsets.are_before(found, bands.hop_count(recording))

  claim identical(hits, old hits + model.placed(recording, found, silence))
  claim if are_well_placed(recording, old hits, silence) {
    are_well_placed(recording, hits, silence)
  }

  for index, onset in found {
    invariant identical(hits, old hits + model.placed(recording, found[..index], silence))

    if placement.place(recording, onset, silence) is some(hit) { hits.push(hit) }
  }
}

spec fn are_well_placed(recording: Recording, hits: [Hit], silence: F32) -> Bool {
  every hit in hits { is_well_placed(recording, hit.frame, hit.attack, silence) }
}
