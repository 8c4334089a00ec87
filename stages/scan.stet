// Takes a recording through the bands, onsets and placement stages, a block at a time. So only the
// hits take more memory as it gets longer.
//
// The filters take most of the time, and can't be split among cores without changing how they
// round. So one core only filters, while another looks for hits in the block before.

import parallel
import ../plain/onset_model { Powers }
import ./bands { Meter, band_count }
import ./onsets { Detector, Onset }
import ./placement
import ./ranking { Hit }
import ./recording { Recording }

// Returns the hits in the order of their onsets. `block_size` is in hops, and doesn't change them.
pub fn find_hits(recording: Recording, silence: F32, block_size: Size = 256) -> List<Hit> {
  require silence > 0.0, block_size > 0

  claim every hit in result {
    placement.is_well_placed(recording, hit.frame, hit.attack, silence)
  }

  hops = bands.hop_count(recording)
  var meter = Meter.new(recording), hits = List<Hit>()
  spec whole = Powers { rows: meter.sound().rows(), silence }
  var detector = Detector.new(silence, proof_only(whole))
  var block = List.filled(min(block_size, hops), [F32(0); band_count])
  var next = List.filled(min(block_size, hops - block.size), [F32(0); band_count])
  meter.measure(edit block)
  for start in block_size..hops by block_size {
    invariant identical(meter.recording, recording)
    invariant meter.hops == min(start, hops) and detector.hops() + block.size == meter.hops
    invariant if start < hops {
      block.size == block_size and min(block_size, hops - start) <= next.size <= block_size
    }

    next.truncate(hops - start)
    _ = parallel.both_complete(
      () => meter.measure(edit next),
      () => place_all(recording, detector.add(block), silence, edit hits),
    )

    swap(edit block, edit next)
  }

  place_all(recording, detector.add(block), silence, edit hits)
  place_all(recording, detector.finish(), silence, edit hits)
  hits
}

fn place_all(recording: Recording, found: [Onset], silence: F32, edit hits: List<Hit>) {
  require silence > 0.0
  proved require onsets.are_before(found, bands.hop_count(recording))

  for onset in found {
    if placement.place(recording, onset, silence) is some(hit) { hits.push(hit) }
  }
}
