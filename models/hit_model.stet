// A recording's hits, by the models of the filters, the onsets and the placement.

import ../stages/bands { Filters, hop_count }
import ../stages/onsets { Onset }
import ../stages/ranking { Hit }
import ../stages/recording { Recording }
import ./filter_model { Filtered }
import ./onset_model { Powers }
import ./placement_model

pub spec fn hits(recording: Recording, silence: F32) -> List<Hit> {
  placed(recording, powers(recording, silence).onsets(), silence)
}

// The filters' arithmetic never gives a NaN. The proofs suppose this, and it's only tested.
pub spec fn applies(recording: Recording, silence: F32) -> Bool {
  filter_model.stay_at_rest(filtered(recording).filters)
    and powers(recording, silence).are_numbers()
}

pub spec fn filtered(recording: Recording) -> Filtered {
  Filtered { recording, filters: Filters.new(recording.sample_rate) }
}

pub spec fn powers(recording: Recording, silence: F32) -> Powers {
  Powers { rows: filtered(recording).rows(), silence }
}

pub spec fn placed(recording: Recording, onsets: [Onset], silence: F32) -> List<Hit> {
  onsets.flat_map(onset => hit_at(recording, onset, silence))
}

spec fn hit_at(recording: Recording, onset: Onset, silence: F32) -> List<Hit> {
  can_place = silence > 0.0 and onset.hop < hop_count(recording)
  if can_place and placement_model.place(recording, onset, silence) is some(hit) {
    [hit]
  } else {
    []
  }
}
