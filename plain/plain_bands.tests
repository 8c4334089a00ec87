// The plain version of stages/bands, which the tests compare it with.

import ../stages/bands { Bands, Filters, band_count, bias }
import ../stages/offsets { offset_of }
import ../stages/recording { Recording }

// Filters one band of one channel at a time, in the same order of operations as the vector code.
pub fn powers(recording: Recording) -> List<Bands> {
  filters = Filters.new(recording.sample_rate)
  hop = recording.sample_rate / 1000
  var rows = List.filled(recording.frames.ceil_div(hop), [F32(0); band_count])
  for channel in 0..recording.channels {
    input = List.filled_by(recording.frames, i => recording.between(i, i + 1)[channel])
    offset = offset_of(recording, channel)
    for band in 0..band_count {
      changes = List.filled_by(input.size, i => input[i] - (input.get(i - 2) else offset))
      once = resonate(changes.map(x => (x + bias) * filters.gain[band]), filters, band)
      again = List.filled_by(once.size, i => once[i] - (once.get(i - 2) else 0.0) + bias)
      twice = resonate(again, filters, band)
      for index, edit row in rows {
        var energy: F32 = 0.0
        for z in twice[index * hop..].first_items(hop) { energy = z.mul_add(z, energy) }
        row[band] += energy * (1.0 / F32(hop * recording.channels))
      }
    }
  }

  rows
}

fn resonate(input: [F32], filters: Filters, band: Int) -> List<F32> {
  var output = List<F32>()
  for i, x in input {
    older = (output.get(i - 2) else 0.0).mul_add(filters.feedback2[band], x)
    output.push((output.get(i - 1) else 0.0).mul_add(filters.feedback1[band], older))
  }

  output
}
