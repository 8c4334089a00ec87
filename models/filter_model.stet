// What stages/bands works out, as formulas for one frame of one band of one channel. It's proved
// to give these numbers, to the bit.

import ../stages/bands { Bands, Filters, band_count, bias }
import ../stages/offsets { offset_of }
import ../stages/recording { Recording }

pub type Band = Int where 0 <= it < band_count

pub spec data Filtered { recording: Recording, filters: Filters }

// One band of one channel. Its filter is at rest before frame 0.
pub spec data Lane { recording: Recording, filters: Filters, channel: Int, band: Band }

// Before frame 0, a channel is at its offset.
spec fn sample(recording: Recording, channel: Int, frame: Int) -> F32 {
  if frame < 0 and 0 <= channel < recording.channels { return offset_of(recording, channel) }

  recording.samples.get(frame * recording.channels + channel) else 0.0
}

pub spec fn change(recording: Recording, channel: Int, frame: Int) -> F32 {
  sample(recording, channel, frame) - sample(recording, channel, frame - 2) + bias
}

// The output of the first pass.
pub spec fn Lane.once(self, frame: Int) -> F32 {
  if frame < 0 { return 0.0 }

  input = change(@recording, @channel, frame) * @filters.gain[@band]
  older = @once(frame - 2).mul_add(@filters.feedback2[@band], input)
  @once(frame - 1).mul_add(@filters.feedback1[@band], older)
}

// The input of the second pass.
pub spec fn Lane.again(self, frame: Int) -> F32 {
  if frame < 0 { 0.0 } else { @once(frame) - @once(frame - 2) + bias }
}

pub spec fn Lane.twice(self, frame: Int) -> F32 {
  if frame < 0 { return 0.0 }

  older = @twice(frame - 2).mul_add(@filters.feedback2[@band], @again(frame))
  @twice(frame - 1).mul_add(@filters.feedback1[@band], older)
}

// The sum of the squares of the output, over `count` frames from `start` on.
pub spec fn Lane.energy(self, start: Int, count: Int) -> F32 {
  if count <= 0 { return 0.0 }

  @twice(start + count - 1).mul_add(@twice(start + count - 1), @energy(start, count - 1))
}

// What the first `channels` channels add to a band's power, in the hop from frame `start` on.
pub spec fn Filtered.power(self, channels: Int, band: Band, start: Int) -> F32 {
  if channels <= 0 or @recording.frames == 0 { return 0.0 }

  lane = Lane { recording: @recording, filters: @filters, channel: channels - 1, band }
  energy = lane.energy(start, min(@hop(), @recording.frames - start))
  @power(channels - 1, band, start) + energy * (1.0 / F32(@hop() * @recording.channels))
}

pub spec fn Filtered.hop(self) -> Int { @recording.sample_rate / 1000 }

// The proof supposes this, which holds of any finite feedbacks. But they come from `sin` and `cos`,
// which the prover can't follow, so a test shows it of every sample rate.
pub spec fn stay_at_rest(filters: Filters) -> Bool {
  every band in 0..band_count {
    identical(F32(0).mul_add(filters.feedback1[band], 0.0), F32(0))
      and identical(F32(0).mul_add(filters.feedback2[band], 0.0), F32(0))
  }
}

pub spec fn Filtered.has_row(self, channels: Int, start: Int, row: Bands) -> Bool {
  not stay_at_rest(@filters)
    or every band in 0..band_count { identical(row[band], @power(channels, band, start)) }
}

// The rows are the first `channels` channels' powers, for each hop from frame `start` on.
pub spec fn Filtered.has_rows(self, channels: Int, start: Int, rows: [Bands]) -> Bool {
  every i in 0..rows.size { @has_row(channels, start + i * @hop(), rows[i]) }
}

pub spec fn Filtered.row(self, start: Int) -> Bands {
  claim every band in 0..band_count {
    identical(result[band], @power(@recording.channels, band, start))
  }

  var row = [F32(0); band_count]
  for band in 0..band_count { row[band] = @power(@recording.channels, band, start) }
  row
}

pub spec fn Filtered.rows(self) -> List<Bands> {
  range_list(0, @recording.frames.ceil_div(@hop())).map(i => @row(i * @hop()))
}
