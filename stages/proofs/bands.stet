// What the stations of the assembly line hold, in terms of models/filter_model.

part of bands

// One lane's stations, when `frame` is the next to go in. What follows the recording's last frame
// never gets to the end of the line, so it doesn't matter.
spec fn is_lane_at(lane: Lane, frame: Int, stations: [F32; 5]) -> Bool {
  opaque

  if not model.stay_at_rest(lane.filters) { return true }

  frames = lane.recording.frames
  partial = lane.twice(frame - 4).mul_add(lane.filters.feedback2[lane.band], lane.again(frame - 2))
  is_first_pass_right = identical(stations[0], lane.once(frame - 1))
    and identical(stations[1], lane.once(frame - 2))
    and identical(stations[2], lane.again(frame - 1))

  (frame > frames or is_first_pass_right)
    and (frame > frames + 1 or identical(stations[3], partial))
    and (frame > frames + 2 or identical(stations[4], lane.twice(frame - 3)))
}

proof fn a_step_moves_a_lane_on(lane: Lane, frame: Int, change: F32, stations: [F32; 5]) {
  require 0 <= frame < lane.recording.frames + steps_to_z1, is_lane_at(lane, frame, stations)
  require if frame < lane.recording.frames {
    identical(change, model.change(lane.recording, lane.channel, frame))
  }

  claim is_lane_at(lane, frame + 1, after_step(lane, change, stations))
  claim if model.stay_at_rest(lane.filters) { identical(stations[4], lane.twice(frame - 3)) }
}

spec fn after_step(lane: Lane, change: F32, stations: [F32; 5]) -> [F32; 5] {
  (y1, y2, z1) = (stations[0], stations[1], stations[4])
  (feedback1, feedback2) = (lane.filters.feedback1[lane.band], lane.filters.feedback2[lane.band])
  y = y1.mul_add(feedback1, y2.mul_add(feedback2, change * lane.filters.gain[lane.band]))
  [y, y1, y - y2 + bias, z1.mul_add(feedback2, stations[2]), z1.mul_add(feedback1, stations[3])]
}

// The lanes of n channels, from `channel` on.
spec data Line<n> { recording: Recording, filters: Filters, channel: Int }

spec fn Line.lane(self, k: Int) -> Lane {
  require 0 <= k < band_count * n

  Lane { recording: @recording, filters: @filters, channel: @channel + k % n, band: k / n }
}

spec fn Line.is_at(self, frame: Int, all: [[F32; band_count * n]; 5]) -> Bool {
  every k in 0..band_count * n {
    is_lane_at(@lane(k), frame, [all[0][k], all[1][k], all[2][k], all[3][k], all[4][k]])
  }
}

// The bank can go on with the hop that begins at frame `start`.
spec fn Line.is_saved(self, start: Int, bank: Bank<n>) -> Bool {
  @is_at(start + steps_to_z1, bank.stations)
}

// `energy` is that of what left the line while `count` frames went in, from `first` on.
spec fn has_energy(lane: Lane, first: Int, count: Int, energy: F32) -> Bool {
  not model.stay_at_rest(lane.filters) or identical(energy, lane.energy(first - steps_to_z1, count))
}

// `changes` begins with those of `count` frames of n channels, as `load_changes` lays them out.
spec fn has_changes<n>(
  recording: Recording,
  channel: Int,
  start: Int,
  count: Int,
  changes: [F32],
) -> Bool {
  count * n * n <= changes.size and every at in 0..count * n * n {
    identical(changes[at], model.change(recording, channel + at % n, start + at / (n * n)))
  }
}

spec fn line_of<n>(sound: Filtered, channel: Int) -> Line<n> {
  Line<n> { recording: sound.recording, filters: sound.filters, channel }
}

spec fn are_offsets(recording: Recording, channel: Size, offsets: [F32]) -> Bool {
  channel + offsets.size <= recording.channels
    and every c, offset in offsets { identical(offset, offset_of(recording, channel + c)) }
}
