// Splits a recording into frequency bands, and measures the power in each, hop by hop.
//
// A filter has to run a sample at a time, so the bands run side by side instead, one in each lane
// of a vector. So do two channels.

part proofs/bands

import math { tau }
import ../models/filter_model as model { Filtered, Lane }
import ./offsets { offset_of }
import ./recording { Recording, SampleRate, max_sample_rate }

pub const band_count = 8

// A number for each band, from the lowest to the highest. It fills one AVX2 vector.
pub type Bands = [F32; band_count]

// In Hz, from the body of a kick to the top of a cymbal. Neighboring bands overlap.
const centers: [F64; band_count] = [60.0, 130.0, 280.0, 600.0, 1300.0, 2800.0, 6000.0, 13_000.0]
const quality = 0.9

// This is added to each filter's input, 300 dB below full scale. Without it, the filters would
// decay into subnormal numbers during silence, which are many times slower to compute with.
pub const bias: F32 = 1.0e-15

// Each band goes through the same band-pass biquad twice, for slopes of 12 dB an octave. The
// biquad is y[n] = b * (x[n] - x[n - 2]) + feedback1 * y[n - 1] + feedback2 * y[n - 2], and `gain`
// is b * b, which is applied once for both passes.
pub data Filters { gain: Bands, feedback1: Bands, feedback2: Bands }

// The number of frames in a hop, which is about a millisecond.
pub type HopSize = Int where 1 <= it <= max_hop_size

const max_hop_size = max_sample_rate / 1000

pub fn hop_size(sample_rate: SampleRate) -> HopSize { sample_rate / 1000 }

// The last hop may be short.
pub fn hop_count(recording: Recording) -> Size {
  recording.frames.ceil_div(hop_size(recording.sample_rate))
}

// Goes through a recording from its start, any number of hops at a time.
pub type Meter {
  pub readonly recording: Recording,
  // How many have been measured.
  pub readonly hops: Size = 0,
  filters: Filters,
  // The filters of each pair of channels, and of the last channel if their number is odd.
  pairs: List<Bank<2>> = [],
  single: List<Bank<1>> = [],
}
  claim if @hops == 0 { @pairs.is_empty() and @single.is_empty() }
  claim if 0 < @hops < hop_count(@recording) {
    @pairs.size == @recording.channels / 2
      and @single.size == @recording.channels % 2
      and (every i, bank in @pairs { line_of<2>(@sound(), 2 * i).is_saved(@frame(), bank) })
      and (every bank in @single {
        line_of<1>(@sound(), 2 * @pairs.size).is_saved(@frame(), bank)
      })
  }

pub spec fn Meter.sound(self) -> Filtered { Filtered { recording: @recording, filters: @filters } }
spec fn Meter.frame(self) -> Int { @hops * hop_size(@recording.sample_rate) }

pub fn Meter.new(recording: Recording) -> Meter {
  Meter { recording, filters: Filters.new(recording.sample_rate) }
}

// Sets each row to the next hop's mean square in each band. The channels are filtered separately
// and then averaged, since mixing them first would lose a hit whose channels are out of phase.
pub fn Meter.measure(edit self, edit rows: [Bands]) {
  proved require @hops + rows.size <= hop_count(@recording)

  claim @hops == old @hops + rows.size
  claim @sound().has_rows(@recording.channels, (old self).frame(), rows)

  if rows.is_empty() { return }

  channels = @recording.channels
  start = @hops * hop_size(@recording.sample_rate)
  spec is_last = @hops + rows.size == hop_count(@recording)
  spec sound = @sound()
  spec end = start + rows.size * sound.hop()
  for pair in 0..channels / 2 {
    invariant @pairs.size == if @hops > 0 { channels / 2 } else if is_last { 0 } else { pair }
    invariant if pair > 0 { sound.has_rows(2 * pair, start, rows) }
    invariant every i, bank in @pairs {
      line_of<2>(sound, 2 * i).is_saved(if i < pair { end } else { start }, bank)
    }

    offsets = offsets_for<2>(@recording, 2 * pair, start)
    add_channels(edit @pairs, pair, @recording, 2 * pair, offsets, start, @filters, edit rows)
  }

  if channels % 2 == 1 {
    offsets = offsets_for<1>(@recording, channels - 1, start)
    add_channels(edit @single, 0, @recording, channels - 1, offsets, start, @filters, edit rows)
  }

  @hops += rows.size
}

// Returns the offsets of n channels, which only the hops from frame 0 on need. If `add_channels`
// found them itself, or took them as an array, it would get no version for AVX-512.
fn offsets_for<n>(recording: Recording, channel: Size, start: Size) -> [F32; n] {
  proved require channel + n <= recording.channels

  claim start > 0 or are_offsets(recording, channel, result)

  var offsets = [F32(0); n]
  if start == 0 {
    for c in 0..n { offsets[c] = offset_of(recording, channel + c) }
  }

  offsets
}

pub fn Filters.new(sample_rate: SampleRate) -> Filters {
  claim never panics
  claim terminates

  var filters = Filters { gain: [0; 8], feedback1: [0; 8], feedback2: [0; 8] }
  for band, center in centers {
    // A band that the sample rate can't hold moves down to just below the Nyquist frequency.
    angle = tau * min(center / F64(sample_rate), 0.4)
    alpha = angle.sin() / (2.0 * quality)
    filters.gain[band] = F32((alpha / (1.0 + alpha)).powi(2))
    filters.feedback1[band] = F32(2.0 * angle.cos() / (1.0 + alpha))
    filters.feedback2[band] = F32((alpha - 1.0) / (1.0 + alpha))
  }

  filters
}

// The state of n channels' filters between calls of `add_channels`.
type Bank<n> { stations: [[F32; band_count * n]; 5] = [[0; band_count * n]; 5] }

// How many steps it takes a frame to get to the last station.
const steps_to_z1 = 3

// Filters n channels from `channel` on, starting at frame `start`, and adds their share of the
// power to each row. Channel 0 replaces what was there. A band's channels are in neighboring lanes.
//
// This works like an assembly line. A step does one operation for each of several frames, and moves
// each on to the next station, so the processor seldom has to wait for a result. The stations are
// variables, since they don't stay in registers as parts of a record or an array. Three more would
// gain a little with AVX-512, but would nearly halve the speed with AVX2's fewer registers.
//
// A small edit here can silently cost this function its version for AVX-512, and analysis then
// takes half as long again. So after any edit, run `stet build -v bench/main.stet -o tmp/bench`,
// and check that the line "a version for AVX-512" still names `add_channels`.
simd fn add_channels<n>(
  edit banks: List<Bank<n>>,
  index: Size,
  recording: Recording,
  channel: Size,
  offsets: [F32],
  start: Size,
  filters: Filters,
  edit rows: [Bands],
) {
  spec sound = Filtered { recording, filters }
  spec line = line_of<n>(sound, channel)
  spec end = start + rows.size * sound.hop()
  spec is_last = end >= recording.frames

  proved require channel + n <= recording.channels
  proved require offsets.size == n
  proved require start > 0 or are_offsets(recording, channel, offsets)
  proved require rows.size > 0 and end - sound.hop() < recording.frames
  proved require if start > 0 { index < banks.size and line.is_saved(start, banks[index]) }
  proved require start > 0 or is_last or index == banks.size
  proved require if channel > 0 { sound.has_rows(channel, start, rows) }

  claim sound.has_rows(channel + n, start, rows)
  claim banks.size == (old banks).size + if start > 0 or is_last { 0 } else { 1 }
  claim is_last or line.is_saved(end, banks[index])
  claim every i in 0..(old banks).size { i == index or identical(banks[i], (old banks)[i]) }

  hop = hop_size(recording.sample_rate)
  share = 1.0 / F32(hop * recording.channels)
  gain = spread<n>(filters.gain)
  feedback1 = spread<n>(filters.feedback1)
  feedback2 = spread<n>(filters.feedback2)

  // `y` is the first pass and `z` is the second. `y1` is the newest output, and `y2` the one
  // before.
  saved = if start > 0 { banks[index].stations } else { Bank<n> {}.stations }
  var y1 = copy saved[0], y2 = copy saved[1], z_input = copy saved[2]
  var z_partial = copy saved[3], z1 = copy saved[4]
  var changes = [F32(0); max_hop_size * n * n]
  var next_frame: Size = if start > 0 { start + steps_to_z1 } else { 0 }

  // Before a recording's first row, a short run fills the line.
  for row in (if start > 0 { 0 } else { -1 })..rows.size {
    invariant next_frame
      == if row < 0 { 0 } else { min(start + row * hop, recording.frames) + steps_to_z1 }
    invariant line.is_at(next_frame, [y1, y2, z_input, z_partial, z1])
    invariant every r in 0..rows.size {
      if r < row {
        sound.has_row(channel + n, start + r * hop, rows[r])
      } else {
        identical(rows[r], (old rows)[r])
      }
    }

    count: HopSize = if row < 0 {
      steps_to_z1
    } else {
      min(hop, recording.frames + steps_to_z1 - next_frame)
    }

    load_changes<n>(recording, channel, offsets, next_frame, count, edit changes)
    spec first = next_frame
    next_frame += count

    var energy = [F32(0); band_count * n]
    for i in 0..count {
      // Each step moves every lane on by one frame of the model.
      invariant line.is_at(first + i, [y1, y2, z_input, z_partial, z1])

      for k in 0..band_count * n {
        invariant every j in 0..band_count * n {
          steps = i + Int(j < k)
          is_lane_at(line.lane(j), first + steps, [y1[j], y2[j], z_input[j], z_partial[j], z1[j]])
            and has_energy(line.lane(j), first, steps, energy[j])
        }

        change = changes[i * n * n + k % (n * n)]
        spec stations = [y1[k], y2[k], z_input[k], z_partial[k], z1[k]]
        proof a_step_moves_a_lane_on(line.lane(k), first + i, change, stations)

        y = y1[k].mul_add(feedback1[k], y2[k].mul_add(feedback2[k], change * gain[k]))
        z = z1[k].mul_add(feedback1[k], z_partial[k])
        z_partial[k] = z1[k].mul_add(feedback2[k], z_input[k])
        energy[k] = z1[k].mul_add(z1[k], energy[k])
        z_input[k] = y - y2[k] + bias
        (y2[k], y1[k], z1[k]) = (y1[k], y, z)
      }
    }

    if row >= 0 {
      var power = [F32(0); band_count]
      if channel > 0 { power = rows[row] }
      for c in 0..n {
        invariant sound.has_row(channel + c, start + row * hop, power)

        for k in 0..band_count { power[k] += energy[k * n + c] * share }
      }

      rows[row] = power
    }
  }

  // A short recording with very many channels would have more in its banks than in its samples.
  if next_frame == recording.frames + steps_to_z1 { return }

  bank = Bank<n> { stations: [y1, y2, z_input, z_partial, z1] }
  if start > 0 { banks[index] = bank } else { banks.push(bank) }
}

inline fn spread<n>(numbers: Bands) -> [F32; band_count * n] {
  var lanes = [F32(0); band_count * n]
  for k in 0..band_count * n { lanes[k] = numbers[k / n] }
  lanes
}

// In samples. The processor doesn't fetch ahead across a page by itself.
const prefetch_distance = 1024

// Works out x[i] - x[i - 2] + bias for `count` frames of n channels. A frame's changes are stored n
// times over, since four numbers can be spread across a vector as they're loaded, and two can't.
inline fn load_changes<n>(
  recording: Recording,
  channel: Size,
  offsets: [F32],
  start: Size,
  count: HopSize,
  edit changes: [F32; max_hop_size * n * n],
) {
  proved require channel + n <= recording.channels
  proved require offsets.size == n
  proved require start >= 2 or are_offsets(recording, channel, offsets)

  claim has_changes<n>(recording, channel, start, min(count, recording.frames - start), changes)

  (samples, channels) = (recording.samples, recording.channels)
  vectors = (count + 7) / 8
  if channels == n and 2 <= start <= recording.frames - 8 * vectors {
    window = samples[(start - 2) * n..(start + 8 * vectors) * n]
    for vector in 0..vectors {
      invariant has_changes<n>(recording, channel, start, 8 * vector, changes)

      at = vector * 8 * n
      window.prefetch(at + prefetch_distance)

      var change = [F32(0); 8 * n]
      for k in 0..8 * n { change[k] = window[at + 2 * n + k] - window[at + k] + bias }
      for half in 0..n {
        for k in 0..8 * n {
          changes[(at + 8 * half) * n + k] = change[8 * half + k / (n * n) * n + k % n]
        }
      }
    }

    return
  }

  // Before its first frame, the input is taken to have always been at its offset. Nothing that
  // follows its last frame gets to the end of the line.
  for i in 0..min(count, recording.frames - start) {
    (now, before) = ((start + i) * channels + channel, max(start + i - 2, 0) * channels + channel)
    prove before <= now and now + n <= samples.size
    for k in 0..n * n {
      earlier = if start + i < 2 { offsets[k % n] } else { samples[before + k % n] }
      changes[i * n * n + k] = samples[now + k % n] - earlier + bias
    }
  }
}
