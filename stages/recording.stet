// The sound that's analyzed. It's checked here once, so that no later stage can fail.

import parallel

// The analysis steps through the sound a millisecond at a time, which has to hold a frame. Above
// the upper limit, 32-bit floats are too coarse for the filter of the lowest band.
const min_sample_rate = 1000
pub const max_sample_rate = 384_000

// This is 180 dB over full scale. A much larger sample would overflow when its energy is added up.
const max_sample: F32 = 1.0e9

pub type SampleRate = Int where min_sample_rate <= it <= max_sample_rate
pub type ChannelCount = Int where 1 <= it <= 1 << 56

pub type Problem =
  | bad_sample_rate(Int)
  | bad_channel_count(Int)
  | partial_frame
  | bad_sample(Int)  // It holds the sample's index.

Problem is Shown {
  fn text(self) -> Text {
    match self {
      :bad_sample_rate(rate) => "{rate} Hz is outside {min_sample_rate} to {max_sample_rate} Hz"
      :bad_channel_count(count) => "a recording can't have {count} channels"
      :partial_frame => "the last frame doesn't have a sample for every channel"
      :bad_sample(index) => "sample {index} isn't a number, or is far beyond full scale"
    }
  }
}

// Borrows interleaved samples, whose full scale is -1 to 1. A frame is one sample of each channel.
pub type Recording {
  pub readonly samples: [F32],
  pub readonly channels: ChannelCount,
  pub readonly sample_rate: SampleRate,
  pub readonly frames: Size,
} where samples.size == frames * channels
  claim are_in_range(@samples)

// No sample is NaN, or beyond a billion times full scale.
pub spec fn are_in_range(samples: [F32]) -> Bool {
  every sample in samples { -1.0e9 <= sample <= 1.0e9 }
}

spec fn is_first_bad(samples: [F32], index: Int) -> Bool {
  0 <= index < samples.size
    and are_in_range(samples[..index])
    and not (-1.0e9 <= samples[index] <= 1.0e9)
}

pub fn Recording.new(samples: [F32], channels: Int, sample_rate: Int) -> Recording fails Problem {
  claim terminates

  // Every valid recording is accepted, and nothing else is.
  claim succeeds
    == (1000 <= sample_rate <= 384_000
      and 1 <= channels <= 1 << 56
      and samples.size % channels == 0
      and are_in_range(samples))
  claim if succeeds {
    identical(result.samples, samples)
      and result.channels == channels
      and result.sample_rate == sample_rate
  }

  // A sample that's blamed is the first bad one.
  claim if fails :bad_sample(index) { is_first_bad(samples, index) }

  rate = SampleRate.of(sample_rate) else fail :bad_sample_rate(sample_rate)
  count = ChannelCount.of(channels) else fail :bad_channel_count(channels)
  if samples.size % count != 0 { fail :partial_frame }
  if find_bad_sample(samples) is some(index) { fail :bad_sample(index) }

  Recording { samples, channels: count, sample_rate: rate, frames: samples.size / count }
}

// This spends its time waiting for memory, so it reads pieces on every core.
fn find_bad_sample(samples: [F32], piece_size: Size = 1 << 16) -> Int? {
  require piece_size > 0

  claim (result is none) == are_in_range(samples)
  claim if result is some(index) { is_first_bad(samples, index) }

  is_clean = if samples.size <= piece_size {
    are_good(samples)
  } else {
    pieces = samples.size.ceil_div(piece_size)
    verdicts = parallel.filled_by(pieces, i => are_good(samples.chunk_up_to(i, piece_size)))

    prove if not verdicts.has(false) {
      every i in 0..pieces + 1 { is_good_from(samples, 0, i * piece_size) }
    }

    not verdicts.has(false)
  }

  if is_clean { none } else { samples.find_where(sample => not is_good(sample)) }
}

// A core reads faster from several places at once, and when it asks ahead.
const streams = 4
const lanes = 16
const prefetch_distance = 256

simd fn are_good(samples: [F32]) -> Bool {
  claim result == samples.all(is_good)

  length = samples.size / (streams * lanes) * lanes
  var bad = [u32(0); lanes]
  for offset in 0..length by lanes {
    invariant if samples.all(is_good) { are_zero(bad) }

    // While no flag is set, each stream has been good so far.
    invariant if are_zero(bad) {
      every s in 0..streams { is_good_from(samples, s * length, offset) }
    }

    for stream in 0..streams {
      invariant if are_zero(bad) {
        every s in 0..streams {
          is_good_from(samples, s * length, offset + if s < stream { lanes } else { 0 })
        }
      }

      at = stream * length + offset
      samples.prefetch(at + prefetch_distance)
      for k in 0..lanes {
        bad[k] = if is_good(samples[at + k]) { bad[k] } else { 1 }
      }
    }
  }

  var any_bad: u32 = 0
  for k in 0..lanes { any_bad |= bad[k] }
  any_bad == 0 and samples[streams * length..].all(is_good)
}

spec fn are_zero(flags: [u32; lanes]) -> Bool {
  every k in 0..lanes { flags[k] == 0 }
}

spec fn is_good_from(samples: [F32], start: Int, count: Int) -> Bool {
  every i in 0..samples.size {
    if start <= i < start + count { is_good(samples[i]) }
  }
}

// A NaN fails every comparison, so it isn't good.
fn is_good(sample: F32) -> Bool {
  claim result == (-1.0e9 <= sample <= 1.0e9)

  sample.abs() <= max_sample
}

// Returns the samples of the frames from `start` up to `end`, without copying them.
pub fn Recording.between(self, start: Size, end: Size) -> [F32] {
  require start <= end <= @frames

  @samples[start * @channels..end * @channels]
}

// Returns the fewest frames that last at least as long as `duration`.
pub fn Recording.frames_in(self, duration: Duration) -> Int {
  require duration >= 0s

  claim result * 1_000_000 >= duration.micros() * @sample_rate
  claim (result - 1) * 1_000_000 < duration.micros() * @sample_rate

  // Whole seconds are converted separately, since the plain product could overflow.
  micros = duration.micros()
  micros / 1_000_000 * @sample_rate + (micros % 1_000_000 * @sample_rate).ceil_div(1_000_000)
}
