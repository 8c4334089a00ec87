// The sound that's analyzed. It's checked here once, so that no later stage can fail.

// The analysis steps through the sound a millisecond at a time, which has to hold a frame. Above
// the upper limit, 32-bit floats are too coarse for the filter of the lowest band.
const min_sample_rate = 1000
pub const max_sample_rate = 384_000

// This is 180 dB over full scale. A much larger sample would overflow when its energy is added up.
const max_sample: F32 = 1.0e9

pub type SampleRate = Int where min_sample_rate <= it <= max_sample_rate
pub type ChannelCount = Int where 1 <= it <= 1 << 56

pub type Problem =
  | bad_sample_rate(Int)
  | bad_channel_count(Int)
  | partial_frame
  | bad_sample(Int)  // It holds the sample's index.

Problem is Shown {
  fn text(self) -> Text {
    match self {
      :bad_sample_rate(rate) => "{rate} Hz is outside {min_sample_rate} to {max_sample_rate} Hz"
      :bad_channel_count(count) => "a recording can't have {count} channels"
      :partial_frame => "the last frame doesn't have a sample for every channel"
      :bad_sample(index) => "sample {index} isn't a number, or is far beyond full scale"
    }
  }
}

// Borrows interleaved samples, whose full scale is -1 to 1. A frame is one sample of each channel.
pub type Recording {
  pub readonly samples: [F32],
  pub readonly channels: ChannelCount,
  pub readonly sample_rate: SampleRate,
  pub readonly frames: Size,
} where samples.size == frames * channels

pub fn Recording.new(samples: [F32], channels: Int, sample_rate: Int) -> Recording fails Problem {
  claim if succeeds {
    identical(result.samples, samples)
      and result.channels == channels
      and result.sample_rate == sample_rate
  }

  rate = SampleRate.of(sample_rate) else fail :bad_sample_rate(sample_rate)
  count = ChannelCount.of(channels) else fail :bad_channel_count(channels)
  if samples.size % count != 0 { fail :partial_frame }
  if find_bad_sample(samples) is some(index) { fail :bad_sample(index) }

  Recording { samples, channels: count, sample_rate: rate, frames: samples.size / count }
}

// A NaN fails every comparison, so this finds those too.
simd fn find_bad_sample(samples: [F32]) -> Int? {
  samples.find_where(sample => not (sample.abs() <= max_sample))
}

// Returns the samples of the frames from `start` up to `end`, without copying them.
pub fn Recording.between(self, start: Size, end: Size) -> [F32] {
  require start <= end <= @frames

  @samples[start * @channels..end * @channels]
}

// Returns the fewest frames that last at least as long as `duration`.
pub fn Recording.frames_in(self, duration: Duration) -> Int {
  require duration >= 0s

  claim result * 1_000_000 >= duration.micros() * @sample_rate
  claim (result - 1) * 1_000_000 < duration.micros() * @sample_rate

  // Whole seconds are converted separately, since the plain product could overflow.
  micros = duration.micros()
  micros / 1_000_000 * @sample_rate + (micros % 1_000_000 * @sample_rate).ceil_div(1_000_000)
}
