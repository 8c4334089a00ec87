// The sound that's analyzed. It's checked here once, so that no later stage can fail.

import parallel
import ./peaks { are_in_range, is_good, is_peak, peak_or_infinity }

// The analysis steps through the sound a millisecond at a time, which has to hold a frame. Above
// the upper limit, 32-bit floats are too coarse for the filter of the lowest band.
const min_sample_rate = 1000
pub const max_sample_rate = 384_000

pub type SampleRate = Int where min_sample_rate <= it <= max_sample_rate
pub type ChannelCount = Int where 1 <= it <= 1 << 56

pub type Problem =
  | bad_sample_rate(Int)
  | bad_channel_count(Int)
  | partial_frame
  | bad_sample(Int)  // It holds the sample's index.

Problem is Shown {
  fn text(self) -> Text {
    match self {
      :bad_sample_rate(rate) => "{rate} Hz is outside {min_sample_rate} to {max_sample_rate} Hz"
      :bad_channel_count(count) => "a recording can't have {count} channels"
      :partial_frame => "the last frame doesn't have a sample for every channel"
      :bad_sample(index) => "sample {index} isn't a number, or is far beyond full scale"
    }
  }
}

// Borrows interleaved samples, whose full scale is -1 to 1. A frame is one sample of each channel.
pub type Recording {
  pub readonly samples: [F32],
  pub readonly channels: ChannelCount,
  pub readonly sample_rate: SampleRate,
  pub readonly frames: Size,
  // The magnitude of the loudest sample, in any channel.
  pub readonly peak: F32,
} where samples.size == frames * channels
  claim are_in_range(@samples) and is_peak(@samples, @peak)

spec fn is_first_bad(samples: [F32], index: Int) -> Bool {
  0 <= index < samples.size
    and are_in_range(samples[..index])
    and not (-1.0e9 <= samples[index] <= 1.0e9)
}

pub fn Recording.new(samples: [F32], channels: Int, sample_rate: Int) -> Recording fails Problem {
  claim terminates

  // Every valid recording is accepted, and nothing else is.
  claim succeeds
    == (1000 <= sample_rate <= 384_000
      and 1 <= channels <= 1 << 56
      and samples.size % channels == 0
      and are_in_range(samples))
  claim if succeeds {
    identical(result.samples, samples)
      and result.channels == channels
      and result.sample_rate == sample_rate
  }

  // A sample that's blamed is the first bad one.
  claim if fails :bad_sample(index) { is_first_bad(samples, index) }

  rate = SampleRate.of(sample_rate) else fail :bad_sample_rate(sample_rate)
  count = ChannelCount.of(channels) else fail :bad_channel_count(channels)
  if samples.size % count != 0 { fail :partial_frame }

  peak = checked_peak(samples)
  Recording { samples, channels: count, sample_rate: rate, frames: samples.size / count, peak }
}

// Returns the loudest sample's magnitude, or fails at the first bad sample. This spends its time
// waiting for memory, so it does both in one pass, and reads pieces on every core.
fn checked_peak(samples: [F32], piece_size: Size = 1 << 16) -> F32 fails Problem {
  require piece_size > 0

  claim succeeds == are_in_range(samples)
  claim if succeeds { is_peak(samples, result) }
  claim if fails Problem(problem) {
    problem is :bad_sample(index) and is_first_bad(samples, index)
  }

  peak = if samples.size <= piece_size {
    peak_or_infinity(samples)
  } else {
    pieces = samples.size.ceil_div(piece_size)
    piece_peaks =
      parallel.filled_by(pieces, i => peak_or_infinity(samples.chunk_up_to(i, piece_size)))
    highest = peak_or_infinity(piece_peaks)
    prove every j in 0..samples.size {
      if is_good(highest) { samples[j].abs() <= highest }
    } by {
      i = j / piece_size
      prove if is_good(piece_peaks[i]) { samples[j].abs() <= piece_peaks[i] }
    }

    highest
  }

  if is_good(peak) { return peak }
  fail :bad_sample(samples.find_where(sample => not is_good(sample)) else never)
}

// Returns the samples of the frames from `start` up to `end`, without copying them.
pub fn Recording.between(self, start: Size, end: Size) -> [F32] {
  require start <= end <= @frames

  @samples[start * @channels..end * @channels]
}

// Returns the fewest frames that last at least as long as `duration`.
pub fn Recording.frames_in(self, duration: Duration) -> Int {
  require duration >= 0s

  claim result * 1_000_000 >= duration.micros() * @sample_rate
  claim (result - 1) * 1_000_000 < duration.micros() * @sample_rate

  // Whole seconds are converted separately, since the plain product could overflow.
  micros = duration.micros()
  micros / 1_000_000 * @sample_rate + (micros % 1_000_000 * @sample_rate).ceil_div(1_000_000)
}
