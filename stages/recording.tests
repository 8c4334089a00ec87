const two_frames: [F32] = [0.1, 0.2, 0.3, 0.4]

test "a frame has a sample of each channel" {
  recording = Recording.new(two_frames, 2, 44_100)
  expect recording.frames == 2
  expect recording.between(1, 2) == [0.3, 0.4]
}

test "a format that can't be analyzed is refused" {
  expect Recording.new(two_frames, 0, 44_100) fails :bad_channel_count(0)
  expect Recording.new(two_frames, 3, 44_100) fails :partial_frame
  expect Recording.new(two_frames, 1, 999) fails :bad_sample_rate(999)
  expect Recording.new(two_frames, 1, 384_001) fails :bad_sample_rate(384_001)
  expect Recording.new(two_frames, 1, each(1000, 384_000)) succeeds
}

test "a sample that would spoil the filters is refused, wherever it is" {
  var samples = List.filled(100, F32(-1.0e9))
  expect Recording.new(samples, 2, 44_100) succeeds

  index = each(0, 31, 32, 99)
  samples[index] = each(F32.nan(), F32.infinity(), F32(-2.0e9))
  expect Recording.new(samples, 2, 44_100) fails :bad_sample(index)
}

test "the first bad sample is found in any piece, stream and lane" {
  piece_size = each(7, 128, 150, 300)
  for index in 0..300 {
    var samples = List.filled(300, F32(1.0e9))
    samples[index] = F32.nan()
    expect checked_peak(samples[..index], piece_size) succeeds
    expect checked_peak(samples, piece_size) fails :bad_sample(index)

    samples[299] = -2.0e9
    expect checked_peak(samples, piece_size) fails :bad_sample(index)
  }
}

test "a recording's peak is its loudest sample's magnitude, in any channel" {
  expect Recording.new([0.1, -0.7, 0.3, 0.4], 2, 44_100).peak == 0.7
  expect Recording.new([], 2, 44_100).peak == 0.0
}

test "the peak is found in any piece, stream and lane" {
  piece_size = each(7, 128, 150, 300)
  for index in 0..300 {
    var samples = List.filled(300, F32(0.25))
    samples[index] = -0.5
    expect checked_peak(samples, piece_size) == 0.5
  }
}

test "a problem says what's wrong" {
  expect "{Problem.bad_sample_rate(44)}" == "44 Hz is outside 1000 to 384000 Hz"
  expect "{Problem.bad_sample(7)}" == "sample 7 isn't a number, or is far beyond full scale"
}

test "a duration is rounded up to whole frames" {
  recording = Recording.new(two_frames, 1, 44_100)
  expect recording.frames_in(0s) == 0
  expect recording.frames_in(1ms) == 45
  expect recording.frames_in(10ms) == 441
  expect recording.frames_in(Duration.from_seconds(1 << 40)) == (1 << 40) * 44_100
}
