import ../sounds/ramp { a, at, b, c }

fn length_at(beats: Int, tempo: Tempo, channels: Int = 1, rate: Int = ramp.rate) -> Int {
  length_of(Pattern { beats, notes: [] }, Recording.new([], channels, rate), tempo)
}

// Returns the cues for two beats of 500 frames.
fn cues_for(notes: List<Note>) -> List<Cue> {
  cues_of(Pattern { beats: 2, notes }, Recording.new(ramp.samples, 1, ramp.rate), 1000)
}

fn refusal_of(notes: List<Note>) -> Refusal? {
  _ = cues_for(notes) catch Refusal(refusal) { return refusal }
  none
}

test "a pattern is as long as its beats, to the nearest frame" {
  expect length_at(2, 120.0) == 1000
  expect length_at(4, 133.0, rate: 44_100) == 79_579
  expect length_at(1, 999.0) == 60
  expect length_at(1, 960.0) == 63
}

test "a pattern of less than one beat is refused" {
  expect length_at(each(0, -1, Int.min_value()), 120.0) fails Refusal { reason: :bad_length, .. }
}

test "an output can have 500 million samples, and no more" {
  expect length_at(1_000_000, 120.0) == 500_000_000
  expect length_at(500_000, 120.0, channels: 2) == 250_000_000

  (beats, channels) = each((1_000_001, 1), (500_001, 2), (Int.max_value(), 1), (1, 1 << 56))
  expect length_at(beats, 120.0, channels) fails Refusal { reason: :too_long, notes: [] }
}

test "notes are put in order, each on its nearest frame" {
  expect cues_for([at(b, 1.5009), at(c, 1.9999), Note { slice: a, time: 0.125, gain: 0.5 }]) == [
    Cue { note: 1, frame: 0, start: 600, attack: 602, end: 1000, gain: 1.0 },
    Cue { note: 2, frame: 63, start: 0, attack: 0, end: 300, gain: 0.5 },
    Cue { note: 0, frame: 750, start: 300, attack: 308, end: 600, gain: 1.0 },
  ]
}

test "a slice with no cut has its attack at its start" {
  expect (Segment { start: 7, end: 9, cut: none }).attack() == 7
}

test "a time outside the pattern is refused" {
  time = each(2.0, -0.25, F64.nan(), F64.infinity(), -1.0e-300)
  expect refusal_of([at(b, 1.0), at(a, time)]) == Refusal { reason: :bad_time, notes: [1] }
}

test "a gain outside 0 to 4 is refused" {
  note = Note {
    slice: a,
    time: 0.0,
    gain: each(F32.nan(), -0.1, F32(4).nextafter(5.0), F32.infinity()),
  }

  expect refusal_of([note]) == Refusal { reason: :bad_gain, notes: [0] }
}

test "a slice that's empty or outside the recording is refused" {
  slice = ramp.slice(900, 900, each(1001, 900, 899))
  expect refusal_of([at(slice, 0.0)]) == Refusal { reason: :bad_slice, notes: [0] }
}

test "a slice whose attack couldn't be heard is refused" {
  slice = ramp.slice(300, each(299, 600, 5000), 600)
  expect refusal_of([at(slice, 0.0)]) == Refusal { reason: :bad_attack, notes: [0] }
}

test "two notes on one frame are refused, even from the loop's two ends" {
  expect refusal_of([at(a, 0.0), at(b, 1.9999)]) == Refusal { reason: :same_frame, notes: [0, 1] }
}

test "a refusal names every note that's at fault, and no other" {
  notes: List<Note> = [1.0, 0.5, 1.002, 1.0001, 0.5, 1.0].map(time => at(a, time))
  expect "{try refusal_of(notes)}" == "notes land on the same frame: notes [0, 1, 3, 4, 5]"
}
