import random
import ../demo/kit
import ../models/placement_model
import ../plain/plain_bands
import ../plain/plain_onsets

fn plain_hits(recording: Recording, silence: F32) -> List<Hit> {
  found = plain_onsets.find(plain_bands.powers(recording), silence)
  found.filter_map(onset => placement_model.place(recording, onset, silence))
}

test "a beat's hits are those that the plain stages find" {
  set_time_limit(120s)
  (rate, channels) = each(
    (44_100, 2),
    (22_050, 1),
    (8000, 3),
    (48_000, 2),
    (48_000, 3),
    (96_000, 1),
    (96_000, 2),
    (384_000, 1),
  )
  mono = kit.rock(360.0).play(rate)
  samples = List.filled_by(mono.size * channels, i => mono[i / channels] / F32(1 + i % channels))
  recording = Recording.new(samples, channels, rate)

  expected = plain_hits(recording, 0.001)
  expect expected.size >= 5
  for block_size in [7, 256, 1000] { expect find_hits(recording, 0.001, block_size) == expected }
}

test "so are those of any sound, in blocks of any size" (seed: u32) {
  var rng = random.new(seed), level = 0.0
  (channels, rate) = (rng.between(1, 4), rng.between(1000, 6000))
  samples = List.filled_by(rng.below(800) * channels, _ => {
    level = if rng.below(200) == 0 { rng.float().powi(4) } else { level * 0.98 }
    F32(level * (rng.float() * 2.0 - 1.0))
  })

  recording = Recording.new(samples, channels, rate)
  silence = F32(10.0.powi(-rng.between(1, 6)))
  expect find_hits(recording, silence, rng.between(1, 100)) == plain_hits(recording, silence)
}

test "an empty recording has no hits, however many channels it has" {
  expect find_hits(Recording.new([], 1 << 56, 44_100), 0.001).is_empty()
}
