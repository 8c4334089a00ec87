// One bar of each of several styles, for the tests to play.

import ../demo/kit { Pattern }

pub const all: List<Pattern> = [
  kit.rock(104.0),
  Pattern { tracks: [(:kick, "x...x...x...x..."), (:hat, "..x.")], tempo: 128.0 },
  Pattern { tracks: [(:kick, "x.x.......xx...."), (:snare, "....x..o.o..x..o")], tempo: 136.5 },
  Pattern {
    tracks: [(:kick, "x.........x....."), (:snare, "....x..."), (:hat, "x.")],
    tempo: 174.0,
  },
  Pattern {
    tracks: [(:kick, "x......x..x....."), (:snare, "....x..."), (:hat, "xo")],
    tempo: 90.0,
    swing: 0.25,
  },
  Pattern {
    tracks: [(:kick, "x.....x....o"), (:snare, "...x.."), (:hat, "x.o")],
    tempo: 112.0,
    steps_per_beat: 3,
  },
]
