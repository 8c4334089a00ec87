# Notes

## Rules that must always hold
1. Playing the slices in order gives back my recording, sample for sample. So does a loop's own pattern, rendered at the loop's own length.
2. Raising the sensitivity only adds cuts. The ones that I have never move or go away.
3. No two cuts are closer than the minimum gap.
4. Silence, which is sound that never goes above the level that I set, gets no cuts.
5. Each hit gets one cut, at a quiet point just before its attack, within README.md's limits. A clap, a held or buzzy note and a note that stops dead each get one, and each hit of a roll still gets its own. A clear hit that's alone in silence gets its cut whichever frame it starts on.
6. A loop that's played in time gets a grid that its hits fall on, and a swung one keeps its tempo and its steps, within README.md's limits. The grid of an exact, trimmed loop has its length in beats, and every hit within 10 ms of a step. That's 1, 2, 4 or 8 bars of 4/4 at a tempo in my range, with three hits or more, each within 3 ms of its sixteenths, counted from frame 0.
7. When it gives my loop's length in beats, beat 0 is at my loop's first frame.
8. Every note is heard, even one that I turn up. Its attack is on exactly the frame that I asked for, at exactly the gain that I gave it, and is never faded or covered.
9. No rendered sample is louder than my recording's loudest, even in a note that I turn up.
10. No call crashes or hangs my program, so long as its arguments are ones that it allows.

## Other rules of cuts
- The recording's two ends aren't cuts, so the first and the last slice can be shorter than the minimum gap.
- Of two equally strong hits within the minimum gap, the earlier gets the cut.
- Channels are measured separately, so a hit counts even if it's in only one, or they're out of phase.
- Rises that are less than about 24 ms apart are one hit, whatever the minimum gap, so a tight flam stays in one slice.
- Up to four bursts of about one volume, each at most 12 ms after the one before, are one clap, whose attack is at the first burst.
- While a noise rings, a rise that's very faint beside it isn't a hit, unless the treble rises too.
- The click of a sound that stops dead isn't a hit, if 4 ms follow that are silent or 36 dB quieter than the sound was. The next hit then gets the cut, however soon it comes, unless it's taken for a buzzy note's cycle. If other sound goes on louder than that, the click counts as a hit.
- A rise in a recording's last 10 ms isn't a hit, unless it's at least twice as loud as what came before.

## Other rules of strength
- Strength is how much sound a hit adds to what was already playing, and less if it barely stands out. It's relative to the recording's strongest hit, which appears at sensitivity 1. A hit that only lifts the last one's ring is as strong as what it adds to the treble's level, so it comes late on the slider.
- Each hit's strength is within 0.1 of what it would be with a frame of silence put in front, within README.md's limits. That doesn't cover a recording with an offset.

## Other rules of the grid
- The grid doesn't change with the sensitivity, and doesn't look for bar lines.
- The steps are whichever of 3 and 4 suit more of the whole recording's hits, by strength, and a tie gets 4. A swung sixteenth counts as a sixteenth, and is reported as a late one, by its offset.
- A hit that's a third of the way through a beat, or a little past two thirds, could be a triplet or come from swing. It's a triplet if a hit within two beats is right on two thirds. Otherwise only a sixteenth of its strength counts for triplets.
- If both ends of the recording are on beats, it gets `loop_beats` and the tempo comes from its length, unless that would put over a quarter of the hits' strength off the grid. Swung sixteenths aren't counted in that. The ends get a leeway of 5 ms, or more if the playing is loose.
- If the recording is a multiple of four beats long at the suggested tempo, and starts on one of the grid's steps, with that same leeway, then its start is a beat, even if a tail is ringing there.
- An exact loop keeps the tempo that its accents suggest if that gives it a length and has its hits on steps. Otherwise it gets the nearest tempo at which it's 1, 2, 4 or 8 bars that does. It may count as exact with up to a tenth of its strength off the steps.
- `frame_of` takes any beat and step. A frame that would be beyond ±2^62 is given as that limit.

## Other rules of rendering
- A length or a time that's halfway between two frames goes to the later one. A note that rounds to the loop's end lands on frame 0.
- A run-up begins at its slice's `start`. Of the slice's `cut`, only the `attack` is used.
- If a slice runs out before halfway to the next attack, the next one loses only as much of its start as would overlap it.
- The rule for sound that carries straight on goes by the frames that are played. So it also covers slices that were cut short, and a lone note that follows itself.
- A note with a gain of 0 still takes its turn, so it silences the one before it.
- A raised note may be exactly as loud as the recording's loudest sample in any channel. Since only what's played counts, the same note can be allowed at one tempo or fade, and refused at another.
- A refusal's reason is the first that applies of: the length, the output's size, times, gains, slices, attacks, shared frames and loudness. Its notes are in the pattern's order.
