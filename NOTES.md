# Notes

## Open questions
- Which wins if a swung loop is also an exact one at a faster tempo in the range? Rules 16 and 17 then clash, and 16 wins, since it's the exact one. In the default range that takes a swing of half a step, at 90 bpm or less. In a range that reaches four times the tempo, a swing of a quarter of a step does it too.
- Should an exact loop with only one or two hits get a grid? Rule 16 doesn't leave it out, but it's proved that there's no grid with fewer than three cuts, so it gets none.

## Rules that must always hold
1. Playing the slices in order gives back my recording, sample for sample.
2. Raising the sensitivity only adds cuts. The ones that I have never move or go away.
3. No two cuts are closer than the minimum gap.
4. Silence gets no cuts.
5. Each hit gets one cut, at a quiet point just before its attack, within README.md's limits.
6. A loop that's played in time gets a grid that its hits fall on, within README.md's limits.
7. No call crashes or hangs my program, so long as its arguments are ones that it allows.
8. When it gives my loop's length in beats, beat 0 is at my loop's first frame.
9. A clap or a held note gets one cut, and each hit of a roll still gets its own, within README.md's limits.
10. Every note is heard. Its attack is on exactly the frame that I asked for, at its gain, and is never faded or covered.
11. A loop's own pattern, rendered at the loop's own length, gives back my recording, sample for sample.
12. No rendered sample is louder than my recording's loudest, even in a note that I turn up.
13. A note that I turn up has its attack on the frame that I asked for, at exactly the gain that I gave it.
14. A pattern with no gain above 1 renders exactly as it did before notes could be turned up, and as fast.
15. A clear hit that's alone in silence gets one cut, whichever frame it starts on.
16. The grid of an exact, trimmed loop has its length in beats, and every hit within 10 ms of a step. That's 1, 2, 4 or 8 bars of 4/4 at a tempo in my range, with every hit within 3 ms of its sixteenths, counted from frame 0.
17. A note that stops dead gets one cut, and a swung loop keeps its tempo and its steps, within README.md's limits.

## Other rules
- Silence is sound that never goes above a level that the caller sets. A hit that's only just above it may be missed.
- The recording's two ends aren't cuts, so the first and the last slice can be shorter than the minimum gap.
- Rises that are less than about 24 ms apart are one hit, whatever the minimum gap, so a tight flam stays in one slice.
- Up to four bursts of about one volume, each at most 12 ms after the one before, are one hit, whose attack is at the first burst. So a hand clap gets one cut.
- While a noise rings, a rise that's very faint beside it isn't a hit, unless the treble rises too.
- A hit that only lifts the last one's ring is as strong as what it adds to the treble's level, so it comes late on the slider.
- A buzzy note of 30 Hz or more gets one cut.
- A roll that's faster than README.md's limits may lose cuts.
- Of two hits within the minimum gap, the stronger gets the cut. The earlier wins a tie.
- Strength is how much sound a hit adds to what was already playing, and less if it barely stands out. It's relative to the recording's strongest hit, which appears at sensitivity 1.
- Sound that's already playing when the recording starts, such as a ringing tail, counts as a hit at its start, and may pull an untrimmed take's grid. A constant offset doesn't count.
- Each hit's strength is within 0.1 of what it would be with a frame of silence put in front, within README.md's limits. That doesn't cover a recording with an offset.
- A hit that chokes a note, and is over 36 dB quieter than it, may be missed.
- The click of a sound that stops dead isn't a hit, if 4 ms follow that are silent or 36 dB quieter than the sound was. The next hit then gets the cut, however soon it comes, unless it's taken for a buzzy note's cycle. If other sound goes on louder than that, the click counts as a hit.
- A rise in a recording's last 10 ms isn't a hit, unless it's at least twice as loud as what came before.
- Channels are measured separately, so a hit counts even if it's in only one, or they're out of phase.
- The grid is fitted to all the cuts, and doesn't change with the sensitivity.
- The steps are whichever of 3 and 4 suit more of the whole recording's hits, by strength. Swung sixteenths count as sixteenths, and a tie gets 4.
- A hit that's a third of the way through a beat, or a little past two thirds, could be a triplet or come from swing. It's a triplet if a hit within two beats is right on two thirds. Otherwise only a sixteenth of its strength counts for triplets.
- With no `loop_beats`, beat 0 is the beat that the first hit belongs to. The grid doesn't look for bar lines.
- If the recording is a multiple of four beats long at the suggested tempo, and starts on one of the grid's steps, then its start is a beat, even if a tail is ringing there. Its ends get the same leeway as any loop's, which is 5 ms, or more if the playing is loose.
- If both ends of the recording are on beats, it gets `loop_beats` and the tempo comes from its length, unless that would put over a quarter of the hits' strength off the grid. Swung sixteenths aren't counted in that.
- An exact loop keeps the tempo that its accents suggest if that gives it a length and has its hits on steps. Otherwise it gets the nearest tempo at which it's 1, 2, 4 or 8 bars that does.
- A loop may count as exact with up to a tenth of its strength off the steps.
- `frame_of` takes any beat and step. A frame that would be beyond ±2^62 is given as that limit.
- A swung sixteenth is reported as a late one, by its offset.
- A swung loop that starts with a rest may get no `loop_beats`.

## Other rules of rendering
- A length or a time that's halfway between two frames goes to the later one. A note that rounds to the loop's end lands on frame 0.
- A run-up begins at its slice's `start`. Of the slice's `cut`, only the `attack` is used.
- If a slice runs out before halfway to the next attack, the next one loses only as much of its start as would overlap it.
- The rule for sound that carries straight on goes by the frames that are played. So it also covers slices that were cut short, and a lone note that follows itself.
- A length under one beat, a gain that isn't from 0 to 4, and a slice whose attack is outside it are refused like any other bad edit. A loop's own pattern holds such a sliver without its `cut`.
- A raised note is too loud only if a sample that's really played, after its fades, would be louder than the recording's loudest in any channel. One that's exactly as loud is allowed. So the same note can be allowed at one tempo or fade, and refused at another.
- A refusal gives one reason, with every note that's at fault for it, in the pattern's order. It's the first that applies of: the length, the output's size, times, gains, slices, attacks, shared frames and loudness.
- A note with a gain of 0 still takes its turn, so it silences the one before it.
