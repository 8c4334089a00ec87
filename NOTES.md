# Notes

## Open questions
- Should a swung loop that starts with a rest be taken to start on a beat? If its main hits are swung sixteenths, the grid's steps are put on those. The start is then between steps, so it gets no `loop_beats`, as about 4 in 10 random swung loops of that kind don't. Allowing for swing would also take more untrimmed takes for loops.

## Rules that must always hold
1. Playing the slices in order gives back my recording, sample for sample.
2. Raising the sensitivity only adds cuts. The ones that I have never move or go away.
3. No two cuts are closer than the minimum gap.
4. Silence gets no cuts.
5. Each hit gets one cut, at a quiet point just before its attack, within README.md's limits.
6. A loop that's played in time gets a grid that its hits fall on, within README.md's limits.
7. No call crashes or hangs my program, so long as its arguments are ones that it allows.
8. When it gives my loop's length in beats, beat 0 is at my loop's first frame.
9. A clap or a held note gets one cut, and each hit of a roll still gets its own, within README.md's limits.

## Other rules
- Silence is sound that never goes above a level that the caller sets. A hit that's only just above it may be missed.
- The recording's two ends aren't cuts, so the first and the last slice can be shorter than the minimum gap.
- Rises that are less than about 24 ms apart are one hit, whatever the minimum gap, so a tight flam stays in one slice.
- Up to four bursts of about one volume, each at most 12 ms after the one before, are one hit, whose attack is at the first burst. So a hand clap gets one cut.
- While a noise rings, a rise that's very faint beside it isn't a hit, unless the treble rises too.
- A buzzy note of 30 Hz or more gets one cut.
- A roll that's faster than README.md's limits may lose cuts.
- Of two hits within the minimum gap, the stronger gets the cut. The earlier wins a tie.
- Strength is how much sound a hit adds to what was already playing, and less if it barely stands out. It's relative to the recording's strongest hit, which appears at sensitivity 1.
- Sound that's already playing when the recording starts, such as a ringing tail, counts as a hit at its start, and may pull an untrimmed take's grid. A constant offset doesn't count.
- A hit that chokes a note, and is over 36 dB quieter than it, may be missed.
- The click of a sound that stops dead isn't a hit, if 4 ms follow that are silent or 36 dB quieter than the sound was. The next hit then gets the cut, however soon it comes, unless it's taken for a buzzy note's cycle. If other sound goes on louder than that, the click counts as a hit.
- A rise in a recording's last 10 ms isn't a hit, unless it's at least twice as loud as what came before.
- Channels are measured separately, so a hit counts even if it's in only one, or they're out of phase.
- The grid is fitted to all the cuts, and doesn't change with the sensitivity.
- With no `loop_beats`, beat 0 is the beat that the first hit belongs to. The grid doesn't look for bar lines.
- If the recording is a multiple of four beats long at the suggested tempo, and starts on one of the grid's steps, then its start is a beat, even if a tail is ringing there. Its ends get the same leeway as any loop's, which is 5 ms, or more if the playing is loose.
- If both ends of the recording are on beats, it gets `loop_beats` and the tempo comes from its length, unless that would put over a quarter of the hits' strength off the grid. Swung sixteenths aren't counted in that.
- `frame_of` takes any beat and step. A frame that would be beyond ±2^62 is given as that limit.
- A swung sixteenth is reported as a late one, by its offset.
