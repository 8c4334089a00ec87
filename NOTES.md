# Notes

## Open questions
- SPEC.md doesn't say what silence is. Here it's sound that never goes above a level that the caller can set, which is -60 dBFS by default.
- SPEC.md doesn't say whether the two ends of a recording count as cuts. Here they don't, so the first and the last slice can be shorter than the minimum gap. Otherwise a hit near either end would be lost.

## Rules that must always hold
1. Playing the slices in order gives back my recording, sample for sample.
2. Raising the sensitivity only adds cuts. The ones that I have never move or go away.
3. No two cuts are closer than the minimum gap.
4. Silence gets no cuts.
5. Each hit gets one cut, at a quiet point just before its attack.
6. A loop that's played in time gets a grid that its hits fall on.
