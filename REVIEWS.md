# Reviews

## 2027-01-08, at 8c47472
Two bugs, both in the analysis. Unless it says otherwise, each input is mono at 44,100 Hz, with the default options and tempo range, at sensitivity 100. `kit` is demo/kit.stet.

### Bugs
**1. A cymbal that's played steadily loses most of its cuts.**
- Input: `kit.Pattern { tracks: [(:crash, "xxxxxxxxxxxxxxxx")], tempo: 120.0 }.play(44_100)`. That's one dry bar of 16 equally loud hits, 125 ms apart.
- Right answer: 16 cuts, and a loop of 4 beats. SPEC.md says that it finds each hit, and so do rules 5 and 9. README.md excuses a roll under 55 ms for a ringing drum, a soft hit under a louder one, and a long room. This is none of those.
- What it did: 4 cuts, with attacks at 0, 5,588, 27,896 and 44,220, and a grid at 119.67 bpm with no `loop_beats`. At 140 bpm it gave 2 cuts and no grid.
- It also happens if each hit chokes the last, as an open hi-hat's do. After 100 ms of silence, take 16 hits 2,756 frames (62.5 ms) apart, each white noise times 0.3 e^(-t / 150 ms) until the next. Each is 3.6 dB over the tail before it. Ten draws got 1 to 5 cuts. With 5,512 frames and 300 ms, they got 5 to 9.

**2. A hit on the recording's first frame is ranked far too strong, and can outrank one that's 10 dB louder.** A trimmed loop usually has a hit there. It shows in bright sounds whose first sample isn't near 0, such as the kit's hats, and hardly at all in kicks and snares.
- Input: 88,200 frames, with a tick at frame 0 and every 11,025 after it. A tick is cos(2π · 8,000 t) · e^(-t / 15 ms) times its level, for 200 ms. The first has a level of 0.15, and the other seven have 0.5.
- Right answer: the first is the weakest, and the last to appear on the slider, since strength is how much sound a hit adds (NOTES.md). With one frame of silence put in front, the program agrees: the first has 0.55 and appears at 27, and the rest have 0.98 to 1.
- What it did: the soft tick has strength 1, and is the only cut at sensitivities 1 to 3. The loud ones have 0.91 to 0.93.
- With all eight at 0.5, the other seven have about 0.5 and appear at 29 or 30, where they should at 1 or 2. `kit.Pattern { tracks: [(:hat, "x.x.x.x.x.x.x.x.")], tempo: 120.0 }` gives its later hats 0.69 to 0.75, but 0.91 to 1 after a frame of silence.

### For the owner to decide
These could have been wanted, or are near a limit that README.md gives, but could hurt a user.
- **A ghost note just after a kick can't be turned up far.** Its slice holds the kick's tail, which is raised too. Take the kit's kick at frame 0 with a gain of 0.05, and its snare 20 dB down at 3,802, a sixteenth later, in four beats at 174 bpm. The snare's note is allowed 2, and is refused as `:too_loud` at 3 and 4, though the recording peaks at only 0.056. This is the ticket's own use, so it bears on NOTES.md's open question, which says that such a ghost note can have the full 4.
- **Hits that are further apart than the minimum gap can lose cuts,** since the gap is between cuts, which back up by different amounts. A bar of the kit's kicks on the beats and hats on the sixteenths, at 120 bpm, has 16 hits 125 ms apart. A gap of 120 ms leaves 12 cuts.
- **The tempo can also be 3/2 or 3/4 of the true one,** which README.md doesn't list. After 9,667 frames of silence, one bar of the kit's triplets at 96 bpm (kick `x......x...x`, snare `...x.....x..`, hat `xooxooxooxoo`) gets 144 bpm in sixteenths, with confidence 1. The hits are on its steps.
- **A filtered clap sometimes gets a second cut.** With four bursts 12 ms apart at one gain, and the noise band-passed twice at 1 kHz with a Q of 1, 9 in 1,000 did, 8 of them by sensitivity 85. Such bursts nearly always differ by over 3 dB by chance, which is README.md's limit. With white noise none did.
- **A grid can have `loop_beats` and a tempo that doesn't keep the loop's length.** Two bars at 120 bpm that are 100 frames short, with a range of exactly 120, get 8 beats at 120. Rendered at those, 176,300 frames become 176,400.
- **Soft hits under tails are missed in ordinary dry grooves,** as README.md warns. About 1 in 9 drawn grooves had a hit missed or misplaced. Those that I looked at lost a soft hit one step after a snare.

### What else was tried, with no bug found
All the sound was synthesized.
- Rendering: 5,000 drawn patterns against a model written for this review, with 1 to 3 channels, one-frame slices, wrapping, shared frames, fades from none to longer than the loop, and gains up to 4. The samples, the reasons and the named notes all matched. Bad gains were refused.
- Grids: 1,500 drawn grooves, trimmed or not, with the tempo known or not. Also swing, shuffles, sparse hits, both ends of the range, and takes of up to 300 bars.
- Hits: rates from 8 to 384 kHz, offsets, channels out of phase or one of eight, huge and tiny samples, empty and silent recordings, rolls, flams, notes that stop dead, and held, detuned and filtered basses.
- Size: an hour of stereo took 0.5 s, and the largest output about 2 s.
- The demo: a file that's empty, cut short, reached through a link, or saved over itself.
