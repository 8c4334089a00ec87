# Reviews

## 2027-01-08, at 8c47472
Two bugs, both in the analysis. Unless it says otherwise, each input is mono at 44,100 Hz, with the default options and tempo range, at sensitivity 100. `kit` is demo/kit.stet.

### Bugs
**1. A cymbal that's played steadily loses most of its cuts.**
- Input: `kit.Pattern { tracks: [(:crash, "xxxxxxxxxxxxxxxx")], tempo: 120.0 }.play(44_100)`. That's one dry bar of 16 equally loud hits, 125 ms apart.
- Right answer: 16 cuts, and a loop of 4 beats. SPEC.md says that it finds each hit, and so do rules 5 and 9. README.md excuses a roll under 55 ms for a ringing drum, a soft hit under a louder one, and a long room. This is none of those.
- What it did: 4 cuts, with attacks at 0, 5,588, 27,896 and 44,220, and a grid at 119.67 bpm with no `loop_beats`. At 140 bpm it gave 2 cuts and no grid.
- It also happens if each hit chokes the last, as an open hi-hat's do. After 100 ms of silence, take 16 hits 2,756 frames (62.5 ms) apart, each white noise times 0.3 e^(-t / 150 ms) until the next. Each is 3.6 dB over the tail before it. Ten draws got 1 to 5 cuts. With 5,512 frames and 300 ms, they got 5 to 9.

**2. A hit on the recording's first frame is ranked far too strong, and can outrank one that's 10 dB louder.** A trimmed loop usually has a hit there. It shows in bright sounds whose first sample isn't near 0, such as the kit's hats, and hardly at all in kicks and snares.
- Input: 88,200 frames, with a tick at frame 0 and every 11,025 after it. A tick is cos(2π · 8,000 t) · e^(-t / 15 ms) times its level, for 200 ms. The first has a level of 0.15, and the other seven have 0.5.
- Right answer: the first is the weakest, and the last to appear on the slider, since strength is how much sound a hit adds (NOTES.md). With one frame of silence put in front, the program agrees: the first has 0.55 and appears at 27, and the rest have 0.98 to 1.
- What it did: the soft tick has strength 1, and is the only cut at sensitivities 1 to 3. The loud ones have 0.91 to 0.93.
- With all eight at 0.5, the other seven have about 0.5 and appear at 29 or 30, where they should at 1 or 2. `kit.Pattern { tracks: [(:hat, "x.x.x.x.x.x.x.x.")], tempo: 120.0 }` gives its later hats 0.69 to 0.75, but 0.91 to 1 after a frame of silence.

### For the owner to decide
These could have been wanted, or are near a limit that README.md gives, but could hurt a user.
- **A ghost note just after a kick can't be turned up far.** Its slice holds the kick's tail, which is raised too. Take the kit's kick at frame 0 with a gain of 0.05, and its snare 20 dB down at 3,802, a sixteenth later, in four beats at 174 bpm. The snare's note is allowed 2, and is refused as `:too_loud` at 3 and 4, though the recording peaks at only 0.056. This is the ticket's own use, so it bears on NOTES.md's open question, which says that such a ghost note can have the full 4.
- **Hits that are further apart than the minimum gap can lose cuts,** since the gap is between cuts, which back up by different amounts. A bar of the kit's kicks on the beats and hats on the sixteenths, at 120 bpm, has 16 hits 125 ms apart. A gap of 120 ms leaves 12 cuts.
- **The tempo can also be 3/2 or 3/4 of the true one,** which README.md doesn't list. After 9,667 frames of silence, one bar of the kit's triplets at 96 bpm (kick `x......x...x`, snare `...x.....x..`, hat `xooxooxooxoo`) gets 144 bpm in sixteenths, with confidence 1. The hits are on its steps.
- **A filtered clap sometimes gets a second cut.** With four bursts 12 ms apart at one gain, and the noise band-passed twice at 1 kHz with a Q of 1, 9 in 1,000 did, 8 of them by sensitivity 85. Such bursts nearly always differ by over 3 dB by chance, which is README.md's limit. With white noise none did.
- **A grid can have `loop_beats` and a tempo that doesn't keep the loop's length.** Two bars at 120 bpm that are 100 frames short, with a range of exactly 120, get 8 beats at 120. Rendered at those, 176,300 frames become 176,400.
- **Soft hits under tails are missed in ordinary dry grooves,** as README.md warns. About 1 in 9 drawn grooves had a hit missed or misplaced. Those that I looked at lost a soft hit one step after a snare.

### What else was tried, with no bug found
All the sound was synthesized.
- Rendering: 5,000 drawn patterns against a model written for this review, with 1 to 3 channels, one-frame slices, wrapping, shared frames, fades from none to longer than the loop, and gains up to 4. The samples, the reasons and the named notes all matched. Bad gains were refused.
- Grids: 1,500 drawn grooves, trimmed or not, with the tempo known or not. Also swing, shuffles, sparse hits, both ends of the range, and takes of up to 300 bars.
- Hits: rates from 8 to 384 kHz, offsets, channels out of phase or one of eight, huge and tiny samples, empty and silent recordings, rolls, flams, notes that stop dead, and held, detuned and filtered basses.
- Size: an hour of stereo took 0.5 s, and the largest output about 2 s.
- The demo: a file that's empty, cut short, reached through a link, or saved over itself.

## 2027-01-08, at 604d1dd
A second look at the same code, where the first review didn't go. Its two bugs are still open. There are four more: one in finding hits, and three in the grid. The defaults are as above.

### Bugs
**1. A short, clean hit in silence gets no cut if it starts on an unlucky frame.** A click track can lose every cut.
- Input: 192,000 frames at 48,000 Hz, with eight metronome beeps, at frame 4,843 and every 24,000 after it. A beep is 0.1 sin(2π · 1,000 t) for 240 frames (5 ms), and the rest is 0.
- Right answer: 8 cuts and a grid at 120 bpm, by rules 5 and 6. Each beep is alone, and 40 dB over the silence level, so none of README.md's limits applies. With the first beep at 4,842 or 4,844, the program gives that answer.
- What it did: no cuts, and no grid.
- Loud hits are lost too. In a second of silence at 44,100 Hz, 220 frames of a 1 kHz square wave at ±0.8 get no cut if they start at frame 4,443, and one at 4,442 or 4,444.
- The softer the hit, the more frames are unlucky. At 44,100 Hz, 64 such beeps (220 frames each) at a level of 0.03, 22,050 frames apart from frame 0, get 59 cuts. Clicks of noise and rim-like pings that die away within 10 ms are lost in the same way.

**2. A loop can get sixteenths when it's all in triplets, or triplets when it's nearly all straight.** Giving the exact tempo doesn't mend it.
- Input: `kit.Pattern { tracks: [(:hat, ".".repeat(48) + "x.o".repeat(16)), (:kick, "x.....x....."), (:snare, "...x.....x..")], tempo: 120.0, steps_per_beat: 3 }.play(44_100)`. That's eight bars of kick and snare on the beats, with shuffled hats from bar 5.
- Right answer: 3 steps a beat, by rule 6. Every hit is on a triplet, and none is on a sixteenth between the beats. With the hats in bars 1 to 4 instead, the program gives 3, with confidence 1. README.md's limits allow a wrong tempo or beat, but not the wrong steps at the right tempo.
- What it did: 4 steps a beat, with confidence 0.94. All 16 shuffled hats are given as last sixteenths that are 42 ms early. With twelve bars of hats (`"x.o".repeat(48)`), 48 of the 112 hits are off the grid, and confidence is 0.91.
- The other way round: join twelve bars of `kit.rock(120.0)`, two bars of a triplet fill (snare `xxx`, kick `x..`), and two more of the rock beat. That gets 3 steps a beat, which puts 70 of its 150 hits off the grid, most by 83 ms. Sixteenths would miss only 16.

**3. A take that starts exactly on a beat can get every beat on the off-beat, if a little of its tail is left on.**
- Input: twelve bars at 120 bpm. The first four have only hats, `x.o.x.o.x.o.x.o.`. The other eight have kick `x..x....x.x...x.`, snare `....x.....o.x...` and hat `..x...x...x...x.`. Mix them with `kit.render(p.notes(44_100), p.frames(44_100) + 4_410, 44_100)`, which adds 100 ms at the end.
- Right answer: beat 0 at frame 0, with the snare on beats 2 and 4, which the program gives without the extra 100 ms. README.md allows a beat on the wrong step only for a recording that starts between beats or with a rest. This starts with an accent on the beat.
- What it did: `frame_of(0)` is -11,042, and the first hit is at beat 0, step 2, so every position is an eighth note out. Confidence is 1, and giving the exact tempo doesn't mend it. Of 300 drawn takes with a plain intro and a tail, 3 had their beat on the wrong step.

**4. An exact, trimmed bar can get a tempo that has nothing to do with its own.**
- Input: `kit.Pattern { tracks: [(:kick, "x..x..x.x..x..x.")], tempo: 174.0 }.play(44_100)`.
- Right answer: 174 bpm and a loop of 4 beats, by rule 6, or one of the ratios that README.md lists. The same bar is right at 150, 160 and 170 bpm.
- What it did: 126.87 bpm, with no `loop_beats`, and two of the six hits over 30 ms off its steps. Confidence is 0.69, which is some warning, and giving the exact tempo mends it.

### For the owner to decide
- **Slowing a loop down can put a thump before a soft hit.** A run-up holds the tail of the hit before, and is now played after a gap. Render the own pattern of one bar at 120 bpm (kick `x...x...x...x...`, hat `.o...o...o...o..`, sensitivity 85) at 90. After 40 ms of silence, the first hat has 4 ms of the kick's tail before it, which peaks at 0.12. The hat itself peaks at about 0.04. That follows the rules for run-ups.
- **A short hit needs more than README.md's 8 dB over the silence level.** Noise that dies away by a factor of e in 5 ms needed 12 dB, and a one-sample click needed 23 dB.
- **A loop's own pattern can be refused at double speed.** Take the first 96,001 frames of two bars of the kit's snare on the beats, at 120 bpm and 48,000 Hz, as from an export that's one frame too long. The last frame gets a cut. As four beats at sensitivity 85, it renders at 239 bpm, and is refused as `:same_frame` at 240.
- **The demo takes a WAV whose `data` size is 0 for an empty one,** though the sound follows, as when a recorder was interrupted. It exits with 0 and saves an empty file. Saved over itself, a file of 176,444 bytes became 44.

### What else was tried, with no bug found
All the sound was synthesized.
- Its own output: six loops rendered at 60 to 160 bpm and analyzed again kept their number of cuts. A bar repeated up to 16 times kept its cuts and its tempo.
- Hits: long 808s, beating and swept toms, a cowbell, driven and 8-bit drums, releases of 1 to 50 ms, swells, reversed drums, mains hum, and a recording that ends inside a hit. Ringing filtered noise sometimes got a few extra cuts, nearly all faint.
- Options: gaps from a microsecond to far beyond the recording, silence levels down to 1e-30, the sound and that level scaled together, and 1 to 4 cores.
- Grids: 14 common patterns of 1 to 6 bars at six tempos, which were all right when the tempo was given. Also 3/4, 5/4, 6/8 and 7/8, and 480 untrimmed takes, half of them with a hiss above the silence level.
- Time: 26 million samples of noise, subnormals or an offset, at 1 kHz, or in 441,000 channels. None took over 2.2 s.
- README.md's example, in a new project through `stet add`. The demo with 24-bit extensible and 32-bit files, a WAV inside another's chunk, a NaN, a pipe, and a name that isn't UTF-8.
