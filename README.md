# slicer
slicer is a package for Stet programs whose users drop in a drum loop and rearrange its hits. It finds each hit, cuts at a quiet point just before its attack, and suggests a beat grid. It can then play the slices in a new order or at a new tempo.

It works on samples that you pass in, and uses no files, clock or network. It does use idle cores, and its answers are the same on any number of them.

It's [proved](#whats-proved) that the slices give back every sample, that raising the sensitivity only adds cuts, that cuts keep a minimum gap, and that silence gets none. That the cuts and the grid match what was played is [only tested](#whats-only-tested), on synthesized sound, and has [limits](#where-it-can-be-wrong).

## An example
This program makes a bar of four drums, slices it, finds its grid and rearranges it. To run it from this folder, use `stet run demo/example.stet`.

```stet
import math { tau }
import slicer

const rate = 44_100

fn main() {
  // This is one bar at 120 bpm, in mono. Your own samples go from -1 to 1, and are interleaved.
  samples = drum(60.0) + drum(200.0) + drum(90.0) + drum(400.0)
  recording = slicer.Recording.new(samples, channels: 1, sample_rate: rate)
  analysis = slicer.analyze(recording)
  for slice in analysis.slices(sensitivity: 85) {
    Console.print("a slice from frame {slice.start} to {slice.end}")
  }

  grid = analysis.suggest_grid() else return Console.print("too few hits for a grid")
  beats = grid.loop_beats else return Console.print("not a whole number of beats")
  Console.print("{beats} beats at {grid.tempo} bpm, with {grid.steps_per_beat} steps a beat")

  // Swap the second and third slices, and slow the loop down. The notes keep their beats.
  var pattern = analysis.pattern(sensitivity: 85, beats: beats)
  if pattern.notes.size >= 3 {
    pattern.notes.edit_two(1, 2, (a, b) => swap(edit a.slice, edit b.slice))
  }

  output = slicer.render(recording, pattern, tempo: 100.0)
  starts = pattern.notes.map(note => note.slice.start)
  Console.print("{output.size} samples at 100 bpm, from the slices at {starts}")
}

// Returns half a second of a tone that dies away.
fn drum(hz: F64) -> List<F32> {
  List.filled_by(rate / 2, frame => {
    seconds = F64(frame) / F64(rate)
    F32(0.8 * (tau * hz * seconds).cos() * (-seconds / 0.05).exp())
  })
}
```

It prints:

```text
a slice from frame 0 to 21867
a slice from frame 21867 to 44045
a slice from frame 44045 to 66028
a slice from frame 66028 to 88200
4 beats at 120 bpm, with 4 steps a beat
105840 samples at 100 bpm, from the slices at [0, 44045, 21867, 66028]
```

To use the package in your own project, run `stet add PATH/TO/THIS/FOLDER audio/slicer` there, and write `import audio/slicer` in place of `import slicer`.

## The calls
A frame is one sample of each channel. Positions are in frames, so they also apply to your own 16-bit or 24-bit copy of the sound.

| Call | What it does |
|-|-|
| `Recording.new(samples, channels, sample_rate)` | Borrows the samples, and finds their `peak`, which is the loudest one's magnitude. It fails on a partial frame, a sample that's NaN or beyond ±1e9, or a rate outside 1 to 384 kHz. |
| `analyze(recording, options)` | Finds and ranks every cut. The options are `min_gap` (30 ms) and `silence` (0.001, or -60 dBFS). |
| `analysis.cuts(sensitivity)` | Returns the cuts at a slider position, from 0 (none) to 100 (all). 85 is a good start. Each has its `frame`, its hit's `attack`, a `strength` up to 1, and the `min_sensitivity` at which it appears. |
| `analysis.slices(sensitivity)` | Returns the slices, each with a `start`, an `end` and its `cut`. Whatever comes before the first cut is a lead-in, which is a slice with no cut. |
| `recording.between(start, end)` | Returns a slice's samples, without a copy. |
| `analysis.suggest_grid(range)` | Returns a grid that's fitted to all of the cuts. The range is 70 to 180 bpm unless you pass one, such as `TempoRange { slowest: 80.0, fastest: 100.0 }`. |
| `grid.position_of(frame)` | Returns the nearest `beat` and `step`, and an `offset` that says how many frames late the frame is. |
| `grid.frame_of(beat, step)` | Returns the frame where a step falls. |
| `analysis.pattern(sensitivity, beats)` | Returns the loop's own pattern, with a note for each slice at its attack's exact time. `beats` is the recording's length, which is a grid's `loop_beats` or your own count. |
| `render(recording, pattern, tempo, fade)` | Plays a pattern at 20 to 999 bpm, and returns samples with the recording's channels and rate. The fade is 5 ms unless you pass one, and `0s` turns it off. |

## Grids
A `Grid` has a `tempo`, `steps_per_beat` (4 or 3) and a `confidence`. If the recording is a whole number of beats, it has `loop_beats` too, and beat 0 is at frame 0. Otherwise beat 0 is the first hit's beat.

An exact loop is 1, 2, 4 or 8 bars of 4/4 at a tempo in the range, with every hit within 3 ms of its sixteenths.
- An exact loop's grid has `loop_beats`, and has every hit within 10 ms of a step.
- Fewer than three hits get no grid, even in an exact loop.
- A swung loop that's also exact at a faster tempo in the range gets that tempo. A narrower range gets its own back.

## Patterns
A `Pattern` has a length in whole `beats`, and `notes` in any order. A `Note` has a `slice`, a `time` in beats and a `gain` from 0 to 4, which is 1 by default. It holds the slice itself, so the slider never changes a pattern.
- The output is as long as the beats, to the nearest frame, and they divide it evenly. It's a loop, so what falls off one end wraps round to the other.
- `slice.attack()`, which is the start of a slice with no cut, lands on the frame nearest to its note's time. The run-up plays before that. Slices keep their pitch and speed.
- One slice sounds at a time, until it runs out or the next starts. It's never cut short before halfway between their attacks: the next one loses its start instead.
- What's played of a slice fades in and out, but never on the attack's own frame. So a slice whose attack is at its start, such as a lead-in, has no fade-in.
- There's no fade where the sound carries straight on, with no gap, at the same gain and with the recording's next frame.
- A gain of 4 is about 12 dB up, which brings out a ghost note. But the output is never louder than the recording's `peak`, so a note that's raised past that is refused, and never clipped or turned down. Only what's played counts, after its fades.
- A slice holds whatever was still ringing. So an earlier hit's tail in a ghost note's slice limits how far it can be raised. And a loop that's slowed down can play such a tail in a run-up, after a gap.

A bad pattern fails with a `Refusal`. That has a `reason`, and the indexes of the `notes` that are at fault for it.

| Reason | What's wrong |
|-|-|
| `:bad_length` | The pattern has less than one beat. |
| `:too_long` | The output would have over 500 million samples, counting every channel. |
| `:bad_time` | A time isn't at least 0 and less than the pattern's length. |
| `:bad_gain` | A gain isn't from 0 to 4. |
| `:bad_slice` | A slice is empty, or doesn't lie within the recording. |
| `:bad_attack` | A slice's attack is outside it, and so couldn't be heard. |
| `:same_frame` | Notes land on the same frame at this tempo. |
| `:too_loud` | A raised note would play a sample that's louder than the recording's loudest. |

## The demo
The demo is a command that slices a WAV file.

    stet build demo/main.stet -o tmp/demo
    tmp/demo                            # lists the slices of a built-in beat
    tmp/demo loop.wav 85 reversed.wav   # lists a file's slices, and saves them in reverse order

The demo takes a WAV file whose data size is 0 for an empty one, and saves it as empty, even over the original.

## How it works
Each stage is a module in stages/.
1. **bands** filters the sound into eight bands, with a SIMD lane for each band of two channels, and measures their power each millisecond. Its filters start from each channel's constant offset, which **offsets** finds, so they add no click to frame 0.
2. **rises** compares each band with its recent peak, and keeps each millisecond's reading in **curves**. Its windows use SIMD too.
3. **onsets** compares the total rise with a moving threshold. A hit's strength is the sound that it adds. It asks **repeats** whether a rise is only a later part of a clap or a buzzy note, which shows in the shape of the treble. It asks **rings** whether a hit has only lifted the last one's ring.
4. **placement** backs each cut up, by at most 10 ms, to a point that's quiet in every channel.
5. **ranking** enforces the minimum gap once, strongest hit first, so the slider only picks from a fixed list.
6. **pulse** searches for the tempo, passing over guesses that an upper limit shows can't win. **grid** then has **fitting** fit it to all the hits, **feels** choose its steps, and **loops** decide whether the recording is a loop.

**scan** takes the recording through the first four stages, a quarter of a second at a time. One core filters a block while another looks for hits in the block before.

To render, **patterns** checks a pattern and turns its beats into frames. **playback** settles each join between two notes, and copies their sound in order. It tests a raised note's loudness as it's copied.

## Speed and memory
bench/ takes in a made-up sample library, of 1,000 loops and ten five-minute takes. It checks and analyzes each recording, places its cuts on a grid, and slices it at 20 sensitivities. It prints the time of each step, and a checksum of the answers.

    stet build bench/main.stet -o tmp/bench
    tmp/bench 3   # three rounds

| On a shared Xeon | The library, which is 3.3 hours of sound |
|-|-|
| Four cores, with AVX-512 | 1.3 s |
| One core (`STET_CORES=1`), which takes the least CPU time | 1.5 s |
| Four cores, with only AVX2 | 1.8 s |

Checking and analyzing 8 seconds of 48 kHz stereo takes about 1 ms, and an hour takes 0.5 s. A loop's grid takes about 0.1 ms, and moving its slider about a microsecond. Analysis needs about 60 KB to work in, and beyond that only the hits take memory.

bench/render.stet times rendering beside a plain copy. 8 seconds of 48 kHz stereo take about 0.25 ms on one core. That's up to 1.2 times the copy if every join fades, 1.4 times if every note is turned up too, or 2.4 times with fades of 50 ms. The largest output is 2 GB, and takes 1 to 4 s with a million notes. Beyond the output, only the notes take memory.

## What's proved
These hold for every recording, options, sensitivity, pattern, tempo and fade (proved.stet, and the claims in slicer.stet and stages/). They assume that Stet's own libraries work, and that memory doesn't run out.
- No call panics, apart from the caller's mistakes that are checked at run time (below). Checking, analyzing, slicing, suggesting a grid, making a loop's pattern and rendering always end.
- `Recording.new` accepts every valid recording, and refuses every other. A sample that it blames is the first bad one, and `peak` is exactly the loudest sample's magnitude.
- Playing the slices in order gives back every sample exactly. The slices start at frame 0 and at the cuts, and none is empty. A slice's `cut` is the one at its start, and is none only if there's no cut there.
- `cuts(s)` is exactly the cuts whose `min_sensitivity` is at most `s`, and there are none at 0. So raising the sensitivity keeps every cut that was there, unchanged.
- No two cuts are closer than the minimum gap.
- A recording with no sample above the silence level has no cuts. In any other, such a sample follows each cut within 34 ms.
- A cut is at its `attack`, or at most 10 ms before it.
- A sound that comes out of silence is never taken for the click of a stop, however short it is. That's if it begins, and gets to three times the silence level, within 4 ms of where the detector notices it, and that level is from 1e-20 to 1e9. That the detector notices it is only tested.
- There's a grid exactly if there are three cuts or more at sensitivity 100, and its tempo is in the range that was asked for. A position's `offset`, added to the `frame_of` its beat and step, gives back the frame.
- Whenever a grid has `loop_beats`, its beat 0 is at frame 0.
- A rendered loop is as long as its beats, to the nearest frame. Each note's attack is on the frame nearest to its time, in every channel, at exactly its gain. A length or a time that's almost exactly halfway between two frames may go to either.
- A loop's own pattern, at any tempo that keeps its length, gives back every sample exactly, if there are at most 500 million. The grid's `tempo` isn't proved to keep that length, and may not if it's at an end of your range, even with `loop_beats`.
- No rendered sample is louder than the recording's loudest. For a raised note, that's because the rule is checked on every call.
- Leaving `:too_loud` aside, every pattern with a fault from the table above is refused, and no other is. The reason that's given is true of it, and exactly the notes at fault for that reason are named.
- `:too_loud` is only given if nothing else is wrong. It names at least one note. Each has a gain above 1 that takes some sample of its slice past the peak. That this sample would really be played is only tested.

One more is proved **provided that the filters never give a NaN**, which is only tested.
- The fast detector finds exactly the hits that a slow, plain model of it does (models/hit_model.stet). At sensitivity 100, each of those hits has a cut, or there's another cut within the minimum gap of it. There are no other cuts.

Nothing proves that the model's hits are the ones that you hear. Nor would that proof catch a mistake in the code that the two share: the filters' coefficients, the offset that they start from, the length of the detector's time step (a hop), the sum in its threshold, and the rules for claps, buzzy notes and rings (stages/repeats.stet and stages/rings.stet).

## What's checked at run time
A caller's mistake panics: `between` with frames that are out of order or beyond the recording, or a value outside its type. That's a sensitivity outside 0 to 100, a negative frame, a gap or a silence level that isn't positive, a negative fade, a tempo outside 20 to 999 bpm, or a tempo range that's backward. Convert a user's input with a call such as `Sensitivity.of` or `Tempo.of`.

To prove that your own use can't panic, put `claim never panics` on the function that calls the package. A `must not panic` in your program is refused, since it doesn't get through the guards that rest on the package's claims.

## What's only tested
- That the hits are the ones that were played, that a clap or a held note gets one cut and a roll one for each hit, how near `attack` is to the true one, how quiet a cut is, and that the hits fall on the grid. The tests use two synthesized kits. One is dry and exact, and the other has rooms, distortion, loose timing and tails that carry over the loop's start (sounds/live.tests). **No real recordings have been tried.**
- That a lone hit gets one cut wherever it starts, that a cymbal gets one for each hit, and that an offset gets none.
- The strengths, on frame 0 too, where each cut appears on the slider, and that the stronger of two close hits gets the cut.
- That a grid's `tempo` is the one that was played, that its steps are spaced at that tempo, and that `position_of` gives the nearest step.
- Which recordings get `loop_beats`, and that it and `confidence` are right. That includes the rule for exact loops, and that `steps_per_beat` suits more of the hits.
- What's rendered between the attacks of an edited pattern, or at a new tempo: where each slice starts and stops, the wrapping, the silence and the fades. They're compared with a plain version (plain/plain_render.tests).
- That `:too_loud` names every note that's too loud, and none whose loud part is cut off or faded enough. That's compared with the same plain version.
- That the tempo search gives exactly the answer of scoring every guess (plain/plain_pulse.tests).
- That each filter passes its own band, and never gives a NaN. The tests check that the filters are stable at every allowed rate, and try the most extreme samples.

## Where it can be wrong
The commonest come first, as far as synthesized sound can show.

### A hit gets no cut
- A soft hit under a louder one's tail can be missed.
- A room that rings for over half a second hides some soft hits, and a hall can hide a loud one.
- A hit that's less than about 8 dB above the silence level can be missed, or 17 dB if it's in one of eight channels. A very short one needs more, and the most if it's a single sample: its peak has to be 25 dB above at rates up to 48,000 Hz, and 6 dB more each time that the rate doubles. Lower `silence` for a quiet recording.
- A roll's hits can be missed if they're less than about 37 ms apart, or 55 ms for a drum that rings as a snare does, whatever the minimum gap. From 8,000 Hz up, a roll of ticks that are 40 ms apart loses at most one cut in 40.
- A hit within about 35 ms of another, or of the end of a buzzy note, can be taken for a buzzy note's cycle unless it's about twice as loud in some band. So a roll that fast may get only its first cut. A roll over a buzzy note that has about as much treble can lose cuts too.
- At 44,100 Hz and up, a cymbal's hit gets its own cut if it's at least 100 ms after the last, and lifts the ring by 3 dB or more. Noise wavers, so right at both limits about one in 1,000 is still missed, or one in 20 if the ring dies away by a factor of e in only 80 ms. It needs more of a lift if another hit, a choke or the recording's end is within 92 ms of it.
- The minimum gap is between cuts, which back up by different amounts. So hits that are slightly further apart than it can lose one.
- A hit that chokes a note can be missed if it's over 36 dB quieter than that note.

### The tempo is wrong, or hits are off the grid
- The grid can be at half, double, 2/3 or 4/3 of the true tempo. Unless the loop is exact, it can be at other ratios too, and leave hits off the grid. That's mostly if the loop isn't trimmed, has only one bar or isn't in 4/4, and a narrower range mends it. `confidence` says how well the hits fit the steps, and doesn't detect a wrong tempo.
- The grid has one tempo, and doesn't follow a drummer who speeds up.
- A hit that gets no cut can be off any grid.
- A tail that's ringing at the start can pull a short untrimmed take's grid off its hits.
- A swung loop gets a multiple of its tempo if that's in the range, and has the swung hits on its sixteenths. In the default range, that takes a swing of half a step, at 90 bpm or less. In a range that reaches four times the tempo, a swing of a quarter of a step does it too.
- The tempo is chosen from eight seconds of hits, so it's arbitrary if they're further apart than that. After a break of many bars, the grid can miss a loose drummer's hits.

### There's a cut with no hit
- A tail that's ringing when the recording starts gets a cut, and so does steady noise above the silence level.
- Later on, such noise gets a few faint cuts, high on the slider. So, rarely, do the overlapping tails of a kick roll.
- Detuned sawtooths can get such cuts as their edges line up, and so can a note with a deep tremolo. About one in 20 does: of 300 draws of each, 17 and 13 did. The share depends on the sound, and was up to one in 5 in another trial of sawtooths.
- A sound that takes over 24 ms to swell can get a second, weaker cut on its way up.
- A clap can get a second cut if its bursts differ by over 3 dB, or if it's under another hit's loud tail.
- A buzzy note below 30 Hz can get a cut for each cycle. One below 40 Hz can get a faint cut where it comes out from under a louder hit or a hiss.

### The beat, the steps or the loop's length is wrong
- An untrimmed take, or any recording that isn't whole bars at the suggested tempo, can get its beat on the wrong step, even if it starts on a beat. `confidence` doesn't detect that.
- Whole bars that were cut on an off-beat are taken to start on a beat.
- A loop that starts with a rest gets no `loop_beats` if the steps that fit its hits miss its start, as they can if its main hits are swung sixteenths, or are few and loose. Give `pattern` your own count of its beats.
- A loose take whose ends are within about 20 ms of beats, or of steps that are whole bars apart, can be taken for a loop, and get a grid that's that far off.
- A take with the heaviest swing, of about a third of a step, can get triplets if it isn't whole bars and its beat is put on a swung sixteenth. Triplets that never play a beat's last step can be taken for swung sixteenths.

### A cut or its attack is late or early
- If a soft hit under a louder one's tail has a slow attack, as a shaker or a pure bass note does, the cut can land several milliseconds into it.
- Heavy clipping can put a cut several milliseconds late.
- If a tail or noise gets a cut at the recording's start, a hit in the next 24 ms shares that cut, so its `attack` can be that much early.
- Of the cymbal hits that only lift the last one's ring, about one in 100 has its `attack` over 4 ms off.
- Under another hit's loud tail, a clap can have its cut at a later burst.
- A buzzy note below 40 Hz that starts softly can have its cut up to a cycle late, or a second one there if it lasts only a cycle or two.

### A strength is wrong
- Within about 50 ms of another hit, one that's less than four times as loud can get the lower strength, and so lose the cut if the gap is too long for both.
- A recording that's sounding at both ends may not show its offset, which then adds to the strength of a hit on frame 0. The other way round, a low note on its frame 0 can be taken to start from an offset, if a louder hit follows within 70 ms.

### `render` refuses a slice that the analysis gave
- With a minimum gap of 10 ms or less, a cut can back up past another's attack, and leave a sliver that ends before its own. `render` refuses that slice unless its `cut` is set to none, as it is in a loop's own pattern.

### A time is shorter than this page says
- The detector's times are counted in hops of a whole number of frames, so those stated here shrink at rates from 1,001 to 1,999 Hz, by up to half. They shrink less at higher rates that aren't whole kHz, and by 0.2% at 44,100 Hz. The minimum gap is exact at any rate.
