// The package's rules, stated with only the calls that its users make. This file is only here for
// its proofs, and users can't import it.

import ./models/hit_model
import ./slicer { Analysis, Fade, Options, Pattern, Recording, Refusal, Sensitivity, Tempo }
import ./stages/patterns

// Playing the slices in order gives back every sample.
pub fn play_slices(recording: Recording, options: Options, sensitivity: Sensitivity) -> List<F32> {
  claim identical(result, recording.samples)

  slices = slicer.analyze(recording, options).slices(sensitivity)
  var played = List<F32>()
  for index, slice in slices {
    invariant identical(
      played,
      recording.samples[
        ..(if index == 0 { 0 } else { slices[index - 1].end }) * recording.channels
      ],
    )

    played.extend(recording.between(slice.start, slice.end))
  }

  played
}

pub proof fn raising_the_sensitivity_keeps_every_cut(
  analysis: Analysis,
  low: Sensitivity,
  high: Sensitivity,
) {
  require low <= high

  claim every cut in analysis.cuts(low) {
    any kept in analysis.cuts(high) { identical(kept, cut) }
  }
}

// The slider has exactly the cuts whose `min_sensitivity` it has reached, and none at 0.
pub proof fn a_cut_appears_at_its_min_sensitivity(analysis: Analysis, sensitivity: Sensitivity) {
  claim identical(
    analysis.cuts(sensitivity),
    analysis.cuts(100).filter(cut => cut.min_sensitivity <= sensitivity),
  )
  claim analysis.cuts(0).is_empty()
}

pub fn cuts_keep_the_gap(
  recording: Recording,
  options: Options,
  sensitivity: Sensitivity,
) -> List<slicer.Cut> {
  claim every j in 0..result.size {
    every i in 0..j {
      (result[j].frame - result[i].frame) * 1_000_000
        >= options.min_gap.micros() * recording.sample_rate
    }
  }

  slicer.analyze(recording, options).cuts(sensitivity)
}

// A silent recording has no cuts. In any other, sound follows each cut within 34 ms, so a silent
// stretch has none either, apart from the lead-up to the hit that ends it.
pub fn silence_gets_no_cuts(
  recording: Recording,
  options: Options,
  sensitivity: Sensitivity,
) -> List<slicer.Cut> {
  claim if recording.samples.all(sample => sample.abs() <= options.silence) { result.is_empty() }
  claim every cut in result {
    any i in 0..recording.samples.size {
      recording.samples[i].abs() > options.silence
        and cut.frame * recording.channels
          <= i
          < (cut.frame + 34 * recording.sample_rate / 1000) * recording.channels
    }
  }

  slicer.analyze(recording, options).cuts(sensitivity)
}

pub fn cuts_are_just_before_their_attacks(
  recording: Recording,
  options: Options,
  sensitivity: Sensitivity,
) -> List<slicer.Cut> {
  claim every cut in result { 0 <= (cut.attack - cut.frame) * 100 <= recording.sample_rate }

  slicer.analyze(recording, options).cuts(sensitivity)
}

// Finding nothing would meet the claims above. This one says that each of the model's hits has a
// cut at it, or nearer than the minimum gap, and that there are no other cuts.
pub fn every_hit_gets_a_cut(recording: Recording, options: Options) -> List<slicer.Cut> {
  spec hits = hit_model.hits(recording, options.silence)
  spec applies = hit_model.applies(recording, options.silence)

  claim if applies {
    every hit in hits {
      any cut in result {
        (cut.frame - hit.frame).abs() * 1_000_000 < options.min_gap.micros() * recording.sample_rate
      }
    }
  }

  claim if applies {
    every cut in result {
      any hit in hits { cut.frame == hit.frame and cut.attack == hit.attack }
    }
  }

  slicer.analyze(recording, options).cuts(100)
}

// Whenever a grid gives a loop's length in beats, its beat 0 is at the loop's first frame.
pub proof fn a_loop_starts_on_beat_0(grid: slicer.Grid) {
  claim grid.loop_beats is none or grid.frame_of(0) == 0
}

// The output is as long as its beats, to the nearest frame. Each note's attack is on the frame
// that's nearest to its time, in every channel, with nothing but its gain applied.
pub fn every_note_is_heard(
  recording: Recording,
  pattern: Pattern,
  tempo: Tempo,
  fade: Fade,
) -> List<F32> {
  spec channels = recording.channels
  spec length = nearest(F64(pattern.beats) * F64(60 * recording.sample_rate) / tempo)

  claim if succeeds {
    1 <= length and result.size == length * channels <= 500_000_000
  }

  claim if succeeds {
    every note in pattern.notes {
      frame = nearest(note.time * F64(length) / F64(pattern.beats)) % length
      attack = note.slice.cut?.attack else note.slice.start
      every channel in 0..channels {
        identical(
          result[frame * channels + channel],
          recording.samples[attack * channels + channel] * note.gain,
        )
      }
    }
  }

  slicer.render(recording, pattern, tempo, fade)
}

// A loop's own pattern gives back every sample, at any tempo that keeps its length.
pub fn play_own_pattern(
  recording: Recording,
  options: Options,
  sensitivity: Sensitivity,
  beats: Int,
  tempo: Tempo,
  fade: Fade,
) -> List<F32> {
  spec length = nearest(F64(beats) * F64(60 * recording.sample_rate) / tempo)

  claim if beats >= 1
      and length == recording.frames
      and 1 <= recording.samples.size <= 500_000_000 {
    succeeds and identical(result, recording.samples)
  }

  pattern = slicer.analyze(recording, options).pattern(sensitivity, beats)
  slicer.render(recording, pattern, tempo, fade)
}

pub fn nothing_gets_louder(
  recording: Recording,
  pattern: Pattern,
  tempo: Tempo,
  fade: Fade,
) -> List<F32> {
  claim if succeeds {
    every peak: F32 {
      if peak >= 0.0 and recording.samples.all(sample => sample.abs() <= peak) {
        result.all(sample => sample.abs() <= peak)
      }
    }
  }

  slicer.render(recording, pattern, tempo, fade)
}

// A pattern is refused if it's bad, for a reason that's true of it. A good one is only refused for
// raised notes that would take some of their slices' samples past the recording's peak.
pub fn only_bad_patterns_are_refused(
  recording: Recording,
  pattern: Pattern,
  tempo: Tempo,
  fade: Fade,
) -> List<F32> {
  spec frames = (F64(pattern.beats) * F64(60 * recording.sample_rate) / tempo).round()
  spec allowed = frames.to_int(0, 500_000_000 / recording.channels)

  claim if pattern.beats < 1 {
    fails Refusal { reason: :bad_length, .. }
  } else if allowed is some(length) {
    if fails Refusal(refusal) {
      if refusal.reason == :too_loud {
        patterns.is_faultless(pattern, recording.frames, length)
          and names_only_loud_notes(refusal, pattern, recording)
      } else {
        patterns.is_fair(refusal, pattern, recording.frames, length)
      }
    } else {
      patterns.is_faultless(pattern, recording.frames, length)
    }
  } else {
    fails Refusal { reason: :too_long, .. }
  }

  slicer.render(recording, pattern, tempo, fade)
}

spec fn names_only_loud_notes(refusal: Refusal, pattern: Pattern, recording: Recording) -> Bool {
  refusal.notes.size > 0 and every index in refusal.notes {
    pattern.notes.get(index) is some(note)
      and patterns.overshoots(recording, note.slice.start, note.slice.end, note.gain)
  }
}

spec fn nearest(frames: F64) -> Int { frames.round().to_int(low: 0) else 0 }
