// Looks at the samples around an onset, to confirm that it's a hit and to find where to cut.

part proofs/placement

import ../models/placement_model as model
import ./bands { HopSize }
import ./floats { larger }
import ./onsets { Onset, attack_length }
import ./peaks { is_peak, peak_of }
import ./placement_rules { ends_a_silence, has_sound, is_well_placed, keeps_sounding, sounds_late }
import ./ranking { Hit }
import ./recording { Recording }

// How many hops a cut may back up. A 50 Hz tone crosses zero once in this time.
const max_backup = 10

// A point this many hops before the attack has to be twice as quiet to get the cut. Backing up has
// a cost, since a slice that's moved to a beat then sounds late.
const backup_halving = 4

// A sound has stopped dead if a rest begins within `max_click` hops of its onset. A rest is too
// long to be a bass note's zero crossing, and is silent or this many times quieter than the sound
// was. Silence alone won't do, since a recording can have an offset or a hiss that's above it.
const max_click = 10
const rest_length = 4
const rest_depth: F32 = 64.0

// An onset can be this many hops after its sound began, since power is smoothed over that long.
const max_delay = 4

// Returns none if the onset is in silence, or is only the click of a sound that stops.
pub fn place(recording: Recording, onset: Onset, silence: F32) -> Hit? {
  require silence > 0.0
  proved require onset.hop < bands.hop_count(recording)

  claim same as model.place
  claim if result is some(hit) { is_well_placed(recording, hit.frame, hit.attack, silence) }

  // These are hits, and one that never rests keeps its attack.
  spec size = recording.sample_rate / 1000
  spec start = onset.hop * size
  claim if sounds_late(recording, start, size, silence) { result is not none }
  claim if ends_a_silence(recording, start, size, silence) { result is not none }
  claim if keeps_sounding(recording, start, size, silence) {
    result is some(hit) and hit.attack == start
  }

  hop = bands.hop_size(recording.sample_rate)
  attack = try find_attack(recording, onset.hop * hop, hop, silence)
  Hit { frame: quiet_point(recording, attack, hop), attack, strength: onset.strength }
}

// A lasting hit begins at its onset. If a rest follows, the onset is either a short hit or the
// click of a sound that stops dead, which rises in every band as a hit does.
fn find_attack(recording: Recording, start: Size, hop: HopSize, silence: F32) -> Size? {
  require silence > 0.0
  proved require start < recording.frames

  claim same as model.find_attack
  claim if result is some(attack) {
    attack < recording.frames
      and has_sound(recording, attack, attack + attack_length * hop, silence)
  }

  claim if sounds_late(recording, start, hop, silence) { result is not none }
  claim if ends_a_silence(recording, start, hop, silence) { result is not none }
  claim if keeps_sounding(recording, start, hop, silence) { result == start }

  faint = max(silence, peak(recording, start - rest_length * hop, start) / rest_depth)

  // Nearly every hit keeps sounding, and the first few samples of each window show that.
  rest = first_rest(recording, start, hop, faint) else return start

  proof a_lone_sound_stands_out(recording, start, hop, rest, silence, faint)
  short_hit(recording, start, hop, rest, faint)
    else hit_after_stop(recording, start, hop, rest, faint)
}

// Returns the attack of a hit that ends `rest` hops after `start`. It's far louder than what came
// before it. That mustn't include its own start, which may be before its onset.
fn short_hit(recording: Recording, start: Size, hop: HopSize, rest: Size, faint: F32) -> Size? {
  require faint > 0.0
  proved require start < recording.frames and rest <= max_click

  claim same as model.short_hit
  claim if result is some(attack) {
    attack <= start and has_sound(recording, attack, attack + attack_length * hop, faint)
  }

  spec is_clear = stands_out(recording, start, hop, rest, faint)
  claim if is_clear { result is not none }

  for delay in 0..max_delay + 1 {
    invariant delay <= max_delay or not is_clear

    attack = max(start - delay * hop, 0)
    before = peak(recording, attack - attack_length * hop, attack)
    level = peak(recording, attack, start + rest * hop)
    if level > faint and level > 2.0 * before {
      prove start + rest * hop <= attack + attack_length * hop
      return attack
    }
  }

  none
}

// Returns where the rest ends, if that's soon enough to have become part of the same onset.
fn hit_after_stop(
  recording: Recording,
  start: Size,
  hop: HopSize,
  rest: Size,
  faint: F32,
) -> Size? {
  require faint > 0.0
  proved require start < recording.frames

  claim same as model.hit_after_stop
  claim if result is some(attack) { has_sound(recording, attack, attack + hop, faint) }
  claim if has_sound(recording, start + rest * hop, start + attack_length * hop, faint) {
    result is not none
  }

  for i in rest..attack_length {
    if is_audible(recording, start + i * hop, start + (i + 1) * hop, faint) {
      return start + i * hop
    }
  }

  none
}

// Returns how many hops after `start` the sound first stays at or below `faint` for a while.
fn first_rest(recording: Recording, start: Size, hop: HopSize, faint: F32) -> Size? {
  require faint > 0.0
  proved require start < recording.frames

  claim same as model.first_rest
  claim if result is some(rest) {
    rest <= max_click
      and not has_sound(recording, start + rest * hop, start + (rest + rest_length) * hop, faint)
  }

  claim result == 0 or has_sound(recording, start, start + rest_length * hop, faint)

  for i in 0..=max_click {
    invariant i == 0 or has_sound(recording, start, start + rest_length * hop, faint)

    if not is_audible(recording, start + i * hop, start + (i + rest_length) * hop, faint) {
      return i
    }
  }

  none
}

// Goes back half a millisecond at a time, and weighs both how quiet each block is and how near it
// comes to 0. A search of single frames would stop at any zero crossing, even one that's inside an
// attack that began softly.
simd fn quiet_point(recording: Recording, attack: Size, hop: Size) -> Size {
  require hop >= 1

  claim same as model.quiet_point
  claim attack - max_backup * hop <= result <= attack

  block = hop.ceil_div(2)
  earliest = max(attack - max_backup * hop, 0)

  var best = attack, best_cost = F32.infinity(), end = attack
  spec var passes = 0
  while end > earliest {
    invariant best == model.quiet_point.after(passes).best
      and end == model.quiet_point.after(passes).end
    invariant identical(best_cost, model.quiet_point.after(passes).best_cost)
    decreases end

    start = max(end - block, earliest)
    penalty = 1.0 + F32(attack - end) / F32(backup_halving * hop)
    level = peak(recording, end - block, end)
    if level * penalty < best_cost {
      frame = quietest_join(recording, start, end)
      cost = (level + 2.0 * join_level(recording, frame)) * penalty
      if cost < best_cost { (best, best_cost) = (frame, cost) }
    }

    end = start
    spec passes += 1
  }

  best
}

// Of equally quiet joins, this returns the latest.
inline fn quietest_join(recording: Recording, first: Size, last: Size) -> Size {
  require first <= last

  claim same as model.quietest_join
  claim first <= result <= last

  var best = first, best_level = F32.infinity(), before = frame_level(recording, first - 1)
  for frame in first..=last {
    invariant identical(before, frame_level(recording, frame - 1))
    invariant best <= frame and best == model.quietest_join.after(frame - first).best
    invariant best_level == model.quietest_join.after(frame - first).best_level

    after = frame_level(recording, frame)
    level = larger(before, after)

    // This has no branch, since noise would make one unpredictable.
    best = max(best, frame * Int(level <= best_level))
    (best_level, before) = (if level < best_level { level } else { best_level }, after)
  }

  best
}

// Returns how far from 0 a cut at `frame` leaves the end of one slice or the start of the next.
inline fn join_level(recording: Recording, frame: Size) -> F32 {
  claim same as model.join_level

  larger(frame_level(recording, frame - 1), frame_level(recording, frame))
}

inline fn frame_level(recording: Recording, frame: Int) -> F32 {
  claim is_peak(samples_between(recording, frame, frame + 1), result)

  if not (0 <= frame < recording.frames) { return 0.0 }

  samples = recording.between(frame, frame + 1)
  if samples.size > 2 { return peak_of(samples) }
  larger(samples[0].abs(), samples[samples.size - 1].abs())
}

fn is_audible(recording: Recording, start: Size, end: Size, silence: F32) -> Bool {
  require start <= end and silence > 0.0

  claim same as model.is_audible
  claim result == has_sound(recording, start, end, silence)

  samples = recording.between(min(start, recording.frames), min(end, recording.frames))
  samples.any(sample => sample.abs() > silence)
}

// Returns the largest magnitude in any channel. What's outside the recording counts as silence.
inline fn peak(recording: Recording, start: Int, end: Int) -> F32 {
  require start <= end

  claim same as model.peak
  claim every silence: F32 {
    if silence > 0.0 {
      (result > silence) == has_sound(recording, start, end, silence)
    }
  }

  peak_of(recording.between(start.clamp(0, recording.frames), end.clamp(0, recording.frames)))
}

spec fn samples_between(recording: Recording, start: Int, end: Int) -> [F32] {
  require start <= end

  recording.between(start.clamp(0, recording.frames), end.clamp(0, recording.frames))
}
