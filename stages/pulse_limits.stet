// Quick upper limits on what a guess at the pulse can score, so that the search can pass over most
// guesses. A limit that's too high only costs time, but one that's too low could change the answer.

part of pulse

// Periods get their limits this many at a time.
const lanes = 16

// In beats. A passage has at most 134, so rounding to 32 bits moves a stroke by far less than this.
const phase_slack = 0.001

// A stroke earns the credit of the nearest place in `credits`, which may be nearer to a step.
const widest_tolerance = tolerance + 0.5 / F64(phases) + phase_slack

// These sum up `credit`, for both feels. A swung last sixteenth is the nearest step to a beat.
const nearest_step = 0.19
const max_credit_between: F32 = 0.6
const max_credit_on_half: F32 = 0.75

// Limits on score times appeal, before repetition is counted. Each item of `by_origin` is a group
// of periods, and `highest` has each period's highest limit.
type ScoreLimits { by_origin: List<[[F32; lanes]; max_origins]>, highest: List<F32> }
  claim @highest.size <= @by_origin.size * lanes

// Gives each stroke the most credit that there is near it.
simd fn ScoreLimits.new(
  passage: [Stroke],
  periods: [PeriodGuess],
  origins: [OriginGuess],
) -> ScoreLimits {
  require not passage.is_empty(), origins.size <= max_origins

  claim result.highest.size == periods.size

  start = passage[0].time
  strokes = passage.map(stroke => (F32(stroke.time - start), F32(stroke.weight)))
  span = strokes[strokes.size - 1].0

  // These cover the rounding of the sums and products, even where those are subnormal.
  round_up = 1.0 + 4.0 * F32.epsilon() * F32(strokes.size + 16)
  least = F32.smallest_normal()

  var by_origin = List.filled(periods.size.ceil_div(lanes), [[F32(0); lanes]; max_origins])
  var highest = List<F32>()
  for group, edit limits in by_origin {
    var rate = [F32(0); lanes], appeal = [F32(0); lanes], most = [F32(0); lanes]
    for k, period in periods.chunk_up_to(group, lanes) {
      (rate[k], appeal[k]) = (F32(1.0 / period.time), F32(period.appeal) * round_up)
    }

    for index, origin in origins {
      origin_time = F32(origin.time - start)
      var on_beats = [F32(0); lanes], between = [F32(0); lanes], on_halves = [F32(0); lanes]
      for (time, weight) in strokes {
        for k in 0..lanes {
          beats = (time - origin_time) * rate[k]
          distance = (beats - beats.round_half_even()).abs()
          on_beats[k] += if distance < F32(widest_tolerance) { weight } else { 0.0 }
          between[k] += if distance > F32(nearest_step - widest_tolerance) { weight } else { 0.0 }
          on_halves[k] += if distance > F32(0.5 - widest_tolerance) { weight } else { 0.0 }
        }
      }

      for k in 0..lanes {
        total = on_beats[k]
          + max_credit_between * between[k]
          + (max_credit_on_half - max_credit_between) * on_halves[k]
        beat_count = (span * rate[k] + F32(tolerance - phase_slack)).floor() + 1.0
        score = total * (1.0 + 2.0 * on_beats[k] / beat_count)
        limit = score * appeal[k] * F32(origin.appeal) + least
        (limits[index][k], most[k]) = (limit, if limit > most[k] { limit } else { most[k] })
      }
    }

    highest.extend(most)
  }

  highest.truncate(periods.size)
  ScoreLimits { by_origin, highest }
}

fn ScoreLimits.of(self, period: Size, origin: Size) -> F64 {
  require period < @highest.size, origin < max_origins

  @by_origin[period / lanes][origin][period % lanes]
}

const bins_per_second = 128.0

// In seconds. This is `repeat_tolerance`, with room for the rounding of the times.
const widest_repeat = repeat_tolerance + 0.0001

// `by_lag` has the lesser weight of every pair of strokes, in the bin for the time between them.
// `weight_before` has the weight of the first i strokes.
type RepeatLimits { passage: [Stroke], by_lag: List<F64>, weight_before: List<F64> }
  claim not @passage.is_empty() and @weight_before.size == @passage.size + 1

simd fn RepeatLimits.new(passage: [Stroke]) -> RepeatLimits {
  proved require is_passage(passage)

  var by_lag = List.filled(bin_of(passage[passage.size - 1].time - passage[0].time) + 1, 0.0)
  var weight_before: List<F64> = [0.0]
  for index, stroke in passage {
    invariant weight_before.size == index + 1

    weight_before.push(weight_before[index] + stroke.weight)
    for later in passage[index..] {
      by_lag[bin_of(later.time - stroke.time)] += min(stroke.weight, later.weight)
    }
  }

  RepeatLimits { passage, by_lag, weight_before }
}

// Returns at least `repetition(passage, lag)`.
fn RepeatLimits.at(self, lag: F64) -> F64 {
  require 0.1 <= lag <= 16.0

  (shortest, longest) = (lag - widest_repeat, lag + widest_repeat)
  bins = @by_lag.first_items(bin_of(longest) + 1)
  repeated = bins[min(bin_of(shortest), bins.size)..].sum()
  if repeated == 0.0 { return 0.0 }

  end = @passage[@passage.size - 1].time
  total = @weight_before[@passage.partition_point(stroke => end - stroke.time >= lag)]
  min(1.000_001 * repeated / total, 1.0)
}

inline fn bin_of(lag: F64) -> Size {
  proved require 0.0 <= lag <= 20.0

  // This rules out the `never`.
  prove 0.0 <= lag * bins_per_second <= 3000.0
  (lag * bins_per_second).to_int(0, 1 << 20) else never
}
