// What a detector remembers, in terms of models/onset_model.

part of onsets

spec fn Detector.knows_its_curves(self) -> Bool {
  rises.has_curves(@whole, @first_hop, @curves.size(), @curves)
}

spec fn Detector.has_measured(self) -> Bool {
  @hops() <= @whole.rows.size and @gauge.is_ready(@whole, @hops()) and @knows_its_curves()
}

// The onsets that nothing from hop `end` on can change.
spec fn settled(whole: Powers, end: Size) -> [Onset] { but_last(joined(but_last(whole.runs(end)))) }

spec fn is_last_of(onsets: [Onset], last: Onset?) -> Bool {
  if last is some(onset) {
    not onsets.is_empty() and identical(onsets[onsets.size - 1], onset)
  } else {
    onsets.is_empty()
  }
}

// It has dealt with the hops before its `index`, and has returned `given`.
spec fn Detector.has_judged(self, index: Int, given: [Onset]) -> Bool {
  end = Size.of(@first_hop + index) else return false
  runs = @whole.runs(end)
  is_last_of(runs, @run)
    and is_last_of(joined(but_last(runs)), @last)
    and identical(given, settled(@whole, end))
    and @run_end <= end
    and (end == 0 or (@run_end == end) == (@whole.excess(end - 1) > 0.0))
}

// It has the curves of all the hops around those from `start` up to `end`.
spec fn Detector.can_judge(self, start: Int, end: Int) -> Bool {
  @knows_its_curves()
    and @hops() <= @whole.rows.size
    and (@first_hop == 0 or start >= history)
    and (@hops() == @whole.rows.size or end <= max(@curves.size() - look_ahead, 0))
    and identical(@gauge.silent_level, @whole.silent_level())
}

// It has been given the first `hops()` of the whole recording's powers, and has returned `given()`.
pub spec fn Detector.is_on_track(self) -> Bool {
  @has_measured()
    and @has_judged(@judged, @given())
    and @judged == max(@curves.size() - look_ahead, 0)
    and (@first_hop == 0 or @judged >= history)
}

proof fn no_rise_makes_no_run(whole: Powers, start: Size, end: Size) {
  require start <= end

  claim if every hop in start..end {
    not (whole.excess(hop) > 0.0) and not (whole.lift(hop) > 0.0)
  } {
    identical(whole.runs(end), whole.runs(start))
  }

  if start < end { no_rise_makes_no_run(whole, start, end - 1) }
}

// The onsets that it should have returned so far.
pub spec fn Detector.given(self) -> [Onset] { settled(@whole, @first_hop + @judged) }

spec fn Detector.may_be_hit(self, index: Int) -> Bool {
  0 <= index < @curves.size()
    and (@curves.rises[index] > 0.0 or rings.jumps(@curves.trebles, index, @gauge.silent_level))
}

// Hops with no rise and no jump count as judged, without a look at their thresholds.
proof fn pass_over(detector: Detector, start: Int, end: Int, given: [Onset]) {
  require 0 <= start <= end <= detector.curves.size()
  require every i in start..end { not detector.may_be_hit(i) }

  spec is_known = detector.can_judge(start, end)

  claim if is_known and detector.has_judged(start, given) { detector.has_judged(end, given) }

  (first, last) = (detector.first_hop + start, detector.first_hop + end)

  if is_known {
    prove every hop in first..last {
      not (detector.whole.excess(hop) > 0.0) and not (detector.whole.lift(hop) > 0.0)
    } by {
      is_no_hit(detector, hop - detector.first_hop)
    }
  }

  no_rise_makes_no_run(detector.whole, first, last)
}

proof fn is_no_hit(detector: Detector, index: Size) {
  require index < detector.curves.size(),
    detector.can_judge(index, index + 1),
    not detector.may_be_hit(index)

  claim not (detector.whole.excess(detector.first_hop + index) > 0.0)
  claim not (detector.whole.lift(detector.first_hop + index) > 0.0)

  prove not detector.whole.jumps(detector.first_hop + index)
}
