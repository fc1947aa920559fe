// The rules: when a capture passes, and what counts as a violation. The module `violations` is
// proved against them, and calls none of them.
//
// The verdict comes first, and then each kind of violation. The rules for a single ramp, fall or
// brownout are the spec functions in ramp.stet, fallback.stet and brownout.stet.
part proofs/fewer_rails

import ./brownout { Limit }
import ./design { Delay, Design, Order, Rail, has_pair, names_of }
import ./fallback
import ./format { Shape }
import ./ramp
import ./search { Millivolts }
import ./slope { Microseconds, Span }

pub type Kind =
  | never_up(highest: Millivolts)
  | bad_ramp(ramp.Fault)
  | falls_back(Span, limit: Millivolts)
  | out_of_order(voltage: Millivolts, earlier_rail: Size, earlier_time: Microseconds?)
  | brownout(level: Millivolts, duration: i128, lowest: Millivolts, has_recovered: Bool)
  | delay_too_short(first_rail: Size, delay: i128, limit: Microseconds)
  | delay_too_long(first_rail: Size, delay: i128, limit: Microseconds)

pub data Violation { rail: Size, time: Microseconds, kind: Kind }

pub spec fn crossing_of(samples: [Millivolts], rail: Rail) -> Int? {
  samples.find_where(sample => sample >= rail.threshold)
}

// How many samples there are up to the end of the rail's rise.
pub spec fn rise_end(samples: [Millivolts], rail: Rail) -> Int {
  claim 0 <= result <= samples.size

  if crossing_of(samples, rail) is some(at) { at + 1 } else { samples.size }
}

// A rail may cross its threshold on the way to a higher brownout level. It's on by then, so until
// it gets there, it mustn't sag below its threshold. This is how many samples that covers. A rail
// that never gets there has one long brownout anyway.
pub spec fn climb_size(samples: [Millivolts], rail: Rail) -> Int {
  claim 0 <= result <= samples.size

  if rail.threshold >= rail.brownout.level { return 0 }
  at = samples.find_where(sample => sample >= rail.brownout.level) else return 0
  at + 1
}

pub spec fn climb_limit(rail: Rail) -> Limit { Limit { ..rail.brownout, level: rail.threshold } }

// A rail with a `max_fallback` is judged by that until its crossing, so a sag that's over by then
// isn't a brownout. No sag is over by sample 0.
pub spec fn excused_until(samples: [Millivolts], rail: Rail) -> Int {
  if rail.max_fallback is none { 0 } else { crossing_of(samples, rail) else 0 }
}

pub spec fn has_no_brownout(
  times: [Microseconds],
  samples: [Millivolts],
  limit: Limit,
  excused: Int,
) -> Bool {
  every start in 0..samples.size {
    every end in 0..samples.size + 1 {
      not brownout.is_brownout(times, samples, limit, excused, start, end)
    }
  }
}

pub spec fn stays_up(times: [Microseconds], samples: [Millivolts], rail: Rail) -> Bool {
  climb = climb_size(samples, rail)
  times.size == samples.size
    and has_no_brownout(times[..climb], samples[..climb], climb_limit(rail), 0)
    and has_no_brownout(times, samples, rail.brownout, excused_until(samples, rail))
}

pub spec fn rail_passes(times: [Microseconds], samples: [Millivolts], rail: Rail) -> Bool {
  times.size == samples.size
    and crossing_of(samples, rail) is some(at)
    and ramp.is_allowed(times, samples, rail, at)
    and fallback.is_allowed(samples[..rise_end(samples, rail)], rail)
    and stays_up(times, samples, rail)
}

// Whenever the later rail is up, the earlier one has already been up. This doesn't mention
// crossings, so that it also guards against finding the wrong ones.
pub spec fn order_passes(design: Design, rails: [List<Millivolts>], order: Order) -> Bool {
  require rails.size == design.rails.size, order.earlier < rails.size, order.later < rails.size
  require rails[order.earlier].size == rails[order.later].size

  every j, sample in rails[order.later] {
    if sample >= design.rails[order.later].threshold {
      any i in 0..j {
        rails[order.earlier][i] >= design.rails[order.earlier].threshold
      }
    }
  }
}

// The second rail's crossing time minus the first's, if both cross.
spec fn delay_in(
  design: Design,
  times: [Microseconds],
  rails: [List<Millivolts>],
  delay: Delay,
) -> Int? {
  require rails.size == design.rails.size, every samples in rails { samples.size == times.size }
  require delay.first < rails.size, delay.second < rails.size

  first = try crossing_of(rails[delay.first], design.rails[delay.first])
  second = try crossing_of(rails[delay.second], design.rails[delay.second])
  times[second] - times[first]
}

pub spec fn delay_passes(
  design: Design,
  times: [Microseconds],
  rails: [List<Millivolts>],
  delay: Delay,
) -> Bool {
  require rails.size == design.rails.size, every samples in rails { samples.size == times.size }
  require delay.first < rails.size, delay.second < rails.size

  measured = delay_in(design, times, rails, delay) else return true
  (if delay.min is some(limit) { measured >= limit } else { true })
    and if delay.max is some(limit) { measured <= limit } else { true }
}

// The verdict on a whole capture. It's stated apart from the violations, as a check on those.
pub spec fn passes(design: Design, times: [Microseconds], rails: [List<Millivolts>]) -> Bool {
  require rails.size == design.rails.size, every samples in rails { samples.size == times.size }

  (every r, rail in design.rails { rail_passes(times, rails[r], rail) })
    and (every order in design.orders { order_passes(design, rails, order) })
    and every delay in design.delays { delay_passes(design, times, rails, delay) }
}

// Whether the file is an undamaged capture of the design's rails, and passes.
pub spec fn file_passes(design: Design, file: [u8]) -> Bool {
  names = names_of(design)
  (rows, shape) = (format.rows_of(file), format.shape_of(format.header_of(file), names))
  format.is_capture(file, names)
    and passes(design, format.times_in(rows), format.rails_in(rows, shape))
}

// Whether the violation gives the level, and a window's first time, its duration and its lowest
// sample.
pub spec fn reports_window(
  times: [Microseconds],
  samples: [Millivolts],
  level: Millivolts,
  start: Int,
  end: Int,
  violation: Violation,
) -> Bool {
  times.size == samples.size
    and 0 <= start < end <= samples.size
    and violation.kind is :brownout(shown_level, duration, lowest, has_recovered)
    and shown_level == level
    and violation.time == times[start]
    and duration == times[min(end, times.size - 1)] - times[start]
    and has_recovered == (end < samples.size)
    and (any i in start..end { samples[i] == lowest })
    and every i in start..end { samples[i] >= lowest }
}

pub spec fn is_brownout_of(
  times: [Microseconds],
  samples: [Millivolts],
  limit: Limit,
  excused: Int,
  violation: Violation,
) -> Bool {
  any start in 0..samples.size {
    any end in 0..samples.size + 1 {
      brownout.is_brownout(times, samples, limit, excused, start, end)
        and reports_window(times, samples, limit.level, start, end, violation)
    }
  }
}

// Whether it's a fault of the rail's ramp, or else gives the first peak of a rail that never
// crosses.
pub spec fn is_ramp_violation_of(
  times: [Microseconds],
  samples: [Millivolts],
  rail: Rail,
  violation: Violation,
) -> Bool {
  if times.size != samples.size { return false }
  if crossing_of(samples, rail) is some(at) {
    violation.kind is :bad_ramp(fault)
      and violation.time == fault.time()
      and ramp.is_fault(times, samples, rail, at, fault)
  } else {
    violation.kind is :never_up(highest)
      and (every sample in samples { sample <= highest })
      and any peak in 0..samples.size {
        times[peak] == violation.time
          and samples[peak] == highest
          and every i in 0..peak { samples[i] < highest }
      }
  }
}

pub spec fn is_fall_of(
  times: [Microseconds],
  samples: [Millivolts],
  rail: Rail,
  violation: Violation,
) -> Bool {
  end = rise_end(samples, rail)
  times.size == samples.size
    and violation.kind is :falls_back(fall, limit)
    and rail.max_fallback == limit
    and violation.time == fall.from.time
    and fallback.is_fault(times[..end], samples[..end], rail, fall)
}

// Whether it's a brownout, below either the threshold on the climb or the level.
pub spec fn is_any_brownout_of(
  times: [Microseconds],
  samples: [Millivolts],
  rail: Rail,
  violation: Violation,
) -> Bool {
  if times.size != samples.size { return false }
  climb = climb_size(samples, rail)
  is_brownout_of(times[..climb], samples[..climb], climb_limit(rail), 0, violation)
    or is_brownout_of(times, samples, rail.brownout, excused_until(samples, rail), violation)
}

// Whether it's one that a rail has by itself.
pub spec fn is_own(
  times: [Microseconds],
  samples: [Millivolts],
  rail: Rail,
  violation: Violation,
) -> Bool {
  opaque

  claim if result {
    violation.kind is :never_up(_) | :bad_ramp(_) | :falls_back(_, _) | :brownout(_, _, _, _)
  }

  if times.size != samples.size { return false }
  is_ramp_violation_of(times, samples, rail, violation)
    or is_fall_of(times, samples, rail, violation)
    or is_any_brownout_of(times, samples, rail, violation)
}

// Whether it gives the crossing of a rail that didn't wait for another, and that one's time if any.
pub spec fn is_wrong_order(
  design: Design,
  times: [Microseconds],
  rails: [List<Millivolts>],
  order: Order,
  violation: Violation,
) -> Bool {
  require rails.size == design.rails.size, every samples in rails { samples.size == times.size }
  require order.earlier < design.rails.size, order.later < design.rails.size

  :out_of_order(voltage, earlier_rail, earlier_time) = violation.kind else return false
  later = crossing_of(rails[order.later], design.rails[order.later]) else return false
  violation.rail == order.later
    and earlier_rail == order.earlier
    and violation.time == times[later]
    and voltage == rails[order.later][later]
    and if crossing_of(rails[order.earlier], design.rails[order.earlier]) is some(at) {
      at >= later and earlier_time == times[at]
    } else {
      earlier_time is none
    }
}

// Whether it gives a delay and the limit that it's outside, at the second rail's crossing.
pub spec fn is_wrong_delay(
  design: Design,
  times: [Microseconds],
  rails: [List<Millivolts>],
  delay: Delay,
  violation: Violation,
) -> Bool {
  require rails.size == design.rails.size, every samples in rails { samples.size == times.size }
  require delay.first < rails.size, delay.second < rails.size

  measured = delay_in(design, times, rails, delay) else return false
  violation.rail == delay.second
    and crossing_of(rails[delay.second], design.rails[delay.second]) is some(at)
    and violation.time == times[at]
    and match violation.kind {
      :delay_too_short(first, shown, limit) =>
        first == delay.first and shown == measured and delay.min == limit and measured < limit
      :delay_too_long(first, shown, limit) =>
        first == delay.first and shown == measured and delay.max == limit and measured > limit
      else => false
    }
}

// The rule for a whole capture: whether it has this violation, with this rail, time and values.
pub spec fn is_violation(
  design: Design,
  times: [Microseconds],
  rails: [List<Millivolts>],
  violation: Violation,
) -> Bool {
  require rails.size == design.rails.size, every samples in rails { samples.size == times.size }

  r = violation.rail
  r < rails.size
    and (is_own(times, rails[r], design.rails[r], violation)
      or (any order in design.orders { is_wrong_order(design, times, rails, order, violation) })
      or any delay in design.delays { is_wrong_delay(design, times, rails, delay, violation) })
}

// Whether these are the violations in the rows: each of them once, in order of time, and no other.
pub spec fn are_violations_in(
  design: Design,
  rows: [List<u8>],
  shape: Shape,
  found: [Violation],
) -> Bool {
  (times, rails) = (format.times_in(rows), format.rails_in(rows, shape))
  rails.size == design.rails.size
    and found.is_empty() == passes(design, times, rails)
    and (every violation: Violation {
      found.count_of(violation) == Int(is_violation(design, times, rails, violation))
    })
    and every i in 1..found.size { found[i - 1].time <= found[i].time }
}
