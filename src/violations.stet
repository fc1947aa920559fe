// Applies all of a design's rules to one capture.
must not panic

part proofs/collapse, proofs/left_out, proofs/settled

import ./brownout { Limit }
import ./capture { Capture, is_increasing }
import ./design { Delay, Design, Order, Rail, has_pair, names_of }
import ./fallback
import ./format { Shape }
import ./ramp
import ./search { Millivolts, is_first_reaching }
import ./segments
import ./slope { Microseconds, Span }

pub type Kind =
  | never_up(highest: Millivolts)
  | bad_ramp(ramp.Fault)
  | falls_back(Span, limit: Millivolts)
  | out_of_order(voltage: Millivolts, earlier_rail: Size, earlier_time: Microseconds?)
  | brownout(level: Millivolts, duration: i128, lowest: Millivolts, has_recovered: Bool)
  | delay_too_short(first_rail: Size, delay: i128, limit: Microseconds)
  | delay_too_long(first_rail: Size, delay: i128, limit: Microseconds)

pub data Violation { rail: Size, time: Microseconds, kind: Kind }

pub spec fn crossing_of(samples: [Millivolts], rail: Rail) -> Int? {
  samples.find_where(sample => sample >= rail.threshold)
}

// How many samples there are up to the end of the rail's rise.
pub spec fn rise_end(samples: [Millivolts], rail: Rail) -> Int {
  claim 0 <= result <= samples.size

  if crossing_of(samples, rail) is some(at) { at + 1 } else { samples.size }
}

// A rail may cross its threshold on the way to a higher brownout level. It's on by then, so until
// it gets there, it mustn't sag below its threshold. This is how many samples that covers. A rail
// that never gets there has one long brownout anyway.
spec fn climb_size(samples: [Millivolts], rail: Rail) -> Int {
  claim 0 <= result <= samples.size

  if rail.threshold >= rail.brownout.level { return 0 }
  at = samples.find_where(sample => sample >= rail.brownout.level) else return 0
  at + 1
}

spec fn climb_limit(rail: Rail) -> Limit { Limit { ..rail.brownout, level: rail.threshold } }

// A rail with a `max_fallback` is judged by that until its crossing, so a sag that's over by then
// isn't a brownout. No sag is over by sample 0.
spec fn excused_until(samples: [Millivolts], rail: Rail) -> Int {
  if rail.max_fallback is none { 0 } else { crossing_of(samples, rail) else 0 }
}

spec fn has_no_brownout(
  times: [Microseconds],
  samples: [Millivolts],
  limit: Limit,
  excused: Int,
) -> Bool {
  every start in 0..samples.size {
    every end in 0..samples.size + 1 {
      not brownout.is_brownout(times, samples, limit, excused, start, end)
    }
  }
}

spec fn stays_up(times: [Microseconds], samples: [Millivolts], rail: Rail) -> Bool {
  climb = climb_size(samples, rail)
  times.size == samples.size
    and has_no_brownout(times[..climb], samples[..climb], climb_limit(rail), 0)
    and has_no_brownout(times, samples, rail.brownout, excused_until(samples, rail))
}

spec fn rail_passes(times: [Microseconds], samples: [Millivolts], rail: Rail) -> Bool {
  times.size == samples.size
    and crossing_of(samples, rail) is some(at)
    and ramp.is_allowed(times, samples, rail, at)
    and fallback.is_allowed(samples[..rise_end(samples, rail)], rail)
    and stays_up(times, samples, rail)
}

// Whenever the later rail is up, the earlier one has already been up. This doesn't mention
// crossings, so that it also guards against finding the wrong ones.
spec fn order_passes(design: Design, rails: [List<Millivolts>], order: Order) -> Bool {
  require rails.size == design.rails.size, order.earlier < rails.size, order.later < rails.size
  require rails[order.earlier].size == rails[order.later].size

  every j, sample in rails[order.later] {
    if sample >= design.rails[order.later].threshold {
      any i in 0..j {
        rails[order.earlier][i] >= design.rails[order.earlier].threshold
      }
    }
  }
}

// The second rail's crossing time minus the first's, if both cross.
spec fn delay_in(
  design: Design,
  times: [Microseconds],
  rails: [List<Millivolts>],
  delay: Delay,
) -> Int? {
  require rails.size == design.rails.size, every samples in rails { samples.size == times.size }
  require delay.first < rails.size, delay.second < rails.size

  first = try crossing_of(rails[delay.first], design.rails[delay.first])
  second = try crossing_of(rails[delay.second], design.rails[delay.second])
  times[second] - times[first]
}

spec fn delay_passes(
  design: Design,
  times: [Microseconds],
  rails: [List<Millivolts>],
  delay: Delay,
) -> Bool {
  require rails.size == design.rails.size, every samples in rails { samples.size == times.size }
  require delay.first < rails.size, delay.second < rails.size

  measured = delay_in(design, times, rails, delay) else return true
  (if delay.min is some(limit) { measured >= limit } else { true })
    and if delay.max is some(limit) { measured <= limit } else { true }
}

// Whether the second rail is ever up when the first hasn't been up for the minimum, or has never
// been up when the first has been for the maximum. This doesn't mention crossings, so that it also
// guards against finding the wrong ones.
spec fn is_mistimed(
  design: Design,
  times: [Microseconds],
  rails: [List<Millivolts>],
  delay: Delay,
) -> Bool {
  require rails.size == design.rails.size, every samples in rails { samples.size == times.size }
  require delay.first < rails.size, delay.second < rails.size

  (first, first_level) = (rails[delay.first], design.rails[delay.first].threshold)
  (second, second_level) = (rails[delay.second], design.rails[delay.second].threshold)
  (delay.min is some(shortest) and any j in 0..times.size {
    second[j] >= second_level
      and every i in 0..times.size { first[i] < first_level or times[j] - times[i] < shortest }
  })
    or (delay.max is some(longest) and any i in 0..times.size {
      first[i] >= first_level
        and every j in 0..times.size { second[j] < second_level or times[j] - times[i] > longest }
    })
}

// Whether a rail that has been up, by either of its levels, then spends the brownout duration below
// both. One with a `max_fallback` has to have reached its threshold. This doesn't use the rule for
// brownouts, so that it guards against letting too much off.
spec fn collapses(times: [Microseconds], samples: [Millivolts], rail: Rail) -> Bool {
  lower = min(rail.threshold, rail.brownout.level)
  times.size == samples.size and any start in 1..samples.size {
    samples[start - 1] >= lower
      and (rail.max_fallback is none or any i in 0..start { samples[i] >= rail.threshold })
      and any end in start + 1..samples.size + 1 {
        (every i in start..end { samples[i] < lower })
          and times[min(end, times.size - 1)] - times[start] >= rail.brownout.min_duration
      }
  }
}

// Whether a rail gets more than its `max_fallback` above both `ramp_from` and an earlier sample,
// and then loses more than that much, all before it's up. This doesn't use the rule for falls.
spec fn starts_falsely(samples: [Millivolts], rail: Rail) -> Bool {
  rail.max_fallback is some(limit) and any top in 0..samples.size {
    samples[top] > rail.ramp_from + limit
      and (any i in 0..top { samples[top] > samples[i] + limit })
      and any bottom in top + 1..samples.size {
        samples[bottom] < samples[top] - limit
          and every i in 0..bottom { samples[i] < rail.threshold }
      }
  }
}

// The verdict on a whole capture. It's stated apart from the violations, as a check on those.
pub spec fn passes(design: Design, times: [Microseconds], rails: [List<Millivolts>]) -> Bool {
  require rails.size == design.rails.size, every samples in rails { samples.size == times.size }

  (every r, rail in design.rails { rail_passes(times, rails[r], rail) })
    and (every order in design.orders { order_passes(design, rails, order) })
    and every delay in design.delays { delay_passes(design, times, rails, delay) }
}

// Whether the violation gives the level, and a window's first time, its duration and its lowest
// sample.
spec fn reports_window(
  times: [Microseconds],
  samples: [Millivolts],
  level: Millivolts,
  start: Int,
  end: Int,
  violation: Violation,
) -> Bool {
  times.size == samples.size
    and 0 <= start < end <= samples.size
    and violation.kind is :brownout(shown_level, duration, lowest, has_recovered)
    and shown_level == level
    and violation.time == times[start]
    and duration == times[min(end, times.size - 1)] - times[start]
    and has_recovered == (end < samples.size)
    and (any i in start..end { samples[i] == lowest })
    and every i in start..end { samples[i] >= lowest }
}

spec fn is_brownout_of(
  times: [Microseconds],
  samples: [Millivolts],
  limit: Limit,
  excused: Int,
  violation: Violation,
) -> Bool {
  any start in 0..samples.size {
    any end in 0..samples.size + 1 {
      brownout.is_brownout(times, samples, limit, excused, start, end)
        and reports_window(times, samples, limit.level, start, end, violation)
    }
  }
}

// Whether it's a fault of the rail's ramp, or else gives the first peak of a rail that never
// crosses.
spec fn is_ramp_violation_of(
  times: [Microseconds],
  samples: [Millivolts],
  rail: Rail,
  violation: Violation,
) -> Bool {
  if times.size != samples.size { return false }
  if crossing_of(samples, rail) is some(at) {
    violation.kind is :bad_ramp(fault)
      and violation.time == fault.time()
      and ramp.is_fault(times, samples, rail, at, fault)
  } else {
    violation.kind is :never_up(highest)
      and (every sample in samples { sample <= highest })
      and any peak in 0..samples.size {
        times[peak] == violation.time
          and samples[peak] == highest
          and every i in 0..peak { samples[i] < highest }
      }
  }
}

spec fn is_fall_of(
  times: [Microseconds],
  samples: [Millivolts],
  rail: Rail,
  violation: Violation,
) -> Bool {
  end = rise_end(samples, rail)
  times.size == samples.size
    and violation.kind is :falls_back(fall, limit)
    and rail.max_fallback == limit
    and violation.time == fall.from.time
    and fallback.is_fault(times[..end], samples[..end], rail, fall)
}

// Whether it's a brownout, below either the threshold on the climb or the level.
pub spec fn is_any_brownout_of(
  times: [Microseconds],
  samples: [Millivolts],
  rail: Rail,
  violation: Violation,
) -> Bool {
  if times.size != samples.size { return false }
  climb = climb_size(samples, rail)
  is_brownout_of(times[..climb], samples[..climb], climb_limit(rail), 0, violation)
    or is_brownout_of(times, samples, rail.brownout, excused_until(samples, rail), violation)
}

// Whether it's one that a rail has by itself.
spec fn is_own(
  times: [Microseconds],
  samples: [Millivolts],
  rail: Rail,
  violation: Violation,
) -> Bool {
  opaque

  claim if result {
    violation.kind is :never_up(_) | :bad_ramp(_) | :falls_back(_, _) | :brownout(_, _, _, _)
  }

  if times.size != samples.size { return false }
  is_ramp_violation_of(times, samples, rail, violation)
    or is_fall_of(times, samples, rail, violation)
    or is_any_brownout_of(times, samples, rail, violation)
}

// Whether it's a brownout that the rail would have without a `max_fallback`, and starts after the
// crossing.
spec fn is_late_brownout(
  times: [Microseconds],
  samples: [Millivolts],
  rail: Rail,
  violation: Violation,
) -> Bool {
  times.size == samples.size
    and violation.kind is :brownout(_, _, _, _)
    and crossing_of(samples, rail) is some(at)
    and violation.time > times[at]
    and is_own(times, samples, Rail { ..rail, max_fallback: none }, violation)
}

// Whether it gives the crossing of a rail that didn't wait for another, and that one's time if any.
spec fn is_wrong_order(
  design: Design,
  times: [Microseconds],
  rails: [List<Millivolts>],
  order: Order,
  violation: Violation,
) -> Bool {
  require rails.size == design.rails.size, every samples in rails { samples.size == times.size }
  require order.earlier < design.rails.size, order.later < design.rails.size

  :out_of_order(voltage, earlier_rail, earlier_time) = violation.kind else return false
  later = crossing_of(rails[order.later], design.rails[order.later]) else return false
  violation.rail == order.later
    and earlier_rail == order.earlier
    and violation.time == times[later]
    and voltage == rails[order.later][later]
    and if crossing_of(rails[order.earlier], design.rails[order.earlier]) is some(at) {
      at >= later and earlier_time == times[at]
    } else {
      earlier_time is none
    }
}

// Whether it gives a delay and the limit that it's outside, at the second rail's crossing.
spec fn is_wrong_delay(
  design: Design,
  times: [Microseconds],
  rails: [List<Millivolts>],
  delay: Delay,
  violation: Violation,
) -> Bool {
  require rails.size == design.rails.size, every samples in rails { samples.size == times.size }
  require delay.first < rails.size, delay.second < rails.size

  measured = delay_in(design, times, rails, delay) else return false
  violation.rail == delay.second
    and crossing_of(rails[delay.second], design.rails[delay.second]) is some(at)
    and violation.time == times[at]
    and match violation.kind {
      :delay_too_short(first, shown, limit) =>
        first == delay.first and shown == measured and delay.min == limit and measured < limit
      :delay_too_long(first, shown, limit) =>
        first == delay.first and shown == measured and delay.max == limit and measured > limit
      else => false
    }
}

// The rule for a whole capture: whether it has this violation, with this rail, time and values.
pub spec fn is_violation(
  design: Design,
  times: [Microseconds],
  rails: [List<Millivolts>],
  violation: Violation,
) -> Bool {
  require rails.size == design.rails.size, every samples in rails { samples.size == times.size }

  r = violation.rail
  r < rails.size
    and (is_own(times, rails[r], design.rails[r], violation)
      or (any order in design.orders { is_wrong_order(design, times, rails, order, violation) })
      or any delay in design.delays { is_wrong_delay(design, times, rails, delay, violation) })
}

// Whether a row was only left out if every rail in it is past its threshold and isn't sagging.
pub spec fn has_safe_floors(design: Design, capture: Capture) -> Bool {
  capture.rails.size == design.rails.size
    and if capture.floors is some(floors) {
      floors.size == design.rails.size and every r, rail in design.rails {
        floors[r] >= rail.threshold and floors[r] >= rail.brownout.level
      }
    } else {
      true
    }
}

// Whether these are the violations in the rows: each of them once, in order of time, and no other.
pub spec fn are_violations_in(
  design: Design,
  rows: [List<u8>],
  shape: Shape,
  found: [Violation],
) -> Bool {
  (times, rails) = (format.times_in(rows), format.rails_in(rows, shape))
  rails.size == design.rails.size
    and found.is_empty() == passes(design, times, rails)
    and (every violation: Violation {
      found.count_of(violation) == Int(is_violation(design, times, rails, violation))
    })
    and every i in 1..found.size { found[i - 1].time <= found[i].time }
}

// Returns the violations in all of the capture's rows, including those that the reader left out.
pub fn find(design: Design, capture: Capture) -> List<Violation> {
  require capture.rails.size == design.rails.size, capture.times.size > 0
  proved require has_safe_floors(design, capture)
  claim are_violations_in(design, capture.rows, capture.shape, result)
  claim every r, samples in format.rails_in(capture.rows, capture.shape) {
    if collapses(format.times_in(capture.rows), samples, design.rails[r]) { result.size > 0 }
  } by {
    collapse_fails(format.times_in(capture.rows), samples, design.rails[r])
  }

  claim every r, samples in format.rails_in(capture.rows, capture.shape) {
    if starts_falsely(samples, design.rails[r]) { result.size > 0 }
  }

  claim every r, samples in format.rails_in(capture.rows, capture.shape) {
    every violation: Violation {
      if violation.rail == r
          and is_late_brownout(format.times_in(capture.rows), samples, design.rails[r], violation) {
        result.count_of(violation) == 1
      }
    }
  }

  claim every delay in design.delays {
    if is_mistimed(
      design,
      format.times_in(capture.rows),
      format.rails_in(capture.rows, capture.shape),
      delay,
    ) {
      result.size > 0
    }
  }

  proof nothing_is_lost(design, capture)
  find_in_samples(design, capture)
}

fn find_in_samples(design: Design, capture: Capture) -> List<Violation> {
  require capture.rails.size == design.rails.size, capture.times.size > 0
  claim result.is_empty() == passes(design, capture.times, capture.rails)
  claim every violation: Violation {
    result.count_of(violation) == Int(is_violation(design, capture.times, capture.rails, violation))
  }

  claim every i in 1..result.size { result[i - 1].time <= result[i].time }

  crossings = List.filled_by(design.rails.size, r => {
    segments.find_crossing(capture.rails[r], design.rails[r].threshold)
  })

  var found = List<Violation>()
  for r, rail in design.rails {
    invariant every violation: Violation {
      found.count_of(violation) == Int(
        violation.rail < r
          and is_own(
            capture.times,
            capture.rails[violation.rail],
            design.rails[violation.rail],
            violation,
          )
      )
    }

    found.append(check_rail(capture.times, capture.rails[r], rail, r, crossings[r]))
  }

  spec of_rails = found
  for done, order in design.orders {
    invariant every violation: Violation {
      found.count_of(violation)
        == of_rails.count_of(violation) + Int(any k in 0..done {
          is_wrong_order(design, capture.times, capture.rails, design.orders[k], violation)
        })
    }

    if check_order(design, capture, order, crossings) is some(violation) { found.push(violation) }
  }

  // The sort is stable, so these stay after the other violations at their time.
  spec of_rails_and_orders = found
  for done, delay in design.delays {
    invariant every violation: Violation {
      found.count_of(violation)
        == of_rails_and_orders.count_of(violation) + Int(any k in 0..done {
          is_wrong_delay(design, capture.times, capture.rails, design.delays[k], violation)
        })
    }

    if check_delay(design, capture, delay, crossings) is some(violation) { found.push(violation) }
  }

  found.sort_by(violation => violation.time)
  found
}

fn check_rail(
  times: [Microseconds],
  samples: [Millivolts],
  rail: Rail,
  position: Size,
  crossing: Size?,
) -> List<Violation> {
  require times.size == samples.size, samples.size > 0
  proved require is_increasing(times) and is_first_reaching(samples, rail.threshold, crossing)
  claim result.is_empty() == rail_passes(times, samples, rail)
  claim every violation: Violation {
    result.count_of(violation)
      == Int(violation.rail == position and is_own(times, samples, rail, violation))
  }

  check_ramp(times, samples, rail, position, crossing)
    + check_fall(times, samples, rail, position, crossing)
    + find_brownouts(times, samples, rail, position, crossing)
}

pub fn find_brownouts(
  times: [Microseconds],
  samples: [Millivolts],
  rail: Rail,
  position: Size,
  crossing: Size?,
) -> List<Violation> {
  require times.size == samples.size
  proved require is_increasing(times) and is_first_reaching(samples, rail.threshold, crossing)
  claim result.is_empty() == stays_up(times, samples, rail)
  claim every violation: Violation {
    result.count_of(violation)
      == Int(violation.rail == position and is_any_brownout_of(times, samples, rail, violation))
  }

  climb = find_climb_size(samples, rail)
  on_climb = Limit { ..rail.brownout, level: rail.threshold }
  excused = if rail.max_fallback is none { 0 } else { crossing else 0 }
  check_brownouts(times[..climb], samples[..climb], on_climb, 0, position)
    + check_brownouts(times, samples, rail.brownout, excused, position)
}

simd fn find_climb_size(samples: [Millivolts], rail: Rail) -> Size {
  claim result == climb_size(samples, rail)

  if rail.threshold >= rail.brownout.level { return 0 }
  if search.scan(samples, rail.brownout.level) is some(at) { at + 1 } else { 0 }
}

// A rail that never crosses has no ramp, which is a violation too.
fn check_ramp(
  times: [Microseconds],
  samples: [Millivolts],
  rail: Rail,
  position: Size,
  crossing: Size?,
) -> List<Violation> {
  require times.size == samples.size, samples.size > 0
  proved require is_increasing(times) and is_first_reaching(samples, rail.threshold, crossing)
  claim result.is_empty()
    == (crossing_of(samples, rail) is some(at) and ramp.is_allowed(times, samples, rail, at))
  claim every violation: Violation {
    result.count_of(violation)
      == Int(violation.rail == position and is_ramp_violation_of(times, samples, rail, violation))
  }

  at = crossing else {
    peak = samples.find_max_by(sample => sample) else never
    return [Violation { rail: position, time: times[peak], kind: :never_up(samples[peak]) }]
  }

  var found = List<Violation>()
  faults = ramp.check(times, samples, rail, at)
  for done, fault in faults {
    invariant found.size == done and every violation: Violation {
      found.count_of(violation)
        == if violation.rail == position
            and violation.kind is :bad_ramp(listed)
            and violation.time == listed.time() {
              faults[..done].count_of(listed)
            } else {
              0
            }
    }

    found.push(Violation { rail: position, time: fault.time(), kind: :bad_ramp(fault) })
  }

  found
}

fn check_fall(
  times: [Microseconds],
  samples: [Millivolts],
  rail: Rail,
  position: Size,
  crossing: Size?,
) -> List<Violation> {
  require times.size == samples.size
  proved require is_increasing(times) and is_first_reaching(samples, rail.threshold, crossing)
  claim result.is_empty() == fallback.is_allowed(samples[..rise_end(samples, rail)], rail)
  claim every violation: Violation {
    result.count_of(violation)
      == Int(violation.rail == position and is_fall_of(times, samples, rail, violation))
  }

  limit = rail.max_fallback else return []
  end = if crossing is some(at) { at + 1 } else { samples.size }
  fall = fallback.check(times[..end], samples[..end], rail) else return []
  [Violation { rail: position, time: fall.from.time, kind: :falls_back(fall, limit) }]
}

fn check_brownouts(
  times: [Microseconds],
  samples: [Millivolts],
  limit: Limit,
  excused: Size,
  position: Size,
) -> List<Violation> {
  require times.size == samples.size
  proved require is_increasing(times)
  claim result.is_empty() == has_no_brownout(times, samples, limit, excused)
  claim every violation: Violation {
    result.count_of(violation) == Int(
      violation.rail == position and is_brownout_of(times, samples, limit, excused, violation)
    )
  }

  var found = List<Violation>()
  windows = brownout.find(times, samples, limit, excused)
  prove every j in 0..windows.size {
    every i in 0..j { windows[i].start < windows[j].start }
  }

  for done, window in windows {
    invariant found.size == done and every violation: Violation {
      found.count_of(violation) == Int(
        violation.rail == position and any k in 0..done {
          reports_window(times, samples, limit.level, windows[k].start, windows[k].end, violation)
        }
      )
    }

    found.push(brownout_violation(times, samples, limit.level, position, window))
  }

  found
}

fn brownout_violation(
  times: [Microseconds],
  samples: [Millivolts],
  level: Millivolts,
  position: Size,
  window: brownout.Window,
) -> Violation {
  require times.size == samples.size, window.start < window.end <= samples.size
  claim every violation: Violation {
    (violation == result)
      == (violation.rail == position
        and reports_window(times, samples, level, window.start, window.end, violation))
  }

  lowest = samples[window.start..window.end].min() else never
  kind = Kind.brownout(level, window.duration(times), lowest, window.end < samples.size)
  Violation { rail: position, time: times[window.start], kind }
}

fn check_order(design: Design, capture: Capture, order: Order, crossings: [Size?]) -> Violation? {
  proved require capture.rails.size == design.rails.size and crossings.size == design.rails.size
  proved require order.earlier < design.rails.size and order.later < design.rails.size
  proved require every r in 0..crossings.size {
    is_first_reaching(capture.rails[r], design.rails[r].threshold, crossings[r])
  }

  claim (result is none) == order_passes(design, capture.rails, order)
  claim every violation: Violation {
    (result == violation) == is_wrong_order(design, capture.times, capture.rails, order, violation)
  }

  // A rail that never comes up can't be early. It has a violation of its own.
  later = try crossings[order.later]
  earlier = crossings[order.earlier]
  if earlier is some(at) and at < later { return none }

  voltage = capture.rails[order.later][later]
  kind = Kind.out_of_order(voltage, order.earlier, earlier.map(at => capture.times[at]))
  Violation { rail: order.later, time: capture.times[later], kind }
}

fn check_delay(design: Design, capture: Capture, delay: Delay, crossings: [Size?]) -> Violation? {
  proved require capture.rails.size == design.rails.size and crossings.size == design.rails.size
  proved require delay.first < design.rails.size and delay.second < design.rails.size
  proved require every r in 0..crossings.size {
    is_first_reaching(capture.rails[r], design.rails[r].threshold, crossings[r])
  }

  claim (result is none) == delay_passes(design, capture.times, capture.rails, delay)
  claim every violation: Violation {
    (result == violation) == is_wrong_delay(design, capture.times, capture.rails, delay, violation)
  }

  start = capture.times[try crossings[delay.first]]
  time = capture.times[try crossings[delay.second]]
  measured = i128(time) - i128(start)
  kind = if delay.min is some(limit) and measured < limit {
    Kind.delay_too_short(delay.first, measured, limit)
  } else if delay.max is some(limit) and measured > limit {
    Kind.delay_too_long(delay.first, measured, limit)
  } else {
    return none
  }

  Violation { rail: delay.second, time, kind }
}
