// Finds a capture's violations. The module `rules` says what counts as one.
must not panic

part proofs/skipped_rows

import ./brownout { Limit }
import ./capture { Capture, is_increasing }
import ./design { Delay, Design, Order, Rail }
import ./fallback
import ./format
import ./landmarks { Watch, are_crossings_of }
import ./ramp
import ./rules {
  Kind, Violation, are_violations_in, climb_size, crossing_of, delay_passes, excused_until,
  has_no_brownout, is_any_brownout_of, is_brownout_of, is_fall_of, is_own, is_ramp_violation_of,
  is_violation, is_wrong_delay, is_wrong_order, order_passes, passes, rail_passes, reports_window,
  rise_end, stays_up,
}
import ./safeguards { collapse_fails, collapses, is_late_brownout, is_mistimed, starts_falsely }
import ./search { Millivolts, is_first_reaching }
import ./slope { Microseconds }

// Whether a row was only skipped if every rail in it is past its threshold and isn't sagging.
pub spec fn has_safe_floors(design: Design, capture: Capture) -> Bool {
  capture.rails.size == design.rails.size
    and if capture.floors is some(floors) {
      floors.size == design.rails.size and every r, rail in design.rails {
        floors[r] >= rail.threshold and floors[r] >= rail.brownout.level
      }
    } else {
      true
    }
}

// Returns the violations in all of the capture's rows, including those that the reader skipped.
pub fn find(design: Design, capture: Capture) -> List<Violation> {
  require capture.rails.size == design.rails.size, capture.times.size > 0
  proved require has_safe_floors(design, capture)
  claim are_violations_in(design, capture.rows, capture.shape, result)
  claim every r, samples in format.rails_in(capture.rows, capture.shape) {
    if collapses(format.times_in(capture.rows), samples, design.rails[r]) { result.size > 0 }
  } by {
    collapse_fails(format.times_in(capture.rows), samples, design.rails[r])
  }

  claim every r, samples in format.rails_in(capture.rows, capture.shape) {
    if starts_falsely(samples, design.rails[r]) { result.size > 0 }
  }

  claim every r, samples in format.rails_in(capture.rows, capture.shape) {
    every violation: Violation {
      if violation.rail == r
          and is_late_brownout(format.times_in(capture.rows), samples, design.rails[r], violation) {
        result.count_of(violation) == 1
      }
    }
  }

  claim every delay in design.delays {
    if is_mistimed(
      design,
      format.times_in(capture.rows),
      format.rails_in(capture.rows, capture.shape),
      delay,
    ) {
      result.size > 0
    }
  }

  proof nothing_is_lost(design, capture)
  find_in_samples(design, capture)
}

fn find_in_samples(design: Design, capture: Capture) -> List<Violation> {
  require capture.rails.size == design.rails.size, capture.times.size > 0
  claim result.is_empty() == passes(design, capture.times, capture.rails)
  claim every violation: Violation {
    result.count_of(violation) == Int(is_violation(design, capture.times, capture.rails, violation))
  }

  claim every i in 1..result.size { result[i - 1].time <= result[i].time }

  crossings = landmarks.find_crossings(design, capture)

  var found = List<Violation>()
  for r, rail in design.rails {
    invariant every violation: Violation {
      found.count_of(violation) == Int(
        violation.rail < r
          and is_own(
            capture.times,
            capture.rails[violation.rail],
            design.rails[violation.rail],
            violation,
          )
      )
    }

    found.append(check_rail(capture.times, capture.rails[r], rail, r, crossings[r]))
  }

  spec of_rails = found
  for done, order in design.orders {
    invariant every violation: Violation {
      found.count_of(violation)
        == of_rails.count_of(violation) + Int(any k in 0..done {
          is_wrong_order(design, capture.times, capture.rails, design.orders[k], violation)
        })
    }

    if check_order(design, capture, order, crossings) is some(violation) { found.push(violation) }
  }

  // The sort is stable, so these stay after the other violations at their time.
  spec of_rails_and_orders = found
  for done, delay in design.delays {
    invariant every violation: Violation {
      found.count_of(violation)
        == of_rails_and_orders.count_of(violation) + Int(any k in 0..done {
          is_wrong_delay(design, capture.times, capture.rails, design.delays[k], violation)
        })
    }

    if check_delay(design, capture, delay, crossings) is some(violation) { found.push(violation) }
  }

  found.sort_by(violation => violation.time)
  found
}

fn check_rail(
  times: [Microseconds],
  samples: [Millivolts],
  rail: Rail,
  position: Size,
  crossing: Size?,
) -> List<Violation> {
  require times.size == samples.size, samples.size > 0
  proved require is_increasing(times) and is_first_reaching(samples, rail.threshold, crossing)
  claim result.is_empty() == rail_passes(times, samples, rail)
  claim every violation: Violation {
    result.count_of(violation)
      == Int(violation.rail == position and is_own(times, samples, rail, violation))
  }

  check_ramp(times, samples, rail, position, crossing)
    + check_fall(times, samples, rail, position, crossing)
    + check_brownouts(times, samples, rail, position, crossing)
}

fn check_brownouts(
  times: [Microseconds],
  samples: [Millivolts],
  rail: Rail,
  position: Size,
  crossing: Size?,
) -> List<Violation> {
  require times.size == samples.size
  proved require is_increasing(times) and is_first_reaching(samples, rail.threshold, crossing)
  claim result.is_empty() == stays_up(times, samples, rail)
  claim every violation: Violation {
    result.count_of(violation)
      == Int(violation.rail == position and is_any_brownout_of(times, samples, rail, violation))
  }

  (climb, whole) = landmarks.find_watches(times, samples, rail, crossing)
  check_watch(climb, position) + check_watch(whole, position)
}

// A rail that never crosses has no ramp, which is a violation too.
fn check_ramp(
  times: [Microseconds],
  samples: [Millivolts],
  rail: Rail,
  position: Size,
  crossing: Size?,
) -> List<Violation> {
  require times.size == samples.size, samples.size > 0
  proved require is_increasing(times) and is_first_reaching(samples, rail.threshold, crossing)
  claim result.is_empty()
    == (crossing_of(samples, rail) is some(at) and ramp.is_allowed(times, samples, rail, at))
  claim every violation: Violation {
    result.count_of(violation)
      == Int(violation.rail == position and is_ramp_violation_of(times, samples, rail, violation))
  }

  at = crossing else {
    peak = samples.find_max_by(sample => sample) else never
    return [Violation { rail: position, time: times[peak], kind: :never_up(samples[peak]) }]
  }

  var found = List<Violation>()
  faults = ramp.check(times, samples, rail, at)
  for done, fault in faults {
    invariant found.size == done and every violation: Violation {
      found.count_of(violation)
        == if violation.rail == position
            and violation.kind is :bad_ramp(listed)
            and violation.time == listed.time() {
              faults[..done].count_of(listed)
            } else {
              0
            }
    }

    found.push(Violation { rail: position, time: fault.time(), kind: :bad_ramp(fault) })
  }

  found
}

fn check_fall(
  times: [Microseconds],
  samples: [Millivolts],
  rail: Rail,
  position: Size,
  crossing: Size?,
) -> List<Violation> {
  require times.size == samples.size
  proved require is_increasing(times) and is_first_reaching(samples, rail.threshold, crossing)
  claim result.is_empty() == fallback.is_allowed(samples[..rise_end(samples, rail)], rail)
  claim every violation: Violation {
    result.count_of(violation)
      == Int(violation.rail == position and is_fall_of(times, samples, rail, violation))
  }

  limit = rail.max_fallback else return []
  end = landmarks.find_rise_end(samples, crossing)
  fall = fallback.check(times[..end], samples[..end], rail) else return []
  [Violation { rail: position, time: fall.from.time, kind: :falls_back(fall, limit) }]
}

fn check_watch(watch: Watch, position: Size) -> List<Violation> {
  require watch.times.size == watch.samples.size
  proved require is_increasing(watch.times)
  claim result.is_empty()
    == has_no_brownout(watch.times, watch.samples, watch.limit, watch.excused_until)
  claim every violation: Violation {
    result.count_of(violation) == Int(
      violation.rail == position
        and is_brownout_of(watch.times, watch.samples, watch.limit, watch.excused_until, violation)
    )
  }

  (times, samples, limit) = (watch.times, watch.samples, watch.limit)
  var found = List<Violation>()
  windows = brownout.find(times, samples, limit, watch.excused_until)
  prove every j in 0..windows.size {
    every i in 0..j { windows[i].start < windows[j].start }
  }

  for done, window in windows {
    invariant found.size == done and every violation: Violation {
      found.count_of(violation) == Int(
        violation.rail == position and any k in 0..done {
          reports_window(times, samples, limit.level, windows[k].start, windows[k].end, violation)
        }
      )
    }

    found.push(brownout_violation(times, samples, limit.level, position, window))
  }

  found
}

fn brownout_violation(
  times: [Microseconds],
  samples: [Millivolts],
  level: Millivolts,
  position: Size,
  window: brownout.Window,
) -> Violation {
  require times.size == samples.size, window.start < window.end <= samples.size
  claim every violation: Violation {
    (violation == result)
      == (violation.rail == position
        and reports_window(times, samples, level, window.start, window.end, violation))
  }

  lowest = samples[window.start..window.end].min() else never
  kind = Kind.brownout(level, window.duration(times), lowest, window.end < samples.size)
  Violation { rail: position, time: times[window.start], kind }
}

fn check_order(design: Design, capture: Capture, order: Order, crossings: [Size?]) -> Violation? {
  proved require are_crossings_of(design, capture, crossings)
  proved require order.earlier < design.rails.size and order.later < design.rails.size
  claim (result is none) == order_passes(design, capture.rails, order)
  claim every violation: Violation {
    (result == violation) == is_wrong_order(design, capture.times, capture.rails, order, violation)
  }

  // A rail that never comes up can't be early. It has a violation of its own.
  later = try crossings[order.later]
  earlier = crossings[order.earlier]
  if earlier is some(at) and at < later { return none }

  voltage = capture.rails[order.later][later]
  kind = Kind.out_of_order(voltage, order.earlier, earlier.map(at => capture.times[at]))
  Violation { rail: order.later, time: capture.times[later], kind }
}

fn check_delay(design: Design, capture: Capture, delay: Delay, crossings: [Size?]) -> Violation? {
  proved require are_crossings_of(design, capture, crossings)
  proved require delay.first < design.rails.size and delay.second < design.rails.size
  claim (result is none) == delay_passes(design, capture.times, capture.rails, delay)
  claim every violation: Violation {
    (result == violation) == is_wrong_delay(design, capture.times, capture.rails, delay, violation)
  }

  start = capture.times[try crossings[delay.first]]
  time = capture.times[try crossings[delay.second]]
  measured = i128(time) - i128(start)
  kind = if delay.min is some(limit) and measured < limit {
    Kind.delay_too_short(delay.first, measured, limit)
  } else if delay.max is some(limit) and measured > limit {
    Kind.delay_too_long(delay.first, measured, limit)
  } else {
    return none
  }

  Violation { rail: delay.second, time, kind }
}
