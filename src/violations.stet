// Applies all of a design's rules to one capture.
must not panic

import ./brownout
import ./capture { Capture, is_increasing }
import ./design { Design, Order, Rail }
import ./ramp
import ./search { Millivolts, is_first_reaching }
import ./segments
import ./slope { Microseconds }

pub type Kind =
  | never_up(highest: Millivolts)
  | bad_ramp(ramp.Fault)
  | out_of_order(voltage: Millivolts, earlier_rail: Size, earlier_time: Microseconds?)
  | brownout(duration: i128, lowest: Millivolts, has_recovered: Bool)

pub data Violation { rail: Size, time: Microseconds, kind: Kind }

spec fn crossing_of(samples: [Millivolts], rail: Rail) -> Int? {
  samples.find_where(sample => sample >= rail.threshold)
}

spec fn has_no_brownout(times: [Microseconds], samples: [Millivolts], rail: Rail) -> Bool {
  every start in 0..samples.size {
    every end in 0..samples.size + 1 {
      not brownout.is_brownout(times, samples, rail.brownout, start, end)
    }
  }
}

spec fn rail_passes(times: [Microseconds], samples: [Millivolts], rail: Rail) -> Bool {
  crossing_of(samples, rail) is some(at)
    and ramp.is_allowed(times, samples, rail, at)
    and has_no_brownout(times, samples, rail)
}

// Whenever the later rail is up, the earlier one has already been up. This doesn't mention
// crossings, so that it also guards against finding the wrong ones.
spec fn order_passes(design: Design, capture: Capture, order: Order) -> Bool {
  require capture.rails.size == design.rails.size
  require order.earlier < design.rails.size, order.later < design.rails.size

  every j in 0..capture.times.size {
    if capture.rails[order.later][j] >= design.rails[order.later].threshold {
      any i in 0..j {
        capture.rails[order.earlier][i] >= design.rails[order.earlier].threshold
      }
    }
  }
}

// Returns the capture's violations, in order of time.
pub fn find(design: Design, capture: Capture) -> List<Violation> {
  require capture.rails.size == design.rails.size, capture.times.size > 0
  claim result.is_empty()
    == ((every r in 0..design.rails.size {
      rail_passes(capture.times, capture.rails[r], design.rails[r])
    }) and every order in design.orders { order_passes(design, capture, order) })

  crossings = List.filled_by(design.rails.size, r => {
    segments.find_crossing(capture.rails[r], design.rails[r].threshold)
  })

  var found = List<Violation>()
  for r, rail in design.rails {
    found.append(check_rail(capture.times, capture.rails[r], rail, r, crossings[r]))
  }

  for order in design.orders {
    if check_order(design, capture, order, crossings) is some(violation) { found.push(violation) }
  }

  found.sort_by(violation => violation.time)
  found
}

fn check_rail(
  times: [Microseconds],
  samples: [Millivolts],
  rail: Rail,
  position: Size,
  crossing: Size?,
) -> List<Violation> {
  require times.size == samples.size, samples.size > 0
  proved require is_increasing(times) and is_first_reaching(samples, rail.threshold, crossing)
  claim result.is_empty() == rail_passes(times, samples, rail)

  var found = List<Violation>()
  if crossing is some(at) {
    for fault in ramp.check(times, samples, rail, at) {
      found.push(Violation { rail: position, time: fault.time(), kind: :bad_ramp(fault) })
    }
  } else {
    peak = samples.find_max_by(sample => sample) else never
    found.push(Violation { rail: position, time: times[peak], kind: :never_up(samples[peak]) })
  }

  for window in brownout.find(times, samples, rail.brownout) {
    lowest = samples[window.start..window.end].min() else never
    kind = Kind.brownout(window.duration(times), lowest, window.end < samples.size)
    found.push(Violation { rail: position, time: times[window.start], kind })
  }

  found
}

fn check_order(design: Design, capture: Capture, order: Order, crossings: [Size?]) -> Violation? {
  proved require capture.rails.size == design.rails.size and crossings.size == design.rails.size
  proved require order.earlier < design.rails.size and order.later < design.rails.size
  proved require every r in 0..crossings.size {
    is_first_reaching(capture.rails[r], design.rails[r].threshold, crossings[r])
  }

  claim (result is none) == order_passes(design, capture, order)

  // A rail that never comes up can't be early. It has a violation of its own.
  later = try crossings[order.later]
  earlier = crossings[order.earlier]
  if earlier is some(at) and at < later { return none }

  voltage = capture.rails[order.later][later]
  kind = Kind.out_of_order(voltage, order.earlier, earlier.map(at => capture.times[at]))
  Violation { rail: order.later, time: capture.times[later], kind }
}
