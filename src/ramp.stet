// Checks how fast a rail comes up. Its ramp runs from the foot, which is the last sample at or
// below `ramp_from` before the crossing, to the crossing.
must not panic

import ./capture { is_increasing }
import ./design { Rail }
import ./search { Millivolts }
import ./slope { ExactPoint, Microseconds, MillivoltsPerMs, Point, Span, is_slower, is_steeper }

pub type Fault =
  | start_missed(first: Point)  // The rail had no foot, so its slope is unknown.
  | too_slow(Span)
  | too_steep(Span)
  | steep_step(Span, limit: MillivoltsPerMs)

// Returns when the stretch that's at fault begins.
pub fn Fault.time(self) -> Microseconds {
  claim if self is :start_missed(first) { result == first.time }
  claim if self is :too_slow(ramp) | :too_steep(ramp) | :steep_step(ramp, _) {
    result == ramp.from.time
  }

  match self {
    :start_missed(first) => first.time
    :too_slow(stretch) | :too_steep(stretch) | :steep_step(stretch, _) => stretch.from.time
  }
}

pub spec fn point_at(times: [Microseconds], samples: [Millivolts], i: Int) -> ExactPoint {
  require 0 <= i < samples.size, times.size == samples.size

  ExactPoint { time: times[i], voltage: samples[i] }
}

// The rule: the ramp was captured, and its mean slope and each of its steps are within the limits.
pub spec fn is_allowed(
  times: [Microseconds],
  samples: [Millivolts],
  rail: Rail,
  crossing: Int,
) -> Bool {
  if times.size != samples.size or not (0 <= crossing < samples.size) { return false }
  foot = samples[..crossing].find_last_where(sample => sample <= rail.ramp_from) else return false
  (from, to) = (point_at(times, samples, foot), point_at(times, samples, crossing))
  if is_slower(from, to, rail.min_slope) or is_steeper(from, to, rail.max_slope) { return false }
  limit = rail.max_step_slope else return true
  every i in foot..crossing {
    not is_steeper(point_at(times, samples, i), point_at(times, samples, i + 1), limit)
  }
}

pub spec fn is_between(
  stretch: Span,
  times: [Microseconds],
  samples: [Millivolts],
  from: Int,
  to: Int,
) -> Bool {
  require times.size == samples.size, 0 <= from < to < samples.size

  stretch.from.exact() == point_at(times, samples, from)
    and stretch.to.exact() == point_at(times, samples, to)
}

// Whether the ramp has this fault, with these very points. Only its first steep step counts.
pub spec fn is_fault(
  times: [Microseconds],
  samples: [Millivolts],
  rail: Rail,
  crossing: Int,
  fault: Fault,
) -> Bool {
  if times.size != samples.size or not (0 <= crossing < samples.size) { return false }
  foot = samples[..crossing].find_last_where(sample => sample <= rail.ramp_from)
    else return fault is :start_missed(first) and first.exact() == point_at(times, samples, 0)

  match fault {
    :start_missed(_) => false
    :too_slow(whole) => is_between(whole, times, samples, foot, crossing)
      and is_slower(whole.from.exact(), whole.to.exact(), rail.min_slope)
    :too_steep(whole) => is_between(whole, times, samples, foot, crossing)
      and is_steeper(whole.from.exact(), whole.to.exact(), rail.max_slope)
    :steep_step(step, limit) => rail.max_step_slope == limit and any i in foot..crossing {
      is_between(step, times, samples, i, i + 1)
        and is_steeper(step.from.exact(), step.to.exact(), limit)
        and every j in foot..i {
          not is_steeper(point_at(times, samples, j), point_at(times, samples, j + 1), limit)
        }
    }
  }
}

pub simd fn check(
  times: [Microseconds],
  samples: [Millivolts],
  rail: Rail,
  crossing: Size,
) -> List<Fault> {
  require times.size == samples.size, crossing < samples.size
  proved require is_increasing(times)
  claim result.is_empty() == is_allowed(times, samples, rail, crossing)
  claim every fault: Fault {
    result.count_of(fault) == Int(is_fault(times, samples, rail, crossing, fault))
  }

  foot = find_foot(samples, rail, crossing)
    else return [:start_missed(Point { time: times[0], voltage: samples[0] })]

  var faults = List<Fault>()
  whole = span(times, samples, foot, crossing)
  if whole.is_slower_than(rail.min_slope) { faults.push(:too_slow(whole)) }
  if whole.is_steeper_than(rail.max_slope) { faults.push(:too_steep(whole)) }

  // Only the first steep step is reported, since a fast ramp may consist of thousands.
  if rail.max_step_slope is some(limit) and not is_gentle(times, samples, foot, crossing, limit) {
    for i in foot..crossing {
      step = span(times, samples, i, i + 1)
      if step.is_steeper_than(limit) {
        faults.push(:steep_step(step, limit))
        break
      }
    }
  }

  faults
}

pub inline fn find_foot(samples: [Millivolts], rail: Rail, crossing: Size) -> Size? {
  require crossing < samples.size

  samples[..crossing].find_last_where(sample => sample <= rail.ramp_from)
}

// A quick test that nearly every ramp passes: even its largest rise in its shortest time wouldn't
// be too steep. Unlike the exact test of each step, it needs no 128-bit products.
inline fn is_gentle(
  times: [Microseconds],
  samples: [Millivolts],
  from: Size,
  to: Size,
  limit: MillivoltsPerMs,
) -> Bool {
  require times.size == samples.size, from < to < samples.size
  proved require is_increasing(times)
  claim if result {
    every i in from..to {
      not is_steeper(point_at(times, samples, i), point_at(times, samples, i + 1), limit)
    }
  }

  var largest_rise: u32 = 0
  for i in from..to {
    invariant every j in from..i { Int(samples[j + 1]) - Int(samples[j]) <= largest_rise }

    largest_rise = max(largest_rise, u32(Int(max(samples[i], samples[i + 1])) - Int(samples[i])))
  }

  // Every step takes at least a microsecond.
  rise_in_microvolts = Int(largest_rise) * 1000
  if rise_in_microvolts <= limit { return true }
  if limit == 0 { return false }
  time_needed = u64(rise_in_microvolts.ceil_div(limit))
  var hasty_steps = 0
  for i in from..to {
    invariant if hasty_steps == 0 {
      every j in from..i { times[j + 1] - times[j] >= time_needed }
    }

    // Times increase, so a u64 holds their difference exactly, where an Int could overflow.
    hasty_steps += Int(u64.wrap(times[i + 1]) -% u64.wrap(times[i]) < time_needed)
  }

  hasty_steps == 0
}

pub fn span(times: [Microseconds], samples: [Millivolts], from: Size, to: Size) -> Span {
  require times.size == samples.size, from < to < samples.size
  proved require is_increasing(times)

  Span {
    from: Point { time: times[from], voltage: samples[from] },
    to: Point { time: times[to], voltage: samples[to] },
  }
}
