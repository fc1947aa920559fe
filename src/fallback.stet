// Finds how far a rail falls back on its way up. Each function takes the samples up to and
// including the crossing, or all of them if there's none. The rise is those from the first that
// can begin it.
must not panic

import ./capture { is_increasing }
import ./design { Rail }
import ./ramp
import ./search { Millivolts }
import ./slope { Microseconds, Span }

// Whether a sample is at or below `ramp_from`, or else shows that the rail is being driven up.
spec fn can_begin_rise(samples: [Millivolts], rail: Rail, at: Int) -> Bool {
  rail.max_fallback is some(limit)
    and 0 <= at < samples.size
    and (samples[at] <= rail.ramp_from or any i in 0..at { samples[at] - samples[i] > limit })
}

// Whether two samples are both in the rise, and it falls from one to the other, from high enough to
// count.
pub spec fn is_fall(samples: [Millivolts], rail: Rail, from: Int, to: Int) -> Bool {
  rail.max_fallback is some(limit)
    and 0 <= from < to < samples.size
    and (any i in 0..from + 1 { can_begin_rise(samples, rail, i) })
    and samples[from] > samples[to]
    and samples[from] - rail.ramp_from > limit
}

pub spec fn is_too_deep(samples: [Millivolts], rail: Rail, from: Int, to: Int) -> Bool {
  is_fall(samples, rail, from, to)
    and rail.max_fallback is some(limit)
    and samples[from] - samples[to] > limit
}

spec fn has_no_fall(samples: [Millivolts], rail: Rail) -> Bool {
  every from in 0..samples.size {
    every to in 0..samples.size { not is_fall(samples, rail, from, to) }
  }
}

pub spec fn is_allowed(samples: [Millivolts], rail: Rail) -> Bool {
  every from in 0..samples.size {
    every to in 0..samples.size { not is_too_deep(samples, rail, from, to) }
  }
}

// Whether it's the deepest of the falls. Of equal ones, that's the one that starts first, and then
// the one that ends first.
spec fn is_deepest(samples: [Millivolts], rail: Rail, from: Int, to: Int) -> Bool {
  is_fall(samples, rail, from, to) and every i in 0..samples.size {
    every j in 0..samples.size {
      if is_fall(samples, rail, i, j) {
        (drop, other) = (samples[from] - samples[to], samples[i] - samples[j])
        drop > other or (drop == other and (from < i or (from == i and to <= j)))
      }
    }
  }
}

// Whether this is the fall to report, with these very points.
pub spec fn is_fault(times: [Microseconds], samples: [Millivolts], rail: Rail, fall: Span) -> Bool {
  times.size == samples.size and any from in 0..samples.size {
    any to in 0..samples.size {
      is_deepest(samples, rail, from, to)
        and is_too_deep(samples, rail, from, to)
        and ramp.is_between(fall, times, samples, from, to)
    }
  }
}

pub fn check(times: [Microseconds], samples: [Millivolts], rail: Rail) -> Span? {
  require times.size == samples.size
  proved require is_increasing(times)
  claim (result is none) == is_allowed(samples, rail)
  claim every fall: Span { (result == fall) == is_fault(times, samples, rail, fall) }

  (from, to) = try find_deepest(samples, rail)
  if Int(samples[from]) - Int(samples[to]) <= try rail.max_fallback { return none }
  ramp.span(times, samples, from, to)
}

// Returns the two ends of the deepest fall, whether or not it's too deep.
pub fn find_deepest(samples: [Millivolts], rail: Rail) -> (Size, Size)? {
  claim if result is some((from, to)) {
    is_deepest(samples, rail, from, to)
  } else {
    has_no_fall(samples, rail)
  }

  limit = Int(try rail.max_fallback)
  start = try find_rise(samples, rail)

  // The deepest fall to a sample is from the first of the highest ones before it.
  var peak: Size = start, worst: (Size, Size)? = none, deepest = 0
  for at in start + 1..samples.size {
    invariant start <= peak < at
      and (every i in start..at { samples[i] <= samples[peak] })
      and every i in start..peak { samples[i] < samples[peak] }
    invariant if worst is some((from, to)) {
      from <= peak
        and is_deepest(samples[..at], rail, from, to)
        and deepest == samples[from] - samples[to]
    } else {
      deepest == 0 and has_no_fall(samples[..at], rail)
    }

    // The peak's height is tested first, since noise before the ramp makes the drop a toss-up.
    drop = Int(samples[peak]) - Int(samples[at])
    if drop < 0 {
      peak = at
    } else if Int(samples[peak]) - Int(rail.ramp_from) > limit and drop > deepest {
      (worst, deepest) = ((peak, at), drop)
    }
  }

  worst
}

// Returns where the rise begins.
fn find_rise(samples: [Millivolts], rail: Rail) -> Size? {
  claim if result is some(start) { can_begin_rise(samples, rail, start) }
  claim every i in 0..(result else samples.size) { not can_begin_rise(samples, rail, i) }

  limit = Int(try rail.max_fallback)
  var lowest = try samples.first()
  for at, sample in samples {
    invariant (any i in 0..max(at, 1) { samples[i] == lowest }) and every i in 0..at {
      samples[i] >= lowest and not can_begin_rise(samples, rail, i)
    }

    if sample <= rail.ramp_from or Int(sample) - Int(lowest) > limit { return at }
    lowest = min(lowest, sample)
  }

  none
}
