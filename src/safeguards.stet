// Harms that `check` must never miss, as a guard against a mistake in rules.stet. Each is worded
// without the rule that it guards, and `violations.find` claims to report it.
part proofs/collapse

import ./brownout { Limit }
import ./capture { is_increasing }
import ./design { Delay, Design, Rail }
import ./rules {
  Violation, climb_limit, climb_size, crossing_of, excused_until, has_no_brownout, is_own,
  rail_passes,
}
import ./search { Millivolts }
import ./slope { Microseconds }

// Whether a rail that has been up, by either of its levels, then spends the brownout duration below
// both. One with a `max_fallback` has to have reached its threshold. This doesn't use the rule for
// brownouts, so that it guards against letting too much off.
pub spec fn collapses(times: [Microseconds], samples: [Millivolts], rail: Rail) -> Bool {
  lower = min(rail.threshold, rail.brownout.level)
  times.size == samples.size and any start in 1..samples.size {
    samples[start - 1] >= lower
      and (rail.max_fallback is none or any i in 0..start { samples[i] >= rail.threshold })
      and any end in start + 1..samples.size + 1 {
        (every i in start..end { samples[i] < lower })
          and times[min(end, times.size - 1)] - times[start] >= rail.brownout.min_duration
      }
  }
}

// Whether a rail gets more than its `max_fallback` above both `ramp_from` and an earlier sample,
// and then loses more than that much, all before it's up. This doesn't use the rule for falls.
pub spec fn starts_falsely(samples: [Millivolts], rail: Rail) -> Bool {
  rail.max_fallback is some(limit) and any top in 0..samples.size {
    samples[top] > rail.ramp_from + limit
      and (any i in 0..top { samples[top] > samples[i] + limit })
      and any bottom in top + 1..samples.size {
        samples[bottom] < samples[top] - limit
          and every i in 0..bottom { samples[i] < rail.threshold }
      }
  }
}

// Whether the second rail is ever up when the first hasn't been up for the minimum, or has never
// been up when the first has been for the maximum. This doesn't mention crossings, so that it also
// guards against finding the wrong ones.
pub spec fn is_mistimed(
  design: Design,
  times: [Microseconds],
  rails: [List<Millivolts>],
  delay: Delay,
) -> Bool {
  require rails.size == design.rails.size, every samples in rails { samples.size == times.size }
  require delay.first < rails.size, delay.second < rails.size

  (first, first_level) = (rails[delay.first], design.rails[delay.first].threshold)
  (second, second_level) = (rails[delay.second], design.rails[delay.second].threshold)
  (delay.min is some(shortest) and any j in 0..times.size {
    second[j] >= second_level
      and every i in 0..times.size { first[i] < first_level or times[j] - times[i] < shortest }
  })
    or (delay.max is some(longest) and any i in 0..times.size {
      first[i] >= first_level
        and every j in 0..times.size { second[j] < second_level or times[j] - times[i] > longest }
    })
}

// Whether it's a brownout that the rail would have without a `max_fallback`, and starts after the
// crossing.
pub spec fn is_late_brownout(
  times: [Microseconds],
  samples: [Millivolts],
  rail: Rail,
  violation: Violation,
) -> Bool {
  times.size == samples.size
    and violation.kind is :brownout(_, _, _, _)
    and crossing_of(samples, rail) is some(at)
    and violation.time > times[at]
    and is_own(times, samples, Rail { ..rail, max_fallback: none }, violation)
}
