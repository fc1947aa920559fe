// Why skipping settled rows changes no violation.
part of violations

// One rail of a capture: the samples that are kept, all of them, and where the first are among
// those.
spec data Thinned {
  times: List<Microseconds>,
  samples: List<Millivolts>,
  all_times: List<Microseconds>,
  all_samples: List<Millivolts>,
  kept: List<Int>,
}

// Whether a sample is only skipped if it and both of its neighbors are at or above the floor.
spec fn Thinned.is_valid(self, floor: Int) -> Bool {
  size = @kept.size
  size > 0
    and @samples.size == size
    and @times.size == @samples.size
    and @all_times.size == @all_samples.size
    and @kept[0] == 0
    and @kept[size - 1] == @all_samples.size - 1
    and (every k, at in @kept {
      0 <= at < @all_samples.size
        and @times[k] == @all_times[at]
        and @samples[k] == @all_samples[at]
    })
    and every k in 1..size {
      @kept[k] == @kept[k - 1] + 1
        or (@kept[k] > @kept[k - 1]
          and every i in @kept[k - 1]..@kept[k] + 1 { @all_samples[i] >= floor })
    }
}

// Whether none of this many samples from `start` is skipped, nor one on either side of them.
spec fn Thinned.is_whole(self, start: Int, size: Int) -> Bool {
  0 <= start < start + size <= @kept.size
    and (every k in max(start - 1, 0)..min(start + size + 1, @kept.size) {
      @kept[k] == @kept[start] + k - start
    })
    and (start == 0) == (@kept[start] == 0)
    and (start + size == @kept.size) == (@kept[start] + size == @all_samples.size)
}

// Whether nothing is skipped before this sample.
spec fn Thinned.is_whole_until(self, last: Int) -> Bool {
  0 <= last < @kept.size and every k, at in @kept {
    if k <= last { at == k } else { at > last }
  }
}

// A stretch below the floor is kept whole, whether it's found among the kept samples or among all.
proof fn low_stretch_is_whole(rail: Thinned, floor: Int, start: Int, size: Int) {
  require rail.is_valid(floor), 0 <= start < rail.kept.size, size > 0
  require (start + size <= rail.samples.size
      and every k in start..start + size { rail.samples[k] < floor })
    or (rail.kept[start] + size <= rail.all_samples.size
      and every i in rail.kept[start]..rail.kept[start] + size { rail.all_samples[i] < floor })
  decreases size
  claim rail.is_whole(start, size)

  if size > 1 { low_stretch_is_whole(rail, floor, start, size - 1) }
}

proof fn low_sample_is_kept(rail: Thinned, floor: Int, at: Int, last: Int) {
  require rail.is_valid(floor),
    0 <= last < rail.kept.size,
    0 <= at <= rail.kept[last],
    rail.all_samples[at] < floor
  decreases last
  claim rail.kept.has(at)

  if at < rail.kept[last] { low_sample_is_kept(rail, floor, at, last - 1) }
}

proof fn same_window(rail: Thinned, floor: Int, limit: Limit, excused: Int, start: Int, size: Int) {
  require rail.is_valid(floor), rail.is_whole(start, size), rail.is_whole_until(excused)
  claim brownout.is_brownout(rail.times, rail.samples, limit, excused, start, start + size)
    == brownout.is_brownout(
      rail.all_times,
      rail.all_samples,
      limit,
      excused,
      rail.kept[start],
      rail.kept[start] + size,
    )
  claim every violation: Violation {
    reports_window(rail.times, rail.samples, limit.level, start, start + size, violation)
      == reports_window(
        rail.all_times,
        rail.all_samples,
        limit.level,
        rail.kept[start],
        rail.kept[start] + size,
        violation,
      )
  }

  shift = rail.kept[start] - start
  (from, to) = (max(start - 1, 0), min(start + size + 1, rail.kept.size))
  prove every k in from..to {
    rail.samples[k] == rail.all_samples[k + shift] and rail.times[k] == rail.all_times[k + shift]
  }
}

proof fn same_brownouts(rail: Thinned, limit: Limit, excused: Int, floor: Int) {
  require rail.is_valid(floor), floor >= limit.level, rail.is_whole_until(excused)
  claim has_no_brownout(rail.times, rail.samples, limit, excused)
    == has_no_brownout(rail.all_times, rail.all_samples, limit, excused)
  claim every violation: Violation {
    is_brownout_of(rail.times, rail.samples, limit, excused, violation)
      == is_brownout_of(rail.all_times, rail.all_samples, limit, excused, violation)
  }

  prove every start in 0..rail.samples.size {
    every end in 0..rail.samples.size + 1 {
      if brownout.is_brownout(rail.times, rail.samples, limit, excused, start, end) {
        not has_no_brownout(rail.all_times, rail.all_samples, limit, excused)
          and every violation: Violation {
            if reports_window(rail.times, rail.samples, limit.level, start, end, violation) {
              is_brownout_of(rail.all_times, rail.all_samples, limit, excused, violation)
            }
          }
      }
    }
  } by {
    low_stretch_is_whole(rail, floor, start, end - start)
    same_window(rail, floor, limit, excused, start, end - start)
  }

  prove every start in 0..rail.all_samples.size {
    every end in 0..rail.all_samples.size + 1 {
      if brownout.is_brownout(rail.all_times, rail.all_samples, limit, excused, start, end) {
        not has_no_brownout(rail.times, rail.samples, limit, excused)
          and every violation: Violation {
            if reports_window(
              rail.all_times, rail.all_samples, limit.level, start, end, violation,
            ) {
              is_brownout_of(rail.times, rail.samples, limit, excused, violation)
            }
          }
      }
    }
  } by {
    low_sample_is_kept(rail, floor, start, rail.kept.size - 1)
    first = rail.kept.find(start) else 0
    same_window(rail, floor, limit, excused, first, end - start)
  }
}

// Whether the crossing is the same, and so is every sample up to it.
spec fn Thinned.rises_alike(self, limits: Rail) -> Bool {
  @times.size == @samples.size
    and @all_times.size == @all_samples.size
    and crossing_of(@samples, limits) == crossing_of(@all_samples, limits)
    and if crossing_of(@samples, limits) is some(at) {
      @times[..at + 1] == @all_times[..at + 1] and @samples[..at + 1] == @all_samples[..at + 1]
    } else {
      @times == @all_times and @samples == @all_samples
    }
}

proof fn same_crossing(rail: Thinned, limits: Rail, floor: Int) {
  require rail.is_valid(floor), floor >= limits.threshold
  claim rail.rises_alike(limits)

  size = crossing_of(rail.samples, limits) else rail.samples.size
  if size > 0 { low_stretch_is_whole(rail, floor, 0, size) }
  prove every k in 0..min(size + 1, rail.kept.size) {
    rail.samples[k] == rail.all_samples[k] and rail.times[k] == rail.all_times[k]
  }
}

proof fn same_ramp(rail: Thinned, limits: Rail) {
  require rail.rises_alike(limits)
  claim if crossing_of(rail.samples, limits) is some(at) {
    ramp.is_allowed(rail.times, rail.samples, limits, at)
      == ramp.is_allowed(rail.all_times, rail.all_samples, limits, at)
  }

  claim every violation: Violation {
    is_ramp_violation_of(rail.times, rail.samples, limits, violation)
      == is_ramp_violation_of(rail.all_times, rail.all_samples, limits, violation)
  }

  if crossing_of(rail.samples, limits) is some(at) {
    prove rail.samples[..at] == rail.all_samples[..at]
    prove every k in 0..at + 1 {
      rail.samples[k] == rail.all_samples[k] and rail.times[k] == rail.all_times[k]
    }

    prove every fault: ramp.Fault {
      ramp.is_fault(rail.times, rail.samples, limits, at, fault)
        == ramp.is_fault(rail.all_times, rail.all_samples, limits, at, fault)
    }
  }
}

// Nothing is skipped before a rail reaches its brownout level.
proof fn same_climb(rail: Thinned, limits: Rail, floor: Int) {
  require rail.is_valid(floor), floor >= limits.brownout.level

  spec climb = climb_size(rail.samples, limits)
  claim climb == climb_size(rail.all_samples, limits)
    and rail.times[..climb] == rail.all_times[..climb]
    and rail.samples[..climb] == rail.all_samples[..climb]

  size = rail.samples.find_where(sample => sample >= limits.brownout.level) else rail.samples.size
  if size > 0 { low_stretch_is_whole(rail, floor, 0, size) }
  prove every k in 0..min(size + 1, rail.kept.size) {
    rail.samples[k] == rail.all_samples[k] and rail.times[k] == rail.all_times[k]
  }
}

spec fn thinned(capture: Capture, r: Int) -> Thinned {
  require 0 <= r < capture.rails.size

  Thinned {
    times: capture.times,
    samples: capture.rails[r],
    all_times: format.times_in(capture.rows),
    all_samples: format.rails_in(capture.rows, capture.shape)[r],
    kept: capture.kept.positions,
  }
}

proof fn same_rail(design: Design, capture: Capture, r: Int) {
  require 0 <= r < design.rails.size, has_safe_floors(design, capture), capture.times.size > 0
  claim thinned(capture, r).rises_alike(design.rails[r])
  claim rail_passes(capture.times, capture.rails[r], design.rails[r]) == rail_passes(
    format.times_in(capture.rows),
    format.rails_in(capture.rows, capture.shape)[r],
    design.rails[r],
  )
  claim every violation: Violation {
    is_own(capture.times, capture.rails[r], design.rails[r], violation) == is_own(
      format.times_in(capture.rows),
      format.rails_in(capture.rows, capture.shape)[r],
      design.rails[r],
      violation,
    )
  }

  (rail, limits) = (thinned(capture, r), design.rails[r])
  floor = max(limits.threshold, limits.brownout.level)
  same_crossing(rail, limits, floor)
  same_ramp(rail, limits)
  same_climb(rail, limits, floor)
  same_brownouts(rail, limits.brownout, excused_until(rail.samples, limits), floor)
}

proof fn same_order(design: Design, capture: Capture, order: Order) {
  require has_safe_floors(design, capture), capture.times.size > 0
  require order.earlier < design.rails.size, order.later < design.rails.size
  claim order_passes(design, capture.rails, order)
    == order_passes(design, format.rails_in(capture.rows, capture.shape), order)
  claim every violation: Violation {
    is_wrong_order(design, capture.times, capture.rails, order, violation) == is_wrong_order(
      design,
      format.times_in(capture.rows),
      format.rails_in(capture.rows, capture.shape),
      order,
      violation,
    )
  }

  same_rail(design, capture, order.earlier)
  same_rail(design, capture, order.later)
}

proof fn same_delay(design: Design, capture: Capture, delay: Delay) {
  require has_safe_floors(design, capture), capture.times.size > 0
  require delay.first < design.rails.size, delay.second < design.rails.size

  spec times = format.times_in(capture.rows)
  spec rails = format.rails_in(capture.rows, capture.shape)
  claim delay_passes(design, capture.times, capture.rails, delay)
    == delay_passes(design, times, rails, delay)
  claim every violation: Violation {
    is_wrong_delay(design, capture.times, capture.rails, delay, violation)
      == is_wrong_delay(design, times, rails, delay, violation)
  }

  same_rail(design, capture, delay.first)
  same_rail(design, capture, delay.second)
}

// The samples that are kept have just the violations that all of the rows do.
proof fn nothing_is_lost(design: Design, capture: Capture) {
  require has_safe_floors(design, capture), capture.times.size > 0
  claim passes(design, capture.times, capture.rails)
    == passes(design, format.times_in(capture.rows), format.rails_in(capture.rows, capture.shape))
  claim every violation: Violation {
    is_violation(design, capture.times, capture.rails, violation) == is_violation(
      design,
      format.times_in(capture.rows),
      format.rails_in(capture.rows, capture.shape),
      violation,
    )
  }

  (times, rails) = (format.times_in(capture.rows), format.rails_in(capture.rows, capture.shape))
  prove every r, limits in design.rails {
    rail_passes(capture.times, capture.rails[r], limits) == rail_passes(times, rails[r], limits)
      and every violation: Violation {
        is_own(capture.times, capture.rails[r], limits, violation)
          == is_own(times, rails[r], limits, violation)
      }
  } by {
    same_rail(design, capture, r)
  }

  prove every order in design.orders {
    order_passes(design, capture.rails, order) == order_passes(design, rails, order)
      and every violation: Violation {
        is_wrong_order(design, capture.times, capture.rails, order, violation)
          == is_wrong_order(design, times, rails, order, violation)
      }
  } by {
    same_order(design, capture, order)
  }

  prove every delay in design.delays {
    delay_passes(design, capture.times, capture.rails, delay)
        == delay_passes(design, times, rails, delay)
      and every violation: Violation {
        is_wrong_delay(design, capture.times, capture.rails, delay, violation)
          == is_wrong_delay(design, times, rails, delay, violation)
      }
  } by {
    same_delay(design, capture, delay)
  }
}
