// Why the sags that `worst` measures are the ones that `check` judges.
part of figures

// A sag that lasts the rail's duration is a brownout, and every brownout is such a sag.
pub proof fn long_sags_are_brownouts(
  times: [Microseconds],
  samples: [Millivolts],
  rail: Rail,
  reading: Reading,
) {
  require is_increasing(times)
  claim (is_sag_duration(times, samples, rail, reading)
      and reading.value >= rail.brownout.min_duration)
    == any violation: Violation {
      rules.is_any_brownout_of(times, samples, rail, violation) and shows(violation, reading)
    }

  if not is_sag_duration(times, samples, rail, reading) { return }
  (climb, excused) = (rules.climb_size(samples, rail), rules.excused_until(samples, rail))
  long_sag_is_shown(times[..climb], samples[..climb], rules.climb_limit(rail), 0, reading)
  long_sag_is_shown(times, samples, rail.brownout, excused, reading)
}

proof fn long_sag_is_shown(
  times: [Microseconds],
  samples: [Millivolts],
  limit: Limit,
  excused: Int,
  reading: Reading,
) {
  claim if is_duration_below(times, samples, limit.level, excused, reading)
      and reading.value >= limit.min_duration {
    any violation: Violation {
      rules.is_brownout_of(times, samples, limit, excused, violation) and shows(violation, reading)
    }
  }

  prove every start in 0..samples.size {
    every end in 0..samples.size + 1 {
      if brownout.is_brownout(times, samples, limit, excused, start, end)
          and reading.value == times[min(end, times.size - 1)] - times[start]
          and reading.time == times[start] {
        any violation: Violation {
          rules.is_brownout_of(times, samples, limit, excused, violation)
            and shows(violation, reading)
        }
      }
    }
  } by {
    lowest = samples[start..end].min() else 0
    kind = rules.Kind.brownout(limit.level, reading.value, lowest, end < samples.size)
    found = Violation { rail: 0, time: reading.time, kind }
    prove rules.reports_window(times, samples, limit.level, start, end, found)
    prove rules.is_brownout_of(times, samples, limit, excused, found) and shows(found, reading)
  }
}

spec fn shows(violation: Violation, reading: Reading) -> Bool {
  violation.kind is :brownout(_, duration, _, _)
    and reading.value == duration
    and reading.time == violation.time
}
