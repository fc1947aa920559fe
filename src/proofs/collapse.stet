// Why a rail that passes hasn't collapsed.
part of safeguards

// A low stretch that's long enough grows into a brownout, unless it's part of the power-on.
proof fn grows_into_brownout(
  times: [Microseconds],
  samples: [Millivolts],
  limit: Limit,
  excused: Int,
  start: Int,
  end: Int,
) {
  require times.size == samples.size, is_increasing(times), 0 <= start < end <= samples.size
  require every i in start..end { samples[i] < limit.level }
  require times[min(end, times.size - 1)] - times[start] >= limit.min_duration
  require (any i in 0..start { samples[i] >= limit.level })
    or every sample in samples { sample < limit.level }
  require excused < end
  decreases start + samples.size - end
  claim not has_no_brownout(times, samples, limit, excused)

  if start > 0 and samples[start - 1] < limit.level {
    grows_into_brownout(times, samples, limit, excused, start - 1, end)
  } else if end < samples.size and samples[end] < limit.level {
    grows_into_brownout(times, samples, limit, excused, start, end + 1)
  }
}

pub proof fn collapse_fails(times: [Microseconds], samples: [Millivolts], rail: Rail) {
  require times.size == samples.size, is_increasing(times)
  claim if rail_passes(times, samples, rail) { not collapses(times, samples, rail) }

  (climb, lower) = (climb_size(samples, rail), min(rail.threshold, rail.brownout.level))
  prove every start in 1..samples.size {
    every end in start + 1..samples.size + 1 {
      if samples[start - 1] >= lower
          and (rail.max_fallback is none or any i in 0..start { samples[i] >= rail.threshold })
          and (every i in start..end { samples[i] < lower })
          and times[min(end, times.size - 1)] - times[start] >= rail.brownout.min_duration {
        not rail_passes(times, samples, rail)
      }
    }
  } by {
    if start < climb {
      grows_into_brownout(times[..climb], samples[..climb], climb_limit(rail), 0, start, end)
    } else {
      grows_into_brownout(times, samples, rail.brownout, excused_until(samples, rail), start, end)
    }
  }
}
