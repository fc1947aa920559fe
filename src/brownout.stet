// Finds the stretches in which a rail stays below its brownout level for too long.
must not panic

import ./search { Millivolts }
import ./slope { Microseconds }

pub data Limit { level: Millivolts, min_duration: Microseconds }

// The samples from `start` up to, but not including, `end`.
pub data Window { start: Size, end: Size }

// Whether the rail is below the level throughout the window, and not on either side of it.
spec fn is_sag(samples: [Millivolts], level: Millivolts, start: Int, end: Int) -> Bool {
  0 <= start < end <= samples.size
    and (every i in start..end { samples[i] < level })
    and (start == 0 or samples[start - 1] >= level)
    and (end == samples.size or samples[end] >= level)
}

// The rule. A sag lasts until the sample that shows it's over, or else to the end of the capture.
// The one before the rail first comes up is just the board being off. Nor does one count that has
// recovered by the sample at `excused_until`, or in it.
pub spec fn is_brownout(
  times: [Microseconds],
  samples: [Millivolts],
  limit: Limit,
  excused_until: Int,
  start: Int,
  end: Int,
) -> Bool {
  times.size == samples.size
    and is_sag(samples, limit.level, start, end)
    and not (start == 0 and end < samples.size)
    and end > excused_until
    and times[min(end, times.size - 1)] - times[start] >= limit.min_duration
}

pub fn Window.duration(self, times: [Microseconds]) -> i128 {
  require @start < @end <= times.size

  i128(times[min(@end, times.size - 1)]) - i128(times[@start])
}

pub fn find(
  times: [Microseconds],
  samples: [Millivolts],
  limit: Limit,
  excused_until: Size = 0,
) -> List<Window> {
  require times.size == samples.size

  // Each window is a brownout, each brownout is a window, and none is listed twice.
  claim every window in result {
    is_brownout(times, samples, limit, excused_until, window.start, window.end)
  }

  claim every start in 0..samples.size {
    every end in 0..samples.size + 1 {
      if is_brownout(times, samples, limit, excused_until, start, end) {
        result.has(Window { start, end })
      }
    }
  }

  claim every i in 1..result.size { result[i - 1].end <= result[i].start }

  var found = List<Window>(), at: Size = 0
  while at < samples.size {
    // The search never resumes in the middle of a sag, so each one that it finds is whole.
    invariant at == 0 or at == samples.size or samples[at] >= limit.level

    window = next_sag(samples, limit.level, at) else break
    is_power_on = window.start == 0 and window.end < samples.size
    is_excused = is_power_on or window.end <= excused_until
    if not is_excused and window.duration(times) >= limit.min_duration { found.push(window) }
    at = window.end
  }

  found
}

// Returns the first run of samples below the level that starts at or after `from`.
simd fn next_sag(samples: [Millivolts], level: Millivolts, from: Size) -> Window? {
  require from <= samples.size

  var start = from
  while start < samples.size and samples[start] >= level { start += 1 }
  if start == samples.size { return none }

  var end = start + 1
  while end < samples.size and samples[end] < level { end += 1 }
  Window { start, end }
}
