// Splits a rail's samples into monotone segments, and finds its crossing in them.
//
// Segments don't overlap. Each is as long as it can be, and the next starts with the sample that
// broke its direction. Equal samples continue a segment.
must not panic

import ./search { Millivolts, is_first_reaching, is_monotone, never_falls, never_rises }

// Returns the size of the segment that the samples start with.
pub fn first_size(samples: [Millivolts]) -> Size {
  require not samples.is_empty()
  claim 1 <= result <= samples.size
  claim is_monotone(samples[..result])

  var end: Size = 1
  while end < samples.size and samples[end] == samples[0] {
    invariant every i in 0..end { samples[i] == samples[0] }

    end += 1
  }

  if end == samples.size { return end }
  if samples[end] > samples[0] {
    while end < samples.size and samples[end] >= samples[end - 1] { end += 1 }
  } else {
    while end < samples.size and samples[end] <= samples[end - 1] { end += 1 }
  }

  end
}

// Returns the index of the crossing in the earliest segment that has one. The samples after that
// segment aren't split.
pub fn find_crossing(samples: [Millivolts], threshold: Millivolts) -> Size? {
  claim is_first_reaching(samples, threshold, result)

  var start: Size = 0
  while start < samples.size {
    // No earlier segment reaches the threshold, so this one's crossing would be the capture's
    // first.
    invariant every i in 0..start { samples[i] < threshold }

    rest = samples[start..]
    size = first_size(rest)
    if search.bisect(rest[..size], threshold) is some(at) { return start + at }
    start += size
  }

  none
}
