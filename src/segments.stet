// Splits a rail's samples into monotone segments, and finds its crossing in them.
//
// Segments don't overlap. Each is as long as it can be, and the next starts with the sample that
// broke its direction. Equal samples continue a segment.
must not panic

import masks
import ./search { Millivolts, is_first_reaching, is_monotone, never_falls, never_rises }

// Returns the size of the segment that the samples start with.
pub fn first_size(samples: [Millivolts]) -> Size {
  require not samples.is_empty()
  claim 1 <= result <= samples.size
  claim is_monotone(samples[..result])

  var end: Size = 1
  while end < samples.size and samples[end] == samples[0] {
    invariant every i in 0..end { samples[i] == samples[0] }

    end += 1
  }

  if end == samples.size { return end }
  if samples[end] > samples[0] {
    while end < samples.size and samples[end] >= samples[end - 1] { end += 1 }
  } else {
    while end < samples.size and samples[end] <= samples[end - 1] { end += 1 }
  }

  end
}

// Finds the segments that `first_size` does, a block of samples at a time. Noise makes them only a
// few samples long, so a branch at each one's end would be mispredicted half the time.
//
// A step from one sample to the next, unless they're equal, either repeats the direction of the
// step before or turns. The first turn after a repeat ends a segment, the second gives the new
// segment its direction, the third ends that one, and so on. So a segment ends at each turn that
// goes against the latest repeat. The samples start as if a fall had just ended a segment.
type Splitter { last_step_rose: Bool = false, last_repeat_rose: Bool = true }

// The same rule, a step at a time: the splitter's state once it has reached a sample.
spec fn state_at(samples: [Millivolts], at: Int) -> Splitter {
  decreases at

  if at <= 0 or at >= samples.size { return Splitter {} }
  before = state_at(samples, at - 1)
  if samples[at] == samples[at - 1] { return before }
  rises = samples[at] > samples[at - 1]
  last_repeat_rose = if rises == before.last_step_rose { rises } else { before.last_repeat_rose }
  Splitter { last_step_rose: rises, last_repeat_rose }
}

spec fn is_last_of_segment(samples: [Millivolts], at: Int) -> Bool {
  if at < 0 or at + 1 >= samples.size { return false }
  Splitter { last_step_rose, last_repeat_rose } = state_at(samples, at)
  last_step_rose == last_repeat_rose
    and if last_step_rose { samples[at + 1] < samples[at] } else { samples[at + 1] > samples[at] }
}

spec fn is_first_of_segment(samples: [Millivolts], at: Int) -> Bool {
  at == 0 or is_last_of_segment(samples, at - 1)
}

// While the two flags differ, the segment has been flat so far.
proof fn segment_is_monotone(samples: [Millivolts], first: Int, last: Int) {
  require 0 <= first <= last < samples.size, is_first_of_segment(samples, first)
  require every i in first..last { not is_last_of_segment(samples, i) }
  decreases last
  claim if state_at(samples, last).last_step_rose or state_at(samples, last).last_repeat_rose {
    every j in first..last + 1 {
      every i in first..j { samples[i] <= samples[j] }
    }
  }

  claim if not (state_at(samples, last).last_step_rose
      and state_at(samples, last).last_repeat_rose) {
    every j in first..last + 1 {
      every i in first..j { samples[i] >= samples[j] }
    }
  }

  if first < last { segment_is_monotone(samples, first, last - 1) }
}

const block = 64

// Returns a bit for each sample of the next block that's the last of its segment.
inline fn Splitter.ends(edit self, samples: [Millivolts], at: Size) -> u64 {
  require at + block < samples.size
  proved require self == state_at(samples, at)
  claim self == state_at(samples, at + block)
  claim every k in 0..block { has_bit(result, k) == is_last_of_segment(samples, at + k) }

  rises = mask_of(k => samples[at + k + 1] > samples[at + k])
  falls = mask_of(k => samples[at + k + 1] < samples[at + k])
  after_rise = latch(rises, falls, edit @last_step_rose)
  after_rising_repeat = latch(rises & after_rise, falls & ~after_rise, edit @last_repeat_rose)
  prove every k in 0..block {
    state_at(samples, at + k) == Splitter {
      last_step_rose: has_bit(after_rise, k),
      last_repeat_rose: has_bit(after_rising_repeat, k),
    }
  }

  (falls & after_rise & after_rising_repeat) | (rises & ~after_rise & ~after_rising_repeat)
}

// For 32-bit samples, four masks of 16 take half the instructions that one of 64 does.
inline fn mask_of(is_set: fn(masks.Lane64) -> Bool) -> u64 {
  join_masks(
    masks.bitmask_x16(k => is_set(k)),
    masks.bitmask_x16(k => is_set(16 + k)),
    masks.bitmask_x16(k => is_set(32 + k)),
    masks.bitmask_x16(k => is_set(48 + k)),
  )
}

inline fn join_masks(a: u16, b: u16, c: u16, d: u16) -> u64 {
  claim every k in 0..64 {
    has_bit(result, k)
      == if k < 16 {
        has_bit(a, k)
      } else if k < 32 {
        has_bit(b, k - 16)
      } else if k < 48 {
        has_bit(c, k - 32)
      } else {
        has_bit(d, k - 48)
      }
  } by bits

  u64(a) | (u64(b) << 16) | (u64(c) << 32) | (u64(d) << 48)
}

spec fn latch_after(sets: u64, resets: u64, before: u64, k: Int) -> Bool {
  has_bit(sets, k) or (has_bit(before, k) and not has_bit(resets, k))
}

// Runs a latch over 64 steps, and returns its state before each. An adder's carry is such a latch:
// two ones set it, two zeros reset it, and one of each leaves it alone.
inline fn latch(sets: u64, resets: u64, edit is_set: Bool) -> u64 {
  proved require every k in 0..64 { not (has_bit(sets, k) and has_bit(resets, k)) }
  claim has_bit(result, 0) == old is_set and is_set == latch_after(sets, resets, result, 63) by bits
  claim every k in 1..64 {
    has_bit(result, k) == latch_after(sets, resets, result, k - 1)
  } by bits

  before = (~resets +% sets +% u64(Int(is_set))) ^ ~resets ^ sets
  is_set = (sets | (before & ~resets)) >> 63 == 1
  before
}

// Whether these are the ends of monotone segments, each of which starts where the one before ends.
pub spec fn are_segment_ends(samples: [Millivolts], ends: [Size]) -> Bool {
  every k in 0..ends.size {
    is_segment(samples, if k == 0 { 0 } else { ends[k - 1] }, ends[k])
  }
}

spec fn is_segment(samples: [Millivolts], start: Int, end: Int) -> Bool {
  0 <= start <= end <= samples.size and is_monotone(samples[start..end])
}

// Whether no segment ends from `start`, where one begins, until `at`.
spec fn is_open(samples: [Millivolts], start: Int, at: Int) -> Bool {
  0 <= start <= at
    and is_first_of_segment(samples, start)
    and every i in start..at { not is_last_of_segment(samples, i) }
}

// Returns where each segment ends, until they hold at least `size` samples.
pub simd fn split(samples: [Millivolts], size: Size) -> List<Size> {
  require size <= samples.size
  claim are_segment_ends(samples, result)

  var found = List<Size>(), splitter = Splitter {}, at: Size = 0, start: Size = 0
  while at + block < size {
    invariant splitter == state_at(samples, at) and is_open(samples, start, at)
    invariant are_segment_ends(samples, found) and start == (found.last() else 0)

    var ends = splitter.ends(samples, at)
    while ends != 0 {
      invariant are_segment_ends(samples, found) and start == (found.last() else 0)
      invariant start <= at + block and is_open(samples, start, max(start, at))
      invariant every k in 0..block {
        has_bit(ends, k) == (at + k >= start and is_last_of_segment(samples, at + k))
      }

      last = at + masks.first_set_bit(ends)
      proof segment_is_monotone(samples, start, last)
      start = last + 1
      found.push(start)
      ends = masks.clear_first_set_bit(ends)
    }

    at += block
  }

  while start < size {
    invariant are_segment_ends(samples, found) and start == (found.last() else 0)

    start += first_size(samples[start..])
    found.push(start)
  }

  found
}

// Whether each segment's first and last sample, among those before `end`, is below the threshold.
spec fn edges_are_below(samples: [Millivolts], threshold: Millivolts, end: Int) -> Bool {
  end <= samples.size and every i in 0..end {
    if is_first_of_segment(samples, i) or is_last_of_segment(samples, i) { samples[i] < threshold }
  }
}

// A sample can only reach the threshold before its segment's last one does if it's on the way down
// from its first.
proof fn insides_are_below(samples: [Millivolts], threshold: Millivolts, at: Int) {
  require 0 <= at < samples.size, edges_are_below(samples, threshold, at + 1)
  decreases at
  claim if samples[at] < threshold {
    every i in 0..at { samples[i] < threshold }
  }

  claim if samples[at] >= threshold {
    state_at(samples, at) == Splitter { last_step_rose: true, last_repeat_rose: true }
  }

  if at > 0 { insides_are_below(samples, threshold, at - 1) }
}

// Returns the index of the crossing in the earliest segment that has one.
pub simd fn find_crossing(samples: [Millivolts], threshold: Millivolts) -> Size? {
  claim is_first_reaching(samples, threshold, result)

  var splitter = Splitter {}, start: Size = 0, at: Size = 0
  while at + block < samples.size {
    invariant splitter == state_at(samples, at) and edges_are_below(samples, threshold, at)
    invariant start <= at and is_first_of_segment(samples, start)
    invariant if is_first_of_segment(samples, at) { start == at }

    // A bisection begins with its segment's two ends, and nearly always stops there. This takes
    // that step for all of the block's segments at once.
    ends = splitter.ends(samples, at)
    starts = (ends <<% 1) | u64(Int(start == at))
    reaching = mask_of(k => samples[at + k] >= threshold) & (starts | ends)
    prove edges_are_below(samples, threshold, at + masks.first_set_bit(reaching))

    passed = size_passed(ends, reaching)
    if passed > 0 { start = at + passed }
    if reaching != 0 { break }
    at += block
  }

  prove every i in 0..start { samples[i] < threshold } by {
    if start > 0 { insides_are_below(samples, threshold, start - 1) }
  }

  start + try bisect_each(samples[start..], threshold)
}

// Returns how many of a block's samples are in segments that end before the first bit of `stops`.
inline fn size_passed(ends: u64, stops: u64) -> Size {
  claim result <= 64 by bits
  claim every k in 0..64 {
    if k < result { not has_bit(stops, k) }
  } by bits

  claim every k in 0..64 {
    if result == k + 1 { has_bit(ends, k) }
  } by bits

  claim if stops == 0 and has_bit(ends, 63) { result == 64 } by bits

  (ends & ~stops & (stops -% 1)).bit_width()
}

// The plain version, which takes a segment at a time. The samples after the crossing's segment
// aren't split.
fn bisect_each(samples: [Millivolts], threshold: Millivolts) -> Size? {
  claim is_first_reaching(samples, threshold, result)

  var start: Size = 0
  while start < samples.size {
    // No earlier segment reaches the threshold, so this one's crossing would be the capture's
    // first.
    invariant every i in 0..start { samples[i] < threshold }

    rest = samples[start..]
    size = first_size(rest)
    if search.bisect(rest[..size], threshold) is some(at) { return start + at }
    start += size
  }

  none
}
