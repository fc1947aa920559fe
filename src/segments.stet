// Splits a rail's samples into monotone segments, and finds its crossing in them.
//
// Segments don't overlap. Each is as long as it can be, and the next starts with the sample that
// broke its direction. Equal samples continue a segment.
must not panic

import masks
import ./search { Millivolts, is_first_reaching, is_monotone, never_falls, never_rises }

// Returns the size of the segment that the samples start with.
pub fn first_size(samples: [Millivolts]) -> Size {
  require not samples.is_empty()
  claim 1 <= result <= samples.size
  claim is_monotone(samples[..result])

  var end: Size = 1
  while end < samples.size and samples[end] == samples[0] {
    invariant every i in 0..end { samples[i] == samples[0] }

    end += 1
  }

  if end == samples.size { return end }
  if samples[end] > samples[0] {
    while end < samples.size and samples[end] >= samples[end - 1] { end += 1 }
  } else {
    while end < samples.size and samples[end] <= samples[end - 1] { end += 1 }
  }

  end
}

// Finds the segments that `first_size` does, a block of samples at a time. Noise makes them only a
// few samples long, so a branch at each one's end would be mispredicted half the time.
//
// A step from one sample to the next, unless they're equal, either repeats the direction of the
// step before or turns. The first turn after a repeat ends a segment, the second gives the new
// segment its direction, the third ends that one, and so on. So a segment ends at each turn that
// goes against the latest repeat. The samples start as if a fall had just ended a segment.
type Splitter { last_step_rose: Bool = false, last_repeat_rose: Bool = true }

const block = 64

// Returns a bit for each sample of the next block that's the last of its segment.
inline fn Splitter.ends(edit self, samples: [Millivolts], at: Size) -> u64 {
  require at + block < samples.size

  rises = mask_of(k => samples[at + k + 1] > samples[at + k])
  falls = mask_of(k => samples[at + k + 1] < samples[at + k])
  after_rise = latch(rises, falls, edit @last_step_rose)
  after_rising_repeat = latch(rises & after_rise, falls & ~after_rise, edit @last_repeat_rose)
  (falls & after_rise & after_rising_repeat) | (rises & ~after_rise & ~after_rising_repeat)
}

// For 32-bit samples, four masks of 16 take half the instructions that one of 64 does.
inline fn mask_of(is_set: fn(masks.Lane64) -> Bool) -> u64 {
  var mask: u64 = 0
  for part in 0..4 {
    mask |= u64(masks.bitmask_x16(k => is_set(16 * part + k))) << (16 * part)
  }

  mask
}

// Runs a latch over 64 steps, and returns its state before each. An adder's carry is such a latch:
// two ones set it, two zeros reset it, and one of each leaves it alone.
inline fn latch(sets: u64, resets: u64, edit is_set: Bool) -> u64 {
  before = (~resets +% sets +% u64(Int(is_set))) ^ ~resets ^ sets
  is_set = (sets | (before & ~resets)) >> 63 == 1
  before
}

// Whether these are the ends of monotone segments, each of which starts where the one before ends.
pub spec fn are_segment_ends(samples: [Millivolts], ends: [Size]) -> Bool {
  every k in 0..ends.size {
    is_segment(samples, if k == 0 { 0 } else { ends[k - 1] }, ends[k])
  }
}

spec fn is_segment(samples: [Millivolts], start: Int, end: Int) -> Bool {
  0 <= start <= end <= samples.size and is_monotone(samples[start..end])
}

// Returns where each segment ends, until they hold at least `size` samples.
pub simd fn split(samples: [Millivolts], size: Size) -> List<Size> {
  require size <= samples.size
  tested claim are_segment_ends(samples, result)

  var found = List<Size>(), splitter = Splitter {}, at: Size = 0
  while at + block < size {
    var ends = splitter.ends(samples, at)
    for _ in 0..ends.count_ones() {
      found.push(at + masks.first_set_bit(ends) + 1)
      ends = masks.clear_first_set_bit(ends)
    }

    at += block
  }

  var end = found.last() else 0
  while end < size {
    end += first_size(samples[end..])
    found.push(end)
  }

  found
}

// Returns the index of the crossing in the earliest segment that has one.
pub simd fn find_crossing(samples: [Millivolts], threshold: Millivolts) -> Size? {
  tested claim is_first_reaching(samples, threshold, result)

  var splitter = Splitter {}, start: Size = 0, at: Size = 0
  while at + block < samples.size {
    // A bisection begins with its segment's two ends, and nearly always stops there. This takes
    // that step for all of the block's segments at once.
    ends = splitter.ends(samples, at)
    starts = (ends <<% 1) | u64(Int(start == at))
    reaching = mask_of(k => samples[at + k] >= threshold) & (starts | ends)

    passed = ends & ~reaching & (reaching -% 1)
    if passed != 0 { start = at + passed.bit_width() }
    if reaching != 0 { break }
    at += block
  }

  start + try bisect_each(samples[start..], threshold)
}

// The plain version, which takes a segment at a time. The samples after the crossing's segment
// aren't split.
fn bisect_each(samples: [Millivolts], threshold: Millivolts) -> Size? {
  claim is_first_reaching(samples, threshold, result)

  var start: Size = 0
  while start < samples.size {
    // No earlier segment reaches the threshold, so this one's crossing would be the capture's
    // first.
    invariant every i in 0..start { samples[i] < threshold }

    rest = samples[start..]
    size = first_size(rest)
    if search.bisect(rest[..size], threshold) is some(at) { return start + at }
    start += size
  }

  none
}
