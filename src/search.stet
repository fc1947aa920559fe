// Two ways to find the first sample of a segment that's at or above a threshold.
must not panic

pub type Millivolts = i32

pub spec fn never_falls(samples: [Millivolts]) -> Bool {
  every j in 0..samples.size {
    every i in 0..j { samples[i] <= samples[j] }
  }
}

pub spec fn never_rises(samples: [Millivolts]) -> Bool {
  every j in 0..samples.size {
    every i in 0..j { samples[i] >= samples[j] }
  }
}

pub spec fn is_monotone(samples: [Millivolts]) -> Bool {
  never_falls(samples) or never_rises(samples)
}

// Whether `found` is the first sample at or above the threshold, or none if there's no such sample.
pub spec fn is_first_reaching(samples: [Millivolts], threshold: Millivolts, found: Size?) -> Bool {
  if found is some(at) {
    at < samples.size and samples[at] >= threshold and every i in 0..at { samples[i] < threshold }
  } else {
    every i in 0..samples.size { samples[i] < threshold }
  }
}

// The plain version, which works on any samples.
pub fn scan(samples: [Millivolts], threshold: Millivolts) -> Size? {
  claim is_first_reaching(samples, threshold, result)

  var at: Size = 0
  while at < samples.size and samples[at] < threshold { at += 1 }
  if at < samples.size { at } else { none }
}

pub fn bisect(samples: [Millivolts], threshold: Millivolts) -> Size? {
  proved require is_monotone(samples)
  claim same as scan

  // The two ends settle every falling segment, and every rising one that doesn't cross.
  if samples.is_empty() { return none }
  if samples[0] >= threshold { return 0 }
  if samples[samples.size - 1] < threshold { return none }

  var below: Size = 0, above: Size = samples.size - 1
  while above - below > 1 {
    invariant below < above < samples.size and samples[below] < threshold <= samples[above]
    decreases above - below

    middle = (below + above) / 2
    if samples[middle] < threshold { below = middle } else { above = middle }
  }

  // The segment rises, so the scan passes over every sample up to `below`, and stops at the next.
  prove every i in 0..above + 1 { scan.after(i).at == i }

  above
}
