test "a sample that equals the threshold is the crossing, and the first of several wins" {
  expect scan([0, 5, 7, 7, 7, 9], 7) == 2
  expect bisect([0, 5, 7, 7, 7, 9], 7) == 2
}

test "a falling segment is at or above the threshold from its first sample, or not at all" {
  expect bisect([9, 7, 0], 7) == 0
  expect bisect([6, 5, 0], 7) is none
}

test "an empty segment has no crossing" {
  expect scan([], 0) is none
  expect bisect([], 0) is none
}

test "both searches agree with the library's" (samples: List<Millivolts>, threshold: Millivolts) {
  for segment in [samples.sorted(), samples.sorted().reversed()] {
    expected = segment.find_where(sample => sample >= threshold)
    expect scan(segment, threshold) == expected
    expect bisect(segment, threshold) == expected
  }
}
