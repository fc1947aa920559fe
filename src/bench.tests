type Level = i32 where 0 <= it <= 6

test "a trace ends with the segment that has its crossing" {
  trace = Trace.new([0, 2, 1, 0, 3, 5, 8, 7, 9], 5)
  expect trace.samples == [0, 2, 1, 0, 3, 5, 8]
  expect trace.segments.map(segment => Int(segment.end)) == [2, 4, 7]
}

test "every search that's timed finds the real crossing" (levels: List<Level>, threshold: Level) {
  samples = levels.map(level => Millivolts(level))
  expected = samples.find_where(sample => sample >= threshold)
  trace = Trace.new(samples, threshold)
  expect trace.scan_segments() == expected and trace.bisect_segments() == expected
  expect search.scan(trace.samples, threshold) == expected
  expect segments.find_crossing(trace.samples, threshold) == expected
}
