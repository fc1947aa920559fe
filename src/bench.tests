type Level = i32 where 0 <= it <= 6

test "a trace ends with the segment that has its crossing" {
  trace = Trace.new([0, 2, 1, 0, 3, 5, 8, 7, 9], 5)
  expect trace.samples == [0, 2, 1, 0, 3, 5, 8]
  expect trace.ends == [2, 4, 7]
}

test "every search that's timed finds the real crossing" (levels: List<Level>, threshold: Level) {
  samples = levels.map(level => Millivolts(level))
  expected = samples.find_where(sample => sample >= threshold)
  trace = Trace.new(samples, threshold)
  expect trace.scan_segments() == expected and trace.bisect_segments() == expected
  expect trace.scan_samples() == expected
  expect segments.find_crossing(trace.samples, threshold) == expected
}

fn report(rounds_ns: List<F64>) -> timing.Report {
  timing.Report { cases: [timing.Case { name: "scan", samples_ns: rounds_ns, overhead_ns: 0.5 }] }
}

test "batches add up round by round, over the rounds that they all have" {
  var total = Timing.new()
  total.add(Timing { traces: 2, samples: 30, segments: 7, on_segments: report([1.0, 2.0, 9.0]) })
  total.add(Timing { traces: 1, samples: 12, segments: 4, on_segments: report([10.0, 20.0]) })
  expect (total.traces, total.samples, total.segments) == (3, 42, 11)
  [case] = total.on_segments.cases else panic("there's one search")
  expect case.samples_ns == [11.0, 22.0] and case.overhead_ns == 1.0
}
