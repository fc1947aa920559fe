const usual = Limit { level: 5, min_duration: 20 }

// Finds the brownouts in samples that are 10 us apart.
fn find_evenly(samples: [Millivolts], limit: Limit = usual) -> List<(Int, Int)> {
  times = List.filled_by(samples.size, i => i * 10)
  find(times, samples, limit).map(window => (Int(window.start), Int(window.end)))
}

test "a sag of exactly the minimum duration is reported, and a shorter one isn't" {
  expect find_evenly([9, 4, 4, 9]) == [(1, 3)]
  expect find_evenly([9, 4, 4, 9], Limit { level: 5, min_duration: 21 }).is_empty()
}

test "a sample at the level ends a sag" {
  expect find_evenly([9, 4, 5, 4, 5]).is_empty()
  expect find_evenly([9, 4, 4, 5, 4, 4, 5]) == [(1, 3), (4, 6)]
}

test "the time before power-on isn't a brownout, unless the rail never comes up" {
  expect find_evenly([0, 0, 0, 4, 9]).is_empty()
  expect find_evenly([0, 0, 0, 4, 4]) == [(0, 5)]
}

test "a sag that never recovers lasts until the last sample" {
  expect find_evenly([9, 4, 4]).is_empty()
  expect find_evenly([9, 4, 4, 4]) == [(1, 4)]
}

test "with a minimum of 0, a single low sample is reported" {
  expect find_evenly([9, 4, 9, 4], Limit { level: 5, min_duration: 0 }) == [(1, 2), (3, 4)]
  expect find_evenly([], Limit { level: 5, min_duration: 0 }).is_empty()
}

test "a sag is excused only if it has recovered in time" {
  (times, samples) = ([0, 10, 20, 30, 40], [i32(9), 4, 4, 9, 9])
  expect find(times, samples, usual, excused_until: each(3, 4)).is_empty()
  expect find(times, samples, usual, excused_until: 2) == [Window { start: 1, end: 3 }]
}

test "the duration comes from the times, however far apart they are" {
  times = [Int.min_value(), Int.min_value() + 1, Int.max_value()]
  longest = Limit { level: 5, min_duration: Int.max_value() }
  expect find(times, [9, 4, 9], longest) == [Window { start: 1, end: 2 }]
}
