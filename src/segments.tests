// With few levels, generated samples often repeat and turn.
type Level = i32 where 0 <= it <= 4

test "a segment runs through equal samples, and ends where the direction changes" {
  expect first_size([4]) == 1
  expect first_size([4, 4, 4]) == 3
  expect first_size([4, 4, 5, 5, 6, 5]) == 5
  expect first_size([4, 4, 3, 3, 2, 3]) == 5
}

test "a segment is as long as it can be" (first: Level, rest: List<Level>) {
  samples = [Millivolts(first)] + rest.map(level => Millivolts(level))
  is_one_way = List.filled_by(samples.size + 1, size => {
    samples[..size].is_sorted() or samples[..size].reversed().is_sorted()
  })

  expect is_one_way.find_last(true) == first_size(samples)
}

test "a glitch through the threshold is the crossing, though the real ramp comes later" {
  expect find_crossing([0, 3, 1, 8, 0, 2, 5, 9], 7) == 3
  expect find_crossing([0, 3, 1, 6, 0, 2, 5, 9], 7) == 7
  expect find_crossing([0, 3, 1, 6, 0], 7) is none
}

test "the crossing is the first in the whole capture" (levels: List<Level>, threshold: Level) {
  samples = levels.map(level => Millivolts(level))
  expect find_crossing(samples, threshold) == samples.find_where(sample => sample >= threshold)
}
