// With few levels, generated samples often repeat and turn.
type Level = i32 where 0 <= it <= 4

test "a segment runs through equal samples, and ends where the direction changes" {
  expect first_size([4]) == 1
  expect first_size([4, 4, 4]) == 3
  expect first_size([4, 4, 5, 5, 6, 5]) == 5
  expect first_size([4, 4, 3, 3, 2, 3]) == 5
}

test "a segment is as long as it can be" (first: Level, rest: List<Level>) {
  samples = [Millivolts(first)] + rest.map(level => Millivolts(level))
  is_one_way = List.filled_by(samples.size + 1, size => {
    samples[..size].is_sorted() or samples[..size].reversed().is_sorted()
  })

  expect is_one_way.find_last(true) == first_size(samples)
}

test "a glitch through the threshold is the crossing, though the real ramp comes later" {
  expect find_crossing([0, 3, 1, 8, 0, 2, 5, 9], 7) == 3
  expect find_crossing([0, 3, 1, 6, 0, 2, 5, 9], 7) == 7
  expect find_crossing([0, 3, 1, 6, 0], 7) is none
}

test "the crossing is the first in the whole capture" (levels: List<Level>, threshold: Level) {
  samples = levels.map(level => Millivolts(level))
  expect find_crossing(samples, threshold) == samples.find_where(sample => sample >= threshold)
}

// Repeats the steps, so that even a short list of them fills several blocks.
fn walk(steps: [Level], size: Size) -> List<Millivolts> {
  var level: Millivolts = 0
  List.filled_by(size, i => {
    if not steps.is_empty() { level += steps[(i + i / 50) % steps.size] - 2 }
    level
  })
}

test "blocks are split where single segments are" (steps: List<Level>, spare: u8) {
  samples = walk(steps, 4 * block + 1)
  size = samples.size - spare
  var expected = List<Size>(), end: Size = 0
  while end < size {
    end += first_size(samples[end..])
    expected.push(end)
  }

  expect split(samples, size) == expected
}

test "a long capture has the same crossing in blocks" (steps: List<Level>, size: u8, pick: u8) {
  samples = walk(steps, Int(size) + 1)
  for threshold in [samples[pick % samples.size], (samples.max() else 0), i32.max_value()] {
    expect find_crossing(samples, threshold) == bisect_each(samples, threshold)
  }
}

test "a glitch is found wherever it is in a block" {
  backgrounds: List<List<Level>> = [[2], [0, 4], [1], [3], [3, 2, 0]]
  for background in backgrounds {
    for at in 0..2 * block + 3 {
      var samples = walk(background, 2 * block + 3)
      samples[at] = 1000
      expect find_crossing(samples, 1000) == at
    }
  }
}
