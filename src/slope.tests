fn rising(millivolts: Millivolts, microseconds: Microseconds) -> Span {
  Span {
    from: Point { time: 0, voltage: 0 },
    to: Point { time: microseconds, voltage: millivolts },
  }
}

test "a slope that equals a limit is within it" {
  span = rising(900, 450)
  expect not span.is_steeper_than(2000) and span.is_steeper_than(1999)
  expect not span.is_slower_than(2000) and span.is_slower_than(2001)
  expect span.slope_rounded_down() == 2000 and span.slope_rounded_up() == 2000
}

test "a slope that misses a limit by a fraction is outside it" {
  span = rising(1000, 3000)
  expect span.is_steeper_than(333) and span.slope_rounded_up() == 334
  expect span.is_slower_than(334) and span.slope_rounded_down() == 333
}

test "the largest voltages, times and limits don't overflow" {
  from = Point { time: Int.min_value(), voltage: i32.min_value() }
  longest = Span { from, to: Point { time: Int.max_value(), voltage: i32.max_value() } }
  expect longest.is_slower_than(Int.max_value()) and not longest.is_steeper_than(Int.max_value())
  expect longest.slope_rounded_down() == 0 and longest.slope_rounded_up() == 1

  steepest = Span { from, to: Point { time: Int.min_value() + 1, voltage: i32.max_value() } }
  expect steepest.slope_rounded_up() == 4_294_967_295_000
}
