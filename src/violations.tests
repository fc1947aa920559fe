const settings = """
  ramp_from 100 mV
  threshold 900 mV
  min_slope 0 mV/ms
  max_slope 100000 mV/ms
  brownout_level 800 mV
  brownout_duration 20 us
  """

// Checks two rails, of which A has to come up before B. Their samples are 10 us apart.
fn violations_of(
  a: [Int],
  b: [Int],
  orders: Str = "order A B",
  limits: Str = settings,
) -> List<Violation> {
  board = design.parse("rail A\n{limits}\nrail B\n{limits}\n{orders}")
  rows = List.filled_by(a.size, i => "{i * 10},{a[i]},{b[i]}\n").join("")
  find(board, capture.parse("time_us,A,B\n{rows}", ["A", "B"]))
}

test "a good power-on has no violations" {
  expect violations_of([0, 900, 900], [0, 899, 900]).is_empty()
}

test "a rail that crosses before the one it should follow, or with it, is out of order" {
  expect violations_of([0, 0, 900], [0, 950, 950])
    == [Violation { rail: 1, time: 10, kind: :out_of_order(950, 0, 20) }]
  expect violations_of([0, 900, 900], [0, 950, 950])
    == [Violation { rail: 1, time: 10, kind: :out_of_order(950, 0, 10) }]
}

test "a wrong order is listed once, however many lines ask for it" {
  expect violations_of([0, 0, 900], [0, 950, 950], "order A B\norder A B")
    == [Violation { rail: 1, time: 10, kind: :out_of_order(950, 0, 20) }]
}

test "a rail that never comes up is reported, and so is one that didn't wait for it" {
  expect violations_of([0, 850, 840], [0, 0, 900]) == [
    Violation { rail: 0, time: 10, kind: :never_up(850) },
    Violation { rail: 1, time: 20, kind: :out_of_order(900, 0, none) },
  ]

  expect violations_of([0, 900, 900], [0, 0, 850])
    == [Violation { rail: 1, time: 20, kind: :never_up(850) }]
}

test "violations are listed by time, with what was measured" {
  expect violations_of([0, 900, 900, 900, 700, 600, 650], [0, 0, 900, 500, 799, 800, 900]) == [
    Violation { rail: 1, time: 30, kind: :brownout(800, 20, 500, true) },
    Violation { rail: 0, time: 40, kind: :brownout(800, 20, 600, false) },
  ]
}

// Checks a rail whose threshold is 900 mV, and whose brownout level is 950 mV.
fn kinds_under_high_level(samples: [Int]) -> List<Kind> {
  found = violations_of(samples, samples, "", settings.replace("800 mV", "950 mV"))
  found.filter(violation => violation.rail == 0).map(violation => violation.kind)
}

test "on its way to a higher brownout level, a rail is held to its threshold" {
  expect kinds_under_high_level([0, 900, 900, 900, 900, 950]).is_empty()
  expect kinds_under_high_level([0, 900, 899, 900, 899, 950]).is_empty()
  expect kinds_under_high_level([0, 900, 899, 5, 950]) == [:brownout(900, 20, 5, true)]
}

test "a sag below both levels is listed once" {
  expect kinds_under_high_level([0, 900, 950, 5, 5, 950]) == [:brownout(950, 20, 5, true)]
  expect kinds_under_high_level([0, 900, 5, 5, 900]) == [:brownout(950, 40, 0, false)]
}

test "a delay may be longer than any 64-bit limit" {
  (low, high) = (Int.min_value(), Int.max_value())
  delays = "delay A B max {high} us\ndelay B A min {low} us"
  board = design.parse("rail A\n{settings}\nrail B\n{settings}\n{delays}")
  rows = "time_us,A,B\n{low},0,0\n{low + 10},900,0\n{high},900,900\n"
  apart = i128(high) - i128(low + 10)
  expect find(board, capture.parse(rows, ["A", "B"])) == [
    Violation { rail: 0, time: low + 10, kind: :delay_too_short(1, -apart, low) },
    Violation { rail: 1, time: high, kind: :delay_too_long(0, apart, high) },
  ]
}
