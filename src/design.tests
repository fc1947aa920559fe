// Seven lines.
fn rail_text(name: Str) -> Text {
  """
    rail {name}
      ramp_from 90 mV
      threshold 810 mV  # 90%
      min_slope 200 mV/ms
      max_slope 5000 mV/ms
      brownout_level 760 mV
      brownout_duration 50 us

    """
}

fn refusal(text: Str) -> Text {
  _ = parse(text) catch e { return e.text() }
  "accepted"
}

test "each setting goes to its own field" {
  optional = "max_step_slope 9000 mV/ms\nmax_fallback 40 mV"
  design = parse("\u{feff}# A board\r\n\r\n" + rail_text("A") + optional)
  expected = Rail {
    name: "A",
    ramp_from: 90,
    threshold: 810,
    min_slope: 200,
    max_slope: 5000,
    max_step_slope: 9000,
    max_fallback: 40,
    brownout: brownout.Limit { level: 760, min_duration: 50 },
  }

  expect design.rails == [expected] and design.orders.is_empty()
  expect parse(rail_text("A")).rails
    == [Rail { ..expected, max_step_slope: none, max_fallback: none }]
}

test "an order is a chain, and may come before its rails" {
  design = parse("order C A B\n" + rail_text("A") + rail_text("B") + rail_text("C") + "order C B")
  expect design.orders.map(order => "{order.earlier}<{order.later}").join(" ") == "2<0 0<1 2<1"
}

test "a wrong line is refused with its number" {
  after_a = [
    ("rail A", "A is named twice"),
    ("rail B C", "expected `rail NAME`, with no space or comma in the name"),
    ("rail B,C", "expected `rail NAME`, with no space or comma in the name"),
    ("rail B", "this rail has no ramp_from"),
    ("treshold 5 mV", "treshold isn't `rail`, `order`, `delay` or the name of a setting"),
    ("threshold 5 mV", "this rail already has threshold"),
    ("max_step_slope 5 V/ms", "expected `max_step_slope N mV/ms`, with a whole number"),
    ("max_step_slope 0.5 mV/ms", "expected `max_step_slope N mV/ms`, with a whole number"),
    ("max_step_slope 5", "expected `max_step_slope N mV/ms`, with a whole number"),
    ("order A", "an order needs at least two rails"),
    ("order A A", "A is named twice"),
    ("order A B", "there's no rail named B"),
  ]

  for (line, message) in after_a { expect refusal(rail_text("A") + line) == "line 8: {message}" }
  expect refusal("# nothing") == "line 1: there are no rails"
  expect refusal("threshold 5 mV") == "line 1: threshold has to follow a `rail` line"
}

test "max_fallback is 0 or more, and fits in 32 bits" {
  expect refusal(rail_text("A") + "max_fallback {each(0, 2147483647)} mV") == "accepted"
  expect refusal(rail_text("A") + "max_fallback {each(-1, 2147483648)} mV")
    == "line 1: max_fallback is out of range"
}

test "settings that make no sense are refused" {
  edits = [
    ("90 mV", "810 mV", "this rail's ramp_from has to be below its threshold"),
    ("200 mV", "5001 mV", "this rail's min_slope is above its max_slope"),
    ("810 mV", "2147483648 mV", "threshold is out of range"),
    ("50 us", "-1 us", "brownout_duration is out of range"),
  ]

  for (from, to, message) in edits {
    expect refusal(rail_text("A").replace(from, to)) == "line 1: {message}"
  }
}

test "a delay has one limit or both, and may come before its rails or among their settings" {
  design = parse(
    "delay B A max -5 us\n"
      + rail_text("A")
      + "delay A B min 7 us max 7 us  # exact\n"
      + "max_fallback 1 mV\n"
      + rail_text("B")
      + rail_text("min")
      + "delay min A min -9223372036854775808 us"
  )

  expect design.orders.is_empty()
    and design.delays == [
      Delay { first: 1, second: 0, max: -5 },
      Delay { first: 0, second: 1, min: 7, max: 7 },
      Delay { first: 2, second: 0, min: Int.min_value() },
    ]
}

test "a delay line of any other form is refused" {
  rest = each(
    "",
    "A",
    "A B",
    "A min 1 us",
    "A B min 1",
    "A B min 1 ms",
    "A B min 1.5 us",
    "A B min 1 us max",
    "A B max 2 us min 1 us",
    "A B min 1 us min 2 us",
    "A B min 1 us max 2 us more",
    "A B max 9223372036854775808 us",
    "A B min -9223372036854775809 us",
  )

  expect refusal(rail_text("A") + rail_text("B") + "delay {rest}")
    .starts_with("line 15: expected `delay FIRST SECOND min N us max N us`")
}

test "a delay that makes no sense is refused" {
  after_both = [
    ("delay A C min 1 us", "line 15: there's no rail named C"),
    ("delay C A min 1 us\norder A D", "line 15: there's no rail named C"),
    ("delay A A min 1 us", "line 15: A is named twice"),
    ("delay A B min 2 us max 1 us", "line 15: this delay's min is above its max"),
    (
      "delay A B min 200 us\ndelay A B max 5000 us",
      "line 16: there's already a delay with the same first and second rails",
    ),
  ]

  for (lines, message) in after_both {
    expect refusal(rail_text("A") + rail_text("B") + lines) == message
  }
}
