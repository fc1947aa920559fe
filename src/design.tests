// Seven lines.
fn rail_text(name: Str) -> Text {
  """
    rail {name}
      ramp_from 90 mV
      threshold 810 mV  # 90%
      min_slope 200 mV/ms
      max_slope 5000 mV/ms
      brownout_level 760 mV
      brownout_duration 50 us

    """
}

fn refusal(text: Str) -> Text {
  _ = parse(text) catch e { return e.text() }
  "accepted"
}

test "each setting goes to its own field" {
  optional = "max_step_slope 9000 mV/ms\nmax_fallback 40 mV"
  design = parse("\u{feff}# A board\r\n\r\n" + rail_text("A") + optional)
  expected = Rail {
    name: "A",
    ramp_from: 90,
    threshold: 810,
    min_slope: 200,
    max_slope: 5000,
    max_step_slope: 9000,
    max_fallback: 40,
    brownout: brownout.Limit { level: 760, min_duration: 50 },
  }

  expect design.rails == [expected] and design.orders.is_empty()
  expect parse(rail_text("A")).rails
    == [Rail { ..expected, max_step_slope: none, max_fallback: none }]
}

test "an order is a chain, and may come before its rails" {
  design = parse("order C A B\n" + rail_text("A") + rail_text("B") + rail_text("C") + "order C B")
  expect design.orders.map(order => "{order.earlier}<{order.later}").join(" ") == "2<0 0<1 2<1"
}

// Half of the characters are #, and the others are any that print, apart from a comma.
fn any_characters(picks: [u8]) -> Text {
  picks
    .map(n => "{Char(if n % 2 == 0 { '#' } else { 33 + n / 2 % 94 })}")
    .join("")
    .replace(",", "é")
}

test "names are read whole, whatever is in them and whatever comment follows" (
  tails: (List<u8>, List<u8>, List<u8>),
  remark: List<u8>?,
) {
  (a, b, c) =
    ("A" + any_characters(tails.0), "B" + any_characters(tails.1), "C" + any_characters(tails.2))

  plain = rail_text(a) + rail_text(b) + rail_text(c) + "order {a} {b} {c}\ndelay {c} {a} max 5 us\n"
  comment: Text = if remark is some(picks) {
    "{each(" ", "\t")}#{any_characters(picks)} order {c} {a}"
  } else {
    ""
  }

  design = parse(plain.replace("\n", "{comment}\n"))
  expect design.rails.map(rail => rail.name) == [a, b, c]
  expect design.orders == [Order { earlier: 0, later: 1 }, Order { earlier: 1, later: 2 }]
  expect design.delays == [Delay { first: 2, second: 0, max: 5 }]
}

test "nothing that's added to a word is ignored" {
  text = (rail_text("A") + rail_text("B")).replace("# 90%", "") + "order A B\ndelay A B min 1 us\n"
  expect refusal(text) == "accepted"
  for end in 1..text.size {
    if text[end - 1].is_space() or not text[end].is_space() { continue }
    for byte in 33..127 {
      expect refusal("{text[..end]}{Char(u8(byte))}x{text[end..]}") != "accepted"
    }
  }
}

table Ending | bytes: Str {
  lf         | "\n"
  cr_lf      | "\r\n"
  cr         | "\r"
}

// What follows a line's words, with blank lines below it.
data LineEnd { has_comment: Bool, ending: Ending, blanks: List<Ending> }

test "any mix of line endings gives the same design, and the same line numbers" (
  first: LineEnd,
  others: List<LineEnd>,
) {
  (plain, ends) =
    (rail_text("A") + rail_text("B") + "order A B\ndelay A B min 1 us", [first] + others)
  var text = "", count = 0
  for i, line in plain.lines() {
    end = ends[i % ends.size]
    text += "{line}{if end.has_comment { " # x" } else { "" }}{end.ending.bytes}"

    // Without the space, a CR and then an LF would be one ending.
    for ending in end.blanks { text += " {ending.bytes}" }
    count += 1 + end.blanks.size
  }

  expect parse(text) == parse(plain)
  expect refusal(text + "order A") == "line {count + 1}: an order needs at least two rails"
}

test "a wrong line is refused with its number" {
  after_a = [
    ("rail A", "A is named twice"),
    ("rail B C", "expected `rail NAME`, with no space or comma in the name"),
    ("rail B,C", "expected `rail NAME`, with no space or comma in the name"),
    ("rail B", "this rail has no ramp_from"),
    ("treshold 5 mV", "treshold isn't `rail`, `order`, `delay` or the name of a setting"),
    ("threshold 5 mV", "this rail already has threshold"),
    ("max_step_slope 5 V/ms", "expected `max_step_slope N mV/ms`, with a whole number"),
    ("max_step_slope 0.5 mV/ms", "expected `max_step_slope N mV/ms`, with a whole number"),
    ("max_step_slope 5", "expected `max_step_slope N mV/ms`, with a whole number"),
    ("order A", "an order needs at least two rails"),
    ("order A A", "A is named twice"),
    ("order A B", "there's no rail named B"),
  ]

  for (line, message) in after_a { expect refusal(rail_text("A") + line) == "line 8: {message}" }
  expect refusal("# nothing") == "line 1: there are no rails"
  expect refusal("threshold 5 mV") == "line 1: threshold has to follow a `rail` line"
}

test "max_fallback is 0 or more, and fits in 32 bits" {
  expect refusal(rail_text("A") + "max_fallback {each(0, 2147483647)} mV") == "accepted"
  expect refusal(rail_text("A") + "max_fallback {each(-1, 2147483648)} mV")
    == "line 1: max_fallback is out of range"
}

test "settings that make no sense are refused" {
  edits = [
    ("90 mV", "810 mV", "this rail's ramp_from has to be below its threshold"),
    ("200 mV", "5001 mV", "this rail's min_slope is above its max_slope"),
    ("810 mV", "2147483648 mV", "threshold is out of range"),
    ("50 us", "-1 us", "brownout_duration is out of range"),
  ]

  for (from, to, message) in edits {
    expect refusal(rail_text("A").replace(from, to)) == "line 1: {message}"
  }
}

test "a delay has one limit or both, and may come before its rails or among their settings" {
  design = parse(
    "delay B A max -5 us\n"
      + rail_text("A")
      + "delay A B min 7 us max 7 us  # exact\n"
      + "max_fallback 1 mV\n"
      + rail_text("B")
      + rail_text("min")
      + "delay min A min -9223372036854775808 us"
  )

  expect design.orders.is_empty()
    and design.delays == [
      Delay { first: 1, second: 0, max: -5 },
      Delay { first: 0, second: 1, min: 7, max: 7 },
      Delay { first: 2, second: 0, min: Int.min_value() },
    ]
}

test "a delay line of any other form is refused" {
  rest = each(
    "",
    "A",
    "A B",
    "A min 1 us",
    "A B min 1",
    "A B min 1 ms",
    "A B min 1.5 us",
    "A B min 1 us max",
    "A B max 2 us min 1 us",
    "A B min 1 us min 2 us",
    "A B min 1 us max 2 us more",
    "A B max 9223372036854775808 us",
    "A B min -9223372036854775809 us",
  )

  expect refusal(rail_text("A") + rail_text("B") + "delay {rest}")
    .starts_with("line 15: expected `delay FIRST SECOND min N us max N us`")
}

test "a delay that makes no sense is refused" {
  after_both = [
    ("delay A C min 1 us", "line 15: there's no rail named C"),
    ("delay C A min 1 us\norder A D", "line 15: there's no rail named C"),
    ("delay A A min 1 us", "line 15: A is named twice"),
    ("delay A B min 2 us max 1 us", "line 15: this delay's min is above its max"),
    (
      "delay A B min 200 us\ndelay A B max 5000 us",
      "line 16: there's already a delay with the same first and second rails",
    ),
  ]

  for (lines, message) in after_both {
    expect refusal(rail_text("A") + rail_text("B") + lines) == message
  }
}

fn five_rails() -> Text {
  ["A", "B", "C", "X", "Y"].map(name => rail_text(name)).join("")
}

fn pairs_without_x_and_y(lines: Str) -> Text {
  design = parse(five_rails() + lines).without(["Y", "X"])
  design.orders
    .map(order => "{design.rails[order.earlier].name}<{design.rails[order.later].name}")
    .join(" ")
}

test "leaving a rail out drops its delays, and renumbers the others" {
  whole = parse(five_rails() + "delay A B min 1 us\ndelay X A max 2 us\ndelay B C min 3 us")
  design = whole.without(["B", "B"])
  expect design.rails.map(rail => rail.name) == ["A", "C", "X", "Y"]
  expect design.delays == [Delay { first: 2, second: 0, max: 2 }]
}

test "an order still holds across rails that are left out" {
  cases = [
    ("order X A B Y", "A<B"),
    ("order A X B C", "A<B B<C"),
    ("order C Y X A", "C<A"),
    ("order X B\norder A X", "A<B"),
    ("order A X\norder B X\norder Y C", ""),
    ("order A X B\norder A B\norder A Y B", "A<B"),
    ("order A X B\norder C B\norder A X C", "A<B C<B A<C"),
    ("order A X C\norder A B\norder B X C", "A<C A<B B<C"),
  ]

  for (lines, pairs) in cases { expect pairs_without_x_and_y(lines) == pairs }
}

test "orders that contradict each other never leave a rail waiting for itself" {
  expect pairs_without_x_and_y("order A X\norder X A") == ""
  expect pairs_without_x_and_y("order A X Y B\norder Y X") == "A<B"
  expect pairs_without_x_and_y("order A X B\norder B A") == "A<B B<A"
}

// The rails are named R0 to R5.
type RailNumber = Int where 0 <= it <= 5

// Whether the pairs lead from one rail to the other by way of left-out rails alone.
fn is_linked(
  pairs: [(RailNumber, RailNumber)],
  left_out: [RailNumber],
  from: Int,
  to: Int,
) -> Bool {
  var reached: List<Int> = [from]
  for _ in left_out {
    for (a, b) in pairs {
      if reached.has(a) and left_out.has(b) { reached.push_unique(b) }
    }
  }

  pairs.any(((a, b)) => reached.has(a) and b == to)
}

test "leaving rails out matches a specification that never had them" (
  drawn: List<(RailNumber, RailNumber)>,
  left_out: List<RailNumber>,
  spared: (RailNumber, RailNumber),
) {
  pairs = Set.of(drawn.filter(((a, b)) => a != b)).keys()
  gone = left_out.filter(n => n != spared.0 and n != spared.1)
  var whole = "", remainder = ""
  for n in 0..6 {
    rail = rail_text("R{n}") + "max_fallback {n} mV\n"
    whole += rail
    if not gone.has(n) { remainder += rail }
  }

  for n, (a, b) in pairs {
    whole += "order R{a} R{b}\ndelay R{b} R{a} max {n} us\n"
    if not gone.has(a) and not gone.has(b) { remainder += "delay R{b} R{a} max {n} us\n" }
  }

  for a in 0..6 {
    for b in 0..6 {
      if a != b and not gone.has(a) and not gone.has(b) and is_linked(pairs, gone, a, b) {
        remainder += "order R{a} R{b}\n"
      }
    }
  }

  (found, expected) = (parse(whole).without(gone.map(n => "R{n}")), parse(remainder))
  expect found.rails == expected.rails and found.delays == expected.delays
  expect found.orders.sorted_by(order => (order.earlier, order.later)) == expected.orders
  expect parse(whole).without([]) == parse(whole)
}
