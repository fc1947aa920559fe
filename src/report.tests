// A slow, plain model of the whole report, written from README.md and NOTES.md. It calls none of
// the program's code, and is compared with it from the input's text to the printed lines.
import ./capture
import ./records { Measured, keep_worst }
import ./violations

// Small ranges make ties, turns and values at a limit common.
type Level = Int where -1 <= it <= 6
type Gap = Int where 1 <= it <= 3
type Rise = Int where 1 <= it <= 5
type Fallback = Int where 0 <= it <= 2
type DelayLimit = Int where -4 <= it <= 4
type SlopeLimit = Int where 0 <= it <= 8

data Limits {
  ramp_from: Level,
  rise: Rise,
  min_slope: SlopeLimit,
  slope_range: SlopeLimit,
  step_slope: SlopeLimit?,
  fallback: Fallback?,
  brownout_level: Level,
  brownout_duration: SlopeLimit,
}

data DelayLimits { min: DelayLimit?, max: DelayLimit? }
data Row { gap: Gap, a: Level, b: Level }

fn Limits.threshold(self) -> Int { @ramp_from + @rise }
fn Limits.slowest(self) -> Int { @min_slope * 250 }
fn Limits.steepest(self) -> Int { (@min_slope + @slope_range) * 250 }

fn Limits.written(self, name: Str) -> Text {
  step: Text = if @step_slope is some(n) { "max_step_slope {n * 500} mV/ms" } else { "" }
  fall: Text = if @fallback is some(n) { "max_fallback {n} mV" } else { "" }
  """
    rail {name}
    ramp_from {@ramp_from} mV
    threshold {@threshold()} mV
    min_slope {@slowest()} mV/ms
    max_slope {@steepest()} mV/ms
    brownout_level {@brownout_level} mV
    brownout_duration {@brownout_duration} us
    {step}
    {fall}

    """
}

// A `max` that's below the `min` is raised to it.
fn DelayLimits.longest(self) -> Int? { @max.map(limit => max(limit, @min else limit)) }

fn DelayLimits.written(self, rails: Str) -> Text {
  if @min is none and @max is none { return "" }
  shortest: Text = if @min is some(n) { "min {n} us" } else { "" }
  longest: Text = if @longest() is some(n) { "max {n} us" } else { "" }
  "delay {rails} {shortest} {longest}\n"
}

fn ramp_lines(times: [Int], volts: [Int], limits: Limits) -> List<Text> {
  crossing = volts.find_where(v => v >= limits.threshold()) else {
    peak = volts.max() else panic("a capture has samples")
    time = times[volts.find(peak) else panic("the peak is a sample")]
    return ["{time} us: no crossing: peaks at {peak} mV, threshold {limits.threshold()} mV"]
  }

  var foot = crossing
  while foot >= 0 and volts[foot] > limits.ramp_from { foot -= 1 }
  if foot < 0 {
    start = "starts at {volts[0]} mV, ramp_from {limits.ramp_from} mV"
    return ["{times[0]} us: ramp not captured: {start}"]
  }

  var lines = List<Text>()
  (down, up, measured) = measure(times, volts, foot, crossing)
  if down < limits.slowest() {
    lines.push("{times[foot]} us: ramp too slow: {down} {measured}, min {limits.slowest()} mV/ms")
  }

  if up > limits.steepest() {
    lines.push("{times[foot]} us: ramp too steep: {up} {measured}, max {limits.steepest()} mV/ms")
  }

  step_limit = (limits.step_slope else return lines) * 500
  for i in foot..crossing {
    (_, slope, step) = measure(times, volts, i, i + 1)
    if slope > step_limit {
      return lines + ["{times[i]} us: step too steep: {slope} {step}, max {step_limit} mV/ms"]
    }
  }

  lines
}

// Returns a slope rounded down and up, and the words that follow it.
fn measure(times: [Int], volts: [Int], from: Int, to: Int) -> (Int, Int, Text) {
  (rise, time) = ((volts[to] - volts[from]) * 1000, times[to] - times[from])
  words = "mV/ms ({volts[from]} to {volts[to]} mV in {time} us)"
  (rise.floor_div(time), -(-rise).floor_div(time), words)
}

fn rise_start(volts: [Int], ramp_from: Int, limit: Int) -> Int? {
  for i, v in volts {
    if v <= ramp_from or volts[..i].any(earlier => v > earlier + limit) { return i }
  }

  none
}

fn fall_lines(times: [Int], volts: [Int], limits: Limits) -> List<Text> {
  limit = limits.fallback else return []
  first = rise_start(volts, limits.ramp_from, limit) else return []
  last = volts.find_where(v => v >= limits.threshold()) else (volts.size - 1)
  var falls = List<(Int, Int)>()
  for i in first..=last {
    for j in i + 1..=last {
      if volts[i] - volts[j] > limit and volts[i] > limits.ramp_from + limit { falls.push((i, j)) }
    }
  }

  (from, to) = falls.min_by(((i, j)) => (volts[j] - volts[i], i, j)) else return []
  span = "{volts[from]} to {volts[to]} mV in {times[to] - times[from]} us"
  ["{times[from]} us: ramp falls back: {volts[from] - volts[to]} mV ({span}), max {limit} mV"]
}

fn brownout_lines(times: [Int], volts: [Int], limits: Limits) -> List<Text> {
  (level, limit) = (limits.brownout_level, limits.brownout_duration)
  crossing = volts.find_where(v => v >= limits.threshold())
  let_off_by = if limits.fallback is none { none } else { crossing }
  var lines = sag_lines(times, volts, level, limit, let_off_by)
  if limits.threshold() < level and volts.find_where(v => v >= level) is some(up) {
    lines += sag_lines(times[..up + 1], volts[..up + 1], limits.threshold(), limit, let_off_by)
  }

  lines
}

fn sag_lines(times: [Int], volts: [Int], level: Int, limit: Int, let_off_by: Size?) -> List<Text> {
  var lines = List<Text>()
  for start in 0..volts.size {
    if volts[start] >= level or (start > 0 and volts[start - 1] < level) { continue }
    length = volts[start..].find_where(v => v >= level)
    if start == 0 and length is not none { continue }
    if length is some(n) and let_off_by is some(crossing) and start + n <= crossing { continue }
    duration = times[if length is some(n) { start + n } else { times.size - 1 }] - times[start]
    if duration < limit { continue }
    lowest =
      volts[start..].first_items(length else volts.size).min() else panic("a sag has samples")
    ending = if length is none { " until the capture ends" } else { "" }
    sag = "below {level} mV for {duration} us{ending}, lowest {lowest} mV, limit {limit} us"
    lines.push("{times[start]} us: brownout: {sag}")
  }

  lines
}

// A has to cross before B.
fn order_lines(times: [Int], a: [Int], b: [Int], for_a: Limits, for_b: Limits) -> List<Text> {
  at = b.find_where(v => v >= for_b.threshold()) else return []
  if a[..at].any(v => v >= for_a.threshold()) { return [] }
  late = a.find_where(v => v >= for_a.threshold())
  when: Text = if late is some(i) { "crosses at {times[i]} us" } else { "never crosses" }
  ["{times[at]} us: out of order: crosses with {b[at]} mV, but must follow A, which {when}"]
}

fn crossing_time(times: [Int], volts: [Int], limits: Limits) -> Int? {
  volts.find_where(v => v >= limits.threshold()).map(i => times[i])
}

fn delay_lines(first_name: Str, first: Int?, second: Int?, limits: DelayLimits) -> List<Text> {
  (some(from), some(to)) = (first, second) else return []
  measured = "{to - from} us after {first_name}"
  if limits.min is some(n) and to < from + n {
    return ["{to} us: delay too short: {measured}, min {n} us"]
  }

  if limits.longest() is some(n) and to > from + n {
    return ["{to} us: delay too long: {measured}, max {n} us"]
  }

  []
}

test "the report matches the model" (
  for_a: Limits,
  for_b: Limits,
  b_to_a: DelayLimits,
  a_to_b: DelayLimits,
  first: Row,
  rest: List<Row>,
) {
  rows = [first] + rest
  times = List.filled_by(rows.size, i => rows[..i + 1].sum(row => row.gap) - 5)
  (a, b) = (rows.map(row => Int(row.a)), rows.map(row => Int(row.b)))
  (a_up, b_up) = (crossing_time(times, a, for_a), crossing_time(times, b, for_b))

  of_a = ramp_lines(times, a, for_a)
    + fall_lines(times, a, for_a)
    + brownout_lines(times, a, for_a)
    + delay_lines("B", b_up, a_up, b_to_a)
  of_b = ramp_lines(times, b, for_b)
    + fall_lines(times, b, for_b)
    + brownout_lines(times, b, for_b)
    + order_lines(times, a, b, for_a, for_b)
    + delay_lines("A", a_up, b_up, a_to_b)
  expected = of_a.map(words => "f: A at {words}\n") + of_b.map(words => "f: B at {words}\n")

  delays = b_to_a.written("B A") + a_to_b.written("A B")
  board = design.parse(for_a.written("A") + for_b.written("B") + delays + "order A B")
  text = "time_us,B,A\n" + List.filled_by(rows.size, i => "{times[i]},{b[i]},{a[i]}\n").join("")
  found = violations.find(board, capture.parse(text, ["A", "B"]))
  expect found.is_sorted_by(violation => violation.time)
  expect found.map(violation => line(board, "f", violation)).sorted() == expected.sorted()
}

// One rail of one capture.
data Trace { file: Text, times: List<Int>, volts: List<Int> }

// Every value that a figure has in a trace, each with its time.
type Values = List<(Int, Int)>

fn sample_values(trace: Trace) -> Values {
  List.filled_by(trace.volts.size, i => (trace.volts[i], trace.times[i]))
}

// The ramp's mean slope, or else that of each of its steps.
fn slope_values(
  trace: Trace,
  limits: Limits,
  is_rounded_up: Bool,
  by_step: Bool = false,
) -> Values {
  crossing = trace.volts.find_where(v => v >= limits.threshold()) else return []
  var foot = crossing
  while foot >= 0 and trace.volts[foot] > limits.ramp_from { foot -= 1 }
  if foot < 0 { return [] }
  List.filled_by(if by_step { crossing - foot } else { 1 }, n => {
    (down, up, _) =
      measure(trace.times, trace.volts, foot + n, if by_step { foot + n + 1 } else { crossing })
    (if is_rounded_up { up } else { down }, trace.times[foot + n])
  })
}

fn fall_values(trace: Trace, limits: Limits, limit: Int) -> Values {
  volts = trace.volts
  first = rise_start(volts, limits.ramp_from, limit) else return []
  last = volts.find_where(v => v >= limits.threshold()) else (volts.size - 1)
  var falls: Values = []
  for i in first..=last {
    for j in i + 1..=last {
      if volts[i] - volts[j] >= 1 and volts[i] > limits.ramp_from + limit {
        falls.push((volts[i] - volts[j], trace.times[i]))
      }
    }
  }

  falls
}

// Reads each sag back from its line, such as "5 us: brownout: below 3 mV for 2 us, lowest...".
fn sag_values(trace: Trace, limits: Limits) -> Values {
  brownout_lines(trace.times, trace.volts, Limits { ..limits, brownout_duration: 0 }).map(text => {
    numbers = text.words().filter_map(word => word.to_int())
    (numbers[2], numbers[0])
  })
}

fn dip_values(trace: Trace, limits: Limits) -> Values {
  crossing = trace.volts.find_where(v => v >= limits.threshold()) else return []
  var dips: Values = []
  for i in crossing + 1..trace.volts.size {
    if trace.volts[i] < trace.volts[i - 1] { dips.push((trace.volts[i], trace.times[i])) }
  }

  dips
}

// `sign` is 1 if a lower value is worse, or else -1. `words` follow the value.
fn figure_line(
  title: Str,
  sign: Int,
  words: Str,
  traces: [Trace],
  values_of: fn(Trace) -> Values,
) -> Text {
  var all = List<(Int, Text, Int)>()
  for trace in traces {
    for (value, time) in values_of(trace) { all.push((sign * value, trace.file, time)) }
  }

  (value, file, time) = all.sorted().first() else return "{title}: none\n"
  "{title}: {sign * value} {words}, in {file} at {time} us\n"
}

fn rail_figures(name: Str, traces: [Trace], limits: Limits) -> Text {
  (slowest, steepest) =
    ("mV/ms, min {limits.slowest()} mV/ms", "mV/ms, max {limits.steepest()} mV/ms")
  var text =
    figure_line("{name}: slowest ramp", 1, slowest, traces, t => slope_values(t, limits, false))
  text += figure_line(
    "{name}: steepest ramp",
    -1,
    steepest,
    traces,
    t => slope_values(t, limits, true),
  )
  if limits.step_slope is some(n) {
    words = "mV/ms, max {n * 500} mV/ms"
    text += figure_line(
      "{name}: steepest step",
      -1,
      words,
      traces,
      t => slope_values(t, limits, true, by_step: true),
    )
  }

  if limits.fallback is some(n) {
    text += figure_line(
      "{name}: deepest fall",
      -1,
      "mV, max {n} mV",
      traces,
      t => fall_values(t, limits, n),
    )
  }

  duration = "us, limit {limits.brownout_duration} us"
  text += figure_line("{name}: longest sag", -1, duration, traces, t => sag_values(t, limits))
  level = "mV, level {limits.brownout_level} mV"
  text += figure_line("{name}: lowest dip", 1, level, traces, t => dip_values(t, limits))
  text + figure_line("{name}: highest", -1, "mV", traces, sample_values)
}

// Takes the traces of the first rail and of the second.
fn delay_figures(
  pair: Str,
  firsts: [Trace],
  for_first: Limits,
  seconds: [Trace],
  for_second: Limits,
  limits: DelayLimits,
) -> Text {
  var delays = Map<Text, Values>()
  for n, second in seconds {
    from = crossing_time(firsts[n].times, firsts[n].volts, for_first) else continue
    to = crossing_time(second.times, second.volts, for_second) else continue
    delays[second.file] = [(to - from, to)]
  }

  shortest: Text = if limits.min is some(n) { "us, min {n} us" } else { "us" }
  longest: Text = if limits.longest() is some(n) { "us, max {n} us" } else { "us" }
  figure_line("{pair}: shortest delay", 1, shortest, seconds, t => delays.get(t.file) else [])
    + figure_line("{pair}: longest delay", -1, longest, seconds, t => delays.get(t.file) else [])
}

type Rows = List<Row> where it.size > 0

test "the worst figures match the model" (
  for_a: Limits,
  for_b: Limits,
  b_to_a: DelayLimits,
  first: Rows,
  second: Rows,
  third: Rows,
) {
  board =
    design.parse(for_a.written("A") + for_b.written("B") + "order A B\n" + b_to_a.written("B A"))
  figure_list = figures.list(board)
  var records: List<Record?> = List.filled(figure_list.size, none)
  var of_a = List<Trace>()
  var of_b = List<Trace>()
  for n, rows in [first, second, third] {
    times = List.filled_by(rows.size, i => rows[..i + 1].sum(row => row.gap) - 5)
    of_a.push(Trace { file: "f{n}", times, volts: rows.map(row => Int(row.a)) })
    of_b.push(Trace { file: "f{n}", times, volts: rows.map(row => Int(row.b)) })

    text = "time_us,B,A\n"
      + List.filled_by(rows.size, i => "{times[i]},{rows[i].b},{rows[i].a}\n").join("")
    readings = figures.measure(board, figure_list, capture.parse(text, ["A", "B"]))
    keep_worst(edit records, figure_list, Measured { capture_name: "f{n}", readings })
  }

  var expected = rail_figures("A", of_a, for_a) + rail_figures("B", of_b, for_b)
  unlimited = DelayLimits { min: none, max: none }
  if b_to_a != unlimited {
    expected += delay_figures("B to A", of_b, for_b, of_a, for_a, b_to_a)
  }

  expected += delay_figures("A to B", of_a, for_a, of_b, for_b, unlimited)
  expect worst_lines(board, figure_list, records) == expected
}
