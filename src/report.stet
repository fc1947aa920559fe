// Words errors, violations and worst figures.
import system
import ./design { Design, Rail }
import ./figures { Figure }
import ./ramp
import ./records { Record }
import ./rules { Violation }
import ./slope { Span }

pub fn complain(message: Str) { Log.line("railcheck: {system.unquoted_line(message)}") }

pub fn lines(design: Design, file_name: Str, found: [Violation]) -> Text {
  found.map(violation => line(design, file_name, violation)).join("")
}

// Returns one line, with its line ending, that's safe to print whatever the names hold.
pub fn line(design: Design, file_name: Str, violation: Violation) -> Text {
  rail = design.rails[violation.rail]
  detail: Text = match violation.kind {
    :never_up(highest) => "no crossing: peaks at {highest} mV, threshold {rail.threshold} mV"
    :bad_ramp(fault) => describe_ramp(rail, fault)
    :falls_back(fall, limit) => {
      drop = Int(fall.from.voltage) - Int(fall.to.voltage)
      "ramp falls back: {drop} mV ({describe_span(fall)}), max {limit} mV"
    }
    :out_of_order(voltage, earlier_rail, earlier_time) => {
      other = escaped(design.rails[earlier_rail].name)
      when: Text = if earlier_time is some(time) { "crosses at {time} us" } else { "never crosses" }
      "out of order: crosses with {voltage} mV, but must follow {other}, which {when}"
    }
    :brownout(level, duration, lowest, has_recovered) => {
      limit = rail.brownout.min_duration
      ending = if has_recovered { "" } else { " until the capture ends" }
      "brownout: below {level} mV for {duration} us{ending}, lowest {lowest} mV, limit {limit} us"
    }
    :delay_too_short(first_rail, delay, limit) =>
      "delay too short: {delay} us after {escaped(design.rails[first_rail].name)}, min {limit} us"
    :delay_too_long(first_rail, delay, limit) =>
      "delay too long: {delay} us after {escaped(design.rails[first_rail].name)}, max {limit} us"
  }

  "{escaped(file_name)}: {escaped(rail.name)} at {violation.time} us: {detail}\n"
}

// Spells out whatever is unsafe to print, so that a name still says which file or rail it is.
fn escaped(name: Str) -> Text { system.unquoted_line(name).unquoted() }

fn describe_ramp(rail: Rail, fault: ramp.Fault) -> Text {
  match fault {
    :start_missed(first) =>
      "ramp not captured: starts at {first.voltage} mV, ramp_from {rail.ramp_from} mV"
    :too_slow(span) =>
      "ramp too slow: {describe_slope(span, span.slope_rounded_down())}, min {rail.min_slope} mV/ms"
    :too_steep(span) =>
      "ramp too steep: {describe_slope(span, span.slope_rounded_up())}, max {rail.max_slope} mV/ms"
    :steep_step(span, limit) =>
      "step too steep: {describe_slope(span, span.slope_rounded_up())}, max {limit} mV/ms"
  }
}

fn describe_slope(span: Span, slope: i128) -> Text { "{slope} mV/ms ({describe_span(span)})" }

fn describe_span(span: Span) -> Text {
  "{span.from.voltage} to {span.to.voltage} mV in {span.duration()} us"
}

// Returns a line for each figure, given its record in the run.
pub fn worst_lines(design: Design, figure_list: [Figure], records: [Record?]) -> Text {
  List.filled_by(figure_list.size, f => worst_line(design, figure_list[f], records[f])).join("")
}

fn worst_line(design: Design, figure: Figure, record: Record?) -> Text {
  (title, unit, limit_word) = words_for(figure.kind)
  var subject = escaped(design.rails[figure.rail].name)
  if figure.kind is :shortest_delay(first) | :longest_delay(first) {
    subject = "{escaped(design.rails[first].name)} to {subject}"
  }

  Record { capture_name, reading } = record else return "{subject}: {title}: none\n"
  limit: Text = if figure.limit is some(n) { "{limit_word} {n} {unit}, " } else { "" }
  place = "in {escaped(capture_name)} at {reading.time} us"
  "{subject}: {title}: {reading.value} {unit}, {limit}{place}\n"
}

// A figure's title, its unit, and what its limit is called.
table words_for(kind: figures.Kind) -> (Str, Str, Str) {
  :slowest_ramp      => ("slowest ramp", "mV/ms", "min")
  :steepest_ramp     => ("steepest ramp", "mV/ms", "max")
  :steepest_step     => ("steepest step", "mV/ms", "max")
  :deepest_fall      => ("deepest fall", "mV", "max")
  :longest_sag       => ("longest sag", "us", "limit")
  :lowest_dip        => ("lowest dip", "mV", "level")
  :highest           => ("highest", "mV", "max")
  :shortest_delay(_) => ("shortest delay", "us", "min")
  :longest_delay(_)  => ("longest delay", "us", "max")
}
