// Reads the rail specification, which says what the board's design allows. README.md has its
// format.
must not panic

part without

import ./brownout
import ./search { Millivolts }
import ./slope { Microseconds, MillivoltsPerMs }

pub data Rail {
  name: Text,
  ramp_from: Millivolts,
  threshold: Millivolts,
  min_slope: MillivoltsPerMs,
  max_slope: MillivoltsPerMs,
  max_step_slope: MillivoltsPerMs?,
  max_fallback: Millivolts?,
  brownout: brownout.Limit,
} where ramp_from < threshold and (max_fallback else 0) >= 0

// A board is settled in a row that has every rail at or above its floor. By then they have all
// crossed, and none is sagging. So a settled row that follows another can't affect any violation.
pub fn Rail.floor(self) -> Millivolts { max(@threshold, @brownout.level) }

// Two rails, by their positions, of which `earlier` has to cross its threshold first.
pub data Order { earlier: Size, later: Size }

// Limits on the second rail's crossing time minus the first's, which may be negative.
pub data Delay { first: Size, second: Size, min: Microseconds? = none, max: Microseconds? = none }
  where (min else Int.min_value()) <= (max else Int.max_value())

pub fn Delay.has_rails_of(self, other: Delay) -> Bool {
  @first == other.first and @second == other.second
}

pub type Design {
  pub readonly rails: List<Rail>,
  pub readonly orders: List<Order>,
  pub readonly delays: List<Delay>,
}
  claim every order in @orders { order.earlier < @rails.size and order.later < @rails.size }
  claim every order in @orders { order.earlier != order.later }
  claim every j in 0..@orders.size {
    every i in 0..j { @orders[i] != @orders[j] }
  }

  claim every delay in @delays { delay.first < @rails.size and delay.second < @rails.size }
  claim every j in 0..@delays.size {
    every i in 0..j { not @delays[i].has_rails_of(@delays[j]) }
  }

pub spec fn names_of(design: Design) -> List<Text> { design.rails.map(rail => rail.name) }

pub fn Design.rail_names(self) -> List<Text> {
  claim result == names_of(self)

  @rails.map(rail => rail.name)
}

pub table Setting   | unit: Str {
  ramp_from         | "mV"
  threshold         | "mV"
  min_slope         | "mV/ms"
  max_slope         | "mV/ms"
  max_step_slope    | "mV/ms"
  max_fallback      | "mV"
  brownout_level    | "mV"
  brownout_duration | "us"
}

pub type Problem =
  | no_rails
  | unknown_line(Text)
  | bad_rail_line
  | repeated_rail(Text)
  | outside_rail(Setting)
  | bad_value(Setting)
  | out_of_range(Setting)
  | repeated_setting(Setting)
  | missing_setting(Setting)
  | ramp_goes_down
  | no_slope_allowed
  | short_order
  | unknown_rail(Text)
  | bad_delay_line
  | no_delay_allowed
  | repeated_delay

pub data Invalid { line: Int, problem: Problem }

pub Invalid is Shown {
  fn text(self) -> Text {
    message: Text = match @problem {
      :no_rails => "there are no rails"
      :unknown_line(word) => "{word} isn't `rail`, `order`, `delay` or the name of a setting"
      :bad_rail_line => "expected `rail NAME`, with no space or comma in the name"
      :repeated_rail(name) => "{name} is named twice"
      :outside_rail(setting) => "{setting.name} has to follow a `rail` line"
      :bad_value(setting) => "expected `{setting.name} N {setting.unit}`, with a whole number"
      :out_of_range(setting) => "{setting.name} is out of range"
      :repeated_setting(setting) => "this rail already has {setting.name}"
      :missing_setting(setting) => "this rail has no {setting.name}"
      :ramp_goes_down => "this rail's ramp_from has to be below its threshold"
      :no_slope_allowed => "this rail's min_slope is above its max_slope"
      :short_order => "an order needs at least two rails"
      :unknown_rail(name) => "there's no rail named {name}"
      :bad_delay_line => "expected `delay FIRST SECOND min N us max N us`, with one or both limits, as whole numbers that fit in 64 bits"
      :no_delay_allowed => "this delay's min is above its max"
      :repeated_delay => "there's already a delay with the same first and second rails"
    }

    "line {@line}: {message}"
  }
}

// A rail whose settings are still being read.
type Draft { line: Int, name: Text, values: Map<Setting, Int> }

// A line about several rails, with the words after its keyword. It isn't parsed until the rails are
// known, so that it may name one that's further down.
type Relation = order(List<Str>) | delay(List<Str>)

// A specification's lines, sorted by what they're about. Each relation has its line's number.
data Outline { drafts: List<Draft>, relations: List<(Int, Relation)> }

pub fn parse(text: Str) -> Design fails Invalid {
  plain = with_plain_lines(text)
  outline = read_outline(plain)
  relate(finish_rails(outline.drafts), outline.relations)
}

// Drops a byte order mark, and ends each line in LF. A lone CR ends one too, as it does in an
// editor.
fn with_plain_lines(text: Str) -> Text {
  text.trim_prefix("\u{feff}").replace("\r\n", "\n").replace("\r", "\n")
}

fn read_outline(text: Str) -> Outline fails Invalid {
  var drafts = List<Draft>(), relations = List<(Int, Relation)>()
  for index, content in text.lines() {
    line = index + 1
    words = words_before_comment(content)
    keyword = words.first() else continue
    match keyword {
      "order" => relations.push((line, :order(copy words[1..])))
      "delay" => relations.push((line, :delay(copy words[1..])))
      "rail" => start_rail(edit drafts, line, words[1..])
      else => add_setting(edit drafts, keyword, words[1..])
    } catch problem {
      fail Invalid { line, problem }
    }
  }

  Outline { drafts, relations }
}

// A `#` only starts a comment if it begins a word, so `RST#` is a name.
fn words_before_comment(line: Str) -> List<Str> {
  var words = line.words().list()
  if words.find_where(word => word.starts_with("#")) is some(at) { words.truncate(at) }
  words
}

fn start_rail(edit drafts: List<Draft>, line: Int, words: [Str]) fails Problem {
  [name] = words else fail :bad_rail_line
  if name.has(',') { fail :bad_rail_line }
  if drafts.any(draft => draft.name == name) { fail :repeated_rail(name) }
  drafts.push(Draft { line, name, values: Map() })
}

// A setting belongs to the last rail that was started.
fn add_setting(edit drafts: [Draft], keyword: Str, words: [Str]) fails Problem {
  setting = Setting.from_name(keyword) else fail :unknown_line(keyword)
  edit draft = drafts.last() else fail :outside_rail(setting)
  [digits, unit] = words else fail :bad_value(setting)
  value = digits.to_int() else fail :bad_value(setting)
  if unit != setting.unit { fail :bad_value(setting) }
  if draft.values.has(setting) { fail :repeated_setting(setting) }
  draft.values[setting] = value
}

fn finish_rails(drafts: [Draft]) -> List<Rail> fails Invalid {
  if drafts.is_empty() { fail Invalid { line: 1, problem: :no_rails } }
  drafts.map(draft => draft.finish() catch problem { fail Invalid { line: draft.line, problem } })
}

fn Draft.voltage(self, setting: Setting) -> Millivolts fails Problem {
  value = @values.get(setting) else fail :missing_setting(setting)
  i32.of(value) else fail :out_of_range(setting)
}

// A slope, a duration or a fall, which can't be negative.
fn Draft.amount(self, setting: Setting) -> Int fails Problem {
  claim if succeeds { result >= 0 }

  value = @values.get(setting) else fail :missing_setting(setting)
  if value < 0 { fail :out_of_range(setting) }
  value
}

fn Draft.max_fallback(self) -> Millivolts? fails Problem {
  if not @values.has(:max_fallback) { return none }
  some(i32.of(@amount(:max_fallback)) else fail :out_of_range(:max_fallback))
}

fn Draft.finish(self) -> Rail fails Problem {
  (ramp_from, threshold) = (@voltage(:ramp_from), @voltage(:threshold))
  if ramp_from >= threshold { fail :ramp_goes_down }
  (min_slope, max_slope) = (@amount(:min_slope), @amount(:max_slope))
  if min_slope > max_slope { fail :no_slope_allowed }

  Rail {
    name: @name,
    ramp_from,
    threshold,
    min_slope,
    max_slope,
    max_step_slope: if @values.has(:max_step_slope) { @amount(:max_step_slope) } else { none },
    max_fallback: @max_fallback(),
    brownout: brownout.Limit {
      level: @voltage(:brownout_level),
      min_duration: @amount(:brownout_duration),
    },
  }
}

// Order lines may overlap, and a pair that they repeat is still one rule.
fn relate(take rails: List<Rail>, relations: [(Int, Relation)]) -> Design fails Invalid {
  var orders = List<Order>(), delays = List<Delay>()
  for (line, relation) in relations {
    match relation {
      :order(names) => for order in parse_order(names, rails) { orders.push_unique(order) }
      :delay(words) => {
        delay = parse_delay(words, rails)
        if delays.any(other => other.has_rails_of(delay)) { fail Problem.repeated_delay }
        delays.push(delay)
      }
    } catch problem {
      fail Invalid { line, problem }
    }
  }

  Design { rails, orders, delays }
}

// Turns `order A B C` into A before B, and B before C.
fn parse_order(names: [Str], rails: [Rail]) -> List<Order> fails Problem {
  claim if succeeds {
    every order in result {
      order.earlier < rails.size and order.later < rails.size and order.earlier != order.later
    }
  }

  if names.size < 2 { fail :short_order }
  for index, name in names {
    invariant every i in 1..index { names[i - 1] != names[i] }

    if names[..index].has(name) { fail :repeated_rail(name) }
  }

  var orders = List<Order>()
  for i in 1..names.size {
    orders.push(Order { earlier: position(names[i - 1], rails), later: position(names[i], rails) })
  }

  orders
}

fn parse_delay(words: [Str], rails: [Rail]) -> Delay fails Problem {
  claim if succeeds { result.first < rails.size and result.second < rails.size }

  [first, second, ..] = words else fail :bad_delay_line
  (shortest, longest): (Microseconds?, Microseconds?) = match words[2..] {
    ["min", low, "us"] => (parse_delay_limit(low), none)
    ["max", high, "us"] => (none, parse_delay_limit(high))
    ["min", low, "us", "max", high, "us"] => (parse_delay_limit(low), parse_delay_limit(high))
    else => fail :bad_delay_line
  }

  if first == second { fail :repeated_rail(first) }
  if shortest is some(low) and longest is some(high) and low > high { fail :no_delay_allowed }
  Delay {
    first: position(first, rails),
    second: position(second, rails),
    min: shortest,
    max: longest,
  }
}

fn parse_delay_limit(digits: Str) -> Microseconds fails Problem {
  digits.to_int() else fail :bad_delay_line
}

fn position(name: Str, rails: [Rail]) -> Size fails Problem {
  rails.find_where(rail => rail.name == name) else fail :unknown_rail(name)
}
