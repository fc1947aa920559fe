// Measures a capture: for each figure, its worst value and when that was.
must not panic

part proofs/sags

import ./brownout { Limit }
import ./capture { Capture, has_every_row, is_increasing }
import ./design { Delay, Design, Rail }
import ./fallback
import ./format { Shape }
import ./landmarks { Watch, are_crossings_of }
import ./ramp { point_at }
import ./rules { Violation, crossing_of }
import ./search { Millivolts, is_first_reaching }
import ./slope { ExactPoint, Microseconds, Span, is_slower, is_steeper }

pub type Kind =
  | slowest_ramp
  | steepest_ramp
  | steepest_step
  | deepest_fall
  | longest_sag
  | lowest_dip
  | highest
  | shortest_delay(first_rail: Size)
  | longest_delay(first_rail: Size)

// A delay's `rail` is the second of its two. The limit is only shown. It's `violations` that judges
// a capture.
pub data Figure { rail: Size, kind: Kind, limit: Int? }

// A value as it's shown, so a slope has been rounded.
pub data Reading { value: i128, time: Microseconds }

spec fn is_for(design: Design, figure: Figure) -> Bool {
  figure.rail < design.rails.size
    and if figure.kind is :shortest_delay(first) | :longest_delay(first) {
      first < design.rails.size
    } else {
      true
    }
}

pub spec fn are_for(design: Design, figures: [Figure]) -> Bool {
  every figure in figures { is_for(design, figure) }
}

// Returns the design's figures, in the order that they're printed.
pub fn list(design: Design) -> List<Figure> {
  claim are_for(design, result)

  var figures = List<Figure>()
  for r, rail in design.rails {
    figures.push(Figure { rail: r, kind: :slowest_ramp, limit: rail.min_slope })
    figures.push(Figure { rail: r, kind: :steepest_ramp, limit: rail.max_slope })
    if rail.max_step_slope is some(limit) {
      figures.push(Figure { rail: r, kind: :steepest_step, limit })
    }

    if rail.max_fallback is some(limit) {
      figures.push(Figure { rail: r, kind: :deepest_fall, limit: Int(limit) })
    }

    figures.push(Figure { rail: r, kind: :longest_sag, limit: rail.brownout.min_duration })
    figures.push(Figure { rail: r, kind: :lowest_dip, limit: Int(rail.brownout.level) })
    figures.push(Figure { rail: r, kind: :highest, limit: none })
  }

  for delay in design.delays { figures.append(figures_of(delay)) }
  for order in design.orders {
    unlimited = Delay { first: order.earlier, second: order.later }
    if not design.delays.any(delay => delay.has_rails_of(unlimited)) {
      figures.append(figures_of(unlimited))
    }
  }

  figures
}

fn figures_of(delay: Delay) -> List<Figure> {
  [
    Figure { rail: delay.second, kind: :shortest_delay(delay.first), limit: delay.min },
    Figure { rail: delay.second, kind: :longest_delay(delay.first), limit: delay.max },
  ]
}

pub spec fn is_worse(kind: Kind, reading: Reading, other: Reading) -> Bool {
  if kind is :slowest_ramp | :lowest_dip | :shortest_delay(_) {
    reading.value < other.value
  } else {
    reading.value > other.value
  }
}

spec fn is_sample(times: [Microseconds], samples: [Millivolts], reading: Reading) -> Bool {
  times.size == samples.size
    and any i in 0..samples.size { reading.value == samples[i] and reading.time == times[i] }
}

spec fn is_dip(
  times: [Microseconds],
  samples: [Millivolts],
  crossing: Int,
  reading: Reading,
) -> Bool {
  times.size == samples.size and any i in 1..samples.size {
    i > crossing
      and samples[i] < samples[i - 1]
      and reading.value == samples[i]
      and reading.time == times[i]
  }
}

// Whether it's the slope between two points, rounded down, and is dated at the first.
spec fn is_slope_rounded_down(from: ExactPoint, to: ExactPoint, reading: Reading) -> Bool {
  reading.time == from.time
    and not is_slower(from, to, reading.value)
    and is_slower(from, to, reading.value + 1)
}

spec fn is_slope_rounded_up(from: ExactPoint, to: ExactPoint, reading: Reading) -> Bool {
  reading.time == from.time
    and not is_steeper(from, to, reading.value)
    and is_steeper(from, to, reading.value - 1)
}

spec fn is_step(
  times: [Microseconds],
  samples: [Millivolts],
  foot: Int,
  crossing: Int,
  reading: Reading,
) -> Bool {
  require times.size == samples.size, 0 <= foot < crossing < samples.size

  any i in foot..crossing {
    is_slope_rounded_up(point_at(times, samples, i), point_at(times, samples, i + 1), reading)
  }
}

// Whether it's this kind of slope, in a ramp that was captured.
spec fn is_slope(
  times: [Microseconds],
  samples: [Millivolts],
  rail: Rail,
  kind: Kind,
  reading: Reading,
) -> Bool {
  if times.size != samples.size { return false }
  crossing = crossing_of(samples, rail) else return false
  foot = samples[..crossing].find_last_where(sample => sample <= rail.ramp_from) else return false
  (from, to) = (point_at(times, samples, foot), point_at(times, samples, crossing))
  match kind {
    :slowest_ramp => is_slope_rounded_down(from, to, reading)
    :steepest_ramp => is_slope_rounded_up(from, to, reading)
    :steepest_step => is_step(times, samples, foot, crossing, reading)
    else => false
  }
}

spec fn is_fall(
  times: [Microseconds],
  samples: [Millivolts],
  rail: Rail,
  reading: Reading,
) -> Bool {
  end = rules.rise_end(samples, rail)
  times.size == samples.size and any from in 0..end {
    any to in 0..end {
      fallback.is_fall(samples[..end], rail, from, to)
        and reading.value == samples[from] - samples[to]
        and reading.time == times[from]
    }
  }
}

// Whether it's the duration of what would be a brownout below this level if any were long enough,
// and is dated at its start.
spec fn is_duration_below(
  times: [Microseconds],
  samples: [Millivolts],
  level: Millivolts,
  excused: Int,
  reading: Reading,
) -> Bool {
  any start in 0..samples.size {
    any end in 0..samples.size + 1 {
      brownout.is_brownout(times, samples, Limit { level, min_duration: 0 }, excused, start, end)
        and reading.value == times[min(end, times.size - 1)] - times[start]
        and reading.time == times[start]
    }
  }
}

// Whether it's the duration of a sag, below either the threshold on the climb or the level.
spec fn is_sag_duration(
  times: [Microseconds],
  samples: [Millivolts],
  rail: Rail,
  reading: Reading,
) -> Bool {
  if times.size != samples.size { return false }
  (climb, excused) = (rules.climb_size(samples, rail), rules.excused_until(samples, rail))
  is_duration_below(times[..climb], samples[..climb], rail.threshold, 0, reading)
    or is_duration_below(times, samples, rail.brownout.level, excused, reading)
}

// The rule: whether the capture has this value of the figure at this time, be it the worst or not.
spec fn occurs(
  design: Design,
  times: [Microseconds],
  rails: [List<Millivolts>],
  figure: Figure,
  reading: Reading,
) -> Bool {
  if any samples in rails { samples.size != times.size } { return false }
  if rails.size != design.rails.size or not is_for(design, figure) { return false }
  (rail, samples) = (design.rails[figure.rail], rails[figure.rail])
  crossing = crossing_of(samples, rail)
  match figure.kind {
    :slowest_ramp | :steepest_ramp | :steepest_step =>
      is_slope(times, samples, rail, figure.kind, reading)
    :deepest_fall => is_fall(times, samples, rail, reading)
    :longest_sag => is_sag_duration(times, samples, rail, reading)
    :lowest_dip => crossing is some(at) and is_dip(times, samples, at, reading)
    :highest => is_sample(times, samples, reading)
    :shortest_delay(first) | :longest_delay(first) => crossing is some(at)
      and crossing_of(rails[first], design.rails[first]) is some(start)
      and reading.value == times[at] - times[start]
      and reading.time == times[at]
  }
}

// Whether something was found, and `other` is neither worse than that, nor equal and earlier.
spec fn covers(kind: Kind, found: Reading?, other: Reading) -> Bool {
  found is some(reading)
    and (is_worse(kind, reading, other)
      or (reading.value == other.value and reading.time <= other.time))
}

spec fn is_worst(
  design: Design,
  times: [Microseconds],
  rails: [List<Millivolts>],
  figure: Figure,
  found: Reading?,
) -> Bool {
  (if found is some(reading) { occurs(design, times, rails, figure, reading) } else { true })
    and every other: Reading {
      if occurs(design, times, rails, figure, other) { covers(figure.kind, found, other) }
    }
}

// Whether each reading is the earliest of its figure's worst in the rows, or none if it has none.
pub spec fn are_worst_in(
  design: Design,
  rows: [List<u8>],
  shape: Shape,
  figures: [Figure],
  readings: [Reading?],
) -> Bool {
  readings.size == figures.size and every f, figure in figures {
    is_worst(design, format.times_in(rows), format.rails_in(rows, shape), figure, readings[f])
  }
}

// Returns a reading for each figure. Settled rows count, so none may have been skipped.
pub fn measure(design: Design, figures: [Figure], capture: Capture) -> List<Reading?> {
  require capture.rails.size == design.rails.size
  proved require are_for(design, figures) and capture.floors is none
  claim are_worst_in(design, capture.rows, capture.shape, figures, result)

  proof has_every_row(capture)
  crossings = landmarks.find_crossings(design, capture)
  figures.map(figure => measure_figure(design, capture, crossings, figure))
}

fn measure_figure(
  design: Design,
  capture: Capture,
  crossings: [Size?],
  figure: Figure,
) -> Reading? {
  proved require are_crossings_of(design, capture, crossings)
  proved require is_for(design, figure)
  claim is_worst(design, capture.times, capture.rails, figure, result)

  (times, samples) = (capture.times[..], capture.rails[figure.rail][..])
  (rail, crossing) = (design.rails[figure.rail], crossings[figure.rail])
  match figure.kind {
    :slowest_ramp => {
      whole = try whole_ramp(times, samples, rail, try crossing)
      Reading { value: whole.slope_rounded_down(), time: whole.from.time }
    }
    :steepest_ramp => {
      whole = try whole_ramp(times, samples, rail, try crossing)
      Reading { value: whole.slope_rounded_up(), time: whole.from.time }
    }
    :steepest_step => {
      at = try crossing
      steepest_step(times, samples, try ramp.find_foot(samples, rail, at), at)
    }
    :deepest_fall => deepest_fall(times, samples, rail, crossing)
    :longest_sag => longest_sag(times, samples, rail, crossing)
    :lowest_dip => lowest_dip(times, samples, try crossing)
    :highest => highest(times, samples)
    :shortest_delay(first) | :longest_delay(first) => {
      time = times[try crossing]
      Reading { value: i128(time) - i128(times[try crossings[first]]), time }
    }
  }
}

fn whole_ramp(times: [Microseconds], samples: [Millivolts], rail: Rail, crossing: Size) -> Span? {
  require times.size == samples.size, crossing < samples.size
  proved require is_increasing(times)

  ramp.span(times, samples, try ramp.find_foot(samples, rail, crossing), crossing)
}

fn steepest_step(
  times: [Microseconds],
  samples: [Millivolts],
  foot: Size,
  crossing: Size,
) -> Reading {
  require times.size == samples.size, foot < crossing < samples.size
  proved require is_increasing(times) and samples[foot] < samples[foot + 1]
  claim is_step(times, samples, foot, crossing, result)
  claim every other: Reading {
    if is_step(times, samples, foot, crossing, other) { covers(:steepest_step, result, other) }
  }

  // A step only shows as steeper if it's above the rounded slope, so few steps need a division.
  var steepest = Int(ramp.span(times, samples, foot, foot + 1).slope_rounded_up())
  var start: Size = foot
  for i in foot + 1..crossing {
    invariant foot <= start < i
      and steepest > 0
      and is_steeper(
        point_at(times, samples, start),
        point_at(times, samples, start + 1),
        steepest - 1,
      )
    invariant every j in foot..i {
      not is_steeper(
        point_at(times, samples, j),
        point_at(times, samples, j + 1),
        if j < start { steepest - 1 } else { steepest },
      )
    }

    step = ramp.span(times, samples, i, i + 1)
    if step.is_steeper_than(steepest) { (steepest, start) = (Int(step.slope_rounded_up()), i) }
  }

  Reading { value: steepest, time: times[start] }
}

fn deepest_fall(
  times: [Microseconds],
  samples: [Millivolts],
  rail: Rail,
  crossing: Size?,
) -> Reading? {
  require times.size == samples.size
  proved require is_increasing(times) and is_first_reaching(samples, rail.threshold, crossing)
  claim if result is some(reading) { is_fall(times, samples, rail, reading) }
  claim every other: Reading {
    if is_fall(times, samples, rail, other) { covers(:deepest_fall, result, other) }
  }

  end = landmarks.find_rise_end(samples, crossing)
  (from, to) = try fallback.find_deepest(samples[..end], rail)
  Reading { value: Int(samples[from]) - Int(samples[to]), time: times[from] }
}

fn longest_sag(
  times: [Microseconds],
  samples: [Millivolts],
  rail: Rail,
  crossing: Size?,
) -> Reading? {
  require times.size == samples.size
  proved require is_increasing(times) and is_first_reaching(samples, rail.threshold, crossing)
  claim if result is some(reading) { is_sag_duration(times, samples, rail, reading) }
  claim every other: Reading {
    if is_sag_duration(times, samples, rail, other) { covers(:longest_sag, result, other) }
  }

  (climb, whole) = landmarks.find_watches(times, samples, rail, crossing)
  (on_climb, overall) = (longest_sag_in(climb), longest_sag_in(whole))
  (some(a), some(b)) = (on_climb, overall) else return on_climb else overall
  if a.value > b.value or (a.value == b.value and a.time <= b.time) { a } else { b }
}

fn longest_sag_in(watch: Watch) -> Reading? {
  require watch.times.size == watch.samples.size
  proved require is_increasing(watch.times)
  claim if result is some(reading) {
    is_duration_below(watch.times, watch.samples, watch.limit.level, watch.excused_until, reading)
  }

  claim every other: Reading {
    if is_duration_below(
      watch.times, watch.samples, watch.limit.level, watch.excused_until, other,
    ) {
      covers(:longest_sag, result, other)
    }
  }

  (times, any_length) = (watch.times, Limit { ..watch.limit, min_duration: 0 })
  sags = brownout.find(times, watch.samples, any_length, watch.excused_until)
  longest = sags[try sags.find_max_by(sag => sag.duration(times))]
  Reading { value: longest.duration(times), time: times[longest.start] }
}

fn lowest_dip(times: [Microseconds], samples: [Millivolts], crossing: Size) -> Reading? {
  require times.size == samples.size, crossing < samples.size
  proved require is_increasing(times)
  claim if result is some(reading) { is_dip(times, samples, crossing, reading) }
  claim every other: Reading {
    if is_dip(times, samples, crossing, other) { covers(:lowest_dip, result, other) }
  }

  // A dip is below another sample, so it's below this too.
  var lowest = i32.max_value(), found: Size? = none
  for i in crossing + 1..samples.size {
    invariant if found is some(at) {
      crossing < at < i and samples[at] == lowest and lowest < samples[at - 1]
    } else {
      lowest == i32.max_value()
    }

    invariant every j in crossing + 1..i {
      if samples[j] < samples[j - 1] {
        found is some(at) and (lowest < samples[j] or (lowest == samples[j] and at <= j))
      }
    }

    // One comparison, since noise makes it a toss-up whether a sample is below the one before.
    if samples[i] < min(lowest, samples[i - 1]) { (lowest, found) = (samples[i], i) }
  }

  Reading { value: lowest, time: times[try found] }
}

fn highest(times: [Microseconds], samples: [Millivolts]) -> Reading? {
  require times.size == samples.size
  proved require is_increasing(times)
  claim if result is some(reading) { is_sample(times, samples, reading) }
  claim every other: Reading {
    if is_sample(times, samples, other) { covers(:highest, result, other) }
  }

  peak = try samples.find_max_by(sample => sample)
  Reading { value: samples[peak], time: times[peak] }
}
