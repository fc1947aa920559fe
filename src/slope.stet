// Slopes in millivolts per millisecond, worked out in integers.
//
// A time may be any Int, so the difference between two needs 65 bits, and its product with a limit
// needs all of an i128.
must not panic

import ./search { Millivolts }

pub type Microseconds = Int
pub type MillivoltsPerMs = Int where it >= 0

pub data Point { time: Microseconds, voltage: Millivolts }
pub data Span { from: Point, to: Point } where from.time < to.time

// A point as a proof sees it, with no limit on its numbers.
pub spec data ExactPoint { time: Int, voltage: Int }

pub spec fn Point.exact(self) -> ExactPoint { ExactPoint { time: @time, voltage: @voltage } }

// Whether the slope between two points is above the limit, in exact arithmetic.
pub spec fn is_steeper(from: ExactPoint, to: ExactPoint, limit: Int) -> Bool {
  (to.voltage - from.voltage) * 1000 > limit * (to.time - from.time)
}

pub spec fn is_slower(from: ExactPoint, to: ExactPoint, limit: Int) -> Bool {
  (to.voltage - from.voltage) * 1000 < limit * (to.time - from.time)
}

pub fn Span.duration(self) -> i128 { i128(@to.time) - i128(@from.time) }

// A microvolt per microsecond is a millivolt per millisecond.
fn Span.rise_in_microvolts(self) -> i128 { (i128(@to.voltage) - i128(@from.voltage)) * 1000 }

pub fn Span.is_steeper_than(self, limit: MillivoltsPerMs) -> Bool {
  claim result == is_steeper(@from.exact(), @to.exact(), limit)

  @rise_in_microvolts() > i128(limit) * @duration()
}

pub fn Span.is_slower_than(self, limit: MillivoltsPerMs) -> Bool {
  claim result == is_slower(@from.exact(), @to.exact(), limit)

  @rise_in_microvolts() < i128(limit) * @duration()
}

// The slope to show for a span that's too slow. It never seems to meet a limit that the span
// missed.
pub fn Span.slope_rounded_down(self) -> i128 {
  claim not is_slower(@from.exact(), @to.exact(), result)
    and is_slower(@from.exact(), @to.exact(), result + 1)

  @rise_in_microvolts().floor_div(@duration())
}

// The slope to show for a span that's too steep.
pub fn Span.slope_rounded_up(self) -> i128 {
  claim not is_steeper(@from.exact(), @to.exact(), result)
    and is_steeper(@from.exact(), @to.exact(), result - 1)

  (@rise_in_microvolts() + @duration() - 1).floor_div(@duration())
}
