const core = """
  rail CORE
    ramp_from 90 mV
    threshold 810 mV
    min_slope 200 mV/ms
    max_slope 20000 mV/ms
    brownout_level 760 mV
    brownout_duration 50 us

  """

// Takes rows with spaces between them, and returns the figure's value and time.
fn reading_of(kind: Kind, rows: Str, rails: Str = core) -> (i128, Int)? {
  samples = capture.parse("time_us,CORE\n{rows.replace(" ", "\n")}\n", ["CORE"])
  readings = measure(design.parse(rails), [Figure { rail: 0, kind, limit: none }], samples)
  readings[0].map(reading => (reading.value, reading.time))
}

test "a ramp's slope is rounded towards the worse, and dated at its foot" {
  expect reading_of(:slowest_ramp, "0,0 100,90 250,830") == (4933, 100)
  expect reading_of(:steepest_ramp, "0,0 100,90 250,830") == (4934, 100)
}

test "a rail has no slopes unless its ramp was captured" {
  kind = each(Kind.slowest_ramp, :steepest_ramp, :steepest_step)
  expect reading_of(kind, each("0,91 100,900", "0,900", "0,0 100,809")) is none
}

test "of steps that show as equal, the first is taken, though a later one is steeper" {
  expect reading_of(:steepest_step, "0,0 3000,400 6000,802 9000,810") == (134, 0)
  expect reading_of(:steepest_step, "0,0 3000,400 6000,803 9000,810") == (135, 3000)
}

test "steps outside the ramp don't count" {
  expect reading_of(:steepest_step, "0,0 1,700 2,90 102,500 202,810 203,5000") == (4100, 2)
}

test "a step may span all the voltages, and all the times" {
  (low, high) = (i32.min_value(), i32.max_value())
  expect reading_of(:steepest_step, "0,{low} 1,{high}") == (4_294_967_295_000, 0)
  rows = "{Int.min_value()},0 {Int.max_value()},900"
  expect reading_of(:steepest_step, rows) == (1, Int.min_value())
  expect reading_of(:slowest_ramp, rows) == (0, Int.min_value())
}

test "a dip is a step down after the crossing" {
  expect reading_of(:lowest_dip, "0,50 1,0 2,810 3,810 4,900") is none
  expect reading_of(:lowest_dip, "0,50 1,0 2,810 3,900 4,890 5,900 6,890") == (890, 4)
}

const guarded_core = core + "max_fallback 50 mV"

test "a fall of 1 mV counts, if it's in the rise and starts high enough" {
  expect reading_of(:deepest_fall, "0,0 1,141 2,140 3,810", guarded_core) == (1, 1)
  expect reading_of(:deepest_fall, "0,0 1,140 2,0 3,400 4,400 5,810 6,0", guarded_core) is none
  expect reading_of(:deepest_fall, "0,700 1,0 2,810", guarded_core) is none
  expect reading_of(:deepest_fall, "0,100 1,800 2,0", guarded_core) == (800, 1)
}

test "a sag counts however short it is, unless a brownout there would be let off" {
  expect reading_of(:longest_sag, "0,0 10,900 20,759") == (0, 20)
  expect reading_of(:longest_sag, "0,0 10,765 20,750 30,900") == (10, 20)
  expect reading_of(:longest_sag, "0,0 10,765 20,750 30,900", guarded_core) is none
}

test "a sag below the threshold counts on the way to a higher level" {
  high_level = core.replace("760 mV", "855 mV")
  expect reading_of(:longest_sag, "0,0 10,820 20,809 30,900 40,854 50,900", high_level) == (10, 20)
  expect reading_of(:longest_sag, "0,0 10,820 20,809 30,900 40,854 51,900", high_level) == (11, 40)
}
