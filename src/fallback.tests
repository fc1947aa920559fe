import ./brownout

const core = Rail {
  name: "CORE",
  ramp_from: 90,
  threshold: 810,
  min_slope: 0,
  max_slope: 0,
  max_step_slope: none,
  max_fallback: 50,
  brownout: brownout.Limit { level: 760, min_duration: 1 },
}

// Returns the positions of the two ends of the fall that's reported.
fn fall_in(samples: [Millivolts], rail: Rail = core) -> (Int, Int)? {
  times = List.filled_by(samples.size, i => i)
  check(times, samples, rail).map(fall => (fall.from.time, fall.to.time))
}

test "a fall of exactly the limit passes, and small steps add up" {
  expect fall_in([0, 400, 350, 820]) is none
  expect fall_in([0, 400, 349, 820]) == (1, 2)
  expect fall_in([0, 400, 370, 380, 349, 820]) == (1, 4)
  expect fall_in([0, 400, 400, 399], Rail { ..core, max_fallback: 0 }) == (1, 3)
  expect fall_in([0, 700, 0, 820], Rail { ..core, max_fallback: none }) is none
}

test "charge that's left over may drain away" {
  expect fall_in([700, 91, 141, 0, 820]) is none
  expect fall_in([700, 90, 140, -10, 820]) is none
  expect fall_in([700, 90, 141, -10, 820]) == (2, 3)

  // A deeper fall from too low a start doesn't hide one that counts.
  expect fall_in([0, 140, -900, 400, 349, 820]) == (3, 4)
}

test "a rise also begins more than the limit above any earlier sample" {
  expect fall_in([700, 91, 700, 91, 820]) == (2, 3)
  expect fall_in([700, 300, 330, 350, 200, 820]) is none

  // The fall is from the rise's own peak, and not from the charge before it.
  expect fall_in([700, 300, 330, 351, 200, 820]) == (3, 4)
}

test "the deepest fall is reported, and of equal ones the first" {
  expect fall_in([0, 400, 300, 600, 499]) == (3, 4)
  expect fall_in([0, 400, 400, 300, 300, 600, 500]) == (1, 3)
}

test "a fall may span all the voltages" {
  (low, high) = (i32.min_value(), i32.max_value())
  rail = Rail { ..core, threshold: high, max_fallback: high }
  expect fall_in([low, high - 1, low], Rail { ..rail, ramp_from: low }) == (1, 2)
  expect fall_in([low, high - 1, low], rail) is none
}
