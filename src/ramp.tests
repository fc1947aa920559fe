import ./brownout

const core = Rail {
  name: "CORE",
  ramp_from: 100,
  threshold: 900,
  min_slope: 200,
  max_slope: 400,
  max_step_slope: none,
  max_fallback: none,
  brownout: brownout.Limit { level: 800, min_duration: 1 },
}

// Checks samples that are 1 ms apart, of which the last is the crossing.
fn faults(samples: [Millivolts], rail: Rail = core) -> List<Text> {
  times = List.filled_by(samples.size, i => i * 1000)
  check(times, samples, rail, samples.size - 1).map(fault => match fault {
    :start_missed(first) => "starts at {first.voltage}"
    :too_slow(span) => "slow {span.from.time}..{span.to.time}"
    :too_steep(span) => "steep {span.from.time}..{span.to.time}"
    :steep_step(span, _) => "step {span.from.time}..{span.to.time}"
  })
}

test "a ramp at either limit passes, and one just outside doesn't" {
  expect faults([100, 500, 900]).is_empty()
  expect faults([100, 500, 901]) == ["steep 0..2000"]
  expect faults([100, 300, 500, 700, 900]).is_empty()
  expect faults([100, 300, 500, 700, 900], Rail { ..core, min_slope: 201 }) == ["slow 0..4000"]
}

test "neither the wait before a ramp nor a false start is part of it" {
  expect faults([0, 0, 0, 0, 0, 700, 100, 500, 900]).is_empty()
}

test "a ramp that stalls is too slow, however steep its parts are" {
  expect faults([100, 500, 490, 500, 490, 900]) == ["slow 0..5000"]
}

test "a jump that the mean hides is caught by the limit on a step" {
  expect faults([100, 150, 850, 900]).is_empty()
  expect faults([100, 150, 850, 900], Rail { ..core, max_step_slope: 700 }).is_empty()
  expect faults([100, 150, 850, 900], Rail { ..core, max_step_slope: 699 }) == ["step 1000..2000"]
}

test "a rail that starts above the foot of its ramp doesn't pass" {
  expect faults([101, 500, 900]) == ["starts at 101"]
  expect faults([900]) == ["starts at 900"]
}

test "uneven steps are each judged by their own time" {
  rail = Rail { ..core, min_slope: 0, max_step_slope: 400 }
  expect check([0, 10, 2010], [100, 104, 904], rail, 2).is_empty()
  expect check([0, 10, 2010], [100, 105, 904], rail, 2) is [:steep_step(_, 400)]
  expect check([Int.min_value(), Int.max_value()], [100, 900], rail, 1).is_empty()
}
