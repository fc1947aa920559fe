// What `max_fallback` finds, and which sags it lets off.
import server/scenarios { CommandResult, run_command, write_file }
import ../main { Rail, core_rail, csv, with_tool, write_rails }

const guarded_core = Rail { ..core_rail, max_fallback: 50 }

// Checks captures of CORE alone, whose samples are 100 us apart. They're named a.csv, b.csv and so
// on.
fn check_core(core: Rail, captures: [List<Int>]) -> CommandResult {
  write_rails([core])
  for n, samples in captures {
    rows = List.filled_by(samples.size, i => "{100 * i},{samples[i]}")
    write_file("run/{"abcd"[n..n + 1]}.csv", csv(rows.join(" "), "CORE"))
  }

  run_command("check rails run")
}

test "a ramp that falls back by more than max_fallback fails" with scenarios {
  with_tool(() => {
    result = check_core(guarded_core, [
      [0, 400, 700, 640, 300, 0, 450, 820, 900],
      [0, 400, 350, 600, 820, 900],
      [0, 400, 349, 600, 820, 900],
    ])

    expect result.exit_code == 1
      and result.stdout.lines() == [
        "a.csv: CORE at 200 us: ramp falls back: 700 mV (700 to 0 mV in 300 us), max 50 mV",
        "c.csv: CORE at 100 us: ramp falls back: 51 mV (400 to 349 mV in 100 us), max 50 mV",
      ]
  })
}

test "a fall is judged with leftover charge, with ties and with no crossing" with scenarios {
  with_tool(() => {
    result = check_core(guarded_core, [
      [300, 200, 90, 140, -10, 450, 820, 900],
      [300, 200, 90, 141, -10, 450, 820, 900],
      [0, 400, 400, 300, 300, 600, 500, 820, 900],
      [0, 500, 100, 700, 650],
    ])

    expect result.exit_code == 1
      and result.stdout.lines() == [
        "b.csv: CORE at 300 us: ramp falls back: 151 mV (141 to -10 mV in 100 us), max 50 mV",
        "c.csv: CORE at 100 us: ramp falls back: 100 mV (400 to 300 mV in 200 us), max 50 mV",
        "d.csv: CORE at 0 us: brownout: below 760 mV for 400 us until the capture ends, lowest 0 mV, limit 50 us",
        "d.csv: CORE at 100 us: ramp falls back: 400 mV (500 to 100 mV in 100 us), max 50 mV",
        "d.csv: CORE at 300 us: no crossing: peaks at 700 mV, threshold 810 mV",
      ]
  })
}

test "a false start counts before the rail has been down to ramp_from" with scenarios {
  with_tool(() => {
    result = check_core(guarded_core, [
      [100, 800, 0, 450, 820, 900],
      [400, 300, 350, 200, 80, 450, 820],
      [400, 300, 351, 200, 80, 450, 820],
    ])

    expect result.exit_code == 1
      and result.stdout.lines() == [
        "a.csv: CORE at 100 us: ramp falls back: 800 mV (800 to 0 mV in 100 us), max 50 mV",
        "c.csv: CORE at 200 us: ramp falls back: 271 mV (351 to 80 mV in 200 us), max 50 mV",
      ]
  })
}

test "without max_fallback, a ramp is only held to its brownout level" with scenarios {
  with_tool(() => {
    result = check_core(core_rail, [
      [0, 400, 700, 640, 300, 0, 450, 820, 900],
      [0, 400, 765, 750, 790, 820, 900],
    ])

    expect result.exit_code == 1
      and result.stdout.lines()
        == ["b.csv: CORE at 300 us: brownout: below 760 mV for 100 us, lowest 750 mV, limit 50 us"]
  })
}

test "with max_fallback, a sag that's over by the crossing isn't a brownout" with scenarios {
  with_tool(() => {
    result = check_core(guarded_core, [
      [0, 400, 765, 750, 790, 820, 900],
      [0, 400, 800, 200, 820, 900],
      [0, 400, 765, 750, 810, 700, 900],
      [0, 400, 765, 750, 790],
    ])

    expect result.exit_code == 1
      and result.stdout.lines() == [
        "b.csv: CORE at 200 us: ramp falls back: 600 mV (800 to 200 mV in 100 us), max 50 mV",
        "c.csv: CORE at 500 us: brownout: below 760 mV for 100 us, lowest 700 mV, limit 50 us",
        "d.csv: CORE at 300 us: brownout: below 760 mV for 100 us, lowest 750 mV, limit 50 us",
        "d.csv: CORE at 400 us: no crossing: peaks at 790 mV, threshold 810 mV",
      ]
  })
}

test "with max_fallback, a rail is still held to its threshold below a higher level"
    with scenarios {
  with_tool(() => {
    result = check_core(Rail { ..guarded_core, brownout_level: 855 }, [
      [0, 400, 820, 0, 0, 830, 900],
      [0, 400, 820, 830, 830, 830, 900],
    ])

    expect result.exit_code == 1
      and result.stdout.lines()
        == ["a.csv: CORE at 300 us: brownout: below 810 mV for 200 us, lowest 0 mV, limit 50 us"]
  })
}

test "a negative max_fallback is refused" with scenarios {
  with_tool(() => {
    stderr = "railcheck: rails: line 1: max_fallback is out of range\n"
    expect check_core(Rail { ..core_rail, max_fallback: -1 }, [[0, 400, 820, 900]])
      == CommandResult { exit_code: 2, stderr }
  })
}
