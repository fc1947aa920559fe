// What `check` reports for ramps, orders, brownouts and delays.
import server/scenarios { CommandResult, run_command, write_file }
import ../main { Rail, aux_rail, core_rail, csv, good_rows, io_rail, with_tool, write_rails }

test "a good run prints only its summary" with scenarios {
  with_tool(() => {
    write_file("run/a.csv", csv(good_rows))
    write_file("run/B.CSV", csv(good_rows))
    expect run_command("check rails run")
      == CommandResult { stderr: "2 captures: 2 passed, 0 failed, 0 unreadable\n" }
  })
}

test "each kind of violation has its rail, its time and what was measured" with scenarios {
  with_tool(() => {
    core = Rail { ..core_rail, max_slope: 4000, max_step_slope: 7000 }
    write_rails(
      [core, Rail { ..io_rail, min_slope: 1000, brownout_duration: 1000 }],
      "order CORE IO",
    )
    write_file("run/a.csv", csv("0,0,0 110,901,0 3110,1000,3001"))
    write_file("run/b.csv", csv("0,200,0 500,800,3300 1000,810,3300"))
    write_file("run/c.csv", csv("{good_rows} 1100,759,3300 1150,760,2000 2150,900,2100"))
    write_file("run/d.csv", csv("0,0,0 500,800,3300"))
    write_file("run/e.csv", csv("0,0,0 500,900,0 3471,900,2970"))
    stdout = """
      a.csv: CORE at 0 us: ramp too steep: 8191 mV/ms (0 to 901 mV in 110 us), max 4000 mV/ms
      a.csv: CORE at 0 us: step too steep: 8191 mV/ms (0 to 901 mV in 110 us), max 7000 mV/ms
      b.csv: CORE at 0 us: ramp not captured: starts at 200 mV, ramp_from 90 mV
      b.csv: IO at 500 us: out of order: crosses with 3300 mV, but must follow CORE, which crosses at 1000 us
      c.csv: CORE at 1100 us: brownout: below 760 mV for 50 us, lowest 759 mV, limit 50 us
      c.csv: IO at 1150 us: brownout: below 2800 mV for 1000 us until the capture ends, lowest 2000 mV, limit 1000 us
      d.csv: CORE at 500 us: no crossing: peaks at 800 mV, threshold 810 mV
      d.csv: IO at 500 us: out of order: crosses with 3300 mV, but must follow CORE, which never crosses
      e.csv: IO at 500 us: ramp too slow: 999 mV/ms (0 to 2970 mV in 2971 us), min 1000 mV/ms

      """
    stderr = "5 captures: 0 passed, 5 failed, 0 unreadable\n"
    expect run_command("check rails run") == CommandResult { exit_code: 1, stdout, stderr }
  })
}

test "a rail that collapses between its threshold and a higher brownout level fails"
    with scenarios {
  with_tool(() => {
    write_rails([Rail { ..core_rail, brownout_level: 950 }, io_rail], "order CORE IO")
    write_file("run/a.csv", csv("0,0,0 500,810,0 600,0,0 1100,0,3300 9000,1000,3300"))

    // This one is just slow to get from one level to the other.
    write_file("run/b.csv", csv(good_rows))
    expect run_command("check rails run") == CommandResult {
      exit_code: 1,
      stdout: "a.csv: CORE at 600 us: brownout: below 810 mV for 8400 us, lowest 0 mV, limit 50 us\n",
      stderr: "2 captures: 1 passed, 1 failed, 0 unreadable\n",
    }
  })
}

test "a delay fails outside its limits, and passes at them" with scenarios {
  with_tool(() => {
    write_rails([core_rail, io_rail], "order CORE IO\ndelay CORE IO min 200 us max 5000 us\n")
    start = "0,0,0 100,80,0 300,820,10"
    write_file("run/a.csv", csv("{start} 400,900,3000 500,900,3300"))
    write_file("run/b.csv", csv("{start} 6100,900,300 6300,900,3000"))
    write_file("run/c.csv", csv("{start} 500,900,3000"))
    write_file("run/d.csv", csv("{start} 5100,900,300 5300,900,3000"))
    write_file("run/e.csv", csv("{start} 9000,900,2900"))
    stdout = """
      a.csv: IO at 400 us: delay too short: 100 us after CORE, min 200 us
      b.csv: IO at 6300 us: delay too long: 6000 us after CORE, max 5000 us
      e.csv: IO at 9000 us: no crossing: peaks at 2900 mV, threshold 2970 mV

      """
    stderr = "5 captures: 2 passed, 3 failed, 0 unreadable\n"
    expect run_command("check rails run") == CommandResult { exit_code: 1, stdout, stderr }
  })
}

test "delays may be negative, and follow other violations in the order of their lines"
    with scenarios {
  with_tool(() => {
    rules = """
      order CORE IO
      delay AUX IO min -100 us max 100 us
      delay CORE IO min 50 us
      delay AUX CORE max 0 us
      """
    write_rails([core_rail, io_rail, aux_rail], rules)
    write_file(
      "run/a.csv",
      csv("0,0,0,0 200,820,300,100 300,900,3000,1000 400,900,3300,1700", "CORE,IO,AUX"),
    )
    write_file(
      "run/b.csv",
      csv("0,0,0,0 200,500,3000,100 300,820,3300,1000 400,900,3300,1700", "CORE,IO,AUX"),
    )
    write_file(
      "run/c.csv",
      csv("0,0,0,0 200,500,300,1700 250,820,2000,1800 301,900,3000,1800", "CORE,IO,AUX"),
    )
    stdout = """
      b.csv: IO at 200 us: out of order: crosses with 3000 mV, but must follow CORE, which crosses at 300 us
      b.csv: IO at 200 us: delay too short: -200 us after AUX, min -100 us
      b.csv: IO at 200 us: delay too short: -100 us after CORE, min 50 us
      c.csv: CORE at 250 us: delay too long: 50 us after AUX, max 0 us
      c.csv: IO at 301 us: delay too long: 101 us after AUX, max 100 us

      """
    stderr = "3 captures: 1 passed, 2 failed, 0 unreadable\n"
    expect run_command("check rails run") == CommandResult { exit_code: 1, stdout, stderr }
  })
}

test "a slope passes at its limit, and is never shown as equal to one that it missed"
    with scenarios {
  with_tool(() => {
    write_rails([Rail { ..core_rail, max_slope: 5000, max_step_slope: 6000 }])
    captures = [
      "0,90 3600,810",
      "0,90 3601,810",
      "0,90 144,810",
      "0,90 50,391 100,700 143,810",
      "0,91 300,900",
    ]

    for n, rows in captures { write_file("run/{n + 1}.csv", csv(rows, "CORE")) }
    stdout = """
      2.csv: CORE at 0 us: ramp too slow: 199 mV/ms (90 to 810 mV in 3601 us), min 200 mV/ms
      4.csv: CORE at 0 us: ramp too steep: 5035 mV/ms (90 to 810 mV in 143 us), max 5000 mV/ms
      4.csv: CORE at 0 us: step too steep: 6020 mV/ms (90 to 391 mV in 50 us), max 6000 mV/ms
      5.csv: CORE at 0 us: ramp not captured: starts at 91 mV, ramp_from 90 mV

      """
    stderr = "5 captures: 2 passed, 3 failed, 0 unreadable\n"
    expect run_command("check rails run") == CommandResult { exit_code: 1, stdout, stderr }
  })
}

test "a tie is out of order, and an order that's given twice is reported once" with scenarios {
  with_tool(() => {
    write_rails([core_rail, core_rail.named("IO")], "order CORE IO\norder CORE IO\n")
    write_file("run/1.csv", csv("0,0,0 200,900,850"))
    write_file("run/2.csv", csv("0,0,0 200,800,0 400,790,900"))
    stdout = """
      1.csv: IO at 200 us: out of order: crosses with 850 mV, but must follow CORE, which crosses at 200 us
      2.csv: CORE at 200 us: no crossing: peaks at 800 mV, threshold 810 mV
      2.csv: IO at 400 us: out of order: crosses with 900 mV, but must follow CORE, which never crosses

      """
    stderr = "2 captures: 0 passed, 2 failed, 0 unreadable\n"
    expect run_command("check rails run") == CommandResult { exit_code: 1, stdout, stderr }
  })
}

test "times may span 64 bits and voltages 32, but no more" with scenarios {
  with_tool(() => {
    write_rails([Rail { ..core_rail, max_slope: 5000 }])
    (first, last) = (Int.min_value(), Int.max_value())
    rows = "{first},-2147483648 {first + 1},2147483647 {first + 2},0 {last},900"
    write_file("run/1.csv", csv(rows, "CORE"))
    write_file("run/2.csv", csv("0,0 200,2147483648", "CORE"))
    stdout = """
      1.csv: CORE at -9223372036854775808 us: ramp too steep: 4294967295000 mV/ms (-2147483648 to 2147483647 mV in 1 us), max 5000 mV/ms
      1.csv: CORE at -9223372036854775806 us: brownout: below 760 mV for 18446744073709551613 us, lowest 0 mV, limit 50 us

      """
    stderr = """
      railcheck: 2.csv: line 3: CORE has to be a whole number of millivolts that fits in 32 bits
      2 captures: 0 passed, 1 failed, 1 unreadable

      """
    expect run_command("check rails run") == CommandResult { exit_code: 2, stdout, stderr }
  })
}

test "a gap, an overshoot and short sags break no rule, and a .csv.gz isn't read" with scenarios {
  with_tool(() => {
    write_rails([Rail { ..core_rail, max_slope: 5000 }])
    write_file("run/1.CSV", "\u{feff}time_us, CORE\r\n-200, 0\r\n\r\n 0 ,+900\r\n")
    write_file("run/2.csv", csv("0,0 200,900 5000000,900", "CORE"))
    write_file("run/3.csv", csv("0,0 200,900 300,5000 400,0 449,900 450,0 499,900", "CORE"))
    write_file("run/4.csv.gz", csv("0,0 200,0", "CORE"))
    expect run_command("check rails run")
      == CommandResult { stderr: "3 captures: 3 passed, 0 failed, 0 unreadable\n" }
  })
}
