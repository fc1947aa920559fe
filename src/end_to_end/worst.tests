// The command `worst`.
import server/scenarios { CommandResult, run_command, write_file }
import ../main {
  Rail, aux_rail, core_rail, csv, good_rows, io_rail, long_capture, with_tool, worst_lines,
  write_rails,
}

test "worst shows a passing run's figures, each with its limit, capture and time" with scenarios {
  with_tool(() => {
    write_rails([core_rail, io_rail], "order CORE IO\ndelay CORE IO min 200 us max 5000 us\n")
    write_file(
      "run/a.csv",
      csv(
        "0,0,0 100,80,0 200,450,0 300,820,10 400,900,300 500,900,1700 600,900,3000 700,900,3300 800,905,3300"
      ),
    )
    write_file(
      "run/b.csv",
      csv(
        "0,0,0 100,90,0 250,830,0 400,905,200 600,895,300 900,900,3010 1000,900,3310 1100,900,2790 1130,900,3300"
      ),
    )
    stdout = """
      CORE: slowest ramp: 3700 mV/ms, min 200 mV/ms, in a.csv at 100 us
      CORE: steepest ramp: 4934 mV/ms, max 20000 mV/ms, in b.csv at 100 us
      CORE: longest sag: none
      CORE: lowest dip: 895 mV, level 760 mV, in b.csv at 600 us
      CORE: highest: 905 mV, in a.csv at 800 us
      IO: slowest ramp: 9033 mV/ms, min 500 mV/ms, in b.csv at 600 us
      IO: steepest ramp: 13500 mV/ms, max 40000 mV/ms, in a.csv at 400 us
      IO: longest sag: 30 us, limit 100 us, in b.csv at 1100 us
      IO: lowest dip: 2790 mV, level 2800 mV, in b.csv at 1100 us
      IO: highest: 3310 mV, in b.csv at 1000 us
      CORE to IO: shortest delay: 300 us, min 200 us, in a.csv at 600 us
      CORE to IO: longest delay: 650 us, max 5000 us, in b.csv at 900 us

      """
    stderr = "2 captures: 2 passed, 0 failed, 0 unreadable\n"
    expect run_command("worst rails run") == CommandResult { stdout, stderr }
  })
}

test "worst lists each ordered pair once, after the delay lines, and says what's missing"
    with scenarios {
  with_tool(() => {
    rules = "order CORE IO AUX\norder CORE IO\ndelay IO CORE max -100 us\n"
    write_rails([core_rail, io_rail, aux_rail], rules)
    write_file("run/a.csv", csv("0,0,0,0 100,5000,5000,5000 200,x,5000,5000", "CORE,IO,AUX"))
    write_file("run/b.csv", csv("0,0,0,0 200,820,300,40 500,900,3000,40", "CORE,IO,AUX"))
    stdout = """
      CORE: slowest ramp: 4100 mV/ms, min 200 mV/ms, in b.csv at 0 us
      CORE: steepest ramp: 4100 mV/ms, max 20000 mV/ms, in b.csv at 0 us
      CORE: longest sag: none
      CORE: lowest dip: none
      CORE: highest: 900 mV, in b.csv at 500 us
      IO: slowest ramp: 9000 mV/ms, min 500 mV/ms, in b.csv at 200 us
      IO: steepest ramp: 9000 mV/ms, max 40000 mV/ms, in b.csv at 200 us
      IO: longest sag: none
      IO: lowest dip: none
      IO: highest: 3000 mV, in b.csv at 500 us
      AUX: slowest ramp: none
      AUX: steepest ramp: none
      AUX: longest sag: 500 us, limit 100 us, in b.csv at 0 us
      AUX: lowest dip: none
      AUX: highest: 40 mV, in b.csv at 200 us
      IO to CORE: shortest delay: -300 us, in b.csv at 200 us
      IO to CORE: longest delay: -300 us, max -100 us, in b.csv at 200 us
      CORE to IO: shortest delay: 300 us, in b.csv at 500 us
      CORE to IO: longest delay: 300 us, in b.csv at 500 us
      IO to AUX: shortest delay: none
      IO to AUX: longest delay: none

      """
    stderr = """
      railcheck: a.csv: line 4: CORE has to be a whole number of millivolts that fits in 32 bits
      2 captures: 0 passed, 1 failed, 1 unreadable

      """
    expect run_command("worst rails run") == CommandResult { exit_code: 2, stdout, stderr }
  })
}

test "worst shows steps and falls for a rail that limits them, in captures that pass or fail"
    with scenarios {
  with_tool(() => {
    write_rails([Rail { ..core_rail, max_fallback: 50, max_step_slope: 5000 }])
    rise = "0,0 100,130 150,20 200,400 300,765 400,750 500,755 600,820"
    settled = List.filled_by(53, i => " {700 + 100 * i},900").join("")
    with_spikes = settled.replace("2500,900", "2500,1800").replace("3700,900", "3700,840")
    write_file("run/a.csv", csv(rise + with_spikes, "CORE"))
    write_file("run/b.csv", csv("0,0 100,400 200,380 300,820 400,900 500,900", "CORE"))
    stdout = """
      CORE: slowest ramp: 1777 mV/ms, min 200 mV/ms, in a.csv at 150 us
      CORE: steepest ramp: 2734 mV/ms, max 20000 mV/ms, in b.csv at 0 us
      CORE: steepest step: 7600 mV/ms, max 5000 mV/ms, in a.csv at 150 us
      CORE: deepest fall: 20 mV, max 50 mV, in b.csv at 100 us
      CORE: longest sag: none
      CORE: lowest dip: 840 mV, level 760 mV, in a.csv at 3700 us
      CORE: highest: 1800 mV, in a.csv at 2500 us

      """
    stderr = "2 captures: 1 passed, 1 failed, 0 unreadable\n"
    expect run_command("worst rails run") == CommandResult { exit_code: 1, stdout, stderr }
  })
}

test "worst has the errors, summary and exit code of check" with scenarios {
  with_tool(() => {
    write_file("run/hot/a.csv", csv(good_rows))
    for n, text in [csv(good_rows), csv("0,0,0 500,900,2900"), csv("0,0,0 500,9")] {
      write_file("run/{n}.csv", text)
      (checked, measured) = (run_command("check rails run"), run_command("worst rails run"))
      expect checked.exit_code == n
        and measured.exit_code == n
        and measured.stderr == checked.stderr
    }
  })
}

test "no figure comes from a capture that's damaged, however late" with scenarios {
  with_tool(() => {
    write_file("run/a.csv", long_capture(9).trim_end())
    expect worst_lines("highest") == ["CORE: highest: none", "IO: highest: none"]

    write_file("run/b.csv", csv("0,0,0 500,900,2900"))
    expect worst_lines("highest")
      == ["CORE: highest: 900 mV, in b.csv at 500 us", "IO: highest: 2900 mV, in b.csv at 500 us"]
  })
}

test "worst counts the settled rows that check skips" with scenarios {
  with_tool(() => {
    write_file("run/a.csv", long_capture(2000).replace(",700,3300", ",949,3301"))
    expect worst_lines("lowest dip") == [
      "CORE: lowest dip: 949 mV, level 760 mV, in a.csv at 300000 us",
      "IO: lowest dip: 3300 mV, level 2800 mV, in a.csv at 300100 us",
    ]
    expect worst_lines("highest")[1] == "IO: highest: 3301 mV, in a.csv at 300000 us"
  })
}

test "of equal values, the first capture's is shown, whichever core finishes first" with scenarios {
  with_tool(() => {
    for n in 10..60 {
      write_file("run/{n}.csv", csv("0,0,0 {1000 - n},{min(n, 25)},0"))
    }

    expect worst_lines("highest")
      == ["CORE: highest: 25 mV, in 25.csv at 975 us", "IO: highest: 0 mV, in 10.csv at 0 us"]
  })
}

test "if no capture can be read, every figure is none" with scenarios {
  with_tool(() => {
    write_rails([core_rail])
    write_file("run/1.csv", csv("0,0 200,900 200,900", "CORE"))
    write_file("run/2.csv", "time_us,CORE\n")
    stdout = """
      CORE: slowest ramp: none
      CORE: steepest ramp: none
      CORE: longest sag: none
      CORE: lowest dip: none
      CORE: highest: none

      """
    stderr = """
      railcheck: 1.csv: line 4: the time isn't later than the one before
      railcheck: 2.csv: line 1: there are no samples
      2 captures: 0 passed, 0 failed, 2 unreadable

      """
    expect run_command("worst rails run") == CommandResult { exit_code: 2, stdout, stderr }
  })
}
