// The option `--without`, for each command.
import server/scenarios { CommandResult, run_command, write_file }
import ../main {
  Rail, aux_rail, core_rail, csv, good_rows, io_rail, specification, with_tool, write_rails,
}

const rows_without_aux = "0,0,0 100,80,0 300,820,10 500,900,3000 600,895,3300"
const aux_warning = "railcheck: AUX: rail left out\n"

test "a rail that's left out needs no column, may have one of noise, and is named once"
    with scenarios {
  with_tool(() => {
    write_rails(
      [core_rail, io_rail, aux_rail],
      "order CORE IO AUX\ndelay IO AUX min 100 us max 900 us",
    )
    write_file("run/a.csv", csv(rows_without_aux))
    write_file(
      "run/b.csv",
      csv("0,3,0,0 100,1700,80,0 300,-4,820,10 500,2,900,3000", "AUX,CORE,IO"),
    )
    expect run_command("check rails run --without AUX --without AUX")
      == CommandResult { stderr: aux_warning + "2 captures: 2 passed, 0 failed, 0 unreadable\n" }
  })
}

test "the rails that remain keep their own limits, orders and delays" with scenarios {
  with_tool(() => {
    rules = "order AUX CORE IO\ndelay AUX CORE max 50 us\ndelay CORE IO min 200 us max 5000 us"
    write_rails([aux_rail, core_rail, io_rail], rules)
    write_file("run/a.csv", csv(rows_without_aux))
    write_file(
      "run/b.csv",
      csv("0,0,0,0 100,80,1800,0 200,400,1800,3000 300,820,1800,3300", "CORE,AUX,IO"),
    )
    write_file("run/c.csv", csv("0,0,0 100,80,0 300,820,10 500,900,3000 600,720,3300 700,900,3300"))
    stdout = """
      b.csv: IO at 200 us: out of order: crosses with 3000 mV, but must follow CORE, which crosses at 300 us
      b.csv: IO at 200 us: delay too short: -100 us after CORE, min 200 us
      c.csv: CORE at 600 us: brownout: below 760 mV for 100 us, lowest 720 mV, limit 50 us

      """
    stderr = aux_warning + "3 captures: 1 passed, 2 failed, 0 unreadable\n"
    expect run_command("check rails run --without AUX")
      == CommandResult { exit_code: 1, stdout, stderr }
  })
}

test "a rail still waits for the one before a rail that's left out" with scenarios {
  with_tool(() => {
    orders = each("order CORE AUX IO", "order AUX IO\norder CORE AUX")
    write_rails([core_rail, io_rail, aux_rail], orders)
    write_file("run/a.csv", csv(rows_without_aux))
    write_file("run/b.csv", csv("0,0,0 200,400,3000 300,820,3300"))
    expect run_command("check rails run --without AUX") == CommandResult {
      exit_code: 1,
      stdout: "b.csv: IO at 200 us: out of order: crosses with 3000 mV, but must follow CORE, which crosses at 300 us\n",
      stderr: aux_warning + "2 captures: 1 passed, 1 failed, 0 unreadable\n",
    }

    expect run_command("worst rails run --without AUX").stdout.lines()[10..] == [
      "CORE to IO: shortest delay: -100 us, in b.csv at 200 us",
      "CORE to IO: longest delay: 200 us, in a.csv at 500 us",
    ]
  })
}

test "the column of a rail that's left out is like any other spare one" with scenarios {
  with_tool(() => {
    write_rails([core_rail, io_rail, aux_rail], "order CORE IO")
    write_file(
      "run/a.csv",
      csv("0,0,n/a,0 100,80,,0 300,820,0.5,10 500,900,n/a,3000", "CORE,AUX,IO"),
    )
    write_file("run/b.csv", csv("0,0,0,0 100,80,0 300,820,0,10 500,900,0,3000", "CORE,AUX,IO"))
    write_file("run/c.csv", csv("0,0,0 100,80,0 300,820,0", "CORE,AUX"))
    stderr = """
      railcheck: AUX: rail left out
      railcheck: b.csv: line 3: expected 4 cells, but found 3
      railcheck: c.csv: line 1: there's no column for IO
      3 captures: 1 passed, 0 failed, 2 unreadable

      """
    expect run_command("check rails run --without AUX") == CommandResult { exit_code: 2, stderr }
  })
}

test "worst has no figure for a rail that's left out" with scenarios {
  with_tool(() => {
    rules = """
      order AUX CORE IO
      order CORE VTT
      delay AUX IO min 0 us
      delay CORE IO min 200 us max 5000 us
      delay IO VTT max 300 us
      """
    write_rails([aux_rail, core_rail, aux_rail.named("VTT"), io_rail], rules)
    write_file("run/a.csv", csv(rows_without_aux))
    stdout = """
      CORE: slowest ramp: 3700 mV/ms, min 200 mV/ms, in a.csv at 100 us
      CORE: steepest ramp: 3700 mV/ms, max 20000 mV/ms, in a.csv at 100 us
      CORE: longest sag: none
      CORE: lowest dip: 895 mV, level 760 mV, in a.csv at 600 us
      CORE: highest: 900 mV, in a.csv at 500 us
      IO: slowest ramp: 14950 mV/ms, min 500 mV/ms, in a.csv at 300 us
      IO: steepest ramp: 14950 mV/ms, max 40000 mV/ms, in a.csv at 300 us
      IO: longest sag: none
      IO: lowest dip: none
      IO: highest: 3300 mV, in a.csv at 600 us
      CORE to IO: shortest delay: 200 us, min 200 us, in a.csv at 500 us
      CORE to IO: longest delay: 200 us, max 5000 us, in a.csv at 500 us

      """
    stderr =
      aux_warning + "railcheck: VTT: rail left out\n1 capture: 1 passed, 0 failed, 0 unreadable\n"
    expect run_command("worst rails run --without VTT --without AUX")
      == CommandResult { stdout, stderr }
  })
}

test "a rail that's left out isn't timed" with scenarios {
  with_tool(() => {
    write_rails([aux_rail, core_rail, io_rail])
    write_file("run/a.csv", csv(good_rows))
    timed = run_command("time --without AUX rails run")
    expect timed.exit_code == 0 and timed.stderr == aux_warning
    expect timed.stdout.starts_with("A call finds the crossings of 2 rail traces, in 6 samples")
  })
}

test "rails that are left out are named safely, in the specification's order, before subfolders"
    with scenarios {
  with_tool(() => {
    write_rails([aux_rail.named("V\u{8}"), core_rail, aux_rail.named("-VEE")])
    write_file("run/hot/a.csv", "")
    stderr = `railcheck: V\x08: rail left out` + """

      railcheck: -VEE: rail left out
      railcheck: hot: subfolder left out
      railcheck: run: there are no .csv files

      """
    expect run_command("{each("check", "worst", "time")} rails run --without -VEE --without V\u{8}")
      == CommandResult { exit_code: 2, stderr }
  })
}

test "an unknown name, leaving out every rail and a fault about a left-out rail are refused"
    with scenarios {
  with_tool(() => {
    write_rails([core_rail, io_rail, aux_rail], "order CORE IO\n")
    write_file("two", specification([core_rail, io_rail], "order CORE IO\n"))
    faulty = "order CORE IO\ndelay IO AUX min 900 us max 100 us\n"
    write_file("faulty", specification([core_rail, io_rail, aux_rail], faulty))
    write_file("run/a.csv", csv(rows_without_aux))
    refusals = [
      ("rails run --without AUX --without aux", "rails: there's no rail named aux to leave out"),
      ("rails run --without AUX,IO", "rails: there's no rail named AUX,IO to leave out"),
      ("two run --without IO --without CORE", "two: every rail is left out"),
      ("faulty run --without AUX", "faulty: line 23: this delay's min is above its max"),
    ]

    command = each("check", "worst", "time")
    for (arguments, message) in refusals {
      expect run_command("{command} {arguments}")
        == CommandResult { exit_code: 2, stderr: "railcheck: {message}\n" }
    }
  })
}

test "worst shows the delay across a rail that's left out, after every rail's figures"
    with scenarios {
  with_tool(() => {
    rail = Rail { ..core_rail, max_slope: 5000 }
    write_rails([rail, rail.named("AUX"), rail.named("IO")], "order CORE AUX IO\n")
    write_file("run/1.csv", csv("100,0,0 300,900,0 500,900,900 600,900,700"))
    write_file("run/2.csv", csv("0,0,0 200,900,0 400,900,900"))
    stdout = """
      CORE: slowest ramp: 4500 mV/ms, min 200 mV/ms, in 1.csv at 100 us
      CORE: steepest ramp: 4500 mV/ms, max 5000 mV/ms, in 1.csv at 100 us
      CORE: longest sag: none
      CORE: lowest dip: none
      CORE: highest: 900 mV, in 1.csv at 300 us
      IO: slowest ramp: 4500 mV/ms, min 200 mV/ms, in 1.csv at 300 us
      IO: steepest ramp: 4500 mV/ms, max 5000 mV/ms, in 1.csv at 300 us
      IO: longest sag: 0 us, limit 50 us, in 1.csv at 600 us
      IO: lowest dip: 700 mV, level 760 mV, in 1.csv at 600 us
      IO: highest: 900 mV, in 1.csv at 500 us
      CORE to IO: shortest delay: 200 us, in 1.csv at 500 us
      CORE to IO: longest delay: 200 us, in 1.csv at 500 us

      """
    stderr = aux_warning + "2 captures: 2 passed, 0 failed, 0 unreadable\n"
    expect run_command("worst rails run --without AUX") == CommandResult { stdout, stderr }
  })
}
