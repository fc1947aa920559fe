// These tests run the real main on a simulated machine.
import sim
import tasks
import server/scenarios { CommandResult, main_host, run_command, start_command, write_file }

// A rail's settings, in the specification's units. A test that needs other limits changes a field.
pub data Rail {
  name: Text,
  ramp_from: Int,
  threshold: Int,
  min_slope: Int,
  max_slope: Int,
  brownout_level: Int,
  brownout_duration: Int,
  max_step_slope: Int? = none,
  max_fallback: Int? = none,
}

pub const core_rail = Rail {
  name: "CORE",
  ramp_from: 90,
  threshold: 810,
  min_slope: 200,
  max_slope: 20_000,
  brownout_level: 760,
  brownout_duration: 50,
}

pub const io_rail = Rail {
  name: "IO",
  ramp_from: 330,
  threshold: 2970,
  min_slope: 500,
  max_slope: 40_000,
  brownout_level: 2800,
  brownout_duration: 100,
}

pub const aux_rail = Rail {
  name: "AUX",
  ramp_from: 180,
  threshold: 1620,
  min_slope: 500,
  max_slope: 40_000,
  brownout_level: 1500,
  brownout_duration: 100,
}

pub fn Rail.named(self, name: Str) -> Rail { Rail { ..self, name } }

// Seven lines, and one more for each optional setting.
pub fn Rail.text(self) -> Text {
  var text = """
    rail {@name}
      ramp_from {@ramp_from} mV
      threshold {@threshold} mV
      min_slope {@min_slope} mV/ms
      max_slope {@max_slope} mV/ms
      brownout_level {@brownout_level} mV
      brownout_duration {@brownout_duration} us

    """
  if @max_step_slope is some(limit) { text += "  max_step_slope {limit} mV/ms\n" }
  if @max_fallback is some(limit) { text += "  max_fallback {limit} mV\n" }
  text
}

pub fn specification(rails: [Rail], last_lines: Str = "") -> Text {
  rails.map(rail => rail.text()).join("") + last_lines
}

pub fn write_rails(rails: [Rail], last_lines: Str = "") {
  write_file("rails", specification(rails, last_lines))
}

// Returns a capture's text. `rows` has spaces between the rows, and `columns` follow the time's.
pub fn csv(rows: Str, columns: Str = "CORE,IO") -> Text {
  "time_us,{columns}\n{rows.replace(" ", "\n")}\n"
}

pub const good_rows = "0,0,0 500,810,0 1000,1000,3300"

// The machine starts with the specification `rails`, and the folder `run`, which has no captures.
pub fn with_tool(scene: fn()) {
  rails = specification([core_rail, io_rail], "order CORE IO")
  files: List<(Str, Str)> = [("rails", rails), ("run/notes.txt", "not a capture")]
  scenarios.run(main, autostart: false, files: files.map(x => (x.0, x.1.bytes)), scene)
}

// A capture that takes two pieces to read, with a brownout from one row to the next.
pub fn long_capture(sag_at: Int) -> Text {
  rows =
    List.filled_by(4500, i => " {100_000 + 100 * i},{if i == sag_at { 700 } else { 950 }},3300")
  csv(good_rows + rows.join(""))
}

// The lines that `worst` prints for one kind of figure.
pub fn worst_lines(title: Str) -> List<Text> {
  run_command("worst rails run").stdout
    .lines()
    .filter(line => line.contains(": {title}: "))
    .map(line => "{line}")
}

test "worst shows a passing run's figures, each with its limit, capture and time" with scenarios {
  with_tool(() => {
    write_rails([core_rail, io_rail], "order CORE IO\ndelay CORE IO min 200 us max 5000 us\n")
    write_file(
      "run/a.csv",
      csv(
        "0,0,0 100,80,0 200,450,0 300,820,10 400,900,300 500,900,1700 600,900,3000 700,900,3300 800,905,3300"
      ),
    )
    write_file(
      "run/b.csv",
      csv(
        "0,0,0 100,90,0 250,830,0 400,905,200 600,895,300 900,900,3010 1000,900,3310 1100,900,2790 1130,900,3300"
      ),
    )
    stdout = """
      CORE: slowest ramp: 3700 mV/ms, min 200 mV/ms, in a.csv at 100 us
      CORE: steepest ramp: 4934 mV/ms, max 20000 mV/ms, in b.csv at 100 us
      CORE: longest sag: none
      CORE: lowest dip: 895 mV, level 760 mV, in b.csv at 600 us
      CORE: highest: 905 mV, in a.csv at 800 us
      IO: slowest ramp: 9033 mV/ms, min 500 mV/ms, in b.csv at 600 us
      IO: steepest ramp: 13500 mV/ms, max 40000 mV/ms, in a.csv at 400 us
      IO: longest sag: 30 us, limit 100 us, in b.csv at 1100 us
      IO: lowest dip: 2790 mV, level 2800 mV, in b.csv at 1100 us
      IO: highest: 3310 mV, in b.csv at 1000 us
      CORE to IO: shortest delay: 300 us, min 200 us, in a.csv at 600 us
      CORE to IO: longest delay: 650 us, max 5000 us, in b.csv at 900 us

      """
    stderr = "2 captures: 2 passed, 0 failed, 0 unreadable\n"
    expect run_command("worst rails run") == CommandResult { stdout, stderr }
  })
}

test "worst lists each ordered pair once, after the delay lines, and says what's missing"
    with scenarios {
  with_tool(() => {
    rules = "order CORE IO AUX\norder CORE IO\ndelay IO CORE max -100 us\n"
    write_rails([core_rail, io_rail, aux_rail], rules)
    write_file("run/a.csv", csv("0,0,0,0 100,5000,5000,5000 200,x,5000,5000", "CORE,IO,AUX"))
    write_file("run/b.csv", csv("0,0,0,0 200,820,300,40 500,900,3000,40", "CORE,IO,AUX"))
    stdout = """
      CORE: slowest ramp: 4100 mV/ms, min 200 mV/ms, in b.csv at 0 us
      CORE: steepest ramp: 4100 mV/ms, max 20000 mV/ms, in b.csv at 0 us
      CORE: longest sag: none
      CORE: lowest dip: none
      CORE: highest: 900 mV, in b.csv at 500 us
      IO: slowest ramp: 9000 mV/ms, min 500 mV/ms, in b.csv at 200 us
      IO: steepest ramp: 9000 mV/ms, max 40000 mV/ms, in b.csv at 200 us
      IO: longest sag: none
      IO: lowest dip: none
      IO: highest: 3000 mV, in b.csv at 500 us
      AUX: slowest ramp: none
      AUX: steepest ramp: none
      AUX: longest sag: 500 us, limit 100 us, in b.csv at 0 us
      AUX: lowest dip: none
      AUX: highest: 40 mV, in b.csv at 200 us
      IO to CORE: shortest delay: -300 us, in b.csv at 200 us
      IO to CORE: longest delay: -300 us, max -100 us, in b.csv at 200 us
      CORE to IO: shortest delay: 300 us, in b.csv at 500 us
      CORE to IO: longest delay: 300 us, in b.csv at 500 us
      IO to AUX: shortest delay: none
      IO to AUX: longest delay: none

      """
    stderr = """
      railcheck: a.csv: line 4: CORE has to be a whole number of millivolts that fits in 32 bits
      2 captures: 0 passed, 1 failed, 1 unreadable

      """
    expect run_command("worst rails run") == CommandResult { exit_code: 2, stdout, stderr }
  })
}

test "worst shows steps and falls for a rail that limits them, in captures that pass or fail"
    with scenarios {
  with_tool(() => {
    write_rails([Rail { ..core_rail, max_fallback: 50, max_step_slope: 5000 }])
    rise = "0,0 100,130 150,20 200,400 300,765 400,750 500,755 600,820"
    settled = List.filled_by(53, i => " {700 + 100 * i},900").join("")
    with_spikes = settled.replace("2500,900", "2500,1800").replace("3700,900", "3700,840")
    write_file("run/a.csv", csv(rise + with_spikes, "CORE"))
    write_file("run/b.csv", csv("0,0 100,400 200,380 300,820 400,900 500,900", "CORE"))
    stdout = """
      CORE: slowest ramp: 1777 mV/ms, min 200 mV/ms, in a.csv at 150 us
      CORE: steepest ramp: 2734 mV/ms, max 20000 mV/ms, in b.csv at 0 us
      CORE: steepest step: 7600 mV/ms, max 5000 mV/ms, in a.csv at 150 us
      CORE: deepest fall: 20 mV, max 50 mV, in b.csv at 100 us
      CORE: longest sag: none
      CORE: lowest dip: 840 mV, level 760 mV, in a.csv at 3700 us
      CORE: highest: 1800 mV, in a.csv at 2500 us

      """
    stderr = "2 captures: 1 passed, 1 failed, 0 unreadable\n"
    expect run_command("worst rails run") == CommandResult { exit_code: 1, stdout, stderr }
  })
}

test "worst has the errors, summary and exit code of check" with scenarios {
  with_tool(() => {
    write_file("run/hot/a.csv", csv(good_rows))
    for n, text in [csv(good_rows), csv("0,0,0 500,900,2900"), csv("0,0,0 500,9")] {
      write_file("run/{n}.csv", text)
      (checked, measured) = (run_command("check rails run"), run_command("worst rails run"))
      expect checked.exit_code == n
        and measured.exit_code == n
        and measured.stderr == checked.stderr
    }
  })
}

test "no figure comes from a capture that's damaged, however late" with scenarios {
  with_tool(() => {
    write_file("run/a.csv", long_capture(9).trim_end())
    expect worst_lines("highest") == ["CORE: highest: none", "IO: highest: none"]

    write_file("run/b.csv", csv("0,0,0 500,900,2900"))
    expect worst_lines("highest")
      == ["CORE: highest: 900 mV, in b.csv at 500 us", "IO: highest: 2900 mV, in b.csv at 500 us"]
  })
}

test "worst counts the settled rows that check leaves out" with scenarios {
  with_tool(() => {
    write_file("run/a.csv", long_capture(2000).replace(",700,3300", ",949,3301"))
    expect worst_lines("lowest dip") == [
      "CORE: lowest dip: 949 mV, level 760 mV, in a.csv at 300000 us",
      "IO: lowest dip: 3300 mV, level 2800 mV, in a.csv at 300100 us",
    ]
    expect worst_lines("highest")[1] == "IO: highest: 3301 mV, in a.csv at 300000 us"
  })
}

test "of equal values, the first capture's is shown, whichever core finishes first" with scenarios {
  with_tool(() => {
    for n in 10..60 {
      write_file("run/{n}.csv", csv("0,0,0 {1000 - n},{min(n, 25)},0"))
    }

    expect worst_lines("highest")
      == ["CORE: highest: 25 mV, in 25.csv at 975 us", "IO: highest: 0 mV, in 10.csv at 0 us"]
  })
}

test "timing covers every rail of every capture, and stops at a damaged one" with scenarios {
  with_tool(() => {
    write_file("run/a.csv", csv(good_rows))
    write_file("run/b.csv", csv("0,0,0 1,5,0 2,4,0"))
    timed = run_command("time rails run")
    expect timed.exit_code == 0 and timed.stderr == ""
    expect timed.stdout.lines()[0]
      == "A call finds the crossings of 4 rail traces, in 12 samples and 5 segments."

    write_file("run/c.csv", csv(""))
    expect run_command("time rails run")
      == CommandResult { exit_code: 2, stderr: "railcheck: c.csv: line 1: there are no samples\n" }
  })
}

test "timing names the first damaged capture, whichever core reaches one first" with scenarios {
  with_tool(() => {
    for n in 10..30 {
      write_file("run/{n}.csv", csv(if n < 14 { good_rows } else { "" }))
    }

    expect run_command("time rails run")
      == CommandResult { exit_code: 2, stderr: "railcheck: 14.csv: line 1: there are no samples\n" }
  })
}

const fitted_rows = "0,0,0 100,80,0 300,820,10 500,900,3000 600,895,3300"
const aux_warning = "railcheck: AUX: rail left out\n"

test "a rail that's left out needs no column, may have one of noise, and is named once"
    with scenarios {
  with_tool(() => {
    write_rails(
      [core_rail, io_rail, aux_rail],
      "order CORE IO AUX\ndelay IO AUX min 100 us max 900 us",
    )
    write_file("run/a.csv", csv(fitted_rows))
    write_file(
      "run/b.csv",
      csv("0,3,0,0 100,1700,80,0 300,-4,820,10 500,2,900,3000", "AUX,CORE,IO"),
    )
    expect run_command("check rails run --without AUX --without AUX")
      == CommandResult { stderr: aux_warning + "2 captures: 2 passed, 0 failed, 0 unreadable\n" }
  })
}

test "the rails that remain keep their own limits, orders and delays" with scenarios {
  with_tool(() => {
    rules = "order AUX CORE IO\ndelay AUX CORE max 50 us\ndelay CORE IO min 200 us max 5000 us"
    write_rails([aux_rail, core_rail, io_rail], rules)
    write_file("run/a.csv", csv(fitted_rows))
    write_file(
      "run/b.csv",
      csv("0,0,0,0 100,80,1800,0 200,400,1800,3000 300,820,1800,3300", "CORE,AUX,IO"),
    )
    write_file("run/c.csv", csv("0,0,0 100,80,0 300,820,10 500,900,3000 600,720,3300 700,900,3300"))
    stdout = """
      b.csv: IO at 200 us: out of order: crosses with 3000 mV, but must follow CORE, which crosses at 300 us
      b.csv: IO at 200 us: delay too short: -100 us after CORE, min 200 us
      c.csv: CORE at 600 us: brownout: below 760 mV for 100 us, lowest 720 mV, limit 50 us

      """
    stderr = aux_warning + "3 captures: 1 passed, 2 failed, 0 unreadable\n"
    expect run_command("check rails run --without AUX")
      == CommandResult { exit_code: 1, stdout, stderr }
  })
}

test "a rail still waits for the one before a rail that's left out" with scenarios {
  with_tool(() => {
    orders = each("order CORE AUX IO", "order AUX IO\norder CORE AUX")
    write_rails([core_rail, io_rail, aux_rail], orders)
    write_file("run/a.csv", csv(fitted_rows))
    write_file("run/b.csv", csv("0,0,0 200,400,3000 300,820,3300"))
    expect run_command("check rails run --without AUX") == CommandResult {
      exit_code: 1,
      stdout: "b.csv: IO at 200 us: out of order: crosses with 3000 mV, but must follow CORE, which crosses at 300 us\n",
      stderr: aux_warning + "2 captures: 1 passed, 1 failed, 0 unreadable\n",
    }

    expect run_command("worst rails run --without AUX").stdout.lines()[10..] == [
      "CORE to IO: shortest delay: -100 us, in b.csv at 200 us",
      "CORE to IO: longest delay: 200 us, in a.csv at 500 us",
    ]
  })
}

test "the column of a rail that's left out is like any other spare one" with scenarios {
  with_tool(() => {
    write_rails([core_rail, io_rail, aux_rail], "order CORE IO")
    write_file(
      "run/a.csv",
      csv("0,0,n/a,0 100,80,,0 300,820,0.5,10 500,900,n/a,3000", "CORE,AUX,IO"),
    )
    write_file("run/b.csv", csv("0,0,0,0 100,80,0 300,820,0,10 500,900,0,3000", "CORE,AUX,IO"))
    write_file("run/c.csv", csv("0,0,0 100,80,0 300,820,0", "CORE,AUX"))
    stderr = """
      railcheck: AUX: rail left out
      railcheck: b.csv: line 3: expected 4 cells, but found 3
      railcheck: c.csv: line 1: there's no column for IO
      3 captures: 1 passed, 0 failed, 2 unreadable

      """
    expect run_command("check rails run --without AUX") == CommandResult { exit_code: 2, stderr }
  })
}

test "worst has no figure for a rail that's left out" with scenarios {
  with_tool(() => {
    rules = """
      order AUX CORE IO
      order CORE VTT
      delay AUX IO min 0 us
      delay CORE IO min 200 us max 5000 us
      delay IO VTT max 300 us
      """
    write_rails([aux_rail, core_rail, aux_rail.named("VTT"), io_rail], rules)
    write_file("run/a.csv", csv(fitted_rows))
    stdout = """
      CORE: slowest ramp: 3700 mV/ms, min 200 mV/ms, in a.csv at 100 us
      CORE: steepest ramp: 3700 mV/ms, max 20000 mV/ms, in a.csv at 100 us
      CORE: longest sag: none
      CORE: lowest dip: 895 mV, level 760 mV, in a.csv at 600 us
      CORE: highest: 900 mV, in a.csv at 500 us
      IO: slowest ramp: 14950 mV/ms, min 500 mV/ms, in a.csv at 300 us
      IO: steepest ramp: 14950 mV/ms, max 40000 mV/ms, in a.csv at 300 us
      IO: longest sag: none
      IO: lowest dip: none
      IO: highest: 3300 mV, in a.csv at 600 us
      CORE to IO: shortest delay: 200 us, min 200 us, in a.csv at 500 us
      CORE to IO: longest delay: 200 us, max 5000 us, in a.csv at 500 us

      """
    stderr =
      aux_warning + "railcheck: VTT: rail left out\n1 capture: 1 passed, 0 failed, 0 unreadable\n"
    expect run_command("worst rails run --without VTT --without AUX")
      == CommandResult { stdout, stderr }
  })
}

test "a rail that's left out isn't timed" with scenarios {
  with_tool(() => {
    write_rails([aux_rail, core_rail, io_rail])
    write_file("run/a.csv", csv(good_rows))
    timed = run_command("time --without AUX rails run")
    expect timed.exit_code == 0 and timed.stderr == aux_warning
    expect timed.stdout.starts_with("A call finds the crossings of 2 rail traces, in 6 samples")
  })
}

test "rails that are left out are named safely, in the specification's order, before subfolders"
    with scenarios {
  with_tool(() => {
    write_rails([aux_rail.named("V\u{8}"), core_rail, aux_rail.named("-VEE")])
    write_file("run/hot/a.csv", "")
    stderr = `railcheck: V\x08: rail left out` + """

      railcheck: -VEE: rail left out
      railcheck: hot: subfolder left out
      railcheck: run: there are no .csv files

      """
    expect run_command("{each("check", "worst", "time")} rails run --without -VEE --without V\u{8}")
      == CommandResult { exit_code: 2, stderr }
  })
}

test "an unknown name, leaving out every rail and a fault about a left-out rail are refused"
    with scenarios {
  with_tool(() => {
    write_rails([core_rail, io_rail, aux_rail], "order CORE IO\n")
    write_file("two", specification([core_rail, io_rail], "order CORE IO\n"))
    faulty = "order CORE IO\ndelay IO AUX min 900 us max 100 us\n"
    write_file("faulty", specification([core_rail, io_rail, aux_rail], faulty))
    write_file("run/a.csv", csv(fitted_rows))
    refusals = [
      ("rails run --without AUX --without aux", "rails: there's no rail named aux to leave out"),
      ("rails run --without AUX,IO", "rails: there's no rail named AUX,IO to leave out"),
      ("two run --without IO --without CORE", "two: every rail is left out"),
      ("faulty run --without AUX", "faulty: line 23: this delay's min is above its max"),
    ]

    command = each("check", "worst", "time")
    for (arguments, message) in refusals {
      expect run_command("{command} {arguments}")
        == CommandResult { exit_code: 2, stderr: "railcheck: {message}\n" }
    }
  })
}
