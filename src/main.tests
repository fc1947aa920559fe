// These tests run the real main on a simulated machine.
import file_details
import sim
import system
import tasks
import server/scenarios { CommandResult, main_host, run_command, start_command, write_file }

// A rail's settings, in the specification's units. A test that needs other limits changes a field.
pub data Rail {
  name: Text,
  ramp_from: Int,
  threshold: Int,
  min_slope: Int,
  max_slope: Int,
  brownout_level: Int,
  brownout_duration: Int,
  max_step_slope: Int? = none,
  max_fallback: Int? = none,
}

pub const core_rail = Rail {
  name: "CORE",
  ramp_from: 90,
  threshold: 810,
  min_slope: 200,
  max_slope: 20_000,
  brownout_level: 760,
  brownout_duration: 50,
}

pub const io_rail = Rail {
  name: "IO",
  ramp_from: 330,
  threshold: 2970,
  min_slope: 500,
  max_slope: 40_000,
  brownout_level: 2800,
  brownout_duration: 100,
}

pub const aux_rail = Rail {
  name: "AUX",
  ramp_from: 180,
  threshold: 1620,
  min_slope: 500,
  max_slope: 40_000,
  brownout_level: 1500,
  brownout_duration: 100,
}

pub fn Rail.named(self, name: Str) -> Rail { Rail { ..self, name } }

// Seven lines, and one more for each optional setting.
pub fn Rail.text(self) -> Text {
  var text = """
    rail {@name}
      ramp_from {@ramp_from} mV
      threshold {@threshold} mV
      min_slope {@min_slope} mV/ms
      max_slope {@max_slope} mV/ms
      brownout_level {@brownout_level} mV
      brownout_duration {@brownout_duration} us

    """
  if @max_step_slope is some(limit) { text += "  max_step_slope {limit} mV/ms\n" }
  if @max_fallback is some(limit) { text += "  max_fallback {limit} mV\n" }
  text
}

pub fn specification(rails: [Rail], last_lines: Str = "") -> Text {
  rails.map(rail => rail.text()).join("") + last_lines
}

pub fn write_rails(rails: [Rail], last_lines: Str = "") {
  write_file("rails", specification(rails, last_lines))
}

// Returns a capture's text. `rows` has spaces between the rows, and `columns` follow the time's.
pub fn csv(rows: Str, columns: Str = "CORE,IO") -> Text {
  "time_us,{columns}\n{rows.replace(" ", "\n")}\n"
}

pub const good_rows = "0,0,0 500,810,0 1000,1000,3300"

// The machine starts with the specification `rails`, and the folder `run`, which has no captures.
pub fn with_tool(scene: fn()) {
  rails = specification([core_rail, io_rail], "order CORE IO")
  files: List<(Str, Str)> = [("rails", rails), ("run/notes.txt", "not a capture")]
  scenarios.run(main, autostart: false, files: files.map(x => (x.0, x.1.bytes)), scene)
}

test "a capture that can't be read fails the run, and the rest are still checked" with scenarios {
  with_tool(() => {
    write_file("run/a.csv", csv("0,0,0 500,9"))
    write_file("run/b.csv/inner", "")
    write_file("run/c.csv", csv("0,0,0 500,900,2900"))
    stdout = "c.csv: IO at 500 us: no crossing: peaks at 2900 mV, threshold 2970 mV\n"
    stderr = """
      railcheck: a.csv: line 3: expected 3 cells, but found 2
      railcheck: run/b.csv: it's a folder
      3 captures: 0 passed, 1 failed, 2 unreadable

      """
    expect run_command("check rails run") == CommandResult { exit_code: 2, stdout, stderr }
  })
}

test "check and time refuse a capture whose last row has no line ending" with scenarios {
  with_tool(() => {
    write_rails([core_rail])
    write_file("run/a.csv", csv("0,0 100,400 200,820 300,900 400,90", "CORE").trim_end())
    write_file("run/b.csv", "time_us,CORE\r\n0,0\r\n100,400\r\n200,820\r\n300,700\r\n400,900\r\n  ")
    refusal = "railcheck: a.csv: line 6: the last row has no line ending, so it may be cut short\n"
    expect run_command("check rails run") == CommandResult {
      exit_code: 2,
      stdout: "b.csv: CORE at 300 us: brownout: below 760 mV for 100 us, lowest 700 mV, limit 50 us\n",
      stderr: refusal + "2 captures: 0 passed, 1 failed, 1 unreadable\n",
    }

    expect run_command("time rails run") == CommandResult { exit_code: 2, stderr: refusal }
  })
}

test "subfolders are named in order, and change neither the summary nor the exit code"
    with scenarios {
  with_tool(() => {
    write_rails([core_rail])
    write_file("run/a.csv", csv("0,0 100,400 200,820 300,900", "CORE"))
    write_file("run/hot/a.csv", csv("0,0 100,400 200,820 300,0 400,900", "CORE"))
    write_file("run/cold\n/deeper/notes.txt", "")
    warnings = `railcheck: cold\x0a: subfolder left out` + "\nrailcheck: hot: subfolder left out\n"
    expect run_command("check rails run")
      == CommandResult { stderr: warnings + "1 capture: 1 passed, 0 failed, 0 unreadable\n" }

    timed = run_command("time rails run")
    expect timed.exit_code == 0 and timed.stderr == warnings
  })
}

test "subfolders are named before any error, unless they're named as captures" with scenarios {
  with_tool(() => {
    command = each("check", "time")
    write_file("run/hot/a.csv", csv(good_rows))
    warning = "railcheck: hot: subfolder left out\n"
    expect run_command("{command} rails run") == CommandResult {
      exit_code: 2,
      stderr: warning + "railcheck: run: there are no .csv files\n",
    }

    write_file("run/a.CSV/inner", "")
    summary = if command == "check" { "1 capture: 0 passed, 0 failed, 1 unreadable\n" } else { "" }
    stderr = "{warning}railcheck: run/a.CSV: it's a folder\n{summary}"
    expect run_command("{command} rails run") == CommandResult { exit_code: 2, stderr }
  })
}

test "a name that can't be looked up is reported, and doesn't fail the run" with scenarios {
  with_tool(() => {
    write_file("run/a.csv", csv(good_rows))
    main_host().edit_disk(disk => disk.denied.push("run/notes.txt"))
    warning = "railcheck: run/notes.txt: access is denied\n"
    expect run_command("check rails run")
      == CommandResult { stderr: warning + "1 capture: 1 passed, 0 failed, 0 unreadable\n" }
  })
}

// A capture that takes two pieces to read, with a brownout from one row to the next.
pub fn long_capture(sag_at: Int) -> Text {
  rows =
    List.filled_by(4500, i => " {100_000 + 100 * i},{if i == sag_at { 700 } else { 950 }},3300")
  csv(good_rows + rows.join(""))
}

fn long_report(sag_at: Int) -> CommandResult {
  sag = "brownout: below 760 mV for 100 us, lowest 700 mV, limit 50 us"
  CommandResult {
    exit_code: 1,
    stdout: "a.csv: CORE at {100_000 + 100 * sag_at} us: {sag}\n",
    stderr: "1 capture: 0 passed, 1 failed, 0 unreadable\n",
  }
}

// Runs a command once for each of its file operations, and makes the change just before that one.
// The last result is from a run that ended before the change could be made.
fn results_when_disturbed(
  command: concurrent fn() -> CommandResult,
  change: concurrent fn(),
  undo: fn(),
) -> List<CommandResult> {
  var results = List<CommandResult>()
  for operation in 1..1000 {
    (result, changed) = sim.pause_at_file_operation(operation, 1m, command, _ => change())
    results.push(result)
    if changed is none { return results }
    undo()
  }

  panic("a command has fewer than 1,000 file operations")
}

// Each run has to report on the second text, until the change comes too late to be seen.
fn check_while_rewritten(
  first: Str,
  of_first: CommandResult,
  second: Str,
  of_second: CommandResult,
) {
  with_tool(() => {
    write_file("run/a.csv", first)
    var results = results_when_disturbed(
      () => run_command("check rails run"),
      change: () => {
        _ = tasks.sleep(1s)  // The file's time has to show the change, if its size doesn't.
        write_file("run/a.csv", second)
      },
      undo: () => write_file("run/a.csv", first),
    )

    results.dedup()
    expect results == [of_second, of_first]
  })
}

// The old file's first piece and the new one's second would make a capture that passes.
test "a capture that's rewritten while it's read is never a mix of both versions" with scenarios {
  check_while_rewritten(long_capture(4400), long_report(4400), long_capture(9), long_report(9))
}

test "a capture that's finished while it's read isn't called damaged" with scenarios {
  whole = long_capture(4400)
  damage = "railcheck: a.csv: line 4004: expected 3 cells, but found 2"
  stderr = "{damage}\n1 capture: 0 passed, 0 failed, 1 unreadable\n"
  refusal = CommandResult { exit_code: 2, stderr }
  unfinished = whole[..whole.size - 500 * "100000,950,3300\n".size - ",3300\n".size]

  check_while_rewritten(unfinished, refusal, whole, long_report(4400))
}

fn rename(from: Path, to: Path) {
  main_host().edit_disk(disk => {
    with Fs = edit disk { expect Fs.rename(:path(from), :path(to)) is :done }
  })
}

// Makes a link, or points one elsewhere in a single step.
fn point(link: Path, target: Path) {
  main_host().edit_disk(disk => {
    with Fs, Disk, FileInfo, FileControl = edit disk {
      file_details.make_symlink(target, "new_link") catch e { panic("the fake disk failed: {e}") }
    }
  })

  rename("new_link", link)
}

const sagging_rows = good_rows + " 1100,700,3300 1200,900,3300"

// A's first capture and B's last would make a run that passes.
test "a run doesn't pass if its link is pointed to another halfway through" with scenarios {
  with_tool(() => {
    write_file("A/1.csv", csv(good_rows))
    write_file("A/2.csv", csv(sagging_rows))
    write_file("B/1.csv", csv(sagging_rows))
    write_file("B/2.csv", csv(good_rows))
    point("latest", "A")
    results = results_when_disturbed(
      () => run_command("check rails latest"),
      change: () => point("latest", "B"),
      undo: () => point("latest", "A"),
    )

    for result in results { expect result.exit_code == 1 }
  })
}

// Writes the runs A and B, in which each command can tell all four captures apart. If the captures
// are links, each run also has good files under the names that the other's links lead to.
fn write_two_runs(has_links: Bool) {
  for mark, folder in ["A", "B"] {
    write_file("{folder}/under {folder}/notes.txt", "")
    for n in 1..=2 {
      lead = List.filled_by(mark * n, i => "{i - 9},0,0 ").join("")
      text = csv("{lead}{good_rows} {1100 + mark},{700 - n},3300 1200,{1100 - n},3300")
      write_file(if has_links { "{folder}/{folder}{n}" } else { "{folder}/{n}.csv" }, text)
      write_file("{folder}/{["B", "A"][mark]}{n}", csv(good_rows))
    }
  }

  if has_links {
    point("A/1.csv", "A1")
    point("A/2.csv", "A2")
    point("B/1.csv", "B1")
    point("B/2.csv", "B2")
  }
}

// Puts one run in the place of another, under the name `latest`.
fn replace_run(shown: Path, next: Path, is_renamed: Bool) {
  if is_renamed {
    rename("latest", shown)
    rename(next, "latest")
  } else {
    point("latest", next)
  }
}

// This leaves out the tables of `time`.
fn answer_to(command: Str) -> CommandResult {
  result = run_command("{command} rails latest")
  CommandResult { ..result, stdout: result.stdout.cut_text("\n\n").0 }
}

test "whenever a run is replaced, a command answers for one folder or says that it changed"
    with scenarios {
  with_tool(() => {
    command = each("check", "worst", "time")
    (has_links, is_renamed) = (each(false, true), each(false, true))
    write_two_runs(has_links)
    if is_renamed { rename("B", "latest") } else { point("latest", "B") }
    of_b = answer_to(command)
    replace_run("B", "A", is_renamed)
    of_a = answer_to(command)
    expect of_a.exit_code < 2 and of_b.exit_code < 2 and of_a.stdout != of_b.stdout

    answers = results_when_disturbed(
      () => answer_to(command),
      change: () => replace_run("A", "B", is_renamed),
      undo: () => replace_run("B", "A", is_renamed),
    )

    for answer in answers {
      expect answer == of_a
        or answer == of_b
        or (answer.exit_code == 2 and answer.stderr.contains("the run changed"))
    }
  })
}

test "a run with no captures or no usable specification is refused" with scenarios {
  with_tool(() => {
    write_file("typo", "rial CORE")
    refusals = [
      ("rails run", "run: there are no .csv files"),
      ("rails nowhere", "nowhere: no such file or folder"),
      ("nothing run", "nothing: no such file or folder"),
      ("typo run", "typo: line 1: rial isn't `rail`, `order`, `delay` or the name of a setting"),
    ]

    command = each("check", "worst", "time")
    for (operands, message) in refusals {
      expect run_command("{command} {operands}")
        == CommandResult { exit_code: 2, stderr: "railcheck: {message}\n" }
    }
  })
}

test "a file's name can't forge a line of the report" with scenarios {
  with_tool(() => {
    write_file("run/a\nb.csv", csv("0,0,0 500,900,2900"))
    expect run_command("check rails run").stdout.starts_with(`a\x0ab.csv: IO at 500 us`)
  })
}

test "a rail's name can't send commands to the terminal" with scenarios {
  with_tool(() => {
    write_rails([core_rail.named("C\u{1b}c"), io_rail.named("I\u{8}")], "order C\u{1b}c I\u{8}")
    write_file("run/a.csv", csv("0,0,0 500,900,3300", "C\u{1b}c,I\u{8}"))
    order = `out of order: crosses with 3300 mV, but must follow C\x1bc, which crosses at 500 us`
    expect run_command("check rails run").stdout.lines() == [`a.csv: I\x08 at 500 us: ` + order]
  })
}

// These names are in Latin-1, as they may be in a folder that came from a Windows machine.
test "names that aren't UTF-8 are told apart in the report, as they are in errors" with scenarios {
  with_tool(() => {
    for (unit, rows) in [
      (u8(0xb0), "0,0,0 500,900,2900"),
      (0xb5, "0,0,0 500,900,2900"),
      (0xb1, ""),
    ] {
      write_file("run/{system.decode_file_name(concat(["25", [unit], ".csv"]))}", csv(rows))
    }

    result = run_command("check rails run")
    expect result.stdout.lines().map(line => line.cut(':').0) == [`25\x{b0}.csv`, `25\x{b5}.csv`]
    expect result.stderr.starts_with(`railcheck: 25\x{b1}.csv: line 1`)
  })
}

test "a reader that goes away ends the tool with 141" with scenarios {
  with_tool(() => {
    write_file("run/a.csv", csv("0,0,0"))
    process = start_command("{each("check", "worst")} rails run")
    process.close_output()
    expect process.wait_for_exit(1m) == 141
  })
}

// The lines that `worst` prints for one kind of figure.
pub fn worst_lines(title: Str) -> List<Text> {
  run_command("worst rails run").stdout
    .lines()
    .filter(line => line.contains(": {title}: "))
    .map(line => "{line}")
}

test "worst shows a passing run's figures, each with its limit, capture and time" with scenarios {
  with_tool(() => {
    write_rails([core_rail, io_rail], "order CORE IO\ndelay CORE IO min 200 us max 5000 us\n")
    write_file(
      "run/a.csv",
      csv(
        "0,0,0 100,80,0 200,450,0 300,820,10 400,900,300 500,900,1700 600,900,3000 700,900,3300 800,905,3300"
      ),
    )
    write_file(
      "run/b.csv",
      csv(
        "0,0,0 100,90,0 250,830,0 400,905,200 600,895,300 900,900,3010 1000,900,3310 1100,900,2790 1130,900,3300"
      ),
    )
    stdout = """
      CORE: slowest ramp: 3700 mV/ms, min 200 mV/ms, in a.csv at 100 us
      CORE: steepest ramp: 4934 mV/ms, max 20000 mV/ms, in b.csv at 100 us
      CORE: longest sag: none
      CORE: lowest dip: 895 mV, level 760 mV, in b.csv at 600 us
      CORE: highest: 905 mV, in a.csv at 800 us
      IO: slowest ramp: 9033 mV/ms, min 500 mV/ms, in b.csv at 600 us
      IO: steepest ramp: 13500 mV/ms, max 40000 mV/ms, in a.csv at 400 us
      IO: longest sag: 30 us, limit 100 us, in b.csv at 1100 us
      IO: lowest dip: 2790 mV, level 2800 mV, in b.csv at 1100 us
      IO: highest: 3310 mV, in b.csv at 1000 us
      CORE to IO: shortest delay: 300 us, min 200 us, in a.csv at 600 us
      CORE to IO: longest delay: 650 us, max 5000 us, in b.csv at 900 us

      """
    stderr = "2 captures: 2 passed, 0 failed, 0 unreadable\n"
    expect run_command("worst rails run") == CommandResult { stdout, stderr }
  })
}

test "worst lists each ordered pair once, after the delay lines, and says what's missing"
    with scenarios {
  with_tool(() => {
    rules = "order CORE IO AUX\norder CORE IO\ndelay IO CORE max -100 us\n"
    write_rails([core_rail, io_rail, aux_rail], rules)
    write_file("run/a.csv", csv("0,0,0,0 100,5000,5000,5000 200,x,5000,5000", "CORE,IO,AUX"))
    write_file("run/b.csv", csv("0,0,0,0 200,820,300,40 500,900,3000,40", "CORE,IO,AUX"))
    stdout = """
      CORE: slowest ramp: 4100 mV/ms, min 200 mV/ms, in b.csv at 0 us
      CORE: steepest ramp: 4100 mV/ms, max 20000 mV/ms, in b.csv at 0 us
      CORE: longest sag: none
      CORE: lowest dip: none
      CORE: highest: 900 mV, in b.csv at 500 us
      IO: slowest ramp: 9000 mV/ms, min 500 mV/ms, in b.csv at 200 us
      IO: steepest ramp: 9000 mV/ms, max 40000 mV/ms, in b.csv at 200 us
      IO: longest sag: none
      IO: lowest dip: none
      IO: highest: 3000 mV, in b.csv at 500 us
      AUX: slowest ramp: none
      AUX: steepest ramp: none
      AUX: longest sag: 500 us, limit 100 us, in b.csv at 0 us
      AUX: lowest dip: none
      AUX: highest: 40 mV, in b.csv at 200 us
      IO to CORE: shortest delay: -300 us, in b.csv at 200 us
      IO to CORE: longest delay: -300 us, max -100 us, in b.csv at 200 us
      CORE to IO: shortest delay: 300 us, in b.csv at 500 us
      CORE to IO: longest delay: 300 us, in b.csv at 500 us
      IO to AUX: shortest delay: none
      IO to AUX: longest delay: none

      """
    stderr = """
      railcheck: a.csv: line 4: CORE has to be a whole number of millivolts that fits in 32 bits
      2 captures: 0 passed, 1 failed, 1 unreadable

      """
    expect run_command("worst rails run") == CommandResult { exit_code: 2, stdout, stderr }
  })
}

test "worst shows steps and falls for a rail that limits them, in captures that pass or fail"
    with scenarios {
  with_tool(() => {
    write_rails([Rail { ..core_rail, max_fallback: 50, max_step_slope: 5000 }])
    rise = "0,0 100,130 150,20 200,400 300,765 400,750 500,755 600,820"
    settled = List.filled_by(53, i => " {700 + 100 * i},900").join("")
    with_spikes = settled.replace("2500,900", "2500,1800").replace("3700,900", "3700,840")
    write_file("run/a.csv", csv(rise + with_spikes, "CORE"))
    write_file("run/b.csv", csv("0,0 100,400 200,380 300,820 400,900 500,900", "CORE"))
    stdout = """
      CORE: slowest ramp: 1777 mV/ms, min 200 mV/ms, in a.csv at 150 us
      CORE: steepest ramp: 2734 mV/ms, max 20000 mV/ms, in b.csv at 0 us
      CORE: steepest step: 7600 mV/ms, max 5000 mV/ms, in a.csv at 150 us
      CORE: deepest fall: 20 mV, max 50 mV, in b.csv at 100 us
      CORE: longest sag: none
      CORE: lowest dip: 840 mV, level 760 mV, in a.csv at 3700 us
      CORE: highest: 1800 mV, in a.csv at 2500 us

      """
    stderr = "2 captures: 1 passed, 1 failed, 0 unreadable\n"
    expect run_command("worst rails run") == CommandResult { exit_code: 1, stdout, stderr }
  })
}

test "worst has the errors, summary and exit code of check" with scenarios {
  with_tool(() => {
    write_file("run/hot/a.csv", csv(good_rows))
    for n, text in [csv(good_rows), csv("0,0,0 500,900,2900"), csv("0,0,0 500,9")] {
      write_file("run/{n}.csv", text)
      (checked, measured) = (run_command("check rails run"), run_command("worst rails run"))
      expect checked.exit_code == n
        and measured.exit_code == n
        and measured.stderr == checked.stderr
    }
  })
}

test "no figure comes from a capture that's damaged, however late" with scenarios {
  with_tool(() => {
    write_file("run/a.csv", long_capture(9).trim_end())
    expect worst_lines("highest") == ["CORE: highest: none", "IO: highest: none"]

    write_file("run/b.csv", csv("0,0,0 500,900,2900"))
    expect worst_lines("highest")
      == ["CORE: highest: 900 mV, in b.csv at 500 us", "IO: highest: 2900 mV, in b.csv at 500 us"]
  })
}

test "worst counts the settled rows that check leaves out" with scenarios {
  with_tool(() => {
    write_file("run/a.csv", long_capture(2000).replace(",700,3300", ",949,3301"))
    expect worst_lines("lowest dip") == [
      "CORE: lowest dip: 949 mV, level 760 mV, in a.csv at 300000 us",
      "IO: lowest dip: 3300 mV, level 2800 mV, in a.csv at 300100 us",
    ]
    expect worst_lines("highest")[1] == "IO: highest: 3301 mV, in a.csv at 300000 us"
  })
}

test "of equal values, the first capture's is shown, whichever core finishes first" with scenarios {
  with_tool(() => {
    for n in 10..60 {
      write_file("run/{n}.csv", csv("0,0,0 {1000 - n},{min(n, 25)},0"))
    }

    expect worst_lines("highest")
      == ["CORE: highest: 25 mV, in 25.csv at 975 us", "IO: highest: 0 mV, in 10.csv at 0 us"]
  })
}

test "a name can't forge a line of the worst figures" with scenarios {
  with_tool(() => {
    write_rails([core_rail.named("C\u{1b}c"), io_rail], "order C\u{1b}c IO")
    write_file("run/a\nb.csv", csv(good_rows, "C\u{1b}c,IO"))
    expect worst_lines("highest")[0] == `C\x1bc: highest: 1000 mV, in a\x0ab.csv at 1000 us`
  })
}

test "timing covers every rail of every capture, and stops at a damaged one" with scenarios {
  with_tool(() => {
    write_file("run/a.csv", csv(good_rows))
    write_file("run/b.csv", csv("0,0,0 1,5,0 2,4,0"))
    timed = run_command("time rails run")
    expect timed.exit_code == 0 and timed.stderr == ""
    expect timed.stdout.lines()[0]
      == "A call finds the crossings of 4 rail traces, in 12 samples and 5 segments."

    write_file("run/c.csv", csv(""))
    expect run_command("time rails run")
      == CommandResult { exit_code: 2, stderr: "railcheck: c.csv: line 1: there are no samples\n" }
  })
}

test "timing names the first damaged capture, whichever core reaches one first" with scenarios {
  with_tool(() => {
    for n in 10..30 {
      write_file("run/{n}.csv", csv(if n < 14 { good_rows } else { "" }))
    }

    expect run_command("time rails run")
      == CommandResult { exit_code: 2, stderr: "railcheck: 14.csv: line 1: there are no samples\n" }
  })
}

const fitted_rows = "0,0,0 100,80,0 300,820,10 500,900,3000 600,895,3300"
const aux_warning = "railcheck: AUX: rail left out\n"

test "a rail that's left out needs no column, may have one of noise, and is named once"
    with scenarios {
  with_tool(() => {
    write_rails(
      [core_rail, io_rail, aux_rail],
      "order CORE IO AUX\ndelay IO AUX min 100 us max 900 us",
    )
    write_file("run/a.csv", csv(fitted_rows))
    write_file(
      "run/b.csv",
      csv("0,3,0,0 100,1700,80,0 300,-4,820,10 500,2,900,3000", "AUX,CORE,IO"),
    )
    expect run_command("check rails run --without AUX --without AUX")
      == CommandResult { stderr: aux_warning + "2 captures: 2 passed, 0 failed, 0 unreadable\n" }
  })
}

test "the rails that remain keep their own limits, orders and delays" with scenarios {
  with_tool(() => {
    rules = "order AUX CORE IO\ndelay AUX CORE max 50 us\ndelay CORE IO min 200 us max 5000 us"
    write_rails([aux_rail, core_rail, io_rail], rules)
    write_file("run/a.csv", csv(fitted_rows))
    write_file(
      "run/b.csv",
      csv("0,0,0,0 100,80,1800,0 200,400,1800,3000 300,820,1800,3300", "CORE,AUX,IO"),
    )
    write_file("run/c.csv", csv("0,0,0 100,80,0 300,820,10 500,900,3000 600,720,3300 700,900,3300"))
    stdout = """
      b.csv: IO at 200 us: out of order: crosses with 3000 mV, but must follow CORE, which crosses at 300 us
      b.csv: IO at 200 us: delay too short: -100 us after CORE, min 200 us
      c.csv: CORE at 600 us: brownout: below 760 mV for 100 us, lowest 720 mV, limit 50 us

      """
    stderr = aux_warning + "3 captures: 1 passed, 2 failed, 0 unreadable\n"
    expect run_command("check rails run --without AUX")
      == CommandResult { exit_code: 1, stdout, stderr }
  })
}

test "a rail still waits for the one before a rail that's left out" with scenarios {
  with_tool(() => {
    orders = each("order CORE AUX IO", "order AUX IO\norder CORE AUX")
    write_rails([core_rail, io_rail, aux_rail], orders)
    write_file("run/a.csv", csv(fitted_rows))
    write_file("run/b.csv", csv("0,0,0 200,400,3000 300,820,3300"))
    expect run_command("check rails run --without AUX") == CommandResult {
      exit_code: 1,
      stdout: "b.csv: IO at 200 us: out of order: crosses with 3000 mV, but must follow CORE, which crosses at 300 us\n",
      stderr: aux_warning + "2 captures: 1 passed, 1 failed, 0 unreadable\n",
    }

    expect run_command("worst rails run --without AUX").stdout.lines()[10..] == [
      "CORE to IO: shortest delay: -100 us, in b.csv at 200 us",
      "CORE to IO: longest delay: 200 us, in a.csv at 500 us",
    ]
  })
}

test "the column of a rail that's left out is like any other spare one" with scenarios {
  with_tool(() => {
    write_rails([core_rail, io_rail, aux_rail], "order CORE IO")
    write_file(
      "run/a.csv",
      csv("0,0,n/a,0 100,80,,0 300,820,0.5,10 500,900,n/a,3000", "CORE,AUX,IO"),
    )
    write_file("run/b.csv", csv("0,0,0,0 100,80,0 300,820,0,10 500,900,0,3000", "CORE,AUX,IO"))
    write_file("run/c.csv", csv("0,0,0 100,80,0 300,820,0", "CORE,AUX"))
    stderr = """
      railcheck: AUX: rail left out
      railcheck: b.csv: line 3: expected 4 cells, but found 3
      railcheck: c.csv: line 1: there's no column for IO
      3 captures: 1 passed, 0 failed, 2 unreadable

      """
    expect run_command("check rails run --without AUX") == CommandResult { exit_code: 2, stderr }
  })
}

test "worst has no figure for a rail that's left out" with scenarios {
  with_tool(() => {
    rules = """
      order AUX CORE IO
      order CORE VTT
      delay AUX IO min 0 us
      delay CORE IO min 200 us max 5000 us
      delay IO VTT max 300 us
      """
    write_rails([aux_rail, core_rail, aux_rail.named("VTT"), io_rail], rules)
    write_file("run/a.csv", csv(fitted_rows))
    stdout = """
      CORE: slowest ramp: 3700 mV/ms, min 200 mV/ms, in a.csv at 100 us
      CORE: steepest ramp: 3700 mV/ms, max 20000 mV/ms, in a.csv at 100 us
      CORE: longest sag: none
      CORE: lowest dip: 895 mV, level 760 mV, in a.csv at 600 us
      CORE: highest: 900 mV, in a.csv at 500 us
      IO: slowest ramp: 14950 mV/ms, min 500 mV/ms, in a.csv at 300 us
      IO: steepest ramp: 14950 mV/ms, max 40000 mV/ms, in a.csv at 300 us
      IO: longest sag: none
      IO: lowest dip: none
      IO: highest: 3300 mV, in a.csv at 600 us
      CORE to IO: shortest delay: 200 us, min 200 us, in a.csv at 500 us
      CORE to IO: longest delay: 200 us, max 5000 us, in a.csv at 500 us

      """
    stderr =
      aux_warning + "railcheck: VTT: rail left out\n1 capture: 1 passed, 0 failed, 0 unreadable\n"
    expect run_command("worst rails run --without VTT --without AUX")
      == CommandResult { stdout, stderr }
  })
}

test "a rail that's left out isn't timed" with scenarios {
  with_tool(() => {
    write_rails([aux_rail, core_rail, io_rail])
    write_file("run/a.csv", csv(good_rows))
    timed = run_command("time --without AUX rails run")
    expect timed.exit_code == 0 and timed.stderr == aux_warning
    expect timed.stdout.starts_with("A call finds the crossings of 2 rail traces, in 6 samples")
  })
}

test "rails that are left out are named safely, in the specification's order, before subfolders"
    with scenarios {
  with_tool(() => {
    write_rails([aux_rail.named("V\u{8}"), core_rail, aux_rail.named("-VEE")])
    write_file("run/hot/a.csv", "")
    stderr = `railcheck: V\x08: rail left out` + """

      railcheck: -VEE: rail left out
      railcheck: hot: subfolder left out
      railcheck: run: there are no .csv files

      """
    expect run_command("{each("check", "worst", "time")} rails run --without -VEE --without V\u{8}")
      == CommandResult { exit_code: 2, stderr }
  })
}

test "an unknown name, leaving out every rail and a fault about a left-out rail are refused"
    with scenarios {
  with_tool(() => {
    write_rails([core_rail, io_rail, aux_rail], "order CORE IO\n")
    write_file("two", specification([core_rail, io_rail], "order CORE IO\n"))
    faulty = "order CORE IO\ndelay IO AUX min 900 us max 100 us\n"
    write_file("faulty", specification([core_rail, io_rail, aux_rail], faulty))
    write_file("run/a.csv", csv(fitted_rows))
    refusals = [
      ("rails run --without AUX --without aux", "rails: there's no rail named aux to leave out"),
      ("rails run --without AUX,IO", "rails: there's no rail named AUX,IO to leave out"),
      ("two run --without IO --without CORE", "two: every rail is left out"),
      ("faulty run --without AUX", "faulty: line 23: this delay's min is above its max"),
    ]

    command = each("check", "worst", "time")
    for (arguments, message) in refusals {
      expect run_command("{command} {arguments}")
        == CommandResult { exit_code: 2, stderr: "railcheck: {message}\n" }
    }
  })
}

const cannot_quote =
  "cells can't be quoted, but one here has a comma or a line ending inside quotes"

test "quoted commas can't put a rail in another's column" with scenarios {
  with_tool(() => {
    write_rails([core_rail])
    write_file("run/1.csv", csv(`0,25,0,0,"1,5" 200,25,0,900,"1,5"`, `"T, C",CORE,IO,V`))
    write_file(
      "run/2.csv",
      """
        time_us,CORE,"note"
        0,0,"ok"
        200,900,6" lead
        300,700,""
        400,900,"6"" lead"

        """,
    )
    refusal = "railcheck: 1.csv: line 1: {cannot_quote}\n"
    stderr = refusal + "2 captures: 0 passed, 1 failed, 1 unreadable\n"
    stdout =
      "2.csv: CORE at 300 us: brownout: below 760 mV for 100 us, lowest 700 mV, limit 50 us\n"
    expect run_command("check rails run") == CommandResult { exit_code: 2, stdout, stderr }

    measured = run_command("worst rails run")
    expect measured.exit_code == 2 and measured.stderr == stderr
    expect run_command("time rails run") == CommandResult { exit_code: 2, stderr: refusal }
  })
}

test "a row's quoted cell can't hold a line ending or a comma" with scenarios {
  with_tool(() => {
    write_rails([core_rail])
    write_file("run/1.csv", csv(`0,0,"was 200,900,before"`, "CORE,note"))
    write_file(
      "run/2.csv",
      """
        time_us,CORE,a,b
        0,0,x,y
        200,900,x,y
        300,900, "6"",7"
        400,900,x,y

        """,
    )
    stderr = """
      railcheck: 1.csv: line 2: {cannot_quote}
      railcheck: 2.csv: line 4: {cannot_quote}
      2 captures: 0 passed, 0 failed, 2 unreadable

      """
    expect run_command("check rails run") == CommandResult { exit_code: 2, stderr }
  })
}
