// How the specification is read: its comments, its line endings and its faults.
import server/scenarios { CommandResult, run_command, write_file }
import ../main { core_rail, csv, good_rows, io_rail, specification, with_tool, write_rails }

// CORE's lines, with these words after `threshold`.
fn core_with_threshold(words: Str) -> Text {
  core_rail.text().replace("threshold {core_rail.threshold} mV", "threshold {words}")
}

test "a # within a name is part of it" with scenarios {
  with_tool(() => {
    rules = "order CORE RST# IO\t#order IO CORE\ndelay CORE RST# min 300 us\n"
    rails = specification([core_rail, core_rail.named("RST#"), core_rail.named("IO")])
    write_file("rails", "#board\n" + rails.replace("RST#", "RST# # active low") + rules)
    write_file(
      "run/1.csv",
      csv("0,0,0,0 200,0,0,900 400,900,0,900 600,900,900,900", "CORE,RST#,IO"),
    )
    early = "1.csv: IO at 200 us: out of order: crosses with 900 mV, but must follow"
    result = run_command("check rails run")
    expect result.exit_code == 1
      and result.stdout.lines() == [
        "{early} RST#, which crosses at 600 us",
        "1.csv: RST# at 600 us: delay too short: 200 us after CORE, min 300 us",
      ]

    expect run_command("check rails run --without RST#") == CommandResult {
      exit_code: 1,
      stdout: "{early} CORE, which crosses at 400 us\n",
      stderr: "railcheck: RST#: rail left out\n1 capture: 0 passed, 1 failed, 0 unreadable\n",
    }
  })
}

test "a rail with a # in its name is read from its own column" with scenarios {
  with_tool(() => {
    write_rails([core_rail.named("CORE#2")])
    write_file("run/1.csv", csv("0,0,0 200,900,0", "CORE,CORE#2"))
    result = run_command("check rails run")
    expect result.exit_code == 1
      and result.stdout.lines() == [
        "1.csv: CORE#2 at 0 us: no crossing: peaks at 0 mV, threshold 810 mV",
        "1.csv: CORE#2 at 0 us: brownout: below 760 mV for 200 us until the capture ends, lowest 0 mV, limit 50 us",
      ]
  })
}

test "a # that follows a unit directly is refused" with scenarios {
  with_tool(() => {
    write_file("rails", core_with_threshold("810 mV#note"))
    write_file("run/a.csv", csv(good_rows))
    stderr = "railcheck: rails: line 3: expected `threshold N mV`, with a whole number\n"
    expect run_command("check rails run") == CommandResult { exit_code: 2, stderr }
  })
}

test "a lone CR ends a comment in the specification" with scenarios {
  with_tool(() => {
    write_rails([core_rail, core_rail.named("IO")], "# x\rorder CORE IO\n")
    write_file("run/1.csv", csv("0,0,0 200,0,900 400,900,900"))
    expect run_command("check rails run") == CommandResult {
      exit_code: 1,
      stdout: "1.csv: IO at 200 us: out of order: crosses with 900 mV, but must follow CORE, which crosses at 400 us\n",
      stderr: "1 capture: 0 passed, 1 failed, 0 unreadable\n",
    }
  })
}

test "a lone CR counts in the specification's line numbers" with scenarios {
  with_tool(() => {
    rail = core_with_threshold("high").replace("\n", "\r")
    write_file("rails", "# one\r# two\r\n# three\n" + rail)
    write_file("run/a.csv", csv(good_rows))
    stderr = "railcheck: rails: line 6: expected `threshold N mV`, with a whole number\n"
    expect run_command("check rails run") == CommandResult { exit_code: 2, stderr }
  })
}

test "a second delay line for the same rails is refused" with scenarios {
  with_tool(() => {
    write_rails([core_rail, io_rail], "delay CORE IO min 200 us\ndelay CORE IO max 5000 us\n")
    write_file("run/a.csv", csv("0,0,0 300,820,10 600,900,3000"))
    stderr =
      "railcheck: rails: line 16: there's already a delay with the same first and second rails\n"
    expect run_command("check rails run") == CommandResult { exit_code: 2, stderr }
  })
}
