// The command `time`.
import server/scenarios { CommandResult, run_command, write_file }
import ../main { core_rail, csv, good_rows, with_tool, write_rails }

test "timing covers every rail of every capture, and stops at a damaged one" with scenarios {
  with_tool(() => {
    write_file("run/a.csv", csv(good_rows))
    write_file("run/b.csv", csv("0,0,0 1,5,0 2,4,0"))
    timed = run_command("time rails run")
    expect timed.exit_code == 0 and timed.stderr == ""
    expect timed.stdout.lines()[0]
      == "A call finds the crossings of 4 rail traces, in 12 samples and 5 segments."

    write_file("run/c.csv", csv(""))
    expect run_command("time rails run")
      == CommandResult { exit_code: 2, stderr: "railcheck: c.csv: line 1: there are no samples\n" }
  })
}

test "timing names the first damaged capture, whichever core reaches one first" with scenarios {
  with_tool(() => {
    for n in 10..30 {
      write_file("run/{n}.csv", csv(if n < 14 { good_rows } else { "" }))
    }

    expect run_command("time rails run")
      == CommandResult { exit_code: 2, stderr: "railcheck: 14.csv: line 1: there are no samples\n" }
  })
}

test "timing prints no table if a capture is damaged, and names no later one" with scenarios {
  with_tool(() => {
    write_rails([core_rail])
    write_file("run/1.csv", csv("0,0 200,900", "CORE"))
    write_file("run/2.csv", csv("0,0 200,0.9", "CORE"))
    write_file("run/3.csv", csv("0,0", "IO"))
    stderr =
      "railcheck: 2.csv: line 3: CORE has to be a whole number of millivolts that fits in 32 bits\n"
    expect run_command("time rails run") == CommandResult { exit_code: 2, stderr }
  })
}
