// What happens to a capture that can't be read.
import server/scenarios { CommandResult, run_command, write_file }
import ../main { core_rail, csv, with_tool, write_rails }

const cannot_quote =
  "cells can't be quoted, but one here has a comma or a line ending inside quotes"

test "a capture that can't be read fails the run, and the rest are still checked" with scenarios {
  with_tool(() => {
    write_file("run/a.csv", csv("0,0,0 500,9"))
    write_file("run/b.csv/inner", "")
    write_file("run/c.csv", csv("0,0,0 500,900,2900"))
    stdout = "c.csv: IO at 500 us: no crossing: peaks at 2900 mV, threshold 2970 mV\n"
    stderr = """
      railcheck: a.csv: line 3: expected 3 cells, but found 2
      railcheck: run/b.csv: it's a folder
      3 captures: 0 passed, 1 failed, 2 unreadable

      """
    expect run_command("check rails run") == CommandResult { exit_code: 2, stdout, stderr }
  })
}

test "check and time refuse a capture whose last row has no line ending" with scenarios {
  with_tool(() => {
    write_rails([core_rail])
    write_file("run/a.csv", csv("0,0 100,400 200,820 300,900 400,90", "CORE").trim_end())
    write_file("run/b.csv", "time_us,CORE\r\n0,0\r\n100,400\r\n200,820\r\n300,700\r\n400,900\r\n  ")
    refusal = "railcheck: a.csv: line 6: the last row has no line ending, so it may be cut short\n"
    expect run_command("check rails run") == CommandResult {
      exit_code: 2,
      stdout: "b.csv: CORE at 300 us: brownout: below 760 mV for 100 us, lowest 700 mV, limit 50 us\n",
      stderr: refusal + "2 captures: 0 passed, 1 failed, 1 unreadable\n",
    }

    expect run_command("time rails run") == CommandResult { exit_code: 2, stderr: refusal }
  })
}

test "quoted commas can't put a rail in another's column" with scenarios {
  with_tool(() => {
    write_rails([core_rail])
    write_file("run/1.csv", csv(`0,25,0,0,"1,5" 200,25,0,900,"1,5"`, `"T, C",CORE,IO,V`))
    write_file(
      "run/2.csv",
      """
        time_us,CORE,"note"
        0,0,"ok"
        200,900,6" lead
        300,700,""
        400,900,"6"" lead"

        """,
    )
    refusal = "railcheck: 1.csv: line 1: {cannot_quote}\n"
    stderr = refusal + "2 captures: 0 passed, 1 failed, 1 unreadable\n"
    stdout =
      "2.csv: CORE at 300 us: brownout: below 760 mV for 100 us, lowest 700 mV, limit 50 us\n"
    expect run_command("check rails run") == CommandResult { exit_code: 2, stdout, stderr }

    measured = run_command("worst rails run")
    expect measured.exit_code == 2 and measured.stderr == stderr
    expect run_command("time rails run") == CommandResult { exit_code: 2, stderr: refusal }
  })
}

test "a row's quoted cell can't hold a line ending or a comma" with scenarios {
  with_tool(() => {
    write_rails([core_rail])
    write_file("run/1.csv", csv(`0,0,"was 200,900,before"`, "CORE,note"))
    write_file(
      "run/2.csv",
      """
        time_us,CORE,a,b
        0,0,x,y
        200,900,x,y
        300,900, "6"",7"
        400,900,x,y

        """,
    )
    stderr = """
      railcheck: 1.csv: line 2: {cannot_quote}
      railcheck: 2.csv: line 4: {cannot_quote}
      2 captures: 0 passed, 0 failed, 2 unreadable

      """
    expect run_command("check rails run") == CommandResult { exit_code: 2, stderr }
  })
}
