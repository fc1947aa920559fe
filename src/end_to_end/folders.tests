// Which of a folder's names are captures, and what's said of the others.
import server/scenarios { CommandResult, main_host, run_command, write_file }
import ../main { core_rail, csv, good_rows, with_tool, write_rails }

test "a run with no captures or no usable specification is refused" with scenarios {
  with_tool(() => {
    write_file("typo", "rial CORE")
    refusals = [
      ("rails run", "run: there are no .csv files"),
      ("rails nowhere", "nowhere: no such file or folder"),
      ("nothing run", "nothing: no such file or folder"),
      ("typo run", "typo: line 1: rial isn't `rail`, `order`, `delay` or the name of a setting"),
    ]

    command = each("check", "worst", "time")
    for (operands, message) in refusals {
      expect run_command("{command} {operands}")
        == CommandResult { exit_code: 2, stderr: "railcheck: {message}\n" }
    }
  })
}

test "subfolders are named in order, and change neither the summary nor the exit code"
    with scenarios {
  with_tool(() => {
    write_rails([core_rail])
    write_file("run/a.csv", csv("0,0 100,400 200,820 300,900", "CORE"))
    write_file("run/hot/a.csv", csv("0,0 100,400 200,820 300,0 400,900", "CORE"))
    write_file("run/cold\n/deeper/notes.txt", "")
    warnings = `railcheck: cold\x0a: subfolder left out` + "\nrailcheck: hot: subfolder left out\n"
    expect run_command("check rails run")
      == CommandResult { stderr: warnings + "1 capture: 1 passed, 0 failed, 0 unreadable\n" }

    timed = run_command("time rails run")
    expect timed.exit_code == 0 and timed.stderr == warnings
  })
}

test "subfolders are named before any error, unless they're named as captures" with scenarios {
  with_tool(() => {
    command = each("check", "time")
    write_file("run/hot/a.csv", csv(good_rows))
    warning = "railcheck: hot: subfolder left out\n"
    expect run_command("{command} rails run") == CommandResult {
      exit_code: 2,
      stderr: warning + "railcheck: run: there are no .csv files\n",
    }

    write_file("run/a.CSV/inner", "")
    summary = if command == "check" { "1 capture: 0 passed, 0 failed, 1 unreadable\n" } else { "" }
    stderr = "{warning}railcheck: run/a.CSV: it's a folder\n{summary}"
    expect run_command("{command} rails run") == CommandResult { exit_code: 2, stderr }
  })
}

test "a name that can't be looked up is reported, and doesn't fail the run" with scenarios {
  with_tool(() => {
    write_file("run/a.csv", csv(good_rows))
    main_host().edit_disk(disk => disk.denied.push("run/notes.txt"))
    warning = "railcheck: run/notes.txt: access is denied\n"
    expect run_command("check rails run")
      == CommandResult { stderr: warning + "1 capture: 1 passed, 0 failed, 0 unreadable\n" }
  })
}
