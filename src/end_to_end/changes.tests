// A capture, or a whole run, that changes while a command reads it.
import file_details
import sim
import tasks
import server/scenarios { CommandResult, main_host, run_command, write_file }
import ../main { csv, good_rows, long_capture, with_tool }

// Runs a command once for each of its file operations, and makes the change just before that one.
// The last result is from a run that ended before the change could be made.
fn results_when_disturbed(
  command: concurrent fn() -> CommandResult,
  change: concurrent fn(),
  undo: fn(),
) -> List<CommandResult> {
  var results = List<CommandResult>()
  for operation in 1..1000 {
    (result, changed) = sim.pause_at_file_operation(operation, 1m, command, _ => change())
    results.push(result)
    if changed is none { return results }
    undo()
  }

  panic("a command has fewer than 1,000 file operations")
}

fn long_report(sag_at: Int) -> CommandResult {
  sag = "brownout: below 760 mV for 100 us, lowest 700 mV, limit 50 us"
  CommandResult {
    exit_code: 1,
    stdout: "a.csv: CORE at {100_000 + 100 * sag_at} us: {sag}\n",
    stderr: "1 capture: 0 passed, 1 failed, 0 unreadable\n",
  }
}

// Each run has to report on the second text, until the change comes too late to be seen.
fn check_while_rewritten(
  first: Str,
  of_first: CommandResult,
  second: Str,
  of_second: CommandResult,
) {
  with_tool(() => {
    write_file("run/a.csv", first)
    var results = results_when_disturbed(
      () => run_command("check rails run"),
      change: () => {
        _ = tasks.sleep(1s)  // The file's time has to show the change, if its size doesn't.
        write_file("run/a.csv", second)
      },
      undo: () => write_file("run/a.csv", first),
    )

    results.dedup()
    expect results == [of_second, of_first]
  })
}

fn rename(from: Path, to: Path) {
  main_host().edit_disk(disk => {
    with Fs = edit disk { expect Fs.rename(:path(from), :path(to)) is :done }
  })
}

// Makes a link, or points one elsewhere in a single step.
fn point(link: Path, target: Path) {
  main_host().edit_disk(disk => {
    with Fs, Disk, FileInfo, FileControl = edit disk {
      file_details.make_symlink(target, "new_link") catch e { panic("the fake disk failed: {e}") }
    }
  })

  rename("new_link", link)
}

// Writes the runs A and B, in which each command can tell all four captures apart. If the captures
// are links, each run also has good files under the names that the other's links lead to.
fn write_two_runs(has_links: Bool) {
  for mark, folder in ["A", "B"] {
    write_file("{folder}/under {folder}/notes.txt", "")
    for n in 1..=2 {
      lead = List.filled_by(mark * n, i => "{i - 9},0,0 ").join("")
      text = csv("{lead}{good_rows} {1100 + mark},{700 - n},3300 1200,{1100 - n},3300")
      write_file(if has_links { "{folder}/{folder}{n}" } else { "{folder}/{n}.csv" }, text)
      write_file("{folder}/{["B", "A"][mark]}{n}", csv(good_rows))
    }
  }

  if has_links {
    point("A/1.csv", "A1")
    point("A/2.csv", "A2")
    point("B/1.csv", "B1")
    point("B/2.csv", "B2")
  }
}

// Puts one run in the place of another, under the name `latest`.
fn replace_run(shown: Path, next: Path, is_renamed: Bool) {
  if is_renamed {
    rename("latest", shown)
    rename(next, "latest")
  } else {
    point("latest", next)
  }
}

// This leaves out the tables of `time`.
fn answer_to(command: Str) -> CommandResult {
  result = run_command("{command} rails latest")
  CommandResult { ..result, stdout: result.stdout.cut_text("\n\n").0 }
}

const sagging_rows = good_rows + " 1100,700,3300 1200,900,3300"

// The old file's first piece and the new one's second would make a capture that passes.
test "a capture that's rewritten while it's read is never a mix of both versions" with scenarios {
  check_while_rewritten(long_capture(4400), long_report(4400), long_capture(9), long_report(9))
}

test "a capture that's finished while it's read isn't called damaged" with scenarios {
  whole = long_capture(4400)
  damage = "railcheck: a.csv: line 4004: expected 3 cells, but found 2"
  stderr = "{damage}\n1 capture: 0 passed, 0 failed, 1 unreadable\n"
  refusal = CommandResult { exit_code: 2, stderr }
  unfinished = whole[..whole.size - 500 * "100000,950,3300\n".size - ",3300\n".size]

  check_while_rewritten(unfinished, refusal, whole, long_report(4400))
}

// A's first capture and B's last would make a run that passes.
test "a run doesn't pass if its link is pointed to another halfway through" with scenarios {
  with_tool(() => {
    write_file("A/1.csv", csv(good_rows))
    write_file("A/2.csv", csv(sagging_rows))
    write_file("B/1.csv", csv(sagging_rows))
    write_file("B/2.csv", csv(good_rows))
    point("latest", "A")
    results = results_when_disturbed(
      () => run_command("check rails latest"),
      change: () => point("latest", "B"),
      undo: () => point("latest", "A"),
    )

    for result in results { expect result.exit_code == 1 }
  })
}

test "whenever a run is replaced, a command answers for one folder or says that it changed"
    with scenarios {
  with_tool(() => {
    command = each("check", "worst", "time")
    (has_links, is_renamed) = (each(false, true), each(false, true))
    write_two_runs(has_links)
    if is_renamed { rename("B", "latest") } else { point("latest", "B") }
    of_b = answer_to(command)
    replace_run("B", "A", is_renamed)
    of_a = answer_to(command)
    expect of_a.exit_code < 2 and of_b.exit_code < 2 and of_a.stdout != of_b.stdout

    answers = results_when_disturbed(
      () => answer_to(command),
      change: () => replace_run("A", "B", is_renamed),
      undo: () => replace_run("B", "A", is_renamed),
    )

    for answer in answers {
      expect answer == of_a
        or answer == of_b
        or (answer.exit_code == 2 and answer.stderr.contains("the run changed"))
    }
  })
}
