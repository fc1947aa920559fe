// The command `check`, which lists the violations in each of a run's captures.
import cli
import cores
import io
import ../design { Design, names_of }
import ../format
import ../inputs
import ../outcome { Outcome }
import ../reader { Reader }
import ../report
import ../rules { Violation }
import ../run { Run }
import ../run_folder { RunFolder }
import ../tally { Tally }
import ../violations

// Whether the reader reads the design's rails, and only skips rows in which they have settled.
spec fn is_for(design: Design, reader: Reader) -> Bool {
  reader.names == names_of(design) and reader.floors == design.rails.map(rail => rail.floor())
}

// Whether the file is undamaged, and these are the violations in all of its rows.
spec fn are_violations_of(design: Design, file: [u8], found: [Violation]) -> Bool {
  names = names_of(design)
  shape = format.shape_of(format.header_of(file), names)
  format.is_capture(file, names)
    and rules.are_violations_in(design, format.rows_of(file), shape, found)
}

// A capture that's read comes with its lines of the report.
fn check_capture(
  design: Design,
  folder: RunFolder,
  name: Str,
  edit reader: Reader,
) -> Outcome<Text> {
  proved require is_for(design, reader)
  claim is_for(design, reader)
  claim (result is :unreadable(_)) == (inputs.read_capture failed _)
  claim before inputs.read_capture(from, _, _) { identical(from, folder) }

  // For a file that stays as it is, the outcome is the one that its bytes call for.
  claim never uses files except [files.read]
  claim every file: List<u8> {
    if inputs.holds(folder, name, file) {
      match result {
        :read(has_passed, text) => any report.lines(_, shown_as, found) returned lines {
          text == lines
            and shown_as == name
            and has_passed == found.is_empty()
            and are_violations_of(design, file, found)
        }
        :unreadable(_) =>
          inputs.has_failed_to_read() or not format.is_capture(file, names_of(design))
      }
    }
  }

  // This is the verdict that `rules.fewer_rails_pass` is about.
  claim every file: List<u8> {
    if inputs.holds(folder, name, file) and not inputs.has_failed_to_read() {
      result.has_passed() == rules.file_passes(design, file)
    }
  }

  // A capture that may be cut short never passes.
  claim every file: List<u8> {
    if inputs.holds(folder, name, file) and not format.is_ended(file) { result is :unreadable(_) }
  }

  // Nor does one with a comma or a line ending inside a quoted cell, in any line or column.
  claim every file: List<u8> {
    if inputs.holds(folder, name, file)
        and (format.has_open_quote(format.without_mark(format.header_of(file)))
          or any row in format.rows_of(file) { format.has_open_quote(row) }) {
      result is :unreadable(_)
    }
  }

  claim if result.has_passed() {
    inputs.read_capture(folder, name) returned _
      and any violations.find returned found { found.is_empty() }
  }

  inputs.read_capture(folder, name, edit reader) catch e { return :unreadable(e.message) }
  found = violations.find(design, reader.capture)
  :read(found.is_empty(), report.lines(design, name, found))
}

spec fn has_all_passed() -> Bool {
  every check_capture returned outcome { outcome.has_passed() }
}

fn check_batch(run: Run, names: [Text]) -> List<Outcome<Text>> {
  claim check_capture.calls.size == names.size
  claim every name in names { check_capture(name: name) called }
  claim (result.count(outcome => outcome is :unreadable(_)) > 0) == (inputs.read_capture failed _)
  claim has_all_passed()
    == (result.count(outcome => outcome.has_failed()) == 0
      and result.count(outcome => outcome is :unreadable(_)) == 0)

  var reader = Reader.new(run.design.rail_names(), run.design.rails.map(rail => rail.floor()))
  names.map(name => check_capture(run.design, run.folder, name, edit reader))
}

fn print_outcomes(edit tally: Tally, take outcomes: List<Outcome<Text>>) {
  claim if succeeds {
    tally == Tally {
      passed: old tally.passed + outcomes.count(outcome => outcome.has_passed()),
      failed: old tally.failed + outcomes.count(outcome => outcome.has_failed()),
      unreadable: old tally.unreadable + outcomes.count(outcome => outcome is :unreadable(_)),
    }
  }

  claim if succeeds {
    io.printed()
      == outcomes.flat_map(outcome => if outcome is :read(false, lines) { lines.bytes } else { [] })
  }

  io.with_stdout(add => {
    for outcome in outcomes {
      tally.add(outcome)
      if outcome is :read(false, lines) { add(lines) }
    }
  })
}

fn check_run(run: Run) -> Tally {
  claim if succeeds { check_capture.calls.size == run.names.size }
  claim if succeeds {
    every name in run.names { check_capture(name: name) called }
  }

  claim if succeeds { (result.unreadable > 0) == (inputs.read_capture failed _) }
  claim if succeeds {
    has_all_passed() == (result.failed == 0 and result.unreadable == 0)
  }

  parts = run.batches()

  tally = cores.fold(parts, :in_order, Tally {}, batch => check_batch(run, batch), print_outcomes)

  prove every batch in parts {
    every name in batch { check_capture(name: name) called }
  }

  tally
}

pub fn check(rails: cli.File, folder: cli.File, left_out: [Text]) -> u8 {
  // A run has captures, and each of them is checked once.
  claim if succeeds {
    any inputs.list_captures(_, _, _) returned names {
      names.size > 0
        and check_capture.calls.size == names.size
        and every name in names { check_capture(name: name) called }
    }
  }

  claim before check_capture(used, from, _, _) {
    inputs.list_captures(from) returned _
      and (any inputs.read_design(_, _, asked, _) returned given {
        asked == left_out and identical(given, used)
      })
      and used.has_none_of(left_out)
  }

  // It passes exactly when they all do, and one that can't be read outweighs any violation.
  claim if succeeds { (result == 0) == has_all_passed() }
  claim if succeeds { (result == 2) == (inputs.read_capture failed _) }

  run = Run.open(rails, folder, left_out)
  tally = check_run(run)
  io.print_error(tally.summary())
  tally.exit_code()
}
