// The command `worst`, which shows each figure's worst value in a run.
import cli
import cores
import io
import ../design { Design, names_of }
import ../figures { Figure, Reading }
import ../format
import ../inputs
import ../outcome { Outcome }
import ../reader { Reader }
import ../records { Measured, Record, breaks_record, has_record, keep_worst, takes_in }
import ../report
import ../rules
import ../run { Run }
import ../run_folder { RunFolder }
import ../tally { Tally }
import ../violations

// What `worst` makes of a run, with a record for each figure.
data Findings { tally: Tally, records: List<Record?> }

// Whether the reader reads the design's rails, and skips no row.
spec fn reads_all_of(design: Design, reader: Reader) -> Bool {
  reader.names == names_of(design) and reader.floors is none
}

// Whether the file is undamaged, and these are the verdict and the worst readings in all of its
// rows.
spec fn are_figures_of(
  design: Design,
  figure_list: [Figure],
  file: [u8],
  has_passed: Bool,
  readings: [Reading?],
) -> Bool {
  names = names_of(design)
  (rows, shape) = (format.rows_of(file), format.shape_of(format.header_of(file), names))
  format.is_capture(file, names)
    and has_passed == rules.passes(design, format.times_in(rows), format.rails_in(rows, shape))
    and figures.are_worst_in(design, rows, shape, figure_list, readings)
}

// Whether each record is from a capture that has been measured, and none of those has a worse
// value.
spec fn are_worst_measured(figure_list: [Figure], records: [Record?]) -> Bool {
  records.size == figure_list.size and every f, figure in figure_list {
    (if records[f] is some(record) {
      any measure_capture returned outcome { has_record(outcome, f, record) }
    } else {
      true
    })
      and every measure_capture returned outcome {
        not breaks_record(outcome, f, figure, records[f])
      }
  }
}

spec fn has_any_failed() -> Bool {
  any measure_capture returned outcome { outcome.has_failed() }
}

fn measure_capture(
  design: Design,
  figure_list: [Figure],
  folder: RunFolder,
  name: Str,
  edit reader: Reader,
) -> Outcome<Measured> {
  proved require reads_all_of(design, reader) and figures.are_for(design, figure_list)
  claim reads_all_of(design, reader)
  claim (result is :unreadable(_)) == (inputs.read_capture failed _)
  claim before inputs.read_capture(from, _, _) { identical(from, folder) }

  // For a file that stays as it is, the result is the one that its bytes call for.
  claim never uses files except [files.read]
  claim every file: List<u8> {
    if inputs.holds(folder, name, file) {
      match result {
        :read(has_passed, Measured { capture_name, readings }) =>
          capture_name == name and are_figures_of(design, figure_list, file, has_passed, readings)
        :unreadable(_) =>
          inputs.has_failed_to_read() or not format.is_capture(file, names_of(design))
      }
    }
  }

  inputs.read_capture(folder, name, edit reader) catch e { return :unreadable(e.message) }
  has_passed = violations.find(design, reader.capture).is_empty()
  readings = figures.measure(design, figure_list, reader.capture)
  :read(has_passed, Measured { capture_name: name, readings })
}

fn measure_batch(run: Run, figure_list: [Figure], names: [Text]) -> List<Outcome<Measured>> {
  proved require figures.are_for(run.design, figure_list)
  claim every name in names { measure_capture(name: name) called }
  claim every measure_capture returned outcome { result.has(outcome) }
  claim every item in result {
    any measure_capture returned outcome { outcome == item }
  }

  claim (any outcome in result { outcome is :unreadable(_) }) == (inputs.read_capture failed _)

  // With no floors, it keeps the settled rows.
  var reader = Reader.new(run.design.rail_names())
  names.map(name => measure_capture(run.design, figure_list, run.folder, name, edit reader))
}

fn Findings.add(edit self, figure_list: [Figure], batch: [Outcome<Measured>]) {
  require @records.size == figure_list.size
  claim takes_in(figure_list, old @records, batch, @records)
  claim (@tally.failed > 0)
    == (old @tally.failed > 0 or any outcome in batch { outcome.has_failed() })
  claim (@tally.unreadable > 0)
    == (old @tally.unreadable > 0 or any outcome in batch { outcome is :unreadable(_) })

  for outcome in batch {
    @tally.add(outcome)
    if outcome is :read(_, measured) { keep_worst(edit @records, figure_list, measured) }
  }
}

fn measure_run(run: Run, figure_list: [Figure]) -> Findings {
  proved require figures.are_for(run.design, figure_list)
  claim every name in run.names { measure_capture(name: name) called }
  claim are_worst_measured(figure_list, result.records)
  claim (result.tally.failed > 0) == has_any_failed()
  claim (result.tally.unreadable > 0) == (inputs.read_capture failed _)

  // The batches are added in order, so that of equal values, the first capture's is kept.
  parts = run.batches()
  findings = cores.fold(
    parts,
    :in_order,
    Findings { tally: Tally {}, records: List.filled(figure_list.size, none) },
    batch => measure_batch(run, figure_list, batch),
    (edit so_far, take batch) => so_far.add(figure_list, batch),
  )

  prove every batch in parts {
    every name in batch { measure_capture(name: name) called }
  }

  findings
}

pub fn worst(rails: cli.File, folder: cli.File, left_out: [Text]) -> u8 {
  // What's shown is the worst of all of the run's captures.
  claim before report.worst_lines(_, shown, records) {
    are_worst_measured(shown, records)
      and figures.list returned shown
      and (any inputs.list_captures(_, _, _) returned names {
        every name in names { measure_capture(name: name) called }
      })
  }

  claim before report.worst_lines(used, _, _) { used.has_none_of(left_out) }
  claim figures.list.calls.size <= 1
  claim before measure_capture(used, wanted, from, _, _) {
    inputs.list_captures(from) returned _
      and figures.list returned wanted
      and (any inputs.read_design(_, _, asked, _) returned given {
        asked == left_out and identical(given, used)
      })
      and used.has_none_of(left_out)
  }

  // It has the exit code that `check` has.
  claim if succeeds {
    result == if inputs.read_capture failed _ { 2 } else if has_any_failed() { 1 } else { 0 }
  }

  run = Run.open(rails, folder, left_out)
  figure_list = figures.list(run.design)
  findings = measure_run(run, figure_list)
  io.with_stdout(add => add(report.worst_lines(run.design, figure_list, findings.records)))
  io.print_error(findings.tally.summary())
  findings.tally.exit_code()
}
