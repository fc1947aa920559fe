// railcheck: checks captures of a board's supply rails against a rail specification.
import cli
import cores
import io
import system
import ./bench { Timing, Trace }
import ./design { Design }
import ./inputs { Unreadable }
import ./reader { Reader }
import ./report { Tally }
import ./violations

// A core takes up to this many captures at a time, and reads them all into the same memory.
const largest_batch = 64

// Checks recorded rail voltages for ramp slope, crossing order and brownouts.
type Command =
  | check(rails: cli.File, folder: cli.File)  // list the violations in a folder of captures
  | time(rails: cli.File, folder: cli.File)   // time the linear scan against bisection on them

Command is cli.Cli

type Outcome = passed | failed(report: Text) | unreadable(message: Text)

// A small run has smaller batches, so that it still keeps every core busy.
fn batches(names: [Text]) -> List<[Text]> {
  names.chunks((names.size / (4 * cores.count())).clamp(1, largest_batch)).list()
}

fn check_batch(design: Design, folder: Path, names: [Text]) -> List<Outcome> {
  var reader =
    Reader.new(design.rails.map(rail => rail.name), design.rails.map(rail => rail.floor()))
  names.map(name => {
    inputs.read_capture(folder, name, edit reader) catch e { return :unreadable(e.message) }
    found = violations.find(design, reader.capture)
    if found.is_empty() { return :passed }
    :failed(found.map(violation => report.line(design, name, violation)).join(""))
  })
}

fn print_outcomes(edit tally: Tally, take outcomes: List<Outcome>) {
  io.with_stdout(add => {
    for outcome in outcomes {
      match outcome {
        :passed => tally.passed += 1
        :failed(lines) => {
          tally.failed += 1
          add(lines)
        }
        :unreadable(message) => {
          tally.unreadable += 1
          complain(message)
        }
      }
    }
  })
}

fn check(rails: cli.File, folder: cli.File) -> u8 {
  design = inputs.read_design(rails.path(), rails.text())
  names = inputs.list_captures(folder.path(), folder.text())
  path = folder.path()

  tally = cores.fold(
    batches(names),
    :in_order,
    Tally {},
    batch => check_batch(design, path, batch),
    print_outcomes,
  )
  io.print_error(tally.summary())
  tally.exit_code()
}

// Times one core's part of a run.
fn time_part(design: Design, folder: Path, names: [Text], run_size: Size) -> Timing {
  var reader = Reader.new(design.rails.map(rail => rail.name)), timing = Timing()
  var at = 0
  while at < names.size {
    var traces = List<Trace>(), samples = 0
    first = at
    while at < names.size and samples < bench.samples_per_batch {
      inputs.read_capture(folder, names[at], edit reader)
      for r, rail in design.rails {
        trace = Trace(reader.capture.rails[r], rail.threshold)
        samples += trace.sample_count()
        traces.push(trace)
      }

      at += 1
    }

    timing.add(bench.measure(traces, at - first, run_size))
  }

  timing
}

fn time_searches(rails: cli.File, folder: cli.File) -> u8 {
  design = inputs.read_design(rails.path(), rails.text())
  names = inputs.list_captures(folder.path(), folder.text())
  path = folder.path()

  parts = names.chunks(names.size.ceil_div(cores.count())).list()
  timing = cores.fold(
    parts,
    :in_order,
    Timing(),
    part => time_part(design, path, part, names.size),
    Timing.add,
  )
  io.write_stdout(timing.text())
  0
}

fn complain(message: Str) { Log.line("railcheck: {system.unquoted_line(message)}") }

fn main() -> u8 {
  command = cli.read<Command>("railcheck") catch e { return cli.report(e) }
  match command {
    :check(rails, folder) => check(rails, folder)
    :time(rails, folder) => time_searches(rails, folder)
  } catch failure {
    match failure {
      Unreadable(e) => complain(e.message)
      io.Error(e) => complain("the output is incomplete: {e.unquoted()}")
    }

    2
  }
}
