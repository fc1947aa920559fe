// The command `time`, which times the linear scan against bisection on a run's captures.
import cli
import cores
import io
import ../bench { Timing, Trace }
import ../inputs
import ../reader { Reader }
import ../run { Run }

// Times one core's part of a run.
fn time_part(run: Run, names: [Text]) -> Timing {
  var reader = Reader.new(run.design.rail_names()), timing = Timing()
  var at = 0
  while at < names.size {
    var traces = List<Trace>(), samples = 0
    first = at
    while at < names.size and samples < bench.samples_per_batch {
      inputs.read_capture(run.folder, names[at], edit reader)
      for r, rail in run.design.rails {
        trace = Trace(reader.capture.rails[r], rail.threshold)
        samples += trace.sample_count()
        traces.push(trace)
      }

      at += 1
    }

    timing.add(bench.measure(traces, at - first, run.names.size))
  }

  timing
}

pub fn time_searches(rails: cli.File, folder: cli.File, left_out: [Text]) -> u8 {
  run = Run.open(rails, folder, left_out)
  parts = run.names.chunks(run.names.size.ceil_div(cores.count())).list()
  timing = cores.fold(parts, :in_order, Timing(), part => time_part(run, part), Timing.add)
  io.write_stdout(timing.text())
  0
}
