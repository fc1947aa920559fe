// Times the linear scan against bisection, over every rail of a run's captures.
//
// The run is timed a batch at a time, and a round's figure is the sum of that round's in each
// batch. So it's still what one core would take for the whole run, which never has to be held at
// once.
import extra/timing
import ./search { Millivolts, is_monotone }
import ./segments

// Each round times every search in turn.
const rounds = 20

// About how long each search is timed for, over the whole run. On noisy captures, those on the
// samples are much quicker, and make as many calls in a fifth of the time.
const time_on_segments = 500ms
const time_on_samples = 100ms

// With far fewer samples than this, the processor would learn a batch's branches by heart.
pub const samples_per_batch = 200_000

// One rail of one capture. No search looks past the segment with the crossing, so the samples end
// there.
pub type Trace { samples: List<Millivolts>, ends: List<Size>, threshold: Millivolts }
  claim segments.are_segment_ends(@samples, @ends)

pub fn Trace.new(samples: [Millivolts], threshold: Millivolts) -> Trace {
  crossing = segments.find_crossing(samples, threshold)
  ends = segments.split(samples, if crossing is some(at) { at + 1 } else { samples.size })
  Trace { samples: copy samples[..ends.last() else 0], ends: copy ends[..], threshold }
}

// It gets vector instructions as `scan_samples` does, or bisection would seem further ahead than it
// is on long segments.
simd fn Trace.scan_segments(self) -> Size? {
  var start: Size = 0
  for end in @ends {
    if search.scan(@samples[start..end], @threshold) is some(at) { return start + at }
    start = end
  }

  none
}

fn Trace.bisect_segments(self) -> Size? {
  claim same as Trace.scan_segments

  var start: Size = 0
  for end in @ends {
    if search.bisect(@samples[start..end], @threshold) is some(at) { return start + at }
    start = end
  }

  none
}

// Splitting uses vector instructions, so the scan that it's compared with gets them too.
simd fn Trace.scan_samples(self) -> Size? { search.scan(@samples, @threshold) }

pub fn Trace.sample_count(self) -> Size { @samples.size }

// What has been measured of some of a run's traces.
pub type Timing {
  traces: Int = 0,
  samples: Int = 0,
  segments: Int = 0,
  on_segments: timing.Report = timing.Report { cases: [] },
  on_samples: timing.Report = timing.Report { cases: [] },
}

pub fn Timing.new() -> Timing { Timing {} }

// Times a batch that has this many of the run's captures, in their share of the time. Splitting
// reads every sample, as a scan does. So there's a second report that includes it.
pub fn measure(take traces: List<Trace>, captures: Int, run_size: Int) -> Timing {
  require 0 < captures <= run_size

  batch = Frozen.of(traces)
  inputs = timing.inputs([batch])
  var options = timing.Options { time_per_case: time_on_segments * captures / run_size, rounds }
  on_segments = timing.run(options, (edit bench) => {
    bench.time("linear scan", inputs, all => all.map(trace => trace.scan_segments()))
    bench.time("bisection", inputs, all => all.map(trace => trace.bisect_segments()))
  })

  options.time_per_case = time_on_samples * captures / run_size
  on_samples = timing.run(options, (edit bench) => {
    bench.time("linear scan", inputs, all => all.map(trace => trace.scan_samples()))
    bench.time("split, bisect", inputs, all => {
      all.map(trace => segments.find_crossing(trace.samples, trace.threshold))
    })
  })

  Timing {
    traces: batch.size,
    samples: batch.sum(trace => trace.samples.size),
    segments: batch.sum(trace => trace.ends.size),
    on_segments,
    on_samples,
  }
}

pub fn Timing.add(edit self, take other: Timing) {
  @traces += other.traces
  @samples += other.samples
  @segments += other.segments
  @on_segments = sum(@on_segments, other.on_segments)
  @on_samples = sum(@on_samples, other.on_samples)
}

// A slow search may stop early, so this keeps the rounds that both reports have.
fn sum(a: timing.Report, b: timing.Report) -> timing.Report {
  if a.cases.is_empty() { return b }
  cases = a.cases.map(case => {
    other = b.get(case.name) else panic("every batch times the same searches")
    count = min(case.samples_ns.size, other.samples_ns.size)
    timing.Case {
      name: case.name,
      samples_ns: List.filled_by(count, round => case.samples_ns[round] + other.samples_ns[round]),
      overhead_ns: case.overhead_ns + other.overhead_ns,
    }
  })

  timing.Report { cases }
}

pub fn Timing.text(self) -> Text {
  heading = "A call finds the crossings of {@traces.with_noun("rail trace", "rail traces")}"
  sample_count = @samples.with_noun("sample", "samples")
  """
    {heading}, in {sample_count} and {@segments.with_noun("segment", "segments")}.

    On segments that are already split:
    {@on_segments.comparison_text("linear scan").trim_end()}

    On the samples as recorded:
    {@on_samples.comparison_text("linear scan").trim_end()}

    """
}
