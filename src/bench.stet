// Times the linear scan against bisection, over every rail of a run's captures.
import extra/timing
import ./search { Millivolts, is_monotone }
import ./segments

// Each round times every search in turn, on the whole run.
const rounds = 20

type Segment { start: Size, end: Size }

// One rail of one capture. No search looks past the segment with the crossing, so the samples end
// there, which lets a large run fit in memory.
pub type Trace { samples: List<Millivolts>, segments: List<Segment>, threshold: Millivolts }
  claim every segment in @segments {
    segment.start <= segment.end <= @samples.size
      and is_monotone(@samples[segment.start..segment.end])
  }

pub fn Trace.new(samples: [Millivolts], threshold: Millivolts) -> Trace {
  var split = List<Segment>(), end: Size = 0
  while end < samples.size {
    start = end
    end += segments.first_size(samples[start..])
    split.push(Segment { start, end })
    if search.bisect(samples[start..end], threshold) is not none { break }
  }

  Trace { samples: copy samples[..end], segments: split, threshold }
}

fn Trace.scan_segments(self) -> Size? {
  for segment in @segments {
    samples = @samples[segment.start..segment.end]
    if search.scan(samples, @threshold) is some(at) { return segment.start + at }
  }

  none
}

fn Trace.bisect_segments(self) -> Size? {
  claim same as Trace.scan_segments

  for segment in @segments {
    samples = @samples[segment.start..segment.end]
    if search.bisect(samples, @threshold) is some(at) { return segment.start + at }
  }

  none
}

// Splitting reads every sample, as a scan does. So the report has a second table that includes it.
pub fn run(take traces: List<Trace>) -> Text {
  sample_count = traces.sum(trace => trace.samples.size).with_noun("sample", "samples")
  segment_count = traces.sum(trace => trace.segments.size).with_noun("segment", "segments")
  heading = "A call finds the crossings of {traces.size.with_noun("rail trace", "rail traces")}"

  whole_run = timing.inputs([Frozen.of(traces)])
  options = timing.Options { rounds }
  on_segments = timing.run(options, (edit bench) => {
    bench.time("linear scan", whole_run, all => all.map(trace => trace.scan_segments()))
    bench.time("bisection", whole_run, all => all.map(trace => trace.bisect_segments()))
  })

  on_samples = timing.run(options, (edit bench) => {
    bench.time("linear scan", whole_run, all => {
      all.map(trace => search.scan(trace.samples, trace.threshold))
    })

    bench.time("split, bisect", whole_run, all => {
      all.map(trace => segments.find_crossing(trace.samples, trace.threshold))
    })
  })

  """
    {heading}, in {sample_count} and {segment_count}.

    On segments that are already split:
    {on_segments.comparison_text("linear scan").trim_end()}

    On the samples as recorded:
    {on_samples.comparison_text("linear scan").trim_end()}

    """
}
