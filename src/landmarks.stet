// Finds the places in a rail's samples that both its violations and its figures are measured from.
must not panic

import ./brownout { Limit }
import ./capture { Capture }
import ./design { Design, Rail }
import ./rules { climb_size }
import ./search { Millivolts, is_first_reaching }
import ./segments
import ./slope { Microseconds }

pub spec fn are_crossings_of(design: Design, capture: Capture, crossings: [Size?]) -> Bool {
  capture.rails.size == design.rails.size
    and crossings.size == design.rails.size
    and every r in 0..crossings.size {
      is_first_reaching(capture.rails[r], design.rails[r].threshold, crossings[r])
    }
}

// Returns the sample in which each rail crosses its threshold, if it does.
pub fn find_crossings(design: Design, capture: Capture) -> List<Size?> {
  require capture.rails.size == design.rails.size
  claim are_crossings_of(design, capture, result)

  List.filled_by(design.rails.size, r => {
    segments.find_crossing(capture.rails[r], design.rails[r].threshold)
  })
}

// Returns how many samples there are up to the end of the rise, which includes the crossing.
pub fn find_rise_end(samples: [Millivolts], crossing: Size?) -> Size {
  require if crossing is some(at) { at < samples.size }

  if crossing is some(at) { at + 1 } else { samples.size }
}

// A stretch of a rail that's watched for sags below a limit. A sag that has recovered by the sample
// at `excused_until` is let off.
pub data Watch { times: [Microseconds], samples: [Millivolts], limit: Limit, excused_until: Size }

// Returns the watch on the climb to a brownout level that's above the threshold, which is empty for
// other rails, and then the one on the whole capture.
pub fn find_watches(
  times: [Microseconds],
  samples: [Millivolts],
  rail: Rail,
  crossing: Size?,
) -> (Watch, Watch) {
  require times.size == samples.size
  proved require is_first_reaching(samples, rail.threshold, crossing)

  climb = find_climb_size(samples, rail)
  on_climb = Limit { ..rail.brownout, level: rail.threshold }
  excused = if rail.max_fallback is none { 0 } else { crossing else 0 }
  (
    Watch { times: times[..climb], samples: samples[..climb], limit: on_climb, excused_until: 0 },
    Watch { times, samples, limit: rail.brownout, excused_until: excused },
  )
}

simd fn find_climb_size(samples: [Millivolts], rail: Rail) -> Size {
  claim result == climb_size(samples, rail)

  if rail.threshold >= rail.brownout.level { return 0 }
  if search.scan(samples, rail.brownout.level) is some(at) { at + 1 } else { 0 }
}
