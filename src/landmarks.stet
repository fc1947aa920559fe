// Finds the places in a rail's samples that both its violations and its figures are measured from.
must not panic

import ./capture { Capture }
import ./design { Design }
import ./search { Millivolts, is_first_reaching }
import ./segments

pub spec fn are_crossings_of(design: Design, capture: Capture, crossings: [Size?]) -> Bool {
  capture.rails.size == design.rails.size
    and crossings.size == design.rails.size
    and every r in 0..crossings.size {
      is_first_reaching(capture.rails[r], design.rails[r].threshold, crossings[r])
    }
}

// Returns the sample in which each rail crosses its threshold, if it does.
pub fn find_crossings(design: Design, capture: Capture) -> List<Size?> {
  require capture.rails.size == design.rails.size
  claim are_crossings_of(design, capture, result)

  List.filled_by(design.rails.size, r => {
    segments.find_crossing(capture.rails[r], design.rails[r].threshold)
  })
}

// Returns how many samples there are up to the end of the rise, which includes the crossing.
pub fn find_rise_end(samples: [Millivolts], crossing: Size?) -> Size {
  require if crossing is some(at) { at < samples.size }

  if crossing is some(at) { at + 1 } else { samples.size }
}
