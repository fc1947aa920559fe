// Passes over the rows of a board that has settled, which are most of a capture.
//
// Once the rails hold their levels, row after row has the same layout. Each is still checked in
// full, but there's no line ending to find, no layout to look up and no sample to store.
must not panic

import ./capture
import ./layouts { Field, Layout, limbs_per_row, window, window_at }
import ./search { Millivolts }

// Rows are judged this many at a time.
const run_size = 128

// Returns a number of rows at the start of `text[..size]` that all fit the layout, have times that
// increase, and have each rail at or above its floor. It may stop short of the most that do.
pub simd fn count_settled(
  text: [u8],
  size: Size,
  usual: Layout,
  row_size: Size,
  fields: [Field],
  floors: [Millivolts],
) -> Size {
  require size + window <= text.size, 0 < row_size < window, fields.size == floors.size + 1
  claim result * row_size <= size

  // Only a time's last eight digits are compared, so the others mustn't change.
  first = window_at(text, 0)
  if not usual.fits(first) { return 0 }
  var layout = usual
  for k, limb in fields[0].limbs {
    if k >= 2 { layout.pin(limb, first) }
  }

  var count: Size = 0
  var previous_time = Int.min_value()
  var time_limbs = [[i32(0); 2]; run_size]
  var times = [0; run_size]
  while (count + 1) * row_size <= size {
    rows = min(size / row_size - count, run_size)
    var highest = [u8(0); window], lowest = [i32.max_value(); limbs_per_row], at = count * row_size
    for row in 0..rows {
      values = layout.values(window_at(text, at))
      for k in 0..window { highest[k] = max(highest[k], values[k]) }
      limbs = layout.limbs(values)
      for k in 0..limbs_per_row { lowest[k] = min(lowest[k], limbs[k]) }
      for k in 0..2 { time_limbs[row][k] = limbs[k] }
      at += row_size
    }

    if not layout.allows(highest) { break }
    for r, floor in floors {
      if lower_bound(fields[r + 1], lowest) < floor { return count }
    }

    for row in 0..rows {
      times[row] = Int(time_limbs[row][1]) * 10_000 + time_limbs[row][0]
    }

    if times[0] <= previous_time or not capture.increases(times[..rows]) { break }
    previous_time = times[rows - 1]
    count += rows
  }

  count
}

// No row's voltage is below the one that has each of its limbs at their lowest.
inline fn lower_bound(field: Field, lowest: [i32; limbs_per_row]) -> Int {
  match field.limbs {
    [low, high] => Int(lowest[high]) * 10_000 + lowest[low]
    [only] => Int(lowest[only])
    else => Int.min_value()
  }
}
