// Passes over the rows of a board that has settled, which are most of a capture.
//
// Once the rails hold their levels, row after row has the same layout. Each is still checked in
// full, but there's no line ending to find, no layout to look up and no sample to store.
// reader.stet says where this fits among the ways of reading.
must not panic

part proofs/skim

import ./capture
import ./format { Shape, is_line, is_row, is_settled, time_in }
import ./layouts { Field, Layout, Layouts, Window, limbs_per_row, window, window_at }
import ./search { Millivolts }

// Rows are judged this many at a time.
const run_size = 128

// Returns a number of rows at the start of `text[..size]` that all fit the layout, have times that
// increase, and have each rail at or above its floor. It may stop short of the most that do.
pub simd fn count_settled(
  text: [u8],
  size: Size,
  usual: Layout,
  row_size: Size,
  table: Layouts,
  floors: [Millivolts],
) -> Size {
  require size + window <= text.size, 0 < row_size < window, table.fields.size == floors.size + 1
  proved require table.can_use(usual) and usual.row_size() == row_size
  claim result * row_size <= size
  claim every row in 0..result {
    is_settled_row(text, usual, row_size, row, table.shape, floors)
  }

  claim every row in 1..result {
    time_in(line_of(text, row_size, row - 1)) < time_in(line_of(text, row_size, row))
  }

  // Only a time's last eight digits are compared, so the others mustn't change.
  first = window_at(text, 0)
  if not usual.fits(first) { return 0 }
  fields = table.fields[..]
  layout = usual.pinned(fields[0].limbs[2..], first)
  spec high = high_part(usual, fields[0], first)

  var count: Size = 0
  var previous_time = Int.min_value()
  var time_limbs = [[i32(0); 2]; run_size]
  var times = [0; run_size]
  while (count + 1) * row_size <= size {
    // A run only counts once its extremes have vouched for every row in it.
    invariant every row in 0..count {
      is_settled_row(text, usual, row_size, row, table.shape, floors)
    }

    invariant count == 0 or time_in(line_of(text, row_size, count - 1)) == high + previous_time

    rows = min(size / row_size - count, run_size)
    var highest = [u8(0); window], lowest = [i32.max_value(); limbs_per_row], at = count * row_size
    for row in 0..rows {
      invariant at == (count + row) * row_size
      invariant every i in count..count + row {
        is_within(window_of(text, row_size, i), layout, highest, lowest)
      }

      invariant every i in count..count + row {
        time_limbs[i - count][0] == limb_in(text, layout, row_size, i, 0)
          and time_limbs[i - count][1] == limb_in(text, layout, row_size, i, 1)
      }

      prove window_of(text, row_size, count + row) == text[at..at + window]
      values = layout.values(window_at(text, at))
      for k in 0..window { highest[k] = max(highest[k], values[k]) }
      limbs = layout.limbs(values)
      for k in 0..limbs_per_row { lowest[k] = min(lowest[k], limbs[k]) }
      for k in 0..2 { time_limbs[row][k] = limbs[k] }
      at += row_size
    }

    if not layout.allows(highest) { break }
    for r, floor in floors {
      if lower_bound(fields[r + 1], lowest) < floor { return count }
    }

    for row in 0..rows {
      times[row] = Int(time_limbs[row][1]) * 10_000 + time_limbs[row][0]
    }

    prove every row in count..count + rows {
      is_settled_row(text, usual, row_size, row, table.shape, floors)
        and time_in(line_of(text, row_size, row)) == high + times[row - count]
    } by {
      row_is_settled(text, usual, layout, row_size, row, table, floors, first, highest, lowest)
    }

    if times[0] <= previous_time or not capture.increases(times[..rows]) { break }
    previous_time = times[rows - 1]
    count += rows
  }

  count
}

// No row's voltage is below the one that has each of its limbs at their lowest.
inline fn lower_bound(field: Field, lowest: [i32; limbs_per_row]) -> Int {
  match field.limbs {
    [low, high] => Int(lowest[high]) * 10_000 + lowest[low]
    [only] => Int(lowest[only])
    else => Int.min_value()
  }
}
