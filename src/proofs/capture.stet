// How a capture's samples stand for its rows.
part of capture

// Positions among a capture's rows, of which a proof may have any number.
pub spec data Kept { positions: List<Int> }

// Whether the rows from `first` to `last` may be cut down to those two.
pub spec fn are_settled(
  rows: [List<u8>],
  first: Int,
  last: Int,
  shape: Shape,
  floors: List<Millivolts>?,
) -> Bool {
  0 <= first <= last < rows.size
    and floors is some(levels)
    and every i in first..last + 1 { is_settled(rows[i], shape, levels) }
}

// Whether `kept` lists the rows in order, and only skips those between settled neighbors.
pub spec fn skips_only_settled(
  kept: [Int],
  rows: [List<u8>],
  shape: Shape,
  floors: List<Millivolts>?,
) -> Bool {
  opaque

  claim if result { (kept.size == 0) == (rows.size == 0) }
  claim if result and kept.size > 0 { kept[0] == 0 and kept[kept.size - 1] == rows.size - 1 }

  if kept.size == 0 { return rows.size == 0 }
  kept[0] == 0
    and kept[kept.size - 1] == rows.size - 1
    and (every at in kept { 0 <= at < rows.size })
    and every k in 1..kept.size {
      kept[k] == kept[k - 1] + 1
        or (kept[k] > kept[k - 1] and are_settled(rows, kept[k - 1], kept[k], shape, floors))
    }
}

// Whether these are the times and the voltages of the rows that are kept.
pub spec fn are_samples_of(
  kept: [Int],
  rows: [List<u8>],
  shape: Shape,
  times: [Microseconds],
  rails: [List<Millivolts>],
) -> Bool {
  opaque

  claim if result {
    times.size == kept.size and rails.size == shape.positions.size
  }

  claim if result and kept.size > 0 and kept[kept.size - 1] == rows.size - 1 {
    rows.size > 0 and times[times.size - 1] == time_in(rows[rows.size - 1])
  }

  times.size == kept.size
    and rails.size == shape.positions.size
    and (every k, at in kept { 0 <= at < rows.size and times[k] == time_in(rows[at]) })
    and every r, samples in rails {
      samples.size == kept.size
        and every k, at in kept { samples[k] == voltage_in(rows[at], shape.positions[r]) }
    }
}

// Whether these rows may be added by keeping only the last `count` of them.
pub spec fn Capture.may_skip_to(self, rows: [List<u8>], count: Int) -> Bool {
  if count == rows.size {
    return every row in rows { is_row(row, @shape) }
  }

  0 < count < rows.size
    and are_sound(@rows + rows, @shape)
    and are_settled(@rows + rows, @rows.size - 1, @rows.size + rows.size - count, @shape, @floors)
}

// The positions that are kept, once the last `count` of `size` rows are too.
spec fn kept_with(kept: [Int], size: Int, count: Int) -> List<Int> {
  kept + range_list(size - count, size)
}

proof fn skips_grow(
  kept: [Int],
  rows: [List<u8>],
  more: [List<u8>],
  count: Int,
  shape: Shape,
  floors: List<Millivolts>?,
) {
  require skips_only_settled(kept, rows, shape, floors), 0 < count <= more.size
  require count == more.size
    or are_settled(rows + more, rows.size - 1, rows.size + more.size - count, shape, floors)
  claim skips_only_settled(
    kept_with(kept, rows.size + more.size, count),
    rows + more,
    shape,
    floors,
  )
}

proof fn sound_rows_join(rows: [List<u8>], more: [List<u8>], shape: Shape) {
  require are_sound(rows, shape), are_sound(more, shape)
  require rows.size == 0 or more.size == 0 or time_in(rows[rows.size - 1]) < time_in(more[0])
  claim are_sound(rows + more, shape)
}

// Once the first of some settled rows has been added, only the last has to be.
pub proof fn rest_are_settled(
  before: [List<u8>],
  rows: [List<u8>],
  shape: Shape,
  floors: List<Millivolts>?,
) {
  require rows.size >= 2, are_sound(rows, shape), are_settled(rows, 0, rows.size - 1, shape, floors)
  require are_sound(before + rows[..1], shape)
  claim before + rows[..1] + rows[1..] == before + rows and are_sound(before + rows, shape)
  claim are_settled(before + rows, before.size, before.size + rows.size - 1, shape, floors)

  sound_rows_join(before, rows, shape)
}

// With no floors, a capture has a sample for every row.
pub proof fn has_every_row(capture: Capture) {
  require capture.floors is none
  claim capture.times == format.times_in(capture.rows)
  claim capture.rails == format.rails_in(capture.rows, capture.shape)

  kept = capture.kept.positions
  prove every k in 0..kept.size { kept[k] == k }
}
