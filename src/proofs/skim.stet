// Why a run's extremes vouch for each of its rows.
part of skim

// The bytes that a row starts, among rows of one size.
pub spec fn window_of(text: [u8], row_size: Int, row: Int) -> [u8] {
  start = row * row_size
  if 0 <= start <= text.size - window { text[start..start + window] } else { [] }
}

pub spec fn line_of(text: [u8], row_size: Int, row: Int) -> [u8] {
  start = row * row_size
  if 0 <= start < start + row_size <= text.size { text[start..start + row_size - 1] } else { [] }
}

pub spec fn is_settled_row(
  text: [u8],
  usual: Layout,
  row_size: Int,
  row: Int,
  shape: Shape,
  floors: [Millivolts],
) -> Bool {
  opaque

  usual.accepts(window_of(text, row_size, row))
    and is_line(text, row * row_size, row * row_size + row_size)
    and is_row(line_of(text, row_size, row), shape)
    and is_settled(line_of(text, row_size, row), shape, floors)
}

spec fn limb_in(text: [u8], layout: Layout, row_size: Int, row: Int, limb: Int) -> Int {
  layout.value_limb(layout.values_in(window_of(text, row_size, row)), limb)
}

// Whether none of a row's values is above `highest`, and none of its limbs is below `lowest`.
spec fn is_within(bytes: [u8], layout: Layout, highest: [u8], lowest: [i32]) -> Bool {
  bytes.size == window
    and highest.size == window
    and lowest.size == limbs_per_row
    and (every k in 0..window { layout.values_in(bytes)[k] <= highest[k] })
    and every limb in 0..limbs_per_row {
      lowest[limb] <= layout.value_limb(layout.values_in(bytes), limb)
    }
}

// A time without its last eight digits.
spec fn high_part(usual: Layout, time: Field, first: [u8]) -> Int {
  if time.limbs is [_, _, low, high] {
    (usual.limb(first, high) * 10_000 + usual.limb(first, low)) * 100_000_000
  } else {
    0
  }
}

proof fn row_is_settled(
  text: [u8],
  usual: Layout,
  pinned: Layout,
  row_size: Int,
  row: Int,
  table: Layouts,
  floors: [Millivolts],
  first: [u8],
  highest: Window,
  lowest: [i32; limbs_per_row],
) {
  require table.can_use(usual), usual.row_size() == row_size, table.fields.size == floors.size + 1
  require usual.accepts(first), pinned.is_pinned(usual, table.fields[0].limbs[2..], first)
  require is_within(window_of(text, row_size, row), pinned, highest, lowest), pinned.allows(highest)
  require every r in 0..floors.size { lower_bound(table.fields[r + 1], lowest) >= floors[r] }
  claim is_settled_row(text, usual, row_size, row, table.shape, floors)
  claim time_in(line_of(text, row_size, row))
    == high_part(usual, table.fields[0], first)
      + limb_in(text, pinned, row_size, row, 1) * 10_000
      + limb_in(text, pinned, row_size, row, 0)

  (bytes, line) = (window_of(text, row_size, row), line_of(text, row_size, row))
  layouts.pinned_row_is_read(
    pinned, usual, first, bytes, table.fields, table.shape, table.limb_count,
  )
  layouts.fitting_row_is_read(
    usual,
    text,
    row * row_size,
    table.fields,
    table.shape,
    table.limb_count,
  )
}

pub spec fn lines_of(text: [u8], row_size: Int, count: Int) -> List<List<u8>> {
  range_list(0, count).map(row => line_of(text, row_size, row))
}

// What `count_settled` claims of each row, said of the stretch that they make up.
pub proof fn skimmed_rows(
  text: [u8],
  usual: Layout,
  row_size: Int,
  count: Int,
  shape: Shape,
  floors: List<Millivolts>,
) {
  require count > 0,
    every row in 0..count { is_settled_row(text, usual, row_size, row, shape, floors) }
  require every row in 1..count {
    time_in(line_of(text, row_size, row - 1)) < time_in(line_of(text, row_size, row))
  }

  claim 0 < count * row_size <= text.size and text[count * row_size - 1] == '\n'
  claim format.rows_in(text[..count * row_size]) == lines_of(text, row_size, count)
  claim format.are_sound(lines_of(text, row_size, count), shape)
  claim capture.are_settled(lines_of(text, row_size, count), 0, count - 1, shape, floors)

  rows = lines_of(text, row_size, count)
  format.lines_are_rows(
    text,
    range_list(0, count + 1).map(row => row * row_size),
    rows,
    shape,
    count,
  )
  prove every i in 0..count {
    is_row(rows[i], shape) and is_settled(rows[i], shape, floors)
  }

  steps_add_up(rows, count)
}

proof fn steps_add_up(rows: [List<u8>], count: Int) {
  require count <= rows.size, every i in 1..rows.size { time_in(rows[i - 1]) < time_in(rows[i]) }
  decreases count
  claim every j in 0..count {
    every i in 0..j { time_in(rows[i]) < time_in(rows[j]) }
  }

  if count > 0 { steps_add_up(rows, count - 1) }
}
