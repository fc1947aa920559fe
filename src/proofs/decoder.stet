// What each of the decoder's stages leaves for the next.
part of decoder

// Whether the text starts with this many lines, which start at these offsets.
spec fn are_lines(text: [u8], starts: [Offset], count: Int) -> Bool {
  0 <= count < starts.size
    and starts[0] == 0
    and every row in 0..count { is_line(text, starts[row], starts[row + 1]) }
}

// Whether `ends` marks the line feeds of the window at `at` that come after the lines found so far.
spec fn are_ends_left(text: [u8], starts: [Offset], count: Int, at: Int, ends: u64) -> Bool {
  are_lines(text, starts, count)
    and 0 <= at <= text.size - window
    and starts[count] <= at + window
    and (every i in starts[count]..at { text[i] != '\n' })
    and every k in 0..window {
      has_bit(ends, k) == (at + k >= starts[count] and text[at + k] == '\n')
    }
}

proof fn one_bit_fewer(mask: u64) {
  claim (mask == 0) == (mask.count_ones() == 0) by bits
  claim mask == 0 or masks.clear_first_set_bit(mask).count_ones() == mask.count_ones() - 1 by bits
}

spec fn line_at(text: [u8], starts: [Offset], row: Int) -> [u8] {
  if not (0 <= row < starts.size - 1 and starts[row] < starts[row + 1] <= text.size) { return [] }
  text[starts[row]..starts[row + 1] - 1]
}

spec fn lines_at(text: [u8], starts: [Offset], count: Int) -> List<List<u8>> {
  range_list(0, count).map(row => line_at(text, starts, row))
}

spec fn half_of(group: Group, limb: Int) -> Int {
  if 0 <= limb < limbs_per_group { 100 * group[2 * limb] + group[2 * limb + 1] } else { 0 }
}

spec fn limb_in(first: Group, second: Group, limb: Int) -> Int {
  if limb < limbs_per_group {
    half_of(first, limb)
  } else {
    half_of(second, limb - limbs_per_group)
  }
}

spec fn column_limb(columns: [[Limb; block_rows]], limb: Int, row: Int) -> Int {
  if 0 <= limb < columns.size and 0 <= row < block_rows { columns[limb][row] } else { 0 }
}

spec fn have_numbers(first: Group, second: Group, fields: [Field], line: [u8]) -> Bool {
  opaque

  every field in fields {
    number_in(line, field.cell) == field.number(limb => limb_in(first, second, limb))
  }
}

// Whether the line is undamaged, and this row of the groups has its numbers.
spec fn is_gathered(groups: [Group], row: Int, table: Layouts, line: [u8]) -> Bool {
  0 <= row < block_rows
    and groups.size == 2 * block_rows
    and is_row(line, table.shape)
    and have_numbers(groups[row], groups[block_rows + row], table.fields, line)
}

// Whether the line is undamaged, and this row of the columns has its numbers.
spec fn Decoder.has_row(self, row: Int, line: [u8]) -> Bool {
  0 <= row < block_rows
    and is_row(line, @layouts.shape)
    and @times[row] == time_in(line)
    and every r, position in @layouts.shape.positions {
      @samples(r)[row] == voltage_in(line, position)
    }
}

spec fn has_grown(before: Capture, after: Capture, rows: [List<u8>]) -> Bool {
  after.shape == before.shape and after.floors == before.floors and after.rows == before.rows + rows
}

// Whether the text's first bytes are whole lines, and the capture has gained just their rows.
pub spec fn has_added(before: Capture, after: Capture, text: [u8], size: Int) -> Bool {
  0 <= size <= text.size
    and (size == 0 or text[size - 1] == '\n')
    and has_grown(before, after, rows_in(text[..size]))
}
