// Why a row that fits a layout is undamaged, and has the numbers that the layout gathers.
part of layouts

// The fields are the time's and each rail's, and no two of them share a limb.
pub spec fn are_fields(fields: [Field], shape: Shape, limb_count: Int) -> Bool {
  fields.size == shape.positions.size + 1
    and fields[0].cell == 0
    and fields[0].limbs.size == (if fields[0].has_doubled { 4 } else { 2 })
    and fields[0].limbs[0] == 0
    and fields[0].limbs[1] == 1
    and (every r in 0..shape.positions.size {
      fields[r + 1].cell == shape.positions[r]
        and fields[r + 1].cell > 0
        and fields[r + 1].limbs.size == (if fields[r + 1].has_doubled { 2 } else { 1 })
        and fields[r + 1].limbs[0] == r + 2
    })
    and (every field in fields {
      every limb in field.limbs { limb < limb_count }
    })
    and are_apart(fields)
}

spec fn are_apart(fields: [Field]) -> Bool {
  every f, field in fields {
    every g, other in fields {
      every j, limb in field.limbs {
        every k, other_limb in other.limbs { limb != other_limb or (f == g and j == k) }
      }
    }
  }
}

// The field's number, given the value of each limb.
pub spec fn Field.number(self, value_of: fn(Int) -> Int) -> Int {
  match @limbs {
    [only] => value_of(only)
    [low, high] => value_of(high) * 10_000 + value_of(low)
    [a, b, c, d] =>
      (value_of(d) * 10_000 + value_of(c)) * 100_000_000 + value_of(b) * 10_000 + value_of(a)
    else => 0
  }
}

// The lowest line that fits, which has a zero for each digit.
spec fn Layout.line(self) -> [u8] { @low[..@low[..].find_or_end('\n')] }

// With its line feed.
pub spec fn Layout.row_size(self) -> Int { @line().size + 1 }

pub spec fn Layout.accepts(self, row: [u8]) -> Bool {
  row.size == window and every k in 0..window { row[k] -% @low[k] <= @range[k] }
}

// Whether it was made from this row, and accepts it whatever follows.
spec fn Layout.takes(self, row: [u8]) -> Bool {
  every k in 0..window {
    if k < row.size {
      @low[k] == min(row[k], '0') and row[k] - @low[k] <= @range[k]
    } else {
      @range[k] == 255
    }
  }
}

spec fn Layout.term(self, row: [u8], place: Int) -> Int {
  require row.size == window, 0 <= place < 4 * limbs_per_row

  if @weights[place] == 0 {
    0
  } else {
    Int(@weights[place]) * (row[@positions[place] % window] - '0')
  }
}

// What a limb is worth in a row, with the number's sign.
pub spec fn Layout.limb(self, row: [u8], limb: Int) -> Int {
  opaque

  if row.size != window or not (0 <= limb < limbs_per_row) { return 0 }
  100 * (@term(row, 4 * limb) + @term(row, 4 * limb + 1))
    + @term(row, 4 * limb + 2)
    + @term(row, 4 * limb + 3)
}

// A byte below '0' can't change, and no other byte can become one.
spec fn Layout.fixes_punctuation(self) -> Bool {
  @row_size() < window and every at in 0..@row_size() {
    if @low[at] < '0' { @range[at] == 0 } else { @low[at] == '0' and @range[at] <= 255 - '0' }
  }
}

// Only digits are gathered.
pub spec fn Layout.weighs_digits(self) -> Bool {
  every place in 0..4 * limbs_per_row {
    @weights[place] == 0
      or (@positions[place] < window
        and @low[@positions[place]] == '0'
        and @range[@positions[place]] == 9)
  }
}

spec fn Layout.is_unused(self, limb: Int) -> Bool {
  0 <= limb < limbs_per_row and every place in 4 * limb..4 * limb + 4 { @weights[place] == 0 }
}

// Whether the place gathers the number's digit for this power of ten, or else nothing.
spec fn Layout.has_digit(self, place: Int, power: Int, at: Spelling, is_negative: Bool) -> Bool {
  0 <= place < 4 * limbs_per_row
    and if power < at.end - at.start {
      @positions[place] == at.end - 1 - power
        and @weights[place]
          == (if is_negative {
            if place % 2 == 0 { -10 } else { -1 }
          } else if place % 2 == 0 {
            10
          } else {
            1
          })
    } else {
      @weights[place] == 0
    }
}

spec fn Layout.has_limbs(self, limbs: [LimbIndex], at: Spelling, is_negative: Bool) -> Bool {
  every k, limb in limbs {
    every place in 4 * limb..4 * limb + 4 {
      @has_digit(place, 4 * k + 4 * limb + 3 - place, at, is_negative)
    }
  }
}

spec fn Layout.has_field_at(self, field: Field, at: Spelling) -> Bool {
  is_cell(@line(), field.cell, at.cell_start, at.cell_end)
    and is_spelled(@line(), at)
    and at.end - at.start <= 4 * field.limbs.size
    and (every i in at.start..at.end { @range[i] == 9 })
    and @has_limbs(field.limbs, at, @line()[at.sign] == '-')
}

spec fn Layout.has_field(self, field: Field) -> Bool {
  opaque

  any at: Spelling { @has_field_at(field, at) }
}

// All that's relied on of a layout.
pub spec fn Layout.is_for(self, fields: [Field], width: Int, limb_count: Int) -> Bool {
  opaque

  claim if result { @weighs_digits() and 0 < @row_size() < window }

  @fixes_punctuation()
    and @weighs_digits()
    and commas_before(@line(), @line().size) + 1 == width
    and not format.has_open_quote(@line())
    and (every field in fields { @has_field(field) })
    and every limb in limb_count..limbs_per_row { @is_unused(limb) }
}

proof fn same_commas(a: [u8], b: [u8], end: Int) {
  require a.size == b.size, every i in 0..a.size { (a[i] == ',') == (b[i] == ',') }
  decreases end
  claim commas_before(a, end) == commas_before(b, end)

  if end > 0 { same_commas(a, b, end - 1) }
}

// Whether the two only differ in bytes from '0' up.
spec fn have_same_punctuation(a: [u8], b: [u8]) -> Bool {
  a.size == b.size and every i in 0..a.size { min(a[i], '0') == min(b[i], '0') }
}

proof fn same_quote_count(a: [u8], b: [u8]) {
  require have_same_punctuation(a, b)
  decreases a.size
  claim a.count(byte => byte == '"') == b.count(byte => byte == '"')

  if a.size > 0 { same_quote_count(a[..a.size - 1], b[..b.size - 1]) }
}

proof fn same_cell_quote(a: [u8], b: [u8]) {
  require have_same_punctuation(a, b)
  claim format.is_left_open(a.trim()) == format.is_left_open(b.trim())

  same_quote_count(a.trim(), b.trim())
}

proof fn same_open_quotes(a: [u8], b: [u8]) {
  require have_same_punctuation(a, b)
  decreases a.size
  claim format.has_open_quote(a) == format.has_open_quote(b)

  first = a.find_or_end(',')
  same_cell_quote(a[..first], b[..first])
  format.first_cell_quote(a)
  format.first_cell_quote(b)
  if first < a.size { same_open_quotes(a[first + 1..], b[first + 1..]) }
}

proof fn limb_is_read(
  layout: Layout,
  row: [u8],
  limbs: [LimbIndex],
  at: Spelling,
  is_negative: Bool,
  k: Int,
) {
  require row.size == window, are_digits(row, at.start, at.end)
  require layout.has_limbs(limbs, at, is_negative), 0 <= k < limbs.size
  claim layout.limb(row, limbs[k])
    == if is_negative {
      -limb_of(row[at.start..at.end], k)
    } else {
      limb_of(row[at.start..at.end], k)
    }

  claim -9999 <= layout.limb(row, limbs[k]) <= 9999
}

spec fn Layout.reads_field(self, row: [u8], field: Field) -> Bool {
  @row_size() <= row.size
    and number_in(row[..@row_size() - 1], field.cell) == field.number(limb => @limb(row, limb))
    and every limb in field.limbs { -9999 <= @limb(row, limb) <= 9999 }
}

proof fn field_is_read(layout: Layout, row: [u8], field: Field, at: Spelling) {
  require layout.fixes_punctuation(), layout.accepts(row), layout.has_field_at(field, at)
  require field.limbs.size is 1 | 2 | 4
  claim layout.reads_field(row, field)

  line = row[..layout.line().size]
  prove every i in 0..line.size { min(line[i], '0') == layout.line()[i] }
  format.spelled_number(line, field.cell, at)
  digits = row[at.start..at.end]
  format.value_by_limbs(digits)
  is_negative = layout.line()[at.sign] == '-'
  prove every k, limb in field.limbs {
    -9999 <= layout.limb(row, limb) <= 9999
      and layout.limb(row, limb)
        == if is_negative { -limb_of(digits, k) } else { limb_of(digits, k) }
  } by {
    limb_is_read(layout, row, field.limbs, at, is_negative, k)
  }
}

// Whether the text has an undamaged row at `start`, whose numbers are the ones in the layout's
// limbs.
pub spec fn Layout.reads(self, text: [u8], start: Int, fields: [Field], shape: Shape) -> Bool {
  if not (0 <= start <= text.size - window) { return false }
  next = start + @row_size()
  is_line(text, start, next) and is_row(text[start..next - 1], shape) and every field in fields {
    number_in(text[start..next - 1], field.cell)
      == field.number(limb => @limb(text[start..start + window], limb))
  }
}

pub proof fn fitting_row_is_read(
  layout: Layout,
  text: [u8],
  start: Int,
  fields: [Field],
  shape: Shape,
  limb_count: Int,
) {
  require are_fields(fields, shape, limb_count), layout.is_for(fields, shape.width, limb_count)
  require 0 <= start <= text.size - window, layout.accepts(text[start..start + window])
  claim layout.reads(text, start, fields, shape)

  row = text[start..start + window]
  line = row[..layout.line().size]
  prove is_line(text, start, start + layout.row_size())
  prove line == text[start..start + layout.row_size() - 1]
  same_commas(line, layout.line(), line.size)
  same_open_quotes(line, layout.line())
  format.cell_count(line)
  prove every f, field in fields { layout.reads_field(row, field) } by {
    prove f == 0 or fields[(f - 1) + 1].limbs.size is 1 | 2
    prove every at: Spelling {
      if layout.has_field_at(field, at) { layout.reads_field(row, field) }
    } by {
      field_is_read(layout, row, field, at)
    }
  }
}

// Whether `after` only differs in that more bytes have to be digits, and in these limbs.
spec fn Layout.grew_from(self, before: Layout, limbs: [LimbIndex]) -> Bool {
  @low == before.low
    and (every i in 0..window { @range[i] == before.range[i] or @range[i] == 9 })
    and every place in 0..4 * limbs_per_row {
      (any limb in limbs { 4 * limb <= place < 4 * limb + 4 })
        or (@positions[place] == before.positions[place]
          and @weights[place] == before.weights[place])
    }
}

proof fn field_is_kept(before: Layout, after: Layout, limbs: [LimbIndex], field: Field) {
  require before.has_field(field), after.grew_from(before, limbs)
  require every limb in field.limbs { not limbs.has(limb) }
  claim after.has_field(field)
}

proof fn wider_field_is_kept(layout: Layout, before: Field, after: Field) {
  require layout.has_field(before),
    after.cell == before.cell,
    before.limbs.is_prefix_of(after.limbs)
  require every k in before.limbs.size..after.limbs.size { layout.is_unused(after.limbs[k]) }
  claim layout.has_field(after)
}
