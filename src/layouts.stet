// Remembers how a capture's rows are laid out: where their digits, signs and commas are.
//
// A run has millions of rows, but only hundreds of layouts. Each is worked out once, and then a few
// vector instructions can check a row against it and gather the row's digits. reader.stet
// says where this fits among the ways of reading.
must not panic

part proofs/layouts, proofs/pinning

import masks
import ./capture { Header }
import ./format {
  Shape, Spelling, are_digits, commas_before, digit_at, is_cell, is_line, is_row, is_spelled,
  limb_of, number_in,
}

// Only a row that's shorter than this, with its line ending, can have a layout.
pub const window = 64
pub type Window = [u8; window]

// A number is gathered in limbs of four digits. A row's numbers share this many.
pub const limbs_per_row = 16
pub type LimbIndex = Int where 0 <= it < limbs_per_row

const most_layouts = 4096
const slot_bits = 14
pub const slot_count = 1 << slot_bits
const free_slot: u16 = 0xffff
const most_probes = 8

type Weight = i8 where -10 <= it <= 10

// What two neighboring digits are worth. Real ones are within 99, but this range needs no proof.
pub type Pair = i16 where -300 <= it <= 300

pub type Layout {
  // A row has this layout if each byte is from `low` to `low + range`.
  low: Window,
  range: Window,

  // Where in the row each digit of each limb is, and its weight in its pair. The weight has the
  // number's sign, and is 0 where the number has no digit.
  positions: [u8; 4 * limbs_per_row],
  weights: [Weight; 4 * limbs_per_row],
}

pub inline fn window_at(text: [u8], at: Size) -> Window {
  require at + window <= text.size
  claim result[..] == text[at..at + window]

  var bytes = [u8(0); window]
  for k in 0..window { bytes[k] = text[at + k] }
  bytes
}

pub inline fn Layout.fits(self, row: Window) -> Bool {
  claim result == @accepts(row)

  @allows(@values(row))
}

// How far each byte is above the lowest that it may be. For a digit, that's its value.
pub inline fn Layout.values(self, row: Window) -> Window {
  claim result[..] == @values_in(row)

  var values = [u8(0); window]
  for k in 0..window { values[k] = row[k] -% @low[k] }
  values
}

pub inline fn Layout.allows(self, values: Window) -> Bool {
  claim result == every k in 0..window { values[k] <= @range[k] }

  masks.bitmask_x64(k => values[k] > @range[k]) == 0
}

// Returns the two halves of each limb, for a row that fits.
pub inline fn Layout.gather(self, row: Window) -> [Pair; 2 * limbs_per_row] {
  claim if @weighs_digits() and @accepts(row) {
    every limb in 0..limbs_per_row {
      100 * result[2 * limb] + result[2 * limb + 1] == @limb(row, limb)
    }
  }

  var digits = [u8(0); 4 * limbs_per_row], pairs = [Pair(0); 2 * limbs_per_row]
  for k in 0..4 * limbs_per_row { digits[k] = row[@positions[k] % window] & 0x0f }
  prove every k in 0..4 * limbs_per_row {
    if @weighs_digits() and @accepts(row) { Int(@weights[k]) * digits[k] == @term(row, k) }
  }

  for k in 0..2 * limbs_per_row { pairs[k] = @pair(digits, k) }
  pairs
}

// Returns the whole limbs, for values that it allows.
pub inline fn Layout.limbs(self, values: Window) -> [i32; limbs_per_row] {
  claim every limb in 0..limbs_per_row { result[limb] == @value_limb(values, limb) }

  var digits = [u8(0); 4 * limbs_per_row], pairs = [i16(0); 2 * limbs_per_row]
  var limbs = [i32(0); limbs_per_row]
  for k in 0..4 * limbs_per_row { digits[k] = values[@positions[k] % window] }
  for k in 0..2 * limbs_per_row { pairs[k] = @pair(digits, k) }
  for k in 0..limbs_per_row { limbs[k] = i32(pairs[2 * k]) * 100 + i32(pairs[2 * k + 1]) }
  limbs
}

inline fn Layout.pair(self, digits: [u8; 4 * limbs_per_row], k: Size) -> i16 {
  require k < 2 * limbs_per_row
  claim result
    == Int(@weights[2 * k]) * digits[2 * k] + Int(@weights[2 * k + 1]) * digits[2 * k + 1]

  tens = i32(digits[2 * k]) * i32(@weights[2 * k])
  ones = i32(digits[2 * k + 1]) * i32(@weights[2 * k + 1])

  // The clamp never changes anything, but with it a loop of these is one instruction, vpmaddubsw.
  i16((tens + ones).clamp(-32_768, 32_767))
}

// Returns a layout that only fits rows which have the same digits in these limbs as `row`.
pub inline fn Layout.pinned(self, limbs: [LimbIndex], row: Window) -> Layout {
  claim result.is_pinned(self, limbs, row)

  var layout = self
  for limb in limbs {
    spec before = layout
    for place in 4 * limb..4 * limb + 4 {
      invariant every i in 0..window {
        if any done in 4 * limb..place { @weights[done] != 0 and @positions[done] % window == i } {
          layout.low[i] == row[i] and layout.range[i] == 0
        } else {
          layout.low[i] == before.low[i] and layout.range[i] == before.range[i]
        }
      }

      at = @positions[place] % window
      if @weights[place] != 0 { (layout.low[at], layout.range[at]) = (row[at], 0) }
    }
  }

  layout
}

// The limbs that hold a cell's number, from the least significant. They double, once, if a number
// needs more. Even then, a time fits in 64 bits and a voltage in 32.
pub data Field { cell: Size, limbs: List<LimbIndex>, has_doubled: Bool = false }

pub type Layouts {
  width: Size,
  pub readonly shape: ProofOnly<Shape>,
  pub readonly fields: List<Field>,  // The time's is first, and then each rail's.
  pub readonly limb_count: Size,
  pub readonly known: List<Layout>,
  pub readonly slots: List<u16>,  // A hash table of positions in `known`.
}
  claim @slots.size == slot_count and @known.size <= most_layouts
  claim 0 < @fields.size < @limb_count <= limbs_per_row
  claim every field in @fields { field.cell < @width }
  claim @shape.width == @width and are_fields(@fields, @shape, @limb_count)
  claim every layout in @known { layout.is_for(@fields, @width, @limb_count) }

pub spec fn Layouts.can_use(self, layout: Layout) -> Bool {
  layout.is_for(@fields, @shape.width, @limb_count)
}

// Returns none if there are too many rails.
pub fn Layouts.new(header: Header) -> Layouts? {
  claim if result is some(table) { table.fields.size == header.columns.size + 1 }
  claim if result is some(table) { table.shape == header.shape() }

  limb_count = 2 + header.columns.size
  if limb_count > limbs_per_row { return none }
  var fields: List<Field> = [Field { cell: 0, limbs: [0, 1] }]
  for r, column in header.columns {
    invariant fields.size == r + 1 and fields[0] == Field { cell: 0, limbs: [0, 1] }

    fields.push(Field { cell: column.position, limbs: [2 + r] })
  }

  slots = List.filled(slot_count, free_slot)

  // Spare room costs no memory until it's used, while growing leaves smaller blocks behind.
  var known = List<Layout>()
  known.reserve(most_layouts)
  Layouts {
    width: header.width,
    shape: proof_only(header.shape()),
    fields,
    limb_count,
    known,
    slots,
  }
}

// Where the search for a row's layout starts. The bytes after the row don't affect it.
pub inline fn first_slot(row: Window, size: Int) -> Size {
  claim result < slot_count

  marks = masks.bitmask_x64(k => row[k] < '0') & ((u64(1) << (size & (window - 1))) - 1)
  Size((marks *% 0x9e37_79b9_7f4a_7c15) >> (64 - slot_bits))
}

pub type Search =
  | found(u16)
  | learned(u16)
  | widened  // A field has more limbs now, so search again.
  | unfit    // The row is damaged or unusual, and has to be read line by line.

// Finds or works out the layout of the row that `bytes` starts with.
pub simd fn Layouts.search(edit self, bytes: Window, size: Int) -> Search {
  proved require size >= window or is_line(bytes, 0, size)
  claim @fields.size == old @fields.size and @shape == old @shape
  claim if result is :found(index) | :learned(index) { index < @known.size }
  claim if result is :found(index) | :learned(index) { @known[index].accepts(bytes) }
  claim result is :widened or (@fields == old @fields and @limb_count == old @limb_count)

  if not (0 < size < window) { return :unfit }
  if @known.size == most_layouts {
    @known.clear()
    @slots.fill(free_slot)
  }

  first = first_slot(bytes, size)
  for probe in 0..most_probes {
    slot = (first + probe) % slot_count
    layout = @known.get(@slots[slot]) else return @learn(bytes[..size], slot)
    if layout.fits(bytes) { return :found(@slots[slot]) }
  }

  :unfit
}

fn Layouts.learn(edit self, row: [u8], slot: Size) -> Search {
  require row.size < window, slot < slot_count, @known.size < most_layouts
  proved require is_line(row, 0, row.size)
  claim @fields.size == old @fields.size and @shape == old @shape
  claim if result is :found(index) | :learned(index) { index < @known.size }
  claim if result is :found(index) | :learned(index) { @known[index].takes(row) }
  claim result is :widened or (@fields == old @fields and @limb_count == old @limb_count)

  var layout = Layout.of_punctuation(row)
  spec line = layout.line()
  (cell_ends, commas) = find_cell_ends(row, proof_only(line))
  if commas + 1 != @width { return :unfit }

  // Quotes and spaces are punctuation, so this settles it for every row that has the layout.
  if capture.has_open_quote(layout.low[..row.size - 1]) { return :unfit }
  for f, field in @fields {
    invariant layout.fixes_punctuation() and layout.weighs_digits()
    invariant every g in 0..f { layout.has_field(@fields[g]) }
    invariant every g in f..@fields.size {
      every limb in @fields[g].limbs { layout.is_unused(limb) }
    }

    invariant every limb in @limb_count..limbs_per_row { layout.is_unused(limb) }

    start = if field.cell == 0 { 0 } else { Int(cell_ends[field.cell - 1]) + 1 }
    number = find_number(row, start, cell_ends[field.cell]) else return :unfit
    if number.end - number.start > 4 * field.limbs.size { return @widen(f) }
    spec before = layout
    layout.add_number(number, field.limbs)
    prove is_spelled(line, number.spelling)
    prove every g in 0..f { layout.has_field(@fields[g]) } by {
      field_is_kept(before, layout, field.limbs, @fields[g])
    }
  }

  index = u16(@known.size)
  @slots[slot] = index
  @known.push(layout)
  :learned(index)
}

// Returns where each of a row's cells ends, and the number of commas.
inline fn find_cell_ends(row: [u8], line: ProofOnly<List<u8>>) -> (Window, Size) {
  require row.size < window
  proved require is_line(row, 0, row.size) and line.size == row.size - 1
  proved require every i in 0..line.size { line[i] == min(row[i], '0') }
  claim result.1 < window and result.1 == commas_before(line, line.size)
  claim every cell in 0..result.1 + 1 {
    is_cell(line, cell, if cell == 0 { 0 } else { result.0[cell - 1] + 1 }, result.0[cell])
  }

  var ends = [u8(0); window], commas: Size = 0
  spec var start = 0
  for at, byte in row {
    invariant commas <= at and commas == commas_before(line, min(at, line.size))
    invariant start == (if commas == 0 { 0 } else { ends[commas - 1] + 1 })
      and 0 <= start <= min(at, line.size)
    invariant at < row.size or ends[commas] == line.size
    invariant every cell in 0..commas {
      is_cell(line, cell, if cell == 0 { 0 } else { ends[cell - 1] + 1 }, ends[cell])
    }

    ends[commas] = u8(at)
    commas += Int(byte == ',')
    spec start = if byte == ',' { at + 1 } else { start }
  }

  (ends, commas)
}

// Returns the layout of rows that have this one's bytes below '0', and no others. So their commas,
// quotes, spaces and line ending are in the same places, which is all that an unused column needs.
inline fn Layout.of_punctuation(row: [u8]) -> Layout {
  require row.size < window
  proved require is_line(row, 0, row.size)
  claim result.takes(row) and result.row_size() == row.size and result.fixes_punctuation()
  claim every place in 0..4 * limbs_per_row { result.weights[place] == 0 }

  var layout = Layout {
    low: [0; window],
    range: [255; window],
    positions: [0; 64],
    weights: [0; 64],
  }

  for at, byte in row {
    layout.low[at] = min(byte, '0')
    layout.range[at] = if byte < '0' { 0 } else { 255 - '0' }
  }

  layout
}

// Where a number's digits are in its row.
data Number { start: Size, end: Size, is_negative: Bool, spelling: ProofOnly<Spelling> }

// Returns none unless the cell is digits, with at most a sign and some spaces.
fn find_number(row: [u8], cell_start: Size, cell_end: Size) -> Number? {
  claim if result is some(number) { number.start < number.end <= row.size }
  claim if result is some(number) {
    at = number.spelling
    is_spelled(row, at)
      and (at.cell_start, at.start, at.end, at.cell_end)
        == (cell_start, number.start, number.end, cell_end)
      and number.is_negative == (row[at.sign] == '-')
  }

  cell = (try row.slice(cell_start, cell_end)).trim_start()
  sign = try cell.first()
  start = cell_end - cell.size + Int(sign is '-' | '+')
  digits = row[start..cell_end].trim_end()
  if digits.is_empty() or not digits.all(byte => byte.is_digit()) { return none }
  end = start + digits.size
  spec spelling = Spelling { cell_start, sign: cell_end - cell.size, start, end, cell_end }
  Number { start, end, is_negative: sign == '-', spelling: proof_only(spelling) }
}

fn Layout.add_number(edit self, number: Number, limbs: [LimbIndex]) {
  require number.end <= window, number.end - number.start <= 4 * limbs.size
  proved require number.start == number.spelling.start
    and number.end == number.spelling.end
    and number.start < number.end
  proved require every k, limb in limbs {
    @is_unused(limb) and every j in 0..k { limbs[j] != limb }
  }

  claim @grew_from(old self, limbs) and @has_limbs(limbs, number.spelling, number.is_negative)
  claim every i in 0..window {
    @range[i] == if number.start <= i < number.end { 9 } else { (old @range)[i] }
  }

  for at in number.start..number.end {
    invariant every k, limb in limbs {
      every spot in 4 * limb..4 * limb + 4 {
        if 4 * k + 4 * limb + 3 - spot >= number.end - at {
          @has_digit(spot, 4 * k + 4 * limb + 3 - spot, number.spelling, number.is_negative)
        } else {
          @weights[spot] == 0
        }
      }
    }

    power = number.end - 1 - at
    place = 4 * limbs[power / 4] + 3 - power % 4
    weight: Weight = if power % 2 == 0 { 1 } else { 10 }
    @range[at] = 9
    @positions[place] = u8(at)
    @weights[place] = if number.is_negative { -weight } else { weight }
  }
}

// The known layouts stay right, since their weights in the new limbs are 0.
fn Layouts.widen(edit self, f: Size) -> Search {
  require f < @fields.size
  claim @fields.size == old @fields.size and @shape == old @shape
  claim result is :widened | :unfit
  claim result is :widened or (@fields == old @fields and @limb_count == old @limb_count)

  edit field = @fields[f]
  new_count = @limb_count + field.limbs.size
  if field.has_doubled or new_count > limbs_per_row { return :unfit }
  spec before = field
  for limb in @limb_count..new_count {
    invariant field.limbs.size == before.limbs.size + limb - @limb_count

    field.limbs.push(limb)
  }

  field.has_doubled = true
  @limb_count = new_count

  // No known layout uses the new limbs, so each still has the field now that it's wider.
  prove every layout in @known { layout.has_field(@fields[f]) } by {
    wider_field_is_kept(layout, before, @fields[f])
  }

  :widened
}
