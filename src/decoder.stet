// Reads a capture's rows with vector instructions, a block at a time.
//
// It finds where the block's lines end, gathers each row's digits by its layout, and turns the rows
// into columns. It stops at a row that it can't vouch for, and never decides that one is damaged.
// reader.stet says where this fits among the ways of reading.
must not panic

part proofs/decoder

import masks
import ./capture { Capture, Header, are_settled }
import ./format {
  Shape, are_sound, is_break, is_line, is_row, is_settled, number_in, rows_in, time_in, voltage_in,
}
import ./layouts {
  Field, Layout, Layouts, Pair, Window, limbs_per_row, slot_count, window, window_at,
}
import ./search { Millivolts }
import ./skim
import ./slope { Microseconds }

const block_rows = 256
const block_bytes = 8 * 1024

// The text has to go on this far from a block's start, whatever it holds. Then no load needs a
// test.
pub const padding = block_bytes + 3 * window

type Offset = u16 where it <= block_bytes + 2 * window

// The search for lines may run a window past the last row.
const most_starts = block_rows + window + 8

// Working out a layout takes longer than `Capture.add_lines` does to read its row. So a block ends
// early if its rows keep needing new ones.
const most_new_layouts = 48

// A row's limbs are turned into columns a group at a time, and most captures only have one group.
const limbs_per_group = limbs_per_row / 2
type Group = [Pair; 2 * limbs_per_group]
type Limb = i32 where -30_300 <= it <= 30_300

// The layout that a settled block ended with, if its rows seemed to be alike. The rows that follow
// probably have it too, and can then be skimmed.
data SkimLayout { layout: Layout, row_size: Size } where 0 < row_size < window

pub type Decoder {
  layouts: Layouts,
  floors: List<Millivolts>?,
  to_skim: SkimLayout? = none,
  starts: List<Offset>,
  groups: List<Group>,  // Each row's first group, and then each row's second.
  limbs: List<[Limb; block_rows]>,
  joined: List<[Millivolts; block_rows]>,  // A rail that has two limbs is at its low limb's index.
  times: List<Microseconds>,
}
  claim @starts.size == most_starts and @groups.size == 2 * block_rows
  claim @starts[0] == 0
  claim every method {
    @layouts.shape == old @layouts.shape and @floors == old @floors
  }
  claim if @to_skim is some(last) {
    @layouts.can_use(last.layout) and last.layout.row_size() == last.row_size
  }
  claim @limbs.size == limbs_per_row and @joined.size == limbs_per_row and @times.size == block_rows
  claim if @floors is some(floors) { floors.size + 1 == @layouts.fields.size }

pub fn Decoder.rail_count(self) -> Size { @layouts.fields.size - 1 }

// Whether it decodes rows of this shape, and skips those that are settled by these floors.
pub spec fn Decoder.is_for(self, shape: Shape, floors: List<Millivolts>?) -> Bool {
  @layouts.shape == shape and @floors == floors
}

// Returns none if there are too many rails. `Reader` explains the floors.
pub fn Decoder.new(header: Header, take floors: List<Millivolts>? = none) -> Decoder? {
  require if floors is some(each_floor) { each_floor.size == header.columns.size }
  claim if result is some(decoder) { decoder.rail_count() == header.columns.size }
  claim if result is some(decoder) { decoder.is_for(header.shape(), old floors) }

  Decoder {
    layouts: try Layouts.new(header),
    floors,
    starts: List.filled(most_starts, Offset(0)),
    groups: List.filled(2 * block_rows, [Pair(0); 2 * limbs_per_group]),
    limbs: List.filled(limbs_per_row, [Limb(0); block_rows]),
    joined: List.filled(limbs_per_row, [Millivolts(0); block_rows]),
    times: List.filled(block_rows, 0),
  }
}

// If the decoder is stuck, what comes next has to be read line by line.
pub data Progress { lines: Size = 0, bytes: Size = 0, is_stuck: Bool }

// Adds some of the lines that `text[..size]` starts with.
pub fn Decoder.add_block(edit self, text: [u8], size: Size, edit to: Capture) -> Progress {
  require size + padding <= text.size, to.rails.size == @rail_count()
  proved require @is_for(to.shape, to.floors)
  claim @rail_count() == old @rail_count() and to.rails.size == old to.rails.size
  claim result.lines <= result.bytes <= size
  claim has_added(old to, to, text, result.bytes)

  proof format.no_rows()
  if @skim(text, size, edit to) is some(progress) { return progress }
  found = find_lines(text, min(size, block_bytes), edit @starts)
  rows = @gather_block(text, found)
  if rows == 0 { return Progress { is_stuck: true } }
  bytes = Size(@starts[rows])
  prove every back in 0..found + 1 { @starts[found - back] <= size }

  spec block = lines_at(text, @starts, rows)
  @make_columns(rows, proof_only(block))
  proof format.lines_are_rows(
    text,
    @starts[..rows + 1].map(start => Int(start)),
    block,
    to.shape,
    rows,
  )
  match @add_columns(rows, proof_only(block), edit to) {
    :nothing => return Progress { is_stuck: true }
    :every_row => {}
    :first_and_last => @note_layout_to_skim(text, rows)
  }

  Progress { lines: rows, bytes, is_stuck: rows < found }
}

fn Decoder.note_layout_to_skim(edit self, text: [u8], rows: Size) {
  require padding <= text.size, 0 < rows <= block_rows
  proved require are_lines(text, @starts, rows) and @to_skim is none
  claim @rail_count() == old @rail_count()

  (start, end) = (Int(@starts[rows - 1]), Int(@starts[rows]))
  row_size = end - start
  if end == rows * row_size
      and 0 < row_size < window
      and @layouts.search(window_at(text, start), row_size) is :found(index) {
    @to_skim = SkimLayout { layout: @layouts.known[index], row_size }
  }
}

// Adds just the first and the last of the settled rows that come next, if they have the layout that
// was noted.
fn Decoder.skim(edit self, text: [u8], size: Size, edit to: Capture) -> Progress? {
  require size + padding <= text.size, to.rails.size == @rail_count()
  proved require @is_for(to.shape, to.floors)
  claim @rail_count() == old @rail_count() and to.rails.size == old to.rails.size
  claim if result is some(progress) {
    has_added(old to, to, text, progress.bytes)
  } else {
    has_grown(old to, to, [])
  }

  claim if result is some(progress) { progress.lines <= progress.bytes <= size }
  claim result is not none or @to_skim is none

  SkimLayout { layout, row_size } = try @to_skim.take()
  lines = skim.count_settled(text, size, layout, row_size, @layouts, try @floors)
  spec floors = @floors else []
  if lines < 2 { return none }
  spec ends = [skim.line_of(text, row_size, 0), skim.line_of(text, row_size, lines - 1)]
  for row, line in [0, lines - 1] {
    prove skim.is_settled_row(text, layout, row_size, line, @layouts.shape, floors)
    gather_row(text, line * row_size, layout, @layouts, row, true, edit @groups)
  }

  @make_columns(2, proof_only(ends))
  spec rows = skim.lines_of(text, row_size, lines)
  proof skim.skimmed_rows(text, layout, row_size, lines, to.shape, floors)
  if not @add_ends(1, proof_only(rows), edit to) { return none }

  // If they filled the text, they probably go on in the next piece.
  if (lines + 1) * row_size > size { @to_skim = SkimLayout { layout, row_size } }
  Progress { lines, bytes: lines * row_size, is_stuck: false }
}

// Notes where each of a block's lines starts, and the one after them. Returns how many there are.
simd fn find_lines(text: [u8], size: Size, edit starts: [Offset]) -> Size {
  require padding <= text.size, size <= block_bytes, starts.size == most_starts
  proved require starts[0] == 0
  claim result <= block_rows
  claim are_lines(text, starts, result) and starts[result] <= size

  var count: Size = 0, at: Size = 0
  while at < size and count < block_rows {
    invariant are_lines(text, starts, count) and starts[count] <= at
    invariant every i in starts[count]..at { text[i] != '\n' }

    var ends = masks.bitmask_x64(k => text[at + k] == '\n')
    total = count + ends.count_ones()

    // Four at a time, whether they're there or not, is quicker than a branch for each.
    loop {
      invariant ends.count_ones() == total - count and are_ends_left(text, starts, count, at, ends)

      for k in 1..5 {
        invariant ends.count_ones() == total - min(count + k - 1, total)
        invariant are_ends_left(text, starts, min(count + k - 1, total), at, ends)

        proof one_bit_fewer(ends)
        starts[count + k] = Offset(at + 1 + masks.first_set_bit(ends))
        ends = masks.clear_first_set_bit(ends)
      }

      count += 4
      if count >= total { break }
    }

    proof one_bit_fewer(ends)
    prove every i in starts[total]..at + window { text[i] != '\n' } by {
      prove i < at or not has_bit(ends, i - at)
    }

    (count, at) = (total, at + window)
  }

  count = min(count, block_rows)
  while count > 0 and starts[count] > size { count -= 1 }
  count
}

// Gathers as many of the block's rows as it can, and returns how many that is.
simd fn Decoder.gather_block(edit self, text: [u8], count: Size) -> Size {
  require padding <= text.size, count <= block_rows
  proved require are_lines(text, @starts, count) and @to_skim is none
  claim @to_skim is none
  claim result <= count
  claim every row in 0..result {
    is_gathered(@groups, row, @layouts, line_at(text, @starts, row))
  }

  claim @rail_count() == old @rail_count()

  var row: Size = 0, new_layouts = 0
  loop {
    // The rows so far were gathered by the fields as they are now.
    invariant every done in 0..row {
      is_gathered(@groups, done, @layouts, line_at(text, @starts, done))
    }

    has_two_groups = @layouts.limb_count > limbs_per_group
    row = gather_known(text, @starts[..count + 1], row, @layouts, has_two_groups, edit @groups)
    if row == count or new_layouts == most_new_layouts { return row }

    bytes = window_at(text, @starts[row])
    index = match @layouts.search(bytes, Int(@starts[row + 1]) - @starts[row]) {
      :found(index) => index
      :learned(index) => {
        new_layouts += 1
        index
      }
      :widened => {
        row = 0  // The earlier rows may need a second group now.
        continue
      }
      :unfit => return row
    }

    gather_row(
      text,
      @starts[row],
      @layouts.known[index],
      @layouts,
      row,
      has_two_groups,
      edit @groups,
    )
    row += 1
  }
}

// Returns the first row whose layout isn't in the first place to look.
inline fn gather_known(
  text: [u8],
  starts: [Offset],
  from: Size,
  table: Layouts,
  has_two_groups: Bool,
  edit groups: [Group],
) -> Size {
  require padding <= text.size, 0 < starts.size <= block_rows + 1, groups.size == 2 * block_rows
  require table.slots.size == slot_count
  proved require from < starts.size and are_lines(text, starts, starts.size - 1)
  proved require has_two_groups or table.limb_count <= limbs_per_group
  proved require every row in 0..from {
    is_gathered(groups, row, table, line_at(text, starts, row))
  }

  claim result < starts.size
  claim every row in 0..result { is_gathered(groups, row, table, line_at(text, starts, row)) }

  (slots, known) = (table.slots[..], table.known[..])
  for row in from..starts.size - 1 {
    start = Int(starts[row])
    bytes = window_at(text, start)
    index = Int(slots[layouts.first_slot(bytes, starts[row + 1] - start)])
    if index >= known.size or not known[index].fits(bytes) { return row }
    gather_row(text, start, known[index], table, row, has_two_groups, edit groups)
  }

  starts.size - 1
}

inline fn gather_row(
  text: [u8],
  start: Size,
  layout: Layout,
  table: Layouts,
  row: Size,
  has_two_groups: Bool,
  edit groups: [Group],
) {
  require start + window <= text.size, row < block_rows, groups.size == 2 * block_rows
  proved require table.can_use(layout) and layout.accepts(text[start..start + window])
  proved require has_two_groups or table.limb_count <= limbs_per_group
  claim is_line(text, start, start + layout.row_size())
  claim is_gathered(groups, row, table, text[start..start + layout.row_size() - 1])
  claim every other in 0..block_rows {
    other == row
      or (groups[other] == (old groups)[other]
        and groups[block_rows + other] == (old groups)[block_rows + other])
  }

  pairs = layout.gather(window_at(text, start))
  for k in 0..16 { groups[row][k] = pairs[k] }
  if has_two_groups {
    for k in 0..16 { groups[block_rows + row][k] = pairs[16 + k] }
  }

  proof layouts.fitting_row_is_read(
    layout, text, start, table.fields, table.shape, table.limb_count,
  )
  prove every limb in 0..table.limb_count {
    limb_in(groups[row], groups[block_rows + row], limb)
      == layout.limb(text[start..start + window], limb)
  }
}

// Turns rows of pairs into a column for each limb, sixteen rows at a time.
inline fn to_columns(rows: [Group], count: Size, edit columns: [[Limb; block_rows]]) {
  require rows.size == block_rows, count <= block_rows, columns.size == limbs_per_group
  claim every limb in 0..limbs_per_group {
    every row in 0..count { columns[limb][row] == half_of(rows[row], limb) }
  }

  for tile in 0..count.ceil_div(16) {
    invariant every limb in 0..limbs_per_group {
      every row in 0..16 * tile { columns[limb][row] == half_of(rows[row], limb) }
    }

    var two_rows = [[Limb(0); 16]; 8]
    for i in 0..8 {
      var pairs = [Pair(0); 32]
      for k in 0..16 { pairs[k] = rows[16 * tile + 2 * i][k] }
      for k in 0..16 { pairs[16 + k] = rows[16 * tile + 2 * i + 1][k] }
      for k in 0..16 {
        two_rows[i][k] = i32(pairs[2 * k]) * 100 + i32(pairs[2 * k + 1])
      }
    }

    for limb in 0..8 {
      for k in 0..16 {
        columns[limb][16 * tile + k] = two_rows[k / 2][k % 2 * 8 + limb]
      }
    }
  }
}

inline fn join(high: Limb, low: Limb) -> i32 { high * 10_000 + low }

// Turns the gathered rows into a column of times, and one for each rail.
simd fn Decoder.make_columns(edit self, count: Size, rows: ProofOnly<List<List<u8>>>) {
  require count <= block_rows
  proved require rows.size == count
    and every i in 0..count { is_gathered(@groups, i, @layouts, rows[i]) }
  claim every i in 0..count { @has_row(i, rows[i]) }

  to_columns(@groups[..block_rows], count, edit @limbs[..limbs_per_group])
  if @layouts.limb_count > limbs_per_group {
    to_columns(@groups[block_rows..], count, edit @limbs[limbs_per_group..])
  }

  prove every limb in 0..@layouts.limb_count {
    every i in 0..count {
      @limbs[limb][i] == limb_in(@groups[i], @groups[block_rows + i], limb)
    }
  }

  prove every field in @layouts.fields {
    every i in 0..count {
      number_in(rows[i], field.cell) == field.number(limb => column_limb(@limbs, limb, i))
    }
  }

  limbs = @limbs[..]
  edit times = @times[..count]
  for i in 0..count { times[i] = join(limbs[1][i], limbs[0][i]) }
  if @layouts.fields[0].limbs is [_, _, low, high] {
    for i in 0..count {
      times[i] =
        Int(join(limbs[high][i], limbs[low][i])) * 100_000_000 + join(limbs[1][i], limbs[0][i])
    }
  }

  prove every i in 0..count { times[i] == time_in(rows[i]) }
  for rail, field in @layouts.fields[1..] {
    invariant every r in 0..rail {
      if @layouts.fields[r + 1].limbs.size == 2 {
        every i in 0..count {
          number_in(rows[i], @layouts.shape.positions[r]) == Int(@joined[r + 2][i])
        }
      }
    }

    if field.limbs is [low, high] {
      prove low == rail + 2 and field.cell == @layouts.shape.positions[rail]
      join_columns(limbs[high], limbs[low], count, edit @joined[low])
      prove every i in 0..count { number_in(rows[i], field.cell) == Int(@joined[low][i]) }
    }
  }
}

inline fn join_columns(
  high: [Limb; block_rows],
  low: [Limb; block_rows],
  count: Size,
  edit samples: [Millivolts; block_rows],
) {
  require count <= block_rows
  claim every i in 0..count { samples[i] == Int(high[i]) * 10_000 + low[i] }

  for i in 0..count { samples[i] = join(high[i], low[i]) }
}

// A rail's column, of which only the gathered rows count.
inline fn Decoder.samples(self, rail: Size) -> [Millivolts] {
  require rail + 1 < @layouts.fields.size
  claim result.size == block_rows

  if @layouts.fields[rail + 1].limbs.size == 1 {
    @limbs[rail + 2][..]
  } else {
    @joined[rail + 2][..]
  }
}

type Added = nothing | every_row | first_and_last

// Adds nothing unless the times increase. Of a block that's settled, it keeps only the ends.
simd fn Decoder.add_columns(
  self,
  count: Size,
  rows: ProofOnly<List<List<u8>>>,
  edit to: Capture,
) -> Added {
  require 0 < count <= block_rows, to.rails.size == @rail_count()
  proved require @is_for(to.shape, to.floors) and rows.size == count
  proved require every i in 0..count { @has_row(i, rows[i]) }
  claim to.rails.size == old to.rails.size
  claim has_grown(old to, to, if result is :nothing { [] } else { rows })

  if count <= 2 or not @is_settled(count) {
    return if @add_rows(0, count, rows, edit to) { :every_row } else { :nothing }
  }

  if not capture.increases(@times[..count]) { return :nothing }
  if @add_ends(count - 1, rows, edit to) { :first_and_last } else { :nothing }
}

// Adds the first and the last of some settled rows, which are at 0 and `last` in the columns.
inline fn Decoder.add_ends(
  self,
  last: Size,
  rows: ProofOnly<List<List<u8>>>,
  edit to: Capture,
) -> Bool {
  require last < block_rows, to.rails.size == @rail_count()
  proved require @is_for(to.shape, to.floors) and rows.size >= 2 and are_sound(rows, to.shape)
  proved require are_settled(rows, 0, rows.size - 1, to.shape, to.floors)
  proved require @has_row(0, rows[0]) and @has_row(last, rows[rows.size - 1])
  claim to.rails.size == old to.rails.size
  claim has_grown(old to, to, if result { rows } else { [] })

  if not @add_rows(0, 1, proof_only(rows[..1]), edit to) { return false }

  // The last row is later than the first, so this can't be refused.
  proof capture.rest_are_settled(old to.rows, rows, to.shape, to.floors)
  _ = @add_rows(last, last + 1, proof_only(rows[1..]), edit to)
  true
}

// The columns from `start` to `end` have the last of the rows.
inline fn Decoder.add_rows(
  self,
  start: Size,
  end: Size,
  rows: ProofOnly<List<List<u8>>>,
  edit to: Capture,
) -> Bool {
  require start < end <= block_rows, to.rails.size == @rail_count()
  proved require @is_for(to.shape, to.floors) and to.may_skip_to(rows, end - start)
  proved require every i in start..end { @has_row(i, rows[rows.size - end + i]) }
  claim to.rails.size == old to.rails.size
  claim has_grown(old to, to, if result { rows } else { [] })
  claim if are_sound(old to.rows + rows, to.shape) { result }

  to.add_columns(rows, @times[start..end], rail => @samples(rail)[start..end])
}

// Whether the columns have every rail at or above its floor.
inline fn Decoder.is_settled(self, count: Size) -> Bool {
  require count <= block_rows
  claim if result {
    @floors is some(floors) and every rail, floor in floors {
      every i in 0..count { @samples(rail)[i] >= floor }
    }
  }

  floors = @floors else return false

  // The last rail is usually the last to come up.
  for rail, floor in reverse floors {
    var lowest = Millivolts.max_value()
    for sample in @samples(rail)[..count] { lowest = min(lowest, sample) }
    if lowest < floor { return false }
  }

  true
}
