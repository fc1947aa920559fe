// Reads the capture of one power-on: a CSV file with a column of times, and one for each rail.
// This module holds the samples, and reads line by line. reader.stet has the faster ways.
must not panic

part proofs/capture

import ./bare_row
import ./format {
  Shape, are_sound, is_break, is_row, is_settled, number_in, rows_in, time_in, voltage_in,
}
import ./search { Millivolts }
import ./slope { Microseconds }

const byte_order_mark = "\u{feff}"

pub spec fn is_increasing(times: [Microseconds]) -> Bool {
  every j in 0..times.size {
    every i in 0..j { times[i] < times[j] }
  }
}

pub inline fn increases(times: [Microseconds]) -> Bool {
  claim result == is_increasing(times)

  // Counting vectorizes better than a search.
  var steps_back = 0
  for i in 1..times.size { steps_back += Int(times[i] <= times[i - 1]) }
  steps_back == 0
}

// `rails` has each rail's samples, in the order that their names were asked for.
pub type Capture {
  pub readonly times: List<Microseconds>,
  pub readonly rails: List<List<Millivolts>>,

  // For proofs: the text of every row that has been read, and which of them have samples here.
  pub readonly rows: ProofOnly<List<List<u8>>> = proof_only([]),
  pub readonly kept: ProofOnly<Kept> = proof_only(Kept { positions: [] }),
  pub readonly shape: ProofOnly<Shape>,
  pub readonly floors: ProofOnly<List<Millivolts>?> = proof_only(none),
}
  claim is_increasing(@times)
  claim every samples in @rails { samples.size == @times.size }

  // No row is damaged, each sample is the number in its row, and only settled rows are skipped.
  claim are_sound(@rows, @shape)
  claim are_samples_of(@kept.positions, @rows, @shape, @times, @rails)
  claim skips_only_settled(@kept.positions, @rows, @shape, @floors)
  claim every method except [start] { @shape == old @shape and @floors == old @floors }

// Whether the file is undamaged, and this has all of its rows, read by the columns with these
// names.
pub spec fn Capture.is_from(self, file: [u8], names: [Text]) -> Bool {
  format.is_capture(file, names)
    and @rows == format.rows_of(file)
    and @shape == format.shape_of(format.header_of(file), names)
}

pub type Problem =
  | open_quote
  | bad_header
  | missing_rail(Text)
  | repeated_rail(Text)
  | wrong_width(expected: Int, found: Int)
  | bad_time
  | bad_voltage(Text)
  | time_not_later
  | no_samples
  | no_line_ending

pub data Damaged { line: Int, problem: Problem }

pub Damaged is Shown {
  fn text(self) -> Text {
    message: Text = match @problem {
      :open_quote =>
        "cells can't be quoted, but one here has a comma or a line ending inside quotes"
      :bad_header => "the first column has to be named time_us"
      :missing_rail(name) => "there's no column for {name}"
      :repeated_rail(name) => "there's more than one column for {name}"
      :wrong_width(expected, found) => "expected {expected} cells, but found {found}"
      :bad_time => "the time has to be a whole number of microseconds that fits in 64 bits"
      :bad_voltage(name) => "{name} has to be a whole number of millivolts that fits in 32 bits"
      :time_not_later => "the time isn't later than the one before"
      :no_samples => "there are no samples"
      :no_line_ending => "the last row has no line ending, so it may be cut short"
    }

    "line {@line}: {message}"
  }
}

// Where a rail's cell is in each row.
pub data Column { name: Text, position: Size }

// How many cells each row has, and which of them are the rails'.
pub type Header { pub readonly width: Size, pub readonly columns: List<Column> }
  claim @width > 0
  claim every column in @columns { 0 < column.position < @width }

pub spec fn Header.shape(self) -> Shape {
  Shape { width: @width, positions: @columns.map(column => column.position) }
}

// Finds the named rails in a capture's first line.
pub fn Header.parse(line: [u8], names: [Text]) -> Header fails Damaged {
  claim if succeeds { result.columns.size == names.size }
  claim succeeds == format.is_header(line, names)
  claim if succeeds { result.shape() == format.shape_of(line, names) }

  cells = cells_of(line.strip_prefix(byte_order_mark) else line)
    else fail Damaged { line: 1, problem: :open_quote }
  columns = find_columns(cells, names) catch problem { fail Damaged { line: 1, problem } }
  Header { width: cells.size, columns }
}

// Reads the named rails. The cells of any other column may hold anything but a comma or a quote
// that's left open. This is the plain version of the module `reader`, for a file that's held whole.
pub fn parse(bytes: [u8], names: [Text]) -> Capture fails Damaged {
  claim if succeeds { result.rails.size == names.size and result.times.size > 0 }
  claim if succeeds {
    result.is_from(bytes, names) and result.floors is none
  } else {
    not format.is_capture(bytes, names)
  }

  (first_line, rows) = bytes.cut('\n')
  prove first_line == format.header_of(bytes) and rows_in(rows else []) == format.rows_of(bytes)
  header = Header.parse(first_line, names)
  var capture = Capture.new(names.size)
  capture.start(header, proof_only(none))
  lines = 1 + capture.add_lines(rows else [], header, 1)
  if capture.times.is_empty() { fail Damaged { line: 1, problem: :no_samples } }
  check_ending(bytes, lines)
  capture
}

// Takes a file's last lines, and the number of the very last.
pub fn check_ending(text: [u8], line: Int) fails Damaged {
  claim succeeds == format.is_ended(text)

  start = if text.find_last('\n') is some(at) { at + 1 } else { 0 }
  if not text[start..].trim().is_empty() { fail Damaged { line, problem: :no_line_ending } }
}

pub fn Capture.new(rail_count: Size) -> Capture {
  claim result.rails.size == rail_count

  spec shape = Shape { width: 0, positions: range_list(0, rail_count) }
  Capture {
    times: [],
    rails: List.filled(rail_count, List<Millivolts>()),
    shape: proof_only(shape),
  }
}

pub fn Capture.reserve(edit self, rows: Size) {
  claim @rails.size == old @rails.size

  @times.reserve(rows)
  for edit samples in @rails { samples.reserve(rows) }
}

// Drops the samples, and keeps their memory for the capture that has this header.
pub fn Capture.start(edit self, header: Header, floors: ProofOnly<List<Millivolts>?>) {
  proved require header.columns.size == @rails.size
  claim @rails.size == old @rails.size
  claim @rows.size == 0 and @shape == header.shape() and @floors == floors

  @times.clear()
  for edit samples in @rails { samples.clear() }
  (@rows, @kept) = (proof_only([]), proof_only(Kept { positions: [] }))
  (@shape, @floors) = (proof_only(header.shape()), floors)
}

// Adds several rows, given the times and each rail's samples in the last of them. Any rows before
// those are skipped, so they have to be settled. Returns false, and adds nothing, unless the times
// increase.
pub inline fn Capture.add_columns(
  edit self,
  rows: ProofOnly<List<List<u8>>>,
  times: [Microseconds],
  samples_of: fn(Size) -> [Millivolts],
) -> Bool {
  require times.size > 0
  proved require @may_skip_to(rows, times.size)
  proved require every k, time in times { time == time_in(rows[rows.size - times.size + k]) }
  proved require every r in 0..@rails.size {
    samples_of(r).size == times.size and every k in 0..times.size {
      samples_of(r)[k] == voltage_in(rows[rows.size - times.size + k], @shape.positions[r])
    }
  }

  claim @rails.size == old @rails.size
  claim @rows == if result { old @rows + rows } else { old @rows }
  claim if are_sound(old @rows + rows, @shape) { result }

  if not increases(times) or (@times.last() is some(previous) and times[0] <= previous) {
    return false
  }

  proof skips_grow(@kept.positions, @rows, rows, times.size, @shape, @floors)
  @times.extend(times)
  for r, edit samples in @rails { samples.extend(samples_of(r)) }
  @kept =
    proof_only(Kept { positions: kept_with(@kept.positions, @rows.size + rows.size, times.size) })
  @rows = proof_only(@rows + rows)
  true
}

// Adds the rows of whole lines, and returns the number of lines.
pub fn Capture.add_lines(edit self, text: [u8], header: Header, lines_before: Int) -> Size
    fails Damaged {
  require header.columns.size == @rails.size, lines_before <= Int.max_value() - text.size
  proved require @shape == header.shape()
  claim @rails.size == old @rails.size
  claim if succeeds { result <= text.size }
  claim if succeeds {
    @rows == old @rows + rows_in(text)
  } else {
    not are_sound(old @rows + rows_in(text), @shape)
  }

  var numbers = List.filled(header.width, 0), at: Size = 0, count: Size = 0
  while at < text.size {
    invariant @shape == old @shape and @floors == old @floors and is_break(text, min(at, text.size))
    invariant @rows == old @rows + rows_in(text[..min(at, text.size)])

    spec line = text[at..at + text[at..].find_or_end('\n')]
    proof format.one_more_line(text, at, at + line.size)
    count += 1
    {
      if bare_row.read(text, at, edit numbers) is some(next) {
        prove line == text[at..next - 1]
        proof format.row_is_not_blank(line)
        proof format.numbers_are_not_quoted(line)
        @add_numbers(numbers, header, proof_only(line))
        at = next
      } else {
        end = at + text[at..].find_or_end('\n')
        @add_line(text[at..end], header)
        at = end + 1
      }
    } catch problem {
      // One damaged line makes the whole text damaged, whatever follows it.
      proof format.damage_stays(old @rows, text, min(at + line.size + 1, text.size), @shape)
      fail Damaged { line: lines_before + count, problem }
    }
  }

  count
}

// Returns a line's cells, without the spaces around them. Returns none if a quote is left open,
// since its commas may then not be where its cells end.
fn cells_of(line: [u8]) -> List<[u8]>? {
  claim (result is none) == format.has_open_quote(line)
  claim if result is some(cells) {
    cells.size == line.parts(',').size
      and every c, cell in cells { cell == line.parts(',')[c].trim() }
  }

  cells = line.split(',').map(cell => cell.trim())
  prove every c, part in line.parts(',') { cells[c] == part.trim() }
  if cells.any(is_left_open) { return none }
  cells
}

// For a caller that doesn't need the cells. Most lines have no quote, and needn't be split.
pub fn has_open_quote(line: [u8]) -> Bool {
  claim result == format.has_open_quote(line)

  line.has('"') and cells_of(line) is none
}

// Takes a cell without the spaces around it.
inline fn is_left_open(cell: [u8]) -> Bool {
  claim result == format.is_left_open(cell)

  cell.first() == '"' and cell.count(byte => byte == '"') % 2 == 1
}

fn find_columns(header: [[u8]], names: [Text]) -> List<Column> fails Problem {
  claim if succeeds { result.size == names.size and header.size > 0 }
  claim if succeeds {
    every column in result { 0 < column.position < header.size }
  }

  claim succeeds
    == (header.size > 0
      and header[0] == "time_us".bytes
      and every name in names { format.is_named_once(header, name) })
  claim if succeeds {
    every r, column in result { header[1..].find(names[r].bytes) == column.position - 1 }
  }

  if header.is_empty() or header[0] != "time_us".bytes { fail :bad_header }
  headings = header[1..]
  var columns = List<Column>()
  for name in names {
    at = headings.find(name.bytes) else fail :missing_rail(name)
    if headings[at + 1..].has(name.bytes) { fail :repeated_rail(name) }
    columns.push(Column { name, position: at + 1 })
  }

  columns
}

fn Capture.add_line(edit self, line: [u8], header: Header) fails Problem {
  proved require @shape == header.shape()
  claim @rails.size == old @rails.size
  claim if line.trim().size == 0 { succeeds and @rows == old @rows }
  claim if line.trim().size > 0 {
    if succeeds { @rows == old @rows + [line] } else { not are_sound(old @rows + [line], @shape) }
  }

  if line.trim().is_empty() { return }
  numbers = read_numbers(line, header)
  @add_numbers(numbers, header, proof_only(line))
}

// Whether the line has as many cells as the header, no open quote, and these numbers in the cells
// that are used.
spec fn are_numbers_of(line: [u8], header: Header, numbers: [Int]) -> Bool {
  line.parts(',').size == header.width
    and not format.has_open_quote(line)
    and numbers.size == header.width
    and number_in(line, 0) == numbers[0]
    and every column in header.columns {
      number_in(line, column.position) == numbers[column.position]
    }
}

fn read_numbers(line: [u8], header: Header) -> List<Int> fails Problem {
  claim if succeeds {
    are_numbers_of(line, header, result)
  } else {
    not is_row(line, header.shape())
  }

  cells = cells_of(line) else fail :open_quote
  if cells.size != header.width { fail :wrong_width(header.width, cells.size) }

  var numbers = List.filled(header.width, 0)
  numbers[0] = cells[0].to_int() else fail :bad_time
  for r, column in header.columns {
    invariant numbers.size == header.width and number_in(line, 0) == numbers[0]
    invariant every done in header.columns[..r] {
      number_in(line, done.position) == numbers[done.position]
    }

    prove header.shape().positions[r] == column.position
    numbers[column.position] = cells[column.position].to_int() else fail :bad_voltage(column.name)
  }

  numbers
}

// Takes a number for each cell of a row.
inline fn Capture.add_numbers(edit self, numbers: [Int], header: Header, line: ProofOnly<List<u8>>)
    fails Problem {
  proved require @shape == header.shape() and are_numbers_of(line, header, numbers)
  claim @rails.size == old @rails.size
  claim if succeeds {
    @rows == old @rows + [line]
  } else {
    not are_sound(old @rows + [line], @shape)
  }

  columns = header.columns[..]
  for column in columns {
    if i32.of(numbers[column.position]) is none { fail :bad_voltage(column.name) }
  }

  if @times.last() is some(previous) and numbers[0] <= previous { fail :time_not_later }
  prove is_row(line, @shape)
  proof skips_grow(@kept.positions, @rows, [line], 1, @shape, @floors)
  @times.push(numbers[0])
  for rail, column in columns { @rails[rail].push(i32(numbers[column.position])) }
  @kept = proof_only(Kept { positions: kept_with(@kept.positions, @rows.size + 1, 1) })
  @rows = proof_only(@rows + [line])
}
