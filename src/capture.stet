// Reads the capture of one power-on: a CSV file with a column of times, and one for each rail.
must not panic

import ./bare_row
import ./format { Shape }
import ./search { Millivolts }
import ./slope { Microseconds }

const byte_order_mark = "\u{feff}"

pub spec fn is_increasing(times: [Microseconds]) -> Bool {
  every j in 0..times.size {
    every i in 0..j { times[i] < times[j] }
  }
}

pub inline fn increases(times: [Microseconds]) -> Bool {
  claim if result { is_increasing(times) }

  // Counting vectorizes better than a search.
  var steps_back = 0
  for i in 1..times.size { steps_back += Int(times[i] <= times[i - 1]) }
  steps_back == 0
}

// `rails` has each rail's samples, in the order that their names were asked for.
pub type Capture {
  pub readonly times: List<Microseconds>,
  pub readonly rails: List<List<Millivolts>>,
}
  claim is_increasing(@times)
  claim every samples in @rails { samples.size == @times.size }

pub type Problem =
  | bad_header
  | missing_rail(Text)
  | repeated_rail(Text)
  | wrong_width(expected: Int, found: Int)
  | bad_time
  | bad_voltage(Text)
  | time_not_later
  | no_samples

pub data Damaged { line: Int, problem: Problem }

pub Damaged is Shown {
  fn text(self) -> Text {
    message: Text = match @problem {
      :bad_header => "the first column has to be named time_us"
      :missing_rail(name) => "there's no column for {name}"
      :repeated_rail(name) => "there's more than one column for {name}"
      :wrong_width(expected, found) => "expected {expected} cells, but found {found}"
      :bad_time => "the time has to be a whole number of microseconds that fits in 64 bits"
      :bad_voltage(name) => "{name} has to be a whole number of millivolts that fits in 32 bits"
      :time_not_later => "the time isn't later than the one before"
      :no_samples => "there are no samples"
    }

    "line {@line}: {message}"
  }
}

// Where a rail's cell is in each row.
pub data Column { name: Text, position: Size }

// How many cells each row has, and which of them are the rails'.
pub type Header { pub readonly width: Size, pub readonly columns: List<Column> }
  claim @width > 0
  claim every column in @columns { 0 < column.position < @width }

pub spec fn Header.shape(self) -> Shape {
  Shape { width: @width, positions: @columns.map(column => column.position) }
}

// Finds the named rails in a capture's first line.
pub fn Header.parse(line: [u8], names: [Text]) -> Header fails Damaged {
  claim if succeeds { result.columns.size == names.size }

  cells = cells_of(line.strip_prefix(byte_order_mark) else line)
  columns = find_columns(cells, names) catch problem { fail Damaged { line: 1, problem } }
  Header { width: cells.size, columns }
}

// Reads the named rails. The cells of any other column may hold anything but a comma. This is the
// plain version of the module `reader`, for a file that's held whole.
pub fn parse(bytes: [u8], names: [Text]) -> Capture fails Damaged {
  claim if succeeds { result.rails.size == names.size and result.times.size > 0 }

  (first_line, rows) = bytes.cut('\n')
  header = Header.parse(first_line, names)
  var capture = Capture.new(names.size)
  _ = capture.add_lines(rows else [], header, 1)
  if capture.times.is_empty() { fail Damaged { line: 1, problem: :no_samples } }
  capture
}

pub fn Capture.new(rail_count: Size) -> Capture {
  claim result.rails.size == rail_count

  Capture { times: [], rails: List.filled(rail_count, List<Millivolts>()) }
}

pub fn Capture.reserve(edit self, rows: Size) {
  claim @rails.size == old @rails.size

  @times.reserve(rows)
  for edit samples in @rails { samples.reserve(rows) }
}

// Drops the samples, and keeps their memory for the next capture.
pub fn Capture.clear(edit self) {
  claim @rails.size == old @rails.size

  @times.clear()
  for edit samples in @rails { samples.clear() }
}

// Adds several rows, given each rail's samples in them. Returns false, and adds nothing, unless the
// times increase.
pub inline fn Capture.add_columns(
  edit self,
  times: [Microseconds],
  samples_of: fn(Size) -> [Millivolts],
) -> Bool {
  require times.size > 0

  if not increases(times) or (@times.last() is some(previous) and times[0] <= previous) {
    return false
  }

  @times.extend(times)
  for r, edit samples in @rails { samples.extend(samples_of(r)) }
  true
}

// Adds the rows of whole lines, and returns the number of lines.
pub fn Capture.add_lines(edit self, rows: [u8], header: Header, lines_before: Int) -> Size
    fails Damaged {
  require header.columns.size == @rails.size, lines_before <= Int.max_value() - rows.size
  claim @rails.size == old @rails.size
  claim if succeeds { result <= rows.size }

  var numbers = List.filled(header.width, 0), at: Size = 0, count: Size = 0
  while at < rows.size {
    count += 1
    {
      if bare_row.read(rows, at, edit numbers) is some(next) {
        @add_numbers(numbers, header.columns)
        at = next
      } else {
        end = at + rows[at..].find_or_end('\n')
        @add_line(rows[at..end], header.width, header.columns)
        at = end + 1
      }
    } catch problem {
      fail Damaged { line: lines_before + count, problem }
    }
  }

  count
}

fn cells_of(line: [u8]) -> List<[u8]> { line.split(',').map(cell => cell.trim()) }

fn find_columns(header: [[u8]], names: [Text]) -> List<Column> fails Problem {
  claim if succeeds { result.size == names.size and header.size > 0 }
  claim if succeeds {
    every column in result { 0 < column.position < header.size }
  }

  if header.is_empty() or header[0] != "time_us".bytes { fail :bad_header }
  headings = header[1..]
  var columns = List<Column>()
  for name in names {
    at = headings.find(name.bytes) else fail :missing_rail(name)
    if headings[at + 1..].has(name.bytes) { fail :repeated_rail(name) }
    columns.push(Column { name, position: at + 1 })
  }

  columns
}

fn Capture.add_line(edit self, line: [u8], width: Size, columns: [Column]) fails Problem {
  proved require columns.size == @rails.size and width > 0
  proved require every column in columns { column.position < width }
  claim @rails.size == old @rails.size

  if line.trim().is_empty() { return }
  cells = cells_of(line)
  if cells.size != width { fail :wrong_width(width, cells.size) }

  var numbers = List.filled(width, 0)
  numbers[0] = cells[0].to_int() else fail :bad_time
  for column in columns {
    numbers[column.position] = cells[column.position].to_int() else fail :bad_voltage(column.name)
  }

  @add_numbers(numbers, columns)
}

// Takes a number for each cell of a row.
inline fn Capture.add_numbers(edit self, numbers: [Int], columns: [Column]) fails Problem {
  proved require columns.size == @rails.size and numbers.size > 0
  proved require every column in columns { column.position < numbers.size }
  claim @rails.size == old @rails.size

  for column in columns {
    if i32.of(numbers[column.position]) is none { fail :bad_voltage(column.name) }
  }

  if @times.last() is some(previous) and numbers[0] <= previous { fail :time_not_later }
  @times.push(numbers[0])
  for rail, column in columns { @rails[rail].push(i32(numbers[column.position])) }
}
