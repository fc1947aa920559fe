// What a capture's text means. This is the rule that every reader is proved against, and none of it
// is compiled.
part proofs/format, proofs/lines

import ./search { Millivolts }
import ./slope { Microseconds }

// How many cells each row has, and the position of each rail's among them.
pub spec data Shape { width: Int, positions: List<Int> }

// The whole number in one of a line's cells, if that's all the cell has apart from spaces.
pub spec fn number_in(line: [u8], position: Int) -> Int? {
  opaque

  parsed_int((try line.parts(',').get(position)).trim())
}

pub spec fn time_in(row: [u8]) -> Microseconds { number_in(row, 0) else 0 }

pub spec fn voltage_in(row: [u8], position: Int) -> Millivolts {
  number = number_in(row, position) else 0
  if is_voltage(number) { i32(number) } else { 0 }
}

pub spec fn is_voltage(number: Int) -> Bool { i32.min_value() <= number <= i32.max_value() }

// Whether the cell begins with a quote that's still open at its end. Then the comma or the line
// ending that follows is inside the quotes, and only seems to end the cell.
pub spec fn is_left_open(cell: [u8]) -> Bool {
  cell.first() == '"' and cell.count(byte => byte == '"') % 2 == 1
}

pub spec fn has_open_quote(line: [u8]) -> Bool {
  opaque

  any cell in line.parts(',') { is_left_open(cell.trim()) }
}

// Whether a line has the right number of cells, no open quote, a time, and a voltage for each rail.
pub spec fn is_row(line: [u8], shape: Shape) -> Bool {
  opaque

  line.parts(',').size == shape.width
    and not has_open_quote(line)
    and number_in(line, 0) is some(time)
    and Int.min_value() <= time <= Int.max_value()
    and every position in shape.positions {
      number_in(line, position) is some(voltage) and is_voltage(voltage)
    }
}

// Whether the text has a whole line from `start`, with its line feed just before `next`.
pub spec fn is_line(text: [u8], start: Int, next: Int) -> Bool {
  0 <= start < next <= text.size
    and text[next - 1] == '\n'
    and every i in start..next - 1 { text[i] != '\n' }
}

// Whether a row has every rail at or above its floor.
pub spec fn is_settled(row: [u8], shape: Shape, floors: [Millivolts]) -> Bool {
  floors.size == shape.positions.size
    and every r in 0..floors.size { voltage_in(row, shape.positions[r]) >= floors[r] }
}

// A text's lines, without the blank ones.
pub spec fn rows_in(text: [u8]) -> List<List<u8>> {
  opaque

  text.parts('\n').filter(line => line.trim().size > 0)
}

// Whether no row is damaged, and each is later than those before it.
pub spec fn are_sound(rows: [List<u8>], shape: Shape) -> Bool {
  (every row in rows { is_row(row, shape) }) and every j in 0..rows.size {
    every i in 0..j { time_in(rows[i]) < time_in(rows[j]) }
  }
}

pub spec fn times_in(rows: [List<u8>]) -> List<Microseconds> { rows.map(row => time_in(row)) }

// Each rail's voltage in every row.
pub spec fn rails_in(rows: [List<u8>], shape: Shape) -> List<List<Millivolts>> {
  claim result.size == shape.positions.size
    and every samples in result { samples.size == rows.size }

  shape.positions.map(position => rows.map(row => voltage_in(row, position)))
}

pub spec fn header_of(file: [u8]) -> [u8] { file[..file.find_or_end('\n')] }

pub spec fn rows_of(file: [u8]) -> List<List<u8>> {
  rows_in(file[min(header_of(file).size + 1, file.size)..])
}

pub spec fn without_mark(header: [u8]) -> [u8] { header.strip_prefix("\u{feff}") else header }

pub spec fn headings_in(header: [u8]) -> List<List<u8>> {
  without_mark(header).parts(',').map(cell => cell.trim())
}

pub spec fn is_named_once(headings: [List<u8>], name: Str) -> Bool {
  any at in 1..headings.size {
    every other in 1..headings.size { (headings[other] == name.bytes) == (other == at) }
  }
}

// Whether no quote is open, the first column is the time's, and just one of the others is each
// rail's.
pub spec fn is_header(header: [u8], names: [Text]) -> Bool {
  headings = headings_in(header)
  not has_open_quote(without_mark(header))
    and headings[0] == "time_us".bytes
    and every name in names { is_named_once(headings, name) }
}

pub spec fn shape_of(header: [u8], names: [Text]) -> Shape {
  headings = headings_in(header)
  positions = names.map(name => 1 + (headings[1..].find(name.bytes) else 0))
  Shape { width: headings.size, positions }
}

// Whether nothing but blank space follows the text's last line feed.
pub spec fn is_ended(text: [u8]) -> Bool {
  every i, byte in text {
    is_space(byte) or any j in i..text.size { text[j] == '\n' }
  }
}

// Whether the file is an undamaged capture of these rails.
pub spec fn is_capture(file: [u8], names: [Text]) -> Bool {
  is_header(header_of(file), names)
    and rows_of(file).size > 0
    and is_ended(file)
    and are_sound(rows_of(file), shape_of(header_of(file), names))
}
