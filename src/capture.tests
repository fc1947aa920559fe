const two_rails: List<Text> = ["A", "B"]

// Returns the times, A's samples and B's, or else why the text was refused.
fn outcome(text: [u8]) -> Text {
  capture = parse(text, two_rails) catch e { return e.text() }
  "{capture.times} {capture.rails[0]} {capture.rails[1]}"
}

test "columns are found by name, and other columns are ignored" {
  expect outcome("time_us,B,note,A\n-5,1,n/a,2\n0,-3,,4\n") == "[-5, 0] [2, 4] [1, -3]"
}

test "a spreadsheet's habits are accepted" {
  text = "\u{feff}time_us, A, B\r\n0, +1, 2\r\n\r\n 7 ,3,4\r\n"
  expect outcome(text) == "[0, 7] [1, 3] [2, 4]"
}

test "a wrong header is refused" {
  expect outcome("") == "line 1: the first column has to be named time_us"
  expect outcome("time_ms,A,B\n0,0,0") == "line 1: the first column has to be named time_us"
  expect outcome("time_us,A\n0,0") == "line 1: there's no column for B"
  expect outcome("time_us,A,B,A\n0,0,0,0") == "line 1: there's more than one column for A"
  expect outcome("time_us,A,B\n\n") == "line 1: there are no samples"
}

test "a wrong row is refused with its line number" {
  bad_time = "the time has to be a whole number of microseconds that fits in 64 bits"
  bad_voltage = "B has to be a whole number of millivolts that fits in 32 bits"
  rows = [
    ("6,1", "expected 3 cells, but found 2"),
    ("6,1,2,", "expected 3 cells, but found 4"),
    ("6.5,1,2", bad_time),
    ("9223372036854775808,1,2", bad_time),
    ("6,1,", bad_voltage),
    ("6,1,-", bad_voltage),
    ("6,1,3.3", bad_voltage),
    ("6,1,2147483648", bad_voltage),
    ("5,1,2", "the time isn't later than the one before"),
    ("4,1,2", "the time isn't later than the one before"),
  ]

  for (row, message) in rows {
    expect outcome("time_us,A,B\n5,0,0\n\n{row}\n99,0,0\n100,0,0\n") == "line 4: {message}"
  }
}

const open_quote = "cells can't be quoted, but one here has a comma or a line ending inside quotes"

test "an open quote is named in place of the other damage that it causes" {
  expect outcome("{each("", "\u{feff}")}\"time, us\",A,B\n5,0,0\n") == "line 1: {open_quote}"
  expect outcome("time_us,A,\"B,C\"\n5,0,0\n") == "line 1: {open_quote}"
  row = each(`"6,000",1,2`, `6,1,"2,5"`, `6,"1,2"`, `6,1,"2`, `"`)
  expect outcome("time_us,A,B\n5,0,0\n{row}{each("\n", "")}") == "line 3: {open_quote}"
}

const cut_short = "the last row has no line ending, so it may be cut short"

test "a last row needs its line ending" {
  expect outcome("time_us,A,B\n5,0,0\n\n6,1,33{each("", " ", "\r")}") == "line 4: {cut_short}"
  expect outcome("time_us,A,B\n5,0,0") == "line 2: {cut_short}"
  expect outcome("time_us,A,B") == "line 1: there are no samples"
}

test "blank space may follow the last line ending" {
  expect outcome("time_us,A,B\n5,1,2{each("\n", "\r\n")}{each("", "  ", "\r", "\t\n ")}")
    == "[5] [1] [2]"
}

test "what's written reads back" (first: (Int, i32, i32), rest: List<(Int, i32, i32)>) {
  var rows = ([first] + rest).sorted_by(row => row.0)
  rows.dedup_by(row => row.0)
  text = "time_us,A,B\n" + rows.map(row => "{row.0},{row.1},{row.2}\n").join("")
  capture = parse(text, two_rails)
  expect capture.times == rows.map(row => row.0)
  expect capture.rails == [rows.map(row => row.1), rows.map(row => row.2)]
}

// A plain reader for the rows below "time_us,B,unused,A". It returns what `outcome` does for a good
// file, and otherwise the number of the first bad line.
fn plain_outcome(rows: [u8]) -> Text {
  var times = List<Int>(), a = List<i32>(), b = List<i32>()
  for index, line in rows.lines() {
    if line.trim().is_empty() { continue }
    cells = line.split(',').map(cell => cell.trim().to_int())
    refusal = "line {index + 2}"
    if line.split(',')
        .any(cell => cell.trim().starts_with(`"`) and cell.split('"').count() % 2 == 0) {
      return refusal
    }

    [some(time), some(of_b), _, some(of_a)] = cells else return refusal
    if times.any(earlier => earlier >= time) { return refusal }
    times.push(time)
    a.push(i32.of(of_a) else return refusal)
    b.push(i32.of(of_b) else return refusal)
    if index == rows.count(byte => byte == '\n') { return refusal }
  }

  if times.is_empty() { "line 1" } else { "{times} {a} {b}" }
}

test "damaged rows are read as the plain reader reads them" (
  voltages: List<(i32, i16)>,
  damage: List<(u16, u8)>,
  first_time: i32,
) {
  var rows = List<u8>()
  for i, (a, b) in voltages + [(3300, -5), (0, 0), (12, 900)] {
    rows.extend(
      "{Int(first_time) * 1000 + i * 977},{b},7,{a}{if i % 3 == 0 { "\r\n" } else { "\n" }}"
    )
  }

  for (position, choice) in damage.first_items(2) {
    rows[position % rows.size] = "09-+, \r\n./:\"".get(choice % 16) else choice
  }

  text = concat(["time_us,B,unused,A\n", rows])
  expect outcome(text).cut(':').0 == plain_outcome(rows)
}
