// Giving up is always safe, so these check that the decoder does read ordinary rows itself. The
// reader's tests compare what it reads with the plain parser.
fn decode(header_line: Str, names: [Text], rows: Str) -> (Progress, Capture) {
  var decoder = Decoder.new(Header.parse(header_line, names)) else panic("the rails fit")
  var read = Capture.new(names.size)
  (decoder.add_block(concat([rows, "1,1\n".repeat(padding / 4 + 1)]), rows.size, edit read), read)
}

test "a block has as many rows as fit, and nothing from past the text's end" {
  count = each(1, 17, block_rows, block_rows + 1)
  rows = List.filled_by(count, i => "{i - 9},{i * i - 40}\n")
  (progress, read) = decode("time_us,A", ["A"], rows.join("") + "999,")
  lines = min(count, block_rows)
  expect progress == Progress { lines, bytes: rows[..lines].join("").size, is_stuck: false }
  expect read.times == List.filled_by(lines, i => i - 9)
  expect read.rails == [List.filled_by(lines, i => i32(i * i - 40))]
}

test "a number that needs a second group doesn't disturb the rows before it" {
  names: List<Text> = ["A", "B", "C", "D", "E", "F"]
  rows = "1,1,2,3,4,5,6\n123456789012,1,2,3,4,5,-12000\n"
  (progress, read) = decode("time_us,A,B,C,D,E,F", names, rows)
  expect not progress.is_stuck
  expect read.times == [1, 123_456_789_012] and read.rails[5] == [6, -12_000]
}

test "it stops at a row that it can't read, and adds nothing if the times don't increase" {
  expect decode("time_us,A", ["A"], "1,2\n\n3,4\n").0
    == Progress { lines: 1, bytes: 4, is_stuck: true }
  (progress, read) = decode("time_us,A", ["A"], "1,2\n3,4\n3,5\n")
  expect progress == Progress { is_stuck: true } and read.times.is_empty()
}
