// Reads a row of two cells that's followed by plenty of other bytes.
fn read_pair(row: [u8]) -> List<Int>? {
  var numbers = [0, 0]
  next = try read(concat([row, "7".repeat(40)]), 0, edit numbers)
  expect next == row.size
  copy numbers[..]
}

test "numbers of up to 16 digits take the fast path" {
  digits = each("1234567890123456", "9999999999999999", "0000000000000001")[..each(1..17)]
  number = digits.to_int() else panic("they're digits")
  expect read_pair("{digits},-{digits}{each("\n", "\r\n")}") == [number, -number]
}

test "anything unusual is left to be read cell by cell" {
  rows = [
    "1\n", "1,2,3\n", "1,\n", ",2\n", "1,-\n", "1, 2\n", "+1,2\n", "1,2\r3\n", "1,--2\n", "\n",
  ]
  for row in rows { expect read_pair(row) is none }
  expect read_pair("12345678901234567,1\n") is none
}

test "a run of digits ends at any other byte, wherever it is" {
  for position in 0..8 {
    for other in 0..256 {
      if u8(other).is_digit() { continue }
      var bytes = copy "90817263".bytes
      bytes[position] = u8(other)
      (count, value) = leading_digits(bytes.load_le64(0))
      expect count == position and value == (bytes[..position].to_int() else 0)
    }
  }
}
