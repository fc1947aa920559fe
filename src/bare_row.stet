// The careful reader's fast path, for rows that the decoder can't take, such as long ones. Nearly
// every row is bare: just integers and commas, and then a line ending.
must not panic

const powers_of_ten = [1, 10, 100, 1000, 10_000, 100_000, 1_000_000, 10_000_000, 100_000_000]

// A cell's sign, its two words of digits, and a CR LF.
const longest_cell = 1 + 16 + 2

// Fills `numbers` from the row at `start`, and returns where the next row starts. Returns none if
// the row isn't bare, has another number of cells or is near the end of the bytes. The caller then
// has to read it the careful way.
pub inline fn read(bytes: [u8], start: Size, edit numbers: [Int]) -> Size? {
  claim if result is some(next) { start < next <= bytes.size }

  var at = start
  for cell in 0..numbers.size {
    if at > bytes.size - longest_cell { return none }
    is_negative = bytes[at] == '-'
    if is_negative { at += 1 }

    (count, leading) = leading_digits(bytes.load_le64(at))
    if count == 0 { return none }
    var value = Int(leading)
    at += count
    if count == 8 {
      (extra_count, trailing) = leading_digits(bytes.load_le64(at))
      value = value * powers_of_ten[extra_count] + trailing
      at += extra_count
    }

    numbers[cell] = if is_negative { -value } else { value }
    if cell == numbers.size - 1 {
      if bytes[at] == '\r' { at += 1 }
      return if bytes[at] == '\n' { at + 1 } else { none }
    }

    if bytes[at] != ',' { return none }
    at += 1
  }

  none
}

type DigitCount = Int where 0 <= it <= 8

// Returns how many digits the eight bytes start with, and the number that they spell.
inline fn leading_digits(word: u64) -> (DigitCount, u32) {
  // A digit's byte becomes 0 to 9, and adding 0x76 to anything larger sets its top bit. A carry
  // only comes out of a byte that isn't a digit, so it can't disturb the digits before that one.
  values = word ^ 0x3030_3030_3030_3030
  others = ((values +% 0x7676_7676_7676_7676) | values) & 0x8080_8080_8080_8080
  count = others.trailing_zeros() / 8
  if count == 0 { return (0, 0) }

  // The shift drops the other bytes, and pads with leading zeros. Each product then joins
  // neighbors: digits into pairs, pairs into fours, and fours into the whole.
  digits = values <<% (64 - 8 * count)
  pairs = ((digits *% (10 * 0x100 + 1)) >> 8) & 0x00ff_00ff_00ff_00ff
  fours = ((pairs *% (100 * 0x1_0000 + 1)) >> 16) & 0x0000_ffff_0000_ffff
  (count, u32((fours *% (10_000 * 0x1_0000_0000 + 1)) >> 32))
}
