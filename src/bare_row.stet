// The quick way to read a single line, for rows that the decoder can't take, such as long ones.
// Nearly every row is bare: just integers and commas, and then a line ending. reader.stet says
// where this fits among the ways of reading.
must not panic

import ./format { Spelling, are_digits, commas_before, digit_at, is_line, number_in }

const powers_of_ten = [1, 10, 100, 1000, 10_000, 100_000, 1_000_000, 10_000_000, 100_000_000]

// A cell's sign, its two words of digits, and a CR LF.
const longest_cell = 1 + 16 + 2

// Fills `numbers` from the row at `start`, and returns where the next row starts. Returns none if
// the row isn't bare, has another number of cells or is near the end of the bytes. The caller then
// has to read it cell by cell.
pub inline fn read(bytes: [u8], start: Size, edit numbers: [Int]) -> Size? {
  proved require start <= bytes.size
  claim if result is some(next) { start < next <= bytes.size }
  claim if result is some(next) {
    is_line(bytes, start, next) and are_cells(bytes[start..next - 1], numbers)
  }

  spec line = bytes[start..start + bytes[start..].find_or_end('\n')]
  var at = start
  for cell in 0..numbers.size {
    invariant start <= at <= start + line.size and commas_before(line, at - start) == cell
    invariant every done in 0..cell { number_in(line, done) == numbers[done] }

    if at > bytes.size - longest_cell { return none }
    spec sign = at - start
    is_negative = bytes[at] == '-'
    if is_negative { at += 1 }

    (count, value) = read_digits(bytes, at)
    if count == 0 { return none }
    spec first = at - start
    at += count

    numbers[cell] = if is_negative { -value } else { value }
    if cell == numbers.size - 1 {
      if bytes[at] == '\r' { at += 1 }
      if bytes[at] != '\n' { return none }
      prove line == bytes[start..at]
      proof format.spelled_number(line, cell, Spelling {
        cell_start: sign,
        sign,
        start: first,
        end: first + count,
        cell_end: line.size,
      })

      proof format.no_commas_between(line, sign, line.size)
      proof format.cell_count(line)
      return at + 1
    }

    if bytes[at] != ',' { return none }
    proof format.spelled_number(line, cell, Spelling {
      cell_start: sign,
      sign,
      start: first,
      end: first + count,
      cell_end: first + count,
    })

    proof format.no_commas_between(line, sign, first + count)
    at += 1
  }

  none
}

// Whether the line's cells are just these numbers.
pub spec fn are_cells(line: [u8], numbers: [Int]) -> Bool {
  line.parts(',').size == numbers.size
    and every cell in 0..numbers.size { number_in(line, cell) == numbers[cell] }
}

// Reads up to 16 digits, and returns how many there were and the number that they spell.
inline fn read_digits(bytes: [u8], at: Size) -> (Size, Int) {
  require at + 16 <= bytes.size
  claim result.0 <= 16 and result.1 >= 0
  claim are_digits(bytes, at, at + result.0)
    and result.1 == value_of_digits(bytes[at..at + result.0], 10)

  (count, leading) = read_word(bytes, at)
  if count < 8 { return (count, leading) }
  (extra_count, trailing) = read_word(bytes, at + 8)
  proof digits_join(bytes[at..at + 8 + extra_count])
  (8 + extra_count, Int(leading) * powers_of_ten[extra_count] + trailing)
}

proof fn digits_join(digits: [u8]) {
  require 8 <= digits.size <= 16
  decreases digits.size
  claim value_of_digits(digits, 10)
    == value_of_digits(digits[..8], 10) * powers_of_ten[digits.size - 8]
      + value_of_digits(digits[8..], 10)

  if digits.size > 8 { digits_join(digits[..digits.size - 1]) }
}

type DigitCount = Int where 0 <= it <= 8

spec fn byte_of(word: u64, k: Int) -> u64 {
  if 0 <= k < 8 { (word >> (8 * k)) & 0xff } else { 0 }
}

inline fn read_word(bytes: [u8], at: Size) -> (DigitCount, u32) {
  require at + 8 <= bytes.size
  claim are_digits(bytes, at, at + result.0)
    and result.1 == value_of_digits(bytes[at..at + result.0], 10)

  word = bytes.load_le64(at)
  prove every k in 0..8 { byte_of(word, k) == bytes[at + k] }
  (count, value) = leading_digits(word)

  proof format.value_by_limbs(bytes[at..at + count])
  (count, value)
}

// The digit for a power of ten, in the number that a word's first bytes spell.
spec fn digit_in(word: u64, count: Int, power: Int) -> Int {
  if power < count { byte_of(word, count - 1 - power) - '0' } else { 0 }
}

spec fn number_of(digit: fn(Int) -> Int) -> Int {
  10_000 * (1000 * digit(7) + 100 * digit(6) + 10 * digit(5) + digit(4))
    + 1000 * digit(3)
    + 100 * digit(2)
    + 10 * digit(1)
    + digit(0)
}

// Returns how many digits the eight bytes start with, and the number that they spell.
inline fn leading_digits(word: u64) -> (DigitCount, u32) {
  claim every k in 0..8 {
    if k < result.0 { '0' <= byte_of(word, k) <= '9' }
  } by bits

  claim result.1 == number_of(power => digit_in(word, result.0, power))

  // A digit's byte becomes 0 to 9, and adding 0x76 to anything larger sets its top bit. A carry
  // only comes out of a byte that isn't a digit, so it can't disturb the digits before that one.
  values = word ^ 0x3030_3030_3030_3030
  others = ((values +% 0x7676_7676_7676_7676) | values) & 0x8080_8080_8080_8080
  count = others.trailing_zeros() / 8
  if count == 0 { return (0, 0) }

  // The shift drops the other bytes, and pads with leading zeros.
  digits = values <<% (64 - 8 * count)
  prove every power in 0..8 { byte_of(digits, 7 - power) == digit_in(word, count, power) } by bits
  (count, join_digits(digits))
}

// Each product joins neighbors: digits into pairs, pairs into fours, and fours into the whole.
inline fn join_digits(digits: u64) -> u32 {
  proved require every k in 0..8 { byte_of(digits, k) <= 9 }
  claim result == number_of(power => byte_of(digits, 7 - power))

  pairs = ((digits *% (10 * 0x100 + 1)) >> 8) & 0x00ff_00ff_00ff_00ff
  fours = ((pairs *% (100 * 0x1_0000 + 1)) >> 16) & 0x0000_ffff_0000_ffff
  u32((fours *% (10_000 * 0x1_0000_0000 + 1)) >> 32)
}
