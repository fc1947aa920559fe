// Lemmas that tie the format to positions in the text, which is how the fast readers see it.
part of format

pub spec fn is_space(byte: u8) -> Bool { byte is ' ' | '\t' | '\n' | '\r' | 12 }

pub spec fn are_digits(text: [u8], start: Int, end: Int) -> Bool {
  0 <= start <= end <= text.size and every i in start..end { '0' <= text[i] <= '9' }
}

pub spec fn commas_before(line: [u8], end: Int) -> Int {
  decreases end
  claim result >= 0

  if end <= 0 or end > line.size {
    0
  } else {
    commas_before(line, end - 1) + Int(line[end - 1] == ',')
  }
}

// Whether the cell at this position runs from `start` to `end`.
pub spec fn is_cell(line: [u8], position: Int, start: Int, end: Int) -> Bool {
  0 <= start <= end <= line.size
    and (start == 0 or line[start - 1] == ',')
    and (end == line.size or line[end] == ',')
    and (every i in start..end { line[i] != ',' })
    and commas_before(line, start) == position
}

pub proof fn no_commas_between(line: [u8], start: Int, end: Int) {
  require 0 <= start <= end <= line.size, every i in start..end { line[i] != ',' }
  decreases end
  claim commas_before(line, end) == commas_before(line, start)

  if start < end { no_commas_between(line, start, end - 1) }
}

proof fn commas_after(line: [u8], start: Int, end: Int) {
  require 0 <= start <= end <= line.size
  decreases end
  claim commas_before(line, end)
    == commas_before(line, start) + commas_before(line[start..], end - start)

  if start < end { commas_after(line, start, end - 1) }
}

pub proof fn cell_count(line: [u8]) {
  decreases line.size
  claim line.parts(',').size == commas_before(line, line.size) + 1

  first = line.find_or_end(',')
  if first < line.size { cell_count(line[first + 1..]) }
}

proof fn cell_is_part(line: [u8], position: Int, start: Int, end: Int) {
  require is_cell(line, position, start, end)
  decreases line.size
  claim line.parts(',').get(position) == line[start..end]

  first = line.find_or_end(',')
  if start > 0 {
    commas_after(line, first + 1, start)
    cell_is_part(line[first + 1..], position - 1, start - first - 1, end - first - 1)
  }
}

// An open quote is in the first cell, or in the rest of the line.
pub proof fn first_cell_quote(line: [u8]) {
  claim has_open_quote(line)
    == (is_left_open(line[..line.find_or_end(',')].trim())
      or (line.find_or_end(',') < line.size and has_open_quote(line[line.find_or_end(',') + 1..])))
}

pub proof fn numbers_are_not_quoted(line: [u8]) {
  require every cell in 0..line.parts(',').size { number_in(line, cell) is not none }
  claim not has_open_quote(line)
}

// Where a number is in its line: its cell, its sign if it has one, and its digits.
pub spec data Spelling { cell_start: Int, sign: Int, start: Int, end: Int, cell_end: Int }

pub spec fn is_spelled(line: [u8], at: Spelling) -> Bool {
  0 <= at.cell_start <= at.sign <= at.start < at.end <= at.cell_end <= line.size
    and (every i in at.cell_start..at.sign { is_space(line[i]) })
    and (at.start == at.sign or (at.start == at.sign + 1 and line[at.sign] is '-' | '+'))
    and are_digits(line, at.start, at.end)
    and every i in at.end..at.cell_end { is_space(line[i]) }
}

pub proof fn spelled_number(line: [u8], position: Int, at: Spelling) {
  require is_cell(line, position, at.cell_start, at.cell_end), is_spelled(line, at)
  claim number_in(line, position)
    == if line[at.sign] == '-' {
      -value_of_digits(line[at.start..at.end], 10)
    } else {
      value_of_digits(line[at.start..at.end], 10)
    }

  cell_is_part(line, position, at.cell_start, at.cell_end)
}

// The digit that stands for this power of ten, with zeros in front of the number.
pub spec fn digit_at(digits: [u8], power: Int) -> Int {
  if 0 <= power < digits.size { digits[digits.size - 1 - power] - '0' } else { 0 }
}

// A limb is four digits, and the least significant is limb 0.
pub spec fn limb_of(digits: [u8], limb: Int) -> Int {
  1000 * digit_at(digits, 4 * limb + 3)
    + 100 * digit_at(digits, 4 * limb + 2)
    + 10 * digit_at(digits, 4 * limb + 1)
    + digit_at(digits, 4 * limb)
}

pub proof fn value_by_limbs(digits: [u8]) {
  require digits.size <= 16, are_digits(digits, 0, digits.size)
  decreases digits.size
  claim value_of_digits(digits, 10)
    == (limb_of(digits, 3) * 10_000 + limb_of(digits, 2)) * 100_000_000
      + limb_of(digits, 1) * 10_000
      + limb_of(digits, 0)

  if digits.size > 0 {
    front = digits[..digits.size - 1]
    value_by_limbs(front)
  }
}
