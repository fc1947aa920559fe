// Lemmas for reading a text's rows a line, or a stretch of lines, at a time.
part of format

// Whether the text can be cut here without cutting a line.
pub spec fn is_break(text: [u8], at: Int) -> Bool {
  0 <= at <= text.size and (at == 0 or at == text.size or text[at - 1] == '\n')
}

pub proof fn no_rows() { claim rows_in([]) == [] }

pub proof fn rows_split(text: [u8], at: Int) {
  require is_break(text, at)
  claim rows_in(text) == rows_in(text[..at]) + rows_in(text[at..])

  no_rows()
  if 0 < at < text.size {
    prove text == text[..at - 1] + ['\n'] + text[at..]
      and text[..at] == text[..at - 1] + ['\n'] + []
  }
}

// The rows of a stretch of lines follow those before it.
pub proof fn rows_extend(text: [u8], start: Int, end: Int) {
  require is_break(text, start), start <= end <= text.size
  claim rows_in(text[..end]) == rows_in(text[..start]) + rows_in(text[start..end])

  rows_split(text[..end], start)
}

pub proof fn one_more_line(text: [u8], start: Int, end: Int) {
  require is_break(text, start), start <= end <= text.size
  require end == text.size or text[end] == '\n', every i in start..end { text[i] != '\n' }
  claim rows_in(text[..min(end + 1, text.size)])
    == rows_in(text[..start])
      + if text[start..end].trim().size > 0 { [text[start..end]] } else { [] }

  line = text[start..end]
  rows_extend(text, start, min(end + 1, text.size))
  parts_one(line, '\n')
}

pub proof fn row_is_not_blank(line: [u8]) {
  require number_in(line, 0) is not none
  claim line.trim().size > 0
}

// A stretch of whole lines, each of which is a row, has just those rows.
pub proof fn lines_are_rows(text: [u8], starts: [Int], rows: [List<u8>], shape: Shape, count: Int) {
  require starts.size == rows.size + 1, starts[0] == 0, 0 <= count <= rows.size
  require every i in 0..rows.size {
    is_line(text, starts[i], starts[i + 1])
      and rows[i] == text[starts[i]..starts[i + 1] - 1]
      and is_row(rows[i], shape)
  }

  decreases count
  claim is_break(text, starts[count]) and rows_in(text[..starts[count]]) == rows[..count]

  if count > 0 {
    lines_are_rows(text, starts, rows, shape, count - 1)
    row_is_not_blank(rows[count - 1])
    one_more_line(text, starts[count - 1], starts[count] - 1)
  }
}

// Damage isn't mended by what follows it.
pub proof fn damage_stays(before: [List<u8>], text: [u8], at: Int, shape: Shape) {
  require is_break(text, at), not are_sound(before + rows_in(text[..at]), shape)
  claim not are_sound(before + rows_in(text), shape)

  rows_split(text, at)
}
