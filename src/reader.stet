// Reads one capture after another into the same memory, a piece of the file at a time.
//
// There are four ways to read a row, and each is proved to agree with format.stet. The first of
// these that can take a row reads it:
//
// 1. Skimming (skim.stet) passes over settled rows that all have one layout, and keeps only the
//    first and the last. `Decoder.add_block` tries it after a block of such rows. It needs floors,
//    so only `check` uses it.
// 2. Decoding (decoder.stet) reads a block of rows with vector instructions, by the layouts that
//    layouts.stet remembers. It's for up to 14 rails, in rows of under 64 bytes. With floors, it
//    too keeps only the ends of a block that's settled.
// 3. A bare row (bare_row.stet), which has nothing but integers and commas, is read eight digits at
//    a time.
// 4. Any other line is read cell by cell, by `Capture.add_line` in capture.stet.
//
// The last two are the ways of reading "line by line", and `Capture.add_lines` chooses between
// them. When the decoder is stuck, `Reader.add_lines` reads a stretch like that, and then tries it
// again. Skimming and decoding only ever give up, so all damage is reported line by line.
//
// If a file is seen to change meanwhile, `inputs.read_file` starts again with `Reader.read_whole`,
// which reads all of it line by line.
must not panic

import io
import ./capture { Capture, Damaged, Header }
import ./decoder { Decoder, padding }
import ./format { are_sound, is_break, is_capture, rows_in }
import ./search { Millivolts }

// A piece this large is still in the processor's cache when it's parsed.
const usual_piece_size = 64 * 1024

// Spare room costs no memory until it's used, while growing leaves smaller blocks behind.
const reserved_cells = 128 * 1024

// A row that the decoder can't read is likely to be followed by more. So this many bytes are read
// line by line before it's asked again, and more if it read nothing at all.
const line_by_line_stretch = 4096

// `io.File.read_at` reads nothing past this.
const largest_offset = 1 << 62

pub type Reader {
  pub readonly names: List<Text>,
  pub readonly floors: List<Millivolts>?,
  piece: List<u8>,
  header: Header? = none,
  decoder: Decoder? = none,
  pub readonly capture: Capture,
}
  claim @capture.rails.size == @names.size and @piece.size > padding
  claim if @floors is some(floors) { floors.size == @names.size }
  claim if @decoder is some(fast) { fast.rail_count() == @names.size }
  claim if @decoder is some(fast) {
    @header is some(header) and fast.is_for(header.shape(), @floors)
  }
  claim @capture.floors is none or @capture.floors == @floors
  claim every method { @names == old @names and @floors == old @floors }

// Given a floor for each rail, it may skip a row if that row and both of its neighbors have
// every rail at or above its floor. Such rows are still checked for damage.
pub fn Reader.new(
  take names: List<Text>,
  take floors: List<Millivolts>? = none,
  piece_size: Size = usual_piece_size,
) -> Reader {
  require 0 < piece_size <= 1 << 30
  require if floors is some(each_floor) { each_floor.size == names.size }
  claim result.capture.rails.size == names.size
  claim result.names == names and result.floors == floors

  var empty = Capture.new(names.size)
  empty.reserve(reserved_cells / (names.size + 2))
  Reader { capture: empty, names, floors, piece: List.filled(piece_size + padding, u8(0)) }
}

// Apart from the rows that it skips, it gives the answer that `capture.parse` would.
pub fn Reader.read(edit self, file: io.File) fails Damaged | io.Error {
  claim @capture.rails.size == old @capture.rails.size
  claim if succeeds { @capture.times.size > 0 }

  // Unless the file changes meanwhile, it reads the whole file, or else the file is damaged.
  claim never uses files except [files.read]
  claim every contents: List<u8> {
    if succeeds and io.holds(file.name, contents) { @capture.is_from(contents, @names) }
  }

  claim every contents: List<u8> {
    if fails Damaged and io.holds(file.name, contents) { not is_capture(contents, @names) }
  }

  var (size, is_last) = @read_lines(file, 0)
  var start = @piece[..size].find_or_end('\n')
  spec first_line = @piece[..start]

  header = Header.parse(@piece[..start], @names)
  start = min(start + 1, size)
  spec body = start
  @capture.start(header, proof_only(@floors))

  // A run's captures usually have the same columns, and so the same layouts.
  if @header != header { (@header, @decoder) = (header, Decoder.new(header, @floors)) }

  var offset = 0, lines = 1
  loop {
    // The capture has every row before the piece, and the piece is what comes next in the file.
    invariant every contents: List<u8> {
      if io.holds(file.name, contents) {
        format.header_of(contents) == first_line
          and body == min(first_line.size + 1, contents.size)
          and is_piece_of(contents, offset, @piece[..size], is_last)
          and (offset == 0 or contents[offset - 1] == '\n')
          and body <= offset + start
          and is_break(contents[body..], offset + start - body)
          and @capture.rows == rows_in(contents[body..offset + start])
      }
    }

    prove every contents: List<u8> {
      if io.holds(file.name, contents) {
        @capture.rows + rows_in(@piece[start..size]) == rows_in(contents[body..offset + size])
          and if is_capture(contents, @names) {
            are_sound(rows_in(contents[body..offset + size]), header.shape())
          }
      }
    } by {
      prove contents[body..][offset + start - body..offset + size - body] == @piece[start..size]
      format.rows_extend(contents[body..], offset + start - body, offset + size - body)
      if not are_sound(rows_in(contents[body..offset + size]), header.shape()) {
        format.damage_stays([], contents[body..], offset + size - body, header.shape())
      }
    }

    lines += @add_lines(header, start, size, lines)
    if is_last { break }
    offset += size
    start = 0
    (size, is_last) = @read_lines(file, offset)
  }

  if @capture.times.is_empty() { fail Damaged { line: 1, problem: :no_samples } }
  capture.check_ending(@piece[..size], lines)
}

pub fn Reader.read_whole(edit self, bytes: [u8]) fails Damaged {
  claim @capture.rails.size == old @capture.rails.size
  claim if succeeds { @capture.times.size > 0 }
  claim if succeeds { @capture.is_from(bytes, @names) } else { not is_capture(bytes, @names) }

  @capture = capture.parse(bytes, @names)
}

spec fn Reader.is_reading(self, header: Header) -> Bool {
  @header == header and @capture.shape == header.shape() and @capture.floors == @floors
}

// Whether the piece is the file's bytes from `offset`, up to the end of a line or of the file.
spec fn is_piece_of(contents: [u8], offset: Int, piece: [u8], is_last: Bool) -> Bool {
  0 <= offset <= contents.size - piece.size
    and contents[offset..offset + piece.size] == piece
    and if is_last { offset + piece.size == contents.size } else { piece.last() == '\n' }
}

// Reads whole lines into the piece, and returns their size and whether the file ends with them. A
// line that the piece cuts short is left for the next call to read again.
fn Reader.read_lines(edit self, file: io.File, offset: Int) -> (Size, Bool) fails io.Error {
  claim identical(@capture, old @capture) and @header == old @header
  claim @capture.rails.size == old @capture.rails.size
  claim if succeeds {
    result.0 + padding <= @piece.size and offset + result.0 <= largest_offset
  }

  claim every contents: List<u8> {
    if succeeds and io.holds(file.name, contents) and offset <= contents.size {
      is_piece_of(contents, offset, @piece[..result.0], result.1)
    }
  }

  loop {
    room = @piece.size - padding
    size = file.read_at(offset, edit @piece[..room])
    if size < room { return (size, true) }
    if @piece[..room].find_last('\n') is some(at) { return (at + 1, false) }
    @piece.grow_by(room, 0)
  }
}

// Adds the rows in part of the piece, and returns the number of lines.
fn Reader.add_lines(edit self, header: Header, start: Size, end: Size, lines_before: Int) -> Size
    fails Damaged {
  require header.columns.size == @names.size, start <= end <= @piece.size - padding
  require 0 <= lines_before <= largest_offset + 1
  proved require @is_reading(header)
  claim @is_reading(header)
  claim @capture.rails.size == old @capture.rails.size
  claim @piece.size == old @piece.size and if succeeds { result <= end - start }
  claim if succeeds {
    @capture.rows == old @capture.rows + rows_in((old @piece)[start..end])
  } else {
    not are_sound(old @capture.rows + rows_in((old @piece)[start..end]), header.shape())
  }

  edit fast = @decoder else return @capture.add_lines(@piece[start..end], header, lines_before)
  var at = start, lines: Size = 0
  spec text = @piece[start..end]
  while at < end {
    invariant is_break(text, at - start)
      and @capture.rows == old @capture.rows + rows_in(text[..at - start])

    progress = fast.add_block(@piece[at..], end - at, edit @capture)
    proof format.rows_extend(text, at - start, at - start + progress.bytes)
    at += progress.bytes
    lines += progress.lines
    if progress.is_stuck {
      middle = min(at + line_by_line_stretch * (if progress.lines == 0 { 8 } else { 1 }), end)
      stop = min(middle + @piece[middle..end].find_or_end('\n') + 1, end)
      prove is_break(text, stop - start) and @piece[at..stop] == text[at - start..stop - start]
      proof format.rows_extend(text, at - start, stop - start)

      lines += @capture.add_lines(@piece[at..stop], header, lines_before + lines)
      at = stop
    }
  }

  lines
}
