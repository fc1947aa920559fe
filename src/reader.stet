// Reads one capture after another into the same memory, a piece of the file at a time.
must not panic

import ./capture { Capture, Damaged, Header }
import ./decoder { Decoder, padding }
import ./search { Millivolts }

// A piece this large is still in the processor's cache when it's parsed.
const usual_piece_size = 64 * 1024

// Spare room costs no memory until it's used, while growing leaves smaller blocks behind.
const reserved_cells = 128 * 1024

// A row that the decoder can't read is likely to be followed by more. So this many bytes are read
// the careful way before it's asked again, and more if it read nothing at all.
const careful_stretch = 4096

// `io.File.read_at` reads nothing past this.
const largest_offset = 1 << 62

pub type Reader {
  names: List<Text>,
  floors: List<Millivolts>?,
  piece: List<u8>,
  header: Header? = none,
  decoder: Decoder? = none,
  pub readonly capture: Capture,
}
  claim @capture.rails.size == @names.size and @piece.size > padding
  claim if @floors is some(floors) { floors.size == @names.size }
  claim if @decoder is some(fast) { fast.rail_count() == @names.size }
  claim if @decoder is some(fast) {
    @header is some(header) and fast.is_for(header.shape(), @floors)
  }

// Given a floor for each rail, it may leave out a row if that row and both of its neighbors have
// every rail at or above its floor. Such rows are still checked for damage.
pub fn Reader.new(
  take names: List<Text>,
  take floors: List<Millivolts>? = none,
  piece_size: Size = usual_piece_size,
) -> Reader {
  require 0 < piece_size <= 1 << 30
  require if floors is some(each_floor) { each_floor.size == names.size }
  claim result.capture.rails.size == names.size

  var empty = Capture.new(names.size)
  empty.reserve(reserved_cells / (names.size + 2))
  Reader { capture: empty, names, floors, piece: List.filled(piece_size + padding, u8(0)) }
}

// Apart from the rows that it leaves out, it gives the answer that `capture.parse` would. `read_at`
// has to fill its slice from an offset in the file, unless the file ends first, and return how many
// bytes it read.
pub fn Reader.read<E>(edit self, read_at: fn(Int, edit [u8]) -> Int fails E) fails Damaged | E {
  claim @capture.rails.size == old @capture.rails.size
  claim if succeeds { @capture.times.size > 0 }

  var (size, is_last) = @read_lines(0, read_at)
  var start = @piece[..size].find_or_end('\n')
  header = Header.parse(@piece[..start], @names)
  start = min(start + 1, size)
  @capture.start(header, proof_only(@floors))

  // A run's captures usually have the same columns, and so the same layouts.
  if @header != header { (@header, @decoder) = (header, Decoder.new(header, @floors)) }

  var offset = 0, lines = 1
  loop {
    lines += @add_lines(header, start, size, lines)
    if is_last { break }
    offset += size
    start = 0
    (size, is_last) = @read_lines(offset, read_at)
  }

  if @capture.times.is_empty() { fail Damaged { line: 1, problem: :no_samples } }
}

pub fn Reader.read_whole(edit self, bytes: [u8]) fails Damaged {
  claim @capture.rails.size == old @capture.rails.size
  claim if succeeds { @capture.times.size > 0 }

  @capture = capture.parse(bytes, @names)
}

spec fn Reader.is_reading(self, header: Header) -> Bool {
  @header == header and @capture.shape == header.shape() and @capture.floors == @floors
}

// Reads whole lines into the piece, and returns their size and whether the file ends with them. A
// line that the piece cuts short is left for the next call to read again.
fn Reader.read_lines<E>(
  edit self,
  offset: Int,
  read_at: fn(Int, edit [u8]) -> Int fails E,
) -> (Size, Bool) fails E {
  claim @capture.rails.size == old @capture.rails.size
  claim if succeeds {
    result.0 + padding <= @piece.size and offset + result.0 <= largest_offset
  }

  loop {
    room = @piece.size - padding
    size = read_at(offset, edit @piece[..room])
    if size < room { return (size, true) }
    if @piece[..room].find_last('\n') is some(at) { return (at + 1, false) }
    @piece.grow_by(room, 0)
  }
}

// Adds the rows in part of the piece, and returns the number of lines.
fn Reader.add_lines(edit self, header: Header, start: Size, end: Size, lines_before: Int) -> Size
    fails Damaged {
  require header.columns.size == @names.size, start <= end <= @piece.size - padding
  require 0 <= lines_before <= largest_offset + 1
  proved require @is_reading(header)
  claim @is_reading(header)
  claim @capture.rails.size == old @capture.rails.size
  claim @piece.size == old @piece.size and if succeeds { result <= end - start }

  edit fast = @decoder else return @capture.add_lines(@piece[start..end], header, lines_before)
  var at = start, lines: Size = 0
  while at < end {
    invariant lines <= at - start and at <= end

    progress = fast.add_block(@piece[at..], end - at, edit @capture)
    at += progress.bytes
    lines += progress.lines
    if progress.is_stuck {
      middle = min(at + careful_stretch * (if progress.lines == 0 { 8 } else { 1 }), end)
      stop = min(middle + @piece[middle..end].find_or_end('\n') + 1, end)
      lines += @capture.add_lines(@piece[at..stop], header, lines_before + lines)
      at = stop
    }
  }

  lines
}
