// Reads one capture after another into the same memory, a piece of the file at a time.
must not panic

import ./capture { Capture, Damaged, Header }

// A piece this large is still in the processor's cache when it's parsed.
const usual_piece_size = 64 * 1024

pub type Reader { names: List<Text>, piece: List<u8>, pub readonly capture: Capture }
  claim @capture.rails.size == @names.size

pub fn Reader.new(take names: List<Text>, piece_size: Size = usual_piece_size) -> Reader {
  require piece_size > 0

  Reader { capture: Capture.new(names.size), names, piece: List.filled(piece_size, u8(0)) }
}

// Gives the answer that `capture.parse` would. `read_at` has to fill its slice from an offset in
// the file, unless the file ends first, and return how many bytes it read.
pub fn Reader.read<E>(edit self, read_at: fn(Int, edit [u8]) -> Int fails E) fails Damaged | E {
  @capture.clear()
  var (size, is_last) = @read_lines(0, read_at)
  var start = @piece[..size].find_or_end('\n')
  header = Header.parse(@piece[..start], @names)
  start = min(start + 1, size)

  var offset = 0, lines: Size = 1
  loop {
    lines += @capture.add_lines(@piece[start..size], header, lines)
    if is_last { break }
    offset += size
    start = 0
    (size, is_last) = @read_lines(offset, read_at)
  }

  if @capture.times.is_empty() { fail Damaged { line: 1, problem: :no_samples } }
}

pub fn Reader.read_whole(edit self, bytes: [u8]) fails Damaged {
  @capture = capture.parse(bytes, @names)
}

// Reads whole lines into the piece, and returns their size and whether the file ends with them. A
// line that the piece cuts short is left for the next call to read again.
fn Reader.read_lines<E>(
  edit self,
  offset: Int,
  read_at: fn(Int, edit [u8]) -> Int fails E,
) -> (Size, Bool) fails E {
  loop {
    size = read_at(offset, edit @piece)
    if size < @piece.size { return (size, true) }
    if @piece.find_last('\n') is some(at) { return (at + 1, false) }
    @piece.grow_by(@piece.size, 0)
  }
}
