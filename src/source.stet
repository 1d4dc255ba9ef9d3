// Reads whole lines from any part of a file, so that each core can fetch its own piece.
import io

// Lines are parsed this many bytes at a time.
pub const block_size = 64

// This much is read past a piece's end, in the hope that it finishes the last line.
const lookahead = 512

pub type Source = file(io.File, size: Size) | bytes(List<u8>)

// The lines are `bytes[start..end]`, and at least `block_size` more bytes follow them.
pub data Lines { bytes: List<u8>, start: Size, end: Size }

pub fn Source.size(self) -> Size {
  match self {
    :file(_, size) => size
    :bytes(bytes) => bytes.size
  }
}

// Returns fewer than `size` bytes only at the end.
pub fn Source.read(self, at: Size, size: Size) -> List<u8> {
  count = min(size, @size() - at)
  match self {
    :file(file, _) => file.read_exact(at, count) else fail file.error(:changed)
    :bytes(bytes) => copy bytes[at..at + count]
  }
}

// Returns the lines whose first byte is in `from..until`. The file's first line is never one of
// them.
pub fn Source.lines(self, from: Size, until: Size) -> Lines {
  require 1 <= from < until <= @size()

  // A line starts in the range if the line before it ends in the range that's one byte earlier.
  (offset, range_size) = (from - 1, until - from)
  var bytes = @read(offset, range_size + lookahead)
  first_break = bytes[..range_size].find('\n') else return Lines.of([])

  var end: Size = range_size
  loop {
    end += bytes[end..].find_or_end('\n')
    if end < bytes.size or offset + end == @size() { break }
    bytes.extend(@read(offset + end, end))
  }

  end = min(end + 1, bytes.size)
  bytes.grow_to(end + block_size, 0)
  Lines { bytes, start: first_break + 1, end }
}

pub fn Lines.of(text: [u8]) -> Lines {
  var bytes = copy text
  bytes.grow_by(block_size, 0)
  Lines { bytes, start: 0, end: text.size }
}

pub fn Lines.text(self) -> [u8] { @bytes[@start..@end] }

// Returns the file up to the end of its first row of CSV, with any blank lines before that.
pub fn Source.header(self) -> List<u8> {
  var size: Size = lookahead
  loop {
    bytes = @read(0, size)
    if first_row_end(bytes) is some(end) { return copy bytes[..end] }
    if bytes.size == @size() { return bytes }
    size *= 2
  }
}

pub fn first_row_end(text: [u8]) -> Size? {
  var has_begun = false, is_in_quotes = false
  for at in (if text.starts_with("\u{feff}") { 3 } else { 0 })..text.size {
    match text[at] {
      '\n' => if has_begun and not is_in_quotes { return at + 1 }
      '"' => is_in_quotes = not is_in_quotes
      else => if not text[at].is_space() { has_begun = true }
    }
  }

  none
}

// A last line counts only if it has its line break.
pub fn count_lines(text: [u8]) -> Int { text.count(byte => byte == '\n') }

// Returns where one of the text's lines starts. The first is line 1.
pub simd fn line_start(text: [u8], line: Int) -> Size {
  var start: Size = 0, breaks_left = line - 1

  // Counting the breaks in a long stretch is much quicker than finding each one.
  for stretch in text.chunks(4096) {
    count = count_lines(stretch)
    if count >= breaks_left { break }
    (start, breaks_left) = (start + stretch.size, breaks_left - count)
  }

  for _ in 0..breaks_left { start += text[start..].find_or_end('\n') + 1 }
  start
}
