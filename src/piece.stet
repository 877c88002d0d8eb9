// Splits a run of a path list's lines into paths. Nearly every line is a valid path just as it's
// written, so vectors look for the few that may not be, and only those are parsed.
import masks
import ./batch { Batch, Span, margin }
import ./path_list { InvalidPath }

// The lines are `bytes[start..end]`, with a margin on each side. If the last has no LF of its own,
// the margin starts with one.
pub data Piece { bytes: List<u8>, start: Size, end: Size }

pub fn Piece.of(lines: [u8]) -> Piece {
  var bytes = List.filled(lines.size + 2 * margin, u8('\n'))
  bytes[margin..margin + lines.size].copy_from(lines)
  Piece { bytes, start: margin, end: margin + lines.size }
}

pub fn Piece.drop_byte_order_mark(edit self) {
  if @bytes[@start..@end].starts_with([0xef, 0xbb, 0xbf]) { @start += 3 }
}

// Where the LF of the last line ends, even if that's in the margin.
fn Piece.end_of_lines(self) -> Size {
  if @bytes[@end - 1] == '\n' { @end } else { @end + 1 }
}

// Reads lines 64 bytes at a time. Each mask has a bit for each byte of the latest block.
type Scanner {
  separators: u64 = 1 << 63,  // Slashes and LFs. The first line starts as if after one.
  first_dots: u64 = 0,        // Dots that start a name.
  // Not 0 once it has met a quote, a control character, or a name that's empty, is `.` or starts
  // with `..`.
  doubts: u64 = 0,
}

// Reads the next block, as far as `end`, and returns the mask of its LFs.
inline fn Scanner.scan(edit self, bytes: [u8], at: Size, end: Size) -> u64 {
  block = bytes[at..at + 64]
  feeds = masks.bitmask_x64(k => block[k] == '\n')
  separators = feeds | masks.bitmask_x64(k => block[k] == '/')
  dots = masks.bitmask_x64(k => block[k] == '.')
  controls = masks.bitmask_x64(k => block[k] < ' ') | masks.bitmask_x64(k => block[k] == 0x7f)
  quotes = masks.bitmask_x64(k => block[k] == '"')

  name_starts = following(separators, @separators)
  first_dots = name_starts & dots
  odd_names =
    (name_starts & separators) | (following(first_dots, @first_dots) & (separators | dots))
  (@separators, @first_dots) = (separators, first_dots)

  in_range = if end - at >= 64 { u64.max_value() } else { (u64(1) << (end - at)) - 1 }
  @doubts |= (odd_names | quotes | (controls & ~feeds)) & in_range
  feeds & in_range
}

// The bytes that come right after those in a block's mask, or in the last block's.
fn following(mask: u64, last_mask: u64) -> u64 { (mask <<% 1) | (last_mask >> 63) }

// Returns the number of lines, or none if any of them is in doubt.
simd fn count_plain_lines(bytes: [u8], start: Size, end: Size) -> Int? {
  var scanner = Scanner {}, count = 0
  for at in start..end by 64 { count += scanner.scan(bytes, at, end).count_ones() }
  if scanner.doubts == 0 { count } else { none }
}

// Returns each line without its LF, and whether any of them is in doubt.
simd fn find_lines(bytes: [u8], start: Size, end: Size) -> (List<Span>, Bool) {
  var scanner = Scanner {}, lines = List<Span>(), count: Size = 0, line_start = start
  for at in start..end by 64 {
    if lines.size < count + 64 { lines.grow_by(1024, Span { start: 0, end: 0 }) }

    // A block seldom ends more than two lines. Writing two spans whether they're there or not
    // avoids a branch that couldn't be predicted.
    var feeds = scanner.scan(bytes, at, end)
    loop {
      for _ in 0..2 {
        line_end = at + masks.first_set_bit(feeds)
        lines[count] = Span { start: line_start, end: line_end }
        line_start = if feeds != 0 { line_end + 1 } else { line_start }
        count += Int(feeds != 0)
        feeds = masks.clear_first_set_bit(feeds)
      }

      if feeds == 0 { break }
    }
  }

  lines.truncate(count)
  (lines, scanner.doubts != 0)
}

// Checks every line, and returns their number.
pub fn Piece.check(self) -> Int {
  count_plain_lines(@bytes, @start, @end_of_lines()) else (copy self).parse().1
}

// Returns the paths, and the number of lines that they came from.
pub fn Piece.parse(take self) -> (Batch, Int) {
  (lines, has_doubts) = find_lines(@bytes, @start, @end_of_lines())
  line_count = lines.size
  var paths = Batch { bytes: take @bytes, spans: lines, needs_quotes: false }
  if has_doubts { settle_doubts(edit paths, @end) }
  (paths, line_count)
}

// Narrows each line's span to its path, and drops the empty lines.
simd fn settle_doubts(edit paths: Batch, end: Size) {
  for line, edit span in paths.spans {
    // A CR only ends a line if the list has an LF after it.
    if span.start < span.end < end and paths.bytes[span.end - 1] == '\r' {
      span.end -= 1
      paths.bytes[span.end] = '\n'
    }

    if span.start == span.end { continue }

    start = if paths.bytes[span.start..].starts_with("./") { span.start + 2 } else { span.start }
    if count_plain_lines(paths.bytes, start, span.end + 1) is not none {
      span.start = start
      continue
    }

    path = path_list.parse_line(paths.bytes[span.start..span.end]) catch problem {
      fail InvalidPath { line, problem }
    }

    // A path is never longer than its line.
    span.end = span.start + path.size
    paths.bytes[span.start..span.end].copy_from(path)
    if path_list.needs_quotes(path) { paths.needs_quotes = true }
  }

  paths.spans.retain(span => span.start < span.end)
}
