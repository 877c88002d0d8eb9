// Splits a run of a path list's lines into paths. Nearly every line is a valid path just as it's
// written, so vectors look for the few that may not be, and only those are parsed.
part piece_laws

import masks
import ./batch { Batch, Span, margin }
import ./path_list { InvalidPath }
import ./quoting
import ./raw_text

// The lines are `bytes[start..end]`, with a margin on each side. If the last has no LF of its own,
// the margin starts with one.
pub type Piece { bytes: List<u8>, start: Size, end: Size }
  claim margin <= @start <= @end <= @bytes.size - margin
  claim @start == @end or @bytes[@end - 1] == '\n' or @bytes[@end] == '\n'

pub fn Piece.text(self) -> [u8] { @bytes[@start..@end] }

pub fn Piece.within(take bytes: List<u8>, start: Size, end: Size) -> Piece {
  require start <= end < bytes.size
  proved require margin <= start and end <= bytes.size - margin
  require start == end or bytes[end - 1] == '\n' or bytes[end] == '\n'
  claim result.text() == bytes[start..end]

  Piece { bytes, start, end }
}

pub fn Piece.into_buffer(take self) -> List<u8> { take @bytes }

pub fn Piece.of(lines: [u8]) -> Piece {
  claim result.text() == lines

  var bytes = List.filled(lines.size + 2 * margin, u8('\n'))
  bytes[margin..margin + lines.size].copy_from(lines)
  Piece { bytes, start: margin, end: margin + lines.size }
}

pub fn Piece.drop_byte_order_mark(edit self) {
  claim @text() == path_list.without_mark(old @text())

  if @bytes[@start..@end].starts_with(raw_text.byte_order_mark) { @start += 3 }
}

// Where the LF of the last line ends, even if that's in the margin.
fn Piece.end_of_lines(self) -> Size {
  if @start == @end or @bytes[@end - 1] == '\n' { @end } else { @end + 1 }
}

// A scanner reads this far from a block's start: the block's 64 bytes, and the other two of a
// byte-order mark that starts at its last.
const block_reach = 64 + 2

// Reads lines 64 bytes at a time. Each mask has a bit for each byte of the latest block.
type Scanner {
  separators: u64 = 1 << 63,  // Slashes and LFs. The first line starts as if after one.
  first_dots: u64 = 0,        // Dots that start a name.
  // Not 0 once it has met a quote, a control character, a byte-order mark, or a name that's empty,
  // is `.` or starts with `..`.
  doubts: u64 = 0,
}

// Reads the next block, as far as `end`, and returns the mask of its LFs.
inline fn Scanner.scan(edit self, bytes: [u8], start: ProofOnly<Int>, at: Size, end: Size) -> u64 {
  proved require 0 <= start <= at < end and @has_read(bytes, start, at, end)
  proved require at + block_reach <= bytes.size
  claim never panics
  claim @has_read(bytes, start, at + 64, end)
  claim every k in 0..64 {
    has_bit(result, k) == (at + k < end and is_feed(bytes, at + k))
  }

  block = bytes[at..at + block_reach]
  feeds = masks.bitmask_x64(k => block[k] == '\n')
  separators = feeds | masks.bitmask_x64(k => block[k] == '/')
  dots = masks.bitmask_x64(k => block[k] == '.')
  odd_bytes = masks.bitmask_x64(k => {
    is_mark = (block[k] == 0xef) & (block[k + 1] == 0xbb) & (block[k + 2] == 0xbf)
    (block[k] < ' ') | (block[k] == 0x7f) | (block[k] == '"') | is_mark
  })

  name_starts = following(separators, @separators)
  first_dots = name_starts & dots
  odd_names =
    (name_starts & separators) | (following(first_dots, @first_dots) & (separators | dots))
  (@separators, @first_dots) = (separators, first_dots)

  in_range = if end - at >= 64 { u64.max_value() } else { (u64(1) << (end - at)) - 1 }
  prove every k in 0..64 { has_bit(separators, k) == is_separator(bytes, start, at + k) }

  prove every k in 0..64 { has_bit(first_dots, k) == is_first_dot(bytes, start, at + k) }
  doubts = (odd_names | (odd_bytes & ~feeds)) & in_range

  prove if doubts == 0 {
    every k in at..min(at + 64, end) {
      not has_bit(doubts, k - at) and not is_doubt(bytes, start, k)
    }
  }

  @doubts |= doubts
  feeds & in_range
}

// The bytes that come right after those in a block's mask, or in the last block's.
fn following(mask: u64, last_mask: u64) -> u64 {
  claim every k in 0..64 {
    has_bit(result, k) == if k == 0 { has_bit(last_mask, 63) } else { has_bit(mask, k - 1) }
  }

  (mask <<% 1) | (last_mask >> 63)
}

// Returns the number of lines, or none if any of them is in doubt.
simd fn count_plain_lines(bytes: [u8], start: Size, end: Size) -> Int? {
  proved require end + block_reach <= bytes.size
  claim if result is not none { has_no_doubts(bytes, start, end) }

  var scanner = Scanner {}, count = 0
  spec var read = Int(start)
  for at in start..end by 64 {
    count += scanner.scan(bytes, proof_only(start), at, end).count_ones()
    spec read += 64
  }

  if scanner.doubts == 0 { count } else { none }
}

// Returns each line without its LF, and whether any of them is in doubt.
simd fn find_lines(bytes: [u8], start: Size, end: Size) -> (List<Span>, Bool) {
  proved require start <= end <= bytes.size - block_reach
    and (start == end or bytes[end - 1] == '\n')
  claim are_lines(bytes, start, result.0, result.0.size, end)
  claim result.1 or has_no_doubts(bytes, start, end)

  var scanner = Scanner {}, lines = List<Span>(), count: Size = 0, line_start = start
  for at in start..end by 64 {
    invariant are_lines(bytes, start, lines, count, line_start) and line_start <= min(at, end)

    if lines.size < count + 64 { lines.grow_by(1024, Span { start: 0, end: 0 }) }

    // A block seldom ends more than two lines. Writing two spans whether they're there or not
    // avoids a branch that couldn't be predicted.
    var feeds = scanner.scan(bytes, proof_only(start), at, end)
    loop {
      invariant are_lines(bytes, start, lines, count, line_start)
      invariant are_feeds_left(feeds, bytes, line_start, at, end)

      for _ in 0..2 {
        invariant are_lines(bytes, start, lines, count, line_start)
        invariant are_feeds_left(feeds, bytes, line_start, at, end)

        line_end = at + masks.first_set_bit(feeds)
        lines[count] = Span { start: line_start, end: line_end }
        line_start = if feeds != 0 { line_end + 1 } else { line_start }
        count += Int(feeds != 0)
        feeds = masks.clear_first_set_bit(feeds)
      }

      if feeds == 0 { break }
    }
  }

  lines.truncate(count)
  (lines, scanner.doubts != 0)
}

// Checks every line, and returns their number.
pub fn Piece.check(self) -> Int {
  claim succeeds == path_list.are_valid(@text().line_list())
  claim if succeeds { raw_text.is_text(@text()) }

  proof raw_text.text_is_its_lines(@text())
  proof if has_no_doubts(@bytes, @start, @end_of_lines()) {
    plain_lines_are_valid(@bytes, @start, @start, @end, @end_of_lines())
  }

  count_plain_lines(@bytes, @start, @end_of_lines()) else (copy self).parse().1
}

// Returns the paths, and the number of lines that they came from.
pub fn Piece.parse(take self) -> (Batch, Int) {
  spec written = (old self).text().line_list()
  claim succeeds == path_list.are_valid(written)
  claim if succeeds { result.0.texts() == path_list.paths_in(written) }

  claim if succeeds { result.1 == written.size }
  claim if fails InvalidPath(invalid) { path_list.is_first_invalid(written, invalid.line_number) }

  var (lines, has_doubts) = find_lines(@bytes, @start, @end_of_lines())
  proof spans_are_the_lines(@bytes, @start, @end, @end_of_lines(), lines)
  proof if not has_doubts {
    plain_spans_are_paths(@bytes, @start, @end, @end_of_lines(), lines)
  }

  line_count = lines.size
  end = @end
  var bytes = take @bytes
  needs_quotes = has_doubts and settle_doubts(edit bytes, edit lines, end, proof_only(written))
  (Batch(bytes, lines, needs_quotes), line_count)
}

// Narrows each line's span to its path, and drops the empty lines. Returns whether a path has to be
// printed in quotes.
simd fn settle_doubts(
  edit bytes: List<u8>,
  edit spans: List<Span>,
  end: Size,
  written: ProofOnly<List<List<u8>>>,
) -> Bool {
  proved require are_written(bytes, end, spans, written) and batch.have_margins(bytes, spans)
  claim succeeds == path_list.are_valid(written)
  claim if succeeds {
    batch.are_paths(bytes, spans, result) and batch.have_margins(bytes, spans)
  }

  claim if succeeds {
    spans.map(span => span.text(bytes)) == path_list.paths_in(written)
  }

  claim if fails InvalidPath(invalid) { path_list.is_first_invalid(written, invalid.line_number) }

  var needs_quotes = false
  spec (text, lines) = (bytes, spans)
  for line, edit span in spans {
    invariant if line < lines.size {
      every at in lines[line].start..text.size { bytes[at] == text[at] }
    }

    invariant every done in 0..line {
      lines[done].start <= spans[done].start
        and spans[done].end <= lines[done].end
        and is_settled(bytes, spans[done], written[done], needs_quotes)
    }

    prove is_line(bytes, span) and content(bytes, span, end) == written[line]
    span = settled(edit bytes, span, end, edit needs_quotes) catch problem {
      fail InvalidPath { line_number: line + 1, problem }
    }
  }

  proof settled_spans_are_paths(bytes, spans, written, needs_quotes)
  spans.retain(span => span.start < span.end)
  needs_quotes
}

// Returns the span of the line's path, which it may have to write over the line.
inline fn settled(edit bytes: [u8], line: Span, end: Size, edit needs_quotes: Bool) -> Span {
  spec written = content(old bytes, line, end)
  proved require is_line(bytes, line) and line.has_margin(bytes)
  claim succeeds == (written.is_empty() or path_list.is_valid_line(written))
  claim if succeeds {
    line.start <= result.start
      and result.end <= line.end
      and is_settled(bytes, result, written, needs_quotes)
  }

  claim bytes.size == old bytes.size and (needs_quotes or not old needs_quotes)
  claim every at in 0..bytes.size { line.start <= at <= line.end or bytes[at] == (old bytes)[at] }

  // A CR only ends a line if the list has an LF after it.
  var span = line
  if span.start < span.end < end and bytes[span.end - 1] == '\r' {
    span.end -= 1
    bytes[span.end] = '\n'
  }

  if span.start == span.end { return span }

  start = if bytes[span.start..].starts_with("./") { span.start + 2 } else { span.start }
  if count_plain_lines(bytes, start, span.end + 1) is not none {
    proof plain_line(bytes, start, start, span.end, span.end + 1)
    return Span { start, end: span.end }
  }

  // A path is never longer than its line.
  path = path_list.parse_line(bytes[span.start..span.end])
  span.end = span.start + path.size
  bytes[span.start..span.end].copy_from(path)
  if quoting.needs_quotes(path) { needs_quotes = true }
  span
}
