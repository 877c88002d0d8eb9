// Why the vectors find the lines and the paths that a plain reader does. None of this is compiled.
part of piece

spec fn byte_at(bytes: [u8], at: Int) -> u8 { bytes.get(at) else 0 }
spec fn is_feed(bytes: [u8], at: Int) -> Bool { byte_at(bytes, at) == '\n' }

spec fn has_no_feed(bytes: [u8], start: Int, end: Int) -> Bool {
  every at in start..end { not is_feed(bytes, at) }
}

// These three are what a scanner that began at `start` takes each byte for.
spec fn is_separator(bytes: [u8], start: Int, at: Int) -> Bool {
  if at < start { at == start - 1 } else { is_feed(bytes, at) or byte_at(bytes, at) == '/' }
}

spec fn is_first_dot(bytes: [u8], start: Int, at: Int) -> Bool {
  is_separator(bytes, start, at - 1) and byte_at(bytes, at) == '.'
}

spec fn is_doubt(bytes: [u8], start: Int, at: Int) -> Bool {
  (byte, ends_name) = (byte_at(bytes, at), is_separator(bytes, start, at))
  (is_separator(bytes, start, at - 1) and ends_name)
    or (is_first_dot(bytes, start, at - 1) and (ends_name or byte == '.'))
    or byte == '"'
    or byte == 0x7f
    or (byte < ' ' and byte != '\n')
    or (byte == 0xef and byte_at(bytes, at + 1) == 0xbb and byte_at(bytes, at + 2) == 0xbf)
}

spec fn has_no_doubts(bytes: [u8], start: Int, end: Int) -> Bool {
  every at in start..end { not is_doubt(bytes, start, at) }
}

spec fn Scanner.has_read(self, bytes: [u8], start: Int, at: Int, end: Int) -> Bool {
  has_bit(@separators, 63) == is_separator(bytes, start, at - 1)
    and has_bit(@first_dots, 63) == is_first_dot(bytes, start, at - 1)
    and (@doubts != 0 or has_no_doubts(bytes, start, min(at, end)))
}

spec fn is_line(bytes: [u8], line: Span) -> Bool {
  line.start <= line.end and is_feed(bytes, line.end) and has_no_feed(bytes, line.start, line.end)
}

// The first `count` spans are the lines from `start` to `end`, each without its LF.
spec fn are_lines(bytes: [u8], start: Int, spans: [Span], count: Int, end: Int) -> Bool {
  0 <= count <= spans.size and end == start_after(start, spans, count) and every line in 0..count {
    is_line(bytes, spans[line]) and spans[line].start == start_after(start, spans, line)
  }
}

spec fn start_after(start: Int, spans: [Span], count: Int) -> Int {
  if 0 < count <= spans.size { spans[count - 1].end + 1 } else { start }
}

// The mask has the LFs from `line_start` on that are in the block, and there are none before it.
spec fn are_feeds_left(feeds: u64, bytes: [u8], line_start: Int, at: Int, end: Int) -> Bool {
  line_start <= min(at + 64, end) and has_no_feed(bytes, line_start, at) and every k in 0..64 {
    has_bit(feeds, k) == (line_start <= at + k < end and is_feed(bytes, at + k))
  }
}

// A line without its CR, if that comes before an LF in a list that ends at `end`.
spec fn content(bytes: [u8], line: Span, end: Int) -> [u8] {
  text = line.text(bytes)
  if line.end < end and text.last() == '\r' { text[..text.size - 1] } else { text }
}

spec fn are_written(bytes: [u8], end: Int, spans: [Span], written: [[u8]]) -> Bool {
  spans.size == written.size
    and (every at, line in spans {
      is_line(bytes, line) and content(bytes, line, end) == written[at]
    })
    and every later in 0..spans.size {
      every at in 0..later { spans[at].end < spans[later].start }
    }
}

// The list ends at `end`, and its last LF at `limit`.
spec fn is_list(bytes: [u8], start: Int, end: Int, limit: Int) -> Bool {
  0 <= start <= end < bytes.size
    and if start == end or is_feed(bytes, end - 1) {
      limit == end
    } else {
      limit == end + 1 and is_feed(bytes, end)
    }
}

proof fn spans_are_in_order(bytes: [u8], start: Int, spans: [Span], count: Int, limit: Int) {
  require are_lines(bytes, start, spans, count, limit)

  claim start <= limit
  claim every at in 0..count { start <= spans[at].start and spans[at].end < limit }
  claim every later in 0..count {
    every at in 0..later { spans[at].end < spans[later].start }
  }

  if count > 0 {
    spans_are_in_order(bytes, start, spans, count - 1, spans[count - 1].start)
  }
}

proof fn spans_are_the_lines(bytes: [u8], start: Int, end: Int, limit: Int, spans: [Span]) {
  require is_list(bytes, start, end, limit), are_lines(bytes, start, spans, spans.size, limit)

  claim are_written(bytes, end, spans, bytes[start..end].line_list())
  claim every span in spans { start <= span.start and span.end <= end }

  spans_are_in_order(bytes, start, spans, spans.size, limit)
  lines_from(bytes, start, end, limit, spans, 0)
}

proof fn lines_from(bytes: [u8], start: Int, end: Int, limit: Int, spans: [Span], line: Int) {
  require is_list(bytes, start, end, limit), are_lines(bytes, start, spans, spans.size, limit)
  require 0 <= line <= spans.size
  require every span in spans { start <= span.start and span.end < limit }
  decreases spans.size - line

  spec rest = bytes[min(start_after(start, spans, line), end)..end].line_list()
  claim rest.size == spans.size - line
  claim every at in line..spans.size { content(bytes, spans[at], end) == rest[at - line] }

  if line < spans.size {
    lines_from(bytes, start, end, limit, spans, line + 1)
    span = spans[line]
    prove bytes[span.start..end].find_or_end('\n') == span.end - span.start
  }
}

// A line that has no doubts is a valid path just as it's written. So is the rest of it after a
// slash.
proof fn plain_line(bytes: [u8], start: Int, from: Int, end: Int, limit: Int) {
  require 0 <= start <= from <= end < limit, end < bytes.size, has_no_doubts(bytes, start, limit)
  require is_separator(bytes, start, from - 1), is_feed(bytes, end), has_no_feed(bytes, from, end)
  decreases end - from

  spec path = bytes[from..end]
  claim path.size > 0 and path_list.is_path(path) and quoting.is_printable(path)
  claim path_list.path_of(path) == path and not raw_text.starts_with_mark(path)

  size = path.find_or_end('/')
  if size < path.size { plain_line(bytes, start, from + size + 1, end, limit) }
}

proof fn plain_lines_are_valid(bytes: [u8], start: Int, from: Int, end: Int, limit: Int) {
  require is_list(bytes, start, end, limit), has_no_doubts(bytes, start, limit)
  require start <= from <= end, is_separator(bytes, start, from - 1)
  decreases end - from

  claim path_list.are_valid(bytes[from..end].line_list())

  if from < end {
    line_end = from + bytes[from..end].find_or_end('\n')

    plain_line(bytes, start, from, line_end, limit)
    if line_end < end {
      plain_lines_are_valid(bytes, start, line_end + 1, end, limit)
    }
  }
}

// The span has the line's path, or is empty if the line is.
spec fn is_settled(bytes: [u8], span: Span, line: [u8], needs_quotes: Bool) -> Bool {
  span.is_in(bytes)
    and (span.start == span.end) == line.is_empty()
    and (line.is_empty()
      or (path_list.is_valid_line(line)
        and span.text(bytes) == path_list.path_of(line)
        and (needs_quotes or quoting.is_printable(span.text(bytes)))))
}

proof fn settled_spans_are_paths(bytes: [u8], spans: [Span], lines: [[u8]], needs_quotes: Bool) {
  require spans.size == lines.size
  require every at, span in spans { is_settled(bytes, span, lines[at], needs_quotes) }
  decreases spans.size

  claim spans.filter(span => span.start < span.end).map(span => span.text(bytes))
    == path_list.paths_in(lines)

  if spans.size > 0 {
    settled_spans_are_paths(bytes, spans[..spans.size - 1], lines[..lines.size - 1], needs_quotes)
  }
}

proof fn plain_spans_are_paths(bytes: [u8], start: Int, end: Int, limit: Int, spans: [Span]) {
  require is_list(bytes, start, end, limit), are_lines(bytes, start, spans, spans.size, limit)
  require has_no_doubts(bytes, start, limit)

  spec lines = bytes[start..end].line_list()
  claim path_list.are_valid(lines)
  claim spans.map(span => span.text(bytes)) == path_list.paths_in(lines)
  claim every span in spans { span.is_in(bytes) and quoting.is_printable(span.text(bytes)) }

  spans_are_the_lines(bytes, start, end, limit, spans)
  prove every at, span in spans {
    span.start < span.end and is_settled(bytes, span, lines[at], false)
  } by {
    plain_line(bytes, start, span.start, span.end, limit)
  }

  settled_spans_are_paths(bytes, spans, lines, false)
}
