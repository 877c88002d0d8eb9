// Why a list's pieces have each of its lines once, and whole. None of this is compiled.
part of input

// Where the first line starts that isn't before `at`, or else the text's end.
spec fn line_start(text: [u8], at: Int) -> Int {
  claim 0 <= result <= text.size and result >= min(at, text.size)
  claim result == 0 or result == text.size or text[result - 1] == '\n'

  if at <= 0 { return 0 }
  if at >= text.size { text.size } else { min(at + text[at - 1..].find_or_end('\n'), text.size) }
}

// The lines of a file that start in the `size` bytes from `at`.
spec fn piece_of(text: [u8], at: Int, size: Int) -> [u8] {
  (start, end) = (line_start(text, at), line_start(text, at + size))
  lines = text[start..max(start, end)]
  if at == 0 { path_list.without_mark(lines) } else { lines }
}

// The piece is the whole lines of a stream from `start` to `end`. It's none only at the end.
spec fn is_next_piece(text: [u8], start: Int, end: Int, piece: Piece?) -> Bool {
  lines = piece else return start == text.size
  0 <= start < end <= text.size
    and lines.text() == text[start..end]
    and (end == text.size or text[end - 1] == '\n')
}

// The lines of the first `count` pieces of a file, in order.
spec fn lines_of_pieces(text: [u8], size: Int, count: Int) -> [[u8]] {
  if count <= 0 { return [] }
  lines_of_pieces(text, size, count - 1) + piece_of(text, (count - 1) * size, size).line_list()
}

// Once the pieces cover a file, their lines are the file's lines.
pub proof fn pieces_have_every_line(text: [u8], size: Int, count: Int) {
  require size > 0, count >= 0

  spec end = line_start(text, count * size)
  claim lines_of_pieces(text, size, count) == path_list.without_mark(text[..end]).line_list()

  if count > 0 { pieces_have_every_line(text, size, count - 1) }
  if count > 1 {
    at = (count - 1) * size
    start = line_start(text, at)
    if start < text.size {
      before = path_list.without_mark(text[..start])
      prove path_list.without_mark(text[..end]) == before + text[start..end]

      // The earlier pieces end in an LF, so this one's lines simply follow theirs.
      cut_after_feed(before, text[start..end])
    }
  }
}

// Cutting a list after an LF leaves its lines as they were.
pub proof fn cut_after_feed(before: [u8], after: [u8]) {
  require before.is_empty() or before.last() == '\n'
  decreases before.size

  claim (before + after).line_list() == before.line_list() + after.line_list()

  if before.size > 0 {
    end = before.find_or_end('\n')
    cut_after_feed(before[end + 1..], after)
  }
}

spec fn joined(pieces: [Piece]) -> [u8] {
  last = pieces.last() else return []
  joined(pieces[..pieces.size - 1]) + last.text()
}

// Together the pieces are the text, and each but the last ends a line.
spec fn are_pieces_of(pieces: [Piece], text: [u8]) -> Bool {
  joined(pieces) == text and every at in 0..pieces.size - 1 { pieces[at].text().last() == '\n' }
}

// The pieces are a stream's text up to `end`.
spec fn has_held(pieces: [Piece], text: [u8], end: Int) -> Bool {
  0 <= end <= text.size
    and are_pieces_of(pieces, path_list.without_mark(text[..end]))
    and if pieces.last() is some(last) {
      end > 0 and (end == text.size or (text[end - 1] == '\n' and last.text().last() == '\n'))
    } else {
      end == 0
    }
}
