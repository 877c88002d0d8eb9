// Which lines are skipped, and why the others stay as they were. None of this is compiled.
part of skipping

// Each valid line is as it was, and in its place. The others are empty.
pub spec fn are_blanked(blanked: [[u8]], lines: [[u8]]) -> Bool {
  blanked.size == lines.size and every at, line in lines {
    if is_valid_line(line) { blanked[at] == line } else { blanked[at].is_empty() }
  }
}

// The numbers of the invalid lines among the first `count`.
pub spec fn bad_numbers(lines: [[u8]], count: Int) -> [Int] {
  if not (0 < count <= lines.size) { return [] }
  bad_numbers(lines, count - 1) + if is_valid_line(lines[count - 1]) { [] } else { [count] }
}

spec fn blanked_text(lines: [[u8]], count: Int) -> [u8] {
  claim result.is_empty() or result.last() == '\n'

  if not (0 < count <= lines.size) { return [] }
  line = lines[count - 1]
  blanked_text(lines, count - 1) + (if is_valid_line(line) { line } else { [] }) + ['\n']
}

proof fn blanked_text_has_its_lines(lines: [[u8]], count: Int) {
  require 0 <= count <= lines.size, every line in lines { not line.has('\n') }

  claim are_blanked(blanked_text(lines, count).line_list(), lines[..count])
  claim not raw_text.starts_with_mark(blanked_text(lines, count))

  if count > 0 {
    blanked_text_has_its_lines(lines, count - 1)
    kept = if is_valid_line(lines[count - 1]) { lines[count - 1] } else { [] }
    prove (kept + ['\n']).line_list() == [kept]
  }
}
