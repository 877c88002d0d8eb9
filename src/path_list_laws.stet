// Which paths a list's lines stand for, and what follows from that. None of this is compiled.
part of path_list

pub spec fn paths_in(lines: [[u8]]) -> [[u8]] {
  last = lines.last() else return []
  paths_in(lines[..lines.size - 1]) + if last.is_empty() { [] } else { [path_of(last)] }
}

pub spec fn are_valid(lines: [[u8]]) -> Bool {
  every line in lines { line.is_empty() or is_valid_line(line) }
}

pub spec fn is_first_invalid(lines: [[u8]], line_number: Int) -> Bool {
  line = lines.get(line_number - 1) else return false
  are_valid(lines[..line_number - 1]) and not line.is_empty() and not is_valid_line(line)
}

// A line that's badly quoted has an empty path, which isn't valid.
pub spec fn path_of(line: [u8]) -> [u8] {
  written = if line.first() == '"' { quoting.between_quotes(line) else [] } else { line }
  if appears_at(written, "./", 0) { written[2..] } else { written }
}

pub spec fn is_valid_line(line: [u8]) -> Bool {
  raw_text.is_text_line(line) and not raw_text.starts_with_mark(line) and is_path(path_of(line))
}

pub spec fn is_path(path: [u8]) -> Bool {
  every name in path.parts('/') { name != "" and name != "." and name != ".." }
}

proof fn outer_slashes_leave_empty_names(path: [u8]) {
  claim if path.is_empty() or path.first() == '/' or path.last() == '/' { not is_path(path) }
}

// A list's text without its byte-order mark.
pub spec fn without_mark(text: [u8]) -> [u8] {
  if raw_text.starts_with_mark(text) { text[3..] } else { text }
}
