// Which paths a list's lines stand for, and what follows from that. None of this is compiled.
part of path_list

pub spec fn paths_in(lines: [[u8]]) -> [[u8]] {
  last = lines.last() else return []
  paths_in(lines[..lines.size - 1]) + if last.is_empty() { [] } else { [path_of(last)] }
}

pub spec fn are_valid(lines: [[u8]]) -> Bool {
  every line in lines { line.is_empty() or is_valid_line(line) }
}

pub spec fn is_first_invalid(lines: [[u8]], line: Int) -> Bool {
  0 <= line < lines.size
    and are_valid(lines[..line])
    and not lines[line].is_empty()
    and not is_valid_line(lines[line])
}

// A line that's badly quoted has an empty path, which isn't valid.
pub spec fn path_of(line: [u8]) -> [u8] {
  written = if line.first() == '"' { between_quotes(line) else [] } else { line }
  if appears_at(written, "./", 0) { written[2..] } else { written }
}

pub spec fn is_valid_line(line: [u8]) -> Bool {
  raw_text.is_text_line(line) and not raw_text.starts_with_mark(line) and is_path(path_of(line))
}

pub spec fn is_path(path: [u8]) -> Bool {
  every name in path.parts('/') { name != "" and name != "." and name != ".." }
}

spec fn between_quotes(line: [u8]) -> [u8]? {
  if line.size < 2 or line[0] != '"' or line[line.size - 1] != '"' { return none }
  unescaped(line[1..line.size - 1])
}

spec fn unescaped(text: [u8]) -> [u8]? {
  decreases text.size
  claim if result is some(bytes) { bytes.size <= text.size }

  first = text.first() else return some([])
  if first == '"' { return none }
  if first != '\\' { return prefixed([first], unescaped(text[1..])) }
  if text.size < 2 { return none }
  if escape_letters.find(text[1]) is some(at) {
    return prefixed([escaped_bytes[at]], unescaped(text[2..]))
  }

  if text.size < 4 { return none }
  code = text[1..4].parse_digits(8) else return none
  if 0 <= code < 256 { prefixed([u8(code)], unescaped(text[4..])) } else { none }
}

spec fn prefixed(start: [u8], rest: [u8]?) -> [u8]? {
  if rest is some(bytes) { some(start + bytes) } else { none }
}

// Whether a name can be printed as it is.
pub spec fn is_printable(name: [u8]) -> Bool {
  name.first() != '"' and every byte in name { byte >= ' ' and byte != 0x7f }
}

proof fn outer_slashes_leave_empty_names(path: [u8]) {
  claim if path.is_empty() or path.first() == '/' or path.last() == '/' { not is_path(path) }
}

// A list's text without its byte-order mark.
pub spec fn without_mark(text: [u8]) -> [u8] {
  if raw_text.starts_with_mark(text) { text[3..] } else { text }
}

pub spec fn printed(name: [u8]) -> [u8] {
  if is_printable(name) { name } else { ['"'] + escaped(name) + ['"'] }
}

spec fn escaped(name: [u8]) -> [u8] {
  claim every byte in result { byte >= ' ' }

  last = name.last() else return []
  escaped(name[..name.size - 1]) + escaped_byte(last)
}

spec fn escaped_byte(byte: u8) -> [u8] {
  if escaped_bytes.find(byte) is some(at) { return ['\\', escape_letters[at]] }
  if byte >= ' ' and byte != 0x7f { return [byte] }
  ['\\', u8('0' + byte / 64), u8('0' + byte / 8 % 8), u8('0' + byte % 8)]
}

// No path or owner can pass for another line of output, or for another column.
pub proof fn printed_name_is_one_field(name: [u8]) {
  claim not printed(name).has('\n') and not printed(name).has('\t')
}
