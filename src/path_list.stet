// The lines of a path list, as `git ls-files`, `git diff --name-only` or `find . -type f` print it.

part path_list_laws

import ./raw_text

pub table Problem | message: LogLine {
  nul             | "the line has a NUL byte, so the list may be in UTF-16, or made with -z"
  lone_cr         | "the line has a CR that isn't followed by an LF"
  stray_mark      | "the line starts with a byte-order mark, so two lists may have been joined"
  bad_quoting     | "the path isn't quoted as git would quote it"
  absolute        | "the path has to be relative to the repository's root"
  directory       | "the path has to name a file, so it can't end in a slash"
  odd_segment     | "the path has a segment that's empty, . or .."
}

// The line is counted from 0.
pub data InvalidPath { line: Int, problem: Problem }

// The plain way to read a list, which parses every line.
pub fn parse(text: [u8]) -> List<List<u8>> {
  claim succeeds == are_valid(text.line_list())
  claim if succeeds { result == paths_in(text.line_list()) }
  claim if succeeds { raw_text.is_text(text) }
  claim if fails InvalidPath(invalid) { is_first_invalid(text.line_list(), invalid.line) }

  proof raw_text.text_is_its_lines(text)
  var paths = List<List<u8>>()
  lines = text.lines()
  for line, content in lines {
    if content.is_empty() { continue }
    paths.push(parse_line(content) catch problem { fail InvalidPath { line, problem } })
  }

  paths
}

// Returns the path of a file from the root. Another spelling, such as `a/../b`, is refused, because
// it would slip past the rules that are meant for it.
pub fn parse_line(line: [u8]) -> List<u8> {
  claim succeeds == is_valid_line(line)
  claim if succeeds { result == path_of(line) and result.size <= line.size }

  match raw_text.fault_in(line) {
    some(:nul) => fail Problem.nul
    some(:lone_cr) => fail Problem.lone_cr
    none => {}
  }

  if line.starts_with(raw_text.byte_order_mark) { fail Problem.stray_mark }

  written = if line.starts_with("\"") {
    unquoted(line) else fail Problem.bad_quoting
  } else {
    copy line
  }

  proof outer_slashes_leave_empty_names(path_of(line))
  if written.starts_with("/") { fail Problem.absolute }
  if written.ends_with("/") { fail Problem.directory }

  path = written.strip_prefix("./") else written
  for name in path.split('/') {
    if name is [] | ['.'] | ['.', '.'] { fail Problem.odd_segment }
  }

  path
}

// A backslash and one of the letters stands for the byte at the same position.
const escape_letters: [u8] = `abtnvfr"\`
const escaped_bytes: [u8] = [7, 8, 9, 10, 11, 12, 13, '"', '\\']

fn unquoted(line: [u8]) -> List<u8>? {
  claim result == between_quotes(line)

  var rest = try (try line.strip_prefix("\"")).strip_suffix("\""), path = List<u8>()
  path.reserve(rest.size)
  while rest is [byte, ..] {
    invariant between_quotes(line) == prefixed(path, unescaped(rest))

    if byte == '"' { return none }
    if byte != '\\' {
      path.push(byte)
      rest = rest[1..]
    } else if escape_letters.find(try rest.get(1)) is some(at) {
      path.push(escaped_bytes[at])
      rest = rest[2..]
    } else {
      path.push(try u8.of(try (try rest.slice(1, 4)).parse_digits(8)))
      rest = rest[4..]
    }
  }

  path
}

fn is_control(byte: u8) -> Bool { byte < ' ' or byte == 0x7f }

// Whether a name would break a line of output, or be misread as a quoted one.
pub fn needs_quotes(name: [u8]) -> Bool {
  claim result == not is_printable(name)

  name.starts_with("\"") or name.any(is_control)
}

pub fn add_name(edit out: List<u8>, name: [u8]) {
  claim out == old out + printed(name)

  if not needs_quotes(name) { return out.extend(name) }

  out.push('"')
  for done, byte in name {
    invariant out == old out + ['"'] + escaped(name[..done])

    if escaped_bytes.find(byte) is some(at) {
      out.extend(['\\', escape_letters[at]])
    } else if is_control(byte) {
      out.extend(['\\', '0' + byte / 64, '0' + byte / 8 % 8, '0' + byte % 8])
    } else {
      out.push(byte)
    }
  }

  out.push('"')
}
