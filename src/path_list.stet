// The lines of a path list, as `git ls-files`, `git diff --name-only` or `find . -type f` print it.
part path_list_laws

import ./quoting
import ./raw_text

pub table Problem | message: LogLine {
  nul             | "the line has a NUL byte, so the list may be in UTF-16, or made with -z"
  lone_cr         | "the line has a CR that isn't followed by an LF"
  stray_mark      | "the line starts with a byte-order mark, so two lists may have been joined"
  bad_quoting     | "the path isn't quoted as git would quote it"
  absolute        | "the path has to be relative to the repository's root"
  directory       | "the path has to name a file, so it can't end in a slash"
  odd_segment     | "the path has a segment that's empty, . or .."
}

pub data InvalidPath { line_number: Int, problem: Problem }

// The plain way to read a list, which parses every line.
pub fn parse(text: [u8]) -> List<List<u8>> {
  claim succeeds == are_valid(text.line_list())
  claim if succeeds { result == paths_in(text.line_list()) }
  claim if succeeds { raw_text.is_text(text) }
  claim if fails InvalidPath(invalid) { is_first_invalid(text.line_list(), invalid.line_number) }

  proof raw_text.text_is_its_lines(text)
  var paths = List<List<u8>>()
  lines = text.lines()
  for index, line in lines {
    if line.is_empty() { continue }
    paths.push(parse_line(line) catch problem {
      fail InvalidPath { line_number: index + 1, problem }
    })
  }

  paths
}

// Returns the path of a file from the root. Another spelling, such as `a/../b`, is refused, because
// it would slip past the rules that are meant for it.
pub fn parse_line(line: [u8]) -> List<u8> {
  claim succeeds == is_valid_line(line)
  claim if succeeds { result == path_of(line) and result.size <= line.size }

  match raw_text.fault_in(line) {
    some(:nul) => fail Problem.nul
    some(:lone_cr) => fail Problem.lone_cr
    none => {}
  }

  if line.starts_with(raw_text.byte_order_mark) { fail Problem.stray_mark }

  written = if line.starts_with("\"") {
    quoting.unquoted(line) else fail Problem.bad_quoting
  } else {
    copy line
  }

  proof outer_slashes_leave_empty_names(path_of(line))
  if written.starts_with("/") { fail Problem.absolute }
  if written.ends_with("/") { fail Problem.directory }

  path = written.strip_prefix("./") else written
  for name in path.split('/') {
    if name is [] | ['.'] | ['.', '.'] { fail Problem.odd_segment }
  }

  path
}
