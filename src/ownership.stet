// Reads the rules of an ownership file.
part ownership_laws

import ./glob
import ./pattern { Pattern }
import ./raw_text { byte_order_mark }

// A rule with no owners leaves the paths that it wins without any.
pub data Rule { line_number: Int, pattern: Pattern, owners: List<List<u8>> }

pub type Problem =
  | not_text(raw_text.Fault)
  | stray_mark
  | conflict_marker
  | bad_pattern(pattern.Problem)

pub fn Problem.message(self) -> LogLine {
  match self {
    :not_text(:nul) => "the line has a NUL byte, so the file may be in UTF-16"
    :not_text(:lone_cr) => "the line has a CR that isn't followed by an LF"
    :stray_mark => "the line starts with a byte-order mark, so two files may have been joined"
    :conflict_marker => "the line is a merge conflict's marker"
    :bad_pattern(problem) => problem.message
  }
}

pub data InvalidRule { line_number: Int, problem: Problem }

// One bad rule refuses the whole file, since skipping it unasked would hand its paths to the wrong
// owners.
pub fn parse(file: [u8]) -> List<Rule> {
  claim succeeds == is_valid(file)
  claim if succeeds { result == rules_in(file) }
  claim if succeeds { raw_text.is_text(file) }

  proof valid_file_is_text(file)
  var rules = List<Rule>()
  lines = lines_of(file)
  for index, line in lines {
    parsed = parse_line(line, index + 1) else continue
    rules.push(parsed.rule)
  }

  rules
}

pub fn lines_of(file: [u8]) -> List<[u8]> { (file.strip_prefix(byte_order_mark) else file).lines() }

// A line's rule, and two of its words as they're written.
pub data ParsedLine { rule: Rule, pattern_text: [u8], comment_start: [u8]? }

// Returns none for a blank line or a comment.
pub fn parse_line(whole_line: [u8], line_number: Int) -> ParsedLine? {
  spec text = whole_line.trim_start()
  claim succeeds == is_valid_line(whole_line)
  claim if succeeds { (result is none) == is_ignored(text) }
  claim if succeeds and result is some(ParsedLine { rule, .. }) {
    rule.line_number == line_number
      and rule.pattern.is_written(text[..pattern_size(text)])
      and are_owners_in(rule.owners, text[pattern_size(text)..])
  }

  if raw_text.fault_in(whole_line) is some(fault) {
    fail InvalidRule { line_number, problem: :not_text(fault) }
  }

  line = whole_line.trim_start()
  if line.is_empty() or line.starts_with("#") { return none }
  if line.starts_with(byte_order_mark) { fail InvalidRule { line_number, problem: :stray_mark } }

  end = end_of_pattern(line)
  if line[..end] is "<<<<<<<" | "|||||||" | "=======" | ">>>>>>>" {
    fail InvalidRule { line_number, problem: :conflict_marker }
  }

  parsed = pattern.parse(line[..end]) catch problem {
    fail InvalidRule { line_number, problem: :bad_pattern(problem) }
  }

  (owners, comment_start) = parse_owners(line[end..])
  rule = Rule { line_number, pattern: parsed, owners }
  ParsedLine { rule, pattern_text: line[..end], comment_start }
}

// A pattern runs up to the first space that isn't escaped.
fn end_of_pattern(line: [u8]) -> Int {
  claim result == pattern_size(line)

  var is_escaped = false
  for at, byte in line {
    invariant is_escaped == glob.ends_in_escape(line, at)
      and first_plain_space(line, at) == pattern_size(line)

    if byte.is_space() and not is_escaped { return at }
    is_escaped = byte == '\\' and not is_escaped
  }

  line.size
}

// Returns the owners, and the first word of any comment after them.
fn parse_owners(text: [u8]) -> (List<List<u8>>, [u8]?) {
  claim are_owners_in(result.0, text)

  var owners = List<List<u8>>()
  for word in text.words() {
    invariant owners + _rest.remaining() == text.word_list()

    if word.starts_with("#") { return (owners, word) }
    owners.push(word)
  }

  (owners, none)
}

// The owners of a path, given the position of the rule that won it.
pub fn owners_of(rules: [Rule], winner: Int?) -> [List<u8>] {
  // A path that no rule matches has no owners.
  claim if winner is some(at) { result == rules[at].owners } else { result.is_empty() }

  if winner is some(at) { rules[at].owners } else { [] }
}
