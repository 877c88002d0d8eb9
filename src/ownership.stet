// The rules of an ownership file.
import ./glob
import ./pattern { Pattern }
import ./raw_text { byte_order_mark }

// A rule with no owners leaves the paths that it wins without any.
pub data Rule { line_number: Int, pattern: Pattern, owners: List<List<u8>> }

pub type Problem =
  | not_text(raw_text.Fault)
  | stray_mark
  | conflict_marker
  | bad_pattern(pattern.Problem)

pub fn Problem.message(self) -> LogLine {
  match self {
    :not_text(:nul) => "the line has a NUL byte, so the file may be in UTF-16"
    :not_text(:lone_cr) => "the line has a CR that isn't followed by an LF"
    :stray_mark => "the line starts with a byte-order mark, so two files may have been joined"
    :conflict_marker => "the line is a merge conflict's marker"
    :bad_pattern(problem) => problem.message
  }
}

pub data InvalidRule { line_number: Int, problem: Problem }

// One bad rule refuses the whole file, since skipping it unasked would hand its paths to the wrong
// owners.
pub fn parse(file: [u8]) -> List<Rule> {
  claim succeeds == is_valid(file)
  claim if succeeds { result == rules_in(file) }
  claim if succeeds { raw_text.is_text(file) }

  proof valid_file_is_text(file)
  var rules = List<Rule>()
  lines = lines_of(file)
  for index, line in lines { rules.push(parse_line(line, index + 1) else continue) }

  rules
}

pub fn lines_of(file: [u8]) -> List<[u8]> { (file.strip_prefix(byte_order_mark) else file).lines() }

// Returns none for a blank line or a comment.
pub fn parse_line(whole_line: [u8], line_number: Int) -> Rule? {
  spec text = whole_line.trim_start()
  claim succeeds == is_valid_line(whole_line)
  claim if succeeds { (result is none) == is_ignored(text) }
  claim if succeeds and result is some(rule) {
    rule.line_number == line_number
      and rule.pattern.is_written(text[..pattern_size(text)])
      and are_owners_in(rule.owners, text[pattern_size(text)..])
  }

  if raw_text.fault_in(whole_line) is some(fault) {
    fail InvalidRule { line_number, problem: :not_text(fault) }
  }

  line = whole_line.trim_start()
  if line.is_empty() or line.starts_with("#") { return none }
  if line.starts_with(byte_order_mark) { fail InvalidRule { line_number, problem: :stray_mark } }

  end = end_of_pattern(line)
  if line[..end] is "<<<<<<<" | "|||||||" | "=======" | ">>>>>>>" {
    fail InvalidRule { line_number, problem: :conflict_marker }
  }

  parsed = pattern.parse(line[..end]) catch problem {
    fail InvalidRule { line_number, problem: :bad_pattern(problem) }
  }

  Rule { line_number, pattern: parsed, owners: parse_owners(line[end..]) }
}

// Returns the file with each bad line left blank, and those lines in order. A file that isn't text
// is still refused, since one of its "lines" could hold any number of good rules.
pub fn blank_bad_lines(file: [u8]) -> (List<u8>, List<InvalidRule>) {
  spec lines = lines_of(file)
  claim succeeds == every line in lines { raw_text.is_text_line(line) }
  claim if succeeds { raw_text.is_text(file) and is_valid(result.0) }
  claim if succeeds { are_blanked(lines_of(result.0), lines) }
  claim if succeeds {
    result.1.map(invalid => invalid.line_number) == bad_numbers(lines, lines.size)
  }

  proof raw_text.text_is_its_lines(file.strip_prefix(byte_order_mark) else file)

  var blanked = List<u8>(), skipped = List<InvalidRule>()
  for index, line in lines_of(file) {
    invariant every earlier in 0..index { raw_text.is_text_line(lines[earlier]) }
    invariant blanked == blanked_text(lines, index)
    invariant skipped.map(invalid => invalid.line_number) == bad_numbers(lines, index)

    if fault_of(line, index + 1) is some(invalid) {
      if invalid.problem is :not_text(_) { fail invalid }
      skipped.push(invalid)
    } else {
      blanked.extend(line)
    }

    blanked.push('\n')
  }

  proof blanked_text_has_its_lines(lines, lines.size)
  prove blanked.strip_prefix(byte_order_mark) is none
  (blanked, skipped)
}

fn fault_of(line: [u8], line_number: Int) -> InvalidRule? {
  claim (result is none) == is_valid_line(line)
  claim if result is some(invalid) {
    invalid.line_number == line_number
      and (invalid.problem is not :not_text(_)) == raw_text.is_text_line(line)
  }

  _ = parse_line(line, line_number) catch invalid { return invalid }
  none
}

// Each valid line is as it was, and in its place. The others are empty.
pub spec fn are_blanked(blanked: [[u8]], lines: [[u8]]) -> Bool {
  blanked.size == lines.size and every at, line in lines {
    if is_valid_line(line) { blanked[at] == line } else { blanked[at].is_empty() }
  }
}

// The numbers of the invalid lines among the first `count`.
pub spec fn bad_numbers(lines: [[u8]], count: Int) -> [Int] {
  if not (0 < count <= lines.size) { return [] }
  bad_numbers(lines, count - 1) + if is_valid_line(lines[count - 1]) { [] } else { [count] }
}

spec fn blanked_text(lines: [[u8]], count: Int) -> [u8] {
  claim result.is_empty() or result.last() == '\n'

  if not (0 < count <= lines.size) { return [] }
  line = lines[count - 1]
  blanked_text(lines, count - 1) + (if is_valid_line(line) { line } else { [] }) + ['\n']
}

proof fn blanked_text_has_its_lines(lines: [[u8]], count: Int) {
  require 0 <= count <= lines.size, every line in lines { not line.has('\n') }

  claim are_blanked(blanked_text(lines, count).line_list(), lines[..count])
  claim not raw_text.starts_with_mark(blanked_text(lines, count))

  if count > 0 {
    blanked_text_has_its_lines(lines, count - 1)
    kept = if is_valid_line(lines[count - 1]) { lines[count - 1] } else { [] }
    prove (kept + ['\n']).line_list() == [kept]
  }
}

pub spec fn is_valid(file: [u8]) -> Bool { are_valid(lines_of(file)) }

pub spec fn are_valid(lines: [[u8]]) -> Bool {
  every line in lines { is_valid_line(line) }
}

spec fn is_valid_line(line: [u8]) -> Bool {
  text = line.trim_start()
  raw_text.is_text_line(line)
    and not raw_text.starts_with_mark(text)
    and not is_conflict_marker(text[..pattern_size(text)])
    and (is_ignored(text) or pattern.is_valid(text[..pattern_size(text)]))
}

spec fn is_conflict_marker(word: [u8]) -> Bool {
  word.size == 7 and word[0] is '<' | '|' | '=' | '>' and every byte in word { byte == word[0] }
}

pub proof fn valid_file_is_text(file: [u8]) {
  claim if is_valid(file) { raw_text.is_text(file) }

  raw_text.text_is_its_lines(file.strip_prefix(byte_order_mark) else file)
}

spec fn is_ignored(text: [u8]) -> Bool { text.is_empty() or text[0] == '#' }

spec fn pattern_size(text: [u8]) -> Int { first_plain_space(text, 0) }

spec fn first_plain_space(text: [u8], from: Int) -> Int {
  decreases text.size - from
  claim 0 <= result <= text.size

  if not (0 <= from < text.size) { return text.size }
  if text[from].is_space() and not glob.ends_in_escape(text, from) { return from }
  first_plain_space(text, from + 1)
}

// The owners are the words before any comment.
spec fn are_owners_in(owners: [[u8]], text: [u8]) -> Bool {
  words = text.word_list()
  owners.is_prefix_of(words)
    and (every owner in owners { owner.first() != '#' })
    and (owners.size == words.size or words[owners.size].first() == '#')
}

// A file's rules are what `parse_line` makes of its lines, in order.
pub spec fn rules_in(file: [u8]) -> [Rule] { rules_on(lines_of(file), lines_of(file).size) }

pub spec fn rules_on(lines: [[u8]], count: Int) -> [Rule] {
  if not (0 < count <= lines.size <= 1 << 48) or lines[count - 1].size > 1 << 48 { return [] }

  before = rules_on(lines, count - 1)
  if (parse_line(lines[count - 1], count) catch _ { none }) is some(rule) {
    before + [rule]
  } else {
    before
  }
}

// A pattern runs up to the first space that isn't escaped.
fn end_of_pattern(line: [u8]) -> Int {
  claim result == pattern_size(line)

  var is_escaped = false
  for at, byte in line {
    invariant is_escaped == glob.ends_in_escape(line, at)
      and first_plain_space(line, at) == pattern_size(line)

    if byte.is_space() and not is_escaped { return at }
    is_escaped = byte == '\\' and not is_escaped
  }

  line.size
}

fn parse_owners(text: [u8]) -> List<List<u8>> {
  claim are_owners_in(result, text)

  var owners = List<List<u8>>()
  for word in text.words() {
    invariant owners + _rest.remaining() == text.word_list()

    if word.starts_with("#") { break }
    owners.push(word)
  }

  owners
}

// What an audit needs of a rule's line. It's apart from the rule, so that `who` doesn't pay for it.
pub data Label {
  pattern: List<u8>,  // As it's written.
  has_keep_mark: Bool,
}

const keep_mark: [u8] = "#audit:keep"

// Returns a file's rules, and the label of each.
pub fn parse_with_labels(file: [u8]) -> (List<Rule>, List<Label>) {
  claim succeeds == is_valid(file)
  claim if succeeds {
    result.0 == rules_in(file) and result.1.size == result.0.size
  }

  rules = parse(file)
  lines = lines_of(file)
  labels = rules.map(rule => Label.of(lines[rule.line_number - 1].trim_start()))
  (rules, labels)
}

fn Label.of(line: [u8]) -> Label {
  end = end_of_pattern(line)
  comment_start = line[end..].words().first_where(word => word.starts_with("#"))
  Label { pattern: line[..end], has_keep_mark: comment_start == keep_mark }
}

// The owners of a path, given the position of the rule that won it.
pub fn owners_of(rules: [Rule], winner: Int?) -> [List<u8>] {
  // A path that no rule matches has no owners.
  claim if winner is some(at) { result == rules[at].owners } else { result.is_empty() }

  if winner is some(at) { rules[at].owners } else { [] }
}
