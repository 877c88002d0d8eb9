// What an audit needs of a rule's line. It's apart from the rule, so that `who` doesn't pay for it.
import ./ownership { Rule }

pub data Label {
  pattern: List<u8>,  // As it's written.
  has_keep_mark: Bool,
}

const keep_mark: [u8] = "#audit:keep"

// Returns a file's rules, and the label of each.
pub fn parse(file: [u8]) -> (List<Rule>, List<Label>) {
  claim succeeds == ownership.is_valid(file)
  claim if succeeds {
    result.0 == ownership.rules_in(file) and result.1.size == result.0.size
  }

  var rules = List<Rule>(), labels = List<Label>()
  lines = ownership.lines_of(file)
  for index, line in lines {
    parsed = ownership.parse_line(line, index + 1) else continue
    labels.push(Label {
      pattern: parsed.pattern_text,
      has_keep_mark: parsed.comment_start == keep_mark,
    })

    rules.push(parsed.rule)
  }

  (rules, labels)
}
