test "the lookup prints what the scan does, in place of what the buffer had" {
  file = "\u{feff}* @all\n# Docs\n/docs/ @ann \"bo\n/docs/old\n*.md @md\n/docs/**/*.js @web"
  paths = ["a", "docs/a", "docs/old/b", "docs/a\tb.md", "docs/x.js/y"].map(path => copy path.bytes)
  expected = "a\t@all\n"
    + "docs/a\t@ann \"\\\"bo\"\n"
    + "docs/old/b\t\n"
    + "\"docs/a\\tb.md\"\t@md\n"
    + "docs/x.js/y\t@web\n"
  answers = Lookup.parse(file).answer(Batch.of(paths), copy "left over".bytes)
  expect answers.winners == [1, 2, 3, 4, 5] and answers.lines == expected.bytes
  expect scanned_lines(ownership.parse(file), paths) == expected.bytes
}

test "a bad rule is refused with its line number" {
  expect Lookup.parse("a @x\n\n!b") fails ownership.InvalidRule {
    line_number: 3,
    problem: :negated,
  }
}
