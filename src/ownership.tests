fn summary(file: Str) -> List<Text> {
  parse(file).map(rule => "{rule.line_number}:{rule.owners.map(o => o.utf8_lossy()).join(",")}")
}

expect summary("").is_empty()
expect summary("# top\n\n  a @x\t@y # why\r\n \nb\nc d#e") == ["3:@x,@y", "5:", "6:d#e"]

test "a byte-order mark isn't part of the first pattern" {
  expect parse(byte_order_mark + "/a @x".bytes) == parse("/a @x")
}

test "a pattern can hold an escaped space or hash" {
  expect parse(`\#my\ docs @x`)[0].pattern.matches(["#my docs".bytes])
  expect summary(`a\\ @x`) == ["1:@x"]
}

test "a label has the pattern as it's written" {
  file = "\u{feff}/a/** @x\r\n# b\n\n  my\\ file\t@x\n\\#1\\\\ #2\nx\\\ty"
  expect parse_with_labels(file).1.map(label => label.pattern.utf8_lossy())
    == ["/a/**", `my\ file`, `\#1\\`, "x\\\ty"]
}

fn is_marked(file: Str) -> Bool { parse_with_labels(file).1[0].has_keep_mark }

test is_marked {
  "a @x #audit:keep"            => true
  "a\t#audit:keep\tfor now\r\n" => true
  "a @x#1 #audit:keep #later"   => true
  "a @x"                        => false
  "#audit:keep\na\n#audit:keep" => false
  "a @x # audit:keep"           => false
  "a @x #audit:keeps"           => false
  "a @x #audit:keep,"           => false
  "a @x #Audit:keep"            => false
  "a @x #later #audit:keep"     => false
  "a @x#audit:keep"             => false
  `a\ #audit:keep`              => false
}

test "a bad rule is refused with its line number" {
  expect parse("a @x\n\n!b @y\n") fails InvalidRule {
    line_number: 3,
    problem: :bad_pattern(:negated),
  }
}

test "any bytes are either parsed or refused" (file: List<u8>) {
  rules = parse(file) catch InvalidRule(_) { return }
  expect rules.size <= file.lines().size
}

test "each line with a bad pattern is left blank, and listed" {
  (blanked, skipped) = blank_bad_lines("!a @x\r\n# !b\n\n c @y\r\nd//e\n./f @z\ng\\")
  expect lines_of(blanked).map(line => line.utf8_lossy()) == ["", "# !b", "", " c @y", "", "", ""]
  expect skipped == [
    InvalidRule { line_number: 1, problem: :bad_pattern(:negated) },
    InvalidRule { line_number: 5, problem: :bad_pattern(:empty_segment) },
    InvalidRule { line_number: 6, problem: :bad_pattern(:dot_segment) },
    InvalidRule { line_number: 7, problem: :bad_pattern(:dangling_escape) },
  ]
}

test "blanking drops a byte-order mark only where a reader would" {
  stray = InvalidRule { line_number: 1, problem: :stray_mark }
  expect blank_bad_lines("\u{feff}a\n\u{feff}b")
    == (copy "a\n\n".bytes, [InvalidRule { ..stray, line_number: 2 }])
  expect blank_bad_lines("\u{feff}\u{feff}a") == (copy "\n".bytes, [stray])
}

test "blanking refuses a NUL or a lone CR, even on a line with a bad pattern" {
  expect blank_bad_lines("!a\n!b\0") fails InvalidRule { line_number: 2, problem: :not_text(:nul) }
  expect blank_bad_lines(each("!a @x\rb @y\n", "a\r\r\n", "a\r")) fails InvalidRule {
    line_number: 1,
    problem: :not_text(:lone_cr),
  }
}

test "any bytes are either blanked into a valid file or refused" (file: List<u8>) {
  (blanked, skipped) = blank_bad_lines(file) catch InvalidRule(_) {
    expect parse(file) fails InvalidRule { .. }
    return
  }

  rules = parse(blanked)
  if skipped.is_empty() { expect rules == parse(file) }
}

test "a word that only looks like a conflict's marker is a pattern or an owner" {
  file = each("======", "<<<<<<<<", ">>>>>>>a", "/=======", "=======/", `=======\ a`, "a =======")
  expect parse(file).size == 1
}
