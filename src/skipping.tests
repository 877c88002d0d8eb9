test "each line with a bad pattern is left blank, and listed" {
  (blanked, skipped) = blank_bad_lines("!a @x\r\n# !b\n\n c @y\r\nd//e\n./f @z\ng\\")
  expect lines_of(blanked).map(line => line.utf8_lossy()) == ["", "# !b", "", " c @y", "", "", ""]
  expect skipped == [
    InvalidRule { line_number: 1, problem: :bad_pattern(:negated) },
    InvalidRule { line_number: 5, problem: :bad_pattern(:empty_segment) },
    InvalidRule { line_number: 6, problem: :bad_pattern(:dot_segment) },
    InvalidRule { line_number: 7, problem: :bad_pattern(:dangling_escape) },
  ]
}

test "blanking drops a byte-order mark only where a reader would" {
  stray = InvalidRule { line_number: 1, problem: :stray_mark }
  expect blank_bad_lines("\u{feff}a\n\u{feff}b")
    == (copy "a\n\n".bytes, [InvalidRule { ..stray, line_number: 2 }])
  expect blank_bad_lines("\u{feff}\u{feff}a") == (copy "\n".bytes, [stray])
}

test "blanking refuses a NUL or a lone CR, even on a line with a bad pattern" {
  expect blank_bad_lines("!a\n!b\0") fails InvalidRule { line_number: 2, problem: :not_text(:nul) }
  expect blank_bad_lines(each("!a @x\rb @y\n", "a\r\r\n", "a\r")) fails InvalidRule {
    line_number: 1,
    problem: :not_text(:lone_cr),
  }
}

test "any bytes are either blanked into a valid file or refused" (file: List<u8>) {
  (blanked, skipped) = blank_bad_lines(file) catch InvalidRule(_) {
    expect ownership.parse(file) fails InvalidRule { .. }
    return
  }

  rules = ownership.parse(blanked)
  if skipped.is_empty() { expect rules == ownership.parse(file) }
}
