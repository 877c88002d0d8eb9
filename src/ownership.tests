fn summary(file: Str) -> List<Text> {
  parse(file).map(rule => "{rule.line_number}:{rule.owners.map(o => o.utf8_lossy()).join(",")}")
}

expect summary("").is_empty()
expect summary("# top\n\n  a @x\t@y # why\r\n \nb\nc d#e") == ["3:@x,@y", "5:", "6:d#e"]

test "a byte-order mark isn't part of the first pattern" {
  expect parse(byte_order_mark + "/a @x".bytes) == parse("/a @x")
}

test "a pattern can hold an escaped space or hash" {
  expect parse(`\#my\ docs @x`)[0].pattern.matches(["#my docs".bytes])
  expect summary(`a\\ @x`) == ["1:@x"]
}

test "a bad rule is refused with its line number" {
  expect parse("a @x\n\n!b @y\n") fails InvalidRule {
    line_number: 3,
    problem: :bad_pattern(:negated),
  }
}

test "any bytes are either parsed or refused" (file: List<u8>) {
  rules = parse(file) catch InvalidRule(_) { return }
  expect rules.size <= file.lines().size
}

test "a word that only looks like a conflict's marker is a pattern or an owner" {
  file = each("======", "<<<<<<<<", ">>>>>>>a", "/=======", "=======/", `=======\ a`, "a =======")
  expect parse(file).size == 1
}
