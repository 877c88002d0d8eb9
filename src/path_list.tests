expect parse_line(each("a/b c", "./a/b c", `"a/b c"`)) == "a/b c".bytes
expect parse_line(`"caf\303\251/\t\"\\"`) == "café/\t\"\\".bytes
expect parse_line(`.github/a\b...`) == `.github/a\b...`.bytes

test "a path that isn't plainly a file below the root is refused" {
  expect parse_line(each("/a", "/", `"\057a"`)) fails Problem.absolute
  expect parse_line(each("a/", "./")) fails Problem.directory
  expect parse_line(each("a//b", "a/../b", "..", ".", "a/./b", `""`)) fails Problem.odd_segment
}

test "broken quoting is refused" {
  expect parse_line(
    each(`"`, `"a`, `"a"b"`, `"a\"`, `"\q"`, `"\400"`, `"\12"`)
  ) fails Problem.bad_quoting
}

test "any bytes are either parsed or refused" (line: List<u8>) {
  path = parse_line(line) catch _ { return }
  expect not path.is_empty()
}

test "a list is read line by line, up to its first invalid one" {
  expect parse("./a\r\n\n\"b\\t\"\n\"c\\r\"") == ["a", "b\t", "c\r"].map(path => copy path.bytes)
  expect parse("./a\r\n\n\"b\\t\"\nc\r") fails InvalidPath { line_number: 4, problem: :lone_cr }
  expect parse("a\n\n/b\nc/") fails InvalidPath { line_number: 3, problem: :absolute }
}
