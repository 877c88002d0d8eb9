test "a printed name is one field of one line, and reads back the same" (name: List<u8>) {
  var printed = List<u8>()
  add_printed(edit printed, name)
  expect printed.all(byte => byte >= ' ')
  expect (if printed.starts_with("\"") { unquoted(printed) } else { printed }) == name
}

test "a control character is printed as git prints it" {
  var out = List<u8>()
  add_printed(edit out, [1, '\t', 0x1b, 0x7f, 'a'])
  expect out == `"\001\t\033\177a"`.bytes
}
