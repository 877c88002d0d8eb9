import ./model

fn glob(text: Str) -> Glob { parse(text) else panic("a test's glob is valid") }

expect glob("*.js").matches("app.js") and glob("*.js").matches(".js")
expect not glob("*.js").matches("app.json") and not glob("*.js").matches("app.JS")
expect glob("[id].ts").matches("[id].ts") and not glob("[id].ts").matches("i.ts")

test "? takes one whole character" {
  expect glob("?").matches(each("a", "é", "€", "😀"))
  expect not glob(each("??", "*??", "?*?")).matches(each("", "a", "é", "€", "😀"))
}

test "? takes a byte and its continuation bytes, in a name that isn't UTF-8" {
  expect glob("?.txt").matches(['a', 0xa9] + ".txt".bytes)
  expect not glob("?.txt").matches(['a', 0xe9] + ".txt".bytes)
}

test "a backslash makes the next character ordinary" {
  expect glob(`a\*\?\\`).literal() == copy `a*?\`.bytes
  expect glob(`\**`).matches("*a") and not glob(`\**`).matches("a*")
  expect parse(`a\`) is none
}

test "many stars don't take exponential time" {
  expect not glob("*a".repeat(40) + "b").matches("a".repeat(200))
}

test "every short glob agrees with the model on every short name" {
  names = model.combinations(["a", "b", "€"], 4)
  for text in model.combinations(["a", "€", "?", "*"], 4) {
    parsed = glob(text)
    for name in names {
      expect parsed.matches(name) == model.name_matches(text.char_list(), name.char_list())
    }
  }
}
