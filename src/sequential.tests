fn owners(file: Str, path: Str) -> Text {
  rules = ownership.parse(file)
  won = winners(rules, [copy path.bytes])[0]
  ownership.owners_of(rules, won).map(owner => owner.utf8_lossy()).join(" ")
}

test "the last rule wins, however specific the earlier one is" {
  expect owners("* @all\n/src/main.c @ann @bo", "src/main.c") == "@ann @bo"
  expect owners("/src/main.c @ann @bo\n* @all", "src/main.c") == "@all"
}

test "a later rule with no owners takes the owners away" {
  expect owners("/apps/ @ann\n/apps/vendor", "apps/vendor/x") == ""
  expect owners("/apps/ @ann\n/apps/vendor", "apps/x") == "@ann"
}

test "a path that no rule matches has no owners" {
  expect owners(each("", "/b @ann", "a/ @ann"), "a") == ""
}
