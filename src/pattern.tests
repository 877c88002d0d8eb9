import ./model

fn is_match(text: Str, path: Str) -> Bool { parse(text).matches(path.bytes.split('/').list()) }

test "a bare name matches a file or a directory at any depth" {
  expect is_match("docs", each("docs", "docs/a", "src/docs", "src/docs/a/b"))
  expect not is_match("docs", each("docs2", "my-docs/a", "Docs"))
}

test "an anchored pattern never matches a deeper copy of its name" {
  expect is_match("/docs", each("docs", "docs/a", "docs/docs"))
  expect not is_match(each("/docs", "/docs/", "/d*s"), each("src/docs", "src/docs/a"))
  expect is_match("docs/api", "docs/api/a") and not is_match("docs/api", "src/docs/api/a")
}

test "a directory-only pattern matches everything beneath, and never a plain file" {
  expect is_match(each("build/", "/build/", "build/**"), each("build/a", "build/a/b/build"))
  expect not is_match(each("build/", "/build/", "build/**"), each("build", "src/build"))
  expect is_match("build/", "src/build/a")
}

test "a final lone star stops at a directory's own files" {
  expect is_match("docs/*", "docs/a.md") and not is_match("docs/*", each("docs", "docs/api/a.md"))
  expect is_match("docs/a*", "docs/api/a.md")
}

test "a double star takes any number of directories" {
  expect is_match("a/**/z", each("a/z", "a/b/z", "a/b/c/z/more"))
  expect not is_match("a/**/z", each("z", "a/bz", "b/a/z"))
  expect not is_match("/a**z", "a/z")
}

test "these match every path" {
  expect is_match(each("*", "**", "/**", "/"), each("a", "a/b/c"))
}

test "many double stars don't take exponential time" {
  expect not is_match("**/a/".repeat(40) + "b", "a/".repeat(200) + "c")
}

test "a pattern that could never match is refused" {
  expect parse("!a") fails Problem.negated
  expect parse(each("a//b", "//", "//a", "a//")) fails Problem.empty_segment
  expect parse(each("./a", "a/../b", ".")) fails Problem.dot_segment
  expect parse(each(`a\`, `a\/b`)) fails Problem.dangling_escape
  expect is_match(`\!a`, "!a")
}

test "every short pattern agrees with the model on every short path" {
  paths = model.combinations(["a", "b"], 5, "/")
  for body in model.combinations(["a", "b*", "*", "**"], 4, "/") {
    for text in model.with_slashes(body) {
      parsed = parse(text)
      for path in paths {
        is_found = parsed.matches(path.bytes.split('/').list())
        expect (text, path, is_found) == (text, path, model.path_matches(text, path))
      }
    }
  }
}
