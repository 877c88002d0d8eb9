import ./model
import ./samples

// The plain version of the matcher, which leaves every rule to the general index.
fn walked_winners(rules: [Rule], paths: [List<u8>]) -> List<Int?> {
  tree = index.compile(List.filled_by(rules.size, at => (ranking.rank_of(at), rules[at].pattern)))
  var walk = Walk(tree)
  var winners = List<Int?>()
  for path in paths {
    winners.push(ranking.position_of(walk.winner(tree, path, to_beat: 0)))
  }

  winners
}

// Checks the matcher and the scan against the model, which knows nothing of either.
fn check(patterns: [Text], paths: [Text]) {
  rules = ownership.parse(patterns.join("\n"))
  path_bytes = paths.map(path => copy path.bytes)
  compiled = compile_and_match(rules, path_bytes)
  scanned = sequential.winners(rules, path_bytes)
  expect (patterns, walked_winners(rules, path_bytes)) == (patterns, scanned)

  // Here only the first few substrings fit in the automaton.
  crowded = compile(rules, state_limit: 8).winners(Batch.of(path_bytes))
  expect (patterns, crowded.map(ranking.position_of)) == (patterns, scanned)
  for at, path in paths {
    expected = patterns.find_last_where(pattern => model.path_matches(pattern, path))
    expect (patterns, path, compiled[at], scanned[at]) == (patterns, path, expected, expected)
  }
}

fn winner(file: Str, path: Str) -> Int? {
  compile_and_match(ownership.parse(file), [copy path.bytes])[0]
}

test "the last rule wins, wherever the index keeps it" {
  patterns = ["/a/b/c.js", "/a/", "b/", "*.js", "c.js", "/a/*/c.*", "/a/**/c.js", "*", "/"]
  for first in patterns {
    for second in patterns { expect winner("{first}\n{second}\n/other", "a/b/c.js") == 1 }
  }
}

test "anchored and directory-only rules for one name stay apart" {
  file = "build\nbuild/\n/build\n/build/"
  expect winner(file, "src/build") == 0
  expect winner(file, "src/build/a") == 1
  expect winner(file, "build") == 2
  expect winner(file, "build/a/build") == 3
  expect winner(file, "src/builds") is none
}

test "many double stars don't multiply the work" {
  file = "**/a/".repeat(40) + "b"
  expect winner(file, "a/".repeat(200) + "b") == 0
  expect winner(file, "a/".repeat(200) + "c/b") is none
}

test "every pair of short patterns agrees with the model" {
  patterns = model.combinations(["a", "*", "**"], 2, "/").flat_map(model.with_slashes)
  paths = model.combinations(["a", "b"], 3, "/")
  for first in patterns {
    for second in patterns { check([first, second], paths) }
  }
}

test "a path's answer doesn't depend on the path before it" {
  patterns: List<Text> = ["a/", "/ab/", "/a/**/b", "/a/b/a", "ab/*"]
  paths = model.combinations(["a", "ab", "b"], 3, "/")
  for first in paths { check(patterns, paths.flat_map(second => [first, second])) }
}

test "a rule that one directory overrules still counts in the next" {
  check(["/?/**/c", "/a/b/"], ["a/b/c", "a/d/c", "a/b/c", "a/c"])
}

test "unanchored patterns agree with the model, wherever their text falls" {
  segments = ["ab", "*ab", "ab*", "*ab*", "*", "a*b"]
  paths = model.combinations(["ab", "aab", "abb", "b"], 3, "/")
  for body in model.combinations(segments, 2, "/") {
    for pattern in ["**/{body}", "**/{body}/"] { check([pattern, "/ab/b/b", "/aab/b"], paths) }
  }
}

test "no way to end an unanchored text leaves it to the slow general index" {
  text = each("", "*") + each("ab", "a/b", "a/b/c") + each("", "*")
  start = if text.has('/') { "**/" } else { each("", "**/", "/**/") }
  ends: List<Text> = if start == "" { ["", "/"] } else { ["", "/", "/**"] }
  paths = model.combinations(["a", "b", "ab", "cabc"], 4, "/")
  for end in ends {
    pattern = start + text + end
    expect (pattern, compile(ownership.parse(pattern)).general.nodes.size) == (pattern, 1)
    check([pattern], paths)
  }
}

test "an ending counts in any name beneath its directory, and nowhere else" {
  patterns = ["/a/**/*b", "/a/**/*.b", "/a/**/b", "/a.b/**/*.b", "/a/b/**/*b", "/a/a.b/a", "*a*"]
  paths = model.combinations(["a", "b", "a.b", "c"], 4, "/")
  for first in patterns {
    for second in patterns { check([first, second], paths) }
  }
}

test "any number of endings is matched" {
  patterns = List.filled_by(100, n => "/a/**/*.{n}")
  check(patterns, List.filled_by(100, n => "a/x.{n}") + ["a/x.99/y.0", "a/x.0/y.99", "b/x.1"])
}

test "names and directories of every size are told apart" {
  stem = "n".repeat(each(0..140))
  names = ["{stem}a", "{stem}b", "{stem}ab"]
  patterns: List<Text> = ["/{stem}a/*", "/{stem}b", "/{stem}ab/{stem}a", "/{stem}a/{stem}b/"]
  check(patterns, model.combinations(names.map(name => name[..]), 3, "/"))
}

test "a substring is found across the blocks of a long name, beside short ones" {
  stem = "n".repeat(each(60..70))
  paths = ["{stem}ab", "{stem}{stem}ab{stem}", "{stem}a/b", "ab", "b", "{stem}{stem}/x.c/{stem}"]
  check(["*ab*", "*ab", "/**/*.c", "/{stem}a/**/b"], paths)
}

test "a batch of several parts is answered in order" {
  rules = ownership.parse(List.filled_by(1020, n => "/top/{n * n * 7919}/").join("\n"))
  paths = List.filled_by(2 * part_size + 100, n => copy "top/{n * n * 7919}/file".bytes)
  expect compile_and_match(rules, paths)
    == List.filled_by(paths.size, n => if n < rules.size { some(n) } else { none })
}

test "generated files and lists agree with the model" (rule_count: u8, is_sorted: Bool) {
  patterns = List.filled_by(rule_count % 32, _ => samples.any_pattern())
  var paths = List.filled_by(60, _ => samples.any_path())
  if is_sorted { paths.sort() }
  check(patterns, paths)
}
