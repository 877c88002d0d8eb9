import ./model
import ./samples
import ./sequential

// Checks the sieve and the scan against the model, which knows nothing of either.
fn check(patterns: [Text], paths: [Text]) {
  rules = ownership.parse(patterns.join("\n"))
  sieve = compile(rules)
  for path in paths {
    expected =
      List.filled_by(patterns.size, at => at).filter(at => model.path_matches(patterns[at], path))
    expect (patterns, path, sieve.matching(path), sequential.matching(rules, path))
      == (patterns, path, expected, expected)
  }
}

test "a rule is found once, however many ways its pattern fits" {
  check(["**/a/**/a", "*a*", "a"], ["a/a/a/a", "aaa/aa"])
}

test "rules that are alike are found under whichever clues they were spread to" {
  pattern = each("/a/**/b?cdefghij", "*abcdefgh*j")
  check(List.filled(300, "{pattern}"), ["a/bxcdefghij", "a/x/b-cdefghij/y", "x/abcdefghij", "a/j"])
}

test "any few rules are found, by fragments of one byte" {
  letters = ["a", "b", "c", "d", "e"]
  var paths: List<Text> = ["x"]
  for letter in letters { paths.append(paths.map(path => "{path}{letter}")) }

  check(letters[..each(0..=5)].map(letter => "*{letter}*"), paths)
}

test "rules that share a place in the matcher are each found" {
  patterns: List<Text> = ["a/", "a/", "/a", "/a/", "/a/*", "/a/**", "*.b", "*.b", "/a/**/*.b", "/"]
  check(patterns, model.combinations(["a", "a.b", "c"], 3, "/"))
}

test "generated files and lists agree with the model" (rule_count: u8, is_sorted: Bool) {
  patterns = List.filled_by(rule_count % 20, _ => samples.any_pattern())
  var paths = List.filled_by(30, _ => samples.any_path())
  if is_sorted { paths.sort() }
  check(patterns, paths)
}
