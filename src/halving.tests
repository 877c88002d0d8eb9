import ./model
import ./samples

// Checks the halving and the scan against the model, which knows nothing of either.
fn check(patterns: [Text], paths: [Text]) {
  var usages = List.filled(patterns.size, Usage {}), is_covered = List<Bool>()
  for path in paths {
    fits = patterns.map(pattern => model.path_matches(pattern, path))
    is_covered.push(fits.has(true))
    winner = fits.find_last_where(fit => fit) else continue
    for at, fit in fits {
      if not fit { continue }
      usages[at].matched += 1
      usages[at].by_winner.increment(winner)
    }
  }

  rules = ownership.parse(patterns.join("\n"))
  path_bytes = paths.map(path => copy path.bytes)
  expected = Matches { usages, is_covered }
  expect (patterns, compile(rules).matches(Batch.of(path_bytes))) == (patterns, expected)
  expect (patterns, usage.scan(rules, path_bytes)) == (patterns, expected)
}

test "any few rules are found, whichever halves they're in" {
  letters = ["a", "b", "c", "d", "e"]
  var paths: List<Text> = ["x"]
  for letter in letters { paths.append(paths.map(path => "{path}{letter}")) }

  check(letters[..each(0..=5)].map(letter => "*{letter}*"), paths)
}

test "rules that share a place in the matcher are each counted" {
  patterns: List<Text> = ["a/", "a/", "/a", "/a/", "/a/*", "/a/**", "*.b", "*.b", "/a/**/*.b", "/"]
  check(patterns, model.combinations(["a", "a.b", "c"], 3, "/"))
}

test "generated files and lists agree with the model" (rule_count: u8, is_sorted: Bool) {
  patterns = List.filled_by(rule_count % 20, _ => samples.any_pattern())
  var paths = List.filled_by(30, _ => samples.any_path())
  if is_sorted { paths.sort() }
  check(patterns, paths)
}
