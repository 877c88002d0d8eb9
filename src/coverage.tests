import ./model
import ./samples

fn coverage_of(paths: [Text], is_covered: Bool) -> Coverage {
  var coverage = Coverage()
  for path in paths { coverage.add_path(path, is_covered) }

  coverage
}

// The covered paths come in a later part of the list, so they have to undo what the first suggests.
fn gaps_of(covered: [Text], uncovered: [Text]) -> List<(Text, Int)> {
  var coverage = coverage_of(uncovered, false)
  coverage.add(coverage_of(covered, true))
  coverage.gaps().map(gap => (gap.name.utf8_lossy(), gap.path_count))
}

test "the highest directory with no covered path stands for them all, but never the root" {
  expect gaps_of([], ["a/b/c", "a/d", "e", "a/d"]) == [("a/", 3), ("e", 1)]
  expect gaps_of(["a/b/c/d"], ["a/b/e/f/g", "a/b/c/h", "a/i", "a/i"])
    == [("a/b/c/h", 1), ("a/b/e/", 1), ("a/i", 2)]
}

test "a file isn't beneath a directory of its name" {
  expect gaps_of(["a"], ["a/b"]) == [("a/", 1)]
  expect gaps_of(["a/b"], ["a"]) == [("a", 1)]
  expect gaps_of([], ["a0", "a/b", "a.c", "a"]) == [("a", 1), ("a.c", 1), ("a/", 1), ("a0", 1)]
}

test "a directory isn't covered by one whose name starts alike" {
  expect gaps_of(["a.b/x", "ab/x", "c/x"], ["a/x", "cd/x"]) == [("a/", 1), ("cd/", 1)]
}

test "every two covered paths of a small tree agree with the model" {
  paths = model.combinations(["a", "a.", "a0"], 3, "/")
  first = each(0..paths.size)
  for second in first..paths.size {
    covered = [paths[first], paths[second]]
    uncovered = paths.filter(path => not covered.has(path))
    expect (covered, gaps_of(covered, uncovered)) == (covered, model.gaps(covered, uncovered))
  }
}

test "generated lists agree with the model" (covered_count: u8) {
  covered = List.filled_by(covered_count % 40, _ => samples.any_path())
  uncovered = List.filled_by(40, _ => samples.any_path()).filter(path => not covered.has(path))
  expect gaps_of(covered, uncovered) == model.gaps(covered, uncovered)
}
