fn scanned(file: Str, paths: [Str]) -> Matches {
  scan(ownership.parse(file), paths.map(path => copy path.bytes))
}

test "a rule's paths are counted by their winners, and a repeat counts again" {
  found = scanned("/a/\n*.go\n/b/", ["a/x.go", "a/y.md", "c", "a/x.go", "z.go"])
  expect found.is_covered == [true, true, false, true, true]
  expect found.usages == [
    Usage { matched: 3, by_winner: Map.of_pairs([(0, 1), (1, 2)]) },
    Usage { matched: 3, by_winner: Map.of_pairs([(1, 3)]) },
    Usage {},
  ]
}

test "a path counts once, however many ways the pattern fits it" {
  expect scanned("**/a/**/a", ["a/a/a/a"]).usages[0].matched == 1
}

test "the parts of a list add up to the whole" {
  file = "*\n/a/\n*.go"
  paths = ["a/x.go", "b", "a/y", "z.go", "a/x.go"]
  cut = each(0..=5)
  var first = copy scanned(file, paths[..cut]).usages[0]
  first.add(scanned(file, paths[cut..]).usages[0])
  expect first == scanned(file, paths).usages[0]
}
