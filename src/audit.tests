// Each path is a part of its own, so all the counts come from adding parts up.
fn audit_of(file: Str, paths: [Str]) -> Audit {
  (rules, labels) = rule_labels.parse(file)
  var tally = Tally(rules)
  for path in paths {
    tally.add(Tally.of(rules, Batch.of([copy path.bytes]), compiled: none))
  }

  tally.finish(labels)
}

test "a rule's kind goes by its wins, then its mark, then its matches" {
  file = """
    /gone/  @x
    /soon/  @x  #audit:keep
    *       @x  #audit:keep
    /a/     @x
    /a/     @x
    /b/
    /c/     @x  #audit:keep
    """
  found = audit_of(file, ["a/1", "b/1", "c/1"])
  expect found.standings.map(standing => standing.kind)
    == [:unmatched, :kept, :kept, :shadowed, :live, :live, :live]
  expect found.path_count == 3 and found.finding_count() == 2
}

test "a path that's won by a rule with no owners is covered" {
  found = audit_of("/a/b", ["a/b", "a/c", "d/e"])
  expect found.gaps.map(gap => gap.name.utf8_lossy()) == ["a/c", "d/"]
  expect found.finding_count() == 2
}

test "the three largest takers are given, the earlier first on a tie, and never the rule itself" {
  found = audit_of("*\na\nb\nc\nd", ["z", "z", "z", "d", "c", "c", "b", "a"])
  takers = [(3, 2), (1, 1), (2, 1)].map(((position, path_count)) => Taker { position, path_count })
  expect found.standings[0] == Standing { kind: :live, won: 3, matched: 8, takers }
}
