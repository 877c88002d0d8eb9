// What an audit has to say of a list, and what follows from that. None of this is compiled.
part of audit

pub spec fn is_covered(rules: [Rule], path: [u8]) -> Bool {
  any at in 0..rules.size { is_match(rules, at, path) }
}

pub spec fn Tally.is_right(self) -> Bool {
  @path_count == @paths.size
    and @usages.size == @rules.size
    and (every at, own in @usages { own.is_of(@rules, at, @paths) })
    and @coverage.covered == covered_among(@rules, @paths)
    and @coverage.uncovered == uncovered_among(@rules, @paths)
}

spec fn covered_among(rules: [Rule], paths: [[u8]]) -> [[u8]] {
  paths.filter(path => is_covered(rules, path))
}

spec fn uncovered_among(rules: [Rule], paths: [[u8]]) -> [[u8]] {
  paths.filter(path => not is_covered(rules, path))
}

proof fn last_match_wins(rules: [Rule], path: [u8], matching: [Int]) {
  require sequential.are_matching(rules, path, matching), matching.size > 0

  spec last = matching[matching.size - 1]
  claim every winner: Int { is_winner(rules, path, winner) == (winner == last) }

  prove is_match(rules, last, path)
  prove every at in 0..rules.size {
    if is_match(rules, at, path) { matching.has(at) and at <= last }
  }
}
