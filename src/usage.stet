// Which paths of a list each rule matches, and which rules win those.
import ./ownership { Rule }

// One rule's paths.
pub data Usage {
  matched: Int = 0,
  by_winner: Map<Int, Int> = Map(),  // How many of them each rule wins, by its position.
}

pub fn Usage.won_by(self, winner: Int) -> Int { @by_winner.get(winner) else 0 }

pub fn Usage.add_path(edit self, winner: Int) {
  @matched += 1
  @by_winner.get_or_insert(winner, 0) += 1
}

// Adds the same rule's usage in another part of the list.
pub fn Usage.add(edit self, other: Usage) {
  @matched += other.matched
  for winner, count in other.by_winner { @by_winner.get_or_insert(winner, 0) += count }
}

// What the rules make of some paths.
pub data Matches {
  usages: List<Usage>,     // For each rule.
  is_covered: List<Bool>,  // For each path, whether any rule matches it.
}

// The reference, which tries every rule on every path.
pub fn scan(rules: [Rule], paths: [List<u8>]) -> Matches {
  var usages = List.filled(rules.size, Usage {}), is_covered = List<Bool>()
  for path in paths { is_covered.push(scan_path(rules, path, edit usages)) }

  Matches { usages, is_covered }
}

// Returns whether any rule matches the path.
fn scan_path(rules: [Rule], path: [u8], edit usages: List<Usage>) -> Bool {
  names = path.split('/').list()
  var winner: Int? = none
  for at, rule in reverse rules {
    if not rule.pattern.matches(names) { continue }

    // The rules are tried from the last, so the first that matches is the winner.
    won = winner else at
    usages[at].add_path(won)
    winner = won
  }

  winner is not none
}
