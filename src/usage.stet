// How many paths of a list one rule matches, and which rules win those.

pub data Usage {
  matched: Int = 0,
  by_winner: Map<Int, Int> = Map(),  // How many of them each rule wins, by its position.
}

pub fn Usage.won_by(self, winner: Int) -> Int { @by_winner.get(winner) else 0 }

pub fn Usage.add_path(edit self, winner: Int) {
  @matched += 1
  @by_winner.get_or_insert(winner, 0) += 1
}

// Adds the same rule's usage in another part of the list.
pub fn Usage.add(edit self, other: Usage) {
  @matched += other.matched
  for winner, count in other.by_winner { @by_winner.get_or_insert(winner, 0) += count }
}
