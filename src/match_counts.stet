// How many paths of a list one rule matches, and which rules win those.
import ./ownership { Rule }
import ./sequential { is_match, is_winner }

pub data MatchCounts {
  matched: Int = 0,
  by_winner: Map<Int, Int> = Map(),  // How many of them each rule wins, by its position.
}

pub spec fn match_count(rules: [Rule], position: Int, paths: [[u8]]) -> Int {
  paths.count(path => is_match(rules, position, path))
}

// How many of the paths that the rule matches are won by `winner`, which may be itself.
pub spec fn share(rules: [Rule], position: Int, winner: Int, paths: [[u8]]) -> Int {
  paths.count(path => is_match(rules, position, path) and is_winner(rules, path, winner))
}

pub spec fn MatchCounts.is_of(self, rules: [Rule], position: Int, paths: [[u8]]) -> Bool {
  @matched == match_count(rules, position, paths) and @has_no_zeros() and every winner: Int {
    (@by_winner.get(winner) else 0) == share(rules, position, winner, paths)
  }
}

pub spec fn MatchCounts.has_no_zeros(self) -> Bool {
  every _, count in @by_winner { count > 0 }
}

pub fn MatchCounts.won_by(self, winner: Int) -> Int { @by_winner.get(winner) else 0 }

pub fn MatchCounts.add_path(edit self, winner: Int) {
  claim @matched == old @matched + 1 and (@has_no_zeros() or not (old self).has_no_zeros())
  claim every any_rule: Int {
    (@by_winner.get(any_rule) else 0)
      == ((old @by_winner).get(any_rule) else 0) + Int(any_rule == winner)
  }

  @matched += 1
  @by_winner.get_or_insert(winner, 0) += 1
}

// Adds the same rule's counts in another part of the list.
pub fn MatchCounts.add(edit self, other: MatchCounts) {
  claim @is_sum_of(old self, other)

  @matched += other.matched
  for winner, count in other.by_winner {
    invariant @has_no_zeros() or not (old self).has_no_zeros() or not other.has_no_zeros()
    invariant every any_rule: Int {
      (@by_winner.get(any_rule) else 0)
        == ((old @by_winner).get(any_rule) else 0)
          + if _rest.has(any_rule) { 0 } else { other.by_winner.get(any_rule) else 0 }
    }

    @by_winner.get_or_insert(winner, 0) += count
  }
}

pub spec fn MatchCounts.is_sum_of(self, one: MatchCounts, other: MatchCounts) -> Bool {
  @matched == one.matched + other.matched
    and (@has_no_zeros() or not one.has_no_zeros() or not other.has_no_zeros())
    and every winner: Int {
      (@by_winner.get(winner) else 0)
        == (one.by_winner.get(winner) else 0) + (other.by_winner.get(winner) else 0)
    }
}
