// The reference: a plain scan that tries every rule in order.
import ./ownership { Rule }

// The rule that both matchers keep: the winner matches the path, and no later rule does. There's no
// winner only if no rule matches.
pub spec fn is_winner(rules: [Rule], path: [u8], winner: Int?) -> Bool {
  (if winner is some(won) { 0 <= won < rules.size and rules[won].pattern.accepts(path) })
    and every at, rule in rules {
      if rule.pattern.accepts(path) { winner is some(won) and at <= won }
    }
}

pub proof fn winner_is_unique(rules: [Rule], path: [u8], one: Int?, other: Int?) {
  require is_winner(rules, path, one), is_winner(rules, path, other)

  claim one == other
}

// Returns the position of the rule that wins the path.
pub fn winner(rules: [Rule], path: [u8]) -> Int? {
  claim is_winner(rules, path, result)

  names = path.split('/').list()
  var last: Int? = none
  for at, rule in rules {
    invariant is_winner(rules[..at], path, last)

    if rule.pattern.matches(names) { last = at }
  }

  last
}

pub fn winners(rules: [Rule], paths: [List<u8>]) -> List<Int?> {
  claim result.size == paths.size
  claim every at, path in paths { is_winner(rules, path, result[at]) }

  paths.map(path => winner(rules, path))
}
