// The reference: a plain scan that tries every rule in order.
import ./ownership { Rule }

// The rule that both matchers keep: the winner matches the path, and no later rule does. There's no
// winner only if no rule matches.
pub spec fn is_winner(rules: [Rule], path: [u8], winner: Int?) -> Bool {
  (if winner is some(won) { 0 <= won < rules.size and rules[won].pattern.accepts(path) })
    and every at, rule in rules {
      if rule.pattern.accepts(path) { winner is some(won) and at <= won }
    }
}

pub spec fn right_winners(rules: [Rule], paths: [[u8]]) -> [Int?] {
  paths.map(path => rules.find_last_where(rule => rule.pattern.accepts(path)))
}

// A path has only one winner, so any two matchers that keep the rule agree.
pub proof fn winners_are_right(rules: [Rule], paths: [[u8]], winners: [Int?]) {
  require winners.size == paths.size,
    every at, path in paths { is_winner(rules, path, winners[at]) }

  claim winners == right_winners(rules, paths)
}

// Returns the position of the rule that wins the path.
pub fn winner(rules: [Rule], path: [u8]) -> Int? {
  claim is_winner(rules, path, result)

  names = path.split('/').list()
  var last: Int? = none
  for at, rule in rules {
    if rule.pattern.matches(names) { last = at }
  }

  last
}

pub fn winners(rules: [Rule], paths: [List<u8>]) -> List<Int?> {
  claim result.size == paths.size
  claim every at, path in paths { is_winner(rules, path, result[at]) }
  claim result == right_winners(rules, paths)

  found = paths.map(path => winner(rules, path))
  found
}

pub spec fn is_match(rules: [Rule], at: Int, path: [u8]) -> Bool {
  0 <= at < rules.size and rules[at].pattern.accepts(path)
}

// The positions are those of all the rules that match the path, each once and in order.
pub spec fn are_matching(rules: [Rule], path: [u8], positions: [Int]) -> Bool {
  are_ascending(positions) and every at: Int { positions.has(at) == is_match(rules, at, path) }
}

pub spec fn are_ascending(positions: [Int]) -> Bool {
  every later in 0..positions.size {
    every earlier in 0..later { positions[earlier] < positions[later] }
  }
}

pub fn matching(rules: [Rule], path: [u8]) -> List<Int> {
  claim are_matching(rules, path, result)

  names = path.split('/').list()
  var found = List<Int>()
  for at, rule in rules {
    if rule.pattern.matches(names) { found.push(at) }
  }

  found
}
