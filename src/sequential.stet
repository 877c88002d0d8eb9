// The reference: a plain scan that tries every rule in order.
import ./ownership { Rule }

// Returns the position of the rule that wins the path with these segments.
pub fn winner(rules: [Rule], names: [[u8]]) -> Int? {
  // The winner matches the path, and no later rule does.
  claim if result is some(won) {
    0 <= won < rules.size
      and rules[won].pattern.matches(names)
      and every later in won + 1..rules.size { not rules[later].pattern.matches(names) }
  }

  claim (result is none) == every rule in rules { not rule.pattern.matches(names) }

  var last: Int? = none
  for at, rule in rules {
    if rule.pattern.matches(names) { last = at }
  }

  last
}

pub fn winners(rules: [Rule], paths: [List<u8>]) -> List<Int?> {
  claim result.size == paths.size
  claim every at, path in paths { result[at] == winner(rules, path.split('/').list()) }

  paths.map(path => winner(rules, path.split('/').list()))
}
