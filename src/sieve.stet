// Finds every rule that matches a path, where the compiled matcher only finds the last. Each rule
// is filed under one clue that all its paths have, and a path only tries those under its own clues.
part sieve_laws

import ./glob { Token }
import ./name_table { Name }
import ./ownership { Rule }
import ./pattern { Pattern, Step, fits }
import ./sequential

// The hash of a path's first names, or of a fragment: a few bytes in a row within one name. If two
// collide, that only makes more rules be tried.
type Clue = u64

// That of no names, which every path starts with.
const blank: Clue = 0

const max_fragment_size = 6

inline fn extended(clue: Clue, next: u64) -> Clue {
  claim result == mixed(clue, next)

  (clue +% next) *% 0x9e37_79b9_7f4a_7c15
}

pub type Sieve {
  pub readonly rules: List<Rule>,
  filed: Map<Clue, List<Int>> = Map(),  // The positions of the rules under each clue.
  // Set for the top bits of each filed fragment, so that most other fragments need no lookup.
  filter: List<Bool> = List.filled(1 << 16, false),
  chosen: ProofOnly<List<Choice>> = proof_only([]),  // Each rule's clue.
}
  claim @chosen.size == @rules.size and @filter.size == 1 << 16
  claim every at, choice in @chosen { choice.is_for(@rules[at].pattern) }
  claim every at, choice in @chosen { is_filed(@filed, @filter, choice, at) }

// A clue that a rule could be filed under. The size is 0 if it's for the first names.
type Choice { clue: Clue, fragment_size: Int = 0 }

pub fn compile(rules: [Rule]) -> Sieve {
  claim result.rules == rules

  var sieve = Sieve { rules: [] }
  for rule in rules { sieve.add(rule) }

  sieve
}

fn Sieve.add(edit self, rule: Rule) {
  claim @rules == old @rules + [rule]

  choice = choices(rule.pattern).min_by(each => @cost(each)) else Choice { clue: blank }
  @filed.get_or_insert(choice.clue, []).push(@rules.size)
  if choice.fragment_size > 0 { @filter[choice.clue >> 48] = true }
  @rules.push(rule)
  @chosen = proof_only(@chosen + [choice])
}

fn Sieve.under(self, clue: Clue) -> [Int] { @filed.get(clue) else [] }

// A guess at the tries that the clue would cause. It spreads out rules that start or end alike, and
// avoids short fragments, which many paths have.
fn Sieve.cost(self, choice: Choice) -> Int {
  missing_bytes = if choice.fragment_size == 0 {
    0
  } else {
    max_fragment_size - choice.fragment_size
  }

  (@under(choice.clue).size + 1) * 4.pow(missing_bytes)
}

fn choices(pattern: Pattern) -> List<Choice> {
  claim every choice in result { choice.is_for(pattern) }

  var found = List<Choice>(), start = blank, depth = 0
  while pattern.steps.get(depth) is some(:literal(name)) {
    invariant start == clue_of_steps(pattern.steps, depth)

    start = extended(start, Name(name).hash)
    depth += 1
  }

  proof first_names_are_a_clue(pattern, depth)
  if depth > 0 { found.push(Choice { clue: start }) }
  for step_at in depth..pattern.steps.size {
    invariant every choice in found { choice.is_for(pattern) }

    tokens = tokens_in(pattern.steps[step_at])
    for at in 0..tokens.size {
      choice = fragment_at(tokens, at) else continue
      proof fragment_is_a_clue(pattern, step_at, tokens, at, choice)
      found.push(choice)
    }
  }

  found
}

fn tokens_in(step: Step) -> List<Token> {
  claim are_tokens_of(result, step)

  match step {
    :literal(name) => name.map(byte => Token.byte(byte))
    :wildcard(glob) => glob.tokens
    :any_depth => []
  }
}

// The longest fragment that starts at this token.
fn fragment_at(tokens: [Token], at: Size) -> Choice? {
  claim if result is some(choice) { choice.is_spelled(tokens, at) }

  var clue = blank, size = 0
  while size < max_fragment_size and tokens.get(at + size) is some(:byte(byte)) {
    clue = extended(clue, byte)
    size += 1
  }

  if size == 0 { none } else { Choice { clue, fragment_size: size } }
}

// Returns the positions of the rules that match the path, in order.
pub fn Sieve.matching(self, path: [u8]) -> List<Int> {
  claim sequential.are_matching(@rules, path, result)

  names = path.split('/').list()
  candidates = @candidates(names)
  var found = List<Int>()
  for done, at in candidates {
    invariant every rule: Int {
      found.has(rule) == (candidates[..done].has(rule) and sequential.is_match(@rules, rule, path))
    }

    if @rules[at].pattern.matches(names) { found.push(at) }
  }

  found
}

// The rules under each clue that the path has.
fn Sieve.candidates(self, names: [[u8]]) -> List<Int> {
  claim sequential.are_ascending(result)
  claim every at, choice in @chosen {
    if choice.is_in(names, names.size) { result.has(at) }
  }

  var found = copy @under(blank), start = blank
  for depth, name in names {
    invariant start == clue_of_names(names, depth)
    invariant every at, choice in @chosen {
      if choice.is_in(names, depth) { found.has(at) }
    }

    start = extended(start, Name(name).hash)
    found.extend(@under(start))
    @add_by_fragments(name, edit found)
  }

  found.sort()
  found.dedup()
  found
}

inline fn Sieve.add_by_fragments(self, name: [u8], edit found: List<Int>) {
  claim every at: Int { found.has(at) or not (old found).has(at) }
  claim every at, choice in @chosen {
    if choice.is_in_name(name, name.size) { found.has(at) }
  }

  for from in 0..name.size {
    var clue = blank
    for size, byte in name[from..].first_items(max_fragment_size) {
      invariant clue == clue_of_bytes(name, from, size)
      invariant every at, choice in @chosen {
        if choice.is_at(name, from) and choice.fragment_size <= size { found.has(at) }
      }

      clue = extended(clue, byte)
      if @filter[clue >> 48] { found.extend(@under(clue)) }
    }
  }
}
