// Finds every rule that matches a path, where the compiled matcher only finds the last. Each rule
// is filed under one clue that all its paths have, and a path only tries those under its own clues.
import ./glob { Token }
import ./name_table { Name }
import ./ownership { Rule }
import ./pattern { Pattern, Step }

// The hash of a path's first names, or of a fragment: a few bytes in a row within one name. If two
// collide, that only makes more rules be tried.
type Clue = u64

// That of no names, which every path starts with.
const blank: Clue = 0

const max_fragment_size = 6

inline fn extended(clue: Clue, next: u64) -> Clue { (clue +% next) *% 0x9e37_79b9_7f4a_7c15 }

pub type Sieve {
  rules: List<Rule>,
  filed: Map<Clue, List<Int>> = Map(),  // The positions of the rules under each clue.
  // Set for the top bits of each filed fragment, which spares most of a path's the lookup.
  filter: List<Bool> = List.filled(1 << 16, false),
}

// A clue that a rule could be filed under. The size is 0 if it's for the first names.
type Choice { clue: Clue, fragment_size: Int = 0 }

pub fn compile(rules: [Rule]) -> Sieve {
  var sieve = Sieve { rules }
  for at, rule in rules {
    choice = choices(rule.pattern).min_by(each => sieve.cost(each)) else Choice { clue: blank }
    sieve.filed.get_or_insert(choice.clue, []).push(at)
    if choice.fragment_size > 0 { sieve.filter[choice.clue >> 48] = true }
  }

  sieve
}

fn Sieve.under(self, clue: Clue) -> [Int] { @filed.get(clue) else [] }

// A guess at the tries that the clue would cause. It spreads out rules that start or end alike, and
// avoids short fragments, which many paths have.
fn Sieve.cost(self, choice: Choice) -> Int {
  missing_bytes = if choice.fragment_size == 0 {
    0
  } else {
    max_fragment_size - choice.fragment_size
  }

  (@under(choice.clue).size + 1) * 4.pow(missing_bytes)
}

fn choices(pattern: Pattern) -> List<Choice> {
  var found = List<Choice>(), start = blank, depth = 0
  while pattern.steps.get(depth) is some(:literal(name)) {
    start = extended(start, Name(name).hash)
    depth += 1
  }

  if depth > 0 { found.push(Choice { clue: start }) }
  for step in pattern.steps[depth..] {
    tokens: List<Token> = match step {
      :literal(name) => name.map(byte => Token.byte(byte))
      :wildcard(glob) => glob.tokens
      :any_depth => []
    }

    for at in 0..tokens.size { found.push(fragment_at(tokens, at) else continue) }
  }

  found
}

// The longest fragment that starts at this token.
fn fragment_at(tokens: [Token], at: Int) -> Choice? {
  var clue = blank, size = 0
  while size < max_fragment_size and tokens.get(at + size) is some(:byte(byte)) {
    clue = extended(clue, byte)
    size += 1
  }

  if size == 0 { none } else { Choice { clue, fragment_size: size } }
}

// Returns the positions of the rules that match the path, in order.
pub fn Sieve.matching(self, path: [u8]) -> List<Int> {
  names = path.split('/').list()
  var found = copy @under(blank), start = blank
  for name in names {
    start = extended(start, Name(name).hash)
    found.extend(@under(start))
    for at in 0..name.size { @add_by_fragments(name[at..], edit found) }
  }

  found.sort()
  found.dedup()
  found.retain(at => @rules[at].pattern.matches(names))
  found
}

// Adds the rules under each fragment that the text starts with.
inline fn Sieve.add_by_fragments(self, text: [u8], edit found: List<Int>) {
  var clue = blank
  for byte in text.first_items(max_fragment_size) {
    clue = extended(clue, byte)
    if @filter[clue >> 48] { found.extend(@under(clue)) }
  }
}
