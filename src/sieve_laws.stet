// Why a path has the clue of each rule that matches it. None of this is compiled.
part of sieve

// What `extended` works out. The proofs only need it to depend on nothing else.
spec fn mixed(clue: Clue, next: u64) -> Clue {
  opaque

  (clue +% next) *% 0x9e37_79b9_7f4a_7c15
}

spec fn clue_of_names(names: [[u8]], depth: Int) -> Clue {
  if not (0 < depth <= names.size) { return blank }
  mixed(clue_of_names(names, depth - 1), name_table.hash_of(names[depth - 1]))
}

spec fn clue_of_steps(steps: [Step], depth: Int) -> Clue {
  if depth <= 0 { return blank }
  some(:literal(name)) = steps.get(depth - 1) else return blank
  mixed(clue_of_steps(steps, depth - 1), name_table.hash_of(name))
}

spec fn clue_of_bytes(name: [u8], from: Int, size: Int) -> Clue {
  if size <= 0 { return blank }
  byte = name.get(from + size - 1) else return blank
  mixed(clue_of_bytes(name, from, size - 1), byte)
}

spec fn clue_of_tokens(tokens: [Token], from: Int, size: Int) -> Clue {
  if size <= 0 { return blank }
  some(:byte(byte)) = tokens.get(from + size - 1) else return blank
  mixed(clue_of_tokens(tokens, from, size - 1), byte)
}

spec fn Choice.is_at(self, name: [u8], from: Int) -> Bool {
  0 < @fragment_size <= min(max_fragment_size, name.size - from)
    and @clue == clue_of_bytes(name, from, @fragment_size)
}

spec fn Choice.is_in_name(self, name: [u8], end: Int) -> Bool {
  any from in 0..end { @is_at(name, from) }
}

// Whether the first `count` names have the clue.
spec fn Choice.is_in(self, names: [[u8]], count: Int) -> Bool {
  @clue == blank or any at in 0..min(count, names.size) {
    @clue == clue_of_names(names, at + 1) or @is_in_name(names[at], names[at].size)
  }
}

// Every path that the pattern matches has the clue.
spec fn Choice.is_for(self, pattern: Pattern) -> Bool {
  every path: List<u8> {
    if pattern.accepts(path) { @is_in(path.parts('/'), path.parts('/').size) }
  }
}

spec fn is_filed(filed: Map<Clue, List<Int>>, filter: [Bool], choice: Choice, rule: Int) -> Bool {
  filed.get(choice.clue) is some(rules)
    and rules.has(rule)
    and (choice.fragment_size <= 0 or filter.get(choice.clue >> 48) == true)
}

spec fn are_tokens_of(tokens: [Token], step: Step) -> Bool {
  match step {
    :literal(name) => glob.is_literal(tokens, name)
    :wildcard(wildcard) => tokens == wildcard.tokens
    :any_depth => tokens.is_empty()
  }
}

spec fn Choice.is_spelled(self, tokens: [Token], from: Int) -> Bool {
  0 < @fragment_size <= max_fragment_size
    and @clue == clue_of_tokens(tokens, from, @fragment_size)
    and every at in from..from + @fragment_size { tokens.get(at) is some(:byte(_)) }
}

proof fn same_names_same_clue(steps: [Step], names: [[u8]], depth: Int) {
  require 0 <= depth <= min(steps.size, names.size)
  require every at in 0..depth { steps[at] is :literal(name) and name == names[at] }

  claim clue_of_steps(steps, depth) == clue_of_names(names, depth)

  if depth > 0 { same_names_same_clue(steps, names, depth - 1) }
}

proof fn first_names_are_a_clue(anchored: Pattern, depth: Int) {
  require 0 <= depth <= anchored.steps.size,
    every at in 0..depth { anchored.steps[at] is :literal(_) }

  spec choice = Choice { clue: clue_of_steps(anchored.steps, depth) }
  claim choice.is_for(anchored)

  prove every path: List<u8> {
    if anchored.accepts(path) { choice.is_in(path.parts('/'), path.parts('/').size) }
  } by {
    pattern.anchored_starts_at_root(anchored, path, depth)
    same_names_same_clue(anchored.steps, path.parts('/'), depth)
  }
}

proof fn same_bytes_same_clue(tokens: [Token], from: Int, size: Int, name: [u8], at: Int) {
  require size >= 0, glob.spells(tokens, name, from, at)
  require every token_at in from..from + size { tokens.get(token_at) is some(:byte(_)) }
  decreases size

  claim glob.spells(tokens, name, from + size, at + size)
  claim clue_of_tokens(tokens, from, size) == clue_of_bytes(name, at, size)

  if size > 0 { same_bytes_same_clue(tokens, from, size - 1, name, at) }
}

proof fn fragment_is_in_name(step: Step, tokens: [Token], from: Int, choice: Choice, name: [u8]) {
  require are_tokens_of(tokens, step), choice.is_spelled(tokens, from), step.accepts(name)

  claim choice.is_in_name(name, name.size)

  if step is :literal(literal) { glob.literal_takes_one_name(tokens, literal, name) }
  at = glob.place_of(tokens, name, 0, 0, from)
  same_bytes_same_clue(tokens, from, choice.fragment_size, name, at)
}

proof fn step_takes_a_name(whole: Pattern, names: [[u8]], step_at: Int, at: Int, wanted: Int) {
  require fits(whole.steps, whole.reach, names, step_at, at)
  require step_at <= wanted < whole.steps.size, whole.steps[wanted] is not :any_depth
  decreases whole.steps.size - step_at + names.size - at

  claim any name in names { whole.steps[wanted].accepts(name) }

  if whole.steps[step_at] is not :any_depth {
    if step_at < wanted { step_takes_a_name(whole, names, step_at + 1, at + 1, wanted) }
  } else if fits(whole.steps, whole.reach, names, step_at + 1, at) {
    step_takes_a_name(whole, names, step_at + 1, at, wanted)
  } else {
    step_takes_a_name(whole, names, step_at, at + 1, wanted)
  }
}

proof fn fragment_is_a_clue(
  whole: Pattern,
  step_at: Int,
  tokens: [Token],
  from: Int,
  choice: Choice,
) {
  require 0 <= step_at < whole.steps.size, are_tokens_of(tokens, whole.steps[step_at])
  require choice.is_spelled(tokens, from)

  claim choice.is_for(whole)

  step = whole.steps[step_at]
  prove every path: List<u8> {
    if whole.accepts(path) { choice.is_in(path.parts('/'), path.parts('/').size) }
  } by {
    step_takes_a_name(whole, path.parts('/'), 0, 0, step_at)
    prove every name in path.parts('/') {
      if step.accepts(name) { choice.is_in_name(name, name.size) }
    } by {
      fragment_is_in_name(step, tokens, from, choice, name)
    }
  }
}
