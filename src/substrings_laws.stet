// Why the automaton's state has the marks of every substring that the bytes so far end with. None
// of this is compiled.
part of substrings

// The marks that each substring was added with.
pub type Added = SpecMap<List<u8>, Marks>

// The state of each start of a substring.
type States = SpecMap<List<u8>, Int>

pub spec fn own_marks(added: Added, text: [u8]) -> Marks { added.get(text) else Marks {} }

// The marks of all the substrings that the text ends with.
pub spec fn marks_at_end(added: Added, text: [u8]) -> Marks {
  decreases text.size

  if text.is_empty() { return Marks {} }
  own_marks(added, text).with_shorter(marks_at_end(added, text[1..]))
}

pub spec fn Automaton.scanned(self, from: Scan, text: [u8]) -> Scan {
  last = text.last() else return from
  before = @scanned(from, text[..text.size - 1])
  state = @step(before.state, last)
  Scan { state, highest: max(before.highest, state) }
}

pub spec fn Automaton.state_after(self, text: [u8]) -> State {
  @scanned(Scan { state: initial }, text).state
}

// The automaton finds what it was built to find, in any text.
pub proof fn state_has_the_marks(automaton: Automaton, text: [u8]) {
  claim automaton.marks.get(automaton.state_after(text)) == marks_at_end(automaton.added, text)

  state_is_the_longest(automaton, text)
}

// Unless the higher of two states is past an ending, the lower isn't, and has no later rule.
pub spec fn are_in_order(marks: [Marks]) -> Bool {
  every high in 0..marks.size {
    every low in 0..high {
      marks[high].is_past_ending
        or (not marks[low].is_past_ending and marks[low].anywhere <= marks[high].anywhere)
    }
  }
}

// The longest end of the text that has a state.
spec fn longest(states: States, text: [u8]) -> [u8] {
  decreases text.size
  claim result.size <= text.size

  if text.is_empty() or states.has(text) { text } else { longest(states, text[1..]) }
}

spec fn are_states_of(states: States, texts: [[u8]]) -> Bool {
  (every state, text in texts { states.get(text) == state })
    and every text, state in states { texts.get(state) == text }
}

spec fn has_states_for(states: States, added: Added) -> Bool {
  every text, _ in added { text.size > 0 and states.has(text) }
}

spec fn has_every_prefix(states: States) -> Bool {
  every text, _ in states { text.is_empty() or states.has(text[..text.size - 1]) }
}

spec fn is_column(next: [State], start: Int, byte: u8, texts: [[u8]], states: States) -> Bool {
  0 <= start <= next.size - texts.size and every state, text in texts {
    texts.get(next[start + state]) == longest(states, text + [byte])
  }
}

proof fn longest_is_enough(states: States, text: [u8], byte: u8) {
  require has_every_prefix(states)
  decreases text.size

  claim longest(states, text + [byte]) == longest(states, longest(states, text) + [byte])

  if text.size > 0 and not states.has(text) { longest_is_enough(states, text[1..], byte) }
}

proof fn longest_has_the_marks(states: States, added: Added, text: [u8]) {
  require has_states_for(states, added)
  decreases text.size

  claim marks_at_end(added, longest(states, text)) == marks_at_end(added, text)

  if text.size > 0 { longest_has_the_marks(states, added, text[1..]) }
}

proof fn state_is_the_longest(automaton: Automaton, text: [u8]) {
  decreases text.size

  claim automaton.texts.get(automaton.state_after(text)) == longest(automaton.states, text)

  if text.last() is some(last) {
    before = text[..text.size - 1]
    state_is_the_longest(automaton, before)
    longest_is_enough(automaton.states, before, last)
  }
}

spec fn has_every_state(order: [State], count: Int) -> Bool {
  order.size == count and (every state in order { state < count }) and every state in 0..count {
    any at in 0..count { order[at] == state }
  }
}

proof fn sorting_keeps_every_state(states: [State], order: [State]) {
  require states.size <= max_states, has_every_state(states, states.size)
  require order.size == states.size, is_permutation(order, states)

  claim has_every_state(order, states.size)
}

spec fn Builder.is_shortest_first(self, order: [State]) -> Bool {
  has_every_state(order, @texts.size) and every later in 0..order.size {
    every at in 0..later { @texts[order[at]].size <= @texts[order[later]].size }
  }
}

spec fn Builder.has_fallback(self, fallbacks: [State], state: Int) -> Bool {
  text = @texts.get(state) else return false
  fallback = fallbacks.get(state) else return false
  @texts.get(fallback) == if text.is_empty() { text } else { longest(@states, text[1..]) }
}

spec fn Builder.are_fallbacks(self, fallbacks: [State]) -> Bool {
  every state in 0..@texts.size { @has_fallback(fallbacks, state) }
}

spec fn Builder.leads_on(self, column: [State], state: Int, byte: u8) -> Bool {
  text = @texts.get(state) else return false
  target = column.get(state) else return false
  @texts.get(target) == longest(@states, text + [byte])
}

spec fn Builder.child_before(self, parent: State, byte: u8, end: Int) -> State {
  if @children.get((parent, byte)) is some(child) and child < end { child } else { initial }
}

proof fn prefixes_have_states(builder: Builder) { claim has_every_prefix(builder.states) }

proof fn has_child(builder: Builder, parent: State, byte: u8) {
  require parent < builder.texts.size

  spec text = builder.texts[parent] + [byte]
  claim if builder.children.get((parent, byte)) is some(child) {
    builder.texts.get(child) == text and builder.states.has(text)
  } else {
    not builder.states.has(text)
  }
}

// A byte that doesn't extend a state's prefix leads where it does from that state's fallback.
proof fn one_step(builder: Builder, state: State, byte: u8) {
  require state < builder.texts.size

  spec text = builder.texts[state]
  spec states = builder.states
  claim longest(states, text + [byte])
    == if states.has(text + [byte]) {
      text + [byte]
    } else if state == initial {
      text
    } else {
      longest(states, longest(states, text[1..]) + [byte])
    }

  if state != initial { longest_is_enough(states, text[1..], byte) }
}

proof fn fallback_of_a_child(builder: Builder, state: State) {
  require state < builder.texts.size

  spec prefix = builder.prefixes[state]
  spec states = builder.states
  claim if state != initial and prefix.parent != initial {
    longest(states, builder.texts[state][1..])
      == longest(states, longest(states, builder.texts[prefix.parent][1..]) + [prefix.byte])
  }

  if state != initial and prefix.parent != initial {
    rest = builder.texts[prefix.parent][1..]
    longest_is_enough(states, rest, prefix.byte)
  }
}

proof fn unused_byte_starts_again(builder: Builder, text: [u8], byte: u8) {
  require every state in 1..builder.prefixes.size { builder.prefixes[state].byte != byte }
  decreases text.size

  claim longest(builder.states, text + [byte]).is_empty()

  if text.size > 0 { unused_byte_starts_again(builder, text[1..], byte) }
}
