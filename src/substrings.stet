// Finds many substrings at once, at one table lookup for each byte (Aho-Corasick). A state is the
// longest start of a substring that the bytes so far end with.
part lanes, lanes_laws, substrings_laws

import ./batch { Span }
import ./endings { EndingId }
import ./ranking { Rank }

pub type State = u16

pub const initial: State = 0
pub const max_states = 1 << 16

// What it means to meet a substring. A state has the marks of all those that it ends with.
pub data Marks {
  anywhere: Rank = 0,  // The last rule that matches a path which contains it.
  at_end: Rank = 0,    // The last that matches a path which ends with it.
  ending: EndingId = 0,
  is_past_ending: Bool = false,  // Whether it's an ending and then a slash.
}

pub fn Marks.with_shorter(self, shorter: Marks) -> Marks {
  Marks {
    anywhere: max(@anywhere, shorter.anywhere),
    at_end: max(@at_end, shorter.at_end),
    ending: if @ending == 0 { shorter.ending } else { @ending },
    is_past_ending: @is_past_ending or shorter.is_past_ending,
  }
}

// One start of a substring: that of `parent`, and then `byte`.
type Prefix { parent: State, byte: u8, size: Int, marks: Marks = Marks {} }

pub type Builder {
  prefixes: List<Prefix>,
  children: Map<(State, u8), State>,
  state_limit: Int,
  pub readonly added: ProofOnly<Added>,
  texts: ProofOnly<List<List<u8>>>,  // Each prefix in full.
  states: ProofOnly<States>,
}
  claim @texts.size == @prefixes.size
    and 0 < @texts.size <= max_states
    and @texts[initial].is_empty()
  claim are_states_of(@states, @texts) and has_states_for(@states, @added)
  claim every state, prefix in @prefixes {
    prefix.size == @texts[state].size
      and prefix.size <= state
      and prefix.marks == own_marks(@added, @texts[state])
  }
  claim every state, prefix in @prefixes {
    state == initial
      or (prefix.parent < state
        and @texts[state] == @texts[prefix.parent] + [prefix.byte]
        and @children.get((prefix.parent, prefix.byte)) == state)
  }
  claim every edge, child in @children {
    0 < child < @prefixes.size and edge == (@prefixes[child].parent, @prefixes[child].byte)
  }

pub fn Builder.new(state_limit: Int) -> Builder {
  require state_limit <= max_states
  claim result.added == Added()

  Builder {
    prefixes: [Prefix { parent: initial, byte: 0, size: 0 }],
    children: Map(),
    state_limit,
    added: proof_only(Added()),
    texts: proof_only([[]]),
    states: proof_only(States().with_entry([], initial)),
  }
}

pub fn Builder.has_room(self, byte_count: Int) -> Bool {
  @prefixes.size + byte_count <= @state_limit
}

// There has to be room for the text.
pub fn Builder.add(edit self, text: [u8], marks: Marks) {
  require text.size > 0
  claim @added == (old @added).with_entry(text, marks.with_shorter(own_marks(old @added, text)))

  var state = initial
  for byte in text { state = @child(state, byte) }

  prove @texts[state] == text
  @prefixes[state].marks = marks.with_shorter(@prefixes[state].marks)
  @added = proof_only(@added.with_entry(text, marks.with_shorter(own_marks(@added, text))))
}

// Adds the prefix if it's new.
inline fn Builder.child(edit self, parent: State, byte: u8) -> State {
  proved require parent < @texts.size
  claim @added == old @added and @texts.get(result) == (old @texts)[parent] + [byte]

  proof has_child(self, parent, byte)
  spec text = @texts[parent] + [byte]
  state = copy @children.get_or_insert_by((parent, byte), () => u16(@prefixes.size))
  if state == @prefixes.size {
    @prefixes.push(Prefix { parent, byte, size: @prefixes[parent].size + 1 })
    @texts = proof_only(@texts + [text])
    @states = proof_only(@states.with_entry(text, state))
  }

  state
}

// The states are numbered in the order of their `anywhere` rules. So the highest one that a scan
// passes through has the last rule of all that it met. The exception is that those past an ending
// come after all the others, so the highest also tells whether there was such a one.
pub type Automaton {
  pub readonly marks: List<Marks>,
  next: List<State>,    // A column for each byte that's in a substring, and one for all the others.
  columns: [u32; 256],  // Where each byte's column starts.
  pub readonly added: ProofOnly<Added>,
  texts: ProofOnly<List<List<u8>>>,  // Each state's prefix.
  states: ProofOnly<States>,
} where every byte in 0..256 { columns[byte] + max_states <= next.size }
  claim @texts.size == @marks.size and 0 < @marks.size <= max_states and @texts[initial].is_empty()
  claim has_every_prefix(@states) and has_states_for(@states, @added)
  claim every state, text in @texts { @marks[state] == marks_at_end(@added, text) }
  claim every byte in 0..256 { is_column(@next, @columns[byte], u8(byte), @texts, @states) }
  claim are_in_order(@marks)

pub fn Builder.finish(take self) -> Automaton {
  claim result.added == @added

  count = @prefixes.size
  shortest_first = @shortest_first()
  fallbacks = @fallbacks(shortest_first)
  marks = @all_marks(shortest_first, fallbacks)
  numbered = @by_marks(shortest_first, marks)
  var numbers = List.filled(count, initial)
  for number, state in numbered {
    invariant every done in 0..number { numbered.get(numbers[numbered[done]]) == numbered[done] }

    numbers[state] = u16(number)
  }

  spec texts = numbered.map(state => @texts[state])
  prove every state in 0..count { texts.get(numbers[state]) == @texts[state] }
  proof prefixes_have_states(self)

  var is_used = [false; 256]
  for state in 1..count { is_used[@prefixes[state].byte] = true }
  prove every state in 1..count { is_used[@prefixes[state].byte] }

  // The first column is for the bytes that are in no substring.
  var next = List.filled(count, initial), columns = [u32(0); 256]
  next.reserve_exact(count * is_used.count(is_set => is_set) + max_states)
  for byte in 0..256 {
    invariant every done in 0..byte { is_column(next, columns[done], u8(done), texts, @states) }

    if not is_used[byte] {
      prove every text in texts { longest(@states, text + [u8(byte)]).is_empty() } by {
        unused_byte_starts_again(self, text, u8(byte))
      }

      continue
    }

    column = @column(u8(byte), shortest_first, fallbacks)
    columns[byte] = u32(next.size)
    next.append(numbered.map(state => numbers[column[state]]))
    prove is_column(next, columns[byte], u8(byte), texts, @states)
  }

  // The last column has room for any u16, which spares each step a bounds check.
  next.grow_by(max_states - count, initial)
  Automaton {
    marks: numbered.map(state => marks[state]),
    next,
    columns,
    added: @added,
    texts: proof_only(texts),
    states: @states,
  }
}

fn Builder.shortest_first(self) -> List<State> {
  claim @is_shortest_first(result)

  var order = List.filled_by(@prefixes.size, state => u16(state))
  order.sort_by(state => @prefixes[state].size)
  order
}

// A prefix falls back on the longest other one that it ends with.
fn Builder.fallbacks(self, shortest_first: [State]) -> List<State> {
  proved require @is_shortest_first(shortest_first)
  claim @are_fallbacks(result)

  var fallbacks = List.filled(@prefixes.size, initial)
  for at, state in shortest_first {
    invariant every done in 0..at { @has_fallback(fallbacks, shortest_first[done]) }

    prefix = @prefixes[state]
    prove every shorter, text in @texts {
      text.size >= prefix.size or @has_fallback(fallbacks, shorter)
    }

    proof fallback_of_a_child(self, state)
    fallbacks[state] = if state == initial or prefix.parent == initial {
      initial
    } else {
      @follow(fallbacks, fallbacks[prefix.parent], prefix.byte)
    }
  }

  fallbacks
}

fn Builder.follow(self, fallbacks: [State], from: State, byte: u8) -> State {
  proved require from < @texts.size
  proved require every state, text in @texts {
    text.size > @texts[from].size or @has_fallback(fallbacks, state)
  }

  claim @texts.get(result) == longest(@states, @texts[from] + [byte])

  var state = from
  loop {
    invariant state < @texts.size and @texts[state].size <= @texts[from].size
    invariant longest(@states, @texts[state] + [byte]) == longest(@states, @texts[from] + [byte])

    proof has_child(self, state, byte)
    proof one_step(self, state, byte)
    if @children.get((state, byte)) is some(child) { return child }
    if state == initial { return initial }
    state = fallbacks[state]
  }
}

// Gives each prefix the marks of all the substrings that it ends with.
fn Builder.all_marks(self, shortest_first: [State], fallbacks: [State]) -> List<Marks> {
  proved require @is_shortest_first(shortest_first) and @are_fallbacks(fallbacks)
  claim result.size == @texts.size
  claim every state, text in @texts { result[state] == marks_at_end(@added, text) }

  var marks = List.filled(@prefixes.size, Marks {})
  for at, state in shortest_first {
    invariant marks.size == @texts.size and marks[initial] == Marks {}
    invariant every done in 0..at {
      marks[shortest_first[done]] == marks_at_end(@added, @texts[shortest_first[done]])
    }

    if state == initial { continue }
    proof longest_has_the_marks(@states, @added, @texts[state][1..])
    prove marks[fallbacks[state]] == marks_at_end(@added, @texts[fallbacks[state]])
    marks[state] = @prefixes[state].marks.with_shorter(marks[fallbacks[state]])
  }

  marks
}

// Most steps are among the short prefixes, which this order keeps close together.
fn Builder.by_marks(self, shortest_first: [State], marks: [Marks]) -> List<State> {
  proved require @is_shortest_first(shortest_first)
  proved require marks.size == @texts.size and marks[initial] == Marks {}
  claim has_every_state(result, @texts.size) and result[0] == initial
  claim are_in_order(result.map(state => marks[state]))

  order = shortest_first.sorted_by(
    state => (marks[state].is_past_ending, marks[state].anywhere, @prefixes[state].size)
  )
  proof sorting_keeps_every_state(shortest_first, order)
  prove any at in 0..order.size { order[at] == initial }
  order
}

// Returns the state that the byte leads to from each one.
fn Builder.column(self, byte: u8, shortest_first: [State], fallbacks: [State]) -> List<State> {
  proved require @is_shortest_first(shortest_first) and @are_fallbacks(fallbacks)
  claim result.size == @texts.size
  claim every state in 0..@texts.size { @leads_on(result, state, byte) }

  var column = List.filled(@prefixes.size, initial)
  for child in 1..@prefixes.size {
    invariant column.size == @texts.size
    invariant every state in 0..@texts.size {
      column[state] == @child_before(u16.wrap(state), byte, child)
    }

    if @prefixes[child].byte == byte { column[@prefixes[child].parent] = u16(child) }
  }

  prove every state, text in @texts {
    if @states.has(text + [byte]) {
      @leads_on(column, state, byte)
    } else {
      column[state] == initial
    }
  } by {
    has_child(self, u16(state), byte)
  }

  for at, state in shortest_first {
    invariant every other, text in @texts {
      @leads_on(column, other, byte)
        or (column[other] == initial and not @states.has(text + [byte]))
    }

    invariant every done in 0..at { @leads_on(column, shortest_first[done], byte) }

    proof one_step(self, state, byte)
    prove state == initial or @leads_on(column, fallbacks[state], byte)
    column[state] = if column[state] == initial { column[fallbacks[state]] } else { column[state] }
  }

  column
}

// How far a scan has come, and the highest state that it has passed through.
pub data Scan { state: State, highest: State = initial }

inline fn Automaton.step(self, state: State, byte: u8) -> State {
  @next[Int(@columns[byte]) + state]
}

pub fn Automaton.scan(self, from: Scan, text: [u8]) -> Scan {
  claim result == @scanned(from, text)

  var state = from.state, highest = from.highest
  for byte in text {
    state = @step(state, byte)
    highest = max(highest, state)
  }

  Scan { state, highest }
}
