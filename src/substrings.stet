// Finds many substrings at once, at one table lookup for each byte (Aho-Corasick). A state is the
// longest start of a substring that the bytes so far end with.
import ./batch { Span }
import ./endings { EndingId }
import ./ownership { Rank }

pub type State = u16

pub const initial: State = 0
pub const max_states = 1 << 16

// What it means to meet a substring. A state has the marks of all those that it ends with.
pub data Marks {
  anywhere: Rank = 0,  // The last rule that matches a path which contains it.
  at_end: Rank = 0,    // The last that matches a path which ends with it.
  ending: EndingId = 0,
  is_past_ending: Bool = false,  // Whether it's an ending and then a slash.
}

fn Marks.with_shorter(self, shorter: Marks) -> Marks {
  Marks {
    anywhere: max(@anywhere, shorter.anywhere),
    at_end: max(@at_end, shorter.at_end),
    ending: if @ending == 0 { shorter.ending } else { @ending },
    is_past_ending: @is_past_ending or shorter.is_past_ending,
  }
}

// One start of a substring: that of `parent`, and then `byte`.
type Prefix { parent: State, byte: u8, size: Int, marks: Marks = Marks {} }

pub type Builder { prefixes: List<Prefix>, children: Map<(State, u8), State>, state_limit: Int }

pub fn Builder.new(state_limit: Int) -> Builder {
  require state_limit <= max_states

  Builder { prefixes: [Prefix { parent: initial, byte: 0, size: 0 }], children: Map(), state_limit }
}

pub fn Builder.has_room(self, byte_count: Int) -> Bool {
  @prefixes.size + byte_count <= @state_limit
}

// There has to be room for the text.
pub fn Builder.add(edit self, text: [u8], marks: Marks) {
  var state = initial
  for at, byte in text {
    parent = state
    state = @children.get_or_insert_by((parent, byte), () => u16(@prefixes.size))
    if state == @prefixes.size { @prefixes.push(Prefix { parent, byte, size: at + 1 }) }
  }

  @prefixes[state].marks = marks.with_shorter(@prefixes[state].marks)
}

// The states are numbered in the order of their `anywhere` rules. So the highest one that a scan
// passes through has the last rule of all that it met. The exception is that those past an ending
// come after all the others, so the highest also tells whether there was such a one.
pub type Automaton {
  pub readonly marks: List<Marks>,
  next: List<State>,    // A column for each byte that's in a substring, and one for all the others.
  columns: [u32; 256],  // Where each byte's column starts.
} where every byte in 0..256 { columns[byte] + max_states <= next.size }

pub fn Builder.finish(take self) -> Automaton {
  count = @prefixes.size
  shortest_first =
    List.filled_by(count, state => u16(state)).sorted_by(state => @prefixes[state].size)

  // A prefix falls back on the longest other one that it ends with.
  var fallbacks = List.filled(count, initial)
  for state in shortest_first {
    prefix = copy @prefixes[state]
    if prefix.parent == initial { continue }
    fallback = @follow(fallbacks, fallbacks[prefix.parent], prefix.byte)
    fallbacks[state] = fallback
    @prefixes[state].marks = prefix.marks.with_shorter(@prefixes[fallback].marks)
  }

  // Most steps are among the short prefixes, which this stable sort keeps close together.
  numbered = shortest_first.sorted_by(
    state => (@prefixes[state].marks.is_past_ending, @prefixes[state].marks.anywhere)
  )
  var numbers = List.filled(count, initial)
  for number, state in numbered { numbers[state] = u16(number) }

  var columns = [u32(0); 256], size = count
  for prefix in @prefixes[1..] {
    if columns[prefix.byte] == 0 { (columns[prefix.byte], size) = (u32(size), size + count) }
  }

  // The last column has room for any u16, which spares each step a bounds check.
  var next = List.filled(size - count + max_states, initial)
  for (parent, byte), child in @children { next[columns[byte] + numbers[parent]] = numbers[child] }
  links = shortest_first.map(state => (numbers[state], numbers[fallbacks[state]]))
  for start in count..size by count {
    edit column = next[start..start + count]
    for (state, fallback) in links {
      column[state] = if column[state] == initial { column[fallback] } else { column[state] }
    }
  }

  Automaton { marks: numbered.map(state => @prefixes[state].marks), next, columns }
}

fn Builder.follow(self, fallbacks: [State], from: State, byte: u8) -> State {
  var state = from
  loop {
    if @children.get((state, byte)) is some(child) { return child }
    if state == initial { return initial }
    state = fallbacks[state]
  }
}

// How far a scan has come, and the highest state that it has passed through.
pub data Scan { state: State, highest: State = initial }

inline fn Automaton.step(self, state: State, byte: u8) -> State {
  @next[Int(@columns[byte]) + state]
}

pub fn Automaton.scan(self, from: Scan, text: [u8]) -> Scan {
  var state = from.state, highest = from.highest
  for byte in text {
    state = @step(state, byte)
    highest = max(highest, state)
  }

  Scan { state, highest }
}

const lanes = 16
const block_size = 64

// The next bytes of several spans, and the states that they lead through.
type Blocks {
  texts: [[u8; block_size]; lanes] = [[0; block_size]; lanes],
  trail: [[State; lanes]; block_size] = [[initial; lanes]; block_size],
}

// Continues each scan through its span, which a margin has to follow. Each step has to wait for the
// last one's lookup, so spans of about the same size are scanned side by side.
pub simd fn Automaton.scan_all(self, bytes: [u8], spans: [Span], edit scans: [Scan]) {
  if @marks.size == 1 { return }

  var blocks = Blocks {}
  order = by_size(spans)
  for first in 0..order.size by lanes {
    group = order[first..first + lanes]
    var done = 0
    while @scan_blocks(edit blocks, bytes, spans, group, done, edit scans) { done += block_size }
  }
}

// Scans a block of each span in the group, after the bytes that are done. Returns whether there
// may be more.
inline fn Automaton.scan_blocks(
  self,
  edit blocks: Blocks,
  bytes: [u8],
  spans: [Span],
  group: [Size],
  done: Int,
  edit scans: [Scan],
) -> Bool {
  var sizes = [u16(0); lanes], states = [initial; lanes], steps: u16 = 0
  for lane in 0..lanes {
    span = spans[group[lane]]
    start = min(span.start + done, span.end)
    blocks.texts[lane].copy_from(bytes[start..start + block_size])
    sizes[lane] = u16(min(span.end - start, block_size))
    states[lane] = scans[group[lane]].state
    steps = max(steps, sizes[lane])
  }

  // A shorter span runs on past its end, and those steps are then left out.
  @fill_trail(edit blocks, states, steps)
  var highest = [initial; lanes]
  for at in 0..steps {
    for lane in 0..lanes {
      highest[lane] =
        max(highest[lane], if at < sizes[lane] { blocks.trail[at][lane] } else { initial })
    }
  }

  for lane in 0..lanes {
    if sizes[lane] == 0 { continue }
    edit scan = scans[group[lane]]
    scan.state = blocks.trail[sizes[lane] - 1][lane]
    scan.highest = max(scan.highest, highest[lane])
  }

  steps == block_size
}

fn Automaton.fill_trail(self, edit blocks: Blocks, from: [State; lanes], steps: Int) {
  require 0 <= steps <= block_size

  var states = from
  for at in 0..steps {
    for lane in 0..lanes {
      states[lane] = @step(states[lane], blocks.texts[lane][at])
      blocks.trail[at][lane] = states[lane]
    }
  }
}

const size_classes = 128

fn size_class(span: Span) -> Int { min(span.size(), size_classes - 1) }

// Returns the positions of the spans that aren't empty, in the order of their size classes. The
// last is repeated to fill its group.
fn by_size(spans: [Span]) -> List<Size> {
  var places = [0; size_classes]
  for span in spans { places[size_class(span)] += 1 }

  empty_count = places[0]
  var total = 0
  for edit place in places { total += replace(edit place, total) }

  var order = List.filled(spans.size, Size(0))
  for number, span in spans {
    edit place = places[size_class(span)]
    order[place] = number
    place += 1
  }

  order.remove_range(0, empty_count)
  if order.last() is some(last) { order.grow_to(order.size.round_up(lanes), last) }
  order
}
