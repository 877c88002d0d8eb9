// Finds many substrings at once, at one table lookup for each byte (Aho-Corasick). A state is the
// longest start of a substring that the bytes so far end with.
import ./batch { Span }
import ./endings { EndingId }
import ./ownership { Rank }

pub type State = u16

pub const initial: State = 0
pub const max_states = 1 << 16

// What it means to meet a substring. A state has the marks of all those that it ends with.
pub data Marks {
  anywhere: Rank = 0,  // The last rule that matches a path which contains it.
  at_end: Rank = 0,    // The last that matches a path which ends with it.
  ending: EndingId = 0,
  is_past_ending: Bool = false,  // Whether it's an ending and then a slash.
}

fn Marks.with_shorter(self, shorter: Marks) -> Marks {
  Marks {
    anywhere: max(@anywhere, shorter.anywhere),
    at_end: max(@at_end, shorter.at_end),
    ending: if @ending == 0 { shorter.ending } else { @ending },
    is_past_ending: @is_past_ending or shorter.is_past_ending,
  }
}

// One start of a substring: that of `parent`, and then `byte`.
type Prefix { parent: State, byte: u8, size: Int, marks: Marks = Marks {} }

pub type Builder { prefixes: List<Prefix>, children: Map<(State, u8), State>, state_limit: Int }

pub fn Builder.new(state_limit: Int) -> Builder {
  require state_limit <= max_states

  Builder { prefixes: [Prefix { parent: initial, byte: 0, size: 0 }], children: Map(), state_limit }
}

pub fn Builder.has_room(self, byte_count: Int) -> Bool {
  @prefixes.size + byte_count <= @state_limit
}

// There has to be room for the text.
pub fn Builder.add(edit self, text: [u8], marks: Marks) {
  var state = initial
  for at, byte in text {
    parent = state
    state = @children.get_or_insert_by((parent, byte), () => u16(@prefixes.size))
    if state == @prefixes.size { @prefixes.push(Prefix { parent, byte, size: at + 1 }) }
  }

  @prefixes[state].marks = marks.with_shorter(@prefixes[state].marks)
}

// The states are numbered in the order of their `anywhere` rules. So the highest one that a scan
// passes through has the last rule of all that it met. The exception is that those past an ending
// come after all the others, so the highest also tells whether there was such a one.
pub type Automaton {
  pub readonly marks: List<Marks>,
  next: List<State>,    // A column for each byte that's in a substring, and one for all the others.
  columns: [u32; 256],  // Where each byte's column starts.
}

pub fn Builder.finish(take self) -> Automaton {
  count = @prefixes.size
  shortest_first =
    List.filled_by(count, state => u16(state)).sorted_by(state => @prefixes[state].size)

  // A prefix falls back on the longest other one that it ends with.
  var fallbacks = List.filled(count, initial)
  for state in shortest_first {
    prefix = copy @prefixes[state]
    if prefix.parent == initial { continue }
    fallback = @follow(fallbacks, fallbacks[prefix.parent], prefix.byte)
    fallbacks[state] = fallback
    @prefixes[state].marks = prefix.marks.with_shorter(@prefixes[fallback].marks)
  }

  // Most steps are among the short prefixes, which this stable sort keeps close together.
  numbered = shortest_first.sorted_by(
    state => (@prefixes[state].marks.is_past_ending, @prefixes[state].marks.anywhere)
  )
  var numbers = List.filled(count, initial)
  for number, state in numbered { numbers[state] = u16(number) }

  var columns = [u32(0); 256], size = count
  for prefix in @prefixes[1..] {
    if columns[prefix.byte] == 0 { (columns[prefix.byte], size) = (u32(size), size + count) }
  }

  var next = List.filled(size, initial)
  for (parent, byte), child in @children { next[columns[byte] + numbers[parent]] = numbers[child] }
  links = shortest_first.map(state => (numbers[state], numbers[fallbacks[state]]))
  for start in count..size by count {
    edit column = next[start..start + count]
    for (state, fallback) in links {
      column[state] = if column[state] == initial { column[fallback] } else { column[state] }
    }
  }

  Automaton { marks: numbered.map(state => @prefixes[state].marks), next, columns }
}

fn Builder.follow(self, fallbacks: [State], from: State, byte: u8) -> State {
  var state = from
  loop {
    if @children.get((state, byte)) is some(child) { return child }
    if state == initial { return initial }
    state = fallbacks[state]
  }
}

// How far a scan has come, and the highest state that it has passed through.
pub data Scan { state: State, highest: State = initial }

inline fn Automaton.step(self, scan: Scan, byte: u8) -> Scan {
  state = @next[Int(@columns[byte]) + scan.state]
  Scan { state, highest: max(scan.highest, state) }
}

pub fn Automaton.scan(self, from: Scan, text: [u8]) -> Scan {
  var scan = from
  for byte in text { scan = @step(scan, byte) }
  scan
}

const lanes = 4

// Continues each scan through its span. Each step has to wait for the last one's lookup, so spans
// of about the same size are scanned side by side.
pub fn Automaton.scan_all(self, bytes: [u8], spans: [Span], edit scans: [Scan]) {
  if @marks.size == 1 { return }

  for group in by_size(spans).chunks(lanes) {
    shared = if group.size == lanes { @scan_together(bytes, spans, group, edit scans) } else { 0 }
    for number in group {
      span = spans[number]
      if span.start + shared == span.end { continue }
      scans[number] = @scan(scans[number], bytes[span.start + shared..span.end])
    }
  }
}

// Takes all the group's scans as far as the first one's size class, and returns that.
inline fn Automaton.scan_together(
  self,
  bytes: [u8],
  spans: [Span],
  group: [Size],
  edit scans: [Scan],
) -> Int {
  size = size_class(spans[group[0]])
  a = bytes[spans[group[0]].start..][..size]
  b = bytes[spans[group[1]].start..][..size]
  c = bytes[spans[group[2]].start..][..size]
  d = bytes[spans[group[3]].start..][..size]
  var w = scans[group[0]], x = scans[group[1]], y = scans[group[2]], z = scans[group[3]]
  for at in 0..size {
    (w, x, y, z) = (@step(w, a[at]), @step(x, b[at]), @step(y, c[at]), @step(z, d[at]))
  }

  (scans[group[0]], scans[group[1]], scans[group[2]], scans[group[3]]) = (w, x, y, z)
  size
}

const size_classes = 256

fn size_class(span: Span) -> Int { min(span.end - span.start, size_classes - 1) }

// Returns the positions of the spans that aren't empty, in the order of their size classes.
fn by_size(spans: [Span]) -> List<Size> {
  var places = [0; size_classes]
  for span in spans { places[size_class(span)] += 1 }

  empty_count = places[0]
  var total = 0
  for edit place in places { total += replace(edit place, total) }

  var order = List.filled(spans.size, Size(0))
  for number, span in spans {
    edit place = places[size_class(span)]
    order[place] = number
    place += 1
  }

  order.remove_range(0, empty_count)
  order
}
