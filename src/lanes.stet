// Runs many scans of the automaton side by side.
part of substrings

const lanes = 16
const block_size = 64

// The next bytes of several spans, and the states that they lead through.
type Blocks {
  texts: [[u8; block_size]; lanes] = [[0; block_size]; lanes],
  trail: [[State; lanes]; block_size] = [[initial; lanes]; block_size],
}

// Continues each scan through its span, which a margin has to follow. Each step has to wait for the
// last one's lookup, so spans of about the same size are scanned side by side.
pub simd fn Automaton.scan_all(self, bytes: [u8], spans: [Span], edit scans: [Scan]) {
  spec given = old scans
  proved require scans.size == spans.size and every span in spans { span.has_margin(bytes) }
  proved require every scan in scans { scan.state < @marks.size }
  claim never panics
  claim scans.size == given.size
  claim every at, span in spans { scans[at] == @scanned(given[at], span.text(bytes)) }

  if @marks.size == 1 {
    prove every at, span in spans { @scanned(scans[at], span.text(bytes)) == scans[at] } by {
      scan_stays_in_range(self, scans[at], span.text(bytes))
    }

    return
  }

  var blocks = Blocks {}
  order = by_size(spans)
  for first in 0..order.size by lanes {
    invariant scans.size == given.size and first % lanes == 0
    invariant every at, number in order {
      if at < first {
        scans[number] == @scanned(given[number], spans[number].text(bytes))
      } else {
        scans[number] == given[number]
      }
    }

    invariant every at, span in spans { span.start < span.end or scans[at] == given[at] }

    @scan_group(edit blocks, bytes, spans, order[first..first + lanes], edit scans)
  }
}

inline fn Automaton.scan_group(
  self,
  edit blocks: Blocks,
  bytes: [u8],
  spans: [Span],
  group: [Size],
  edit scans: [Scan],
) {
  spec given = old scans
  proved require is_group(group, bytes, spans) and scans.size == spans.size
  claim scans.size == given.size
  claim every at, span in spans {
    scans[at] == if group.has(at) { @scanned(given[at], span.text(bytes)) } else { given[at] }
  }

  var done = 0
  loop {
    invariant done >= 0 and scans.size == given.size
    invariant every at, span in spans {
      scans[at]
        == if group.has(at) {
          @scanned(given[at], part_of(span, bytes, 0, done))
        } else {
          given[at]
        }
    }

    has_more = @scan_blocks(edit blocks, bytes, spans, group, done, edit scans)

    if not has_more { return }
    done += block_size
  }
}

// Scans a block of each span in the group, after the bytes that are done. Returns whether there
// may be more.
inline fn Automaton.scan_blocks(
  self,
  edit blocks: Blocks,
  bytes: [u8],
  spans: [Span],
  group: [Size],
  done: Int,
  edit scans: [Scan],
) -> Bool {
  spec given = old scans
  proved require is_group(group, bytes, spans) and scans.size == spans.size and done >= 0
  claim scans.size == given.size
  claim every at, span in spans {
    scans[at]
      == if group.has(at) {
        @scanned(given[at], part_of(span, bytes, done, block_size))
      } else {
        given[at]
      }
  }

  claim result or every number in group { spans[number].size() < done + block_size }

  var sizes = [u16(0); lanes], states = [initial; lanes], steps: u16 = 0
  for lane in 0..lanes {
    invariant every ready in 0..lane {
      sizes[ready] <= steps
        and states[ready] == scans[group[ready]].state
        and blocks.texts[ready][..sizes[ready]]
          == part_of(spans[group[ready]], bytes, done, block_size)
    }

    span = spans[group[lane]]
    start = min(span.start + done, span.end)
    blocks.texts[lane].copy_from(bytes[start..start + block_size])
    sizes[lane] = u16(min(span.end - start, block_size))
    states[lane] = scans[group[lane]].state
    steps = max(steps, sizes[lane])
  }

  // A shorter span runs on past its end, and those steps are then left out.
  @fill_trail(edit blocks, states, steps)
  highest = highest_states(blocks.trail, sizes, steps)
  spec targets = spans.map(span => part_of(span, bytes, done, block_size))
  for lane in 0..lanes {
    invariant every at in 0..spans.size {
      scans[at] == if group[..lane].has(at) { @scanned(given[at], targets[at]) } else { given[at] }
    }

    proof trail_is_a_scan(self, blocks, states, steps, lane, given[group[lane]], sizes[lane])
    if sizes[lane] == 0 { continue }
    edit scan = scans[group[lane]]
    scan.state = blocks.trail[sizes[lane] - 1][lane]
    scan.highest = max(scan.highest, highest[lane])
  }

  steps == block_size
}

fn Automaton.fill_trail(self, edit blocks: Blocks, from: [State; lanes], steps: Int) {
  require 0 <= steps <= block_size
  claim blocks.texts == old blocks.texts and @has_filled(blocks, from, steps)

  var states = from
  for at in 0..steps {
    invariant every lane in 0..lanes { states[lane] == state_before(blocks.trail, from, at, lane) }

    for lane in 0..lanes {
      invariant every ready in 0..lane {
        states[ready] == blocks.trail[at][ready] and @is_filled(blocks, from, at, ready)
      }

      states[lane] = @step(states[lane], blocks.texts[lane][at])
      blocks.trail[at][lane] = states[lane]
    }
  }
}

inline fn highest_states(
  trail: [[State; lanes]; block_size],
  sizes: [u16; lanes],
  steps: u16,
) -> [State; lanes] {
  claim every lane in 0..lanes {
    result[lane] == highest_in(trail, lane, min(sizes[lane], steps))
  }

  var highest = [initial; lanes]
  for at in 0..steps {
    for lane in 0..lanes {
      highest[lane] = max(highest[lane], if at < sizes[lane] { trail[at][lane] } else { initial })
    }
  }

  highest
}

const size_classes = 128

fn size_class(span: Span) -> Int { min(span.size(), size_classes - 1) }

// Returns the positions of the spans that aren't empty, in the order of their size classes. The
// last is repeated to fill its group.
fn by_size(spans: [Span]) -> List<Size> {
  proved require every span in spans { span.start <= span.end }
  claim result.size % lanes == 0
  claim every number in result {
    number < spans.size and spans[number].start < spans[number].end
  }

  claim every number, span in spans { span.start == span.end or result.has(number) }
  claim every later in 0..result.size {
    every at in 0..later { result[at] != result[later] or at / lanes == later / lanes }
  }

  var (order, empty_count) = sorted_by_class(spans)
  order.remove_range(0, empty_count)

  if order.last() is some(last) { order.grow_to(order.size.round_up(lanes), last) }

  order
}

// A counting sort. Returns the position of every span, and how many of them are empty.
inline fn sorted_by_class(spans: [Span]) -> (List<Size>, Int) {
  proved require every span in spans { span.start <= span.end }
  claim result.0.size == spans.size and 0 <= result.1 <= spans.size
  claim every at, number in result.0 { number < spans.size and place_of(spans, number) == at }
  claim every number, span in spans {
    result.0.get(place_of(spans, number)) == number
      and (place_of(spans, number) < result.1) == (span.start == span.end)
  }

  var places = [0; size_classes]
  for span in spans { places[size_class(span)] += 1 }

  empty_count = places[0]
  var total = 0
  for done, edit place in places {
    invariant total == class_start(spans, done)
    invariant every class in 0..size_classes {
      places[class]
        == if class < done { class_start(spans, class) } else { count_in(spans, class, spans.size) }
    }

    total += replace(edit place, total)
  }

  proof places_are_apart(spans)
  var order = List.filled(spans.size, Size(0))
  for number, span in spans {
    invariant every class in 0..size_classes {
      places[class] == class_start(spans, class) + count_in(spans, class, number)
    }

    invariant every done in 0..number { order[place_of(spans, done)] == done }

    edit place = places[size_class(span)]
    order[place] = number
    place += 1
  }

  proof every_place_is_taken(spans)
  (order, empty_count)
}
