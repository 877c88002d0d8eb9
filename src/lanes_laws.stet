// Why scans that run side by side end as they would one at a time. None of this is compiled.
part of substrings

pub proof fn scan_in_two_parts(automaton: Automaton, from: Scan, first: [u8], rest: [u8]) {
  decreases rest.size

  claim automaton.scanned(automaton.scanned(from, first), rest)
    == automaton.scanned(from, first + rest)

  if rest.size > 0 {
    scan_in_two_parts(automaton, from, first, rest[..rest.size - 1])
  }
}

pub proof fn scan_stays_in_range(automaton: Automaton, from: Scan, text: [u8]) {
  require from.state < automaton.marks.size
  decreases text.size

  spec scan = automaton.scanned(from, text)
  claim scan.state < automaton.marks.size
  claim scan.highest == from.highest or from.highest < scan.highest < automaton.marks.size

  if text.last() is some(last) { scan_stays_in_range(automaton, from, text[..text.size - 1]) }
}

spec fn is_group(group: [Size], bytes: [u8], spans: [Span]) -> Bool {
  group.size == lanes
    and every number in group { number < spans.size and spans[number].is_in(bytes) }
}

// As many as `size` of a span's bytes, after the first `skipped`.
spec fn part_of(span: Span, bytes: [u8], skipped: Int, size: Int) -> [u8] {
  if not span.is_in(bytes) or skipped < 0 or size < 0 { return [] }
  bytes[min(span.start + skipped, span.end)..min(span.start + skipped + size, span.end)]
}

type Trail = [[State; lanes]; block_size]

spec fn state_before(trail: Trail, from: [State; lanes], at: Int, lane: Int) -> State {
  require 0 <= at <= block_size, 0 <= lane < lanes

  if at == 0 { from[lane] } else { trail[at - 1][lane] }
}

spec fn Automaton.is_filled(
  self,
  blocks: Blocks,
  from: [State; lanes],
  at: Int,
  lane: Int,
) -> Bool {
  require 0 <= at < block_size, 0 <= lane < lanes

  blocks.trail[at][lane]
    == @step(state_before(blocks.trail, from, at, lane), blocks.texts[lane][at])
}

spec fn Automaton.has_filled(self, blocks: Blocks, from: [State; lanes], steps: Int) -> Bool {
  0 <= steps <= block_size and every at in 0..steps {
    every lane in 0..lanes { @is_filled(blocks, from, at, lane) }
  }
}

spec fn highest_in(trail: Trail, lane: Int, count: Int) -> State {
  if not (0 < count <= block_size and 0 <= lane < lanes) { return initial }
  max(highest_in(trail, lane, count - 1), trail[count - 1][lane])
}

proof fn trail_is_a_scan(
  automaton: Automaton,
  blocks: Blocks,
  states: [State; lanes],
  steps: Int,
  lane: Int,
  from: Scan,
  size: Int,
) {
  require automaton.has_filled(blocks, states, steps), 0 <= lane < lanes, 0 <= size <= steps
  require from.state == states[lane]
  decreases size

  spec scan = automaton.scanned(from, blocks.texts[lane][..size])
  claim scan.state == state_before(blocks.trail, states, size, lane)
  claim scan.highest == max(from.highest, highest_in(blocks.trail, lane, size))

  if size > 0 {
    trail_is_a_scan(automaton, blocks, states, steps, lane, from, size - 1)
  }
}

// How many of the first `end` spans are in the class.
spec fn count_in(spans: [Span], class: Int, end: Int) -> Int {
  claim result >= 0

  if not (0 < end <= spans.size) { return 0 }
  count_in(spans, class, end - 1) + if size_class(spans[end - 1]) == class { 1 } else { 0 }
}

// How many of the first `end` spans are in lower classes.
spec fn count_below(spans: [Span], class: Int, end: Int) -> Int {
  claim result >= 0

  if class <= 0 {
    0
  } else {
    count_below(spans, class - 1, end) + count_in(spans, class - 1, end)
  }
}

spec fn class_start(spans: [Span], class: Int) -> Int { count_below(spans, class, spans.size) }

// Where the sort puts a span.
spec fn place_of(spans: [Span], number: Int) -> Int {
  span = spans.get(number) else return -1
  class = size_class(span)
  class_start(spans, class) + count_in(spans, class, number)
}

proof fn one_more_span(spans: [Span], class: Int, end: Int) {
  require 0 <= end < spans.size, 0 <= class

  claim count_below(spans, class, end + 1)
    == count_below(spans, class, end) + if 0 <= size_class(spans[end]) < class { 1 } else { 0 }

  if class > 0 { one_more_span(spans, class - 1, end) }
}

proof fn every_span_has_a_class(spans: [Span], end: Int) {
  require 0 <= end <= spans.size, every span in spans { span.start <= span.end }

  claim count_below(spans, size_classes, end) == end

  if end > 0 {
    every_span_has_a_class(spans, end - 1)
    one_more_span(spans, size_classes, end - 1)
  }
}

proof fn place_is_in_its_class(spans: [Span], number: Int) {
  require 0 <= number < spans.size, spans[number].start <= spans[number].end

  spec class = size_class(spans[number])
  claim class_start(spans, class) <= place_of(spans, number) < class_start(spans, class + 1)
}

proof fn two_places_differ(spans: [Span], early: Int, late: Int) {
  require 0 <= early < late < spans.size, every span in spans { span.start <= span.end }

  claim place_of(spans, early) != place_of(spans, late)
}

proof fn places_are_apart(spans: [Span]) {
  require every span in spans { span.start <= span.end }

  spec empty_count = count_in(spans, 0, spans.size)
  claim empty_count <= spans.size
  claim every number, span in spans {
    0 <= place_of(spans, number) < spans.size
      and (place_of(spans, number) < empty_count) == (span.start == span.end)
  } by {
    place_is_in_its_class(spans, number)
  }

  claim every late in 0..spans.size {
    every early in 0..late { place_of(spans, early) != place_of(spans, late) }
  } by {
    two_places_differ(spans, early, late)
  }

  every_span_has_a_class(spans, spans.size)
}

proof fn taken_in_its_class(spans: [Span], class: Int, end: Int, place: Int) {
  require 0 <= end <= spans.size
  require 0 <= place - class_start(spans, class) < count_in(spans, class, end)
  decreases end

  claim any number in 0..spans.size { place_of(spans, number) == place }

  if place - class_start(spans, class) < count_in(spans, class, end - 1) {
    taken_in_its_class(spans, class, end - 1, place)
  }
}

proof fn taken_below(spans: [Span], class: Int, place: Int) {
  require 0 <= place < class_start(spans, class)
  decreases class

  claim any number in 0..spans.size { place_of(spans, number) == place }

  if place < class_start(spans, class - 1) {
    taken_below(spans, class - 1, place)
  } else {
    taken_in_its_class(spans, class - 1, spans.size, place)
  }
}

proof fn every_place_is_taken(spans: [Span]) {
  require every span in spans { span.start <= span.end }

  claim every place in 0..spans.size {
    any number in 0..spans.size { place_of(spans, number) == place }
  } by {
    every_span_has_a_class(spans, spans.size)
    taken_below(spans, size_classes, place)
  }
}
