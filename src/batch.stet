// Many paths in one buffer, so that none of them needs an allocation.
import masks
import ./quoting

// A buffer has this many spare bytes at each end, so that a whole vector can be read near any path.
pub const margin = 128

pub data Span { start: Size, end: Size }

pub fn Span.size(self) -> Int { @end - @start }

pub fn Span.within(self, bytes: [u8]) -> [u8] { bytes[@start..@end] }

pub spec fn Span.is_in(self, bytes: [u8]) -> Bool { @start <= @end <= bytes.size }

// Whether the span is in the buffer, and a margin follows it.
pub spec fn Span.has_margin(self, bytes: [u8]) -> Bool { @start <= @end <= bytes.size - margin }

// Whether each span has a margin on both sides.
pub spec fn have_margins(bytes: [u8], spans: [Span]) -> Bool {
  every span in spans { span.start >= margin and span.has_margin(bytes) }
}

pub spec fn Span.text(self, bytes: [u8]) -> [u8] {
  if @is_in(bytes) { bytes[@start..@end] } else { [] }
}

pub type Batch {
  pub readonly bytes: List<u8>,
  pub readonly spans: List<Span>,
  pub readonly needs_quotes: Bool,  // False if every path can be printed as it is.
}
  claim are_paths(@bytes, @spans, @needs_quotes) and have_margins(@bytes, @spans)

pub spec fn Batch.texts(self) -> [[u8]] { @spans.map(span => span.text(@bytes)) }

pub spec fn are_paths(bytes: [u8], spans: [Span], needs_quotes: Bool) -> Bool {
  every span in spans {
    span.is_in(bytes) and (needs_quotes or quoting.is_printable(span.text(bytes)))
  }
}

pub fn Batch.new(take bytes: List<u8>, take spans: List<Span>, needs_quotes: Bool) -> Batch {
  proved require are_paths(bytes, spans, needs_quotes) and have_margins(bytes, spans)

  Batch { bytes, spans, needs_quotes }
}

pub fn Batch.into_buffer(take self) -> List<u8> { take @bytes }

pub fn Batch.of(paths: [List<u8>]) -> Batch {
  claim result.texts() == paths

  var bytes = List.filled(margin, u8(0)), spans = List<Span>()
  for count, path in paths {
    invariant spans.size == count and bytes.size >= margin
    invariant every at, span in spans { span.is_in(bytes) and span.text(bytes) == paths[at] }

    spans.push(Span { start: bytes.size, end: bytes.size + path.size })
    bytes.extend(path)
  }

  bytes.grow_by(margin, 0)
  Batch { bytes, spans, needs_quotes: true }
}

pub fn Batch.paths(self) -> List<List<u8>> {
  claim result == @texts()

  @spans.map(span => copy span.within(@bytes))
}

// The functions below work on a buffer that has margins. Short names take them no branches.

// Has a bit for each of the 64 bytes from `at` that's a slash.
pub inline fn slashes_at(bytes: [u8], at: Size) -> u64 {
  proved require at + 64 <= bytes.size
  claim every k in 0..64 { has_bit(result, k) == (bytes[at + k] == '/') }

  block = bytes[at..at + 64]
  masks.bitmask_x64(k => block[k] == '/')
}

// Returns where the path's last name starts.
pub inline fn file_name_start(bytes: [u8], path: Span) -> Size {
  proved require path.start >= margin and path.is_in(bytes)
  claim path.start <= result <= path.end and (result == path.start or bytes[result - 1] == '/')
  claim every at in result..path.end { bytes[at] != '/' }

  slashes = slashes_at(bytes, path.end - 64)

  if (slashes != 0) | (path.end - path.start <= 64) {
    return max(path.end - slashes.leading_zeros(), path.start)
  }

  path.start + 1 + (bytes[path.start..path.end].find_last('/') else -1)
}

// Whether two spans have the same bytes.
pub inline fn are_alike(a_bytes: [u8], a: Span, b_bytes: [u8], b: Span) -> Bool {
  proved require a.has_margin(a_bytes) and b.has_margin(b_bytes)
  claim result == (a.text(a_bytes) == b.text(b_bytes))

  (a_block, b_block) = (a_bytes[a.start..a.start + 64], b_bytes[b.start..b.start + 64])
  common = masks.first_set_bit(~masks.bitmask_x64(k => a_block[k] == b_block[k]))
  if min(common + 1, a.size()) <= 64 { return (a.size() == b.size()) & (common >= a.size()) }

  a.within(a_bytes) == b.within(b_bytes)
}
