// Many paths in one buffer, so that none of them needs an allocation.

// A buffer has this many spare bytes at each end, so that a whole vector can be read near any path.
pub const margin = 128

pub data Span { start: Size, end: Size }

pub data Batch {
  bytes: List<u8>,
  spans: List<Span>,
  needs_quotes: Bool,  // False if every path can be printed as it is.
}

pub fn Batch.of(paths: [List<u8>]) -> Batch {
  var bytes = List.filled(margin, u8(0)), spans = List<Span>()
  for path in paths {
    spans.push(Span { start: bytes.size, end: bytes.size + path.size })
    bytes.extend(path)
  }

  bytes.grow_by(margin, 0)
  Batch { bytes, spans, needs_quotes: true }
}

pub fn Batch.paths(self) -> List<List<u8>> { @spans.map(span => copy @bytes[span.start..span.end]) }
