// Many paths in one buffer, so that none of them needs an allocation.
import hint
import masks

// A buffer has this many spare bytes at each end, so that a whole vector can be read near any path.
pub const margin = 128

pub data Span { start: Size, end: Size }

pub fn Span.size(self) -> Int { @end - @start }

pub data Batch {
  bytes: List<u8>,
  spans: List<Span>,
  needs_quotes: Bool,  // False if every path can be printed as it is.
}

pub fn Batch.of(paths: [List<u8>]) -> Batch {
  var bytes = List.filled(margin, u8(0)), spans = List<Span>()
  for path in paths {
    spans.push(Span { start: bytes.size, end: bytes.size + path.size })
    bytes.extend(path)
  }

  bytes.grow_by(margin, 0)
  Batch { bytes, spans, needs_quotes: true }
}

// Makes batches of about the size that a path list is read in.
pub fn split(paths: [List<u8>]) -> List<Batch> { paths.chunks(2048).map(Batch.of) }

pub fn Batch.paths(self) -> List<List<u8>> { @spans.map(span => copy @bytes[span.start..span.end]) }

// The functions below work on a buffer that has margins. Short names take them no branches.

// Returns the size of the name at `at`, which a slash has to follow.
pub inline fn directory_name_size(bytes: [u8], at: Size) -> Size {
  block = bytes[at..at + 64]
  slashes = masks.bitmask_x64(k => block[k] == '/')
  if slashes != 0 { return masks.first_set_bit(slashes) }

  hint.cold_path()
  bytes[at..].find_or_end('/')
}

// Returns where the path's last name starts.
pub inline fn file_name_start(bytes: [u8], path: Span) -> Size {
  block = bytes[path.end - 64..path.end]
  slashes = masks.bitmask_x64(k => block[k] == '/')
  if (slashes != 0) | (path.end - path.start <= 64) {
    return max(path.end - slashes.leading_zeros(), path.start)
  }

  hint.cold_path()
  path.start + 1 + (bytes[path.start..path.end].find_last('/') else -1)
}

// Returns how many of the `size` bytes from `a_at` and from `b_at` are alike before one differs.
pub inline fn common_size(a: [u8], a_at: Size, b: [u8], b_at: Size, size: Size) -> Size {
  (a_block, b_block) = (a[a_at..a_at + 64], b[b_at..b_at + 64])
  common = masks.first_set_bit(~masks.bitmask_x64(k => a_block[k] == b_block[k]))
  if min(common + 1, size) <= 64 { return min(common, size) }

  hint.cold_path()
  a[a_at..a_at + size].common_prefix(b[b_at..b_at + size]).size
}
