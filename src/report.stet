// What the commands print.
import ./batch { Batch, Span, margin }
import ./ownership { Rank, Rule }
import ./path_list

// A line for each path: the path, a tab, and its owners with spaces between them.
pub fn owners(rules: [Rule], paths: [List<u8>], winners: [Int?]) -> List<u8> {
  require winners.size == paths.size

  var out = List<u8>()
  for at, path in paths {
    path_list.add_name(edit out, path)
    out.push('\t')
    add_owners(edit out, ownership.owners_of(rules, winners[at]))
    out.push('\n')
  }

  out
}

// The quick way to make the same lines. It has the rest of the line after the path, for each rank.
// That runs from `starts[rank]` to the next start, and a margin follows the last.
pub type OwnerColumn { bytes: List<u8>, starts: List<Size> }

pub fn OwnerColumn.new() -> OwnerColumn {
  var column = OwnerColumn { bytes: List.filled(margin, 0), starts: [0] }
  column.add([])  // A path that no rule matches has no owners.
  column
}

// Adds the owners of the next rule.
pub fn OwnerColumn.add(edit self, names: [List<u8>]) {
  @bytes.truncate(@bytes.size - margin)
  @bytes.push('\t')
  add_owners(edit @bytes, names)
  @bytes.push('\n')
  @starts.push(@bytes.size)
  @bytes.grow_by(margin, 0)
}

fn OwnerColumn.span(self, winner: Rank) -> Span {
  Span { start: @starts[winner], end: @starts[Int(winner) + 1] }
}

// Returns the buffer, with a line for each path in place of what it had.
pub fn OwnerColumn.lines(self, paths: Batch, winners: [Rank], take buffer: List<u8>) -> List<u8> {
  require winners.size == paths.spans.size

  var out = buffer
  out.clear()
  if not paths.needs_quotes {
    return @unquoted_lines(paths.bytes, paths.spans, winners, out)
  }

  for number, path in paths.spans {
    path_list.add_name(edit out, path.within(paths.bytes))
    out.extend(@span(winners[number]).within(@bytes))
  }

  out
}

simd fn OwnerColumn.unquoted_lines(
  self,
  bytes: [u8],
  paths: [Span],
  winners: [Rank],
  take empty: List<u8>,
) -> List<u8> {
  require winners.size == paths.size

  // Rounding up lets the buffer fit the next batch too.
  var out = empty
  size = paths.sum(path => path.size()) + winners.sum(winner => @span(winner).size())
  out.reserve_exact((size + margin).round_up(32 * 1024))
  for number, path in paths {
    put<128>(edit out, bytes, path)
    put<64>(edit out, @bytes, @span(winners[number]))
  }

  out
}

// Copying a fixed number of bytes and dropping the excess takes no branch that depends on the size.
inline fn put<usual_size>(edit out: List<u8>, from: [u8], span: Span) {
  if span.size() > usual_size { return out.extend(span.within(from)) }

  end = out.size + span.size()
  out.extend(from[span.start..span.start + usual_size])
  out.truncate(end)
}

fn add_owners(edit out: List<u8>, names: [List<u8>]) {
  for at, name in names {
    if at > 0 { out.push(' ') }
    path_list.add_name(edit out, name)
  }
}

// Lists the paths at the positions in `differing`, each with both answers, and then gives a count.
pub fn agreement(
  rules: [Rule],
  paths: [List<u8>],
  scanned: [Int?],
  compiled: [Int?],
  differing: [Int],
) -> List<u8> {
  var out = List<u8>()
  for at in differing {
    path_list.add_name(edit out, paths[at])
    out.extend("\tscan: ")
    add_answer(edit out, rules, scanned[at])
    out.extend("\tcompiled: ")
    add_answer(edit out, rules, compiled[at])
    out.push('\n')
  }

  out.extend("{rules.size.with_noun("rule", "rules")}, {paths.size.with_noun("path", "paths")}, ")
  out.extend("{differing.size.with_noun("difference", "differences")}\n")
  out
}

fn add_answer(edit out: List<u8>, rules: [Rule], winner: Int?) {
  rule = rules[winner else return out.extend("no rule")]
  if rule.owners.is_empty() { out.extend("no owners") } else { add_owners(edit out, rule.owners) }
  out.extend(" (line {rule.line_number})")
}
