// The quick way to print `who`'s lines, which copies each path and its owners by vectors.
import ./batch { Batch, Span, margin }
import ./ownership { Rule }
import ./quoting
import ./ranking { Rank }
import ./who_report { listing, rest_of_line }

// The rest of the line after the path, for each rank. That runs from `starts[rank]` to the next
// start, and a margin follows the last.
pub type OwnerColumn {
  bytes: List<u8>,
  starts: List<Size>,
  pub readonly rules: ProofOnly<List<Rule>>,
}
  claim @starts.size == @rules.size + 2 and @starts.last() == @bytes.size - margin
  claim every rank in 0..@rules.size + 1 {
    @starts[rank] <= @starts[rank + 1] <= @bytes.size - margin
      and @bytes[@starts[rank]..@starts[rank + 1]] == rest_of_line(@rules, rank - 1)
  }

pub fn OwnerColumn.new() -> OwnerColumn {
  claim result.rules.is_empty()

  var bytes = copy "\t\n".bytes
  starts: List<Size> = [0, bytes.size]
  bytes.grow_by(margin, 0)
  OwnerColumn { bytes, starts, rules: proof_only([]) }
}

// Adds the owners of the next rule.
pub fn OwnerColumn.add(edit self, rule: Rule) {
  claim @rules == old @rules + [rule]

  @bytes.truncate(@bytes.size - margin)
  @bytes.push('\t')
  who_report.add_owners(edit @bytes, rule.owners)
  @bytes.push('\n')
  @starts.push(@bytes.size)
  @bytes.grow_by(margin, 0)
  @rules = proof_only(@rules + [rule])
}

fn OwnerColumn.span(self, winner: Rank) -> Span {
  claim result.has_margin(@bytes)
  claim result.text(@bytes) == rest_of_line(@rules, ranking.position_of(winner))

  Span { start: @starts[winner], end: @starts[Int(winner) + 1] }
}

// Returns the buffer, with a line for each path in place of what it had.
pub fn OwnerColumn.lines(self, paths: Batch, winners: [Rank], take buffer: List<u8>) -> List<u8> {
  require winners.size == paths.spans.size
  claim result == listing(@rules, paths.texts(), ranking.positions_of(winners), winners.size)

  var out = buffer
  out.clear()
  if not paths.needs_quotes {
    return @unquoted_lines(paths.bytes, paths.spans, winners, out)
  }

  for number, path in paths.spans {
    quoting.add_printed(edit out, path.within(paths.bytes))
    out.extend(@span(winners[number]).within(@bytes))
  }

  out
}

simd fn OwnerColumn.unquoted_lines(
  self,
  bytes: [u8],
  paths: [Span],
  winners: [Rank],
  take empty: List<u8>,
) -> List<u8> {
  require winners.size == paths.size

  spec texts = paths.map(path => path.text(bytes))
  spec positions = ranking.positions_of(winners)
  proved require empty.is_empty()
  proved require every path in paths {
    path.has_margin(bytes) and quoting.is_printable(path.text(bytes))
  }

  claim result == listing(@rules, texts, positions, paths.size)

  // Rounding up lets the buffer fit the next batch too.
  var out = empty
  size = paths.sum(path => path.size()) + winners.sum(winner => @span(winner).size())
  out.reserve_exact((size + margin).round_up(32 * 1024))
  for number, path in paths {
    invariant out == listing(@rules, texts, positions, number)

    put<128>(edit out, bytes, path)
    put<64>(edit out, @bytes, @span(winners[number]))
  }

  out
}

// Copying a fixed number of bytes and dropping the excess takes no branch that depends on the size.
inline fn put<usual_size>(edit out: List<u8>, from: [u8], span: Span) {
  proved require span.is_in(from) and span.start + usual_size <= from.size
  claim never panics
  claim out == old out + span.text(from)

  if span.size() > usual_size { return out.extend(span.within(from)) }

  end = out.size + span.size()
  out.extend(from[span.start..span.start + usual_size])
  out.truncate(end)
}
