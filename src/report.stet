// What the commands print.
import ./audit { Audit, Standing }
import ./batch { Batch, Span, margin }
import ./comparison { Outcome }
import ./ownership { Rule }
import ./quoting
import ./ranking { Rank }
import ./rule_labels { Label }
import ./sequential

// What `who` has to print for these paths.
pub spec fn right_listing(rules: [Rule], paths: [[u8]]) -> [u8] {
  listing(rules, paths, sequential.right_winners(rules, paths), paths.size)
}

// A line for each path: the path, a tab, and its winning rule's owners with spaces between them.
pub spec fn listing(rules: [Rule], paths: [[u8]], winners: [Int?], count: Int) -> [u8] {
  if not (0 < count <= min(paths.size, winners.size)) { return [] }

  listing(rules, paths, winners, count - 1)
    + quoting.printed(paths[count - 1])
    + rest_of_line(rules, winners[count - 1])
}

// A path that no rule matches has no owners.
spec fn rest_of_line(rules: [Rule], winner: Int?) -> [u8] {
  if winner is some(at) and rules.get(at) is some(rule) { return tabbed(rule.owners) }
  "\t\n"
}

spec fn tabbed(names: [[u8]]) -> [u8] { "\t".bytes + spaced(names) + "\n".bytes }

spec fn spaced(names: [[u8]]) -> [u8] {
  last = names.last() else return []
  if names.size == 1 { return quoting.printed(last) }
  spaced(names[..names.size - 1]) + " ".bytes + quoting.printed(last)
}

pub fn owners(rules: [Rule], paths: [List<u8>], winners: [Int?]) -> List<u8> {
  require winners.size == paths.size
  claim result == listing(rules, paths, winners, paths.size)

  var out = List<u8>()
  for at, path in paths {
    invariant out == listing(rules, paths, winners, at)

    quoting.add_printed(edit out, path)
    out.push('\t')
    add_owners(edit out, ownership.owners_of(rules, winners[at]))
    out.push('\n')
  }

  out
}

// The quick way to make the same lines. It has the rest of the line after the path, for each rank.
// That runs from `starts[rank]` to the next start, and a margin follows the last.
pub type OwnerColumn {
  bytes: List<u8>,
  starts: List<Size>,
  pub readonly rules: ProofOnly<List<Rule>>,
}
  claim @starts.size == @rules.size + 2 and @starts.last() == @bytes.size - margin
  claim every rank in 0..@rules.size + 1 {
    @starts[rank] <= @starts[rank + 1] <= @bytes.size - margin
      and @bytes[@starts[rank]..@starts[rank + 1]] == rest_of_line(@rules, rank - 1)
  }

pub fn OwnerColumn.new() -> OwnerColumn {
  claim result.rules.is_empty()

  var bytes = copy "\t\n".bytes
  starts: List<Size> = [0, bytes.size]
  bytes.grow_by(margin, 0)
  OwnerColumn { bytes, starts, rules: proof_only([]) }
}

// Adds the owners of the next rule.
pub fn OwnerColumn.add(edit self, rule: Rule) {
  claim @rules == old @rules + [rule]

  @bytes.truncate(@bytes.size - margin)
  @bytes.push('\t')
  add_owners(edit @bytes, rule.owners)
  @bytes.push('\n')
  @starts.push(@bytes.size)
  @bytes.grow_by(margin, 0)
  @rules = proof_only(@rules + [rule])
}

fn OwnerColumn.span(self, winner: Rank) -> Span {
  claim result.has_margin(@bytes)
  claim result.text(@bytes) == rest_of_line(@rules, ranking.position_of(winner))

  Span { start: @starts[winner], end: @starts[Int(winner) + 1] }
}

// Returns the buffer, with a line for each path in place of what it had.
pub fn OwnerColumn.lines(self, paths: Batch, winners: [Rank], take buffer: List<u8>) -> List<u8> {
  require winners.size == paths.spans.size
  claim result == listing(@rules, paths.texts(), ranking.positions_of(winners), winners.size)

  var out = buffer
  out.clear()
  if not paths.needs_quotes {
    return @unquoted_lines(paths.bytes, paths.spans, winners, out)
  }

  for number, path in paths.spans {
    quoting.add_printed(edit out, path.within(paths.bytes))
    out.extend(@span(winners[number]).within(@bytes))
  }

  out
}

simd fn OwnerColumn.unquoted_lines(
  self,
  bytes: [u8],
  paths: [Span],
  winners: [Rank],
  take empty: List<u8>,
) -> List<u8> {
  require winners.size == paths.size

  spec texts = paths.map(path => path.text(bytes))
  spec positions = ranking.positions_of(winners)
  proved require empty.is_empty()
  proved require every path in paths {
    path.has_margin(bytes) and quoting.is_printable(path.text(bytes))
  }

  claim result == listing(@rules, texts, positions, paths.size)

  // Rounding up lets the buffer fit the next batch too.
  var out = empty
  size = paths.sum(path => path.size()) + winners.sum(winner => @span(winner).size())
  out.reserve_exact((size + margin).round_up(32 * 1024))
  for number, path in paths {
    invariant out == listing(@rules, texts, positions, number)

    put<128>(edit out, bytes, path)
    put<64>(edit out, @bytes, @span(winners[number]))
  }

  out
}

// Copying a fixed number of bytes and dropping the excess takes no branch that depends on the size.
inline fn put<usual_size>(edit out: List<u8>, from: [u8], span: Span) {
  proved require span.is_in(from) and span.start + usual_size <= from.size
  claim never panics
  claim out == old out + span.text(from)

  if span.size() > usual_size { return out.extend(span.within(from)) }

  end = out.size + span.size()
  out.extend(from[span.start..span.start + usual_size])
  out.truncate(end)
}

fn add_owners(edit out: List<u8>, names: [List<u8>]) {
  claim out == old out + spaced(names)

  for at, name in names {
    if at > 0 { out.push(' ') }
    quoting.add_printed(edit out, name)
  }
}

// Lists the paths at the positions in `differing`, each with both answers, and then gives a count.
pub fn agreement(
  rules: [Rule],
  paths: [List<u8>],
  scanned: Outcome,
  compiled: Outcome,
  differing: [Int],
) -> List<u8> {
  var out = List<u8>()
  for at in differing {
    if paths.get(at) is some(path) {
      quoting.add_printed(edit out, path)
    } else {
      out.extend("no path")
    }

    is_same_rule = scanned.winners.get(at) == compiled.winners.get(at)
    out.extend("\tscan: ")
    add_outcome(edit out, rules, scanned, at, is_same_rule)
    out.extend("\tcompiled: ")
    add_outcome(edit out, rules, compiled, at, is_same_rule)
    out.push('\n')
  }

  out.extend(totals(rules.size, paths.size, differing.size.with_noun("difference", "differences")))
  out
}

fn totals(rule_count: Int, path_count: Int, verdict: Str) -> Text {
  "{rule_count.with_noun("rule", "rules")}, {path_count.with_noun("path", "paths")}, {verdict}\n"
}

// If the two found the same rule, it's the lines that they'd print that differ.
fn add_outcome(edit out: List<u8>, rules: [Rule], outcome: Outcome, at: Int, is_same_rule: Bool) {
  if is_same_rule {
    quoting.add_printed(edit out, outcome.lines.get(at) else return out.extend("no line"))
  } else {
    add_answer(edit out, rules, outcome.winners.get(at) else return out.extend("no answer"))
  }
}

fn add_answer(edit out: List<u8>, rules: [Rule], winner: Int?) {
  rule = rules[winner else return out.extend("no rule")]
  if rule.owners.is_empty() { out.extend("no owners") } else { add_owners(edit out, rule.owners) }
  out.extend(" (line {rule.line_number})")
}

// Lists the rules that are findings, or all of them, then the uncovered paths, and gives a count.
pub fn findings(rules: [Rule], labels: [Label], found: Audit, shows_all: Bool) -> List<u8> {
  // With no paths, every rule would look safe to delete.
  proved require found.path_count > 0

  var out = List<u8>()
  for at, standing in found.standings {
    if shows_all or standing.kind.is_finding { add_rule(edit out, rules, at, labels[at], standing) }
  }

  for gap in found.gaps {
    out.extend("uncovered\t")
    quoting.add_printed(edit out, gap.name)
    out.extend("\t{gap.path_count}\n")
  }

  out.extend(totals(rules.size, found.path_count, found.finding_count().with_noun("finding")))
  out
}

fn add_rule(edit out: List<u8>, rules: [Rule], position: Int, label: Label, standing: Standing) {
  takers = standing.takers.map(taker => "{rules[taker.position].line_number}:{taker.path_count}")
  out.extend("{standing.kind.name}\t{rules[position].line_number}\t")
  quoting.add_printed(edit out, label.pattern)
  out.extend("\t{standing.won}\t{standing.matched}\t{takers.join(" ")}\n")
}
