// What `audit` prints.
import ./audit { Audit, Standing }
import ./ownership { Rule }
import ./quoting
import ./rule_labels { Label }
import ./summary

// Lists the rules that are findings, or all of them, then the uncovered paths, and gives a count.
pub fn lines(rules: [Rule], labels: [Label], found: Audit, shows_all: Bool) -> List<u8> {
  // With no paths, every rule would look safe to delete.
  proved require found.path_count > 0

  var out = List<u8>()
  for at, standing in found.standings {
    if shows_all or standing.kind.is_finding { add_rule(edit out, rules, at, labels[at], standing) }
  }

  for gap in found.gaps {
    out.extend("uncovered\t")
    quoting.add_printed(edit out, gap.name)
    out.extend("\t{gap.path_count}\n")
  }

  out.extend(summary.line(rules.size, found.path_count, found.finding_count().with_noun("finding")))
  out
}

fn add_rule(edit out: List<u8>, rules: [Rule], position: Int, label: Label, standing: Standing) {
  takers = standing.takers.map(taker => "{rules[taker.position].line_number}:{taker.path_count}")
  out.extend("{standing.kind.name}\t{rules[position].line_number}\t")
  quoting.add_printed(edit out, label.pattern)
  out.extend("\t{standing.won}\t{standing.matched}\t{takers.join(" ")}\n")
}
