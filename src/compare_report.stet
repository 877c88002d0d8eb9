// What `compare` prints before its timings.
import ./comparison { Outcome }
import ./ownership { Rule }
import ./quoting
import ./summary
import ./who_report

// Lists the paths at the positions in `differing`, each with both answers, and then gives a count.
pub fn lines(
  rules: [Rule],
  paths: [List<u8>],
  scanned: Outcome,
  compiled: Outcome,
  differing: [Int],
) -> List<u8> {
  var out = List<u8>()
  for at in differing {
    if paths.get(at) is some(path) {
      quoting.add_printed(edit out, path)
    } else {
      out.extend("no path")
    }

    is_same_rule = scanned.winners.get(at) == compiled.winners.get(at)
    out.extend("\tscan: ")
    add_outcome(edit out, rules, scanned, at, is_same_rule)
    out.extend("\tcompiled: ")
    add_outcome(edit out, rules, compiled, at, is_same_rule)
    out.push('\n')
  }

  out.extend(summary.line(rules.size, paths.size, differing.size.with_noun("difference")))
  out
}

// If the two found the same rule, it's the lines that they'd print that differ.
fn add_outcome(edit out: List<u8>, rules: [Rule], outcome: Outcome, at: Int, is_same_rule: Bool) {
  if is_same_rule {
    quoting.add_printed(edit out, outcome.lines.get(at) else return out.extend("no line"))
  } else {
    add_answer(edit out, rules, outcome.winners.get(at) else return out.extend("no answer"))
  }
}

fn add_answer(edit out: List<u8>, rules: [Rule], winner: Int?) {
  rule = rules[winner else return out.extend("no rule")]
  if rule.owners.is_empty() {
    out.extend("no owners")
  } else {
    who_report.add_owners(edit out, rule.owners)
  }

  out.extend(" (line {rule.line_number})")
}
