// What the commands print.
import ./ownership { Rule }
import ./path_list

// A line for each path: the path, a tab, and its owners with spaces between them.
pub fn owners(rules: [Rule], paths: [List<u8>], winners: [Int?]) -> List<u8> {
  require winners.size == paths.size

  var out = List<u8>()
  for at, path in paths {
    path_list.add_name(edit out, path)
    out.push('\t')
    add_owners(edit out, ownership.owners_of(rules, winners[at]))
    out.push('\n')
  }

  out
}

fn add_owners(edit out: List<u8>, names: [List<u8>]) {
  for at, name in names {
    if at > 0 { out.push(' ') }
    path_list.add_name(edit out, name)
  }
}

// Lists the paths at the positions in `differing`, each with both answers, and then gives a count.
pub fn agreement(
  rules: [Rule],
  paths: [List<u8>],
  scanned: [Int?],
  compiled: [Int?],
  differing: [Int],
) -> List<u8> {
  var out = List<u8>()
  for at in differing {
    path_list.add_name(edit out, paths[at])
    out.extend("\tscan: ")
    add_answer(edit out, rules, scanned[at])
    out.extend("\tcompiled: ")
    add_answer(edit out, rules, compiled[at])
    out.push('\n')
  }

  out.extend("{rules.size.with_noun("rule", "rules")}, {paths.size.with_noun("path", "paths")}, ")
  out.extend("{differing.size.with_noun("difference", "differences")}\n")
  out
}

fn add_answer(edit out: List<u8>, rules: [Rule], winner: Int?) {
  rule = rules[winner else return out.extend("no rule")]
  if rule.owners.is_empty() { out.extend("no owners") } else { add_owners(edit out, rule.owners) }
  out.extend(" (line {rule.line_number})")
}
