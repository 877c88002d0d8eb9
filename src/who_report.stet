// What `who` prints: its definition, and the plain printer. The quick one is src/owner_column.stet.
import ./ownership { Rule }
import ./quoting
import ./sequential

// What `who` has to print for these paths.
pub spec fn right_listing(rules: [Rule], paths: [[u8]]) -> [u8] {
  listing(rules, paths, sequential.right_winners(rules, paths), paths.size)
}

// A line for each path: the path, a tab, and its winning rule's owners with spaces between them.
pub spec fn listing(rules: [Rule], paths: [[u8]], winners: [Int?], count: Int) -> [u8] {
  if not (0 < count <= min(paths.size, winners.size)) { return [] }

  listing(rules, paths, winners, count - 1)
    + quoting.printed(paths[count - 1])
    + rest_of_line(rules, winners[count - 1])
}

// A path that no rule matches has no owners.
pub spec fn rest_of_line(rules: [Rule], winner: Int?) -> [u8] {
  if winner is some(at) and rules.get(at) is some(rule) { return tabbed(rule.owners) }
  "\t\n"
}

spec fn tabbed(names: [[u8]]) -> [u8] { "\t".bytes + spaced(names) + "\n".bytes }

pub spec fn spaced(names: [[u8]]) -> [u8] {
  last = names.last() else return []
  if names.size == 1 { return quoting.printed(last) }
  spaced(names[..names.size - 1]) + " ".bytes + quoting.printed(last)
}

pub fn lines(rules: [Rule], paths: [List<u8>], winners: [Int?]) -> List<u8> {
  require winners.size == paths.size
  claim result == listing(rules, paths, winners, paths.size)

  var out = List<u8>()
  for at, path in paths {
    invariant out == listing(rules, paths, winners, at)

    quoting.add_printed(edit out, path)
    out.push('\t')
    add_owners(edit out, ownership.owners_of(rules, winners[at]))
    out.push('\n')
  }

  out
}

pub fn add_owners(edit out: List<u8>, names: [List<u8>]) {
  claim out == old out + spaced(names)

  for at, name in names {
    if at > 0 { out.push(' ') }
    quoting.add_printed(edit out, name)
  }
}
