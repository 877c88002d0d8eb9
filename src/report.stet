// What the commands print.
import ./ownership { Rule }
import ./path_list

// A line for each path: the path, a tab, and its owners with spaces between them.
pub fn owners(rules: [Rule], paths: [List<u8>], winners: [Int?]) -> List<u8> {
  require winners.size == paths.size

  var out = List<u8>()
  for at, path in paths {
    path_list.add_name(edit out, path)
    out.push('\t')
    add_owners(edit out, ownership.owners_of(rules, winners[at]))
    out.push('\n')
  }

  out
}

fn add_owners(edit out: List<u8>, names: [List<u8>]) {
  for at, name in names {
    if at > 0 { out.push(' ') }
    path_list.add_name(edit out, name)
  }
}
