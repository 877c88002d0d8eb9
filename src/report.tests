import sim

// The plain version of `OwnerColumn.lines`.
fn plain_lines(rules: [Rule], paths: [List<u8>], winners: [Int?]) -> List<u8> {
  var out = List<u8>()
  for at, path in paths {
    path_list.add_name(edit out, path)
    out.push('\t')
    add_owners(edit out, ownership.owners_of(rules, winners[at]))
    out.push('\n')
  }

  out
}

test "lines of every size are printed as they plainly would be" (odd_path: List<u8>?) {
  file = List.filled_by(40, n => "a" + " @owner".repeat(n / 4) + "x".repeat(n % 4)).join("\n")
  rules = ownership.parse(file + "\nb \"quoted")
  var paths = List.filled_by(200, n => copy "p".repeat(n + 1).bytes)
  if odd_path is some(path) { paths.insert(Sim.below(200), path) }

  winners = paths.map(_ => ownership.position_of(u32(Sim.below(rules.size + 1))))
  batch = Batch { ..Batch.of(paths), needs_quotes: paths.any(path_list.needs_quotes) }
  expect OwnerColumn(rules).lines(batch, winners.map(ownership.rank_of))
    == plain_lines(rules, paths, winners)
}
