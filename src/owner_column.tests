import sim

test "lines of every size are printed as they plainly would be" (odd_path: List<u8>?) {
  file = List.filled_by(40, n => "a" + " @owner".repeat(n / 4) + "x".repeat(n % 4)).join("\n")
  rules = ownership.parse(file + "\nb \"quoted")
  var paths = List.filled_by(200, n => copy "p".repeat(n + 1).bytes)
  if odd_path is some(path) { paths.insert(Sim.below(200), path) }

  winners = paths.map(_ => ranking.position_of(u32(Sim.below(rules.size + 1))))
  packed = Batch.of(paths)
  batch = Batch(packed.bytes, packed.spans, paths.any(quoting.needs_quotes))
  var column = OwnerColumn()
  for rule in rules { column.add(rule) }
  expect column.lines(batch, winners.map(ranking.rank_of), copy "left over".bytes)
    == who_report.lines(rules, paths, winners)
}
