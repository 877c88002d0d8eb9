// Sets the compiled matcher beside the sequential scan: their answers, and their speed.
import extra/timing
import ./batch { Batch }
import ./matcher
import ./ownership { Rule }
import ./sequential

// Returns the positions of the paths on which the two differ. Two rules with the same owners count
// as different answers, since the mistake would show as soon as either rule was edited.
pub fn differences(scanned: [Int?], compiled: [Int?]) -> List<Int> {
  require scanned.size == compiled.size

  claim every at in 0..scanned.size {
    if scanned[at] != compiled[at] { result.has(at) }
  }

  claim every at in result { 0 <= at < scanned.size and scanned[at] != compiled[at] }

  var found = List<Int>()
  for at in 0..scanned.size {
    if scanned[at] != compiled[at] { found.push(at) }
  }

  found
}

// One call of either is a pass over the whole list, and starts with nothing from the last pass.
pub fn timings(rules: [Rule], paths: [List<u8>]) -> Text {
  compiled = matcher.compile(rules)
  packed = Batch.of(paths)
  path_lists = timing.inputs_with_size([paths], "paths", list => list.size)
  rule_lists = timing.inputs_with_size([rules], "rules", list => list.size)
  matching = timing.run(timing.Options { rounds: 20 }, (edit bench) => {
    bench.time("scan", path_lists, list => sequential.winners(rules, list))
    bench.time("compiled", path_lists, _ => compiled.winners(packed))
  })

  // A matcher can't be compared, as a timed result has to be, so each is asked about one path.
  first_path = Batch.of(paths.first_items(1))
  compiling = timing.run(timing.Options { time_per_case: 100ms, rounds: 20 }, (edit bench) => {
    bench.time("compiling", rule_lists, list => matcher.compile(list).winners(first_path))
  })

  "{matching.comparison_text("scan")}\n\n{compiling.text()}\n"
}
