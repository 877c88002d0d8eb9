// Sets the compiled matcher beside the sequential scan: their answers, and their speed.
import extra/timing
import ./batch { Batch }
import ./matcher
import ./ownership { Rule }
import ./sequential

// What one side made of a whole list: the rule that wins each path, and the lines that `who`
// prints.
pub data Outcome { winners: List<Int?>, lines: List<List<u8>> }

pub fn Outcome.new(take winners: List<Int?>, listing: [u8]) -> Outcome {
  claim result.winners == winners and result.lines == listing.split_inclusive('\n')

  Outcome { winners, lines: listing.split_inclusive('\n').map(line => copy line) }
}

// Two rules with the same owners count as different answers, since the mistake would show as soon
// as either rule was edited.
spec fn differ_at(one: Outcome, other: Outcome, at: Int) -> Bool {
  one.winners.get(at) != other.winners.get(at) or one.lines.get(at) != other.lines.get(at)
}

proof fn alike_everywhere(one: Outcome, other: Outcome, count: Int) {
  require count
    >= max(max(one.winners.size, one.lines.size), max(other.winners.size, other.lines.size))
  require every at in 0..count { not differ_at(one, other, at) }

  claim one == other

  prove not differ_at(one, other, min(one.winners.size, other.winners.size))
  prove not differ_at(one, other, min(one.lines.size, other.lines.size))
}

// Returns the positions of the paths on which the two differ, or that only one has.
pub fn differences(scanned: Outcome, compiled: Outcome) -> List<Int> {
  claim every at: Int { result.has(at) == differ_at(scanned, compiled, at) }
  claim result.is_empty() == (scanned == compiled)

  count = max(
    max(scanned.winners.size, scanned.lines.size),
    max(compiled.winners.size, compiled.lines.size),
  )
  var found = List<Int>()
  for at in 0..count {
    invariant every done: Int {
      found.has(done) == (done < at and differ_at(scanned, compiled, done))
    }

    is_alike = scanned.winners.get(at) == compiled.winners.get(at)
      and scanned.lines.get(at) == compiled.lines.get(at)
    if not is_alike { found.push(at) }
  }

  proof if found.is_empty() { alike_everywhere(scanned, compiled, count) }

  found
}

// One call of either is a pass over the whole list, and starts with nothing from the last pass.
pub fn timings(rules: [Rule], paths: [List<u8>]) -> Text {
  compiled = matcher.compile(rules)
  path_lists = timing.inputs_with_size([paths], "paths", list => list.size)
  batches = timing.inputs_with_size([Batch.of(paths)], "paths", batch => batch.spans.size)
  rule_lists = timing.inputs_with_size([rules], "rules", list => list.size)
  matching = timing.run(timing.Options { rounds: 20 }, (edit bench) => {
    bench.time("scan", path_lists, list => sequential.winners(rules, list))
    bench.time("compiled", batches, batch => compiled.winners(batch))
  })

  // A matcher can't be compared, as a timed result has to be, so each is asked about one path.
  first_path = Batch.of(paths.first_items(1))
  compiling = timing.run(timing.Options { time_per_case: 100ms, rounds: 20 }, (edit bench) => {
    bench.time("compiling", rule_lists, list => matcher.compile(list).winners(first_path))
  })

  "{matching.comparison_text("scan")}\n\n{compiling.text()}\n"
}
