import sim
import ./batch { Batch }

fn any_text(max_size: Int) -> List<u8> {
  List.filled_by(Sim.below(max_size + 1), _ => sim.one_of([u8('a'), 'a', 'b', '/', 0, 0xff]))
}

test "scans find the last substring that a text has, and the last that it ends with" (count: u8) {
  needles = List.filled_by(count % 16, _ => any_text(4) + any_text(1) + "a".bytes)
  var builder = Builder(max_states)
  for at, needle in needles {
    rank = ranking.rank_of(at)
    builder.add(needle, Marks { anywhere: rank, at_end: rank })
  }

  automaton = builder.finish()
  texts = List.filled_by(Sim.below(30), _ => any_text(sim.one_of([3, 12, 400])))
  batch = Batch.of(texts)
  var scans = List.filled(texts.size, Scan { state: initial })
  automaton.scan_all(batch.bytes, batch.spans, edit scans)
  for at, text in texts {
    expect automaton.marks[scans[at].highest].anywhere
      == ranking.rank_of(needles.find_last_where(needle => text.contains(needle)))
    expect automaton.marks[scans[at].state].at_end
      == ranking.rank_of(needles.find_last_where(needle => text.ends_with(needle)))
  }
}

test "an automaton can use every state" {
  var builder = Builder(max_states)
  longest = "a".repeat(max_states - 1)
  expect builder.has_room(longest.size) and not builder.has_room(longest.size + 1)
  builder.add(longest, Marks { anywhere: 1 })
  builder.add("aa", Marks { at_end: 2 })
  automaton = builder.finish()
  scan = automaton.scan(Scan { state: initial }, longest)
  expect automaton.marks[scan.state] == Marks { anywhere: 1, at_end: 2 }
}
