import sim

fn any_text(min_size: Int, max_size: Int) -> List<u8> {
  size = min_size + Sim.below(max_size - min_size + 1)
  List.filled_by(size, _ => sim.one_of([u8('a'), 'a', 'b', '/', 0xff]))
}

test "a directory is won by the last rule whose text it has, whichever came before" (count: u8) {
  texts = List.filled_by(count % 8, _ => any_text(1, 5))
  var builder = Builder(substrings.max_states)
  for at, text in texts { builder.add(text, ranking.rank_of(at)) }

  automaton = builder.finish()
  expect automaton.last_rule == texts.size
  var directories = List<List<u8>>()
  for _ in 0..20 {
    last = directories.last() else []
    directories.push(last[..Sim.below(last.size + 1)] + any_text(0, 10))
  }

  var trail = Trail()
  for directory in directories {
    expect automaton.winner(directory, edit trail)
      == ranking.rank_of(texts.find_last_where(text => concat(["/", directory]).contains(text)))
  }
}
