import sim
import ./path_list
import ./piece { Piece }

test "the lookup prints what the scan does, in place of what the buffer had" {
  file = "\u{feff}* @all\n# Docs\n/docs/ @ann \"bo\n/docs/old\n*.md @md\n/docs/**/*.js @web"
  paths = ["a", "docs/a", "docs/old/b", "docs/a\tb.md", "docs/x.js/y"].map(path => copy path.bytes)
  expected = "a\t@all\n"
    + "docs/a\t@ann \"\\\"bo\"\n"
    + "docs/old/b\t\n"
    + "\"docs/a\\tb.md\"\t@md\n"
    + "docs/x.js/y\t@web\n"
  answers = Lookup.parse(file).answer(Batch.of(paths), copy "left over".bytes)
  expect answers.winners == [1, 2, 3, 4, 5] and answers.lines == expected.bytes
  expect scanned_lines(ownership.parse(file), paths) == expected.bytes
}

test "a bad rule is refused with its line number" {
  expect Lookup.parse("a @x\n\n!b") fails ownership.InvalidRule {
    line_number: 3,
    problem: :bad_pattern(:negated),
  }
}

// These names are of the sizes at which a word, a block or a margin ends.
fn any_name() -> List<u8> {
  size = sim.one_of([1, 1, 1, 2, 7, 8, 9, 23, 24, 25, 63, 64, 65, 127, 128, 129, 200])
  var name = List.filled(size, sim.one_of([u8('a'), 'b']))
  if Sim.below(3) == 0 {
    name[Sim.below(size)] = sim.one_of([u8('c'), 0, 1, 0x80, 0xc3, 0xff])
  }

  name
}

fn any_rule(names: [List<u8>]) -> List<u8> {
  segments = List.filled_by(1 + Sim.below(3), _ => {
    if Sim.below(6) == 0 { return copy sim.one_of(["*", "**"]).bytes }
    concat([sim.one_of(["", "", "", "*", "?"]), sim.one_of(names), sim.one_of(["", "", "", "*"])])
  })

  concat([sim.one_of(["", "/"]), segments.join("/"), sim.one_of(["", "/"]), " @", any_name()])
}

// A NUL can only get into a path as an escape, and only a wildcard can match it.
fn any_line(names: [List<u8>]) -> List<u8> {
  path = List.filled_by(1 + Sim.below(4), _ => sim.one_of(names)).join("/")
  if path.has(0) { concat(["\"", path.replace([0], `\000`), "\""]) } else { path }
}

test "names of awkward sizes and bytes are answered, from a list's text on" (rule_count: u8) {
  names = List.filled_by(4, _ => any_name())
  file = List.filled_by(rule_count % 16, _ => any_rule(names)).join("\n").replace([0], "?")
  list = List.filled_by(1 + Sim.below(20), _ => any_line(names)).join(sim.one_of(["\n", "\r\n"]))

  expect Lookup.parse(file).answer(Piece.of(list).parse().0, []).lines
    == scanned_lines(ownership.parse(file), path_list.parse(list))
}
