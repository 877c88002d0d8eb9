// Files each rule by its shape, in the matcher's tree of names, its automaton or its general index.
part of matcher

// What the rules say of one path that an anchored pattern spells out. Each rank is that of the last
// rule of its kind.
type Place {
  file: Rank = 0,          // It matches a file at this path.
  beneath: Rank = 0,       // It matches everything beneath.
  direct_files: Rank = 0,  // It matches every file directly inside.
  named_files: Rank = 0,   // It's the `file` of a child.
  general: Rank = 0,       // It's in the general index, and may match something beneath.
  row: RowStart = endings.empty_row,
  state: State = substrings.initial,  // The automaton's, after this path and a slash.
}

// Takes the rules one at a time, so that they needn't all be kept.
pub type Compiler {
  rule_count: Int = 0,
  places: NameTree<Place> = NameTree(Place {}),
  builder: substrings.Builder,
  endings: Endings = Endings(),
  ending_rules: Map<NodeId, List<(EndingId, Rank)>> = Map(),
  general: List<(Int, Pattern)> = [],
}

// Rules that would take the automaton past its limit are left to the general index.
pub fn Compiler.new(state_limit: Int = substrings.max_states) -> Compiler {
  Compiler { builder: substrings.Builder(state_limit) }
}

pub fn compile(rules: [Rule], state_limit: Int = substrings.max_states) -> Matcher {
  var compiler = Compiler(state_limit)
  for rule in rules { compiler.add(rule.pattern) }
  compiler.finish()
}

// The rules come in order, so each simply overwrites the earlier ones.
pub fn Compiler.add(edit self, pattern: Pattern) {
  position = @rule_count
  @rule_count += 1
  shape = Shape.of(pattern)
  id = @places.add(shape.names, Place {})
  rank = ownership.rank_of(position)
  var place = copy @places.nodes[id].value
  match shape.tail {
    :nothing => {
      if pattern.reach is not :beneath { place.file = rank }
      if pattern.reach is not :file { place.beneath = rank }
    }
    :direct_files => place.direct_files = rank
    :all_files => place.beneath = rank
    :substring(substring) if @builder.has_room(substring.text.size + 1) =>
      add_substring(edit @builder, substring, pattern.reach, rank)
    :ending(text) if @builder.has_room(text.size + 1) and @endings.id_of(text) is some(ending) => {
      @builder.add(text, Marks { ending })
      @builder.add(text + "/".bytes, Marks { is_past_ending: true })
      @ending_rules.get_or_insert(id, []).push((ending, rank))
    }
    :substring(_) | :ending(_) | :general => {
      place.general = rank
      @general.push((position, pattern))
    }
  }

  @places.set(id, place)
}

fn add_substring(edit builder: substrings.Builder, substring: Substring, reach: Reach, rank: Rank) {
  if not substring.ends_name { return builder.add(substring.text, Marks { anywhere: rank }) }
  if reach is not :beneath { builder.add(substring.text, Marks { at_end: rank }) }
  if reach is not :file {
    builder.add(substring.text + "/".bytes, Marks { anywhere: rank })
  }
}

pub fn Compiler.finish(take self) -> Matcher {
  var matcher = Matcher {
    places: take @places,
    automaton: (take @builder).finish(),
    rows: Rows(take @endings),
    general: index.compile(@general),
  }

  for id in 0..u32(matcher.places.nodes.size) {
    matcher.complete(id, @ending_rules.get(id) else [])
  }

  matcher
}

// A place inherits from its parent, so the deepest one that a path reaches has all that applies.
fn Matcher.complete(edit self, id: NodeId, ending_rules: [(EndingId, Rank)]) {
  parent_id = @places.nodes[id].parent
  parent = if id == root { Place {} } else { copy @places.nodes[parent_id].value }
  (state, matched) = @enter_directory(parent.row, parent.state, @places.name(id))

  var place = copy @places.nodes[id].value
  place.state = state
  place.beneath = max(max(place.beneath, parent.beneath), matched)
  place.general = max(place.general, parent.general)
  place.row = if ending_rules.is_empty() { parent.row } else { @rows.add(parent.row, ending_rules) }
  @places.set(id, place)
  if id == root { return }

  @places.set(parent_id, Place { ..parent, named_files: max(parent.named_files, place.file) })
}
