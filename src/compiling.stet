// Files each rule by its shape, in the matcher's tree of names, its automata or its general index.
part of matcher

// What the rules say of one path that an anchored pattern spells out. Each rank is that of the last
// rule of its kind.
type Place {
  file: Rank = 0,          // It matches a file at this path.
  beneath: Rank = 0,       // It matches everything beneath.
  direct_files: Rank = 0,  // It matches every file directly inside.
  named_files: Rank = 0,   // It's the `file` of a child.
  general: Rank = 0,       // It's in the general index, and may match something beneath.
  row: RowStart = endings.empty_row,
  state: State = substrings.initial,  // The path automaton's, after this path and a slash.
}

// Takes the rules one at a time, so that they needn't all be kept.
pub type Compiler {
  rule_count: Int = 0,
  places: NameTree<Place> = NameTree(Place {}),
  path_builder: substrings.Builder,
  directory_builder: directory_automaton.Builder,
  endings: Endings = Endings(),
  ending_rules: EndingRules = Map(),
  general: List<(Rank, Pattern)> = [],
  pub readonly rules: ProofOnly<List<Rule>> = proof_only([]),
  cues: ProofOnly<List<Cues>> = proof_only([]),  // Each rule's.
}
  claim @rule_count == @rules.size
  claim are_cues_of(@cues, @rules) and have_places(@cues, @places.directories)
  claim every id, node in @places.nodes { node.value.has_own_rules(@cues, @places.directories[id]) }
  claim are_marked(@cues, @path_builder.added, @endings.texts)
  claim are_directory_texts(@directory_builder.texts, @cues)
  claim are_ending_rules(@ending_rules, @cues, @places.directories, @endings.texts)
  claim are_general_rules(@general, @cues, @rules) and index.are_in_order(@general)

type EndingRules = Map<NodeId, List<(EndingId, Rank)>>

// Rules that would take an automaton past its limit are left to the general index.
pub fn Compiler.new(state_limit: Int = substrings.max_states) -> Compiler {
  claim result.rules.is_empty()

  Compiler {
    path_builder: substrings.Builder(state_limit),
    directory_builder: directory_automaton.Builder(state_limit),
  }
}

pub fn compile(rules: [Rule], state_limit: Int = substrings.max_states) -> Matcher {
  claim result.is_complete() and result.rules == rules

  var compiler = Compiler(state_limit)
  for rule in rules { compiler.add(rule) }

  compiler.finish()
}

// The rules come in order, so each simply overwrites the earlier ones.
pub fn Compiler.add(edit self, rule: Rule) {
  claim @rules == old @rules + [rule]

  (pattern, rank) = (rule.pattern, ranking.rank_of(@rule_count))
  var shape = Shape.of(pattern)
  if not @has_room(shape.tail) { shape.tail = :general }

  spec cues = shape.cues(pattern.reach)
  proof shape_gives_cues(shape, pattern)
  id = add_to_place(edit @places, shape, pattern.reach, rank, @cues)
  spec added = @path_builder.added
  spec listed = @ending_rules
  match shape.tail {
    :nothing | :direct_files | :all_files => {}
    :substring(substring) => add_substring(edit @path_builder, substring, pattern.reach, rank)
    :in_directory(text) => @directory_builder.add(text, rank)
    :ending(text) => {
      ending = @endings.id_of(text)
      @path_builder.add(text, Marks { ending })
      @path_builder.add(text + "/".bytes, Marks { is_past_ending: true })
      add_ending_rule(edit @ending_rules, id, ending, rank)
    }
    :general => @general.push((rank, pattern))
  }

  proof more_endings_are_harmless(@cues, added, (old @endings).texts, @endings.texts)
  proof ending_rules_are_kept(
    listed,
    @cues,
    (old @places).directories,
    (old @endings).texts,
    @places.directories,
    @endings.texts,
  )
  prove are_marked(@cues + [cues], @path_builder.added, @endings.texts) by {
    one_more_is_marked(@cues, cues, added, @path_builder.added, @endings.texts)
  }

  prove are_ending_rules(@ending_rules, @cues + [cues], @places.directories, @endings.texts) by {
    one_more_ending_rule(
      listed, @ending_rules, @cues, cues, id, @places.directories, @endings.texts,
    )
  }

  proof one_more_directory_text(
    (old @directory_builder).texts,
    @directory_builder.texts,
    @cues,
    cues,
  )
  proof one_more_rule(@cues, @rules, old @general, cues, rule, @general)
  @rule_count += 1
  @rules = proof_only(@rules + [rule])
  @cues = proof_only(@cues + [cues])
}

// Whether the quick way to match a tail can take one more.
fn Compiler.has_room(self, tail: Tail) -> Bool {
  claim result or tail is :substring(_) | :in_directory(_) | :ending(_)

  match tail {
    :substring(substring) => @path_builder.has_room(substring.text.size + 1)
    :in_directory(text) => @directory_builder.has_room(text)
    :ending(text) => @path_builder.has_room(text.size + 1) and @endings.has_room(text)
    :nothing | :direct_files | :all_files | :general => true
  }
}

// Returns the place that the shape's names lead to.
fn add_to_place(
  edit places: NameTree<Place>,
  shape: Shape,
  reach: Reach,
  rank: Rank,
  earlier: ProofOnly<List<Cues>>,
) -> NodeId {
  spec cues = shape.cues(reach)
  proved require rank == earlier.size + 1 and have_places(earlier, places.directories)
  proved require every id, node in places.nodes {
    node.value.has_own_rules(earlier, places.directories[id])
  }

  claim (old places).directories.is_prefix_of(places.directories)
  claim places.directories.get(result) == cues.directory
  claim have_places(earlier + [cues], places.directories)
  claim every id, node in places.nodes {
    node.value.has_own_rules(earlier + [cues], places.directories[id])
  }

  id = places.add(shape.names, Place {})

  var place = copy places.nodes[id].value
  match shape.tail {
    :nothing => {
      if reach is not :beneath { place.file = rank }
      if reach is not :file { place.beneath = rank }
    }
    :direct_files => place.direct_files = rank
    :all_files => place.beneath = rank
    :general => place.general = rank
    :substring(_) | :in_directory(_) | :ending(_) => {}
  }

  places.set(id, place)

  id
}

fn add_substring(edit builder: substrings.Builder, substring: Substring, reach: Reach, rank: Rank) {
  spec cues = Shape { names: [], tail: :substring(substring) }.cues(reach)
  claim has_marked(builder.added, old builder.added, cues, rank, [])

  if not substring.ends_name { return builder.add(substring.text, Marks { anywhere: rank }) }
  if reach is not :beneath { builder.add(substring.text, Marks { at_end: rank }) }
  if reach is not :file {
    builder.add(substring.text + "/".bytes, Marks { anywhere: rank })
  }
}

fn add_ending_rule(edit rules: EndingRules, id: NodeId, ending: EndingId, rank: Rank) {
  claim every other: NodeId {
    rules_at(rules, other)
      == rules_at(old rules, other) + if other == id { [(ending, rank)] } else { [] }
  }

  rules.get_or_insert(id, []).push((ending, rank))
}

pub fn Compiler.finish(take self) -> Matcher {
  claim result.is_complete() and result.rules == @rules

  ending_rules = take @ending_rules
  var matcher = Matcher {
    places: take @places,
    path_automaton: (take @path_builder).finish(),
    directory_automaton: (take @directory_builder).finish(),
    rows: Rows(take @endings),
    general: index.compile(@general),
    rules: @rules,
    cues: @cues,
  }

  spec start = matcher
  for id in 0..u32(matcher.places.nodes.size) {
    invariant matcher.is_complete_before(id) and matcher.has_the_rules_of(start)

    proof ending_rules_of_a_place(
      ending_rules, matcher.cues, matcher.places.directories, matcher.rows.endings.texts, id,
    )
    matcher.complete(id, ending_rules.get(id) else [])
  }

  matcher
}

// A place inherits from its parent, so the deepest one that a path reaches has all that applies.
fn Matcher.complete(edit self, id: NodeId, ending_rules: [(EndingId, Rank)]) {
  proved require id < @places.nodes.size and @is_complete_before(id)
  proved require are_own_endings(ending_rules, @cues, @places.directories[id], @rows.endings.texts)
  claim @is_complete_before(id + 1) and @has_the_rules_of(old self)

  parent_id = @places.nodes[id].parent
  parent = if id == root { Place {} } else { copy @places.nodes[parent_id].value }
  var place = @inherited(id, parent)
  place.row = if ending_rules.is_empty() { parent.row } else { @rows.add(parent.row, ending_rules) }
  prove @is_row(@rows.row(place.row), @places.directories[id]) by {
    row_is_inherited(
      old self,
      id,
      (old self).rows.row(parent.row),
      ending_rules,
      @rows.row(place.row),
    )
  }

  @places.set(id, place)
  if id == root { return }

  @places.set(parent_id, Place { ..parent, named_files: max(parent.named_files, place.file) })
}

// Returns the place with all but its row complete.
fn Matcher.inherited(self, id: NodeId, parent: Place) -> Place {
  proved require id < @places.nodes.size and @is_complete_before(id)
  proved require parent
    == if id == root { Place {} } else { @places.nodes[@places.nodes[id].parent].value }
  claim @is_settled(result, @places.directories[id])
  claim result.file == @places.nodes[id].value.file

  node = @places.nodes[id]
  spec above = @places.directories[node.parent]
  proof what_is_above(self, id)
  (state, beneath) = if id == root {
    inside = @path_automaton.scan(Scan { state: substrings.initial }, "/").state
    proof marks_meet_cues(self, [])
    (inside, @path_automaton.marks[inside].anywhere)
  } else {
    @enter_directory(
      parent.row,
      parent.state,
      parent.beneath,
      @places.name(id),
      proof_only(above),
      proof_only(above),
    )
  }

  proof own_or_inherited(@cues, @places.directories[id], node.value.beneath, beneath)
  Place {
    ..node.value,
    state,
    beneath: max(node.value.beneath, beneath),
    general: max(node.value.general, parent.general),
  }
}
