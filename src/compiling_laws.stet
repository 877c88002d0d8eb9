// What the compiler's tables say about the rules' cues. None of this is compiled.
part of matcher

// What can be asked of each rule. The matcher stores the rank of the last that would say yes.
spec type Question =
  | file(List<u8>)  // These four are about a rule's own place.
  | beneath(List<u8>)
  | direct_files(List<u8>)
  | general(List<u8>)
  | general_above(List<u8>)
  | anywhere(List<u8>)  // These two are about how a rooted text ends.
  | at_end(List<u8>)
  | ending(List<u8>, List<u8>)
  | met_in(List<u8>)     // Whether it matches every path that starts with this.
  | inherited(List<u8>)  // The same of a directory, if it's not by that directory's own place.
  | met_by(List<u8>)     // Whether it matches this path.

spec fn says_yes(cues: Cues, question: Question) -> Bool {
  match question {
    :file(directory) => cues.file and cues.directory == directory
    :beneath(directory) => cues.beneath and cues.directory == directory
    :direct_files(directory) => cues.direct_files and cues.directory == directory
    :general(directory) => cues.is_general and cues.directory == directory
    :general_above(directory) => cues.is_general and is_prefix(cues.directory, directory)
    :anywhere(text) => cues.anywhere is some(wanted) and is_suffix(wanted, text)
    :at_end(text) => cues.at_end is some(wanted) and is_suffix(wanted, text)
    :ending(directory, text) => cues.has_ending(directory, text)
    :met_in(start) => cues.is_met_in(start)
    :inherited(directory) => {
      before = directory[..max(directory.size - 1, 0)]
      (cues.anywhere is some(wanted) and is_suffix(wanted, rooted(directory)))
        or (directory.size > 0
          and (cues.is_met_in(before) or cues.has_ending(before, rooted(before))))
    }
    :met_by(path) => cues.is_met_in(path) or cues.is_met_by_file(path)
  }
}

spec fn is_last(all: [Cues], question: Question, rank: Int) -> Bool {
  (rank == 0 or (all.get(rank - 1) is some(cues) and says_yes(cues, question)))
    and every at, cues in all { at < rank or not says_yes(cues, question) }
}

// Some shape describes the pattern, and has these cues.
spec fn is_cued(cues: Cues, pattern: Pattern) -> Bool {
  opaque

  any shape: Shape {
    shape.describes(pattern) and shape.cues(pattern.reach) == cues
  }
}

proof fn shape_gives_cues(shape: Shape, pattern: Pattern) {
  require shape.describes(pattern)

  claim is_cued(shape.cues(pattern.reach), pattern)
}

spec fn are_cues_of(all: [Cues], rules: [Rule]) -> Bool {
  all.size == rules.size and every at, cues in all { is_cued(cues, rules[at].pattern) }
}

spec fn have_places(all: [Cues], directories: [[u8]]) -> Bool {
  every cues in all {
    any directory in directories { directory == cues.directory }
  }
}

spec fn Place.has_own_rules(self, all: [Cues], directory: [u8]) -> Bool {
  is_last(all, :file(directory), @file)
    and is_last(all, :beneath(directory), @beneath)
    and is_last(all, :direct_files(directory), @direct_files)
    and is_last(all, :general(directory), @general)
}

// A substring has no marks but those of rules that look for it.
spec fn are_marks_of(marks: Marks, text: [u8], all: [Cues], endings: [[u8]]) -> Bool {
  (marks.anywhere == 0 or (all.get(marks.anywhere - 1) is some(cues) and cues.anywhere == text))
    and (marks.at_end == 0 or (all.get(marks.at_end - 1) is some(cues) and cues.at_end == text))
    and (marks.ending == 0 or endings.get(marks.ending - 1) == text)
    and (not marks.is_past_ending or text.last() == '/')
}

// A rule's substrings have its marks, or a later rule's.
spec fn is_marked(cues: Cues, rank: Int, added: Added) -> Bool {
  (if cues.anywhere is some(text) { text.size > 0 and own_marks(added, text).anywhere >= rank })
    and (if cues.at_end is some(text) { text.size > 0 and own_marks(added, text).at_end >= rank })
    and if cues.ending is some(text) {
      text.size > 0
        and own_marks(added, text).ending != 0
        and own_marks(added, text + "/".bytes).is_past_ending
    }
}

spec fn are_marked(all: [Cues], added: Added, endings: [[u8]]) -> Bool {
  opaque

  (every text, marks in added { are_marks_of(marks, text, all, endings) })
    and every at, cues in all { is_marked(cues, at + 1, added) }
}

// The marks have changed just to take in one rule's cues.
spec fn has_marked(added: Added, before: Added, cues: Cues, rank: Int, endings: [[u8]]) -> Bool {
  is_marked(cues, rank, added)
    and (every text, _ in before { added.has(text) })
    and every text, marks in added {
      earlier = own_marks(before, text)
      marks.anywhere
          == (if cues.anywhere == text { max(rank, earlier.anywhere) } else { earlier.anywhere })
        and marks.at_end
          == (if cues.at_end == text { max(rank, earlier.at_end) } else { earlier.at_end })
        and (marks.ending == earlier.ending or endings.get(marks.ending - 1) == text)
        and (marks.is_past_ending == earlier.is_past_ending
          or (marks.is_past_ending and text.last() == '/'))
    }
}

proof fn one_more_is_marked(all: [Cues], cues: Cues, before: Added, added: Added, endings: [[u8]]) {
  require are_marked(all, before, endings), has_marked(added, before, cues, all.size + 1, endings)

  claim are_marked(all + [cues], added, endings)
}

proof fn more_endings_are_harmless(all: [Cues], added: Added, endings: [[u8]], more: [[u8]]) {
  require are_marked(all, added, endings), endings.is_prefix_of(more)

  claim are_marked(all, added, more)
}

spec fn rules_at(rules: EndingRules, id: NodeId) -> [(EndingId, Rank)] { rules.get(id) else [] }

spec fn is_ending_rule(
  rule: (EndingId, Rank),
  all: [Cues],
  directory: [u8],
  endings: [[u8]],
) -> Bool {
  all.get(rule.1 - 1) is some(cues)
    and endings.get(rule.0 - 1) is some(text)
    and cues.directory == directory
    and cues.ending == text
}

// The list has the rules for endings beneath this very directory.
spec fn are_own_endings(
  rules: [(EndingId, Rank)],
  all: [Cues],
  directory: [u8],
  endings: [[u8]],
) -> Bool {
  (every rule in rules { is_ending_rule(rule, all, directory, endings) })
    and every at, cues in all {
      if cues.ending is not none and cues.directory == directory {
        any rule in rules { rule.1 == at + 1 }
      }
    }
}

spec fn are_ending_rules(
  rules: EndingRules,
  all: [Cues],
  directories: [[u8]],
  endings: [[u8]],
) -> Bool {
  opaque

  every id: NodeId {
    if directories.get(id) is some(directory) {
      are_own_endings(rules_at(rules, id), all, directory, endings)
    } else {
      rules_at(rules, id).is_empty()
    }
  }
}

proof fn ending_rules_of_a_place(
  rules: EndingRules,
  all: [Cues],
  directories: [[u8]],
  endings: [[u8]],
  id: NodeId,
) {
  require are_ending_rules(rules, all, directories, endings), id < directories.size

  claim are_own_endings(rules_at(rules, id), all, directories[id], endings)
}

spec fn are_distinct(directories: [[u8]]) -> Bool {
  every later in 0..directories.size {
    every at in 0..later { directories[at] != directories[later] }
  }
}

proof fn ending_rules_are_kept(
  rules: EndingRules,
  all: [Cues],
  directories: [[u8]],
  endings: [[u8]],
  more_directories: [[u8]],
  more_endings: [[u8]],
) {
  require are_ending_rules(rules, all, directories, endings), have_places(all, directories)
  require directories.is_prefix_of(more_directories), endings.is_prefix_of(more_endings)
  require are_distinct(more_directories)

  claim are_ending_rules(rules, all, more_directories, more_endings)
}

proof fn one_more_ending_rule(
  before: EndingRules,
  rules: EndingRules,
  all: [Cues],
  cues: Cues,
  place: NodeId,
  directories: [[u8]],
  endings: [[u8]],
) {
  require are_ending_rules(before, all, directories, endings), are_distinct(directories)
  require directories.get(place) == cues.directory
  require every id: NodeId {
    (id == place and cues.ending is not none) or rules_at(rules, id) == rules_at(before, id)
  }

  require if cues.ending is some(text) {
    rules_at(rules, place).last() is some(rule)
      and rules_at(rules, place) == rules_at(before, place) + [rule]
      and rule.1 == all.size + 1
      and endings.get(rule.0 - 1) == text
  }

  claim are_ending_rules(rules, all + [cues], directories, endings)
}

// The texts are just those that the rules look for in a path's directory.
spec fn are_directory_texts(texts: directory_automaton.Texts, all: [Cues]) -> Bool {
  (every rank, _ in texts { 0 < rank <= all.size })
    and every at, cues in all { texts.get(at + 1) == cues.in_directory }
}

proof fn one_more_directory_text(
  before: directory_automaton.Texts,
  texts: directory_automaton.Texts,
  all: [Cues],
  cues: Cues,
) {
  require are_directory_texts(before, all)
  require texts
    == if cues.in_directory is some(text) { before.with_entry(all.size + 1, text) } else { before }

  claim are_directory_texts(texts, all + [cues])
}

spec fn are_general_rules(general: [(Rank, Pattern)], all: [Cues], rules: [Rule]) -> Bool {
  (every entry in general {
    rules.get(entry.0 - 1) is some(rule) and rule.pattern == entry.1
  })
    and every at, cues in all {
      not cues.is_general or any entry in general { entry.0 == at + 1 }
    }
}

proof fn one_more_rule(
  all: [Cues],
  rules: [Rule],
  before: [(Rank, Pattern)],
  cues: Cues,
  rule: Rule,
  general: [(Rank, Pattern)],
) {
  require are_cues_of(all, rules), is_cued(cues, rule.pattern)
  require are_general_rules(before, all, rules), index.are_in_order(before)
  require if cues.is_general {
    general.size == before.size + 1
      and general[..before.size] == before
      and general[before.size].0 == all.size + 1
      and general[before.size].1 == rule.pattern
  } else {
    general == before
  }

  claim are_cues_of(all + [cues], rules + [rule])
  claim are_general_rules(general, all + [cues], rules + [rule]) and index.are_in_order(general)
}

spec fn Matcher.state_after(self, start: [u8]) -> State {
  @path_automaton.state_after(rooted(start))
}

// The state and the rank are those that the matcher has after this start of a path.
spec fn Matcher.has_come_to(self, start: [u8], state: State, rank: Int) -> Bool {
  state == @state_after(start) and is_last(@cues, :met_in(start), rank)
}

spec fn Matcher.is_row(self, row: [Rank], directory: [u8]) -> Bool {
  row.size == @rows.endings.texts.size + 1
    and row[0] == 0
    and every at, text in @rows.endings.texts {
      is_last(@cues, :ending(directory, text), row[at + 1])
    }
}

spec fn Matcher.is_settled(self, place: Place, directory: [u8]) -> Bool {
  @has_come_to(directory, place.state, place.beneath)
    and is_last(@cues, :file(directory), place.file)
    and is_last(@cues, :direct_files(directory), place.direct_files)
    and is_last(@cues, :general_above(directory), place.general)
}

// The places before `end` have all that applies to them, and the rest have only their own rules.
spec fn Matcher.is_complete_before(self, end: Int) -> Bool {
  every id, node in @places.nodes {
    directory = @places.directories[id]
    if id < end {
      @is_settled(node.value, directory)
        and @is_row(@rows.row(node.value.row), directory)
        and (id == root or node.value.file <= @places.nodes[node.parent].value.named_files)
    } else {
      node.value.has_own_rules(@cues, directory)
    }
  }
}

pub spec fn Matcher.is_complete(self) -> Bool { @is_complete_before(@places.nodes.size) }

spec fn Matcher.has_the_rules_of(self, other: Matcher) -> Bool {
  @rules == other.rules
    and @cues == other.cues
    and @places.directories == other.places.directories
    and @rows.endings == other.rows.endings
}

// A rule's place that's on the way to a directory is that directory, or on the way to its parent.
proof fn what_is_above(matcher: Matcher, id: NodeId) {
  require id < matcher.places.nodes.size

  spec directory = matcher.places.directories[id]
  spec above = matcher.places.directories[matcher.places.nodes[id].parent]
  claim id == root
    or matcher.places.has_none_deeper(above + name_tree.name_in(above, directory), above.size)
  claim every cues in matcher.cues {
    is_prefix(cues.directory, directory)
      == (cues.directory == directory or (id != root and is_prefix(cues.directory, above)))
  }

  if id != root {
    name = name_tree.name_in(above, directory)
    name_tree.no_more_names(matcher.places, above + name, above.size)
  }
}

proof fn row_is_inherited(
  matcher: Matcher,
  id: NodeId,
  inherited: [Rank],
  rules: [(EndingId, Rank)],
  row: [Rank],
) {
  spec endings = matcher.rows.endings

  require id < matcher.places.nodes.size
  require are_own_endings(rules, matcher.cues, matcher.places.directories[id], endings.texts)
  require if id == root {
    inherited.size == endings.texts.size + 1 and every rank in inherited { rank == 0 }
  } else {
    matcher.is_row(inherited, matcher.places.directories[matcher.places.nodes[id].parent])
  }

  require row.size == inherited.size, row[0] == inherited[0]
  require every at, text in endings.texts {
    endings.is_last_for(text, inherited[at + 1], rules, row[at + 1])
  }

  claim matcher.is_row(row, matcher.places.directories[id])

  what_is_above(matcher, id)
}

proof fn one_more_byte(cues: Cues, start: [u8]) {
  claim cues.is_met_in(start)
    == (cues.is_met_at(start) or (start.size > 0 and cues.is_met_in(start[..start.size - 1])))
}

proof fn own_or_inherited(all: [Cues], directory: [u8], own: Int, inherited: Int) {
  require is_directory(directory)
  require is_last(all, :beneath(directory), own), is_last(all, :inherited(directory), inherited)

  claim is_last(all, :met_in(directory), max(own, inherited))
}
