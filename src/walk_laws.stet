// Why a walk finds the last rule that matches, though it leaves out nodes and starts from the last
// path's. None of this is compiled.
part of walk

// Whether the steps take just these names.
spec fn leads(steps: [Step], names: [[u8]]) -> Bool {
  decreases steps.size + names.size

  step = steps.last() else return names.is_empty()
  before = steps[..steps.size - 1]
  if step is :any_depth {
    return leads(before, names) or (names.size > 0 and leads(steps, names[..names.size - 1]))
  }

  names.last() is some(name) and step.accepts(name) and leads(before, names[..names.size - 1])
}

// Whether the steps lead to this directory, or to one above it.
spec fn covers(steps: [Step], names: [[u8]]) -> Bool {
  decreases names.size

  leads(steps, names) or (names.size > 0 and covers(steps, names[..names.size - 1]))
}

// The steps before `step_at` take the names before `at`, or a `**` at `step_at` takes the rest.
spec fn has_come(steps: [Step], names: [[u8]], step_at: Int, at: Int) -> Bool {
  0 <= step_at <= steps.size
    and 0 <= at <= names.size
    and (leads(steps[..step_at], names[..at])
      or (steps.get(step_at) is some(:any_depth) and leads(steps[..step_at + 1], names[..at])))
}

spec fn reaches(pattern: Pattern, names: [[u8]]) -> Bool {
  (pattern.reach is not :beneath and leads(pattern.steps, names))
    or (pattern.reach is not :file
      and names.size > 0
      and covers(pattern.steps, names[..names.size - 1]))
}

proof fn fitting_reaches(pattern: Pattern, names: [[u8]], step_at: Int, at: Int) {
  spec steps = pattern.steps

  require has_come(steps, names, step_at, at), fits(steps, pattern.reach, names, step_at, at)
  decreases steps.size - step_at + names.size - at

  claim reaches(pattern, names)

  if step_at < steps.size {
    if steps[step_at] is not :any_depth {
      fitting_reaches(pattern, names, step_at + 1, at + 1)
    } else if fits(steps, pattern.reach, names, step_at + 1, at) {
      fitting_reaches(pattern, names, step_at + 1, at)
    } else {
      fitting_reaches(pattern, names, step_at, at + 1)
    }
  }
}

proof fn leading_fits(pattern: Pattern, names: [[u8]], step_at: Int, at: Int) {
  spec steps = pattern.steps

  require 0 <= step_at <= steps.size, 0 <= at <= names.size, leads(steps[..step_at], names[..at])
  require fits(steps, pattern.reach, names, step_at, at)
    or (steps.get(step_at - 1) is some(:any_depth)
      and fits(steps, pattern.reach, names, step_at - 1, at))
  decreases step_at + at

  claim fits(steps, pattern.reach, names, 0, 0)

  if step_at > 0 {
    if steps[step_at - 1] is not :any_depth {
      leading_fits(pattern, names, step_at - 1, at - 1)
    } else if leads(steps[..step_at - 1], names[..at]) {
      leading_fits(pattern, names, step_at - 1, at)
    } else {
      leading_fits(pattern, names, step_at, at - 1)
    }
  }
}

// A walk goes from the root down, and a pattern is defined from its end back. They agree.
proof fn reaching_is_fitting(pattern: Pattern, names: [[u8]]) {
  spec steps = pattern.steps
  claim reaches(pattern, names) == fits(steps, pattern.reach, names, 0, 0)

  if fits(steps, pattern.reach, names, 0, 0) { fitting_reaches(pattern, names, 0, 0) }
  if pattern.reach is not :beneath and leads(steps, names) {
    leading_fits(pattern, names, steps.size, names.size)
  }

  if pattern.reach is not :file and names.size > 0 {
    above = names[..names.size - 1]
    prove every end in 0..names.size {
      if leads(steps, above[..end]) { fits(steps, pattern.reach, names, 0, 0) }
    } by {
      leading_fits(pattern, names, steps.size, end)
    }
  }
}

spec fn is_reached(tree: Index, id: NodeId, names: [[u8]], is_floating: Bool) -> Bool {
  tree.nodes.get(Int(id)) is some(node)
    and node.is_floating() == is_floating
    and leads(node.steps, names)
}

// The ids are nodes of one kind that the names lead to, and are all those with a rule after
// `floor`.
spec fn are_reached(
  tree: Index,
  ids: [NodeId],
  names: [[u8]],
  is_floating: Bool,
  floor: Rank,
) -> Bool {
  (every id in ids { is_reached(tree, id, names, is_floating) }) and every id, node in tree.nodes {
    if node.is_floating() == is_floating and leads(node.steps, names) and node.last_rule() > floor {
      has_id(ids, 0, ids.size, id)
    }
  }
}

spec fn is_beneath_rule(tree: Index, names: [[u8]], rule: Rank) -> Bool {
  rule == 0 or any node in tree.nodes { node.beneath_rule == rule and covers(node.steps, names) }
}

spec fn is_file_rule(tree: Index, names: [[u8]], rule: Rank) -> Bool {
  any node in tree.nodes { node.file_rule == rule and leads(node.steps, names) }
}

spec fn has_none_beneath_after(tree: Index, names: [[u8]], floor: Rank) -> Bool {
  every node in tree.nodes { node.beneath_rule <= floor or not covers(node.steps, names) }
}

pub spec fn is_matching_rule(tree: Index, names: [[u8]], rule: Rank) -> Bool {
  any entry in tree.patterns {
    entry.0 == rule and fits(entry.1.steps, entry.1.reach, names, 0, 0)
  }
}

spec fn Level.floor(self) -> Rank { max(@winner, @to_beat) }

spec fn Level.is_right(self, tree: Index, direct: [NodeId], floating: [NodeId]) -> Bool {
  opaque

  are_reached(tree, direct, @names, false, @floor())
    and are_reached(tree, floating, @names, true, @floor())
    and is_beneath_rule(tree, @names, @winner)
    and has_none_beneath_after(tree, @names, @floor())
}

spec fn Walk.has_right_flags(self) -> Bool {
  every id, is_set in @is_floating.items { not is_set or has_id(@floating, 0, @floating.size, id) }
}

spec fn Walk.has_right_levels(self, tree: Index) -> Bool {
  @has_right_flags()
    and (every level in @levels {
      0 <= level.direct_start <= level.direct_end <= @direct.size
        and 0 <= level.floating_end <= @floating.size
        and 0 <= level.path_size
        and level.is_right(
          tree,
          @direct[level.direct_start..level.direct_end],
          @floating[..level.floating_end],
        )
    })
    and every deeper in 0..@levels.size {
      every at in 0..deeper {
        @levels[at].direct_end <= @levels[deeper].direct_end
          and @levels[at].floating_end <= @levels[deeper].floating_end
          and @levels[at].path_size <= @levels[deeper].path_size
      }
    }
}

spec fn Walk.is_right(self, tree: Index) -> Bool {
  @has_right_levels(tree)
    and @levels.last() is some(level)
    and level.direct_end == @direct.size
    and level.floating_end == @floating.size
}

spec fn spells_directory(text: [u8], names: [[u8]]) -> Bool {
  is_directory(text) and text.parts('/') == names + ["".bytes]
}

spec fn Level.is_in(self, path: [u8]) -> Bool {
  0 <= @path_size <= path.size and spells_directory(path[..@path_size], @names)
}

// The walk's levels are right, and are directories of the path that it was given last.
pub spec fn Walk.is_ready(self, tree: Index) -> Bool {
  @is_right(tree) and every level in @levels { level.is_in(@last_path) }
}

proof fn last_name(directory: [u8], names: [[u8]], name: [u8]) {
  require spells_directory(directory, names), not name.has('/')

  claim (directory + name).parts('/') == names + [name]

  if directory.size > 0 {
    above = directory[..directory.size - 1]
    prove directory == above + "/".bytes + "".bytes
  }
}

proof fn one_more_directory(level: Level, path: [u8], name: [u8]) {
  require level.is_in(path), path[level.path_size..].cut('/') is (first, some(_)) and first == name

  spec end = level.path_size + name.size + 1
  claim end <= path.size and spells_directory(path[..end], level.names + [name])

  above = path[..level.path_size]
  last_name(above, level.names, name)
  prove path[..end] == (above + name) + "/".bytes + "".bytes
}

spec fn are_children(tree: Index, found: [NodeId], start: Int, names: [[u8]]) -> Bool {
  every at in max(start, 0)..found.size { is_reached(tree, found[at], names, false) }
}

spec fn has_children_of(
  tree: Index,
  found: [NodeId],
  start: Int,
  parent: NodeId,
  name: [u8],
  to_beat: Rank,
) -> Bool {
  every id, node in tree.nodes {
    if tree.is_child(id, Int(parent), name) and node.last_rule() > to_beat {
      has_id(found, start, found.size, id)
    }
  }
}

proof fn children_are_reached(tree: Index, parent: NodeId, names: [[u8]], name: [u8]) {
  require is_reached(tree, parent, names, false) or is_reached(tree, parent, names, true)

  claim every id, node in tree.nodes {
    if tree.is_child(id, Int(parent), name) {
      not node.is_floating() and leads(node.steps, names + [name])
    }
  }
}

proof fn no_child_is_missed(
  tree: Index,
  level: Level,
  direct: [NodeId],
  floating: [NodeId],
  found: [NodeId],
  name: [u8],
  to_beat: Rank,
) {
  spec start = level.direct_end

  require level.is_right(tree, direct, floating), to_beat >= level.floor(), 0 <= start <= found.size
  require every parent in direct { has_children_of(tree, found, start, parent, name, to_beat) }
  require every parent in floating { has_children_of(tree, found, start, parent, name, to_beat) }
  require are_children(tree, found, start, level.names + [name])

  claim are_reached(tree, found[start..], level.names + [name], false, to_beat)

  names = level.names + [name]
  prove every id, node in tree.nodes {
    if not node.is_floating() and leads(node.steps, names) and node.last_rule() > to_beat {
      has_id(found[start..], 0, found.size - start, id)
    }
  } by {
    prove has_id(direct, 0, direct.size, node.parent)
      or has_id(floating, 0, floating.size, node.parent)
  }
}

// A level has the node's rule for what's beneath it, and the node after its `**`.
spec fn is_taken_in(tree: Index, id: NodeId, winner: Rank, floating: [NodeId]) -> Bool {
  tree.nodes.get(Int(id)) is some(node)
    and node.beneath_rule <= winner
    and if node.any_depth is some(star) { has_id(floating, 0, floating.size, Int(star)) }
}

proof fn star_is_reached(tree: Index, id: NodeId, names: [[u8]]) {
  require is_reached(tree, id, names, false)

  claim if tree.nodes[id].any_depth is some(star) { is_reached(tree, star, names, true) }
}

// No pattern ends in `**`.
proof fn floating_nodes_have_no_rules(tree: Index) {
  claim every node in tree.nodes {
    if node.is_floating() { node.file_rule == 0 and node.beneath_rule == 0 }
  }
}

proof fn level_is_whole(
  tree: Index,
  direct: [NodeId],
  above: [NodeId],
  floating: [NodeId],
  names: [[u8]],
  floor_above: Rank,
  floor: Rank,
) {
  require are_reached(tree, direct, names, false, floor_above), floor_above <= floor
  require names.is_empty()
    or (are_reached(tree, above, names[..names.size - 1], true, floor_above)
      and has_none_beneath_after(tree, names[..names.size - 1], floor_above))
  require has_grown(floating, above), every star in floating { is_reached(tree, star, names, true) }
  require every id in direct { is_taken_in(tree, id, floor, floating) }

  claim are_reached(tree, direct, names, false, floor)
  claim are_reached(tree, floating, names, true, floor)
  claim has_none_beneath_after(tree, names, floor)

  // So only the direct nodes can have a rule for what's beneath this level.
  floating_nodes_have_no_rules(tree)
}

proof fn winner_matches(tree: Index, names: [[u8]], rule: Rank) {
  require names.size > 0

  claim if rule != 0
      and (is_file_rule(tree, names, rule)
        or is_beneath_rule(tree, names[..names.size - 1], rule)) {
    is_matching_rule(tree, names, rule)
  }

  prove every entry in tree.patterns {
    reaches(entry.1, names) == fits(entry.1.steps, entry.1.reach, names, 0, 0)
  } by {
    reaching_is_fitting(entry.1, names)
  }
}

proof fn no_later_rule_matches(
  tree: Index,
  files: [NodeId],
  names: [[u8]],
  floor: Rank,
  winner: Rank,
) {
  require names.size > 0, floor <= winner, are_reached(tree, files, names, false, floor)
  require has_none_beneath_after(tree, names[..names.size - 1], floor)
  require every id in files { tree.nodes[id].file_rule <= winner }

  claim every entry in tree.patterns {
    entry.0 <= winner or not fits(entry.1.steps, entry.1.reach, names, 0, 0)
  } by {
    reaching_is_fitting(entry.1, names)
  }
}
