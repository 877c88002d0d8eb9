// Follows a path down the index, along every edge that fits at once. This handles any pattern.
part walk_laws

import ./index { Index, NodeId, has_id }
import ./name_table { Name }
import ./name_tree { is_directory }
import ./pattern { Pattern, Step, fits }
import ./ranking { Rank }
import ./wildcards { has_grown }

// What's known about one directory on the way down a path.
type Level {
  path_size: Int,     // The size of its path, with the final slash.
  winner: Rank,       // The last rule that matches everything beneath it.
  to_beat: Rank,      // Rules up to this one may have been left out of it.
  direct_start: Int,  // Its own nodes are this part of the walk's `direct`.
  direct_end: Int,
  floating_end: Int,  // It has this many of the walk's `floating`.
  names: ProofOnly<List<List<u8>>>,
}

pub type Walk {
  last_path: [u8] = [],
  levels: List<Level> = [],   // Its directories. The root comes first.
  direct: List<NodeId> = [],  // Nodes whose edges apply to the next name alone.
  // Nodes after a `**`, whose edges apply at every depth from then on.
  floating: List<NodeId> = [],
  is_floating: SideTable<NodeId, Bool>,
}

pub fn Walk.new(tree: Index) -> Walk {
  claim result.is_ready(tree)

  var walk = Walk { is_floating: SideTable<NodeId, Bool>.filled(tree.nodes, false) }
  walk.direct.push(tree.root())
  walk.push_level(tree, 0, 0, 0, 0, proof_only([]))
  walk
}

// Returns the last rule that matches the path, or `to_beat` if none is later than that.
//
// It starts from the deepest directory that the path shares with the last one. So in a sorted list
// most paths only cost a lookup of their file name.
pub fn Walk.winner(edit self, tree: Index, path: [u8], to_beat: Rank) -> Rank {
  from path

  proved require @is_ready(tree)
  claim @is_ready(tree)
  claim result == to_beat or (result > to_beat and is_matching_rule(tree, path.parts('/'), result))
  claim every entry in tree.patterns { entry.0 <= result or not entry.1.accepts(path) }

  common = path.common_prefix(@last_path).size
  @climb_to(proof_only(tree), common, to_beat)

  var rest = path[@deepest().path_size..]
  while rest.cut('/') is (directory, some(below)) {
    invariant rest == path[@deepest().path_size..]

    proof one_more_directory(@deepest(), path, directory)
    @descend(tree, Name(directory), to_beat)
    rest = below
  }

  proof last_name(path[..@deepest().path_size], @deepest().names, rest)
  @last_path = path
  @file_winner(tree, Name(rest), to_beat)
}

fn Walk.deepest(self) -> Level { @levels[@levels.size - 1] }

// Leaves each directory whose path is longer than this, or that may lack a rule that matters now.
fn Walk.climb_to(edit self, tree: ProofOnly<Index>, path_size: Int, to_beat: Rank) {
  proved require @is_right(tree)
  claim @is_right(tree) and @levels.is_prefix_of(old @levels)
  claim @deepest().path_size <= path_size and @deepest().to_beat <= to_beat

  while @deepest().path_size > path_size or @deepest().to_beat > to_beat {
    invariant @levels.is_prefix_of(old @levels)

    _ = @levels.pop()
  }

  level = @deepest()
  for at in level.floating_end..@floating.size {
    invariant every id, is_set in @is_floating.items {
      not is_set
        or has_id(@floating, 0, level.floating_end, id)
        or has_id(@floating, at, @floating.size, id)
    }

    @is_floating[@floating[at]] = false
  }

  @floating.truncate(level.floating_end)
  @direct.truncate(level.direct_end)
}

fn Walk.descend(edit self, tree: Index, directory: Name, to_beat: Rank) {
  proved require @is_right(tree) and @deepest().to_beat <= to_beat
  claim @is_right(tree) and @levels == old @levels + [@deepest()]
  claim @deepest().names == (old self).deepest().names + [directory.bytes]
  claim @deepest().path_size == (old self).deepest().path_size + directory.bytes.size + 1
  claim @deepest().to_beat == to_beat

  level = @deepest()
  @add_children(tree, directory, max(level.winner, to_beat))
  @push_level(
    tree,
    level.path_size + directory.bytes.size + 1,
    level.winner,
    to_beat,
    level.direct_end,
    proof_only(level.names + [directory.bytes]),
  )
}

// Adds the nodes that a name in the deepest directory leads to, at the end of `direct`.
inline fn Walk.add_children(edit self, tree: Index, name: Name, to_beat: Rank) {
  spec last = (old self).deepest()
  spec names = last.names + [name.bytes]
  proved require @is_right(tree) and to_beat >= @deepest().floor()
  claim identical(self, Walk { ..old self, direct: @direct }) and has_grown(@direct, old @direct)
  claim @has_right_levels(tree)
  claim are_reached(tree, @direct[last.direct_end..], names, false, to_beat)

  level = @deepest()
  spec parents = @direct[level.direct_start..level.direct_end]
  for at in level.direct_start..level.direct_end {
    invariant every done in level.direct_start..at {
      has_children_of(tree, @direct, level.direct_end, (old @direct)[done], name.bytes, to_beat)
    }

    parent = @direct[at]
    proof children_are_reached(tree, parent, level.names, name.bytes)
    tree.add_children(parent, name, to_beat, edit @direct)
  }

  for at, parent in @floating {
    invariant every done in 0..at {
      has_children_of(tree, @direct, level.direct_end, @floating[done], name.bytes, to_beat)
    }

    proof children_are_reached(tree, parent, level.names, name.bytes)
    tree.add_children(parent, name, to_beat, edit @direct)
  }

  proof no_child_is_missed(tree, level, parents, @floating, @direct, name.bytes, to_beat)
}

// Makes a level of the nodes in `direct` from `direct_start` on, which a directory has just led to.
fn Walk.push_level(
  edit self,
  tree: Index,
  path_size: Int,
  winner_above: Rank,
  to_beat: Rank,
  direct_start: Int,
  names: ProofOnly<List<List<u8>>>,
) {
  spec floor = max(winner_above, to_beat)
  proved require @has_right_levels(tree) and 0 <= direct_start <= @direct.size and path_size >= 0
  proved require every level in @levels { level.path_size <= path_size }
  proved require are_reached(tree, @direct[direct_start..], names, false, floor)
  proved require is_beneath_rule(tree, names, winner_above)
  proved require if names.is_empty() {
    @floating.is_empty()
  } else {
    are_reached(tree, @floating, names[..names.size - 1], true, floor)
      and has_none_beneath_after(tree, names[..names.size - 1], floor)
  }

  claim @is_right(tree) and @levels == old @levels + [@deepest()]
  claim @deepest().names == names and @deepest().path_size == path_size
  claim @deepest().to_beat == to_beat

  var winner = winner_above
  spec reached = @direct[direct_start..]
  for at, id in @direct[direct_start..] {
    invariant has_grown(@floating, old @floating) and @has_right_flags()
    invariant winner >= winner_above and is_beneath_rule(tree, names, winner)
    invariant every done in 0..at { is_taken_in(tree, reached[done], winner, @floating) }

    // A `**` may take no names, so the node after it is reached as soon as this one is.
    proof star_is_reached(tree, id, names)
    node = tree.nodes[id]
    winner = max(winner, node.beneath_rule)

    // `**/a/**/b` meets its second `**` at every `a`. Adding it each time would multiply the work.
    if node.any_depth is some(child) and not @is_floating[child] {
      @is_floating[child] = true
      @floating.push(child)
    }
  }

  proof level_is_whole(tree, reached, old @floating, @floating, names, floor, max(winner, to_beat))

  @levels.push(Level {
    path_size,
    winner,
    to_beat,
    direct_start,
    direct_end: @direct.size,
    floating_end: @floating.size,
    names,
  })
}

fn Walk.file_winner(edit self, tree: Index, file: Name, to_beat: Rank) -> Rank {
  spec names = (old self).deepest().names + [file.bytes]
  proved require @is_right(tree) and @deepest().to_beat <= to_beat
  claim identical(self, old self)
  claim result == to_beat or (result > to_beat and is_matching_rule(tree, names, result))
  claim every entry in tree.patterns {
    entry.0 <= result or not fits(entry.1.steps, entry.1.reach, names, 0, 0)
  }

  level = @deepest()
  var winner = max(level.winner, to_beat)
  spec floor = winner
  @add_children(tree, file, winner)
  spec children = @direct[level.direct_end..]
  for child in @direct[level.direct_end..] {
    invariant winner == floor or (winner > floor and is_file_rule(tree, names, winner))

    winner = max(winner, tree.nodes[child].file_rule)
  }

  proof winner_matches(tree, names, winner)
  proof no_later_rule_matches(tree, children, names, floor, winner)
  @direct.truncate(level.direct_end)
  winner
}
