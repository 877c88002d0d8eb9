// Follows a path down the index, along every edge that fits at once. This handles any pattern.
import ./index { Index, NodeId, no_rule }
import ./name_table { Name }

// What's known about one directory on the way down a path.
type Level {
  path_size: Int,     // The size of its path, with the final slash.
  winner: Int,        // The last rule that matches everything beneath it.
  to_beat: Int,       // Rules up to this one may have been left out of it.
  direct_start: Int,  // Its own nodes are this part of the walk's `direct`.
  direct_end: Int,
  floating_end: Int,  // It has this many of the walk's `floating`.
}

pub type Walk {
  levels: List<Level> = [],   // The root comes first.
  direct: List<NodeId> = [],  // Nodes whose edges apply to the next name alone.
  // Nodes after a `**`, whose edges apply at every depth from then on.
  floating: List<NodeId> = [],
  is_floating: SideTable<NodeId, Bool>,
}

pub fn Walk.new(tree: Index) -> Walk {
  var walk = Walk { is_floating: SideTable<NodeId, Bool>.filled(tree.nodes, false) }
  walk.direct.push(tree.root())
  walk.push_level(tree, 0, no_rule, no_rule, 0)
  walk
}

// Returns the last rule that matches the path, if that's later than `to_beat`.
//
// It starts from the deepest directory that the path shares with `last_path`, which it was given
// last. So in a sorted list most paths only cost a lookup of their file name.
pub fn Walk.winner(edit self, tree: Index, path: [u8], last_path: [u8], to_beat: Int) -> Int? {
  @climb_to(path.common_prefix(last_path).size, to_beat)
  var rest = path[@deepest().path_size..]
  while rest.cut('/') is (directory, some(below)) {
    @descend(tree, Name(directory), to_beat)
    rest = below
  }

  winner = @file_winner(tree, Name(rest), to_beat)
  if winner > to_beat { winner } else { none }
}

fn Walk.deepest(self) -> Level { @levels[@levels.size - 1] }

// Leaves each directory whose path is longer than this, or that may lack a rule that matters now.
fn Walk.climb_to(edit self, path_size: Int, to_beat: Int) {
  while @deepest().path_size > path_size or @deepest().to_beat > to_beat { _ = @levels.pop() }
  level = @deepest()
  for id in @floating[level.floating_end..] { @is_floating[id] = false }
  @floating.truncate(level.floating_end)
  @direct.truncate(level.direct_end)
}

fn Walk.descend(edit self, tree: Index, directory: Name, to_beat: Int) {
  level = @deepest()
  @add_children(tree, directory, max(level.winner, to_beat))
  @push_level(
    tree,
    level.path_size + directory.bytes.size + 1,
    level.winner,
    to_beat,
    level.direct_end,
  )
}

// Adds the nodes that a name in the deepest directory leads to, at the end of `direct`.
inline fn Walk.add_children(edit self, tree: Index, name: Name, to_beat: Int) {
  level = @deepest()
  for at in level.direct_start..level.direct_end {
    parent = @direct[at]
    tree.add_children(parent, name, to_beat, edit @direct)
  }

  for parent in @floating { tree.add_children(parent, name, to_beat, edit @direct) }
}

// Makes a level of the nodes in `direct` from `direct_start` on, which a directory has just led to.
fn Walk.push_level(
  edit self,
  tree: Index,
  path_size: Int,
  winner_above: Int,
  to_beat: Int,
  direct_start: Int,
) {
  var winner = winner_above
  for id in @direct[direct_start..] {
    node = tree.nodes[id]
    winner = max(winner, node.beneath_rule)

    // `**/a/**/b` meets its second `**` at every `a`. Adding it each time would multiply the work.
    if node.any_depth is some(child) and not @is_floating[child] {
      @is_floating[child] = true
      @floating.push(child)
    }
  }

  @levels.push(Level {
    path_size,
    winner,
    to_beat,
    direct_start,
    direct_end: @direct.size,
    floating_end: @floating.size,
  })
}

fn Walk.file_winner(edit self, tree: Index, file: Name, to_beat: Int) -> Int {
  level = @deepest()
  var winner = max(level.winner, to_beat)
  @add_children(tree, file, winner)
  for child in @direct[level.direct_end..] { winner = max(winner, tree.nodes[child].file_rule) }
  @direct.truncate(level.direct_end)
  winner
}
