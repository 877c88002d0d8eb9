// The general index, which takes any pattern: a tree with an edge for each segment. Patterns that
// start alike share their nodes.
import ./glob { Glob }
import ./name_table { Name, NameTable }
import ./pattern { Pattern }
import ./wildcards { GlobSets }

// A rule is known by its position in the file, so the last of several is their maximum.
pub const no_rule = -1

pub type NodeId = index of Index.nodes

pub type Node {
  pub readonly file_rule: Int = no_rule,  // The last rule for a file that leads here.
  // The last for all beneath a directory that leads here.
  pub readonly beneath_rule: Int = no_rule,
  pub readonly deeper_rule: Int = no_rule,  // The last whose pattern goes on from here.
  pub readonly any_depth: NodeId? = none,   // Where `**` leads.
  has_literals: Bool = false,
}

pub type Index {
  pub readonly nodes: List<Node>,
  literals: NameTable<NodeId>,  // Grouped by the parent node.
  globs: GlobSets<NodeId>,      // A set for each node.
}

pub fn Index.root(self) -> NodeId { NodeId.at(@nodes, 0) }

// Each pattern comes with the position of its rule.
pub fn compile(patterns: [(Int, Pattern)]) -> Index {
  var index = Index { nodes: [], literals: NameTable(), globs: GlobSets() }
  _ = index.add_node()
  var wildcard_children = Map<(NodeId, Glob), NodeId>()

  // The rules come in order, so each simply overwrites the earlier ones.
  for (position, pattern) in patterns {
    var id = index.root()
    for step in pattern.steps {
      index.nodes[id].deeper_rule = position
      id = match step {
        :literal(name) => index.literal_child(id, Name(name))
        :any_depth => index.any_depth_child(id)
        :wildcard(glob) =>
          wildcard_children.get_or_insert_by((id, glob), () => index.add_wildcard_child(id, glob))
      }
    }

    if pattern.reach is not :beneath { index.nodes[id].file_rule = position }
    if pattern.reach is not :file { index.nodes[id].beneath_rule = position }
  }

  index
}

fn Index.add_node(edit self) -> NodeId {
  @nodes.push(Node {})
  _ = @globs.add_set()
  NodeId.at(@nodes, @nodes.size - 1)
}

fn Index.literal_child(edit self, parent: NodeId, name: Name) -> NodeId {
  if @literals.get(Int(parent), name) is some(known) { return known }

  child = @add_node()
  @literals.insert(Int(parent), name, child)
  @nodes[parent].has_literals = true
  child
}

fn Index.any_depth_child(edit self, parent: NodeId) -> NodeId {
  if @nodes[parent].any_depth is some(known) { return known }

  child = @add_node()
  @nodes[parent].any_depth = child
  child
}

fn Index.add_wildcard_child(edit self, parent: NodeId, glob: Glob) -> NodeId {
  child = @add_node()
  @globs.add(Int(parent), glob, child)
  child
}

fn Node.last_rule(self) -> Int { max(max(@file_rule, @beneath_rule), @deeper_rule) }

// Adds each child that the name leads to, once. It may leave out those that have no rule later than
// `to_beat`.
pub inline fn Index.add_children(
  self,
  parent: NodeId,
  name: Name,
  to_beat: Int,
  edit found: List<NodeId>,
) {
  node = @nodes[parent]
  if node.deeper_rule <= to_beat { return }

  if node.has_literals and @literals.get(Int(parent), name) is some(child) { found.push(child) }
  @globs.add_matches(Int(parent), name.bytes, id => @nodes[id].last_rule() > to_beat, edit found)
}
