// The general index, which takes any pattern: a tree with an edge for each segment. Patterns that
// start alike share their nodes.
part index_laws

import ./glob { Glob }
import ./name_table { Name, NameTable }
import ./pattern { Pattern, Step }
import ./ranking { Rank }
import ./wildcards { GlobSets, has_grown }

pub type NodeId = index of Index.nodes

pub type Node {
  pub readonly file_rule: Rank = 0,        // The last rule for a file that leads here.
  pub readonly beneath_rule: Rank = 0,     // The last for all beneath a directory that leads here.
  pub readonly deeper_rule: Rank = 0,      // The last whose pattern goes on from here.
  pub readonly any_depth: NodeId? = none,  // Where `**` leads.
  has_literals: Bool = false,
  pub readonly parent: ProofOnly<Size>,
  pub readonly steps: ProofOnly<List<Step>>,  // The steps that lead here from the root.
}

pub type Index {
  pub readonly nodes: List<Node>,
  literals: NameTable<NodeId>,  // Grouped by the parent node.
  globs: GlobSets<NodeId>,      // A set for each node.
  pub readonly patterns: ProofOnly<List<(Rank, Pattern)>>,
}
  claim @nodes.size > 0 and @nodes[0].steps.is_empty()
  claim every id in 1..@nodes.size { is_under_its_parent(@nodes, id) }

  // Each node is linked from its parent, by its last step.
  claim every id, node in @nodes {
    match node.steps.last() {
      some(:literal(name)) => @nodes[node.parent].has_literals
        and @literals.contents.get((node.parent, name)) is some(child)
        and Int(child) == id
      some(:any_depth) => @nodes[node.parent].any_depth is some(child) and Int(child) == id
      some(:wildcard(glob)) => any member in @globs.members {
        member.set == node.parent and member.glob == glob and Int(member.target) == id
      }
      none => true
    }
  }

  // There are no other links.
  claim every key, child in @literals.contents {
    step_to(@nodes, key.0, child) is some(:literal(name)) and name == key.1
  }
  claim every id, node in @nodes {
    if node.any_depth is some(child) { step_to(@nodes, id, child) is some(:any_depth) }
  }
  claim every member in @globs.members {
    step_to(@nodes, member.set, member.target) is some(:wildcard(glob)) and glob == member.glob
  }

  // Each node has the last of the rules that end at it.
  claim every node in @nodes { node.has_rules_from(@patterns) }
  claim every entry in @patterns {
    any node in @nodes { node.has_rule(entry.0, entry.1) }
  }

pub fn Index.root(self) -> NodeId { NodeId.at(@nodes, 0) }

type WildcardChildren = Map<(NodeId, Glob), NodeId>

// Each pattern comes with the rank of its rule.
pub fn compile(patterns: [(Rank, Pattern)]) -> Index {
  proved require are_in_order(patterns)
  claim result.patterns == patterns

  var globs = GlobSets<NodeId>(), wildcard_children = WildcardChildren()
  _ = globs.add_set()
  var index = Index {
    nodes: [Node { parent: proof_only(0), steps: proof_only([]) }],
    literals: NameTable(),
    globs,
    patterns: proof_only([]),
  }

  for at, (rank, pattern) in patterns {
    invariant index.patterns == patterns[..at] and index.has_children(wildcard_children)
    invariant index.has_none_after(if at == 0 { 0 } else { patterns[at - 1].0 })

    index.add(rank, pattern, edit wildcard_children)
  }

  index
}

// The rules come in order, so each simply overwrites the earlier ones.
fn Index.add(edit self, rank: Rank, pattern: Pattern, edit wildcard_children: WildcardChildren) {
  proved require rank > 0 and @has_none_after(rank) and @has_children(wildcard_children)
  claim @has_none_after(rank) and @has_children(wildcard_children)
  claim @patterns == old @patterns + [(rank, pattern)]

  var id = @root()
  for at, step in pattern.steps {
    invariant Int(id) < @nodes.size and @nodes[id].steps == pattern.steps[..at]
    invariant at == 0 or @nodes[@nodes[id].parent].deeper_rule == rank

    id = @child(id, step, rank, edit wildcard_children)
  }

  spec before = @nodes
  if pattern.reach is not :beneath { @nodes[id].file_rule = rank }
  if pattern.reach is not :file { @nodes[id].beneath_rule = rank }
  prove @nodes[id].has_rule(rank, pattern)
  proof rules_are_kept(before, @nodes, @patterns)
  @patterns = proof_only(@patterns + [(rank, pattern)])
}

// Takes one step of the rule with this rank, and adds the child if it's new.
fn Index.child(
  edit self,
  parent: NodeId,
  step: Step,
  rank: Rank,
  edit wildcard_children: WildcardChildren,
) -> NodeId {
  proved require rank > 0 and @has_none_after(rank) and @has_children(wildcard_children)
  proved require Int(parent) < @nodes.size
    and not (step is :any_depth and @nodes[parent].is_floating())
  proved require Int(parent) == 0 or @nodes[@nodes[parent].parent].deeper_rule == rank
  claim @has_none_after(rank) and @has_children(wildcard_children)
  claim @patterns == old @patterns and step_to(@nodes, Int(parent), result) == step
  claim @nodes[parent].deeper_rule == rank and @nodes[parent].steps == old @nodes[parent].steps

  @nodes[parent].deeper_rule = rank
  known = match step {
    :literal(name) => @literals.get(Int(parent), Name(name))
    :any_depth => copy @nodes[parent].any_depth
    :wildcard(glob) => copy wildcard_children.get((parent, glob))
  }

  if known is some(child) {
    proof rules_are_kept(old @nodes, @nodes, @patterns)
    return child
  }

  child = NodeId(@nodes.size)
  @nodes.push(Node {
    parent: proof_only(Int(parent)),
    steps: proof_only(@nodes[parent].steps + [step]),
  })

  _ = @globs.add_set()
  match step {
    :literal(name) => {
      @literals.insert(Int(parent), Name(name), child)
      @nodes[parent].has_literals = true
    }
    :any_depth => @nodes[parent].any_depth = child
    :wildcard(glob) => {
      @globs.add(Int(parent), glob, child)
      wildcard_children[(parent, glob)] = child
    }
  }

  proof rules_are_kept(old @nodes, @nodes, @patterns)
  child
}

pub fn Node.last_rule(self) -> Rank { max(max(@file_rule, @beneath_rule), @deeper_rule) }

// Adds each child that the name leads to, once. It may leave out those that have no rule later than
// `to_beat`.
pub inline fn Index.add_children(
  self,
  parent: NodeId,
  name: Name,
  to_beat: Rank,
  edit found: List<NodeId>,
) {
  spec start_size = old found.size
  claim Int(parent) < @nodes.size and has_grown(found, old found)
  claim every at in start_size..found.size { @is_child(Int(found[at]), Int(parent), name.bytes) }
  claim every id, node in @nodes {
    if @is_child(id, Int(parent), name.bytes) and node.last_rule() > to_beat {
      has_id(found, start_size, found.size, id)
    }
  }

  node = @nodes[parent]
  if node.deeper_rule <= to_beat { return }

  if node.has_literals and @literals.get(Int(parent), name) is some(child) { found.push(child) }
  @globs.add_matches(Int(parent), name.bytes, id => @nodes[id].last_rule() > to_beat, edit found)
}
