// What the index's nodes stand for. None of this is compiled.
part of index

pub spec fn are_in_order(patterns: [(Rank, Pattern)]) -> Bool {
  every at, entry in patterns {
    entry.0 >= if at == 0 { 1 } else { patterns[at - 1].0 }
  }
}

// Whether a `**` leads here.
pub spec fn Node.is_floating(self) -> Bool { @steps.last() is some(:any_depth) }

// Whether the name leads from the one node to the other.
pub spec fn Index.is_child(self, id: Int, parent: Int, name: [u8]) -> Bool {
  @nodes.get(id) is some(node)
    and node.parent == parent
    and node.steps.last() is some(step)
    and step.accepts(name)
}

pub spec fn has_id(ids: [NodeId], start: Int, end: Int, id: Int) -> Bool {
  any at in max(start, 0)..min(end, ids.size) { Int(ids[at]) == id }
}

pub spec fn is_under_its_parent(nodes: [Node], id: Int) -> Bool {
  node = nodes.get(id) else return false
  parent = nodes.get(node.parent) else return false
  node.parent < id
    and node.steps.size > 0
    and node.steps[..node.steps.size - 1] == parent.steps
    and node.last_rule() <= parent.deeper_rule
    and not (node.is_floating() and parent.is_floating())
}

pub spec fn step_to(nodes: [Node], parent: Int, child: NodeId) -> Step? {
  if nodes.get(Int(child)) is some(node) and node.parent == parent {
    node.steps.last()
  } else {
    none
  }
}

// The node has the rule, or a later one in its place.
pub spec fn Node.has_rule(self, rank: Rank, pattern: Pattern) -> Bool {
  @steps == pattern.steps
    and (pattern.reach is :beneath or @file_rule >= rank)
    and (pattern.reach is :file or @beneath_rule >= rank)
}

pub spec fn Node.has_rules_from(self, patterns: [(Rank, Pattern)]) -> Bool {
  (@file_rule == 0 or any entry in patterns {
    entry.0 == @file_rule and entry.1.steps == @steps and entry.1.reach is not :beneath
  })
    and (@beneath_rule == 0 or any entry in patterns {
      entry.0 == @beneath_rule and entry.1.steps == @steps and entry.1.reach is not :file
    })
}

spec fn Index.has_none_after(self, rank: Rank) -> Bool {
  every node in @nodes { node.last_rule() <= rank }
}

spec fn Index.has_children(self, children: WildcardChildren) -> Bool {
  every key, child in children { step_to(@nodes, Int(key.0), child) == :wildcard(key.1) }
}

proof fn rules_are_kept(before: [Node], after: [Node], patterns: [(Rank, Pattern)]) {
  require before.size <= after.size
  require every id, node in before {
    after[id].steps == node.steps
      and after[id].file_rule >= node.file_rule
      and after[id].beneath_rule >= node.beneath_rule
  }

  require every entry in patterns {
    any node in before { node.has_rule(entry.0, entry.1) }
  }

  claim every entry in patterns {
    any node in after { node.has_rule(entry.0, entry.1) }
  }
}
