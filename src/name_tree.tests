fn NameTree.find(self, parent: NodeId, name: [u8]) -> NodeId {
  @child(parent, name + List.filled(margin, u8('x')), 0, name.size)
}

test "a tree agrees with a Map" (keys: List<(u8, List<u8>)>) {
  var tree = NameTree(0), model = Map<(NodeId, List<u8>), NodeId>()
  for (choice, name) in keys {
    parent = u32(Int(choice) % tree.nodes.size)
    expect tree.find(parent, name) == (model.get((parent, name)) else root)
    expected = copy model.get_or_insert((parent, name), u32(tree.nodes.size))
    expect tree.add(parent, name, 0) == expected
  }

  for (parent, name), id in model { expect tree.find(parent, name) == id }
}

test "names of every size that differ in any one byte stay apart, and spread out" {
  size = each(1..100)
  names = List.filled_by(size, at => "a".repeat(at) + "b" + "a".repeat(size - at - 1))
  var tree = NameTree(0)
  for name in names { _ = tree.add(root, name, 0) }
  for at, name in names { expect tree.find(root, name) == at + 1 }
  expect tree.find(root, "a".repeat(size)) == root

  hashes = tree.nodes.map(node => hash(root, tree.names, node.name_start, node.name_size))
  expect Set.of(hashes).size == hashes.size
}
