import ./batch { Batch }

fn NameTree.find(self, parent: NodeId, name: [u8]) -> NodeId {
  @child(parent, name + List.filled(margin, u8('x')), 0, name.size)
}

fn names_of(path: Str) -> List<List<u8>> { path.bytes.split('/').map(name => copy name) }

test "a tree agrees with a Map" (keys: List<(u8, List<u8>)>) {
  var tree = NameTree(0), model = Map<(NodeId, List<u8>), NodeId>()
  var paths: List<List<List<u8>>> = [[]]
  for (choice, bytes) in keys {
    (parent, name) = (u32(Int(choice) % paths.size), bytes.replace("/", ""))
    expect tree.find(parent, name) == (model.get((parent, name)) else root)
    path = paths[parent] + [name]
    expected = copy model.get_or_insert((parent, name), u32(paths.size))
    expect tree.add(path, 0) == expected and tree.name(expected) == name
    if expected == paths.size { paths.push(path) }
  }

  for (parent, name), id in model { expect tree.find(parent, name) == id }
}

test "names of every size that differ in any one byte stay apart, and spread out" {
  size = each(1..100)
  names = List.filled_by(size, at => "a".repeat(at) + "b" + "a".repeat(size - at - 1))
  var tree = NameTree(0)
  for name in names { _ = tree.add(names_of(name), 0) }
  for at, name in names { expect tree.find(root, name) == at + 1 }
  expect tree.find(root, "a".repeat(size)) == root
  expect Set.of(tree.nodes.map(node => node.hash)).size == tree.nodes.size
}

test "full buckets and tags that match by chance don't mislead a descent" {
  var tree = NameTree(0)
  known = List.filled_by(4000, n => tree.add(names_of("top/{n * 7919}"), 0))
  top = tree.find(root, "top")
  expect tree.table.ids.chunks(16).any(bucket => not bucket.has(root))

  paths = List.filled_by(40_000, n => copy "top/{n * 7919}/below/".bytes)
  batch = Batch.of(paths)
  expect batch.spans[known.size..].any(span => tree.guess(batch.bytes, span).1 > "top/".size)

  descent = tree.descend(batch.bytes, batch.spans)
  for n, span in descent.rests {
    rest = span.within(batch.bytes)
    (id, expected) = if n < known.size { (known[n], "below/") } else { (top, "{n * 7919}/below/") }
    expect descent.ids[n] == id and rest == expected.bytes
  }
}
