// A tree with an edge for each plain name, as in a file system. One hash table holds all the edges.
// It's kept so sparse that a lookup seldom takes a branch, whether or not it finds anything.
import hint
import ./batch { margin }

pub type NodeId = u32

// No edge leads to the root, so its id also stands for a name that wasn't found.
pub const root: NodeId = 0

pub type Node<T> { pub readonly parent: NodeId, name_start: u32, name_size: u32, pub value: T }

const slots_for_each_node = 8

// A node comes after its parent. `names` ends in a margin, and the count of slots is a power of
// two.
pub type NameTree<T> { pub nodes: List<Node<T>>, names: List<u8>, slots: List<NodeId> }

pub fn NameTree.new<T>(take value: T) -> NameTree<T> {
  NameTree {
    nodes: [Node { parent: u32.max_value(), name_start: 0, name_size: 0, value }],
    names: List.filled(margin, 0),
    slots: List.filled(slots_for_each_node, root),
  }
}

pub fn NameTree.name(self, id: NodeId) -> [u8] {
  node = @nodes[id]
  @names[node.name_start..][..node.name_size]
}

const low_bytes: [u64; 9] = [
  0, 0xff, 0xffff, 0xff_ffff, 0xffff_ffff, 0xff_ffff_ffff, 0xffff_ffff_ffff, 0xff_ffff_ffff_ffff,
  0xffff_ffff_ffff_ffff,
]

// The full product of two words, folded into one.
fn mix(a: u64, b: u64) -> u64 { (a *% b) ^ a.mul_high(b) }

const multiplier: u64 = 0x9e37_79b9_7f4a_7c15

// Three words, which may overlap, cover a name of up to 24 bytes.
inline fn hash(parent: NodeId, bytes: [u8], at: Size, size: Size) -> u64 {
  mask = low_bytes[min(size, 8)]
  last = max(size - 8, 0)
  var sum = (u64(parent) +% (bytes.load_le64(at + last / 2) & mask)) *% multiplier
  if size > 24 {
    hint.cold_path()
    for word in 8..last by 8 { sum = mix(sum ^ bytes.load_le64(at + word), multiplier) }
  }

  sum = (sum.rotate_left(23) ^ (bytes.load_le64(at) & mask)) *% multiplier
  ((sum.rotate_left(23) +% u64(size)) ^ (bytes.load_le64(at + last) & mask)) *% multiplier
}

fn NameTree.first_slot(self, hash: u64) -> Size { Size(hash.mul_high(u64(@slots.size))) }

// Returns the child whose name is the `size` bytes from `at`, which a margin has to follow.
pub inline fn NameTree.child(self, parent: NodeId, bytes: [u8], at: Size, size: Size) -> NodeId {
  var slot = @first_slot(hash(parent, bytes, at, size))
  loop {
    id = @slots[slot]
    node = @nodes[id]
    common = batch.common_size(bytes, at, @names, node.name_start, min(size, node.name_size))
    is_match = (node.parent == parent) & (node.name_size == size) & (common == size)
    if is_match | (id == root) { return id }
    slot = (slot + 1) & (@slots.size - 1)
  }
}

// Returns the child with this name, which is added with the value if it's new.
pub simd fn NameTree.add<T>(edit self, parent: NodeId, name: [u8], take value: T) -> NodeId {
  start = @names.size - margin
  @names.grow_by(name.size, 0)
  @names[start..start + name.size].copy_from(name)
  known = @child(parent, @names, start, name.size)
  if known != root {
    @names.truncate(start + margin)
    return known
  }

  @nodes.push(Node { parent, name_start: u32(start), name_size: u32(name.size), value })
  id = u32(@nodes.size - 1)
  if @nodes.size * slots_for_each_node > @slots.size {
    @slots = List.filled(@slots.size * 2, root)
    for earlier in 1..id { @place(earlier) }
  }

  @place(id)
  id
}

fn NameTree.place(edit self, id: NodeId) {
  node = @nodes[id]
  var slot = @first_slot(hash(node.parent, @names, node.name_start, node.name_size))
  while @slots[slot] != root { slot = (slot + 1) & (@slots.size - 1) }
  @slots[slot] = id
}
