// A tree with an edge for each plain name, as in a file system. One hash table holds all the nodes,
// each by the hash of its whole path, so the lookups for a path's names don't wait for each other.
import masks
import ./batch { Span, margin }
import ./buckets { Buckets }
import ./name_table { Name }

pub type NodeId = u32

// No edge leads to the root, so its id also stands for a name that wasn't found.
pub const root: NodeId = 0

// Its path, with a final slash, is in the tree's `paths`.
pub type Node<T> {
  hash: u64,
  path_start: u32,
  path_size: u32,
  pub readonly parent: NodeId,
  pub value: T,
}

// A node comes after its parent, and `paths` ends in a margin.
pub type NameTree<T> { pub nodes: List<Node<T>>, paths: List<u8>, table: Buckets }

pub fn NameTree.new<T>(take value: T) -> NameTree<T> {
  NameTree {
    nodes: [Node { hash: 0, path_start: 0, path_size: 0, parent: root, value }],
    paths: List.filled(margin, 0),
    table: Buckets(),
  }
}

pub fn NameTree.name(self, id: NodeId) -> [u8] {
  if id == root { return [] }
  node = @nodes[id]
  @paths[node.path_start..][@nodes[node.parent].path_size..Int(node.path_size) - 1]
}

// A name of up to this size is hashed as three words, with the bytes after it masked off.
const short_size = 24

const word_masks: [[u64; 3]; short_size + 1] = all_word_masks()

fn all_word_masks() -> [[u64; 3]; short_size + 1] {
  var all = [[u64(0); 3]; short_size + 1]
  for size in 0..=short_size {
    for word in 0..3 { all[size][word] = low_bytes(size - 8 * word) }
  }

  all
}

fn low_bytes(count: Int) -> u64 {
  if count >= 8 { u64.max_value() } else { (u64(1) << (8 * max(count, 0))) - 1 }
}

// The name is the `size` bytes from `at`, which a margin has to follow.
inline fn child_hash(parent_hash: u64, bytes: [u8], at: Size, size: Size) -> u64 {
  seed = parent_hash.rotate_left(29) +% 1
  if size > short_size {
    return (seed ^ Name(bytes[at..at + size]).hash) *% 0x9e37_79b9_7f4a_7c15
  }

  (words, mask) = (bytes[at..at + short_size], word_masks[size])
  ((seed ^ (words.load_le64(0) & mask[0])) *% 0x9e37_79b9_7f4a_7c15)
    +% ((words.load_le64(8) & mask[1]) *% 0xbf58_476d_1ce4_e5b9)
    +% ((words.load_le64(16) & mask[2]) *% 0x94d0_49bb_1331_11eb)
}

// Returns the child whose name is the `size` bytes from `at`, which a margin has to follow.
pub inline fn NameTree.child(self, parent: NodeId, bytes: [u8], at: Size, size: Size) -> NodeId {
  hash = child_hash(@nodes[parent].hash, bytes, at, size)
  found = @table.search(
    hash,
    slot => @nodes[@table.ids[slot]].parent == parent
      and @name(@table.ids[slot]) == bytes[at..at + size],
  )
  if found is some(slot) { @table.ids[slot] } else { root }
}

// Returns the deepest node that each directory's names lead to, and drops those names from its
// span. A directory's path ends in a slash, unless it's empty.
pub simd fn NameTree.descend<T>(self, bytes: [u8], edit directories: [Span]) -> List<NodeId> {
  // The first loop trusts the tags, and the second checks each whole path at once.
  guesses = directories.map(directory => @guess(bytes, directory))
  List.filled_by(guesses.size, number => {
    edit directory = directories[number]
    (slot, guessed_size) = guesses[number]
    var id = if guessed_size == 0 { root } else { @table.ids[slot] }, size = guessed_size
    node = @nodes[id]
    common = batch.common_size(bytes, directory.start, @paths, node.path_start, node.path_size)
    if node.path_size != size or common != size { (id, size) = @deepest_by_names(bytes, directory) }
    directory.start += size
    id
  })
}

// Returns the slot of the deepest node that the tags lead to, and the size of the names on the way.
inline fn NameTree.guess(self, bytes: [u8], directory: Span) -> (Size, Size) {
  var slot: Size = 0, hash: u64 = 0, at = directory.start
  var block_start = at, slashes = batch.slashes_at(bytes, at)
  while at < directory.end {
    while slashes == 0 {
      block_start += 64
      slashes = batch.slashes_at(bytes, block_start)
    }

    end = block_start + masks.first_set_bit(slashes)
    hash = child_hash(hash, bytes, at, end - at)
    slot = @table.search(hash, _ => true) else break
    (at, slashes) = (end + 1, masks.clear_first_set_bit(slashes))
  }

  (slot, at - directory.start)
}

fn NameTree.deepest_by_names(self, bytes: [u8], directory: Span) -> (NodeId, Size) {
  var id = root, at = directory.start
  while bytes[at..directory.end].find('/') is some(size) {
    child = @child(id, bytes, at, size)
    if child == root { break }
    (id, at) = (child, at + size + 1)
  }

  (id, at - directory.start)
}

// Returns the node that the names lead to, and gives each new one on the way the value. No name may
// have a slash.
pub fn NameTree.add<T: Plain>(edit self, names: [List<u8>], value: T) -> NodeId {
  start = @paths.size - margin
  @paths.truncate(start)
  for name in names {
    @paths.extend(name)
    @paths.push('/')
  }

  end = @paths.size
  @paths.grow_by(margin, 0)
  var (id, size) = @deepest_by_names(@paths, Span { start, end })
  if start + size == end { @paths.truncate(start + margin) }

  while start + size < end {
    name_size = @paths[start + size..].find_or_end('/')
    hash = child_hash(@nodes[id].hash, @paths, start + size, name_size)
    size += name_size + 1
    id = @push(Node { hash, path_start: u32(start), path_size: u32(size), parent: id, value })
  }

  id
}

fn NameTree.push<T>(edit self, take node: Node<T>) -> NodeId {
  id = u32(@nodes.size)
  @nodes.push(node)
  if not @table.has_room_for(@nodes.size) {
    @table = @table.doubled()
    for earlier in 1..id { @table.add(@nodes[earlier].hash, earlier) }
  }

  @table.add(@nodes[id].hash, id)
  id
}
