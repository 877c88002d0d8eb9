// A tree with an edge for each plain name, as in a file system. One hash table holds all the nodes,
// each by the hash of its whole path, so the lookups for a path's names don't wait for each other.
part name_tree_laws

import masks
import ./affixes { directory_of, is_prefix }
import ./batch { Span, margin }
import ./buckets { Buckets }
import ./name_table { Name }

pub type NodeId = u32

// No edge leads to the root, so its id also stands for a name that wasn't found.
pub const root: NodeId = 0

// Its path, with a final slash, is in the tree's `paths`.
pub type Node<T> {
  hash: u64,
  path_start: u32,
  path_size: u32,
  pub readonly parent: NodeId,
  pub readonly value: T,
}

// A node comes after its parent, and `paths` ends in a margin.
pub type NameTree<T> {
  pub readonly nodes: List<Node<T>>,
  paths: List<u8>,
  table: Buckets,
  pub readonly directories: ProofOnly<List<List<u8>>>,  // Each node's path, with its final slash.
}
  claim @directories.size == @nodes.size > 0 and @paths.size >= margin
  claim @directories[root].is_empty() and @nodes[root].hash == 0 and @nodes[root].parent == root
  claim every id, node in @nodes {
    node.path_start + node.path_size <= @paths.size - margin
      and @paths[node.path_start..node.path_start + node.path_size] == @directories[id]
  }
  claim every id in 1..@nodes.size {
    @nodes[id].parent < id and is_child(@directories[@nodes[id].parent], @directories[id])
  }
  claim every id in 1..@nodes.size {
    @nodes[id].hash == hash_of(
      @nodes[@nodes[id].parent].hash,
      name_in(@directories[@nodes[id].parent], @directories[id]),
    )
  }
  claim every later in 0..@nodes.size {
    every id in 0..later { @directories[id] != @directories[later] }
  }
  claim @table.hashes.size == @nodes.size - 1
  claim every id in 1..@nodes.size { @table.hashes[id - 1] == @nodes[id].hash }

pub fn NameTree.new<T>(take value: T) -> NameTree<T> {
  claim result.nodes.size == 1 and identical(result.nodes[root].value, value)

  NameTree {
    directories: proof_only([[]]),
    nodes: [Node { hash: 0, path_start: 0, path_size: 0, parent: root, value }],
    paths: List.filled(margin, 0),
    table: Buckets(),
  }
}

pub inline fn NameTree.set<T>(edit self, id: NodeId, take value: T) {
  claim @directories == old @directories and id < @nodes.size
  claim every other, node in @nodes {
    node.parent == (old @nodes)[other].parent
      and identical(node.value, if other == id { value } else { (old @nodes)[other].value })
  }

  @nodes[id].value = value
}

pub fn NameTree.name(self, id: NodeId) -> [u8] {
  claim id < @nodes.size
  claim result
    == if id == root { [] } else { name_in(@directories[@nodes[id].parent], @directories[id]) }

  if id == root { return [] }
  node = @nodes[id]
  @paths[node.path_start..][@nodes[node.parent].path_size..Int(node.path_size) - 1]
}

// A name of up to this size is hashed as three words, with the bytes after it masked off.
const short_size = 24

const word_masks: [[u64; 3]; short_size + 1] = all_word_masks()

fn all_word_masks() -> [[u64; 3]; short_size + 1] {
  var all = [[u64(0); 3]; short_size + 1]
  for size in 0..=short_size {
    for word in 0..3 { all[size][word] = low_bytes(size - 8 * word) }
  }

  all
}

fn low_bytes(count: Int) -> u64 {
  if count >= 8 { u64.max_value() } else { (u64(1) << (8 * max(count, 0))) - 1 }
}

// The name is the `size` bytes from `at`, which a margin has to follow.
inline fn child_hash(parent_hash: u64, bytes: [u8], at: Size, size: Size) -> u64 {
  proved require at + size <= bytes.size - margin
  claim result == hash_of(parent_hash, bytes[at..at + size])

  seed = parent_hash.rotate_left(29) +% 1
  if size > short_size {
    return (seed ^ Name(bytes[at..at + size]).hash) *% 0x9e37_79b9_7f4a_7c15
  }

  (words, mask) = (bytes[at..at + short_size], word_masks[size])
  proof masked_words(words, size, bytes[at..at + size])
  ((seed ^ (words.load_le64(0) & mask[0])) *% 0x9e37_79b9_7f4a_7c15)
    +% ((words.load_le64(8) & mask[1]) *% 0xbf58_476d_1ce4_e5b9)
    +% ((words.load_le64(16) & mask[2]) *% 0x94d0_49bb_1331_11eb)
}

// Returns the child whose name is the `size` bytes from `at`, which a margin has to follow.
pub inline fn NameTree.child(self, parent: NodeId, bytes: [u8], at: Size, size: Size) -> NodeId {
  spec name = bytes[at..at + size]
  proved require parent < @nodes.size and at + size <= bytes.size - margin and not name.has('/')
  claim never panics
  claim result < @nodes.size
  claim every id, directory in @directories {
    (directory == @directories[parent] + name + "/".bytes) == (id == result and id != root)
  }

  hash = child_hash(@nodes[parent].hash, bytes, at, size)
  found = @table.search(
    hash,
    slot => @nodes[@table.ids[slot]].parent == parent
      and @name(@table.ids[slot]) == bytes[at..at + size],
  )
  prove every id, directory in @directories {
    if directory == @directories[parent] + name + "/".bytes { found is not none }
  } by {
    has_parent(self, id, @directories[parent], name)
  }

  if found is some(slot) { @table.ids[slot] } else { root }
}

// How far down the tree each of several directories goes.
pub data Descent {
  ids: List<NodeId>,  // The deepest node that its names lead to.
  rests: List<Span>,  // The names that it has beyond that node.
}

// A directory's path ends in a slash, unless it's empty.
pub simd fn NameTree.descend<T>(self, bytes: [u8], directories: [Span]) -> Descent {
  proved require every directory in directories { is_directory_in(bytes, directory) }
  claim never panics
  claim result.ids.size == result.rests.size == directories.size
  claim every number, id in result.ids {
    @is_deepest(id, directories[number].text(bytes))
      and result.rests[number].start == directories[number].start + @directories[id].size
      and result.rests[number].end == directories[number].end
  }

  // The first loop trusts the tags, and the second checks each whole path at once.
  guesses = directories.map(directory => @guess(bytes, directory))
  var ids = List.filled(guesses.size, root), rests = copy directories
  for number, (slot, guessed_size) in guesses {
    invariant every done in 0..number {
      @is_deepest(ids[done], directories[done].text(bytes))
        and rests[done].start == directories[done].start + @directories[ids[done]].size
        and rests[done].end == directories[done].end
    }

    edit rest = rests[number]
    var id = if guessed_size == 0 { root } else { @table.ids[slot] }, size = guessed_size
    node = @nodes[id]
    guessed = Span { start: rest.start, end: rest.start + size }
    own = Span { start: node.path_start, end: Int(node.path_start) + node.path_size }
    if not batch.are_alike(bytes, guessed, @paths, own) {
      (id, size) = @deepest_by_names(bytes, rest)
    }

    rest.start += size
    ids[number] = id
  }

  Descent { ids, rests }
}

// Returns the slot of the deepest node that the tags lead to, and the size of the names on the way.
inline fn NameTree.guess(self, bytes: [u8], directory: Span) -> (Size, Size) {
  spec text = directory.text(bytes)
  proved require is_directory_in(bytes, directory)
  claim never panics
  claim result.0 < @table.ids.size
  claim result.1 <= text.size and @has_none_deeper(text, result.1)

  var slot: Size = 0, hash: u64 = 0, at = directory.start
  var block_start = at, slashes = batch.slashes_at(bytes, at)
  while at < directory.end {
    invariant directory.start <= at <= directory.end and is_directory(text[..at - directory.start])
    invariant are_slashes_left(slashes, bytes, at, block_start)
    invariant @has_hash(text[..at - directory.start], hash)

    while slashes == 0 {
      invariant are_slashes_left(slashes, bytes, at, block_start)

      proof next_slash(slashes, bytes, at, block_start)
      block_start += 64
      slashes = batch.slashes_at(bytes, block_start)
    }

    proof next_slash(slashes, bytes, at, block_start)
    end = block_start + masks.first_set_bit(slashes)
    prove end < directory.end
      and text[at - directory.start..end - directory.start] == bytes[at..end]
    proof next_name(self, text, at - directory.start, end - directory.start, hash)
    hash = child_hash(hash, bytes, at, end - at)
    slot = @table.search(hash, _ => true) else break
    (at, slashes) = (end + 1, masks.clear_first_set_bit(slashes))
  }

  (slot, at - directory.start)
}

fn NameTree.deepest_by_names(self, bytes: [u8], directory: Span) -> (NodeId, Size) {
  spec text = directory.text(bytes)
  proved require directory.has_margin(bytes)
  claim never panics
  claim @is_deepest(result.0, text) and result.1 == @directories[result.0].size

  var id = root, at = directory.start
  while bytes[at..directory.end].find('/') is some(size) {
    invariant id < @nodes.size and is_prefix(@directories[id], text)
    invariant at == directory.start + @directories[id].size

    child = @child(id, bytes, at, size)
    spec done = at - directory.start
    proof next_name(self, text, done, done + size, @nodes[id].hash)
    if child == root { break }
    (id, at) = (child, at + size + 1)
  }

  proof no_more_names(self, text, at - directory.start)
  (id, at - directory.start)
}

// Returns the node that the names lead to, and gives each new one on the way the value. No name may
// have a slash.
pub fn NameTree.add<T: Plain>(edit self, names: [List<u8>], value: T) -> NodeId {
  spec directory = directory_of(names, names.size)
  claim result < @nodes.size and @directories[result] == directory
  claim @has_grown_from(old self, value)

  start = @paths.size - margin
  @paths.truncate(start)
  spec earlier = @paths
  for count, name in names {
    invariant @paths == earlier + directory_of(names, count)

    @paths.extend(name)
    @paths.push('/')
  }

  end = @paths.size
  @paths.grow_by(margin, 0)
  prove @paths[start..end] == directory
  var (id, size) = @deepest_by_names(@paths, Span { start, end })
  if start + size == end {
    @paths.truncate(start + margin)
    return id
  }

  while start + size < end {
    invariant end <= @paths.size - margin and @paths[start..end] == directory
    invariant @is_deepest(id, directory) and size == @directories[id].size
    invariant @has_grown_from(old self, value)

    prove @paths[end - 1] == '/'
    name_size = @paths[start + size..].find_or_end('/')
    prove start + size + name_size < end by {
      prove @paths[start + size..][end - 1 - start - size] == '/'
    }

    spec name = @paths[start + size..start + size + name_size]
    prove not name.has('/')
    hash = child_hash(@nodes[id].hash, @paths, start + size, name_size)
    size += name_size + 1
    prove @paths[start..start + size] == directory[..size]
    prove directory[..size] == @directories[id] + name + "/".bytes
    prove name_in(@directories[id], directory[..size]) == name
    id = @push(Node { hash, path_start: u32(start), path_size: u32(size), parent: id, value })
  }

  id
}

fn NameTree.push<T>(edit self, take node: Node<T>) -> NodeId {
  spec end = (old node).path_start + (old node).path_size
  spec directory = (old @paths)[(old node).path_start..end]
  proved require end <= @paths.size - margin and node.parent < @nodes.size
  proved require is_child(@directories[node.parent], directory)
  proved require node.hash
    == hash_of(@nodes[node.parent].hash, name_in(@directories[node.parent], directory))
  proved require every known in @directories { known != directory }
  claim result == old @nodes.size and identical(@nodes, old @nodes + [node])
  claim @directories == old @directories + [directory] and @paths == old @paths

  id = u32(@nodes.size)
  @nodes.push(node)
  @directories = proof_only(@directories + [directory])
  if not @table.has_room_for(@nodes.size) {
    @table = @table.doubled()
    for earlier in 1..id { @table.add(@nodes[earlier].hash, earlier) }
  }

  @table.add(@nodes[id].hash, id)
  id
}
