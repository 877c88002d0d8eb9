// Why the tree finds the deepest node on a path, whatever the hashes are. None of this is compiled.
part of name_tree

pub spec fn is_directory(text: [u8]) -> Bool { text.is_empty() or text.last() == '/' }

pub spec fn is_directory_in(bytes: [u8], span: Span) -> Bool {
  span.has_margin(bytes) and is_directory(span.text(bytes))
}

pub spec fn name_in(parent: [u8], child: [u8]) -> [u8] {
  if parent.size < child.size { child[parent.size..child.size - 1] } else { [] }
}

pub spec fn is_child(parent: [u8], child: [u8]) -> Bool {
  name = name_in(parent, child)
  is_directory(parent) and child == parent + name + "/".bytes and not name.has('/')
}

// No node on the way down the text has a path that's longer than `size`.
pub spec fn NameTree.has_none_deeper<T>(self, text: [u8], size: Int) -> Bool {
  every directory in @directories { directory.size <= size or not is_prefix(directory, text) }
}

pub spec fn NameTree.is_deepest<T>(self, id: Int, text: [u8]) -> Bool {
  @directories.get(id) is some(directory)
    and is_prefix(directory, text)
    and @has_none_deeper(text, directory.size)
}

// The tree has all that it had, and any new nodes have the value.
pub spec fn NameTree.has_grown_from<T>(self, earlier: NameTree<T>, value: T) -> Bool {
  earlier.nodes.size <= @nodes.size
    and (every id, node in earlier.nodes {
      @directories[id] == earlier.directories[id] and identical(@nodes[id].value, node.value)
    })
    and every id in earlier.nodes.size..@nodes.size { identical(@nodes[id].value, value) }
}

spec fn NameTree.has_hash<T>(self, directory: [u8], hash: u64) -> Bool {
  every id, known in @directories { known != directory or @nodes[id].hash == hash }
}

// What `child_hash` works out, from the name alone.
spec fn hash_of(parent_hash: u64, name: [u8]) -> u64 {
  opaque

  seed = parent_hash.rotate_left(29) +% 1
  if name.size > short_size {
    return (seed ^ name_table.hash_of(name)) *% 0x9e37_79b9_7f4a_7c15
  }

  ((seed ^ word_of(name, 0)) *% 0x9e37_79b9_7f4a_7c15)
    +% (word_of(name, 8) *% 0xbf58_476d_1ce4_e5b9)
    +% (word_of(name, 16) *% 0x94d0_49bb_1331_11eb)
}

spec fn word_of(name: [u8], at: Int) -> u64 {
  byte_in_word(name, at, 0)
    | byte_in_word(name, at, 1)
    | byte_in_word(name, at, 2)
    | byte_in_word(name, at, 3)
    | byte_in_word(name, at, 4)
    | byte_in_word(name, at, 5)
    | byte_in_word(name, at, 6)
    | byte_in_word(name, at, 7)
}

spec fn byte_in_word(name: [u8], at: Int, k: Int) -> u64 {
  require 0 <= k < 8

  u64(name.get(at + k) else 0) <<% (8 * k)
}

proof fn masked_words(words: [u8], size: Int, name: [u8]) {
  require words.size == short_size, 0 <= size <= short_size, name == words[..size]

  claim (words.load_le64(0) & word_masks[size][0]) == word_of(name, 0)
  claim (words.load_le64(8) & word_masks[size][1]) == word_of(name, 8)
  claim (words.load_le64(16) & word_masks[size][2]) == word_of(name, 16)
}

// The mask has the slashes from `at` on that are in the block, and there are none before it.
spec fn are_slashes_left(slashes: u64, bytes: [u8], at: Int, block_start: Int) -> Bool {
  0 <= at <= block_start + 64 <= bytes.size
    and block_start >= 0
    and (every before in at..block_start { bytes[before] != '/' })
    and every k in 0..64 {
      has_bit(slashes, k) == (at <= block_start + k and bytes[block_start + k] == '/')
    }
}

proof fn next_slash(slashes: u64, bytes: [u8], at: Int, block_start: Int) {
  require are_slashes_left(slashes, bytes, at, block_start)

  spec end = block_start + masks.first_set_bit(slashes)
  claim at <= end and every before in at..end { bytes[before] != '/' }
  claim slashes == 0 or bytes[end] == '/'
}

// A path can be cut into a directory and a last name in only one way.
pub proof fn has_parent<T>(tree: NameTree<T>, id: Int, parent: [u8], name: [u8]) {
  require is_directory(parent), not name.has('/')
  require tree.directories.get(id) is some(directory) and directory == parent + name + "/".bytes

  claim id != root and tree.directories[tree.nodes[id].parent] == parent
  claim name_in(parent, tree.directories[id]) == name
}

// Each directory in a node's path has a node of its own.
pub proof fn has_ancestors<T>(tree: NameTree<T>, id: Int, slash: Int) {
  require tree.directories.get(id) is some(directory) and directory.get(slash) == '/'
  decreases id

  claim any above in 0..id + 1 { tree.directories[above] == tree.directories[id][..slash + 1] }

  (own, parent) = (tree.directories[id], tree.nodes[id].parent)
  above = tree.directories[parent]
  if slash < above.size { has_ancestors(tree, parent, slash) }
}

// One step of a descent, through the name from `at` to the slash at `end`.
proof fn next_name<T>(tree: NameTree<T>, text: [u8], at: Int, end: Int, hash: u64) {
  require 0 <= at <= end < text.size, text[end] == '/', not text[at..end].has('/')
  require is_directory(text[..at]), tree.has_hash(text[..at], hash)

  claim tree.has_hash(text[..end + 1], hash_of(hash, text[at..end]))
  claim tree.has_none_deeper(text, at)
    or any id in 1..tree.nodes.size { tree.directories[id] == text[..end + 1] }

  prove every id, known in tree.directories {
    if known.size > at and is_prefix(known, text) {
      any above in 1..tree.nodes.size { tree.directories[above] == text[..end + 1] }
    }
  } by {
    has_ancestors(tree, id, end)
  }
}

pub proof fn no_more_names<T>(tree: NameTree<T>, text: [u8], at: Int) {
  require 0 <= at <= text.size

  claim text[at..].has('/') or tree.has_none_deeper(text, at)

  prove every known in tree.directories {
    if known.size > at and is_prefix(known, text) { text[at..][known.size - 1 - at] == '/' }
  }
}
