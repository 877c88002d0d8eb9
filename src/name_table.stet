// A hash table whose keys are a group's number and a name. The whole index shares one, so a segment
// is hashed once however many nodes look it up, and a miss usually reads one small slot.

pub type Name { pub readonly bytes: [u8], pub readonly hash: u64 }

// The full product of two words, folded into one.
fn mix(a: u64, b: u64) -> u64 { (a *% b) ^ a.mul_high(b) }

const multiplier: u64 = 0x9e37_79b9_7f4a_7c15

pub inline fn Name.new(bytes: [u8]) -> Name {
  claim result.bytes == bytes and result.hash == hash_of(bytes)

  var hash = u64(bytes.size) *% multiplier
  if bytes.size < 8 {
    return Name { bytes, hash: mix(hash ^ bytes.load_le64_padded(), multiplier) }
  }

  // The last word may overlap the one before it.
  for at in 0..bytes.size - 8 by 8 {
    invariant hash_from(bytes, at, hash) == hash_of(bytes)

    hash = mix(hash ^ bytes.load_le64(at), multiplier)
  }

  Name { bytes, hash: mix(hash ^ bytes.load_le64(bytes.size - 8), multiplier) }
}

// What `Name.new` works out. The proofs only need it to depend on nothing but the bytes.
pub spec fn hash_of(bytes: [u8]) -> u64 {
  opaque

  if bytes.size > 1 << 48 { return 0 }
  seed = u64(bytes.size) *% multiplier
  if bytes.size < 8 {
    mix(seed ^ bytes.load_le64_padded(), multiplier)
  } else {
    hash_from(bytes, 0, seed)
  }
}

spec fn hash_from(bytes: [u8], at: Int, hash: u64) -> u64 {
  require at >= 0, 8 <= bytes.size <= 1 << 48
  decreases bytes.size - at

  if at >= bytes.size - 8 {
    return mix(hash ^ bytes.load_le64(bytes.size - 8), multiplier)
  }

  hash_from(bytes, at + 8, mix(hash ^ bytes.load_le64(at), multiplier))
}

// The high half of a key's hash, and its entry's position plus one, which is 0 in an empty slot.
type Slot { tag: u32 = 0, entry_number: u32 = 0 }

// The name is in the table's `names`, from `start` to `end`.
type Entry<V> { group: Int, start: Int, end: Int, value: V }

// At most a quarter of the slots are in use, and their count is a power of two.
pub type NameTable<V> {
  slots: List<Slot> = List.filled(16, Slot {}),
  entries: List<Entry<V>> = [],
  names: List<u8> = [],
}

pub fn NameTable.new<V>() -> NameTable<V> { NameTable {} }

fn tag_of(group: Int, name: Name) -> u32 { u32(((name.hash +% u64(group)) *% multiplier) >> 32) }

inline fn NameTable.position(self, group: Int, name: Name) -> Int? {
  tag = tag_of(group, name)
  mask = @slots.size - 1
  var at = Int(tag) & mask
  loop {
    slot = @slots[at]
    if slot.entry_number == 0 { return none }
    if slot.tag == tag {
      position = Int(slot.entry_number) - 1
      entry = @entries[position]
      if entry.group == group and @names[entry.start..entry.end] == name.bytes { return position }
    }

    at = (at + 1) & mask
  }
}

pub inline fn NameTable.get(self, group: Int, name: Name) -> edit V? {
  @entries[try @position(group, name)].value
}

// The key has to be new.
pub fn NameTable.insert(edit self, group: Int, name: Name, take value: V) {
  start = @names.size
  @names.extend(name.bytes)
  @entries.push(Entry { group, start, end: @names.size, value })
  place(edit @slots, Slot { tag: tag_of(group, name), entry_number: u32(@entries.size) })

  if @entries.size * 4 > @slots.size {
    var larger = List.filled(@slots.size * 2, Slot {})
    for slot in @slots {
      if slot.entry_number != 0 { place(edit larger, slot) }
    }

    @slots = larger
  }
}

fn place(edit slots: [Slot], slot: Slot) {
  mask = slots.size - 1
  var at = Int(slot.tag) & mask
  while slots[at].entry_number != 0 { at = (at + 1) & mask }
  slots[at] = slot
}
