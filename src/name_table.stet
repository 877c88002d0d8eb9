// A hash table whose keys are a group's number and a name. The whole index shares one, so a segment
// is hashed once however many nodes look it up, and a miss usually reads one small slot.

import ./buckets { comes_before }

pub type Name { pub readonly bytes: [u8], pub readonly hash: u64 }
  claim @hash == hash_of(@bytes)

// The full product of two words, folded into one.
fn mix(a: u64, b: u64) -> u64 { (a *% b) ^ a.mul_high(b) }

const multiplier: u64 = 0x9e37_79b9_7f4a_7c15

pub inline fn Name.new(bytes: [u8]) -> Name {
  claim result.bytes == bytes

  var hash = u64(bytes.size) *% multiplier
  if bytes.size < 8 {
    return Name { bytes, hash: mix(hash ^ bytes.load_le64_padded(), multiplier) }
  }

  // The last word may overlap the one before it.
  for at in 0..bytes.size - 8 by 8 {
    invariant hash_from(bytes, at, hash) == hash_of(bytes)

    hash = mix(hash ^ bytes.load_le64(at), multiplier)
  }

  Name { bytes, hash: mix(hash ^ bytes.load_le64(bytes.size - 8), multiplier) }
}

// What `Name.new` works out. The proofs only need it to depend on nothing but the bytes.
pub spec fn hash_of(bytes: [u8]) -> u64 {
  opaque

  if bytes.size > 1 << 48 { return 0 }
  seed = u64(bytes.size) *% multiplier
  if bytes.size < 8 {
    mix(seed ^ bytes.load_le64_padded(), multiplier)
  } else {
    hash_from(bytes, 0, seed)
  }
}

spec fn hash_from(bytes: [u8], at: Int, hash: u64) -> u64 {
  require at >= 0, 8 <= bytes.size <= 1 << 48
  decreases bytes.size - at

  if at >= bytes.size - 8 {
    return mix(hash ^ bytes.load_le64(bytes.size - 8), multiplier)
  }

  hash_from(bytes, at + 8, mix(hash ^ bytes.load_le64(at), multiplier))
}

// The high half of a key's hash, and its entry's position plus one, which is 0 in an empty slot.
type Slot { tag: u32 = 0, entry_number: u32 = 0 }

// The name is in the table's `names`, from `start` to `end`.
type Entry<V> { group: Int, start: Int, end: Int, value: V }

// At most a quarter of the slots are in use, and their count is a power of two.
pub type NameTable<V> {
  slots: List<Slot> = List.filled(16, Slot {}),
  entries: List<Entry<V>> = [],
  names: List<u8> = [],
  pub readonly contents: ProofOnly<SpecMap<(Int, List<u8>), V>> = proof_only(SpecMap()),
}
  claim are_probed_in_turn(@slots)
  claim every at, entry in @entries {
    0 <= entry.start <= entry.end <= @names.size
      and identical(@contents.get(entry.key(@names)), some(entry.value))
      and any slot in @slots {
        slot.entry_number == at + 1
          and slot.tag == tag_of(entry.group, hash_of(entry.key(@names).1))
      }
  }
  claim every key, _ in @contents {
    any entry in @entries { entry.key(@names) == key }
  }

pub fn NameTable.new<V>() -> NameTable<V> {
  claim result.contents.size() == 0

  NameTable {}
}

fn tag_of(group: Int, hash: u64) -> u32 { u32(((hash +% u64.wrap(group)) *% multiplier) >> 32) }

inline fn NameTable.position<V>(self, group: Int, name: Name) -> Int? {
  claim if result is some(at) {
    @entries.get(at) is some(entry) and entry.key(@names) == (group, name.bytes)
  } else {
    every entry in @entries { entry.key(@names) != (group, name.bytes) }
  }

  tag = tag_of(group, name.hash)
  mask = @slots.size - 1
  var at = Int(tag) & mask
  spec first = at
  loop {
    invariant every passed, slot in @slots {
      if comes_before(first, passed, at) and slot.tag == tag {
        @entries.get(slot.entry_number - 1) is not some(_)
          or @entries[slot.entry_number - 1].key(@names) != (group, name.bytes)
      }
    }

    slot = @slots[at]
    if slot.entry_number == 0 { return none }
    if slot.tag == tag {
      position = Int(slot.entry_number) - 1
      entry = @entries[position]
      if entry.group == group and @names[entry.start..entry.end] == name.bytes { return position }
    }

    proof next_slot(@slots.size, at)
    at = (at + 1) & mask
  }
}

pub inline fn NameTable.get<V: Plain>(self, group: Int, name: Name) -> V? {
  claim identical(result, @contents.get((group, name.bytes)))

  @entries[try @position(group, name)].value
}

pub fn NameTable.insert<V: Plain>(edit self, group: Int, name: Name, value: V) {
  proved require not @contents.has((group, name.bytes))
  claim identical(@contents, (old @contents).with_entry((group, name.bytes), value))

  start = @names.size
  spec earlier = @names
  @names.extend(name.bytes)
  prove every entry in @entries { entry.key(@names) == entry.key(earlier) }
  @entries.push(Entry { group, start, end: @names.size, value })
  prove @entries[@entries.size - 1].key(@names) == (group, name.bytes)
  @contents = proof_only(@contents.with_entry((group, name.bytes), value))
  place(edit @slots, Slot { tag: tag_of(group, name.hash), entry_number: u32(@entries.size) })
  if @entries.size * 4 > @slots.size { @slots = doubled(@slots) }
}

fn doubled(slots: [Slot]) -> List<Slot> {
  proved require are_probed_in_turn(slots)
  claim are_probed_in_turn(result)
  claim every slot in slots { slot.entry_number == 0 or result.has(slot) }

  var larger = List.filled(slots.size * 2, Slot {})
  for slot in slots {
    if slot.entry_number != 0 { place(edit larger, slot) }
  }

  larger
}

fn place(edit slots: [Slot], slot: Slot) {
  proved require are_probed_in_turn(slots) and slot.entry_number != 0
  claim are_probed_in_turn(slots) and slots.has(slot)
  claim every kept in old slots { kept.entry_number == 0 or slots.has(kept) }

  mask = slots.size - 1
  var at = Int(slot.tag) & mask
  spec first = at
  while slots[at].entry_number != 0 {
    // A later search will pass these same slots, since none of them is empty.
    invariant 0 <= at < slots.size and are_taken_before(slots, first, at)

    proof next_slot(slots.size, at)
    at = (at + 1) & mask
  }

  slots[at] = slot
}

spec fn Entry.key<V>(self, names: [u8]) -> (Int, [u8]) {
  (@group, if 0 <= @start <= @end <= names.size { names[@start..@end] } else { [] })
}

spec fn are_taken_before(slots: [Slot], first: Int, end: Int) -> Bool {
  every at, slot in slots { slot.entry_number != 0 or not comes_before(first, at, end) }
}

// No empty slot stops a search short of one that's in use.
spec fn are_probed_in_turn(slots: [Slot]) -> Bool {
  0 < slots.size <= 1 << 56 and (slots.size & (slots.size - 1)) == 0 and every at, slot in slots {
    slot.entry_number == 0 or are_taken_before(slots, Int(slot.tag) & (slots.size - 1), at)
  }
}

proof fn next_slot(size: Int, at: Int) {
  require 0 <= at < size <= 1 << 56, (size & (size - 1)) == 0

  claim ((at + 1) & (size - 1)) == if at + 1 == size { 0 } else { at + 1 }
}
