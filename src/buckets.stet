// A hash table of ids, which are numbered from 1. An id is in the first bucket from its hash's that
// had room. The tags of a bucket are compared all at once, and they're few enough to stay in a fast
// cache.
import masks

const bucket_size = 16
const ids_for_each_bucket = 8

const no_tag: u16 = 0

pub type Buckets {
  tags: List<[u16; bucket_size]>,
  pub readonly ids: List<u32>,                // One for each tag.
  pub readonly hashes: ProofOnly<List<u64>>,  // These two have an item for each id.
  pub readonly slots: ProofOnly<List<Size>>,
}
  claim @tags.size > 0 and @ids.size == @tags.size * bucket_size and @slots.size == @hashes.size
  claim every bucket in @tags { is_filled_from_start(bucket) }
  claim every id in @ids { id <= @hashes.size }
  claim every slot in 0..@ids.size { tag_at(@tags, slot) == no_tag or @ids[slot] > 0 }
  claim every at, slot in @slots {
    @ids.get(slot) == at + 1 and is_on_the_way(@tags, @hashes[at], slot)
  }

pub fn Buckets.new(bucket_count: Size = 1) -> Buckets {
  require bucket_count > 0
  claim result.hashes.is_empty()

  Buckets {
    tags: List.filled(bucket_count, [no_tag; bucket_size]),
    ids: List.filled(bucket_count * bucket_size, 0),
    hashes: proof_only([]),
    slots: proof_only([]),
  }
}

pub fn Buckets.has_room_for(self, count: Int) -> Bool { count <= @tags.size * ids_for_each_bucket }

// Returns an empty table that's twice as large.
pub fn Buckets.doubled(self) -> Buckets {
  claim result.hashes.is_empty()

  Buckets(@tags.size * 2)
}

inline fn first_bucket(hash: u64, bucket_count: Size) -> Size {
  claim bucket_count == 0 or result < bucket_count

  Size(hash.mul_high(u64(bucket_count)))
}

inline fn tag_of(hash: u64) -> u16 {
  claim result != no_tag

  u16.wrap(hash >> 32) | 1
}

// Returns the first slot that has the hash's tag and whose id `is_right` accepts.
pub inline fn Buckets.search(self, hash: u64, is_right: fn(Size) -> Bool) -> Size? {
  claim if result is some(slot) { slot < @ids.size and @ids[slot] > 0 and is_right(slot) }
  claim if result is none {
    every at, slot in @slots { @hashes[at] != hash or not is_right(slot) }
  }

  var bucket = first_bucket(hash, @tags.size)
  spec first = bucket
  tag = tag_of(hash)
  loop {
    invariant bucket < @tags.size
    invariant every at, slot in @slots {
      if @hashes[at] == hash and comes_before(first, slot / bucket_size, bucket) {
        not is_right(slot)
      }
    }

    tags = @tags[bucket]
    var found = u64(masks.bitmask_x16(k => tags[k] == tag))
    prove every k in 0..64 { has_bit(found, k) == (k < bucket_size and tags[k] == tag) }
    while found != 0 {
      invariant every k in 0..64 {
        if has_bit(found, k) { k < bucket_size and tags[k] == tag }
      }

      invariant every k in 0..bucket_size {
        tags[k] != tag or has_bit(found, k) or not is_right(bucket * bucket_size + k)
      }

      slot = bucket * bucket_size + masks.first_set_bit(found)
      if is_right(slot) { return slot }
      found = masks.clear_first_set_bit(found)
    }

    prove every at, slot in @slots {
      if @hashes[at] == hash and slot / bucket_size == bucket {
        tags[slot % bucket_size] == tag and not is_right(slot)
      }
    }

    if tags[bucket_size - 1] == no_tag { return none }
    bucket = (bucket + 1) % @tags.size
  }
}

// The ids have to come in order.
pub fn Buckets.add(edit self, hash: u64, id: u32) {
  proved require id == @hashes.size + 1
  claim @hashes == old @hashes + [hash]

  var bucket = first_bucket(hash, @tags.size)
  spec first = bucket
  while @tags[bucket][bucket_size - 1] != no_tag {
    invariant bucket < @tags.size and are_full_before(@tags, first, bucket)

    bucket = (bucket + 1) % @tags.size
  }

  free = @tags[bucket].count(tag => tag != no_tag)
  proof count_is_first_free(@tags[bucket], bucket_size)
  spec before = @tags
  @tags[bucket][free] = tag_of(hash)
  @ids[bucket * bucket_size + free] = id
  prove every slot in 0..@ids.size {
    slot == bucket * bucket_size + free or tag_at(@tags, slot) == tag_at(before, slot)
  }

  prove every at, slot in @slots { is_on_the_way(@tags, @hashes[at], slot) }
  @hashes = proof_only(@hashes + [hash])
  @slots = proof_only(@slots + [bucket * bucket_size + free])
}

spec fn is_filled_from_start(bucket: [u16; bucket_size]) -> Bool {
  every later in 0..bucket_size {
    every k in 0..later { bucket[later] == no_tag or bucket[k] != no_tag }
  }
}

proof fn count_is_first_free(bucket: [u16; bucket_size], end: Int) {
  require is_filled_from_start(bucket), 0 <= end <= bucket_size

  spec count = bucket[..end].count(tag => tag != no_tag)
  claim every k in 0..end { (bucket[k] != no_tag) == (k < count) }

  if end > 0 { count_is_first_free(bucket, end - 1) }
}

spec fn tag_at(tags: [[u16; bucket_size]], slot: Int) -> u16 {
  if 0 <= slot < tags.size * bucket_size {
    tags[slot / bucket_size][slot % bucket_size]
  } else {
    no_tag
  }
}

// Whether a search that starts at `first`, and wraps around, meets `one` before `other`.
pub spec fn comes_before(first: Int, one: Int, other: Int) -> Bool {
  if (one < first) == (other < first) { one < other } else { other < first }
}

spec fn are_full_before(tags: [[u16; bucket_size]], first: Int, end: Int) -> Bool {
  every bucket in 0..tags.size {
    if comes_before(first, bucket, end) { tags[bucket][bucket_size - 1] != no_tag }
  }
}

// The slot has the hash's tag, and no search for that stops short of it.
spec fn is_on_the_way(tags: [[u16; bucket_size]], hash: u64, slot: Int) -> Bool {
  tags.size <= 1 << 56
    and tag_at(tags, slot) == tag_of(hash)
    and are_full_before(tags, first_bucket(hash, tags.size), slot / bucket_size)
}
