// Finds which of a set's globs match a name without trying them all. Nearly every glob starts or
// ends with plain bytes, as `test_*` and `*.js` do, so it's filed under those in a hash table.
part wildcards_laws

import ./glob { Glob }
import ./name_table { Name, NameTable }

type Edge<T> {
  // None if every name with the affix matches, as it does for `*.js`, or for `*` with no affix.
  glob: Glob?,
  target: T,
  member: ProofOnly<MemberId>,
}

fn Edge.accepts<T>(self, name: [u8]) -> Bool {
  claim result == @passes(name)

  if @glob is some(glob) { glob.matches(name) } else { true }
}

type Side = start | end

// All of one set's affixes that are on the same side and have the same size.
type Probe {
  side: Side,
  size: Int,
  group: Int,                 // Their group in the table.
  filter: [u64; 4] = [0; 4],  // A bit for each affix, which spares most names the lookup.
}

type GlobSet<T> {
  probes: List<Probe> = [],
  unfiled: List<Edge<T>> = [],  // Those with a wildcard at both ends, such as `*` and `*test*`.
}

// Sets that are numbered from 0, and share one table.
pub type GlobSets<T> {
  sets: List<GlobSet<T>> = [],
  buckets: List<List<Edge<T>>> = [],
  bucket_numbers: NameTable<Int> = NameTable(),
  group_count: Int = 0,
  pub readonly members: ProofOnly<List<Member<T>>> = proof_only([]),
  groups: ProofOnly<List<(Int, Side)>> = proof_only([]),    // Each one's set and side.
  keys: ProofOnly<List<(Int, List<u8>)>> = proof_only([]),  // Each bucket's group and affix.
}
  claim @groups.size == @group_count and @keys.size == @buckets.size
  claim every key, number in @bucket_numbers.contents { @keys.get(number) == key }
  claim every number, set in @sets {
    every probe in set.probes { @groups.get(probe.group) == (number, probe.side) }
  }
  claim every number, set in @sets {
    every edge in set.unfiled { edge.is_for(@members, number, :start, []) }
  }
  claim every number, bucket in @buckets {
    every edge in bucket {
      @groups.get(@keys[number].0) is some((set, side))
        and edge.is_for(@members, set, side, @keys[number].1)
    }
  }
  claim every at, member in @members {
    @sets.get(member.set) is some(set)
      and if member.affix.is_empty() {
        has_member(set.unfiled, at)
      } else {
        any probe in set.probes {
          probe.is_for(member.side, member.affix)
            and @bucket_numbers.contents.get((probe.group, member.affix)) is some(number)
            and @buckets.get(number) is some(bucket)
            and has_member(bucket, at)
        }
      }
  }

pub fn GlobSets.new<T>() -> GlobSets<T> {
  claim result.members.is_empty()

  GlobSets {}
}

// Returns the new set's number.
pub fn GlobSets.add_set<T>(edit self) -> Int {
  claim identical(@members, old @members)

  @sets.push(GlobSet {})
  @sets.size - 1
}

fn filter_bit(affix: [u8]) -> u8 { affix[0] *% 31 +% affix[affix.size - 1] }

// The set can't have this glob already.
pub fn GlobSets.add<T: Plain>(edit self, set: Int, glob: Glob, target: T) {
  claim @members.size == old @members.size + 1
  claim every at, member in old @members { identical(@members[at], member) }
  claim @members.last() is some(last)
    and last.set == set
    and last.glob == glob
    and identical(last.target, target)

  prefix = glob.prefix()
  suffix = glob.suffix()
  is_affix_enough =
    glob.tokens.has(:any_run) and glob.tokens.size == max(prefix.size, suffix.size) + 1

  // Many globs may share one end, as `cart*.test.js` and `user*.test.js` do, so the emptier bucket
  // is chosen, and then the longer affix.
  is_suffix_better = not suffix.is_empty()
    and (prefix.is_empty()
      or (@bucket_size(set, :end, suffix), -suffix.size)
        <= (@bucket_size(set, :start, prefix), -prefix.size))
  (side, affix) = if is_suffix_better { (Side.end, suffix[..]) } else { (Side.start, prefix[..]) }
  edge = Edge {
    glob: if is_affix_enough { none } else { glob },
    target,
    member: proof_only(MemberId { at: @members.size }),
  }

  @file(set, side, affix, edge, proof_only(Member { set, glob, target, side, affix }))
}

fn GlobSet.find_probe(self, side: Side, size: Int) -> Int? {
  @probes.find_where(probe => probe.side == side and probe.size == size)
}

fn GlobSets.bucket_size<T>(self, set: Int, side: Side, affix: [u8]) -> Int {
  at = @sets[set].find_probe(side, affix.size) else return 0
  number = @bucket_numbers.get(@sets[set].probes[at].group, Name(affix)) else return 0
  @buckets[number].size
}

fn GlobSets.file<T>(
  edit self,
  set: Int,
  side: Side,
  affix: [u8],
  take edge: Edge<T>,
  member: ProofOnly<Member<T>>,
) {
  proved require edge.member.at == @members.size
    and edge.is_for(@members + [member], set, side, affix)
  proved require side is :start or not affix.is_empty()
  claim identical(@members, old @members + [member])

  if affix.is_empty() {
    @sets[set].unfiled.push(edge)
    prove @sets[set].unfiled[@sets[set].unfiled.size - 1].member.at == @members.size
  } else {
    at = @probe_for(set, side, affix)
    number = @bucket_for(@sets[set].probes[at].group, affix)
    @buckets[number].push(edge)
    prove @buckets[number][@buckets[number].size - 1].member.at == @members.size
  }

  @members = proof_only(@members + [member])
}

// Returns the position of a probe of the set's that lets the affix through.
fn GlobSets.probe_for<T>(edit self, set: Int, side: Side, affix: [u8]) -> Int {
  claim identical(@members, old @members)
  claim @sets.get(set) is some(own)
    and own.probes.get(result) is some(probe)
    and probe.is_for(side, affix)

  at = @sets[set].find_probe(side, affix.size) else @sets[set].probes.size
  if at == @sets[set].probes.size {
    @sets[set].probes.push(Probe { side, size: affix.size, group: @group_count })
    @group_count += 1
    @groups = proof_only(@groups + [(set, side)])
  }

  @sets[set].probes[at].admit(filter_bit(affix))
  at
}

inline fn Probe.admit(edit self, bit: u8) {
  claim @admits(bit) and self == Probe { ..old self, filter: @filter }
  claim every other: u8 { @admits(other) or not (old self).admits(other) }

  @filter[bit >> 6] |= u64(1) << (bit & 63)
}

inline fn Probe.admits(self, bit: u8) -> Bool { (@filter[bit >> 6] >> (bit & 63)) & 1 == 1 }

// Adds the bucket if it's new, and returns its number.
fn GlobSets.bucket_for<T>(edit self, group: Int, affix: [u8]) -> Int {
  claim identical(@members, old @members) and identical(@sets, old @sets)
  claim @bucket_numbers.contents.get((group, affix)) == result

  if @bucket_numbers.get(group, Name(affix)) is some(number) { return number }

  @bucket_numbers.insert(group, Name(affix), @buckets.size)
  @buckets.push([])
  @keys = proof_only(@keys + [(group, affix)])
  @buckets.size - 1
}

// Adds the target of each of the set's globs that matches the name, once, if `is_wanted` accepts
// it.
pub inline fn GlobSets.add_matches<T: Plain>(
  self,
  set: Int,
  name: [u8],
  is_wanted: fn(T) -> Bool,
  edit found: List<T>,
) {
  spec start_size = old found.size
  claim has_grown(found, old found) and @are_matches(found, start_size, set, name)
  claim every member in @members {
    if member.set == set and member.glob.accepts(name) and is_wanted(member.target) {
      is_among(member.target, found, start_size)
    }
  }

  for done, probe in @sets[set].probes {
    invariant has_grown(found, old found) and @are_matches(found, start_size, set, name)
    invariant every tried in 0..done {
      every edge in @edges_for(@sets[set].probes[tried], name) {
        if edge.passes(name) and is_wanted(edge.target) { is_among(edge.target, found, start_size) }
      }
    }

    proof probed_edges_match(self, set, probe, name)
    if probe.size > name.size { continue }

    start = if probe.side is :start { 0 } else { name.size - probe.size }
    affix = name[start..start + probe.size]
    if not probe.admits(filter_bit(affix)) { continue }

    number = @bucket_numbers.get(probe.group, Name(affix)) else continue
    add_targets(@buckets[number], name, is_wanted, edit found)
  }

  proof unfiled_edges_match(self, set, name)
  add_targets(@sets[set].unfiled, name, is_wanted, edit found)
  prove every at, member in @members {
    if member.set == set and member.glob.accepts(name) and is_wanted(member.target) {
      is_among(member.target, found, start_size)
    }
  } by {
    matching_member_is_met(self, at, name)
  }
}

inline fn add_targets<T: Plain>(
  edges: [Edge<T>],
  name: [u8],
  is_wanted: fn(T) -> Bool,
  edit found: List<T>,
) {
  spec start_size = old found.size
  claim has_grown(found, old found)
  claim every at in start_size..found.size { is_passed(found[at], edges, name) }
  claim every edge in edges {
    if edge.passes(name) and is_wanted(edge.target) { is_among(edge.target, found, start_size) }
  }

  for edge in edges {
    if is_wanted(edge.target) and edge.accepts(name) { found.push(edge.target) }
  }
}
