// Why a set's probes find just the globs that match a name. None of this is compiled.
part of wildcards

// A glob that was added to a set. One that's unfiled has an empty affix, at its start.
pub spec type Member<T> { pub set: Int, pub glob: Glob, pub target: T, side: Side, affix: List<u8> }

// A position among the members of all the sets.
spec data MemberId { at: Int }

pub spec fn has_grown<T: Exact>(items: [T], earlier: [T]) -> Bool {
  earlier.size <= items.size and every at, item in earlier { identical(items[at], item) }
}

pub spec fn is_among<T: Exact>(item: T, items: [T], start: Int) -> Bool {
  any at in max(start, 0)..items.size { identical(items[at], item) }
}

// Each item from `start` on is the target of a glob in the set that matches the name.
pub spec fn GlobSets.are_matches<T>(self, found: [T], start: Int, set: Int, name: [u8]) -> Bool {
  every at in max(start, 0)..found.size { @is_match(found[at], set, name) }
}

pub spec fn GlobSets.is_match<T>(self, target: T, set: Int, name: [u8]) -> Bool {
  any member in @members {
    member.set == set and identical(member.target, target) and member.glob.accepts(name)
  }
}

spec fn Edge.passes<T>(self, name: [u8]) -> Bool {
  if @glob is some(glob) { glob.accepts(name) } else { true }
}

spec fn is_passed<T>(target: T, edges: [Edge<T>], name: [u8]) -> Bool {
  any edge in edges { identical(edge.target, target) and edge.passes(name) }
}

spec fn Side.start_of(self, affix_size: Int, size: Int) -> Int {
  if self is :start { 0 } else { size - affix_size }
}

// The edge stands for its member's glob, given a name that has the affix.
spec fn Edge.is_for<T>(self, members: [Member<T>], set: Int, side: Side, affix: [u8]) -> Bool {
  member = members.get(@member.at) else return false
  tokens = member.glob.tokens
  member.set == set
    and member.side == side
    and member.affix == affix
    and identical(member.target, @target)
    and glob.has_bytes_at(tokens, side.start_of(affix.size, tokens.size), affix)
    and if @glob is some(own) {
      own == member.glob
    } else {
      member.glob.is_around(affix, side is :end, side is :start)
    }
}

spec fn has_member<T>(edges: [Edge<T>], member: Int) -> Bool {
  any edge in edges { edge.member.at == member }
}

spec fn Probe.is_for(self, side: Side, affix: [u8]) -> Bool {
  @side == side and @size == affix.size and 0 < affix.size <= 1 << 48 and @admits(filter_bit(affix))
}

// The bucket that a probe finds for a name.
spec fn GlobSets.edges_for<T>(self, probe: Probe, name: [u8]) -> [Edge<T>] {
  if not (0 <= probe.size <= name.size) { return [] }

  start = probe.side.start_of(probe.size, name.size)
  affix = name[start..start + probe.size]
  if not probe.is_for(probe.side, affix) { return [] }
  number = @bucket_numbers.contents.get((probe.group, affix)) else return []
  @buckets.get(number) else []
}

proof fn edge_stands_for_its_glob<T>(edge: Edge<T>, members: [Member<T>], name: [u8]) {
  require 0 <= edge.member.at < members.size

  spec member = members[edge.member.at]

  require edge.is_for(members, member.set, member.side, member.affix)

  spec start = member.side.start_of(member.affix.size, name.size)
  claim member.glob.accepts(name) == (appears_at(name, member.affix, start) and edge.passes(name))

  (affix, is_end) = (member.affix, member.side is :end)
  if edge.glob is none {
    glob.stars_around_bytes(member.glob, affix, is_end, not is_end, name)
  } else if member.glob.accepts(name) {
    if is_end { glob.name_ends_with_suffix(member.glob, affix, name, 0, 0) }
  }
}

proof fn probed_edges_match<T>(sets: GlobSets<T>, set: Int, probe: Probe, name: [u8]) {
  require sets.groups.get(probe.group) == (set, probe.side)

  claim every edge in sets.edges_for(probe, name) {
    if edge.passes(name) { sets.is_match(edge.target, set, name) }
  } by {
    edge_stands_for_its_glob(edge, sets.members, name)
  }
}

proof fn unfiled_edges_match<T>(sets: GlobSets<T>, set: Int, name: [u8]) {
  require 0 <= set < sets.sets.size

  claim every edge in sets.sets[set].unfiled {
    if edge.passes(name) { sets.is_match(edge.target, set, name) }
  } by {
    edge_stands_for_its_glob(edge, sets.members, name)
  }
}

proof fn matching_member_is_met<T>(sets: GlobSets<T>, at: Int, name: [u8]) {
  require 0 <= at < sets.members.size, sets.members[at].glob.accepts(name)

  spec member = sets.members[at]
  spec set = sets.sets[member.set]
  claim is_passed(member.target, set.unfiled, name)
    or any probe in set.probes { is_passed(member.target, sets.edges_for(probe, name), name) }

  prove every probe in set.probes {
    if probe.is_for(member.side, member.affix)
        and sets.bucket_numbers.contents.get((probe.group, member.affix)) is some(number)
        and has_member(sets.buckets[number], at) {
      is_passed(member.target, sets.edges_for(probe, name), name)
    }
  } by {
    bucket = sets.buckets[sets.bucket_numbers.contents[(probe.group, member.affix)]]
    if bucket.first_where(edge => edge.member.at == at) is some(edge) {
      edge_stands_for_its_glob(edge, sets.members, name)
    }
  }
}
