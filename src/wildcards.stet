// Finds which of a set's globs match a name without trying them all. Nearly every glob starts or
// ends with plain bytes, as `test_*` and `*.js` do, so it's filed under those in a hash table.
import ./glob { Glob }
import ./name_table { Name, NameTable }

type Edge<T> {
  // None if every name with the affix matches, as it does for `*.js`, or for `*` with no affix.
  glob: Glob?,
  target: T,
}

fn Edge.accepts(self, name: [u8]) -> Bool {
  if @glob is some(glob) { glob.matches(name) } else { true }
}

type Side = start | end

// All of one set's affixes that are on the same side and have the same size.
type Probe {
  side: Side,
  size: Int,
  group: Int,                 // Their group in the table.
  filter: [u64; 4] = [0; 4],  // A bit for each affix, which spares most names the lookup.
}

type GlobSet<T> {
  probes: List<Probe> = [],
  unfiled: List<Edge<T>> = [],  // Those with a wildcard at both ends, such as `*` and `*test*`.
}

// Sets that are numbered from 0, and share one table.
pub type GlobSets<T> {
  sets: List<GlobSet<T>> = [],
  buckets: List<List<Edge<T>>> = [],
  bucket_numbers: NameTable<Int> = NameTable(),
  group_count: Int = 0,
}

pub fn GlobSets.new<T>() -> GlobSets<T> { GlobSets {} }

// Returns the new set's number.
pub fn GlobSets.add_set<T>(edit self) -> Int {
  @sets.push(GlobSet {})
  @sets.size - 1
}

fn filter_bit(affix: [u8]) -> u8 { affix[0] *% 31 +% affix[affix.size - 1] }

// The set can't have this glob already.
pub fn GlobSets.add<T: Plain>(edit self, set: Int, glob: Glob, target: T) {
  prefix = glob.prefix()
  suffix = glob.suffix()
  is_affix_enough =
    glob.tokens.has(:any_run) and glob.tokens.size == max(prefix.size, suffix.size) + 1
  edge = Edge { glob: if is_affix_enough { none } else { glob }, target }
  if prefix.is_empty() and suffix.is_empty() { return @sets[set].unfiled.push(edge) }

  // Many globs may share one end, as `cart*.test.js` and `user*.test.js` do, so the emptier bucket
  // is chosen, and then the longer affix.
  is_suffix_better = prefix.is_empty()
    or (not suffix.is_empty()
      and (@bucket_size(set, :end, suffix), -suffix.size)
        <= (@bucket_size(set, :start, prefix), -prefix.size))
  if is_suffix_better { @file(set, :end, suffix, edge) } else { @file(set, :start, prefix, edge) }
}

fn GlobSet.find_probe(self, side: Side, size: Int) -> Int? {
  @probes.find_where(probe => probe.side == side and probe.size == size)
}

fn GlobSets.bucket_size<T>(self, set: Int, side: Side, affix: [u8]) -> Int {
  at = @sets[set].find_probe(side, affix.size) else return 0
  number = @bucket_numbers.get(@sets[set].probes[at].group, Name(affix)) else return 0
  @buckets[number].size
}

fn GlobSets.file<T>(edit self, set: Int, side: Side, affix: [u8], take edge: Edge<T>) {
  at = @probe_for(set, side, affix)
  number = @bucket_for(@sets[set].probes[at].group, affix)
  @buckets[number].push(edge)
}

// Returns the position of a probe of the set's that lets the affix through.
fn GlobSets.probe_for<T>(edit self, set: Int, side: Side, affix: [u8]) -> Int {
  at = @sets[set].find_probe(side, affix.size) else @sets[set].probes.size
  if at == @sets[set].probes.size {
    @sets[set].probes.push(Probe { side, size: affix.size, group: @group_count })
    @group_count += 1
  }

  @sets[set].probes[at].admit(filter_bit(affix))
  at
}

inline fn Probe.admit(edit self, bit: u8) { @filter[bit >> 6] |= u64(1) << (bit & 63) }

inline fn Probe.admits(self, bit: u8) -> Bool { (@filter[bit >> 6] >> (bit & 63)) & 1 == 1 }

// Adds the bucket if it's new, and returns its number.
fn GlobSets.bucket_for<T>(edit self, group: Int, affix: [u8]) -> Int {
  if @bucket_numbers.get(group, Name(affix)) is some(number) { return number }

  @bucket_numbers.insert(group, Name(affix), @buckets.size)
  @buckets.push([])
  @buckets.size - 1
}

// Adds the target of each of the set's globs that matches the name, once, if `is_wanted` accepts
// it.
pub inline fn GlobSets.add_matches<T: Plain>(
  self,
  set: Int,
  name: [u8],
  is_wanted: fn(T) -> Bool,
  edit found: List<T>,
) {
  for probe in @sets[set].probes {
    if probe.size > name.size { continue }

    start = if probe.side is :start { 0 } else { name.size - probe.size }
    affix = name[start..start + probe.size]
    if not probe.admits(filter_bit(affix)) { continue }

    number = @bucket_numbers.get(probe.group, Name(affix)) else continue
    add_targets(@buckets[number], name, is_wanted, edit found)
  }

  add_targets(@sets[set].unfiled, name, is_wanted, edit found)
}

inline fn add_targets<T: Plain>(
  edges: [Edge<T>],
  name: [u8],
  is_wanted: fn(T) -> Bool,
  edit found: List<T>,
) {
  for edge in edges {
    if is_wanted(edge.target) and edge.accepts(name) { found.push(edge.target) }
  }
}
