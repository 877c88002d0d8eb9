// Finds which of a node's globs match a name without trying them all. Nearly every glob starts or
// ends with plain bytes, as `test_*` and `*.js` do, so it's filed under those in a hash table.
import ./glob { Glob }
import ./name_table { Name, NameTable }

type Edge<T> {
  // None if every name with the affix matches, as it does for `*.js`, or for `*` with no affix.
  glob: Glob?,
  target: T,
}

fn Edge.accepts(self, name: [u8]) -> Bool {
  if @glob is some(glob) { glob.matches(name) } else { true }
}

type Side = start | end

// All of one set's affixes that are on the same side and have the same size.
type Probe {
  side: Side,
  size: Int,
  group: Int,                 // Their group in the table.
  filter: [u64; 4] = [0; 4],  // A bit for each affix, which spares most names the lookup.
}

// The globs of one node.
pub type GlobSet<T> {
  probes: List<Probe> = [],
  unfiled: List<Edge<T>> = [],  // Those with a wildcard at both ends, such as `*` and `*test*`.
}

// The table that all the sets share.
pub type AffixTable<T> { buckets: NameTable<List<Edge<T>>> = NameTable(), group_count: Int = 0 }

pub fn GlobSet.new<T>() -> GlobSet<T> { GlobSet {} }
pub fn AffixTable.new<T>() -> AffixTable<T> { AffixTable {} }

fn filter_bit(affix: [u8]) -> u8 { affix[0] *% 31 +% affix[affix.size - 1] }

// The set can't have this glob already.
pub fn GlobSet.add<T>(edit self, edit table: AffixTable<T>, glob: Glob, take target: T) {
  prefix = glob.prefix()
  suffix = glob.suffix()
  is_affix_enough =
    glob.tokens.has(:any_run) and glob.tokens.size == max(prefix.size, suffix.size) + 1
  edge = Edge { glob: if is_affix_enough { none } else { glob }, target }
  if prefix.is_empty() and suffix.is_empty() { return @unfiled.push(edge) }

  // Many globs may share one end, as `cart*.test.js` and `user*.test.js` do, so the emptier bucket
  // is chosen, and then the longer affix.
  is_suffix_better = prefix.is_empty()
    or (not suffix.is_empty()
      and (@bucket_size(table, :end, suffix), -suffix.size)
        <= (@bucket_size(table, :start, prefix), -prefix.size))
  if is_suffix_better {
    @file(edit table, :end, suffix, edge)
  } else {
    @file(edit table, :start, prefix, edge)
  }
}

fn GlobSet.find_probe(self, side: Side, size: Int) -> Int? {
  @probes.find_where(probe => probe.side == side and probe.size == size)
}

fn GlobSet.bucket_size<T>(self, table: AffixTable<T>, side: Side, affix: [u8]) -> Int {
  at = @find_probe(side, affix.size) else return 0
  table.buckets.get(@probes[at].group, Name(affix))?.size else 0
}

fn GlobSet.file<T>(
  edit self,
  edit table: AffixTable<T>,
  side: Side,
  affix: [u8],
  take edge: Edge<T>,
) {
  at = @find_probe(side, affix.size) else @probes.size
  if at == @probes.size {
    @probes.push(Probe { side, size: affix.size, group: table.group_count })
    table.group_count += 1
  }

  edit probe = @probes[at]
  bit = filter_bit(affix)
  probe.filter[bit >> 6] |= u64(1) << (bit & 63)
  if edit table.buckets.get(probe.group, Name(affix)) is some(bucket) { return bucket.push(edge) }
  table.buckets.insert(probe.group, Name(affix), [edge])
}

// Visits the target of each glob that matches the name, once, if `is_wanted` accepts it.
pub inline fn GlobSet.each_match<T>(
  self,
  table: AffixTable<T>,
  name: [u8],
  is_wanted: fn(T) -> Bool,
  visit: fn(T),
) {
  for probe in @probes {
    if probe.size > name.size { continue }

    start = if probe.side is :start { 0 } else { name.size - probe.size }
    affix = name[start..start + probe.size]
    bit = filter_bit(affix)
    if (probe.filter[bit >> 6] >> (bit & 63)) & 1 == 0 { continue }

    for edge in table.buckets.get(probe.group, Name(affix)) else continue {
      if is_wanted(edge.target) and edge.accepts(name) { visit(edge.target) }
    }
  }

  for edge in @unfiled {
    if is_wanted(edge.target) and edge.accepts(name) { visit(edge.target) }
  }
}
