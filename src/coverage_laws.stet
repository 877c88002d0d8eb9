// Which name an uncovered path is listed under, and what follows from that. None of this is
// compiled.
part of coverage

// A directory's name has its final slash.
spec fn has_beneath(paths: [[u8]], directory: [u8]) -> Bool {
  any path in paths { is_prefix(directory, path) }
}

// The path's highest directory that has no covered path beneath it, or else the path itself.
pub spec fn gap_of(path: [u8], covered: [[u8]]) -> [u8] { path[..gap_end(path, covered, 0)] }

spec fn ends_bare_directory(path: [u8], covered: [[u8]], at: Int) -> Bool {
  path.get(at) == '/' and not has_beneath(covered, path[..at + 1])
}

spec fn gap_end(path: [u8], covered: [[u8]], from: Int) -> Int {
  decreases path.size - from
  claim 0 <= result <= path.size
  claim result == path.size or (result > from and ends_bare_directory(path, covered, result - 1))
  claim from < 0 or every at in from..result - 1 { not ends_bare_directory(path, covered, at) }

  if not (0 <= from < path.size) { return path.size }
  if ends_bare_directory(path, covered, from) { from + 1 } else { gap_end(path, covered, from + 1) }
}

pub spec fn count_in_gap(name: [u8], covered: [[u8]], uncovered: [[u8]]) -> Int {
  uncovered.count(path => gap_of(path, covered) == name)
}

// There's one for each name that an uncovered path is listed under, in the order of their bytes.
pub spec fn are_gaps(gaps: [Gap], covered: [[u8]], uncovered: [[u8]]) -> Bool {
  (every later, gap in gaps {
    every at in 0..later { gaps[at].name < gap.name }
  })
    and (every gap in gaps {
      0 < gap.path_count and gap.path_count == count_in_gap(gap.name, covered, uncovered)
    })
    and every path in uncovered {
      any gap in gaps { gap.name == gap_of(path, covered) }
    }
}

spec fn are_sorted(texts: [[u8]]) -> Bool {
  every later, text in texts {
    every at in 0..later { texts[at] <= text }
  }
}

spec fn have_same_directories(one: [[u8]], other: [[u8]]) -> Bool {
  every directory: List<u8> {
    if directory.last() == '/' { has_beneath(one, directory) == has_beneath(other, directory) }
  }
}

proof fn same_directories_same_gap(path: [u8], one: [[u8]], other: [[u8]], from: Int) {
  require have_same_directories(one, other), from >= 0
  decreases path.size - from

  about have_same_directories(one, other), gap_end(path, one, from)
  claim gap_end(path, one, from) == gap_end(path, other, from)

  if from < path.size { same_directories_same_gap(path, one, other, from + 1) }
}

// How a reader of the report takes a name.
pub spec fn stands_for(name: [u8], path: [u8]) -> Bool {
  name == path or (name.last() == '/' and is_prefix(name, path))
}

pub spec fn are_files(paths: [[u8]]) -> Bool {
  every path in paths { path.last() != '/' }
}

pub proof fn gap_has_just_its_paths(name: [u8], covered: [[u8]], uncovered: [[u8]]) {
  require count_in_gap(name, covered, uncovered) > 0, are_files(uncovered)
  require every path in uncovered { not covered.has(path) }

  claim every path in covered { not stands_for(name, path) }
  claim every path in uncovered { stands_for(name, path) == (gap_of(path, covered) == name) }
}

pub proof fn one_gap_or_none(
  gaps: [Gap],
  covered: [[u8]],
  uncovered: [[u8]],
  path: [u8],
  is_covered: Bool,
) {
  require are_gaps(gaps, covered, uncovered), are_files(uncovered)
  require every other in uncovered { not covered.has(other) }
  require if is_covered { covered.has(path) } else { uncovered.has(path) }

  claim gaps.count(gap => stands_for(gap.name, path)) == if is_covered { 0 } else { 1 }

  prove every gap in gaps {
    stands_for(gap.name, path) == (not is_covered and gap.name == gap_of(path, covered))
  } by {
    gap_has_just_its_paths(gap.name, covered, uncovered)
  }
}

// The gaps don't depend on the order of either kind of path.
pub proof fn gaps_ignore_order(
  one: [Gap],
  other: [Gap],
  covered: [[u8]],
  uncovered: [[u8]],
  other_covered: [[u8]],
  other_uncovered: [[u8]],
) {
  require are_gaps(one, covered, uncovered), are_gaps(other, other_covered, other_uncovered)
  require is_permutation(covered, other_covered), is_permutation(uncovered, other_uncovered)

  claim one == other

  prove have_same_directories(covered, other_covered)
  prove every path in uncovered { gap_of(path, covered) == gap_of(path, other_covered) }
  prove every name: List<u8> {
    count_in_gap(name, covered, uncovered) == count_in_gap(name, other_covered, other_uncovered)
  } by {
    count_same(
      uncovered,
      path => gap_of(path, covered) == name,
      path => gap_of(path, other_covered) == name,
    )
  }

  prove every gap in one { other.has(gap) } by {
    gap_is_listed(gap, other, other_covered, other_uncovered)
  }

  same_members_sorted(one, other, (a, b) => a.name < b.name)
}

proof fn gap_is_listed(gap: Gap, gaps: [Gap], covered: [[u8]], uncovered: [[u8]]) {
  require are_gaps(gaps, covered, uncovered),
    0 < gap.path_count,
    gap.path_count == count_in_gap(gap.name, covered, uncovered)

  claim gaps.has(gap)
}
