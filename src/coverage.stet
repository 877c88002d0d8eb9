// Gathers the paths that no rule matches under the highest directories that have nothing else.
part coverage_laws

import ./affixes { is_prefix }

pub type Coverage {
  pub readonly uncovered: List<List<u8>> = [],
  // The directory of each covered path, with its final slash. Those above it are left out, since
  // for a deep path they'd take far more room than the list.
  covered_directories: Set<List<u8>> = Set(),
  pub readonly covered: ProofOnly<List<List<u8>>> = proof_only([]),
}
  claim every directory: List<u8> {
    if directory.last() == '/' {
      has_beneath(@covered, directory)
        == any known in @covered_directories { is_prefix(directory, known) }
    }
  }

pub fn Coverage.new() -> Coverage { Coverage {} }

pub fn Coverage.add_path(edit self, path: [u8], is_covered: Bool) {
  claim @covered == old @covered + if is_covered { [path] } else { [] }
  claim @uncovered == old @uncovered + if is_covered { [] } else { [path] }

  if not is_covered { return @uncovered.push(path) }
  if path.find_last('/') is some(slash) { @covered_directories.add(path[..slash + 1]) }
  @covered = proof_only(@covered + [path])
}

// Adds another part of the list.
pub fn Coverage.add(edit self, take other: Coverage) {
  claim @covered == old @covered + (old other).covered
  claim @uncovered == old @uncovered + (old other).uncovered

  @covered = proof_only(@covered + other.covered)
  @covered_directories.add_all(other.covered_directories)
  @uncovered.append(take other.uncovered)
}

// A file, or a directory with its final slash, and how many listed paths it stands for.
pub data Gap { name: List<u8>, path_count: Int }

pub fn Coverage.gaps(self) -> List<Gap> {
  claim are_gaps(result, @covered, @uncovered)

  var directories = @covered_directories.keys(), counts = Map<List<u8>, Int>()
  directories.sort()
  prove have_same_directories(directories, @covered)
  for done, path in @uncovered {
    invariant every _, count in counts { count > 0 }
    invariant every name: List<u8> {
      (counts.get(name) else 0) == count_in_gap(name, @covered, @uncovered[..done])
    }

    name = gap_name(path, directories)
    prove name == gap_of(path, @covered)
    counts.get_or_insert(name, 0) += 1
  }

  var gaps = counts.map((name, path_count) => Gap { name, path_count })
  gaps.sort_by(gap => gap.name[..])
  prove every gap in gaps { counts.get(gap.name) == gap.path_count }
  prove every name, _ in counts {
    any gap in gaps { gap.name == name }
  }

  gaps
}

// A directory of the path's has a covered path beneath it just when it's the start of a covered
// directory. So the name ends at the first slash beyond all that the path shares with those.
fn gap_name(path: [u8], directories: [List<u8>]) -> [u8] {
  proved require are_sorted(directories)
  claim result == gap_of(path, directories)

  shared = longest_shared_start(path, directories)
  slash = path[shared..].find('/') else return path
  path[..shared + slash + 1]
}

// Of sorted texts, the one that shares most with the path is just before it or just after it.
fn longest_shared_start(path: [u8], sorted: [List<u8>]) -> Int {
  proved require are_sorted(sorted)
  claim 0 <= result <= path.size
  claim every size in 1..path.size + 1 { has_beneath(sorted, path[..size]) == (size <= result) }

  at = sorted.partition_point(text => text[..] < path)
  before = if at > 0 { path.common_prefix(sorted[at - 1]).size } else { 0 }
  after = if at < sorted.size { path.common_prefix(sorted[at]).size } else { 0 }
  max(before, after)
}
