// Gathers the paths that no rule matches under the highest directories that have nothing else.

pub type Coverage {
  pub readonly uncovered: List<List<u8>> = [],
  // The directory of each covered path, with its final slash. Those above it are left out, since
  // for a deep path they'd take far more room than the list.
  covered_directories: Set<List<u8>> = Set(),
  pub readonly covered: ProofOnly<List<List<u8>>> = proof_only([]),
}

pub fn Coverage.new() -> Coverage { Coverage {} }

pub fn Coverage.add_path(edit self, path: [u8], is_covered: Bool) {
  claim @covered == old @covered + if is_covered { [path] } else { [] }
  claim @uncovered == old @uncovered + if is_covered { [] } else { [path] }

  if not is_covered { return @uncovered.push(path) }
  if path.find_last('/') is some(slash) { @covered_directories.add(path[..slash + 1]) }
  @covered = proof_only(@covered + [path])
}

// Adds another part of the list.
pub fn Coverage.add(edit self, take other: Coverage) {
  claim @covered == old @covered + (old other).covered
  claim @uncovered == old @uncovered + (old other).uncovered

  @covered = proof_only(@covered + other.covered)
  @covered_directories.add_all(other.covered_directories)
  @uncovered.append(take other.uncovered)
}

// A file, or a directory with its final slash, and how many listed paths it stands for.
pub data Gap { name: List<u8>, path_count: Int }

// They're sorted by name.
pub fn Coverage.gaps(self) -> List<Gap> {
  var directories = @covered_directories.keys(), counts = Map<List<u8>, Int>()
  directories.sort()
  for path in @uncovered { counts.get_or_insert(gap_name(path, directories), 0) += 1 }

  var gaps = counts.map((name, path_count) => Gap { name, path_count })
  gaps.sort_by(gap => gap.name[..])
  gaps
}

// A directory of the path's has a covered path beneath it just when it's the start of a covered
// directory. So the name ends at the first slash beyond all that the path shares with those.
fn gap_name(path: [u8], directories: [List<u8>]) -> [u8] {
  shared = longest_shared_start(path, directories)
  slash = path[shared..].find('/') else return path
  path[..shared + slash + 1]
}

// Of sorted texts, the one that shares most with the path is just before it or just after it.
fn longest_shared_start(path: [u8], sorted: [List<u8>]) -> Int {
  at = sorted.partition_point(text => text[..] < path)
  before = if at > 0 { path.common_prefix(sorted[at - 1]).size } else { 0 }
  after = if at < sorted.size { path.common_prefix(sorted[at]).size } else { 0 }
  max(before, after)
}
