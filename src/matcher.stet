// The compiled matcher. It takes a batch of paths through one stage at a time, so that the
// processor can work on several at once, and has few branches to guess.
import ./batch { Batch, Span }
import ./index { Index }
import ./name_tree { NameTree, NodeId, root }
import ./ownership { Rank, Rule }
import ./sequential
import ./shape { Shape }
import ./walk { Walk }

// Returns the position of the rule that wins each path.
pub fn compile_and_match(rules: [Rule], paths: [List<u8>]) -> List<Int?> {
  tested claim same as sequential.winners

  matcher = compile(rules)
  batch.split(paths).flat_map(part => matcher.winners(part).map(ownership.position_of))
}

// What the rules say of one path that an anchored pattern spells out. Each is the last rule that…
type Place {
  file: Rank = 0,          // matches a file at this path
  beneath: Rank = 0,       // matches everything beneath it
  direct_files: Rank = 0,  // matches every file directly in it
  named_files: Rank = 0,   // is the `file` of one of its children
  general: Rank = 0,       // is in the general index, and may match something beneath it
  has_children: Bool = false,
}

pub type Matcher { places: NameTree<Place>, general: Index }

pub fn compile(rules: [Rule]) -> Matcher {
  var places = NameTree(Place {}), general = List<Int>()

  // The rules come in order, so each simply overwrites the earlier ones.
  for position, rule in rules {
    shape = Shape.of(rule.pattern)
    var id = root
    for name in shape.names { id = places.add(id, name, Place {}) }

    rank = ownership.rank_of(position)
    edit place = places.nodes[id].value
    match shape.tail {
      :nothing => {
        if rule.pattern.reach is not :beneath { place.file = rank }
        if rule.pattern.reach is not :file { place.beneath = rank }
      }
      :direct_files => place.direct_files = rank
      :all_files => place.beneath = rank
      :general => {
        place.general = rank
        general.push(position)
      }
    }
  }

  var matcher = Matcher { places, general: index.compile(rules, general) }
  for id in 1..matcher.places.nodes.size { matcher.link_to_parent(u32(id)) }
  matcher
}

// A place inherits from its parent, so the deepest one that a path reaches has all that applies.
fn Matcher.link_to_parent(edit self, id: NodeId) {
  parent_id = @places.nodes[id].parent
  var place = @places.nodes[id].value, parent = @places.nodes[parent_id].value
  place.beneath = max(place.beneath, parent.beneath)
  place.general = max(place.general, parent.general)
  parent.named_files = max(parent.named_files, place.file)
  parent.has_children = true
  @places.nodes[id].value = place
  @places.nodes[parent_id].value = parent
}

// The directory of one path, or of several in a row. Its names lead to the place `id`, apart from
// those from `at` to `end`.
type Directory { at: Size, end: Size, id: NodeId }

// A path's last name starts at `at`. `directory` is a position in the batch's list of them.
type File { at: Size, directory: Size }

// Returns the rule that wins each path.
pub fn Matcher.winners(self, paths: Batch) -> List<Rank> {
  var (directories, files) = split_paths(paths.bytes, paths.spans)
  @find_places(paths.bytes, edit directories)
  @decide(paths, directories, files)
}

// Paths in a row that have the same directory share one entry for it, so that it's matched once.
simd fn split_paths(bytes: [u8], paths: [Span]) -> (List<Directory>, List<File>) {
  var directories = List.filled(paths.size, Directory { at: 0, end: 0, id: root })
  var files = List.filled(paths.size, File { at: 0, directory: 0 })
  var count: Size = 0, last_start: Size = 0, last_size = -1
  for number, path in paths {
    name_start = batch.file_name_start(bytes, path)
    size = name_start - path.start
    common = batch.common_size(bytes, path.start, bytes, last_start, size)
    directories[count] = Directory { at: path.start, end: name_start, id: root }
    count += Int((size != last_size) | (common != size))
    files[number] = File { at: name_start, directory: count - 1 }
    (last_start, last_size) = (path.start, size)
  }

  directories.truncate(count)
  (directories, files)
}

// Each round takes every directory one name deeper, and keeps those that may go further.
simd fn Matcher.find_places(self, bytes: [u8], edit directories: [Directory]) {
  var going = List.filled(directories.size, Size(0)), count: Size = 0
  for number, directory in directories {
    going[count] = number
    count += Int(directory.at < directory.end)
  }

  while count > 0 {
    for turn in 0..replace(edit count, 0) {
      number = going[turn]
      edit directory = directories[number]
      size = batch.directory_name_size(bytes, directory.at)
      child = @places.child(directory.id, bytes, directory.at, size)
      directory.at += if child == root { 0 } else { size + 1 }
      directory.id = max(directory.id, child)
      going[count] = number
      count += Int(
        (child != root) & @places.nodes[child].value.has_children & (directory.at < directory.end)
      )
    }
  }
}

simd fn Matcher.decide(self, paths: Batch, directories: [Directory], files: [File]) -> List<Rank> {
  var winners = List.filled(files.size, Rank(0))
  var walk = Walk(@general), last_walked: [u8] = []
  for number, file in files {
    path = paths.spans[number]
    directory = directories[file.directory]
    place = @places.nodes[directory.id].value
    is_direct = directory.at == directory.end
    var winner = max(place.beneath, if is_direct { place.direct_files } else { 0 })

    if is_direct & (place.named_files > winner) {
      child = @places.child(directory.id, paths.bytes, file.at, path.end - file.at)
      if child != root { winner = max(winner, @places.nodes[child].value.file) }
    }

    if place.general > winner {
      text = paths.bytes[path.start..path.end]
      to_beat = ownership.position_of(place.beneath) else index.no_rule
      winner = max(winner, ownership.rank_of(walk.winner(@general, text, last_walked, to_beat)))
      last_walked = text
    }

    winners[number] = winner
  }

  winners
}
