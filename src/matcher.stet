// The compiled matcher. It takes a batch of paths through one stage at a time, so that the
// processor can work on several at once, and has few branches to guess.
import ./batch { Batch, Span }
import ./index { Index }
import ./name_tree { NameTree, NodeId, root }
import ./ownership { Rank, Rule }
import ./pattern { Reach }
import ./sequential
import ./shape { Shape, Substring }
import ./substrings { Automaton, Marks, Scan, State }
import ./walk { Walk }

// Returns the position of the rule that wins each path.
pub fn compile_and_match(rules: [Rule], paths: [List<u8>]) -> List<Int?> {
  tested claim same as sequential.winners

  matcher = compile(rules)
  batch.split(paths).flat_map(part => matcher.winners(part).map(ownership.position_of))
}

// What the rules say of one path that an anchored pattern spells out. Each is the last rule that…
type Place {
  file: Rank = 0,          // matches a file at this path
  beneath: Rank = 0,       // matches everything beneath it
  direct_files: Rank = 0,  // matches every file directly in it
  named_files: Rank = 0,   // is the `file` of one of its children
  general: Rank = 0,       // is in the general index, and may match something beneath it
  has_children: Bool = false,
  state: State = substrings.initial,  // The automaton's, after this path and a slash.
}

pub type Matcher { places: NameTree<Place>, automaton: Automaton, general: Index }

// Substrings that would take the automaton past its limit are left to the general index.
pub fn compile(rules: [Rule], state_limit: Int = substrings.max_states) -> Matcher {
  var places = NameTree(Place {}), builder = substrings.Builder(state_limit), general = List<Int>()

  // The rules come in order, so each simply overwrites the earlier ones.
  for position, rule in rules {
    shape = Shape.of(rule.pattern)
    var id = root
    for name in shape.names { id = places.add(id, name, Place {}) }

    rank = ownership.rank_of(position)
    edit place = places.nodes[id].value
    match shape.tail {
      :nothing => {
        if rule.pattern.reach is not :beneath { place.file = rank }
        if rule.pattern.reach is not :file { place.beneath = rank }
      }
      :direct_files => place.direct_files = rank
      :all_files => place.beneath = rank
      :substring(substring) if builder.has_room(substring.text.size + 1) =>
        add_substring(edit builder, substring, rule.pattern.reach, rank)
      :substring(_) | :general => {
        place.general = rank
        general.push(position)
      }
    }
  }

  var matcher = Matcher {
    places,
    automaton: builder.finish(),
    general: index.compile(rules, general),
  }

  matcher.places.nodes[root].value.state =
    matcher.automaton.scan(Scan { state: substrings.initial }, "/").state
  for id in 1..matcher.places.nodes.size { matcher.link_to_parent(u32(id)) }
  matcher
}

fn add_substring(edit builder: substrings.Builder, substring: Substring, reach: Reach, rank: Rank) {
  if not substring.ends_name { return builder.add(substring.text, Marks { anywhere: rank }) }
  if reach is not :beneath { builder.add(substring.text, Marks { at_end: rank }) }
  if reach is not :file {
    builder.add(substring.text + "/".bytes, Marks { anywhere: rank })
  }
}

// A place inherits from its parent, so the deepest one that a path reaches has all that applies.
fn Matcher.link_to_parent(edit self, id: NodeId) {
  parent_id = @places.nodes[id].parent
  var place = @places.nodes[id].value, parent = @places.nodes[parent_id].value
  scan = @automaton.scan(@automaton.scan(Scan { state: parent.state }, @places.name(id)), "/")
  place.state = scan.state
  place.beneath = max(max(place.beneath, parent.beneath), @automaton.marks[scan.highest].anywhere)
  place.general = max(place.general, parent.general)
  parent.named_files = max(parent.named_files, place.file)
  parent.has_children = true
  @places.nodes[id].value = place
  @places.nodes[parent_id].value = parent
}

// A batch's paths, each cut at its last slash. Paths in a row that have the same directory share
// one entry for it, so that it's matched once.
type Parts {
  directories: List<Span>,  // With their final slashes.
  files: List<Span>,
  directory_of: List<Size>,  // For each file.
}

// Returns the rule that wins each path.
pub fn Matcher.winners(self, paths: Batch) -> List<Rank> {
  var parts = split_paths(paths.bytes, paths.spans)
  ids = @find_places(paths.bytes, edit parts.directories)

  var directory_scans = ids.map(id => Scan { state: @places.nodes[id].value.state })
  @automaton.scan_all(paths.bytes, parts.directories, edit directory_scans)
  var scans = parts.directory_of.map(number => directory_scans[number])
  @automaton.scan_all(paths.bytes, parts.files, edit scans)

  @decide(paths, parts, ids, scans)
}

simd fn split_paths(bytes: [u8], paths: [Span]) -> Parts {
  var directories = List.filled(paths.size, Span { start: 0, end: 0 })
  var files = copy paths, directory_of = List.filled(paths.size, Size(0))
  var count: Size = 0, last_start: Size = 0, last_size = -1
  for number, path in paths {
    name_start = batch.file_name_start(bytes, path)
    size = name_start - path.start
    common = batch.common_size(bytes, path.start, bytes, last_start, size)
    directories[count] = Span { start: path.start, end: name_start }
    count += Int((size != last_size) | (common != size))
    files[number].start = name_start
    directory_of[number] = count - 1
    (last_start, last_size) = (path.start, size)
  }

  directories.truncate(count)
  Parts { directories, files, directory_of }
}

// Returns the deepest place that each directory reaches, and drops the names that lead there from
// its span. Each round takes every directory one name deeper, and keeps those that may go further.
simd fn Matcher.find_places(self, bytes: [u8], edit directories: [Span]) -> List<NodeId> {
  var ids = List.filled(directories.size, root)
  var going = List.filled(directories.size, Size(0)), count: Size = 0
  for number, directory in directories {
    going[count] = number
    count += Int(directory.start < directory.end)
  }

  while count > 0 {
    for turn in 0..replace(edit count, 0) {
      number = going[turn]
      edit rest = directories[number]
      size = batch.directory_name_size(bytes, rest.start)
      child = @places.child(ids[number], bytes, rest.start, size)
      rest.start += if child == root { 0 } else { size + 1 }
      ids[number] = max(ids[number], child)
      going[count] = number
      count += Int(
        (child != root) & @places.nodes[child].value.has_children & (rest.start < rest.end)
      )
    }
  }

  ids
}

simd fn Matcher.decide(
  self,
  paths: Batch,
  parts: Parts,
  ids: [NodeId],
  scans: [Scan],
) -> List<Rank> {
  var winners = List.filled(scans.size, Rank(0))
  var walk = Walk(@general), last_walked: [u8] = []
  for number, scan in scans {
    directory = parts.directory_of[number]
    place = @places.nodes[ids[directory]].value
    is_direct = parts.directories[directory].start == parts.directories[directory].end
    var winner = max(place.beneath, if is_direct { place.direct_files } else { 0 })
    winner =
      max(winner, max(@automaton.marks[scan.highest].anywhere, @automaton.marks[scan.state].at_end))

    if is_direct & (place.named_files > winner) {
      file = parts.files[number]
      child = @places.child(ids[directory], paths.bytes, file.start, file.end - file.start)
      if child != root { winner = max(winner, @places.nodes[child].value.file) }
    }

    if place.general > winner {
      path = paths.bytes[paths.spans[number].start..paths.spans[number].end]
      to_beat = ownership.position_of(place.beneath) else index.no_rule
      winner = max(winner, ownership.rank_of(walk.winner(@general, path, last_walked, to_beat)))
      last_walked = path
    }

    winners[number] = winner
  }

  winners
}
