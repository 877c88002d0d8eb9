// The compiled matcher. It takes a batch of paths through one stage at a time, so that the
// processor can work on several at once, and has few branches to guess.
part compiling

import ./batch { Batch, Span }
import ./endings { EndingId, Endings, RowStart, Rows }
import ./index { Index }
import ./name_tree { NameTree, NodeId, root }
import ./ownership { Rank, Rule }
import ./pattern { Pattern, Reach }
import ./sequential
import ./shape { Shape, Substring }
import ./substrings { Automaton, Marks, Scan, State }
import ./walk { Walk }

// Returns the position of the rule that wins each path.
pub fn compile_and_match(rules: [Rule], paths: [List<u8>]) -> List<Int?> {
  tested claim same as sequential.winners

  compile(rules).winners(Batch.of(paths)).map(ownership.position_of)
}

pub type Matcher { places: NameTree<Place>, automaton: Automaton, rows: Rows, general: Index }

// A batch's paths, each cut at its last slash. Paths in a row that have the same directory share
// one entry for it, so that it's matched once.
type Parts {
  directories: List<Span>,  // With their final slashes.
  files: List<Span>,
  directory_of: List<Size>,  // For each file.
}

// With this many paths at a time, what one stage passes to the next stays in a fast cache.
const part_size = 512

// Returns the rule that wins each path.
pub fn Matcher.winners(self, paths: Batch) -> List<Rank> {
  paths.spans.chunks(part_size).list().flat_map(spans => @part_winners(paths.bytes, spans))
}

fn Matcher.part_winners(self, bytes: [u8], spans: [Span]) -> List<Rank> {
  var parts = split_paths(bytes, spans)
  ids = @places.descend(bytes, edit parts.directories)
  scans = @scan_rest(bytes, parts, ids)
  @decide(bytes, spans, parts, ids, scans)
}

simd fn split_paths(bytes: [u8], paths: [Span]) -> Parts {
  var directories = List.filled(paths.size, Span { start: 0, end: 0 })
  var files = copy paths, directory_of = List.filled(paths.size, Size(0))
  var count: Size = 0, last_start: Size = 0, last_size = -1
  for number, path in paths {
    name_start = batch.file_name_start(bytes, path)
    size = name_start - path.start
    common = batch.common_size(bytes, path.start, bytes, last_start, size)
    directories[count] = Span { start: path.start, end: name_start }
    count += Int((size != last_size) | (common != size))
    files[number].start = name_start
    directory_of[number] = count - 1
    (last_start, last_size) = (path.start, size)
  }

  directories.truncate(count)
  Parts { directories, files, directory_of }
}

// Scans what each path has beyond its place.
fn Matcher.scan_rest(self, bytes: [u8], parts: Parts, ids: [NodeId]) -> List<Scan> {
  var directory_scans = ids.map(id => Scan { state: @places.nodes[id].value.state })
  var spans = copy parts.files

  // Where few paths share a directory, one scan for each is less work than two.
  if parts.directories.size * 3 < parts.files.size * 2 {
    @automaton.scan_all(bytes, parts.directories, edit directory_scans)
  } else {
    for number, edit span in spans {
      span.start -= parts.directories[parts.directory_of[number]].size()
    }
  }

  var scans = parts.directory_of.map(number => directory_scans[number])
  @automaton.scan_all(bytes, spans, edit scans)
  scans
}

// Takes the last of the rules that each path's place and its scan have found, and looks further
// only where a later one is possible.
simd fn Matcher.decide(
  self,
  bytes: [u8],
  spans: [Span],
  parts: Parts,
  ids: [NodeId],
  scans: [Scan],
) -> List<Rank> {
  var winners = List.filled(scans.size, Rank(0))
  var walk = Walk(@general), last_walked: [u8] = []
  for number, scan in scans {
    directory = parts.directory_of[number]
    place = @places.nodes[ids[directory]].value
    rest = parts.directories[directory]
    is_direct = rest.start == rest.end
    (highest, last) = (@automaton.marks[scan.highest], @automaton.marks[scan.state])
    var winner = max(place.beneath, if is_direct { place.direct_files } else { 0 })
    winner =
      max(max(winner, highest.anywhere), max(last.at_end, @rows.rule(place.row, last.ending)))

    if is_direct & (place.named_files > winner) {
      file = parts.files[number]
      child = @places.child(ids[directory], bytes, file.start, file.size())
      if child != root { winner = max(winner, @places.nodes[child].value.file) }
    }

    if highest.is_past_ending {
      rescanned = @rescan(place, rest.within(bytes), parts.files[number].within(bytes))
      winner = max(winner, rescanned)
    }

    if place.general > winner {
      path = spans[number].within(bytes)
      to_beat = ownership.position_of(place.beneath) else index.no_rule
      winner = max(winner, ownership.rank_of(walk.winner(@general, path, last_walked, to_beat)))
      last_walked = path
    }

    winners[number] = winner
  }

  winners
}

// A directory such as `next.js/` has an ending, which a plain scan can't account for. So this goes
// through the directories beneath the place again, a name at a time, and then the file's name.
fn Matcher.rescan(self, place: Place, directories: [u8], file: [u8]) -> Rank {
  var state = place.state, winner: Rank = 0, rest = directories
  while rest.cut('/') is (name, some(below)) {
    (inside, matched) = @enter_directory(place.row, state, name)
    (state, winner, rest) = (inside, max(winner, matched), below)
  }

  max(winner, @automaton.marks[@automaton.scan(Scan { state }, file).highest].anywhere)
}

// Returns the state after the name and a slash, and the last rule that those bytes matched.
fn Matcher.enter_directory(self, row: RowStart, state: State, name: [u8]) -> (State, Rank) {
  scan = @automaton.scan(Scan { state }, name)
  inside = @automaton.scan(Scan { state: scan.state }, "/").state
  marks = @automaton.marks
  by_substring = max(marks[scan.highest].anywhere, marks[inside].anywhere)
  (inside, max(by_substring, @rows.rule(row, marks[scan.state].ending)))
}
