// The compiled matcher. It takes a batch of paths through one stage at a time, so that the
// processor can work on several at once, and has few branches to guess.
part compiling, compiling_laws, matcher_laws

import ./affixes { is_prefix, is_suffix }

import ./batch { Batch, Span }
import ./endings { EndingId, Endings, RowStart, Rows }
import ./index { Index }
import ./name_tree { NameTree, NodeId, is_directory, is_directory_in, root }
import ./ownership { Rank, Rule }
import ./pattern { Pattern, Reach, rooted }
import ./sequential
import ./shape { Cues, Shape, Substring, Tail }
import ./substrings { Added, Automaton, Marks, Scan, State, marks_at_end, own_marks }
import ./walk { Walk }

// Returns the position of the rule that wins each path.
pub fn compile_and_match(rules: [Rule], paths: [List<u8>]) -> List<Int?> {
  tested claim same as sequential.winners

  compile(rules).winners(Batch.of(paths)).map(ownership.position_of)
}

pub type Matcher {
  places: NameTree<Place>,
  automaton: Automaton,
  rows: Rows,
  general: Index,
  pub readonly rules: ProofOnly<List<Rule>>,
  cues: ProofOnly<List<Cues>>,  // Each rule's.
}
  claim are_cues_of(@cues, @rules) and have_places(@cues, @places.directories)
  claim are_marked(@cues, @automaton.added, @rows.endings.texts)
  claim are_general_rules(@general.patterns, @cues, @rules)

// A batch's paths, each cut at its last slash. Paths in a row that have the same directory share
// one entry for it, so that it's matched once.
type Parts {
  directories: List<Span>,  // With their final slashes.
  files: List<Span>,
  directory_of: List<Size>,  // For each file.
}

// With this many paths at a time, what one stage passes to the next stays in a fast cache.
const part_size = 512

// Returns the rule that wins each path.
pub fn Matcher.winners(self, paths: Batch) -> List<Rank> {
  paths.spans.chunks(part_size).list().flat_map(spans => @part_winners(paths.bytes, spans))
}

fn Matcher.part_winners(self, bytes: [u8], spans: [Span]) -> List<Rank> {
  var parts = split_paths(bytes, spans)
  ids = @places.descend(bytes, edit parts.directories)
  scans = @scan_rest(bytes, parts, ids)
  @decide(bytes, spans, parts, ids, scans)
}

simd fn split_paths(bytes: [u8], paths: [Span]) -> Parts {
  var directories = List.filled(paths.size, Span { start: 0, end: 0 })
  var files = copy paths, directory_of = List.filled(paths.size, Size(0))
  var count: Size = 0, last_start: Size = 0, last_size = -1
  for number, path in paths {
    name_start = batch.file_name_start(bytes, path)
    size = name_start - path.start
    common = batch.common_size(bytes, path.start, bytes, last_start, size)
    directories[count] = Span { start: path.start, end: name_start }
    count += Int((size != last_size) | (common != size))
    files[number].start = name_start
    directory_of[number] = count - 1
    (last_start, last_size) = (path.start, size)
  }

  directories.truncate(count)
  Parts { directories, files, directory_of }
}

// Scans what each path has beyond its place.
fn Matcher.scan_rest(self, bytes: [u8], parts: Parts, ids: [NodeId]) -> List<Scan> {
  var directory_scans = ids.map(id => Scan { state: @places.nodes[id].value.state })
  var spans = copy parts.files

  // Where few paths share a directory, one scan for each is less work than two.
  if parts.directories.size * 3 < parts.files.size * 2 {
    @automaton.scan_all(bytes, parts.directories, edit directory_scans)
  } else {
    for number, edit span in spans {
      span.start -= parts.directories[parts.directory_of[number]].size()
    }
  }

  var scans = parts.directory_of.map(number => directory_scans[number])
  @automaton.scan_all(bytes, spans, edit scans)
  scans
}

// Takes the last of the rules that each path's place and its scan have found, and looks further
// only where a later one is possible.
simd fn Matcher.decide(
  self,
  bytes: [u8],
  spans: [Span],
  parts: Parts,
  ids: [NodeId],
  scans: [Scan],
) -> List<Rank> {
  var winners = List.filled(scans.size, Rank(0))
  var walk = Walk(@general), last_walked: [u8] = []
  for number, scan in scans {
    directory = parts.directory_of[number]
    place = @places.nodes[ids[directory]].value
    rest = parts.directories[directory]
    is_direct = rest.start == rest.end
    (highest, last) = (@automaton.marks[scan.highest], @automaton.marks[scan.state])
    var winner = max(place.beneath, if is_direct { place.direct_files } else { 0 })
    winner =
      max(max(winner, highest.anywhere), max(last.at_end, @rows.rule(place.row, last.ending)))

    if is_direct & (place.named_files > winner) {
      file = parts.files[number]
      child = @places.child(ids[directory], bytes, file.start, file.size())
      if child != root { winner = max(winner, @places.nodes[child].value.file) }
    }

    if highest.is_past_ending {
      rescanned = @rescan(ids[directory], rest.within(bytes), parts.files[number].within(bytes))
      winner = max(winner, rescanned)
    }

    if place.general > winner {
      path = spans[number].within(bytes)
      to_beat = ownership.position_of(place.beneath) else index.no_rule
      winner = max(winner, ownership.rank_of(walk.winner(@general, path, last_walked, to_beat)))
      last_walked = path
    }

    winners[number] = winner
  }

  winners
}

// A directory such as `next.js/` has an ending, which a plain scan can't account for. So this goes
// through the directories beneath the place again, a name at a time, and then the file's name.
fn Matcher.rescan(self, id: NodeId, directories: [u8], file: [u8]) -> Rank {
  spec known = @places.directories[id]
  spec path = known + directories + file
  proved require id < @places.nodes.size and @is_complete() and @places.is_deepest(id, path)
  proved require is_directory(directories) and not file.has('/')
  claim is_last(@cues, :met_in(path), result)

  place = @places.nodes[id].value
  var state = place.state, winner = place.beneath, rest = directories
  spec var above = known
  while rest.cut('/') is (name, some(below)) {
    invariant path == above + rest + file and is_prefix(known, above) and is_directory(rest)
    invariant @has_come_to(above, state, winner)

    spec directory = above + name + "/".bytes
    prove rest == name + "/".bytes + below
    prove path == directory + below + file
    proof none_deeper_in_a_start(@places, above + name, path, known.size)
    (state, winner) =
      @enter_directory(place.row, state, winner, name, proof_only(known), proof_only(above))
    prove is_prefix(directory, path)
    prove every cues in @cues { cues.directory != directory }
    proof own_or_inherited(@cues, directory, 0, winner)
    rest = below
    spec above = directory
  }

  prove path == above + file
  proof scan_meets_cues(self, above, state, winner, file)
  max(winner, @automaton.marks[@automaton.scan(Scan { state }, file).highest].anywhere)
}

// Returns the state after the name and a slash, and the last rule that matches everything beneath
// that directory, apart from its own place's. It's given the same two for the directory `above`,
// and the row of the deepest place on the way there.
fn Matcher.enter_directory(
  self,
  row: RowStart,
  state: State,
  beneath: Rank,
  name: [u8],
  place: ProofOnly<List<u8>>,
  above: ProofOnly<List<u8>>,
) -> (State, Rank) {
  spec directory = above + name + "/".bytes
  proved require not name.has('/') and @has_come_to(above, state, beneath)
  proved require @is_row(@rows.row(row), place) and is_prefix(place, above)
  proved require @places.has_none_deeper(above + name, place.size)
  claim result.0 == @state_after(directory) and is_last(@cues, :inherited(directory), result.1)

  scan = @automaton.scan(Scan { state }, name)
  inside = @automaton.scan(Scan { state: scan.state }, "/").state
  marks = @automaton.marks
  proof {
    scan_meets_cues(self, above, state, beneath, name)
    marks_meet_cues(self, directory)
    row_meets_cues(self, row, place, above + name)
    prove rooted(directory)[..directory.size] == rooted(above + name)
    prove directory[..directory.size - 1] == above + name
  }

  by_substring = max(marks[scan.highest].anywhere, marks[inside].anywhere)
  (inside, max(max(beneath, by_substring), @rows.rule(row, marks[scan.state].ending)))
}
