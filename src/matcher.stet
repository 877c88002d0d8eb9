// The compiled matcher. It takes a batch of paths through one stage at a time, so that the
// processor can work on several at once, and has few branches to guess.
part compiling, compiling_laws, matcher_laws

import ./affixes { is_prefix, is_suffix }
import ./batch { Batch, Span }
import ./directory_automaton { DirectoryAutomaton, Trail }
import ./endings { EndingId, Endings, RowStart, Rows }
import ./index { Index }
import ./name_tree { Descent, NameTree, NodeId, is_directory, is_directory_in, root }
import ./ownership { Rule }
import ./pattern { Pattern, Reach, rooted }
import ./ranking { Rank }
import ./sequential
import ./shape { Cues, Shape, Substring, Tail, is_directory_of }
import ./substrings { Added, Automaton, Marks, Scan, State, marks_at_end, own_marks }
import ./walk { Walk }

// Returns the position of the rule that wins each path. Only tests call this, and no command does.
// It has the same signature as the scan, so that its claims can set the two side by side.
pub fn compile_and_match(rules: [Rule], paths: [List<u8>]) -> List<Int?> {
  claim result.size == paths.size
  claim every at, path in paths { sequential.is_winner(rules, path, result[at]) }

  // Beyond those, this says that it returns wherever the scan does.
  tested claim same as sequential.winners

  compile(rules).winners(Batch.of(paths)).map(ranking.position_of)
}

pub type Matcher {
  places: NameTree<Place>,
  path_automaton: Automaton,
  directory_automaton: DirectoryAutomaton,
  rows: Rows,
  general: Index,
  pub readonly rules: ProofOnly<List<Rule>>,
  cues: ProofOnly<List<Cues>>,  // Each rule's.
}
  claim are_cues_of(@cues, @rules) and have_places(@cues, @places.directories)
  claim are_marked(@cues, @path_automaton.added, @rows.endings.texts)
  claim are_directory_texts(@directory_automaton.texts, @cues)
  claim are_general_rules(@general.patterns, @cues, @rules)

// A batch's paths, each cut at its last slash. Paths in a row that have the same directory share
// one entry for it, so that it's matched once.
type Parts {
  directories: List<Span>,  // With their final slashes.
  files: List<Span>,
  directory_of: List<Size>,  // For each file.
}

// With this many paths at a time, what one stage passes to the next stays in a fast cache.
const part_size = 512

// Returns the rule that wins each path.
pub fn Matcher.winners(self, paths: Batch) -> List<Rank> {
  proved require @is_complete()
  claim result.size == paths.spans.size and @are_winners(paths.bytes, paths.spans, result)

  var winners = List<Rank>()
  winners.reserve_exact(paths.spans.size)
  while winners.size < paths.spans.size {
    spans = paths.spans[winners.size..].first_items(part_size)
    winners.append(@part_winners(paths.bytes, spans))
  }

  winners
}

fn Matcher.part_winners(self, bytes: [u8], spans: [Span]) -> List<Rank> {
  proved require @is_complete() and batch.have_margins(bytes, spans)
  claim result.size == spans.size and @are_winners(bytes, spans, result)

  parts = split_paths(bytes, spans)
  descent = @places.descend(bytes, parts.directories)
  prove every number, span in spans { @is_located(bytes, span, parts, descent, number) } by {
    path_is_located(self, bytes, span, parts, descent, number)
  }

  scans = @scan_rest(bytes, proof_only(spans), parts, descent)
  @decide(bytes, spans, parts, descent, scans)
}

simd fn split_paths(bytes: [u8], paths: [Span]) -> Parts {
  proved require batch.have_margins(bytes, paths)
  claim never panics
  claim result.files.size == paths.size and result.directory_of.size == paths.size
  claim every directory in result.directories { is_directory_in(bytes, directory) }
  claim every number, path in paths {
    result.directories.get(result.directory_of[number]) is some(directory)
      and is_cut(bytes, path, directory, result.files[number])
  }

  var directories = List.filled(paths.size, Span { start: 0, end: 0 })
  var files = copy paths, directory_of = List.filled(paths.size, Size(0))
  var count: Size = 0, last = Span { start: 0, end: 0 }
  for number, path in paths {
    // The lists are made at full size, so that adding to them takes no branch. The first `count`
    // directories are those of the paths that are done, and the last of them has `last`'s text.
    invariant files.size == paths.size and directory_of.size == paths.size
    invariant count <= number and directories.size == paths.size
    invariant paths.is_empty() or last.has_margin(bytes)
    invariant every later in number..paths.size { files[later] == paths[later] }
    invariant every at in 0..count { is_directory_in(bytes, directories[at]) }
    invariant count == 0 or directories[count - 1].text(bytes) == last.text(bytes)
    invariant every done in 0..number {
      directory_of[done] < count
        and is_cut(bytes, paths[done], directories[directory_of[done]], files[done])
    }

    name_start = batch.file_name_start(bytes, path)
    directory = Span { start: path.start, end: name_start }
    is_same = batch.are_alike(bytes, directory, bytes, last)
    directories[count] = directory
    count += Int((count == 0) | (not is_same))
    files[number].start = name_start
    directory_of[number] = count - 1
    prove directories[count - 1].text(bytes) == bytes[path.start..name_start]
    last = directory
  }

  directories.truncate(count)
  Parts { directories, files, directory_of }
}

// Scans what each path has beyond its place.
fn Matcher.scan_rest(
  self,
  bytes: [u8],
  paths: ProofOnly<List<Span>>,
  parts: Parts,
  descent: Descent,
) -> List<Scan> {
  proved require @is_complete() and @are_located(bytes, paths, parts, descent)
  claim never panics
  claim result.size == paths.size
  claim every number, scan in result { @has_scanned(bytes, parts, descent, number, scan) }

  var directory_scans = descent.ids.map(id => Scan { state: @places.nodes[id].value.state })
  var spans = copy parts.files
  spec starts = directory_scans
  prove every at, id in descent.ids { starts[at].state < @path_automaton.marks.size } by {
    marks_meet_cues(self, @places.directories[id])
  }

  // Where few paths share a directory, one scan for each is less work than two.
  if parts.directories.size * 3 < parts.files.size * 2 {
    @path_automaton.scan_all(bytes, descent.rests, edit directory_scans)
    prove every at, scan in directory_scans { scan.state < @path_automaton.marks.size } by {
      substrings.scan_stays_in_range(@path_automaton, starts[at], descent.rests[at].text(bytes))
    }

    prove every number, at in parts.directory_of {
      spans[number].has_margin(bytes)
        and @has_scanned(
          bytes,
          parts,
          descent,
          number,
          @path_automaton.scanned(directory_scans[at], spans[number].text(bytes)),
        )
    } by {
      substrings.scan_in_two_parts(
        @path_automaton,
        starts[at],
        descent.rests[at].text(bytes),
        spans[number].text(bytes),
      )
    }
  } else {
    for number, edit span in spans {
      invariant every done in 0..number {
        spans[done].has_margin(bytes)
          and spans[done].text(bytes) == parts.rest_of(bytes, descent, done)
      }

      prove @is_located(bytes, paths[number], parts, descent, number)
      span.start -= descent.rests[parts.directory_of[number]].size()
    }
  }

  var scans = parts.directory_of.map(number => directory_scans[number])
  @path_automaton.scan_all(bytes, spans, edit scans)
  scans
}

// Takes the last of the rules that each path's place and its scan have found, and looks further
// only where a later one is possible. The trail and the walk carry work from one path to the next.
simd fn Matcher.decide(
  self,
  bytes: [u8],
  spans: [Span],
  parts: Parts,
  descent: Descent,
  scans: [Scan],
) -> List<Rank> {
  proved require @is_complete() and @are_located(bytes, spans, parts, descent)
  proved require scans.size == spans.size
  proved require every number, scan in scans { @has_scanned(bytes, parts, descent, number, scan) }
  claim result.size == spans.size and @are_winners(bytes, spans, result)

  var winners = List.filled(scans.size, Rank(0))
  var trail = Trail(), walk = Walk(@general)
  for number, scan in scans {
    invariant @directory_automaton.is_trail(trail) and walk.is_ready(@general)

    at = parts.directory_of[number]
    id = descent.ids[at]
    spec text = spans[number].text(bytes)
    prove @is_located(bytes, spans[number], parts, descent, number)
    var winner = @quick_winner(bytes, id, descent.rests[at], parts.files[number], scan)
    proof winner_or_later(self, id, text, parts.directories[at].text(bytes), winner)

    // Only a rule in the directory automaton or the general index can beat that.
    place = @places.nodes[id].value
    if max(@directory_automaton.last_rule, place.general) > winner {
      beneath = @directory_winner(place, parts.directories[at].within(bytes), edit trail)
      winner = max(winner, beneath)
      if place.general > winner {
        winner = max(winner, walk.winner(@general, spans[number].within(bytes), to_beat: beneath))
      }
    }

    prove sequential.is_winner(@rules, text, ranking.position_of(winner))
    winners[number] = winner
  }

  winners
}

// The last rule for everything in a directory, of its place's and the directory automaton's. Even
// if that doesn't win, it spares a walk the rules before it.
inline fn Matcher.directory_winner(self, place: Place, directory: [u8], edit trail: Trail) -> Rank {
  from directory

  proved require @directory_automaton.is_trail(trail)
  claim @directory_automaton.is_trail(trail)
  claim result == place.beneath
    or (@cues.get(result - 1) is some(cues) and cues.is_met_by_directory(directory))
  claim every at, cues in @cues { at < result or not cues.is_met_by_directory(directory) }

  if @directory_automaton.last_rule <= place.beneath { return place.beneath }
  max(place.beneath, @directory_automaton.winner(directory, edit trail))
}

// The last rule that matches, of those that aren't in the directory automaton or the general index.
// The path is that of the place, then the directories in `rest`, and then the file's name.
inline fn Matcher.quick_winner(
  self,
  bytes: [u8],
  id: NodeId,
  rest: Span,
  file: Span,
  scan: Scan,
) -> Rank {
  spec known = @places.directories[id]
  spec beyond = rest.text(bytes) + file.text(bytes)
  spec path = known + beyond
  proved require id < @places.nodes.size and @is_complete() and @places.is_deepest(id, path)
  proved require is_directory_in(bytes, rest)
    and file.has_margin(bytes)
    and not file.text(bytes).has('/')
  proved require scan
    == @path_automaton.scanned(Scan { state: @places.nodes[id].value.state }, beyond)
  claim never panics
  claim is_last(@cues, :met_by(path), result)

  place = @places.nodes[id].value
  is_direct = rest.start == rest.end
  proof {
    prove @is_settled(place, known) and @is_row(@rows.row(place.row), known)
    prove path == known + rest.text(bytes) + file.text(bytes)
    scan_meets_cues(self, known, place.state, place.beneath, beyond)
    marks_meet_cues(self, path)
    row_meets_cues(self, place.row, known, path)
  }

  (highest, last) = (@path_automaton.marks[scan.highest], @path_automaton.marks[scan.state])
  met = if highest.is_past_ending {
    @rescan(id, rest.within(bytes), file.within(bytes))
  } else {
    max(place.beneath, highest.anywhere)
  }

  by_end = max(last.at_end, @rows.rule(place.row, last.ending))
  var winner = max(max(met, by_end), if is_direct { place.direct_files } else { 0 })
  proof files_have_places(self, id, rest.text(bytes), file.text(bytes))
  if is_direct & (place.named_files > winner) {
    child = @places.child(id, bytes, file.start, file.size())
    if child != root { winner = max(winner, @places.nodes[child].value.file) }
  }

  winner
}

// A directory such as `next.js/` has an ending, which a plain scan can't account for. So this goes
// through the directories beneath the place again, a name at a time, and then the file's name.
fn Matcher.rescan(self, id: NodeId, directories: [u8], file: [u8]) -> Rank {
  spec known = @places.directories[id]
  spec path = known + directories + file
  proved require id < @places.nodes.size and @is_complete() and @places.is_deepest(id, path)
  proved require is_directory(directories) and not file.has('/')
  claim never panics
  claim is_last(@cues, :met_in(path), result)

  place = @places.nodes[id].value
  var state = place.state, winner = place.beneath, rest = directories
  spec var above = known
  while rest.cut('/') is (name, some(below)) {
    // `above` is the part of the path that's done, and the state and the winner are its own.
    invariant path == above + rest + file and @has_come_to(above, state, winner)

    spec directory = above + name + "/".bytes
    prove path == directory + below + file
    proof none_deeper_in_a_start(@places, above + name, path, known.size)
    (state, winner) =
      @enter_directory(place.row, state, winner, name, proof_only(known), proof_only(above))
    proof own_or_inherited(@cues, directory, 0, winner)
    rest = below
    spec above = directory
  }

  prove path == above + file
  proof scan_meets_cues(self, above, state, winner, file)
  max(winner, @path_automaton.marks[@path_automaton.scan(Scan { state }, file).highest].anywhere)
}

// Returns the state after the name and a slash, and the last rule that matches everything beneath
// that directory, apart from its own place's. It's given the same two for the directory `above`,
// and the row of the deepest place on the way there.
fn Matcher.enter_directory(
  self,
  row: RowStart,
  state: State,
  beneath: Rank,
  name: [u8],
  place: ProofOnly<List<u8>>,
  above: ProofOnly<List<u8>>,
) -> (State, Rank) {
  spec directory = above + name + "/".bytes
  proved require not name.has('/') and @has_come_to(above, state, beneath)
  proved require @is_row(@rows.row(row), place) and is_prefix(place, above)
  proved require @places.has_none_deeper(above + name, place.size)
  claim result.0 == @state_after(directory) and is_last(@cues, :inherited(directory), result.1)

  scan = @path_automaton.scan(Scan { state }, name)
  inside = @path_automaton.scan(Scan { state: scan.state }, "/").state
  marks = @path_automaton.marks
  proof {
    scan_meets_cues(self, above, state, beneath, name)
    marks_meet_cues(self, directory)
    row_meets_cues(self, row, place, above + name)
  }

  by_substring = max(marks[scan.highest].anywhere, marks[inside].anywhere)
  (inside, max(max(beneath, by_substring), @rows.rule(row, marks[scan.state].ending)))
}
