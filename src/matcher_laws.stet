// Why the matcher's stages, together, find the last rule that matches. None of this is compiled.
part of matcher

// The marks at a text's end have the last rules of those whose substrings it ends with, and the
// longest of its endings.
proof fn marks_have_the_last(all: [Cues], added: Added, endings: [[u8]], text: [u8]) {
  require are_marked(all, added, endings)
  decreases text.size

  spec marks = marks_at_end(added, text)
  claim is_last(all, :anywhere(text), marks.anywhere)
  claim is_last(all, :at_end(text), marks.at_end)
  claim marks.ending == 0 or (endings.get(marks.ending - 1) is some(own) and is_suffix(own, text))
  claim every cues in all {
    if cues.ending is some(wanted) and is_suffix(wanted, text) {
      endings.get(marks.ending - 1) is some(own) and wanted.size <= own.size
    }
  }

  claim not marks.is_past_ending or text.last() == '/'
  claim every cues in all {
    if cues.ending is some(wanted) and is_suffix(wanted + "/".bytes, text) { marks.is_past_ending }
  }

  if text.size > 0 { marks_have_the_last(all, added, endings, text[1..]) }
}

proof fn marks_meet_cues(matcher: Matcher, start: [u8]) {
  spec state = matcher.state_after(start)
  claim state < matcher.path_automaton.marks.size
  claim is_last(
    matcher.cues,
    :anywhere(rooted(start)),
    matcher.path_automaton.marks[state].anywhere,
  )
  claim is_last(matcher.cues, :at_end(rooted(start)), matcher.path_automaton.marks[state].at_end)
  claim if matcher.path_automaton.marks[state].is_past_ending {
    is_directory(start)
  } else {
    every cues in matcher.cues {
      start.last() != '/'
        or not cues.has_ending(start[..start.size - 1], rooted(start[..start.size - 1]))
    }
  }

  substrings.state_has_the_marks(matcher.path_automaton, rooted(start))
  marks_have_the_last(
    matcher.cues,
    matcher.path_automaton.added,
    matcher.rows.endings.texts,
    rooted(start),
  )
}

// The rules whose places are on the way down a text are those on the way to its deepest place.
proof fn deepest_has_them_all(matcher: Matcher, place: [u8], text: [u8]) {
  require is_prefix(place, text), matcher.places.has_none_deeper(text, place.size)

  claim every cues in matcher.cues {
    is_prefix(cues.directory, text) == is_prefix(cues.directory, place)
  }
}

proof fn none_deeper_in_a_start(tree: NameTree<Place>, start: [u8], text: [u8], size: Int) {
  require is_prefix(start, text), tree.has_none_deeper(text, size)

  claim tree.has_none_deeper(start, size)
}

// The deepest place's row has the last rule for the ending that the path automaton has found.
proof fn row_meets_cues(matcher: Matcher, row: RowStart, place: [u8], start: [u8]) {
  require matcher.is_row(matcher.rows.row(row), place)
  require is_prefix(place, start), matcher.places.has_none_deeper(start, place.size)

  claim matcher.path_automaton.marks.get(matcher.state_after(start)) is some(marks)
    and matcher.rows.ranks.get(row + marks.ending) is some(rank)
    and is_last(matcher.cues, :ending(start, rooted(start)), rank)

  (text, endings) = (rooted(start), matcher.rows.endings.texts)
  substrings.state_has_the_marks(matcher.path_automaton, text)
  marks_have_the_last(matcher.cues, matcher.path_automaton.added, endings, text)
  deepest_has_them_all(matcher, place, start)
}

// Beyond the deepest place, the highest state of a scan has the last rule that it met. That is,
// unless it met a directory with an ending.
proof fn scan_meets_cues(matcher: Matcher, start: [u8], state: State, rank: Int, rest: [u8]) {
  require matcher.has_come_to(start, state, rank)
  require matcher.places.has_none_deeper(start + rest, start.size)
  decreases rest.size

  spec marks = matcher.path_automaton.marks
  spec scan = matcher.path_automaton.scanned(Scan { state }, rest)
  claim scan.state == matcher.state_after(start + rest) and scan.highest < marks.size
  claim if marks[scan.highest].is_past_ending {
    rest.has('/')
  } else {
    is_last(matcher.cues, :met_in(start + rest), max(rank, marks[scan.highest].anywhere))
  }

  whole = start + rest
  marks_meet_cues(matcher, whole)
  if rest.size > 0 {
    shorter = rest[..rest.size - 1]
    scan_meets_cues(matcher, start, state, rank, shorter)
    if not marks[scan.highest].is_past_ending {
      prove every cues in matcher.cues {
        cues.is_met_in(whole)
          == (cues.is_met_in(start + shorter) or says_yes(cues, :anywhere(rooted(whole))))
      } by {
        one_more_byte(cues, whole)
      }
    }
  }
}

// The file is the path's last name, and the directory has the same bytes as the rest of it.
spec fn is_cut(bytes: [u8], path: Span, directory: Span, file: Span) -> Bool {
  path.start <= file.start <= file.end
    and file.end == path.end
    and path.has_margin(bytes)
    and not file.text(bytes).has('/')
    and directory.text(bytes) == bytes[path.start..file.start]
}

// What a path has beyond its place.
spec fn Parts.rest_of(self, bytes: [u8], descent: Descent, number: Int) -> [u8] {
  file = @files.get(number) else return []
  at = @directory_of.get(number) else return []
  rest = descent.rests.get(at) else return []
  rest.text(bytes) + file.text(bytes)
}

// The path is that of its deepest place, then what's left of its directory, and then its file's
// name.
spec fn Matcher.is_located(
  self,
  bytes: [u8],
  path: Span,
  parts: Parts,
  descent: Descent,
  number: Int,
) -> Bool {
  opaque

  file = parts.files.get(number) else return false
  at = parts.directory_of.get(number) else return false
  directory = parts.directories.get(at) else return false
  rest = descent.rests.get(at) else return false
  id = descent.ids.get(at) else return false
  @places.is_deepest(id, path.text(bytes))
    and path.is_in(bytes)
    and path.text(bytes) == @places.directories[id] + parts.rest_of(bytes, descent, number)
    and is_directory_in(bytes, rest)
    and file.has_margin(bytes)
    and not file.text(bytes).has('/')
    and rest.size() <= file.start
    and directory.is_in(bytes)
    and is_directory_of(directory.text(bytes), path.text(bytes))
    and bytes[file.start - rest.size()..file.end] == parts.rest_of(bytes, descent, number)
}

spec fn Matcher.are_located(
  self,
  bytes: [u8],
  paths: [Span],
  parts: Parts,
  descent: Descent,
) -> Bool {
  parts.files.size == paths.size
    and parts.directory_of.size == paths.size
    and parts.directories.size == descent.ids.size == descent.rests.size
    and (every at in parts.directory_of { at < descent.ids.size })
    and (every at, id in descent.ids {
      id < @places.nodes.size and descent.rests[at].has_margin(bytes)
    })
    and every number, path in paths { @is_located(bytes, path, parts, descent, number) }
}

spec fn Matcher.has_scanned(
  self,
  bytes: [u8],
  parts: Parts,
  descent: Descent,
  number: Int,
  scan: Scan,
) -> Bool {
  at = parts.directory_of.get(number) else return false
  id = descent.ids.get(at) else return false
  node = @places.nodes.get(id) else return false
  scan == @path_automaton.scanned(
    Scan { state: node.value.state },
    parts.rest_of(bytes, descent, number),
  )
}

// Each rank is that of the rule which wins its path, as `sequential.is_winner` defines it.
pub spec fn Matcher.are_winners(self, bytes: [u8], paths: [Span], ranks: [Rank]) -> Bool {
  ranks.size <= paths.size and every at, rank in ranks {
    sequential.is_winner(@rules, paths[at].text(bytes), ranking.position_of(rank))
  }
}

// A file's name leads to no deeper place.
proof fn deepest_for_the_file(tree: NameTree<Place>, id: NodeId, directory: [u8], file: [u8]) {
  require tree.is_deepest(id, directory), not file.has('/')

  claim tree.is_deepest(id, directory + file)

  path = directory + file
  name_tree.no_more_names(tree, path, directory.size)
}

proof fn path_is_located(
  matcher: Matcher,
  bytes: [u8],
  path: Span,
  parts: Parts,
  descent: Descent,
  number: Int,
) {
  require 0 <= number < parts.files.size, number < parts.directory_of.size

  spec at = parts.directory_of[number]

  require at < parts.directories.size, at < descent.ids.size, at < descent.rests.size

  spec directory = parts.directories[at]

  require is_directory_in(bytes, directory), is_cut(bytes, path, directory, parts.files[number])
  require matcher.places.is_deepest(descent.ids[at], directory.text(bytes))
  require descent.rests[at].start
    == directory.start + matcher.places.directories[descent.ids[at]].size
  require descent.rests[at].end == directory.end

  claim matcher.is_located(bytes, path, parts, descent, number)

  file = parts.files[number]
  deepest_for_the_file(matcher.places, descent.ids[at], directory.text(bytes), file.text(bytes))
}

// A rule for a directory's own files, or for one of them by name, can only match a path that's
// directly in its deepest place.
proof fn files_have_places(matcher: Matcher, id: NodeId, rest: [u8], file: [u8]) {
  require id < matcher.places.nodes.size

  spec known = matcher.places.directories[id]
  spec path = known + (rest + file)
  spec named_files = matcher.places.nodes[id].value.named_files

  require matcher.is_complete(), matcher.places.is_deepest(id, path)
  require is_directory(rest), not file.has('/')

  claim every cues in matcher.cues {
    (is_prefix(cues.directory, path) and not path[cues.directory.size..].has('/'))
      == (rest.is_empty() and cues.directory == known)
  }

  claim every at, cues in matcher.cues {
    if cues.file and cues.directory == path + "/".bytes { rest.is_empty() and at < named_files }
  }

  directory = known + rest
  prove is_directory(known) and is_directory(directory)
  prove path == directory + file and path[directory.size..] == file
  prove every other in matcher.places.directories {
    (is_prefix(other, path) and not path[other.size..].has('/'))
      == (rest.is_empty() and other == known)
  } by {
    if other.size < directory.size {
      prove path[other.size..][directory.size - 1 - other.size] == '/'
    }
  }

  prove every child, other in matcher.places.directories {
    if other == path + "/".bytes {
      rest.is_empty() and matcher.places.nodes[child].value.file <= named_files
    }
  } by {
    name_tree.has_parent(matcher.places, child, directory, file)
    prove is_prefix(directory, path)
    prove matcher.places.nodes[child].parent == id
  }
}

// The last rule whose cues a path meets does match it. Any later one that matches is in the
// directory automaton, or else is in the general index and its place knows of it.
proof fn winner_or_later(matcher: Matcher, id: NodeId, path: [u8], directory: [u8], rank: Int) {
  require matcher.is_complete(), matcher.places.is_deepest(id, path)
  require is_directory_of(directory, path), is_last(matcher.cues, :met_by(path), rank)

  spec place = matcher.places.nodes[id].value
  claim rank == 0 or matcher.rules[rank - 1].pattern.accepts(path)
  claim place.beneath <= rank
  claim every at, rule in matcher.rules {
    if matcher.cues[at].is_met_by_directory(directory) {
      rule.pattern.accepts(path)
    } else if at >= rank and rule.pattern.accepts(path) {
      at < place.general and matcher.cues[at].is_general
    } else {
      true
    }
  }

  known = matcher.places.directories[id]
  prove matcher.is_settled(place, known)
  deepest_has_them_all(matcher, known, path)
  prove every at, cues in matcher.cues {
    are_right_for(cues, matcher.rules[at].pattern, path, directory)
  } by {
    cues_are_right(cues, matcher.rules[at].pattern, path, directory)
  }
}

spec fn are_right_for(cues: Cues, pattern: Pattern, path: [u8], directory: [u8]) -> Bool {
  is_met = says_yes(cues, :met_by(path)) or cues.is_met_by_directory(directory)
  if cues.is_general {
    not is_met and (not pattern.accepts(path) or is_prefix(cues.directory, path))
  } else {
    pattern.accepts(path) == is_met
  }
}

proof fn cues_are_right(cues: Cues, pattern: Pattern, path: [u8], directory: [u8]) {
  require is_cued(cues, pattern), is_directory_of(directory, path)

  claim are_right_for(cues, pattern, path, directory)

  prove every own: Shape {
    if own.describes(pattern) and own.cues(pattern.reach) == cues {
      are_right_for(cues, pattern, path, directory)
    }
  } by {
    shape.cues_match_as_the_pattern_does(own, pattern, path, directory)
  }
}
