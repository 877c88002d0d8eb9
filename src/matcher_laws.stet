// Why the matcher's stages, together, find the last rule that matches. None of this is compiled.
part of matcher

proof fn one_byte_shorter(wanted: [u8], text: [u8]) {
  claim is_suffix(wanted, text)
    == (wanted == text or (text.size > 0 and is_suffix(wanted, text[1..])))
}

proof fn suffixes_nest(one: [u8], other: [u8], text: [u8]) {
  require is_suffix(other, text)

  claim is_suffix(one, other) == (is_suffix(one, text) and one.size <= other.size)
}

// The marks at a text's end have the last rules of those whose substrings it ends with, and the
// longest of its endings.
proof fn marks_have_the_last(all: [Cues], added: Added, endings: [[u8]], text: [u8]) {
  require are_marked(all, added, endings)
  decreases text.size

  spec marks = marks_at_end(added, text)
  claim is_last(all, :anywhere(text), marks.anywhere)
  claim is_last(all, :at_end(text), marks.at_end)
  claim marks.ending == 0 or (endings.get(marks.ending - 1) is some(own) and is_suffix(own, text))
  claim every cues in all {
    if cues.ending is some(wanted) and is_suffix(wanted, text) {
      endings.get(marks.ending - 1) is some(own) and wanted.size <= own.size
    }
  }

  claim not marks.is_past_ending or text.last() == '/'
  claim every cues in all {
    if cues.ending is some(wanted) and is_suffix(wanted + "/".bytes, text) { marks.is_past_ending }
  }

  prove are_marks_of(own_marks(added, text), text, all, endings)
  prove every at, cues in all { is_marked(cues, at + 1, added) }
  if text.size > 0 {
    marks_have_the_last(all, added, endings, text[1..])
    prove every cues in all {
      (if cues.anywhere is some(wanted) {
        is_suffix(wanted, text) == (wanted == text or is_suffix(wanted, text[1..]))
      })
        and (if cues.at_end is some(wanted) {
          is_suffix(wanted, text) == (wanted == text or is_suffix(wanted, text[1..]))
        })
        and if cues.ending is some(wanted) {
          is_suffix(wanted, text) == (wanted == text or is_suffix(wanted, text[1..]))
            and is_suffix(wanted + "/".bytes, text)
              == (wanted + "/".bytes == text or is_suffix(wanted + "/".bytes, text[1..]))
        }
    } by {
      one_byte_shorter(cues.anywhere else [], text)
      one_byte_shorter(cues.at_end else [], text)
      one_byte_shorter(cues.ending else [], text)
      one_byte_shorter((cues.ending else []) + "/".bytes, text)
    }
  }
}

proof fn marks_meet_cues(matcher: Matcher, start: [u8]) {
  spec state = matcher.state_after(start)
  claim state < matcher.automaton.marks.size
  claim is_last(matcher.cues, :anywhere(rooted(start)), matcher.automaton.marks[state].anywhere)
  claim is_last(matcher.cues, :at_end(rooted(start)), matcher.automaton.marks[state].at_end)
  claim if matcher.automaton.marks[state].is_past_ending {
    is_directory(start)
  } else {
    every cues in matcher.cues {
      start.last() != '/'
        or not cues.has_ending(start[..start.size - 1], rooted(start[..start.size - 1]))
    }
  }

  substrings.state_has_the_marks(matcher.automaton, rooted(start))
  marks_have_the_last(
    matcher.cues,
    matcher.automaton.added,
    matcher.rows.endings.texts,
    rooted(start),
  )
  if start.last() == '/' {
    before = rooted(start[..start.size - 1])
    prove rooted(start) == before + "/".bytes
    prove every cues in matcher.cues {
      if cues.ending is some(wanted) and is_suffix(wanted, before) {
        is_suffix(wanted + "/".bytes, rooted(start))
      }
    }
  }
}

// The rules whose places are on the way down a text are those on the way to its deepest place.
proof fn deepest_has_them_all(matcher: Matcher, place: [u8], text: [u8]) {
  require is_prefix(place, text), matcher.places.has_none_deeper(text, place.size)

  claim every cues in matcher.cues {
    is_prefix(cues.directory, text) == is_prefix(cues.directory, place)
  }

  prove every known in matcher.places.directories {
    is_prefix(known, text) == is_prefix(known, place)
  } by {
    if known.size <= place.size { prove text[..known.size] == place[..known.size] }
  }
}

proof fn none_deeper_in_a_start(tree: NameTree<Place>, start: [u8], text: [u8], size: Int) {
  require is_prefix(start, text), tree.has_none_deeper(text, size)

  claim tree.has_none_deeper(start, size)

  prove every known in tree.directories {
    if is_prefix(known, start) { is_prefix(known, text) }
  } by {
    prove text[..known.size] == start[..known.size]
  }
}

// The deepest place's row has the last rule for the ending that the automaton has found.
proof fn row_meets_cues(matcher: Matcher, row: RowStart, place: [u8], start: [u8]) {
  require matcher.is_row(matcher.rows.row(row), place)
  require is_prefix(place, start), matcher.places.has_none_deeper(start, place.size)

  claim matcher.automaton.marks.get(matcher.state_after(start)) is some(marks)
    and matcher.rows.ranks.get(row + marks.ending) is some(rank)
    and is_last(matcher.cues, :ending(start, rooted(start)), rank)

  (text, endings) = (rooted(start), matcher.rows.endings.texts)
  substrings.state_has_the_marks(matcher.automaton, text)
  marks_have_the_last(matcher.cues, matcher.automaton.added, endings, text)
  deepest_has_them_all(matcher, place, start)
  id = marks_at_end(matcher.automaton.added, text).ending
  prove matcher.rows.ranks.get(row + id) == matcher.rows.row(row)[id]
  if id != 0 {
    prove every cues in matcher.cues {
      cues.has_ending(start, text) == cues.has_ending(place, endings[id - 1])
    } by {
      suffixes_nest(cues.ending else [], endings[id - 1], text)
    }

    prove is_last(matcher.cues, :ending(place, endings[id - 1]), matcher.rows.row(row)[id])
  }
}

// Beyond the deepest place, the highest state of a scan has the last rule that it met. That is,
// unless it met a directory with an ending.
proof fn scan_meets_cues(matcher: Matcher, start: [u8], state: State, rank: Int, rest: [u8]) {
  require matcher.has_come_to(start, state, rank)
  require matcher.places.has_none_deeper(start + rest, start.size)
  decreases rest.size

  spec marks = matcher.automaton.marks
  spec scan = matcher.automaton.scanned(Scan { state }, rest)
  claim scan.state == matcher.state_after(start + rest) and scan.highest < marks.size
  claim if marks[scan.highest].is_past_ending {
    rest.has('/')
  } else {
    is_last(matcher.cues, :met_in(start + rest), max(rank, marks[scan.highest].anywhere))
  }

  whole = start + rest
  marks_meet_cues(matcher, whole)
  if rest.size > 0 {
    shorter = rest[..rest.size - 1]
    prove whole[..whole.size - 1] == start + shorter
    prove rooted(whole)[..whole.size] == rooted(start + shorter)
    none_deeper_in_a_start(matcher.places, start + shorter, whole, start.size)
    scan_meets_cues(matcher, start, state, rank, shorter)
    prove scan.state == matcher.state_after(whole)
    if not marks[scan.highest].is_past_ending {
      earlier = matcher.automaton.scanned(Scan { state }, shorter).highest
      prove not marks[earlier].is_past_ending and not marks[scan.state].is_past_ending
      prove marks[scan.highest].anywhere == max(marks[earlier].anywhere, marks[scan.state].anywhere)
      prove every cues in matcher.cues { cues.directory != whole } by {
        prove is_prefix(whole, whole)
      }

      prove every cues in matcher.cues {
        cues.is_met_in(whole)
          == (cues.is_met_in(start + shorter) or says_yes(cues, :anywhere(rooted(whole))))
      } by {
        one_more_byte(cues, whole)
      }
    }
  } else {
    prove whole == start
    prove marks[substrings.initial] == Marks {} by {
      substrings.state_has_the_marks(matcher.automaton, [])
    }
  }
}
