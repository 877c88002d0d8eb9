// Why a scan of a directory finds the last rule whose text it has. None of this is compiled.
part of directory_automaton

// Each rule's text, by its rank.
pub type Texts = SpecMap<Int, List<u8>>

pub spec fn is_last_in(texts: Texts, within: [u8], winner: Rank) -> Bool {
  (winner == 0 or (texts.get(winner) is some(text) and has_substring(within, text)))
    and every rank, text in texts { rank <= winner or not has_substring(within, text) }
}

// Each text is marked with the last rule that has it, and there are no other marks.
spec fn are_marked(texts: Texts, added: Added, last: Rank) -> Bool {
  (every text, marks in added {
    not marks.is_past_ending and texts.get(marks.anywhere) == text
  })
    and every rank, text in texts {
      0 < rank <= last and text.size > 0 and own_marks(added, text).anywhere >= rank
    }
}

spec fn scan_of(automaton: Automaton, start: [u8]) -> Scan {
  automaton.scanned(Scan { state: substrings.initial }, rooted(start))
}

pub spec fn DirectoryAutomaton.is_trail(self, trail: Trail) -> Bool {
  automaton = @automaton else return true
  if trail.scans.is_empty() { return trail.directory.is_empty() }
  trail.scans.size > trail.directory.size and every end in 0..trail.directory.size + 1 {
    trail.scans[end] == scan_of(automaton, trail.directory[..end])
  }
}

proof fn marks_have_the_last(texts: Texts, added: Added, last: Rank, within: [u8]) {
  require are_marked(texts, added, last)
  decreases within.size

  spec marks = marks_at_end(added, within)
  claim not marks.is_past_ending
  claim marks.anywhere == 0 or (texts.get(marks.anywhere) is some(text) and is_suffix(text, within))
  claim every rank, text in texts { rank <= marks.anywhere or not is_suffix(text, within) }

  if within.size > 0 { marks_have_the_last(texts, added, last, within[1..]) }
}

proof fn highest_has_the_last(automaton: Automaton, texts: Texts, last: Rank, within: [u8]) {
  require are_marked(texts, automaton.added, last)
  decreases within.size

  spec scan = automaton.scanned(Scan { state: substrings.initial }, within)
  claim automaton.marks.get(scan.highest) is some(marks)
    and not marks.is_past_ending
    and is_last_in(texts, within, marks.anywhere)

  substrings.state_has_the_marks(automaton, within)
  marks_have_the_last(texts, automaton.added, last, within)
  if within.size > 0 {
    highest_has_the_last(automaton, texts, last, within[..within.size - 1])
  }
}
