// The automaton that only reads a path's directory. It's for rules such as `*test*/`, whose text
// may be anywhere but in the file's name. A scan of the whole path couldn't tell where it met one.
part directory_automaton_laws

import ./affixes { has_substring, is_suffix }
import ./pattern { rooted }
import ./ranking { Rank }
import ./substrings { Added, Automaton, Marks, Scan, marks_at_end, own_marks }

pub type Builder {
  substrings: substrings.Builder,
  last_rule: Rank = 0,
  pub readonly texts: ProofOnly<Texts> = proof_only(Texts()),
}
  claim are_marked(@texts, @substrings.added, @last_rule)

pub fn Builder.new(state_limit: Int) -> Builder {
  claim result.texts == Texts()

  Builder { substrings: substrings.Builder(state_limit) }
}

pub fn Builder.has_room(self, text: [u8]) -> Bool { @substrings.has_room(text.size) }

// There has to be room for the text.
pub fn Builder.add(edit self, text: [u8], rank: Rank) {
  proved require not @texts.has(rank) and rank > 0
  claim @texts == (old @texts).with_entry(rank, text)

  @substrings.add(text, Marks { anywhere: rank })
  @last_rule = max(@last_rule, rank)
  @texts = proof_only(@texts.with_entry(rank, text))
}

pub type DirectoryAutomaton {
  automaton: Automaton?,  // Most files have no such rules, and needn't pay for its table.
  pub readonly last_rule: Rank,
  pub readonly texts: ProofOnly<Texts>,
}
  claim every rank, _ in @texts { 0 < rank <= @last_rule }
  claim if @automaton is some(own) {
    are_marked(@texts, own.added, @last_rule)
  } else {
    @last_rule == 0
  }

pub fn Builder.finish(take self) -> DirectoryAutomaton {
  claim result.texts == @texts

  automaton = if @last_rule == 0 { none } else { some((take @substrings).finish()) }
  DirectoryAutomaton { automaton, last_rule: @last_rule, texts: @texts }
}

// The directory that was scanned last, with the scan after each byte of its path, from the slash in
// front on. Any further scans are left over from a longer one.
pub type Trail { directory: [u8] = [], scans: List<Scan> = [] }

pub fn Trail.new() -> Trail { Trail {} }

// Returns the last rule whose text is in the directory's path, once that has a slash in front.
//
// It goes on from where the directory parts from the trail's, and leaves its own trail. So in a
// sorted list, most bytes needn't be scanned.
pub fn DirectoryAutomaton.winner(self, directory: [u8], edit trail: Trail) -> Rank {
  from directory

  proved require @is_trail(trail)
  claim never panics
  claim @is_trail(trail) and is_last_in(@texts, rooted(directory), result)

  automaton = @automaton else return 0
  if trail.scans.is_empty() {
    trail.scans.push(automaton.scan(Scan { state: substrings.initial }, "/"))
  }

  done = directory.common_prefix(trail.directory).size
  trail.directory = directory
  var scan = trail.scans[done]
  trail.scans.grow_to(directory.size + 1, scan)
  for at in done..directory.size {
    invariant trail.scans.size > directory.size and scan == trail.scans[at]
    invariant every end in 0..at + 1 { trail.scans[end] == scan_of(automaton, directory[..end]) }

    scan = automaton.scan(scan, directory[at..at + 1])
    trail.scans[at + 1] = scan
  }

  proof highest_has_the_last(automaton, @texts, @last_rule, rooted(directory))
  automaton.marks[scan.highest].anywhere
}
