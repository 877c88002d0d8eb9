// Rules such as `*test*/`, which match a path if their text is anywhere in its directory. They have
// an automaton of their own, since a scan of the whole path couldn't tell where it met one.
part directory_rules_laws

import ./affixes { has_substring, is_suffix }
import ./ownership { Rank }
import ./pattern { rooted }
import ./substrings { Added, Automaton, Marks, Scan, marks_at_end, own_marks }

pub type Builder {
  substrings: substrings.Builder,
  last: Rank = 0,
  pub readonly texts: ProofOnly<Texts> = proof_only(Texts()),
}
  claim are_marked(@texts, @substrings.added, @last)

pub fn Builder.new(state_limit: Int) -> Builder {
  claim result.texts == Texts()

  Builder { substrings: substrings.Builder(state_limit) }
}

pub fn Builder.has_room(self, text: [u8]) -> Bool { @substrings.has_room(text.size) }

// There has to be room for the text.
pub fn Builder.add(edit self, text: [u8], rank: Rank) {
  proved require not @texts.has(rank) and rank > 0
  claim @texts == (old @texts).with_entry(rank, text)

  @substrings.add(text, Marks { anywhere: rank })
  @last = max(@last, rank)
  @texts = proof_only(@texts.with_entry(rank, text))
}

pub type DirectoryRules {
  automaton: Automaton?,  // Most files have no such rules, and needn't pay for its table.
  pub readonly last: Rank,
  pub readonly texts: ProofOnly<Texts>,
}
  claim every rank, _ in @texts { 0 < rank <= @last }
  claim if @automaton is some(own) { are_marked(@texts, own.added, @last) } else { @last == 0 }

pub fn Builder.finish(take self) -> DirectoryRules {
  claim result.texts == @texts

  automaton = if @last == 0 { none } else { some((take @substrings).finish()) }
  DirectoryRules { automaton, last: @last, texts: @texts }
}

// Returns the last rule whose text is in the directory's path, once that has a slash in front.
pub fn DirectoryRules.winner(self, directory: [u8]) -> Rank {
  claim never panics
  claim is_last_in(@texts, rooted(directory), result)

  automaton = @automaton else return 0
  start = automaton.scan(Scan { state: substrings.initial }, "/")
  proof substrings.scan_in_two_parts(automaton, Scan { state: substrings.initial }, "/", directory)
  proof highest_has_the_last(automaton, @texts, @last, rooted(directory))
  automaton.marks[automaton.scan(start, directory).highest].anywhere
}
