// Rules such as `/a/b/**/*.go`, which match a name by its ending anywhere beneath a directory.
// Files have many such rules but few endings, so each directory has a row with a rule for each
// ending.
import ./affixes { is_suffix }
import ./ranking { Rank }

// An ending's position in the list of them, plus one. A name has the number of the longest ending
// that it has, or 0 if it has none.
pub type EndingId = u8

pub type RowStart = u32

pub const empty_row: RowStart = 0

// This keeps the rows short. The rules for any further endings go to the general index.
const max_endings = 63

// An ending that starts with a slash is a whole name.
pub type Endings { pub readonly texts: List<List<u8>> = [] }

pub fn Endings.new() -> Endings { Endings {} }

pub fn Endings.has_room(self, text: [u8]) -> Bool {
  @texts.size < max_endings or @texts.any(known => known == text)
}

// Adds the ending if it's new, and then there has to be room.
pub fn Endings.id_of(edit self, text: [u8]) -> EndingId {
  claim (old @texts).is_prefix_of(@texts) and @texts.get(result - 1) == text

  if @texts.find_where(known => known == text) is some(at) { return u8(at + 1) }
  @texts.push(text)
  u8(@texts.size)
}

pub type Rows { pub readonly endings: Endings, pub readonly ranks: List<Rank> }
  claim @ranks.size > @endings.texts.size
  claim every id in 0..@endings.texts.size + 1 { @ranks[empty_row + id] == 0 }

// A row has a rank for each id.
pub spec fn Rows.row(self, start: RowStart) -> [Rank] {
  end = start + @endings.texts.size + 1
  if end <= @ranks.size { @ranks[start..end] } else { [] }
}

// The rank is the last of the one from above, and those of the rules whose endings the text has.
pub spec fn Endings.is_last_for(
  self,
  text: [u8],
  above: Rank,
  rules: [(EndingId, Rank)],
  rank: Rank,
) -> Bool {
  rank >= above
    and (every rule in rules { rule.1 <= rank or not @is_ending_of(rule.0, text) })
    and (rank == above or any rule in rules { rule.1 == rank and @is_ending_of(rule.0, text) })
}

pub spec fn Endings.is_ending_of(self, id: EndingId, text: [u8]) -> Bool {
  @texts.get(id - 1) is some(ending) and is_suffix(ending, text)
}

pub fn Rows.new(take endings: Endings) -> Rows {
  claim result.endings == endings

  Rows { ranks: List.filled(endings.texts.size + 1, 0), endings }
}

// Makes the row of a directory, from that of the one above it and its own rules.
pub fn Rows.add(edit self, above: RowStart, rules: [(EndingId, Rank)]) -> RowStart {
  spec inherited = (old self).row(above)
  claim @endings == old @endings and (old @ranks).is_prefix_of(@ranks)
  claim @row(result).size == inherited.size
    and inherited.size > 0
    and @row(result)[0] == inherited[0]
  claim every at, text in @endings.texts {
    @endings.is_last_for(text, inherited[at + 1], rules, @row(result)[at + 1])
  }

  texts = @endings.texts
  var row = copy @ranks[above..][..texts.size + 1]
  for done, (id, rank) in rules {
    invariant every at, text in texts {
      @endings.is_last_for(text, inherited[at + 1], rules[..done], row[at + 1])
    }

    for at, text in texts {
      if text.ends_with(texts[id - 1]) { row[at + 1] = max(row[at + 1], rank) }
    }
  }

  @ranks.extend(row)
  u32(@ranks.size - row.size)
}

// The last rule that matches a name with this ending, beneath the row's directory.
pub inline fn Rows.rule(self, row: RowStart, id: EndingId) -> Rank { @ranks[Int(row) + id] }
