// Rules such as `/a/b/**/*.go`, which match a name by its ending anywhere beneath a directory.
// Files have many such rules but few endings, so each directory has a row with a rule for each
// ending.
import ./ownership { Rank }

// An ending's position in the list of them, plus one. A name has the number of the longest ending
// that it has, or 0 if it has none.
pub type EndingId = u8

pub type RowStart = u32

pub const empty_row: RowStart = 0

// This keeps the rows short. The rules for any further endings go to the general index.
const max_endings = 63

// An ending that starts with a slash is a whole name.
pub type Endings { texts: List<List<u8>> = [] }

pub fn Endings.new() -> Endings { Endings {} }

// Adds the ending if it's new. Returns none if there are too many.
pub fn Endings.id_of(edit self, text: [u8]) -> EndingId? {
  if @texts.find_where(known => known == text) is some(at) { return u8(at + 1) }
  if @texts.size == max_endings { return none }
  @texts.push(text)
  u8(@texts.size)
}

pub type Rows { endings: Endings, ranks: List<Rank> }

pub fn Rows.new(take endings: Endings) -> Rows {
  Rows { ranks: List.filled(endings.texts.size + 1, 0), endings }
}

// Makes the row of a directory, from that of the one above it and its own rules.
pub fn Rows.add(edit self, above: RowStart, rules: [(EndingId, Rank)]) -> RowStart {
  texts = @endings.texts
  var row = copy @ranks[above..][..texts.size + 1]
  for (id, rank) in rules {
    for at, text in texts {
      if text.ends_with(texts[id - 1]) { row[at + 1] = max(row[at + 1], rank) }
    }
  }

  @ranks.extend(row)
  u32(@ranks.size - row.size)
}

// The last rule that matches a name with this ending, beneath the row's directory.
pub inline fn Rows.rule(self, row: RowStart, id: EndingId) -> Rank { @ranks[Int(row) + id] }
