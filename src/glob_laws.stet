// What it means for a glob to match a name, and what follows from that. None of this is compiled.
part of glob

pub spec fn Glob.accepts(self, name: [u8]) -> Bool { spells(@tokens, name, 0, 0) }

// Whether the tokens from `token_at` on match the name from `at` on.
pub spec fn spells(tokens: [Token], name: [u8], token_at: Int, at: Int) -> Bool {
  decreases tokens.size - token_at + name.size - at

  if not (0 <= token_at <= tokens.size and 0 <= at <= name.size) { return false }
  if token_at == tokens.size { return at == name.size }

  match tokens[token_at] {
    :byte(byte) =>
      at < name.size and name[at] == byte and spells(tokens, name, token_at + 1, at + 1)
    :any_char => at < name.size and spells(tokens, name, token_at + 1, char_end(name, at + 1))
    :any_run => spells(tokens, name, token_at + 1, at)
      or (at < name.size and spells(tokens, name, token_at, at + 1))
  }
}

// Where the UTF-8 continuation bytes from `at` end.
spec fn char_end(name: [u8], at: Int) -> Int {
  decreases name.size - at
  claim at <= result and (at > name.size or result <= name.size)

  if 0 <= at < name.size and 0x80 <= name[at] <= 0xbf { char_end(name, at + 1) } else { at }
}

// Whether the tokens from `token_at` on match the name from `at` or anywhere after it.
spec fn spells_later(tokens: [Token], name: [u8], token_at: Int, at: Int) -> Bool {
  decreases name.size + 1 - at

  at <= name.size
    and (spells(tokens, name, token_at, at) or spells_later(tokens, name, token_at, at + 1))
}

// A token that starts later in the name never ends earlier.
proof fn one_token_later(tokens: [Token], name: [u8], token_at: Int, at: Int) {
  require 0 <= at
  decreases name.size + 1 - at

  spec is_later = spells_later(tokens, name, token_at, at)
  claim if tokens.get(token_at) is some(:any_run) {
    is_later == spells(tokens, name, token_at, at)
      and is_later == spells_later(tokens, name, token_at + 1, at)
  }

  claim if is_later and tokens.get(token_at) is some(:byte(_)) {
    spells_later(tokens, name, token_at + 1, at + 1)
  }

  claim if is_later and tokens.get(token_at) is some(:any_char) {
    spells_later(tokens, name, token_at + 1, char_end(name, at + 1))
  }

  if at <= name.size {
    one_token_later(tokens, name, token_at, at + 1)
    if spells_later(tokens, name, token_at + 1, char_end(name, at + 2)) {
      later_still(tokens, name, token_at + 1, char_end(name, at + 1), char_end(name, at + 2))
    }
  }
}

proof fn later_still(tokens: [Token], name: [u8], token_at: Int, early: Int, late: Int) {
  require early <= late, spells_later(tokens, name, token_at, late)
  decreases late - early

  claim spells_later(tokens, name, token_at, early)

  if early < late { later_still(tokens, name, token_at, early + 1, late) }
}

proof fn only_stars_are_empty(tokens: [Token], name: [u8], token_at: Int) {
  require 0 <= token_at <= tokens.size
  decreases tokens.size - token_at

  claim spells(tokens, name, token_at, name.size)
    == every at in token_at..tokens.size { tokens[at] is :any_run }

  if token_at < tokens.size { only_stars_are_empty(tokens, name, token_at + 1) }
}
