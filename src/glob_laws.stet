// What it means for a glob to match a name, and what follows from that. None of this is compiled.
part of glob

pub spec fn Glob.accepts(self, name: [u8]) -> Bool { spells(@tokens, name, 0, 0) }

// Whether the tokens from `token_at` on match the name from `at` on.
pub spec fn spells(tokens: [Token], name: [u8], token_at: Int, at: Int) -> Bool {
  decreases tokens.size - token_at + name.size - at

  if not (0 <= token_at <= tokens.size and 0 <= at <= name.size) { return false }
  if token_at == tokens.size { return at == name.size }

  match tokens[token_at] {
    :byte(byte) =>
      at < name.size and name[at] == byte and spells(tokens, name, token_at + 1, at + 1)
    :any_char => at < name.size and spells(tokens, name, token_at + 1, char_end(name, at + 1))
    :any_run => spells(tokens, name, token_at + 1, at)
      or (at < name.size and spells(tokens, name, token_at, at + 1))
  }
}

// Where the UTF-8 continuation bytes from `at` end.
spec fn char_end(name: [u8], at: Int) -> Int {
  decreases name.size - at
  claim at <= result and (at > name.size or result <= name.size)

  if 0 <= at < name.size and 0x80 <= name[at] <= 0xbf { char_end(name, at + 1) } else { at }
}

// Whether the tokens from `token_at` on match the name from `at` or anywhere after it.
spec fn spells_later(tokens: [Token], name: [u8], token_at: Int, at: Int) -> Bool {
  decreases name.size + 1 - at

  at <= name.size
    and (spells(tokens, name, token_at, at) or spells_later(tokens, name, token_at, at + 1))
}

// A token that starts later in the name never ends earlier.
proof fn one_token_later(tokens: [Token], name: [u8], token_at: Int, at: Int) {
  require 0 <= at
  decreases name.size + 1 - at

  spec is_later = spells_later(tokens, name, token_at, at)
  claim if tokens.get(token_at) is some(:any_run) {
    is_later == spells(tokens, name, token_at, at)
      and is_later == spells_later(tokens, name, token_at + 1, at)
  }

  claim if is_later and tokens.get(token_at) is some(:byte(_)) {
    spells_later(tokens, name, token_at + 1, at + 1)
  }

  claim if is_later and tokens.get(token_at) is some(:any_char) {
    spells_later(tokens, name, token_at + 1, char_end(name, at + 1))
  }

  if at <= name.size { one_token_later(tokens, name, token_at, at + 1) }
}

proof fn only_stars_are_empty(tokens: [Token], name: [u8], token_at: Int) {
  require 0 <= token_at <= tokens.size
  decreases tokens.size - token_at

  claim spells(tokens, name, token_at, name.size)
    == every at in token_at..tokens.size { tokens[at] is :any_run }

  if token_at < tokens.size { only_stars_are_empty(tokens, name, token_at + 1) }
}

// Whether the bytes before `end` finish with a backslash that escapes the next.
pub spec fn ends_in_escape(text: [u8], end: Int) -> Bool {
  0 < end <= text.size and text[end - 1] == '\\' and not ends_in_escape(text, end - 1)
}

// The tokens that are written in the bytes before `end`. Several `*` in a row are one.
pub spec fn tokens_of(text: [u8], end: Int) -> [Token] {
  if not (0 < end <= text.size) { return [] }

  (before, byte) = (tokens_of(text, end - 1), text[end - 1])
  if ends_in_escape(text, end - 1) or not is_special(byte) { return before + [Token.byte(byte)] }
  if byte == '?' { return before + [Token.any_char] }
  if byte == '*' and before.last() is not some(:any_run) {
    before + [Token.any_run]
  } else {
    before
  }
}

pub spec fn is_special(byte: u8) -> Bool { byte == '*' or byte == '?' or byte == '\\' }

pub spec fn has_bytes_at(tokens: [Token], start: Int, bytes: [u8]) -> Bool {
  0 <= start <= tokens.size - bytes.size
    and every at in 0..bytes.size { tokens[start + at] == :byte(bytes[at]) }
}

pub spec fn is_literal(tokens: [Token], name: [u8]) -> Bool {
  tokens.size == name.size and has_bytes_at(tokens, 0, name)
}

pub proof fn ordinary_bytes_stand_for_themselves(text: [u8], end: Int) {
  require 0 <= end <= text.size, every byte in text { not is_special(byte) }

  claim is_literal(tokens_of(text, end), text[..end]) and not ends_in_escape(text, end)

  if end > 0 { ordinary_bytes_stand_for_themselves(text, end - 1) }
}

// A run of plain bytes in a glob takes just those bytes.
pub proof fn bytes_take_themselves(tokens: [Token], start: Int, bytes: [u8], name: [u8], at: Int) {
  require has_bytes_at(tokens, start, bytes), 0 <= at <= name.size
  decreases bytes.size

  claim spells(tokens, name, start, at)
    == (appears_at(name, bytes, at) and spells(tokens, name, start + bytes.size, at + bytes.size))

  if bytes.size > 0 {
    bytes_take_themselves(tokens, start, bytes[..bytes.size - 1], name, at)
  }
}

// A glob with no wildcards matches one name, and no other.
pub proof fn literal_takes_one_name(tokens: [Token], literal: [u8], name: [u8]) {
  require is_literal(tokens, literal)

  claim spells(tokens, name, 0, 0) == (name == literal)

  bytes_take_themselves(tokens, 0, literal, name, 0)
}

// A `*` takes any run of bytes.
pub proof fn star_takes_any_run(tokens: [Token], star: Int, name: [u8], at: Int) {
  require tokens.get(star) is some(:any_run), 0 <= at <= name.size
  decreases name.size - at

  claim spells(tokens, name, star, at)
    == any end in at..name.size + 1 { spells(tokens, name, star + 1, end) }
  claim if star + 1 == tokens.size { spells(tokens, name, star, at) }

  if at < name.size { star_takes_any_run(tokens, star, name, at + 1) }
}

// Whether the glob is these bytes, with a `*` before them and after them as the two flags say.
pub spec fn Glob.is_around(self, core: [u8], is_open_start: Bool, is_open_end: Bool) -> Bool {
  start = if is_open_start { 1 } else { 0 }
  has_bytes_at(@tokens, start, core)
    and @tokens.size == start + core.size + (if is_open_end { 1 } else { 0 })
    and (not is_open_start or @tokens[0] is :any_run)
    and (not is_open_end or @tokens[@tokens.size - 1] is :any_run)
}

pub spec fn has_core(name: [u8], core: [u8], is_open_start: Bool, is_open_end: Bool) -> Bool {
  any at in 0..name.size + 1 {
    appears_at(name, core, at)
      and (is_open_start or at == 0)
      and (is_open_end or at + core.size == name.size)
  }
}

pub proof fn stars_around_bytes(
  glob: Glob,
  core: [u8],
  is_open_start: Bool,
  is_open_end: Bool,
  name: [u8],
) {
  require glob.is_around(core, is_open_start, is_open_end)

  claim glob.accepts(name) == has_core(name, core, is_open_start, is_open_end)

  start = if is_open_start { 1 } else { 0 }
  prove every at in 0..name.size + 1 {
    spells(glob.tokens, name, start, at)
      == (appears_at(name, core, at) and (is_open_end or at + core.size == name.size))
  } by {
    bytes_take_themselves(glob.tokens, start, core, name, at)
    if is_open_end and at + core.size <= name.size {
      star_takes_any_run(glob.tokens, start + core.size, name, at + core.size)
    }
  }

  if is_open_start { star_takes_any_run(glob.tokens, 0, name, 0) }
}

pub proof fn name_starts_with_prefix(glob: Glob, prefix: [u8], name: [u8]) {
  require has_bytes_at(glob.tokens, 0, prefix), glob.accepts(name)

  claim appears_at(name, prefix, 0)

  bytes_take_themselves(glob.tokens, 0, prefix, name, 0)
}

pub proof fn name_ends_with_suffix(glob: Glob, suffix: [u8], name: [u8], token_at: Int, at: Int) {
  spec start = glob.tokens.size - suffix.size

  require has_bytes_at(glob.tokens, start, suffix), token_at <= start
  require spells(glob.tokens, name, token_at, at)
  decreases glob.tokens.size - token_at + name.size - at

  claim appears_at(name, suffix, name.size - suffix.size)

  if token_at == start {
    bytes_take_themselves(glob.tokens, start, suffix, name, at)
  } else {
    (next_token, next) = match glob.tokens[token_at] {
      :byte(_) => (token_at + 1, at + 1)
      :any_char => (token_at + 1, char_end(name, at + 1))
      :any_run if spells(glob.tokens, name, token_at + 1, at) => (token_at + 1, at)
      :any_run => (token_at, at + 1)
    }

    name_ends_with_suffix(glob, suffix, name, next_token, next)
  }
}

// A glob that matches a name gets to each of its tokens somewhere in it. Returns where.
pub spec fn place_of(tokens: [Token], name: [u8], token_at: Int, at: Int, wanted: Int) -> Int {
  decreases tokens.size - token_at + name.size - at
  claim if spells(tokens, name, token_at, at) and token_at <= wanted <= tokens.size {
    spells(tokens, name, wanted, result)
  }

  if not (0 <= token_at < min(wanted, tokens.size) and 0 <= at <= name.size) { return at }
  if tokens[token_at] is :any_run and spells(tokens, name, token_at + 1, at) {
    return place_of(tokens, name, token_at + 1, at, wanted)
  }

  if at == name.size { return at }
  match tokens[token_at] {
    :byte(_) => place_of(tokens, name, token_at + 1, at + 1, wanted)
    :any_char => place_of(tokens, name, token_at + 1, char_end(name, at + 1), wanted)
    :any_run => place_of(tokens, name, token_at, at + 1, wanted)
  }
}
