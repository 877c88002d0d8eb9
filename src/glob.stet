// Wildcards within one name, such as `*.js` or `page?.md`.
part glob_laws

pub type Token =
  | byte(u8)
  | any_char  // `?`
  | any_run   // `*`

pub data Glob { tokens: List<Token> }

// Returns none if the text ends in a backslash that escapes nothing.
pub fn parse(text: [u8]) -> Glob? {
  claim (result is none) == ends_in_escape(text, text.size)
  claim if result is some(glob) { glob.tokens == tokens_of(text, text.size) }

  var tokens = List<Token>(), is_escaped = false
  for byte in text {
    if is_escaped {
      tokens.push(:byte(byte))
      is_escaped = false
      continue
    }

    match byte {
      '\\' => is_escaped = true
      '?' => tokens.push(:any_char)
      '*' => if tokens.last() is not some(:any_run) { tokens.push(:any_run) }
      else => tokens.push(:byte(byte))
    }
  }

  if is_escaped { none } else { Glob { tokens } }
}

// The bytes before the first wildcard, which every matching name starts with.
pub fn Glob.prefix(self) -> List<u8> {
  claim has_bytes_at(@tokens, 0, result)
  claim @tokens.get(result.size) is not some(:byte(_))

  var bytes = List<u8>()
  for token in @tokens {
    :byte(byte) = token else break
    bytes.push(byte)
  }

  bytes
}

// The bytes after the last wildcard, which every matching name ends with.
pub fn Glob.suffix(self) -> List<u8> {
  claim has_bytes_at(@tokens, @tokens.size - result.size, result)

  Glob { tokens: @tokens.reversed() }.prefix().reversed()
}

// The one name that matches, if there are no wildcards.
pub fn Glob.literal(self) -> List<u8>? {
  claim if result is some(name) { is_literal(@tokens, name) }
  claim (result is none) == any token in @tokens { token is not :byte(_) }

  prefix = @prefix()
  if prefix.size == @tokens.size { prefix } else { none }
}

// Whether this is a lone `*`.
pub fn Glob.is_any_name(self) -> Bool { @tokens is [:any_run] }

// After a mismatch, only the latest `*` takes another byte. It can take whatever an earlier one
// could have, so the time is never exponential.
pub fn Glob.matches(self, name: [u8]) -> Bool {
  claim result == @accepts(name)

  var token_at = 0, at = 0, star_at = -1, star_end = 0
  while at < name.size {
    invariant 0 <= token_at <= @tokens.size and 0 <= star_end <= at <= name.size
    invariant star_at < token_at and (star_at == -1 or @tokens.get(star_at) is some(:any_run))
    invariant @accepts(name)
      == (spells(@tokens, name, token_at, at) or spells(@tokens, name, star_at, star_end + 1))

    // A retry could only get to this token later in the name.
    invariant if spells(@tokens, name, star_at, star_end + 1) {
      spells_later(@tokens, name, token_at, at)
    }

    proof one_token_later(@tokens, name, token_at, at)
    proof one_token_later(@tokens, name, star_at, star_end + 2)
    match @tokens.get(token_at) {
      some(:any_run) => (star_at, star_end) = (token_at, at)
      some(:any_char) => at = end_of_char(name, at)
      some(:byte(byte)) if byte == name[at] => at += 1
      some(:byte(_)) | none => {
        if star_at < 0 { return false }
        star_end += 1
        (token_at, at) = (star_at, star_end)
      }
    }

    token_at += 1
  }

  proof only_stars_are_empty(@tokens, name, token_at)
  @tokens[token_at..].all(token => token is :any_run)
}

// A character is a byte and the UTF-8 continuation bytes after it, so any bytes are a valid name.
fn end_of_char(name: [u8], start: Int) -> Int {
  proved require 0 <= start < name.size
  claim result == char_end(name, start + 1)

  var end = start + 1
  while end < name.size and name[end] is 0x80..=0xbf { end += 1 }

  end
}
