// What a quoted name stands for, and how any name is printed. None of this is compiled.
part of quoting

pub spec fn between_quotes(line: [u8]) -> [u8]? {
  if line.size < 2 or line[0] != '"' or line[line.size - 1] != '"' { return none }
  unescaped(line[1..line.size - 1])
}

spec fn unescaped(text: [u8]) -> [u8]? {
  decreases text.size
  claim if result is some(bytes) { bytes.size <= text.size }

  first = text.first() else return some([])
  if first == '"' { return none }
  if first != '\\' { return prefixed([first], unescaped(text[1..])) }
  if text.size < 2 { return none }
  if escape_letters.find(text[1]) is some(at) {
    return prefixed([escaped_bytes[at]], unescaped(text[2..]))
  }

  if text.size < 4 { return none }
  code = text[1..4].parse_digits(8) else return none
  if 0 <= code < 256 { prefixed([u8(code)], unescaped(text[4..])) } else { none }
}

spec fn prefixed(start: [u8], rest: [u8]?) -> [u8]? {
  if rest is some(bytes) { some(start + bytes) } else { none }
}

// Whether a name can be printed as it is.
pub spec fn is_printable(name: [u8]) -> Bool {
  name.first() != '"' and every byte in name { byte >= ' ' and byte != 0x7f }
}

pub spec fn printed(name: [u8]) -> [u8] {
  if is_printable(name) { name } else { ['"'] + escaped(name) + ['"'] }
}

spec fn escaped(name: [u8]) -> [u8] {
  claim every byte in result { byte >= ' ' }

  last = name.last() else return []
  escaped(name[..name.size - 1]) + escaped_byte(last)
}

spec fn escaped_byte(byte: u8) -> [u8] {
  if escaped_bytes.find(byte) is some(at) { return ['\\', escape_letters[at]] }
  if byte >= ' ' and byte != 0x7f { return [byte] }
  ['\\', u8('0' + byte / 64), u8('0' + byte / 8 % 8), u8('0' + byte % 8)]
}

// No path or owner can pass for another line of output, or for another column.
pub proof fn printed_name_is_one_field(name: [u8]) {
  claim not printed(name).has('\n') and not printed(name).has('\t')
}
