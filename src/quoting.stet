// Git's way to quote a name. A list's paths may be read in it, and any path, owner or pattern may
// be printed in it.
part quoting_laws

// A backslash and one of the letters stands for the byte at the same position.
const escape_letters: [u8] = `abtnvfr"\`
const escaped_bytes: [u8] = [7, 8, 9, 10, 11, 12, 13, '"', '\\']

// Returns none unless the line is quoted as git would quote it.
pub fn unquoted(line: [u8]) -> List<u8>? {
  claim result == between_quotes(line)

  var rest = try (try line.strip_prefix("\"")).strip_suffix("\""), path = List<u8>()
  path.reserve(rest.size)
  while rest is [byte, ..] {
    invariant between_quotes(line) == prefixed(path, unescaped(rest))

    if byte == '"' { return none }
    if byte != '\\' {
      path.push(byte)
      rest = rest[1..]
    } else if escape_letters.find(try rest.get(1)) is some(at) {
      path.push(escaped_bytes[at])
      rest = rest[2..]
    } else {
      path.push(try u8.of(try (try rest.slice(1, 4)).parse_digits(8)))
      rest = rest[4..]
    }
  }

  path
}

fn is_control(byte: u8) -> Bool { byte < ' ' or byte == 0x7f }

// Whether a name would break a line of output, or be misread as a quoted one.
pub fn needs_quotes(name: [u8]) -> Bool {
  claim result == not is_printable(name)

  name.starts_with("\"") or name.any(is_control)
}

// Adds the name as it is, or in quotes if it needs them.
pub fn add_printed(edit out: List<u8>, name: [u8]) {
  claim out == old out + printed(name)

  if not needs_quotes(name) { return out.extend(name) }

  out.push('"')
  for done, byte in name {
    invariant out == old out + ['"'] + escaped(name[..done])

    if escaped_bytes.find(byte) is some(at) {
      out.extend(['\\', escape_letters[at]])
    } else if is_control(byte) {
      out.extend(['\\', '0' + byte / 64, '0' + byte / 8 % 8, '0' + byte % 8])
    } else {
      out.push(byte)
    }
  }

  out.push('"')
}
