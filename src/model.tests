// A slow and obvious model of matching, which works on the text of a pattern and calls nothing of
// the program's.

pub fn name_matches(glob: [Char], name: [Char]) -> Bool {
  [first, ..] = glob else return name.is_empty()
  if first == '*' {
    return name_matches(glob[1..], name) or (not name.is_empty() and name_matches(glob, name[1..]))
  }

  not name.is_empty() and (first == '?' or first == name[0]) and name_matches(glob[1..], name[1..])
}

// Every text of up to `max_parts` of the parts, with the separator between them.
pub fn combinations(parts: [Str], max_parts: Int, separator: Str = "") -> List<Text> {
  var all = List<Text>(), longest: List<Text> = parts.map(part => "{part}")
  for _ in 1..max_parts {
    all.extend(longest)
    longest = longest.flat_map(start => parts.map(part => "{start}{separator}{part}"))
  }

  all + longest
}
