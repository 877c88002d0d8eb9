// A slow and obvious model of matching, which works on the text of a pattern and calls nothing of
// the program's.

pub fn name_matches(glob: [Char], name: [Char]) -> Bool {
  [first, ..] = glob else return name.is_empty()
  if first == '*' {
    return name_matches(glob[1..], name) or (not name.is_empty() and name_matches(glob, name[1..]))
  }

  not name.is_empty() and (first == '?' or first == name[0]) and name_matches(glob[1..], name[1..])
}

// Whether the segments spell out exactly these names.
fn spells(segments: [Str], names: [Str]) -> Bool {
  [first, ..] = segments else return names.is_empty()
  if names.is_empty() { return false }
  if first == "**" {
    if segments.size == 1 { return true }
    return spells(segments[1..], names) or spells(segments, names[1..])
  }

  name_matches(first.char_list(), names[0].char_list()) and spells(segments[1..], names[1..])
}

// A pattern matches a file if it names that file, or one of the directories that the file is in.
pub fn path_matches(pattern: Str, path: Str) -> Bool {
  if pattern == "/" { return true }

  body = pattern.trim_suffix("/")
  segments = body.trim_prefix("/").split('/').list()
  names = path.split('/').list()
  for end in 1..=names.size {
    is_directory = end < names.size
    if pattern.ends_with("/") and not is_directory { continue }
    if pattern.ends_with("/*") and is_directory { continue }

    start = if body.has('/') { 0 } else { end - 1 }
    if spells(segments, names[start..end]) { return true }
  }

  false
}

// Each way to write the pattern with and without a slash at either end.
pub fn with_slashes(body: Str) -> List<Text> { ["{body}", "/{body}", "{body}/", "/{body}/"] }

// Every text of up to `max_parts` of the parts, with the separator between them.
pub fn combinations(parts: [Str], max_parts: Int, separator: Str = "") -> List<Text> {
  var all = List<Text>(), longest: List<Text> = parts.map(part => "{part}")
  for _ in 1..max_parts {
    all.extend(longest)
    longest = longest.flat_map(start => parts.map(part => "{start}{separator}{part}"))
  }

  all + longest
}

// An audit's uncovered names, each with its number of paths.
pub fn gaps(covered: [Text], uncovered: [Text]) -> List<(Text, Int)> {
  names = uncovered.map(path => {
    for at, byte in path.bytes {
      if byte == '/' and not covered.any(other => other.starts_with(path[..at + 1])) {
        return "{path[..at + 1]}"
      }
    }

    path
  })

  Set.of(names).keys().sorted().map(name => (name, names.count(other => other == name)))
}

pub data RuleLine { pattern: Text, is_marked: Bool }

// The lines of `audit --all` but the last, for a file with a rule on each line and no odd names.
pub fn audit_lines(rules: [RuleLine], paths: [Text]) -> List<Text> {
  fits = paths.map(path => rules.map(rule => path_matches(rule.pattern, path)))
  winners = fits.map(row => row.find_last_where(fit => fit))
  var lines = List<Text>(), covered = List<Text>(), uncovered = List<Text>()
  for at, rule in rules {
    var shares = List.filled(rules.size, 0)
    for number, winner in winners {
      if fits[number][at] and winner is some(won) { shares[won] += 1 }
    }

    (wins, matches) = (copy shares[at], shares.sum())
    kind = if wins > 0 {
      "live"
    } else if rule.is_marked {
      "kept"
    } else if matches > 0 {
      "shadowed"
    } else {
      "unmatched"
    }

    shares[at] = 0
    var takers = List<Text>()
    while takers.size < 3
        and shares.max() is some(most)
        and most > 0
        and shares.find(most) is some(taker) {
      takers.push("{taker + 1}:{most}")
      shares[taker] = 0
    }

    lines.push("{kind}\t{at + 1}\t{rule.pattern}\t{wins}\t{matches}\t{takers.join(" ")}")
  }

  for number, path in paths {
    if winners[number] is none { uncovered.push(path) } else { covered.push(path) }
  }

  lines + gaps(covered, uncovered).map(((name, count)) => "uncovered\t{name}\t{count}")
}
