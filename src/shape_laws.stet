// Why a pattern's shape matches just the paths that the pattern does. None of this is compiled.
part of shape

// What the matcher looks for on a rule's behalf. The texts are looked for in the rooted path.
pub spec data Cues {
  directory: List<u8>,  // The plain names at the pattern's start, each followed by a slash.
  file: Bool = false,
  beneath: Bool = false,
  direct_files: Bool = false,
  anywhere: List<u8>? = none,
  at_end: List<u8>? = none,
  in_directory: List<u8>? = none,
  ending: List<u8>? = none,
  is_general: Bool = false,
}

pub spec fn Shape.cues(self, reach: Reach) -> Cues {
  directory = directory_of(@names, @names.size)
  match @tail {
    :nothing => Cues { directory, file: reach is not :beneath, beneath: reach is not :file }
    :direct_files => Cues { directory, direct_files: true }
    :all_files => Cues { directory, beneath: true }
    :substring(found) if not found.ends_name => Cues { directory, anywhere: found.text }
    :substring(found) => Cues {
      directory,
      anywhere: if reach is :file { none } else { some(found.text + "/".bytes) },
      at_end: if reach is :beneath { none } else { some(found.text) },
    }
    :in_directory(text) => Cues { directory, in_directory: text }
    :ending(text) => Cues { directory, ending: text }
    :general => Cues { directory, is_general: true }
  }
}

pub spec fn Cues.has_ending(self, directory: [u8], text: [u8]) -> Bool {
  @ending is some(ending) and is_prefix(@directory, directory) and is_suffix(ending, text)
}

// Whether the last byte of a path's start is one after which the rule matches, whatever follows.
pub spec fn Cues.is_met_at(self, start: [u8]) -> Bool {
  (@beneath and @directory == start)
    or (@anywhere is some(text) and is_suffix(text, rooted(start)))
    or (start.last() == '/'
      and @has_ending(start[..start.size - 1], rooted(start[..start.size - 1])))
}

pub spec fn Cues.is_met_in(self, start: [u8]) -> Bool {
  any end in 0..start.size + 1 { @is_met_at(start[..end]) }
}

pub spec fn Cues.is_met_by_file(self, path: [u8]) -> Bool {
  (@file and @directory == path + "/".bytes)
    or (@direct_files and is_prefix(@directory, path) and not path[@directory.size..].has('/'))
    or (@at_end is some(text) and is_suffix(text, rooted(path)))
    or @has_ending(path, rooted(path))
}

// It's given all of a path but the file's name.
pub spec fn Cues.is_met_by_directory(self, directory: [u8]) -> Bool {
  @in_directory is some(text) and has_substring(rooted(directory), text)
}

// The directory is all of the path but the file's name.
pub spec fn is_directory_of(directory: [u8], path: [u8]) -> Bool {
  is_prefix(directory, path)
    and rooted(directory).last() == '/'
    and not path[directory.size..].has('/')
}

pub spec fn Shape.describes(self, pattern: Pattern) -> Bool {
  (steps, reach, count) = (pattern.steps, pattern.reach, @names.size)
  has_any_depth = steps.get(count) is some(:any_depth)
  starts_with_names(pattern, @names) and match @tail {
    :nothing => steps.size == count
    :direct_files => steps.size == count + 1 and is_star(steps[count]) and reach is :file
    :all_files =>
      steps.size == count + 2 and has_any_depth and is_star(steps[count + 1]) and reach is :file
    :substring(found) => count == 0
      and has_any_depth
      and found.is_spelled(steps, 1)
      and (found.ends_name or reach is :file_or_beneath)
    :in_directory(text) => count == 0
      and has_any_depth
      and Substring { text, ends_name: false }.is_spelled(steps, 1)
      and reach is :beneath
    :ending(text) => steps.size == count + 2
      and has_any_depth
      and Substring { text, ends_name: true }.is_spelled(steps, count + 1)
      and reach is :file_or_beneath
    :general => steps.size > count
  }
}

// A pattern matches a path just when its cues are met. A general one has only its directory to go
// by.
pub proof fn cues_match_as_the_pattern_does(
  shape: Shape,
  pattern: Pattern,
  path: [u8],
  directory: [u8],
) {
  require shape.describes(pattern), is_directory_of(directory, path)

  spec cues = shape.cues(pattern.reach)
  claim if cues.is_general {
    not pattern.accepts(path) or is_prefix(cues.directory, path)
  } else {
    pattern.accepts(path)
      == (cues.is_met_in(path) or cues.is_met_by_file(path) or cues.is_met_by_directory(directory))
  }

  (text, count, at) = (rooted(path), shape.names.size, cues.directory.size)
  bytes_fit_as_names_do(pattern, path)
  names_fit(pattern, shape.names, count, path)

  prove if is_prefix(cues.directory, path) { is_prefix(cues.directory, path + "/".bytes) }

  if shape.tail is :direct_files and at <= path.size {
    star_takes_a_name(pattern.steps[count], text[at + 1..name_end(text, at)])
    prove text[at + 1..] == path[at..]
  }

  if shape.tail is :all_files and at <= path.size { some_name_is_last(pattern, count, text, at) }
  if shape.tail is :substring(found) {
    substring_fits(pattern, found, 0, text, 0)
    substring_cues(shape, found, pattern.reach, path)
  }

  if shape.tail is :in_directory(wanted) {
    found = Substring { text: wanted, ends_name: false }
    substring_fits(pattern, found, 0, text, 0)
    text_ends_in_a_name(pattern.steps, 1)
    directory_cues(found, path, directory)
  }

  if shape.tail is :ending(ending) {
    found = Substring { text: ending, ends_name: true }
    if is_prefix(cues.directory, path) {
      substring_fits(pattern, found, count, text, at)
      ending_cues(cues.directory, found, path)
    }
  }
}

spec fn starts_with_names(pattern: Pattern, names: [[u8]]) -> Bool {
  names.size <= pattern.steps.size and every at, name in names {
    pattern.steps[at] is :literal(literal) and literal == name and not name.has('/')
  }
}

proof fn names_fit(pattern: Pattern, names: [[u8]], count: Int, path: [u8]) {
  require starts_with_names(pattern, names), 0 <= count <= names.size

  spec directory = directory_of(names, count)
  claim pattern.fits_at(rooted(path), 0, 0)
    == (is_prefix(directory, path + "/".bytes)
      and pattern.fits_at(rooted(path), count, directory.size))

  if count > 0 { names_fit(pattern, names, count - 1, path) }
}

spec fn is_star(step: Step) -> Bool { step is :wildcard(glob) and glob.tokens is [:any_run] }

proof fn star_takes_a_name(step: Step, name: [u8]) {
  require is_star(step)

  claim step.accepts(name)

  if step is :wildcard(star) { glob.star_takes_any_run(star.tokens, 0, name, 0) }
}

// `**/*` matches whatever is left of a path.
proof fn some_name_is_last(pattern: Pattern, step_at: Int, text: [u8], at: Int) {
  require pattern.steps.size == step_at + 2, pattern.steps.get(step_at) is some(:any_depth)
  require is_star(pattern.steps[step_at + 1]), pattern.reach is :file, 0 <= at < text.size
  decreases text.size - at

  claim pattern.fits_at(text, step_at, at)

  end = name_end(text, at)
  star_takes_a_name(pattern.steps[step_at + 1], text[at + 1..end])
  if end < text.size { some_name_is_last(pattern, step_at, text, end) }
}

spec fn is_open_start(step: Step) -> Bool {
  step is :wildcard(glob) and glob.tokens.first() is some(:any_run)
}

spec fn is_open_end(step: Step) -> Bool {
  step is :wildcard(glob) and glob.tokens.size > 1 and glob.tokens.last() is some(:any_run)
}

spec fn core_of(step: Step) -> [u8] {
  match step {
    :literal(name) => name
    :wildcard(glob) => {
      start = if is_open_start(step) { 1 } else { 0 }
      end = glob.tokens.size - if is_open_end(step) { 1 } else { 0 }
      glob.tokens[start..end].map(token => if token is :byte(byte) { byte } else { u8(0) })
    }
    :any_depth => []
  }
}

spec fn is_fragment(step: Step) -> Bool {
  core = core_of(step)
  core.size > 0
    and not core.has('/')
    and if step is :wildcard(glob) { glob.is_around(core, is_open_start(step), is_open_end(step)) }
}

spec fn fragment_text(step: Step) -> [u8] {
  if is_open_start(step) { core_of(step) } else { rooted(core_of(step)) }
}

spec fn text_from(steps: [Step], at: Int) -> [u8] {
  decreases steps.size - at

  step = steps.get(at) else return []
  fragment_text(step) + text_from(steps, at + 1)
}

// Only the first of the steps starts with a `*`, and only the last ends with one.
spec fn are_fragments(steps: [Step], first: Int, end: Int) -> Bool {
  0 <= first <= end <= steps.size and every at in first..end {
    is_fragment(steps[at])
      and (at == first or not is_open_start(steps[at]))
      and (at == end - 1 or not is_open_end(steps[at]))
  }
}

pub spec fn Substring.is_spelled(self, steps: [Step], first: Int) -> Bool {
  first < steps.size
    and are_fragments(steps, first, steps.size)
    and @text == text_from(steps, first)
    and @text.size > 0
    and @ends_name == not is_open_end(steps[steps.size - 1])
}

// Whether what follows a substring that ends at `end` is what the pattern needs.
spec fn may_end(ends_name: Bool, reach: Reach, text: [u8], end: Int) -> Bool {
  if not ends_name {
    return reach is not :beneath or any at in end..text.size { text.get(at) == '/' }
  }

  (end == text.size and reach is not :beneath) or (text.get(end) == '/' and reach is not :file)
}

spec fn is_found_at(wanted: [u8], ends_name: Bool, reach: Reach, text: [u8], at: Int) -> Bool {
  appears_at(text, wanted, at) and may_end(ends_name, reach, text, at + wanted.size)
}

// Whether a fragment's text is at `start`, in the name from the slash at `at` to `end`.
spec fn is_fragment_at(step: Step, text: [u8], at: Int, start: Int, end: Int) -> Bool {
  appears_at(text, fragment_text(step), start)
    and at <= start < end
    and (is_open_end(step) or start + fragment_text(step).size == end)
}

proof fn fragment_takes(step: Step, text: [u8], at: Int) {
  require is_fragment(step), text.get(at) == '/'

  spec end = name_end(text, at)
  claim step.accepts(text[at + 1..end])
    == any start in at..end { is_fragment_at(step, text, at, start, end) }
  claim every start in at..end {
    if appears_at(text, fragment_text(step), start) {
      start + fragment_text(step).size <= end and (start > at) == is_open_start(step)
    }
  }

  (core, name, wanted) = (core_of(step), text[at + 1..end], fragment_text(step))
  (opens, closes) = (is_open_start(step), is_open_end(step))
  if step is :wildcard(stars) { glob.stars_around_bytes(stars, core, opens, closes, name) }

  shift = if opens { at + 1 } else { at }
  prove every k in 0..name.size + 1 {
    (appears_at(name, core, k) and (opens or k == 0) and (closes or k + core.size == name.size))
      == is_fragment_at(step, text, at, k + shift, end)
  }
}

// The fragments from `first` on fit from a slash just when their text starts in that name.
proof fn fragments_fit(pattern: Pattern, first: Int, ends_name: Bool, text: [u8], at: Int) {
  spec steps = pattern.steps

  require first < steps.size, are_fragments(steps, first, steps.size), text.get(at) == '/'
  require ends_name == not is_open_end(steps[steps.size - 1])
  require ends_name or pattern.reach is not :file
  decreases steps.size - first

  spec wanted = text_from(steps, first)
  claim pattern.fits_at(text, first, at) == any start in at..name_end(text, at) {
    is_found_at(wanted, ends_name, pattern.reach, text, start)
  }

  claim if not is_open_start(steps[first]) {
    pattern.fits_at(text, first, at) == is_found_at(wanted, ends_name, pattern.reach, text, at)
  }

  (step, end, rest) = (steps[first], name_end(text, at), text_from(steps, first + 1))
  fragment_takes(step, text, at)
  if first + 1 < steps.size {
    prove rest.size > 0 and rest[0] == '/'
    if end < text.size { fragments_fit(pattern, first + 1, ends_name, text, end) }
  }
}

spec fn Substring.is_found(self, reach: Reach, text: [u8], from: Int) -> Bool {
  any start in from..text.size { is_found_at(@text, @ends_name, reach, text, start) }
}

// A `**` and then fragments fit from a slash just when their text is found from there on.
proof fn substring_fits(pattern: Pattern, found: Substring, star: Int, text: [u8], at: Int) {
  require pattern.steps.get(star) is some(:any_depth), found.is_spelled(pattern.steps, star + 1)
  require found.ends_name or pattern.reach is not :file
  require at == text.size or text.get(at) == '/'
  decreases text.size - at

  claim pattern.fits_at(text, star, at) == found.is_found(pattern.reach, text, at)

  if at < text.size {
    fragments_fit(pattern, star + 1, found.ends_name, text, at)
    substring_fits(pattern, found, star, text, name_end(text, at))
  }
}

proof fn suffix_of_a_start(wanted: [u8], path: [u8], end: Int) {
  require 0 <= end <= path.size

  claim is_suffix(wanted, rooted(path[..end]))
    == appears_at(rooted(path), wanted, end + 1 - wanted.size)
}

proof fn substring_cues(shape: Shape, found: Substring, reach: Reach, path: [u8]) {
  require shape.tail == :substring(found), found.text.size > 0
  require found.ends_name or reach is :file_or_beneath

  spec cues = shape.cues(reach)
  claim found.is_found(reach, rooted(path), 0)
    == (cues.is_met_in(path) or cues.is_met_by_file(path))

  suffix_of_a_start(found.text, path, path.size)
}

proof fn text_ends_in_a_name(steps: [Step], first: Int) {
  require 0 <= first < steps.size, is_fragment(steps[steps.size - 1])
  decreases steps.size - first

  claim text_from(steps, first).last() is some(last) and last != '/'

  if first + 1 < steps.size { text_ends_in_a_name(steps, first + 1) }
}

// A text that has a slash somewhere after it is in the path's directory.
proof fn directory_cues(found: Substring, path: [u8], directory: [u8]) {
  require not found.ends_name, found.text.last() is some(last) and last != '/'
  require is_directory_of(directory, path)

  claim found.is_found(:beneath, rooted(path), 0) == has_substring(rooted(directory), found.text)

  affixes.substring_appears(rooted(directory), found.text)
}

proof fn ending_cues(directory: [u8], found: Substring, path: [u8]) {
  require found.ends_name,
    found.text.size > 0,
    every k in 1..found.text.size { found.text[k] != '/' }
  require is_prefix(directory, path), rooted(path)[directory.size] == '/'

  spec cues = Cues { directory, ending: found.text }
  claim found.is_found(:file_or_beneath, rooted(path), directory.size)
    == (cues.is_met_in(path) or cues.is_met_by_file(path))

  (text, size) = (rooted(path), found.text.size)
  prove every end in 0..path.size + 1 {
    cues.has_ending(path[..end], rooted(path[..end]))
      == (end + 1 - size >= directory.size and appears_at(text, found.text, end + 1 - size))
  }
}
