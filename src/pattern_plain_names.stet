// The spec's own sentences, for a pattern that's one plain name. They go from a rule's text to a
// path's names, so they'd fail if the definitions in between were wrong. None of this is compiled.
part of pattern

pub spec fn is_plain_name(name: [u8]) -> Bool {
  name.size > 0 and every byte in name { byte != '/' and not glob.is_special(byte) }
}

// `/name` matches that name at the root, and all beneath it, and never a deeper copy.
pub proof fn anchored_name_is_only_at_the_root(name: [u8], pattern: Pattern, path: [u8]) {
  require is_plain_name(name), pattern.is_written("/".bytes + name)

  spec names = path.parts('/')
  claim pattern.accepts(path) == (names[0] == name)

  plain_step(pattern.steps[0], name, names[0])
}

// `name/` matches everything beneath a directory of that name, and never a plain file of that name.
pub proof fn directory_name_is_never_a_file(name: [u8], pattern: Pattern, path: [u8]) {
  require is_plain_name(name), pattern.is_written(name + "/".bytes)

  spec names = path.parts('/')
  claim pattern.accepts(path) == any at in 0..names.size - 1 { names[at] == name }

  prove every other in names { pattern.steps[1].accepts(other) == (other == name) } by {
    plain_step(pattern.steps[1], name, other)
  }

  some_directory_fits(pattern.steps, names, 0)
}

proof fn plain_name_is_one_segment(name: [u8]) {
  require is_plain_name(name)

  claim name.parts('/') == [name] and name != "**"
  claim glob.is_literal(glob.tokens_of(name, name.size), name)

  glob.ordinary_bytes_stand_for_themselves(name, name.size)
}

proof fn plain_step(step: Step, name: [u8], other: [u8]) {
  require is_plain_name(name), step.is_written(name)

  claim step is not :any_depth and step.accepts(other) == (other == name)

  plain_name_is_one_segment(name)
  tokens = glob.tokens_of(name, name.size)
  glob.literal_takes_one_name(tokens, name, other)
}

proof fn some_directory_fits(steps: [Step], names: [[u8]], from: Int) {
  require steps.size == 2, steps[0] is :any_depth, steps[1] is not :any_depth
  require 0 <= from <= names.size
  decreases names.size - from

  claim fits(steps, :beneath, names, 0, from)
    == any at in from..names.size - 1 { steps[1].accepts(names[at]) }

  if from < names.size { some_directory_fits(steps, names, from + 1) }
}
