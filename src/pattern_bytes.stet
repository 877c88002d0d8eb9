// Matching again, by positions in a path's bytes, which is how the compiled matcher sees a path.
// None of this is compiled.
part of pattern

// With a slash in front, every name in a path follows one.
pub spec fn rooted(path: [u8]) -> [u8] { "/".bytes + path }

// Where the name ends that follows the slash at `at`.
pub spec fn name_end(text: [u8], at: Int) -> Int {
  require 0 <= at < text.size
  claim at < result <= text.size and (result == text.size or text[result] == '/')
  claim every inside in at + 1..result { text[inside] != '/' }

  size = text[at + 1..].find_or_end('/')
  prove every inside in at + 1..at + 1 + size { text[at + 1..][inside - at - 1] == text[inside] }
  at + 1 + size
}

// Whether the steps from `step_at` on match the names after the slash at `at` in a rooted path.
pub spec fn Pattern.fits_at(self, text: [u8], step_at: Int, at: Int) -> Bool {
  decreases @steps.size - step_at + text.size - at

  if not (0 <= step_at <= @steps.size and 0 <= at <= text.size) { return false }
  if step_at == @steps.size {
    return if at == text.size { @reach is not :beneath } else { @reach is not :file }
  }

  if @steps[step_at] is :any_depth {
    return @fits_at(text, step_at + 1, at)
      or (at < text.size and @fits_at(text, step_at, name_end(text, at)))
  }

  at < text.size
    and @steps[step_at].accepts(text[at + 1..name_end(text, at)])
    and @fits_at(text, step_at + 1, name_end(text, at))
}

pub proof fn bytes_fit_as_names_do(pattern: Pattern, path: [u8]) {
  claim pattern.accepts(path) == pattern.fits_at(rooted(path), 0, 0)

  rest_fits(pattern, path.parts('/'), 0, rooted(path), 0, 0)
}

proof fn rest_fits(pattern: Pattern, names: [[u8]], name: Int, text: [u8], step_at: Int, at: Int) {
  require 0 <= step_at <= pattern.steps.size, 0 <= name <= names.size, 0 <= at <= text.size
  require if at == text.size {
    name == names.size
  } else {
    names[name..] == text[at + 1..].parts('/')
  }

  decreases pattern.steps.size - step_at + text.size - at

  claim fits(pattern.steps, pattern.reach, names, step_at, name)
    == pattern.fits_at(text, step_at, at)

  if step_at < pattern.steps.size {
    rest_fits(pattern, names, name, text, step_at + 1, at)
    if at < text.size {
      end = name_end(text, at)
      rest_fits(pattern, names, name + 1, text, step_at, end)
      rest_fits(pattern, names, name + 1, text, step_at + 1, end)
    }
  }
}
