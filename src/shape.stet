// Picks out the kinds of pattern that most ownership files are made of, which have quicker ways to
// match than the general index.
part shape_laws

import ./affixes { directory_of, has_substring, is_prefix, is_suffix }
import ./glob { Glob }
import ./pattern { Pattern, Reach, Step, bytes_fit_as_names_do, name_end, rooted }

// What a pattern asks for, once the plain names at its start have led somewhere.
pub type Tail =
  | nothing                 // `/a/b`, `/a/b/`
  | direct_files            // `/a/b/*`
  | all_files               // `/a/b/**/*`, `*`
  | substring(Substring)    // `name/`, `*_test.go`, `**/src/name*`, `*name*`
  | in_directory(List<u8>)  // `*name*/`, `name*/`, `**/src/name*/**`
  | ending(List<u8>)        // `/a/b/**/*.go`, `/a/b/**/BUILD`
  | general

// The text that an unanchored pattern looks for in a path that's written with a slash in front.
pub data Substring {
  text: List<u8>,
  ends_name: Bool,  // Whether a slash or the path's end has to follow.
}

pub data Shape { names: List<List<u8>>, tail: Tail }

pub fn Shape.of(pattern: Pattern) -> Shape {
  claim result.describes(pattern)

  var names = List<List<u8>>()
  for step in pattern.steps {
    :literal(name) = step else break
    if name.has('/') { break }
    names.push(name)
  }

  tail = match pattern.steps[names.size..] {
    [] => Tail.nothing
    [:wildcard(glob)] if glob.is_any_name() and pattern.reach is :file => :direct_files
    [:any_depth, :wildcard(glob)] if glob.is_any_name() and pattern.reach is :file => :all_files
    [:any_depth, ..]
      if names.is_empty()
        and substring_of(pattern.steps, 1) is some(found)
        and (found.ends_name or pattern.reach is :file_or_beneath) => :substring(found)
    [:any_depth, ..]
      if names.is_empty()
        and pattern.reach is :beneath
        and substring_of(pattern.steps, 1) is some(found)
        and not found.ends_name => :in_directory(found.text)
    [:any_depth, _]
      if pattern.reach is :file_or_beneath
        and substring_of(pattern.steps, names.size + 1) is some(found)
        and found.ends_name => :ending(found.text)
    else => :general
  }

  Shape { names, tail }
}

// The steps from `first` on spell out a substring if they have no wildcard but a `*` at the very
// start or end.
fn substring_of(steps: [Step], first: Size) -> Substring? {
  require first < steps.size
  claim if result is some(found) { found.is_spelled(steps, first) }

  var text = List<u8>(), ends_name = true
  for at in first..steps.size {
    invariant text + text_from(steps, at) == text_from(steps, first)
    invariant ends_name == (at == first or not is_open_end(steps[at - 1]))

    fragment = try Fragment.of(steps[at])
    if not ends_name or (fragment.is_open_start and at > first) { return none }
    if not fragment.is_open_start { text.push('/') }
    text.extend(fragment.core)
    ends_name = not fragment.is_open_end
  }

  Substring { text, ends_name }
}

// A step that's plain bytes, with or without a `*` before them and after them.
type Fragment { core: List<u8>, is_open_start: Bool = false, is_open_end: Bool = false }

// A lone `*` won't do, since `**/*/a` needs a name before its `/a`.
fn Fragment.of(step: Step) -> Fragment? {
  claim if result is some(fragment) {
    is_fragment(step)
      and fragment.core == core_of(step)
      and fragment.is_open_start == is_open_start(step)
      and fragment.is_open_end == is_open_end(step)
  }

  fragment = match step {
    :literal(name) => Fragment { core: name }
    :wildcard(glob) => {
      rest = glob.tokens.strip_prefix([:any_run]) else glob.tokens
      middle = rest.strip_suffix([:any_run]) else rest
      Fragment {
        core: try Glob { tokens: middle }.literal(),
        is_open_start: rest.size < glob.tokens.size,
        is_open_end: middle.size < rest.size,
      }
    }
    :any_depth => return none
  }

  if fragment.core.is_empty() or fragment.core.has('/') { none } else { fragment }
}
