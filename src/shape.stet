// Picks out the kinds of pattern that most ownership files are made of, which have quicker ways to
// match than the general index.
import ./glob { Glob, Token }
import ./pattern { Pattern, Step }

// What a pattern asks for, once the plain names at its start have led somewhere.
pub type Tail =
  | nothing               // `/a/b`, `/a/b/`
  | direct_files          // `/a/b/*`
  | all_files             // `/a/b/**/*`, `*`
  | substring(Substring)  // `name/`, `*_test.go`, `**/src/name*`, `*name*`
  | ending(List<u8>)      // `/a/b/**/*.go`, `/a/b/**/BUILD`
  | general

// The text that an unanchored pattern looks for in a path that's written with a slash in front.
pub data Substring {
  text: List<u8>,
  ends_name: Bool,  // Whether a slash or the path's end has to follow.
}

pub data Shape { names: List<List<u8>>, tail: Tail }

pub fn Shape.of(pattern: Pattern) -> Shape {
  var names = List<List<u8>>()
  for step in pattern.steps {
    :literal(name) = step else break
    if name.has('/') { break }
    names.push(name)
  }

  tail = match pattern.steps[names.size..] {
    [] => Tail.nothing
    [:wildcard(glob)] if glob.is_any_name() and pattern.reach is :file => :direct_files
    [:any_depth, :wildcard(glob)] if glob.is_any_name() and pattern.reach is :file => :all_files
    [:any_depth, ..]
      if names.is_empty()
        and substring_of(pattern.steps[1..]) is some(found)
        and (found.ends_name or pattern.reach is :file_or_beneath) => :substring(found)
    [:any_depth, step]
      if pattern.reach is :file_or_beneath
        and substring_of([step]) is some(found)
        and found.ends_name => :ending(found.text)
    else => :general
  }

  Shape { names, tail }
}

// The steps spell out a substring if they have no wildcard but a `*` at the very start or end. A
// lone `*` won't do, since `**/*/a` needs a name before its `/a`.
fn substring_of(steps: [Step]) -> Substring? {
  var tokens = List<Token>()
  for step in steps {
    segment = match step {
      :literal(name) => name.map(byte => Token.byte(byte))
      :wildcard(glob) if not glob.is_any_name() => copy glob.tokens
      :wildcard(_) | :any_depth => return none
    }

    if segment.has(:byte('/')) { return none }
    tokens.push(:byte('/'))
    tokens.append(segment)
  }

  rest = tokens.strip_prefix([:byte('/'), :any_run]) else tokens
  middle = rest.strip_suffix([:any_run]) else rest
  text = try Glob { tokens: middle }.literal()
  if text.is_empty() { none } else { Substring { text, ends_name: middle.size == rest.size } }
}
