// Picks out the kinds of pattern that most ownership files are made of, which have quicker ways to
// match than the general index.
import ./pattern { Pattern, Reach }

// What a pattern asks for, once the plain names at its start have led somewhere.
pub type Tail =
  | nothing       // `/a/b`, `/a/b/`
  | direct_files  // `/a/b/*`
  | all_files     // `/a/b/**/*`, `*`
  | general

pub data Shape { names: List<List<u8>>, tail: Tail }

pub fn Shape.of(pattern: Pattern) -> Shape {
  var names = List<List<u8>>()
  for step in pattern.steps {
    :literal(name) = step else break
    names.push(name)
  }

  tail = match pattern.steps[names.size..] {
    [] => Tail.nothing
    [:wildcard(glob)] if glob.is_any_name() and pattern.reach is :file => :direct_files
    [:any_depth, :wildcard(glob)] if glob.is_any_name() and pattern.reach is :file => :all_files
    else => :general
  }

  Shape { names, tail }
}
