// The pattern of one rule, and the plain way to try it on one path.
part pattern_bytes, pattern_laws, pattern_plain_names, pattern_syntax

import ./glob { Glob }

// One segment of a pattern.
pub type Step =
  | literal(List<u8>)
  | wildcard(Glob)
  | any_depth  // `**`, which takes any number of names, even none

// Which paths a pattern matches, once its steps have led to a name.
pub type Reach =
  | file     // only a file of that name
  | beneath  // only what's beneath a directory of that name
  | file_or_beneath

// The steps start at the root. A pattern that isn't anchored has `:any_depth` as its first, and
// every `:any_depth` is followed by a step that takes a name.
pub data Pattern { steps: List<Step>, reach: Reach }
  where every at, step in steps {
    if step is :any_depth { at + 1 < steps.size and steps[at + 1] is not :any_depth }
  }

pub table Problem | message: LogLine {
  negated         | "a pattern can't be negated with !"
  empty_segment   | "the pattern has two slashes in a row"
  dot_segment     | "a pattern can't have . or .. as a segment"
  dangling_escape | "a backslash in the pattern escapes nothing"
}

pub fn parse(text: [u8]) -> Pattern {
  claim succeeds == is_valid(text)
  claim if succeeds { result.is_written(text) }

  if text.starts_with("!") { fail Problem.negated }
  if text == "/".bytes { return Pattern { steps: [], reach: :beneath } }

  is_directory_only = text.ends_with("/")
  body = text.strip_suffix("/") else text
  is_anchored = body.has('/')
  var steps: List<Step> = if is_anchored { [] } else { [:any_depth] }
  segments = (body.strip_prefix("/") else body).split('/').list()
  prove segments == segments_of(text) and is_anchored == starts_at_root(text)
  for at, segment in segments {
    invariant are_written(steps, merged(is_anchored, segments, at))
    invariant every earlier in 0..at { is_valid_segment(segments[earlier]) }

    step = parse_step(segment)
    if step is :any_depth and steps.last() is some(:any_depth) { continue }
    steps.push(step)
  }

  // A final `**` stands for at least one name, so `docs/**` is `docs/` and `docs/**/` is `docs/*/`.
  if steps.last() is some(:any_depth) {
    _ = steps.pop()
    if is_directory_only { steps.push(parse_step("*")) }
    return Pattern { steps, reach: :beneath }
  }

  if is_directory_only { return Pattern { steps, reach: :beneath } }
  ends_in_star = steps.last() is some(:wildcard(last)) and last.is_any_name()
  Pattern { steps, reach: if ends_in_star { :file } else { :file_or_beneath } }
}

const special = ascii_set(`*?\`)

fn parse_step(segment: [u8]) -> Step {
  claim succeeds == is_valid_segment(segment)
  claim if succeeds { result.is_written(segment) }

  if segment.is_empty() { fail Problem.empty_segment }
  if segment == "**".bytes { return :any_depth }

  // Most segments have nothing to unescape.
  if segment.find_in(special) is none {
    proof glob.ordinary_bytes_stand_for_themselves(segment, segment.size)
    return literal_step(segment)
  }

  wildcard = glob.parse(segment) else fail Problem.dangling_escape
  literal_step(wildcard.literal() else return :wildcard(wildcard))
}

inline fn literal_step(name: [u8]) -> Step {
  if name == ".".bytes or name == "..".bytes { fail Problem.dot_segment }
  :literal(name)
}

// Whether the step takes exactly this one name.
fn Step.takes(self, name: [u8]) -> Bool {
  claim result == @accepts(name)

  match self {
    :literal(literal) => literal == name
    :wildcard(wildcard) => wildcard.matches(name)
    :any_depth => false
  }
}

fn Reach.allows(self, names_left: Int) -> Bool {
  match self {
    :file => names_left == 0
    :beneath => names_left > 0
    :file_or_beneath => true
  }
}

// `names` are the segments of a file's path. As in a glob, only the latest `**` is ever retried.
pub fn Pattern.matches(self, names: [[u8]]) -> Bool {
  claim result == fits(@steps, @reach, names, 0, 0)

  var step_at = 0, at = 0, star_at = -1, star_end = 0
  loop {
    invariant 0 <= step_at <= @steps.size and 0 <= star_end <= at <= names.size
    invariant if star_at >= 0 {
      has_no_any_depth(@steps, star_at + 1, step_at)
        and @steps[star_at] is :any_depth
        and at - star_end == step_at - star_at - 1
    }

    invariant fits(@steps, @reach, names, 0, 0)
      == (fits(@steps, @reach, names, step_at, at)
        or fits(@steps, @reach, names, star_at, star_end + 1))

    if step_at == @steps.size and @reach.allows(names.size - at) { return true }

    if step_at < @steps.size and @steps[step_at] is :any_depth {
      prove if fits(@steps, @reach, names, star_at, star_end + 1) {
        fits(@steps, @reach, names, step_at, at)
      } by {
        latest_is_enough(@steps, @reach, names, star_at, star_end + 1, step_at, at)
      }

      (star_at, star_end) = (step_at, at)
    } else if step_at < @steps.size and at < names.size and @steps[step_at].takes(names[at]) {
      at += 1
    } else {
      if star_at < 0 or star_end == names.size { return false }
      star_end += 1
      (step_at, at) = (star_at, star_end)
    }

    step_at += 1
  }
}
