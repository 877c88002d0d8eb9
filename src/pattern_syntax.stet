// Which pattern a text stands for, and what follows from that. None of this is compiled.
part of pattern

spec fn body_of(text: [u8]) -> [u8] {
  if text.last() == '/' { text[..text.size - 1] } else { text }
}

// A slash at the start or in the middle anchors a pattern.
pub spec fn starts_at_root(text: [u8]) -> Bool { body_of(text).has('/') }

pub spec fn segments_of(text: [u8]) -> [[u8]] {
  body = body_of(text)
  (if body.first() == '/' { body[1..] } else { body }).parts('/')
}

pub spec fn is_valid(text: [u8]) -> Bool {
  text == "/"
    or (text.first() != '!' and every segment in segments_of(text) { is_valid_segment(segment) })
}

spec fn is_valid_segment(segment: [u8]) -> Bool {
  tokens = glob.tokens_of(segment, segment.size)
  segment.size > 0
    and not glob.ends_in_escape(segment, segment.size)
    and not glob.is_literal(tokens, ".")
    and not glob.is_literal(tokens, "..")
}

// The first `count` segments, after a `**` if they aren't anchored. Several `**` in a row are one.
spec fn merged(is_anchored: Bool, segments: [[u8]], count: Int) -> [[u8]] {
  if not (0 < count <= segments.size) {
    return if is_anchored { [] } else { ["**".bytes] }
  }

  (before, last) = (merged(is_anchored, segments, count - 1), segments[count - 1])
  if last == "**" and before.size > 0 and before[before.size - 1] == "**" { return before }
  before + [last]
}

// The pattern has a step for each of the text's own segments, and reaches as far as its end says.
pub spec fn Pattern.is_written(self, text: [u8]) -> Bool {
  if text == "/" { return @steps.is_empty() and @reach is :beneath }

  segments = merged(starts_at_root(text), segments_of(text), segments_of(text).size)
  last = segments.last() else return false
  is_directory_only = text.last() == '/'
  if last == "**" {
    rest = segments[..segments.size - 1]
    return @reach is :beneath
      and are_written(@steps, if is_directory_only { rest + ["*".bytes] } else { rest })
  }

  is_star = glob.tokens_of(last, last.size) is [:any_run]
  are_written(@steps, segments)
    and @reach
      == if is_directory_only { Reach.beneath } else if is_star { :file } else { :file_or_beneath }
}

spec fn are_written(steps: [Step], segments: [[u8]]) -> Bool {
  steps.size == segments.size and every at in 0..steps.size { steps[at].is_written(segments[at]) }
}

spec fn Step.is_written(self, segment: [u8]) -> Bool {
  tokens = glob.tokens_of(segment, segment.size)
  match self {
    :any_depth => segment == "**"
    :literal(name) => segment != "**" and glob.is_literal(tokens, name)
    :wildcard(wildcard) => segment != "**" and wildcard.tokens == tokens
  }
}

// A pattern that's written with an anchor, such as `/a`, `a/b` or `/**a`, never matches a deeper
// copy of its name: up to its first `**`, its own segments match the path's own first names.
pub proof fn anchored_text_starts_at_root(text: [u8], pattern: Pattern, path: [u8], at: Int) {
  spec segments = segments_of(text)

  require pattern.is_written(text), starts_at_root(text), pattern.accepts(path)
  require 0 <= at < segments.size, every earlier in 0..at + 1 { segments[earlier] != "**" }

  spec names = path.parts('/')
  claim at < names.size
  claim glob.spells(glob.tokens_of(segments[at], segments[at].size), names[at], 0, 0)
  claim if every byte in segments[at] { not glob.is_special(byte) } { names[at] == segments[at] }

  merging_keeps_the_start(segments, at + 1, segments.size)
  prove every earlier in 0..at + 1 {
    earlier < pattern.steps.size and pattern.steps[earlier].is_written(segments[earlier])
  }

  anchored_starts_at_root(pattern, path, at + 1)
  tokens = glob.tokens_of(segments[at], segments[at].size)
  if every byte in segments[at] { not glob.is_special(byte) } {
    glob.ordinary_bytes_stand_for_themselves(segments[at], segments[at].size)
    glob.literal_takes_one_name(tokens, segments[at], names[at])
  }
}

proof fn merging_keeps_the_start(segments: [[u8]], plain: Int, count: Int) {
  require 0 <= count <= segments.size, 0 <= plain <= segments.size
  require every at in 0..plain { segments[at] != "**" }

  spec kept = merged(true, segments, count)
  claim min(plain, count) <= kept.size <= count
  claim every at in 0..min(plain, count) { kept[at] == segments[at] }

  if count > 0 { merging_keeps_the_start(segments, plain, count - 1) }
}

// A pattern that's written with a final slash is directory-only.
pub proof fn final_slash_is_directory_only(text: [u8], pattern: Pattern) {
  require pattern.is_written(text), text.last() == '/'

  claim pattern.reach is :beneath
}
