// Words for how one run of bytes starts, ends or is in another, which the matcher's proofs share.

pub spec fn is_prefix(start: [u8], text: [u8]) -> Bool {
  start.size <= text.size and text[..start.size] == start
}

pub spec fn is_suffix(end: [u8], text: [u8]) -> Bool {
  end.size <= text.size and text[text.size - end.size..] == end
}

pub spec fn has_substring(text: [u8], wanted: [u8]) -> Bool {
  decreases text.size

  is_suffix(wanted, text) or (text.size > 0 and has_substring(text[..text.size - 1], wanted))
}

pub proof fn substring_appears(text: [u8], wanted: [u8]) {
  decreases text.size

  claim has_substring(text, wanted) == any at in 0..text.size + 1 { appears_at(text, wanted, at) }

  prove is_suffix(wanted, text) == appears_at(text, wanted, text.size - wanted.size)

  if text.size > 0 { substring_appears(text[..text.size - 1], wanted) }
}

// The first `count` names, each followed by a slash.
pub spec fn directory_of(names: [[u8]], count: Int) -> [u8] {
  claim result.is_empty() or result.last() == '/'

  if not (0 < count <= names.size) { return [] }
  directory_of(names, count - 1) + names[count - 1] + "/".bytes
}
