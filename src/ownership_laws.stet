// Which lines of an ownership file are valid, and which rules they give. None of this is compiled.
part of ownership

pub spec fn is_valid(file: [u8]) -> Bool { are_valid(lines_of(file)) }

pub spec fn are_valid(lines: [[u8]]) -> Bool {
  every line in lines { is_valid_line(line) }
}

pub spec fn is_valid_line(line: [u8]) -> Bool {
  text = line.trim_start()
  raw_text.is_text_line(line)
    and not raw_text.starts_with_mark(text)
    and not is_conflict_marker(text[..pattern_size(text)])
    and (is_ignored(text) or pattern.is_valid(text[..pattern_size(text)]))
}

spec fn is_conflict_marker(word: [u8]) -> Bool {
  word.size == 7 and word[0] is '<' | '|' | '=' | '>' and every byte in word { byte == word[0] }
}

pub proof fn valid_file_is_text(file: [u8]) {
  claim if is_valid(file) { raw_text.is_text(file) }

  raw_text.text_is_its_lines(file.strip_prefix(byte_order_mark) else file)
}

spec fn is_ignored(text: [u8]) -> Bool { text.is_empty() or text[0] == '#' }

spec fn pattern_size(text: [u8]) -> Int { first_plain_space(text, 0) }

spec fn first_plain_space(text: [u8], from: Int) -> Int {
  decreases text.size - from
  claim 0 <= result <= text.size

  if not (0 <= from < text.size) { return text.size }
  if text[from].is_space() and not glob.ends_in_escape(text, from) { return from }
  first_plain_space(text, from + 1)
}

// The owners are the words before any comment.
spec fn are_owners_in(owners: [[u8]], text: [u8]) -> Bool {
  words = text.word_list()
  owners.is_prefix_of(words)
    and (every owner in owners { owner.first() != '#' })
    and (owners.size == words.size or words[owners.size].first() == '#')
}

// A file's rules are what `parse_line` makes of its lines, in order.
pub spec fn rules_in(file: [u8]) -> [Rule] { rules_on(lines_of(file), lines_of(file).size) }

pub spec fn rules_on(lines: [[u8]], count: Int) -> [Rule] {
  if not (0 < count <= lines.size <= 1 << 48) or lines[count - 1].size > 1 << 48 { return [] }

  before = rules_on(lines, count - 1)
  if (parse_line(lines[count - 1], count) catch _ { none }) is some(parsed) {
    before + [parsed.rule]
  } else {
    before
  }
}
