// What `--skip-bad` does to an ownership file before it's parsed.
part skipping_laws

import ./ownership { InvalidRule, is_valid_line, lines_of }
import ./raw_text { byte_order_mark }

// Returns the file with each bad line left blank, and those lines in order. A file that isn't text
// is still refused, since one of its "lines" could hold any number of good rules.
pub fn blank_bad_lines(file: [u8]) -> (List<u8>, List<InvalidRule>) {
  spec lines = lines_of(file)
  claim succeeds == every line in lines { raw_text.is_text_line(line) }
  claim if succeeds { raw_text.is_text(file) and ownership.is_valid(result.0) }
  claim if succeeds { are_blanked(lines_of(result.0), lines) }
  claim if succeeds {
    result.1.map(invalid => invalid.line_number) == bad_numbers(lines, lines.size)
  }

  proof raw_text.text_is_its_lines(file.strip_prefix(byte_order_mark) else file)

  var blanked = List<u8>(), skipped = List<InvalidRule>()
  for index, line in lines_of(file) {
    invariant every earlier in 0..index { raw_text.is_text_line(lines[earlier]) }
    invariant blanked == blanked_text(lines, index)
    invariant skipped.map(invalid => invalid.line_number) == bad_numbers(lines, index)

    if refusal_of(line, index + 1) is some(invalid) {
      if invalid.problem is :not_text(_) { fail invalid }
      skipped.push(invalid)
    } else {
      blanked.extend(line)
    }

    blanked.push('\n')
  }

  proof blanked_text_has_its_lines(lines, lines.size)
  prove blanked.strip_prefix(byte_order_mark) is none
  (blanked, skipped)
}

// Returns what the parser would refuse the line with, if anything.
fn refusal_of(line: [u8], line_number: Int) -> InvalidRule? {
  claim (result is none) == is_valid_line(line)
  claim if result is some(invalid) {
    invalid.line_number == line_number
      and (invalid.problem is not :not_text(_)) == raw_text.is_text_line(line)
  }

  _ = ownership.parse_line(line, line_number) catch invalid { return invalid }
  none
}
