// What both inputs have to be: lines of text. Any other file would be misread, and get answers that
// look right.

// There's no NUL, and every CR has an LF just after it.
pub spec fn is_text(bytes: [u8]) -> Bool {
  every at, byte in bytes { byte != 0 and (byte != '\r' or bytes.get(at + 1) == '\n') }
}

// A line comes without its LF or CR LF, so any CR that's left in it is a lone one.
pub spec fn is_text_line(line: [u8]) -> Bool { not line.has(0) and not line.has('\r') }

pub const byte_order_mark: [u8] = [0xef, 0xbb, 0xbf]

// A reader drops one mark from a file's very start. One that starts a line after that is left over
// from joining two files, and can't be seen.
pub spec fn starts_with_mark(text: [u8]) -> Bool { appears_at(text, [0xef, 0xbb, 0xbf], 0) }

pub type Fault = nul | lone_cr

const stray_bytes = ascii_set("\0\r")

// A NUL is named first, since UTF-16 also puts one between a CR and its LF.
pub inline fn fault_in(line: [u8]) -> Fault? {
  claim (result is none) == is_text_line(line)
  claim (result == :nul) == line.has(0)

  if line.find_in_or_end(stray_bytes) == line.size { return none }
  if line.has(0) { :nul } else { :lone_cr }
}

// Checking each line is the same as checking the whole file.
pub proof fn text_is_its_lines(bytes: [u8]) {
  decreases bytes.size

  claim is_text(bytes) == every line in bytes.line_list() { is_text_line(line) }

  end = bytes.find_or_end('\n')
  if end < bytes.size { text_is_its_lines(bytes[end + 1..]) }
}
