// What both inputs have to be: lines of text. Any other file would be misread, and get answers that
// look right.

// There's no NUL, and every CR has an LF just after it.
pub spec fn is_text(bytes: [u8]) -> Bool {
  every at, byte in bytes { byte != 0 and (byte != '\r' or bytes.get(at + 1) == '\n') }
}
