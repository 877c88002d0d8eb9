import sim
import ./model

type Outcome = paths(List<List<u8>>, Int) | refused(InvalidPath)

// The plain way, which parses every line.
fn plain_outcome(text: [u8]) -> Outcome {
  var paths = List<List<u8>>()
  lines = text.split_inclusive('\n')
  for index, whole in lines {
    content = whole.strip_suffix("\r\n") else whole.strip_suffix("\n") else whole
    if content.is_empty() { continue }
    paths.push(path_list.parse_line(content) catch problem {
      return :refused(InvalidPath { line_number: index + 1, problem })
    })
  }

  :paths(paths, lines.size)
}

fn check(text: [u8]) {
  expected = plain_outcome(text)
  (paths, line_count) = Piece.of(text).parse() catch invalid {
    expect (text, Outcome.refused(invalid)) == (text, expected)
    expect Piece.of(text).check() fails InvalidPath { .. }
    return
  }

  expect (text, Outcome.paths(paths.paths(), line_count)) == (text, expected)
  expect Piece.of(text).check() == line_count
  expect paths.needs_quotes == paths.paths().any(quoting.needs_quotes)
}

test "every short list is read as it would be line by line" {
  for text in model.combinations(["a", ".", "/", "\n", "\r", "\""], 5) { check(text) }
}

test "a doubtful line is found wherever it falls in a block" {
  oddity = each(
    "/../",
    "/./",
    "//",
    "/\n",
    "\n/",
    "\n\n",
    "\n./",
    "/.\n",
    "\r\n",
    "\t",
    "/..a/.b",
    "\0",
    "\r",
    "\n\u{feff}",
    "/\u{feff}",
    "\n./\u{feff}",
    "\n\u{fefc}",
  )
  for size in 1..140 { check("a".repeat(size) + oddity + "b") }
}

test "every byte is plain, quoted or refused" {
  for byte in 0..256 { check(['a', u8(byte), 'b']) }
}

test "a block can hold many lines" { check(each("a\n", "\n", "ab\r\n").repeat(3000)) }

fn any_line() -> Text {
  names = List.filled_by(1 + Sim.below(8), _ => sim.one_of(["a", ".git", "...", "é", "b c", "x.y"]))
  path = names.join("/")
  match Sim.below(40) {
    0 => ""
    1 | 2 => "./{path}"
    3 | 4 => "\"{path}\\n\\303\""
    5 => "{path}\r"
    6 if Sim.below(4) == 0 => path + sim.one_of(["/", "/..", "//a"])
    else => path
  }
}

test "generated lists are read as they would be line by line" (line_count: u8) {
  check(List.filled_by(line_count % 64, _ => any_line()).join(sim.one_of(["\n", "\r\n"])))
}

test "any bytes are read as they would be line by line" (text: List<u8>) { check(text) }

test "a byte-order mark isn't part of the first path" {
  var piece = Piece.of([0xef, 0xbb, 0xbf] + "./a\n".bytes)
  piece.drop_byte_order_mark()
  expect piece.parse().0.paths() == [copy "a".bytes]
}
