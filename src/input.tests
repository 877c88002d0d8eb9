import sim
import system { FakeDisk, FakeStdin }

with Fs, Disk, FileInfo, FileControl = FakeDisk.new(), Stdin = FakeStdin.new("")

fn paths_of(take list: CheckedList) -> List<Text> {
  list.fold(
    List<Text>(),
    batch => batch.paths().map(path => path.utf8_lossy()),
    (edit all, take more) => all.append(more),
  )
}

fn check_text(text: [u8], is_file: Bool, piece_size: PieceSize) -> CheckedList {
  if is_file { Fs.files["list"] = text } else { Stdin.input = text }
  check(if is_file { "list" } else { none }, piece_size)
}

const byte_order_mark = "\u{feff}"

test "the paths don't depend on where the pieces are cut" {
  long = "long/".repeat(8) + "name"
  ending = each("", "\n", "\r\n", "\r\n\n")
  text = "{byte_order_mark}a/b\r\n\n./c\n{long}\n./{byte_order_mark}d\n\"e\\n\"\nz{ending}"
  for piece_size in 1..text.size + 2 {
    for is_file in [true, false] {
      expect check_text(text, is_file, piece_size).text() == text.trim_prefix(byte_order_mark).bytes
      expect paths_of(check_text(text, is_file, piece_size))
        == ["a/b", "c", long, "{byte_order_mark}d", "e\n", "z"]
    }
  }
}

test "the first invalid line is counted from the start of the list" {
  text = "a\n\nb/c\r\n".repeat(5) + "d//e\nf\n/g\n"
  expect check_text(text, each(true, false), each(1..60)) fails InvalidPath {
    line_number: 16,
    problem: :odd_segment,
  }
}

test "a final CR is refused, though a piece's margin puts an LF after it" {
  (last, is_file) = (each("z\r", "\r"), each(true, false))
  expect check_text("a/b\r\n\n{last}", is_file, each(1..10)) fails InvalidPath {
    line_number: 3,
    problem: :lone_cr,
  }
}

test "a line that starts with a stray mark is refused, wherever the pieces are cut" {
  text = "{byte_order_mark}a/b\r\n\n{byte_order_mark}{each("c", "")}\nd"
  expect check_text(text, each(true, false), each(1..20)) fails InvalidPath { line_number: 3, .. }
}

table Stray | byte: u8 {
  nul       | 0
  cr        | '\r'
}

test "a list is refused at its first NUL or lone CR, wherever that is and the pieces are cut" (
  names: List<u8>,
  strays: List<(u8, Stray)>,
  cut: u8,
  is_file: Bool,
) {
  var text = list_of([0] + names).join(sim.one_of(["\n", "\r\n"])).into_bytes()
  for (place, stray) in strays.first_items(3) { text.insert(place % (text.size + 1), stray.byte) }

  first_fault =
    text.replace("\r\n", "\n").split('\n').list().find_where(line => line.has(0) or line.has('\r'))
  _ = check_text(text, is_file, 1 + cut % 16) catch InvalidPath(invalid) {
    expect invalid.line_number - 1 == first_fault
    return
  }

  expect first_fault is none
}

test "pieces are added in order, whichever core finishes first" {
  paths = List.filled_by(40, n => "path{n}")
  is_file = each(true, false)
  simulate(() => {
    found = paths_of(check_text(paths.join("\n"), is_file, 20)) catch io.Error(_) { return }
    expect found == paths
  })
}

test "a file that grows ends where it did" {
  list = check_text("a\nb\nc", true, 2)
  io.open_to_write("list").add("d\n/e\n")
  expect paths_of(list) == ["a", "b", "c"]
}

test "a file that shrinks or turns invalid after its check is refused" {
  shrunk = check_text("a\nb\nc\n", true, 2)
  io.open_to_write("list").resize(4)
  expect shrunk.text() fails io.Error { reason: :changed, .. }
  expect paths_of(shrunk) fails io.Error { reason: :changed, .. }

  spoiled = check_text("a\nb\nc\n", true, 2)
  io.open_to_write("list").write_at(4, "/")
  expect paths_of(spoiled) fails io.Error { reason: :changed, .. }
}

test "a file that's rewritten with other valid paths after its check is refused" {
  list = check_text("a\nb\nc\n", true, 2)
  io.open_to_write("list").write_at(0, "src/main.c\n")
  expect paths_of(list) fails io.Error { reason: :changed, .. }
}

type Change = overwrite(at: u8, bytes: List<u8>) | rewrite(names: List<u8>) | resize(u8)

fn list_of(names: [u8]) -> List<Text> {
  names.map(name => "{"d/".repeat(name % 3)}f{name / 3 % 12}")
}

fn Change.apply(self, size: Int) {
  file = io.open_to_write("list")
  match self {
    :overwrite(at, bytes) => file.write_at(at % size, bytes)
    :rewrite(names) => {
      file.resize(0)
      file.add(list_of(names).join("\n"))
    }
    :resize(new_size) => file.resize(new_size % (2 * size))
  }
}

test "whatever happens to a file, only the paths that were checked are answered" (
  names: List<u8>,
  changes: List<Change>,
  cut: u8,
) {
  paths = list_of([0] + names)
  text = paths.join("\n")
  list = check_text(text, true, 1 + cut % min(text.size - 1, 16))
  for change in changes { change.apply(text.size) }
  is_intact = Fs.files["list"].starts_with(text)

  answered = list.fold(
    0,
    batch => batch.paths().map(path => path.utf8_lossy()),
    (edit count, take more) => {
      expect paths[count..].starts_with(more)
      count += more.size
    },
  ) catch e {
    expect not is_intact and e.reason is :changed
    return
  }

  expect is_intact and answered == paths.size
}
