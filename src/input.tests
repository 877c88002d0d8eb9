import sim
import system { FakeDisk, FakeStdin }

with Fs, Disk, FileInfo, FileControl = FakeDisk.new(), Stdin = FakeStdin.new("")

fn paths_of(take list: CheckedList) -> List<Text> {
  list.fold(
    List<Text>(),
    batch => batch.paths().map(path => path.utf8_lossy()),
    (edit all, take more) => all.append(more),
  )
}

fn check_text(text: [u8], is_file: Bool, piece_size: PieceSize) -> CheckedList {
  if is_file { Fs.files["list"] = text } else { Stdin.input = text }
  check(if is_file { "list" } else { none }, piece_size)
}

const byte_order_mark = "\u{feff}"

test "the paths don't depend on where the pieces are cut" {
  long = "long/".repeat(8) + "name"
  (ending, last) = each(("", "z"), ("\n", "z"), ("\r\n\n", "z"), ("\r", "z\r"))
  text = "{byte_order_mark}a/b\r\n\n./c\n{long}\n{byte_order_mark}d\n\"e\\n\"\nz{ending}"
  for piece_size in 1..text.size + 2 {
    for is_file in [true, false] {
      expect check_text(text, is_file, piece_size).text() == text.trim_prefix(byte_order_mark).bytes
      expect paths_of(check_text(text, is_file, piece_size))
        == ["a/b", "c", long, "{byte_order_mark}d", "e\n", last]
    }
  }
}

test "the first invalid line is counted from the start of the list" {
  text = "a\n\nb/c\r\n".repeat(5) + "d//e\nf\n/g\n"
  expect check_text(text, each(true, false), each(1..60)) fails InvalidPath {
    line: 15,
    problem: :odd_segment,
  }
}

test "pieces are added in order, whichever core finishes first" {
  paths = List.filled_by(40, n => "path{n}")
  is_file = each(true, false)
  simulate(() => {
    found = paths_of(check_text(paths.join("\n"), is_file, 20)) catch io.Error(_) { return }
    expect found == paths
  })
}

test "a file that grows ends where it did" {
  list = check_text("a\nb\nc", true, 2)
  io.open_to_write("list").add("d\n/e\n")
  expect paths_of(list) == ["a", "b", "c"]
}

test "a file that shrinks or turns invalid after its check is refused" {
  shrunk = check_text("a\nb\nc\n", true, 2)
  io.open_to_write("list").resize(4)
  expect shrunk.text() fails io.Error { reason: :changed, .. }
  expect paths_of(shrunk) fails io.Error { reason: :changed, .. }

  spoiled = check_text("a\nb\nc\n", true, 2)
  io.open_to_write("list").write_at(4, "/")
  expect paths_of(spoiled) fails io.Error { reason: :changed, .. }
}

test "a file that's rewritten with other valid paths after its check is refused" {
  list = check_text("a\nb\nc\n", true, 2)
  io.open_to_write("list").write_at(0, "src/main.c\n")
  expect paths_of(list) fails io.Error { reason: :changed, .. }
}
