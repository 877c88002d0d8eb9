// Reads a path list a piece at a time, on all cores. No path may be answered until every line has
// been checked, so a file is read twice. That's quicker than holding it, as a pipe has to be held.
part input_laws

import cores
import crc
import io
import system
import ./batch { Batch, margin }
import ./path_list { InvalidPath }
import ./piece { Piece }
import ./raw_text
import ./spares { Spares }

// A piece of this size, and the answers to it, stay in a core's own cache.
const usual_piece_size = 128 * 1024

type PieceSize = Size where it > 0

// A path list whose lines are all valid.
pub type CheckedList { source: Source }

// A file may change before it's answered, so it has the checksum of each piece as it was checked.
type Source = file(ListFile, checksums: List<u32>) | held(List<Piece>)

fn checksum(lines: Piece) -> u32 { crc.crc32c(0, lines.text()) }

// Reads standard input if there's no path. An invalid line is counted from the start of the list.
pub fn check(path: Path?, piece_size: PieceSize = usual_piece_size) -> CheckedList {
  opened = if path is some(named) { io.open(named) } else { io.open_stdin() }
  file = take opened else return hold(io.stdin(), piece_size)

  // The size of a small file may be made up, as it is in /proc.
  stat = file.stat()
  if stat.kind is not :file or stat.size <= piece_size {
    return hold(file.into_reader(), piece_size)
  }

  list = ListFile { file, size: stat.size, piece_size }
  progress = list.fold(
    Progress {},
    (_, take lines) => ((Verdict.of(lines), checksum(lines)), lines.into_buffer()),
    (edit so_far, take checked) => {
      (verdict, sum) = checked
      verdict.add(edit so_far.line_count)
      so_far.checksums.push(sum)
    },
  )

  CheckedList { source: :file(list, progress.checksums) }
}

// What the check of a file has found in its pieces so far.
type Progress { line_count: Int = 0, checksums: List<u32> = [] }

// Calls `work` with each batch of paths, on any core, and passes the results to `add` in order.
pub fn CheckedList.fold<S: Owned, R: Copy + Owned>(
  take self,
  take initial: S,
  work: concurrent fn(Batch) -> R,
  add: concurrent fn(edit S, take R) fails io.Error,
) -> S {
  match take @source {
    // Starting the other cores would take longer than answering a short list.
    :held(pieces) if pieces.size <= 1 => {
      var total = initial
      for lines in take pieces { add(edit total, work(checked_paths(lines))) }
      total
    }
    :held(pieces) => cores.fold_stream(
      Deque.of(pieces),
      (edit waiting) => waiting.pop_front(),
      :in_order,
      initial,
      (take lines) => work(checked_paths(lines)),
      add,
    ).0
    :file(list, checksums) => list.fold(initial, (number, take lines) => {
      if checksum(lines) != checksums[number] { fail list.file.error(:changed) }
      (paths, _) = lines.parse() catch _ { fail list.file.error(:changed) }
      (work(paths), paths.into_buffer())
    }, add)
  }
}

// The whole list without its byte-order mark, for a plain reader. A file is read afresh, so if it
// has changed, it takes a later `fold` to find that out.
pub fn CheckedList.text(self) -> List<u8> {
  match @source {
    :held(pieces) => pieces.flat_map(lines => copy lines.text())
    :file(list, _) => {
      text = list.file.read_exact(0, list.size) else fail list.file.error(:changed)
      text.strip_prefix(raw_text.byte_order_mark) else text
    }
  }
}

fn checked_paths(take lines: Piece) -> Batch {
  lines.parse().0 catch _ { panic("its lines were checked") }
}

// What checking one piece found.
type Verdict = valid(line_count: Int) | invalid(InvalidPath)

fn Verdict.of(lines: Piece) -> Verdict {
  :valid(lines.check()) catch invalid { :invalid(invalid) }
}

// Adds the piece's lines to the count of those before it, or fails with the invalid one.
fn Verdict.add(self, edit line_count: Int) {
  match self {
    :valid(count) => line_count += count
    :invalid(invalid) => fail InvalidPath {
      ..invalid,
      line_number: line_count + invalid.line_number,
    }
  }
}

fn hold(take reader: io.Reader, piece_size: PieceSize) -> CheckedList {
  spec is_whole = old reader.position() == 0 and old reader.end == system.no_limit
  claim never uses files except [files.read]
  claim every text: List<u8> {
    if succeeds and is_whole and io.holds((old reader).name, text) {
      result.source is :held(pieces) and are_pieces_of(pieces, path_list.without_mark(text))
    }
  }

  var pieces = List<Piece>(), line_count = 0
  while next_piece(edit reader, piece_size) is some(lines) {
    invariant every text: List<u8> {
      if is_whole and io.holds(reader.name, text) { has_held(pieces, text, reader.position()) }
    }

    var latest = lines
    if pieces.is_empty() { latest.drop_byte_order_mark() }
    Verdict.of(latest).add(edit line_count)
    pieces.push(latest)
  }

  CheckedList { source: :held(pieces) }
}

// Returns the lines that have ended once `size` bytes have come. It waits for a longer line's end.
fn next_piece(edit reader: io.Reader, size: PieceSize) -> Piece? {
  spec is_whole = old reader.end == system.no_limit
  claim reader.name == old reader.name and reader.end == old reader.end
  claim never uses files except [files.read]
  claim every text: List<u8> {
    if succeeds
        and is_whole
        and io.holds(reader.name, text)
        and old reader.position() <= text.size {
      is_next_piece(text, old reader.position(), reader.position(), result)
    }
  }

  available = reader.fill(size)
  if available == 0 { return none }

  end = if available < size {
    available
  } else {
    1 + (reader.buffered().find_last('\n') else return next_piece(edit reader, available * 2))
  }

  lines = Piece.of(reader.buffered()[..end])
  reader.skip(end)
  lines
}

// If the file grows, the list still ends at the size that it had when it was opened.
type ListFile { file: io.File, size: Int, piece_size: PieceSize }

locked port Inputs = Spares

// `work` is given each piece with its number, and returns its result and the piece's buffer.
fn ListFile.fold<S: Owned, R: Copy + Owned, E: Copy>(
  self,
  take initial: S,
  work: concurrent fn(Int, take Piece) -> (R, List<u8>) fails E | io.Error,
  add: concurrent fn(edit S, take R) fails E | io.Error,
) -> S {
  with Inputs = Spares() {
    cores.fold_stream(
      0,
      (edit at) => if at < @size { replace(edit at, at + @piece_size) } else { none },
      :in_order,
      initial,
      at => {
        (result, buffer) = work(at / @piece_size, @piece_at(at, Inputs.borrow()))
        Inputs.give_back(buffer)
        result
      },
      add,
    ).0
  }
}

// Returns the lines that start in the `piece_size` bytes from `at`.
fn ListFile.piece_at(self, at: Int, take buffer: List<u8>) -> Piece {
  require 0 <= at < @size
  claim never uses files except [files.read]
  claim every text: List<u8> {
    if succeeds and io.holds(@file.name, text) and text.size == @size {
      result.text() == piece_of(text, at, @piece_size)
    }
  }

  // A line starts there if the LF before it is in the bytes from `first` to `last`.
  first = max(at - 1, 0)
  last = min(at + @piece_size, @size) - 1

  // The last line usually ends just beyond those, so reading a little more saves a second read. For
  // the usual piece that's 2 KiB, which few paths exceed. Any amount would give the same lines.
  overrun = @piece_size / 64
  var bytes = buffer, wanted = last - first + 1 + overrun
  loop {
    size = min(wanted, @size - first)
    bytes.grow_to(size + 2 * margin, 0)
    bytes[margin + size] = '\n'
    edit text = bytes[margin..margin + size]
    if @file.read_at(first, edit text) < size { fail @file.error(:changed) }

    prove every whole: List<u8> {
      if io.holds(@file.name, whole) and whole.size == @size { text == whole[first..first + size] }
    }

    start = if at == 0 {
      0
    } else {
      1 + (text[..last - first].find('\n') else return Piece.within(bytes, margin, margin))
    }

    end = last - first + text[last - first..].find_or_end('\n') + 1
    if end <= size or first + size == @size {
      var lines = Piece.within(bytes, margin + start, margin + min(end, size))
      if at == 0 { lines.drop_byte_order_mark() }
      return lines
    }

    wanted *= 2
  }
}
