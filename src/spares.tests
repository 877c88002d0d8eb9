import cores
import sim

locked port Shared = Spares

test "cores that borrow at once never get the same buffer, and few are made"
    with Shared = Spares() {
  simulate(() => cores.each(3, core => {
    for _ in 0..3 {
      var buffer = Shared.borrow()
      buffer.push(u8(core))
      Shared.give_back(buffer)
    }
  }))

  // Three are enough for three cores, and each use is in just one of them.
  expect List.filled_by(3, _ => Shared.borrow()).flatten().sorted() == [0, 0, 0, 1, 1, 1, 2, 2, 2]
  expect Shared.borrow().is_empty()
}
