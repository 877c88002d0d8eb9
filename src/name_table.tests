test "a table agrees with a Map" (keys: List<(u8, List<u8>)>) {
  var table = NameTable<Int>(), model = Map<(u8, List<u8>), Int>()
  for at, (group, name) in keys {
    expect table.get(group, Name(name)) == model.get((group, name))
    if model.has((group, name)) { continue }
    table.insert(group, Name(name), at)
    model[(group, name)] = at
  }

  for (group, name), at in model { expect table.get(group, Name(name)) == at }
}

test "every key is still found after the table has grown" {
  var table = NameTable<Int>()
  for n in 0..5000 { table.insert(n % 7, Name("{n},".repeat(1 + n % 9)), n) }
  for n in 0..5000 {
    name = "{n},".repeat(1 + n % 9)
    expect table.get(n % 7, Name(name)) == n
    expect table.get(7, Name(name)) is none
  }
}

// A name's hash has to be its own, so these keys were found by a search.
test "keys with the same tag stay apart" {
  (a, b, far_group) = (Name("129555"), Name("135627"), 2_971_215_074)
  expect tag_of(1, a.hash) == tag_of(1, b.hash) and tag_of(1, a.hash) == tag_of(far_group, a.hash)

  var table = NameTable<Int>()
  table.insert(1, a, 10)
  table.insert(1, b, 20)
  expect table.get(1, a) == 10
  expect table.get(1, b) == 20
  expect table.get(far_group, a) is none
}
