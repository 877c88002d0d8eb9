test "a table agrees with a Map" (keys: List<(u8, List<u8>)>) {
  var table = NameTable<Int>(), model = Map<(u8, List<u8>), Int>()
  for at, (group, name) in keys {
    expect table.get(group, Name(name)) == model.get((group, name))
    if model.has((group, name)) { continue }
    table.insert(group, Name(name), at)
    model[(group, name)] = at
  }

  for (group, name), at in model { expect table.get(group, Name(name)) == at }
}

test "every key is still found after the table has grown" {
  var table = NameTable<Int>()
  for n in 0..5000 { table.insert(n % 7, Name("{n},".repeat(1 + n % 9)), n) }
  for n in 0..5000 {
    name = "{n},".repeat(1 + n % 9)
    expect table.get(n % 7, Name(name)) == n
    expect table.get(7, Name(name)) is none
  }
}

test "keys with the same hash stay apart" {
  var table = NameTable<Int>()
  table.insert(1, Name { bytes: "a", hash: 5 }, 10)
  table.insert(1, Name { bytes: "b", hash: 5 }, 20)
  expect table.get(1, Name { bytes: "a", hash: 5 }) == 10
  expect table.get(1, Name { bytes: "b", hash: 5 }) == 20
  expect table.get(2, Name { bytes: "a", hash: 4 }) is none
}
