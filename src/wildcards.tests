import ./model

test "a set finds just the globs that match, once each" (is_reversed: Bool) {
  var texts = model.combinations(["a", "b", "?", "*"], 4)
  texts.retain(text => (text.has('*') or text.has('?')) and not text.contains("**"))
  if is_reversed { texts.reverse() }

  // The other set's globs are in the same table, and mustn't be found.
  var sets = GlobSets<Int>()
  (set, other) = (sets.add_set(), sets.add_set())
  for at, text in texts {
    sets.add(other, try glob.parse(text), -1)
    sets.add(set, try glob.parse(text), at)
  }

  for name in model.combinations(["a", "b", "é"], 4) {
    var found = List<Int>()
    sets.add_matches(set, name, _ => true, edit found)
    expected = texts.filter(text => model.name_matches(text.char_list(), name.char_list()))
    expect found.map(at => copy texts[at]).sorted() == expected.sorted()
  }
}

test "globs that share one end are filed by the other" {
  var sets = GlobSets<Int>()
  set = sets.add_set()
  for n in 0..100 { sets.add(set, try glob.parse("m{n}*.test.js"), n) }
  expect sets.bucket_size(set, :end, ".test.js") == 1
}
