import ./model

test "a set finds just the globs that match, once each" (is_reversed: Bool) {
  var texts = model.combinations(["a", "b", "?", "*"], 4)
  texts.retain(text => (text.has('*') or text.has('?')) and not text.contains("**"))
  if is_reversed { texts.reverse() }

  // The other set's globs are in the same table, and mustn't be found.
  var table = AffixTable<Int>(), set = GlobSet<Int>(), other = GlobSet<Int>()
  for at, text in texts {
    other.add(edit table, try glob.parse(text), -1)
    set.add(edit table, try glob.parse(text), at)
  }

  for name in model.combinations(["a", "b", "é"], 4) {
    var found = List<Text>()
    set.each_match(table, name, _ => true, at => found.push(texts[at]))
    expected = texts.filter(text => model.name_matches(text.char_list(), name.char_list()))
    expect found.sorted() == expected.sorted()
  }
}

test "globs that share one end are filed by the other" {
  var table = AffixTable<Int>(), set = GlobSet<Int>()
  for n in 0..100 { set.add(edit table, try glob.parse("m{n}*.test.js"), n) }
  expect set.bucket_size(table, :end, ".test.js") == 1
}
