test "a label has the pattern as it's written" {
  file = "\u{feff}/a/** @x\r\n# b\n\n  my\\ file\t@x\n\\#1\\\\ #2\nx\\\ty"
  expect parse(file).1.map(label => label.pattern.utf8_lossy())
    == ["/a/**", `my\ file`, `\#1\\`, "x\\\ty"]
}

fn is_marked(file: Str) -> Bool { parse(file).1[0].has_keep_mark }

test is_marked {
  "a @x #audit:keep"            => true
  "a\t#audit:keep\tfor now\r\n" => true
  "a @x#1 #audit:keep #later"   => true
  "a @x"                        => false
  "#audit:keep\na\n#audit:keep" => false
  "a @x # audit:keep"           => false
  "a @x #audit:keeps"           => false
  "a @x #audit:keep,"           => false
  "a @x #Audit:keep"            => false
  "a @x #later #audit:keep"     => false
  "a @x#audit:keep"             => false
  `a\ #audit:keep`              => false
}
