// The inputs that every command refuses, and what it says of them.
import server/scenarios { run_command }
import /src/main {
  bad_quoting, commands, conflict, conflicted_rules, expect_refused, lone_cr, mark_in_list,
  mark_in_rules, negated, not_a_file, nul_in_list, nul_in_rules, odd_segment, plain_list,
  plain_rules, refusal, rules_file, run_on, with_tool,
}

test "bad input is refused with its place, and nothing is printed" with scenarios {
  with_tool(() => {
    expect run_command("who bad paths") == refusal("\"bad\", line 2: {negated}")
    expect run_on("who", rules_file, "a\n\na/../b\n") == refusal("\"stdin\", line 3: {odd_segment}")
    expect run_command("who rules missing") == refusal(`"missing": no such file or folder`)
    expect run_command("who").exit_code == 2
  })
}

test "a list's lines are counted from 1, empty ones included" with scenarios {
  with_tool(() => {
    expect_refused("* @all\n", "docs/\na\n", "list", 1, not_a_file)
    expect_refused("* @all\n", "a\r\n\r\n\"b\\q\"\n/c\n", "list", 3, bad_quoting)
  })
}

test "a list that's named but missing isn't read from standard input instead" with scenarios {
  with_tool(
    () => for command in commands {
      expect run_command("{command} rules missing", input: "a\n")
        == refusal(`"missing": no such file or folder`)
    }
  )
}

test "the first invalid line is reported, and in it a NUL, then a CR" with scenarios {
  with_tool(() => {
    expect_refused("* @all\n*.js @web # old\0\n!vendor @x\n", "/a.js\n", "rules", 2, nul_in_rules)
    expect_refused("!a\r @x\0", plain_list, "rules", 1, nul_in_rules)
    expect_refused("!a\r @x\n\0", plain_list, "rules", 1, lone_cr)
    expect_refused("!a @x\n\0", "\0", "rules", 1, negated)
    expect_refused(plain_rules, "a.js\n/b\rc\0\n", "list", 2, nul_in_list)
    expect_refused(plain_rules, "/b\rc\n\0", "list", 1, lone_cr)
    expect_refused(plain_rules, "b//c\n\0", "list", 1, odd_segment)
  })
}

// ASCII text in UTF-16, with the line ends of Windows.
fn utf16(text: Str) -> List<u8> { text.replace("\n", "\r\n").bytes.flat_map(byte => [byte, 0]) }

test "a file in UTF-16 is refused" with scenarios {
  with_tool(
    () => for mark in [List<u8>(), [0xff, 0xfe]] {
      expect_refused(mark + utf16(plain_rules), plain_list, "rules", 1, nul_in_rules)
      expect_refused(plain_rules, mark + utf16(plain_list), "list", 1, nul_in_list)
    }
  )
}

test "a list from git ls-files -z is refused" with scenarios {
  with_tool(() => expect_refused(plain_rules, "a.js\0docs/x.md\0b.c\0", "list", 1, nul_in_list))
}

test "a line that ends in a lone CR is refused, even the last" with scenarios {
  with_tool(() => {
    expect_refused("* @all\r*.js @web\r/docs/ @writers\r", plain_list, "rules", 1, lone_cr)
    expect_refused("# Who reviews what\r* @all\r*.js @web\r", plain_list, "rules", 1, lone_cr)
    expect_refused("* @all\r\n\r", plain_list, "rules", 2, lone_cr)
    expect_refused(plain_rules, "a.js\rdocs/x.md\rb.c\r", "list", 1, lone_cr)
    expect_refused(plain_rules, "b.c\r\n\r\na.js\r", "list", 3, lone_cr)
  })
}

test "a comment, quotes or a backslash don't hide a NUL or a CR" with scenarios {
  with_tool(() => {
    for line in ["# a\0", "a\\\0b @x"] { expect_refused(line, "a", "rules", 1, nul_in_rules) }
    for line in ["a @x # a\rb", "a\\\rb @x"] { expect_refused(line, "a", "rules", 1, lone_cr) }
    for line in ["\"a\0b\"", "\"a\\\0\""] { expect_refused("", line, "list", 1, nul_in_list) }
    for line in ["\"a\rb\"", "\"a\\\r\""] { expect_refused("", line, "list", 1, lone_cr) }
  })
}

test "joined files that each have a byte-order mark are refused" with scenarios {
  rules = "* @all\n/payments/ @pay\n"
  with_tool(() => {
    joined = "\u{feff}* @all\n\u{feff}/payments/ @pay\n"
    expect_refused(joined, "payments/x.go\n", "rules", 2, mark_in_rules)
    expect_refused(rules, "\u{feff}a.txt\n\u{feff}payments/x.go\n", "list", 2, mark_in_list)
  })
}

test "only one byte-order mark is dropped, and only at the very start" with scenarios {
  with_tool(() => {
    for rules in ["\u{feff}\u{feff}* @all", " \u{feff}* @all", "\u{feff}\t\u{feff}# a"] {
      expect_refused(rules, plain_list, "rules", 1, mark_in_rules)
    }

    expect_refused(plain_rules, "\u{feff}\u{feff}a", "list", 1, mark_in_list)
    for list in ["\n\u{feff}a", "a\n\u{feff}", "a\r\n\u{feff}\r\n", "a\n\u{feff}b//c"] {
      expect_refused(plain_rules, list, "list", 2, mark_in_list)
    }

    expect_refused("\n\u{feff}a\0", plain_list, "rules", 2, nul_in_rules)
    expect_refused(plain_rules, "\n\u{feff}a\r", "list", 2, lone_cr)
  })
}

test "a file with a merge conflict is refused" with scenarios {
  with_tool(() => {
    expect_refused(conflicted_rules, "docs/a.md\n", "rules", 2, conflict)
    for rules in ["\u{feff}<<<<<<< HEAD", " \t|||||||", "=======\r\n", ">>>>>>>\t# topic"] {
      expect_refused(rules, plain_list, "rules", 1, conflict)
    }
  })
}
