// What `who` answers, by either matcher.
import server/scenarios { CommandResult, run_command }
import /src/main {
  expect_answers, paths_file, rules_file, run_on, run_on_file, with_tool, without_times,
}

const expected_owners = "docs/app.js\t@writers @ann\n"
  + "src/docs/app.js\t@web\n"
  + "src/build\t\n"
  + "src/build/out/app.js\t@release\n"
  + "docs/old/a.md\t\n"

test "who prints each path's owners, in the list's order" with scenarios {
  with_tool(() => {
    expect run_command("who rules paths") == CommandResult { stdout: expected_owners }
    expect run_on("who", rules_file, paths_file) == CommandResult { stdout: expected_owners }
    expect run_command("who --scan rules paths") == CommandResult { stdout: expected_owners }
    expect run_on_file("who", rules_file, "") == CommandResult {}
    expect run_on("who", "", "a") == CommandResult { stdout: "a\t\n" }
  })
}

test "anchored and directory-only rules for one name stay apart" with scenarios {
  rules = "build @any\nbuild/ @dir\n/build @root\n/out/ @out\n"
  answers = [
    ("src/build", "@any"),
    ("src/build/a.o", "@dir"),
    ("build", "@root"),
    ("build/x/build", "@root"),
    ("out", ""),
    ("out/a/b", "@out"),
    ("src/out/a", ""),
    ("Build", ""),
  ]
  with_tool(() => expect_answers(rules, answers))
}

test "the last rule wins, whether or not it needs the general index" with scenarios {
  rules = "/svc/*/api @first\n/svc/pay/ @pay\nv?.md @version\n/svc/pay/old/ @old\n"
  answers = [
    ("svc/cart/api/a.go", "@first"),
    ("svc/pay/api/a.go", "@pay"),
    ("svc/pay/api/v1.md", "@version"),
    ("svc/pay/old/v1.md", "@old"),
    ("svc/pay/vé.md", "@version"),
    ("svc/pay/v10.md", "@pay"),
    ("svc/cart/api", "@first"),
    ("svc/api/a.go", ""),
  ]
  with_tool(() => expect_answers(rules, answers))
}

test "the last rule wins among both automata and the general index" with scenarios {
  rules = "*gen*/ @gen\n*a*z* @az\ntest*/ @qa\n/lib/**/*.c @c\n"
  answers = [
    ("codegen/x.c", "@gen"),
    ("codegen/abz.c", "@az"),
    ("codegen/tests/abz.c", "@qa"),
    ("codegen/attest/abz.c", "@az"),
    ("codegen/attest/x.c", "@gen"),
    ("lib/tests/x.c", "@c"),
    ("lib/tests/x.h", "@qa"),
    ("lib/x.c/tests/y.h", "@c"),
    ("lib/test.h", ""),
  ]
  with_tool(() => expect_answers(rules, answers))
}

test "the root, escapes, double stars and odd owners are read as they're written" with scenarios {
  rules = "/ @all @all\n/vendor/\n  my\\ file\t@me  x#y # @nobody\n\\#1 \"odd\n"
    + "docs/** @docs\na/**/z @z\n"
  answers = [
    ("README", "@all @all"),
    ("vendor/x.c", ""),
    ("src/my file", "@me x#y"),
    ("#1", `"\"odd"`),
    ("docs", "@all @all"),
    ("docs/a/b", "@docs"),
    ("a/z", "@z"),
    ("a/b/c/z/d", "@z"),
    ("b/a/z", "@all @all"),
  ]
  with_tool(() => expect_answers(rules, answers))
}

test "a final star, a middle slash, three stars and brackets keep their meanings" with scenarios {
  rules = "docs/* @writers\na/***/b @stars\n/app/[id]/ @routes\n"
  answers = [
    ("docs/a.md", "@writers"),
    ("docs/api/index.md", ""),
    ("src/docs/a.md", ""),
    ("a/b", ""),
    ("a/x/b", "@stars"),
    ("a/x/y/b", ""),
    ("app/[id]/page.js", "@routes"),
    ("app/i/page.js", ""),
  ]
  with_tool(() => expect_answers(rules, answers))
}

test "a word between stars and before a slash is only found in a directory's name" with scenarios {
  rules = "* @all\n*test*/ @qa\n**/*gen*/** @gen\n*.md @docs\n"
  answers = [
    ("src/a_test.go", "@all"),
    ("src/unittests/a.go", "@qa"),
    ("test/gen.go", "@qa"),
    ("tests/codegen/x/a.go", "@gen"),
    ("agent/tests/a.go", "@gen"),
    ("test/a.md", "@docs"),
    ("te/st/a.go", "@all"),
    ("tests/a_test.go", "@qa"),
    ("latest", "@all"),
  ]
  with_tool(() => expect_answers(rules, answers))
}

test "the slips that README.md lists stay valid" with scenarios {
  rules = "* @all\n*.[ch] @c\n/pay/\u{a0}@pay\nmy file.txt @me\n/docs/ @writers\n"
  answers = [("a.c", "@all"), ("pay/x", "@all"), ("my", "file.txt @me"), (`docs\a.md`, "@all")]
  with_tool(() => expect_answers(rules, answers))
}

// The hash of `api513` happens to give the path's directory the same tag as the rule's.
test "a path is answered though a much longer rule starts as it does" with scenarios {
  start = "services/payments-gateway/src/main/java/com/examplecorp/payments"
  rest = "infrastructure/persistence/reconciliation/settlement/international/providers/"
    + "clearinghouse/notifications/serialization/deserializers/generated"
  rules = "* @all\n/{start}/{rest}/ @gen\n"
  path = "{start}/api513/A.java"
  with_tool(() => {
    expect_answers(rules, [(path[..], "@all")])
    expect without_times(run_on("compare", rules, "{path}\n"))
      == CommandResult { stdout: "2 rules, 1 path, 0 differences" }
  })
}

test "who reads lists from git, find and Windows" with scenarios {
  with_tool(() => {
    expect run_on("who", rules_file, "./docs/a\r\n\r\n\"docs/caf\\303\\251\\n\"\n").stdout
      == "docs/a\t@writers @ann\n\"docs/café\\n\"\t@writers @ann\n"
  })
}

test "CR LF line ends, and the escapes for a CR and a NUL, are still read" with scenarios {
  with_tool(() => {
    rules = "* @all\r\n*.js @web\r\n"
    list = "a.js\r\n\"b\\rc.js\"\n\"d\\000e\"\r\nf.c"
    stdout = "a.js\t@web\n\"b\\rc.js\"\t@web\n\"d\\000e\"\t@all\nf.c\t@all\n"
    expect run_on("who", rules, list) == CommandResult { stdout }
    expect run_on("who --scan", rules, list) == CommandResult { stdout }
    expect run_on("compare", rules, list).stdout.starts_with("2 rules, 4 paths, 0 diff")
  })
}
