// These tests run the real main on a simulated machine.
import sim
import server/scenarios { CommandResult, run_command, start_command }
import ./model
import ./samples

const rules_file = """
  # The last match wins.
  *.js      @web
  /docs/    @writers @ann
  build/    @release
  /docs/old
  """

const paths_file = """
  docs/app.js
  src/docs/app.js
  src/build
  src/build/out/app.js
  docs/old/a.md
  """

const expected_owners = "docs/app.js\t@writers @ann\n"
  + "src/docs/app.js\t@web\n"
  + "src/build\t\n"
  + "src/build/out/app.js\t@release\n"
  + "docs/old/a.md\t\n"

const plain_rules = "* @all\n*.js @web\n/docs/ @writers\n"
const plain_list = "a.js\ndocs/x.md\nb.c\n"

// Each way to run a command that reads both inputs.
const commands: [Str] = ["who", "who --scan", "compare", "audit", "audit --all --scan"]

// The messages about either input.
const lone_cr = "the line has a CR that isn't followed by an LF"

// Those about the ownership file.
const nul_in_rules = "the line has a NUL byte, so the file may be in UTF-16"
const mark_in_rules = "the line starts with a byte-order mark, so two files may have been joined"
const conflict = "the line is a merge conflict's marker"
const negated = "a pattern can't be negated with !"
const empty_segment = "the pattern has two slashes in a row"
const dot_segment = "a pattern can't have . or .. as a segment"
const dangling_escape = "a backslash in the pattern escapes nothing"

// Those about the list.
const nul_in_list = "the line has a NUL byte, so the list may be in UTF-16, or made with -z"
const mark_in_list = "the line starts with a byte-order mark, so two lists may have been joined"
const odd_segment = "the path has a segment that's empty, . or .."
const no_paths = "the list has no paths, so there's nothing to audit"

fn with_tool(scene: fn()) {
  files = [("rules", rules_file), ("paths", paths_file), ("bad", "a @x\n!b @y\n")]
  scenarios.run(main, autostart: false, files: files.map(x => (x.0, x.1.bytes)), scene)
}

// Runs a command with the rules in the file `rules`, and the list in a pipe.
fn run_on(command: Str, rules: [u8], list: [u8]) -> CommandResult {
  scenarios.write_file("rules", rules)
  run_command("{command} rules", input: list)
}

// The same, with the list in the file `list`.
fn run_on_file(command: Str, rules: [u8], list: [u8]) -> CommandResult {
  scenarios.write_file("rules", rules)
  scenarios.write_file("list", list)
  run_command("{command} rules list")
}

fn refusal(message: Str) -> CommandResult {
  CommandResult { exit_code: 2, stderr: "owners: {message}\n" }
}

fn warnings(skipped: [(Int, Str)]) -> Text {
  skipped.map(((line, reason)) => "owners: \"rules\", line {line}: skipped: {reason}\n").join("")
}

// The times that `compare` prints after a blank line differ from run to run.
fn without_times(result: CommandResult) -> CommandResult {
  CommandResult { ..result, stdout: result.stdout.cut_text("\n\n").0 }
}

// Tries `who` with both matchers. Each answer is a path and its owners.
fn expect_answers(rules: Str, answers: [(Str, Str)]) {
  list = answers.map(((path, _)) => "{path}\n").join("")
  stdout = answers.map(((path, owners)) => "{path}\t{owners}\n").join("")
  for command in ["who", "who --scan"] {
    expect run_on(command, rules, list) == CommandResult { stdout }
  }
}

// Tries each command, with the list in a file and in a pipe. `source` is "rules" or "list".
fn expect_refused(rules: [u8], list: [u8], source: Str, line_number: Int, message: Str) {
  piped_source = if source == "list" { "stdin" } else { source }
  for command in commands {
    expect run_on_file(command, rules, list)
      == refusal("\"{source}\", line {line_number}: {message}")
    expect run_on(command, rules, list)
      == refusal("\"{piped_source}\", line {line_number}: {message}")
  }
}

// Tries both ways to match, with the list in a file, and backward in a pipe.
fn expect_audit(options: Str, rules: Str, paths: [Str], exit_code: u8, lines: [Str]) {
  expected = CommandResult { exit_code, stdout: lines.map(line => "{line}\n").join("") }
  for command in ["audit {options}", "audit {options} --scan"] {
    expect run_on_file(command, rules, paths.join("\n")) == expected
    expect run_on(command, rules, paths.reversed().join("\n")) == expected
  }
}

test "who prints each path's owners, in the list's order" with scenarios {
  with_tool(() => {
    expect run_command("who rules paths") == CommandResult { stdout: expected_owners }
    expect run_on("who", rules_file, paths_file) == CommandResult { stdout: expected_owners }
    expect run_command("who --scan rules paths") == CommandResult { stdout: expected_owners }
    expect run_on_file("who", rules_file, "") == CommandResult {}
    expect run_on("who", "", "a") == CommandResult { stdout: "a\t\n" }
  })
}

test "a final star, a middle slash, three stars and brackets keep their meanings" with scenarios {
  rules = "docs/* @writers\na/***/b @stars\n/app/[id]/ @routes\n"
  answers = [
    ("docs/a.md", "@writers"),
    ("docs/api/index.md", ""),
    ("src/docs/a.md", ""),
    ("a/b", ""),
    ("a/x/b", "@stars"),
    ("a/x/y/b", ""),
    ("app/[id]/page.js", "@routes"),
    ("app/i/page.js", ""),
  ]
  with_tool(() => expect_answers(rules, answers))
}

test "who reads lists from git, find and Windows" with scenarios {
  with_tool(() => {
    expect run_on("who", rules_file, "./docs/a\r\n\r\n\"docs/caf\\303\\251\\n\"\n").stdout
      == "docs/a\t@writers @ann\n\"docs/café\\n\"\t@writers @ann\n"
  })
}

test "bad input is refused with its place, and nothing is printed" with scenarios {
  with_tool(() => {
    expect run_command("who bad paths") == refusal("\"bad\", line 2: {negated}")
    expect run_on("who", rules_file, "a\n\na/../b\n") == refusal("\"stdin\", line 3: {odd_segment}")
    expect run_command("who rules missing") == refusal(`"missing": no such file or folder`)
    expect run_command("who").exit_code == 2
  })
}

test "each command's help is printed whole" with scenarios {
  with_tool(
    () => for (request, usage) in [
      ("--help", "COMMAND"),
      ("who --help", "who [options] RULES [PATHS]"),
      ("help compare", "compare [options] RULES [PATHS]"),
      ("audit --help", "audit [options] RULES [PATHS]"),
    ] {
      result = run_command(request)
      expect result.exit_code == 0 and result.stderr == ""
      expect result.stdout.starts_with("usage: owners {usage}\n")
      expect result.stdout.ends_with("\n  -h, --help\n")
    }
  )
}

test "a reader that goes away ends the tool with 141" with scenarios {
  with_tool(() => {
    process = start_command(each("who rules paths", "audit rules paths"))
    process.close_output()
    expect process.wait_for_exit(1m) == 141
  })
}

test "compare gives its verdict, and then the times" with scenarios {
  with_tool(() => {
    result = run_command("compare rules paths")
    expect result.exit_code == 0 and result.stderr == ""
    expect result.stdout.starts_with("4 rules, 5 paths, 0 differences\n\n")
    for name in ["scan", "compiled", "compiling"] { expect result.stdout.contains("\n{name} ") }

    expect run_on("compare", "", "a").stdout.starts_with("0 rules, 1 path, 0 diff")
    expect run_on_file("compare", rules_file, "")
      == CommandResult { stdout: "4 rules, 0 paths, 0 differences\n" }
    expect run_command("compare bad paths").exit_code == 2
  })
}

// No input makes the real matcher differ, so this stands in for a run with a broken one.
fn compare_with_wrong_answers() -> u8 {
  rules = ownership.parse("# Owners\na @ann @bo\nb\nc @ann @bo") catch _ { panic("it's valid") }
  paths = ["a", "b", "c", "d"].map(path => copy path.bytes)
  scanned = outcome(rules, paths, [0, 1, 2, none])
  compiled = outcome(rules, paths, [2, none, 2, 0])
  print_agreement(rules, paths, scanned, compiled) catch _ { exit_trouble }
}

fn outcome(rules: [Rule], paths: [List<u8>], winners: [Int?]) -> Outcome {
  Outcome(winners, who_report.lines(rules, paths, winners))
}

test "every path that differs is listed, and the run fails" with scenarios {
  listing = "a\tscan: @ann @bo (line 2)\tcompiled: @ann @bo (line 4)\n"
    + "b\tscan: no owners (line 3)\tcompiled: no rule\n"
    + "d\tscan: no rule\tcompiled: @ann @bo (line 2)\n"
    + "3 rules, 4 paths, 3 differences\n"
  scenarios.run(compare_with_wrong_answers, autostart: false, () => {
    expect run_command("") == CommandResult { exit_code: 1, stdout: listing }
  })
}

// This stands in for a run whose reader cut one path and split another, and whose printer lost an
// owner, though the winning rule was right each time.
fn compare_with_wrong_lines() -> u8 {
  rules = ownership.parse("* @ann @bo") catch _ { panic("it's valid") }
  paths = ["ab", "c", "d", "ef"].map(path => copy path.bytes)
  compiled =
    Outcome([0, 0, 0, 0, 0], "a\t@ann @bo\nc\t@ann\nd\t@ann @bo\ne\t@ann @bo\nf\t@ann @bo\n")
  print_agreement(rules, paths, outcome(rules, paths, [0, 0, 0, 0]), compiled) catch _ {
    exit_trouble
  }
}

test "a line that who would print wrongly is a difference too" with scenarios {
  listing = [
    ["ab", `scan: "ab\t@ann @bo\n"`, `compiled: "a\t@ann @bo\n"`].join("\t"),
    ["c", `scan: "c\t@ann @bo\n"`, `compiled: "c\t@ann\n"`].join("\t"),
    ["ef", `scan: "ef\t@ann @bo\n"`, `compiled: "e\t@ann @bo\n"`].join("\t"),
    "no path\tscan: no answer\tcompiled: @ann @bo (line 1)",
    "1 rule, 4 paths, 4 differences\n",
  ].join("\n")
  scenarios.run(compare_with_wrong_lines, autostart: false, () => {
    expect run_command("") == CommandResult { exit_code: 1, stdout: listing }
  })
}

test "compare reads a list as who does" with scenarios {
  with_tool(() => {
    odd_list = "\u{feff}./docs/a\r\n\r\n\"docs/caf\\303\\251\\n\"\nb.js"
    expect run_on("compare", rules_file, odd_list).stdout.starts_with("4 rules, 3 paths, 0 diff")
    expect run_on("compare", rules_file, "a\n\n/b\n")
      == refusal(`"stdin", line 3: the path has to be relative to the repository's root`)
  })
}

// ASCII text in UTF-16, with the line ends of Windows.
fn utf16(text: Str) -> List<u8> { text.replace("\n", "\r\n").bytes.flat_map(byte => [byte, 0]) }

test "a file in UTF-16 is refused" with scenarios {
  with_tool(
    () => for mark in [List<u8>(), [0xff, 0xfe]] {
      expect_refused(mark + utf16(plain_rules), plain_list, "rules", 1, nul_in_rules)
      expect_refused(plain_rules, mark + utf16(plain_list), "list", 1, nul_in_list)
    }
  )
}

test "a list from git ls-files -z is refused" with scenarios {
  with_tool(() => expect_refused(plain_rules, "a.js\0docs/x.md\0b.c\0", "list", 1, nul_in_list))
}

test "a line that ends in a lone CR is refused, even the last" with scenarios {
  with_tool(() => {
    expect_refused("* @all\r*.js @web\r/docs/ @writers\r", plain_list, "rules", 1, lone_cr)
    expect_refused("# Who reviews what\r* @all\r*.js @web\r", plain_list, "rules", 1, lone_cr)
    expect_refused("* @all\r\n\r", plain_list, "rules", 2, lone_cr)
    expect_refused(plain_rules, "a.js\rdocs/x.md\rb.c\r", "list", 1, lone_cr)
    expect_refused(plain_rules, "b.c\r\n\r\na.js\r", "list", 3, lone_cr)
  })
}

test "a comment, quotes or a backslash don't hide a NUL or a CR" with scenarios {
  with_tool(() => {
    for line in ["# a\0", "a\\\0b @x"] { expect_refused(line, "a", "rules", 1, nul_in_rules) }
    for line in ["a @x # a\rb", "a\\\rb @x"] { expect_refused(line, "a", "rules", 1, lone_cr) }
    for line in ["\"a\0b\"", "\"a\\\0\""] { expect_refused("", line, "list", 1, nul_in_list) }
    for line in ["\"a\rb\"", "\"a\\\r\""] { expect_refused("", line, "list", 1, lone_cr) }
  })
}

test "the first invalid line is reported, and in it a NUL, then a CR" with scenarios {
  with_tool(() => {
    expect_refused("* @all\n*.js @web # old\0\n!vendor @x\n", "/a.js\n", "rules", 2, nul_in_rules)
    expect_refused("!a\r @x\0", plain_list, "rules", 1, nul_in_rules)
    expect_refused("!a\r @x\n\0", plain_list, "rules", 1, lone_cr)
    expect_refused("!a @x\n\0", "\0", "rules", 1, negated)
    expect_refused(plain_rules, "a.js\n/b\rc\0\n", "list", 2, nul_in_list)
    expect_refused(plain_rules, "/b\rc\n\0", "list", 1, lone_cr)
    expect_refused(plain_rules, "b//c\n\0", "list", 1, odd_segment)
  })
}

test "CR LF line ends, and the escapes for a CR and a NUL, are still read" with scenarios {
  with_tool(() => {
    rules = "* @all\r\n*.js @web\r\n"
    list = "a.js\r\n\"b\\rc.js\"\n\"d\\000e\"\r\nf.c"
    stdout = "a.js\t@web\n\"b\\rc.js\"\t@web\n\"d\\000e\"\t@all\nf.c\t@all\n"
    expect run_on("who", rules, list) == CommandResult { stdout }
    expect run_on("who --scan", rules, list) == CommandResult { stdout }
    expect run_on("compare", rules, list).stdout.starts_with("2 rules, 4 paths, 0 diff")
  })
}

const rotten_rules = """
  # Owners
  /payments/ @pay
  /payments/api/*.go @api
  /legacy/ @old

  build/ @release
  *.go @gophers
  /docs/ @writers
  /docs/generated/
  """

const rotten_paths: [Str] = [
  "payments/api/charge.go", "payments/api/refund.go", "payments/ledger.go", "payments/README.md",
  "build", "docs/index.md", "docs/generated/api.md", "search/index/a.py", "search/b.py",
  "tools/gen.go", "tools/run.sh", "tools/ci/lint.sh",
]

test "an audit lists the rules that win nothing, and the uncovered paths" with scenarios {
  lines = [
    "shadowed\t3\t/payments/api/*.go\t0\t2\t7:2",
    "unmatched\t4\t/legacy/\t0\t0\t",
    "unmatched\t6\tbuild/\t0\t0\t",
    "uncovered\tbuild\t1",
    "uncovered\tsearch/\t2",
    "uncovered\ttools/ci/\t1",
    "uncovered\ttools/run.sh\t1",
    "7 rules, 12 paths, 7 findings",
  ]
  with_tool(() => expect_audit("", rotten_rules, rotten_paths, 1, lines))
}

test "with --all, an audit lists every rule, and has the same findings" with scenarios {
  lines = [
    "live\t2\t/payments/\t1\t4\t7:3",
    "shadowed\t3\t/payments/api/*.go\t0\t2\t7:2",
    "unmatched\t4\t/legacy/\t0\t0\t",
    "unmatched\t6\tbuild/\t0\t0\t",
    "live\t7\t*.go\t4\t4\t",
    "live\t8\t/docs/\t1\t2\t9:1",
    "live\t9\t/docs/generated/\t1\t1\t",
    "uncovered\tbuild\t1",
    "uncovered\tsearch/\t2",
    "uncovered\ttools/ci/\t1",
    "uncovered\ttools/run.sh\t1",
    "7 rules, 12 paths, 7 findings",
  ]
  with_tool(() => expect_audit("--all", rotten_rules, rotten_paths, 1, lines))
}

test "an audit counts a path once for a rule, and gives three takers" with scenarios {
  rules = "* @all\nlib/ @x\nlib/ @x\n*.a @a\n*.b @b\n*.c @c\n*.d @d\n**/lib/**/*.d @deep\n"
  paths = ["lib/lib/x.a", "lib/x.b", "x.c", "y.c", "./x.c", "src/lib/lib/x.d", "x.d", "lib/y.b"]
  lines = [
    "shadowed\t1\t*\t0\t8\t6:3 5:2 4:1",
    "shadowed\t2\tlib/\t0\t4\t5:2 4:1 8:1",
    "shadowed\t3\tlib/\t0\t4\t5:2 4:1 8:1",
    "8 rules, 8 paths, 3 findings",
  ]
  with_tool(() => expect_audit("", rules, paths, 1, lines))
}

test "a kept rule isn't a finding" with scenarios {
  rules = "* @all #audit:keep for new files\r\n/soon/\t#audit:keep\r\n/src/ @dev #audit:keep\r\n"
  lines = [
    "kept\t1\t*\t0\t1\t3:1",
    "kept\t2\t/soon/\t0\t0\t",
    "live\t3\t/src/\t1\t1\t",
    "3 rules, 1 path, 0 findings",
  ]
  with_tool(() => expect_audit("--all", rules, ["src/a.c"], 0, lines))
}

test "only the exact mark keeps a rule, and a pattern is printed as it's written" with scenarios {
  rules = "#audit:keep\n/a @x # audit:keep\n/b @x #audit:keeps\n/c @x #later #audit:keep\n/d @x#audit:keep\nmy\\ file @x\nx\\\ty @x\n/e @x #audit:keep\n"
  lines = [
    "unmatched\t2\t/a\t0\t0\t",
    "unmatched\t3\t/b\t0\t0\t",
    "unmatched\t4\t/c\t0\t0\t",
    "unmatched\t5\t/d\t0\t0\t",
    "unmatched\t6\tmy\\ file\t0\t0\t",
    "unmatched\t7\t\"x\\\\\\ty\"\t0\t0\t",
    "uncovered\tz\t1",
    "7 rules, 1 path, 7 findings",
  ]
  with_tool(() => expect_audit("", rules, ["z"], 1, lines))
}

test "uncovered names are sorted by their bytes, before they're quoted" with scenarios {
  rules = "docs/* @writers\n"
  paths = [
    "a0", "a/x/y", "docs/api/v1/b.md", "\"z\\tz/f\"", "a", "docs/a.md", "a.txt", "a/z", "./a",
    "B/c", "\"\\303\\251/f\"",
  ]
  lines = [
    "uncovered\tB/\t1",
    "uncovered\ta\t2",
    "uncovered\ta.txt\t1",
    "uncovered\ta/\t2",
    "uncovered\ta0\t1",
    "uncovered\tdocs/api/\t1",
    "uncovered\t\"z\\tz/\"\t1",
    "uncovered\té/\t1",
    "1 rule, 11 paths, 8 findings",
  ]
  with_tool(() => expect_audit("", rules, paths, 1, lines))
}

test "only an audit's last line has commas" with scenarios {
  with_tool(() => {
    paths = List.filled(1000, "s/a"[..])
    expect_audit("", "# No rules yet\n", paths, 1, [
      "uncovered\ts/\t1000",
      "0 rules, 1,000 paths, 1 finding",
    ])
    lines = [
      "shadowed\t1000\t*\t0\t1000\t1001:1000",
      "live\t1001\ts\t1000\t1000\t",
      "2 rules, 1,000 paths, 1 finding",
    ]
    expect_audit("--all", "\n".repeat(999) + "*\ns", paths, 1, lines)
  })
}

test "only an audit refuses a list with no paths" with scenarios {
  (rules, list) = (each("", "* @all\n/payments/ @pay\n"), each("", "\n", "\u{feff}\n\r\n"))
  with_tool(() => {
    for command in ["audit", "audit --all --scan"] {
      expect run_on(command, rules, list) == refusal("\"stdin\": {no_paths}")
      expect run_on_file(command, rules, list) == refusal("\"list\": {no_paths}")
    }

    expect run_on("who", rules, list) == CommandResult {}
    expect run_on("compare", rules, list).exit_code == 0
  })
}

test "the ownership file's errors and warnings come before a list with no paths" with scenarios {
  with_tool(() => {
    expect run_on("audit", "!a @x\n", "") == refusal("\"rules\", line 1: {negated}")
    expect run_on("audit --skip-bad", "!a @x\n* @all\n", "") == CommandResult {
      exit_code: 2,
      stderr: warnings([(1, negated)]) + "owners: \"stdin\": {no_paths}\n",
    }
  })
}

test "an audit of bad input prints no report" with scenarios {
  with_tool(() => {
    expect_refused("/legacy/ @old\n", "a.c\nb\0.c\n", "list", 2, nul_in_list)
    expect run_command("audit rules missing") == refusal(`"missing": no such file or folder`)
  })
}

test "audits of generated files and lists agree with the model" (rule_count: u8) with scenarios {
  rules = List.filled_by(rule_count % 16, _ => model.RuleLine {
    pattern: samples.any_pattern(),
    is_marked: Sim.below(4) == 0,
  })

  file = rules
    .map(rule => "{rule.pattern} @x{if rule.is_marked { " #audit:keep" } else { "" }}\n")
    .join("")
  paths = List.filled_by(25, _ => samples.any_path())

  all = model.audit_lines(rules, paths)
  findings = all.filter(line => not line.starts_with("live") and not line.starts_with("kept"))
  last = "{rules.size.with_noun("rule")}, 25 paths, {findings.size.with_noun("finding")}"
  with_tool(
    () => for (options, lines) in [("--all", all), ("", findings)] {
      expect_audit(
        options,
        file,
        paths.map(path => path[..]),
        u8(not findings.is_empty()),
        (lines + [last]).map(line => line[..]),
      )
    }
  )
}

test "a skipped line's paths go to the last remaining rule" with scenarios {
  rules = "* @all\n!vendor/ @none\n/docs/ @writers\n./docs/api/ @api\n*.go @go\n"
  list = "vendor/x.c\ndocs/api/a.md\ndocs/api/b.go\n"
  with_tool(() => {
    expect run_on("who --skip-bad", rules, list) == CommandResult {
      stdout: "vendor/x.c\t@all\ndocs/api/a.md\t@writers\ndocs/api/b.go\t@go\n",
      stderr: warnings([(2, negated), (4, dot_segment)]),
    }

    expect run_on("who", rules, list) == refusal("\"rules\", line 2: {negated}")
  })
}

test "valid rules aren't skipped" with scenarios {
  rules = "!a @x\n\\!a @bang\nb\\\nb/../c @y\n/c @z\n"
  with_tool(() => {
    for command in ["who --scan --skip-bad", "who --skip-bad --scan"] {
      expect run_on(command, rules, "!a\na\nb\nc\n") == CommandResult {
        stdout: "!a\t@bang\na\t\nb\t\nc\t@z\n",
        stderr: warnings([(1, negated), (3, dangling_escape), (4, dot_segment)]),
      }
    }

    expect run_on("who --skip-bad", "* @all\n/docs/ @writers\n", "a\ndocs/b\n")
      == CommandResult { stdout: "a\t@all\ndocs/b\t@writers\n" }
  })
}

test "a skipped line isn't a rule, and the others keep their numbers" with scenarios {
  rules = "/src/ @core\nsrc//gen/ @gen #audit:keep\n/src/api/ @api\n../tools/ @tools\n*.go @go\n"
  list = "src/a.c\nsrc/gen/b.c\nsrc/api/c.go\ntools/run.sh\n"
  stdout = "live\t1\t/src/\t2\t3\t5:1\n"
    + "shadowed\t3\t/src/api/\t0\t1\t5:1\n"
    + "live\t5\t*.go\t1\t1\t\n"
    + "uncovered\ttools/\t1\n"
    + "3 rules, 4 paths, 2 findings\n"
  stderr = warnings([(2, empty_segment), (4, dot_segment)])
  with_tool(() => {
    expect run_on("audit --skip-bad --all", rules, list)
      == CommandResult { exit_code: 1, stdout, stderr }
  })
}

test "warnings don't change the exit code, even if every line is skipped" with scenarios {
  with_tool(() => {
    expect run_on("audit --scan --skip-bad", "// web team\n*.js @web\n", "a.js\n")
      == CommandResult {
        stdout: "1 rule, 1 path, 0 findings\n",
        stderr: warnings([(1, empty_segment)]),
      }

    expect run_on("compare --skip-bad", "!a @x\n./b @y\n", "") == CommandResult {
      stdout: "0 rules, 0 paths, 0 differences\n",
      stderr: warnings([(1, negated), (2, dot_segment)]),
    }
  })
}

test "the warnings come before the list is read, and a bad list is still refused" with scenarios {
  with_tool(
    () => for command in commands {
      expect run_on("{command} --skip-bad", "!a @x\n* @all\n", "a\nb//c\n") == CommandResult {
        exit_code: 2,
        stderr: warnings([(1, negated)]) + "owners: \"stdin\", line 2: {odd_segment}\n",
      }
    }
  )
}

test "a NUL or a lone CR is never skipped" with scenarios {
  with_tool(
    () => for command in commands {
      for (rules, line_number, reason) in [
        ("!a @x\n* @all\n# b\0\n", 3, nul_in_rules),
        ("* @all\n!a\0 @x\n", 2, nul_in_rules),
        ("!a @x\r* @all\r", 1, lone_cr),
        ("* @all\r\r\n", 1, lone_cr),
      ] {
        expect run_on("{command} --skip-bad", rules, plain_list)
          == refusal("\"rules\", line {line_number}: {reason}")
      }
    }
  )
}

test "each command's help gives --skip-bad" with scenarios {
  with_tool(
    () => for command in ["who", "compare", "audit"] {
      expect run_command("{command} --help").stdout.contains("\n  --skip-bad  skip ")
    }
  )
}

test "skipping gives the answers for a file with those lines blank" (line_count: u8)
    with scenarios {
  var rules = "", blanked = "", skipped = List<(Int, Str)>()
  for number in 1..=Int(line_count % 12) {
    pattern = samples.any_pattern()
    rest = " @{number}" + sim.one_of(["\n", "\r\n", " #audit:keep\n"])
    (line, reason) = match Sim.below(12) {
      0 => ("!{pattern}{rest}", some(negated))
      1 => ("a//{pattern}{rest}", some(empty_segment))
      2 => (" ../{pattern}{rest}", some(dot_segment))
      3 => ("{pattern}\\\n", some(dangling_escape))
      4 => (sim.one_of(["<", "|", "=", ">"]).repeat(7) + rest, some(conflict))
      5 => (" \u{feff}{pattern}{rest}", some(mark_in_rules))
      6 => ("# !{pattern}{rest}", none)
      else => ("{pattern}{rest}", none)
    }

    rules += line
    blanked += if reason is none { line } else { "\n" }
    if reason is some(why) { skipped.push((number, why)) }
  }

  list = List.filled_by(10, _ => samples.any_path()).join("\n")
  command = commands[Sim.below(commands.size)]
  with_tool(() => {
    expected = without_times(run_on(command, blanked, list))
    expect expected.stderr == ""
    expect without_times(run_on("{command} --skip-bad", rules, list))
      == CommandResult { ..expected, stderr: warnings(skipped) }
  })
}

// The hash of `api513` happens to give the path's directory the same tag as the rule's.
test "a path is answered though a much longer rule starts as it does" with scenarios {
  start = "services/payments-gateway/src/main/java/com/examplecorp/payments"
  rest = "infrastructure/persistence/reconciliation/settlement/international/providers/"
    + "clearinghouse/notifications/serialization/deserializers/generated"
  rules = "* @all\n/{start}/{rest}/ @gen\n"
  path = "{start}/api513/A.java"
  with_tool(() => {
    expect_answers(rules, [(path[..], "@all")])
    expect without_times(run_on("compare", rules, "{path}\n"))
      == CommandResult { stdout: "2 rules, 1 path, 0 differences" }
  })
}

test "joined files that each have a byte-order mark are refused" with scenarios {
  rules = "* @all\n/payments/ @pay\n"
  with_tool(() => {
    joined = "\u{feff}* @all\n\u{feff}/payments/ @pay\n"
    expect_refused(joined, "payments/x.go\n", "rules", 2, mark_in_rules)
    expect_refused(rules, "\u{feff}a.txt\n\u{feff}payments/x.go\n", "list", 2, mark_in_list)
  })
}

test "only one byte-order mark is dropped, and only at the very start" with scenarios {
  with_tool(() => {
    for rules in ["\u{feff}\u{feff}* @all", " \u{feff}* @all", "\u{feff}\t\u{feff}# a"] {
      expect_refused(rules, plain_list, "rules", 1, mark_in_rules)
    }

    expect_refused(plain_rules, "\u{feff}\u{feff}a", "list", 1, mark_in_list)
    for list in ["\n\u{feff}a", "a\n\u{feff}", "a\r\n\u{feff}\r\n", "a\n\u{feff}b//c"] {
      expect_refused(plain_rules, list, "list", 2, mark_in_list)
    }

    expect_refused("\n\u{feff}a\0", plain_list, "rules", 2, nul_in_rules)
    expect_refused(plain_rules, "\n\u{feff}a\r", "list", 2, lone_cr)
  })
}

test "a rule's stray byte-order mark is skipped, and any other mark is ordinary" with scenarios {
  rules = "\u{feff}* @all\n\u{feff}# payments\n\u{feff}\n \u{feff}/payments/ @pay\n"
    + "\\\u{feff}odd @odd\n/\u{feff}dir/ @dir\n"
  list = "\u{feff}payments/x.go\n./\u{feff}odd\n\"\\357\\273\\277dir/a\"\nsrc/\u{feff}odd\n"
  stdout = "live\t1\t*\t1\t4\t5:2 6:1\n"
    + "live\t5\t\\\u{feff}odd\t2\t2\t\n"
    + "live\t6\t/\u{feff}dir/\t1\t1\t\n"
    + "3 rules, 4 paths, 0 findings\n"
  stderr = warnings([(2, mark_in_rules), (3, mark_in_rules), (4, mark_in_rules)])
  with_tool(() => {
    expect run_on("audit --all --skip-bad", rules, list) == CommandResult { stdout, stderr }
    expect run_on("who", "* \u{feff}@a #\u{feff}\n", "a\n \u{feff}b\n\"\u{feff}c\"\n").stdout
      == "a\t\u{feff}@a\n \u{feff}b\t\u{feff}@a\n\u{feff}c\t\u{feff}@a\n"
  })
}

const conflicted_rules = """
  * @all
  <<<<<<< HEAD
  /docs/ @a
  ||||||| base
  /docs/ @old
  =======
  /docs/ @b
  >>>>>>> topic

  """

test "a file with a merge conflict is refused" with scenarios {
  with_tool(() => {
    expect_refused(conflicted_rules, "docs/a.md\n", "rules", 2, conflict)
    for rules in ["\u{feff}<<<<<<< HEAD", " \t|||||||", "=======\r\n", ">>>>>>>\t# topic"] {
      expect_refused(rules, plain_list, "rules", 1, conflict)
    }
  })
}

test "only a conflict's markers are skipped, and not the lines between them" with scenarios {
  rules = conflicted_rules + "\\======= @seven\n======== @eight\n"
  stdout = "shadowed\t1\t*\t0\t3\t7:1 9:1 10:1\n"
    + "shadowed\t3\t/docs/\t0\t1\t7:1\n"
    + "shadowed\t5\t/docs/\t0\t1\t7:1\n"
    + "live\t7\t/docs/\t1\t1\t\n"
    + "live\t9\t\\=======\t1\t1\t\n"
    + "live\t10\t========\t1\t1\t\n"
    + "6 rules, 3 paths, 3 findings\n"
  stderr = warnings([(2, conflict), (4, conflict), (6, conflict), (8, conflict)])
  with_tool(() => {
    expect run_on("audit --all --skip-bad", rules, "docs/a.md\n=======\n========\n")
      == CommandResult { exit_code: 1, stdout, stderr }
  })
}

test "the slips that README.md lists stay valid" with scenarios {
  rules = "* @all\n*.[ch] @c\n/pay/\u{a0}@pay\nmy file.txt @me\n/docs/ @writers\n"
  answers = [("a.c", "@all"), ("pay/x", "@all"), ("my", "file.txt @me"), (`docs\a.md`, "@all")]
  with_tool(() => expect_answers(rules, answers))
}

test "a word between stars and before a slash is only found in a directory's name" with scenarios {
  rules = "* @all\n*test*/ @qa\n**/*gen*/** @gen\n*.md @docs\n"
  answers = [
    ("src/a_test.go", "@all"),
    ("src/unittests/a.go", "@qa"),
    ("test/gen.go", "@qa"),
    ("tests/codegen/x/a.go", "@gen"),
    ("agent/tests/a.go", "@gen"),
    ("test/a.md", "@docs"),
    ("te/st/a.go", "@all"),
    ("tests/a_test.go", "@qa"),
    ("latest", "@all"),
  ]
  with_tool(() => expect_answers(rules, answers))
}
