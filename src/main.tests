// These tests run the real main on a simulated machine.
import server/scenarios { CommandResult, run_command, start_command }

const rules_file = """
  # The last match wins.
  *.js      @web
  /docs/    @writers @ann
  build/    @release
  /docs/old
  """

const paths_file = """
  docs/app.js
  src/docs/app.js
  src/build
  src/build/out/app.js
  docs/old/a.md
  """

const expected_owners = "docs/app.js\t@writers @ann\n"
  + "src/docs/app.js\t@web\n"
  + "src/build\t\n"
  + "src/build/out/app.js\t@release\n"
  + "docs/old/a.md\t\n"

fn with_tool(scene: fn()) {
  files = [("rules", rules_file), ("paths", paths_file), ("bad", "a @x\n!b @y\n"), ("empty", "")]
  scenarios.run(main, autostart: false, files: files.map(x => (x.0, x.1.bytes)), scene)
}

fn refusal(message: Str) -> CommandResult {
  CommandResult { exit_code: 2, stderr: "owners: {message}\n" }
}

test "who prints each path's owners, in the list's order" with scenarios {
  with_tool(() => {
    expect run_command("who rules paths") == CommandResult { stdout: expected_owners }
    expect run_command("who rules", input: paths_file) == CommandResult { stdout: expected_owners }
    expect run_command("who --scan rules paths") == CommandResult { stdout: expected_owners }
    expect run_command("who rules empty") == CommandResult {}
    expect run_command("who empty", input: "a") == CommandResult { stdout: "a\t\n" }
  })
}

test "who reads lists from git, find and Windows" with scenarios {
  with_tool(() => {
    expect run_command("who rules", input: "./docs/a\r\n\r\n\"docs/caf\\303\\251\\n\"\n").stdout
      == "docs/a\t@writers @ann\n\"docs/café\\n\"\t@writers @ann\n"
  })
}

test "bad input is refused with its place, and nothing is printed" with scenarios {
  with_tool(() => {
    expect run_command("who bad paths")
      == refusal(`"bad", line 2: a pattern can't be negated with !`)
    expect run_command("who rules", input: "a\n\na/../b\n")
      == refusal(`"stdin", line 3: the path has a segment that's empty, . or ..`)
    expect run_command("who rules missing") == refusal(`"missing": no such file or folder`)
    expect run_command("who").exit_code == 2
  })
}

test "a reader that goes away ends the tool with 141" with scenarios {
  with_tool(() => {
    process = start_command("who rules paths")
    process.close_output()
    expect process.wait_for_exit(1m) == 141
  })
}

test "compare gives its verdict, and then the times" with scenarios {
  with_tool(() => {
    result = run_command("compare rules paths")
    expect result.exit_code == 0 and result.stderr == ""
    expect result.stdout.starts_with("4 rules, 5 paths, 0 differences\n\n")
    for name in ["scan", "compiled", "compiling"] { expect result.stdout.contains("\n{name} ") }

    expect run_command("compare empty", input: "a").stdout.starts_with("0 rules, 1 path, 0 diff")
    expect run_command("compare rules empty")
      == CommandResult { stdout: "4 rules, 0 paths, 0 differences\n" }
    expect run_command("compare bad paths").exit_code == 2
  })
}

// No input makes the real matcher differ, so this stands in for a run with a broken one.
fn compare_with_wrong_answers() -> u8 {
  rules = ownership.parse("# Owners\na @ann @bo\nb\nc @ann @bo") catch _ { panic("it's valid") }
  paths = ["a", "b", "c", "d"].map(path => copy path.bytes)
  scanned = outcome(rules, paths, [0, 1, 2, none])
  compiled = outcome(rules, paths, [2, none, 2, 0])
  print_agreement(rules, paths, scanned, compiled) catch _ { exit_trouble }
}

fn outcome(rules: [Rule], paths: [List<u8>], winners: [Int?]) -> Outcome {
  Outcome(winners, report.owners(rules, paths, winners))
}

test "every path that differs is listed, and the run fails" with scenarios {
  listing = "a\tscan: @ann @bo (line 2)\tcompiled: @ann @bo (line 4)\n"
    + "b\tscan: no owners (line 3)\tcompiled: no rule\n"
    + "d\tscan: no rule\tcompiled: @ann @bo (line 2)\n"
    + "3 rules, 4 paths, 3 differences\n"
  scenarios.run(compare_with_wrong_answers, autostart: false, () => {
    expect run_command("") == CommandResult { exit_code: 1, stdout: listing }
  })
}

// This stands in for a run whose reader cut one path and split another, and whose printer lost an
// owner, though the winning rule was right each time.
fn compare_with_wrong_lines() -> u8 {
  rules = ownership.parse("* @ann @bo") catch _ { panic("it's valid") }
  paths = ["ab", "c", "d", "ef"].map(path => copy path.bytes)
  compiled =
    Outcome([0, 0, 0, 0, 0], "a\t@ann @bo\nc\t@ann\nd\t@ann @bo\ne\t@ann @bo\nf\t@ann @bo\n")
  print_agreement(rules, paths, outcome(rules, paths, [0, 0, 0, 0]), compiled) catch _ {
    exit_trouble
  }
}

test "a line that who would print wrongly is a difference too" with scenarios {
  listing = [
    ["ab", `scan: "ab\t@ann @bo\n"`, `compiled: "a\t@ann @bo\n"`].join("\t"),
    ["c", `scan: "c\t@ann @bo\n"`, `compiled: "c\t@ann\n"`].join("\t"),
    ["ef", `scan: "ef\t@ann @bo\n"`, `compiled: "e\t@ann @bo\n"`].join("\t"),
    "no path\tscan: no answer\tcompiled: @ann @bo (line 1)",
    "1 rule, 4 paths, 4 differences\n",
  ].join("\n")
  scenarios.run(compare_with_wrong_lines, autostart: false, () => {
    expect run_command("") == CommandResult { exit_code: 1, stdout: listing }
  })
}

test "compare reads a list as who does" with scenarios {
  with_tool(() => {
    odd_list = "\u{feff}./docs/a\r\n\r\n\"docs/caf\\303\\251\\n\"\nb.js"
    expect run_command("compare rules", input: odd_list).stdout
      .starts_with("4 rules, 3 paths, 0 diff")
    expect run_command("compare rules", input: "a\n\n/b\n")
      == refusal(`"stdin", line 3: the path has to be relative to the repository's root`)
  })
}
