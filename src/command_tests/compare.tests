// What `compare` reports.
import server/scenarios { CommandResult, run_command }
import /src/comparison { Outcome }
import /src/main { finish_compare, refusal, rules_file, run_on, run_on_file, with_tool }
import /src/ownership { Rule }
import /src/who_report

test "compare gives its verdict, and then the times" with scenarios {
  with_tool(() => {
    result = run_command("compare rules paths")
    expect result.exit_code == 0 and result.stderr == ""
    expect result.stdout.starts_with("4 rules, 5 paths, 0 differences\n\n")
    for name in ["scan", "compiled", "compiling"] { expect result.stdout.contains("\n{name} ") }

    expect run_on("compare", "", "a").stdout.starts_with("0 rules, 1 path, 0 diff")
    expect run_on_file("compare", rules_file, "")
      == CommandResult { stdout: "4 rules, 0 paths, 0 differences\n" }
    expect run_command("compare bad paths").exit_code == 2
  })
}

test "compare reads a list as who does" with scenarios {
  with_tool(() => {
    odd_list = "\u{feff}./docs/a\r\n\r\n\"docs/caf\\303\\251\\n\"\nb.js"
    expect run_on("compare", rules_file, odd_list).stdout.starts_with("4 rules, 3 paths, 0 diff")
    expect run_on("compare", rules_file, "a\n\n/b\n")
      == refusal(`"stdin", line 3: the path has to be relative to the repository's root`)
  })
}

fn outcome(rules: [Rule], paths: [List<u8>], winners: [Int?]) -> Outcome {
  Outcome(winners, who_report.lines(rules, paths, winners))
}

// No input makes the real matcher differ, so this stands in for a run with a broken one.
fn compare_with_wrong_answers() -> u8 {
  rules = ownership.parse("# Owners\na @ann @bo\nb\nc @ann @bo") catch _ { panic("it's valid") }
  paths = ["a", "b", "c", "d"].map(path => copy path.bytes)
  scanned = outcome(rules, paths, [0, 1, 2, none])
  compiled = outcome(rules, paths, [2, none, 2, 0])
  finish_compare(rules, paths, scanned, compiled)
}

test "every path that differs is listed, and the run fails" with scenarios {
  listing = "a\tscan: @ann @bo (line 2)\tcompiled: @ann @bo (line 4)\n"
    + "b\tscan: no owners (line 3)\tcompiled: no rule\n"
    + "d\tscan: no rule\tcompiled: @ann @bo (line 2)\n"
    + "3 rules, 4 paths, 3 differences\n"
  scenarios.run(compare_with_wrong_answers, autostart: false, () => {
    expect run_command("") == CommandResult { exit_code: 1, stdout: listing }
  })
}

// This stands in for a run whose reader cut one path and split another, and whose printer lost an
// owner, though the winning rule was right each time.
fn compare_with_wrong_lines() -> u8 {
  rules = ownership.parse("* @ann @bo") catch _ { panic("it's valid") }
  paths = ["ab", "c", "d", "ef"].map(path => copy path.bytes)
  compiled =
    Outcome([0, 0, 0, 0, 0], "a\t@ann @bo\nc\t@ann\nd\t@ann @bo\ne\t@ann @bo\nf\t@ann @bo\n")
  finish_compare(rules, paths, outcome(rules, paths, [0, 0, 0, 0]), compiled)
}

test "a line that who would print wrongly is a difference too" with scenarios {
  listing = [
    ["ab", `scan: "ab\t@ann @bo\n"`, `compiled: "a\t@ann @bo\n"`].join("\t"),
    ["c", `scan: "c\t@ann @bo\n"`, `compiled: "c\t@ann\n"`].join("\t"),
    ["ef", `scan: "ef\t@ann @bo\n"`, `compiled: "e\t@ann @bo\n"`].join("\t"),
    "no path\tscan: no answer\tcompiled: @ann @bo (line 1)",
    "1 rule, 4 paths, 4 differences\n",
  ].join("\n")
  scenarios.run(compare_with_wrong_lines, autostart: false, () => {
    expect run_command("") == CommandResult { exit_code: 1, stdout: listing }
  })
}
