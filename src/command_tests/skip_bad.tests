// What `--skip-bad` skips, and what it still refuses.
import sim
import server/scenarios { CommandResult }
import /src/main {
  commands, conflict, conflicted_rules, dangling_escape, dot_segment, empty_segment, lone_cr,
  mark_in_rules, negated, nul_in_rules, odd_segment, plain_list, refusal, run_on, warnings,
  with_tool, without_times,
}
import /src/samples

test "a skipped line's paths go to the last remaining rule" with scenarios {
  rules = "* @all\n!vendor/ @none\n/docs/ @writers\n./docs/api/ @api\n*.go @go\n"
  list = "vendor/x.c\ndocs/api/a.md\ndocs/api/b.go\n"
  with_tool(() => {
    expect run_on("who --skip-bad", rules, list) == CommandResult {
      stdout: "vendor/x.c\t@all\ndocs/api/a.md\t@writers\ndocs/api/b.go\t@go\n",
      stderr: warnings([(2, negated), (4, dot_segment)]),
    }

    expect run_on("who", rules, list) == refusal("\"rules\", line 2: {negated}")
  })
}

test "valid rules aren't skipped" with scenarios {
  rules = "!a @x\n\\!a @bang\nb\\\nb/../c @y\n/c @z\n"
  with_tool(() => {
    for command in ["who --scan --skip-bad", "who --skip-bad --scan"] {
      expect run_on(command, rules, "!a\na\nb\nc\n") == CommandResult {
        stdout: "!a\t@bang\na\t\nb\t\nc\t@z\n",
        stderr: warnings([(1, negated), (3, dangling_escape), (4, dot_segment)]),
      }
    }

    expect run_on("who --skip-bad", "* @all\n/docs/ @writers\n", "a\ndocs/b\n")
      == CommandResult { stdout: "a\t@all\ndocs/b\t@writers\n" }
  })
}

test "a skipped line isn't a rule, and the others keep their numbers" with scenarios {
  rules = "/src/ @core\nsrc//gen/ @gen #audit:keep\n/src/api/ @api\n../tools/ @tools\n*.go @go\n"
  list = "src/a.c\nsrc/gen/b.c\nsrc/api/c.go\ntools/run.sh\n"
  stdout = "live\t1\t/src/\t2\t3\t5:1\n"
    + "shadowed\t3\t/src/api/\t0\t1\t5:1\n"
    + "live\t5\t*.go\t1\t1\t\n"
    + "uncovered\ttools/\t1\n"
    + "3 rules, 4 paths, 2 findings\n"
  stderr = warnings([(2, empty_segment), (4, dot_segment)])
  with_tool(() => {
    expect run_on("audit --skip-bad --all", rules, list)
      == CommandResult { exit_code: 1, stdout, stderr }
  })
}

test "the rules around a skipped line keep their own patterns and marks" with scenarios {
  rules = "  /a/** @x #audit:keep\n!b @x #audit:keep\n\tmy\\ file @x # audit:keep\n\n"
    + "/c @x#audit:keep\nx\\\ty #audit:keep\nd\\ #audit:keep\n/e/ @x #audit:keep\n"
  stdout = "kept\t1\t/a/**\t0\t0\t\n"
    + "unmatched\t3\tmy\\ file\t0\t0\t\n"
    + "unmatched\t5\t/c\t0\t0\t\n"
    + "kept\t6\t\"x\\\\\\ty\"\t0\t0\t\n"
    + "unmatched\t7\td\\ #audit:keep\t0\t0\t\n"
    + "live\t8\t/e/\t1\t1\t\n"
    + "6 rules, 1 path, 3 findings\n"
  with_tool(() => {
    expect run_on("audit --all --skip-bad", rules, "e/f\n")
      == CommandResult { exit_code: 1, stdout, stderr: warnings([(2, negated)]) }
  })
}

test "a rule's stray byte-order mark is skipped, and any other mark is ordinary" with scenarios {
  rules = "\u{feff}* @all\n\u{feff}# payments\n\u{feff}\n \u{feff}/payments/ @pay\n"
    + "\\\u{feff}odd @odd\n/\u{feff}dir/ @dir\n"
  list = "\u{feff}payments/x.go\n./\u{feff}odd\n\"\\357\\273\\277dir/a\"\nsrc/\u{feff}odd\n"
  stdout = "live\t1\t*\t1\t4\t5:2 6:1\n"
    + "live\t5\t\\\u{feff}odd\t2\t2\t\n"
    + "live\t6\t/\u{feff}dir/\t1\t1\t\n"
    + "3 rules, 4 paths, 0 findings\n"
  stderr = warnings([(2, mark_in_rules), (3, mark_in_rules), (4, mark_in_rules)])
  with_tool(() => {
    expect run_on("audit --all --skip-bad", rules, list) == CommandResult { stdout, stderr }
    expect run_on("who", "* \u{feff}@a #\u{feff}\n", "a\n \u{feff}b\n\"\u{feff}c\"\n").stdout
      == "a\t\u{feff}@a\n \u{feff}b\t\u{feff}@a\n\u{feff}c\t\u{feff}@a\n"
  })
}

test "only a conflict's markers are skipped, and not the lines between them" with scenarios {
  rules = conflicted_rules + "\\======= @seven\n======== @eight\n"
  stdout = "shadowed\t1\t*\t0\t3\t7:1 9:1 10:1\n"
    + "shadowed\t3\t/docs/\t0\t1\t7:1\n"
    + "shadowed\t5\t/docs/\t0\t1\t7:1\n"
    + "live\t7\t/docs/\t1\t1\t\n"
    + "live\t9\t\\=======\t1\t1\t\n"
    + "live\t10\t========\t1\t1\t\n"
    + "6 rules, 3 paths, 3 findings\n"
  stderr = warnings([(2, conflict), (4, conflict), (6, conflict), (8, conflict)])
  with_tool(() => {
    expect run_on("audit --all --skip-bad", rules, "docs/a.md\n=======\n========\n")
      == CommandResult { exit_code: 1, stdout, stderr }
  })
}

test "skipping gives the answers for a file with those lines blank" (line_count: u8)
    with scenarios {
  var rules = "", blanked = "", skipped = List<(Int, Str)>()
  for number in 1..=Int(line_count % 12) {
    pattern = samples.any_pattern()
    rest = " @{number}" + sim.one_of(["\n", "\r\n", " #audit:keep\n"])
    (line, reason) = match Sim.below(12) {
      0 => ("!{pattern}{rest}", some(negated))
      1 => ("a//{pattern}{rest}", some(empty_segment))
      2 => (" ../{pattern}{rest}", some(dot_segment))
      3 => ("{pattern}\\\n", some(dangling_escape))
      4 => (sim.one_of(["<", "|", "=", ">"]).repeat(7) + rest, some(conflict))
      5 => (" \u{feff}{pattern}{rest}", some(mark_in_rules))
      6 => ("# !{pattern}{rest}", none)
      else => ("{pattern}{rest}", none)
    }

    rules += line
    blanked += if reason is none { line } else { "\n" }
    if reason is some(why) { skipped.push((number, why)) }
  }

  list = List.filled_by(10, _ => samples.any_path()).join("\n")
  command = commands[Sim.below(commands.size)]
  with_tool(() => {
    expected = without_times(run_on(command, blanked, list))
    expect expected.stderr == ""
    expect without_times(run_on("{command} --skip-bad", rules, list))
      == CommandResult { ..expected, stderr: warnings(skipped) }
  })
}

test "warnings don't change the exit code, even if every line is skipped" with scenarios {
  with_tool(() => {
    expect run_on("audit --scan --skip-bad", "// web team\n*.js @web\n", "a.js\n")
      == CommandResult {
        stdout: "1 rule, 1 path, 0 findings\n",
        stderr: warnings([(1, empty_segment)]),
      }

    expect run_on("compare --skip-bad", "!a @x\n./b @y\n", "") == CommandResult {
      stdout: "0 rules, 0 paths, 0 differences\n",
      stderr: warnings([(1, negated), (2, dot_segment)]),
    }
  })
}

test "the warnings come before the list is read, and a bad list is still refused" with scenarios {
  with_tool(
    () => for command in commands {
      expect run_on("{command} --skip-bad", "!a @x\n* @all\n", "a\nb//c\n") == CommandResult {
        exit_code: 2,
        stderr: warnings([(1, negated)]) + "owners: \"stdin\", line 2: {odd_segment}\n",
      }
    }
  )
}

test "a NUL or a lone CR is never skipped" with scenarios {
  with_tool(
    () => for command in commands {
      for (rules, line_number, reason) in [
        ("!a @x\n* @all\n# b\0\n", 3, nul_in_rules),
        ("* @all\n!a\0 @x\n", 2, nul_in_rules),
        ("!a @x\r* @all\r", 1, lone_cr),
        ("* @all\r\r\n", 1, lone_cr),
      ] {
        expect run_on("{command} --skip-bad", rules, plain_list)
          == refusal("\"rules\", line {line_number}: {reason}")
      }
    }
  )
}
