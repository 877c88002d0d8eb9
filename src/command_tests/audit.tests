// What `audit` reports.
import sim
import server/scenarios { CommandResult, run_command }
import /src/main {
  expect_audit, expect_refused, negated, no_paths, nul_in_list, refusal, run_on, run_on_file,
  warnings, with_tool,
}
import /src/model
import /src/samples

const rotten_rules = """
  # Owners
  /payments/ @pay
  /payments/api/*.go @api
  /legacy/ @old

  build/ @release
  *.go @gophers
  /docs/ @writers
  /docs/generated/
  """

const rotten_paths: [Str] = [
  "payments/api/charge.go", "payments/api/refund.go", "payments/ledger.go", "payments/README.md",
  "build", "docs/index.md", "docs/generated/api.md", "search/index/a.py", "search/b.py",
  "tools/gen.go", "tools/run.sh", "tools/ci/lint.sh",
]

test "an audit lists the rules that win nothing, and the uncovered paths" with scenarios {
  lines = [
    "shadowed\t3\t/payments/api/*.go\t0\t2\t7:2",
    "unmatched\t4\t/legacy/\t0\t0\t",
    "unmatched\t6\tbuild/\t0\t0\t",
    "uncovered\tbuild\t1",
    "uncovered\tsearch/\t2",
    "uncovered\ttools/ci/\t1",
    "uncovered\ttools/run.sh\t1",
    "7 rules, 12 paths, 7 findings",
  ]
  with_tool(() => expect_audit("", rotten_rules, rotten_paths, 1, lines))
}

test "with --all, an audit lists every rule, and has the same findings" with scenarios {
  lines = [
    "live\t2\t/payments/\t1\t4\t7:3",
    "shadowed\t3\t/payments/api/*.go\t0\t2\t7:2",
    "unmatched\t4\t/legacy/\t0\t0\t",
    "unmatched\t6\tbuild/\t0\t0\t",
    "live\t7\t*.go\t4\t4\t",
    "live\t8\t/docs/\t1\t2\t9:1",
    "live\t9\t/docs/generated/\t1\t1\t",
    "uncovered\tbuild\t1",
    "uncovered\tsearch/\t2",
    "uncovered\ttools/ci/\t1",
    "uncovered\ttools/run.sh\t1",
    "7 rules, 12 paths, 7 findings",
  ]
  with_tool(() => expect_audit("--all", rotten_rules, rotten_paths, 1, lines))
}

test "an audit counts a path once for a rule, and gives three takers" with scenarios {
  rules = "* @all\nlib/ @x\nlib/ @x\n*.a @a\n*.b @b\n*.c @c\n*.d @d\n**/lib/**/*.d @deep\n"
  paths = ["lib/lib/x.a", "lib/x.b", "x.c", "y.c", "./x.c", "src/lib/lib/x.d", "x.d", "lib/y.b"]
  lines = [
    "shadowed\t1\t*\t0\t8\t6:3 5:2 4:1",
    "shadowed\t2\tlib/\t0\t4\t5:2 4:1 8:1",
    "shadowed\t3\tlib/\t0\t4\t5:2 4:1 8:1",
    "8 rules, 8 paths, 3 findings",
  ]
  with_tool(() => expect_audit("", rules, paths, 1, lines))
}

test "a kept rule isn't a finding" with scenarios {
  rules = "* @all #audit:keep for new files\r\n/soon/\t#audit:keep\r\n/src/ @dev #audit:keep\r\n"
  lines = [
    "kept\t1\t*\t0\t1\t3:1",
    "kept\t2\t/soon/\t0\t0\t",
    "live\t3\t/src/\t1\t1\t",
    "3 rules, 1 path, 0 findings",
  ]
  with_tool(() => expect_audit("--all", rules, ["src/a.c"], 0, lines))
}

test "only the exact mark keeps a rule, and a pattern is printed as it's written" with scenarios {
  rules = "#audit:keep\n/a @x # audit:keep\n/b @x #audit:keeps\n/c @x #later #audit:keep\n/d @x#audit:keep\nmy\\ file @x\nx\\\ty @x\n/e @x #audit:keep\n"
  lines = [
    "unmatched\t2\t/a\t0\t0\t",
    "unmatched\t3\t/b\t0\t0\t",
    "unmatched\t4\t/c\t0\t0\t",
    "unmatched\t5\t/d\t0\t0\t",
    "unmatched\t6\tmy\\ file\t0\t0\t",
    "unmatched\t7\t\"x\\\\\\ty\"\t0\t0\t",
    "uncovered\tz\t1",
    "7 rules, 1 path, 7 findings",
  ]
  with_tool(() => expect_audit("", rules, ["z"], 1, lines))
}

test "uncovered names are sorted by their bytes, before they're quoted" with scenarios {
  rules = "docs/* @writers\n"
  paths = [
    "a0", "a/x/y", "docs/api/v1/b.md", "\"z\\tz/f\"", "a", "docs/a.md", "a.txt", "a/z", "./a",
    "B/c", "\"\\303\\251/f\"",
  ]
  lines = [
    "uncovered\tB/\t1",
    "uncovered\ta\t2",
    "uncovered\ta.txt\t1",
    "uncovered\ta/\t2",
    "uncovered\ta0\t1",
    "uncovered\tdocs/api/\t1",
    "uncovered\t\"z\\tz/\"\t1",
    "uncovered\té/\t1",
    "1 rule, 11 paths, 8 findings",
  ]
  with_tool(() => expect_audit("", rules, paths, 1, lines))
}

test "only an audit's last line has commas" with scenarios {
  with_tool(() => {
    paths = List.filled(1000, "s/a"[..])
    expect_audit("", "# No rules yet\n", paths, 1, [
      "uncovered\ts/\t1000",
      "0 rules, 1,000 paths, 1 finding",
    ])
    lines = [
      "shadowed\t1000\t*\t0\t1000\t1001:1000",
      "live\t1001\ts\t1000\t1000\t",
      "2 rules, 1,000 paths, 1 finding",
    ]
    expect_audit("--all", "\n".repeat(999) + "*\ns", paths, 1, lines)
  })
}

test "audits of generated files and lists agree with the model" (rule_count: u8) with scenarios {
  rules = List.filled_by(rule_count % 16, _ => model.RuleLine {
    pattern: samples.any_pattern(),
    is_marked: Sim.below(4) == 0,
  })

  file = rules
    .map(rule => "{rule.pattern} @x{if rule.is_marked { " #audit:keep" } else { "" }}\n")
    .join("")
  paths = List.filled_by(25, _ => samples.any_path())

  all = model.audit_lines(rules, paths)
  findings = all.filter(line => not line.starts_with("live") and not line.starts_with("kept"))
  last = "{rules.size.with_noun("rule")}, 25 paths, {findings.size.with_noun("finding")}"
  with_tool(
    () => for (options, lines) in [("--all", all), ("", findings)] {
      expect_audit(
        options,
        file,
        paths.map(path => path[..]),
        u8(not findings.is_empty()),
        (lines + [last]).map(line => line[..]),
      )
    }
  )
}

test "only an audit refuses a list with no paths" with scenarios {
  (rules, list) = (each("", "* @all\n/payments/ @pay\n"), each("", "\n", "\u{feff}\n\r\n"))
  with_tool(() => {
    for command in ["audit", "audit --all --scan"] {
      expect run_on(command, rules, list) == refusal("\"stdin\": {no_paths}")
      expect run_on_file(command, rules, list) == refusal("\"list\": {no_paths}")
    }

    expect run_on("who", rules, list) == CommandResult {}
    expect run_on("compare", rules, list).exit_code == 0
  })
}

test "the ownership file's errors and warnings come before a list with no paths" with scenarios {
  with_tool(() => {
    expect run_on("audit", "!a @x\n", "") == refusal("\"rules\", line 1: {negated}")
    expect run_on("audit --skip-bad", "!a @x\n* @all\n", "") == CommandResult {
      exit_code: 2,
      stderr: warnings([(1, negated)]) + "owners: \"stdin\": {no_paths}\n",
    }
  })
}

test "an audit of bad input prints no report" with scenarios {
  with_tool(() => {
    expect_refused("/legacy/ @old\n", "a.c\nb\0.c\n", "list", 2, nul_in_list)
    expect run_command("audit rules missing") == refusal(`"missing": no such file or folder`)
  })
}
