// The helpers that run the real main on a simulated machine, and the tests of its help and its
// streams. The other tests of the commands are in command_tests/, by subject.
import server/scenarios { CommandResult, run_command, start_command }

pub const rules_file = """
  # The last match wins.
  *.js      @web
  /docs/    @writers @ann
  build/    @release
  /docs/old
  """

pub const paths_file = """
  docs/app.js
  src/docs/app.js
  src/build
  src/build/out/app.js
  docs/old/a.md
  """

pub const plain_rules = "* @all\n*.js @web\n/docs/ @writers\n"
pub const plain_list = "a.js\ndocs/x.md\nb.c\n"

pub const conflicted_rules = """
  * @all
  <<<<<<< HEAD
  /docs/ @a
  ||||||| base
  /docs/ @old
  =======
  /docs/ @b
  >>>>>>> topic

  """

// Each way to run a command that reads both inputs.
pub const commands: [Str] = ["who", "who --scan", "compare", "audit", "audit --all --scan"]

// The messages about either input.
pub const lone_cr = "the line has a CR that isn't followed by an LF"

// Those about the ownership file.
pub const nul_in_rules = "the line has a NUL byte, so the file may be in UTF-16"

pub const mark_in_rules =
  "the line starts with a byte-order mark, so two files may have been joined"

pub const conflict = "the line is a merge conflict's marker"
pub const negated = "a pattern can't be negated with !"
pub const empty_segment = "the pattern has two slashes in a row"
pub const dot_segment = "a pattern can't have . or .. as a segment"
pub const dangling_escape = "a backslash in the pattern escapes nothing"

// Those about the list.
pub const nul_in_list = "the line has a NUL byte, so the list may be in UTF-16, or made with -z"
pub const mark_in_list = "the line starts with a byte-order mark, so two lists may have been joined"
pub const odd_segment = "the path has a segment that's empty, . or .."
pub const not_a_file = "the path has to name a file, so it can't end in a slash"
pub const bad_quoting = "the path isn't quoted as git would quote it"
pub const no_paths = "the list has no paths, so there's nothing to audit"

pub fn with_tool(scene: fn()) {
  files = [("rules", rules_file), ("paths", paths_file), ("bad", "a @x\n!b @y\n")]
  scenarios.run(main, autostart: false, files: files.map(x => (x.0, x.1.bytes)), scene)
}

// Runs a command with the rules in the file `rules`, and the list in a pipe.
pub fn run_on(command: Str, rules: [u8], list: [u8]) -> CommandResult {
  scenarios.write_file("rules", rules)
  run_command("{command} rules", input: list)
}

// The same, with the list in the file `list`.
pub fn run_on_file(command: Str, rules: [u8], list: [u8]) -> CommandResult {
  scenarios.write_file("rules", rules)
  scenarios.write_file("list", list)
  run_command("{command} rules list")
}

pub fn refusal(message: Str) -> CommandResult {
  CommandResult { exit_code: 2, stderr: "owners: {message}\n" }
}

pub fn warnings(skipped: [(Int, Str)]) -> Text {
  skipped.map(((line, reason)) => "owners: \"rules\", line {line}: skipped: {reason}\n").join("")
}

// The times that `compare` prints after a blank line differ from run to run.
pub fn without_times(result: CommandResult) -> CommandResult {
  CommandResult { ..result, stdout: result.stdout.cut_text("\n\n").0 }
}

// Tries `who` with both matchers. Each answer is a path and its owners.
pub fn expect_answers(rules: Str, answers: [(Str, Str)]) {
  list = answers.map(((path, _)) => "{path}\n").join("")
  stdout = answers.map(((path, owners)) => "{path}\t{owners}\n").join("")
  for command in ["who", "who --scan"] {
    expect run_on(command, rules, list) == CommandResult { stdout }
  }
}

// Tries each command, with the list in a file and in a pipe. `source` is "rules" or "list".
pub fn expect_refused(rules: [u8], list: [u8], source: Str, line_number: Int, message: Str) {
  piped_source = if source == "list" { "stdin" } else { source }
  for command in commands {
    expect run_on_file(command, rules, list)
      == refusal("\"{source}\", line {line_number}: {message}")
    expect run_on(command, rules, list)
      == refusal("\"{piped_source}\", line {line_number}: {message}")
  }
}

// Tries both ways to match, with the list in a file, and backward in a pipe.
pub fn expect_audit(options: Str, rules: Str, paths: [Str], exit_code: u8, lines: [Str]) {
  expected = CommandResult { exit_code, stdout: lines.map(line => "{line}\n").join("") }
  for command in ["audit {options}", "audit {options} --scan"] {
    expect run_on_file(command, rules, paths.join("\n")) == expected
    expect run_on(command, rules, paths.reversed().join("\n")) == expected
  }
}

// Ends a `compare` whose two sides had these outcomes.
pub fn finish_compare(rules: [Rule], paths: [List<u8>], scanned: Outcome, compiled: Outcome) -> u8 {
  print_agreement(rules, paths, scanned, compiled) catch _ { exit_trouble }
}

test "each command's help is printed whole" with scenarios {
  with_tool(
    () => for (request, usage) in [
      ("--help", "COMMAND"),
      ("who --help", "who [options] RULES [PATHS]"),
      ("help compare", "compare [options] RULES [PATHS]"),
      ("audit --help", "audit [options] RULES [PATHS]"),
    ] {
      result = run_command(request)
      expect result.exit_code == 0 and result.stderr == ""
      expect result.stdout.starts_with("usage: owners {usage}\n")
      expect result.stdout.ends_with("\n  -h, --help\n")
    }
  )
}

test "each command's help gives --skip-bad" with scenarios {
  with_tool(
    () => for command in ["who", "compare", "audit"] {
      expect run_command("{command} --help").stdout.contains("\n  --skip-bad  skip ")
    }
  )
}

test "a reader that goes away ends the tool with 141" with scenarios {
  with_tool(() => {
    process = start_command(each("who rules paths", "audit rules paths"))
    process.close_output()
    expect process.wait_for_exit(1m) == 141
  })
}
