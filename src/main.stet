// The command line: reads the two inputs, and prints what the other modules work out.
import cli
import io
import ./comparison
import ./input { CheckedList }
import ./lookup { Lookup }
import ./matcher
import ./ownership { Rule }
import ./path_list
import ./report
import ./sequential
import ./spares { Spares }

// Finds who owns each path. PATHS has one on each line, and is standard input if it's left out.
type Command =
  | who(rules: cli.File, paths: cli.File?, Who)  // print the owners of each path
  // check the compiled matcher against the scan, and time both
  | compare(rules: cli.File, paths: cli.File?)

data Who {
  scan: Bool,  // use the sequential scan, and not the compiled matcher
}

Command is cli.Cli

const exit_different: u8 = 1
const exit_trouble: u8 = 2  // An input is invalid, or a read or a write failed.

type InvalidLine { source: Text, line_number: Int, message: LogLine }

InvalidLine is Shown {
  fn text(self) -> LogLine { "{@source}, line {@line_number}: {@message}" }
}

fn read_rules<T: Owned>(file: cli.File, parse: fn([u8]) -> T fails ownership.InvalidRule) -> T {
  parse(io.reader(file.path()).read_all()) catch ownership.InvalidRule(invalid) {
    fail InvalidLine {
      source: file.text(),
      line_number: invalid.line_number,
      message: invalid.problem.message,
    }
  }
}

fn check_paths(file: cli.File?) -> CheckedList {
  input.check(file?.path()) catch path_list.InvalidPath(invalid) {
    fail InvalidLine {
      source: file?.text() else "stdin",
      line_number: invalid.line + 1,
      message: invalid.problem.message,
    }
  }
}

fn read_paths(file: cli.File?) -> List<List<u8>> {
  check_paths(file)
    .fold(List<List<u8>>(), paths => paths.paths(), (edit all, take more) => all.append(more))
}

// A reader that stops early, as `head` does, ends the program quietly.
fn print(bytes: [u8]) { io.with_stdout(add => add(bytes)) }

locked port Outputs = Spares

fn who(compiled: Lookup, take list: CheckedList) -> u8 {
  with Outputs = Spares() {
    list.fold(
      (),
      batch => compiled.answer(batch, Outputs.borrow()),
      (edit _, take answers) => {
        print(answers.lines)
        Outputs.give_back(take answers.lines)
      },
    )
  }

  0
}

fn who_by_scan(rules: [Rule], take list: CheckedList) -> u8 {
  list.fold(
    (),
    batch => lookup.scanned_lines(rules, batch.paths()),
    (edit _, take lines) => print(lines),
  )
  0
}

fn compare(rules: [Rule], paths: [List<u8>]) -> u8 {
  compiled = matcher.compile_and_match(rules, paths)
  exit_code = print_agreement(rules, paths, sequential.winners(rules, paths), compiled)

  // The verdict goes out first, since timing a slow scan takes several more passes.
  if not paths.is_empty() { print("\n{comparison.timings(rules, paths)}") }
  exit_code
}

fn print_agreement(rules: [Rule], paths: [List<u8>], scanned: [Int?], compiled: [Int?]) -> u8 {
  differing = comparison.differences(scanned, compiled)
  print(report.agreement(rules, paths, scanned, compiled, differing))
  if differing.is_empty() { 0 } else { exit_different }
}

fn run(command: Command) -> u8 {
  match command {
    :who(rules, paths, options) if options.scan =>
      who_by_scan(read_rules(rules, ownership.parse), check_paths(paths))
    :who(rules, paths, _) => who(read_rules(rules, Lookup.parse), check_paths(paths))
    :compare(rules, paths) => compare(read_rules(rules, ownership.parse), read_paths(paths))
  }
}

fn main() -> u8 {
  command = cli.read<Command>("owners") catch e { return cli.report(e) }
  run(command) catch e { io.report(exit_trouble, "owners: {e}") }
}
