// The command line: reads the two inputs, and prints what the other modules work out.
import cli
import io
import system
import unix { Stderr }
import ./audit { Tally }
import ./audit_report
import ./compare_report
import ./comparison { Outcome }
import ./input { CheckedList }
import ./lookup { Answers, Lookup }
import ./ownership { InvalidRule, Rule }
import ./path_list { InvalidPath }
import ./ranking
import ./raw_text
import ./rule_labels
import ./sequential
import ./sieve
import ./skipping
import ./spares { Spares }
import ./who_report

// Finds who owns each path. PATHS has one on each line, and is standard input if it's left out.
type Command =
  | who(rules: cli.File, paths: cli.File?, WhoOptions)  // print the owners of each path
  // check the compiled matcher against the scan, and time both
  | compare(rules: cli.File, paths: cli.File?, CompareOptions)
  // report the rules that win no path, and the paths that no rule matches
  | audit(rules: cli.File, paths: cli.File?, AuditOptions)

data WhoOptions {
  scan: Bool,      // use the sequential scan, and not the compiled matcher
  skip_bad: Bool,  // skip each bad line of RULES, with a warning
}

data CompareOptions {
  skip_bad: Bool,  // skip each bad line of RULES, with a warning
}

data AuditOptions {
  all: Bool,       // print every rule, and not just the shadowed and unmatched ones
  scan: Bool,      // try every rule on every path
  skip_bad: Bool,  // skip each bad line of RULES, with a warning
}

Command is cli.Cli

const exit_different: u8 = 1
const exit_findings: u8 = 1
const exit_trouble: u8 = 2        // An input is invalid, or a read or a write failed.
const exit_reader_gone: u8 = 141  // As when standard output's reader stops early.

type InvalidLine { source: Text, line_number: Int, message: LogLine }

InvalidLine is Shown {
  fn text(self) -> LogLine { "{@source}, line {@line_number}: {@message}" }
}

type EmptyList { source: Text }

EmptyList is Shown {
  fn text(self) -> LogLine {
    "{@source}: the list has no paths, so there's nothing to audit"
  }
}

type LostWarning { reason: system.FsError }

fn read_rules<T: Owned>(
  file: cli.File,
  skips_bad: Bool,
  parse: fn([u8]) -> T fails InvalidRule,
) -> T {
  text = io.reader(file.path()).read_all()
  parse(
    if skips_bad { skip_bad_lines(file.text(), text) } else { text }
  ) catch InvalidRule(invalid) {
    fail InvalidLine {
      source: file.text(),
      line_number: invalid.line_number,
      message: invalid.problem.message(),
    }
  }
}

fn skip_bad_lines(source: Str, text: [u8]) -> List<u8> {
  spec lines = ownership.lines_of(text)
  claim if succeeds { raw_text.is_text(text) }
  claim if succeeds { skipping.are_blanked(ownership.lines_of(result), lines) }

  // Each line that's blanked has had one warning, in order, and no other line has.
  spec numbers = skipping.bad_numbers(lines, lines.size)
  claim before warn_of_skip(_, invalid) {
    numbers.get(warn_of_skip.calls.size) == invalid.line_number
  }

  claim if succeeds {
    warn_of_skip.calls.size == numbers.size and warn_of_skip never failed _
  }

  (blanked, skipped) = skipping.blank_bad_lines(text)
  for invalid in skipped { warn_of_skip(source, invalid) }

  blanked
}

// `Log.line` would ignore a failed write, and the line would be skipped without its warning.
fn warn_of_skip(source: Str, invalid: InvalidRule) {
  claim if succeeds { Stderr.write returned :done }

  line = InvalidLine {
    source,
    line_number: invalid.line_number,
    message: "skipped: {invalid.problem.message()}",
  }

  if Stderr.write("owners: {line}\n") is :failed(reason) { fail LostWarning { reason } }
}

fn list_name(file: cli.File?) -> Text { file?.text() else "stdin" }

fn read_paths<T: Owned>(file: cli.File?, read: fn() -> T fails io.Error | InvalidPath) -> T {
  read() catch InvalidPath(invalid) {
    fail InvalidLine {
      source: list_name(file),
      line_number: invalid.line_number,
      message: invalid.problem.message,
    }
  }
}

fn check_paths(file: cli.File?) -> CheckedList { read_paths(file, () => input.check(file?.path())) }

// A reader that stops early, as `head` does, ends the program quietly.
fn print(bytes: [u8]) { io.with_stdout(add => add(bytes)) }

locked port Outputs = Spares

// Passes the answers to each piece of the list to `add`, in order. This is all of `who` but the
// printing, so `compare` calls it too.
fn answer_all<S: Owned>(
  compiled: Lookup,
  take list: CheckedList,
  take initial: S,
  add: concurrent fn(edit S, Answers) fails io.Error,
) -> S {
  with Outputs = Spares() {
    list.fold(
      initial,
      batch => compiled.answer(batch, Outputs.borrow()),
      (edit total, take answers) => {
        add(edit total, answers)
        Outputs.give_back(answers.into_buffer())
      },
    )
  }
}

fn who(compiled: Lookup, take list: CheckedList) -> u8 {
  // It prints nothing but answers, whose lines are proved right.
  claim never uses Stdout except [print_answers]

  answer_all(compiled, list, (), (edit _, answers) => print_answers(answers))
  0
}

fn print_answers(answers: Answers) {
  claim if succeeds {
    io.printed() == who_report.right_listing(answers.rules, answers.paths)
  }

  print(answers.lines)
}

fn who_by_scan(rules: [Rule], take list: CheckedList) -> u8 {
  list.fold(
    (),
    batch => lookup.scanned_lines(rules, batch.paths()),
    (edit _, take lines) => print(lines),
  )
  0
}

// The scan's side has its own reader and printer, so a slip in the quick ones shows as a
// difference.
fn compare(rules_file: cli.File, paths_file: cli.File?, options: CompareOptions) -> u8 {
  // No input makes the two differ, so no test would notice if a side were compared with itself, or
  // if the verdict were dropped.
  claim before print_agreement(all_rules, all_paths, reference, quick) {
    reference.winners == sequential.right_winners(all_rules, all_paths)
      and reference.lines == who_report.right_listing(all_rules, all_paths).split_inclusive('\n')
      and outcome_of_who returned quick
  }

  claim if succeeds { print_agreement returned result }

  (rules, compiled) =
    read_rules(rules_file, options.skip_bad, file => (ownership.parse(file), Lookup.parse(file)))
  list = check_paths(paths_file)
  paths = read_paths(paths_file, () => path_list.parse(list.text()))
  winners = sequential.winners(rules, paths)
  listing = who_report.lines(rules, paths, winners)
  exit_code =
    print_agreement(rules, paths, Outcome(winners, listing), outcome_of_who(compiled, list))

  // The verdict goes out first, since timing a slow scan takes several more passes.
  if not paths.is_empty() { print("\n{comparison.timings(rules, paths)}") }
  exit_code
}

fn outcome_of_who(compiled: Lookup, take list: CheckedList) -> Outcome {
  (winners, listing) = answer_all(
    compiled,
    list,
    (List<Int?>(), List<u8>()),
    (edit all, answers) => {
      all.0.append(answers.winners.map(ranking.position_of))
      all.1.extend(answers.lines)
    },
  )

  Outcome(winners, listing)
}

fn print_agreement(rules: [Rule], paths: [List<u8>], scanned: Outcome, compiled: Outcome) -> u8 {
  // If the two differ at all, the run fails.
  claim if succeeds {
    result == if scanned == compiled { 0 } else { exit_different }
  }

  differing = comparison.differences(scanned, compiled)
  print(compare_report.lines(rules, paths, scanned, compiled, differing))
  if differing.is_empty() { 0 } else { exit_different }
}

fn run_audit(rules_file: cli.File, paths_file: cli.File?, options: AuditOptions) -> u8 {
  (rules, labels) = read_rules(rules_file, options.skip_bad, rule_labels.parse)
  found = tally(rules, check_paths(paths_file), options.scan).finish(labels)
  if found.path_count == 0 { fail EmptyList { source: list_name(paths_file) } }

  print(audit_report.lines(rules, labels, found, options.all))
  if found.finding_count() == 0 { 0 } else { exit_findings }
}

fn tally(rules: [Rule], take list: CheckedList, scans: Bool) -> Tally {
  claim if succeeds { result.is_right() and result.rules == rules }

  compiled = if scans { none } else { some(sieve.compile(rules)) }
  list.fold(
    Tally(rules),
    batch => Tally.of(rules, batch, compiled),
    (edit total, take piece) => total.add(piece),
  )
}

fn run() -> u8 {
  // If `cli` printed the help itself, a failed write would exit with 101.
  command = cli.read<Command>("owners", prints_help: false) catch e {
    if e.reason is not :help { return cli.report(e) }
    print(e.help.map(line => "{line}\n").join(""))
    return 0
  }

  match command {
    :who(rules, paths, options) if options.scan =>
      who_by_scan(read_rules(rules, options.skip_bad, ownership.parse), check_paths(paths))
    :who(rules, paths, options) =>
      who(read_rules(rules, options.skip_bad, Lookup.parse), check_paths(paths))
    :compare(rules, paths, options) => compare(rules, paths, options)
    :audit(rules, paths, options) => run_audit(rules, paths, options)
  }
}

fn main() -> u8 {
  // The exit code is `compare`'s verdict, whenever it gives one.
  claim every compare returned verdict { result == verdict }

  run() catch e {
    match e {
      // There's nowhere left to say why.
      LostWarning(lost) => if lost.reason is :closed { exit_reader_gone } else { exit_trouble }
      InvalidLine(invalid) => io.report(exit_trouble, "owners: {invalid}")
      EmptyList(empty) => io.report(exit_trouble, "owners: {empty}")
      io.Error(error) => io.report(exit_trouble, "owners: {error}")
    }
  }
}
