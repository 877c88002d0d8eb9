// What plain `who` answers from: the compiled matcher, and each rule's owners ready to print.
import ./batch { Batch }
import ./matcher { Compiler, Matcher }
import ./owner_column { OwnerColumn }
import ./ownership { Rule }
import ./ranking { Rank }
import ./raw_text
import ./sequential
import ./who_report

pub type Lookup { matcher: Matcher, column: OwnerColumn }
  claim @matcher.is_complete() and @matcher.rules == @column.rules

pub spec fn Lookup.rules(self) -> [Rule] { @matcher.rules }

// Compiles each rule of an ownership file as it's read, so that they needn't all be kept.
pub fn Lookup.parse(file: [u8]) -> Lookup {
  claim succeeds == ownership.is_valid(file)
  claim if succeeds { result.rules() == ownership.rules_in(file) }
  claim if succeeds { raw_text.is_text(file) }

  proof ownership.valid_file_is_text(file)
  var compiler = Compiler(), column = OwnerColumn()
  lines = ownership.lines_of(file)
  for index, line in lines {
    invariant compiler.rules == ownership.rules_on(lines, index) and column.rules == compiler.rules
    invariant ownership.are_valid(lines[..index])

    parsed = ownership.parse_line(line, index + 1) else continue
    compiler.add(parsed.rule)
    column.add(parsed.rule)
  }

  Lookup { matcher: compiler.finish(), column }
}

// The rule that wins each path of a batch, and the lines to print for them. No other module can
// make or change one, and its claim holds however it's made here.
pub type Answers {
  pub readonly winners: List<Rank>,
  pub readonly lines: List<u8>,
  pub readonly rules: ProofOnly<List<Rule>>,
  pub readonly paths: ProofOnly<List<List<u8>>>,
}
  // Each path gets the owners of the last rule that matches it, or none if no rule does.
  claim @lines == who_report.right_listing(@rules, @paths)
  claim ranking.positions_of(@winners) == sequential.right_winners(@rules, @paths)

pub fn Answers.into_buffer(take self) -> List<u8> { take @lines }

// The lines go in the buffer, in place of what it had.
pub fn Lookup.answer(self, paths: Batch, take buffer: List<u8>) -> Answers {
  claim result.rules == @rules() and result.paths == paths.texts()

  winners = @matcher.winners(paths)
  proof sequential.winners_are_right(@rules(), paths.texts(), ranking.positions_of(winners))
  lines = @column.lines(paths, winners, buffer)
  Answers { winners, lines, rules: proof_only(@rules()), paths: proof_only(paths.texts()) }
}

// The same lines as `Lookup.answer` gives, by the scan and the plain printer.
pub fn scanned_lines(rules: [Rule], paths: [List<u8>]) -> List<u8> {
  claim result == who_report.right_listing(rules, paths)

  who_report.lines(rules, paths, sequential.winners(rules, paths))
}
