// Works out which rules have stopped working, and which paths have no rule.
import ./batch { Batch }
import ./coverage { Coverage, Gap }
import ./ownership { Label, Rule }
import ./sequential
import ./sieve { Sieve }
import ./usage { Usage }

// What's known of a part of the list. The parts are tallied on all cores, and then added up.
pub type Tally { path_count: Int, usages: List<Usage>, coverage: Coverage }

pub fn Tally.new(rule_count: Int) -> Tally {
  Tally { path_count: 0, usages: List.filled(rule_count, Usage {}), coverage: Coverage() }
}

// Without a sieve, it tries every rule on every path.
pub fn Tally.of(rules: [Rule], paths: Batch, compiled: Sieve?) -> Tally {
  var tally = Tally(rules.size)
  for span in paths.spans {
    path = span.within(paths.bytes)
    tally.add_path(path, compiled?.matching(path) else sequential.matching(rules, path))
  }

  tally
}

// It's given the positions of the rules that match the path, in order.
fn Tally.add_path(edit self, path: [u8], matching: [Int]) {
  @path_count += 1
  @coverage.add_path(path, not matching.is_empty())
  winner = matching.last() else return
  for at in matching { @usages[at].add_path(winner) }
}

pub fn Tally.add(edit self, take other: Tally) {
  require other.usages.size == @usages.size

  @path_count += other.path_count
  for at, edit own in @usages { own.add(other.usages[at]) }
  @coverage.add(take other.coverage)
}

pub table Kind | is_finding: Bool {
  live         | false
  kept         | false
  shadowed     | true
  unmatched    | true
}

// Another rule, by its position, and how many of this rule's paths it wins.
pub data Taker { position: Int, path_count: Int }

const max_takers = 3

// How one rule fares.
pub data Standing { kind: Kind, won: Int, matched: Int, takers: List<Taker> }

pub data Audit {
  path_count: Int,
  standings: List<Standing>,  // For each rule.
  gaps: List<Gap>,
}

pub fn Tally.finish(self, labels: [Label]) -> Audit {
  require labels.size == @usages.size

  standings = List.filled_by(labels.size, at => Standing.of(at, labels[at], @usages[at]))
  Audit { path_count: @path_count, standings, gaps: @coverage.gaps() }
}

fn Standing.of(position: Int, label: Label, paths: Usage) -> Standing {
  (won, matched) = (paths.won_by(position), paths.matched)
  kind = kind_of(won > 0, label.has_keep_mark, matched > 0)
  Standing { kind, won, matched, takers: top_takers(position, paths) }
}

table kind_of(wins_any: Bool, has_keep_mark: Bool, matches_any: Bool) -> Kind {
  true  | _     | _     => :live
  false | true  | _     => :kept
  false | false | true  => :shadowed
  false | false | false => :unmatched
}

fn top_takers(own: Int, paths: Usage) -> List<Taker> {
  var takers = paths.by_winner.map((position, path_count) => Taker { position, path_count })
  takers.retain(taker => taker.position != own)
  takers.sort_by(taker => (-taker.path_count, taker.position))
  takers.truncate(max_takers)
  takers
}

pub fn Audit.finding_count(self) -> Int {
  @standings.count(standing => standing.kind.is_finding) + @gaps.size
}
