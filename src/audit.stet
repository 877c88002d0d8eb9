// Works out which rules have stopped working, and which paths have no rule.
part audit_laws

import ./batch { Batch }
import ./coverage { Coverage, Gap }
import ./match_counts { MatchCounts, match_count, share }
import ./ownership { Rule }
import ./rule_labels { Label }
import ./sequential { is_match, is_winner }
import ./sieve { Sieve }

// What's known of a part of the list. The parts are tallied on all cores, and then added up.
pub type Tally {
  path_count: Int = 0,
  by_rule: List<MatchCounts>,
  coverage: Coverage = Coverage(),
  pub readonly rules: ProofOnly<List<Rule>>,
  pub readonly paths: ProofOnly<List<List<u8>>> = proof_only([]),
}

pub fn Tally.new(rules: [Rule]) -> Tally {
  claim result.is_right() and result.rules == rules and result.paths.is_empty()

  Tally { by_rule: List.filled(rules.size, MatchCounts {}), rules: proof_only(rules) }
}

// Without a sieve, it tries every rule on every path.
pub fn Tally.of(rules: [Rule], paths: Batch, compiled: Sieve?) -> Tally {
  proved require if compiled is some(own) { own.rules == rules }
  claim result.is_right() and result.rules == rules and result.paths == paths.texts()

  var tally = Tally(rules)
  for done, span in paths.spans {
    invariant tally.is_right() and tally.rules == rules and tally.paths == paths.texts()[..done]

    path = span.within(paths.bytes)
    tally.add_path(path, compiled?.matching(path) else sequential.matching(rules, path))
  }

  tally
}

// It's given the positions of the rules that match the path, in order.
fn Tally.add_path(edit self, path: [u8], matching: [Int]) {
  proved require @is_right() and sequential.are_matching(@rules, path, matching)
  claim @is_right() and @rules == old @rules and @paths == old @paths + [path]

  @path_count += 1
  @coverage.add_path(path, not matching.is_empty())
  for done, at in matching {
    invariant @by_rule.size == @rules.size
    invariant every rule, own in @by_rule {
      own.is_of(@rules, rule, if matching[..done].has(rule) { @paths + [path] } else { @paths })
    }

    prove not matching[..done].has(at) and is_match(@rules, at, path)
    proof last_match_wins(@rules, path, matching)
    @by_rule[at].add_path(matching[matching.size - 1])
    prove @by_rule[at].is_of(@rules, at, @paths + [path])
  }

  prove every rule, own in @by_rule { own.is_of(@rules, rule, @paths + [path]) }
  prove is_covered(@rules, path) == not matching.is_empty() by {
    if not matching.is_empty() { prove is_match(@rules, matching[0], path) }
  }

  @paths = proof_only(@paths + [path])
}

pub fn Tally.add(edit self, take other: Tally) {
  require other.by_rule.size == @by_rule.size
  claim @rules == old @rules and @paths == old @paths + (old other).paths
  claim if (old self).is_right() and (old other).is_right() and (old other).rules == @rules {
    @is_right()
  }

  @path_count += other.path_count
  for at, edit own in @by_rule {
    invariant @by_rule.size == other.by_rule.size
    invariant every done in 0..at {
      @by_rule[done].is_sum_of((old @by_rule)[done], other.by_rule[done])
    }

    invariant every later in at..@by_rule.size { identical(@by_rule[later], (old @by_rule)[later]) }

    own.add(other.by_rule[at])
  }

  prove if (old self).is_right() and other.is_right() and other.rules == @rules {
    every at, own in @by_rule { own.is_of(@rules, at, @paths + other.paths) }
  }

  @paths = proof_only(@paths + other.paths)
  @coverage.add(take other.coverage)
}

pub table Kind | is_finding: Bool {
  live         | false
  kept         | false
  shadowed     | true
  unmatched    | true
}

// Another rule, by its position, and how many of this rule's paths it wins.
pub data Taker { position: Int, path_count: Int }

const max_takers = 3

// How one rule fares.
pub data Standing { kind: Kind, won: Int, matched: Int, takers: List<Taker> }

pub data Audit {
  path_count: Int,
  standings: List<Standing>,  // For each rule.
  gaps: List<Gap>,
}

pub fn Tally.finish(self, labels: [Label]) -> Audit {
  require labels.size == @by_rule.size
  claim if @is_right() { result.is_right(@rules, labels, @paths) }

  standings = List.filled_by(labels.size, at => Standing.of(at, labels[at], @by_rule[at]))
  prove if @is_right() {
    every at, standing in standings { standing.is_right(@rules, at, labels[at], @paths) }
  }

  Audit { path_count: @path_count, standings, gaps: @coverage.gaps() }
}

fn Standing.of(position: Int, label: Label, counts: MatchCounts) -> Standing {
  claim every rules: List<Rule>, paths: List<List<u8>> {
    if counts.is_of(rules, position, paths) { result.is_right(rules, position, label, paths) }
  }

  (won, matched) = (counts.won_by(position), counts.matched)
  kind = kind_of(won > 0, label.has_keep_mark, matched > 0)
  Standing { kind, won, matched, takers: top_takers(position, counts) }
}

table kind_of(wins_any: Bool, has_keep_mark: Bool, matches_any: Bool) -> Kind {
  true  | _     | _     => :live
  false | true  | _     => :kept
  false | false | true  => :shadowed
  false | false | false => :unmatched
}

fn top_takers(own: Int, counts: MatchCounts) -> List<Taker> {
  claim result.size <= 3 and are_ranked(result)
  claim every taker in result {
    taker.position != own and counts.by_winner.get(taker.position) == taker.path_count
  }

  claim every position, path_count in counts.by_winner {
    position == own or is_listed_or_outranked(result, position, path_count)
  }

  var takers = counts.by_winner.map((position, path_count) => Taker { position, path_count })
  takers.retain(taker => taker.position != own)
  takers.sort_by(taker => (-taker.path_count, taker.position))
  prove are_ranked(takers)
  takers.truncate(max_takers)
  takers
}

pub fn Audit.finding_count(self) -> Int {
  @standings.count(standing => standing.kind.is_finding) + @gaps.size
}
