// What an audit has to say of a list, and what follows from that. None of this is compiled.
part of audit

pub spec fn is_covered(rules: [Rule], path: [u8]) -> Bool {
  any at in 0..rules.size { is_match(rules, at, path) }
}

pub spec fn Tally.is_right(self) -> Bool {
  @path_count == @paths.size
    and @by_rule.size == @rules.size
    and (every at, own in @by_rule { own.is_of(@rules, at, @paths) })
    and @coverage.covered == covered_among(@rules, @paths)
    and @coverage.uncovered == uncovered_among(@rules, @paths)
}

spec fn covered_among(rules: [Rule], paths: [[u8]]) -> [[u8]] {
  paths.filter(path => is_covered(rules, path))
}

spec fn uncovered_among(rules: [Rule], paths: [[u8]]) -> [[u8]] {
  paths.filter(path => not is_covered(rules, path))
}

proof fn last_match_wins(rules: [Rule], path: [u8], matching: [Int]) {
  require sequential.are_matching(rules, path, matching), matching.size > 0

  spec last = matching[matching.size - 1]
  claim every winner: Int { is_winner(rules, path, winner) == (winner == last) }
}

pub spec fn Audit.is_right(self, rules: [Rule], labels: [Label], paths: [[u8]]) -> Bool {
  @path_count == paths.size
    and @standings.size == rules.size
    and labels.size == rules.size
    and coverage.are_gaps(@gaps, covered_among(rules, paths), uncovered_among(rules, paths))
    and every at, standing in @standings { standing.is_right(rules, at, labels[at], paths) }
}

spec fn Standing.is_right(self, rules: [Rule], own: Int, label: Label, paths: [[u8]]) -> Bool {
  @won == share(rules, own, own, paths)
    and @matched == match_count(rules, own, paths)
    and are_top_takers(@takers, rules, own, paths)
    and match @kind {
      :live => @won > 0
      :kept => @won == 0 and label.has_keep_mark
      :shadowed => @won == 0 and not label.has_keep_mark and @matched > 0
      :unmatched => @won == 0 and not label.has_keep_mark and @matched == 0
    }
}

spec fn are_top_takers(takers: [Taker], rules: [Rule], own: Int, paths: [[u8]]) -> Bool {
  takers.size <= 3
    and are_ranked(takers)
    and (every taker in takers {
      taker.position != own
        and 0 < taker.path_count
        and taker.path_count == share(rules, own, taker.position, paths)
    })
    and every other: Int {
      other == own
        or share(rules, own, other, paths) == 0
        or is_listed_or_outranked(takers, other, share(rules, own, other, paths))
    }
}

spec fn Taker.outranks(self, position: Int, path_count: Int) -> Bool {
  @path_count > path_count or (@path_count == path_count and @position < position)
}

spec fn are_ranked(takers: [Taker]) -> Bool {
  every later, taker in takers {
    every at in 0..later { takers[at].outranks(taker.position, taker.path_count) }
  }
}

spec fn is_listed_or_outranked(takers: [Taker], position: Int, path_count: Int) -> Bool {
  (any taker in takers { taker.position == position })
    or (takers.size == 3 and takers[2].outranks(position, path_count))
}

// A rule is a finding just when it wins no listed path and isn't marked.
pub proof fn idle_rules_are_reported(
  found: Audit,
  rules: [Rule],
  labels: [Label],
  paths: [[u8]],
  at: Int,
) {
  require found.is_right(rules, labels, paths), 0 <= at < rules.size

  claim found.standings[at].kind.is_finding
    == (not labels[at].has_keep_mark and every path in paths { not is_winner(rules, path, at) })
}

// What's left of the first `count` rules once the findings are deleted.
spec fn survivors(rules: [Rule], standings: [Standing], count: Int) -> [Rule] {
  if not (0 < count <= min(rules.size, standings.size)) { return [] }

  before = survivors(rules, standings, count - 1)
  if standings[count - 1].kind.is_finding { before } else { before + [rules[count - 1]] }
}

spec fn winning_rule(rules: [Rule], path: [u8]) -> Rule? {
  if rules.find_last_where(rule => rule.pattern.accepts(path)) is some(at) {
    rules[at]
  } else {
    none
  }
}

// Deleting all the shadowed and unmatched rules at once leaves each listed path with the same rule,
// and so with the same owners.
pub proof fn findings_can_be_deleted(
  found: Audit,
  rules: [Rule],
  labels: [Label],
  paths: [[u8]],
  path: [u8],
) {
  require found.is_right(rules, labels, paths), paths.has(path)

  claim winning_rule(survivors(rules, found.standings, rules.size), path)
    == winning_rule(rules, path)

  winner = rules.find_last_where(rule => rule.pattern.accepts(path))

  // The path's winner wins a listed path, so it isn't a finding.
  if winner is some(at) { idle_rules_are_reported(found, rules, labels, paths, at) }
  winner_survives(rules, found.standings, rules.size, path, winner)
}

proof fn winner_survives(
  rules: [Rule],
  standings: [Standing],
  count: Int,
  path: [u8],
  winner: Int?,
) {
  require 0 <= count <= rules.size, standings.size == rules.size, is_winner(rules, path, winner)
  require if winner is some(at) { at < count and not standings[at].kind.is_finding }
  decreases count

  claim winning_rule(survivors(rules, standings, count), path)
    == if winner is some(at) { some(rules[at]) } else { none }

  if count > 0 and winner != count - 1 {
    winner_survives(rules, standings, count - 1, path, winner)
  }
}

// A path that no rule matches is in exactly one gap, and no other path is in any.
pub proof fn gaps_hold_the_uncovered(
  found: Audit,
  rules: [Rule],
  labels: [Label],
  paths: [[u8]],
  path: [u8],
) {
  require found.is_right(rules, labels, paths), paths.has(path), coverage.are_files(paths)

  claim found.gaps.count(gap => coverage.stands_for(gap.name, path))
    == if is_covered(rules, path) { 0 } else { 1 }

  coverage.one_gap_or_none(
    found.gaps,
    covered_among(rules, paths),
    uncovered_among(rules, paths),
    path,
    is_covered(rules, path),
  )
}

// A gap's number is that of all the listed paths that its name stands for.
pub proof fn gaps_count_their_paths(
  found: Audit,
  rules: [Rule],
  labels: [Label],
  paths: [[u8]],
  gap: Gap,
) {
  require found.is_right(rules, labels, paths), found.gaps.has(gap), coverage.are_files(paths)

  claim gap.path_count == paths.count(path => coverage.stands_for(gap.name, path))

  (covered, uncovered) = (covered_among(rules, paths), uncovered_among(rules, paths))
  coverage.gap_has_just_its_paths(gap.name, covered, uncovered)
  prove every path in paths {
    coverage.stands_for(gap.name, path)
      == (not is_covered(rules, path) and coverage.gap_of(path, covered) == gap.name)
  }
}

// A list has only one right audit, whatever its order and however the matches were found.
pub proof fn audits_agree(
  one: Audit,
  other: Audit,
  rules: [Rule],
  labels: [Label],
  paths: [[u8]],
  reordered: [[u8]],
) {
  require is_permutation(paths, reordered)
  require one.is_right(rules, labels, paths), other.is_right(rules, labels, reordered)

  claim one == other

  prove every at in 0..rules.size { one.standings[at] == other.standings[at] } by {
    standings_agree(one.standings[at], other.standings[at], rules, at, labels[at], paths, reordered)
  }

  coverage.gaps_ignore_order(
    one.gaps,
    other.gaps,
    covered_among(rules, paths),
    uncovered_among(rules, paths),
    covered_among(rules, reordered),
    uncovered_among(rules, reordered),
  )
}

proof fn standings_agree(
  one: Standing,
  other: Standing,
  rules: [Rule],
  own: Int,
  label: Label,
  paths: [[u8]],
  reordered: [[u8]],
) {
  require is_permutation(paths, reordered)
  require one.is_right(rules, own, label, paths), other.is_right(rules, own, label, reordered)

  claim one == other

  takers_agree(one.takers, other.takers, rules, own, paths, 3)
}

proof fn takers_agree(
  one: [Taker],
  other: [Taker],
  rules: [Rule],
  own: Int,
  paths: [[u8]],
  count: Int,
) {
  require are_top_takers(one, rules, own, paths),
    are_top_takers(other, rules, own, paths),
    count >= 0
  decreases count

  claim every at in 0..count { one.get(at) == other.get(at) }

  if count > 0 { takers_agree(one, other, rules, own, paths, count - 1) }
}
