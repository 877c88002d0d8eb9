fn won_by(winners: [Int]) -> MatchCounts {
  var paths = MatchCounts {}
  for winner in winners { paths.add_path(winner) }

  paths
}

test "a rule's paths are counted by their winners" {
  expect won_by([1, 0, 1]) == MatchCounts { matched: 3, by_winner: Map.of_pairs([(0, 1), (1, 2)]) }
  expect won_by([1, 0, 1]).won_by(2) == 0
}

test "the parts of a list add up to the whole" {
  winners = [2, 0, 1, 2, 2]
  cut = each(0..=5)
  var first = won_by(winners[..cut])
  first.add(won_by(winners[cut..]))
  expect first == won_by(winners)
}
