import ./fixtures

test "the example is one group, and a blackout splits it in two" {
  all = Survey.new(fixtures.example())
  (normal, blackout) = (tallies(all, :normal), tallies(all, :blackout))
  expect normal[0] == Tally { direct: 6, relayed: 4, group: 1 }
  expect blackout[0] == Tally { direct: 3, relayed: 3, group: 1 }
  expect normal.map(tally => tally.group else 0) == [1, 1, 1, 1, 1, 1, 1, 1, 1, 0, 1, 1]
  expect blackout.map(tally => tally.group else 0) == [1, 1, 1, 0, 1, 1, 1, 0, 1, 0, 2, 2]
}

test "an empty roster has no tallies" {
  expect tallies(Survey.new(network.Network {}), :normal).is_empty()
}
