import ./fixtures { example, survey_of }

test "the example is one group, and a blackout splits it in two" {
  normal = tallies(survey_of(example(), :normal))
  blackout = tallies(survey_of(example(), :blackout))
  expect normal[0] == Tally { direct: 6, relayed: 4, group: 1 }
  expect blackout[0] == Tally { direct: 3, relayed: 3, group: 1 }
  expect normal.map(tally => tally.group else 0) == [1, 1, 1, 1, 1, 1, 1, 1, 1, 0, 1, 1]
  expect blackout.map(tally => tally.group else 0) == [1, 1, 1, 0, 1, 1, 1, 0, 1, 0, 2, 2]
}

test "an empty roster has no tallies" {
  expect tallies(survey_of(network.Network {}, :normal)).is_empty()
}
