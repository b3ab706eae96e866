fn table_of(size: Size, pairs: [(Int, Int)]) -> List<List<Bool>> {
  List.filled_by(size, a => List.filled_by(size, b => pairs.has((a, b)) or pairs.has((b, a))))
}

test "a chain takes the short way round, and someone who's apart has none" {
  ring = table_of(6, [(0, 1), (1, 2), (2, 3), (3, 4), (4, 0)])
  expect shortest_chains(ring, 0) == [[0], [0, 1], [0, 1, 2], [0, 4, 3], [0, 4], []]
}

test "a tie goes to the relay who's listed first" {
  diamond = table_of(4, [(0, 2), (2, 3), (0, 1), (1, 3)])
  expect shortest_chains(diamond, 0)[3] == [0, 1, 3]
}

test "a chain can take everyone" {
  line = List.filled_by(300, a => List.filled_by(300, b => (a - b).abs() == 1))
  expect shortest_chains(line, 0)[299].size == 300
}
