import ./network { RadioId }

fn path(from: Size, to: Size) -> Path {
  Path { from: :radio(RadioId(from)), to: :radio(RadioId(to)), frequency: 146.52, mode: :fm }
}

// Each result is the day in January, if it has one, and whether the signal was heard.
fn is_proven_by(results: [(Int?, Bool)]) -> Bool {
  tests = results.map(((day, was_heard)) => RangeTest {
    path: path(0, 1),
    was_heard,
    date: if day is some(number) { Date.of(2027, 1, number) } else { none },
  })

  proven_paths(tests).has(path(0, 1))
}

test "a pass proves its own direction, frequency and mode, and nothing else" {
  proven = proven_paths([RangeTest { path: path(0, 1), was_heard: true, date: none }])
  expect proven.keys() == [path(0, 1)]
}

test "a failure one way takes nothing from a pass the other way" {
  proven = proven_paths([
    RangeTest { path: path(0, 1), was_heard: true, date: none },
    RangeTest { path: path(1, 0), was_heard: false, date: none },
  ])
  expect proven.keys() == [path(0, 1)]
}

test "the latest test decides, in whatever order the rows are" {
  expect is_proven_by([(1, false), (2, true)]) and is_proven_by([(2, true), (1, false)])
  expect not is_proven_by([(1, true), (2, false)]) and not is_proven_by([(2, false), (1, true)])
  expect not is_proven_by([(3, false), (2, true), (1, false)])
}

test "a failure wins a tie, and wins if either date is missing" {
  expect not is_proven_by([])
  expect not is_proven_by([(1, false), (1, true)])
  expect not is_proven_by([(none, false), (1, false), (2, true)])
  expect not is_proven_by([(1, false), (none, true)])
}
