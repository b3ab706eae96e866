// Decides what the range tests prove.
import time { Date }
import ./network { Path, RangeTest, Station }

// A path is proven by a pass of that very path, which is known to be later than all its failures.
pub spec fn is_proven(tests: [RangeTest], path: Path) -> Bool {
  any pass in tests {
    pass.path == path and pass.was_heard and is_after_failures(tests, path, pass.date)
  }
}

spec fn is_after_failures(tests: [RangeTest], path: Path, date: Date?) -> Bool {
  every failure in tests {
    if failure.path == path and not failure.was_heard {
      date is some(passed) and failure.date is some(failed) and failed < passed
    }
  }
}

// Whether a station has both been heard and heard another, as each one in a contact has.
pub spec fn has_passed_both_ways(tests: [RangeTest], station: Station) -> Bool {
  (any pass in tests { pass.was_heard and pass.path.from == station })
    and (any pass in tests { pass.was_heard and pass.path.to == station })
}

pub fn two_way_stations(tests: [RangeTest]) -> Set<Station> {
  claim every station: Station { result.has(station) == has_passed_both_ways(tests, station) }

  passes = tests.filter(tried => tried.was_heard)
  Set.of(passes.map(pass => pass.path.from)).intersection(Set.of(passes.map(pass => pass.path.to)))
}

pub fn proven_paths(tests: [RangeTest]) -> Set<Path> {
  claim every path: Path { result.has(path) == is_proven(tests, path) }

  failures = last_failures(tests)
  var proven = Set<Path>()
  for at, pass in tests {
    invariant every path: Path {
      proven.has(path) == any done in tests[..at] {
        done.path == path and done.was_heard and is_after_failures(tests, path, done.date)
      }
    }

    if pass.was_heard and outranks(pass.date, failures.get(pass.path)) { proven.add(pass.path) }
  }

  proven
}

// The failure that a pass has to come after. An undated one could be later than any pass.
type LastFailure = on(Date) | undated

fn outranks(passed: Date?, failure: LastFailure?) -> Bool {
  match failure {
    none => true
    some(:on(failed)) => passed is some(day) and failed < day
    some(:undated) => false
  }
}

fn last_failures(tests: [RangeTest]) -> Map<Path, LastFailure> {
  claim every path: Path, date: Date? {
    outranks(date, result.get(path)) == is_after_failures(tests, path, date)
  }

  var failures = Map<Path, LastFailure>()
  for at, failure in tests {
    invariant every path: Path, date: Date? {
      outranks(date, failures.get(path)) == is_after_failures(tests[..at], path, date)
    }

    if failure.was_heard { continue }
    if failure.date is some(day) {
      if outranks(day, failures.get(failure.path)) { failures[failure.path] = :on(day) }
    } else {
      failures[failure.path] = :undated
    }
  }

  failures
}

// However many tests there are the other way, a path that has no pass of its own isn't proven.
pub proof fn one_direction_never_proves_the_other(tests: [RangeTest], path: Path) {
  require every pass in tests {
    if pass.was_heard { pass.path.from != path.from or pass.path.to != path.to }
  }

  claim not proven_paths(tests).has(path)
}
