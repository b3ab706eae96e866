// Finds who would be stranded if some stations went off the air.
import ./coverage { Conditions, is_off_air }
import ./network { Network, Person, Station }
import ./reach { can_raise }
import ./survey { Survey }
import ./tally { Tally, are_tallies_of, reach_count, tallies }

// Someone is stranded if they're in a group now and stay on the air, but not in what remains of it.
pub spec fn is_stranded(net: Network, now: Conditions, after: Conditions, person: Int) -> Bool {
  reach_count(net, now, person) > 0
    and not is_off_air(net, after, person)
    and not remains(net, now, after, person)
}

// Whether someone is left in a group that outranks every other piece of the one that they're in
// now.
spec fn remains(net: Network, now: Conditions, after: Conditions, person: Int) -> Bool {
  reach_count(net, after, person) > 0 and every other in 0..net.volunteers.size {
    if can_raise(net, now, person, other) and not can_raise(net, after, person, other) {
      outranks(net, after, person, other)
    }
  }
}

// Whether a's group is larger than b's, or is as large and has someone who's earlier than b.
spec fn outranks(net: Network, after: Conditions, a: Int, b: Int) -> Bool {
  reach_count(net, after, a) > reach_count(net, after, b)
    or (reach_count(net, after, a) == reach_count(net, after, b)
      and any member in 0..b { can_raise(net, after, a, member) })
}

// `before` has the tallies of `now`.
pub fn stranded(now: Survey, before: [Tally], stations: Set<Station>) -> List<Person> {
  proved require are_tallies_of(now.air.net, now.conditions, before)

  claim every person in 0..before.size {
    result.has(person)
      == is_stranded(now.air.net, now.conditions, now.conditions.without(stations), person)
  }

  left = now.without(stations)
  after = tallies(left)
  groups = before.filter_map(tally => tally.group).max() else 0
  anchors = List.filled_by(groups, at => anchor(before, after, at + 1))
  now.air.net.everyone().filter(person => {
    group = before[person].group else return false
    not after[person].shares_group(after[anchors[group - 1]]) and not left.is_off_air(person)
  })
}

// The earliest of a group's members who are left able to raise the most. What remains of the group
// is whoever they can still raise.
fn anchor(before: [Tally], after: [Tally], group: Int) -> Person {
  var best: Person? = none
  for person, tally in before {
    if tally.group != group { continue }
    if best is some(earlier) and after[earlier].reached() >= after[person].reached() { continue }
    best = person
  }

  best else panic("every group has members")
}
