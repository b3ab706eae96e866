// Finds who would be stranded if some stations went off the air.
part proofs/strand

import ./coverage { Conditions, is_no_better, is_off_air }
import ./network { Network, Person, Station }
import ./reach { can_raise }
import ./survey { Survey }
import ./tally { Tally, are_tallies_of, reach_count, tallies }

pub spec fn are_stranded(
  net: Network,
  now: Conditions,
  after: Conditions,
  people: [Person],
) -> Bool {
  people.size
      == range_list(0, net.volunteers.size).count(person => is_stranded(net, now, after, person))
    and every person in 0..net.volunteers.size {
      people.has(person) == is_stranded(net, now, after, person)
    }
}

// Someone is stranded if they're in a group now and stay on the air, but not in what remains of it.
pub spec fn is_stranded(net: Network, now: Conditions, after: Conditions, person: Int) -> Bool {
  opaque
  reach_count(net, now, person) > 0
    and not is_off_air(net, after, person)
    and not remains(net, now, after, person)
}

// Whether someone is left in a group that outranks every other piece of the one that they're in
// now.
spec fn remains(net: Network, now: Conditions, after: Conditions, person: Int) -> Bool {
  reach_count(net, after, person) > 0 and every other in 0..net.volunteers.size {
    if can_raise(net, now, person, other) and not can_raise(net, after, person, other) {
      outranks(net, after, person, other)
    }
  }
}

// Whether a's group is larger than b's, or is as large and has someone who's earlier than b.
spec fn outranks(net: Network, after: Conditions, a: Int, b: Int) -> Bool {
  reach_count(net, after, a) > reach_count(net, after, b)
    or (reach_count(net, after, a) == reach_count(net, after, b)
      and any member in 0..b { can_raise(net, after, a, member) })
}

// `before` has the tallies of `now`.
pub fn stranded(now: Survey, before: [Tally], stations: Set<Station>) -> List<Person> {
  proved require are_tallies_of(now.air.net, now.conditions, before)

  claim if now.conditions.without(stations) returns after {
    are_stranded(now.air.net, now.conditions, after, result)
  }

  // A pasted directory may have hundreds of such rows, and a survey for each would be slow.
  if not now.air.two_way.has_any(stations) {
    proof idle_stations_strand_nobody(now.air.net, now.conditions, stations)
    return []
  }

  stranded_between(now, before, now.without(stations))
}

fn stranded_between(now: Survey, before: [Tally], left: Survey) -> List<Person> {
  spec net = now.air.net
  proved require left.air.net == net and is_no_better(left.conditions, now.conditions)
  proved require are_tallies_of(net, now.conditions, before)

  claim are_stranded(net, now.conditions, left.conditions, result)

  after = tallies(left)
  groups = before.filter_map(tally => tally.group).max() else 0
  anchors = List.filled_by(groups, at => anchor(before, after, at + 1))
  is_left_out = List.filled_by(before.size, person => {
    group = before[person].group else return false
    not after[person].shares_group(after[anchors[group - 1]]) and not left.is_off_air(person)
  })

  prove every person in 0..before.size {
    is_left_out[person] == is_stranded(net, now.conditions, left.conditions, person)
  } by {
    if before[person].group is some(group) {
      remains_with_anchor(
        net,
        now.conditions,
        left.conditions,
        before,
        after,
        group,
        anchors[group - 1],
        person,
      )
    }
  }

  var found = List<Person>()
  for person in 0..before.size {
    invariant found.size == range_list(0, person)
      .count(done => is_stranded(net, now.conditions, left.conditions, done))
    invariant every done in found { done < person }
    invariant every done in 0..person { found.has(done) == is_left_out[done] }

    if is_left_out[person] { found.push(person) }
  }

  found
}

// The earliest of a group's members who are left able to raise the most. What remains of the group
// is whoever they can still raise.
fn anchor(before: [Tally], after: [Tally], group: Int) -> Person {
  proved require after.size == before.size

  claim is_anchor(before, after, group, result)

  var best: Person? = none
  for person, tally in before {
    invariant match best {
      none => every done in before[..person] { done.group != group }
      some(earlier) => is_anchor(before[..person], after, group, earlier)
    }

    if tally.group != group { continue }
    if best is some(earlier) and after[earlier].reached() >= after[person].reached() { continue }
    best = person
  }

  best else panic("every group has members")
}
