// Why what remains of a group can be found from one of its members, and why some stations
// needn't be tried at all.
part of strand

import ../contact { can_talk }
import ../evidence { has_passed_both_ways }
import ../reach

spec fn is_anchor(before: [Tally], after: [Tally], group: Int, best: Int) -> Bool {
  0 <= best < before.size <= after.size
    and before[best].group == group
    and every other in 0..before.size {
      if before[other].group == group {
        mine = after[best].direct + after[best].relayed
        theirs = after[other].direct + after[other].relayed
        theirs < mine or (theirs == mine and best <= other)
      }
    }
}

proof fn remains_with_anchor(
  net: Network,
  now: Conditions,
  later: Conditions,
  before: [Tally],
  after: [Tally],
  group: Int,
  best: Person,
  person: Person,
) {
  require are_tallies_of(net, now, before),
    are_tallies_of(net, later, after),
    is_no_better(later, now)
  require is_anchor(before, after, group, best), person < before.size, before[person].group == group
  claim after[person].shares_group(after[best]) == remains(net, now, later, person)

  reach.raises_self(net, now, person)

  // The anchor's piece outranks every other, and no other outranks it.
  if can_raise(net, later, person, best) {
    tally.reach_is_shared(net, later, person, best)
    tally.reach_is_shared(net, later, person, person)
  } else {
    prove every member in 0..best {
      if can_raise(net, later, person, member) {
        before[member].group == group
          and reach_count(net, later, member) == reach_count(net, later, person)
      }
    } by {
      reach.outage_adds_nobody(net, later, now, person, member)
      tally.reach_is_shared(net, later, person, member)
      tally.reach_is_shared(net, later, person, person)
    }

    prove not outranks(net, later, person, best)
  }
}

// No contact uses such stations, so everyone can raise just whom they could before.
proof fn idle_stations_strand_nobody(net: Network, now: Conditions, stations: Set<Station>) {
  require every station in stations { not has_passed_both_ways(net.tests, station) }
  claim if now.without(stations) returns after { are_stranded(net, now, after, []) }

  if now.without(stations) returns after {
    prove every near: Int, far: Int {
      if can_talk(net, now, near, far) { can_talk(net, after, near, far) }
    }

    prove every start: Int, end: Int {
      can_raise(net, now, start, end) == can_raise(net, after, start, end)
    } by {
      if can_raise(net, after, start, end) { reach.outage_adds_nobody(net, after, now, start, end) }
    }

    prove every person in 0..net.volunteers.size { not is_stranded(net, now, after, person) } by {
      unfold is_stranded(net, now, after, person)
    }
  }
}
