// Why what remains of a group can be found from one of its members.
part of strand

import ../reach

spec fn is_anchor(before: [Tally], after: [Tally], group: Int, best: Int) -> Bool {
  0 <= best < before.size <= after.size
    and before[best].group == group
    and every other in 0..before.size {
      if before[other].group == group {
        mine = after[best].direct + after[best].relayed
        theirs = after[other].direct + after[other].relayed
        theirs < mine or (theirs == mine and best <= other)
      }
    }
}

proof fn remains_with_anchor(
  net: Network,
  now: Conditions,
  later: Conditions,
  before: [Tally],
  after: [Tally],
  group: Int,
  best: Person,
  person: Person,
) {
  require are_tallies_of(net, now, before),
    are_tallies_of(net, later, after),
    is_no_better(later, now)
  require is_anchor(before, after, group, best), person < before.size, before[person].group == group
  claim after[person].shares_group(after[best]) == remains(net, now, later, person)

  reach.raises_self(net, now, person)

  // The anchor's piece outranks every other, and no other outranks it.
  if can_raise(net, later, person, best) {
    tally.reach_is_shared(net, later, person, best)
    tally.reach_is_shared(net, later, person, person)
  } else {
    prove every member in 0..best {
      if can_raise(net, later, person, member) {
        before[member].group == group
          and reach_count(net, later, member) == reach_count(net, later, person)
      }
    } by {
      reach.outage_adds_nobody(net, later, now, person, member)
      tally.reach_is_shared(net, later, person, member)
      tally.reach_is_shared(net, later, person, person)
    }

    prove not outranks(net, later, person, best)
  }
}
