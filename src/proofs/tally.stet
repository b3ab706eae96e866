// Why the tallies are right.
part of tally

import ../relay

// The members are everyone that any one of them can raise.
spec fn is_group(net: Network, conditions: Conditions, members: [Person]) -> Bool {
  every member in members {
    member < net.volunteers.size
      and members.size == reach_count(net, conditions, member) + 1
      and every other in 0..net.volunteers.size {
        members.has(other) == can_raise(net, conditions, member, other)
      }
  }
}

spec fn are_groups_of(net: Network, conditions: Conditions, found: [List<Person>]) -> Bool {
  (every members in found { members.size > 1 and is_group(net, conditions, members) })
    and every person in 0..net.volunteers.size {
      reach_count(net, conditions, person) == 0 or any members in found { members.has(person) }
    }
}

// Whether `number` is that of the first group that has this person.
spec fn is_numbered(found: [List<Person>], person: Person, number: Int?) -> Bool {
  match number {
    none => every members in found { not members.has(person) }
    some(n) => 1 <= n <= found.size
      and found[n - 1].has(person)
      and every earlier in 0..n - 1 { not found[earlier].has(person) }
  }
}

// Two people who can raise each other can raise the same people. This is why one search serves a
// whole group.
pub proof fn reach_is_shared(net: Network, conditions: Conditions, first: Int, member: Person) {
  require can_raise(net, conditions, first, member), member < net.volunteers.size
  claim every other in 0..net.volunteers.size {
    can_raise(net, conditions, first, other) == can_raise(net, conditions, member, other)
  }

  claim reach_count(net, conditions, member) + 1
    == range_list(0, net.volunteers.size).count(other => can_raise(net, conditions, first, other))

  reach.raising_is_mutual(net, conditions, first, member)
  prove every other in 0..net.volunteers.size {
    can_raise(net, conditions, first, other) == can_raise(net, conditions, member, other)
  } by {
    if can_raise(net, conditions, first, other) {
      reach.raising_carries_on(net, conditions, member, first, other)
    }

    // Each can pass a message through the other.
    if can_raise(net, conditions, member, other) {
      reach.raising_carries_on(net, conditions, first, member, other)
    }
  }

  count_differs_at(
    range_list(0, net.volunteers.size),
    member,
    other => can_raise(net, conditions, first, other),
    other => other != member and can_raise(net, conditions, member, other),
  )
}

proof fn direct_within_reach(net: Network, conditions: Conditions, person: Person) {
  claim direct_count(net, conditions, person) <= reach_count(net, conditions, person)

  prove every other in 0..net.volunteers.size {
    if can_talk(net, conditions, person, other) {
      other != person and can_raise(net, conditions, person, other)
    }
  } by {
    reach.chain_raises(net, conditions, person, other, [person, other])
  }
}

proof fn same_number(
  net: Network,
  conditions: Conditions,
  found: [List<Person>],
  a: Person,
  b: Person,
  of_a: Int?,
  of_b: Int?,
) {
  require a != b, a < net.volunteers.size, b < net.volunteers.size
  require are_groups_of(net, conditions, found),
    is_numbered(found, a, of_a),
    is_numbered(found, b, of_b)
  claim can_raise(net, conditions, a, b) == (of_a is not none and of_a == of_b)

  if can_raise(net, conditions, a, b) {
    prove range_list(0, net.volunteers.size)[b] == b
    prove reach_count(net, conditions, a) > 0
  }
}

// An outage adds nobody, and leaves no way to raise those who are off the air. So the others that
// someone usually raises are each still raised, or off the air, or lost.
pub proof fn losses_are_the_difference(net: Network, conditions: Conditions, person: Person) {
  spec everyone = range_list(0, net.volunteers.size)
  claim reach_count(net, as_usual, person) - reach_count(net, conditions, person)
    == everyone.count(
      other => other != person
        and is_off_air(net, conditions, other)
        and can_raise(net, as_usual, person, other)
    )
      + everyone.count(other => {
        not is_off_air(net, conditions, other)
          and can_raise(net, as_usual, person, other)
          and not can_raise(net, conditions, person, other)
      })

  reach.raises_self(net, conditions, person)
  prove every other in 0..net.volunteers.size {
    if other != person and can_raise(net, conditions, person, other) {
      can_raise(net, as_usual, person, other) and not is_off_air(net, conditions, other)
    }
  } by {
    reach.outage_adds_nobody(net, conditions, as_usual, person, other)

    // So nobody is counted both as raised and as off the air.
    if is_off_air(net, conditions, other) {
      reach.off_air_is_not_raised(net, conditions, person, other)
    }
  }
}

pub proof fn reach_starts_with_a_contact(net: Network, conditions: Conditions, person: Person) {
  claim (reach_count(net, conditions, person) > 0) == contact.has_contact(net, conditions, person)

  direct_within_reach(net, conditions, person)
  prove every other in 0..net.volunteers.size, route: relay.Route {
    if other != person and reach.can_relay(net, conditions, person, other, route.people) {
      contact.has_contact(net, conditions, person)
    }
  }
}
