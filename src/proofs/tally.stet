// Why the tallies are right.
part of tally

import ../relay

// The members are everyone that any one of them can raise.
spec fn is_group(net: Network, power: Power, members: [Person]) -> Bool {
  every member in members {
    member < net.volunteers.size
      and members.size == reach_count(net, power, member) + 1
      and every other in 0..net.volunteers.size {
        members.has(other) == can_raise(net, power, member, other)
      }
  }
}

spec fn are_groups_of(net: Network, power: Power, found: [List<Person>]) -> Bool {
  (every members in found { members.size > 1 and is_group(net, power, members) })
    and every person in 0..net.volunteers.size {
      reach_count(net, power, person) == 0 or any members in found { members.has(person) }
    }
}

// Whether `number` is that of the first group that has this person.
spec fn is_numbered(found: [List<Person>], person: Person, number: Int?) -> Bool {
  match number {
    none => every members in found { not members.has(person) }
    some(n) => 1 <= n <= found.size
      and found[n - 1].has(person)
      and every earlier in 0..n - 1 { not found[earlier].has(person) }
  }
}

// Two people who can raise each other can raise the same people. This is why one search serves a
// whole group.
proof fn reach_is_shared(net: Network, power: Power, first: Int, member: Person) {
  require can_raise(net, power, first, member), member < net.volunteers.size
  claim every other in 0..net.volunteers.size {
    can_raise(net, power, first, other) == can_raise(net, power, member, other)
  }

  claim reach_count(net, power, member) + 1
    == range_list(0, net.volunteers.size).count(other => can_raise(net, power, first, other))

  reach.raising_is_mutual(net, power, first, member)
  prove every other in 0..net.volunteers.size {
    can_raise(net, power, first, other) == can_raise(net, power, member, other)
  } by {
    if can_raise(net, power, first, other) {
      reach.raising_carries_on(net, power, member, first, other)
    }

    // Each can pass a message through the other.
    if can_raise(net, power, member, other) {
      reach.raising_carries_on(net, power, first, member, other)
    }
  }

  count_differs_at(
    range_list(0, net.volunteers.size),
    member,
    other => can_raise(net, power, first, other),
    other => other != member and can_raise(net, power, member, other),
  )
}

proof fn direct_within_reach(net: Network, power: Power, person: Person) {
  claim direct_count(net, power, person) <= reach_count(net, power, person)

  prove every other in 0..net.volunteers.size {
    if can_talk(net, power, person, other) {
      other != person and can_raise(net, power, person, other)
    }
  } by {
    reach.chain_raises(net, power, person, other, [person, other])
  }
}

proof fn same_number(
  net: Network,
  power: Power,
  found: [List<Person>],
  a: Person,
  b: Person,
  of_a: Int?,
  of_b: Int?,
) {
  require a != b, a < net.volunteers.size, b < net.volunteers.size
  require are_groups_of(net, power, found), is_numbered(found, a, of_a), is_numbered(found, b, of_b)
  claim can_raise(net, power, a, b) == (of_a is not none and of_a == of_b)

  if can_raise(net, power, a, b) {
    prove range_list(0, net.volunteers.size)[b] == b
    prove reach_count(net, power, a) > 0
  }
}

// A blackout adds nobody, so subtracting one count from the other counts those who are lost.
pub proof fn losses_are_the_difference(net: Network, power: Power, person: Person) {
  claim reach_count(net, :normal, person) - reach_count(net, power, person)
    == range_list(0, net.volunteers.size).count(other => {
      can_raise(net, :normal, person, other) and not can_raise(net, power, person, other)
    })

  reach.raises_self(net, power, person)
  prove every other in 0..net.volunteers.size {
    if can_raise(net, power, person, other) { can_raise(net, :normal, person, other) }
  } by {
    if power is :blackout { reach.blackout_adds_nobody(net, person, other) }
  }
}

pub proof fn reach_starts_with_a_contact(net: Network, power: Power, person: Person) {
  claim (reach_count(net, power, person) > 0) == contact.has_contact(net, power, person)

  direct_within_reach(net, power, person)
  prove every other in 0..net.volunteers.size, route: relay.Route {
    if other != person and reach.can_relay(net, power, person, other, route.people) {
      contact.has_contact(net, power, person)
    }
  }
}
