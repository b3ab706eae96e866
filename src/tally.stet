// Counts each volunteer's contacts, and finds the groups that the network falls into.
part proofs/tally

import ./contact { can_talk }
import ./coverage { Conditions, as_usual, is_off_air }
import ./network { Network, Person }
import ./reach { can_raise }
import ./survey { Survey }

// A group is everyone who can pass a message to each other. They're numbered from 1, the largest
// first, and someone who's alone is in none.
pub data Tally { direct: Int = 0, relayed: Int = 0, group: Int? = none }

pub fn Tally.reached(self) -> Int { @direct + @relayed }

pub fn Tally.shares_group(self, other: Tally) -> Bool {
  @group is not none and @group == other.group
}

pub spec fn are_tallies_of(net: Network, conditions: Conditions, counted: [Tally]) -> Bool {
  counted.size == net.volunteers.size
    and (every person, tally in counted { is_tally_of(net, conditions, person, tally) })
    and every a in 0..counted.size, b in 0..counted.size {
      if a != b {
        can_raise(net, conditions, a, b)
          == (counted[a].group is not none and counted[a].group == counted[b].group)
      }
    }
}

pub spec fn is_tally_of(net: Network, conditions: Conditions, person: Int, tally: Tally) -> Bool {
  tally.direct == direct_count(net, conditions, person)
    and tally.direct + tally.relayed == reach_count(net, conditions, person)
    and (tally.group is none) == (reach_count(net, conditions, person) == 0)
}

pub spec fn direct_count(net: Network, conditions: Conditions, person: Int) -> Int {
  range_list(0, net.volunteers.size).count(other => can_talk(net, conditions, person, other))
}

// How many others someone can raise, directly or not.
pub spec fn reach_count(net: Network, conditions: Conditions, person: Int) -> Int {
  range_list(0, net.volunteers.size)
    .count(other => other != person and can_raise(net, conditions, person, other))
}

// Returns each volunteer's tally, by their place in the roster.
pub fn tallies(all: Survey) -> List<Tally> {
  claim are_tallies_of(all.air.net, all.conditions, result)

  spec net = all.air.net
  spec conditions = all.conditions
  found = groups(all)
  counted = List.filled_by(all.air.net.volunteers.size, person => tally_of(all, found, person))
  prove every a in 0..counted.size, b in 0..counted.size {
    if a != b {
      can_raise(net, conditions, a, b)
        == (counted[a].group is not none and counted[a].group == counted[b].group)
    }
  } by {
    same_number(net, conditions, found, a, b, counted[a].group, counted[b].group)
  }

  counted
}

fn tally_of(all: Survey, found: [List<Person>], person: Person) -> Tally {
  proved require are_groups_of(all.air.net, all.conditions, found),
    person < all.air.net.volunteers.size

  claim is_tally_of(all.air.net, all.conditions, person, result)
  claim is_numbered(found, person, result.group)

  proof direct_within_reach(all.air.net, all.conditions, person)
  at = found.find_where(members => members.has(person)) else return Tally {}
  direct = count_direct(all, person)
  Tally { direct, relayed: found[at].size - 1 - direct, group: at + 1 }
}

fn count_direct(all: Survey, person: Person) -> Int {
  claim result == direct_count(all.air.net, all.conditions, person)

  row = all.talks[person]
  row.count(is_contact => is_contact)
}

fn groups(all: Survey) -> List<List<Person>> {
  claim are_groups_of(all.air.net, all.conditions, result)

  size = all.air.net.volunteers.size
  var found = List<List<Person>>(), is_placed = List.filled(size, false)
  for first in 0..size {
    invariant every person in 0..first { is_placed[person] }
    invariant every members in found {
      members.size > 1 and is_group(all.air.net, all.conditions, members)
    }

    invariant every person in 0..size {
      if is_placed[person] {
        reach_count(all.air.net, all.conditions, person) == 0
          or any members in found { members.has(person) }
      }
    }

    if is_placed[first] { continue }
    members = group_of(all, first)
    spec before = is_placed
    for at, person in members {
      invariant every each in 0..size {
        is_placed[each] == (before[each] or members[..at].has(each))
      }

      is_placed[person] = true
    }

    if members.size > 1 { found.push(members) }
  }

  found.sorted_by(members => -members.size)
}

fn group_of(all: Survey, first: Person) -> List<Person> {
  claim result.has(first) and is_group(all.air.net, all.conditions, result)

  spec net = all.air.net
  spec conditions = all.conditions
  chains = all.chains(first)
  var members = List<Person>()
  for person, chain in chains {
    invariant members.size
      == range_list(0, person).count(other => can_raise(net, conditions, first, other))
    invariant every member in members { member < person }
    invariant every other in 0..person {
      members.has(other) == can_raise(net, conditions, first, other)
    }

    if not chain.is_empty() { members.push(person) }
  }

  proof reach.raises_self(net, conditions, first)
  prove every member in members {
    members.size == reach_count(net, conditions, member) + 1
      and every other in 0..net.volunteers.size {
        members.has(other) == can_raise(net, conditions, member, other)
      }
  } by {
    reach_is_shared(net, conditions, first, member)
  }

  members
}
