// Counts each volunteer's contacts, and finds the groups that the network falls into.
import ./coverage { Power }
import ./network { Person }
import ./relay { shortest_chains }
import ./survey { Survey }

// A group is everyone who can pass a message to each other. They're numbered from 1, the largest
// first, and someone who's alone is in none.
pub data Tally { direct: Int = 0, relayed: Int = 0, group: Int? = none }

pub fn Tally.reached(self) -> Int { @direct + @relayed }

// Returns each volunteer's tally, by their place in the roster.
pub fn tallies(all: Survey, power: Power) -> List<Tally> {
  talks = all.talks(power)
  var counted = List.filled(talks.size, Tally {})
  for at, members in groups(talks) {
    for person in members {
      direct = talks[person].count(can_talk => can_talk)
      counted[person] = Tally { direct, relayed: members.size - 1 - direct, group: at + 1 }
    }
  }

  counted
}

fn groups(talks: [List<Bool>]) -> List<List<Person>> {
  var found = List<List<Person>>(), is_placed = List.filled(talks.size, false)
  for first in 0..talks.size {
    if is_placed[first] { continue }
    members = shortest_chains(talks, first).filter_map(chain => chain.last())
    for person in members { is_placed[person] = true }
    if members.size > 1 { found.push(members) }
  }

  found.sorted_by(members => -members.size)
}
