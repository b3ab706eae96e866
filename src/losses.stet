// What a blackout or an outage costs each volunteer, measured against the usual network.
import ./contact { has_contact }
import ./coverage { as_usual, is_off_air }
import ./network { Person }
import ./reach { can_raise, cuts_off }
import ./situation { Situation }
import ./survey { Standing, are_standings_of }
import ./tally

// How many people on the air someone can usually raise, but can't now.
pub fn lost_by(situation: Situation, person: Person) -> Int {
  spec net = situation.net()
  spec conditions = situation.conditions()
  claim result == range_list(0, net.volunteers.size).count(other => {
    not is_off_air(net, conditions, other)
      and can_raise(net, as_usual, person, other)
      and not can_raise(net, conditions, person, other)
  })

  proof tally.losses_are_the_difference(net, conditions, person)
  situation.usual.tallies[person].reached()
    - situation.now.tallies[person].reached()
    - absent_from(situation, person)
}

// How many others that someone can usually raise are off the air.
fn absent_from(situation: Situation, person: Person) -> Int {
  spec net = situation.net()
  claim result == range_list(0, net.volunteers.size).count(
    other => other != person
      and is_off_air(net, situation.conditions(), other)
      and can_raise(net, as_usual, person, other)
  )

  usual = situation.usual.tallies
  mine = usual[person]
  prove every other in 0..usual.size {
    if other != person {
      mine.shares_group(usual[other]) == can_raise(net, as_usual, person, other)
    }
  }

  off_air = situation.now.off_air
  absent = off_air.count(other => other != person and mine.shares_group(usual[other]))
  prove absent
    == off_air.count(other => other != person and can_raise(net, as_usual, person, other))
  absent
}

// Whether someone who's on the air has lost all their contacts.
pub fn is_cut_off(situation: Situation, person: Person) -> Bool {
  spec net = situation.net()
  spec conditions = situation.conditions()
  claim result
    == (not is_off_air(net, conditions, person)
      and has_contact(net, as_usual, person)
      and not has_contact(net, conditions, person))

  // In any conditions, someone can raise anyone at all only if they have a direct contact.
  proof tally.reach_starts_with_a_contact(net, as_usual, person)
  proof tally.reach_starts_with_a_contact(net, conditions, person)
  situation.usual.tallies[person].reached() > 0
    and situation.now.tallies[person].reached() == 0
    and not situation.is_off_air(person)
}

// On the usual chain to someone who's cut off, the step that leads on from the last person whom the
// chain's first can still raise. There's a way around any break before that. `standings` are with
// that first person.
pub fn step_to_blame(
  situation: Situation,
  standings: [Standing],
  usual: [Person],
) -> (Person, Person) {
  spec net = situation.net()
  spec conditions = situation.conditions()
  claim if usual.first() is some(start) and are_standings_of(net, conditions, start, standings) {
    cuts_off(net, conditions, start, result.0, result.1)
  }

  last = usual.find_last_where(each => standings[each] is :reached(_) or each == usual[0])
    else panic("a chain has a first person")
  (near, far) = (usual[last], usual[last + 1])
  prove if are_standings_of(net, conditions, usual[0], standings) {
    cuts_off(net, conditions, usual[0], near, far)
  } by {
    // The step's near end can be raised, and its far end can't.
    survey.standing_tells_the_reach(net, conditions, usual[0], near, standings[near])
    survey.standing_tells_the_reach(net, conditions, usual[0], far, standings[far])
    reach.last_step_is_broken(net, conditions, usual[0], near, far)
  }

  (near, far)
}
