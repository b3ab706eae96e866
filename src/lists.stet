// What each screen lists, and in which order. `query` is what's been typed, during a search.
import unicode { name_key }
import ./entry { Entry }
import ./losses { is_cut_off, lost_by }
import ./network { Network, Person }
import ./roll { Roll }
import ./search
import ./situation { Situation }
import ./survey { Standing }

pub fn roster(situation: Situation, query: Str?) -> List<Entry> {
  claim if query is none {
    every person in 0..situation.net().volunteers.size { result.has(:volunteer(person)) }
  }

  var people = matching_people(situation.net(), query)
  people.sort_by(person => {
    if situation.is_off_air(person) { return (2, 0) }
    (Int(not is_cut_off(situation, person)), -lost_by(situation, person))
  })

  people.map(person => Entry.volunteer(person))
}

// `standings` are with the picked volunteer.
pub fn contacts(
  net: Network,
  picked: Person,
  standings: [Standing],
  lists_out_of_reach: Bool,
  query: Str?,
) -> List<Entry> {
  claim if query is none {
    every person in 0..net.volunteers.size {
      result.has(:volunteer(person))
        == (person != picked and (lists_out_of_reach or standings[person].is_usually_reached()))
    }
  }

  var people = matching_people(net, query)
  people.retain(person => {
    person != picked and (lists_out_of_reach or standings[person].is_usually_reached())
  })

  people.sort_by(person => rank(standings[person]))
  people.map(person => Entry.volunteer(person))
}

pub fn stations(net: Network, roll: Roll, query: Str?) -> List<Entry> {
  roll.order.filter(entry => search.matches(net, entry, query))
}

// They're in order of call sign, which breaks the ties in any later sort.
fn matching_people(net: Network, query: Str?) -> List<Person> {
  claim if query is none {
    every person in 0..net.volunteers.size { result.has(person) }
  }

  var people = net.everyone()
  people.retain(person => search.matches(net, :volunteer(person), query))
  people.sort_by(person => name_key(net.volunteers[person].call))
  people
}

// Those who are cut off come first, so that a long list can't hide them.
fn rank(standing: Standing) -> (Int, Int) {
  match standing {
    :cut_off(_) => (0, 0)
    :reached(chain) => (1, chain.size)
    :out_of_reach => (2, 0)
    :off_air(_) => (3, 0)
  }
}
