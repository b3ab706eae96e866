// What a row of a list stands for. The roster and a volunteer's list have only volunteers, and the
// page of stations has all three kinds.
import ./network { Network, Person, RadioId, RepeaterId, Station }

pub type Entry = volunteer(Person) | radio(owner: Person, id: RadioId) | repeater(RepeaterId)

// The stations that go off the air with it.
pub fn Entry.stations(self, net: Network) -> Set<Station> {
  match self {
    :volunteer(person) => Set.of(net.volunteers[person].radios.map(id => Station.radio(id)))
    :radio(_, id) => Set.of([Station.radio(id)])
    :repeater(id) => Set.of([Station.repeater(id)])
  }
}
