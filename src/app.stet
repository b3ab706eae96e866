// Where the user is in the network, and how each action moves them. It knows nothing of the screen.
import unicode { name_key }
import ./load { Loaded }
import ./network { Network, Person, Volunteer }
import ./sheet { Problem }
import ./survey { Survey }
import ./tally { Tally, tallies }

// What's worked out once, at the start.
type Facts { survey: Survey, tallies: List<Tally>, warnings: List<Problem> }

// The App is copied for each key, so whatever is large is Frozen.
pub type App {
  facts: Frozen<Facts>,
  pub readonly listed: List<Person> = [],
  pub readonly cursor: Size = 0,  // a position in `listed`
}

pub fn App.new(take loaded: Loaded) -> App {
  all = Survey.new(loaded.network)
  facts = Facts { tallies: tallies(all, :normal), survey: all, warnings: loaded.warnings }
  var app = App { facts: Frozen.of(facts) }
  app.relist()
  app
}

pub fn App.net(self) -> read Network { @facts.survey.air.net }

pub fn App.volunteer(self, person: Person) -> read Volunteer { @net().volunteers[person] }

pub fn App.warnings(self) -> [Problem] { @facts.warnings }

pub fn App.tallies(self) -> [Tally] { @facts.tallies }

// The person under the cursor, unless the list is empty.
pub fn App.current(self) -> Person? { @listed.get(@cursor) }

pub fn App.move_to(edit self, row: Size) {
  if row < @listed.size { @cursor = row }
}

fn App.relist(edit self) {
  everyone: List<Person> = List.filled_by(@net().volunteers.size, person => person)
  @listed = everyone.sorted_by(person => name_key(@volunteer(person).call))
}
