// Where the user is in the network, and how each action moves them. It knows nothing of the screen.
import text_search
import unicode { name_key }
import ./contact { Link }
import ./coverage { Coverage, Power }
import ./load { Loaded }
import ./network { Network, Person, Volunteer }
import ./sheet { Problem }
import ./survey { Standing, Survey }
import ./tally { Tally, tallies }
import ./words

// What's worked out once, at the start.
type Facts { survey: Survey, normal: List<Tally>, blackout: List<Tally>, warnings: List<Problem> }

pub type Screen = roster | contacts(picked: Person) | opened(picked: Person, contact: Person)

// What the user has chosen to see.
pub data Place {
  screen: Screen = :roster,
  power: Power = :normal,
  lists_out_of_reach: Bool = false,
  query: Text? = none,  // what's been typed, during a search
}

// The App is copied for each key, so whatever is large is Frozen.
pub type App {
  facts: Frozen<Facts>,
  pub readonly place: Place,
  standings: Frozen<List<Standing>>,  // with the picked volunteer
  pub readonly listed: List<Person>,
  pub readonly cursor: Size,  // a position in `listed`
}

pub fn App.new(take loaded: Loaded) -> App {
  all = Survey.new(loaded.network)
  facts = Facts {
    normal: tallies(all, :normal),
    blackout: tallies(all, :blackout),
    survey: all,
    warnings: loaded.warnings,
  }

  App.at(Frozen.of(facts), Place {}, none)
}

// Lists the people for a place, with the cursor on `keep` if they're among them.
fn App.at(take facts: Frozen<Facts>, take place: Place, keep: Person?) -> App {
  var listed = matching_people(facts.survey.air.net, place.query), standings = List<Standing>()
  match place.screen {
    :roster => listed.sort_by(person => {
      (not facts.is_cut_off(place.power, person), -facts.lost(place.power, person))
    })
    :contacts(picked) | :opened(picked, _) => {
      standings = facts.survey.standings(place.power, picked)
      listed.retain(person => {
        person != picked and (place.lists_out_of_reach or standings[person] is not :out_of_reach)
      })

      listed.sort_by(person => rank(standings[person]))
    }
  }

  cursor = listed.find_where(person => person == keep) else 0
  App { facts, place, standings: Frozen.of(standings), listed, cursor }
}

// Those whose call or name contains `query`, or else everyone, in order of call sign.
fn matching_people(net: Network, query: Str?) -> List<Person> {
  var people: List<Person> = List.filled_by(net.volunteers.size, person => person)
  if query is some(typed) {
    people.retain(person => text_search.contains(words.full_name(net.volunteers[person]), typed))
  }

  people.sort_by(person => name_key(net.volunteers[person].call))
  people
}

// Those who are cut off come first, so that a long list can't hide them.
fn rank(standing: Standing) -> Int {
  match standing {
    :cut_off(_) => 0
    :reached(chain) => chain.size
    :out_of_reach => Int.max_value()
  }
}

fn Facts.tallies(self, power: Power) -> [Tally] {
  match power {
    :normal => @normal
    :blackout => @blackout
  }
}

fn Facts.lost(self, power: Power, person: Person) -> Int {
  @normal[person].reached() - @tallies(power)[person].reached()
}

fn Facts.is_cut_off(self, power: Power, person: Person) -> Bool {
  @lost(power, person) > 0 and @tallies(power)[person].reached() == 0
}

pub fn App.air(self) -> read Coverage { @facts.survey.air }

pub fn App.net(self) -> read Network { @facts.survey.air.net }

pub fn App.volunteer(self, person: Person) -> read Volunteer { @net().volunteers[person] }

pub fn App.warnings(self) -> [Problem] { @facts.warnings }

pub fn App.tallies(self) -> [Tally] { @facts.tallies(@place.power) }

// How many people someone can usually raise, but can't now.
pub fn App.lost(self, person: Person) -> Int { @facts.lost(@place.power, person) }

// Whether the blackout has taken all of someone's contacts.
pub fn App.is_cut_off(self, person: Person) -> Bool { @facts.is_cut_off(@place.power, person) }

pub fn App.standing(self, person: Person) -> read Standing { @standings.value[person] }

pub fn App.links(self, near: Person, far: Person) -> List<Link> {
  contact.links(@facts.survey.air, @place.power, near, far)
}

// The person under the cursor, unless the list is empty.
pub fn App.current(self) -> Person? { @listed.get(@cursor) }

pub fn App.move_to(edit self, row: Size) {
  if row < @listed.size { @cursor = row }
}

// Narrows the roster to those whom the person under the cursor can raise.
pub fn App.pick(edit self) {
  person = @current() else return
  @go_to(Place { ..@place, screen: :contacts(person), query: none }, none)
}

// Opens the contact under the cursor.
pub fn App.open(edit self) {
  if @place.screen is :contacts(picked) and @current() is some(person) {
    @place = Place { ..@place, screen: :opened(picked, person), query: none }
  }
}

pub fn App.go_back(edit self) {
  match @place.screen {
    :roster => {}
    :contacts(picked) => @go_to(Place { ..@place, screen: :roster }, picked)
    :opened(picked, person) => @go_to(Place { ..@place, screen: :contacts(picked) }, person)
  }
}

pub fn App.toggle_blackout(edit self) {
  power: Power = if @place.power is :normal { :blackout } else { :normal }
  @go_to(Place { ..@place, power }, @current())
}

pub fn App.toggle_out_of_reach(edit self) {
  @go_to(Place { ..@place, lists_out_of_reach: not @place.lists_out_of_reach }, @current())
}

// Narrows the list to the calls and names that contain `query`. None ends the search.
pub fn App.search(edit self, take query: Text?) { @go_to(Place { ..@place, query }, @current()) }

fn App.go_to(edit self, take place: Place, keep: Person?) { self = App.at(@facts, place, keep) }
