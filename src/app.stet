// Where the user is in the network, and how each action moves them. It knows nothing of the screen.
import text_search
import unicode { name_key }
import ./contact { Link }
import ./coverage { Coverage, Power }
import ./load { Loaded }
import ./network { Network, Person, Volunteer }
import ./sheet { Problem }
import ./survey { Standing, Survey }
import ./tally { Tally, tallies }
import ./words

// What's worked out once, at the start.
type Facts { survey: Survey, normal: List<Tally>, blackout: List<Tally>, warnings: List<Problem> }

pub type Screen = roster | contacts(picked: Person) | opened(picked: Person, contact: Person)

// The App is copied for each key, so whatever is large is Frozen.
pub type App {
  facts: Frozen<Facts>,
  pub readonly power: Power = :normal,
  pub readonly lists_out_of_reach: Bool = false,
  pub readonly query: Text? = none,  // what's been typed, during a search
  pub readonly screen: Screen = :roster,
  standings: Frozen<List<Standing>> = Frozen.of([]),  // with the picked volunteer
  pub readonly listed: List<Person> = [],
  pub readonly cursor: Size = 0,  // a position in `listed`
}

pub fn App.new(take loaded: Loaded) -> App {
  all = Survey.new(loaded.network)
  facts = Facts {
    normal: tallies(all, :normal),
    blackout: tallies(all, :blackout),
    survey: all,
    warnings: loaded.warnings,
  }

  var app = App { facts: Frozen.of(facts) }
  app.relist(none)
  app
}

pub fn App.air(self) -> read Coverage { @facts.survey.air }

pub fn App.net(self) -> read Network { @facts.survey.air.net }

pub fn App.volunteer(self, person: Person) -> read Volunteer { @net().volunteers[person] }

pub fn App.warnings(self) -> [Problem] { @facts.warnings }

pub fn App.tallies(self) -> [Tally] {
  match @power {
    :normal => @facts.normal
    :blackout => @facts.blackout
  }
}

// How many people someone can usually raise, but can't now.
pub fn App.lost(self, person: Person) -> Int {
  @facts.normal[person].reached() - @tallies()[person].reached()
}

// Whether the blackout has taken all of someone's contacts.
pub fn App.is_cut_off(self, person: Person) -> Bool {
  @lost(person) > 0 and @tallies()[person].reached() == 0
}

pub fn App.standing(self, person: Person) -> read Standing { @standings.value[person] }

pub fn App.links(self, near: Person, far: Person) -> List<Link> {
  contact.links(@facts.survey.air, @power, near, far)
}

// The person under the cursor, unless the list is empty.
pub fn App.current(self) -> Person? { @listed.get(@cursor) }

pub fn App.move_to(edit self, row: Size) {
  if row < @listed.size { @cursor = row }
}

// Narrows the roster to those whom the person under the cursor can raise.
pub fn App.pick(edit self) {
  person = @current() else return
  @screen = :contacts(person)
  @query = none
  @relist(none)
}

// Opens the contact under the cursor.
pub fn App.open(edit self) {
  if @screen is :contacts(picked) and @current() is some(person) {
    @screen = :opened(picked, person)
    @query = none
  }
}

pub fn App.go_back(edit self) {
  match @screen {
    :roster => {}
    :contacts(picked) => {
      @screen = :roster
      @relist(picked)
    }
    :opened(picked, person) => {
      @screen = :contacts(picked)
      @relist(person)
    }
  }
}

pub fn App.toggle_blackout(edit self) {
  @power = if @power is :normal { :blackout } else { :normal }
  @relist(@current())
}

pub fn App.toggle_out_of_reach(edit self) {
  @lists_out_of_reach = not @lists_out_of_reach
  @relist(@current())
}

// Narrows the list to the calls and names that contain `query`. None ends the search.
pub fn App.search(edit self, take query: Text?) {
  @query = query
  @relist(@current())
}

// Lists the people for this screen, with the cursor on `keep` if they're among them.
fn App.relist(edit self, keep: Person?) {
  var people: List<Person> = List.filled_by(@net().volunteers.size, person => person)
  if @query is some(query) {
    people.retain(person => text_search.contains(words.full_name(@volunteer(person)), query))
  }

  people.sort_by(person => name_key(@volunteer(person).call))
  match @screen {
    :roster => people.sort_by(person => (not @is_cut_off(person), -@lost(person)))
    :contacts(picked) | :opened(picked, _) => {
      @standings = Frozen.of(@facts.survey.standings(@power, picked))
      people.retain(person => person != picked)
      if not @lists_out_of_reach {
        people.retain(person => @standing(person) is not :out_of_reach)
      }

      people.sort_by(person => rank(@standing(person)))
    }
  }

  @cursor = people.find_where(person => person == keep) else 0
  @listed = people
}

// Those who are cut off come first, so that a long list can't hide them.
fn rank(standing: Standing) -> Int {
  match standing {
    :cut_off(_) => 0
    :reached(chain) => chain.size
    :out_of_reach => Int.max_value()
  }
}
