// Where the user is in the network, and how each action moves them. It knows nothing of the screen.
import text_search
import unicode { name_key }
import ./coverage { Conditions, as_usual }
import ./doubt { Warning }
import ./load { Loaded }
import ./losses { is_cut_off, lost_by }
import ./network { Network, Person, Station, Volunteer }
import ./reach { can_raise }
import ./roll { Roll, are_rows_for }
import ./situation { Situation }
import ./strand { are_stranded }
import ./survey { Standing, are_standings_of, is_right }
import ./words

pub type Screen =
  | roster
  | warnings
  | stations(roll: Roll, left_on: Person?)  // `left_on` is where the roster's cursor was
  | contacts(picked: Person)
  | opened(picked: Person, contact: Person)

// What the user has chosen to see.
pub data Place {
  screen: Screen = :roster,
  lists_out_of_reach: Bool = false,
  query: Text? = none,  // what's been typed, during a search
}

// The App is copied for each key, so whatever is large is Frozen.
pub type App {
  pub readonly situation: Situation,
  pub readonly warnings: Frozen<List<Warning>>,
  pub readonly place: Place,
  pub readonly standings: Frozen<List<Standing>>,  // with the picked volunteer
  pub readonly listed: List<Size>,  // people, or on the page of stations, positions in its rows
  pub readonly cursor: Size,  // a position in `listed`
}
  claim is_current(@situation.net(), @situation.conditions(), @place, @standings.value)
  claim is_list_for(@situation.net(), @place, @listed)

// Neither the standings nor those who'd be stranded are ever left over from another volunteer, or
// from other conditions.
spec fn is_current(
  net: Network,
  conditions: Conditions,
  place: Place,
  standings: [Standing],
) -> Bool {
  match place.screen {
    :roster | :warnings => true
    :stations(roll, _) => are_rows_for(net, conditions, roll.rows.value)
    :contacts(picked) | :opened(picked, _) => are_standings_of(net, conditions, picked, standings)
  }
}

// Only a search hides anyone. Those who are lost or off the air stay on a volunteer's list.
spec fn is_list_for(net: Network, place: Place, listed: [Person]) -> Bool {
  place.query is not none or every person in 0..net.volunteers.size {
    match place.screen {
      :roster | :warnings => listed.has(person)
      :contacts(picked) => listed.has(person)
        == (person != picked
          and (place.lists_out_of_reach or can_raise(net, as_usual, picked, person)))
      :stations(_, _) | :opened(_, _) => true
    }
  }
}

pub fn App.new(take loaded: Loaded) -> App {
  claim result.net() == (old loaded).network and result.warnings.value == (old loaded).warnings

  App.at(Situation(loaded.network), Frozen.of(loaded.warnings), Place {}, none)
}

// Lists the people or the rows for a place, with the cursor on `keep` if they're among them.
fn App.at(
  take situation: Situation,
  take warnings: Frozen<List<Warning>>,
  take place: Place,
  keep: Size?,
) -> App {
  proved require if place.screen is :stations(roll, _) {
    are_rows_for(situation.net(), situation.conditions(), roll.rows.value)
  }

  claim result.place == old place
  claim identical(result.situation, old situation) and identical(result.warnings, old warnings)

  var listed = matching_people(situation.net(), place.query), standings = List<Standing>()
  match place.screen {
    :roster | :warnings => listed.sort_by(person => {
      if situation.is_off_air(person) { return (2, 0) }
      (Int(not is_cut_off(situation, person)), -lost_by(situation, person))
    })
    :stations(roll, _) => listed = roll.matching(situation.net(), place.query)
    :contacts(picked) | :opened(picked, _) => {
      standings = situation.standings(picked)
      prove every person, standing in standings {
        standing.is_usually_reached() == can_raise(situation.net(), as_usual, picked, person)
      } by {
        survey.standing_tells_the_usual_reach(
          situation.net(),
          situation.conditions(),
          picked,
          person,
          standing,
        )
      }

      listed.retain(person => {
        person != picked and (place.lists_out_of_reach or standings[person].is_usually_reached())
      })

      listed.sort_by(person => rank(standings[person]))
    }
  }

  cursor = listed.find_where(person => person == keep) else 0
  App { situation, warnings, place, standings: Frozen.of(standings), listed, cursor }
}

// Those whose call or name contains `query`, or else everyone, in order of call sign.
fn matching_people(net: Network, query: Str?) -> List<Person> {
  claim if query is none {
    every person in 0..net.volunteers.size { result.has(person) }
  }

  var people = net.everyone()
  if query is some(typed) {
    people.retain(person => text_search.contains(words.full_name(net.volunteers[person]), typed))
  }

  people.sort_by(person => name_key(net.volunteers[person].call))
  people
}

// Those who are cut off come first, so that a long list can't hide them.
fn rank(standing: Standing) -> (Int, Int) {
  match standing {
    :cut_off(_) => (0, 0)
    :reached(chain) => (1, chain.size)
    :out_of_reach => (2, 0)
    :off_air(_) => (3, 0)
  }
}

pub fn App.net(self) -> read Network { @situation.net() }

pub fn App.conditions(self) -> read Conditions { @situation.conditions() }

pub fn App.volunteer(self, person: Person) -> read Volunteer { @net().volunteers[person] }

pub fn App.standing(self, person: Person) -> read Standing {
  claim if @place.screen is :contacts(picked) | :opened(picked, _) {
    is_right(@net(), @conditions(), picked, person, result)
  }

  @standings.value[person]
}

// The person or the row under the cursor, unless the list is empty.
pub fn App.current(self) -> Size? { @listed.get(@cursor) }

pub fn App.move_to(edit self, row: Size) {
  if row < @listed.size { @cursor = row }
}

// Narrows the roster to those whom the person under the cursor can raise.
pub fn App.pick(edit self) {
  person = @current() else return
  @go_to(Place { ..@place, screen: :contacts(person), query: none }, none)
}

// Opens the contact under the cursor.
pub fn App.open(edit self) {
  if @place.screen is :contacts(picked) and @current() is some(person) {
    @place = Place { ..@place, screen: :opened(picked, person), query: none }
  }
}

pub fn App.open_warnings(edit self) {
  if @place.screen is :roster { @place.screen = :warnings }
}

pub fn App.open_stations(edit self) {
  if @place.screen is not :roster { return }
  @go_to(
    Place {
      ..@place,
      screen: :stations(Roll.new(@situation.now.survey, @situation.now.tallies), @current()),
      query: none,
    },
    none,
  )
}

pub fn App.go_back(edit self) {
  match @place.screen {
    :roster => {}
    :warnings => @place.screen = :roster
    :stations(_, left_on) => @go_to(Place { ..@place, screen: :roster }, left_on)
    :contacts(picked) => @go_to(Place { ..@place, screen: :roster }, picked)
    :opened(picked, person) => @go_to(Place { ..@place, screen: :contacts(picked) }, person)
  }
}

pub fn App.toggle_blackout(edit self) {
  claim @conditions().power != (old self).conditions().power
    and @conditions().off == (old self).conditions().off

  @change_to(@situation.on_other_power())
}

// Switches the row under the cursor, and ends any search.
pub fn App.switch_row(edit self) {
  // Those whom the row named are just those who are stranded by taking it off.
  claim if (old @place).screen is :stations(shown, _)
      and (old @listed).get(old @cursor) is some(chosen)
      and shown.rows.value.get(chosen) is some(row)
      and not row.is_off((old self).conditions()) {
    row.is_off(@conditions())
      and are_stranded(@net(), (old self).conditions(), @conditions(), row.stranded)
  }

  :stations(roll, _) = @place.screen else return
  at = @current() else return
  @switch(copy roll.rows.value[at].stations)
  @search(none)
}

// Takes these stations off the air, or puts them back if they're all off.
pub fn App.switch(edit self, stations: Set<Station>) {
  spec before = (old self).conditions()
  claim @net() == (old self).net()
  claim if before.off.has_all(stations) {
    @conditions() == Conditions { ..before, off: before.off.difference(stations) }
  } else {
    (before.without(stations) returns _) and identical(@conditions(), before.without(stations))
  }

  @change_to(@situation.switched(stations))
}

pub fn App.put_all_back(edit self) {
  claim @conditions().off.is_empty() and @conditions().power == (old self).conditions().power

  @change_to(@situation.with_all_back())
}

fn App.change_to(edit self, take situation: Situation) {
  claim identical(@situation, old situation)

  var place = @place
  if @place.screen is :stations(shown, left_on) {
    // Only the power moves the rows, so that they keep still during a roll call.
    var roll = Roll.new(situation.now.survey, situation.now.tallies)
    if situation.conditions().power == @conditions().power { roll.order = shown.order }
    place.screen = :stations(roll, left_on)
  }

  self = App.at(situation, @warnings, place, @current())
}

pub fn App.toggle_out_of_reach(edit self) {
  @go_to(Place { ..@place, lists_out_of_reach: not @place.lists_out_of_reach }, @current())
}

// Narrows the list to the calls and names that contain `query`. None ends the search.
pub fn App.search(edit self, take query: Text?) {
  claim identical(@situation, old @situation)

  @go_to(Place { ..@place, query }, @current())
  if @place.query is some(typed) and @best_match(typed) is some(row) { @move_to(row) }
}

// The position of the row that has just this name. Failing that, a volunteer is likelier to be
// meant than the radio of theirs that's under the cursor.
fn App.best_match(self, typed: Str) -> Size? {
  if typed.is_empty() { return none }
  if @listed.find_where(each => is_just(@name_of(each), typed)) is some(named) { return named }

  :stations(roll, _) = @place.screen else return none
  rows = roll.rows.value
  owner = try rows[try @current()].owner
  @listed.find_where(at => rows[at].owner == owner and rows[at].name == @volunteer(owner).call)
}

// The call sign or the station's name of something that's listed.
fn App.name_of(self, listed: Size) -> Text {
  :stations(roll, _) = @place.screen else return @volunteer(listed).call
  roll.rows.value[listed].name
}

// A name's key ignores spaces at its ends, but in a search they count.
fn is_just(name: Str, typed: Str) -> Bool {
  typed == unicode.trim(typed) and name_key(typed) == name_key(name)
}

fn App.go_to(edit self, take place: Place, keep: Size?) {
  proved require if place.screen is :stations(roll, _) {
    are_rows_for(@net(), @conditions(), roll.rows.value)
  }

  claim identical(@situation, old @situation)

  self = App.at(@situation, @warnings, place, keep)
}
