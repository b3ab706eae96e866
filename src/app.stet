// Where the user is in the network, and how each action moves them. It knows nothing of the screen.
import ./coverage { Conditions, as_usual }
import ./doubt { Warning }
import ./entry { Entry }
import ./lists
import ./load { Loaded }
import ./network { Network, Person, Station, Volunteer }
import ./reach { can_raise }
import ./roll { Roll, are_rows_for }
import ./search { best_match }
import ./situation { Situation }
import ./strand { are_stranded }
import ./survey { Standing, are_standings_of, is_right }

pub type Screen =
  | roster
  | warnings
  | stations(roll: Roll, left_on: Entry?)  // `left_on` is where the roster's cursor was
  | contacts(picked: Person)
  | opened(picked: Person, contact: Person)

// What the user has chosen to see.
pub data Place {
  screen: Screen = :roster,
  lists_out_of_reach: Bool = false,
  query: Text? = none,  // what's been typed, during a search
}

// The App is copied for each key, so whatever is large is Frozen.
pub type App {
  pub readonly situation: Situation,
  pub readonly warnings: Frozen<List<Warning>>,
  pub readonly place: Place,
  pub readonly standings: Frozen<List<Standing>>,  // with the picked volunteer
  pub readonly listed: List<Entry>,
  pub readonly cursor: Size,  // a position in `listed`
}
  claim is_current(@situation.net(), @situation.conditions(), @place, @standings.value)
  claim is_list_for(@situation.net(), @place, @listed)

// Neither the standings nor those who'd be stranded are ever left over from another volunteer, or
// from other conditions.
spec fn is_current(
  net: Network,
  conditions: Conditions,
  place: Place,
  standings: [Standing],
) -> Bool {
  match place.screen {
    :roster | :warnings => true
    :stations(roll, _) => are_rows_for(net, conditions, roll.rows.value)
    :contacts(picked) | :opened(picked, _) => are_standings_of(net, conditions, picked, standings)
  }
}

// Only a search hides anyone. Those who are lost or off the air stay on a volunteer's list.
spec fn is_list_for(net: Network, place: Place, listed: [Entry]) -> Bool {
  place.query is not none or every person in 0..net.volunteers.size {
    match place.screen {
      :roster | :warnings => listed.has(:volunteer(person))
      :contacts(picked) => listed.has(:volunteer(person))
        == (person != picked
          and (place.lists_out_of_reach or can_raise(net, as_usual, picked, person)))
      :stations(_, _) | :opened(_, _) => true
    }
  }
}

pub fn App.new(take loaded: Loaded) -> App {
  claim result.net() == (old loaded).network and result.warnings.value == (old loaded).warnings

  App.at(Situation(loaded.network), Frozen.of(loaded.warnings), Place {}, none)
}

// Makes the list for a place, with the cursor on `keep` if that's in it.
fn App.at(
  take situation: Situation,
  take warnings: Frozen<List<Warning>>,
  take place: Place,
  keep: Entry?,
) -> App {
  proved require if place.screen is :stations(roll, _) {
    are_rows_for(situation.net(), situation.conditions(), roll.rows.value)
  }

  claim result.place == old place
  claim identical(result.situation, old situation) and identical(result.warnings, old warnings)

  net = situation.net()
  var standings = List<Standing>()
  listed = match place.screen {
    :roster | :warnings => lists.roster(situation, place.query)
    :stations(roll, _) => lists.stations(net, roll, place.query)
    :contacts(picked) | :opened(picked, _) => {
      standings = situation.standings(picked)
      prove every person, standing in standings {
        standing.is_usually_reached() == can_raise(net, as_usual, picked, person)
      } by {
        survey.standing_tells_the_usual_reach(net, situation.conditions(), picked, person, standing)
      }

      lists.contacts(net, picked, standings, place.lists_out_of_reach, place.query)
    }
  }

  cursor = listed.find_where(entry => entry == keep) else 0
  App { situation, warnings, place, standings: Frozen.of(standings), listed, cursor }
}

pub fn App.net(self) -> read Network { @situation.net() }

pub fn App.conditions(self) -> read Conditions { @situation.conditions() }

pub fn App.volunteer(self, person: Person) -> read Volunteer { @net().volunteers[person] }

pub fn App.standing(self, person: Person) -> read Standing {
  claim if @place.screen is :contacts(picked) | :opened(picked, _) {
    is_right(@net(), @conditions(), picked, person, result)
  }

  @standings.value[person]
}

// What's under the cursor, unless the list is empty.
pub fn App.current(self) -> Entry? { @listed.get(@cursor) }

pub fn App.move_to(edit self, row: Size) {
  if row < @listed.size { @cursor = row }
}

// Narrows the roster to those whom the person under the cursor can raise.
pub fn App.pick(edit self) {
  some(:volunteer(person)) = @current() else return
  @go_to(Place { ..@place, screen: :contacts(person), query: none }, none)
}

// Opens the contact under the cursor.
pub fn App.open(edit self) {
  if @place.screen is :contacts(picked) and @current() is some(:volunteer(person)) {
    @place = Place { ..@place, screen: :opened(picked, person), query: none }
  }
}

pub fn App.open_warnings(edit self) {
  if @place.screen is :roster { @place.screen = :warnings }
}

pub fn App.open_stations(edit self) {
  if @place.screen is not :roster { return }
  @go_to(
    Place {
      ..@place,
      screen: :stations(Roll.new(@situation.now.survey, @situation.now.tallies), @current()),
      query: none,
    },
    none,
  )
}

pub fn App.go_back(edit self) {
  match @place.screen {
    :roster => {}
    :warnings => @place.screen = :roster
    :stations(_, left_on) => @go_to(Place { ..@place, screen: :roster }, left_on)
    :contacts(picked) => @go_to(Place { ..@place, screen: :roster }, :volunteer(picked))
    :opened(picked, person) =>
      @go_to(Place { ..@place, screen: :contacts(picked) }, :volunteer(person))
  }
}

pub fn App.toggle_blackout(edit self) {
  claim @conditions().power != (old self).conditions().power
    and @conditions().off == (old self).conditions().off

  @change_to(@situation.on_other_power())
}

// Switches the row under the cursor, and ends any search.
pub fn App.switch_row(edit self) {
  // Those whom the row named are just those who are stranded by taking it off.
  claim if (old @place).screen is :stations(shown, _)
      and (old @listed).get(old @cursor) is some(chosen)
      and shown.rows.value.get(chosen) is some(row)
      and not row.is_off((old self).conditions()) {
    row.is_off(@conditions())
      and are_stranded(@net(), (old self).conditions(), @conditions(), row.stranded)
  }

  :stations(roll, _) = @place.screen else return
  entry = @current() else return
  @switch(copy roll.row(entry).stations)
  @search(none)
}

// Takes these stations off the air, or puts them back if they're all off.
pub fn App.switch(edit self, stations: Set<Station>) {
  spec before = (old self).conditions()
  claim @net() == (old self).net()
  claim if before.off.has_all(stations) {
    @conditions() == Conditions { ..before, off: before.off.difference(stations) }
  } else {
    (before.without(stations) returns _) and identical(@conditions(), before.without(stations))
  }

  @change_to(@situation.switched(stations))
}

pub fn App.put_all_back(edit self) {
  claim @conditions().off.is_empty() and @conditions().power == (old self).conditions().power

  @change_to(@situation.with_all_back())
}

fn App.change_to(edit self, take situation: Situation) {
  claim identical(@situation, old situation)

  var place = @place
  if @place.screen is :stations(shown, left_on) {
    // Only the power moves the rows, so that they keep still during a roll call.
    var roll = Roll.new(situation.now.survey, situation.now.tallies)
    if situation.conditions().power == @conditions().power { roll.order = shown.order }
    place.screen = :stations(roll, left_on)
  }

  self = App.at(situation, @warnings, place, @current())
}

pub fn App.toggle_out_of_reach(edit self) {
  @go_to(Place { ..@place, lists_out_of_reach: not @place.lists_out_of_reach }, @current())
}

// Narrows the list to the calls and names that contain `query`. None ends the search.
pub fn App.search(edit self, take query: Text?) {
  claim identical(@situation, old @situation)

  @go_to(Place { ..@place, query }, @current())
  typed = @place.query else return
  if best_match(@net(), @listed, @current(), typed) is some(row) { @move_to(row) }
}

fn App.go_to(edit self, take place: Place, keep: Entry?) {
  proved require if place.screen is :stations(roll, _) {
    are_rows_for(@net(), @conditions(), roll.rows.value)
  }

  claim identical(@situation, old @situation)

  self = App.at(@situation, @warnings, place, keep)
}
