// Where the user is in the network, and how each action moves them. It knows nothing of the screen.
import text_search
import unicode { name_key }
import ./contact { Link, can_talk, has_contact, is_contact }
import ./coverage { Conditions, Coverage, Power, as_usual, is_off_air }
import ./doubt { Warning }
import ./load { Loaded }
import ./network { Network, Person, Station, Volunteer }
import ./reach { can_raise, cuts_off }
import ./roll { Roll, are_rows_for }
import ./strand { are_stranded }
import ./survey { Standing, Survey, is_blackout_of, is_right }
import ./tally { Tally, are_tallies_of, reach_count, tallies }
import ./words

// A survey, and what it adds up to.
type Outlook { survey: Survey, tallies: List<Tally>, off_air: List<Person> }
  claim are_tallies_of(@survey.air.net, @survey.conditions, @tallies)
  claim @off_air == range_list(0, @tallies.size)
    .filter(person => is_off_air(@survey.air.net, @survey.conditions, person))

// What's worked out once, at the start.
type Facts { normal: Frozen<Outlook>, blackout: Frozen<Outlook>, warnings: List<Warning> }
  claim identical(@normal.survey.conditions, as_usual)
  claim @blackout.survey.conditions == Conditions { power: :blackout }
  claim @blackout.survey.air.net == @normal.survey.air.net

pub type Screen =
  | roster
  | warnings
  | stations(roll: Roll, left_on: Person?)  // `left_on` is where the roster's cursor was
  | contacts(picked: Person)
  | opened(picked: Person, contact: Person)

// What the user has chosen to see.
pub data Place {
  screen: Screen = :roster,
  lists_out_of_reach: Bool = false,
  query: Text? = none,  // what's been typed, during a search
}

// The App is copied for each key, so whatever is large is Frozen.
pub type App {
  facts: Frozen<Facts>,
  now: Frozen<Outlook>,       // in the conditions that are chosen
  blackout: Frozen<Outlook>,  // with the same stations off the air
  pub readonly place: Place,
  standings: Frozen<List<Standing>>,  // with the picked volunteer
  pub readonly listed: List<Size>,    // people, or on the page of stations, positions in its rows
  pub readonly cursor: Size,          // a position in `listed`
}
  claim @now.survey.air.net == @facts.normal.survey.air.net
  claim is_blackout_of(@blackout.survey, @now.survey)
  claim is_current(@now.survey.air.net, @now.survey.conditions, @place, @standings.value)
  claim is_list_for(@now.survey.air.net, @place, @listed)

// Neither the standings nor those who'd be stranded are ever left over from another volunteer, or
// from other conditions.
spec fn is_current(
  net: Network,
  conditions: Conditions,
  place: Place,
  standings: [Standing],
) -> Bool {
  match place.screen {
    :roster | :warnings => true
    :stations(roll, _) => are_rows_for(net, conditions, roll.rows.value)
    :contacts(picked) | :opened(picked, _) => standings.size == net.volunteers.size
      and every person, standing in standings {
        is_right(net, conditions, picked, person, standing)
      }
  }
}

// Only a search hides anyone. Those who are lost or off the air stay on a volunteer's list.
spec fn is_list_for(net: Network, place: Place, listed: [Person]) -> Bool {
  place.query is not none or every person in 0..net.volunteers.size {
    match place.screen {
      :roster | :warnings => listed.has(person)
      :contacts(picked) => listed.has(person)
        == (person != picked
          and (place.lists_out_of_reach or can_raise(net, as_usual, picked, person)))
      :stations(_, _) | :opened(_, _) => true
    }
  }
}

pub fn App.new(take loaded: Loaded) -> App {
  claim result.net() == (old loaded).network and result.warnings() == (old loaded).warnings

  air = Frozen.of(Coverage.new(loaded.network))
  normal = outlook_of(Survey.new(air, as_usual))
  blackout = outlook_of(Survey.new(air, Conditions { power: :blackout }))
  facts = Frozen.of(Facts { normal, blackout, warnings: loaded.warnings })
  App.at(facts, normal, blackout, Place {}, none)
}

fn outlook_of(take all: Survey) -> Frozen<Outlook> {
  claim identical(result.survey, old all)

  off_air = all.air.net.everyone().filter(person => all.is_off_air(person))
  Frozen.of(Outlook { tallies: tallies(all), off_air, survey: all })
}

// Lists the people or the rows for a place, with the cursor on `keep` if they're among them.
fn App.at(
  take facts: Frozen<Facts>,
  take now: Frozen<Outlook>,
  take blackout: Frozen<Outlook>,
  take place: Place,
  keep: Size?,
) -> App {
  proved require now.survey.air.net == facts.normal.survey.air.net
  proved require is_blackout_of(blackout.survey, now.survey)
  proved require if place.screen is :stations(roll, _) {
    are_rows_for(now.survey.air.net, now.survey.conditions, roll.rows.value)
  }

  claim result.place == old place
  claim identical(result.facts, old facts) and identical(result.now, old now)

  var listed = matching_people(now.survey.air.net, place.query), standings = List<Standing>()
  match place.screen {
    :roster | :warnings => listed.sort_by(person => {
      if now.survey.is_off_air(person) { return (2, 0) }
      (Int(not facts.is_cut_off(now.value, person)), -facts.lost(now.value, person))
    })
    :stations(roll, _) => listed = roll.matching(now.survey.air.net, place.query)
    :contacts(picked) | :opened(picked, _) => {
      usual = facts.normal.survey.preferred_chains(facts.blackout.survey, picked)
      standings = now.survey.standings(blackout.survey, usual, picked)
      prove every person, standing in standings {
        standing.is_usually_reached() == can_raise(now.survey.air.net, as_usual, picked, person)
      } by {
        survey.standing_tells_the_usual_reach(
          now.survey.air.net, now.survey.conditions, picked, person, standing,
        )
      }

      listed.retain(person => {
        person != picked and (place.lists_out_of_reach or standings[person].is_usually_reached())
      })

      listed.sort_by(person => rank(standings[person]))
    }
  }

  cursor = listed.find_where(person => person == keep) else 0
  App { facts, now, blackout, place, standings: Frozen.of(standings), listed, cursor }
}

// Those whose call or name contains `query`, or else everyone, in order of call sign.
fn matching_people(net: Network, query: Str?) -> List<Person> {
  claim if query is none {
    every person in 0..net.volunteers.size { result.has(person) }
  }

  var people = net.everyone()
  if query is some(typed) {
    people.retain(person => text_search.contains(words.full_name(net.volunteers[person]), typed))
  }

  people.sort_by(person => name_key(net.volunteers[person].call))
  people
}

// Those who are cut off come first, so that a long list can't hide them.
fn rank(standing: Standing) -> (Int, Int) {
  match standing {
    :cut_off(_) => (0, 0)
    :reached(chain) => (1, chain.size)
    :out_of_reach => (2, 0)
    :off_air(_) => (3, 0)
  }
}

fn Facts.outlook(self, power: Power, off: Set<Station>) -> Frozen<Outlook> {
  claim result.survey.air.net == @normal.survey.air.net
  claim result.survey.conditions == Conditions { power, off }

  all_on = if power is :normal { @normal } else { @blackout }
  if off.is_empty() { all_on } else { outlook_of(all_on.survey.without(off)) }
}

fn Facts.lost(self, now: Outlook, person: Person) -> Int {
  proved require now.survey.air.net == @normal.survey.air.net

  spec net = now.survey.air.net
  claim result
    == reach_count(net, as_usual, person)
      - reach_count(net, now.survey.conditions, person)
      - range_list(0, net.volunteers.size).count(
        other => other != person
          and is_off_air(net, now.survey.conditions, other)
          and can_raise(net, as_usual, person, other)
      )

  usual = @normal.tallies
  prove every other in 0..usual.size {
    if person < usual.size and other != person {
      usual[person].shares_group(usual[other]) == can_raise(net, as_usual, person, other)
    }
  }

  absent = now.off_air.count(other => other != person and usual[person].shares_group(usual[other]))
  prove absent
    == now.off_air.count(other => other != person and can_raise(net, as_usual, person, other))
  prove absent == range_list(0, net.volunteers.size).count(
    other => other != person
      and is_off_air(net, now.survey.conditions, other)
      and can_raise(net, as_usual, person, other)
  )
  usual[person].reached() - now.tallies[person].reached() - absent
}

fn Facts.is_cut_off(self, now: Outlook, person: Person) -> Bool {
  @normal.tallies[person].reached() > 0
    and now.tallies[person].reached() == 0
    and not now.survey.is_off_air(person)
}

pub fn App.air(self) -> read Coverage { @now.survey.air.value }

pub fn App.net(self) -> read Network { @now.survey.air.net }

pub fn App.conditions(self) -> read Conditions { @now.survey.conditions }

pub fn App.volunteer(self, person: Person) -> read Volunteer { @net().volunteers[person] }

pub fn App.warnings(self) -> [Warning] { @facts.warnings }

pub fn App.tallies(self) -> [Tally] {
  claim are_tallies_of(@net(), @conditions(), result)

  @now.tallies
}

// How many people on the air someone can usually raise, but can't now.
pub fn App.lost(self, person: Person) -> Int {
  claim result == range_list(0, @net().volunteers.size).count(other => {
    not is_off_air(@net(), @conditions(), other)
      and can_raise(@net(), as_usual, person, other)
      and not can_raise(@net(), @conditions(), person, other)
  })

  proof tally.losses_are_the_difference(@net(), @conditions(), person)
  @facts.lost(@now.value, person)
}

pub fn App.is_off_air(self, person: Person) -> Bool {
  claim result == is_off_air(@net(), @conditions(), person)

  @now.survey.is_off_air(person)
}

// Whether someone who's on the air has lost all their contacts.
pub fn App.is_cut_off(self, person: Person) -> Bool {
  claim result
    == (not is_off_air(@net(), @conditions(), person)
      and has_contact(@net(), as_usual, person)
      and not has_contact(@net(), @conditions(), person))

  // In any conditions, someone can raise anyone at all only if they have a direct contact.
  proof tally.reach_starts_with_a_contact(@net(), as_usual, person)
  proof tally.reach_starts_with_a_contact(@net(), @conditions(), person)
  @facts.is_cut_off(@now.value, person)
}

pub fn App.standing(self, person: Person) -> read Standing {
  claim if @place.screen is :contacts(picked) | :opened(picked, _) {
    is_right(@net(), @conditions(), picked, person, result)
  }

  @standings.value[person]
}

// The step that leads on from the last person whom the picked volunteer can still raise, on their
// usual chain to someone who's cut off. There's a way around any break before that.
pub fn App.step_to_blame(self, usual: [Person]) -> (Person, Person) {
  claim if @place.screen is :contacts(picked) and usual.first() == picked {
    cuts_off(@net(), @conditions(), picked, result.0, result.1)
  }

  standings = @standings.value
  last = usual.find_last_where(each => standings[each] is :reached(_) or each == usual[0])
    else panic("a chain has a first person")
  (near, far) = (usual[last], usual[last + 1])
  prove if @place.screen is :contacts(picked) and usual[0] == picked {
    cuts_off(@net(), @conditions(), picked, near, far)
  } by {
    // The step's near end can be raised, and its far end can't.
    survey.standing_tells_the_reach(@net(), @conditions(), usual[0], near, standings[near])
    survey.standing_tells_the_reach(@net(), @conditions(), usual[0], far, standings[far])
    reach.last_step_is_broken(@net(), @conditions(), usual[0], near, far)
  }

  (near, far)
}

pub fn App.links(self, near: Person, far: Person) -> List<Link> {
  claim every link in result { is_contact(@net(), @conditions(), near, far, link) }
  claim result.is_empty() == not can_talk(@net(), @conditions(), near, far)

  contact.links(@air(), @conditions(), near, far)
}

// The person or the row under the cursor, unless the list is empty.
pub fn App.current(self) -> Size? { @listed.get(@cursor) }

pub fn App.move_to(edit self, row: Size) {
  if row < @listed.size { @cursor = row }
}

// Narrows the roster to those whom the person under the cursor can raise.
pub fn App.pick(edit self) {
  person = @current() else return
  @go_to(Place { ..@place, screen: :contacts(person), query: none }, none)
}

// Opens the contact under the cursor.
pub fn App.open(edit self) {
  if @place.screen is :contacts(picked) and @current() is some(person) {
    @place = Place { ..@place, screen: :opened(picked, person), query: none }
  }
}

pub fn App.open_warnings(edit self) {
  if @place.screen is :roster { @place.screen = :warnings }
}

pub fn App.open_stations(edit self) {
  if @place.screen is not :roster { return }
  @go_to(
    Place {
      ..@place,
      screen: :stations(Roll.new(@now.survey, @now.tallies), @current()),
      query: none,
    },
    none,
  )
}

pub fn App.go_back(edit self) {
  match @place.screen {
    :roster => {}
    :warnings => @place.screen = :roster
    :stations(_, left_on) => @go_to(Place { ..@place, screen: :roster }, left_on)
    :contacts(picked) => @go_to(Place { ..@place, screen: :roster }, picked)
    :opened(picked, person) => @go_to(Place { ..@place, screen: :contacts(picked) }, person)
  }
}

pub fn App.toggle_blackout(edit self) {
  claim @conditions().power != (old self).conditions().power
    and @conditions().off == (old self).conditions().off

  power: Power = if @conditions().power is :normal { :blackout } else { :normal }
  @change_to(@facts.outlook(power, @conditions().off))
}

// Switches the row under the cursor, and ends any search.
pub fn App.switch_row(edit self) {
  // Those whom the row named are just those who are stranded by taking it off.
  claim if (old @place).screen is :stations(shown, _)
      and (old @listed).get(old @cursor) is some(chosen)
      and shown.rows.value.get(chosen) is some(row)
      and not row.is_off((old self).conditions()) {
    row.is_off(@conditions())
      and are_stranded(@net(), (old self).conditions(), @conditions(), row.stranded)
  }

  :stations(roll, _) = @place.screen else return
  at = @current() else return
  @switch(copy roll.rows.value[at].stations)
  @search(none)
}

// Takes these stations off the air, or puts them back if they're all off.
pub fn App.switch(edit self, stations: Set<Station>) {
  spec before = (old self).conditions()
  claim @net() == (old self).net()
  claim if before.off.has_all(stations) {
    @conditions() == Conditions { ..before, off: before.off.difference(stations) }
  } else {
    (before.without(stations) returns _) and identical(@conditions(), before.without(stations))
  }

  Conditions { power, off } = @conditions()
  if off.has_all(stations) {
    @change_to(@facts.outlook(power, off.difference(stations)))
  } else {
    @change_to(outlook_of(@now.survey.without(stations)))
  }
}

pub fn App.put_all_back(edit self) {
  claim @conditions().off.is_empty() and @conditions().power == (old self).conditions().power

  @change_to(@facts.outlook(@conditions().power, Set()))
}

fn App.change_to(edit self, take now: Frozen<Outlook>) {
  proved require now.survey.air.net == @net()

  claim identical(@now, old now)

  var place = @place
  if @place.screen is :stations(shown, left_on) {
    // Only the power moves the rows, so that they keep still during a roll call.
    var roll = Roll.new(now.survey, now.tallies)
    if now.survey.conditions.power == @conditions().power { roll.order = shown.order }
    place.screen = :stations(roll, left_on)
  }

  blackout = @blackout_of(now)
  self = App.at(@facts, now, blackout, place, @current())
}

// What a blackout would leave of `next`. It's worked out only if it isn't already at hand.
fn App.blackout_of(self, next: Frozen<Outlook>) -> Frozen<Outlook> {
  proved require next.survey.air.net == @net()

  claim is_blackout_of(result.survey, next.survey)

  Conditions { power, off } = next.survey.conditions
  if power is :blackout { return next }
  if off == @conditions().off { @blackout } else { @facts.outlook(:blackout, off) }
}

pub fn App.toggle_out_of_reach(edit self) {
  @go_to(Place { ..@place, lists_out_of_reach: not @place.lists_out_of_reach }, @current())
}

// Narrows the list to the calls and names that contain `query`. None ends the search.
pub fn App.search(edit self, take query: Text?) {
  claim identical(@now, old @now)

  @go_to(Place { ..@place, query }, @current())
  if @place.query is some(typed) and @best_match(typed) is some(row) { @move_to(row) }
}

// The position of the row that has just this name. Failing that, a volunteer is likelier to be
// meant than the radio of theirs that's under the cursor.
fn App.best_match(self, typed: Str) -> Size? {
  if typed.is_empty() { return none }
  if @listed.find_where(each => is_just(@name_of(each), typed)) is some(named) { return named }

  :stations(roll, _) = @place.screen else return none
  rows = roll.rows.value
  owner = try rows[try @current()].owner
  @listed.find_where(at => rows[at].owner == owner and rows[at].name == @volunteer(owner).call)
}

// The call sign or the station's name of something that's listed.
fn App.name_of(self, listed: Size) -> Text {
  :stations(roll, _) = @place.screen else return @volunteer(listed).call
  roll.rows.value[listed].name
}

// A name's key ignores spaces at its ends, but in a search they count.
fn is_just(name: Str, typed: Str) -> Bool {
  typed == unicode.trim(typed) and name_key(typed) == name_key(name)
}

fn App.go_to(edit self, take place: Place, keep: Size?) {
  proved require if place.screen is :stations(roll, _) {
    are_rows_for(@net(), @conditions(), roll.rows.value)
  }

  claim identical(@now, old @now)

  self = App.at(@facts, @now, @blackout, place, keep)
}
