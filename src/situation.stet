// The network in the conditions that are chosen, with the other surveys that it's compared to.
import ./contact { Link, can_talk, is_contact }
import ./coverage { Conditions, Coverage, Power, as_usual, is_off_air }
import ./network { Network, Person, Station }
import ./survey { Standing, Survey, are_standings_of, is_blackout_of }
import ./tally { Tally, are_tallies_of, tallies }

// A survey, and what it adds up to.
pub type Outlook {
  pub readonly survey: Survey,
  pub readonly tallies: List<Tally>,
  pub readonly off_air: List<Person>,
}
  claim are_tallies_of(@survey.air.net, @survey.conditions, @tallies)
  claim @off_air == range_list(0, @tallies.size)
    .filter(person => is_off_air(@survey.air.net, @survey.conditions, person))

// This is copied for each key, so its outlooks are Frozen. The first two have everything on the
// air, and are worked out just once.
pub type Situation {
  pub readonly usual: Frozen<Outlook>,
  usual_in_blackout: Frozen<Outlook>,
  pub readonly now: Frozen<Outlook>,
  now_in_blackout: Frozen<Outlook>,
}
  claim identical(@usual.survey.conditions, as_usual)
  claim @usual_in_blackout.survey.conditions == Conditions { power: :blackout }
  claim @usual_in_blackout.survey.air.net == @usual.survey.air.net
  claim @now.survey.air.net == @usual.survey.air.net
  claim is_blackout_of(@now_in_blackout.survey, @now.survey)

// It starts on mains power, with everything on the air.
pub fn Situation.new(take net: Network) -> Situation {
  claim result.net() == old net

  air = Frozen.of(Coverage.new(net))
  usual = outlook_of(Survey.new(air, as_usual))
  blackout = outlook_of(Survey.new(air, Conditions { power: :blackout }))
  Situation { usual, usual_in_blackout: blackout, now: usual, now_in_blackout: blackout }
}

fn outlook_of(take all: Survey) -> Frozen<Outlook> {
  claim identical(result.survey, old all)

  off_air = all.air.net.everyone().filter(person => all.is_off_air(person))
  Frozen.of(Outlook { tallies: tallies(all), off_air, survey: all })
}

pub fn Situation.air(self) -> read Coverage { @now.survey.air.value }

pub fn Situation.net(self) -> read Network { @now.survey.air.net }

pub fn Situation.conditions(self) -> read Conditions { @now.survey.conditions }

pub fn Situation.tallies(self) -> [Tally] {
  claim are_tallies_of(@net(), @conditions(), result)

  @now.tallies
}

pub fn Situation.is_off_air(self, person: Person) -> Bool {
  claim result == is_off_air(@net(), @conditions(), person)

  @now.survey.is_off_air(person)
}

pub fn Situation.links(self, near: Person, far: Person) -> List<Link> {
  claim every link in result { is_contact(@net(), @conditions(), near, far, link) }
  claim result.is_empty() == not can_talk(@net(), @conditions(), near, far)

  contact.links(@air(), @conditions(), near, far)
}

// Returns everyone's standing with `start`, by their place in the roster.
pub fn Situation.standings(self, start: Person) -> List<Standing> {
  claim are_standings_of(@net(), @conditions(), start, result)

  usual_chains = @usual.survey.preferred_chains(@usual_in_blackout.survey, start)
  @now.survey.standings(@now_in_blackout.survey, usual_chains, start)
}

pub fn Situation.on_other_power(self) -> Situation {
  power: Power = if @conditions().power is :normal { :blackout } else { :normal }
  @changed_to(@outlook(power, @conditions().off))
}

// With these stations off the air, or back on it if they're all off.
pub fn Situation.switched(self, stations: Set<Station>) -> Situation {
  Conditions { power, off } = @conditions()
  if off.has_all(stations) {
    @changed_to(@outlook(power, off.difference(stations)))
  } else {
    @changed_to(outlook_of(@now.survey.without(stations)))
  }
}

pub fn Situation.with_all_back(self) -> Situation {
  @changed_to(@outlook(@conditions().power, Set()))
}

fn Situation.outlook(self, power: Power, off: Set<Station>) -> Frozen<Outlook> {
  claim result.survey.air.net == @net()
  claim result.survey.conditions == Conditions { power, off }

  all_on = if power is :normal { @usual } else { @usual_in_blackout }
  if off.is_empty() { all_on } else { outlook_of(all_on.survey.without(off)) }
}

fn Situation.changed_to(self, take now: Frozen<Outlook>) -> Situation {
  proved require now.survey.air.net == @net()

  claim identical(result.now, old now)

  Situation { ..self, now_in_blackout: @blackout_of(now), now }
}

// What a blackout would leave of `next`. It's worked out only if it isn't already at hand.
fn Situation.blackout_of(self, next: Frozen<Outlook>) -> Frozen<Outlook> {
  proved require next.survey.air.net == @net()

  claim is_blackout_of(result.survey, next.survey)

  Conditions { power, off } = next.survey.conditions
  if power is :blackout { return next }
  if off == @conditions().off { @now_in_blackout } else { @outlook(:blackout, off) }
}
