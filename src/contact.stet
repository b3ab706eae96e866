// Decides whether two volunteers can talk, which takes a working leg in each direction.
import ./coverage { Conditions, Coverage, Leg, as_usual, gets_through, is_no_better }
import ./doubt { could_be_tested }
import ./evidence { is_proven }
import ./network { Network, Path, Person, RadioId, Station }

// One radio at each end, each set to one channel. The two directions may be on different
// frequencies, or go through different repeaters.
pub data Link { out: Leg, back: Leg }

pub spec fn is_contact(
  net: Network,
  conditions: Conditions,
  near: Int,
  far: Int,
  link: Link,
) -> Bool {
  near != far
    and owns(net, near, link.out.sender)
    and owns(net, far, link.out.receiver)
    and is_two_way(net, conditions, link)
}

spec fn owns(net: Network, person: Int, radio: RadioId) -> Bool {
  net.volunteers.get(person) is some(volunteer) and volunteer.radios.has(radio)
}

spec fn is_two_way(net: Network, conditions: Conditions, link: Link) -> Bool {
  link.back.sender == link.out.receiver
    and link.back.receiver == link.out.sender
    and link.back.mode == link.out.mode
    and gets_through(net, conditions, link.out)
    and gets_through(net, conditions, link.back)
}

pub spec fn can_talk(net: Network, conditions: Conditions, near: Int, far: Int) -> Bool {
  any link: Link { is_contact(net, conditions, near, far, link) }
}

pub spec fn has_contact(net: Network, conditions: Conditions, person: Int) -> Bool {
  any other in 0..net.volunteers.size { can_talk(net, conditions, person, other) }
}

// Every way for two volunteers to talk directly, the most convenient first.
pub fn links(air: Coverage, conditions: Conditions, near: Person, far: Person) -> List<Link> {
  claim every link in result { is_contact(air.net, conditions, near, far, link) }
  claim result.is_empty() == not can_talk(air.net, conditions, near, far)

  var found = List<Link>()
  if near == far { return found }
  for mine in air.net.volunteers[near].radios {
    for theirs in air.net.volunteers[far].radios {
      found += radio_links(air, conditions, mine, theirs)
    }
  }

  found.sort_by(link => (link.is_split(), link.needs_mains(air.net), link.uses_repeater()))
  found
}

// Whether there's any way at all, which is quicker to find than every way.
pub fn has_link(air: Coverage, conditions: Conditions, near: Person, far: Person) -> Bool {
  claim result == can_talk(air.net, conditions, near, far)

  near != far and air.net.volunteers[near].radios.any(mine => {
    air.net.volunteers[far].radios.any(theirs => radios_can_talk(air, conditions, mine, theirs))
  })
}

fn radios_can_talk(air: Coverage, conditions: Conditions, mine: RadioId, theirs: RadioId) -> Bool {
  claim result == any link: Link {
    link.out.sender == mine
      and link.out.receiver == theirs
      and is_two_way(air.net, conditions, link)
  }

  // This only saves trying every channel of a radio that's dead.
  if [mine, theirs].any(id => conditions.stops(air.net, :radio(id))) { return false }
  prove every out: Leg, back: Leg {
    if out.sender == mine
        and out.receiver == theirs
        and back.sender == theirs
        and back.receiver == mine
        and back.mode == out.mode
        and gets_through(air.net, conditions, out)
        and gets_through(air.net, conditions, back) {
      is_two_way(air.net, conditions, Link { out, back })
    }
  }

  air.net.radios[mine].modes.any(mode => {
    air.has_leg(conditions, mine, theirs, mode) and air.has_leg(conditions, theirs, mine, mode)
  })
}

fn radio_links(
  air: Coverage,
  conditions: Conditions,
  mine: RadioId,
  theirs: RadioId,
) -> List<Link> {
  claim every link in result {
    link.out.sender == mine
      and link.out.receiver == theirs
      and is_two_way(air.net, conditions, link)
  }

  claim every link: Link {
    if link.out.sender == mine
        and link.out.receiver == theirs
        and is_two_way(air.net, conditions, link) {
      not result.is_empty()
    }
  }

  outs = air.legs(conditions, mine, theirs)
  if outs.is_empty() { return [] }
  backs = air.legs(conditions, theirs, mine)
  outs.flat_map(out => backs.filter(back => back.mode == out.mode).map(back => Link { out, back }))
}

// Whether the two directions are on different channels, which takes more setting up.
pub fn Link.is_split(self) -> Bool {
  @out.repeater != @back.repeater or @out.transmit != @back.transmit
}

fn Link.uses_repeater(self) -> Bool { @out.repeater is not none or @back.repeater is not none }

pub spec fn Link.uses(self, station: Station) -> Bool {
  match station {
    :radio(id) => id == @out.sender or id == @back.sender
    :repeater(id) => @out.repeater == id or @back.repeater == id
  }
}

// The radios and repeaters that a link uses, in the order that a message and its answer pass them.
fn Link.stations(self) -> List<Station> {
  claim every station: Station { result.has(station) == @uses(station) }

  var stations = List<Station>()
  for leg in [@out, @back] {
    stations.push(:radio(leg.sender))
    if leg.repeater is some(id) { _ = stations.push_unique(:repeater(id)) }
  }

  stations
}

// Those of them that the conditions stop.
pub fn Link.dead_stations(self, net: Network, conditions: Conditions) -> List<Station> {
  claim every station in result { @uses(station) and conditions.stops(net, station) }
  claim if is_two_way(net, as_usual, self) and not is_two_way(net, conditions, self) {
    not result.is_empty()
  }

  @stations().filter(station => conditions.stops(net, station))
}

fn Link.needs_mains(self, net: Network) -> Bool {
  @out.first_on_mains(net) is not none or @back.first_on_mains(net) is not none
}

// The harm to rule out in a blackout is being sent to equipment that's dead.
pub proof fn blackout_uses_only_batteries(
  air: Coverage,
  conditions: Conditions,
  near: Person,
  far: Person,
) {
  require conditions.power is :blackout
  claim every link in links(air, conditions, near, far) {
    every leg in [link.out, link.back] {
      air.net.radios[leg.sender].has_battery
        and air.net.radios[leg.receiver].has_battery
        and if leg.repeater is some(id) { air.net.repeaters[id].has_battery }
    }
  }
}

// The same goes for equipment that's off the air, on either power.
pub proof fn nothing_off_the_air_is_used(
  air: Coverage,
  conditions: Conditions,
  near: Person,
  far: Person,
) {
  claim every link in links(air, conditions, near, far) {
    every leg in [link.out, link.back], station in conditions.off {
      match station {
        :radio(id) => id != leg.sender and id != leg.receiver
        :repeater(id) => leg.repeater != id
      }
    }
  }
}

// The harm to rule out with range tests is calling someone whose answer can't be heard.
pub proof fn each_end_has_been_heard(
  air: Coverage,
  conditions: Conditions,
  near: Person,
  far: Person,
) {
  claim every link in links(air, conditions, near, far) {
    every radio in [link.out.sender, link.out.receiver] {
      (any pass in air.net.tests { pass.was_heard and pass.path.from == :radio(radio) })
        and (any pass in air.net.tests { pass.was_heard and pass.path.to == :radio(radio) })
    }
  }
}

// The harm to rule out with tones is losing a contact to one that plays no part. Nothing that's
// required here depends on what either radio needs or sends.
pub proof fn tones_cost_no_contact_outside_fm(
  net: Network,
  conditions: Conditions,
  near: Person,
  far: Person,
  out: Path,
  back: Path,
) {
  require out.mode is not :fm, back.mode == out.mode, back.from == out.to, back.to == out.from
  require near != far
  require out.from is :radio(mine) and is_ready(net, conditions, near, mine)
  require out.to is :radio(theirs) and is_ready(net, conditions, far, theirs)
  require could_be_tested(net.radios, out), is_proven(net.tests, out)
  require could_be_tested(net.radios, back), is_proven(net.tests, back)
  claim can_talk(net, conditions, near, far)

  if out.from is :radio(mine) and out.to is :radio(theirs) {
    prove is_contact(net, conditions, near, far, Link {
      out: coverage.tune(net, mine, theirs, :simplex(out.frequency, out.mode)),
      back: coverage.tune(net, theirs, mine, :simplex(back.frequency, back.mode)),
    })
  }
}

spec fn is_ready(net: Network, conditions: Conditions, person: Int, id: RadioId) -> Bool {
  owns(net, person, id)
    and net.radios.get(Int(id)) is some(radio)
    and (conditions.power is :normal or radio.has_battery)
    and not conditions.off.has(:radio(id))
}

// If I can talk to you, you can talk to me, on the same settings.
pub proof fn contact_is_mutual(net: Network, conditions: Conditions, near: Int, far: Int) {
  require can_talk(net, conditions, near, far)
  claim can_talk(net, conditions, far, near)

  prove every link: Link {
    if is_contact(net, conditions, near, far, link) {
      is_contact(net, conditions, far, near, Link { out: link.back, back: link.out })
    }
  }
}

// Neither a blackout nor taking a station off the air adds a contact.
pub proof fn outage_adds_no_contact(
  net: Network,
  worse: Conditions,
  better: Conditions,
  near: Int,
  far: Int,
) {
  require is_no_better(worse, better), can_talk(net, worse, near, far)
  claim can_talk(net, better, near, far)
}
