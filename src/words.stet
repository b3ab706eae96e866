// Short descriptions that several screens share.
import ./contact { Link }
import ./coverage { Conditions, Leg }
import ./doubt { RepeaterChannel, Warning }
import ./entry { Entry }
import ./lack { Lack }
import ./load { tests_file }
import ./network { Network, Person, Radio, RadioId, Repeater, Station, Volunteer }
import ./sheet { Problem }
import ./signal { frequency_text }

pub fn full_name(volunteer: Volunteer) -> Text {
  if volunteer.name.is_empty() { volunteer.call } else { "{volunteer.call} {volunteer.name}" }
}

pub fn power_source(has_battery: Bool) -> Str {
  if has_battery { "battery" } else { "mains" }
}

pub fn radio_summary(radio: Radio, is_off_air: Bool) -> Text {
  modes = radio.modes.map(mode => mode.title).join("/")
  var parts: List<Text> = [power_source(radio.has_battery)]
  if radio.transmits.is_empty() {
    parts.push("only receives {radio.receives.map(band => band.text()).join(" ")} MHz {modes}")
  } else {
    parts.push("{radio.transmits.map(band => band.text()).join(" ")} MHz {modes}")
  }

  if not radio.sends_tones.is_empty() {
    parts.push("sends {radio.sends_tones.map(range => range.text()).join("/")}")
  }

  if radio.needs_tone is some(tone) { parts.push("needs {tone}") }
  if is_off_air { parts.insert(0, "OFF AIR") }
  "{radio.name}: {parts.join(", ")}"
}

// Names the channel that a link is on, or both channels if it's split.
pub fn route(net: Network, link: Link) -> Text {
  out = channel(net, link.out)
  if link.is_split() { "out on {out}, back on {channel(net, link.back)}" } else { out }
}

pub fn channel(net: Network, leg: Leg) -> Text {
  if leg.repeater is some(id) { return "{net.repeaters[id].name} repeater" }
  "{frequency_text(leg.transmit)} {leg.mode.title} simplex"
}

pub fn calls(net: Network, people: [Person]) -> Text {
  people.map(person => net.volunteers[person].call).join(" → ")
}

// The people between a chain's two ends.
pub fn relays(net: Network, chain: [Person]) -> Text { calls(net, chain[1..chain.size - 1]) }

pub fn station(net: Network, which: Station) -> Text {
  match which {
    :repeater(id) => net.repeaters[id].name
    :radio(id) => {
      owner = net.volunteers.first_where(each => each.radios.has(id))
        else panic("every radio has an owner")
      radio_name(net, owner, id)
    }
  }
}

// A row's call sign or station name.
pub fn entry(net: Network, which: Entry) -> Text {
  match which {
    :volunteer(person) => net.volunteers[person].call
    :radio(owner, id) => radio_name(net, net.volunteers[owner], id)
    :repeater(id) => net.repeaters[id].name
  }
}

fn radio_name(net: Network, owner: Volunteer, id: RadioId) -> Text {
  "{owner.call}'s {net.radios[id].name}"
}

pub fn lack(net: Network, missing: Lack) -> Text {
  match missing {
    :mode(id, mode) => "{station(net, :radio(id))} has no {mode.title}"
    :transmit(id, mhz) => "{station(net, :radio(id))} can't transmit on {frequency_text(mhz)}"
    :receive(id, mhz) => "{station(net, :radio(id))} can't receive {frequency_text(mhz)}"
  }
}

fn whose_frequency(net: Network, which: RepeaterChannel) -> Text {
  (:output(id) | :input(id)) = which
  Repeater { name, input, output, .. } = net.repeaters[id]
  match which {
    :output(_) => "{frequency_text(output)} is {name}'s output"
    :input(_) => "{frequency_text(input)} is {name}'s input"
  }
}

pub fn warning(net: Network, which: Warning) -> Text {
  message = match which.doubt {
    :in_future(day) => "{day} is in the future, so the test counts as undated"
    :impossible(missing) => lack(net, missing)
    :on_repeater(shared) => "{whose_frequency(net, shared)}, but this test counts as simplex"
  }

  Problem { file: tests_file, line: which.line, message }.text()
}

// Says what stops a link that usually works. A station that's off the air is named only for that.
pub fn outage(net: Network, conditions: Conditions, link: Link) -> Text {
  dead = link.dead_stations(net, conditions)
  off = dead.filter(each => conditions.off.has(each))
  on_mains = dead.filter(each => not conditions.off.has(each))
  var parts = List<Text>()
  if not off.is_empty() { parts.push("off the air: {stations(net, off)}") }
  if not on_mains.is_empty() { parts.push("no battery: {stations(net, on_mains)}") }
  parts.join("; ")
}

fn stations(net: Network, all: [Station]) -> Text { all.map(each => station(net, each)).join(", ") }
