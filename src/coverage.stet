// Decides whether one radio can be heard by another, and with which settings.
import ./evidence { has_passed_both_ways, is_proven, proven_paths, two_way_stations }
import ./lack { Lack, mode_lack, receive_lack, transmit_lack }
import ./network { Network, Path, Radio, RadioId, Repeater, RepeaterId, Station }
import ./signal { Mhz, Mode, Tone }

pub type Power = normal | blackout

// The power that there is, and the stations that have been taken off the air.
pub data Conditions { power: Power = :normal, off: Set<Station> = Set() }

// What losses are measured against.
pub const as_usual = Conditions {}

pub fn Conditions.without(self, stations: Set<Station>) -> Conditions {
  Conditions { ..self, off: @off.union(stations) }
}

// Whatever is off the air stays off.
pub fn Conditions.in_blackout(self) -> Conditions { Conditions { ..self, power: :blackout } }

pub fn Conditions.is_usual(self) -> Bool { @power is :normal and @off.is_empty() }

// Whether a station is off the air, or a blackout has switched it off.
pub fn Conditions.stops(self, net: Network, station: Station) -> Bool {
  @off.has(station) or (@power is :blackout and not net.has_battery(station))
}

pub spec fn is_off_air(net: Network, conditions: Conditions, person: Int) -> Bool {
  net.volunteers.get(person) is some(volunteer)
    and every id in volunteer.radios { conditions.off.has(:radio(id)) }
}

// Whether `worse` switches off all that `better` does.
pub spec fn is_no_better(worse: Conditions, better: Conditions) -> Bool {
  (better.power is :normal or worse.power is :blackout) and worse.off.has_all(better.off)
}

pub type Channel = simplex(Mhz, Mode) | repeater(RepeaterId)

// One direction of a contact: what the sender transmits, and where the receiver listens.
pub data Leg {
  sender: RadioId,
  receiver: RadioId,
  repeater: RepeaterId?,
  mode: Mode,
  transmit: Mhz,
  tone: Tone?,
  receive: Mhz,
}

// Why a leg doesn't work.
pub type Obstacle =
  | off_air(Station)
  | no_battery(Station)
  | lacks(Lack)
  | cant_send_tone(Tone)
  | repeater_lacks_tone(Tone)
  | unproven(Path)

// The rule, for any settings at all. It calls none of the code below, which is proved against it.
pub spec fn gets_through(net: Network, conditions: Conditions, leg: Leg) -> Bool {
  sender = net.radios.get(Int(leg.sender)) else return false
  receiver = net.radios.get(Int(leg.receiver)) else return false
  can_be_set_up(sender, receiver, leg)
    and (conditions.power is :normal or (sender.has_battery and receiver.has_battery))
    and not conditions.off.has(:radio(leg.sender))
    and not conditions.off.has(:radio(leg.receiver))
    and match leg.repeater {
      none => leg.transmit == leg.receive
        and (if leg.mode is :fm { opens(receiver.needs_tone, leg.tone) } else { leg.tone is none })
        and is_proven(net.tests, Path {
          from: :radio(leg.sender),
          to: :radio(leg.receiver),
          frequency: leg.transmit,
          mode: leg.mode,
        })
      some(id) => net.repeaters.get(Int(id)) is some(repeater)
        and (conditions.power is :normal or repeater.has_battery)
        and not conditions.off.has(:repeater(id))
        and leg.mode is :fm
        and leg.transmit == repeater.input
        and leg.receive == repeater.output
        and opens(repeater.needs_tone, leg.tone)
        and opens(receiver.needs_tone, repeater.sends_tone)
        and is_proven(net.tests, Path {
          from: :radio(leg.sender),
          to: :repeater(id),
          frequency: leg.transmit,
          mode: :fm,
        })
        and is_proven(net.tests, Path {
          from: :repeater(id),
          to: :radio(leg.receiver),
          frequency: leg.receive,
          mode: :fm,
        })
    }
}

spec fn can_be_set_up(sender: Radio, receiver: Radio, leg: Leg) -> Bool {
  sender.modes.has(leg.mode)
    and receiver.modes.has(leg.mode)
    and (any band in sender.transmits { band.low <= leg.transmit <= band.high })
    and (any band in receiver.receives { band.low <= leg.receive <= band.high })
    and match leg.tone {
      none => true
      some(tone) => sender.sends_tones.has(:only(tone))
        or (tone is :ctcss(_) and sender.sends_tones.has(:any_ctcss))
        or (tone is :dcs(_) and sender.sends_tones.has(:any_dcs))
    }
}

spec fn opens(needed: Tone?, sent: Tone?) -> Bool { needed is none or sent == needed }

// `channels` has those that each radio has been tested on as the sender, whatever the result. No
// other channel can be proven, so they're the only ones worth trying.
pub type Coverage {
  pub readonly net: Network,
  pub readonly two_way: Set<Station>,  // No other can carry a contact.
  proven: Set<Path>,
  channels: Map<RadioId, List<Channel>>,
}
  claim every station: Station {
    @two_way.has(station) == has_passed_both_ways(@net.tests, station)
  }
  claim every path: Path { @proven.has(path) == is_proven(@net.tests, path) }
  claim every tried in @net.tests { is_listed(@channels, tried.path) }

spec fn is_listed(channels: Map<RadioId, List<Channel>>, path: Path) -> Bool {
  :radio(sender) = path.from else return true
  channels.get(sender) is some(listed) and listed.has(channel_of(path))
}

fn channel_of(path: Path) -> Channel {
  if path.to is :repeater(id) { :repeater(id) } else { :simplex(path.frequency, path.mode) }
}

pub fn Coverage.new(take net: Network) -> Coverage {
  claim result.net == old net

  var channels = Map<RadioId, List<Channel>>()
  for at, tried in net.tests {
    invariant every done in net.tests[..at] { is_listed(channels, done.path) }

    if tried.path.from is :radio(sender) {
      _ = channels.get_or_insert(sender, []).push_unique(channel_of(tried.path))
    }
  }

  Coverage { two_way: two_way_stations(net.tests), proven: proven_paths(net.tests), channels, net }
}

// Every way for `sender` to be heard by `receiver`.
pub fn Coverage.legs(
  self,
  conditions: Conditions,
  sender: RadioId,
  receiver: RadioId,
) -> List<Leg> {
  claim every leg in result {
    leg.sender == sender and leg.receiver == receiver and gets_through(@net, conditions, leg)
  }

  claim every leg: Leg {
    if leg.sender == sender and leg.receiver == receiver and gets_through(@net, conditions, leg) {
      any found in result { found.mode == leg.mode }
    }
  }

  attempts = @attempts(sender, receiver)
  prove every leg: Leg {
    if leg.sender == sender and leg.receiver == receiver and gets_through(@net, conditions, leg) {
      any attempt in attempts {
        attempt.mode == leg.mode and gets_through(@net, conditions, attempt)
      }
    }
  } by {
    is_attempted(self, conditions, leg, attempts)
  }

  attempts.filter(leg => @obstacle(conditions, leg) is none)
}

// Whether `legs` would find one in this mode. It stops at the first.
pub fn Coverage.has_leg(
  self,
  conditions: Conditions,
  sender: RadioId,
  receiver: RadioId,
  mode: Mode,
) -> Bool {
  claim result == any leg: Leg {
    leg.sender == sender
      and leg.receiver == receiver
      and leg.mode == mode
      and gets_through(@net, conditions, leg)
  }

  attempts = @attempts(sender, receiver)
  attempts.any(leg => leg.mode == mode and @obstacle(conditions, leg) is none)
}

// Settings that work have a passed test, which puts their channel among the attempts.
proof fn is_attempted(coverage: Coverage, conditions: Conditions, leg: Leg, attempts: [Leg]) {
  require attempts == coverage.attempts(leg.sender, leg.receiver)
  require gets_through(coverage.net, conditions, leg)
  claim any attempt in attempts {
    attempt.mode == leg.mode and gets_through(coverage.net, conditions, attempt)
  }
}

// The settings for each channel that the sender has been tested on, whether or not they work.
fn Coverage.attempts(self, sender: RadioId, receiver: RadioId) -> List<Leg> {
  channels = @channels.get(sender) else return []
  channels.map(channel => tune(@net, sender, receiver, channel))
}

// The settings that two radios would need on a channel.
pub fn tune(net: Network, sender: RadioId, receiver: RadioId, channel: Channel) -> Leg {
  match channel {
    :simplex(frequency, mode) => {
      tone = if mode is :fm { net.radios[receiver].needs_tone } else { none }
      Leg { sender, receiver, repeater: none, mode, transmit: frequency, tone, receive: frequency }
    }
    :repeater(id) => {
      repeater = net.repeaters[id]
      Leg {
        sender,
        receiver,
        repeater: id,
        mode: :fm,
        transmit: repeater.input,
        tone: repeater.needs_tone,
        receive: repeater.output,
      }
    }
  }
}

// What stops a leg that `tune` made, or none if it works. The conditions come last, so that
// they're blamed only for what would otherwise work, and being off the air comes before a battery.
pub fn Coverage.obstacle(self, conditions: Conditions, leg: Leg) -> Obstacle? {
  equipment_obstacle(@net, leg)
    else @range_obstacle(leg)
    else off_air_obstacle(conditions.off, leg)
    else power_obstacle(@net, conditions.power, leg)
}

fn equipment_obstacle(net: Network, leg: Leg) -> Obstacle? {
  if leg.first_lack(net) is some(missing) { return :lacks(missing) }

  sender = net.radios[leg.sender]
  if leg.tone is some(tone) and not sender.sends_tones.any(range => range.includes(tone)) {
    return :cant_send_tone(tone)
  }

  // A repeater strips the sender's tone, so only its own can open the receiver.
  repeater = net.repeaters[try leg.repeater]
  needed = try net.radios[leg.receiver].needs_tone
  if repeater.sends_tone == needed { none } else { :repeater_lacks_tone(needed) }
}

// Both frequencies come before either mode, since no mode helps a radio that's on the wrong band.
// A warning has another order (`doubt.first_lack`).
fn Leg.first_lack(self, net: Network) -> Lack? {
  transmit_lack(net, @sender, @transmit)
    else receive_lack(net, @receiver, @receive)
    else mode_lack(net, @sender, @mode)
    else mode_lack(net, @receiver, @mode)
}

fn Coverage.range_obstacle(self, leg: Leg) -> Obstacle? {
  (first, second) = leg.paths()
  if not @proven.has(first) { return :unproven(first) }
  if second is some(path) and not @proven.has(path) { return :unproven(path) }
  none
}

// The path from the sender, and then the one from the repeater if there is one.
fn Leg.paths(self) -> (Path, Path?) {
  direct = Path { from: :radio(@sender), to: :radio(@receiver), frequency: @transmit, mode: @mode }
  id = @repeater else return (direct, none)
  (
    Path { ..direct, to: :repeater(id) },
    Path { ..direct, from: :repeater(id), frequency: @receive },
  )
}

fn off_air_obstacle(off: Set<Station>, leg: Leg) -> Obstacle? {
  :off_air(try leg.first_station(station => off.has(station)))
}

fn power_obstacle(net: Network, power: Power, leg: Leg) -> Obstacle? {
  if power is :normal { return none }
  :no_battery(try leg.first_on_mains(net))
}

pub fn Leg.first_on_mains(self, net: Network) -> Station? {
  @first_station(station => not net.has_battery(station))
}

// Tries the sender, the receiver and then any repeater. It makes no list of them, since a survey
// calls it for every pair of radios.
fn Leg.first_station(self, is_wanted: fn(Station) -> Bool) -> Station? {
  if is_wanted(:radio(@sender)) { return :radio(@sender) }
  if is_wanted(:radio(@receiver)) { return :radio(@receiver) }
  repeater = Station.repeater(try @repeater)
  if is_wanted(repeater) { repeater } else { none }
}
