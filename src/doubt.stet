// Range tests that are loaded, but that the coordinator should look at again.
import time { Date }
import ./lack { Lack, mode_lack, receive_lack, transmit_lack }
import ./network { Network, Path, Radio, Repeater, RepeaterId }

// `line` is in tests.csv.
pub data Warning { line: Int, doubt: Doubt }

pub type Doubt = in_future(Date) | impossible(Lack) | on_repeater(RepeaterChannel)

pub type RepeaterChannel = output(RepeaterId) | input(RepeaterId)

// Tones and batteries play no part. A repeater's end needs no check, since a test takes its
// frequency and mode from the repeater.
pub spec fn could_be_tested(radios: [Radio], path: Path) -> Bool {
  (if path.from is :radio(id) {
    radios.get(Int(id)) is some(sender)
      and sender.modes.has(path.mode)
      and any band in sender.transmits { band.low <= path.frequency <= band.high }
  })
    and (if path.to is :radio(id) {
      radios.get(Int(id)) is some(listener)
        and listener.modes.has(path.mode)
        and any band in listener.receives { band.low <= path.frequency <= band.high }
    })
}

// Why the radios couldn't have tested a path, or none if they could. It takes one end at a time,
// since either may be a repeater. The reason for a channel has another order (`Leg.first_lack`),
// and the user sees both, so they can't be merged.
pub fn first_lack(net: Network, path: Path) -> Lack? {
  claim (result is none) == could_be_tested(net.radios, path)

  Path { from, to, frequency, mode } = path
  if from is :radio(sender) {
    missing = mode_lack(net, sender, mode) else transmit_lack(net, sender, frequency)
    if missing is not none { return missing }
  }

  :radio(listener) = to else return none
  mode_lack(net, listener, mode) else receive_lack(net, listener, frequency)
}

// Such a test may have gone through the repeater, though it's written from person to person.
pub spec fn is_simplex_on_repeater(repeaters: [Repeater], path: Path) -> Bool {
  path.from is :radio(_) and path.to is :radio(_) and path.mode is :fm and any each in repeaters {
    each.output == path.frequency or each.input == path.frequency
  }
}

// The first repeater's channel that an FM test between two people is on, if there is one.
pub fn repeater_channel(net: Network, path: Path) -> RepeaterChannel? {
  claim (result is not none) == is_simplex_on_repeater(net.repeaters, path)

  Path { from: :radio(_), to: :radio(_), frequency, mode: :fm } = path else return none
  for at, repeater in net.repeaters {
    if repeater.output == frequency { return :output(RepeaterId.at(net.repeaters, at)) }
    if repeater.input == frequency { return :input(RepeaterId.at(net.repeaters, at)) }
  }

  none
}
