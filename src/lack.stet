// The modes and frequencies that a radio doesn't have. A lack makes a range test impossible, and it
// stops a channel.
import ./network { Network, RadioId }
import ./signal { Mhz, Mode }

pub type Lack = mode(RadioId, Mode) | transmit(RadioId, Mhz) | receive(RadioId, Mhz)

pub fn mode_lack(net: Network, id: RadioId, mode: Mode) -> Lack? {
  if net.radios[id].modes.has(mode) { none } else { :mode(id, mode) }
}

pub fn transmit_lack(net: Network, id: RadioId, frequency: Mhz) -> Lack? {
  if net.radios[id].transmits.any(band => band.covers(frequency)) { return none }
  :transmit(id, frequency)
}

pub fn receive_lack(net: Network, id: RadioId, frequency: Mhz) -> Lack? {
  if net.radios[id].receives.any(band => band.covers(frequency)) { return none }
  :receive(id, frequency)
}
