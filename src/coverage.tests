import ./fixtures { network_from }

// A radio's row, from "transmits" on.
const usual = "144-148,,,ctcss,,yes"
const knob = "Knob,146.34,146.94,100.0,88.5,yes"
const direct = ",A,,B,,146.52,,yes"
const through_knob = ",A,,Knob,,,,yes\n,Knob,,B,,,,yes"
const a = RadioId(0)
const b = RadioId(1)

fn pair(tests: Str, sender: Str = usual, receiver: Str = usual, repeater: Str = knob) -> Coverage {
  Coverage.new(network_from("A,,Radio,{sender}\nB,,Radio,{receiver}", repeater, tests))
}

fn Coverage.stops(self, power: Power = :normal, off: [Station] = []) -> Obstacle? {
  [leg] = @attempts(a, b) else panic("one channel was tested")
  @obstacle(Conditions { power, off: Set.of(off) }, leg)
}

test "a simplex leg is on one frequency, with the tone that the receiver needs" {
  expect pair(direct, receiver: "144-148,,,,123.0,yes").legs(as_usual, a, b) == [
    Leg {
      sender: a,
      receiver: b,
      repeater: none,
      mode: :fm,
      transmit: 146.52,
      tone: :ctcss(123),
      receive: 146.52,
    },
  ]
}

test "a leg through a repeater goes in with its tone, and comes out on its second frequency" {
  expect pair(through_knob).legs(Conditions { power: :blackout }, a, b) == [
    Leg {
      sender: a,
      receiver: b,
      repeater: RepeaterId(0),
      mode: :fm,
      transmit: 146.34,
      tone: :ctcss(100),
      receive: 146.94,
    },
  ]
}

test "a test one way gives no leg back" {
  expect pair(each(direct, through_knob)).legs(as_usual, b, a).is_empty()
}

test "reaching a repeater doesn't prove hearing it, nor the reverse" {
  expect pair(",A,,Knob,,,,yes\n,B,,Knob,,,,yes").legs(as_usual, a, b).is_empty()
  expect pair(",Knob,,A,,,,yes\n,Knob,,B,,,,yes").legs(as_usual, a, b).is_empty()
}

test "a passed test isn't enough if the equipment can't do it" {
  (tests, transmit, receive): (Str, Mhz, Mhz) =
    each((direct, 146.52, 146.52), (through_knob, 146.34, 146.94))
  expect pair(tests, sender: "430-450,144-148,,ctcss,,yes").stops()
    == :lacks(:transmit(a, transmit))
  expect pair(tests, receiver: "144-148,430-450,,,,yes").stops() == :lacks(:receive(b, receive))
  expect pair(tests, sender: "144-148,,usb,ctcss,,yes").stops() == :lacks(:mode(a, :fm))
  expect pair(tests, receiver: "144-148,,am,,,yes").stops() == :lacks(:mode(b, :fm))
}

test "every tone on the way has to be sent" {
  expect pair(through_knob, sender: "144-148,,,dcs 88.5,,yes").stops()
    == :cant_send_tone(:ctcss(100))
  expect pair(direct, receiver: "144-148,,,,D023,yes").stops() == :cant_send_tone(:dcs(0o23))
  expect pair(through_knob, receiver: "144-148,,,,100,yes").stops()
    == :repeater_lacks_tone(:ctcss(100))
  expect pair(through_knob, receiver: "144-148,,,,88.5,yes").stops() is none
}

test "in a blackout, both radios and the repeater need batteries" {
  on_mains = "144-148,,,ctcss,,no"
  expect pair(direct, sender: on_mains).stops(:normal) is none
  expect pair(direct, sender: on_mains).stops(:blackout) == :no_battery(:radio(a))
  expect pair(direct, receiver: on_mains).stops(:blackout) == :no_battery(:radio(b))
  expect pair(through_knob, repeater: "Knob,146.34,146.94,,,no").stops(:blackout)
    == :no_battery(:repeater(RepeaterId(0)))
}

test "a station that's off the air carries nothing, and is blamed before its battery" {
  on_mains = "144-148,,,ctcss,,no"
  air = pair(through_knob, on_mains, on_mains, "Knob,146.34,146.94,,,no")
  station = each(Station.radio(a), Station.radio(b), Station.repeater(RepeaterId(0)))
  expect air.stops(each(Power.all), [station]) == :off_air(station)
}

test "a repeater that's off the air doesn't stop a simplex leg" {
  expect pair(direct).stops(off: [:repeater(RepeaterId(0))]) is none
}
