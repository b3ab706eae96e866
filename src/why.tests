import ./coverage { Power }
import ./fixtures { network_from }
import ./network { Station }

const usual = "144-148,,,ctcss,,yes"
const both_use_knob = ",A,,Knob,,,,yes\n,Knob,,B,,,,yes"

fn explain(
  tests: Str,
  a: Str = usual,
  b: Str = usual,
  power: Power = :normal,
  off: [Station] = [],
) -> List<Text> {
  net = network_from("A,,Base,{a}\nB,,Mobile,{b}", "Knob,146.34,146.94,100.0,,no", tests)
  no_direct_contact(Coverage.new(net), Conditions { power, off: Set.of(off) }, 0, 1)[1..]
    .map(line => Text(line.text.trim()))
}

test "a test in one direction is shown, beside the one that's missing" {
  expect explain(",A,,B,,146.52,,yes") == [
    "A → B",
    "✓ Base to Mobile, 146.520 FM simplex",
    "B → A",
    "✗ no range test, direct or through a shared repeater",
  ]
}

test "each obstacle names the equipment at fault" {
  expect explain(both_use_knob, a: "430-450,,,,,yes")[2] == "A's Base can't transmit on 146.340"
  expect explain(both_use_knob, b: "430-450,,,,,yes")[2] == "B's Mobile can't receive 146.940"
  expect explain(both_use_knob, b: "144-148,,am,,,yes")[2] == "B's Mobile has no FM"
  expect explain(both_use_knob, a: "144-148,,,,,yes")[2] == "A's Base can't send the tone, 100.0 Hz"
  expect explain(both_use_knob, b: "144-148,,,,88.5,yes")[2]
    == "B's Mobile needs 88.5 Hz, which the repeater doesn't send"
  expect explain(both_use_knob, power: :blackout)[2] == "Knob has no battery"
  expect explain(both_use_knob, power: each(Power.all), off: [:repeater(RepeaterId(0))])[2]
    == "Knob is off the air"
}

test "a path that failed is told apart from one that wasn't tested" {
  expect explain(",A,,Knob,,,,yes\n,B,,Knob,,,,yes")[2] == "Knob to B's Mobile hasn't been tested"
  expect explain(",A,,B,,146.52,,no")[2] == "A's Base to B's Mobile failed an undated test"
  expect explain("2026-05-01,A,,B,,146.52,,no\n2026-03-01,A,,B,,146.52,,no")[2]
    == "A's Base to B's Mobile failed a test on 2026-05-01"
}

test "someone who has only heard a repeater is told which test is missing" {
  expect explain(",Knob,,A,,,,yes\n,B,,Knob,,,,yes\n,Knob,,B,,,,yes") == [
    "A → B",
    "✗ Base to Mobile, Knob repeater",
    "A's Base to Knob hasn't been tested",
    "B → A",
    "✓ Mobile to Base, Knob repeater",
  ]
}

test "two directions that work but don't pair up are explained" {
  radio = "144-148,,fm usb,,,yes"
  expect explain(",A,,B,,146.52,fm,yes\n,B,,A,,144.2,usb,yes", radio, radio).last()
    == "Both directions have to work on the same two radios, in one mode."
}
