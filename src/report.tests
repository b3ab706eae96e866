import ./fixtures
import ./network { RepeaterId }

// Ada usually raises Kit from her Base through Bald Knob, and neither of those has a battery.
const ada_to_kit: [Person] = [0, 10]

fn without_bald_knob(power: Power) -> Conditions {
  Conditions { power, off: Set.of([network.Station.repeater(RepeaterId(0))]) }
}

test "on mains power, only what's off the air is blamed" {
  lines = cut_off(Coverage.new(fixtures.example()), without_bald_knob(:normal), ada_to_kit)
  expect lines.map(line => Text(line.text.trim())).filter(text => not text.is_empty()) == [
    "Cut off. No chain works with what's left on the air.",
    "Usually: KX1ADA → KX1KIT",
    "✗ KX1ADA → KX1KIT fails",
    "off the air: Bald Knob",
  ]
}

test "in a blackout, what's off the air isn't also blamed for having no battery" {
  air = Coverage.new(fixtures.example())
  expect broken_step(air, without_bald_knob(:blackout), ada_to_kit[0], ada_to_kit[1])
    == "off the air: Bald Knob; no battery: KX1ADA's Base"
}
