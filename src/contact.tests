import ./fixtures { network_from }

const radios = """
  A,,Base,144-148,,fm usb,ctcss,,no
  A,,Handheld,144-148,,,ctcss,,yes
  B,,Mobile,144-148,,fm usb,ctcss,,yes
  """
const knob = "Knob,146.34,146.94,100.0,,yes"

// Returns A's radio, and what each end transmits on.
fn ways(tests: [Str], power: coverage.Power = :normal) -> List<Text> {
  air = Coverage.new(network_from(radios, knob, tests.join("\n")))
  links(air, Conditions { power }, 0, 1).map(link => {
    frequencies = [link.out, link.back].map(leg => leg.transmit.text().without_trailing_zeros())
    "{air.net.radios[link.out.sender].name} {frequencies.join("/")}"
  })
}

fn both_ways(radio: Str, other: Str, frequency: Str = "") -> Text {
  ",A,{radio},{other},,{frequency},,yes\n,{other},,A,{radio},{frequency},,yes"
}

const b_and_knob = ",B,,Knob,,,,yes\n,Knob,,B,,,,yes"

test "a contact needs a pass in each direction" {
  expect ways([each(",A,Base,B,,146.52,,yes", ",B,,A,Base,146.52,,yes")]).is_empty()
  expect ways([both_ways("Base", "B", "146.52")]) == ["Base 146.52/146.52"]
}

test "both directions need the same radios and the same mode" {
  expect ways([",A,Base,B,,146.52,,yes", ",B,,A,Handheld,146.52,,yes"]).is_empty()
  expect ways([",A,Base,B,,146.52,fm,yes", ",B,,A,Base,146.52,usb,yes"]).is_empty()
}

test "the two directions may be on different channels" {
  expect ways([",A,Base,B,,146.52,,yes", ",B,,A,Base,146.55,,yes"]) == ["Base 146.52/146.55"]
  expect ways([",A,Base,B,,146.52,,yes", ",Knob,,A,Base,,,yes", b_and_knob])
    == ["Base 146.52/146.34"]
}

test "one channel comes before two, then batteries, and then simplex" {
  tests = [
    both_ways("Base", "Knob"),
    both_ways("Base", "B", "146.52"),
    both_ways("Handheld", "Knob"),
    b_and_knob,
  ].map(rows => rows[..])
  expect ways(tests) == [
    "Handheld 146.34/146.34",
    "Base 146.52/146.52",
    "Base 146.34/146.34",
    "Base 146.34/146.52",
    "Base 146.52/146.34",
  ]
  expect ways(tests, :blackout) == ["Handheld 146.34/146.34"]
}

test "a base station's test says nothing about the handheld that's left in a blackout" {
  expect ways([both_ways("Base", "B", "146.52")], :blackout).is_empty()
}

test "nobody is their own contact through a repeater" {
  expect links(Coverage.new(network_from(radios, knob, b_and_knob)), Conditions {}, 1, 1).is_empty()
}
