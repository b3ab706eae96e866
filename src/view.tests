// Works the roster, a volunteer's list and a contact's page by their keys.
import ./browser {
  Browser, down, lines_after, people_after, right, screen_after, selected_call_after,
}
import ./doubt { Warning }
import ./fixtures { example_files, files_from, loaded_from }
import ./load { Files, Loaded }

test "the roster counts everyone's contacts" {
  lines = lines_after("")
  expect lines.has("12 volunteers, 1 group, 1 with no contacts")
  expect lines.has("KX1ADA Ada Okafor 6 4 1") and lines.has("KX1JO Jo Tanaka 0 0 - no contacts")
}

test "the arrows, j and k move through the roster, and stop at its ends" {
  expect selected_call_after(each("", "k", "jk")) == "KX1ADA"
  expect selected_call_after(each("j", down)) == "KX1BEN"
    and selected_call_after("j".repeat(20)) == "KX1LOU"
}

test "the selected volunteer's radios are shown" {
  expect lines_after("jjjj").has("Truck: battery, 144-148 MHz FM, sends CTCSS, needs 123.0 Hz")
  expect lines_after("").has("Base: mains, 3.5-4 144-148 430-450 MHz FM/LSB, sends CTCSS/DCS")

  expect lines_after("", files_from("KX1A,,Scanner,,118-174,am fm,,,no"))
    .has("Scanner: mains, only receives 118-174 MHz AM/FM")
}

test "the panel marks the radios that are off the air" {
  var browser = Browser(loaded_from(example_files()))
  browser.state.switch(Set.of([network.Station.radio(network.RadioId(0))]))
  lines = browser.press("").lines()
  expect lines.any(line => line.starts_with("Base: OFF AIR, mains, "))
  expect lines.any(line => line.starts_with("Handheld: battery, "))
}

test "on a short terminal, the radios leave room for the roster" {
  expect screen_after("", size: (80, 10)).highlighted.contains("KX1ADA")
}

test "a warning from loading is shown" {
  warning = Warning { line: 2, doubt: :impossible(:mode(network.RadioId(0), :am)) }
  var browser = Browser(Loaded { network: fixtures.example(), warnings: [warning, warning] })
  expect browser.press("").lines().has("tests.csv line 2: KX1ADA's Base has no AM (and 1 more)")
}

test "picking a volunteer narrows the roster to direct contacts, and then relayed ones" {
  expect lines_after("\r").has("6 direct, 4 through relays, 1 out of reach")
  expect people_after("\r") == [
    "KX1BEN Ben Ruiz direct 146.520 FM simplex",
    "KX1CHO Cho Min-seo direct Water Tower repeater",
    "KX1DEV Dev Patel direct Bald Knob repeater",
    "KX1FAY Fay Lindqvist direct Bald Knob repeater",
    "KX1IDA Ida Moreau direct Water Tower repeater",
    "KX1KIT Kit Adeyemi direct Bald Knob repeater",
    "KX1ELI Eli Novak 1 relay KX1BEN",
    "KX1GUS Gus Brandt 1 relay KX1FAY",
    "KX1HAL Hal Whitaker 1 relay KX1DEV",
    "KX1LOU Lou Ferreira 1 relay KX1KIT",
  ]
}

test "p picks a contact in turn, and Esc goes back to their place in the roster" {
  expect lines_after("\rjp").has("Who can KX1CHO Cho Min-seo raise?")
  expect people_after("\rjp").has("KX1GUS Gus Brandt 2 relays KX1ADA → KX1FAY")
  expect selected_call_after("\rjp\x1b") == "KX1CHO"
    and lines_after("\rjp\x1b").has("Who Can Raise Whom")
}

test "someone who can raise nobody has an empty list" {
  jo = "j".repeat(9)
  expect lines_after("{jo}\r{each("", "jp\r")}").any(line => line.starts_with("Nobody."))
}

test "the only volunteer is told that there's nobody else" {
  files = files_from("KA,,HT,144-148,,,,,yes")
  expect lines_after("\r", files).has("Nobody. Press o to list those out of reach, and see why.")
  expect lines_after("\ro", files).has("Nobody else is on the roster.")
}

test "the right arrow picks a volunteer, and then opens a contact" {
  expect lines_after(right)[0] == "Who can KX1ADA Ada Okafor raise?"
  expect lines_after(right + right)[..2]
    == ["KX1ADA Ada Okafor to KX1BEN Ben Ruiz", "Direct: 146.520 FM simplex"]
}

test "a direct contact opens into both ends' settings, for each way that works" {
  lines = lines_after("\r\r")
  expect lines.has("Direct: 146.520 FM simplex") and lines.has("Or: Bald Knob repeater")
  expect people_after("\r\r") == [
    "KX1ADA Ada Okafor to KX1BEN Ben Ruiz",
    "KX1ADA 146.520 none 146.520 FM Handheld (battery)",
    "KX1BEN 146.520 none 146.520 FM Mobile (battery)",
    "KX1ADA 146.340 100.0 Hz 146.940 FM Base (mains)",
    "KX1BEN 146.340 100.0 Hz 146.940 FM Mobile (battery)",
  ]
}

test "a relayed contact opens into its chain, with each step's settings" {
  expect people_after("\rjjjjjj\r") == [
    "KX1ADA Ada Okafor to KX1ELI Eli Novak",
    "KX1ADA → KX1BEN → KX1ELI",
    "KX1ADA 146.520 none 146.520 FM Handheld (battery)",
    "KX1BEN 146.520 none 146.520 FM Mobile (battery)",
    "KX1BEN 146.550 123.0 Hz 146.550 FM Mobile (battery)",
    "KX1ELI 146.550 none 146.550 FM Truck (battery)",
    "KX1ADA → KX1ELI",  // These two head the reasons that it isn't direct.
    "KX1ELI → KX1ADA",
  ]
  expect selected_call_after("\rjjjjjj\r\x1b") == "KX1ELI"
}

test "on a split contact, each end receives what the other transmits" {
  files = files_from(
    "KX1A,,Radio,144-148,430-450,,,,yes\nKX1B,,Radio,430-450,144-148,,,,yes",
    "",
    ",KX1A,,KX1B,,146.52,,yes\n,KX1B,,KX1A,,446.00625,,yes",
  )
  lines = lines_after("\r\r", files)
  expect lines.has("Direct: out on 146.520 FM simplex, back on 446.00625 FM simplex")
  expect lines.has("KX1A 146.520 none 446.00625 FM Radio (battery)")
  expect lines.has("KX1B 446.00625 none 146.520 FM Radio (battery)")
}

test "in a blackout, the roster starts with those who lose the most" {
  expect lines_after("b").has("12 volunteers, 2 groups, 2 cut off, 1 with no contacts anyway")
  expect people_after("b")[..5] == [
    "KX1DEV Dev Patel 0 0 - CUT OFF",
    "KX1HAL Hal Whitaker 0 0 - CUT OFF",
    "KX1KIT Kit Adeyemi 1 0 2 loses 9",
    "KX1LOU Lou Ferreira 1 0 2 loses 9",
    "KX1ADA Ada Okafor 3 3 1 loses 4",
  ]
  expect screen_after("bb").text == screen_after("").text
}

test "in a blackout, a volunteer's list shows who is cut off and why" {
  expect lines_after("\rb").has("3 direct, 3 through relays, 4 cut off, 1 out of reach")
  expect people_after("\rb") == [
    "KX1DEV Dev Patel CUT OFF no battery: KX1ADA's Base, Bald Knob, KX1D…",
    "KX1HAL Hal Whitaker CUT OFF no battery: KX1ADA's Base, Bald Knob, KX1D…",
    "KX1KIT Kit Adeyemi CUT OFF no battery: KX1ADA's Base, Bald Knob",
    "KX1LOU Lou Ferreira CUT OFF no battery: KX1ADA's Base, Bald Knob",
    "KX1BEN Ben Ruiz direct 146.520 FM simplex",
    "KX1CHO Cho Min-seo direct Water Tower repeater",
    "KX1IDA Ida Moreau direct Water Tower repeater",
    "KX1ELI Eli Novak 1 relay KX1BEN",
    "KX1FAY Fay Lindqvist 2 relays KX1BEN → KX1ELI",
    "KX1GUS Gus Brandt 3 relays KX1BEN → KX1ELI → KX1FAY",
  ]
}

test "the cursor stays on its person when the power goes" {
  expect selected_call_after("jb") == "KX1BEN" and selected_call_after("\rjb") == "KX1CHO"
}

test "a contact that's open is rerouted when the power goes" {
  expect lines_after("\rjjj\r").has("Direct: Bald Knob repeater")
  expect lines_after("\rjjj\rb").has("KX1ADA → KX1BEN → KX1ELI → KX1FAY")
  expect lines_after("\rjjj\rb").filter(line => line.starts_with("Step")) == [
    "Step 1 of 3: 146.520 FM simplex",
    "Step 2 of 3: 146.550 FM simplex",
    "Step 3 of 3: 146.550 FM simplex",
  ]
  expect not lines_after("\rjjj\rb").any(line => line.contains("(mains)"))
}

test "someone who's cut off opens into the step that fails" {
  lines = lines_after("\rjjjjjjjjj\rb")
  expect lines.has("✗ KX1ADA → KX1KIT fails") and lines.has("no battery: KX1ADA's Base, Bald Knob")
  expect lines.has("✓ KX1KIT → KX1LOU still works")
}

test "o adds those who are out of reach, and each opens into the reason" {
  expect people_after("\ro").last() == "KX1JO Jo Tanaka out of reach open to see why"
  expect people_after("\roo") == people_after("\r")

  lines = lines_after("\ro{"j".repeat(10)}\r")
  expect lines.has("✓ Base to Handheld, Bald Knob repeater")
  expect lines.has("KX1JO's Handheld to Bald Knob failed a test on 2026-10-03")
}

test "a page that's too long scrolls" {
  keys = "\rjjjjjjj\rb"
  expect lines_after(keys).has("KX1ADA → KX1BEN → KX1ELI → KX1FAY → KX1GUS")
  expect not lines_after(keys).has("KX1GUS → KX1ADA")
  expect lines_after("{keys}{each("j", down).repeat(20)}").has("KX1GUS → KX1ADA")
}

test "an empty roster says what to do" {
  expect lines_after("jk\rb\r", files_from()).has("Nobody. Add a row to radios.csv for each radio.")
}

test "no keys on any size of screen lose the cursor" (choices: List<u8>, columns: u8, rows: u8) {
  var browser = Browser(loaded_from(example_files()), (columns % 100, rows % 30))
  _ = browser.press("")
  for choice in choices.first_items(40) {
    events = browser.session.active_events().filter(event => event != :key(:char('q'), :plain))
    browser.session.send_event(events[choice % events.size])
    _ = browser.press("")
    expect browser.state.listed.is_empty() or browser.state.current() is not none
  }
}

// An owner of many radios, and a contact of theirs, with a warning that names the contact's radio.
fn crowded(radios: Int, name: Str) -> Loaded {
  rows = List.filled_by(
    radios,
    at => "KX1A,,Radio {at},3.5-4 7-7.3 14-14.35 144-148 430-450,,,ctcss,,yes",
  )
  net = fixtures.network_from(
    "KX1B,,{name},144-148,,,,,yes\n{rows.join("\n")}",
    "",
    ",KX1A,Radio 0,KX1B,,146.52,,yes\n,KX1B,,KX1A,Radio 0,146.52,,yes",
  )
  warning = Warning { line: 2, doubt: :impossible(:mode(network.RadioId(0), :am)) }
  Loaded { network: net, warnings: [warning] }
}

test "from 60 by 9 up, the person under the cursor is on the screen" {
  radios = each(1, 3, 12)
  name = "Mobile ".repeat(each(1, 6, 60))
  keys = each("", "b", "/", "\r", "\r/")
  for columns in [60, 80, 200] {
    for rows in 9..30 {
      var browser = Browser(crowded(radios, name), (columns, rows))
      shown = browser.press(keys).highlighted
      state = browser.state
      expect state.current() is some(:volunteer(person))
        and shown.contains(state.volunteer(person).call)
    }
  }
}

// KA's radio has FM and LSB, and needs a tone. They've passed both ways on each channel.
fn tone_files(other_radio: Str, channels: [Str]) -> Files {
  radios = "KA,,HF,3.5-4 144-148,,FM LSB,CTCSS,100.0,yes\nKB,,HF,{other_radio},,yes"
  tests = channels.map(channel => ",KA,,KB,,{channel},yes\n,KB,,KA,,{channel},yes\n").join("")
  files_from(radios, "", tests)
}

const sideband_settings: List<Text> = [
  "Direct: 3.985 LSB simplex",
  "Who Transmit Send tone Receive Mode Radio",
  "KA 3.985 none 3.985 LSB HF (battery)",
  "KB 3.985 none 3.985 LSB HF (battery)",
]

// Returns what's on the page of KA's first contact, inside its border.
fn first_page(files: Files) -> List<Text> {
  screen_after("\r\r", files).page().filter(line => not line.is_empty())
}

test "a radio that needs a tone hears sideband from one that sends none" {
  expect first_page(tone_files("3.5-4,,LSB,", ["3.985,LSB"])) == sideband_settings
}

test "between the same two radios, a tone is sent in FM and not in sideband" {
  channels: [Str] = ["3.985,LSB", "146.520,FM"]
  expect first_page(tone_files("3.5-4 144-148,,FM LSB,CTCSS", channels))
    == sideband_settings + [
      "Or: 146.520 FM simplex",
      "Who Transmit Send tone Receive Mode Radio",
      "KA 146.520 none 146.520 FM HF (battery)",
      "KB 146.520 100.0 Hz 146.520 FM HF (battery)",
    ]
  expect first_page(tone_files("3.5-4 144-148,,FM LSB,", channels)) == sideband_settings
}
