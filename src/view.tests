// A Session runs the view with no terminal.
import ./doubt { Warning }
import ./fixtures
import ./load { Loaded }

const down = "\x1b[B"

fn example_app() -> App {
  App.new(Loaded { network: fixtures.example(), warnings: [] })
}

fn render(edit session: ui.Session, edit state: App) -> tui.Frame {
  session.render((edit provider) => with ui.View = edit provider { show(edit state) })
}

fn frame_after(keys: Str, take start: App = example_app()) -> tui.Frame {
  var state = start, session = ui.Session.new((80, 24))
  session.send_keys(keys, uses_alt: false)
  render(edit session, edit state)
}

// Returns the screen's lines without borders or scrollbars, and with one space between words.
fn lines_after(keys: Str, take start: App = example_app()) -> List<Text> {
  frame_after(keys, start)
    .text()
    .replace("│", " ")
    .replace("┃", " ")
    .lines()
    .map(line => line.words().list().join(" "))
}

fn selected_after(keys: Str) -> Text {
  Text(
    ui.highlighted_text(frame_after(keys)).words().first_where(word => word.starts_with("KX1"))
      else ""
  )
}

test "the roster counts everyone's contacts" {
  lines = lines_after("")
  expect lines.has("12 volunteers, 1 group, 1 with no contacts")
  expect lines.has("KX1ADA Ada Okafor 6 4 1") and lines.has("KX1JO Jo Tanaka 0 0 - no contacts")
}

test "the arrows, j and k move through the roster, and stop at its ends" {
  expect selected_after(each("", "k", "jk")) == "KX1ADA"
  expect selected_after(each("j", down)) == "KX1BEN" and selected_after("j".repeat(20)) == "KX1LOU"
}

test "the selected volunteer's radios are shown" {
  expect lines_after("jjjj").has("Truck: battery, 144-148 MHz FM, sends CTCSS, needs 123.0 Hz")
  expect lines_after("").has("Base: mains, 3.5-4 144-148 430-450 MHz FM/LSB, sends CTCSS/DCS")

  net = fixtures.network_from("KX1A,,Scanner,,118-174,am fm,,,no", "", "")
  expect lines_after("", App.new(Loaded { network: net, warnings: [] }))
    .has("Scanner: mains, only receives 118-174 MHz AM/FM")
}

test "the panel marks the radios that are off the air" {
  var start = example_app()
  start.switch(Set.of([network.Station.radio(network.RadioId(0))]))
  lines = lines_after("", start)
  expect lines.any(line => line.starts_with("Base: OFF AIR, mains, "))
  expect lines.any(line => line.starts_with("Handheld: battery, "))
}

test "on a short terminal, the radios leave room for the roster" {
  var state = example_app(), session = ui.Session.new((80, 10))
  expect ui.highlighted_text(render(edit session, edit state)).contains("KX1ADA")
}

test "a warning from loading is shown" {
  warning = Warning { line: 2, doubt: :impossible(:mode(network.RadioId(0), :am)) }
  start = App.new(Loaded { network: fixtures.example(), warnings: [warning, warning] })
  expect lines_after("", start).has("tests.csv line 2: KX1ADA's Base has no AM (and 1 more)")
}

// Returns the rows of the table on the screen, below its headings.
fn rows_after(keys: Str) -> List<Text> { lines_after(keys).filter(line => line.starts_with("KX1")) }

test "picking a volunteer narrows the roster to direct contacts, and then relayed ones" {
  expect lines_after("\r").has("6 direct, 4 through relays, 1 out of reach")
  expect rows_after("\r") == [
    "KX1BEN Ben Ruiz direct 146.520 FM simplex",
    "KX1CHO Cho Min-seo direct Water Tower repeater",
    "KX1DEV Dev Patel direct Bald Knob repeater",
    "KX1FAY Fay Lindqvist direct Bald Knob repeater",
    "KX1IDA Ida Moreau direct Water Tower repeater",
    "KX1KIT Kit Adeyemi direct Bald Knob repeater",
    "KX1ELI Eli Novak 1 relay KX1BEN",
    "KX1GUS Gus Brandt 1 relay KX1FAY",
    "KX1HAL Hal Whitaker 1 relay KX1DEV",
    "KX1LOU Lou Ferreira 1 relay KX1KIT",
  ]
}

test "p picks a contact in turn, and Esc goes back to their place in the roster" {
  expect lines_after("\rjp").has("Who can KX1CHO Cho Min-seo raise?")
  expect rows_after("\rjp").has("KX1GUS Gus Brandt 2 relays KX1ADA → KX1FAY")
  expect selected_after("\rjp\x1b") == "KX1CHO"
    and lines_after("\rjp\x1b").has("Who Can Raise Whom")
}

test "someone who can raise nobody has an empty list" {
  jo = "j".repeat(9)
  expect lines_after("{jo}\r{each("", "jp\r")}").any(line => line.starts_with("Nobody."))
}

test "a direct contact opens into both ends' settings, for each way that works" {
  lines = lines_after("\r\r")
  expect lines.has("Direct: 146.520 FM simplex") and lines.has("Or: Bald Knob repeater")
  expect rows_after("\r\r") == [
    "KX1ADA Ada Okafor to KX1BEN Ben Ruiz",
    "KX1ADA 146.520 none 146.520 FM Handheld (battery)",
    "KX1BEN 146.520 none 146.520 FM Mobile (battery)",
    "KX1ADA 146.340 100.0 Hz 146.940 FM Base (mains)",
    "KX1BEN 146.340 100.0 Hz 146.940 FM Mobile (battery)",
  ]
}

test "a relayed contact opens into its chain, with each step's settings" {
  expect rows_after("\rjjjjjj\r") == [
    "KX1ADA Ada Okafor to KX1ELI Eli Novak",
    "KX1ADA → KX1BEN → KX1ELI",
    "KX1ADA 146.520 none 146.520 FM Handheld (battery)",
    "KX1BEN 146.520 none 146.520 FM Mobile (battery)",
    "KX1BEN 146.550 123.0 Hz 146.550 FM Mobile (battery)",
    "KX1ELI 146.550 none 146.550 FM Truck (battery)",
    "KX1ADA → KX1ELI",  // These two head the reasons that it isn't direct.
    "KX1ELI → KX1ADA",
  ]
  expect selected_after("\rjjjjjj\r\x1b") == "KX1ELI"
}

test "on a split contact, each end receives what the other transmits" {
  net = fixtures.network_from(
    "KX1A,,Radio,144-148,430-450,,,,yes\nKX1B,,Radio,430-450,144-148,,,,yes",
    "",
    ",KX1A,,KX1B,,146.52,,yes\n,KX1B,,KX1A,,446.00625,,yes",
  )
  lines = lines_after("\r\r", App.new(Loaded { network: net, warnings: [] }))
  expect lines.has("Direct: out on 146.520 FM simplex, back on 446.00625 FM simplex")
  expect lines.has("KX1A 146.520 none 446.00625 FM Radio (battery)")
  expect lines.has("KX1B 446.00625 none 146.520 FM Radio (battery)")
}

test "in a blackout, the roster starts with those who lose the most" {
  expect lines_after("b").has("12 volunteers, 2 groups, 2 cut off, 1 with no contacts anyway")
  expect rows_after("b")[..5] == [
    "KX1DEV Dev Patel 0 0 - CUT OFF",
    "KX1HAL Hal Whitaker 0 0 - CUT OFF",
    "KX1KIT Kit Adeyemi 1 0 2 loses 9",
    "KX1LOU Lou Ferreira 1 0 2 loses 9",
    "KX1ADA Ada Okafor 3 3 1 loses 4",
  ]
  expect lines_after("bb") == lines_after("")
}

test "in a blackout, a volunteer's list shows who is cut off and why" {
  expect lines_after("\rb").has("3 direct, 3 through relays, 4 cut off, 1 out of reach")
  expect rows_after("\rb") == [
    "KX1DEV Dev Patel CUT OFF no battery: KX1ADA's Base, Bald Knob, KX1D…",
    "KX1HAL Hal Whitaker CUT OFF no battery: KX1ADA's Base, Bald Knob, KX1D…",
    "KX1KIT Kit Adeyemi CUT OFF no battery: KX1ADA's Base, Bald Knob",
    "KX1LOU Lou Ferreira CUT OFF no battery: KX1ADA's Base, Bald Knob",
    "KX1BEN Ben Ruiz direct 146.520 FM simplex",
    "KX1CHO Cho Min-seo direct Water Tower repeater",
    "KX1IDA Ida Moreau direct Water Tower repeater",
    "KX1ELI Eli Novak 1 relay KX1BEN",
    "KX1FAY Fay Lindqvist 2 relays KX1BEN → KX1ELI",
    "KX1GUS Gus Brandt 3 relays KX1BEN → KX1ELI → KX1FAY",
  ]
}

test "the cursor stays on its person when the power goes" {
  expect selected_after("jb") == "KX1BEN" and selected_after("\rjb") == "KX1CHO"
}

test "a contact that's open is rerouted when the power goes" {
  expect lines_after("\rjjj\r").has("Direct: Bald Knob repeater")
  expect lines_after("\rjjj\rb").has("KX1ADA → KX1BEN → KX1ELI → KX1FAY")
  expect lines_after("\rjjj\rb").filter(line => line.starts_with("Step")) == [
    "Step 1 of 3: 146.520 FM simplex",
    "Step 2 of 3: 146.550 FM simplex",
    "Step 3 of 3: 146.550 FM simplex",
  ]
  expect not lines_after("\rjjj\rb").any(line => line.contains("(mains)"))
}

test "someone who's cut off opens into the step that fails" {
  lines = lines_after("\rjjjjjjjjj\rb")
  expect lines.has("✗ KX1ADA → KX1KIT fails") and lines.has("no battery: KX1ADA's Base, Bald Knob")
  expect lines.has("✓ KX1KIT → KX1LOU still works")
}

test "o adds those who are out of reach, and each opens into the reason" {
  expect rows_after("\ro").last() == "KX1JO Jo Tanaka out of reach open to see why"
  expect rows_after("\roo") == rows_after("\r")

  lines = lines_after("\ro{"j".repeat(10)}\r")
  expect lines.has("✓ Base to Handheld, Bald Knob repeater")
  expect lines.has("KX1JO's Handheld to Bald Knob failed a test on 2026-10-03")
}

test "a page that's too long scrolls" {
  keys = "\rjjjjjjj\rb"
  expect lines_after(keys).has("KX1ADA → KX1BEN → KX1ELI → KX1FAY → KX1GUS")
  expect not lines_after(keys).has("KX1GUS → KX1ADA")
  expect lines_after("{keys}{each("j", down).repeat(20)}").has("KX1GUS → KX1ADA")
}

test "/ narrows the list by call or name, and its letters aren't commands" {
  expect rows_after("/lindq") == ["KX1FAY Fay Lindqvist 6 4 1"]
  expect rows_after("/kx1b") == ["KX1BEN Ben Ruiz 5 5 1"]
  expect lines_after("/kx1b").has("Find: kx1b")
  expect lines_after("/zz\r").has("Nobody here matches.")
}

test "Enter acts on the match, and Esc leaves the cursor on it" {
  expect lines_after("/gus\r").has("Who can KX1GUS Gus Brandt raise?")
  expect lines_after("/kx1{down}\r").has("Who can KX1BEN Ben Ruiz raise?")
  expect lines_after("\r/eli\r").has("KX1ADA → KX1BEN → KX1ELI")
  expect selected_after("\r/eli\x1b") == "KX1ELI" and rows_after("\r/eli\x1b") == rows_after("\r")
  expect selected_after("/eli\x1b{down}") == "KX1FAY"
}

test "a whole call sign gets the cursor, though it's part of one that's listed first" {
  radios = ["AK1A", "K1A", "KB"].map(call => "{call},,HT,144-148,,,,,yes")
  tests = ["AK1A", "K1A"].map(call => ",{call},,KB,,146.520,,yes\n,KB,,{call},,146.520,,yes")
  net = fixtures.network_from(radios.join("\n"), "", tests.join("\n"))
  start = App.new(Loaded { network: net, warnings: [] })
  expect lines_after("/k1a", start).filter(line => line.ends_with(" 1 1 1"))
    == ["AK1A 1 1 1", "K1A 1 1 1"]
  expect lines_after("/k1a\r", start).has("Who can K1A raise?")
  expect lines_after("/kb\r/k1a\r", start).has("KB to K1A")
}

test "a long list scrolls to the call sign that's typed" {
  calls = List.filled_by(60, at => "A{at}K1A") + ["K1A"]
  net = fixtures.network_from(calls.map(call => "{call},,HT,144-148,,,,,yes").join("\n"), "", "")
  frame = frame_after("/k1a", App.new(Loaded { network: net, warnings: [] }))
  expect ui.highlighted_text(frame).words().has("K1A")
}

test "an empty roster says what to do" {
  start = App.new(Loaded { network: network.Network {}, warnings: [] })
  expect lines_after("jk\rb\r", start).has("Nobody. Add a row to radios.csv for each radio.")
}

test "no keys on any size of screen lose the cursor" (choices: List<u8>, columns: u8, rows: u8) {
  var state = example_app(), session = ui.Session.new((columns % 100, rows % 30))
  _ = render(edit session, edit state)
  for choice in choices.first_items(40) {
    events = session.active_events().filter(event => event != :key(:char('q'), :plain))
    session.send_event(events[choice % events.size])
    _ = render(edit session, edit state)
    expect state.listed.is_empty() or state.current() is not none
  }
}

// An owner of many radios, and a contact of theirs, with a warning that names the contact's radio.
fn crowded_app(radios: Int, name: Str) -> App {
  rows = List.filled_by(
    radios,
    at => "KX1A,,Radio {at},3.5-4 7-7.3 14-14.35 144-148 430-450,,,ctcss,,yes",
  )
  net = fixtures.network_from(
    "KX1B,,{name},144-148,,,,,yes\n{rows.join("\n")}",
    "",
    ",KX1A,Radio 0,KX1B,,146.52,,yes\n,KX1B,,KX1A,Radio 0,146.52,,yes",
  )
  warning = Warning { line: 2, doubt: :impossible(:mode(network.RadioId(0), :am)) }
  App.new(Loaded { network: net, warnings: [warning] })
}

test "from 60 by 9 up, the person under the cursor is on the screen" {
  radios = each(1, 3, 12)
  name = "Mobile ".repeat(each(1, 6, 60))
  keys = each("", "b", "/", "\r", "\r/")
  for columns in [60, 80, 200] {
    for rows in 9..30 {
      var state = crowded_app(radios, name), session = ui.Session.new((columns, rows))
      session.send_keys(keys)
      shown = ui.highlighted_text(render(edit session, edit state))
      expect state.current() is some(person) and shown.contains(state.volunteer(person).call)
    }
  }
}

// KA's radio has FM and LSB, and needs a tone. They've passed both ways on each channel.
fn tone_app(other_radio: Str, channels: [Str]) -> App {
  radios = "KA,,HF,3.5-4 144-148,,FM LSB,CTCSS,100.0,yes\nKB,,HF,{other_radio},,yes"
  tests = channels.map(channel => ",KA,,KB,,{channel},yes\n,KB,,KA,,{channel},yes\n").join("")
  App.new(Loaded { network: fixtures.network_from(radios, "", tests), warnings: [] })
}

const sideband_settings: List<Text> = [
  "Direct: 3.985 LSB simplex",
  "Who Transmit Send tone Receive Mode Radio",
  "KA 3.985 none 3.985 LSB HF (battery)",
  "KB 3.985 none 3.985 LSB HF (battery)",
]

// Returns what's on the page of KA's first contact, inside its border.
fn first_page(take start: App) -> List<Text> {
  lines = lines_after("\r\r", start)
  lines[2..lines.size - 2].filter(line => not line.is_empty())
}

test "a radio that needs a tone hears sideband from one that sends none" {
  expect first_page(tone_app("3.5-4,,LSB,", ["3.985,LSB"])) == sideband_settings
}

test "between the same two radios, a tone is sent in FM and not in sideband" {
  channels: [Str] = ["3.985,LSB", "146.520,FM"]
  expect first_page(tone_app("3.5-4 144-148,,FM LSB,CTCSS", channels))
    == sideband_settings + [
      "Or: 146.520 FM simplex",
      "Who Transmit Send tone Receive Mode Radio",
      "KA 146.520 none 146.520 FM HF (battery)",
      "KB 146.520 100.0 Hz 146.520 FM HF (battery)",
    ]
  expect first_page(tone_app("3.5-4 144-148,,FM LSB,", channels)) == sideband_settings
}
