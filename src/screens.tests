// Presses keys on random networks, and compares what's on each screen with the plain model.
import extra/term_ui as ui
import ./app { App }
import ./coverage { Power }
import ./model { Hop, Way, far, fewest_steps, ways }
import ./view
import ./world { World, people, random_world }

// A screen that's large enough for nothing to wrap or scroll.
type Browser { state: App, session: ui.Session = ui.Session.new((120, 90)) }

// Returns the lines that aren't blank, without borders, and with one space between words.
fn Browser.press(edit self, keys: Str) -> List<Text> {
  @session.send_keys(keys, uses_alt: false)
  edit state = @state
  frame = @session.render((edit provider) => with ui.View = edit provider { view.show(edit state) })
  frame.text()
    .lines()
    .filter(line => not line.contains("─"))
    .map(line => line.replace("│", " ").words().list().join(" "))
    .filter(line => not line.is_empty())
}

// What the model says of one network, on one kind of power.
data Expected { world: World, power: Power, steps: List<List<Int>>, usual: List<List<Int>> }

fn Expected.new(seed: u64, power: Power) -> Expected {
  world = random_world(seed)
  Expected { steps: fewest_steps(world, power), usual: fewest_steps(world, :normal), world, power }
}

fn Expected.browser(self) -> Browser {
  var browser = Browser { state: App.new(@world.loaded()) }
  _ = browser.press(if @power is :blackout { "b" } else { "" })
  browser
}

fn Expected.call(self, person: Int) -> Str { @world.calls[person] }

fn Expected.calls(self, chain: [Int]) -> Text { chain.map(each => @call(each)).join(" → ") }

fn everyone() -> List<Int> { List.filled_by(people, person => person) }

// Of the shortest chains, the one whose last relay is earliest in radios.csv.
fn chain_between(steps: [List<Int>], start: Int, end: Int) -> List<Int> {
  if start == end { return [start] }
  relay = everyone().find_where(each => {
    steps[start][each] == steps[start][end] - 1 and steps[each][end] == 1
  }) else panic("they have a chain")

  chain_between(steps, start, relay) + [end]
}

fn channel(hop: Hop) -> Text {
  if hop.hill is some(hill) { "{hill.name} repeater" } else { "{hop.transmit} {hop.mode} simplex" }
}

fn is_split(way: Way) -> Bool { channel(way.out) != channel(way.back) }

fn route(way: Way) -> Text {
  if is_split(way) {
    "out on {channel(way.out)}, back on {channel(way.back)}"
  } else {
    channel(way.out)
  }
}

// The radios and repeaters in a way to talk that have no battery.
fn on_mains(way: Way) -> List<Text> {
  var names = List<Text>()
  for hop in [way.out, way.back] {
    if hop.from.battery == "no" { names.push("{hop.from.call}'s {hop.from.name}") }
    if hop.hill is some(hill) and hill.battery == "no" { _ = names.push_unique(hill.name) }
  }

  names
}

// One channel comes first, then batteries, and then no repeater.
fn inconvenience(way: Way) -> Int {
  has_repeater = way.out.hill is not none or way.back.hill is not none
  4 * Int(is_split(way)) + 2 * Int(not on_mains(way).is_empty()) + Int(has_repeater)
}

fn most_convenient(all: [Way]) -> List<Way> {
  all.filter(way => all.all(other => inconvenience(way) <= inconvenience(other)))
}

table tone_text(cell: Str) -> Str {
  ""      => "none"
  "100.0" => "100.0 Hz"
  "88.5"  => "88.5 Hz"
  "D023"  => "DCS 023"
  "D754"  => "DCS 754"
  else    => "1750 Hz burst"
}

fn settings_row(sent: Hop, heard: Hop) -> Text {
  rig = sent.from
  radio = "{rig.name} ({if rig.battery == "yes" { "battery" } else { "mains" }})"
  "{rig.call} {sent.transmit} {tone_text(sent.tone())} {heard.receive} {sent.mode} {radio}"
}

fn settings(title: Str, way: Way) -> List<Text> {
  [
    "{title}: {route(way)}",
    "Who Transmit Send tone Receive Mode Radio",
    settings_row(way.out, way.back),
    settings_row(way.back, way.out),
  ]
}

// Every way is shown once, the most convenient first, and split ones only if there's no other.
fn Expected.check_direct(self, a: Int, b: Int, page: [Text]) {
  var left = ways(@world, @power, a, b)
  if not left.all(is_split) { left.retain(way => not is_split(way)) }
  expect page.size == 4 * left.size
  for at in 0..left.size {
    title = if at == 0 { "Direct" } else { "Or" }
    shown = most_convenient(left).filter(way => settings(title, way) == page[4 * at..4 * at + 4])
    expect shown.size == 1
    left.retain(way => way != shown[0])
  }
}

fn Expected.check_relayed(self, a: Int, b: Int, page: [Text]) {
  chain = chain_between(@steps, a, b)
  expect page[0] == @calls(chain) and page.size == 1 + 4 * (chain.size - 1)
  for step in 1..chain.size {
    best = most_convenient(ways(@world, @power, chain[step - 1], chain[step]))
    title = "Step {step} of {chain.size - 1}"
    expect best.map(way => settings(title, way)).has(copy page[4 * step - 3..=4 * step])
  }
}

// Opens everyone's page for everyone else.
fn check_pages(expected: Expected) {
  var browser = expected.browser()
  for a in 0..people {
    _ = browser.press("/{expected.call(a)}\r")
    for b in everyone().filter(each => 0 < expected.steps[a][each] < far) {
      screen = browser.press("/{expected.call(b)}\r")
      expect screen[0].starts_with("{expected.call(a)} to {expected.call(b)}")

      // The last line has the keys.
      page = screen[1..screen.find("Why there's no direct contact") else screen.size - 1]
      if expected.steps[a][b] == 1 {
        expected.check_direct(a, b, page)
      } else {
        expected.check_relayed(a, b, page)
      }

      _ = browser.press("\x1b")
    }

    _ = browser.press("\x1b")
  }
}

test "each contact opens into the settings that the model finds" {
  set_time_limit(120s)
  for seed in 0..200 {
    for power in Power.all { check_pages(Expected(u64(seed), power)) }
  }
}
