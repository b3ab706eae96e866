// Presses keys on random networks, and compares what's on each screen with the plain model.
import ./browser { Browser, enter, escape, take_off }
import ./coverage { Power }
import ./model {
  Expected, Hop, StationRow, Way, channel, every_hop, everyone, no_chain, faults, hops, is_off,
  is_split, is_tried, most_convenient, tone_text, ways, works_throughout,
}
import ./world { World, people, random_world, world_with_choices, world_with_outage }

// This is large enough for nothing to wrap or scroll.
const large_screen = (120, 90)

fn Expected.browser(self) -> Browser {
  var browser = Browser(@world.loaded(), large_screen)
  for name in @world.off { _ = browser.press(take_off(@row_name(name))) }
  _ = browser.press(if @power is :blackout { "b" } else { "" })
  browser
}

// A rig's row has its owner's name if they have no other.
fn Expected.row_name(self, station: Str) -> Text {
  row = model.station_rows(@world).first_where(each => each.stations == [Text(station)])
    else panic("every station has a row")
  row.name
}

fn Expected.calls(self, chain: [Int]) -> Text { chain.map(each => @call(each)).join(" → ") }

fn route(way: Way) -> Text {
  if is_split(way) {
    "out on {channel(way.out)}, back on {channel(way.back)}"
  } else {
    channel(way.out)
  }
}

fn settings_row(sent: Hop, heard: Hop) -> Text {
  rig = sent.from
  radio = "{rig.name} ({if rig.battery == "yes" { "battery" } else { "mains" }})"
  "{rig.call} {sent.transmit} {tone_text(sent.tone())} {heard.receive} {sent.mode} {radio}"
}

fn settings(title: Str, way: Way) -> List<Text> {
  [
    "{title}: {route(way)}",
    "Who Transmit Send tone Receive Mode Radio",
    settings_row(way.out, way.back),
    settings_row(way.back, way.out),
  ]
}

// Every way is shown once, the most convenient first, and split ones only if there's no other.
fn Expected.check_direct(self, a: Int, b: Int, page: [Text]) {
  var left = ways(@world, @power, a, b)
  if not left.all(is_split) { left.retain(way => not is_split(way)) }
  expect page.size == 4 * left.size
  for at in 0..left.size {
    title = if at == 0 { "Direct" } else { "Or" }
    shown = most_convenient(left).filter(way => settings(title, way) == page[4 * at..4 * at + 4])
    expect shown.size == 1
    left.retain(way => way != shown[0])
  }
}

fn Expected.check_relayed(self, a: Int, b: Int, page: [Text]) {
  chain = @chain(a, b)
  lasts = works_throughout(@in_blackout, chain)
  var top: List<Text> = [@calls(chain)]
  if @power is :normal {
    top.push(
      if lasts { "This chain would work in a blackout." } else { "This chain needs mains power." }
    )
  }

  expect page[..top.size] == top and page.size == top.size + 4 * (chain.size - 1)
  tables = page[top.size..]
  for step in 1..chain.size {
    best = most_convenient(
      ways(@world, if lasts { :blackout } else { @power }, chain[step - 1], chain[step])
    )
    title = "Step {step} of {chain.size - 1}"
    expect best.map(way => settings(title, way)).has(copy tables[4 * step - 4..4 * step])
  }
}

fn Expected.check_cut_off(self, a: Int, b: Int, page: [Text]) {
  chain = @usual_chain(a, b)
  when = if @world.off.is_empty() { "With mains power" } else { "Usually" }
  expect page[0].starts_with("Cut off") and page[1] == "{when}: {@calls(chain)}"
  expect page[0].contains("batteries") == (@power is :blackout)
  expect page[0].contains("on the air") == not @world.off.is_empty()

  var at = 2
  for step in 1..chain.size {
    (near, next) = (chain[step - 1], chain[step])
    if @steps[near][next] == 1 {
      expect page[at] == "✓ {@calls([near, next])} still works"
      at += 1
    } else {
      expect page[at] == "✗ {@calls([near, next])} fails"
      expect @dead_equipment(near, next).has(page[at + 1])
      at += 2
    }
  }

  expect page.size == at
}

// Has a tick for each channel that works, and a cross and a true reason for each other one that's
// been tried.
fn Expected.check_direction(self, from: Int, to: Int, lines: [Text]) {
  working = hops(@world, @power, from, to)
  failing =
    every_hop(@world, from, to).filter(hop => is_tried(@world, hop) and not working.has(hop))
  if working.is_empty() and failing.is_empty() {
    expect lines == ["✗ no range test, direct or through a shared repeater"]
    return
  }

  expect lines.size == working.size + 2 * failing.size
  for hop in working { expect lines.has("✓ {attempt(hop)}") }
  for hop in failing {
    expect lines.find("✗ {attempt(hop)}") is some(at)
      and faults(@world, @power, hop).has(lines[at + 1])
  }
}

fn attempt(hop: Hop) -> Text { "{hop.from.name} to {hop.to.name}, {channel(hop)}" }

fn Expected.check_reasons(self, a: Int, b: Int, lines: [Text]) {
  expect lines[0] == @calls([a, b])
  turn = lines.find(@calls([b, a])) else panic("both directions are explained")
  is_unpaired = lines[lines.size - 1].starts_with("Both directions")
  expect is_unpaired
    == [(a, b), (b, a)].all(((from, to)) => not hops(@world, @power, from, to).is_empty())
  @check_direction(a, b, lines[1..turn])
  @check_direction(b, a, lines[turn + 1..lines.size - Int(is_unpaired)])
}

fn Expected.check_notices(self, screen: [Text]) {
  expect screen[0].contains("BLACKOUT") == (@power is :blackout)
  expect screen[0].contains("OFF THE AIR") == not @world.off.is_empty()
}

fn Expected.check_page(self, a: Int, b: Int, screen: [Text]) {
  expect screen[0].starts_with("{@call(a)} to {@call(b)}")
  @check_notices(screen)

  body = screen[1..screen.size - 1]  // The last line has the keys.
  if @steps[a][b] == 1 { return @check_direct(a, b, body) }

  why = body.find("Why there's no direct contact") else panic("it says why")
  @check_reasons(a, b, body[why + 1..])
  if is_off(@world, b) {
    expect body[..why] == ["{@call(b)} is off the air."]
  } else if @steps[a][b] < no_chain {
    @check_relayed(a, b, body[..why])
  } else if @usual[a][b] < no_chain {
    @check_cut_off(a, b, body[..why])
  } else {
    expect why == 0
  }
}

fn Expected.roster_row(self, person: Int) -> Text {
  counts = "{@call(person)} {@direct(person)} {@relayed(person)}"
  if is_off(@world, person) { return "{counts} - OFF AIR" }
  if @is_cut_off(person) { return "{counts} - CUT OFF" }
  group = @groups().find_where(members => members.has(person)) else return "{counts} - no contacts"
  if @lost(person) > 0 {
    "{counts} {group + 1} loses {@lost(person)}"
  } else {
    "{counts} {group + 1}"
  }
}

fn table_rows(screen: [Text]) -> List<Text> { screen.filter(line => line.starts_with("P")) }

// The totals of those who are cut off, and of those in `listed` who are off the air.
fn Expected.losses(self, cut_off: Int, listed: [Int]) -> Text {
  if @power is :normal and @world.off.is_empty() { return "" }
  off_air = listed.count(person => is_off(@world, person))
  if off_air > 0 { " {cut_off} cut off, {off_air} off the air," } else { " {cut_off} cut off," }
}

fn Expected.check_roster(self, screen: [Text]) {
  @check_notices(screen)
  on_air = everyone().filter(person => not is_off(@world, person))
  order = on_air.sorted_by(person => (not @is_cut_off(person), -@lost(person), @call(person)))
    + everyone().filter(person => not on_air.has(person)).sorted_by(person => @call(person))
  expect table_rows(screen) == order.map(person => @roster_row(person))

  losses = @losses(everyone().count(person => @is_cut_off(person)), everyone())
  never_heard = on_air.count(person => not @usual[person].has(1))
  rest = "{losses} {never_heard} with no contacts{if losses.is_empty() { "" } else { " anyway" }}"
  expect screen[1] == "{people} volunteers, {@groups().size.with_noun("group", "groups")},{rest}"
}

// The Contact and Through columns. There are several answers if two ways to talk tie.
fn Expected.contact_cells(self, a: Int, b: Int) -> List<Text> {
  if is_off(@world, b) { return ["OFF AIR"] }
  if @usual[a][b] == no_chain { return ["out of reach open to see why"] }
  if @is_lost(a, b) {
    chain = @usual_chain(a, b)
    step = @last_raised(chain)
    return @dead_equipment(chain[step], chain[step + 1]).map(names => "CUT OFF {names}")
  }

  relays = @steps[a][b] - 1
  if relays == 0 {
    return most_convenient(ways(@world, @power, a, b)).map(way => "direct {route(way)}")
  }

  ["{relays.with_noun("relay", "relays")} {@calls(@chain(a, b)[1..=relays])}"]
}

// Checks a list that includes those who are out of reach.
fn Expected.check_contacts(self, a: Int, screen: [Text]) {
  @check_notices(screen)
  others = everyone()
    .filter(b => b != a)
    .sorted_by(b => (is_off(@world, b), not @is_lost(a, b), @steps[a][b], @call(b)))
  rows = table_rows(screen)
  expect rows.size == others.size
  for at, b in others {
    expect @contact_cells(a, b).map(cells => "{@call(b)} {cells}").has(rows[at])
  }

  out_of_reach = others.count(b => @usual[a][b] == no_chain and not is_off(@world, b))
  rest = "{@losses(@lost(a), others)} {out_of_reach} out of reach"
  expect screen[1] == "{@direct(a)} direct, {@relayed(a)} through relays,{rest}"
}

// Visits the roster, everyone's list, and every page of each.
fn check_screens(world: World, power: Power) {
  expected = Expected(world, power)
  var browser = expected.browser()
  expected.check_roster(browser.press("").lines())
  for a in 0..people {
    in_reach = table_rows(browser.press(enter(expected.call(a))).lines())
    whole_list = browser.press("o").lines()
    expected.check_contacts(a, whole_list)
    usual_calls =
      everyone().filter(b => expected.usual[a][b] < no_chain).map(b => "{expected.call(b)} ")
    expect in_reach
      == table_rows(whole_list).filter(row => usual_calls.any(call => row.starts_with(call)))

    for b in everyone().filter(each => each != a) {
      expected.check_page(a, b, browser.press(enter(expected.call(b))).lines())
      _ = browser.press(escape)
    }

    _ = browser.press("o{escape}")
  }
}

test "every screen shows what the model finds" {
  set_time_limit(240s)
  for seed in 0..200 {
    for power in Power.all { check_screens(random_world(u64(seed)), power) }
  }
}

test "with stations off the air, every screen shows what the model finds" {
  set_time_limit(240s)
  for seed in 0..200 {
    for power in Power.all { check_screens(world_with_outage(u64(seed)), power) }
  }
}

test "where there's a choice of chains, every screen shows what the model finds" {
  set_time_limit(240s)
  for seed in 0..200 {
    for power in Power.all { check_screens(world_with_choices(u64(seed)), power) }
  }
}

fn Expected.station_line(self, row: StationRow) -> Text {
  if @is_row_off(row) { return "{row.name} OFF AIR" }
  calls = @stranded(row)
  Text("{row.name} {calls.size} {calls.join(", ")}".trim())
}

// Reads the page of stations, switches one row, and reads the page and the roster again.
fn check_stations(world: World, power: Power, choice: Int) {
  before = Expected(world, power)
  rows = model.station_rows(world)
    .map(row => (row, before.stranded(row).size))
    .sorted_by(((row, count)) => (before.is_row_off(row), -count, row.name.lower_ascii()))
    .map(((row, _)) => row)

  var browser = before.browser()
  page = browser.press("s").lines()
  before.check_notices(page)
  expect page[2..page.size - 1] == rows.map(row => before.station_line(row))

  at = choice % rows.size
  after = before.after_enter(rows[at])
  switched = browser.press("{"j".repeat(at)}\r").lines()
  after.check_notices(switched)
  expect switched[2..switched.size - 1] == rows.map(row => after.station_line(row))
  after.check_roster(browser.press(escape).lines())
}

test "the page of stations shows what the model finds, before and after Enter" {
  set_time_limit(240s)
  for seed in 0..200 {
    world = if seed % 4 < 2 { random_world(u64(seed)) } else { world_with_outage(u64(seed)) }
    check_stations(world.with_directory(u64(seed)), Power.all[seed % 2], seed / 4)
  }
}
