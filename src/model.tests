// A plain model of the rules, for other tests to compare the program with. It works on a world's
// cells as they're written, and calls none of the program.
import ./coverage { Power }
import ./world { Hill, Rig, Trial, World, frequencies, modes, people }

// The steps between two people who have no chain. It's more than any chain has.
pub const no_chain = 99

// One way for one radio to be heard by another.
pub data Hop { from: Rig, to: Rig, hill: Hill?, transmit: Text, receive: Text, mode: Text }

pub data Way { out: Hop, back: Hop }

pub fn Hop.tone(self) -> Text {
  if @mode == "FM" { @hill?.needs else @to.needs } else { "" }
}

pub fn Hop.names(self) -> List<Text> {
  if @hill is some(hill) {
    [@from.title(), hill.name, @to.title()]
  } else {
    [@from.title(), @to.title()]
  }
}

pub fn is_off(world: World, person: Int) -> Bool {
  not world.rigs.any(rig => rig.owner == person and not world.off.has(rig.title()))
}

fn or_else(cell: Str, meaning_of_blank: Str) -> Text {
  if cell.is_empty() { meaning_of_blank } else { cell }
}

fn mhz(text: Str) -> F64 {
  text.to_float() else panic("a world's frequencies are numbers")
}

fn is_within(frequency: Str, bands: Str) -> Bool {
  bands.words().any(band => {
    (low, high) = band.cut('-')
    mhz(low) <= mhz(frequency) <= mhz(high else low)
  })
}

pub fn can_send(rig: Rig, tone: Str) -> Bool {
  kind = if tone.starts_with("D") { "DCS" } else if tone.contains(".") { "CTCSS" } else { tone }
  tone.is_empty() or rig.tones.words().any(fitted => fitted == tone or fitted == kind)
}

fn known_day(day: Str) -> Text {
  if day > "2027-01-10" { "" } else { day }
}

fn trials_of(world: World, from: Str, to: Str, frequency: Str, mode: Str) -> List<Trial> {
  world.trials.filter(trial => {
    trial.from == from
      and trial.to == to
      and trial.frequency == frequency
      and or_else(trial.mode, "FM") == mode
  })
}

fn passed(world: World, from: Str, to: Str, frequency: Str, mode: Str) -> Bool {
  trials = trials_of(world, from, to, frequency, mode)
  trials.any(
    pass => pass.heard == "yes" and trials.all(other => {
      other.heard == "yes" or "" < known_day(other.day) < known_day(pass.day)
    })
  )
}

fn works(world: World, power: Power, hop: Hop) -> Bool {
  (a, b) = (hop.from, hop.to)
  if not world.off.is_empty() and hop.names().any(name => world.off.has(name)) { return false }
  if power is :blackout and (a.battery == "no" or b.battery == "no") { return false }
  if not [a.modes, b.modes].all(cell => or_else(cell, "FM").contains(hop.mode)) { return false }
  if not is_within(hop.transmit, a.sends) or not can_send(a, hop.tone()) { return false }
  if not is_within(hop.receive, or_else(b.hears, b.sends)) { return false }
  hill = hop.hill else return passed(world, a.cells(), b.cells(), hop.transmit, hop.mode)
  (power is :normal or hill.battery == "yes")
    and (b.needs == "" or b.needs == hill.sends)
    and passed(world, a.cells(), hill.cells(), hill.input, "FM")
    and passed(world, hill.cells(), b.cells(), hill.output, "FM")
}

// Every channel that there is, from each of one person's radios to each of another's.
pub fn every_hop(world: World, sender: Int, receiver: Int) -> List<Hop> {
  var all = List<Hop>()
  for from in world.rigs.filter(rig => rig.owner == sender) {
    for to in world.rigs.filter(rig => rig.owner == receiver and rig.owner != sender) {
      for mode in modes {
        all += frequencies.map(each => Hop {
          from,
          to,
          hill: none,
          transmit: each,
          receive: each,
          mode,
        })
      }

      all += world.hills.map(hill => Hop {
        from,
        to,
        hill,
        transmit: hill.input,
        receive: hill.output,
        mode: "FM",
      })
    }
  }

  all
}

pub fn hops(world: World, power: Power, sender: Int, receiver: Int) -> List<Hop> {
  every_hop(world, sender, receiver).filter(hop => works(world, power, hop))
}

// Whether the hop has a test of its own, or else both radios have one with its repeater.
pub fn is_tried(world: World, hop: Hop) -> Bool {
  hill = hop.hill
    else return not trials_of(world, hop.from.cells(), hop.to.cells(), hop.transmit, hop.mode)
      .is_empty()

  [hop.from.cells(), hop.to.cells()].all(rig => world.trials.any(trial => {
    (trial.from == rig and trial.to == hill.cells())
      or (trial.from == hill.cells() and trial.to == rig)
  }))
}

pub table tone_text(cell: Str) -> Str {
  ""      => "none"
  "100.0" => "100.0 Hz"
  "88.5"  => "88.5 Hz"
  "D023"  => "DCS 023"
  "D754"  => "DCS 754"
  else    => "1750 Hz burst"
}

// Everything that can truly be blamed for a hop that doesn't work, in the screen's words.
pub fn faults(world: World, power: Power, hop: Hop) -> List<Text> {
  (a, b) = (hop.from, hop.to)
  var found = List<Text>()
  for rig in [a, b] {
    found += outage_faults(world, power, rig.title(), rig.battery)
    if not or_else(rig.modes, "FM").contains(hop.mode) {
      found.push("{rig.title()} has no {hop.mode}")
    }
  }

  if not is_within(hop.transmit, a.sends) {
    found.push("{a.title()} can't transmit on {hop.transmit}")
  }

  if not is_within(hop.receive, or_else(b.hears, b.sends)) {
    found.push("{b.title()} can't receive {hop.receive}")
  }

  if not can_send(a, hop.tone()) {
    found.push("{a.title()} can't send the tone, {tone_text(hop.tone())}")
  }

  hill = hop.hill
    else return found + range_faults(world, a.cells(), b.cells(), hop.transmit, hop.mode)
      .map(fault => "{a.title()} to {b.title()} {fault}")

  found += outage_faults(world, power, hill.name, hill.battery)
  if b.needs != "" and b.needs != hill.sends {
    found.push("{b.title()} needs {tone_text(b.needs)}, which the repeater doesn't send")
  }

  up = range_faults(world, a.cells(), hill.cells(), hill.input, "FM")
  down = range_faults(world, hill.cells(), b.cells(), hill.output, "FM")
  found
    + up.map(fault => "{a.title()} to {hill.name} {fault}")
    + down.map(fault => "{hill.name} to {b.title()} {fault}")
}

fn outage_faults(world: World, power: Power, name: Text, battery: Str) -> List<Text> {
  if world.off.has(name) { return ["{name} is off the air"] }
  if power is :blackout and battery == "no" { ["{name} has no battery"] } else { [] }
}

fn range_faults(world: World, from: Str, to: Str, frequency: Str, mode: Str) -> List<Text> {
  if passed(world, from, to, frequency, mode) { return [] }
  trials = trials_of(world, from, to, frequency, mode)
  if trials.is_empty() { return ["hasn't been tested"] }
  days = trials.filter(trial => trial.heard == "no").map(trial => known_day(trial.day)).sorted()
  [
    if days[0].is_empty() {
      "failed an undated test"
    } else {
      "failed a test on {days[days.size - 1]}"
    },
  ]
}

// What the radio at the sending end lacks for a test, and then the one at the listening end.
pub fn lacks(world: World, trial: Trial) -> List<Text> {
  mode = or_else(trial.mode, "FM")
  var found = List<Text>()
  for rig in world.rigs.filter(rig => rig.cells() == trial.from) {
    if not or_else(rig.modes, "FM").contains(mode) { found.push("{rig.title()} has no {mode}") }
    if not is_within(trial.frequency, rig.sends) {
      found.push("{rig.title()} can't transmit on {trial.frequency}")
    }
  }

  for rig in world.rigs.filter(rig => rig.cells() == trial.to) {
    if not or_else(rig.modes, "FM").contains(mode) { found.push("{rig.title()} has no {mode}") }
    if not is_within(trial.frequency, or_else(rig.hears, rig.sends)) {
      found.push("{rig.title()} can't receive {trial.frequency}")
    }
  }

  found
}

// Every input and output that an FM test between two people is on, in the order of the list.
pub fn repeater_channels(world: World, trial: Trial) -> List<Text> {
  is_between_people = [trial.from, trial.to].all(end => world.rigs.any(rig => rig.cells() == end))
  if not is_between_people or or_else(trial.mode, "FM") != "FM" { return [] }
  var found = List<Text>()
  for hill in world.hills {
    if hill.output == trial.frequency { found.push("{hill.name}'s output") }
    if hill.input == trial.frequency { found.push("{hill.name}'s input") }
  }

  found
}

// Each warning about tests.csv, from its line's number on.
pub fn warnings(world: World) -> List<Text> {
  var found = List<Text>()
  for at, trial in world.trials {
    if known_day(trial.day) != trial.day {
      found.push("{at + 2}: {trial.day} is in the future, so the test counts as undated")
    }

    if lacks(world, trial).first() is some(lack) { found.push("{at + 2}: {lack}") }
    if repeater_channels(world, trial).first() is some(channel) {
      found.push("{at + 2}: {trial.frequency} is {channel}, but this test counts as simplex")
    }
  }

  found
}

pub fn ways(world: World, power: Power, a: Int, b: Int) -> List<Way> {
  backs = hops(world, power, b, a)
  hops(world, power, a, b).flat_map(out => {
    backs
      .filter(back => back.from == out.to and back.to == out.from and back.mode == out.mode)
      .map(back => Way { out, back })
  })
}

pub fn channel(hop: Hop) -> Text {
  if hop.hill is some(hill) { "{hill.name} repeater" } else { "{hop.transmit} {hop.mode} simplex" }
}

pub fn is_split(way: Way) -> Bool { channel(way.out) != channel(way.back) }

// The radios and repeaters in a way to talk that have no battery.
fn on_mains(way: Way) -> List<Text> {
  var names = List<Text>()
  for hop in [way.out, way.back] {
    if hop.from.battery == "no" { names.push(hop.from.title()) }
    if hop.hill is some(hill) and hill.battery == "no" { _ = names.push_unique(hill.name) }
  }

  names
}

// One channel comes first, then batteries, and then no repeater.
fn inconvenience(way: Way) -> Int {
  has_repeater = way.out.hill is not none or way.back.hill is not none
  4 * Int(is_split(way)) + 2 * Int(not on_mains(way).is_empty()) + Int(has_repeater)
}

pub fn most_convenient(all: [Way]) -> List<Way> {
  all.filter(way => all.all(other => inconvenience(way) <= inconvenience(other)))
}

// The fewest steps between each two people, by Floyd and Warshall's method.
pub fn fewest_steps(world: World, power: Power) -> List<List<Int>> {
  var steps = List.filled_by(people, a => {
    List.filled_by(people, b => if ways(world, power, a, b).is_empty() { no_chain } else { 1 })
  })

  for via in 0..people {
    steps[via][via] = 0
    for a in 0..people {
      for b in 0..people {
        steps[a][b] = min(steps[a][b], steps[a][via] + steps[via][b])
      }
    }
  }

  steps
}

pub fn everyone() -> List<Int> { List.filled_by(people, person => person) }

// Of the shortest chains, the one whose last relay is earliest in radios.csv.
pub fn chain_between(steps: [List<Int>], start: Int, end: Int) -> List<Int> {
  if start == end { return [start] }
  relay = everyone().find_where(each => {
    steps[start][each] == steps[start][end] - 1 and steps[each][end] == 1
  }) else panic("they have a chain")

  chain_between(steps, start, relay) + [end]
}

pub fn works_throughout(steps: [List<Int>], chain: [Int]) -> Bool {
  List.filled_by(chain.size - 1, at => steps[chain[at]][chain[at + 1]]).all(count => count == 1)
}

// Every chain with the fewest steps.
fn all_chains(steps: [List<Int>], start: Int, end: Int) -> List<List<Int>> {
  if start == end { return [[start]] }
  everyone()
    .filter(relay => steps[start][relay] == steps[start][end] - 1 and steps[relay][end] == 1)
    .flat_map(relay => all_chains(steps, start, relay).map(chain => chain + [end]))
}

// If any of those chains lasts, it's the one that a blackout shows.
fn preferred(steps: [List<Int>], in_blackout: [List<Int>], start: Int, end: Int) -> List<Int> {
  does_any_last = all_chains(steps, start, end).any(chain => works_throughout(in_blackout, chain))
  chain_between(if does_any_last { in_blackout } else { steps }, start, end)
}

// The largest comes first, and then the one whose first member is earliest in radios.csv.
pub fn groups_in(steps: [List<Int>]) -> List<List<Int>> {
  var groups = List<List<Int>>()
  for a in everyone().filter(each => steps[each].has(1)) {
    _ = groups.push_unique(everyone().filter(b => steps[a][b] < no_chain))
  }

  groups.sorted_by(members => -members.size)
}

// A row of the page of stations, and the rigs or the hill that it stands for.
pub data StationRow { name: Text, stations: List<Text> }

pub fn station_rows(world: World) -> List<StationRow> {
  var rows = world.hills.map(hill => StationRow { name: hill.name, stations: [hill.name] })
  for person, call in world.calls {
    titles = world.rigs.filter(rig => rig.owner == person).map(rig => rig.title())
    rows.push(StationRow { name: call, stations: titles })
    if titles.size > 1 {
      rows += titles.map(title => StationRow { name: title, stations: [title] })
    }
  }

  rows
}

// `steps` has the fewest steps as things are now.
pub fn stranded(world: World, power: Power, steps: [List<Int>], stations: List<Text>) -> List<Int> {
  after = World { ..world, off: world.off + stations }
  pieces = groups_in(fewest_steps(after, power))
  var found = List<Int>()
  for group in groups_in(steps) {
    remaining = pieces.first_where(piece => group.has(piece[0])) else List<Int>()
    found += group.filter(person => not remaining.has(person) and not is_off(after, person))
  }

  found.sorted()
}

// What the model says of one network, on one kind of power.
pub data Expected {
  world: World,
  power: Power,
  steps: List<List<Int>>,
  usual: List<List<Int>>,
  in_blackout: List<List<Int>>,
  usual_in_blackout: List<List<Int>>,
}

pub fn Expected.new(world: World, power: Power) -> Expected {
  Expected {
    steps: fewest_steps(world, power),
    usual: fewest_steps(world.as_usual(), :normal),
    in_blackout: fewest_steps(world, :blackout),
    usual_in_blackout: fewest_steps(world.as_usual(), :blackout),
    world,
    power,
  }
}

pub fn Expected.call(self, person: Int) -> Str { @world.calls[person] }

pub fn Expected.chain(self, a: Int, b: Int) -> List<Int> { preferred(@steps, @in_blackout, a, b) }

pub fn Expected.usual_chain(self, a: Int, b: Int) -> List<Int> {
  preferred(@usual, @usual_in_blackout, a, b)
}

pub fn Expected.direct(self, person: Int) -> Int { @steps[person].count(n => n == 1) }

pub fn Expected.relayed(self, person: Int) -> Int { @steps[person].count(n => 1 < n < no_chain) }

pub fn Expected.is_lost(self, a: Int, b: Int) -> Bool {
  @usual[a][b] < no_chain and @steps[a][b] == no_chain and not is_off(@world, b)
}

pub fn Expected.lost(self, a: Int) -> Int { everyone().count(b => @is_lost(a, b)) }

pub fn Expected.is_cut_off(self, person: Int) -> Bool {
  @direct(person) == 0 and @usual[person].has(1) and not is_off(@world, person)
}

pub fn Expected.groups(self) -> List<List<Int>> { groups_in(@steps) }

// The position on a chain of the last person whom its first can still raise.
pub fn Expected.last_raised(self, chain: [Int]) -> Int {
  chain.find_last_where(each => @steps[chain[0]][each] < no_chain) else 0
}

// What's off the air in a way to talk, and what else a blackout has switched off.
fn Expected.dead_in(self, way: Way) -> (List<Text>, List<Text>) {
  var off = List<Text>()
  for hop in [way.out, way.back] {
    for name in hop.names()[..hop.names().size - 1] {
      if @world.off.has(name) { _ = off.push_unique(name) }
    }
  }

  (off, on_mains(way).filter(name => @power is :blackout and not off.has(name)))
}

// What stops the usual ways to talk that come closest to working.
pub fn Expected.dead_equipment(self, a: Int, b: Int) -> List<Text> {
  all = ways(@world.as_usual(), :normal, a, b).map(way => @dead_in(way))
  fewest = all.map(((off, flat)) => off.size + flat.size).min()
  all.filter(((off, flat)) => off.size + flat.size == fewest).map(((off, flat)) => {
    if off.is_empty() { return "no battery: {flat.join(", ")}" }
    if flat.is_empty() { return "off the air: {off.join(", ")}" }
    "off the air: {off.join(", ")}; no battery: {flat.join(", ")}"
  })
}

pub fn Expected.is_row_off(self, row: StationRow) -> Bool {
  row.stations.all(name => @world.off.has(name))
}

pub fn Expected.stranded(self, row: StationRow) -> List<Text> {
  stranded(@world, @power, @steps, row.stations).map(person => Text(@call(person))).sorted()
}

// What the model says after Enter on a row.
pub fn Expected.after_enter(self, row: StationRow) -> Expected {
  others = @world.off.filter(name => not row.stations.has(name))
  Expected(
    World { ..@world, off: if @is_row_off(row) { others } else { others + row.stations } },
    @power,
  )
}
