// Small random networks, held as the cells of their files.
import random
import ./fixtures
import ./load { Loaded }
import ./network { RadioId, RepeaterId, Station }

pub const people = 5

// These are written as the screen shows them. Some are on the ends of the bands below.
pub const frequencies: [Str] = ["146.000", "146.50625", "147.000"]
pub const modes: [Str] = ["FM", "AM", "USB", "LSB"]

const bands: [Str] = [
  "146-147", "144-148", "144-148", "3.5-4 144-148", "146 147", "146.000001-147", "145-146.999999",
  "146", "147",
]

const mode_lists: [Str] = ["", "FM USB", "LSB FM AM", "FM AM USB LSB", "FM AM USB LSB", "USB LSB"]
const tones: [Str] = ["100.0", "100.0", "88.5", "D023", "D023", "D754", "1750", "1750"]

const tone_lists: [Str] = [
  "CTCSS DCS 1750", "CTCSS DCS 1750", "CTCSS DCS 1750", "CTCSS DCS", "CTCSS 1750", "DCS 100.0",
  "CTCSS", "DCS", "1750", "100.0 D023", "",
]

// The last three are tomorrow, the day after and a mistyped year.
const days: [Str] = ["", "2026-01-01", "2026-01-02", "2027-01-10", "2027-01-11", "2072-01-01"]

pub data Rig {
  owner: Int,
  call: Text,
  name: Text,
  sends: Text,
  hears: Text,
  modes: Text,
  tones: Text,
  needs: Text,
  battery: Text,
}

pub data Hill { name: Text, input: Text, output: Text, needs: Text, sends: Text, battery: Text }

// `from` and `to` each hold two cells, a name and a radio.
pub data Trial { day: Text, from: Text, to: Text, frequency: Text, mode: Text, heard: Text }

pub data World {
  calls: List<Text>,
  rigs: List<Rig> = [],
  hills: List<Hill> = [],
  trials: List<Trial> = [],
  off: List<Text> = [],  // the titles of rigs and the names of hills, which aren't in the files
}

pub fn Rig.cells(self) -> Text { "{@call},{@name}" }

pub fn Rig.title(self) -> Text { "{@call}'s {@name}" }

pub fn Hill.cells(self) -> Text { "{@name}," }

fn one_of(edit rng: random.Rng, choices: [Str]) -> Text { choices[rng.below(choices.size)] }

// Returns one of the choices `percent` times in a hundred, and otherwise a blank.
fn maybe(edit rng: random.Rng, percent: Int, choices: [Str]) -> Text {
  if rng.below(100) < percent { one_of(edit rng, choices) } else { "" }
}

pub fn random_world(seed: u64) -> World {
  var rng = random.new(seed), world = World { calls: List.filled_by(people, at => "P{at}") }

  // So the order of the call signs isn't the file's, and one person's radios aren't together.
  rng.shuffle(edit world.calls)
  for number in 0..2 {
    for owner in 0..people {
      if number > 0 and rng.below(2) == 0 { continue }
      world.rigs.push(random_rig(edit rng, owner, world.calls[owner], "Rig{number}"))
    }
  }

  for (name, input, output) in [("Knob", "146.000", "147.000"), ("Ridge", "147.000", "146.000")] {
    world.hills.push(Hill {
      name,
      input,
      output,
      needs: maybe(edit rng, 70, tones),
      sends: maybe(edit rng, 70, tones),
      battery: one_of(edit rng, ["yes", "no"]),
    })
  }

  world.trials = random_trials(edit rng, world.rigs, world.hills)
  rng.shuffle(edit world.trials)
  world
}

// The same world, with one to four stations off the air.
pub fn world_with_outage(seed: u64) -> World {
  var rng = random.new(seed + 1000), world = random_world(seed)
  world.off = world.rigs.map(rig => rig.title()) + world.hills.map(hill => hill.name)
  rng.shuffle(edit world.off)
  world.off.truncate(1 + rng.below(4))
  world
}

// Lists up to three more repeaters among the world's own. No test names them, but some are on the
// frequencies that people use, and some are just beside those.
pub fn World.with_directory(self, seed: u64) -> World {
  var rng = random.new(seed + 2000), world = copy self
  for number in 0..rng.below(4) {
    var channels = frequencies.map(each => Text(each)) + ["146.000001", "146.506"]
    rng.shuffle(edit channels)
    world.hills.insert(rng.below(world.hills.size + 1), Hill {
      name: "Far{number}",
      input: channels[0],
      output: channels[1],
      needs: maybe(edit rng, 50, tones),
      sends: "",
      battery: one_of(edit rng, ["yes", "no"]),
    })
  }

  world
}

// A world of plain radios, where there are often several chains and only some of them last. Each
// contact is between two people's Bases, which have no battery, or their Handhelds, which do.
pub fn world_with_choices(seed: u64) -> World {
  var rng = random.new(seed), world = World { calls: List.filled_by(people, at => "P{at}") }
  rng.shuffle(edit world.calls)
  for (name, battery) in [("Base", "no"), ("Handheld", "yes")] {
    for owner, call in world.calls {
      world.rigs.push(Rig {
        owner,
        call,
        name,
        sends: "144-148",
        hears: "",
        modes: "",
        tones: "",
        needs: "",
        battery,
      })
    }
  }

  for a in 0..people {
    for b in a + 1..people {
      if rng.below(5) < 2 { continue }
      radio = one_of(edit rng, ["Base", "Handheld", "Handheld"])
      ends = [a, b].map(person => "{world.calls[person]},{radio}")
      for (from, to) in [(ends[0], ends[1]), (ends[1], ends[0])] {
        world.trials.push(Trial { day: "", from, to, frequency: "146.000", mode: "", heard: "yes" })
      }
    }
  }

  world.off = world.rigs.map(rig => rig.title())
  rng.shuffle(edit world.off)
  world.off.truncate(rng.below(3))
  world
}

pub fn World.as_usual(self) -> World { World { ..self, off: [] } }

// What's off the air, as the program knows it.
pub fn World.stations_off(self) -> Set<Station> {
  Set.of(@off.map(name => {
    if @hills.find_where(hill => hill.name == name) is some(at) {
      return Station.repeater(RepeaterId(at))
    }

    Station.radio(RadioId(@rigs.find_where(rig => rig.title() == name) else panic("it's a rig")))
  }))
}

fn random_rig(edit rng: random.Rng, owner: Int, call: Str, name: Str) -> Rig {
  hears = maybe(edit rng, 50, bands)
  Rig {
    owner,
    call,
    name,
    sends: maybe(edit rng, if hears.is_empty() { 100 } else { 95 }, bands),
    hears,
    modes: one_of(edit rng, mode_lists),
    tones: one_of(edit rng, tone_lists),
    needs: maybe(edit rng, 25, tones),
    battery: one_of(edit rng, ["yes", "yes", "no"]),
  }
}

fn random_trials(edit rng: random.Rng, rigs: [Rig], hills: [Hill]) -> List<Trial> {
  var trials = List<Trial>()
  for a in rigs {
    for b in rigs.filter(rig => rig.owner > a.owner) {
      for _ in 0..=rng.below(2) {
        // An answer is usually tried on the same channel, or few contacts would work.
        var frequency = one_of(edit rng, frequencies), mode = maybe(edit rng, 60, modes)
        trials += attempts(edit rng, a.cells(), b.cells(), frequency, mode)
        if rng.below(4) == 0 { frequency = one_of(edit rng, frequencies) }
        if rng.below(6) == 0 { mode = one_of(edit rng, modes) }
        trials += attempts(edit rng, b.cells(), a.cells(), frequency, mode)
      }
    }

    for hill in hills {
      trials += attempts(edit rng, a.cells(), hill.cells(), hill.input, "")
      trials += attempts(edit rng, hill.cells(), a.cells(), hill.output, "FM")
    }
  }

  trials
}

// Up to three tests of one path, which may disagree.
fn attempts(edit rng: random.Rng, from: Str, to: Str, frequency: Str, mode: Str) -> List<Trial> {
  List.filled_by([0, 1, 1, 2, 3][rng.below(5)], _ => Trial {
    day: one_of(edit rng, days),
    from,
    to,
    frequency,
    mode,
    heard: one_of(edit rng, ["yes", "yes", "yes", "yes", "no"]),
  })
}

pub fn World.files(self) -> load.Files {
  radios = @rigs.map(rig => {
    bands_and_modes = "{rig.sends},{rig.hears},{rig.modes}"
    "{rig.call},,{rig.name},{bands_and_modes},{rig.tones},{rig.needs},{rig.battery}"
  })

  hills = @hills.map(
    hill => "{hill.name},{hill.input},{hill.output},{hill.needs},{hill.sends},{hill.battery}"
  )
  trials = @trials.map(
    trial => "{trial.day},{trial.from},{trial.to},{trial.frequency},{trial.mode},{trial.heard}"
  )
  fixtures.files_from(radios.join("\n"), hills.join("\n"), trials.join("\n"))
}

pub fn World.loaded(self) -> Loaded { fixtures.loaded_from(@files()) }
