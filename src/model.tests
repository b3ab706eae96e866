// Compares the program, from the files' text on, with a plain model of the rules on small random
// networks. The model works on the cells as they're written, and calls none of the program.
import random
import ./coverage { Power }
import ./fixtures
import ./load { Loaded }
import ./app { App }

const people = 5
const far = 99

data Rig {
  owner: Int,
  name: Text,
  sends: Text,
  hears: Text,
  tones: Text,
  needs: Text,
  battery: Text,
}

data Hill { name: Text, input: Text, output: Text, needs: Text, sends: Text, battery: Text }

// `from` and `to` each hold two cells, a name and a radio.
data Trial { day: Text, from: Text, to: Text, frequency: Text, heard: Text }
data World { rigs: List<Rig> = [], hills: List<Hill> = [], trials: List<Trial> = [] }

fn Rig.cells(self) -> Text { "P{@owner},{@name}" }

fn one_of(edit rng: random.Rng, choices: [Str]) -> Text { choices[rng.below(choices.size)] }

fn random_world(seed: u64) -> World {
  var rng = random.new(seed), world = World {}
  for owner in 0..people {
    for number in 0..=rng.below(2) {
      world.rigs.push(Rig {
        owner,
        name: "Rig {number}",
        sends: one_of(edit rng, ["146 147", "146 147", "146", "147"]),
        hears: one_of(edit rng, ["146 147", "146 147", "146", "147"]),
        tones: one_of(edit rng, ["100.0 D023", "100.0 D023", "100.0", ""]),
        needs: one_of(edit rng, ["", "", "", "100.0", "D023"]),
        battery: one_of(edit rng, ["yes", "yes", "no"]),
      })
    }
  }

  for (input, output) in [("146", "147"), ("147", "146")] {
    world.hills.push(Hill {
      name: "Hill {input}",
      input,
      output,
      needs: one_of(edit rng, ["", "100.0", "D023"]),
      sends: one_of(edit rng, ["", "100.0", "D023"]),
      battery: one_of(edit rng, ["yes", "no"]),
    })
  }

  for rig in copy world.rigs {
    var paths = List<(Text, Text, Text)>()
    for other in world.rigs {
      if other.owner != rig.owner {
        paths.push((rig.cells(), other.cells(), one_of(edit rng, ["146", "147"])))
      }
    }

    for hill in world.hills {
      paths += [
        (rig.cells(), "{hill.name},", hill.input),
        ("{hill.name},", rig.cells(), hill.output),
      ]
    }

    for (from, to, frequency) in paths {
      for _ in 0..rng.below(3) {
        day = one_of(edit rng, ["", "2026-01-01", "2026-01-02"])
        world.trials.push(Trial {
          day,
          from,
          to,
          frequency,
          heard: one_of(edit rng, ["yes", "yes", "yes", "no"]),
        })
      }
    }
  }

  rng.shuffle(edit world.trials)
  world
}

fn World.loaded(self) -> Loaded {
  radios = @rigs.map(
    rig => "P{rig.owner},,{rig.name},{rig.sends},{rig.hears},,{rig.tones},{rig.needs},{rig.battery}"
  )
  hills = @hills.map(
    hill => "{hill.name},{hill.input},{hill.output},{hill.needs},{hill.sends},{hill.battery}"
  )
  trials =
    @trials.map(trial => "{trial.day},{trial.from},{trial.to},{trial.frequency},,{trial.heard}")
  Loaded {
    network: fixtures.network_from(radios.join("\n"), hills.join("\n"), trials.join("\n")),
    warnings: [],
  }
}

fn World.passed(self, from: Str, to: Str, frequency: Str) -> Bool {
  trials =
    @trials.filter(trial => trial.from == from and trial.to == to and trial.frequency == frequency)
  trials.any(
    pass => pass.heard == "yes" and trials.all(other => {
      other.heard == "yes" or (other.day != "" and other.day < pass.day)
    })
  )
}

fn World.is_heard(self, a: Rig, b: Rig, power: Power) -> Bool {
  if power is :blackout and (a.battery == "no" or b.battery == "no") { return false }
  simplex = a.sends.words().any(frequency => {
    b.hears.contains(frequency)
      and a.tones.contains(b.needs)
      and @passed(a.cells(), b.cells(), frequency)
  })

  simplex or @hills.any(hill => {
    (power is :normal or hill.battery == "yes")
      and a.sends.contains(hill.input)
      and a.tones.contains(hill.needs)
      and b.hears.contains(hill.output)
      and (b.needs == "" or b.needs == hill.sends)
      and @passed(a.cells(), "{hill.name},", hill.input)
      and @passed("{hill.name},", b.cells(), hill.output)
  })
}

// The fewest steps between each two people, by Floyd and Warshall's method.
fn World.steps(self, power: Power) -> List<List<Int>> {
  var steps = List.filled(people, List.filled(people, far))
  for a in @rigs {
    for b in @rigs {
      if @is_heard(a, b, power) and @is_heard(b, a, power) { steps[a.owner][b.owner] = 1 }
    }
  }

  for via in 0..people {
    steps[via][via] = 0
    for a in 0..people {
      for b in 0..people {
        steps[a][b] = min(steps[a][b], steps[a][via] + steps[via][b])
      }
    }
  }

  steps
}

fn check_world(seed: u64, power: Power) {
  world = random_world(seed)
  (steps, usual) = (world.steps(power), world.steps(:normal))
  var state = App.new(world.loaded())
  if power is :blackout { state.toggle_blackout() }
  for a in 0..people {
    tally = state.tallies()[a]
    lost = List
      .filled_by(people, b => steps[a][b] == far and usual[a][b] < far)
      .count(is_lost => is_lost)
    expect tally.direct == steps[a].count(n => n == 1)
    expect tally.relayed == steps[a].count(n => 1 < n < far)
    expect state.lost(a) == lost
      and state.is_cut_off(a) == (lost > 0 and steps[a].count(n => n < far) == 1)

    state.move_to(state.listed.find(a) else panic("everyone is on the roster"))
    state.pick()
    for b in 0..people {
      expect state.listed.has(b) == (0 < usual[a][b] < far)
      expect (tally.group is not none and tally.group == state.tallies()[b].group)
          == (steps[a][b] < far)
        or a == b
      match state.standing(b) {
        :reached(chain) => expect chain.size == steps[a][b] + 1
        :cut_off(chain) => expect steps[a][b] == far and chain.size == usual[a][b] + 1
        :out_of_reach => expect usual[a][b] == far
      }
    }

    state.go_back()
  }
}

test "the program agrees with the model" {
  for seed in 0..200 {
    for power in Power.all { check_world(u64(seed), power) }
  }
}

test "those worlds have long chains, and blackouts that cut people off" {
  worlds = List.filled_by(200, seed => random_world(u64(seed)))
  expect worlds.count(world => world.steps(:normal)[0].has(3)) >= 10
  expect worlds.count(world => world.steps(:normal)[0][1] < world.steps(:blackout)[0][1]) >= 10
}
