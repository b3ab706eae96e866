// Checks that the random worlds are varied enough for a comparison with the model to mean
// something. A failure here is about world.tests or model.tests, and not about the program.
import ./coverage { Power }
import ./model {
  Expected, Way, can_send, chain_between, everyone, fewest_steps, lacks, no_chain, ways,
  works_throughout,
}
import ./world { Trial, modes, people, random_world, world_with_choices, world_with_outage }

test "random worlds have long chains, and blackouts that cut people off" {
  worlds = List.filled_by(200, seed => random_world(u64(seed)))
  expect worlds.count(world => fewest_steps(world, :normal)[0].has(3)) >= 10
  expect worlds.count(
    world => fewest_steps(world, :normal)[0][1] < fewest_steps(world, :blackout)[0][1]
  ) >= 10
}

test "random worlds have contacts in every mode, with every tone, by repeater and on two channels" {
  var all = List<Way>()
  for seed in 0..200 {
    world = random_world(u64(seed))
    for other in 1..people { all += ways(world, :normal, 0, other) }
  }

  for mode in modes { expect all.count(way => way.out.mode == mode) >= 10 }
  for tone in ["100.0", "D023", "1750"] { expect all.count(way => way.out.tone() == tone) >= 10 }
  expect all.count(way => way.out.hill is not none and way.out.hill == way.back.hill) >= 10
  expect all.count(way => way.out.transmit != way.back.transmit) >= 10
}

test "random worlds have contacts outside FM between radios that can't send each other's tone" {
  var all = List<Way>()
  for seed in 0..200 {
    world = random_world(u64(seed))
    for a in 0..people {
      for b in 0..people { all += ways(world, :normal, a, b) }
    }
  }

  outside_fm = all.map(way => way.out).filter(hop => hop.mode != "FM")
  expect outside_fm.count(hop => not can_send(hop.from, hop.to.needs)) >= 10
}

test "random worlds have every kind of impossible test, passed and failed, by repeater and not" {
  var found = List<(Trial, List<Text>)>()
  for seed in 0..200 {
    world = random_world(u64(seed))
    found += world.trials.map(trial => (trial, lacks(world, trial)))
  }

  kinds: [Str] = ["has no", "can't transmit", "can't receive"]
  for kind in kinds {
    blamed = found.filter(((_, all)) => all is [first, ..] and first.contains(kind))
    expect blamed.count(((trial, _)) => trial.heard == "yes") >= 10
    expect blamed.count(((trial, _)) => trial.heard == "no") >= 10

    // A repeater's radio is blank.
    with_repeater =
      blamed.count(((trial, _)) => trial.from.ends_with(",") or trial.to.ends_with(","))
    expect 10 <= with_repeater <= blamed.size - 10
  }

  // A listener's mode is wrong as well as a sender's frequency, so the order of blame matters.
  expect found.count(((_, all)) => {
    all is [first, second, ..] and first.contains("can't transmit") and second.contains("has no")
  }) >= 10
}

test "worlds with choices have lasting chains that win a tie, and others that are too long" {
  var changed = 0, usual_changed = 0, too_long = 0
  for seed in 0..200 {
    expected = Expected(world_with_choices(u64(seed)), :normal)
    for a in 0..people {
      for b in 0..people {
        if expected.is_lost(a, b) {
          usual_changed += Int(expected.usual_chain(a, b) != chain_between(expected.usual, a, b))
        } else if 1 < expected.steps[a][b] < no_chain {
          changed += Int(expected.chain(a, b) != chain_between(expected.steps, a, b))
          too_long += Int(expected.steps[a][b] < expected.in_blackout[a][b] < no_chain)
        }
      }
    }
  }

  expect changed >= 10 and usual_changed >= 10 and too_long >= 10
}

test "worlds with outages often have a way around the usual chain's first break" {
  var ways_around = 0
  for seed in 0..200 {
    for world in [world_with_outage(u64(seed)), world_with_choices(u64(seed))] {
      for power in Power.all {
        expected = Expected(world, power)
        for a in 0..people {
          ways_around += everyone().filter(b => expected.is_lost(a, b)).count(b => {
            chain = expected.usual_chain(a, b)
            not works_throughout(expected.steps, chain[..=expected.last_raised(chain)])
          })
        }
      }
    }
  }

  expect ways_around >= 10
}

test "worlds with a directory have tests on several repeaters' frequencies, passed and failed" {
  var found = List<(Trial, List<Text>)>()
  for seed in 0..200 {
    world = random_world(u64(seed)).with_directory(u64(seed))
    found += world.trials.map(trial => (trial, model.repeater_channels(world, trial)))
  }

  for channel in ["Knob's input", "Knob's output", "Far1's input", "Far1's output"] {
    for heard in ["yes", "no"] {
      expect found.count(((trial, all)) => {
        trial.heard == heard and all is [first, _, ..] and first == channel
      }) >= 10
    }
  }
}
