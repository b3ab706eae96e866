// Compares the App with the plain model on small random networks, from the files' text on.
import ./coverage { Power }
import ./losses { is_cut_off, lost_by }
import ./model { fewest_steps, is_off, no_chain }
import ./world { World, people, random_world, world_with_outage }

fn check_world(world: World, power: Power) {
  (steps, usual) = (fewest_steps(world, power), fewest_steps(world.as_usual(), :normal))
  var state = App.new(world.loaded())
  state.switch(world.stations_off())
  if power is :blackout { state.toggle_blackout() }
  for a in 0..people {
    tally = state.situation.tallies()[a]
    lost = List
      .filled_by(
        people,
        b => steps[a][b] == no_chain and usual[a][b] < no_chain and not is_off(world, b),
      )
      .count(is_lost => is_lost)
    expect tally.direct == steps[a].count(n => n == 1)
    expect tally.relayed == steps[a].count(n => 1 < n < no_chain)
    expect lost_by(state.situation, a) == lost
      and is_cut_off(state.situation, a)
        == (not is_off(world, a) and usual[a].has(1) and not steps[a].has(1))

    state.move_to(state.listed.find(:volunteer(a)) else panic("everyone is on the roster"))
    state.pick()
    for b in 0..people {
      expect state.listed.has(:volunteer(b)) == (0 < usual[a][b] < no_chain)
      expect (tally.group is not none and tally.group == state.situation.tallies()[b].group)
          == (steps[a][b] < no_chain)
        or a == b
      expect (state.standing(b) is :off_air(_)) == is_off(world, b)
      match state.standing(b) {
        :reached(chain) => expect chain.size == steps[a][b] + 1
        :cut_off(chain) => expect steps[a][b] == no_chain and chain.size == usual[a][b] + 1
        :out_of_reach => expect usual[a][b] == no_chain
        :off_air(is_usually_reached) => expect is_usually_reached == (usual[a][b] < no_chain)
      }
    }

    state.go_back()
  }
}

test "the App's counts, groups and standings are those that the model finds" {
  for seed in 0..200 {
    for power in Power.all { check_world(random_world(u64(seed)), power) }
  }
}

test "with stations off the air, the App's counts, groups and standings are the model's" {
  for seed in 0..200 {
    for power in Power.all { check_world(world_with_outage(u64(seed)), power) }
  }
}
