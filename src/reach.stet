// What it means to be able to raise someone, and why that divides a network into groups. All of
// this is for claims, and none of it runs.
import ./contact { can_talk, contact_is_mutual }
import ./coverage { Conditions, is_no_better, is_off_air }
import ./network { Network, Person }
import ./relay { Route }

pub spec fn can_relay(
  net: Network,
  conditions: Conditions,
  start: Int,
  end: Int,
  chain: [Person],
) -> Bool {
  chain.size > 0
    and chain[0] == start
    and chain[chain.size - 1] == end
    and every at in 1..chain.size { can_talk(net, conditions, chain[at - 1], chain[at]) }
}

// Directly or through others. Everyone can raise themselves.
pub spec fn can_raise(net: Network, conditions: Conditions, start: Int, end: Int) -> Bool {
  any route: Route { can_relay(net, conditions, start, end, route.people) }
}

// Whether a step is broken, and leads from someone whom `start` can raise to someone they can't.
pub spec fn cuts_off(
  net: Network,
  conditions: Conditions,
  start: Int,
  near: Int,
  far: Int,
) -> Bool {
  not can_talk(net, conditions, near, far)
    and can_raise(net, conditions, start, near)
    and not can_raise(net, conditions, start, far)
}

pub proof fn chain_raises(
  net: Network,
  conditions: Conditions,
  start: Int,
  end: Int,
  chain: [Person],
) {
  require can_relay(net, conditions, start, end, chain)
  claim can_raise(net, conditions, start, end)
}

pub proof fn raises_self(net: Network, conditions: Conditions, person: Person) {
  claim can_raise(net, conditions, person, person)

  chain_raises(net, conditions, person, person, [person])
}

// A message can always be answered.
pub proof fn raising_is_mutual(net: Network, conditions: Conditions, start: Int, end: Int) {
  require can_raise(net, conditions, start, end)
  claim can_raise(net, conditions, end, start)

  prove every route: Route {
    if can_relay(net, conditions, start, end, route.people) {
      can_raise(net, conditions, end, start)
    }
  } by {
    back = route.people.reversed()
    prove every at in 1..back.size { can_talk(net, conditions, back[at - 1], back[at]) } by {
      contact_is_mutual(
        net,
        conditions,
        route.people[back.size - at - 1],
        route.people[back.size - at],
      )
    }

    chain_raises(net, conditions, end, start, back)
  }
}

// Whoever I can raise can pass my message on.
pub proof fn raising_carries_on(
  net: Network,
  conditions: Conditions,
  start: Int,
  via: Int,
  end: Int,
) {
  require can_raise(net, conditions, start, via), can_raise(net, conditions, via, end)
  claim can_raise(net, conditions, start, end)

  prove every first: Route, second: Route {
    if can_relay(net, conditions, start, via, first.people)
        and can_relay(net, conditions, via, end, second.people) {
      can_raise(net, conditions, start, end)
    }
  } by {
    chain_raises(net, conditions, start, end, first.people + second.people[1..])
  }
}

// If that step worked, the one whom I can raise would pass my message on.
pub proof fn last_step_is_broken(
  net: Network,
  conditions: Conditions,
  start: Int,
  near: Person,
  far: Person,
) {
  require can_raise(net, conditions, start, near), not can_raise(net, conditions, start, far)
  claim not can_talk(net, conditions, near, far)

  if can_talk(net, conditions, near, far) {
    chain_raises(net, conditions, near, far, [near, far])
    raising_carries_on(net, conditions, start, near, far)
  }
}

pub proof fn outage_adds_nobody(
  net: Network,
  worse: Conditions,
  better: Conditions,
  start: Int,
  end: Int,
) {
  require is_no_better(worse, better), can_raise(net, worse, start, end)
  claim can_raise(net, better, start, end)
}

// Someone who's off the air can be raised by nobody else.
pub proof fn off_air_is_not_raised(net: Network, conditions: Conditions, start: Int, end: Int) {
  require is_off_air(net, conditions, end), start != end
  claim not can_raise(net, conditions, start, end)
}
