// What it means to be able to raise someone, and why that divides a network into groups. All of
// this is for claims, and none of it runs.
import ./contact { can_talk, contact_is_mutual }
import ./coverage { Power }
import ./network { Network, Person }
import ./relay { Route }

pub spec fn can_relay(net: Network, power: Power, start: Int, end: Int, chain: [Person]) -> Bool {
  chain.size > 0
    and chain[0] == start
    and chain[chain.size - 1] == end
    and every at in 1..chain.size { can_talk(net, power, chain[at - 1], chain[at]) }
}

// Directly or through others. Everyone can raise themselves.
pub spec fn can_raise(net: Network, power: Power, start: Int, end: Int) -> Bool {
  any route: Route { can_relay(net, power, start, end, route.people) }
}

pub proof fn chain_raises(net: Network, power: Power, start: Int, end: Int, chain: [Person]) {
  require can_relay(net, power, start, end, chain)
  claim can_raise(net, power, start, end)
}

pub proof fn raises_self(net: Network, power: Power, person: Person) {
  claim can_raise(net, power, person, person)

  chain_raises(net, power, person, person, [person])
}

// A message can always be answered.
pub proof fn raising_is_mutual(net: Network, power: Power, start: Int, end: Int) {
  require can_raise(net, power, start, end)
  claim can_raise(net, power, end, start)

  prove every route: Route {
    if can_relay(net, power, start, end, route.people) { can_raise(net, power, end, start) }
  } by {
    back = route.people.reversed()
    prove every at in 1..back.size { can_talk(net, power, back[at - 1], back[at]) } by {
      contact_is_mutual(net, power, route.people[back.size - at - 1], route.people[back.size - at])
    }

    chain_raises(net, power, end, start, back)
  }
}

// Whoever I can raise can pass my message on.
pub proof fn raising_carries_on(net: Network, power: Power, start: Int, via: Int, end: Int) {
  require can_raise(net, power, start, via), can_raise(net, power, via, end)
  claim can_raise(net, power, start, end)

  prove every first: Route, second: Route {
    if can_relay(net, power, start, via, first.people)
        and can_relay(net, power, via, end, second.people) {
      can_raise(net, power, start, end)
    }
  } by {
    chain_raises(net, power, start, end, first.people + second.people[1..])
  }
}

pub proof fn blackout_adds_nobody(net: Network, start: Int, end: Int) {
  require can_raise(net, :blackout, start, end)
  claim can_raise(net, :normal, start, end)
}
