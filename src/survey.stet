// Who can raise whom across the whole network, in one set of conditions.
part proofs/survey

import ./contact { can_talk }
import ./coverage { Conditions, Coverage, as_usual, is_no_better, is_off_air }
import ./network { Network, Person, Station }
import ./reach { can_raise, can_relay, chain_raises }
import ./relay { Chain, Route, is_chain, shortest_chains }

pub type Survey {
  pub readonly air: Frozen<Coverage>,  // Every survey of a network shares this.
  pub readonly conditions: Conditions,
  pub readonly talks: List<List<Bool>>,
}
  claim is_table_of(@air.net, @conditions, @talks)

// How one volunteer can be raised by another.
pub type Standing =
  | reached(Chain)
  | cut_off(Chain)  // only by the conditions, which break this chain and every other
  | out_of_reach
  | off_air(is_usually_reached: Bool)

pub fn Standing.is_usually_reached(self) -> Bool {
  self is :reached(_) | :cut_off(_) | :off_air(true)
}

spec fn is_table_of(net: Network, conditions: Conditions, talks: [List<Bool>]) -> Bool {
  talks.size == net.volunteers.size
    and every near, row in talks { is_row_of(net, conditions, near, row) }
}

spec fn is_row_of(net: Network, conditions: Conditions, near: Int, row: [Bool]) -> Bool {
  row.size == net.volunteers.size
    and every far, talks in row { talks == can_talk(net, conditions, near, far) }
}

pub spec fn is_right(
  net: Network,
  conditions: Conditions,
  start: Int,
  end: Int,
  standing: Standing,
) -> Bool {
  (standing is :off_air(_)) == is_off_air(net, conditions, end) and match standing {
    :off_air(is_usually_reached) => is_usually_reached == can_raise(net, as_usual, start, end)
    :reached(chain) => is_preferred(net, conditions, start, end, chain)
    :cut_off(usual) =>
      is_preferred(net, as_usual, start, end, usual) and not can_raise(net, conditions, start, end)
    :out_of_reach =>
      not can_raise(net, conditions, start, end) and not can_raise(net, as_usual, start, end)
  }
}

pub spec fn are_standings_of(
  net: Network,
  conditions: Conditions,
  start: Int,
  standings: [Standing],
) -> Bool {
  standings.size == net.volunteers.size
    and every end, standing in standings { is_right(net, conditions, start, end, standing) }
}

// No chain has fewer people, and it lasts unless all those that do have more.
spec fn is_preferred(
  net: Network,
  conditions: Conditions,
  start: Int,
  end: Int,
  chain: [Person],
) -> Bool {
  blackout = conditions.in_blackout()
  can_relay(net, conditions, start, end, chain)
    and (every other: Route {
      if can_relay(net, conditions, start, end, other.people) { chain.size <= other.people.size }
    })
    and (can_relay(net, blackout, start, end, chain) or every other: Route {
      if can_relay(net, blackout, start, end, other.people) { chain.size < other.people.size }
    })
}

pub spec fn are_preferred(
  net: Network,
  conditions: Conditions,
  start: Int,
  chains: [Chain],
) -> Bool {
  chains.size == net.volunteers.size and every end, chain in chains {
    chain.is_empty() == not can_raise(net, conditions, start, end)
      and (chain.is_empty() or is_preferred(net, conditions, start, end, chain))
  }
}

pub spec fn is_blackout_of(blackout: Survey, now: Survey) -> Bool {
  blackout.air.net == now.air.net and blackout.conditions == now.conditions.in_blackout()
}

pub fn Survey.new(air: Frozen<Coverage>, conditions: Conditions) -> Survey {
  claim result.air.net == air.net and identical(result.conditions, conditions)

  Survey { air, conditions, talks: talk_table(air.value, conditions) }
}

fn talk_table(air: Coverage, conditions: Conditions) -> List<List<Bool>> {
  claim is_table_of(air.net, conditions, result)

  size = air.net.volunteers.size
  List.filled_by(
    size,
    near => List.filled_by(size, far => contact.has_link(air, conditions, near, far)),
  )
}

// The survey with these stations off the air too. It asks again only about the contacts that could
// have used them, since the page of stations needs one of these for every row.
pub fn Survey.without(self, stations: Set<Station>) -> Survey {
  claim result.air.net == @air.net and identical(result.conditions, @conditions.without(stations))
  claim is_no_better(result.conditions, @conditions)

  conditions = @conditions.without(stations)
  has_repeater = stations.any(station => station is :repeater(_))
  var talks = @talks
  proof compare_contacts(@air.net, @conditions, conditions, stations)
  for near, volunteer in @air.net.volunteers {
    invariant is_between(@air.net, @conditions, conditions, talks)
    invariant every done in 0..near {
      if could_use(@air.net, done, stations) { is_row_of(@air.net, conditions, done, talks[done]) }
    }

    if not has_repeater and not volunteer.radios.any(id => stations.has(:radio(id))) { continue }

    // Contact is mutual, so if everyone is asked about, each pair needs asking only once.
    for far in (if has_repeater { near } else { 0 })..talks.size {
      invariant is_between(@air.net, @conditions, conditions, talks)
      invariant every done in 0..near {
        if could_use(@air.net, done, stations) {
          is_row_of(@air.net, conditions, done, talks[done])
        }
      }

      invariant every done in 0..far {
        talks[near][done] == can_talk(@air.net, conditions, near, done)
      }

      if talks[near][far] and not contact.has_link(@air.value, conditions, near, far) {
        talks[near][far] = false
        talks[far][near] = false
      }
    }
  }

  Survey { air: @air, conditions, talks }
}

// Having no battery in a blackout doesn't count.
pub fn Survey.is_off_air(self, person: Person) -> Bool {
  claim result == is_off_air(@air.net, @conditions, person)

  @air.net.volunteers[person].radios.all(id => @conditions.off.has(:radio(id)))
}

// Returns everyone's standing with `start`, by their place in the roster. `usual` has the chains
// that are preferred in the usual conditions.
pub fn Survey.standings(self, blackout: Survey, usual: [Chain], start: Person) -> List<Standing> {
  proved require is_blackout_of(blackout, self) and are_preferred(@air.net, as_usual, start, usual)

  claim result.size == @air.net.volunteers.size
  claim every end in 0..result.size { is_right(@air.net, @conditions, start, end, result[end]) }

  chains = @preferred_chains(blackout, start)
  List.filled_by(chains.size, end => {
    if @is_off_air(end) { return :off_air(not usual[end].is_empty()) }
    if not chains[end].is_empty() { return :reached(chains[end]) }
    if usual[end].is_empty() { :out_of_reach } else { :cut_off(usual[end]) }
  })
}

// Like `chains`, but one that lasts is chosen if it's as short. `blackout` has the same stations
// off the air.
pub fn Survey.preferred_chains(self, blackout: Survey, start: Person) -> List<Chain> {
  proved require is_blackout_of(blackout, self)

  claim are_preferred(@air.net, @conditions, start, result)

  shortest = @chains(start)
  if @conditions.power is :blackout { return shortest }
  lasting = blackout.chains(start)
  proof compare_chains(@air.net, @conditions, blackout.conditions, start)
  List.filled_by(shortest.size, end => {
    if lasting[end].size == shortest[end].size { lasting[end] } else { shortest[end] }
  })
}

// Returns a shortest chain from `start` to each person, which is empty if there's none.
pub fn Survey.chains(self, start: Person) -> List<Chain> {
  claim result.size == @air.net.volunteers.size
  claim every end in 0..result.size {
    result[end].is_empty() == not can_raise(@air.net, @conditions, start, end)
  }

  claim every end in 0..result.size {
    result[end].is_empty() or can_relay(@air.net, @conditions, start, end, result[end])
  }

  claim every end in 0..result.size, other: Route {
    if can_relay(@air.net, @conditions, start, end, other.people) {
      0 < result[end].size <= other.people.size
    }
  }

  chains = shortest_chains(@talks, start)
  prove every end in 0..chains.size, other: Route {
    if can_relay(@air.net, @conditions, start, end, other.people) {
      is_chain(@talks, start, end, other.people)
    }
  }

  chains
}

// Whatever the conditions, a standing tells whether there's usually a chain.
pub proof fn standing_tells_the_usual_reach(
  net: Network,
  conditions: Conditions,
  start: Int,
  end: Int,
  standing: Standing,
) {
  require is_right(net, conditions, start, end, standing)
  claim standing.is_usually_reached() == can_raise(net, as_usual, start, end)

  match standing {
    :reached(chain) => reach.outage_adds_nobody(net, conditions, as_usual, start, end)
    :cut_off(usual) => chain_raises(net, as_usual, start, end, usual)
    :out_of_reach | :off_air(_) => {}
  }
}

// Someone who's off the air can still raise themselves, though their standing doesn't say so.
pub proof fn standing_tells_the_reach(
  net: Network,
  conditions: Conditions,
  start: Person,
  end: Int,
  standing: Standing,
) {
  require is_right(net, conditions, start, end, standing)
  claim (end == start or standing is :reached(_)) == can_raise(net, conditions, start, end)

  reach.raises_self(net, conditions, start)
}
