// Who can raise whom across the whole network, with and without mains power.
import ./contact { can_talk }
import ./coverage { Coverage, Power }
import ./network { Network, Person }
import ./relay { Chain, shortest_chains }

pub type Survey { pub readonly air: Coverage, normal: List<List<Bool>>, blackout: List<List<Bool>> }
  claim is_table_of(@air.net, :normal, @normal) and is_table_of(@air.net, :blackout, @blackout)

// How one volunteer can be raised by another.
pub type Standing =
  | reached(Chain)
  | cut_off(Chain)  // only by a blackout, which breaks this chain and every other
  | out_of_reach

spec fn is_table_of(net: Network, power: Power, talks: [List<Bool>]) -> Bool {
  talks.size == net.volunteers.size
    and every near, row in talks { is_row_of(net, power, near, row) }
}

spec fn is_row_of(net: Network, power: Power, near: Int, row: [Bool]) -> Bool {
  row.size == net.volunteers.size and Person.of(near) is some(person) and every far, talks in row {
    Person.of(far) is some(other) and talks == can_talk(net, power, person, other)
  }
}

spec fn can_relay(net: Network, power: Power, start: Person, end: Person, chain: [Person]) -> Bool {
  chain.size > 0
    and chain[0] == start
    and chain[chain.size - 1] == end
    and every at in 1..chain.size { can_talk(net, power, chain[at - 1], chain[at]) }
}

spec fn is_right(
  net: Network,
  power: Power,
  start: Person,
  end: Person,
  standing: Standing,
) -> Bool {
  match standing {
    :reached(chain) => can_relay(net, power, start, end, chain) and every other: Chain {
      if can_relay(net, power, start, end, other) { chain.size <= other.size }
    }
    :cut_off(usual) => can_relay(net, :normal, start, end, usual)
      and every other: Chain { not can_relay(net, power, start, end, other) }
    :out_of_reach => every other: Chain {
      not can_relay(net, power, start, end, other)
        and not can_relay(net, :normal, start, end, other)
    }
  }
}

pub fn Survey.new(take net: Network) -> Survey {
  claim result.air.net == old net

  air = Coverage.new(net)
  Survey { normal: talk_table(air, :normal), blackout: talk_table(air, :blackout), air }
}

fn talk_table(air: Coverage, power: Power) -> List<List<Bool>> {
  claim is_table_of(air.net, power, result)

  size = air.net.volunteers.size
  List.filled_by(
    size,
    near => List.filled_by(size, far => not contact.links(air, power, near, far).is_empty()),
  )
}

pub fn Survey.talks(self, power: Power) -> [List<Bool>] {
  match power {
    :normal => @normal
    :blackout => @blackout
  }
}

// Returns everyone's standing with `start`, by their place in the roster.
pub fn Survey.standings(self, power: Power, start: Person) -> List<Standing> {
  claim result.size == @air.net.volunteers.size
  claim every end in 0..result.size { is_right(@air.net, power, start, end, result[end]) }

  chains = @chains(power, start)
  usual = @chains(:normal, start)
  List.filled_by(chains.size, end => {
    if not chains[end].is_empty() { return :reached(chains[end]) }
    if usual[end].is_empty() { :out_of_reach } else { :cut_off(usual[end]) }
  })
}

fn Survey.chains(self, power: Power, start: Person) -> List<Chain> {
  claim result.size == @air.net.volunteers.size
  claim every end in 0..result.size {
    result[end].is_empty() or can_relay(@air.net, power, start, end, result[end])
  }

  claim every end in 0..result.size, other: Chain {
    if can_relay(@air.net, power, start, end, other) { 0 < result[end].size <= other.size }
  }

  shortest_chains(@talks(power), start)
}
