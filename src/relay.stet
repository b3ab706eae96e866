// Finds the shortest chains of people, given who can talk to whom. `talks[a][b]` is true if a can
// talk to b. That's a table and not lists of neighbors, since a repeater joins all of its users.
import ./network { Person }

// A chain lists everyone who handles a message, including both ends.
pub type Chain = List<Person>

// Any list of people at all. Unlike a Chain it has no limit on its size, so two can be joined.
pub spec data Route { people: List<Person> }

pub spec fn is_chain(talks: [List<Bool>], start: Person, end: Person, chain: [Person]) -> Bool {
  chain.size > 0
    and chain[0] == start
    and chain[chain.size - 1] == end
    and every at in 1..chain.size { is_step(talks, chain[at - 1], chain[at]) }
}

pub spec fn is_step(talks: [List<Bool>], from: Person, to: Person) -> Bool {
  from < talks.size and to < talks.size and talks[from].get(to) == true
}

// Returns a chain from `start` to each person, which is empty if there's none.
pub fn shortest_chains(talks: [List<Bool>], start: Person) -> List<Chain> {
  require start < talks.size

  claim result.size == talks.size
  claim every end, chain in result { chain.is_empty() or is_chain(talks, start, end, chain) }
  claim every end in 0..talks.size, other: Route {
    if is_chain(talks, start, end, other.people) { 0 < result[end].size <= other.people.size }
  }

  var chains = List.filled(talks.size, Chain()), frontier: List<Person> = [start]
  chains[start] = [start]
  spec var length = 1
  while not frontier.is_empty() {
    invariant every chain in chains { chain.size <= length }
    invariant every person, chain in chains {
      if chain.size == length { frontier.has(person) }
    }

    // This is why the chains are shortest: nobody is passed over while a shorter chain could grow.
    invariant is_settled(talks, chains, length)

    frontier = extend_chains(talks, frontier, edit chains)
    spec length += 1
  }

  prove every end in 0..talks.size, other: Route {
    if is_chain(talks, start, end, other.people) { 0 < chains[end].size <= other.people.size }
  } by {
    none_is_shorter(talks, chains, length, start, end, other.people)
  }

  chains
}

// Gives a chain to each new person that someone in `frontier` can talk to, and returns them.
fn extend_chains(
  talks: [List<Bool>],
  frontier: [Person],
  edit chains: List<Chain>,
) -> List<Person> {
  proved require chains.size == talks.size
  proved require every relay in frontier { relay < chains.size and not chains[relay].is_empty() }

  claim chains.size == talks.size
  claim every person in result { person < chains.size }
  claim every person in 0..talks.size {
    is_extended(talks, frontier, old chains, person, chains[person], result.has(person))
  }

  var reached = List<Person>()
  for person in 0..chains.size {
    invariant every done in reached { done < person }
    invariant every done in 0..person {
      is_extended(talks, frontier, old chains, done, chains[done], reached.has(done))
    }

    if not chains[person].is_empty() { continue }
    relay = frontier.first_where(each => talks[each][person]) else continue
    chains[person] = chains[relay] + [person]
    reached.push(person)
  }

  reached
}

// What one round does to one person: they gain a relay's chain, or have one already, or have no
// relay.
spec fn is_extended(
  talks: [List<Bool>],
  frontier: [Person],
  before: [Chain],
  person: Person,
  chain: [Person],
  is_new: Bool,
) -> Bool {
  had = before.get(person) else return false
  if is_new {
    had.is_empty() and any relay in frontier {
      is_step(talks, relay, person)
        and before.get(relay) is some(prefix)
        and chain == prefix + [person]
    }
  } else {
    chain == had
      and (not had.is_empty() or every relay in frontier { not is_step(talks, relay, person) })
  }
}

// Whoever has a chain shorter than `length` has passed it on to everyone that they can talk to.
spec fn is_settled(talks: [List<Bool>], chains: [Chain], length: Int) -> Bool {
  every from in 0..chains.size, to in 0..chains.size {
    if 0 < chains[from].size < length and is_step(talks, from, to) {
      0 < chains[to].size <= chains[from].size + 1
    }
  }
}

// Once everyone is settled, each step of any other chain leads to someone whose own is no longer.
proof fn none_is_shorter(
  talks: [List<Bool>],
  chains: [Chain],
  length: Int,
  start: Person,
  end: Person,
  other: [Person],
) {
  require chains.size == talks.size, start < chains.size, chains[start].size == 1, end < chains.size
  require is_settled(talks, chains, length), every chain in chains { chain.size < length }
  claim if is_chain(talks, start, end, other) { 0 < chains[end].size <= other.size }

  if is_chain(talks, start, end, other) and other.size > 1 {
    none_is_shorter(talks, chains, length, start, other[other.size - 2], other[..other.size - 1])
  }
}
