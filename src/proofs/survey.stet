// Why a survey with more stations off needs to ask about only some of the contacts again, and why a
// blackout's chains can be used before it.
part of survey

spec fn could_use(net: Network, person: Int, stations: Set<Station>) -> Bool {
  (any station in stations { station is :repeater(_) })
    or (net.volunteers.get(person) is some(volunteer)
      and any id in volunteer.radios { stations.has(:radio(id)) })
}

// A table that has every contact that's left, and none that there wasn't before.
spec fn is_between(
  net: Network,
  before: Conditions,
  after: Conditions,
  talks: [List<Bool>],
) -> Bool {
  talks.size == net.volunteers.size
    and (every row in talks { row.size == talks.size })
    and every near in 0..talks.size, far in 0..talks.size {
      talks[near][far] == talks[far][near]
        and (if talks[near][far] {
          can_talk(net, before, near, far)
        } else {
          not can_talk(net, after, near, far)
        })
    }
}

proof fn compare_contacts(
  net: Network,
  before: Conditions,
  after: Conditions,
  stations: Set<Station>,
) {
  require after.power == before.power
  require every station: Station {
    after.off.has(station) == (before.off.has(station) or stations.has(station))
  }

  claim every near: Int, far: Int {
    if can_talk(net, before, near, far) { can_talk(net, before, far, near) }
  } by {
    contact.contact_is_mutual(net, before, near, far)
  }

  claim every near: Int, far: Int {
    if can_talk(net, after, near, far) {
      can_talk(net, after, far, near) and can_talk(net, before, near, far)
    }
  } by {
    // This is why a pair is asked about once.
    contact.contact_is_mutual(net, after, near, far)

    // And this is why they're asked about only if they could talk before.
    contact.outage_adds_no_contact(net, after, before, near, far)
  }

  claim every near: Int, far: Int {
    if can_talk(net, before, near, far)
        and not could_use(net, near, stations)
        and not could_use(net, far, stations) {
      can_talk(net, after, near, far)
    }
  }
}

// `blackout` may list what's off the air in another order.
proof fn compare_chains(net: Network, now: Conditions, blackout: Conditions, start: Int) {
  require blackout == now.in_blackout()
  claim every end: Int, route: Route {
    can_relay(net, blackout, start, end, route.people)
      == can_relay(net, now.in_blackout(), start, end, route.people)
  }

  claim every end: Int, route: Route {
    if can_relay(net, blackout, start, end, route.people) {
      can_relay(net, now, start, end, route.people)
    }
  }

  prove every near: Int, far: Int {
    if can_talk(net, blackout, near, far) {
      can_talk(net, now, near, far) and can_talk(net, now.in_blackout(), near, far)
    }
  }

  prove every near: Int, far: Int {
    if can_talk(net, now.in_blackout(), near, far) { can_talk(net, blackout, near, far) }
  } by {
    contact.outage_adds_no_contact(net, now.in_blackout(), blackout, near, far)
  }
}
