import ./fixtures { network_from, survey_of }

fn roll_of(now: Survey) -> Roll { Roll.new(now, tally.tallies(now)) }

fn names(roll: Roll) -> List<Text> { roll.order.map(entry => roll.row(entry).name) }

// Nobody here has a contact, so no row strands anyone.
fn quiet_network() -> Network {
  network_from(
    "kb,Bea,HT,144-148,,,,,yes\nKC,,mobile,144-148,,,,,yes\nKC,,Truck,144-148,,,,,yes",
    "Zenith,146.34,146.94,,,no\nalder,146.37,146.97,,,no",
    "",
  )
}

test "a radio has its own row only if its owner has several, and names sort in any case" {
  roll = roll_of(survey_of(quiet_network(), :normal))
  expect names(roll) == ["alder", "kb", "KC", "KC's mobile", "KC's Truck", "Zenith"]
}

test "rows that are off the air come last" {
  off = Set.of([Station.radio(network.RadioId(1)), Station.repeater(RepeaterId(1))])
  roll = roll_of(survey_of(quiet_network(), :normal).without(off))
  expect names(roll) == ["kb", "KC", "KC's Truck", "Zenith", "alder", "KC's mobile"]
}
