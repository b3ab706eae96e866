import ./coverage { Power }
import ./fixtures { network_from, survey_of }
import ./model
import ./network { RadioId }
import ./world { World, random_world, world_with_outage }

// Each letter of `calls` has one radio, in that order, and each pair of letters is a contact.
fn stranded_by(off: Str, calls: Str, pairs: Str) -> Text {
  radios = calls.char_list().map(call => "{call},,HT,144-148,,,,,yes")
  tests = pairs.words().map(pair => {
    (a, b) = (pair[..1], pair[1..])
    ",{a},,{b},,146.52,,yes\n,{b},,{a},,146.52,,yes"
  })

  now = survey_of(network_from(radios.join("\n"), "", tests.join("\n")), :normal)
  radio = Station.radio(RadioId(calls.find_bytes(off) else panic("they're among the calls")))
  stranded(now, tallies(now), Set.of([radio])).map(person => calls[person..=person]).join("")
}

test "everyone outside the largest piece of a group is stranded" {
  expect stranded_by("C", "ABCDEFG", "AB BC CD DE EF CG") == "ABG"
}

test "of two pieces that are as large, the one with the earliest member remains" {
  expect stranded_by("C", "ABCDE", "AB BC CD DE") == "DE"
  expect stranded_by("C", "EABCD", "AB BC CD DE") == "AB"
}

test "one person alone is no group" {
  expect stranded_by("A", "AB", "AB") == "B" and stranded_by("A", "ABCD", "AB AC AD") == "BCD"
}

test "a smaller group that's untouched isn't stranded, and nor is someone who was already alone" {
  expect stranded_by("A", "ABCDEFG", "AB BC CD EF") == ""
  expect stranded_by("E", "ABCDEFG", "AB BC CD EF") == "F"
}

fn check_world(start: World, power: Power) {
  now = survey_of(start.loaded().network, power).without(start.stations_off())
  steps = model.fewest_steps(start, power)
  for row in model.station_rows(start) {
    stations = World { ..start, off: row.stations }.stations_off()
    expect stranded(now, tallies(now), stations)
      == model.stranded(start, power, steps, row.stations)
  }
}

test "each station and each volunteer strands those that the model finds" {
  set_time_limit(240s)
  for seed in 0..200 {
    start = if seed % 2 == 0 { random_world(u64(seed)) } else { world_with_outage(u64(seed)) }
    for power in Power.all { check_world(start, power) }
  }
}
