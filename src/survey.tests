import ./coverage { Power }
import ./fixtures { example, survey_of }
import ./network { RadioId, RepeaterId }

// Describes everyone's standing with Ada, by their first names.
fn from_ada(power: Power) -> List<Text> {
  survey = survey_of(example(), power)
  names = survey.air.net.volunteers.map(volunteer => Text(volunteer.name.cut(' ').0))
  blackout = survey_of(example(), :blackout)
  usual = survey_of(example(), :normal).preferred_chains(blackout, 0)
  standings = survey.standings(blackout, usual, 0)
  List.filled_by(names.size, person => match standings[person] {
    :reached(chain) => chain.map(each => names[each]).join(" ")
    :cut_off(_) => "{names[person]} is cut off"
    :out_of_reach => "{names[person]} is out of reach"
    :off_air(_) => "{names[person]} is off the air"
  })
}

test "with mains power, Ada raises everyone in the example but Jo" {
  expect from_ada(:normal) == [
    "Ada",
    "Ada Ben",
    "Ada Cho",
    "Ada Dev",
    "Ada Ben Eli",
    "Ada Fay",
    "Ada Fay Gus",
    "Ada Dev Hal",
    "Ada Ida",
    "Jo is out of reach",
    "Ada Kit",
    "Ada Kit Lou",
  ]
}

test "a blackout makes some chains longer, and breaks others" {
  expect from_ada(:blackout) == [
    "Ada",
    "Ada Ben",
    "Ada Cho",
    "Dev is cut off",
    "Ada Ben Eli",
    "Ada Ben Eli Fay",
    "Ada Ben Eli Fay Gus",
    "Hal is cut off",
    "Ada Ida",
    "Jo is out of reach",
    "Kit is cut off",
    "Lou is cut off",
  ]
}

test "taking any two stations off gives the same contacts as starting without them" {
  start = survey_of(example(), each(Power.all))
  stations = List.filled_by(start.air.net.radios.size, at => Station.radio(RadioId(at)))
    + List.filled_by(start.air.net.repeaters.size, at => Station.repeater(RepeaterId(at)))
  for first in stations {
    for second in stations {
      afresh =
        Survey.new(start.air, Conditions { ..start.conditions, off: Set.of([first, second]) })
      expect start.without(Set.of([first])).without(Set.of([second])).talks == afresh.talks
      expect start.without(Set.of([first, second])).talks == afresh.talks
    }
  }
}
