// Networks for tests, written as the rows of their files.
import time { Date }
import ./coverage { Conditions, Coverage, Power }
import ./load { Files, Loaded }
import ./network { Network }
import ./survey { Survey }

pub const today = Date { year: 2027, month: 1, day: 9 }

pub fn files_from(radios: Str = "", repeaters: Str = "", tests: Str = "") -> Files {
  Files {
    radios: "call,name,radio,transmits,receives,modes,sends tones,needs tone,battery\n{radios}",
    repeaters: "repeater,input,output,needs tone,sends tone,battery\n{repeaters}",
    tests: "date,from,from radio,to,to radio,frequency,mode,heard\n{tests}",
  }
}

pub fn loaded_from(files: Files) -> Loaded {
  load.read(files, today) catch e { panic("{e.all}") }
}

pub fn network_from(radios: Str = "", repeaters: Str = "", tests: Str = "") -> Network {
  loaded_from(files_from(radios, repeaters, tests)).network
}

const example_radios: Str = embed "../example/radios.csv"
const example_repeaters: Str = embed "../example/repeaters.csv"
const example_tests: Str = embed "../example/tests.csv"

pub fn example_files() -> Files {
  Files { radios: example_radios, repeaters: example_repeaters, tests: example_tests }
}

pub fn example() -> Network { loaded_from(example_files()).network }

pub fn survey_of(net: Network, power: Power) -> Survey {
  Survey.new(Frozen.of(Coverage.new(net)), Conditions { power })
}
