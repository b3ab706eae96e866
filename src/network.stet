// What the coordinator knows: who owns which radios, the repeaters, and the range tests.
import time { Date }
import ./signal { Band, Mhz, Mode, Tone, ToneRange }

// A position in `Network.volunteers`.
pub type Person = Size
pub type RadioId = index of Network.radios
pub type RepeaterId = index of Network.repeaters

pub data Network {
  volunteers: List<Volunteer> = [],
  radios: List<Radio> = [],
  repeaters: List<Repeater> = [],
  tests: List<RangeTest> = [],
}

pub data Volunteer { call: Text, name: Text, radios: List<RadioId> }

pub data Radio {
  name: Text,
  transmits: List<Band>,
  receives: List<Band>,
  modes: List<Mode>,
  sends_tones: List<ToneRange>,
  needs_tone: Tone?,  // In FM, its speaker stays silent without this.
  has_battery: Bool,
}

// A repeater listens on `input`, and rebroadcasts on `output`. It's always FM.
pub data Repeater {
  name: Text,
  input: Mhz,
  output: Mhz,
  needs_tone: Tone?,
  sends_tone: Tone?,
  has_battery: Bool,
}

pub type Station = radio(RadioId) | repeater(RepeaterId)

// One direction between two stations, on one frequency and in one mode.
pub data Path { from: Station, to: Station, frequency: Mhz, mode: Mode }

pub data RangeTest { path: Path, was_heard: Bool, date: Date? }

pub fn Network.everyone(self) -> List<Person> {
  claim result.size == @volunteers.size and every at, person in result { person == at }

  List.filled_by(@volunteers.size, person => person)
}

pub fn Network.has_battery(self, station: Station) -> Bool {
  match station {
    :radio(id) => @radios[id].has_battery
    :repeater(id) => @repeaters[id].has_battery
  }
}
