// Turns the coordinator's files into a Network.
import unicode { name_key }
import ./network { Network, Person, Radio, RadioId, Repeater, RepeaterId, Volunteer }
import ./sheet { BadRow, Problems, Row }
import ./signal { parse_band, parse_frequency, parse_mode, parse_tone, parse_tone_range }

pub const radios_file = "radios.csv"
pub const repeaters_file = "repeaters.csv"

const radio_columns: [Str] = [
  "call", "name", "radio", "transmits", "receives", "modes", "sends tones", "needs tone", "battery",
]

const repeater_columns: [Str] = [
  "repeater", "input", "output", "needs tone", "sends tone", "battery",
]

const a_frequency = "a frequency in MHz, such as 146.520"
const a_band = "MHz, such as 144-148 or 146.520"
const a_mode = "FM, AM, USB or LSB"
const a_tone = "a standard tone, such as 100.0, D023 or 1750"
const a_tone_range = "CTCSS, DCS or a standard tone, such as 100.0, D023 or 1750"

// The text of each file.
pub data Files { radios: Text, repeaters: Text }

// Volunteers and repeaters share one set of names, because a range test can name either.
type Named = volunteer(Person) | repeater(RepeaterId)

type Loader { network: Network = Network {}, names: Map<Text, Named> = Map() }

pub fn read(files: Files) -> Network {
  var loader = Loader {}
  var problems =
    sheet.each_row(radios_file, files.radios, radio_columns, row => loader.add_radio(row))
  problems += sheet.each_row(repeaters_file, files.repeaters, repeater_columns, row => {
    loader.add_repeater(row)
  })

  if not problems.is_empty() { fail Problems { all: problems } }
  loader.network
}

fn Loader.add_radio(edit self, row: Row) {
  radio = read_radio(row)
  owner = @find_or_add_volunteer(row.required_text("call"), row.text("name"))
  if @radio_named(owner, radio.name) is not none {
    fail BadRow { message: "{row.text("call")} already has a radio called \"{radio.name}\"" }
  }

  @network.radios.push(radio)
  id = RadioId.at(@network.radios, @network.radios.size - 1)
  @network.volunteers[owner].radios.push(id)
}

fn read_radio(row: Row) -> Radio {
  transmits = row.several("transmits", a_band, parse_band)
  receives = row.several("receives", a_band, parse_band)
  if transmits.is_empty() and receives.is_empty() {
    fail BadRow { message: `"transmits" and "receives" are both blank` }
  }

  modes = row.several("modes", a_mode, parse_mode)
  Radio {
    name: row.required_text("radio"),
    transmits,
    receives: if receives.is_empty() { transmits } else { receives },
    modes: if modes.is_empty() { [:fm] } else { modes },
    sends_tones: row.several("sends tones", a_tone_range, parse_tone_range),
    needs_tone: row.optional("needs tone", a_tone, parse_tone),
    has_battery: row.is_yes("battery"),
  }
}

fn Loader.find_or_add_volunteer(edit self, call: Str, name: Str) -> Person {
  some(:volunteer(person)) = @names.get(name_key(call)) else {
    @names[name_key(call)] = :volunteer(@network.volunteers.size)
    @network.volunteers.push(Volunteer { call, name, radios: [] })
    return @network.volunteers.size - 1
  }

  // Two names for one call sign probably mean a typo, which would give someone another's radio.
  edit volunteer = @network.volunteers[person]
  if volunteer.name.is_empty() { volunteer.name = name }
  if not name.is_empty() and name_key(name) != name_key(volunteer.name) {
    fail BadRow { message: "{call} is {volunteer.name} on an earlier line, not {name}" }
  }

  person
}

fn Loader.radio_named(self, owner: Person, name: Str) -> RadioId? {
  @network.volunteers[owner].radios.first_where(id => {
    name_key(@network.radios[id].name) == name_key(name)
  })
}

fn Loader.add_repeater(edit self, row: Row) {
  repeater = Repeater {
    name: row.required_text("repeater"),
    input: row.required("input", a_frequency, parse_frequency),
    output: row.required("output", a_frequency, parse_frequency),
    needs_tone: row.optional("needs tone", a_tone, parse_tone),
    sends_tone: row.optional("sends tone", a_tone, parse_tone),
    has_battery: row.is_yes("battery"),
  }

  if repeater.input == repeater.output {
    fail BadRow { message: "a repeater's input and output have to differ" }
  }

  key = name_key(repeater.name)
  if @names.has(key) {
    fail BadRow { message: "a volunteer or a repeater is already called \"{repeater.name}\"" }
  }

  @network.repeaters.push(repeater)
  @names[key] = :repeater(RepeaterId.at(@network.repeaters, @network.repeaters.size - 1))
}
