// Turns the coordinator's files into a Network.
import time { Date }
import unicode { name_key }
import ./doubt { Warning, warns_of_the_doubtful }
import ./network {
  Network, Path, Person, Radio, RadioId, RangeTest, Repeater, RepeaterId, Station, Volunteer,
}
import ./sheet { BadRow, Problem, Problems, Row, Sheet, has_rows }
import ./signal { Mode, parse_band, parse_frequency, parse_mode, parse_tone, parse_tone_range }

pub const radios_file = "radios.csv"
pub const repeaters_file = "repeaters.csv"
pub const tests_file = "tests.csv"

const radio_columns: [Str] = [
  "call", "name", "radio", "transmits", "receives", "modes", "sends tones", "needs tone", "battery",
]

const repeater_columns: [Str] = [
  "repeater", "input", "output", "needs tone", "sends tone", "battery",
]

const test_columns: [Str] = [
  "date", "from", "from radio", "to", "to radio", "frequency", "mode", "heard",
]

table File  | title: Str     | columns: [Str] {
  radios    | radios_file    | radio_columns
  repeaters | repeaters_file | repeater_columns
  tests     | tests_file     | test_columns
}

const a_frequency = "a frequency in MHz, such as 146.520"
const a_band = "MHz, such as 144-148 or 146.520"
const a_mode = "FM, AM, USB or LSB"
const a_tone = "a standard tone, such as 100.0, D023 or 1750"
const a_tone_range = "CTCSS, DCS or a standard tone, such as 100.0, D023 or 1750"

// The text of each file.
pub data Files { radios: Text, repeaters: Text, tests: Text }

pub data Loaded { network: Network, warnings: List<Warning> }

// Volunteers and repeaters share one set of names, because a range test can name either.
type Named = volunteer(Person) | repeater(RepeaterId)

type Loader {
  network: Network = Network {},
  names: Map<Text, Named> = Map(),
  test_lines: List<Int> = [],  // the line of each of the network's tests
}

pub fn read(files: Files, today: Date) -> Loaded {
  // No row is skipped: each becomes a radio, a repeater or a test, or else nothing is loaded.
  claim if succeeds {
    has_rows(files.radios, result.network.radios.size)
      and has_rows(files.repeaters, result.network.repeaters.size)
      and has_rows(files.tests, result.network.tests.size)
  }

  claim if succeeds { warns_of_the_doubtful(result.network, result.warnings) }

  var loader = Loader {}
  var problems = loader.add_file(:radios, files.radios)
  problems += loader.add_file(:repeaters, files.repeaters)

  // Tests name the equipment, so one bad radio would make every test of it look wrong too.
  if problems.is_empty() { problems = loader.add_file(:tests, files.tests) }
  if not problems.is_empty() { fail Problems { all: problems } }

  warnings = doubt.warnings(loader.network, loader.test_lines, today)
  doubt.drop_future_dates(edit loader.network.tests, today)
  Loaded { network: loader.network, warnings }
}

spec fn rows_from(net: Network, file: File) -> Int {
  match file {
    :radios => net.radios.size
    :repeaters => net.repeaters.size
    :tests => net.tests.size
  }
}

// Whether `after` has `count` more rows from this file, and no more from the others.
spec fn has_gained(before: Network, after: Network, file: File, count: Int) -> Bool {
  every each: File {
    rows_from(after, each) == rows_from(before, each) + if each == file { count } else { 0 }
  }
}

// Returns the file's mistakes.
fn Loader.add_file(edit self, file: File, text: Str) -> List<Problem> {
  claim if result.is_empty() {
    count = rows_from(@network, file) - rows_from(old @network, file)
    has_rows(text, count) and has_gained(old @network, @network, file, count)
  }

  contents = Sheet(file.title, text, file.columns)
  var problems = List<Problem>()
  for at, record in contents.records {
    invariant if problems.is_empty() { has_gained(old @network, @network, file, at) }

    @add_row(file, contents.row(record)) catch e {
      problems.push(Problem { file: file.title, line: record.line, message: e.message })
    }
  }

  if contents.mistake is some(mistake) { problems.push(mistake) }
  problems
}

fn Loader.add_row(edit self, file: File, row: Row) {
  claim if succeeds { has_gained(old @network, @network, file, 1) }

  // A test's warnings will be given this line.
  claim if succeeds and file is :tests { @test_lines == old @test_lines + [row.line] }
  claim if file is not :tests { @test_lines == old @test_lines }

  // No row rewrites an earlier one, so a later pass can't erase a failure.
  claim every at, each in old @network.radios { @network.radios.get(at) == each }
  claim every at, each in old @network.repeaters { @network.repeaters.get(at) == each }
  claim every at, each in old @network.tests { @network.tests.get(at) == each }

  match file {
    :radios => @add_radio(row)
    :repeaters => @add_repeater(row)
    :tests => @add_test(row)
  }
}

fn Loader.add_radio(edit self, row: Row) {
  claim if succeeds {
    @network.radios.last() is some(added)
      and row.says("battery", added.has_battery)
      and is_tone_in(row.text("needs tone"), added.needs_tone)
  }

  radio = read_radio(row)
  owner = @find_or_add_volunteer(row.required_text("call"), row.text("name"))
  if @radio_named(owner, radio.name) is not none {
    fail BadRow { message: "{row.text("call")} already has a radio called \"{radio.name}\"" }
  }

  @network.radios.push(radio)
  id = RadioId.at(@network.radios, @network.radios.size - 1)
  @network.volunteers[owner].radios.push(id)
}

fn read_radio(row: Row) -> Radio {
  transmits = row.several("transmits", a_band, parse_band)
  receives = row.several("receives", a_band, parse_band)
  if transmits.is_empty() and receives.is_empty() {
    fail BadRow { message: `"transmits" and "receives" are both blank` }
  }

  modes = row.several("modes", a_mode, parse_mode)
  Radio {
    name: row.required_text("radio"),
    transmits,
    receives: if receives.is_empty() { transmits } else { receives },
    modes: if modes.is_empty() { [:fm] } else { modes },
    sends_tones: row.several("sends tones", a_tone_range, parse_tone_range),
    needs_tone: row.optional("needs tone", a_tone, parse_tone),
    has_battery: row.is_yes("battery"),
  }
}

// Only a blank cell is taken to mean no tone.
spec fn is_tone_in(cell: Str, tone: signal.Tone?) -> Bool {
  if tone is none { cell.is_empty() } else { parse_tone(cell) == tone }
}

fn Loader.find_or_add_volunteer(edit self, call: Str, name: Str) -> Person {
  some(:volunteer(person)) = @names.get(name_key(call)) else {
    @names[name_key(call)] = :volunteer(@network.volunteers.size)
    @network.volunteers.push(Volunteer { call, name, radios: [] })
    return @network.volunteers.size - 1
  }

  // Two names for one call sign probably mean a typo, which would give someone another's radio.
  edit volunteer = @network.volunteers[person]
  if volunteer.name.is_empty() { volunteer.name = name }
  if not name.is_empty() and name_key(name) != name_key(volunteer.name) {
    fail BadRow { message: "{call} is {volunteer.name} on an earlier line, not {name}" }
  }

  person
}

fn Loader.radio_named(self, owner: Person, name: Str) -> RadioId? {
  @network.volunteers[owner].radios.first_where(id => {
    name_key(@network.radios[id].name) == name_key(name)
  })
}

fn Loader.add_repeater(edit self, row: Row) {
  claim if succeeds {
    @network.repeaters.last() is some(added)
      and row.says("battery", added.has_battery)
      and parse_frequency(row.text("input")) == added.input
      and parse_frequency(row.text("output")) == added.output
      and is_tone_in(row.text("needs tone"), added.needs_tone)
      and is_tone_in(row.text("sends tone"), added.sends_tone)
  }

  repeater = Repeater {
    name: row.required_text("repeater"),
    input: row.required("input", a_frequency, parse_frequency),
    output: row.required("output", a_frequency, parse_frequency),
    needs_tone: row.optional("needs tone", a_tone, parse_tone),
    sends_tone: row.optional("sends tone", a_tone, parse_tone),
    has_battery: row.is_yes("battery"),
  }

  if repeater.input == repeater.output {
    fail BadRow { message: "a repeater's input and output have to differ" }
  }

  key = name_key(repeater.name)
  if @names.has(key) {
    fail BadRow { message: "a volunteer or a repeater is already called \"{repeater.name}\"" }
  }

  @network.repeaters.push(repeater)
  @names[key] = :repeater(RepeaterId.at(@network.repeaters, @network.repeaters.size - 1))
}

fn Loader.add_test(edit self, row: Row) {
  claim if succeeds {
    @network.tests.last() is some(added)
      and row.says("heard", added.was_heard)
      and @is_station_of(row.text("from"), added.path.from)
      and @is_station_of(row.text("to"), added.path.to)
  }

  path = @read_path(row)
  was_heard = row.is_yes("heard")
  date = row.optional("date", "a date, such as 2027-01-31", text => Date.parse(text))
  @network.tests.push(RangeTest { path, was_heard, date })
  @test_lines.push(row.line)
}

// Whether a station is the repeater with this name, or a radio of the volunteer with this call.
spec fn Loader.is_station_of(self, name: Str, station: Station) -> Bool {
  match (@names.get(name_key(name)), station) {
    (some(:volunteer(person)), :radio(id)) =>
      @network.volunteers.get(person) is some(owner) and owner.radios.has(id)
    (some(:repeater(named)), :repeater(id)) => named == id
    else => false
  }
}

fn Loader.read_path(self, row: Row) -> Path {
  from = @read_station(row, "from", "from radio")
  to = @read_station(row, "to", "to radio")
  if name_key(row.text("from")) == name_key(row.text("to")) {
    fail BadRow { message: `"from" and "to" are the same` }
  }

  frequency = match (from, to) {
    (:radio(_), :radio(_)) => row.required("frequency", a_frequency, parse_frequency)
    (:radio(_), :repeater(id)) => @network.repeaters[id].input
    (:repeater(id), :radio(_)) => @network.repeaters[id].output
    (:repeater(_), :repeater(_)) => fail BadRow { message: "one end has to be a volunteer" }
  }

  if row.optional("frequency", a_frequency, parse_frequency) is some(given) and given != frequency {
    expected = signal.frequency_text(frequency)
    fail BadRow {
      message: "the repeater uses {expected} in this direction, not {row.text("frequency")}",
    }
  }

  mode = row.optional("mode", a_mode, parse_mode) else Mode.fm
  if mode != :fm and (from is :repeater(_) or to is :repeater(_)) {
    fail BadRow { message: "a repeater is FM, not {mode.title}" }
  }

  Path { from, to, frequency, mode }
}

fn Loader.read_station(self, row: Row, column: Str, radio_column: Str) -> Station {
  name = row.required_text(column)
  radio = row.text(radio_column)
  named = @names.get(name_key(name))
    else fail BadRow { message: "no volunteer or repeater is called \"{name}\"" }
  match named {
    :volunteer(person) => :radio(@tested_radio(person, radio, radio_column))
    :repeater(id) if radio.is_empty() => :repeater(id)
    :repeater(_) => fail BadRow {
      message: "{name} is a repeater, so \"{radio_column}\" should be blank",
    }
  }
}

// A test may leave out the radio only if there's no doubt which one it was.
fn Loader.tested_radio(self, owner: Person, name: Str, column: Str) -> RadioId {
  volunteer = @network.volunteers[owner]
  if name.is_empty() and volunteer.radios is [only] { return only }
  if @radio_named(owner, name) is some(id) { return id }

  choices = volunteer.radios.map(id => @network.radios[id].name).join(", ")
  fail BadRow { message: "\"{column}\" should be one of {volunteer.call}'s radios: {choices}" }
}
