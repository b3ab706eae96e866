import ./fixtures { files_from, loaded_from, network_from, today }
import ./words

fn mistakes(given: Files) -> List<Text> {
  _ = read(given, today) catch e { return e.all.map(problem => problem.text()) }
  []
}

test "each row is a radio, and a call sign in any case is one volunteer" {
  loaded = network_from("""
    K1A,,Handheld,"144-148, 430-450",136-174,,CTCSS 1750,,yes
    K2B,Bo,Scanner,,118-174,fm am,,D023,no
    k1a,Ann,Base,3.5-4,,LSB,,,no
    """)

  expect loaded.volunteers.map(each => "{each.call} {each.name} {each.radios.size}")
    == ["K1A Ann 2", "K2B Bo 1"]
  expect loaded.radios[0] == Radio {
    name: "Handheld",
    transmits: [signal.Band { low: 144, high: 148 }, signal.Band { low: 430, high: 450 }],
    receives: [signal.Band { low: 136, high: 174 }],
    modes: [:fm],
    sends_tones: [:any_ctcss, :only(:burst)],
    needs_tone: none,
    has_battery: true,
  }

  scanner = loaded.radios[1]
  expect scanner.transmits.is_empty() and scanner.needs_tone == :dcs(0o23)
  expect scanner.modes == [:fm, :am] and not scanner.has_battery
  expect loaded.radios[2].receives == loaded.radios[2].transmits
}

test "a repeater has two frequencies, and may have two tones" {
  expect network_from(repeaters: "Knob,146.34,146.94,100,88.5,no").repeaters == [
    Repeater {
      name: "Knob",
      input: 146.34,
      output: 146.94,
      needs_tone: :ctcss(100),
      sends_tone: :ctcss(88.5),
      has_battery: false,
    },
  ]
}

test "every mistake in the equipment is reported at once" {
  radios = """
    K1A,Ann,Handheld,144-148,,,,,yes
    K1A,Ann,HANDHELD,144-148,,,,,yes
    K1A,Bo,Base,144-148,,,,,yes
    K3C,Cy,Base,,,,,,yes
    K3C,Cy,Base,2m,,,,,yes
    K3C,Cy,Base,144-148,,DMR,,,yes
    K3C,Cy,Base,144-148,,,,,
    """
  repeaters = """
    k1a,146.34,146.94,,,no
    Knob,146.94,146.940,,,no
    Knob,146.34,146.94,101,,no
    """
  expect mistakes(files_from(radios, repeaters)) == [
    `radios.csv line 3: K1A already has a radio called "HANDHELD"`,
    "radios.csv line 4: K1A is Ann on an earlier line, not Bo",
    `radios.csv line 5: "transmits" and "receives" are both blank`,
    `radios.csv line 6: "transmits" should be MHz, such as 144-148 or 146.520, not "2m"`,
    `radios.csv line 7: "modes" should be FM, AM, USB or LSB, not "DMR"`,
    `radios.csv line 8: "battery" is blank`,
    `repeaters.csv line 2: a volunteer or a repeater is already called "k1a"`,
    "repeaters.csv line 3: a repeater's input and output have to differ",
    "repeaters.csv line 4: \"needs tone\" should be {a_tone}, not \"101\"",
  ]
}

const two_volunteers = """
  K1A,Ann,Handheld,144-148,,,,,yes
  K1A,Ann,Base,144-148,,,,,no
  K2B,Bo,Mobile,144-148,,,,,yes
  """
const two_repeaters = "Knob,146.34,146.94,,,no\nRidge,147.6,147,,,no"

test "a range test keeps its direction and its radios, and a repeater supplies its frequency" {
  tests = """
    2027-01-02,k1a,base,K2B,,146.52,usb,yes
    ,K2B,,knob,,,,no
    ,Knob,,K1A,Handheld,146.940,FM,yes
    """
  loaded = network_from(two_volunteers, two_repeaters, tests)
  radios = [0, 1, 2].map(at => Station.radio(RadioId.at(loaded.radios, at)))
  knob = Station.repeater(RepeaterId.at(loaded.repeaters, 0))
  expect loaded.tests.map(each => each.path) == [
    Path { from: radios[1], to: radios[2], frequency: 146.52, mode: :usb },
    Path { from: radios[2], to: knob, frequency: 146.34, mode: :fm },
    Path { from: knob, to: radios[0], frequency: 146.94, mode: :fm },
  ]
  expect loaded.tests.map(each => each.was_heard) == [true, false, true]
  expect loaded.tests[0].date == Date.of(2027, 1, 2) and loaded.tests[1].date is none
}

test "a test that's dated after tomorrow counts as undated, with a warning" {
  tests = "2027-01-10,K2B,,Knob,,,,yes\n2027-01-11,K2B,,Knob,,,,yes"
  loaded = read(files_from(two_volunteers, two_repeaters, tests), today)
  expect loaded.network.tests.map(each => each.date) == [Date.of(2027, 1, 10), none]
  expect loaded.warnings.map(warning => words.warning(loaded.network, warning))
    == ["tests.csv line 3: 2027-01-11 is in the future, so the test counts as undated"]
}

test "a range test that's unclear is refused" {
  tests = """
    ,K9Z,,K2B,,146.52,,yes
    ,K1A,,K2B,,146.52,,yes
    ,K1A,Base,K2B,Base,146.52,,yes
    ,K1A,Base,K1A,Handheld,146.52,,yes
    ,K1A,Base,K2B,,,,yes
    ,K2B,,Knob,,146.94,,yes
    ,K2B,,Knob,,,AM,yes
    ,K2B,,Knob,Base,,,yes
    ,Ridge,,Knob,,,,yes
    ,K2B,,Knob,,,,
    1/2/27,K2B,,Knob,,,,yes
    """
  expect mistakes(files_from(two_volunteers, two_repeaters, tests)) == [
    `tests.csv line 2: no volunteer or repeater is called "K9Z"`,
    `tests.csv line 3: "from radio" should be one of K1A's radios: Handheld, Base`,
    `tests.csv line 4: "to radio" should be one of K2B's radios: Mobile`,
    `tests.csv line 5: "from" and "to" are the same`,
    `tests.csv line 6: "frequency" is blank`,
    "tests.csv line 7: the repeater uses 146.340 in this direction, not 146.94",
    "tests.csv line 8: a repeater is FM, not AM",
    `tests.csv line 9: Knob is a repeater, so "to radio" should be blank`,
    "tests.csv line 10: one end has to be a volunteer",
    `tests.csv line 11: "heard" is blank`,
    `tests.csv line 12: "date" should be a date, such as 2027-01-31, not "1/2/27"`,
  ]
}

test "a file that stops being CSV partway is refused, with the mistakes before that" {
  tests = """
    ,K2B,,Knob,,,,yes
    ,K2B,,Knob,,,,maybe
    ,K2B,,"Knob,,,,no
    """
  expect mistakes(files_from(two_volunteers, two_repeaters, tests)) == [
    `tests.csv line 3: "heard" should be yes or no, not "maybe"`,
    "tests.csv line 4: a quote isn't closed",
  ]
}

test "a misspelled heading is refused, and isn't taken for a column of blanks" {
  repeaters = "repeater,input,output,need tone,sends tone,battery\nKnob,146.34,146.94,100.0,,no"
  expect mistakes(Files { ..files_from(), repeaters })
    == ["repeaters.csv line 1: these headings are missing: needs tone"]
}

test "two stray quotes can't hide a failed test, beside a comma or from the headings" {
  headings = test_columns.join(",")
  failure = `2026-06-01,K2B,,Knob,,,,no,whip is 19"`
  given = files_from(two_volunteers, two_repeaters)

  comma = "{headings},notes\n2026-01-01,K2B,,Knob,,,,yes,\"weak, but there\n{failure}"
  expect mistakes(Files { ..given, tests: comma })
    == ["tests.csv line 2: a quote here and one on line 3 join those lines into one row"]

  heading = "{headings},\"notes\n{failure}\n2026-01-01,K2B,,Knob,,,,yes,"
  expect mistakes(Files { ..given, tests: heading })
    == ["tests.csv line 1: a quote here and one on line 2 join those lines into one row"]
}

const ka_and_kb = "KA,,HT,144-148,,,,,yes\nKB,,HT,144-148,,,,,yes"

// KA and KB have passed both ways, and `note` is what follows the second of those tests.
fn with_note(note: Str) -> Files {
  passes = "2026-10-01,KA,,KB,,146.520,,yes,windy\n2026-10-01,KB,,KA,,146.520,,yes,"
  Files { ..files_from(ka_and_kb), tests: "{test_columns.join(",")},notes\n{passes}{note}\n" }
}

test "ditto marks can't hide a failed test that's a comma short" {
  expect mistakes(with_note("\"{each("", " ")}\n2026-11-01,KA,,KB,,146.520,no,\""))
    == ["tests.csv line 3: a quote here and one on line 4 join those lines into one row"]
  expect loaded_from(with_note("\"windy, wet\nSpringfield, MA\"")).network.tests.size == 2
}

test "ditto marks can't hide a radio that's short of commas" {
  radios = """
    notes,call,name,radio,transmits,receives,modes,sends tones,needs tone,battery
    new,KA,,HT,144-148,,,CTCSS,,yes
    ",KC,,HT,144-148,,CTCSS,yes
    ",KB,,HT,144-148,,,CTCSS,,yes
    """
  expect mistakes(Files { ..files_from(), radios })
    == ["radios.csv line 3: a quote here and one on line 4 join those lines into one row"]
}

test "a repeater's offset isn't taken for its input" {
  expect mistakes(files_from(repeaters: "Knob,+0.6,147.06,,,no"))
    == ["repeaters.csv line 2: \"input\" should be {a_frequency}, not \"+0.6\""]
}
