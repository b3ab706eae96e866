fn files(radios: Str = "", repeaters: Str = "") -> Files {
  Files {
    radios: "{radio_columns.join(",")}\n{radios}",
    repeaters: "{repeater_columns.join(",")}\n{repeaters}",
  }
}

fn mistakes(given: Files) -> List<Text> {
  _ = read(given) catch e { return e.all.map(problem => problem.text()) }
  []
}

test "each row is a radio, and a call sign in any case is one volunteer" {
  loaded = read(files("""
    K1A,,Handheld,"144-148, 430-450",136-174,,CTCSS 1750,,yes
    K2B,Bo,Scanner,,118-174,fm am,,D023,no
    k1a,Ann,Base,3.5-4,,LSB,,,no
    """))

  expect loaded.volunteers.map(each => "{each.call} {each.name} {each.radios.size}")
    == ["K1A Ann 2", "K2B Bo 1"]
  expect loaded.radios[0] == Radio {
    name: "Handheld",
    transmits: [signal.Band { low: 144, high: 148 }, signal.Band { low: 430, high: 450 }],
    receives: [signal.Band { low: 136, high: 174 }],
    modes: [:fm],
    sends_tones: [:any_ctcss, :only(:burst)],
    needs_tone: none,
    has_battery: true,
  }

  scanner = loaded.radios[1]
  expect scanner.transmits.is_empty() and scanner.needs_tone == :dcs(0o23)
  expect scanner.modes == [:fm, :am] and not scanner.has_battery
  expect loaded.radios[2].receives == loaded.radios[2].transmits
}

test "a repeater has two frequencies, and may have two tones" {
  expect read(files(repeaters: "Knob,146.34,146.94,100,88.5,no")).repeaters == [
    Repeater {
      name: "Knob",
      input: 146.34,
      output: 146.94,
      needs_tone: :ctcss(100),
      sends_tone: :ctcss(88.5),
      has_battery: false,
    },
  ]
}

test "every mistake in the equipment is reported at once" {
  radios = """
    K1A,Ann,Handheld,144-148,,,,,yes
    K1A,Ann,HANDHELD,144-148,,,,,yes
    K1A,Bo,Base,144-148,,,,,yes
    K3C,Cy,Base,,,,,,yes
    K3C,Cy,Base,2m,,,,,yes
    K3C,Cy,Base,144-148,,DMR,,,yes
    K3C,Cy,Base,144-148,,,,,
    """
  repeaters = """
    k1a,146.34,146.94,,,no
    Knob,146.94,146.940,,,no
    Knob,146.34,146.94,101,,no
    """
  expect mistakes(files(radios, repeaters)) == [
    `radios.csv line 3: K1A already has a radio called "HANDHELD"`,
    "radios.csv line 4: K1A is Ann on an earlier line, not Bo",
    `radios.csv line 5: "transmits" and "receives" are both blank`,
    `radios.csv line 6: "transmits" should be MHz, such as 144-148 or 146.520, not "2m"`,
    `radios.csv line 7: "modes" should be FM, AM, USB or LSB, not "DMR"`,
    `radios.csv line 8: "battery" is blank`,
    `repeaters.csv line 2: a volunteer or a repeater is already called "k1a"`,
    "repeaters.csv line 3: a repeater's input and output have to differ",
    "repeaters.csv line 4: \"needs tone\" should be {a_tone}, not \"101\"",
  ]
}
