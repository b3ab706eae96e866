// Checks on random networks that a row is never skipped or guessed at, however its file is laid
// out.
import random
import ./doubt { Warning }
import ./fixtures { today }
import ./load { Files }
import ./sheet { Problem }
import ./world { random_world }

type File = radios | repeaters | tests

// A file's cells, with the headings first.
type Grid = List<List<Text>>

fn grids_of(seed: u64) -> List<Grid> {
  files = random_world(seed).files()
  [files.radios, files.repeaters, files.tests].map(text => {
    text.lines().map(line => line.split(',').map(cell => Text(cell)))
  })
}

const notes: [Str] = [
  "",
  "fine",
  "\"one, \"\"two\"\"\nthree\"",
  "\"red, old, heavy\nwet, cold, far\"",
  "\" calm,\n\n, then wet\n\"",
  "\", on one line\"",
]

// Writes a file as a spreadsheet or a person might, and returns the line that each row starts on.
fn untidy(edit rng: random.Rng, grid: Grid) -> (Text, List<Int>) {
  notes_column = grid[0].size
  var order = List.filled_by(notes_column + 1, column => column)
  rng.shuffle(edit order)

  line_end = ["\n", "\r\n"][rng.below(2)]
  var text = Text(["", "\u{feff}"][rng.below(2)]), starts = List<Int>()
  for at, row in grid {
    if at > 0 and rng.below(5) == 0 { text += ["", " ", ",,,"][rng.below(3)] + line_end }
    starts.push(text.count("\n") + 1)
    note = if at == 0 { "notes" } else { notes[rng.below(notes.size)] }
    cells = order.map(column => {
      if column == notes_column { return Text(note) }
      cell = row[column]
      [cell, " {cell} ", "\"{cell}\""][rng.below(3)]
    })

    text += cells.join(",") + line_end
  }

  (text, starts)
}

fn to_files(texts: [Text]) -> Files {
  Files { radios: texts[0], repeaters: texts[1], tests: texts[2] }
}

test "every row is loaded, and the layout of the files makes no difference" (seed: u64) {
  var rng = random.new(seed)
  world = random_world(seed)
  written = grids_of(seed).map(grid => untidy(edit rng, grid))
  loaded = load.read(to_files(written.map(file => file.0)), today)
  net = loaded.network
  expect net == world.loaded().network
  expect net.radios.map(radio => radio.has_battery) == world.rigs.map(rig => rig.battery == "yes")
  expect net.repeaters.map(each => each.name) == world.hills.map(hill => hill.name)
  expect net.tests.map(each => each.was_heard) == world.trials.map(trial => trial.heard == "yes")
  expect loaded.warnings.count(warning => warning.doubt is :in_future(_))
    == world.trials.count(trial => trial.day > "2027-01-10")

  starts = written[Int(File.tests)].1
  expect loaded.warnings
    == world.loaded().warnings.map(tidy => Warning { ..tidy, line: starts[tidy.line - 1] })
}

// What a careless reader could take for a value, or for a blank. Any name will do for a volunteer.
fn mistakes_for(heading: Str) -> List<Text> {
  match heading {
    "name" => []
    "call" | "radio" | "repeater" => [""]
    "transmits" | "receives" => ["2m", "148-144", "144-", "144 - 148", "146 ?", "0", "146.5200001"]
    "modes" => ["DMR", "FM DMR", "SSB", "FM/AM"]
    "mode" => ["DMR", "FM AM", "?"]
    "sends tones" => ["yes", "CTCSS 100.1", "D089", "100.0/D023"]
    "needs tone" | "sends tone" => ["?", "100.1", "D23", "CTCSS", "100.0 D023", "0"]
    "battery" | "heard" => ["", "maybe", "yes?", "not", "1"]
    "input" | "output" => ["", "+0.6MHz", "146-147", "-146"]
    "frequency" => ["2m", "146-147", "146 147"]
    "date" => ["1/2/27", "2026-02-30", "2026", "soon"]
    "from" | "to" => ["", "P", "P01", "Kno"]
    "from radio" | "to radio" => ["Rig", "Rig2"]
    else => panic("every column has its mistakes")
  }
}

fn problems_in(texts: [Text]) -> List<Problem> {
  _ = load.read(to_files(texts), today) catch e { return e.all }
  []
}

// Returns the file and the line of each mistake that's reported.
fn reported(texts: [Text]) -> List<(Text, Int)> {
  problems_in(texts).map(problem => (problem.file, problem.line))
}

// Puts each mistake into a random row, and expects to hear of that row alone.
fn check_mistakes(seed: u64, file: File) {
  var rng = random.new(seed)
  grids = grids_of(seed)
  grid = grids[Int(file)]
  var texts = grids.map(each => untidy(edit rng, each).0)
  for column, heading in grid[0] {
    for mistake in mistakes_for(heading) {
      var damaged = copy grid
      row = 1 + rng.below(grid.size - 1)
      damaged[row][column] = mistake

      (text, starts) = untidy(edit rng, damaged)
      texts[Int(file)] = text
      expect reported(texts) == [("{file.name}.csv", starts[row])]
    }
  }
}

test "a mistake in any column is reported with its file and line" {
  for seed in 0..10 {
    for file in File.all { check_mistakes(u64(seed), file) }
  }
}

test "a row that has lost a cell is reported, and so is every other one" (seed: u64) {
  var rng = random.new(seed)
  grids = grids_of(seed)
  file = File.all[rng.below(3)]

  var damaged = copy grids[Int(file)], expected = List<(Text, Int)>()
  for row in 1..damaged.size {
    if rng.below(2) == 0 { continue }
    _ = damaged[row].remove(rng.below(damaged[row].size))
    expected.push(("{file.name}.csv", row + 1))
  }

  var texts = grids.map(grid => untidy(edit rng, grid).0)
  texts[Int(file)] = damaged.map(row => row.join(",")).join("\n")
  expect reported(texts) == expected
}

// What people type in a note, if it isn't quoted as CSV would have it.
const loose_notes: [Str] = ["", "fine", "weak, but there", "red, old, heavy,"]

// Adds a column of notes, in which one row opens a quote and a later one closes it. If the notes
// come last, rows without one may stop short.
fn with_stray_quotes(edit rng: random.Rng, grid: Grid, opening: Int, closing: Int) -> Text {
  width = grid[0].size
  column = [0, rng.below(width), width][rng.below(3)]
  var lines = List<Text>()
  for at, row in grid {
    note = if at == opening {
      "\"{loose_notes[rng.below(loose_notes.size)]}"
    } else if at == closing {
      "{loose_notes[rng.below(loose_notes.size)]}\""
    } else {
      ""
    }

    var cells = copy row
    is_short = opening < at < closing and column == width and rng.below(2) == 0
    if not is_short { cells.insert(column, note) }
    lines.push(cells.join(","))
  }

  lines.join(["\n", "\r\n"][rng.below(2)])
}

test "a quote that's closed in a later row is reported on the line that opens it" (seed: u64) {
  var rng = random.new(seed)
  grids = grids_of(seed)
  for file in File.all {
    grid = grids[Int(file)]
    opening = rng.below(grid.size - 1)
    closing = opening + 1 + rng.below(min(3, grid.size - 1 - opening))

    var texts = grids.map(each => untidy(edit rng, each).0)
    texts[Int(file)] = with_stray_quotes(edit rng, grid, opening, closing)
    expect reported(texts) == [("{file.name}.csv", opening + 1)]
  }
}

// Puts ditto marks in any column of two nearby rows, of which the first may be the headings. Those
// rows and the ones between may each have lost any of their other cells, and a cell before the
// first mark may have several lines. Returns the text, the first row's line and the second mark's.
fn with_dittos(edit rng: random.Rng, grid: Grid) -> (Text, Int, Int) {
  opening = rng.below(grid.size - 1)
  closing = opening + 1 + rng.below(min(3, grid.size - 1 - opening))
  width = grid[0].size
  column = [0, rng.below(width + 1), width][rng.below(3)]
  ditto = ["\"", "\" ", "\"   "][rng.below(3)]
  var lines = List<Text>(), extra_lines = 0
  for at, row in grid {
    var before = copy row[..column], after = copy row[column..]
    if opening <= at <= closing {
      for _ in 0..[0, 1, 1, 2, width][rng.below(5)] {
        edit side = if rng.below(2) == 0 { before } else { after }
        if not side.is_empty() { _ = side.remove(rng.below(side.size)) }
      }
    }

    if at == opening and not before.is_empty() {
      extra_lines = rng.below(3)
      before[rng.below(before.size)] = "\"one{"\nmore".repeat(extra_lines)}\""
    }

    mark = if at == opening { ditto } else if at == closing { "\"" } else { "" }
    lines.push((before + [Text(mark)] + after).join(","))
  }

  (lines.join(["\n", "\r\n"][rng.below(2)]), opening + 1, closing + 1 + extra_lines)
}

test "ditto marks are reported with both their lines, however many cells their rows have lost" {
  for seed in 0..200 {
    var rng = random.new(u64(seed))
    grids = grids_of(u64(seed))
    for file in File.all {
      var texts = grids.map(each => untidy(edit rng, each).0)
      (text, first, last) = with_dittos(edit rng, grids[Int(file)])
      texts[Int(file)] = text
      message = "a quote here and one on line {last} join those lines into one row"
      expect problems_in(texts) == [Problem { file: "{file.name}.csv", line: first, message }]
    }
  }
}
