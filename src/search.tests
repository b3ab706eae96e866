// Searches each list, first in some examples and then at random.
import random
import ./browser {
  Browser, backspace, down, enter, lines_after, people_after, screen_after, selected_call_after,
  stations_after, take_off, up,
}
import ./fixtures { files_from, loaded_from }
import ./load { Files }
import ./world { world_with_choices }

test "/ narrows the list by call or name, and its letters aren't commands" {
  expect people_after("/lindq") == ["KX1FAY Fay Lindqvist 6 4 1"]
  expect people_after("/kx1b") == ["KX1BEN Ben Ruiz 5 5 1"]
  expect lines_after("/kx1b").has("Find: kx1b")
  expect lines_after("/zz\r").has("Nobody here matches.")
}

test "in a search, Enter acts on the match, and Esc leaves the cursor on it" {
  expect lines_after("/gus\r").has("Who can KX1GUS Gus Brandt raise?")
  expect lines_after("/kx1{down}\r").has("Who can KX1BEN Ben Ruiz raise?")
  expect lines_after("\r/eli\r").has("KX1ADA → KX1BEN → KX1ELI")
  expect selected_call_after("\r/eli\x1b") == "KX1ELI"
    and people_after("\r/eli\x1b") == people_after("\r")
  expect selected_call_after("/eli\x1b{down}") == "KX1FAY"
}

test "a whole call sign gets the cursor, though it's part of one that's listed first" {
  radios = ["AK1A", "K1A", "KB"].map(call => "{call},,HT,144-148,,,,,yes")
  tests = ["AK1A", "K1A"].map(call => ",{call},,KB,,146.520,,yes\n,KB,,{call},,146.520,,yes")
  files = files_from(radios.join("\n"), "", tests.join("\n"))
  expect lines_after("/k1a", files).filter(line => line.ends_with(" 1 1 1"))
    == ["AK1A 1 1 1", "K1A 1 1 1"]
  expect lines_after("/k1a\r", files).has("Who can K1A raise?")
  expect lines_after("/kb\r/k1a\r", files).has("KB to K1A")
}

test "a long list scrolls to the call sign that's typed" {
  calls = List.filled_by(60, at => "A{at}K1A") + ["K1A"]
  files = files_from(calls.map(call => "{call},,HT,144-148,,,,,yes").join("\n"))
  expect screen_after("/k1a", files).highlighted.words().has("K1A")
}

test "a search matches a row's name or its owner's, and not those that it strands" {
  expect stations_after("s/kx1kit") == ["KX1KIT 1 KX1LOU"]
  expect stations_after("s/KNOB") == ["Bald Knob 4 KX1DEV, KX1HAL, KX1KIT, KX1LOU"]
  expect stations_after("s/ada's b") == ["KX1ADA's Base 0"]
  expect stations_after("s/okafor")
    == ["KX1ADA 2 KX1CHO, KX1IDA", "KX1ADA's Handheld 2 KX1CHO, KX1IDA", "KX1ADA's Base 0"]
}

test "Enter in a search switches the row under the cursor, and ends the search" {
  rows = stations_after("s/fay{down}\r")
  expect rows.size == 18
    and rows.filter(row => row.contains("OFF AIR")) == ["KX1FAY's Field kit OFF AIR"]
  expect lines_after("s/zz\r").has("Nobody here matches.")
  expect lines_after("s\r/cbqs").has("Find: cbqs")
    and lines_after("s\r/c")[0].contains("OFF THE AIR")
}

fn off_after(keys: Str) -> List<Text> {
  stations_after(keys).filter_map(row => row.strip_suffix(" OFF AIR").map(name => Text(name)))
}

test "searching for a volunteer takes off all their radios, though one of those is listed first" {
  name = each("kx1fay", "KX1FAY", "fay")
  expect off_after("s{enter(name)}") == ["KX1FAY's Mobile", "KX1FAY", "KX1FAY's Field kit"]
  expect people_after("{take_off(name)}{enter("gus")}").has("KX1FAY Fay Lindqvist OFF AIR")
  expect off_after("bs{enter("KX1ADA")}") == ["KX1ADA's Handheld", "KX1ADA", "KX1ADA's Base"]
}

test "searching for a radio takes off just that" {
  expect off_after("s{enter("KX1FAY's m")}") == ["KX1FAY's Mobile"]
}

test "a name with accents matches in any case, in the files and in a search" {
  files = files_from(
    "KA,,HT,144-148,,,,,yes\nKB,,HT,144-148,,,,,yes",
    "Côte Nord,146.34,146.94,,,yes\nCôte,146.37,146.97,,,yes",
    ",KA,,CÔTE NORD,,,,yes\n,CÔTE NORD,,KA,,,,yes\n,KB,,côte nord,,,,yes\n,côte nord,,KB,,,,yes",
  )
  expect lines_after("", files)[1] == "2 volunteers, 1 group, 0 with no contacts"
  expect stations_after("s/CÔTE", files) == ["Côte Nord 2 KA, KB", "Côte 0"]
  expect stations_after("s{enter("CÔTE")}", files).filter(row => row.ends_with("OFF AIR"))
    == ["Côte OFF AIR"]
}

// The random searches are on networks whose names are parts of each other. They read the rows and
// the cursor off the screen after every key, and compare them with a model of their own.
const volunteers: [(Str, Str)] = [
  ("K1A", "Bas"),
  ("AK1A", "Hanna"),
  ("K1AB", "Ak"),
  ("K1", "Kim K1A"),
  ("1A", "Phil"),
]

const repeaters: [Str] = ["Hill", "A Hill", "Hill Top", "AK1A Base"]

// Everyone has a Base and a Handheld, and one of those often strands more than its owner does.
fn files_for(seed: u64) -> Files {
  var files = world_with_choices(seed).files()
  for at, (call, name) in volunteers {
    files.radios = files.radios.replace("P{at},,", "{call},{name},")
    files.tests = files.tests.replace("P{at},", "{call},")
  }

  for name in repeaters { files.repeaters += "{name},146.34,146.94,,,no\n" }
  files
}

// `person` has the call sign and the name of whoever the row is about.
data ListRow { name: Text, person: Text = "", owner: Text? = none }

fn every_row() -> List<ListRow> {
  var all = repeaters.map(name => ListRow { name })
  for (call, name) in volunteers {
    person = "{call} {name}"
    all.push(ListRow { name: call, person })
    all += ["Base", "Handheld"].map(rig => ListRow { name: "{call}'s {rig}", person, owner: call })
  }

  all
}

fn ListRow.is_found_by(self, typed: Str) -> Bool {
  [@name, @person].any(text => text.lower_ascii().contains(typed.lower_ascii()))
}

// The row that a line of a list shows, if it shows one.
fn row_on(line: Str) -> ListRow? {
  every_row()
    .filter(row => line.trim_chars(" ").starts_with("{row.name} "))
    .max_by(row => row.name.size)
}

data ShownList { title: Text, rows: List<ListRow>, cursor: ListRow?, is_cursor_off_air: Bool }

fn browser_for(seed: u64) -> Browser { Browser(loaded_from(files_for(seed)), (80, 30)) }

fn Browser.list_after(edit self, keys: Str) -> ShownList {
  screen = @press(keys)
  lines = screen.lines()
  selected = screen.highlighted.lines().first_where(line => row_on(line) is not none)
  ShownList {
    title: lines[0],
    rows: lines[1..].filter_map(line => row_on(line)),
    cursor: row_on(selected else ""),
    is_cursor_off_air: (selected else "").contains("OFF AIR"),
  }
}

// Where the cursor belongs, once what's typed has changed and left these rows.
fn cursor_for(typed: Str, rows: [ListRow], before: ListRow?) -> ListRow? {
  if rows.first_where(row => row.name.equals_no_case_ascii(typed)) is some(named) { return named }
  nearest = try (rows.first_where(row => row == before) else rows.first())
  if typed.is_empty() { return nearest }
  rows.first_where(row => row.name == nearest.owner) else nearest
}

// Types `text` in any case, with slips that are rubbed out, and with moves between its letters.
fn Browser.search(edit self, edit rng: random.Rng, text: Str) -> ShownList {
  whole = @list_after("")
  var screen = @list_after("/"), typed = ""
  expect screen == whole
  while typed.size < text.size {
    if rng.below(3) == 0 {
      at = screen.rows.find_where(row => row == screen.cursor) else panic("the text matches a row")
      (key, to) = if rng.below(2) == 0 { (up, at - 1) } else { (down, at + 1) }
      expected = screen.rows.get(to) else screen.rows[at]
      screen = @list_after(key)
      expect screen.cursor == expected
    }

    next = text[typed.size..=typed.size]
    var keys: List<Text> = [if rng.below(2) == 0 { next.lower_ascii() } else { next.upper_ascii() }]
    if rng.below(4) == 0 {
      keys = [Text(["a", "k", "z"][rng.below(3)]), Text(backspace)] + keys
    }

    for key in keys {
      if key == backspace { _ = typed.pop() } else { typed += key }
      before = screen.cursor
      screen = @list_after(key)
      expect screen.rows == whole.rows.filter(row => row.is_found_by(typed))
      expect screen.cursor == cursor_for(typed, screen.rows, before)
    }
  }

  screen
}

table Page | keys: Str {
  roster   | ""
  contacts | "\ro"
  stations | "s"
}

// Opens a list on either power, and leaves the cursor on any of its rows.
fn Browser.open(edit self, edit rng: random.Rng, page: Page) -> List<ListRow> {
  rows = @list_after("{["", "b"][rng.below(2)]}{page.keys}").rows
  _ = @press("j".repeat(rng.below(rows.size)))
  rows
}

test "typing any row's whole name and pressing Enter acts on that row" {
  page = each(Page.all)
  for seed in 0..100 {
    var rng = random.new(u64(seed)), browser = browser_for(u64(seed))
    rows = browser.open(edit rng, page)
    wanted = rows[rng.below(rows.size)]
    _ = browser.search(edit rng, wanted.name)
    after = browser.list_after("\r")
    match page {
      :roster => expect after.title.starts_with("Who can {wanted.person} raise?")
      :contacts => expect after.title.contains(" to {wanted.person}")
      :stations => expect after.cursor == wanted and after.is_cursor_off_air
    }
  }
}

test "the cursor goes where the model says for any part of a row's name or its volunteer's" {
  page = each(Page.all)
  for seed in 0..100 {
    var rng = random.new(u64(seed)), browser = browser_for(u64(seed))
    rows = browser.open(edit rng, page)
    row = rows[rng.below(rows.size)]
    text = if row.person.is_empty() or rng.below(2) == 0 { row.name } else { row.person }
    _ = browser.search(edit rng, text[rng.below(text.size)..])
  }
}
