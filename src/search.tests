// Types searches into each list, on networks whose names are parts of each other, and reads the
// rows and the cursor off the screen after every key.
import random
import ./browser { Browser, backspace, down, up }
import ./fixtures { loaded_from }
import ./load { Files }
import ./world { world_with_choices }

const volunteers: [(Str, Str)] = [
  ("K1A", "Bas"),
  ("AK1A", "Hanna"),
  ("K1AB", "Ak"),
  ("K1", "Kim K1A"),
  ("1A", "Phil"),
]

const repeaters: [Str] = ["Hill", "A Hill", "Hill Top", "AK1A Base"]

// Everyone has a Base and a Handheld, and one of those often strands more than its owner does.
fn files_for(seed: u64) -> Files {
  var files = world_with_choices(seed).files()
  for at, (call, name) in volunteers {
    files.radios = files.radios.replace("P{at},,", "{call},{name},")
    files.tests = files.tests.replace("P{at},", "{call},")
  }

  for name in repeaters { files.repeaters += "{name},146.34,146.94,,,no\n" }
  files
}

// `person` has the call sign and the name of whoever the row is about.
data Entry { name: Text, person: Text = "", owner: Text? = none }

fn entries() -> List<Entry> {
  var all = repeaters.map(name => Entry { name })
  for (call, name) in volunteers {
    person = "{call} {name}"
    all.push(Entry { name: call, person })
    all += ["Base", "Handheld"].map(rig => Entry { name: "{call}'s {rig}", person, owner: call })
  }

  all
}

fn Entry.matches(self, typed: Str) -> Bool {
  [@name, @person].any(text => text.lower_ascii().contains(typed.lower_ascii()))
}

// The row that a line of a list shows, if it shows one.
fn entry_on(line: Str) -> Entry? {
  entries()
    .filter(entry => line.trim_chars(" ").starts_with("{entry.name} "))
    .max_by(entry => entry.name.size)
}

data ShownList { title: Text, rows: List<Entry>, cursor: Entry?, is_cursor_off_air: Bool }

fn browser_for(seed: u64) -> Browser { Browser(loaded_from(files_for(seed)), (80, 30)) }

fn Browser.list_after(edit self, keys: Str) -> ShownList {
  screen = @press(keys)
  lines = screen.lines()
  selected = screen.highlighted.lines().first_where(line => entry_on(line) is not none)
  ShownList {
    title: lines[0],
    rows: lines[1..].filter_map(line => entry_on(line)),
    cursor: entry_on(selected else ""),
    is_cursor_off_air: (selected else "").contains("OFF AIR"),
  }
}

// Where the cursor belongs, once what's typed has changed and left these rows.
fn cursor_for(typed: Str, rows: [Entry], before: Entry?) -> Entry? {
  if rows.first_where(row => row.name.equals_no_case_ascii(typed)) is some(named) { return named }
  nearest = try (rows.first_where(row => row == before) else rows.first())
  if typed.is_empty() { return nearest }
  rows.first_where(row => row.name == nearest.owner) else nearest
}

// Types `text` in any case, with slips that are rubbed out, and with moves between its letters.
fn Browser.search(edit self, edit rng: random.Rng, text: Str) -> ShownList {
  whole = @list_after("")
  var screen = @list_after("/"), typed = ""
  expect screen == whole
  while typed.size < text.size {
    if rng.below(3) == 0 {
      at = screen.rows.find_where(row => row == screen.cursor) else panic("the text matches a row")
      (key, to) = if rng.below(2) == 0 { (up, at - 1) } else { (down, at + 1) }
      expected = screen.rows.get(to) else screen.rows[at]
      screen = @list_after(key)
      expect screen.cursor == expected
    }

    next = text[typed.size..=typed.size]
    var keys: List<Text> = [if rng.below(2) == 0 { next.lower_ascii() } else { next.upper_ascii() }]
    if rng.below(4) == 0 {
      keys = [Text(["a", "k", "z"][rng.below(3)]), Text(backspace)] + keys
    }

    for key in keys {
      if key == backspace { _ = typed.pop() } else { typed += key }
      before = screen.cursor
      screen = @list_after(key)
      expect screen.rows == whole.rows.filter(row => row.matches(typed))
      expect screen.cursor == cursor_for(typed, screen.rows, before)
    }
  }

  screen
}

table Page | keys: Str {
  roster   | ""
  contacts | "\ro"
  stations | "s"
}

// Opens a list on either power, and leaves the cursor on any of its rows.
fn Browser.open(edit self, edit rng: random.Rng, page: Page) -> List<Entry> {
  rows = @list_after("{["", "b"][rng.below(2)]}{page.keys}").rows
  _ = @press("j".repeat(rng.below(rows.size)))
  rows
}

test "typing any row's whole name and pressing Enter acts on that row" {
  page = each(Page.all)
  for seed in 0..100 {
    var rng = random.new(u64(seed)), browser = browser_for(u64(seed))
    rows = browser.open(edit rng, page)
    wanted = rows[rng.below(rows.size)]
    _ = browser.search(edit rng, wanted.name)
    after = browser.list_after("\r")
    match page {
      :roster => expect after.title.starts_with("Who can {wanted.person} raise?")
      :contacts => expect after.title.contains(" to {wanted.person}")
      :stations => expect after.cursor == wanted and after.is_cursor_off_air
    }
  }
}

test "the cursor goes where the model says for any part of a row's name or its volunteer's" {
  page = each(Page.all)
  for seed in 0..100 {
    var rng = random.new(u64(seed)), browser = browser_for(u64(seed))
    rows = browser.open(edit rng, page)
    row = rows[rng.below(rows.size)]
    text = if row.person.is_empty() or rng.below(2) == 0 { row.name } else { row.person }
    _ = browser.search(edit rng, text[rng.below(text.size)..])
  }
}
