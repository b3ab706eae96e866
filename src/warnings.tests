// Reads the warnings off the roster and off their own page, as the coordinator would.
import extra/term_ui as ui
import extra/tui
import ./app { App }
import ./fixtures { example_files, files_from }
import ./load { Files }
import ./model
import ./view
import ./world { Trial, random_world }

const end = "\x1b[F"
const escape = "\x1b"

data Screen { text: Text, selected: Text }

// Draws a frame after each group of keys, as a terminal would, and returns the last.
fn screen_after(files: Files, keys: [Str], size: (Size, Size) = (80, 24)) -> Screen {
  var state = App.new(load.read(files, fixtures.today)), session = ui.Session.new(size)
  var frame = render(edit session, edit state)
  for group in keys {
    session.send_keys(group, uses_alt: false)
    frame = render(edit session, edit state)
  }

  Screen { text: frame.text(), selected: ui.highlighted_text(frame) }
}

fn render(edit session: ui.Session, edit state: App) -> tui.Frame {
  session.render((edit provider) => with ui.View = edit provider { view.show(edit state) })
}

// Returns the screen's words, without borders or scrollbars, and with one space between them.
fn text_after(files: Files, keys: Str, size: (Size, Size) = (80, 24)) -> Text {
  lines = screen_after(files, [keys], size).text.lines().filter(line => not line.contains("─"))
  lines.join(" ").replace("│", " ").replace("┃", " ").words().list().join(" ")
}

// Returns each warning that's on the page after `w` and then `keys`, from its line's number on.
fn page(files: Files, keys: Str = "", size: (Size, Size) = (80, 24)) -> List<Text> {
  text = text_after(files, "w{keys}", size)
  body = text.strip_suffix("escape back q quit") else panic("the page isn't open: {text}")
  body.split_text("tests.csv line ").list()[1..].map(warning => Text(warning.trim()))
}

// Sixty volunteers, and this many tests that are dated in the future.
fn misdated(count: Int) -> Files {
  radios = List.filled_by(60, at => "K{at.zero_pad(2)},,HT,144-148,,,,,yes")
  files_from(radios.join("\n"), "", "2099-01-01,K00,,K01,,146.52,,yes\n".repeat(count))
}

const in_future = "2099-01-01 is in the future, so the test counts as undated"

test "w lists every warning, whole however narrow the terminal is" {
  expect text_after(misdated(3), "").contains("w warnings")
  expect page(misdated(3), size: (each(30, 60, 120), 24))
    == ["2: {in_future}", "3: {in_future}", "4: {in_future}"]
}

test "the page of warnings scrolls" {
  files = misdated(40)
  expect page(files, each("j", "\x1b[B"), (120, 9)).first() == "3: {in_future}"
  expect page(files, each("jk", "{end}\x1b[H"), (120, 9)).first() == "2: {in_future}"
  expect page(files, each(end, "\x1b[6~".repeat(40)), (60, 9)).last() == "41: {in_future}"
}

test "Esc returns to the roster as it was left, whatever was pressed on the page" {
  before = each("", "b{"j".repeat(30)}", "{end}kkkkk")
  on_page = each("", "jj{end}", "b/op\rw\t\x1b[C")
  keys: List<Str> = [before, "w", on_page, each(escape, "\x1b[D")]
  expect screen_after(misdated(40), keys) == screen_after(misdated(40), [before])
  expect screen_after(misdated(40), keys + ["\x1b[A"])
    == screen_after(misdated(40), [before, "\x1b[A"])
}

test "w is only a key of the roster, and is a letter in a search" {
  expect text_after(misdated(1), "/w").contains("Find: w")
  expect screen_after(misdated(1), ["\r", "w"]) == screen_after(misdated(1), ["\r"])
  expect not text_after(misdated(1), each("/", "\r")).contains("w warnings")
}

test "the example has no warnings, so w does nothing there" {
  expect load.read(example_files(), fixtures.today).warnings.is_empty()
  expect screen_after(example_files(), ["j", "w"]) == screen_after(example_files(), ["j"])
  expect not text_after(example_files(), "").contains("warnings")
}

// Two sideband radios that passed both ways in October, and then these rows from line 4 on.
fn sideband(rows: Str) -> Files {
  passes = "2026-10-01,KA,,KB,,3.985,LSB,yes\n2026-10-01,KB,,KA,,3.985,LSB,yes"
  files_from("KA,,HF,3.5-4,,LSB,,,yes\nKB,,HF,3.5-4,,LSB,,,yes", "", "{passes}\n{rows}")
}

const in_khz = "2026-12-01,KB,,KA,,3985,LSB,no\n"

test "a failure whose mode was left blank is warned of, and isn't guessed at" {
  blank = sideband("2026-12-01,KB,,KA,,3.985,,no")
  expect text_after(blank, "").contains("tests.csv line 4: KB's HF has no FM Call")
  expect page(blank) == ["4: KB's HF has no FM"]
  expect text_after(blank, "\r").contains("KB direct 3.985 LSB simplex")

  mended = text_after(sideband("2026-12-01,KB,,KA,,3.985,LSB,no"), "")
  expect mended.contains("2 with no contacts") and not mended.contains("tests.csv")
}

test "a frequency in kHz is warned of" {
  expect page(sideband(in_khz)) == ["4: KB's HF can't transmit on 3985.000"]
}

test "an offset in place of a repeater's input is warned of at each test into it" {
  files = files_from(
    "KA,,HT,144-148,,FM,,,yes\nKB,,HT,144-148,,FM,,,yes",
    "Hill,0.6,146.940,,,yes",
    ",KA,,Hill,,,,yes\n,Hill,,KA,,,,yes\n,KB,,Hill,,,,yes\n,Hill,,KB,,,,yes",
  )
  expect page(files) == ["2: KA's HT can't transmit on 0.600", "4: KB's HT can't transmit on 0.600"]
  expect text_after(files, "").contains("2 with no contacts")
}

test "a date in the future keeps its own warning, which comes first" {
  files = files_from(
    "KA,,HT,144-148 430-450,,,,,yes\nKB,,HT,144-148,,,,,yes",
    "",
    "2099-01-01,KA,,KB,,446.000,FM,yes",
  )
  expect page(files) == ["2: {in_future}", "2: KB's HT can't receive 446.000"]
}

test "each copy of an impossible row is warned of" {
  files = sideband(in_khz.repeat(40))
  expect page(files).first() == "4: KB's HF can't transmit on 3985.000"
  expect page(files, end).last() == "43: KB's HF can't transmit on 3985.000"
  expect screen_after(files, ["j", "w", end, escape]).selected.starts_with("KB")
}

test "the page has just the warnings that the model finds, in order" {
  for seed in 0..200 {
    world = random_world(u64(seed)).with_directory(u64(seed))
    expected = model.warnings(world)
    expect page(world.files(), size: (100, expected.size + 10)) == expected
  }
}

test "those worlds have tests on the frequencies of several repeaters, passed and failed" {
  var found = List<(Trial, List<Text>)>()
  for seed in 0..200 {
    world = random_world(u64(seed)).with_directory(u64(seed))
    found += world.trials.map(trial => (trial, model.repeater_channels(world, trial)))
  }

  for channel in ["Knob's input", "Knob's output", "Far1's input", "Far1's output"] {
    for heard in ["yes", "no"] {
      expect found.count(((trial, all)) => {
        trial.heard == heard and all is [first, _, ..] and first == channel
      }) >= 10
    }
  }
}

test "on a small terminal, a warning that wraps leaves room for the roster" {
  expect screen_after(sideband(in_khz.repeat(40)), ["/"], (60, 9)).selected.contains("KA")
}

const hill = "Hill,146.340,146.940,,,no"
const as_simplex = "but this test counts as simplex"

test "a test between two people on a repeater's frequency is warned of, and counts as written" {
  files = files_from(
    "KA,,HT,144-148,,,,,yes\nKB,,HT,144-148,,,,,yes",
    hill,
    ",KA,,KB,,146.940,,yes\n,KB,,KA,,146.940,,yes",
  )
  warning = "146.940 is Hill's output, but this test counts as simplex"
  expect text_after(files, "").contains("tests.csv line 2: {warning} (and 1 more)")
  expect page(files) == ["2: {warning}", "3: {warning}"]
  expect text_after(files, each("\r", "b\r")).contains("KB direct 146.940 FM simplex")
}

test "that warning names the first repeater, comes last, and is only for FM between people" {
  tests = """
    ,KA,,KB,,146.340,FM,no
    ,KA,,KB,,147.540,,yes
    2099-01-01,KA,,KB,,146.940,,yes
    ,KA,,KB,,146.945,,yes
    ,KA,,KB,,146.940,USB,yes
    ,KA,,Hill,,,,yes
    """
  files = files_from(
    "KA,,HT,144-148,,FM USB,,,yes\nKB,,HT,144-148,,FM USB,,,yes",
    "{hill}\nDale,146.940,147.540,,,no",
    tests,
  )
  expect page(files) == [
    "2: 146.340 is Hill's input, {as_simplex}",
    "3: 147.540 is Dale's output, {as_simplex}",
    "4: {in_future}",
    "4: 146.940 is Hill's output, {as_simplex}",
  ]
}
