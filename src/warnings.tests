// Reads the warnings off the roster and off their own page, as the coordinator would.
import ./browser {
  TerminalSize, down, end, escape, home, left, lines_after, page_down, right, screen_after, up,
}
import ./fixtures { example_files, files_from, loaded_from }
import ./load { Files }
import ./model
import ./world { random_world }

// The screen's lines as one text, since a warning may wrap.
fn text_after(keys: Str, files: Files, size: TerminalSize = (80, 24)) -> Text {
  screen_after(keys, files, size).lines().join(" ")
}

// Returns each warning that's on the page after `w` and then `keys`, from its line's number on.
fn warnings_of(files: Files, keys: Str = "", size: TerminalSize = (80, 24)) -> List<Text> {
  text = text_after("w{keys}", files, size)
  body = text.strip_suffix("escape back q quit") else panic("the page isn't open: {text}")
  body.split_text("tests.csv line ").list()[1..].map(warning => Text(warning.trim()))
}

// Sixty volunteers, and this many tests that are dated in the future.
fn misdated(count: Int) -> Files {
  radios = List.filled_by(60, at => "K{at.zero_pad(2)},,HT,144-148,,,,,yes")
  files_from(radios.join("\n"), "", "2099-01-01,K00,,K01,,146.52,,yes\n".repeat(count))
}

const in_future = "2099-01-01 is in the future, so the test counts as undated"

test "w lists every warning, whole however narrow the terminal is" {
  expect text_after("", misdated(3)).contains("w warnings")
  expect warnings_of(misdated(3), size: (each(30, 60, 120), 24))
    == ["2: {in_future}", "3: {in_future}", "4: {in_future}"]
}

test "the page of warnings scrolls" {
  files = misdated(40)
  expect warnings_of(files, each("j", down), (120, 9)).first() == "3: {in_future}"
  expect warnings_of(files, each("jk", "{end}{home}"), (120, 9)).first() == "2: {in_future}"
  expect warnings_of(files, each(end, page_down.repeat(40)), (60, 9)).last() == "41: {in_future}"
}

test "Esc returns to the roster as it was left, whatever was pressed on the page" {
  before = each("", "b{"j".repeat(30)}", "{end}kkkkk")
  on_page = each("", "jj{end}", "b/op\rw\t{right}")
  keys = "{before}w{on_page}{each(escape, left)}"
  expect screen_after(keys, misdated(40)) == screen_after(before, misdated(40))
  expect screen_after("{keys}{up}", misdated(40)) == screen_after("{before}{up}", misdated(40))
}

test "w is only a key of the roster, and is a letter in a search" {
  expect text_after("/w", misdated(1)).contains("Find: w")
  expect screen_after("\rw", misdated(1)) == screen_after("\r", misdated(1))
  expect not text_after(each("/", "\r"), misdated(1)).contains("w warnings")
}

test "the example has no warnings, so w does nothing there" {
  expect loaded_from(example_files()).warnings.is_empty()
  expect screen_after("jw", example_files()) == screen_after("j", example_files())
  expect not text_after("", example_files()).contains("warnings")
}

// Two sideband radios that passed both ways in October, and then these rows from line 4 on.
fn sideband(rows: Str) -> Files {
  passes = "2026-10-01,KA,,KB,,3.985,LSB,yes\n2026-10-01,KB,,KA,,3.985,LSB,yes"
  files_from("KA,,HF,3.5-4,,LSB,,,yes\nKB,,HF,3.5-4,,LSB,,,yes", "", "{passes}\n{rows}")
}

const in_khz = "2026-12-01,KB,,KA,,3985,LSB,no\n"

test "a failure whose mode was left blank is warned of, and isn't guessed at" {
  blank = sideband("2026-12-01,KB,,KA,,3.985,,no")
  expect text_after("", blank).contains("tests.csv line 4: KB's HF has no FM Call")
  expect warnings_of(blank) == ["4: KB's HF has no FM"]
  expect text_after("\r", blank).contains("KB direct 3.985 LSB simplex")

  mended = text_after("", sideband("2026-12-01,KB,,KA,,3.985,LSB,no"))
  expect mended.contains("2 with no contacts") and not mended.contains("tests.csv")
}

test "a frequency in kHz is warned of" {
  expect warnings_of(sideband(in_khz)) == ["4: KB's HF can't transmit on 3985.000"]
}

test "an offset in place of a repeater's input is warned of at each test into it" {
  files = files_from(
    "KA,,HT,144-148,,FM,,,yes\nKB,,HT,144-148,,FM,,,yes",
    "Hill,0.6,146.940,,,yes",
    ",KA,,Hill,,,,yes\n,Hill,,KA,,,,yes\n,KB,,Hill,,,,yes\n,Hill,,KB,,,,yes",
  )
  expect warnings_of(files)
    == ["2: KA's HT can't transmit on 0.600", "4: KB's HT can't transmit on 0.600"]
  expect text_after("", files).contains("2 with no contacts")
}

test "a date in the future keeps its own warning, which comes first" {
  files = files_from(
    "KA,,HT,144-148 430-450,,,,,yes\nKB,,HT,144-148,,,,,yes",
    "",
    "2099-01-01,KA,,KB,,446.000,FM,yes",
  )
  expect warnings_of(files) == ["2: {in_future}", "2: KB's HT can't receive 446.000"]
}

test "a warning blames a missing mode first, but the reason for a channel blames its frequency" {
  files = files_from(
    "KA,,HT,430-450,,FM,,,yes\nKB,,HT,144-148,,FM USB,,,yes",
    "",
    ",KA,,KB,,146.520,USB,yes",
  )
  expect lines_after("", files).has("tests.csv line 2: KA's HT has no USB")
  expect screen_after("\ro\r", files).page()[1..4]
    == ["KA → KB", "✗ HT to HT, 146.520 USB simplex", "KA's HT can't transmit on 146.520"]
}

test "each copy of an impossible row is warned of" {
  files = sideband(in_khz.repeat(40))
  expect warnings_of(files).first() == "4: KB's HF can't transmit on 3985.000"
  expect warnings_of(files, end).last() == "43: KB's HF can't transmit on 3985.000"
  expect screen_after("jw{end}{escape}", files).highlighted.starts_with("KB")
}

test "the page of warnings has just those that the model finds, in order" {
  for seed in 0..200 {
    world = random_world(u64(seed)).with_directory(u64(seed))
    expected = model.warnings(world)
    expect warnings_of(world.files(), size: (100, expected.size + 10)) == expected
  }
}

test "on a small terminal, a warning that wraps leaves room for the roster" {
  expect screen_after("/", sideband(in_khz.repeat(40)), (60, 9)).highlighted.contains("KA")
}

const hill = "Hill,146.340,146.940,,,no"
const as_simplex = "but this test counts as simplex"

test "a test between two people on a repeater's frequency is warned of, and counts as written" {
  files = files_from(
    "KA,,HT,144-148,,,,,yes\nKB,,HT,144-148,,,,,yes",
    hill,
    ",KA,,KB,,146.940,,yes\n,KB,,KA,,146.940,,yes",
  )
  warning = "146.940 is Hill's output, but this test counts as simplex"
  expect text_after("", files).contains("tests.csv line 2: {warning} (and 1 more)")
  expect warnings_of(files) == ["2: {warning}", "3: {warning}"]
  expect text_after(each("\r", "b\r"), files).contains("KB direct 146.940 FM simplex")
}

test "a warning of a repeater's frequency names the first, comes last, and is for FM simplex" {
  tests = """
    ,KA,,KB,,146.340,FM,no
    ,KA,,KB,,147.540,,yes
    2099-01-01,KA,,KB,,146.940,,yes
    ,KA,,KB,,146.945,,yes
    ,KA,,KB,,146.940,USB,yes
    ,KA,,Hill,,,,yes
    """
  files = files_from(
    "KA,,HT,144-148,,FM USB,,,yes\nKB,,HT,144-148,,FM USB,,,yes",
    "{hill}\nDale,146.940,147.540,,,no",
    tests,
  )
  expect warnings_of(files) == [
    "2: 146.340 is Hill's input, {as_simplex}",
    "3: 147.540 is Dale's output, {as_simplex}",
    "4: {in_future}",
    "4: 146.940 is Hill's output, {as_simplex}",
  ]
}
