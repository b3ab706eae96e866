// Opens relay chains before a storm, to see which would outlast the power.
import extra/term_ui as ui
import ./app { App }
import ./fixtures { example_files, files_from }
import ./load { Files }
import ./view

const would_work = "This chain would work in a blackout."
const needs_mains = "This chain needs mains power."
const hill = "Hill,146.34,146.94,,,no"

// Returns the lines between the title and the keys, without borders, and with one space between
// words.
fn lines_after(keys: Str, files: Files) -> List<Text> {
  var state = App.new(load.read(files, fixtures.today)), session = ui.Session.new((100, 50))
  session.send_keys(keys, uses_alt: false)
  frame = session.render((edit provider) => with ui.View = edit provider { view.show(edit state) })
  lines = frame.text()
    .lines()
    .filter(line => not line.contains("─"))
    .map(line => line.replace("│", " ").words().list().join(" "))
  copy lines[1..lines.size - 1]
}

// The keys that pick one volunteer from the roster, and open another.
fn open(from: Str, to: Str) -> Text { "/{from}\r/{to}\r" }

// The keys that take a row off the air from the roster, and go back there.
fn take_off(name: Str) -> Text { "s/{name}\r\x1b" }

fn headings(page: [Text]) -> List<Text> {
  page.filter(line => ["Step", "Direct:", "Or:"].any(start => line.starts_with(start)))
}

// Each of `calls` has one radio, in that order, with a battery unless they're in `on_mains`.
fn radios(calls: Str, on_mains: Str) -> Text {
  calls.words()
    .map(call => "{call},,HT,144-148,,,,,{if on_mains.contains(call) { "no" } else { "yes" }}")
    .join("\n")
}

// Passes both ways for each pair, such as KA-KB on 146.520, or KA-Hill.
fn passes(pairs: Str) -> Text {
  pairs.words()
    .map(pair => {
      (a, some(b)) = pair.cut('-') else panic("a pair has a dash")
      frequency = if b == "Hill" { "" } else { "146.52" }
      ",{a},,{b},,{frequency},,yes\n,{b},,{a},,{frequency},,yes\n"
    })
    .join("")
}

fn square(on_mains: Str) -> Files {
  files_from(radios("KA KB KC KD", on_mains), "", passes("KA-KB KB-KD KA-KC KC-KD"))
}

test "in the example, Ada's chain to Eli lasts, and the one to Hal doesn't" {
  expect lines_after(open("ada", "eli"), example_files())[..3]
    == ["KX1ADA → KX1BEN → KX1ELI", would_work, ""]
  expect lines_after(open("ada", "hal"), example_files())[..3]
    == ["KX1ADA → KX1DEV → KX1HAL", needs_mains, ""]
}

test "in a blackout, a chain has neither line" {
  expect lines_after(open("KA", "KD"), square(""))[..2] == ["KA → KB → KD", would_work]
  expect lines_after("{open("KA", "KD")}b", square(""))[..3]
    == ["KA → KB → KD", "", "Step 1 of 2: 146.520 FM simplex"]
}

test "a chain needs mains power if either end does" {
  expect lines_after(open("KA", "KD"), square(each("KA", "KD")))[..2]
    == ["KA → KB → KD", needs_mains]
}

test "a battery that's off the air doesn't make a chain last" {
  expect lines_after("{take_off("KC")}{open("KA", "KD")}", square("KB"))[..2]
    == ["KA → KB → KD", needs_mains]
  expect lines_after("{take_off("ada's handheld")}{open("ada", "eli")}", example_files())[..2]
    == ["KX1ADA → KX1BEN → KX1ELI", needs_mains]
}

// KA and KB share Hill, and without it need two channels.
fn split_line(on_mains: Str) -> Files {
  split = ",KA,,KB,,146.52,,yes\n,KB,,KA,,146.55,,yes"
  files_from(radios("KA KB KC", on_mains), hill, passes("KA-Hill KB-Hill KB-KC") + split)
}

test "a chain that lasts has a blackout's settings, even on two channels" {
  page = lines_after(open("KA", "KC"), split_line(""))
  expect page[..7] == [
    "KA → KB → KC",
    would_work,
    "",
    "Step 1 of 2: out on 146.520 FM simplex, back on 146.550 FM simplex",
    "Who Transmit Send tone Receive Mode Radio",
    "KA 146.520 none 146.550 FM HT (battery)",
    "KB 146.550 none 146.520 FM HT (battery)",
  ]
  expect page[2..13] == lines_after("{open("KA", "KC")}b", split_line(""))[1..12]
}

test "a direct contact, and a chain that needs mains power, keep to one channel" {
  direct = lines_after(open("KA", "KB"), split_line(""))
  expect headings(direct) == ["Direct: Hill repeater"]
  expect not direct.has(would_work) and not direct.has(needs_mains)
  expect headings(lines_after(open("KA", "KC"), split_line("KC")))
    == ["Step 1 of 2: Hill repeater", "Step 2 of 2: 146.520 FM simplex"]
}

test "a relay with a battery is preferred, in the list and on the page" {
  expect lines_after("/KA\r", square("KB")).has("KD 1 relay KC")
  expect lines_after(open("KA", "KD"), square("KB"))[..2] == ["KA → KC → KD", would_work]
  expect lines_after(open("KD", "KA"), square("KB"))[..2] == ["KD → KC → KA", would_work]
  expect lines_after(open("KB", "KC"), square("KB"))[..2] == ["KB → KA → KC", needs_mains]
}

test "a chain that avoids a repeater with no battery is preferred" {
  pairs = passes("KA-Hill KB-Hill KB-KD KA-KC KC-KD")
  expect lines_after(open("KA", "KD"), files_from(radios("KA KB KC KD", ""), hill, pairs))[..2]
    == ["KA → KC → KD", would_work]
}

test "someone who's cut off is told of the chain that's usually preferred" {
  keys = "{take_off("KC")}{take_off("KB")}"
  expect lines_after("{keys}/KA\r", square("KB")).has("KD CUT OFF off the air: KC's HT")

  page = lines_after("{keys}{open("KA", "KD")}{each("", "b")}", square("KB"))
  expect page.has("Usually: KA → KC → KD")
  expect not page.has(would_work) and not page.has(needs_mains)
}

test "the choice follows what's off the air, on whichever power it was switched" {
  files =
    files_from(radios("KA KB KC KD KE", "KB"), "", passes("KA-KB KA-KC KA-KD KB-KE KC-KE KD-KE"))
  off = each(take_off("KC"), "b{take_off("KC")}b", "{take_off("KC")}bb")
  expect lines_after("{off}{open("KA", "KE")}", files)[..2] == ["KA → KD → KE", would_work]

  back_on = each(take_off("KC"), "sc\x1b", "bsc\x1bb")
  expect lines_after("{off}{back_on}{open("KA", "KE")}", files)[..2] == ["KA → KC → KE", would_work]
}

test "a chain that lasts never wins by using more people" {
  files = files_from(radios("KA KB KC KD KE", "KB"), "", passes("KA-KB KB-KE KA-KC KC-KD KD-KE"))
  expect lines_after(open("KA", "KE"), files)[..2] == ["KA → KB → KE", needs_mains]
  expect lines_after("{open("KA", "KE")}b", files)[0] == "KA → KC → KD → KE"
}

test "if no chain lasts, one that lasts part of the way isn't preferred" {
  files = files_from(radios("KA KB KC KD KE", "KB KE"), "", passes("KA-KB KB-KD KA-KC KC-KD KD-KE"))
  expect lines_after(open("KA", "KD"), files)[..2] == ["KA → KC → KD", would_work]
  expect lines_after(open("KA", "KE"), files)[..2] == ["KA → KB → KD → KE", needs_mains]
}
