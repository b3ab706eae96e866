// Opens relay chains before a storm, to see which would outlast the power.
import ./browser { enter, escape, lines_after, open, screen_after, take_off }
import ./fixtures { example_files, files_from }
import ./load { Files }

const would_work = "This chain would work in a blackout."
const needs_mains = "This chain needs mains power."
const hill = "Hill,146.34,146.94,,,no"

// The screen is large enough for nothing to wrap or scroll.
fn page_after(keys: Str, files: Files) -> List<Text> { screen_after(keys, files, (100, 50)).page() }

fn headings(page: [Text]) -> List<Text> {
  page.filter(line => ["Step", "Direct:", "Or:"].any(start => line.starts_with(start)))
}

// Each of `calls` has one radio, in that order, with a battery unless they're in `on_mains`.
fn radios(calls: Str, on_mains: Str) -> Text {
  calls.words()
    .map(call => "{call},,HT,144-148,,,,,{if on_mains.contains(call) { "no" } else { "yes" }}")
    .join("\n")
}

// Passes both ways for each pair, such as KA-KB on 146.520, or KA-Hill.
fn passes(pairs: Str) -> Text {
  pairs.words()
    .map(pair => {
      (a, some(b)) = pair.cut('-') else panic("a pair has a dash")
      frequency = if b == "Hill" { "" } else { "146.52" }
      ",{a},,{b},,{frequency},,yes\n,{b},,{a},,{frequency},,yes\n"
    })
    .join("")
}

fn square(on_mains: Str) -> Files {
  files_from(radios("KA KB KC KD", on_mains), "", passes("KA-KB KB-KD KA-KC KC-KD"))
}

test "in the example, Ada's chain to Eli lasts, and the one to Hal doesn't" {
  expect page_after(open("ada", "eli"), example_files())[..3]
    == ["KX1ADA → KX1BEN → KX1ELI", would_work, ""]
  expect page_after(open("ada", "hal"), example_files())[..3]
    == ["KX1ADA → KX1DEV → KX1HAL", needs_mains, ""]
}

test "in a blackout, nothing is said of whether a chain lasts" {
  expect page_after(open("KA", "KD"), square(""))[..2] == ["KA → KB → KD", would_work]
  expect page_after("{open("KA", "KD")}b", square(""))[..3]
    == ["KA → KB → KD", "", "Step 1 of 2: 146.520 FM simplex"]
}

test "a chain needs mains power if either end does" {
  expect page_after(open("KA", "KD"), square(each("KA", "KD")))[..2]
    == ["KA → KB → KD", needs_mains]
}

test "a battery that's off the air doesn't make a chain last" {
  expect page_after("{take_off("KC")}{open("KA", "KD")}", square("KB"))[..2]
    == ["KA → KB → KD", needs_mains]
  expect page_after("{take_off("ada's handheld")}{open("ada", "eli")}", example_files())[..2]
    == ["KX1ADA → KX1BEN → KX1ELI", needs_mains]
}

// KA and KB share Hill, and without it need two channels.
fn split_line(on_mains: Str) -> Files {
  split = ",KA,,KB,,146.52,,yes\n,KB,,KA,,146.55,,yes"
  files_from(radios("KA KB KC", on_mains), hill, passes("KA-Hill KB-Hill KB-KC") + split)
}

test "a chain that lasts has a blackout's settings, even on two channels" {
  page = page_after(open("KA", "KC"), split_line(""))
  expect page[..7] == [
    "KA → KB → KC",
    would_work,
    "",
    "Step 1 of 2: out on 146.520 FM simplex, back on 146.550 FM simplex",
    "Who Transmit Send tone Receive Mode Radio",
    "KA 146.520 none 146.550 FM HT (battery)",
    "KB 146.550 none 146.520 FM HT (battery)",
  ]
  expect page[2..13] == page_after("{open("KA", "KC")}b", split_line(""))[1..12]
}

test "a direct contact, and a chain that needs mains power, keep to one channel" {
  direct = page_after(open("KA", "KB"), split_line(""))
  expect headings(direct) == ["Direct: Hill repeater"]
  expect not direct.has(would_work) and not direct.has(needs_mains)
  expect headings(page_after(open("KA", "KC"), split_line("KC")))
    == ["Step 1 of 2: Hill repeater", "Step 2 of 2: 146.520 FM simplex"]
}

test "a relay with a battery is preferred, in the list and on the page" {
  expect lines_after(enter("KA"), square("KB")).has("KD 1 relay KC")
  expect page_after(open("KA", "KD"), square("KB"))[..2] == ["KA → KC → KD", would_work]
  expect page_after(open("KD", "KA"), square("KB"))[..2] == ["KD → KC → KA", would_work]
  expect page_after(open("KB", "KC"), square("KB"))[..2] == ["KB → KA → KC", needs_mains]
}

test "a chain that avoids a repeater with no battery is preferred" {
  pairs = passes("KA-Hill KB-Hill KB-KD KA-KC KC-KD")
  expect page_after(open("KA", "KD"), files_from(radios("KA KB KC KD", ""), hill, pairs))[..2]
    == ["KA → KC → KD", would_work]
}

test "someone who's cut off is told of the chain that's usually preferred" {
  keys = "{take_off("KC")}{take_off("KB")}"
  expect lines_after("{keys}{enter("KA")}", square("KB")).has("KD CUT OFF off the air: KC's HT")

  page = page_after("{keys}{open("KA", "KD")}{each("", "b")}", square("KB"))
  expect page.has("Usually: KA → KC → KD")
  expect not page.has(would_work) and not page.has(needs_mains)
}

test "the choice of chain follows what's off the air, on whichever power it was switched" {
  files =
    files_from(radios("KA KB KC KD KE", "KB"), "", passes("KA-KB KA-KC KA-KD KB-KE KC-KE KD-KE"))
  off = each(take_off("KC"), "b{take_off("KC")}b", "{take_off("KC")}bb")
  expect page_after("{off}{open("KA", "KE")}", files)[..2] == ["KA → KD → KE", would_work]

  back_on = each(take_off("KC"), "sc{escape}", "bsc{escape}b")
  expect page_after("{off}{back_on}{open("KA", "KE")}", files)[..2] == ["KA → KC → KE", would_work]
}

test "a chain that lasts never wins by using more people" {
  files = files_from(radios("KA KB KC KD KE", "KB"), "", passes("KA-KB KB-KE KA-KC KC-KD KD-KE"))
  expect page_after(open("KA", "KE"), files)[..2] == ["KA → KB → KE", needs_mains]
  expect page_after("{open("KA", "KE")}b", files)[0] == "KA → KC → KD → KE"
}

test "if no chain lasts, one that lasts part of the way isn't preferred" {
  files = files_from(radios("KA KB KC KD KE", "KB KE"), "", passes("KA-KB KB-KD KA-KC KC-KD KD-KE"))
  expect page_after(open("KA", "KD"), files)[..2] == ["KA → KC → KD", would_work]
  expect page_after(open("KA", "KE"), files)[..2] == ["KA → KB → KD → KE", needs_mains]
}
