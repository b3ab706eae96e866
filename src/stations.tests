// Works the page of stations by its keys, as the coordinator would.
import ./browser {
  enter, escape, left, lines_after, open, people_after, right, screen_after, stations_after,
  take_off,
}
import ./fixtures { example_files, files_from }

test "s lists the example's weak points first" {
  rows = stations_after("s")
  expect rows.size == 18 and rows[9..].all(row => row.ends_with(" 0"))
  expect rows[..10] == [
    "Bald Knob 4 KX1DEV, KX1HAL, KX1KIT, KX1LOU",
    "KX1ADA 2 KX1CHO, KX1IDA",
    "KX1ADA's Handheld 2 KX1CHO, KX1IDA",
    "KX1FAY's Mobile 2 KX1FAY, KX1GUS",
    "Water Tower 2 KX1CHO, KX1IDA",
    "KX1DEV 1 KX1HAL",
    "KX1FAY 1 KX1GUS",
    "KX1FAY's Field kit 1 KX1GUS",
    "KX1KIT 1 KX1LOU",
    "KX1ADA's Base 0",
  ]
}

test "a blackout has other weak points" {
  rows = stations_after(each("sb", "bs"))
  expect rows[..2]
    == ["KX1ADA's Handheld 3 KX1ADA, KX1CHO, KX1IDA", "KX1BEN 3 KX1ELI, KX1FAY, KX1GUS"]
  expect rows.has("KX1KIT 1 KX1LOU") and rows.has("KX1LOU 1 KX1KIT") and rows.has("Bald Knob 0")
}

test "a repeater that's off splits the example in three, on mains power" {
  rows = stations_after("s\r")
  ben = stations_after("s").find("KX1BEN 0") else panic("Ben has a row")
  expect rows[0] == "Bald Knob OFF AIR" and rows[ben] == "KX1BEN 3 KX1ELI, KX1FAY, KX1GUS"

  keys = take_off("knob")
  expect lines_after(keys).has("12 volunteers, 3 groups, 0 cut off, 1 with no contacts anyway")
  expect people_after(keys)[..4] == [
    "KX1DEV Dev Patel 1 0 2 loses 9",
    "KX1HAL Hal Whitaker 1 0 2 loses 9",
    "KX1KIT Kit Adeyemi 1 0 3 loses 9",
    "KX1LOU Lou Ferreira 1 0 3 loses 9",
  ]
  expect people_after("{keys}{enter("ada")}")[..4] == [
    "KX1DEV Dev Patel CUT OFF off the air: Bald Knob",
    "KX1HAL Hal Whitaker CUT OFF off the air: Bald Knob",
    "KX1KIT Kit Adeyemi CUT OFF off the air: Bald Knob",
    "KX1LOU Lou Ferreira CUT OFF off the air: Bald Knob",
  ]
  expect lines_after("{keys}{enter("ada")}{enter("fay")}").has("KX1ADA → KX1BEN → KX1ELI → KX1FAY")

  page = lines_after("{keys}{enter("ada")}{enter(each("dev", "hal", "kit", "lou"))}")
  body = page[..page.size - 1].join("\n").lower_ascii()  // The last line has the keys.
  expect body.contains("off the air: bald knob")
  expect not body.contains("batter") and not body.contains("blackout")
}

// What a volunteer's list blames for someone who's cut off, on a screen that's wide enough for it.
fn blamed(keys: Str, picked: Str, lost: Str) -> Text {
  row = screen_after("{keys}{enter(picked)}/{lost}", size: (120, 24)).highlighted
  Text((row.cut_text("CUT OFF").1 else panic("they aren't cut off: {row}")).trim())
}

test "a list doesn't blame an outage that there's a way around" {
  lost = each("KX1CHO", "KX1IDA")
  keys = take_off("KX1BEN") + take_off("Water Tower")
  expect blamed(keys, "KX1ELI", lost) == "off the air: Water Tower"
  expect blamed(keys + take_off("Bald Knob"), "KX1ELI", lost) == "off the air: KX1BEN's Mobile"
}

test "a list doesn't blame a blackout for a step that there's a way around" {
  keys = "{take_off("Water Tower")}b"
  expect blamed(keys, "KX1FAY", "KX1CHO") == "off the air: Water Tower"
  expect blamed(keys, "KX1FAY", "KX1HAL") == "no battery: Bald Knob, KX1DEV's Base"
}

test "the page of someone who's cut off has every step that fails, each with its own cause" {
  expect lines_after("{take_off("Water Tower")}b{open("fay", "cho")}")[1..7] == [
    "Cut off. No chain works on batteries with what's left on the air.",
    "Usually: KX1FAY → KX1ADA → KX1CHO",
    "✗ KX1FAY → KX1ADA fails",
    "no battery: Bald Knob, KX1ADA's Base",
    "✗ KX1ADA → KX1CHO fails",
    "off the air: Water Tower",
  ]
}

test "a volunteer who's off comes last, and has a total of their own" {
  keys = take_off("KX1KIT")
  expect lines_after(keys)
    .has("12 volunteers, 1 group, 1 cut off, 1 off the air, 1 with no contacts anyway")
  roster = people_after(keys)
  expect roster[0] == "KX1LOU Lou Ferreira 0 0 - CUT OFF"
    and roster.has("KX1ADA Ada Okafor 5 3 1 loses 1")
  expect roster.last() == "KX1KIT Kit Adeyemi 0 0 - OFF AIR"

  ada = "{keys}{enter("ada")}"
  expect lines_after(ada)
    .has("5 direct, 3 through relays, 1 cut off, 1 off the air, 1 out of reach")
  expect people_after(ada)[0] == "KX1LOU Lou Ferreira CUT OFF off the air: KX1KIT's Mobile"
  expect people_after(ada).last() == "KX1KIT Kit Adeyemi OFF AIR"

  kit = people_after("{keys}{enter("kit")}")
  expect kit.size == 10 and kit.all(row => row.contains("CUT OFF"))
}

test "one radio can go off alone, and Enter on its owner switches them all" {
  keys = take_off("ada's base")
  expect not people_after(keys).any(row => row.contains("loses") or row.contains("OFF"))
  expect people_after(keys).has("KX1ADA Ada Okafor 3 7 1")
  expect lines_after("{keys}{enter("ada")}{enter("dev")}").has("KX1ADA → KX1BEN → KX1DEV")

  expect stations_after("{keys}s{enter("KX1ADA")}").filter(row => row.contains("OFF AIR"))
    == ["KX1ADA OFF AIR", "KX1ADA's Handheld OFF AIR", "KX1ADA's Base OFF AIR"]
  expect screen_after("{keys}s{enter("KX1ADA")}\r{escape}").text == screen_after("").text
}

test "a blackout adds to what's off, and c leaves just the blackout" {
  keys = "{take_off("KX1BEN")}b"
  lines = lines_after(keys)
  expect lines[0] == "Who Can Raise Whom SOME OFF THE AIR BLACKOUT: batteries only"
  expect lines[1].starts_with("12 volunteers, 3 groups, 2 cut off, 1 off the air")
  expect people_after(keys)[..5] == [
    "KX1DEV Dev Patel 0 0 - CUT OFF",
    "KX1HAL Hal Whitaker 0 0 - CUT OFF",
    "KX1KIT Kit Adeyemi 1 0 3 loses 8",
    "KX1LOU Lou Ferreira 1 0 3 loses 8",
    "KX1ADA Ada Okafor 2 0 1 loses 7",
  ]
  expect screen_after("{keys}sc{escape}").text == screen_after("b").text
}

test "someone whose only contact is off is cut off, though they count nobody as lost" {
  files = files_from(
    "KA,,HT,144-148,,,,,yes\nKB,,HT,144-148,,,,,yes",
    "",
    ",KA,,KB,,146.52,,yes\n,KB,,KA,,146.52,,yes",
  )
  expect stations_after("s", files) == ["KA 1 KB", "KB 1 KA"]
  expect stations_after("s\r", files) == ["KA OFF AIR", "KB 0"]
  expect lines_after("s\r{escape}", files)[3..5] == ["KB 0 0 - CUT OFF", "KA 0 0 - OFF AIR"]
}

test "the rows move only when the page opens or the power changes" {
  expect stations_after("s\r/kx1{escape}jj")[0] == "Bald Knob OFF AIR"
  expect stations_after(each("s\r{escape}s", "s\rb", "s\rbb")).last() == "Bald Knob OFF AIR"
  expect stations_after("s\r{escape}sc").last() == "Bald Knob 4 KX1DEV, KX1HAL, KX1KIT, KX1LOU"
}

test "the cursor stays on its row, and on the roster's person" {
  expect screen_after("jjs").selected().starts_with("Bald Knob")
  expect screen_after("sj{each("\r", "\rc", "b", "/{escape}")}").selected().contains("KX1ADA ")
  expect screen_after("s{enter("KX1KIT")}").selected().contains("KX1KIT OFF AIR")
  expect screen_after("jjsjjjj\r{each(escape, left)}").selected().contains("KX1CHO")
}

test "s is only a key of the roster, and c of the page" {
  expect lines_after("").last() == "enter pick / find s stations b blackout q quit"
  expect lines_after("/s").has("Find: s") and lines_after("\rs") == lines_after("\r")
  expect lines_after("{take_off("knob")}c") == lines_after(take_off("knob"))
}

test "the right arrow doesn't switch a row" { expect screen_after("s{right}") == screen_after("s") }

test "a repeater is listed and switched even if there are no volunteers" {
  files = files_from(repeaters: "Hill,146.34,146.94,,,no")
  expect stations_after("s", files) == ["Hill 0"]
    and stations_after("s\r", files) == ["Hill OFF AIR"]
  expect lines_after("s\r{escape}", files)[1]
    == "0 volunteers, 0 groups, 0 cut off, 0 with no contacts anyway"
}

test "an empty network has no stations to switch" {
  expect lines_after("sj\rcb", files_from()).has("Nobody. Add a row to radios.csv for each radio.")
}

test "what's off the air doesn't change the page of warnings" {
  var files = example_files()
  files.tests += "2026-12-01,KX1KIT,,KX1LOU,,146580,,no,\n"
  keys = "{take_off("KX1KIT")}w{each("", "s", "c")}"
  expect screen_after(keys, files).text == screen_after("w", files).text
}

test "at 60 by 9, the cursor's row and both notices are on the page" {
  screen = screen_after("s\rb{each("", "/")}", size: (60, 9))
  expect screen.text.contains("SOME OFF THE AIR")
    and screen.text.contains("BLACKOUT: batteries only")
  expect screen.highlighted.contains("Bald Knob")
}
