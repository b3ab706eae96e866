// Returns the rows that were read, and then the mistakes.
fn read(text: Str) -> List<Text> {
  sheet = Sheet("x.csv", text, ["call", "battery"])
  var lines = List<Text>(), problems = List<Problem>()
  for record in sheet.records {
    {
      row = sheet.row(record)
      lines.push("{row.required_text("call")}={row.is_yes("battery")}")
    } catch e {
      problems.push(Problem { file: "x.csv", line: record.line, message: e.message })
    }
  }

  if sheet.mistake is some(mistake) { problems.push(mistake) }
  lines + problems.map(problem => problem.text())
}

test "a spreadsheet's export is read, whatever the order and case of its columns" {
  export = "\u{feff}Battery, Call ,notes,,\r\nYes, K1A ,\"one,\ntwo\",,\r\n,,,,\r\n\r\nn,K2B,,,\r\n"
  expect read(export) == ["K1A=true", "K2B=false"]
}

test "every bad row is reported with its line" {
  expect read("call,battery\nK1A,maybe\n\n,yes\nK3C\nK4D,yes,\nK5E,no\n") == [
    "K5E=false",
    `x.csv line 2: "battery" should be yes or no, not "maybe"`,
    `x.csv line 4: "call" is blank`,
    "x.csv line 5: expected 2 cells, but found 1",
    "x.csv line 6: expected 2 cells, but found 3",
  ]
}

test "a missing or repeated heading is a mistake" {
  expect read("") == ["x.csv line 1: these headings are missing: call, battery"]
  expect read("call,batery\nK1A,yes") == ["x.csv line 1: these headings are missing: battery"]
  expect read("call,battery,Call") == [`x.csv line 1: two columns are headed "call"`]
}

test "a quote that isn't closed is reported" {
  expect read("call,battery\n\"K1A,yes\n") == ["x.csv line 2: a quote isn't closed"]
}

test "no text makes the reader panic" (rows: Text) { _ = read("call,battery\n{rows}") }

test "ditto marks can't hide a row inside another's cell" {
  hidden = "x.csv line 2: a quote here and one on line 3 join those lines into one row"
  expect read("call,battery,notes\nK1A,yes,\"\nK2B,no,\"\nK3C,no,\n") == ["K3C=false", hidden]
  expect read("call,notes,battery\r\nK1A,\",yes\r\nK2B,\",no\r\n") == [hidden]
  expect read("notes,call,battery\n\",K1A,yes\n\",K2B,no\n") == [hidden]
  expect read("call,battery,notes\nK1A,yes,\"up 20 ft\nK2B,no,\nK3C,no,whip is 19\"\n")
    == ["x.csv line 2: a quote here and one on line 4 join those lines into one row"]
}

test "ditto marks are a mistake even if their rows have nothing else" {
  expect read("call,battery,notes\n{each("", ",,")}\"\n\"\nK3C,no,\n")
    == ["K3C=false", "x.csv line 2: a quote here and one on line 3 join those lines into one row"]
}

test "the closing quote's line counts the lines of every earlier cell in its row" {
  (earlier, lines) = each(("one\ntwo", 2), ("one\r\ntwo\r\n", 3))
  stray = each("", "up 20 ft")
  expect read("call,site,battery,notes\nK1A,\"{earlier}\",yes,\"{stray}\nK2B,,no,\"\n")
    == ["x.csv line 2: a quote here and one on line {2 + lines} join those lines into one row"]
}

test "a note may have several lines, and too few commas for a row" {
  expect read("call,battery,notes\nK1A,yes,\"red, old, heavy\nwet, cold\"\n") == ["K1A=true"]
}

test "a quote that isn't closed in the headings is reported" {
  expect read("call,\"battery\nK1A,yes\n") == ["x.csv line 1: a quote isn't closed"]
}
