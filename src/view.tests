// A Session runs the view with no terminal.
import ./fixtures
import ./load { Loaded }
import ./sheet

const down = "\x1b[B"

fn example_app() -> App {
  App.new(Loaded { network: fixtures.example(), warnings: [] })
}

fn render(edit session: ui.Session, edit state: App) -> tui.Frame {
  session.render((edit provider) => with ui.View = edit provider { show(edit state) })
}

fn frame_after(keys: Str, take start: App = example_app()) -> tui.Frame {
  var state = start, session = ui.Session.new((80, 24))
  session.send_keys(keys, uses_alt: false)
  render(edit session, edit state)
}

// Returns the screen's lines without their borders, and with one space between words.
fn lines_after(keys: Str, take start: App = example_app()) -> List<Text> {
  frame_after(keys, start)
    .text()
    .replace("│", " ")
    .lines()
    .map(line => line.words().list().join(" "))
}

fn selected_after(keys: Str) -> Text {
  Text(ui.highlighted_text(frame_after(keys)).words().first() else "")
}

test "the roster counts everyone's contacts" {
  lines = lines_after("")
  expect lines.has("12 volunteers, 1 group, 1 with no contacts")
  expect lines.has("KX1ADA Ada Okafor 6 4 1") and lines.has("KX1JO Jo Tanaka 0 0 - no contacts")
}

test "the arrows, j and k move through the roster, and stop at its ends" {
  expect selected_after(each("", "k", "jk")) == "KX1ADA"
  expect selected_after(each("j", down)) == "KX1BEN" and selected_after("j".repeat(20)) == "KX1LOU"
}

test "the selected volunteer's radios are shown" {
  expect lines_after("jjjj").has("Truck: battery, 144-148 MHz FM, sends CTCSS, needs 123.0 Hz")
}

test "a warning from loading is shown" {
  warning = sheet.Problem { file: "tests.csv", line: 2, message: "odd" }
  start = App.new(Loaded { network: fixtures.example(), warnings: [warning, warning] })
  expect lines_after("", start).has("tests.csv line 2: odd (and 1 more)")
}
