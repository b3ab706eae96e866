// Runs the view with no terminal, so that a test can press keys and read the screen.
import extra/term_ui as ui
import ./app { App }
import ./fixtures { example_files, loaded_from }
import ./load { Files, Loaded }
import ./view

pub const escape = "\x1b"
pub const backspace = "\x7f"
pub const up = "\x1b[A"
pub const down = "\x1b[B"
pub const right = "\x1b[C"
pub const left = "\x1b[D"
pub const home = "\x1b[H"
pub const end = "\x1b[F"
pub const page_down = "\x1b[6~"

// The keys that search a list for a name, and press Enter on it.
pub fn enter(name: Str) -> Text { "/{name}\r" }

// The keys that pick one volunteer from the roster, and open another.
pub fn open(from: Str, to: Str) -> Text { enter(from) + enter(to) }

// The keys that take a row off the air from the roster, and go back there.
pub fn take_off(name: Str) -> Text { "s{enter(name)}{escape}" }

// Columns and rows.
pub type TerminalSize = (Int, Int)

const usual_size: TerminalSize = (80, 24)

pub data Browser { state: App, session: ui.Session }

pub fn Browser.new(take loaded: Loaded, size: TerminalSize = usual_size) -> Browser {
  Browser { state: App.new(loaded), session: ui.Session.new(size) }
}

pub fn Browser.press(edit self, keys: Str) -> Screen {
  @session.send_keys(keys, uses_alt: false)
  edit state = @state
  frame = @session.render((edit provider) => with ui.View = edit provider { view.show(edit state) })
  Screen { text: frame.text(), highlighted: ui.highlighted_text(frame) }
}

// `highlighted` has what's in reverse video, which is the cursor's row and any notices in the
// title.
pub data Screen { text: Text, highlighted: Text }

// The lines that have words, without borders or scrollbars, and with one space between words. The
// first is the title, and the last has the keys.
pub fn Screen.lines(self) -> List<Text> {
  @text.lines()
    .filter(line => not line.contains("─"))
    .map(line => tidy(line))
    .filter(line => not line.is_empty())
}

// The lines inside the border of a contact's page, with the blank ones kept.
pub fn Screen.page(self) -> List<Text> {
  @text.lines().filter(line => line.starts_with("│")).map(line => tidy(line))
}

// What's highlighted, with one space between words.
pub fn Screen.selected(self) -> Text { tidy(@highlighted) }

fn tidy(line: Str) -> Text {
  line.replace("│", " ").replace("┃", " ").words().list().join(" ")
}

// Starts the program afresh, and presses the keys.
pub fn screen_after(
  keys: Str,
  files: Files = example_files(),
  size: TerminalSize = usual_size,
) -> Screen {
  var browser = Browser(loaded_from(files), size)
  browser.press(keys)
}

pub fn lines_after(keys: Str, files: Files = example_files()) -> List<Text> {
  screen_after(keys, files).lines()
}

// The lines that begin with one of the example's call signs.
pub fn people_after(keys: Str) -> List<Text> {
  lines_after(keys).filter(line => line.starts_with("KX1"))
}

// The first of the example's call signs in the cursor's row.
pub fn selected_call_after(keys: Str) -> Text {
  Text(screen_after(keys).highlighted.words().first_where(word => word.starts_with("KX1")) else "")
}

// The rows of the page of stations, which lie between its headings and its keys.
pub fn stations_after(keys: Str, files: Files = example_files()) -> List<Text> {
  lines = lines_after(keys, files)
  headings = lines.find("Station Strands Who") else panic("the page isn't open: {lines}")
  copy lines[headings + 1..lines.size - 1]
}
