// These tests run the real main on a fake terminal. Time is simulated, so waiting takes no time.
import sockets { FakeSignals }
import system { FakeDisk, FakeEnv, FakeLog, FakeStdin, FakeStdout }
import unix { FakeStderr, FakeTerminal }
import extra/tui
import ./browser { down, escape, left }
import ./fixtures

fn example_disk() -> FakeDisk {
  var disk = FakeDisk.new()
  files = fixtures.example_files()
  disk.files["net/radios.csv"] = copy files.radios.bytes
  disk.files["net/repeaters.csv"] = copy files.repeaters.bytes
  disk.files["net/tests.csv"] = copy files.tests.bytes
  disk
}

with Env = FakeEnv { vars: Map(), arguments: ["net"] },
  Fs, Disk = example_disk(),
  Stderr = FakeStderr.new(),
  Log = FakeLog.new(),
  Signals = FakeSignals.new(),
  Stdin = FakeStdin { input: [], stays_open: true },
  Stdout, Console = FakeStdout.new(),
  Terminal = FakeTerminal.new()

test "q quits, and the terminal is put back" {
  // If the q were lost, the program would rightly keep running.
  run_as_written()
  Stdin.after(1s, "j")
  Stdin.after(2s, "q")
  expect main() == 0 and Terminal.mode is :normal
  expect Stdout.out.contains("KX1ADA")
}

test "Esc and a key that follows it at once are two keys" {
  run_as_written()
  Stdin.after(1s, "\r")
  Stdin.after(2s, "{escape}q")
  Stdin.after(3s, "\x03")
  expect main() == 0
}

// Types the keys with `gap` between them, and returns the screen as it was before Ctrl-C.
fn terminal_after(keys: [Str], gap: Duration) -> Text {
  start = Stdout.out.size
  for at, key in keys { Stdin.after(1s + gap * at, key) }
  Stdin.after(1h, "\x03")
  expect main() == 130

  (drawn, some(_)) = Stdout.out[start..].cut_bytes("\x1b[?1049l") else panic("it left the screen")
  var screen = tui.Pane.new(80, 24, 0)
  _ = screen.push(drawn)
  screen.frame(0).text()
}

test "any two keys do the same however quickly they're typed" {
  run_as_written()
  all: [Str] = ["\r", escape, down, left, "j", "k", "b", "o", "p", "/"]
  keys = ["\r", all[each(0..all.size)], all[each(0..all.size)]]
  slowly = terminal_after(keys, 1s)
  expect slowly.contains("╭") and terminal_after(keys, 1ms) == slowly
}

test "on the page of stations, any two keys do the same however quickly they're typed" {
  run_as_written()
  all: [Str] = ["\r", escape, down, "j", "b", "c", "s", "/"]
  keys = ["s", all[each(0..all.size)], all[each(0..all.size)]]
  slowly = terminal_after(keys, 1s)
  expect slowly.contains("╭") and terminal_after(keys, 1ms) == slowly
}

test "q quits from the page of stations, and no file has changed" {
  run_as_written()
  Stdin.after(1s, "s\r")
  Stdin.after(2s, "q")
  Stdin.after(3s, "\x03")
  expect main() == 0 and Stdout.out.contains("OFF AIR") and Fs.files == example_disk().files
}

test "the clock decides which tests are in the future" {
  run_as_written()
  (tomorrow, day_after) = (time.date(Clock.now() + 24h), time.date(Clock.now() + 48h))
  Fs.files["net/tests.csv"] = concat([
    "date,from,from radio,to,to radio,frequency,mode,heard\n",
    "{tomorrow},KX1JO,,Bald Knob,,,,yes\n",
    "{day_after},KX1JO,,Bald Knob,,,,yes\n",
  ])
  expect terminal_after([], 1s).contains("tests.csv line 3: {day_after} is in the future")
}

test "q quits from the page of warnings" {
  run_as_written()
  Fs.files["net/tests.csv"].extend("2999-01-01,KX1JO,,Bald Knob,,,,yes,\n")
  Stdin.after(1s, "w")
  Stdin.after(2s, "q")
  Stdin.after(3s, "\x03")
  expect main() == 0 and Stdout.out.contains("Warnings")
}

test "Ctrl-C isn't a success" {
  run_as_written()
  Stdin.after(1s, "\x03")
  expect main() == 130
}

test "the terminal is put back after SIGTERM" {
  run_as_written()  // If the signal were lost, the program would rightly keep running.
  Signals.after(1s, :term)
  _ = main()
  expect Terminal.mode is :normal and Signals.exit_signal == :term
}

test "the program says so if there's no terminal" {
  Terminal.attached = false
  expect main() == 1 and Log.lines.any(line => line.contains("can't use the terminal"))
}

test "a missing file is named" {
  _ = Fs.files.swap_remove("net/tests.csv")
  expect main() == 1 and Stdout.out.is_empty()
  expect Stderr.bytes.utf8() == "raise: net/tests.csv: no such file or folder\n"
}

test "every bad row is printed, and nothing is shown from the rest" {
  Fs.files["net/repeaters.csv"].extend("Ridge,147.6,147.6,,,no\nMill,,147,,,no\n")
  expect main() == 1 and Stdout.out.is_empty()
  expect Stderr.bytes.utf8() == """
    raise: repeaters.csv line 4: a repeater's input and output have to differ
    raise: repeaters.csv line 5: "input" is blank

    """
}

test "a row that isn't UTF-8 is reported with its line" {
  jose = concat(["KX1Z,Jos", [0xe9], ",Base,144-148,,,,,yes\n"])
  Fs.files["net/radios.csv"].extend(jose + jose)
  expect main() == 1 and Stdout.out.is_empty()
  expect Stderr.bytes.utf8() == """
    raise: radios.csv line 16: it isn't UTF-8 text
    raise: radios.csv line 17: it isn't UTF-8 text

    """
}

test "a control character in a bad cell isn't sent to the terminal" {
  files = fixtures.files_from("KA,,HT,144-148,,,,,{escape}[2Jyes")
  Fs.files["net/radios.csv"] = copy files.radios.bytes
  expect main() == 1 and Stdout.out.is_empty()
  expect Stderr.bytes.utf8()
    == "raise: radios.csv line 2: \"battery\" should be yes or no, not \"\u{fffd}[2Jyes\"\n"
}
