// Browses a network that's both as dense and as long as it can be. A thousand volunteers share one
// repeater, and when that loses power they're left in a single line. Each also has a test that's
// mistyped.
import io
import ./driver

const volunteers = 1000

fn call(number: Int) -> Text { "K{number.zero_pad(4)}" }

fn both_ways(a: Str, b: Str, frequency: Str) -> Text {
  ",{a},,{b},,{frequency},,yes\n,{b},,{a},,{frequency},,yes\n"
}

fn main() {
  var radios = "call,name,radio,transmits,receives,modes,sends tones,needs tone,battery\n"
  var tests = "date,from,from radio,to,to radio,frequency,mode,heard\n"
  for number in 1..=volunteers {
    radios += "{call(number)},,Mobile,144-148,,FM,CTCSS,,yes\n"
    tests += both_ways(call(number), "Knob", "")
    if number > 1 { tests += both_ways(call(number - 1), call(number), "146.52") }
  }

  for number in 1..=volunteers {
    tests += ",{call(number)},,{call(number % volunteers + 1)},,146520,,no\n"
  }

  io.make_folders("net")
  io.save("net/radios.csv", radios)
  io.save("net/tests.csv", tests)
  io.save(
    "net/repeaters.csv",
    "repeater,input,output,needs tone,sends tone,battery\nKnob,146.34,146.94,100.0,,no\n",
  )

  end = "\x1b[F"
  driver.play([
    ("", "volunteers, 1 group"),
    ("w", "line 4001: K0002's Mobile can't transmit on 146520.000"),
    (end, "line 4999: K1000's Mobile"),
    ("\x1b", "Roster"),
    ("\r", "999 direct, 0 through relays"),
    ("b", "1 direct, 998 through relays"),
    (end, "998 relays"),
    ("\r", "K0001 → K0002 → K0003"),
    (end, "Step 999 of 999"),
  ])
}
