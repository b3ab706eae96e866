// Times the keys where every relay is a choice. A thousand volunteers stand in pairs, and each can
// talk to both of the next pair. Only the second of each pair has a battery.
import io
import ./driver

const pairs = 500

fn call(pair: Int, side: Str) -> Text { "K{pair.zero_pad(3)}{side}" }

fn both_ways(a: Str, b: Str) -> Text { ",{a},,{b},,146.52,,yes\n,{b},,{a},,146.52,,yes\n" }

fn main() {
  var radios = "call,name,radio,transmits,receives,modes,sends tones,needs tone,battery\n"
  var tests = "date,from,from radio,to,to radio,frequency,mode,heard\n"
  for pair in 1..=pairs {
    for (side, battery) in [("A", "no"), ("B", "yes")] {
      radios += "{call(pair, side)},,Mobile,144-148,,FM,,,{battery}\n"
      if pair == 1 { continue }
      for earlier in ["A", "B"] {
        tests += both_ways(call(pair - 1, earlier), call(pair, side))
      }
    }
  }

  io.make_folders("net")
  io.save("net/radios.csv", radios)
  io.save("net/repeaters.csv", "repeater,input,output,needs tone,sends tone,battery\n")
  io.save("net/tests.csv", tests)

  end = "\x1b[F"
  driver.play(
    steps: [
      ("", "volunteers, 1 group"),
      ("j\r", "Who can K001B raise?"),
      (end, "498 relays"),
      ("\r", "K001B → K002B → K003B"),
      (end, "Step 499 of 499"),
      ("\x1b[Dk\r", "K001B → K002A → K003A"),
      ("b", "Cut off in a blackout"),
    ],
    limit: 1s,
  )
}
