// Times the keys of a roll call. 200 volunteers have two radios each, and share three repeaters.
// When those lose power, they're left in a single line, where nearly everyone is a weak point.
import io
import ./driver

const volunteers = 200
const repeaters = 3

fn call(number: Int) -> Text { "K{number.zero_pad(3)}" }

// `a` and `b` each hold two cells, a name and a radio.
fn both_ways(a: Str, b: Str, frequency: Str) -> Text {
  ",{a},{b},{frequency},,yes\n,{b},{a},{frequency},,yes\n"
}

fn main() {
  var radios = "call,name,radio,transmits,receives,modes,sends tones,needs tone,battery\n"
  var hills = "repeater,input,output,needs tone,sends tone,battery\n"
  var tests = "date,from,from radio,to,to radio,frequency,mode,heard\n"
  for hill in 1..=repeaters { hills += "Hill {hill},146.1{hill},146.7{hill},100.0,,no\n" }
  for number in 1..=volunteers {
    for (radio, battery) in [("Base", "no"), ("Handheld", "yes")] {
      radios += "{call(number)},,{radio},144-148,,FM,CTCSS,,{battery}\n"
      for hill in 1..=repeaters {
        tests += both_ways("{call(number)},{radio}", "Hill {hill},", "")
      }
    }

    if number > 1 {
      tests += both_ways("{call(number - 1)},Handheld", "{call(number)},Handheld", "146.52")
    }
  }

  io.make_folders("net")
  io.save("net/radios.csv", radios)
  io.save("net/repeaters.csv", hills)
  io.save("net/tests.csv", tests)

  home = "\x1b[H"
  driver.play(
    steps: [
      ("", "200 volunteers, 1 group"),
      ("s", "Hill 3"),
      ("\r", "OFF AIR"),
      ("b", "BLACKOUT"),
      (home, "100 K001, K002"),
      ("\r", " 1 K101"),  // With K100's Handheld off, K101 has only K102.
      ("c", "100 K001, K002"),
      ("\r", " 1 K101"),
      ("\x1b", "2 groups, 1 cut off"),
      ("b", "1 group, 0 cut off"),
      ("\r", "199 direct"),
    ],
    limit: 1s,
  )
}
