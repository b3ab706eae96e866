// Times the page of stations with a region's whole directory of repeaters pasted in. 200 volunteers
// have two radios each and share three repeaters, and no test names the other 500.
import io
import ./driver

const volunteers = 200
const used = 3
const unused = 500

fn main() {
  var radios = "call,name,radio,transmits,receives,modes,sends tones,needs tone,battery\n"
  var hills = "repeater,input,output,needs tone,sends tone,battery\n"
  var tests = "date,from,from radio,to,to radio,frequency,mode,heard\n"
  for hill in 1..=used { hills += "Hill {hill},146.1{hill},146.7{hill},,,yes\n" }
  for number in 1..=unused {
    digits = number.zero_pad(3)
    hills += "Unused {digits},449.{digits},444.{digits},,,yes\n"
  }

  for number in 1..=volunteers {
    call = "K{number.zero_pad(3)}"
    for (radio, battery) in [("Base", "no"), ("Handheld", "yes")] {
      radios += "{call},,{radio},144-148,,FM,,,{battery}\n"
      for hill in 1..=used {
        tests += ",{call},{radio},Hill {hill},,,,yes\n,Hill {hill},,{call},{radio},,,yes\n"
      }
    }
  }

  io.make_folders("net")
  io.save("net/radios.csv", radios)
  io.save("net/repeaters.csv", hills)
  io.save("net/tests.csv", tests)

  end = "\x1b[F"
  driver.play(
    steps: [
      ("", "200 volunteers, 1 group"),
      ("s", "Hill 3"),
      ("\r", "OFF AIR"),
      (end, "Unused 500            0"),
      ("\r", "Unused 500      OFF AIR"),
      ("b", "BLACKOUT"),
      ("c", "Unused 500            0"),
    ],
    limit: 1s,
  )
}
