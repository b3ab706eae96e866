// Times the page of stations with a region's whole directory of repeaters pasted in. 200 volunteers
// have two radios each and share three repeaters, and no test names the other 500.
import ./driver { end }
import ./folder { sharing_three_repeaters, two_hundred_calls }

fn main() {
  var files = sharing_three_repeaters(two_hundred_calls(), tone: "", battery: "yes")
  for number in 1..=500 {
    digits = number.zero_pad(3)
    files.add_repeater("Unused {digits}", "449.{digits}", "444.{digits}", tone: "", battery: "yes")
  }

  files.save()
  driver.play(
    steps: [
      ("", "200 volunteers, 1 group"),
      ("s", "Hill 3"),
      ("\r", "OFF AIR"),
      (end, "Unused 500            0"),
      ("\r", "Unused 500      OFF AIR"),
      ("b", "BLACKOUT"),
      ("c", "Unused 500            0"),
    ],
    limit: 1s,
  )
}
