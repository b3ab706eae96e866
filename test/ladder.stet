// Times the keys where every relay is a choice. A thousand volunteers stand in pairs, and each can
// talk to both of the next pair. Only the second of each pair has a battery.
import ./driver { end }
import ./folder { End, Folder }

const pairs = 500

fn volunteer(pair: Int, side: Str) -> End { End { name: "K{pair.zero_pad(3)}{side}" } }

fn main() {
  var files = Folder()
  for pair in 1..=pairs {
    for (side, battery) in [("A", "no"), ("B", "yes")] {
      files.add_radio(volunteer(pair, side).name, "Mobile", battery)
      if pair == 1 { continue }
      for earlier in ["A", "B"] {
        files.pass_both_ways(volunteer(pair - 1, earlier), volunteer(pair, side), "146.52")
      }
    }
  }

  files.save()
  driver.play(
    steps: [
      ("", "volunteers, 1 group"),
      ("j\r", "Who can K001B raise?"),
      (end, "498 relays"),
      ("\r", "K001B → K002B → K003B"),
      (end, "Step 499 of 499"),
      ("\x1b[Dk\r", "K001B → K002A → K003A"),
      ("b", "Cut off in a blackout"),
    ],
    limit: 1s,
  )
}
