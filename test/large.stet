// Browses a network that's both as dense and as long as it can be. A thousand volunteers share one
// repeater, and when that loses power they're left in a single line. Each also has a test that's
// mistyped.
import ./driver { end }
import ./folder { End, Folder }

const volunteers = 1000

fn volunteer(number: Int) -> End { End { name: "K{number.zero_pad(4)}" } }

fn main() {
  var files = Folder()
  files.add_repeater("Knob", "146.34", "146.94", tone: "100.0", battery: "no")
  for number in 1..=volunteers {
    files.add_radio(volunteer(number).name, "Mobile", battery: "yes")
    files.pass_both_ways(volunteer(number), End { name: "Knob" })
    if number > 1 {
      files.pass_both_ways(volunteer(number - 1), volunteer(number), "146.52")
    }
  }

  for number in 1..=volunteers {
    files.add_test(volunteer(number), volunteer(number % volunteers + 1), "146520", heard: "no")
  }

  files.save()
  driver.play([
    ("", "volunteers, 1 group"),
    ("w", "line 4001: K0002's Mobile can't transmit on 146520.000"),
    (end, "line 4999: K1000's Mobile"),
    ("\x1b", "Roster"),
    ("\r", "999 direct, 0 through relays"),
    ("b", "1 direct, 998 through relays"),
    (end, "998 relays"),
    ("\r", "K0001 → K0002 → K0003"),
    (end, "Step 999 of 999"),
  ])
}
