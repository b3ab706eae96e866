// Times the keys of a roll call. 200 volunteers have two radios each, and share three repeaters.
// When those lose power, they're left in a single line, where nearly everyone is a weak point.
import ./driver { home }
import ./folder { End, sharing_three_repeaters, two_hundred_calls }

fn main() {
  calls = two_hundred_calls()
  var files = sharing_three_repeaters(calls, tone: "100.0", battery: "no")
  handhelds = calls.map(call => End { name: call, radio: "Handheld" })
  for at in 1..handhelds.size {
    files.pass_both_ways(handhelds[at - 1], handhelds[at], "146.52")
  }

  files.save()
  driver.play(
    steps: [
      ("", "200 volunteers, 1 group"),
      ("s", "Hill 3"),
      ("\r", "OFF AIR"),
      ("b", "BLACKOUT"),
      (home, "100 K001, K002"),
      ("\r", " 1 K101"),  // With K100's Handheld off, K101 has only K102.
      ("c", "100 K001, K002"),
      ("\r", " 1 K101"),
      ("\x1b", "2 groups, 1 cut off"),
      ("b", "1 group, 0 cut off"),
      ("\r", "199 direct"),
    ],
    limit: 1s,
  )
}
