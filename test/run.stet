// Browses the example in the built program.
import io
import ./driver

const example = embed "../example/"

fn main() {
  io.make_folders("net")
  for (name, contents) in example { io.save("net/{name}", contents) }

  driver.play([
    ("", "12 volunteers"),
    ("j", "Mobile: battery"),
    ("\r", "Who can KX1BEN Ben Ruiz raise?"),
    ("\r", "Direct: 146.520 FM simplex"),
    ("b", "BLACKOUT"),
  ])
}
