// Builds the files of a large network, for a script to open.
import io

pub type Folder {
  radios: Text = "call,name,radio,transmits,receives,modes,sends tones,needs tone,battery\n",
  repeaters: Text = "repeater,input,output,needs tone,sends tone,battery\n",
  tests: Text = "date,from,from radio,to,to radio,frequency,mode,heard\n",
}

// One end of a range test. The radio is blank for a repeater, or for someone who has just one.
pub data End { name: Text, radio: Text = "" }

pub fn Folder.new() -> Folder { Folder {} }

// Every radio is FM on 144-148, and can send any CTCSS tone.
pub fn Folder.add_radio(edit self, call: Str, radio: Str, battery: Str) {
  @radios += "{call},,{radio},144-148,,FM,CTCSS,,{battery}\n"
}

pub fn Folder.add_repeater(edit self, name: Str, input: Str, output: Str, tone: Str, battery: Str) {
  @repeaters += "{name},{input},{output},{tone},,{battery}\n"
}

pub fn Folder.add_test(edit self, from: End, to: End, frequency: Str, heard: Str) {
  @tests += ",{from.name},{from.radio},{to.name},{to.radio},{frequency},,{heard}\n"
}

// A test with a repeater needs no frequency.
pub fn Folder.pass_both_ways(edit self, a: End, b: End, frequency: Str = "") {
  @add_test(a, b, frequency, heard: "yes")
  @add_test(b, a, frequency, heard: "yes")
}

// Saves it as net, which is the folder that the driver opens.
pub fn Folder.save(self) {
  io.make_folders("net")
  io.save("net/radios.csv", @radios)
  io.save("net/repeaters.csv", @repeaters)
  io.save("net/tests.csv", @tests)
}

// K001 to K200. NOTES.md promises that each key answers within a second with this many.
pub fn two_hundred_calls() -> List<Text> { List.filled_by(200, at => "K{(at + 1).zero_pad(3)}") }

// Everyone has a Base with no battery and a Handheld with one, and both work through each of Hill 1
// to Hill 3. `tone` and `battery` are those of the repeaters.
pub fn sharing_three_repeaters(calls: [Text], tone: Str, battery: Str) -> Folder {
  var files = Folder()
  for call in calls {
    files.add_radio(call, "Base", battery: "no")
    files.add_radio(call, "Handheld", battery: "yes")
  }

  for number in 1..=3 {
    hill = "Hill {number}"
    files.add_repeater(hill, "146.1{number}", "146.7{number}", tone, battery)
    for call in calls {
      for radio in ["Base", "Handheld"] {
        files.pass_both_ways(End { name: call, radio }, End { name: hill })
      }
    }
  }

  files
}
