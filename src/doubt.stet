// Range tests that are loaded, but that the coordinator should look at again.
import time { Date }
import ./lack { Lack, mode_lack, receive_lack, transmit_lack }
import ./network { Network, Path, Radio, RangeTest, Repeater, RepeaterId }

// `line` is in tests.csv.
pub data Warning { line: Int, doubt: Doubt }

pub type Doubt = in_future(Date) | impossible(Lack) | on_repeater(RepeaterChannel)

pub type RepeaterChannel = output(RepeaterId) | input(RepeaterId)

// There's one warning for each test that couldn't have been made, and one for each that may have
// gone through a repeater. No other test has either.
pub spec fn warns_of_the_doubtful(net: Network, warnings: [Warning]) -> Bool {
  warnings.count(warning => warning.doubt is :impossible(_))
      == net.tests.count(tried => not could_be_tested(net.radios, tried.path))
    and warnings.count(warning => warning.doubt is :on_repeater(_))
      == net.tests.count(tried => is_simplex_on_repeater(net.repeaters, tried.path))
}

// Returns the warnings of all the network's tests, in order. `lines` has the line of each test.
pub fn warnings(net: Network, lines: [Int], today: Date) -> List<Warning> {
  require lines.size == net.tests.size

  claim warns_of_the_doubtful(net, result)
  claim result
    == range_list(0, lines.size).flat_map(at => warnings_of(net, net.tests[at], lines[at], today))

  var found = List<Warning>()
  for at, tried in net.tests { found += warnings_of(net, tried, lines[at], today) }
  found
}

fn warnings_of(net: Network, tried: RangeTest, line: Int, today: Date) -> List<Warning> {
  claim every warning in result { warning.line == line }

  // A test gets one warning that it's impossible if it is, and otherwise none. The same goes for
  // being on a repeater's frequency.
  claim result.count(warning => warning.doubt is :impossible(_))
    == Int(not could_be_tested(net.radios, tried.path))
  claim result.count(warning => warning.doubt is :on_repeater(_))
    == Int(is_simplex_on_repeater(net.repeaters, tried.path))

  var found = List<Warning>()
  if future_date(tried, today) is some(day) { found.push(Warning { line, doubt: :in_future(day) }) }

  // This is probably a typo, but there's no telling what was meant, so the test counts as written.
  if first_lack(net, tried.path) is some(missing) {
    found.push(Warning { line, doubt: :impossible(missing) })
  }

  // People do use simplex on a repeater's frequency, so this test counts as written too.
  if repeater_channel(net, tried.path) is some(channel) {
    found.push(Warning { line, doubt: :on_repeater(channel) })
  }

  found
}

// A mistyped year would outrank every real failure, so such a test counts as undated. It isn't
// refused, since a laptop's clock may be wrong after a power cut.
pub fn drop_future_dates(edit tests: [RangeTest], today: Date) {
  claim every at, written in old tests {
    tests[at]
      == if future_date(written, today) is none {
        written
      } else {
        RangeTest { ..written, date: none }
      }
  }

  for edit tried in tests {
    if future_date(tried, today) is not none { tried.date = none }
  }
}

// A test's date, if it's after tomorrow. The day's grace is for time zones.
fn future_date(tried: RangeTest, today: Date) -> Date? {
  day = try tried.date
  if time.days_between(today, day) > 1 { day } else { none }
}

// Tones and batteries play no part. A repeater's end needs no check, since a test takes its
// frequency and mode from the repeater.
pub spec fn could_be_tested(radios: [Radio], path: Path) -> Bool {
  (if path.from is :radio(id) {
    radios.get(Int(id)) is some(sender)
      and sender.modes.has(path.mode)
      and any band in sender.transmits { band.low <= path.frequency <= band.high }
  })
    and (if path.to is :radio(id) {
      radios.get(Int(id)) is some(listener)
        and listener.modes.has(path.mode)
        and any band in listener.receives { band.low <= path.frequency <= band.high }
    })
}

// Why the radios couldn't have tested a path, or none if they could. It takes one end at a time,
// since either may be a repeater. The reason for a channel has another order (`Leg.first_lack`),
// and the user sees both, so they can't be merged.
fn first_lack(net: Network, path: Path) -> Lack? {
  claim (result is none) == could_be_tested(net.radios, path)

  Path { from, to, frequency, mode } = path
  if from is :radio(sender) {
    missing = mode_lack(net, sender, mode) else transmit_lack(net, sender, frequency)
    if missing is not none { return missing }
  }

  :radio(listener) = to else return none
  mode_lack(net, listener, mode) else receive_lack(net, listener, frequency)
}

// Such a test may have gone through the repeater, though it's written from person to person.
spec fn is_simplex_on_repeater(repeaters: [Repeater], path: Path) -> Bool {
  path.from is :radio(_) and path.to is :radio(_) and path.mode is :fm and any each in repeaters {
    each.output == path.frequency or each.input == path.frequency
  }
}

// The first repeater's channel that an FM test between two people is on, if there is one.
fn repeater_channel(net: Network, path: Path) -> RepeaterChannel? {
  claim (result is not none) == is_simplex_on_repeater(net.repeaters, path)

  Path { from: :radio(_), to: :radio(_), frequency, mode: :fm } = path else return none
  for at, repeater in net.repeaters {
    if repeater.output == frequency { return :output(RepeaterId.at(net.repeaters, at)) }
    if repeater.input == frequency { return :input(RepeaterId.at(net.repeaters, at)) }
  }

  none
}
