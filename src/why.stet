// Explains why two volunteers can't talk directly, so that the coordinator knows what to test or
// mend.
import ./coverage { Channel, Conditions, Coverage, Leg, Obstacle, tune }
import ./network { Network, Path, Person, RadioId, RepeaterId }
import ./report { Line }
import ./words { station }

pub fn no_direct_contact(
  air: Coverage,
  conditions: Conditions,
  near: Person,
  far: Person,
) -> List<Line> {
  (out, is_heard) = direction(air, conditions, near, far)
  (back, can_hear) = direction(air, conditions, far, near)
  var lines: List<Line> = [Line { text: "Why there's no direct contact", emphasis: :heading }]
  lines += out + back
  if is_heard and can_hear {
    lines.push(Line { text: "Both directions have to work on the same two radios, in one mode." })
  }

  lines
}

// Describes what's been tried in one direction, and returns whether any of it works.
fn direction(
  air: Coverage,
  conditions: Conditions,
  from: Person,
  to: Person,
) -> (List<Line>, Bool) {
  net = air.net
  var tried = List<Leg>()
  for sender in net.volunteers[from].radios {
    for receiver in net.volunteers[to].radios {
      tried += tried_channels(net, sender, receiver)
        .map(channel => tune(net, sender, receiver, channel))
    }
  }

  var lines: List<Line> = [Line { text: words.calls(net, [from, to]) }]
  if tried.is_empty() {
    lines.push(Line {
      text: "  ✗ no range test, direct or through a shared repeater",
      emphasis: :bad,
    })
  }

  for leg in tried {
    way =
      "{net.radios[leg.sender].name} to {net.radios[leg.receiver].name}, {words.channel(net, leg)}"
    if air.obstacle(conditions, leg) is some(obstacle) {
      lines.push(Line { text: "  ✗ {way}", emphasis: :bad })
      lines.push(Line { text: "    {reason(net, leg, obstacle)}" })
    } else {
      lines.push(Line { text: "  ✓ {way}" })
    }
  }

  (lines, tried.any(leg => air.obstacle(conditions, leg) is none))
}

// The channels of the tests from one radio to the other, and then the repeaters that they share.
fn tried_channels(net: Network, sender: RadioId, receiver: RadioId) -> List<Channel> {
  var channels = List<Channel>()
  for tried in net.tests {
    Path { from, to, frequency, mode } = tried.path
    if from == :radio(sender) and to == :radio(receiver) {
      _ = channels.push_unique(:simplex(frequency, mode))
    }
  }

  theirs = tried_repeaters(net, receiver)
  for id in tried_repeaters(net, sender) {
    if theirs.has(id) { channels.push(:repeater(id)) }
  }

  channels
}

// The repeaters that a radio has been tested with, in either direction and whatever the result.
fn tried_repeaters(net: Network, radio: RadioId) -> List<RepeaterId> {
  var found = List<RepeaterId>()
  for tried in net.tests {
    ends = (tried.path.from, tried.path.to)
    if ends is (:radio(each), :repeater(id)) | (:repeater(id), :radio(each)) and each == radio {
      _ = found.push_unique(id)
    }
  }

  found
}

fn reason(net: Network, leg: Leg, obstacle: Obstacle) -> Text {
  sender = station(net, :radio(leg.sender))
  receiver = station(net, :radio(leg.receiver))
  match obstacle {
    :off_air(which) => "{station(net, which)} is off the air"
    :no_battery(which) => "{station(net, which)} has no battery"
    :lacks(missing) => words.lack(net, missing)
    :cant_send_tone(tone) => "{sender} can't send the tone, {tone}"
    :repeater_lacks_tone(tone) => "{receiver} needs {tone}, which the repeater doesn't send"
    :unproven(path) =>
      "{station(net, path.from)} to {station(net, path.to)} {test_history(net, path)}"
  }
}

// What the tests say of a path that they don't prove.
fn test_history(net: Network, path: Path) -> Text {
  failures = net.tests.filter(tried => tried.path == path and not tried.was_heard)
  if failures.is_empty() { return "hasn't been tested" }
  if failures.any(failure => failure.date is none) { return "failed an undated test" }
  last = failures.filter_map(failure => failure.date).max() else panic("they're all dated")
  "failed a test on {last}"
}
