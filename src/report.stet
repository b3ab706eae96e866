// What a contact opens into: both ends' settings, for each step of the way.
import unicode
import ./contact { Link, can_talk, has_link, is_contact, links }
import ./coverage { Conditions, Coverage, Leg, Power, as_usual }
import ./network { Network, Person }
import ./signal { frequency_text }
import ./words

pub type Emphasis = plain | heading | faint | bad

pub data Line { text: Text, emphasis: Emphasis = :plain }

const blank = Line { text: "" }

// Every way to talk directly. Split channels are left out unless there's nothing simpler.
pub fn direct(air: Coverage, conditions: Conditions, near: Person, far: Person) -> List<Line> {
  claim before settings(net, _, a, b, link) {
    a == near and b == far and is_contact(net, conditions, a, b, link) and net == air.net
  }

  claim result.is_empty() == not can_talk(air.net, conditions, near, far)

  var ways = links(air, conditions, near, far)
  if ways.any(link => not link.is_split()) { ways.retain(link => not link.is_split()) }

  var lines = List<Line>()
  for at, link in ways {
    lines += settings(air.net, if at == 0 { "Direct" } else { "Or" }, near, far, link)
  }

  lines
}

// The most convenient link for each step of a chain. A chain that lasts has those of a blackout, so
// that nobody has to retune.
pub fn relayed(air: Coverage, conditions: Conditions, chain: [Person]) -> List<Line> {
  claim before settings(net, _, a, b, link) {
    is_contact(net, conditions, a, b, link) and net == air.net
  }

  claim settings.calls.size == max(chain.size - 1, 0)
  claim before settings(_, _, a, b, _) {
    settings.calls.size + 1 < chain.size
      and a == chain[settings.calls.size]
      and b == chain[settings.calls.size + 1]
  }

  // On mains power, it's said to work in a blackout unless one would break a step.
  claim power_line.calls.size == Int(conditions.power is :normal)
  claim before power_line(is_said_to_last) {
    is_said_to_last != has_weak_step(air.net, conditions, chain)
  }

  // The harm to rule out is handing that chain out with settings that die with the power.
  claim before settings(net, _, a, b, link) {
    has_weak_step(net, conditions, chain) or is_contact(net, conditions.in_blackout(), a, b, link)
  }

  does_last = lasts(air, conditions, chain)
  tuned_for = if does_last { conditions.in_blackout() } else { conditions }
  var lines: List<Line> = [Line { text: words.calls(air.net, chain) }]
  if conditions.power is :normal { lines.push(power_line(does_last)) }
  lines.push(blank)
  for step in 1..chain.size {
    (near, far) = (chain[step - 1], chain[step])
    link = links(air, tuned_for, near, far).first() else panic("each step of a chain is a contact")
    lines += settings(air.net, "Step {step} of {chain.size - 1}", near, far, link)
  }

  lines
}

spec fn has_weak_step(net: Network, conditions: Conditions, chain: [Person]) -> Bool {
  any step in 1..chain.size {
    not can_talk(net, conditions.in_blackout(), chain[step - 1], chain[step])
  }
}

// Whether each step would still be a contact in a blackout.
fn lasts(air: Coverage, conditions: Conditions, chain: [Person]) -> Bool {
  claim result != has_weak_step(air.net, conditions, chain)

  blackout = conditions.in_blackout()
  for step in 1..chain.size {
    if not has_link(air, blackout, chain[step - 1], chain[step]) { return false }
  }

  true
}

table power_line(does_last: Bool) -> Line {
  true  => Line { text: "This chain would work in a blackout." }
  false => Line { text: "This chain needs mains power.", emphasis: :bad }
}

pub fn off_air(net: Network, person: Person) -> List<Line> {
  [Line { text: "{net.volunteers[person].call} is off the air.", emphasis: :bad }, blank]
}

// Shows where the conditions break the chain that's usually used.
pub fn cut_off(air: Coverage, conditions: Conditions, usual: [Person]) -> List<Line> {
  when = if conditions.off.is_empty() { "With mains power" } else { "Usually" }
  var lines: List<Line> = [
    Line {
      text: cut_off_headline(conditions.power, not conditions.off.is_empty()),
      emphasis: :bad,
    },
    blank,
    Line { text: "{when}: {words.calls(air.net, usual)}", emphasis: :heading },
  ]

  for step in 1..usual.size {
    ends = words.calls(air.net, usual[step - 1..=step])
    if broken_link(air, conditions, usual[step - 1], usual[step]) is some(link) {
      lines.push(Line { text: "  ✗ {ends} fails", emphasis: :bad })
      lines.push(Line { text: "    {words.outage(air.net, conditions, link)}" })
    } else {
      lines.push(Line { text: "  ✓ {ends} still works" })
    }
  }

  lines + [blank]
}

table cut_off_headline(power: Power, is_anything_off: Bool) -> Str {
  :normal   | _     => "Cut off. No chain works with what's left on the air."
  :blackout | false => "Cut off in a blackout. No chain works on batteries alone."
  :blackout | true  => "Cut off. No chain works on batteries with what's left on the air."
}

// One line on what breaks a step that usually works.
pub fn broken_step(air: Coverage, conditions: Conditions, near: Person, far: Person) -> Text {
  link = broken_link(air, conditions, near, far) else panic("the step is broken")
  words.outage(air.net, conditions, link)
}

// If two usual contacts can't talk now, returns their link that's closest to working.
fn broken_link(air: Coverage, conditions: Conditions, near: Person, far: Person) -> Link? {
  claim (result is not none)
    == (can_talk(air.net, as_usual, near, far) and not can_talk(air.net, conditions, near, far))
  claim if result is some(link) {
    is_contact(air.net, as_usual, near, far, link)
      and not link.dead_stations(air.net, conditions).is_empty()
  }

  if not links(air, conditions, near, far).is_empty() { return none }
  links(air, as_usual, near, far).min_by(link => link.dead_stations(air.net, conditions).size)
}

fn settings(net: Network, title: Str, near: Person, far: Person, link: Link) -> List<Line> {
  proved require link.back.sender == link.out.receiver and link.back.receiver == link.out.sender
  proved require link.back.mode == link.out.mode

  claim not result.is_empty()
  claim before unicode.format_table(rows, _) {
    rows.size == 3
      and rows[1][0] == net.volunteers[near].call
      and rows[2][0] == net.volunteers[far].call
      and shows_leg(net, link.out, rows[1], rows[2])
      and shows_leg(net, link.back, rows[2], rows[1])
  }

  headings: List<Text> = ["Who", "Transmit", "Send tone", "Receive", "Mode", "Radio"]
  rows = [headings, end_row(net, near, link.out, link.back), end_row(net, far, link.back, link.out)]

  var lines: List<Line> = [Line { text: "{title}: {words.route(net, link)}", emphasis: :heading }]
  for at, row in unicode.format_table(rows, []).lines() {
    lines.push(Line { text: "  {row}", emphasis: if at == 0 { :faint } else { :plain } })
  }

  lines + [blank]
}

// Whether two people who each copy their own row into their radio will have set up this leg.
spec fn shows_leg(net: Network, leg: Leg, sender: [Text], receiver: [Text]) -> Bool {
  [_, transmit, tone, _, sent_mode, radio] = sender else return false
  [_, _, _, receive, heard_mode, _] = receiver else return false
  transmit == frequency_text(leg.transmit)
    and receive == frequency_text(leg.receive)
    and (if leg.tone is some(needed) { tone == needed.text() } else { tone == "none" })
    and sent_mode == leg.mode.title
    and heard_mode == leg.mode.title
    and net.radios.get(Int(leg.sender)) is some(used)
    and radio == (if used.has_battery { "{used.name} (battery)" } else { "{used.name} (mains)" })
}

// Each end transmits as the leg that it sends says, and listens where the other leg arrives.
fn end_row(net: Network, person: Person, sent: Leg, heard: Leg) -> List<Text> {
  radio = net.radios[sent.sender]
  [
    net.volunteers[person].call,
    frequency_text(sent.transmit),
    if sent.tone is some(tone) { tone.text() } else { "none" },
    frequency_text(heard.receive),
    sent.mode.title,
    "{radio.name} ({words.power_source(radio.has_battery)})",
  ]
}
