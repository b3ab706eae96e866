// What a contact opens into: both ends' settings, for each step of the way.
import unicode
import ./contact { Link, can_talk, is_contact, links }
import ./coverage { Coverage, Leg, Power }
import ./network { Network, Person }
import ./signal { frequency_text }
import ./words

pub type Emphasis = plain | heading | faint | bad

pub data Line { text: Text, emphasis: Emphasis = :plain }

const blank = Line { text: "" }

// Every way to talk directly. Split channels are left out unless there's nothing simpler.
pub fn direct(air: Coverage, power: Power, near: Person, far: Person) -> List<Line> {
  claim before settings(net, _, a, b, link) {
    a == near and b == far and is_contact(net, power, a, b, link) and net == air.net
  }

  claim result.is_empty() == not can_talk(air.net, power, near, far)

  var ways = links(air, power, near, far)
  if ways.any(link => not link.is_split()) { ways.retain(link => not link.is_split()) }

  var lines = List<Line>()
  for at, link in ways {
    lines += settings(air.net, if at == 0 { "Direct" } else { "Or" }, near, far, link)
  }

  lines
}

// The most convenient link for each step of a chain.
pub fn relayed(air: Coverage, power: Power, chain: [Person]) -> List<Line> {
  claim before settings(net, _, a, b, link) {
    is_contact(net, power, a, b, link) and net == air.net
  }

  claim settings.calls.size == max(chain.size - 1, 0)
  claim before settings(_, _, a, b, _) {
    settings.calls.size + 1 < chain.size
      and a == chain[settings.calls.size]
      and b == chain[settings.calls.size + 1]
  }

  var lines: List<Line> = [Line { text: words.calls(air.net, chain) }, blank]
  for step in 1..chain.size {
    (near, far) = (chain[step - 1], chain[step])
    link = links(air, power, near, far).first() else panic("each step of a chain is a contact")
    lines += settings(air.net, "Step {step} of {chain.size - 1}", near, far, link)
  }

  lines
}

// Shows where a blackout breaks the chain that's usually used.
pub fn cut_off(air: Coverage, usual: [Person]) -> List<Line> {
  var lines: List<Line> = [
    Line { text: "Cut off in a blackout. No chain works on batteries alone.", emphasis: :bad },
    blank,
    Line { text: "With mains power: {words.calls(air.net, usual)}", emphasis: :heading },
  ]

  for step in 1..usual.size {
    ends = words.calls(air.net, usual[step - 1..=step])
    if broken_link(air, usual[step - 1], usual[step]) is some(link) {
      lines.push(Line { text: "  ✗ {ends} fails", emphasis: :bad })
      lines.push(Line { text: "    {words.without_batteries(air.net, link)}" })
    } else {
      lines.push(Line { text: "  ✓ {ends} still works" })
    }
  }

  lines + [blank]
}

// One line on where a blackout first breaks the chain that's usually used.
pub fn first_break(air: Coverage, usual: [Person]) -> Text {
  for step in 1..usual.size {
    if broken_link(air, usual[step - 1], usual[step]) is some(link) {
      return words.without_batteries(air.net, link)
    }
  }

  panic("a chain that's cut off has a step that's broken")
}

// If two contacts can't talk in a blackout, returns their link that's closest to surviving it.
fn broken_link(air: Coverage, near: Person, far: Person) -> Link? {
  claim (result is not none)
    == (can_talk(air.net, :normal, near, far) and not can_talk(air.net, :blackout, near, far))
  claim if result is some(link) {
    is_contact(air.net, :normal, near, far, link) and not link.on_mains(air.net).is_empty()
  }

  if not links(air, :blackout, near, far).is_empty() { return none }
  links(air, :normal, near, far).min_by(link => link.on_mains(air.net).size)
}

fn settings(net: Network, title: Str, near: Person, far: Person, link: Link) -> List<Line> {
  proved require link.back.sender == link.out.receiver and link.back.receiver == link.out.sender
  proved require link.back.mode == link.out.mode

  claim not result.is_empty()
  claim before unicode.format_table(rows, _) {
    rows.size == 3
      and rows[1][0] == net.volunteers[near].call
      and rows[2][0] == net.volunteers[far].call
      and shows_leg(net, link.out, rows[1], rows[2])
      and shows_leg(net, link.back, rows[2], rows[1])
  }

  headings: List<Text> = ["Who", "Transmit", "Send tone", "Receive", "Mode", "Radio"]
  rows = [headings, end_row(net, near, link.out, link.back), end_row(net, far, link.back, link.out)]

  var lines: List<Line> = [Line { text: "{title}: {words.route(net, link)}", emphasis: :heading }]
  for at, row in unicode.format_table(rows, []).lines() {
    lines.push(Line { text: "  {row}", emphasis: if at == 0 { :faint } else { :plain } })
  }

  lines + [blank]
}

// Whether two people who each copy their own row into their radio will have set up this leg.
spec fn shows_leg(net: Network, leg: Leg, sender: [Text], receiver: [Text]) -> Bool {
  [_, transmit, tone, _, sent_mode, radio] = sender else return false
  [_, _, _, receive, heard_mode, _] = receiver else return false
  transmit == frequency_text(leg.transmit)
    and receive == frequency_text(leg.receive)
    and (if leg.tone is some(needed) { tone == needed.text() } else { tone == "none" })
    and sent_mode == leg.mode.title
    and heard_mode == leg.mode.title
    and net.radios.get(Int(leg.sender)) is some(used)
    and radio == (if used.has_battery { "{used.name} (battery)" } else { "{used.name} (mains)" })
}

// Each end transmits as the leg that it sends says, and listens where the other leg arrives.
fn end_row(net: Network, person: Person, sent: Leg, heard: Leg) -> List<Text> {
  radio = net.radios[sent.sender]
  [
    net.volunteers[person].call,
    frequency_text(sent.transmit),
    if sent.tone is some(tone) { tone.text() } else { "none" },
    frequency_text(heard.receive),
    sent.mode.title,
    "{radio.name} ({words.power_source(radio.has_battery)})",
  ]
}
