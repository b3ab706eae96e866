// Puts together the page that a contact opens into, from the parts in report and why.
import ./app { App }
import ./network { Person }
import ./report { Line }
import ./why

pub data Page { heading: Text, lines: List<Line> }

pub fn of_contact(state: App, picked: Person, person: Person) -> Page {
  claim before report.direct(_, conditions, near, far) {
    identical(conditions, state.conditions()) and near == picked and far == person
  }

  claim before report.relayed(_, conditions, chain) {
    identical(conditions, state.conditions())
      and state.standing(person) is :reached(shortest)
      and chain == shortest
  }

  air = state.situation.air()
  now = state.conditions()
  if state.standing(person) is :reached([_, _]) {
    return Page { heading: "Settings, in MHz", lines: report.direct(air, now, picked, person) }
  }

  (heading, top): (Str, List<Line>) = match state.standing(person) {
    :reached(chain) => ("Relay chain, in MHz", report.relayed(air, now, chain))
    :cut_off(usual) => ("Cut off", report.cut_off(air, now, usual))
    :out_of_reach => ("Out of reach, even through relays", [])
    :off_air(_) => ("Off the air", report.off_air(air.net, person))
  }

  Page { heading, lines: top + why.no_direct_contact(air, now, picked, person) }
}
