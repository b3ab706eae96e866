// The totals above the roster, and above a volunteer's list.
import ./losses { is_cut_off, lost_by }
import ./network { Person }
import ./situation { Situation }

// Those who are `alone` are on the air, and have no contacts even in the usual network.
pub data RosterTotals { volunteers: Int, groups: Int, cut_off: Int, off_air: Int, alone: Int }

// Each of the other volunteers is in just one of these.
pub data ContactTotals { direct: Int, relayed: Int, cut_off: Int, off_air: Int, out_of_reach: Int }

pub fn of_roster(situation: Situation) -> RosterTotals {
  everyone = situation.net().everyone()
  usual = situation.usual.tallies
  RosterTotals {
    volunteers: everyone.size,
    groups: situation.tallies().filter_map(tally => tally.group).max() else 0,
    cut_off: everyone.count(person => is_cut_off(situation, person)),
    off_air: situation.now.off_air.size,
    alone: everyone.count(
      person => usual[person].reached() == 0 and not situation.is_off_air(person)
    ),
  }
}

pub fn of_contacts(situation: Situation, picked: Person) -> ContactTotals {
  tally = situation.tallies()[picked]
  usual = situation.usual.tallies
  ContactTotals {
    direct: tally.direct,
    relayed: tally.relayed,
    cut_off: lost_by(situation, picked),
    off_air: situation.now.off_air.count(other => other != picked),
    out_of_reach: situation.net().everyone().count(other => {
      other != picked
        and not usual[picked].shares_group(usual[other])
        and not situation.is_off_air(other)
    }),
  }
}
