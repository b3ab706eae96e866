// The rows of the page of stations, which the coordinator works down in a roll call.
import unicode { name_key }
import ./coverage { Conditions }
import ./entry { Entry }
import ./evidence { has_passed_both_ways }
import ./network { Network, Person, RepeaterId, Station }
import ./strand { are_stranded }
import ./survey { Survey }
import ./tally { Tally, are_tallies_of }
import ./words

// `stations` are those that go off the air with the entry.
pub data Row { entry: Entry, name: Text, stations: Set<Station>, stranded: List<Person> }

// `order` has the entries as they're shown.
pub data Roll { rows: Frozen<Map<Entry, Row>>, order: List<Entry> }

pub spec fn are_rows_for(net: Network, now: Conditions, rows: Map<Entry, Row>) -> Bool {
  every _, row in rows { is_row_for(net, now, row) }
}

spec fn is_row_for(net: Network, now: Conditions, row: Row) -> Bool {
  if now.without(row.stations) returns after { are_stranded(net, now, after, row.stranded) }
}

// `counted` has the tallies of `now`.
pub fn Roll.new(now: Survey, counted: [Tally]) -> Roll {
  proved require are_tallies_of(now.air.net, now.conditions, counted)

  claim are_rows_for(now.air.net, now.conditions, result.rows.value)

  // A survey goes over every pair of people, so none is spent on a row that can carry nothing.
  claim before Survey.without(_, stations) {
    any station in stations { has_passed_both_ways(now.air.net.tests, station) }
  }

  var rows = entries(now.air.net).map(entry => Row(now, counted, entry))
  rows.sort_by(row => (row.is_off(now.conditions), -row.stranded.size, name_key(row.name)))
  Roll { rows: Frozen.of(Map.of(rows, row => (row.entry, row))), order: rows.map(row => row.entry) }
}

fn Row.new(now: Survey, counted: [Tally], entry: Entry) -> Row {
  proved require are_tallies_of(now.air.net, now.conditions, counted)

  claim is_row_for(now.air.net, now.conditions, result)

  net = now.air.net
  stations = entry.stations(net)
  stranded = strand.stranded(now, counted, stations)
    .sorted_by(person => name_key(net.volunteers[person].call))
  Row { entry, name: words.entry(net, entry), stations, stranded }
}

// Each repeater, each volunteer, and each radio of those who have several.
fn entries(net: Network) -> List<Entry> {
  var all =
    List.filled_by(net.repeaters.size, at => Entry.repeater(RepeaterId.at(net.repeaters, at)))
  for person, volunteer in net.volunteers {
    all.push(:volunteer(person))
    if volunteer.radios.size > 1 { all += volunteer.radios.map(id => Entry.radio(person, id)) }
  }

  all
}

pub fn Roll.row(self, entry: Entry) -> read Row {
  @rows.value.get(entry) else panic("each entry on the page of stations has a row")
}

pub fn Row.is_off(self, conditions: Conditions) -> Bool { conditions.off.has_all(@stations) }
