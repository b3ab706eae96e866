// The rows of the page of stations, which the coordinator works down in a roll call.
import text_search
import unicode { name_key }
import ./coverage { Conditions }
import ./evidence { has_passed_both_ways }
import ./network { Network, Person, RepeaterId, Station }
import ./strand { are_stranded }
import ./survey { Survey }
import ./tally { Tally, are_tallies_of }
import ./words

// A repeater, a volunteer or one of their radios, and the stations that go off the air with it.
pub data Row { name: Text, owner: Person?, stations: Set<Station>, stranded: List<Person> = [] }

// A row has the same position in `rows` whatever the conditions. `order` has those positions as
// they're shown.
pub data Roll { rows: Frozen<List<Row>>, order: List<Size> }

pub spec fn are_rows_for(net: Network, now: Conditions, rows: [Row]) -> Bool {
  every row in rows {
    if now.without(row.stations) returns after { are_stranded(net, now, after, row.stranded) }
  }
}

// `counted` has the tallies of `now`.
pub fn Roll.new(now: Survey, counted: [Tally]) -> Roll {
  proved require are_tallies_of(now.air.net, now.conditions, counted)

  claim are_rows_for(now.air.net, now.conditions, result.rows.value)

  // A survey goes over every pair of people, so none is spent on a row that can carry nothing.
  claim before Survey.without(_, stations) {
    any station in stations { has_passed_both_ways(now.air.net.tests, station) }
  }

  net = now.air.net
  rows = blank_rows(net).map(row => {
    stranded = strand.stranded(now, counted, row.stations)
    Row { ..row, stranded: stranded.sorted_by(person => name_key(net.volunteers[person].call)) }
  })

  order = positions(rows).sorted_by(at => {
    (rows[at].is_off(now.conditions), -rows[at].stranded.size, name_key(rows[at].name))
  })

  Roll { rows: Frozen.of(rows), order }
}

fn positions(rows: [Row]) -> List<Size> { List.filled_by(rows.size, at => at) }

fn blank_rows(net: Network) -> List<Row> {
  var rows = List.filled_by(net.repeaters.size, at => {
    station_row(net, none, :repeater(RepeaterId.at(net.repeaters, at)))
  })

  for person, volunteer in net.volunteers {
    radios = volunteer.radios.map(id => Station.radio(id))
    rows.push(Row { name: volunteer.call, owner: person, stations: Set.of(radios) })
    if radios.size > 1 { rows += radios.map(radio => station_row(net, person, radio)) }
  }

  rows
}

fn station_row(net: Network, owner: Person?, station: Station) -> Row {
  Row { name: words.station(net, station), owner, stations: Set.of([station]) }
}

pub fn Row.is_off(self, conditions: Conditions) -> Bool { conditions.off.has_all(@stations) }

// The positions of the rows whose name or owner's name contains `query`, or else of them all.
pub fn Roll.matching(self, net: Network, query: Str?) -> List<Size> {
  typed = query else return @order
  @order.filter(at => {
    row = @rows.value[at]
    text_search.contains(row.name, typed)
      or (row.owner is some(person)
        and text_search.contains(words.full_name(net.volunteers[person]), typed))
  })
}
