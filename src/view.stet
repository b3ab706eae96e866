// What the screen shows, and what each key does.
import extra/term_ui as ui
import extra/tui { Style }
import ./app { App }
import ./contact { is_contact }
import ./coverage { as_usual }
import ./entry { Entry }
import ./losses { is_cut_off, lost_by, step_to_blame }
import ./network { Person }
import ./page
import ./reach { cuts_off }
import ./report
import ./roll { Roll, Row }
import ./totals
import ./words

const strong = Style { bold: true }
const faint = Style { dim: true }
const good = Style { color: :green }
const indirect = Style { color: :cyan }
const bad = Style { color: :red, bold: true }
const alarm = Style { color: :yellow, bold: true, reverse: true }
const absent = Style { color: :magenta, bold: true }
const caution = Style { color: :yellow }

const roster_columns = [
  ui.TableColumn { title: "Call", width: :at_most(16) },
  ui.TableColumn { title: "Name" },
  ui.TableColumn { title: "Direct", width: :fixed(6), align: :right },
  ui.TableColumn { title: "Relayed", width: :fixed(7), align: :right },
  ui.TableColumn { title: "Group", width: :fixed(5), align: :right },
  ui.TableColumn { title: "", width: :fixed(12) },
]

const border_rows = 2
const search_box_rows = 1

// A table's border and its headings.
const table_frame_rows = border_rows + 1

// The roster keeps room for five people before any radios are shown.
const min_roster_rows = table_frame_rows + 5
const max_radio_lines = 8

const contact_columns = [
  ui.TableColumn { title: "Call", width: :at_most(16) },
  ui.TableColumn { title: "Name", width: :at_most(20) },
  ui.TableColumn { title: "Contact", width: :fixed(12) },
  ui.TableColumn { title: "Through" },
]

const station_columns = [
  ui.TableColumn { title: "Station", width: :at_most(36) },
  ui.TableColumn { title: "Strands", width: :fixed(7), align: :right },
  ui.TableColumn { title: "Who" },
]

// This runs again after every key, so it changes the state only in answer to an event.
pub fn show(edit state: App) {
  ui.row(() => {
    ui.label(" {title(state)}", style: strong, width: :fill)
    if not state.conditions().off.is_empty() {
      ui.label(" SOME OFF THE AIR ", style: Style { ..absent, reverse: true })
    }

    if state.conditions().power is :blackout {
      ui.label(" BLACKOUT: batteries only ", style: alarm)
    }
  })

  match state.place.screen {
    :roster | :warnings => roster(edit state)
    :stations(roll, _) => stations(edit state, roll)
    :contacts(picked) => contacts(edit state, picked)
    :opened(picked, person) => opened(edit state, picked, person)
  }

  // During a search, letters are for typing.
  if state.place.query is none {
    other_power = if state.conditions().power is :normal { "blackout" } else { "mains" }
    if ui.is_pressed(:char('b'), help: other_power) { state.toggle_blackout() }
    if ui.is_pressed(:char('q'), help: "quit") { ui.quit() }
  }

  ui.key_help()
  if state.place.screen is :warnings { warnings(edit state) }
}

fn title(state: App) -> Text {
  match state.place.screen {
    :roster | :warnings => "Who Can Raise Whom"
    :stations(_, _) => "Who would each station strand?"
    :contacts(picked) => "Who can {words.full_name(state.volunteer(picked))} raise?"
    :opened(picked, person) => {
      "{words.full_name(state.volunteer(picked))} to {words.full_name(state.volunteer(person))}"
    }
  }
}

fn roster(edit state: App) {
  ui.label(" {roster_summary(state)}")
  var is_chosen = false
  ui.with_size((_, all_rows) => {
    first_warning(state, all_rows)
    ui.with_size((_, rows) => {
      is_chosen = people_table(edit state, "Roster", roster_columns, roster_cell)
      if state.current() is some(:volunteer(person)) {
        equipment(state, person, rows - min_roster_rows)
      }
    })
  })

  if is_forward_pressed("pick") or is_chosen { state.pick() }
  list_keys(edit state)
  if state.place.query is not none { return }
  if not state.warnings.value.is_empty() and ui.is_pressed(:char('w'), help: "warnings") {
    state.open_warnings()
  }

  if ui.is_pressed(:char('s'), help: "stations") { state.open_stations() }
}

// A long one is cut short to leave the roster its border, its headings, any search and one person.
fn first_warning(state: App, rows: Size) {
  [earliest, ..] = state.warnings.value else return
  first = words.warning(state.net(), earliest)
  others = state.warnings.value.size - 1
  kept = table_frame_rows + 1 + if state.place.query is none { 0 } else { search_box_rows }
  ui.column(height: :at_most(max(rows - kept, 1)), () => {
    ui.text(if others == 0 { " {first}" } else { " {first} (and {others} more)" }, style: caution)
  })
}

// This covers the roster and doesn't replace it, since a table that isn't drawn forgets how far it
// was scrolled. Only its own keys work while it's open.
fn warnings(edit state: App) {
  ui.dialog("warnings", "Warnings", width: :fill, height: :fill, () => {
    ui.scroll_list("page", state.warnings.value.size, at => {
      ui.text(words.warning(state.net(), state.warnings.value[at]))
    })

    page_keys(edit state)
    if ui.is_pressed(:char('q'), help: "quit") { ui.quit() }
    ui.key_help()
  })
}

fn roster_summary(state: App) -> Text {
  total = totals.of_roster(state.situation)
  volunteers = total.volunteers.with_noun("volunteer", "volunteers")
  summary = "{volunteers}, {total.groups.with_noun("group", "groups")}"
  if state.conditions().is_usual() { return "{summary}, {total.alone} with no contacts" }
  "{summary}, {loss_summary(total.cut_off, total.off_air)}, {total.alone} with no contacts anyway"
}

fn loss_summary(cut_off: Int, off_air: Int) -> Text {
  if off_air == 0 { "{cut_off} cut off" } else { "{cut_off} cut off, {off_air} off the air" }
}

fn roster_cell(state: App, person: Person, column: Size) {
  tally = state.situation.tallies()[person]
  match column {
    0 => ui.label(state.volunteer(person).call)
    1 => ui.label(state.volunteer(person).name)
    2 => ui.label("{tally.direct}", align: :right)
    3 => ui.label("{tally.relayed}", align: :right)
    4 => ui.label(if tally.group is some(number) { "{number}" } else { "-" }, align: :right)
    _ if state.situation.is_off_air(person) => ui.label("OFF AIR", style: absent)
    _ if is_cut_off(state.situation, person) => ui.label("CUT OFF", style: bad)
    _ if lost_by(state.situation, person) > 0 =>
      ui.label("loses {lost_by(state.situation, person)}", style: caution)
    else => ui.label(if tally.reached() == 0 { "no contacts" } else { "" }, style: faint)
  }
}

fn equipment(state: App, person: Person, spare_rows: Int) {
  if spare_rows <= border_rows { return }
  volunteer = state.volunteer(person)
  rows = min(spare_rows, border_rows + max_radio_lines)
  ui.panel(words.full_name(volunteer), height: :at_most(rows), () => {
    for id in volunteer.radios {
      ui.text(words.radio_summary(state.net().radios[id], state.conditions().off.has(:radio(id))))
    }
  })
}

fn stations(edit state: App, roll: Roll) {
  is_chosen = listed_table(edit state, "Stations", station_columns, (shown, entry, column) => {
    station_cell(shown, roll.row(entry), column)
  })

  if ui.is_pressed(:enter, help: "off/on") or is_chosen { state.switch_row() }
  list_keys(edit state)
  if state.place.query is not none { return }
  if is_back_pressed() { state.go_back() }
  if ui.is_pressed(:char('c'), help: "all on") { state.put_all_back() }
}

fn station_cell(state: App, row: Row, column: Size) {
  match column {
    0 => ui.label(row.name)
    1 if row.is_off(state.conditions()) => ui.label("OFF AIR", style: absent)
    1 => ui.label(
      "{row.stranded.size}",
      style: if row.stranded.is_empty() { faint } else { caution },
      align: :right,
    )
    else => ui.label(row.stranded.map(person => state.volunteer(person).call).join(", "))
  }
}

fn contacts(edit state: App, picked: Person) {
  ui.label(" {contacts_summary(state, picked)}")
  is_chosen = people_table(edit state, "Contacts", contact_columns, (shown, person, column) => {
    contact_cell(shown, picked, person, column)
  })

  if is_forward_pressed("open") or is_chosen { state.open() }
  list_keys(edit state)
  if state.place.query is not none { return }
  if is_back_pressed() { state.go_back() }
  if ui.is_pressed(:char('p'), help: "pick") { state.pick() }
  if ui.is_pressed(:char('o'), help: "out of reach") { state.toggle_out_of_reach() }
}

fn contacts_summary(state: App, picked: Person) -> Text {
  total = totals.of_contacts(state.situation, picked)
  summary = "{total.direct} direct, {total.relayed} through relays"
  if state.conditions().is_usual() { return "{summary}, {total.out_of_reach} out of reach" }
  "{summary}, {loss_summary(total.cut_off, total.off_air)}, {total.out_of_reach} out of reach"
}

fn contact_cell(state: App, picked: Person, person: Person, column: Size) {
  claim before words.route(_, link) {
    is_contact(state.net(), state.conditions(), picked, person, link)
  }

  // The harm to rule out is sending someone to mend a step that there's a way around.
  claim before words.outage(_, _, link) {
    if state.place.screen is :contacts(start) {
      any near: Person, far: Person {
        is_contact(state.net(), as_usual, near, far, link)
          and cuts_off(state.net(), state.conditions(), start, near, far)
      }
    }
  }

  match column {
    0 => ui.label(state.volunteer(person).call)
    1 => ui.label(state.volunteer(person).name)
    2 => match state.standing(person) {
      :reached([_, _]) => ui.label("direct", style: good)
      :reached(chain) => ui.label((chain.size - 2).with_noun("relay", "relays"), style: indirect)
      :cut_off(_) => ui.label("CUT OFF", style: bad)
      :out_of_reach => ui.label("out of reach", style: faint)
      :off_air(_) => ui.label("OFF AIR", style: absent)
    }
    else => match state.standing(person) {
      :reached([_, _]) =>
        ui.label(words.route(state.net(), state.situation.links(picked, person)[0]))
      :reached(chain) => ui.label(words.relays(state.net(), chain))
      :cut_off(usual) => {
        (near, far) = step_to_blame(state.situation, state.standings.value, usual)
        ui.label(report.broken_step(state.situation.air(), state.conditions(), near, far))
      }
      :out_of_reach => ui.label("open to see why", style: faint)
      :off_air(_) => ui.label("")
    }
  }
}

fn opened(edit state: App, picked: Person, person: Person) {
  page.Page { heading, lines } = page.of_contact(state, picked, person)
  ui.panel(heading, height: :fill, padding: (1, 0), () => {
    ui.scroll_list(
      "page",
      lines.size,
      at => ui.text(lines[at].text, style: style_of(lines[at].emphasis)),
    )
  })

  page_keys(edit state)
}

// The list named "page" itself takes the arrows, Home, End and the page keys.
fn page_keys(edit state: App) {
  if ui.is_pressed(:char('j')) { ui.scroll_by("page", 1) }
  if ui.is_pressed(:char('k')) { ui.scroll_by("page", -1) }
  if is_back_pressed() { state.go_back() }
}

table style_of(emphasis: report.Emphasis) -> Style {
  :plain   => Style {}
  :heading => strong
  :faint   => faint
  :bad     => Style { color: :red }
}

fn is_forward_pressed(help: Str) -> Bool {
  ui.is_pressed(:enter, help: help) or ui.is_pressed(:right)
}

fn is_back_pressed() -> Bool { ui.is_pressed(:escape, help: "back") or ui.is_pressed(:left) }

// Like `listed_table`, for the roster or a volunteer's list.
fn people_table(
  edit state: App,
  heading: Str,
  columns: [ui.TableColumn],
  cell: fn(App, Person, Size),
) -> Bool {
  listed_table(edit state, heading, columns, (shown, entry, column) => {
    :volunteer(person) = entry else panic("only the page of stations lists equipment")
    cell(shown, person, column)
  })
}

// Draws what's listed, below the search box if it's open. Returns true at Enter in that box.
fn listed_table(
  edit state: App,
  heading: Str,
  columns: [ui.TableColumn],
  cell: fn(App, Entry, Size),
) -> Bool {
  var is_chosen = false
  ui.panel(heading, height: :fill, () => {
    if state.place.query is some(query) {
      var typed = copy query
      ui.autofocus("find")
      ui.row(() => {
        ui.label("Find: ", style: strong)
        is_chosen = ui.text_input("find", edit typed, placeholder: "part of a call sign or a name")
      })

      if typed != query { state.search(typed) }
    }

    if state.listed.is_empty() { return ui.text(why_empty(state)) }
    row = ui.table_list(
      heading,
      columns,
      state.listed.size,
      state.cursor,
      takes_focus: state.place.query is none,
      cell: (at, column) => cell(state, state.listed[at], column),
    )

    state.move_to(row)
  })

  is_chosen
}

fn why_empty(state: App) -> Str {
  if state.place.query is not none { return "Nobody here matches." }
  if state.place.screen is :roster | :stations(_, _) {
    return "Nobody. Add a row to radios.csv for each radio."
  }

  if state.place.lists_out_of_reach { return "Nobody else is on the roster." }
  "Nobody. Press o to list those out of reach, and see why."
}

// The table itself takes the arrows, Home, End and the page keys.
fn list_keys(edit state: App) {
  if state.place.query is not none {
    if ui.is_pressed(:escape, help: "stop searching") { state.search(none) }
    return
  }

  if ui.is_pressed(:char('/'), help: "find") { state.search("") }
  if ui.is_pressed(:char('j')) { state.move_to(state.cursor + 1) }
  if ui.is_pressed(:char('k')) and state.cursor > 0 { state.move_to(state.cursor - 1) }
}
