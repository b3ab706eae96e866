// Reads the rows of a CSV file that a person keeps, and says where each mistake is.
import csv
import unicode

// Something that the coordinator should look at.
pub data Problem { file: Text, line: Int, message: Text }

pub Problem is Shown {
  fn text(self) -> Text { "{@file} line {@line}: {@message}" }
}

// Every mistake that was found, so that they can all be mended at once.
pub data Problems { all: List<Problem> }

// Why one row can't be used.
pub data BadRow { message: Text }

pub type Row { pub readonly line: Int, cells: Map<Text, Text> }

pub fn Row.text(self, column: Str) -> Str {
  @cells.get(column) else panic("a column that's read is in its file's list")
}

pub fn Row.required_text(self, column: Str) -> Str {
  claim fails == @text(column).is_empty()
  claim if succeeds { result == @text(column) }

  text = @text(column)
  if text.is_empty() { fail BadRow { message: "\"{column}\" is blank" } }
  text
}

// Returns none for a blank cell.
pub fn Row.optional<T: Plain>(self, column: Str, expected: Str, parse: fn(Str) -> T?) -> T? {
  claim fails == (not @text(column).is_empty() and parse(@text(column)) is none)
  claim if succeeds {
    identical(result, if @text(column).is_empty() { none } else { parse(@text(column)) })
  }

  text = @text(column)
  if text.is_empty() { return none }
  some(parse(text) else fail unexpected(column, text, expected))
}

pub fn Row.required<T: Plain>(self, column: Str, expected: Str, parse: fn(Str) -> T?) -> T {
  claim fails == (@text(column).is_empty() or parse(@text(column)) is none)
  claim if succeeds { identical(some(result), parse(@text(column))) }

  text = @required_text(column)
  parse(text) else fail unexpected(column, text, expected)
}

// Reads a cell that has any number of values, with spaces between them.
pub fn Row.several<T: Plain>(self, column: Str, expected: Str, parse: fn(Str) -> T?) -> List<T> {
  claim if succeeds { result.size == @text(column).word_list().size }

  var values = List<T>()
  for word in @text(column).words() {
    values.push(parse(word.trim_suffix(",")) else fail unexpected(column, word, expected))
  }

  values
}

pub fn Row.is_yes(self, column: Str) -> Bool {
  claim succeeds == (@says(column, true) or @says(column, false))
  claim if succeeds { @says(column, result) }

  @required(column, "yes or no", parse_yes_or_no)
}

pub spec fn Row.says(self, column: Str, is_yes: Bool) -> Bool {
  answer = @text(column).lower_ascii()
  if is_yes { answer == "yes" or answer == "y" } else { answer == "no" or answer == "n" }
}

fn parse_yes_or_no(text: Str) -> Bool? {
  match text.lower_ascii() {
    "yes" | "y" => true
    "no" | "n" => false
    else => none
  }
}

fn unexpected(column: Str, found: Str, expected: Str) -> BadRow {
  BadRow { message: "\"{column}\" should be {expected}, not \"{found}\"" }
}

// Returns a file's text. A spreadsheet may save an accented name in another encoding, which is
// hard to find without its line.
pub fn decode(file: Str, bytes: [u8]) -> Text {
  if bytes.utf8() is some(text) { return text }

  var problems = List<Problem>()
  for at, line in bytes.split('\n').list() {
    if line.utf8() is none {
      problems.push(Problem { file, line: at + 1, message: "it isn't UTF-8 text" })
    }
  }

  fail Problems { all: problems }
}

// A row as the CSV library reads it.
pub data Record { line: Int, cells: List<Text> }

pub data Sheet {
  headings: List<Text> = [],
  is_needed: List<Bool> = [],  // for each heading, whether it's one of the file's own columns
  records: List<Record> = [],  // those below the headings that aren't blank
  mistake: Problem?,           // what stopped the reading
}

// Whether the text is CSV to its end, and has this many rows with something in them.
pub spec fn has_rows(text: Str, count: Int) -> Bool {
  (all, error) = parse_csv(text)
  error is none
    and not all.is_empty()
    and count == all[1..].count(record => {
      any cell in record.cells { not cell.is_blank() or cell.has('\n') }
    })
}

// Every one of `columns` has to be there, even if its cells may be blank, so that a misspelled
// heading can't hide a tone.
pub fn Sheet.new(file: Str, text: Str, columns: [Str]) -> Sheet {
  claim if result.mistake is none { has_rows(text, result.records.size) }

  (all, error) = parse_csv(text)
  mistake = error.map(e => Problem { file, line: e.line, message: "{e.kind.message()}" })
  if all.is_empty() and mistake is not none { return Sheet { mistake } }

  first = all.first() else Record { line: 1, cells: [] }
  headings = first.cells.map(cell => unicode.name_key(cell))
  is_needed = headings.map(heading => columns.any(column => column == heading))
  if first.mistake(is_needed, heading_mistake(headings, columns)) is some(message) {
    return Sheet { mistake: Problem { file, line: first.line, message } }
  }

  // A cell that has only a line break is a pair of ditto marks, and not a blank.
  records =
    all[1..].filter(record => record.cells.any(cell => not cell.is_blank() or cell.has('\n')))
  Sheet { headings, is_needed, records, mistake }
}

// Returns the records up to the first place where the text isn't CSV, and what's wrong there.
fn parse_csv(text: Str) -> (List<Record>, csv.ParseError?) {
  var found = List<Record>(), reader = csv.reader(text, ',')
  {
    while reader.next() { found.push(Record { line: reader.line, cells: reader.row }) }
  } catch e {
    return (found, e)
  }

  (found, none)
}

fn heading_mistake(headings: [Text], columns: [Str]) -> Text? {
  for column in columns {
    if headings.count(heading => heading == column) > 1 {
      return "two columns are headed \"{column}\""
    }
  }

  missing = columns.filter(column => not headings.any(heading => heading == column))
  if missing.is_empty() { none } else { "these headings are missing: {missing.join(", ")}" }
}

pub fn Sheet.row(self, record: Record) -> Row {
  Record { line, cells } = record
  if record.mistake(@is_needed, width_mistake(@headings, cells)) is some(message) {
    fail BadRow { message }
  }

  var row = Row { line, cells: Map() }
  for at, cell in cells { row.cells[@headings[at]] = unicode.trim(cell) }
  row
}

fn width_mistake(headings: [Text], cells: [Text]) -> Text? {
  if cells.size == headings.size { return none }
  "expected {headings.size} cells, but found {cells.size}"
}

// What's wrong with the headings or with a row. `column_mistake` says why its cells don't fit the
// file's columns, if they don't.
//
// Two stray quotes are valid CSV for a cell that holds all the rows between them, and there are two
// signs of such a cell. The first holds whatever else is wrong, and is the likely cause of any
// column mistake, so it comes before that. The second counts the columns on each side of the cell,
// so it can only be read once they fit.
fn Record.mistake(self, is_needed: [Bool], take column_mistake: Text?) -> Text? {
  if @cells.find_where(cell => opens_with_ditto(cell)) is some(column) { return @joined_at(column) }
  if column_mistake is not none { return column_mistake }
  for column, cell in @cells {
    if could_hold_rows(cell, is_needed[..column], is_needed[column + 1..]) {
      return @joined_at(column)
    }
  }

  none
}

// A ditto mark was a whole cell, so a comma or its line's end comes next.
fn opens_with_ditto(cell: Str) -> Bool {
  (first_line, some(_)) = cell.cut('\n') else return false
  unicode.trim(first_line.cut(',').0).is_empty()
}

// Whether a cell has enough commas for the rest of one row, and then for the start of another. Only
// the needed columns count, since a row that's typed by hand may leave out others.
fn could_hold_rows(cell: Str, needed_before: [Bool], needed_after: [Bool]) -> Bool {
  if not cell.has('\n') { return false }
  commas = cell.split('\n').map(line => line.count(","))
  to_left = needed_before.count(needed => needed)
  to_right = needed_after.count(needed => needed)
  commas[0] >= to_right and commas[1..].any(count => count >= to_left)
}

fn Record.joined_at(self, column: Size) -> Text {
  last_line = @line + @cells[..=column].sum(cell => cell.count("\n"))
  "a quote here and one on line {last_line} join those lines into one row"
}
