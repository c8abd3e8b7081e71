// Reads the rows of the input files, and words what's wrong with one.
import csv
import time
import unicode
import zone

// In each of ISO 8601's forms, one of these comes between the date and the time of day.
const before_time_of_day = ascii_set(" Tt")

pub data BadRow { line: Int, problem: Text }

// What a person called a room, an organizer or a laptop. Names that differ only in case have the
// same key.
pub data Name { key: Text, shown: Text }

pub fn Name.new(text: Str) -> Name { Name { key: unicode.name_key(text), shown: text } }

pub type Row { reader: csv.Reader, local_zone: read zone.Zone }

// Calls `handle` for each row after the header, which has to have the required columns.
pub fn for_each_row(text: Str, required: [Str], local_zone: zone.Zone, handle: fn(Row) fails BadRow)
    fails BadRow {
  {
    var row = Row { reader: csv.named_reader(text, ','), local_zone }
    row.reader.rename_columns(name => name.trim().lower_ascii())
    for column in required {
      if not row.reader.names.has(column) {
        fail BadRow { line: 1, problem: "the header has no column called {column}" }
      }
    }

    while row.reader.next() {
      // A spreadsheet often ends with rows of empty cells.
      if row.reader.row.any(cell => not cell.is_blank()) { handle(row) }
    }
  } catch csv.ParseError(e) {
    fail BadRow { line: e.line, problem: "{e.kind.message()}" }
  }
}

pub fn Row.line(self) -> Int { @reader.line }

pub fn Row.bad(self, problem: Str) -> BadRow { BadRow { line: @line(), problem } }

// Returns none if the cell is empty, or the file has no such column.
pub fn Row.optional(self, column: Str) -> Str? {
  cell = (try @reader.get(column)).trim()
  if cell.is_empty() { none } else { cell }
}

pub fn Row.required(self, column: Str) -> Str {
  @optional(column) else fail @bad("{column} is empty")
}

// Where the clocks went back, a time with no offset is taken as the first of the two.
pub fn Row.time(self, column: Str) -> Moment { @possible_times(column).0 }

// The same, but it takes the second.
pub fn Row.latest_time(self, column: Str) -> Moment { @possible_times(column).1 }

// The same as `time`, but a date alone means its midnight.
pub fn Row.time_or_date(self, column: Str) -> Moment {
  @possible_times(column, may_be_date: true).0
}

// Refuses a time that's so near an end of the calendar that some zone couldn't print it.
pub fn Row.printable(self, moment: Moment) -> Moment {
  if not (1 <= time.date(moment).year <= 9998) { fail @bad("the year isn't from 1 to 9998") }
  moment
}

fn Row.possible_times(self, column: Str, may_be_date: Bool = false) -> (Moment, Moment) {
  cell = @required(column)
  parsed = zone.parse_iso8601(cell)
    else fail @bad("{column} is \"{cell}\", which isn't a time like 2027-01-04 09:30")
  if not may_be_date and cell.find_in(before_time_of_day) is none {
    fail @bad("{column} is \"{cell}\", which has no time of day")
  }

  match parsed.moment_in(@local_zone) {
    :unique(moment) | :skipped(_, moment) => (moment, moment)
    :ambiguous(first, second) => (first, second)
  }
}
