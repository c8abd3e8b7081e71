// Reads the printed tables back, for the tests in this folder.
import zone
import ../helpers
import ../history { History }
import ../opening { Opening }
import ../report { Section }

// Returns the cells of a printed table, without its headings. Only a last column has commas.
pub fn printed(
  history: History,
  section: Section,
  local_zone: zone.Zone = zone.Zone.new_utc(),
  opening: Opening = Opening {},
) -> List<List<Text>> {
  report.as_csv(history, section, local_zone, opening)
    .lines()[1..]
    .map(line => line.split(',').map(cell => cell.replace(`"`, "")))
}

pub fn number(cell: Str) -> Int { cell.to_int() else panic("the cell holds a number") }

// Reads a printed time on 1 January 1970.
pub fn minute_in(cell: Str) -> Int { helpers.at(cell[11..]) }

// Returns the minutes of a room's rows, in a table that begins with a room, a start and an end.
pub fn minutes_listed(rows: [List<Text>], room: Str) -> Set<Int> {
  var minutes = Set<Int>()
  for row in rows.filter(row => row[0] == room) {
    expect number(row[3]) == minute_in(row[2]) - minute_in(row[1])
    for minute in minute_in(row[1])..minute_in(row[2]) {
      expect not minutes.has(minute)
      minutes.add(minute)
    }
  }

  minutes
}
