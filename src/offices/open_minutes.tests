// Compares the options on open minutes, the rates and the peaks with a count of each minute.
import time { Date }
import zone
import ../helpers
import ../history { History }
import ../hours { Hours }
import ../opening { Opening }
import ../report { Section }
import ../tuning { Tuning }
import ./files { chaos }
import ./tables { minute_in, minutes_listed, number, printed }

// The office's clock begins on a Wednesday evening, passes midnight, and is then put back or
// forward.
data Odd { shift: ClockShift, hours: List<(u8, u8, u8, u8)>, closed: Edge?, from: Edge?, to: Edge? }
type ClockShift = Int where -90 <= it <= 90
type Edge = Int where -1 <= it <= 0  // This is the day before that midnight, or the day after.

fn Odd.zone(self) -> zone.Zone {
  before = zone.Offset { seconds: -100 * 60, name: "" }
  after = zone.Offset { seconds: (@shift - 100) * 60, name: "" }
  zone.Zone.from_changes(before, [(helpers.moment(150), after)])
}

fn Odd.opening(self) -> Opening {
  Opening {
    hours: @hours.first_items(3).map(((first, last, start, length)) => Hours {
      first: first % 7,
      last: last % 7,
      start: if start < 128 { Int(start) } else { 1184 + Int(start) },
      end: if start < 128 { Int(start) + Int(length) + 1 } else { 1440 },
    }),
    closed: if @closed is some(day) { [Date.from_day_number(day)] } else { [] },
    from: @from.map(day => Date.from_day_number(day)),
    to: @to.map(day => Date.from_day_number(day)),
  }
}

fn Odd.open_minutes(self, start: Int, end: Int) -> List<Int> {
  (opening, local_zone) = (@opening(), @zone())
  var minutes = List<Int>()
  for minute in start..end {
    if helpers.is_open(opening, minute, local_zone) { minutes.push(minute) }
  }

  minutes
}

// One room in one minute.
data Cell { minute: Int, is_booked: Bool, is_used: Bool, is_offline: Bool }

// Goes by the tables that are printed with no options.
fn cells_of(history: History, room: Str, minutes: [Int]) -> List<Cell> {
  used = minutes_listed(printed(history, :meetings), room)
  offline = minutes_listed(printed(history, :outages), room)
  slots = printed(history, :bookings)
    .filter(row => row[2] == room and row[6] != "canceled")
    .map(row => (minute_in(row[3]), number(row[4])))
  minutes.map(minute => Cell {
    minute,
    is_booked: slots.any(((start, length)) => start <= minute < start + length),
    is_used: used.has(minute),
    is_offline: offline.has(minute),
  })
}

fn share(cells: [Cell], counts: fn(Cell) -> Bool) -> Text {
  if cells.is_empty() { return "n/a" }
  "{(F64(100 * cells.count(counts)) / F64(cells.size)).round()}"
}

fn rates_row(name: Str, cells: [Cell]) -> List<Text> {
  watched = cells.filter(cell => not cell.is_offline)
  [
    name,
    "{cells.size}",
    "{watched.size}",
    share(watched, cell => cell.is_booked),
    share(watched, cell => cell.is_used),
    share(watched.filter(cell => cell.is_booked), cell => not cell.is_used),
  ]
}

fn peak(cells: [Cell], counts: fn(Cell) -> Bool) -> Text {
  var rooms = Map<Int, Int>()
  for cell in cells.filter(counts) { rooms.increment(cell.minute) }
  "{rooms.values().max() else 0}"
}

test "the rates and peaks are those of a count of each open minute" (seed: u64, odd: Odd) {
  history = chaos(seed).files.rebuild(Tuning {})
  (opening, local_zone) = (odd.opening(), odd.zone())
  open = odd.open_minutes(history.span.start, history.span.end)
  expect opening.touches(history.span, local_zone) == not open.is_empty()
  (elm, oak) = (cells_of(history, "elm", open), cells_of(history, "oak", open))
  both = elm + oak
  expect printed(history, :use, local_zone, opening)
    == [rates_row("elm", elm), rates_row("oak", oak), rates_row("All rooms", both)]

  by_hour = both.group_by(cell => local_zone.format("%u %a %H:00", helpers.moment(cell.minute)))
  expect printed(history, :week, local_zone, opening) == by_hour.keys().sorted().map(hour => {
    cells = by_hour[hour]
    rates = rates_row("", cells)
    row: List<Text> = [
      hour[2..5],
      hour[6..],
      rates[3],
      rates[4],
      peak(cells, cell => cell.is_booked),
      peak(cells, cell => cell.is_used),
      peak(cells, cell => cell.is_used or cell.is_offline),
    ]
    row
  })
}

test "the options only choose among the rows that are listed without them" (seed: u64, odd: Odd) {
  history = chaos(seed).files.rebuild(Tuning { abandoned_after: 1 })
  (opening, local_zone) = (odd.opening(), odd.zone())
  expect printed(history, :abandoned, local_zone, opening)
    == printed(history, :abandoned, local_zone)

  // Each has a table, and its columns for a start and a length.
  for (section, start, length) in [(Section.meetings, 1, 3), (:outages, 1, 3), (:bookings, 3, 4)] {
    var expected = List<List<Text>>()
    whole = printed(history, section, local_zone)
    for at, row in printed(history, section) {
      from = minute_in(row[start])
      if not odd.open_minutes(from, from + number(row[length])).is_empty() {
        expected.push(whole[at])
      }
    }

    expect printed(history, section, local_zone, opening) == expected
  }
}

test "two adjoining periods' minutes add up to the whole's" (seed: u64, odd: Odd) {
  history = chaos(seed).files.rebuild(Tuning {})
  whole = Opening { ..odd.opening(), from: none, to: none }
  earlier = Opening { ..whole, to: Date.from_day_number(-1) }
  later = Opening { ..whole, from: Date.from_day_number(0) }
  for (section, last_column) in [(Section.rooms, 5), (:use, 2)] {
    [sum, first, second] = [whole, earlier, later].map(
      opening => printed(history, section, odd.zone(), opening)
        .flat_map(row => row[1..=last_column].map(cell => number(cell)))
    ) else panic("there are three")
    for at, minutes in sum { expect minutes == first[at] + second[at] }
  }
}
