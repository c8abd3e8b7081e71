// Checks the rules on whole offices: disorderly ones, and orderly ones whose truth is known.
import random
import time { Date }
import zone
import ./calendar
import ./helpers
import ./hours { Hours }
import ./ledger { Kind }
import ./opening { Opening }
import ./overruns
import ./report { Section }
import ./series

// One row of the calendar.
data Row {
  id: Text,
  slot: Span,
  room: Text = "oak",
  organizer: Text = "",
  series: Text = "",
  status: Text = "",
  changed_at: Text = "",
}

// Returns a later row of the same booking.
fn Row.changed(self, status: Str, changed_at: Str) -> Row { Row { ..self, status, changed_at } }

fn Row.line(self) -> Text {
  times = "{stamp(@slot.start)},{stamp(@slot.end)}"
  "{@id},{@room},{times},{@organizer},{@series},{@status},{@changed_at}"
}

fn lasting(start: Int, minutes: Int) -> Span { Span { start, end: start + minutes } }

data Files { bookings: List<Row> = [], motion: List<Text> = [], displays: List<Text> = [] }

fn Files.replace_status(edit self, was: Str, now: Str) {
  for edit row in @bookings {
    if row.status == was { row.status = now }
  }
}

fn stamp(minute: Int, second: Int = 0) -> Text {
  zone.format("%F %T", Moment.from_seconds(minute * 60 + second))
}

fn Files.rebuild(self, tuning: Tuning) -> History {
  utc = zone.Zone.new_utc()
  var logs = Logs {}
  logs.read_motion("room,time,event,sensor\n{@motion.join("\n")}", utc)
  logs.read_displays("room,time,event,device\n{@displays.join("\n")}", utc)
  header = "booking,room,start,end,organizer,series,status,changed_at"
  rows = @bookings.map(row => row.line()).join("\n")
  rebuild(calendar.read("{header}\n{rows}", utc), logs, tuning)
}

// Four hours in which anything may overlap anything. `offline` has each room's true outages.
type Chaos { files: Files = Files {}, offline: Set<(Text, Int)> = Set() }

fn chaos(seed: u64) -> Chaos {
  var rng = random.new(seed), made = Chaos {}
  for room in ["elm", "oak"] {
    for sensor in 0..1 + rng.below(2) {
      down = rng.below(500)
      up = down + rng.below(40)
      for minute in 0..=240 by 20 {
        made.files.motion.push("{room},{stamp(minute)},heartbeat,{sensor}")
      }

      for minute in down..=up { made.offline.add((room, minute)) }
      made.files.motion.push("{room},{stamp(down, 10)},offline,{sensor}")
      made.files.motion.push("{room},{stamp(up, 40)},online,{sensor}")
    }

    for _ in 0..rng.below(7) {
      start = rng.below(200)
      for minute in start..start + 1 + rng.below(each_of(edit rng, [2, 20, 90])) by 1
          + rng.below(4) {
        made.files.motion.push("{room},{stamp(minute, rng.below(60))},motion,0")
      }
    }

    for _ in 0..rng.below(8) {
      start = rng.below(220)
      laptop = rng.below(3)
      made.files.displays.push("{room},{stamp(start)},connect,{laptop}")
      made.files.displays.push("{room},{stamp(start + rng.below(50))},disconnect,{laptop}")
    }
  }

  for id in 0..rng.below(14) {
    for version in 0..1 + rng.below(2) {
      start = 15 * rng.below(15)
      made.files.bookings.push(Row {
        id: "{id}",
        room: either_room(edit rng),
        slot: lasting(start, each_of(edit rng, [1, 15, 30, 60])),
        organizer: "{id % 3}",
        series: "s{id % 2}",
        status: if rng.below(5) == 0 { "canceled" } else { "" },
        changed_at: stamp(version * (1 + rng.below(240))),
      })
    }
  }

  made
}

fn each_of(edit rng: random.Rng, choices: [Int]) -> Int { choices[rng.below(choices.size)] }

fn either_room(edit rng: random.Rng) -> Text {
  if rng.below(2) == 0 { "elm" } else { "oak" }
}

type Short = Int where 0 <= it <= 12

test "the rules hold in a disorderly office" (
  seed: u64,
  min_meeting: Short,
  max_pause: Short,
  grace: Short,
) {
  made = chaos(seed)
  history = made.files.rebuild(Tuning { min_meeting, max_pause, grace, abandoned_after: 2 })
  var used = Set<(Text, Int)>(), booked = Set<(Text, Int)>()
  for meeting in history.meetings {
    expect meeting.span.length() >= min_meeting
    expect meeting.booking?.is_canceled != true
    for minute in meeting.span.start..meeting.span.end {
      expect not used.has((meeting.room.key, minute))
      used.add((meeting.room.key, minute))
    }
  }

  for verdict in history.verdicts.filter(verdict => not verdict.booking.is_canceled) {
    slot = verdict.booking.slot
    for minute in slot.span.start..slot.span.end {
      expect verdict.outcome != :no_show or not made.offline.has((slot.room.key, minute))
      if minute < history.span.end { booked.add((slot.room.key, minute)) }
    }
  }

  for room in history.rooms {
    [used_booked, used_unbooked, empty, unwatched, _] = Kind.all.map(
      kind => room.timelines.minutes(kind, Timeline.of([history.span]), history.span)
    ) else panic("there are five kinds")
    expect used_booked + used_unbooked == used.count(place => place.0 == room.name.key)
    expect used_booked + empty + unwatched == booked.count(place => place.0 == room.name.key)
  }

  for found in overruns.displacements(history) {
    expect found.meeting.span.end - found.overran.slot.span.end >= found.lost.length()
    last_minute = "{found.meeting.room.key},{stamp(found.meeting.span.end - 1)[..16]}"
    expect made.files.motion.any(line => line.starts_with(last_minute) and line.contains("motion"))
    verdict = history.verdicts.first_where(verdict => verdict.booking.id == found.displaced.id)
    expect found.fate is :rebooked or verdict?.outcome != :no_show
  }

  for found in series.abandoned(history) {
    expect found.missed <= history.verdicts.count(
      verdict => verdict.booking.series == found.id and verdict.outcome is :no_show
    )
  }
}

test "a room's spelling doesn't split it, and the one that's shown doesn't depend on the order" (
  seed: u64,
) {
  var files = chaos(seed).files, rng = random.new(seed)
  utc = zone.Zone.new_utc()
  plain = report.as_text(files.rebuild(Tuning {}), Section.all, utc)
  for edit line in files.motion {
    if rng.below(2) == 0 { line = line.replace("oak", "Oak") }
  }

  files.motion.push("OAK,{stamp(0)},heartbeat,0")
  rng.shuffle(edit files.motion)
  expect report.as_csv(files.rebuild(Tuning {}), :rooms, utc).contains("\nOAK,")
  expect report.as_text(files.rebuild(Tuning {}), Section.all, utc).lower_ascii()
    == plain.lower_ascii()
}

// Puts about half of the lines in upper case.
fn respelled(lines: [Text], edit rng: random.Rng) -> List<Text> {
  lines.map(line => if rng.below(2) == 0 { line.upper_ascii() } else { copy line })
}

test "the case of the names in any file changes nothing but how they're shown" (seed: u64) {
  var files = chaos(seed).files, rng = random.new(seed)
  utc = zone.Zone.new_utc()

  // Each row is repeated, and one organizer gets a name.
  files.bookings = (files.bookings + files.bookings).map(row => Row {
    ..row,
    organizer: row.organizer.replace("0", "ann"),
  })

  plain = files.rebuild(Tuning {})
  for edit row in files.bookings {
    if rng.below(2) == 0 {
      row.room = row.room.upper_ascii()
      row.organizer = row.organizer.upper_ascii()
      row.status = row.status.upper_ascii()
    }
  }

  files.motion = respelled(files.motion, edit rng)
  files.displays = respelled(files.displays, edit rng)
  mixed = files.rebuild(Tuning {})
  shown = report.as_text(mixed, Section.all, utc)
  expect shown.lower_ascii() == report.as_text(plain, Section.all, utc).lower_ascii()

  rng.shuffle(edit files.bookings)
  expect report.as_text(files.rebuild(Tuning {}), Section.all, utc) == shown
}

// Returns the cells of a printed table, without its headings. Only a last column has commas.
fn printed(
  history: History,
  section: Section,
  local_zone: zone.Zone = zone.Zone.new_utc(),
  opening: Opening = Opening {},
) -> List<List<Text>> {
  report.as_csv(history, section, local_zone, opening)
    .lines()[1..]
    .map(line => line.split(',').map(cell => cell.replace(`"`, "")))
}

fn number(cell: Str) -> Int { cell.to_int() else panic("the cell holds a number") }

// Reads a printed time on 1 January 1970.
fn minute_in(cell: Str) -> Int { helpers.at(cell[11..]) }

// Returns the minutes of a room's rows, in a table that begins with a room, a start and an end.
fn minutes_listed(rows: [List<Text>], room: Str) -> Set<Int> {
  var minutes = Set<Int>()
  for row in rows.filter(row => row[0] == room) {
    expect number(row[3]) == minute_in(row[2]) - minute_in(row[1])
    for minute in minute_in(row[1])..minute_in(row[2]) {
      expect not minutes.has(minute)
      minutes.add(minute)
    }
  }

  minutes
}

test "the printed minutes are those of the printed meetings, bookings and outages" (seed: u64) {
  history = chaos(seed).files.rebuild(Tuning {})
  rooms = printed(history, :rooms)
  expect rooms.map(row => row[0]) == ["elm", "oak"]
  for room in rooms {
    used = minutes_listed(printed(history, :meetings), room[0])
    offline = minutes_listed(printed(history, :outages), room[0])
    var booked = Set<Int>()
    for row in printed(history, :bookings).filter(row => row[2] == room[0]) {
      for minute in minute_in(row[3])..minute_in(row[3]) + number(row[4]) {
        expect row[6] != "no-show" or not offline.has(minute)
        if row[6] != "canceled" and minute < history.span.end { booked.add(minute) }
      }
    }

    empty = booked.difference(used)
    expect room[1..].map(cell => number(cell)) == [
      used.intersection(booked).size,
      used.difference(booked).size,
      empty.difference(offline).size,
      empty.intersection(offline).size,
      history.span.length() - used.union(booked).size,
    ]
    expect printed(history, :outages).filter(row => row[0] == room[0]).sum(row => number(row[4]))
      == booked.intersection(offline).size
  }
}

// The office's clock begins on a Wednesday evening, passes midnight, and is then put back or
// forward.
data Odd { shift: ClockShift, hours: List<(u8, u8, u8, u8)>, closed: Edge?, from: Edge?, to: Edge? }
type ClockShift = Int where -90 <= it <= 90
type Edge = Int where -1 <= it <= 0  // This is the day before that midnight, or the day after.

fn Odd.zone(self) -> zone.Zone {
  before = zone.Offset { seconds: -100 * 60, name: "" }
  after = zone.Offset { seconds: (@shift - 100) * 60, name: "" }
  zone.Zone.from_changes(before, [(helpers.moment(150), after)])
}

fn Odd.opening(self) -> Opening {
  Opening {
    hours: @hours.first_items(3).map(((first, last, start, length)) => Hours {
      first: first % 7,
      last: last % 7,
      start: if start < 128 { Int(start) } else { 1184 + Int(start) },
      end: if start < 128 { Int(start) + Int(length) + 1 } else { 1440 },
    }),
    closed: if @closed is some(day) { [Date.from_day_number(day)] } else { [] },
    from: @from.map(day => Date.from_day_number(day)),
    to: @to.map(day => Date.from_day_number(day)),
  }
}

fn Odd.open_minutes(self, start: Int, end: Int) -> List<Int> {
  (opening, local_zone) = (@opening(), @zone())
  var minutes = List<Int>()
  for minute in start..end {
    if helpers.is_open(opening, minute, local_zone) { minutes.push(minute) }
  }

  minutes
}

// One room in one minute.
data Cell { minute: Int, is_booked: Bool, is_used: Bool, is_offline: Bool }

// Goes by the tables that are printed with no options.
fn cells_of(history: History, room: Str, minutes: [Int]) -> List<Cell> {
  used = minutes_listed(printed(history, :meetings), room)
  offline = minutes_listed(printed(history, :outages), room)
  slots = printed(history, :bookings)
    .filter(row => row[2] == room and row[6] != "canceled")
    .map(row => (minute_in(row[3]), number(row[4])))
  minutes.map(minute => Cell {
    minute,
    is_booked: slots.any(((start, length)) => start <= minute < start + length),
    is_used: used.has(minute),
    is_offline: offline.has(minute),
  })
}

fn share(cells: [Cell], counts: fn(Cell) -> Bool) -> Text {
  if cells.is_empty() { return "n/a" }
  "{(F64(100 * cells.count(counts)) / F64(cells.size)).round()}"
}

fn rates_row(name: Str, cells: [Cell]) -> List<Text> {
  watched = cells.filter(cell => not cell.is_offline)
  [
    name,
    "{cells.size}",
    "{watched.size}",
    share(watched, cell => cell.is_booked),
    share(watched, cell => cell.is_used),
    share(watched.filter(cell => cell.is_booked), cell => not cell.is_used),
  ]
}

fn peak(cells: [Cell], counts: fn(Cell) -> Bool) -> Text {
  var rooms = Map<Int, Int>()
  for cell in cells.filter(counts) { rooms.increment(cell.minute) }
  "{rooms.values().max() else 0}"
}

test "the rates and peaks are those of a count of each open minute" (seed: u64, odd: Odd) {
  history = chaos(seed).files.rebuild(Tuning {})
  (opening, local_zone) = (odd.opening(), odd.zone())
  open = odd.open_minutes(history.span.start, history.span.end)
  expect opening.touches(history.span, local_zone) == not open.is_empty()
  (elm, oak) = (cells_of(history, "elm", open), cells_of(history, "oak", open))
  both = elm + oak
  expect printed(history, :use, local_zone, opening)
    == [rates_row("elm", elm), rates_row("oak", oak), rates_row("All rooms", both)]

  by_hour = both.group_by(cell => local_zone.format("%u %a %H:00", helpers.moment(cell.minute)))
  expect printed(history, :week, local_zone, opening) == by_hour.keys().sorted().map(hour => {
    cells = by_hour[hour]
    rates = rates_row("", cells)
    row: List<Text> = [
      hour[2..5],
      hour[6..],
      rates[3],
      rates[4],
      peak(cells, cell => cell.is_booked),
      peak(cells, cell => cell.is_used),
      peak(cells, cell => cell.is_used or cell.is_offline),
    ]
    row
  })
}

test "the options only choose among the rows that are listed without them" (seed: u64, odd: Odd) {
  history = chaos(seed).files.rebuild(Tuning { abandoned_after: 1 })
  (opening, local_zone) = (odd.opening(), odd.zone())
  expect printed(history, :abandoned, local_zone, opening)
    == printed(history, :abandoned, local_zone)

  // Each has a table, and its columns for a start and a length.
  for (section, start, length) in [(Section.meetings, 1, 3), (:outages, 1, 3), (:bookings, 3, 4)] {
    var expected = List<List<Text>>()
    whole = printed(history, section, local_zone)
    for at, row in printed(history, section) {
      from = minute_in(row[start])
      if not odd.open_minutes(from, from + number(row[length])).is_empty() {
        expected.push(whole[at])
      }
    }

    expect printed(history, section, local_zone, opening) == expected
  }
}

test "two adjoining periods' minutes add up to the whole's" (seed: u64, odd: Odd) {
  history = chaos(seed).files.rebuild(Tuning {})
  whole = Opening { ..odd.opening(), from: none, to: none }
  earlier = Opening { ..whole, to: Date.from_day_number(-1) }
  later = Opening { ..whole, from: Date.from_day_number(0) }
  for (section, last_column) in [(Section.rooms, 5), (:use, 2)] {
    [sum, first, second] = [whole, earlier, later].map(
      opening => printed(history, section, odd.zone(), opening)
        .flat_map(row => row[1..=last_column].map(cell => number(cell)))
    ) else panic("there are three")
    for at, minutes in sum { expect minutes == first[at] + second[at] }
  }
}

// Says whether a printed booking was canceled after a printed walk-in began that fits its slot.
fn was_canceled_afterward(booking: [Text], history: History) -> Bool {
  verdict = history.verdicts.first_where(verdict => verdict.booking.id == booking[0])
  canceled_at = verdict?.booking.canceled_at else return false
  due = minute_in(booking[3])
  end = due + number(booking[4])
  var start = due
  for row in printed(history, :meetings).filter(row => row[0] == booking[2]) {
    (came, left) = (minute_in(row[1]), minute_in(row[2]))
    fits = 2 * came < start + end
      and 2 * (min(left, end) - max(came, start)) >= min(left - came, end - start)
    if row[5] == "(walk-in)" and fits and came < canceled_at { return true }
    start = if came < due < left < end { left } else { due }  // The next people had to wait.
  }

  false
}

test "the printed series are those with enough printed no-shows since they last met" (seed: u64) {
  abandoned_after = each(1, 2)
  history = chaos(seed).files.rebuild(Tuning { abandoned_after })
  var expected = List<(Text, Int)>()
  for parity in 0..2 {
    own = printed(history, :bookings).filter(row => number(row[0]) % 2 == parity)
    met = own
      .filter(row => row[6].starts_with("held") or was_canceled_afterward(row, history))
      .map(row => minute_in(row[3]))
      .max()
    missed = own.count(row => row[6] == "no-show" and minute_in(row[3]) > (met else -1))
    if missed >= abandoned_after { expected.push(("s{parity}", missed)) }
  }

  expect printed(history, :abandoned).map(row => (row[0], number(row[5]))).sorted() == expected
}

test "occurrences canceled at no time change nothing but the list of bookings" (seed: u64) {
  var files = chaos(seed).files, rng = random.new(seed)
  utc = zone.Zone.new_utc()
  tuning = Tuning { abandoned_after: 1 }
  sections = Section.all.filter(section => section is not :summary | :bookings)
  without = report.as_text(files.rebuild(tuning), sections, utc)
  for id in 100..110 {
    start = 15 * rng.below(40)
    files.bookings.push(Row {
      id: "{id}",
      room: either_room(edit rng),
      slot: lasting(start, 30),
      organizer: "{id % 3}",
      series: "s{id % 2}",
      status: "canceled",
    })
  }

  expect report.as_text(files.rebuild(tuning), sections, utc) == without
}

data Change { status: Text, second: Int }

// A booking whose status keeps changing. Its changes are in no order, and often tie.
data Fickle { id: Text, room: Text, slot: Span, changes: List<Change> }

fn Files.add_fickle_bookings(edit self, seed: u64) -> List<Fickle> {
  var rng = random.new(seed), added = List<Fickle>()
  for id in 100..110 {
    room = either_room(edit rng)
    start = 15 * rng.below(17)
    slot = lasting(start, each_of(edit rng, [1, 15, 30, 60]))
    row = Row { id: "{id}", slot, room, organizer: "{id % 3}", series: "s{id % 2}" }
    @bookings.push(Row { ..row, status: "confirmed" })
    var changes = List<Change>()
    for _ in 0..1 + rng.below(3) {
      status = ["released", "released", "released", "canceled", "tentative"][rng.below(5)]
      second = 60 * (start + each_of(edit rng, [-5, 0, 1, 10, 10, 70])) + 59 * rng.below(2)
      @bookings.push(row.changed(status, stamp(0, second)))
      changes.push(Change { status, second })
    }

    added.push(Fickle { id: "{id}", room, slot, changes })
  }

  added
}

// Goes by the booking's rows and the printed meetings and outages. Returns none if it stands.
fn Fickle.outcome(self, history: History) -> Str? {
  stood = @changes.filter(change => change.status == "tentative").map(change => change.second).max()
  since = @changes.filter(
    change => change.status != "tentative"
      and (stood is not some(second) or change.second >= second)
  )
  release = (try since.map(change => change.second).min()).floor_div(60)
  if since.any(change => change.status == "canceled") or release <= @slot.start {
    return "canceled"
  }

  used = minutes_listed(printed(history, :meetings), @room)
  offline = minutes_listed(printed(history, :outages), @room)
  minutes = List.filled_by(@slot.length(), at => @slot.start + at)
  if minutes.any(minute => minute < release and used.has(minute)) { return "canceled" }
  if @slot.end > history.span.end { return "outside the logs" }
  if minutes.any(minute => offline.has(minute)) { "sensors offline" } else { "no-show" }
}

test "a released booking's outcome follows from its rows, the meetings and the outages" (
  seed: u64,
) {
  var made = chaos(seed)
  added = made.files.add_fickle_bookings(seed)
  history = made.files.rebuild(Tuning {})
  shown = Map.of(printed(history, :bookings), row => (row[0], row[6]))
  for booking in added {
    if booking.outcome(history) is some(expected) { expect shown[booking.id] == expected }
    for minute in booking.slot.start..booking.slot.end {
      expect shown[booking.id] != "no-show" or not made.offline.has((booking.room, minute))
    }
  }

  for verdict in history.verdicts {
    expect not verdict.met_before_canceling or verdict.outcome is :canceled
  }
}

test "a release gives the same meetings, overruns and minutes as a cancellation" (seed: u64) {
  var files = chaos(seed).files, rng = random.new(seed)
  utc = zone.Zone.new_utc()
  files.replace_status("canceled", "released")
  _ = files.add_fickle_bookings(seed)
  released = files.rebuild(Tuning {})
  rng.shuffle(edit files.bookings)
  expect printed(files.rebuild(Tuning {}), :bookings) == printed(released, :bookings)

  files.replace_status("released", "canceled")
  sections = Section.all.filter(section => section is not :summary | :bookings | :abandoned)
  expect report.as_text(released, sections, utc)
    == report.as_text(files.rebuild(Tuning {}), sections, utc)
}

// What really became of one day's occurrence. On the last four, other people use a room.
type Day =
  | missed
  | met
  | met_then_canceled
  | waited_then_canceled
  | canceled_before_walk_in
  | canceled_at_no_time
  | canceled_after_late_walk_in
  | canceled_after_walk_in_elsewhere

type Days = List<Day> where it.size <= 6

fn Files.add_motion(edit self, room: Str, start: Int, end: Int) {
  for minute in start..end { @motion.push("{room},{stamp(minute)},motion,") }
}

// Adds a day of a series that's booked in Oak for an hour from `due`.
fn Files.add_occurrence(edit self, edit rng: random.Rng, day: Day, due: Int) {
  for hour in -2..=2 { @motion.push("oak,{stamp(due + 60 * hour)},heartbeat,") }
  came = due + match day {
    :waited_then_canceled => 31 + rng.below(9)
    :canceled_after_late_walk_in => 30 + rng.below(10)
    else => rng.below(40) - 10
  }

  if day is not :missed {
    room = if day is :canceled_after_walk_in_elsewhere { "elm" } else { "oak" }
    @add_motion(room, came, due + 50 + rng.below(15))
  }

  if day is :waited_then_canceled {
    @bookings.push(Row { id: "before{due}", slot: lasting(due - 60, 60), organizer: "bo" })
    @add_motion("oak", due - 60, due + 20)
  }

  row = Row { id: "{due}", slot: lasting(due, 60), organizer: "ann", series: "sync" }
  if day is :missed | :met or rng.below(2) == 0 {
    @bookings.push(Row { ..row, changed_at: stamp(0) })
  }

  margin = each_of(edit rng, [0, 1, 20, 2000])
  match day {
    :missed | :met => {}
    :canceled_at_no_time => @bookings.push(Row { ..row, status: "canceled" })
    else => {
      canceled = if day is :canceled_before_walk_in { came - margin } else { came + 1 + margin }
      @bookings.push(row.changed("canceled", stamp(canceled, rng.below(60))))

      // Some calendars list a canceled booking again whenever it's touched.
      if rng.below(2) == 0 {
        @bookings.push(row.changed("canceled", stamp(canceled + 3000)))
      }
    }
  }
}

test "a series is charged with just the no-shows since its group really last met" (
  days: Days,
  seed: u64,
) {
  var files = Files {}, rng = random.new(seed), missed = 0, last_met: Int? = none
  all_days = days + [:missed]
  for at, day in all_days {
    due = (at + 2) * 24 * 60
    files.add_occurrence(edit rng, day, due)
    if day is :missed { missed += 1 }
    if day is :met | :met_then_canceled | :waited_then_canceled {
      missed = 0
      last_met = due
    }
  }

  history = files.rebuild(Tuning { abandoned_after: 1 })
  expect series.abandoned(history).map(found => (found.missed, found.last_met))
    == [(missed, last_met)]

  // A canceled occurrence is still listed as that, and whoever came as a walk-in.
  canceled = days.count(day => day is not :missed | :met)
  expect history.verdicts.count(verdict => verdict.outcome is :canceled) == canceled
  expect history.meetings.count(meeting => meeting.booking is none) == canceled
}

// Another group that's booked in Elm at the same time, and isn't seen there.
data Stranger { is_shut_out: Bool, had_booked_oak: Bool, laptop: Owner? }
type Owner = ann | zed | guest

test "only another group's laptop takes a meeting from a series that was canceled after it" (
  stranger: Stranger,
  seed: u64,
) {
  var files = Files {}, rng = random.new(seed)
  (first, due) = (2 * 24 * 60, 3 * 24 * 60)
  files.add_occurrence(edit rng, :missed, first)
  files.add_occurrence(edit rng, each(Day.met_then_canceled, Day.waited_then_canceled), due)
  if rng.below(2) == 0 { files.replace_status("canceled", "released") }

  other = Row { id: "other", slot: lasting(due, 60), organizer: "zed", changed_at: stamp(0) }
  files.bookings.push(Row { ..other, room: "elm", changed_at: stamp(1) })
  if stranger.had_booked_oak { files.bookings.push(other) }
  for hour in -2..=2 { files.motion.push("elm,{stamp(due + 60 * hour)},heartbeat,") }
  if stranger.is_shut_out { files.add_motion("elm", due - 60, due + 8) }
  if stranger.laptop is some(owner) { files.add_laptop("oak", owner.name, due + 42, due + 48) }

  history = files.rebuild(Tuning { abandoned_after: 1 })
  is_theirs = stranger.laptop == :zed
  expect history.verdicts.any(verdict => verdict.outcome is :moved) == is_theirs
  expect series.abandoned(history).is_empty() == not is_theirs
}

// How a sensor's outage shows in its log.
type Trace = offline_late | offline_on_return | only_online

// The truth here is when the sensor had no power, and not what the rules make of its log.
test "no no-show falls in a motion sensor's power cut, whatever it managed to log" {
  trace = each(Trace.all)
  is_display = each(false, true)
  down = each(61, 75, 119, 120, 121)
  up = down + each(1, 30, 59, 150)
  if is_display and trace is not :only_online { return }  // A display's `offline` is believed.

  var files = Files {}
  for minute in 0..=360 by 60 {
    if is_display or not (down <= minute <= up) {
      files.motion.push("oak,{stamp(minute)},heartbeat,")
    }
  }

  files.displays.push("oak,{stamp(40)},disconnect,")
  edit log = if is_display { files.displays } else { files.motion }
  log.push("oak,{stamp(up, 40)},online,")
  match trace {
    :offline_late => log.push("oak,{stamp((down + up) / 2, 10)},offline,")
    :offline_on_return => log.push("oak,{stamp(up, 10)},offline,")
    :only_online => {}
  }

  for minute in 0..360 {
    files.bookings.push(Row { id: "{minute}", slot: lasting(minute, 1) })
  }

  for minute, verdict in files.rebuild(Tuning {}).verdicts {
    if is_display or minute < 40 or minute > up {
      expect verdict.outcome == :no_show  // A display's lone `online` is no outage.
    } else if minute >= down {
      expect verdict.outcome == :unwatched
    }
  }
}

// Oak is booked at 9:00 and at 10:00. Its sensor misses the motion in the outage, which it logs
// unless it never comes back. Returns the minutes that the first group is blamed for.
fn blamed(moving: Str, outage: Span? = none) -> Int {
  var files = Files {}
  for hour in [9, 10] {
    files.bookings.push(Row { id: "{hour}", slot: lasting(hour * 60, 60), organizer: "{hour}" })
  }

  for (event, times) in [("motion", moving), ("heartbeat", "8:00-13:00/30")] {
    for minute in helpers.motion(times) {
      is_missed = outage is some(down) and down.start <= minute < down.end
      if not is_missed { files.motion.push("oak,{stamp(minute, 30)},{event},") }
    }
  }

  if outage is some(down) and down.end < forever {
    files.motion.push("oak,{stamp(down.start)},offline,")
    files.motion.push("oak,{stamp(down.end)},online,")
  }

  overruns.displacements(files.rebuild(Tuning {})).sum(found => found.lost.length())
}

test "neither an outage nor the end of the logs is taken for the end of an overrun" {
  expect blamed("9:00-11:00") == 0
  expect blamed("9:00-11:00", helpers.span(each("10:20-10:26", "10:20-10:40"))) == 0
  expect blamed("9:00-11:00", Span { start: helpers.at("10:20"), end: forever }) == 0
}

test "a short meeting that an outage breaks up isn't added to the one before" {
  expect blamed("9:00-10:11 10:18-10:28", helpers.span("10:22-10:27")) == 11
  expect blamed("9:00-9:44 9:51-10:07", helpers.span("9:56-10:03")) == 0
}

test "an outage never adds to what a group is blamed for" (seed: u64) {
  var rng = random.new(seed)
  left = helpers.at("9:40") + rng.below(50)
  came = left + rng.below(8)
  first = helpers.clocks(Span { start: helpers.at("9:00"), end: left })
  second = helpers.clocks(Span { start: came, end: came + 5 + rng.below(60) })
  rush = if rng.below(3) == 0 { " {helpers.clock(came)}".repeat(4) } else { "" }
  moving = "{first} {second}{rush}"

  without_outage = blamed(moving)
  for _ in 0..10 {
    start = helpers.at("9:30") + rng.below(75)
    end = if rng.below(5) == 0 { forever } else { start + 1 + rng.below(25) }
    expect blamed(moving, Span { start, end }) <= without_outage
  }
}

// Ann has Oak until 10:00, and other people may follow her, with or without a sign of it.
fn changeover_morning(edit rng: random.Rng) -> Files {
  var files = Files {}
  (start, due) = (helpers.at("9:00"), helpers.at("10:00"))
  files.bookings.push(Row { id: "a", slot: Span { start, end: due }, organizer: "ann" })
  for hour in 8..15 { files.motion.push("oak,{stamp(60 * hour)},heartbeat,") }

  left = due - 20 + rng.below(60)
  came = left + each_of(edit rng, [0, 0, 1, 4, 9])
  end = came + 3 + rng.below(each_of(edit rng, [30, 150]))
  files.add_motion("oak", start, left)
  files.add_motion("oak", came, end)
  for _ in 0..each_of(edit rng, [0, 0, 4]) { files.add_motion("oak", came, came + 1) }
  if rng.below(3) == 0 { files.add_laptop("oak", "ann", start + 2, left) }
  if rng.below(3) == 0 { files.add_laptop("oak", "guest", came + 1, end) }
  files
}

fn Files.add_laptop(edit self, room: Str, laptop: Str, start: Int, end: Int) {
  @displays.push("{room},{stamp(start)},connect,{laptop}")
  @displays.push("{room},{stamp(end)},disconnect,{laptop}")
}

// Returns the meetings that there are with these rows added to the calendar.
fn Files.meetings_with(self, rows: List<Row>) -> List<Meeting> {
  Files { ..self, bookings: @bookings + rows }.rebuild(Tuning {}).meetings
}

test "a slot that's given up once it's begun ends the meeting before as if it stood" (seed: u64) {
  var rng = random.new(seed)
  files = changeover_morning(edit rng)
  start = helpers.at("10:00") + each_of(edit rng, [0, 0, 10, 30])
  organizer = if rng.below(5) == 0 { "ann" } else { "bob" }
  row = Row { id: "b", slot: lasting(start, each_of(edit rng, [15, 60, 180])), organizer }
  status = if rng.below(2) == 0 { "released" } else { "canceled" }
  standing = files.meetings_with([row])

  var rows: List<Row> = [row.changed(status, stamp(start + each_of(edit rng, [1, 10, 3000])))]
  match rng.below(3) {
    0 => {}
    1 => rows.push(row)
    else =>
      rows += [row, Row { ..row, room: "elm", slot: lasting(9000, 60), changed_at: stamp(8000) }]
  }

  late = files.meetings_with(rows)
  expect late[0] == standing[0]
  expect late.get(1)?.changeover == standing.get(1)?.changeover
  expect late.all(meeting => meeting.booking?.id != "b")

  early = row.changed(status, stamp(start - each_of(edit rng, [0, 1, 30]), 59))
  for change in [early, Row { ..row, status: "canceled" }] {
    expect files.meetings_with([row, change]) == files.meetings_with([])
  }
}

// What became of Bob's booking, which followed Ann's in Oak.
type Sequel = stands | released | canceled_at_once | rebooked

test "a meeting ends by its booked end, or when the next organizer's laptop is connected" (
  sequel: Sequel,
  has_moved_in: Bool,
  seed: u64,
) {
  var rng = random.new(seed), files = changeover_morning(edit rng)
  due = helpers.at("10:00")
  files.displays.clear()
  files.add_laptop("oak", "ann", due - 58, due - 50)
  if has_moved_in { files.bookings[0].room = "elm" }

  start = due + each_of(edit rng, [0, 0, 20])
  row = Row { id: "b", slot: lasting(start, 60), organizer: "Bob" }
  files.bookings.push(row)
  match sequel {
    :stands => {}
    :released => files.bookings.push(row.changed("released", stamp(start + 10)))
    :canceled_at_once => files.bookings.push(row.changed("canceled", stamp(start)))
    :rebooked =>
      files.bookings.push(Row { ..row, slot: lasting(900, 60), changed_at: stamp(start + 5) })
  }

  // He may have tried it earlier, and unplugged it before his slot.
  plugged = due - 30 + rng.below(70)
  unplugged = max(plugged, start) + 1 + rng.below(50)
  files.add_laptop("oak", "bob", plugged, unplugged)
  if plugged > due - 10 and rng.below(2) == 0 { files.add_laptop("oak", "bob", due - 20, due - 14) }

  history = files.rebuild(Tuning {})
  for found in overruns.displacements(history) { expect found.lost.end <= plugged }
  if sequel is :canceled_at_once | :rebooked { return }
  for meeting in history.meetings.filter(meeting => meeting.booking?.id == "a") {
    expect meeting.span.end <= max(due, plugged)
  }
}

// A group that's booked until 10:00 meets in Oak, and another is booked there next. Elm has a
// walk-in that the next group could be taken for.
data Morning { group: Group, next: Next, is_replugged: Bool, leaves_in_a_rush: Bool }
type Group = booked_here | booked_elsewhere | shut_out
type Next = none_booked | absent | absent_from_half_hour | very_late

// Returns the tables that say who met, who overran and who didn't come.
fn Morning.report(self, left: Int, looks: Str, unplugged: Int) -> Text {
  var booked = match @group {
    :booked_here => helpers.bookings("a@9:00-10:00")
    :booked_elsewhere => helpers.bookings("a@9:00-10:00", "Ash")
    :shut_out =>
      helpers.bookings("z@8:00-9:00 a@9:00-10:00", "Ash") + helpers.bookings("y@9:00-9:45")
  }

  if @next is not :none_booked {
    booked += helpers.bookings(
      "b@10:00-{if @next is :absent_from_half_hour { "10:30" } else { "11:30" }}"
    )
  }

  moving = "9:00-{helpers.clock(left)} {looks}"
    + (if @leaves_in_a_rush { " {helpers.clock(left - 1)}".repeat(4) } else { "" })
    + (if @next is :very_late { " 10:52-11:30" } else { "" })
  connected =
    (if @is_replugged { "a@9:02-9:40 a@9:46" } else { "a@9:02" }) + "-{helpers.clock(unplugged)}"
  rooms = [
    helpers.room("Oak", moving, connected),
    helpers.room("Elm", "10:02-11:28"),
    helpers.room("Ash", if @group is :shut_out { "8:00-9:20" } else { "" }),
  ]
  sections = Section.all.filter(section => section is not :outages)
  report.as_text(helpers.rebuilt(booked, rooms), sections, zone.Zone.new_utc())
}

test "a laptop that's left behind counts as if it were unplugged once its group was out" (
  morning: Morning,
  seed: u64,
) {
  // A group that moved has no booked end until it's traced. Till then its laptop counts as a
  // walk-in's does, and so can be taken for the next group, or for what that group waited for.
  if morning.group is not :booked_here
      and (morning.is_replugged or morning.next is :absent_from_half_hour | :very_late) {
    return
  }

  var rng = random.new(seed), looks = ""
  left = helpers.at("9:52") + rng.below(20)
  for _ in 0..rng.below(3) {
    looks.add(" {helpers.clock(max(left, 600) + 3 + rng.below(25))}")
  }

  due_out = max(left, helpers.at("10:00"))
  expect morning.report(left, looks, due_out + 1 + rng.below(left + 30 - due_out))
    == morning.report(left, looks, due_out)
}

test "the order of the rows doesn't change the report" (seed: u64) {
  var files = chaos(seed).files, rng = random.new(seed)
  utc = zone.Zone.new_utc()
  in_order = report.as_text(files.rebuild(Tuning {}), Section.all, utc)
  rng.shuffle(edit files.bookings)
  rng.shuffle(edit files.motion)
  rng.shuffle(edit files.displays)
  expect report.as_text(files.rebuild(Tuning {}), Section.all, utc) == in_order
}

// An ordinary office, with what really happened to its bookings, by their ids.
type Office { files: Files = Files {}, no_shows: Set<Text> = Set(), displaced: Set<Text> = Set() }

// People trip the sensor in three minutes out of four, and most plug a laptop in.
fn Office.meet(edit self, edit rng: random.Rng, room: Int, span: Span, organizer: Int) {
  for minute in span.start..span.end {
    is_edge = minute == span.start or minute == span.end - 1

    // In half of the rooms, the sensor reports at most once a minute.
    events = if is_edge { 1 + 4 * (room % 2) } else if rng.below(4) > 0 { 1 } else { 0 }
    for _ in 0..events {
      @files.motion.push("{room},{stamp(minute, rng.below(60))},motion,")
    }
  }

  if rng.below(10) < 7 {
    @files.displays.push("{room},{stamp(span.start + 1 + rng.below(4))},connect,pc{organizer}")
    @files.displays.push("{room},{stamp(span.end - 1 - rng.below(2))},disconnect,pc{organizer}")
  }
}

// Four rooms are booked every hour from 9:00 to 17:00, for 20 days.
fn ordinary_office(seed: u64) -> Office {
  var rng = random.new(seed), office = Office {}
  for room in 0..4 {
    var free_at = 0
    for hour in 0..20 * 24 {
      start = hour * 60
      office.files.motion.push("{room},{stamp(start)},heartbeat,")
      if not (9 <= hour % 24 < 17) { continue }

      id = "{room}-{hour}"
      organizer = room * 24 + hour % 24
      office.files.bookings.push(Row {
        id,
        slot: lasting(start, 60),
        room: "{room}",
        organizer: "{organizer}",
      })

      if free_at > start + 5 { office.displaced.add(id) }
      if free_at <= start and rng.below(5) == 0 {
        office.no_shows.add(id)
        for _ in 0..rng.below(3) {
          office.files.motion.push("{room},{stamp(start + rng.below(60))},motion,")
        }

        continue
      }

      arrival = max(free_at, start) + rng.below(4)
      free_at = start + 60 + if rng.below(6) == 0 { 8 + rng.below(15) } else { -rng.below(8) }
      office.meet(edit rng, room, Span { start: arrival, end: free_at }, organizer)
    }
  }

  office
}

// Returns the percentage of the first set that's in the second.
fn share_in(part: Set<Text>, whole: Set<Text>) -> Int {
  100 * part.count(id => whole.has(id)) / part.size
}

test "an ordinary office is rebuilt nearly as it happened" {
  set_time_limit(120s)
  office = ordinary_office(each(1, 2, 3))
  history = office.files.rebuild(Tuning {})
  no_shows = Set.of(
    history.verdicts
      .filter(verdict => verdict.outcome is :no_show)
      .map(verdict => verdict.booking.id)
  )
  displaced = Set.of(overruns.displacements(history).map(found => found.displaced.id))
  expect no_shows == office.no_shows

  // Some changeovers leave no sign. The calendar then decides, so that overrun goes unreported.
  // So does one whose last minutes have too little motion.
  expect share_in(displaced, office.displaced) >= 95
  expect share_in(office.displaced, displaced) >= 69
}
