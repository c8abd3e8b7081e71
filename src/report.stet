// Lays out what was found as tables, for a terminal or a spreadsheet.
import csv
import unicode
import zone { Zone }
import ./clock
import ./history { History }
import ./ledger { Kind }
import ./meetings { Meeting }
import ./moves
import ./opening { Opening }
import ./outcomes { Outcome }
import ./overruns
import ./rates { Tally }
import ./series
import ./timeline { Minute, Timeline }
import ./verdicts { Verdict }
import ./week

pub table Section | title: Str {
  summary         | "Summary"
  rooms           | "Minutes in each room"
  use             | "Rate of use"
  week            | "Use through the week"
  overruns        | "Overruns that displaced the next group"
  moves           | "Moves to other rooms"
  abandoned       | "Series that appear to be abandoned"
  meetings        | "Meetings"
  bookings        | "Bookings"
  outages         | "Sensor outages"
}

pub fn usual_sections(opening: Opening) -> List<Section> {
  var sections: List<Section> = [:summary, :rooms]
  if not opening.hours.is_empty() { sections.push(:use) }
  sections + [:overruns, :moves, :abandoned]
}

// A column whose heading begins with # holds numbers. The # isn't shown.
type Table { headings: List<Text>, rows: List<List<Text>> }

// The logs have to cover an open minute.
pub fn as_text(
  history: History,
  sections: [Section],
  local_zone: Zone,
  opening: Opening = Opening {},
) -> Text {
  sections
    .map(section => {
      contents = table_of(section, history, local_zone, opening)
      if contents.rows.is_empty() { return "{section.title}: none\n" }
      alignments: List<unicode.Align> = contents.headings.map(
        heading => if heading.starts_with("#") { unicode.Align.right } else { :left }
      )
      "{section.title}\n{unicode.format_table(contents.with_headings(), alignments)}"
    })
    .join("\n")
}

pub fn as_csv(
  history: History,
  section: Section,
  local_zone: Zone,
  opening: Opening = Opening {},
) -> Text {
  var writer = csv.Writer.for_people(',', line_ending: :lf)
  for row in table_of(section, history, local_zone, opening).with_headings() {
    writer.write_row(row)
  }

  writer.take_text()
}

fn Table.with_headings(self) -> List<List<Text>> {
  var lines: List<List<Text>> = [@headings.map(heading => "{heading.trim_prefix("#")}")]
  lines.extend(@rows)
  lines
}

fn table_of(section: Section, history: History, local_zone: Zone, opening: Opening) -> Table {
  match section {
    :summary => summary_table(history, local_zone, opening)
    :rooms => rooms_table(history, opening.within(history.span, local_zone))
    :use => use_table(history, opening.within(history.span, local_zone))
    :week => week_table(history, opening.within(history.span, local_zone), local_zone)
    :overruns => overruns_table(history, local_zone, opening)
    :moves => moves_table(history, local_zone, opening)
    :abandoned => abandoned_table(history, local_zone)
    :meetings => meetings_table(history, local_zone, opening)
    :bookings => bookings_table(history, local_zone, opening)
    :outages => outages_table(history, local_zone, opening)
  }
}

fn when(minute: Minute, local_zone: Zone) -> Text {
  local_zone.format("%F %R", Moment.from_seconds(minute * 60))
}

fn listed_meetings(history: History, local_zone: Zone, opening: Opening) -> List<Meeting> {
  claim result
    == history.meetings.filter(meeting => opening.has_open_minute(meeting.span, local_zone))

  history.meetings.filter(meeting => opening.touches(meeting.span, local_zone))
}

fn listed_verdicts(history: History, local_zone: Zone, opening: Opening) -> List<Verdict> {
  claim result == history.verdicts.filter(
    verdict => opening.has_open_minute(verdict.booking.slot.span, local_zone)
  )

  history.verdicts.filter(verdict => opening.touches(verdict.booking.slot.span, local_zone))
}

fn summary_table(history: History, local_zone: Zone, opening: Opening) -> Table {
  listed = listed_meetings(history, local_zone, opening)
  verdicts = listed_verdicts(history, local_zone, opening)
  walk_ins = listed.count(meeting => meeting.booking is none)
  var rows: List<List<Text>> = [
    ["Meetings with a booking", "{listed.size - walk_ins}"],
    ["Walk-ins", "{walk_ins}"],
  ]
  for outcome in Outcome.all {
    count = verdicts.count(verdict => verdict.outcome == outcome)
    rows.push(["Bookings: {outcome.words}", "{count}"])
  }

  period =
    opening.cut_to_period(history.span, local_zone) else panic("the logs have an open minute")
  logged = "{when(period.start, local_zone)} to {when(period.end, local_zone)}"
  Table { headings: [logged, "#Count"], rows }
}

table heading(kind: Kind) -> Str {
  :used_booked      => "#Booked, used"
  :used_unbooked    => "#Unbooked, used"
  :booked_empty     => "#Booked, empty"
  :booked_unwatched => "#Booked, offline"
  :free             => "#Free"
}

fn rooms_table(history: History, open: Timeline) -> Table {
  claim result.rows.size == history.rooms.size
  claim every at, room in history.rooms {
    result.rows[at].size == 6
      and result.rows[at][0] == room.name.shown
      and result.rows[at][1] == "{room.timelines.minutes(:used_booked, open, history.span)}"
      and result.rows[at][2] == "{room.timelines.minutes(:used_unbooked, open, history.span)}"
      and result.rows[at][3] == "{room.timelines.minutes(:booked_empty, open, history.span)}"
      and result.rows[at][4] == "{room.timelines.minutes(:booked_unwatched, open, history.span)}"
      and result.rows[at][5] == "{room.timelines.minutes(:free, open, history.span)}"
  }

  var headings: List<Text> = ["Room"], rows = List<List<Text>>()
  for kind in Kind.all { headings.push(heading(kind)) }
  for room in history.rooms {
    var row: List<Text> = [room.name.shown]
    for kind in Kind.all {
      row.push("{room.timelines.minutes(kind, open, history.span)}")
    }

    rows.push(row)
  }

  Table { headings, rows }
}

fn rate(part: Int, whole: Int) -> Text {
  rates.percent(part, whole).map(share => "{share}") else "n/a"
}

fn use_row(name: Str, tally: Tally) -> List<Text> {
  [
    name,
    "{tally.open}",
    "{tally.watched}",
    rate(tally.booked, tally.watched),
    rate(tally.used, tally.watched),
    rate(tally.wasted, tally.booked),
  ]
}

fn use_table(history: History, open: Timeline) -> Table {
  claim result.rows.size == history.rooms.size + 1
  claim every at, room in history.rooms {
    result.rows[at] == use_row(room.name.shown, Tally.of(room.timelines, open, history.span))
  }

  var rows = List<List<Text>>(), total = Tally {}
  for room in history.rooms {
    tally = Tally.of(room.timelines, open, history.span)
    rows.push(use_row(room.name.shown, tally))
    total.add(tally)
  }

  rows.push(use_row("All rooms", total))
  Table { headings: ["Room", "#Open", "#Watched", "#Booked %", "#Used %", "#Wasted %"], rows }
}

fn week_table(history: History, open: Timeline, local_zone: Zone) -> Table {
  var rows = List<List<Text>>()
  for hour, load in week.loads(history.rooms, open, history.span, local_zone) {
    if load.tally.open == 0 { continue }
    rows.push([
      clock.day_names[hour / 24],
      clock.time_text(hour % 24 * 60),
      rate(load.tally.booked, load.tally.watched),
      rate(load.tally.used, load.tally.watched),
      "{load.most_booked}",
      "{load.most_used}",
      "{load.most_possible}",
    ])
  }

  Table {
    headings: [
      "Day", "Hour", "#Booked %", "#Used %", "#Most booked", "#Most used", "#Most possible",
    ],
    rows,
  }
}

fn overruns_table(history: History, local_zone: Zone, opening: Opening) -> Table {
  listed =
    overruns.displacements(history).filter(found => opening.touches(found.meeting.span, local_zone))
  Table {
    headings: [
      "Room", "Due out", "#Over", "Meeting", "Organizer", "Displaced", "#Lost", "What they did",
    ],
    rows: listed.map(found => [
      found.meeting.room.shown,
      when(found.overran.slot.span.end, local_zone),
      "{found.meeting.span.end - found.overran.slot.span.end}",
      found.overran.title,
      found.overran.organizer?.shown else "",
      found.displaced.title,
      "{found.lost.length()}",
      match found.fate {
        :started_late => "started late"
        :moved(room) => "moved to {room}"
        :rebooked => "rebooked"
        :canceled => "canceled"
        :not_seen => "weren't seen"
      },
    ]),
  }
}

fn moves_table(history: History, local_zone: Zone, opening: Opening) -> Table {
  listed =
    moves.among(history.verdicts).filter(move => opening.touches(move.meeting.span, local_zone))
  Table {
    headings: ["Start", "Booking", "Title", "From", "To", "Evidence"],
    rows: listed.map(move => [
      when(move.meeting.span.start, local_zone),
      move.booking.id,
      move.booking.title,
      move.from.shown,
      move.meeting.room.shown,
      move.traced_by?.words else "calendar change",
    ]),
  }
}

// This takes no Opening, since a series is judged by all its history.
fn abandoned_table(history: History, local_zone: Zone) -> Table {
  claim result.rows.size == series.abandoned(history).size
  claim every at, found in series.abandoned(history) {
    result.rows[at][0] == found.id and result.rows[at][5] == "{found.missed}"
  }

  Table {
    headings: [
      "Series", "Title", "Organizer", "Room", "Last met", "#No-shows", "#Not judged", "#Upcoming",
      "#Minutes to free",
    ],
    rows: series.abandoned(history).map(found => [
      found.id,
      found.latest.title,
      found.latest.organizer?.shown else "",
      found.latest.slot.room.shown,
      found.last_met.map(minute => when(minute, local_zone)) else "not in the logs",
      "{found.missed}",
      "{found.not_judged}",
      "{found.upcoming}",
      "{found.upcoming_minutes}",
    ]),
  }
}

fn meetings_table(history: History, local_zone: Zone, opening: Opening) -> Table {
  claim result.rows.size == listed_meetings(history, local_zone, opening).size
  claim every at, meeting in listed_meetings(history, local_zone, opening) {
    result.rows[at][0] == meeting.room.shown
      and result.rows[at][1] == when(meeting.span.start, local_zone)
      and result.rows[at][2] == when(meeting.span.end, local_zone)
      and result.rows[at][3] == "{meeting.span.end - meeting.span.start}"
  }

  Table {
    headings: ["Room", "Start", "End", "#Minutes", "Booking", "Title", "Changeover"],
    rows: listed_meetings(history, local_zone, opening).map(meeting => [
      meeting.room.shown,
      when(meeting.span.start, local_zone),
      when(meeting.span.end, local_zone),
      "{meeting.span.length()}",
      meeting.booking?.id else "",
      meeting.booking?.title else "(walk-in)",
      meeting.changeover.map(sign => sign.words).join(", "),
    ]),
  }
}

fn bookings_table(history: History, local_zone: Zone, opening: Opening) -> Table {
  claim result.rows.size == listed_verdicts(history, local_zone, opening).size
  claim every at, verdict in listed_verdicts(history, local_zone, opening) {
    result.rows[at][0] == verdict.booking.id
      and (result.rows[at][6] == "no-show") == (verdict.outcome is :no_show)
  }

  Table {
    headings: ["Booking", "Title", "Room", "Start", "#Booked", "#Used", "Outcome"],
    rows: listed_verdicts(history, local_zone, opening).map(verdict => [
      verdict.booking.id,
      verdict.booking.title,
      verdict.booking.slot.room.shown,
      when(verdict.booking.slot.span.start, local_zone),
      "{verdict.booking.slot.span.length()}",
      "{verdict.meetings.sum(meeting => meeting.span.length())}",
      "{verdict.outcome.words}",
    ]),
  }
}

fn outages_table(history: History, local_zone: Zone, opening: Opening) -> Table {
  var rows = List<List<Text>>()
  for room in history.rooms {
    for outage in room.timelines.unwatched.within(history.span) {
      if not opening.touches(outage, local_zone) { continue }
      rows.push([
        room.name.shown,
        when(outage.start, local_zone),
        when(outage.end, local_zone),
        "{outage.length()}",
        "{room.timelines.booked.minutes_in(outage)}",
      ])
    }
  }

  Table { headings: ["Room", "Start", "End", "#Minutes", "#Booked"], rows }
}
