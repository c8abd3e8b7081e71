// Lays out what was found as tables, for a terminal or a spreadsheet.
import csv
import unicode
import zone { Zone }
import ./history { History }
import ./ledger { Kind }
import ./outcomes { Outcome }
import ./overruns
import ./series
import ./timeline { Minute }

pub table Section | title: Str {
  summary         | "Summary"
  rooms           | "Minutes in each room"
  overruns        | "Overruns that displaced the next group"
  moves           | "Moves to other rooms"
  abandoned       | "Series that appear to be abandoned"
  meetings        | "Meetings"
  bookings        | "Bookings"
  outages         | "Sensor outages"
}

pub const usual_sections: List<Section> = [:summary, :rooms, :overruns, :moves, :abandoned]

// A column whose heading begins with # holds numbers. The # isn't shown.
type Table { headings: List<Text>, rows: List<List<Text>> }

pub fn as_text(history: History, sections: [Section], local_zone: Zone) -> Text {
  sections
    .map(section => {
      contents = table_of(section, history, local_zone)
      if contents.rows.is_empty() { return "{section.title}: none\n" }
      alignments: List<unicode.Align> = contents.headings.map(
        heading => if heading.starts_with("#") { unicode.Align.right } else { :left }
      )
      "{section.title}\n{unicode.format_table(contents.with_headings(), alignments)}"
    })
    .join("\n")
}

pub fn as_csv(history: History, section: Section, local_zone: Zone) -> Text {
  var writer = csv.Writer.for_people(',', line_ending: :lf)
  for row in table_of(section, history, local_zone).with_headings() { writer.write_row(row) }
  writer.take_text()
}

fn Table.with_headings(self) -> List<List<Text>> {
  var lines: List<List<Text>> = [@headings.map(heading => "{heading.trim_prefix("#")}")]
  lines.extend(@rows)
  lines
}

fn table_of(section: Section, history: History, local_zone: Zone) -> Table {
  match section {
    :summary => summary_table(history, local_zone)
    :rooms => rooms_table(history)
    :overruns => overruns_table(history, local_zone)
    :moves => moves_table(history, local_zone)
    :abandoned => abandoned_table(history, local_zone)
    :meetings => meetings_table(history, local_zone)
    :bookings => bookings_table(history, local_zone)
    :outages => outages_table(history, local_zone)
  }
}

fn when(minute: Minute, local_zone: Zone) -> Text {
  local_zone.format("%F %R", Moment.from_seconds(minute * 60))
}

fn summary_table(history: History, local_zone: Zone) -> Table {
  walk_ins = history.meetings.count(meeting => meeting.booking is none)
  var rows: List<List<Text>> = [
    ["Meetings with a booking", "{history.meetings.size - walk_ins}"],
    ["Walk-ins", "{walk_ins}"],
  ]
  for outcome in Outcome.all {
    count = history.verdicts.count(verdict => verdict.outcome == outcome)
    rows.push(["Bookings: {outcome.words}", "{count}"])
  }

  logged = "{when(history.span.start, local_zone)} to {when(history.span.end, local_zone)}"
  Table { headings: [logged, "#Count"], rows }
}

table heading(kind: Kind) -> Str {
  :used_booked      => "#Booked, used"
  :used_unbooked    => "#Unbooked, used"
  :booked_empty     => "#Booked, empty"
  :booked_unwatched => "#Booked, offline"
  :free             => "#Free"
}

fn rooms_table(history: History) -> Table {
  claim result.rows.size == history.rooms.size
  claim every at, room in history.rooms {
    result.rows[at].size == 6
      and result.rows[at][0] == room.name.shown
      and result.rows[at][1] == "{room.timelines.minutes(:used_booked, history.span)}"
      and result.rows[at][2] == "{room.timelines.minutes(:used_unbooked, history.span)}"
      and result.rows[at][3] == "{room.timelines.minutes(:booked_empty, history.span)}"
      and result.rows[at][4] == "{room.timelines.minutes(:booked_unwatched, history.span)}"
      and result.rows[at][5] == "{room.timelines.minutes(:free, history.span)}"
  }

  var headings: List<Text> = ["Room"], rows = List<List<Text>>()
  for kind in Kind.all { headings.push(heading(kind)) }
  for room in history.rooms {
    var row: List<Text> = [room.name.shown]
    for kind in Kind.all { row.push("{room.timelines.minutes(kind, history.span)}") }
    rows.push(row)
  }

  Table { headings, rows }
}

fn overruns_table(history: History, local_zone: Zone) -> Table {
  Table {
    headings: [
      "Room", "Due out", "#Over", "Meeting", "Organizer", "Displaced", "#Lost", "What they did",
    ],
    rows: overruns.displacements(history).map(found => [
      found.meeting.room.shown,
      when(found.overran.slot.span.end, local_zone),
      "{found.meeting.span.end - found.overran.slot.span.end}",
      found.overran.title,
      found.overran.organizer?.shown else "",
      found.displaced.title,
      "{found.minutes_lost}",
      match found.fate {
        :started_late => "started late"
        :moved(room) => "moved to {room}"
        :rebooked => "rebooked"
        :canceled => "canceled"
        :not_seen => "weren't seen"
      },
    ]),
  }
}

fn moves_table(history: History, local_zone: Zone) -> Table {
  Table {
    headings: ["Start", "Booking", "Title", "From", "To", "Evidence"],
    rows: history.verdicts.filter_map(verdict => {
      meeting = try verdict.meetings.first()
      booking = verdict.booking
      (from, evidence) = if verdict.outcome is :moved {
        (booking.slot.room, (meeting.traced_by else panic("only tracing moves a booking")).words)
      } else {
        former =
          try booking.former_slots.last_where(former => former.slot.room.key != meeting.room.key)
        (former.slot.room, "calendar change")
      }

      row: List<Text> = [
        when(meeting.span.start, local_zone),
        booking.id,
        booking.title,
        from.shown,
        meeting.room.shown,
        evidence,
      ]
      row
    }),
  }
}

fn abandoned_table(history: History, local_zone: Zone) -> Table {
  claim result.rows.size == series.abandoned(history).size
  claim every at, found in series.abandoned(history) {
    result.rows[at][0] == found.id and result.rows[at][5] == "{found.missed}"
  }

  Table {
    headings: [
      "Series", "Title", "Organizer", "Room", "Last met", "#No-shows", "#Not judged", "#Upcoming",
      "#Minutes to free",
    ],
    rows: series.abandoned(history).map(found => [
      found.id,
      found.latest.title,
      found.latest.organizer?.shown else "",
      found.latest.slot.room.shown,
      found.last_met.map(minute => when(minute, local_zone)) else "not in the logs",
      "{found.missed}",
      "{found.not_judged}",
      "{found.upcoming}",
      "{found.upcoming_minutes}",
    ]),
  }
}

fn meetings_table(history: History, local_zone: Zone) -> Table {
  claim result.rows.size == history.meetings.size
  claim every at, meeting in history.meetings {
    result.rows[at][0] == meeting.room.shown
      and result.rows[at][1] == when(meeting.span.start, local_zone)
      and result.rows[at][2] == when(meeting.span.end, local_zone)
      and result.rows[at][3] == "{meeting.span.end - meeting.span.start}"
  }

  Table {
    headings: ["Room", "Start", "End", "#Minutes", "Booking", "Title", "Changeover"],
    rows: history.meetings.map(meeting => [
      meeting.room.shown,
      when(meeting.span.start, local_zone),
      when(meeting.span.end, local_zone),
      "{meeting.span.length()}",
      meeting.booking?.id else "",
      meeting.booking?.title else "(walk-in)",
      meeting.changeover.map(sign => sign.words).join(", "),
    ]),
  }
}

fn bookings_table(history: History, local_zone: Zone) -> Table {
  claim result.rows.size == history.verdicts.size
  claim every at, verdict in history.verdicts {
    result.rows[at][0] == verdict.booking.id
      and (result.rows[at][6] == "no-show") == (verdict.outcome is :no_show)
  }

  Table {
    headings: ["Booking", "Title", "Room", "Start", "#Booked", "#Used", "Outcome"],
    rows: history.verdicts.map(verdict => [
      verdict.booking.id,
      verdict.booking.title,
      verdict.booking.slot.room.shown,
      when(verdict.booking.slot.span.start, local_zone),
      "{verdict.booking.slot.span.length()}",
      "{verdict.meetings.sum(meeting => meeting.span.length())}",
      "{verdict.outcome.words}",
    ]),
  }
}

fn outages_table(history: History, local_zone: Zone) -> Table {
  var rows = List<List<Text>>()
  for room in history.rooms {
    for outage in room.timelines.unwatched.within(history.span) {
      rows.push([
        room.name.shown,
        when(outage.start, local_zone),
        when(outage.end, local_zone),
        "{outage.length()}",
        "{room.timelines.booked.within(outage).sum(part => part.length())}",
      ])
    }
  }

  Table { headings: ["Room", "Start", "End", "#Minutes", "#Booked"], rows }
}
