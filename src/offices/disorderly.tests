// The rules hold however things overlap, and however the files are written.
import random
import zone
import ../ledger { Kind }
import ../overruns
import ../report { Section }
import ../series
import ../timeline { Timeline }
import ../tuning { Tuning }
import ./files { Row, chaos, stamp }
import ./tables { minute_in, minutes_listed, number, printed }

type Short = Int where 0 <= it <= 12

// Puts about half of the lines in upper case.
fn respelled(lines: [Text], edit rng: random.Rng) -> List<Text> {
  lines.map(line => if rng.below(2) == 0 { line.upper_ascii() } else { copy line })
}

test "the rules hold in a disorderly office" (
  seed: u64,
  min_meeting: Short,
  max_pause: Short,
  grace: Short,
) {
  made = chaos(seed)
  history = made.files.rebuild(Tuning { min_meeting, max_pause, grace, abandoned_after: 2 })
  var used = Set<(Text, Int)>(), booked = Set<(Text, Int)>()
  for meeting in history.meetings {
    expect meeting.span.length() >= min_meeting
    expect meeting.booking is not some(booking) or booking.status is :standing
    for minute in meeting.span.start..meeting.span.end {
      expect not used.has((meeting.room.key, minute))
      used.add((meeting.room.key, minute))
    }
  }

  for verdict in history.verdicts.filter(verdict => verdict.booking.status is :standing) {
    slot = verdict.booking.slot
    for minute in slot.span.start..slot.span.end {
      expect verdict.outcome != :no_show or not made.offline.has((slot.room.key, minute))
      if minute < history.span.end { booked.add((slot.room.key, minute)) }
    }
  }

  for room in history.rooms {
    [used_booked, used_unbooked, empty, unwatched, _] = Kind.all.map(
      kind => room.timelines.minutes(kind, Timeline.of([history.span]), history.span)
    ) else panic("there are five kinds")
    expect used_booked + used_unbooked == used.count(place => place.0 == room.name.key)
    expect used_booked + empty + unwatched == booked.count(place => place.0 == room.name.key)
  }

  for found in overruns.displacements(history) {
    expect found.meeting.span.end - found.overran.slot.span.end >= found.lost.length()
    last_minute = "{found.meeting.room.key},{stamp(found.meeting.span.end - 1)[..16]}"
    expect made.files.motion.any(line => line.starts_with(last_minute) and line.contains("motion"))
    verdict = history.verdicts.first_where(verdict => verdict.booking.id == found.displaced.id)
    expect found.fate is :rebooked or verdict?.outcome != :no_show
  }

  for found in series.abandoned(history) {
    expect found.missed <= history.verdicts.count(
      verdict => verdict.booking.series == found.id and verdict.outcome is :no_show
    )
  }
}

test "the printed minutes are those of the printed meetings, bookings and outages" (seed: u64) {
  history = chaos(seed).files.rebuild(Tuning {})
  rooms = printed(history, :rooms)
  expect rooms.map(row => row[0]) == ["elm", "oak"]
  for room in rooms {
    used = minutes_listed(printed(history, :meetings), room[0])
    offline = minutes_listed(printed(history, :outages), room[0])
    var booked = Set<Int>()
    for row in printed(history, :bookings).filter(row => row[2] == room[0]) {
      for minute in minute_in(row[3])..minute_in(row[3]) + number(row[4]) {
        expect row[6] != "no-show" or not offline.has(minute)
        if row[6] != "canceled" and minute < history.span.end { booked.add(minute) }
      }
    }

    empty = booked.difference(used)
    expect room[1..].map(cell => number(cell)) == [
      used.intersection(booked).size,
      used.difference(booked).size,
      empty.difference(offline).size,
      empty.intersection(offline).size,
      history.span.length() - used.union(booked).size,
    ]
    expect printed(history, :outages).filter(row => row[0] == room[0]).sum(row => number(row[4]))
      == booked.intersection(offline).size
  }
}

test "the order of the rows doesn't change the report" (seed: u64) {
  var files = chaos(seed).files, rng = random.new(seed)
  utc = zone.Zone.new_utc()
  in_order = report.as_text(files.rebuild(Tuning {}), Section.all, utc)
  rng.shuffle(edit files.bookings)
  rng.shuffle(edit files.motion)
  rng.shuffle(edit files.displays)
  expect report.as_text(files.rebuild(Tuning {}), Section.all, utc) == in_order
}

test "a room's spelling doesn't split it, and the one that's shown doesn't depend on the order" (
  seed: u64,
) {
  var files = chaos(seed).files, rng = random.new(seed)
  utc = zone.Zone.new_utc()
  plain = report.as_text(files.rebuild(Tuning {}), Section.all, utc)
  for edit line in files.motion {
    if rng.below(2) == 0 { line = line.replace("oak", "Oak") }
  }

  files.motion.push("OAK,{stamp(0)},heartbeat,0")
  rng.shuffle(edit files.motion)
  expect report.as_csv(files.rebuild(Tuning {}), :rooms, utc).contains("\nOAK,")
  expect report.as_text(files.rebuild(Tuning {}), Section.all, utc).lower_ascii()
    == plain.lower_ascii()
}

test "the case of the names in any file changes nothing but how they're shown" (seed: u64) {
  var files = chaos(seed).files, rng = random.new(seed)
  utc = zone.Zone.new_utc()

  // Each row is repeated, and one organizer gets a name.
  files.bookings = (files.bookings + files.bookings).map(row => Row {
    ..row,
    organizer: row.organizer.replace("0", "ann"),
  })

  plain = files.rebuild(Tuning {})
  for edit row in files.bookings {
    if rng.below(2) == 0 {
      row.room = row.room.upper_ascii()
      row.organizer = row.organizer.upper_ascii()
      row.status = row.status.upper_ascii()
    }
  }

  files.motion = respelled(files.motion, edit rng)
  files.displays = respelled(files.displays, edit rng)
  mixed = files.rebuild(Tuning {})
  shown = report.as_text(mixed, Section.all, utc)
  expect shown.lower_ascii() == report.as_text(plain, Section.all, utc).lower_ascii()

  rng.shuffle(edit files.bookings)
  expect report.as_text(files.rebuild(Tuning {}), Section.all, utc) == shown
}
