// Puts the calendar and the sensor logs together, for the whole office.
import ./activity { Activity }
import ./calendar { Booking }
import ./displays
import ./ledger { Timelines }
import ./meetings { Meeting }
import ./moves { Missing }
import ./outcomes { Evidence, Outcome }
import ./rows { Name }
import ./sensors { Logs, RoomLog }
import ./timeline { Span, Timeline }
import ./tuning { Tuning }

pub data Verdict { booking: Booking, outcome: Outcome, meetings: List<Meeting> }

pub data Room { name: Name, timelines: Timelines }

pub data History {
  span: Span,               // This is the time that the logs cover.
  meetings: List<Meeting>,  // These are in order of their starts, as the verdicts are.
  verdicts: List<Verdict>,
  rooms: List<Room>,  // These are in order of their names.
  tuning: Tuning,
}

pub data EmptyLogs {}

// The bookings are in order of their starts.
pub fn rebuild(bookings: [Booking], take logs: Logs, tuning: Tuning) -> History {
  span = logs.span else fail EmptyLogs {}
  var standing = Map<Text, List<Booking>>()
  for booking in bookings {
    room = booking.slot.room
    _ = logs.rooms.get_or_insert_by(room.key, () => RoomLog { name: room })
    if not booking.is_canceled { standing.get_or_insert(room.key, []).push(booking) }
  }

  var found = List<Meeting>(), evidence = Map<Text, Evidence>(), rooms = List<Room>()
  for key, log in logs.rooms {
    own_bookings = standing.swap_remove(key) else []
    unwatched = log.unwatched(tuning.max_silence)
    activity = Activity(log.motion, displays.sessions(log.plugs), unwatched, tuning)
    own_meetings = meetings.find(log.name, activity, own_bookings)
    used = Timeline.of(own_meetings.map(meeting => meeting.span))
    booked = Timeline.of(own_bookings.map(booking => booking.slot.span))
    rooms.push(Room { name: log.name, timelines: Timelines { used, booked, unwatched } })
    evidence[key] = Evidence { activity, used, unwatched }
    found.append(own_meetings)
  }

  rooms.sort_by(room => room.name.key[..])
  found.sort_by(meeting => (meeting.span.start, meeting.room.key[..]))
  missing = missing_groups(bookings, found, evidence)
  moves.trace_groups(edit found, missing)
  verdicts = judge_all(bookings, found, evidence, span)
  History { span, meetings: found, verdicts, rooms, tuning }
}

fn room_of(booking: Booking, rooms: Map<Text, Evidence>) -> read Evidence {
  rooms.get(booking.slot.room.key) else panic("every booked room has evidence")
}

fn missing_groups(
  bookings: [Booking],
  found: [Meeting],
  rooms: Map<Text, Evidence>,
) -> List<Missing> {
  var attended = Set<Text>()
  for meeting in found {
    if meeting.booking is some(booking) { attended.add(booking.id) }
  }

  bookings
    .filter(booking => not booking.is_canceled and not attended.has(booking.id))
    .map(booking => Missing {
      booking,
      was_room_taken: room_of(booking, rooms).was_taken(booking.slot.span),
    })
}

fn judge_all(
  bookings: [Booking],
  found: [Meeting],
  rooms: Map<Text, Evidence>,
  logged: Span,
) -> List<Verdict> {
  var by_booking = Map<Text, List<Meeting>>()
  for meeting in found {
    if meeting.booking is some(booking) { by_booking.get_or_insert(booking.id, []).push(meeting) }
  }

  var verdicts = List<Verdict>()
  for booking in bookings {
    own = by_booking.swap_remove(booking.id) else []
    outcome = outcomes.judge(booking, own, room_of(booking, rooms), logged)
    verdicts.push(Verdict { booking, outcome, meetings: own })
  }

  verdicts
}
