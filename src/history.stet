// Puts the calendar and the sensor logs together, for the whole office.
import ./activity { Activity }
import ./calendar { Booking }
import ./displays
import ./ledger { Timelines }
import ./looks { Events }
import ./meetings { Meeting }
import ./moves { Missing }
import ./outcomes { Evidence, Outcome }
import ./rows { Name }
import ./sensors { Logs, RoomLog }
import ./timeline { Span, Timeline, forever }
import ./tuning { Tuning }

pub data Verdict { booking: Booking, outcome: Outcome, meetings: List<Meeting> }

pub data Room { name: Name, timelines: Timelines }

pub data History {
  span: Span,               // This is the time that the logs cover.
  meetings: List<Meeting>,  // These are in order of their starts, as the verdicts are.
  verdicts: List<Verdict>,
  rooms: List<Room>,  // These are in order of their names.
  tuning: Tuning,
}

pub data EmptyLogs {}

// Every sensor in the booking's room was working, in every minute of its slot.
spec fn was_watched(booking: Booking, logs: Logs, max_silence: Int) -> Bool {
  logs.rooms.get(booking.slot.room.key) is some(log)
    and every minute in booking.slot.span.start..booking.slot.span.end {
      log.is_watched(minute, max_silence)
    }
}

// The evidence has every minute that the logs leave unwatched.
spec fn is_wary(room: Evidence, key: Str, logs: Logs, max_silence: Int) -> Bool {
  every minute in -forever..forever {
    room.unwatched.has(minute)
      or (logs.rooms.get(key) is some(log) and log.is_watched(minute, max_silence))
  }
}

// The events in the meeting's own room show more than a few looks through the door.
spec fn really_happened(meeting: Meeting, logs: Logs, min_meeting: Int) -> Bool {
  logs.rooms.get(meeting.room.key) is some(log)
    and Events { motion: log.motion, sessions: displays.sessions(log.plugs) }.are_more_than_looks(
      meeting.span, min_meeting,
    )
}

spec fn never_share_a_room(meetings: [Meeting]) -> Bool {
  every i in 0..meetings.size {
    every j in 0..i {
      meetings[i].room.key != meetings[j].room.key
        or meetings[i].span.end <= meetings[j].span.start
        or meetings[j].span.end <= meetings[i].span.start
    }
  }
}

// The bookings are in order of their starts.
pub fn rebuild(bookings: [Booking], logs: Logs, tuning: Tuning) -> History {
  claim fails == (logs.span is none)
  claim if succeeds {
    every verdict in result.verdicts {
      if verdict.outcome is :no_show { was_watched(verdict.booking, logs, tuning.max_silence) }
    }
  }

  claim if succeeds {
    every verdict in result.verdicts {
      (verdict.outcome is :canceled) == verdict.booking.is_canceled
    }
  }

  claim if succeeds {
    every meeting in result.meetings { really_happened(meeting, logs, tuning.min_meeting) }
  }

  claim if succeeds { never_share_a_room(result.meetings) }

  span = logs.span else fail EmptyLogs {}
  var names = Map<Text, Name>(), standing = Map<Text, List<Booking>>()
  for _, log in logs.rooms { names[log.name.key] = log.name }
  for booking in bookings {
    room = booking.slot.room
    if not names.has(room.key) { names[room.key] = room }
    if not booking.is_canceled { standing.get_or_insert(room.key, []).push(booking) }
  }

  var found = List<Meeting>(), evidence = Map<Text, Evidence>(), rooms = List<Room>()
  prove every key, name in names { name.key == key }
  for key, name in names {
    invariant every meeting in found { really_happened(meeting, logs, tuning.min_meeting) }
    invariant every meeting in found { not _rest.has(meeting.room.key) }
    invariant never_share_a_room(found)
    invariant every done, room in evidence { is_wary(room, done, logs, tuning.max_silence) }

    no_sensors = RoomLog { name }
    log = logs.rooms.get(key) else no_sensors
    own_bookings = standing.swap_remove(key) else []
    unwatched = log.unwatched(tuning.max_silence)
    activity = Activity(log.motion, displays.sessions(log.plugs), unwatched, tuning)
    own_meetings = meetings.find(name, activity, own_bookings)
    used = Timeline.of(own_meetings.map(meeting => meeting.span))
    booked = Timeline.of(own_bookings.map(booking => booking.slot.span))
    rooms.push(Room { name, timelines: Timelines { used, booked, unwatched } })
    evidence[key] = Evidence { activity, used, unwatched }
    found.append(own_meetings)
  }

  rooms.sort_by(room => room.name.key[..])
  found.sort_by(meeting => (meeting.span.start, meeting.room.key[..]))
  missing = missing_groups(bookings, found, evidence)
  moves.trace_groups(edit found, missing)
  verdicts = judge_all(bookings, found, evidence, span)
  History { span, meetings: found, verdicts, rooms, tuning }
}

fn room_of(booking: Booking, rooms: Map<Text, Evidence>) -> read Evidence {
  rooms.get(booking.slot.room.key) else panic("every booked room has evidence")
}

fn missing_groups(
  bookings: [Booking],
  found: [Meeting],
  rooms: Map<Text, Evidence>,
) -> List<Missing> {
  var attended = Set<Text>()
  for meeting in found {
    if meeting.booking is some(booking) { attended.add(booking.id) }
  }

  bookings
    .filter(booking => not booking.is_canceled and not attended.has(booking.id))
    .map(booking => Missing {
      booking,
      was_room_taken: room_of(booking, rooms).was_taken(booking.slot.span),
    })
}

fn judge_all(
  bookings: [Booking],
  found: [Meeting],
  rooms: Map<Text, Evidence>,
  logged: Span,
) -> List<Verdict> {
  claim every verdict in result {
    if verdict.outcome is :no_show {
      rooms.get(verdict.booking.slot.room.key) is some(room)
        and every minute in verdict.booking.slot.span.start..verdict.booking.slot.span.end {
          not room.unwatched.has(minute)
        }
    }
  }

  claim every verdict in result {
    (verdict.outcome is :canceled) == verdict.booking.is_canceled
  }

  var by_booking = Map<Text, List<Meeting>>()
  for meeting in found {
    if meeting.booking is some(booking) { by_booking.get_or_insert(booking.id, []).push(meeting) }
  }

  var verdicts = List<Verdict>()
  for booking in bookings {
    own = by_booking.swap_remove(booking.id) else []
    outcome = outcomes.judge(booking, own, room_of(booking, rooms), logged)
    verdicts.push(Verdict { booking, outcome, meetings: own })
  }

  verdicts
}
