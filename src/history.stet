// Puts the calendar and the sensor logs together, for the whole office.
import ./activity { Activity }
import ./calendar { Booking }
import ./displays
import ./meetings { Meeting }
import ./sensors { Logs, RoomLog }
import ./timeline { Span }
import ./tuning { Tuning }

pub data History {
  span: Span,               // This is the time that the logs cover.
  meetings: List<Meeting>,  // These are in order of their starts.
}

pub data EmptyLogs {}

// The bookings are in order of their starts.
pub fn rebuild(bookings: [Booking], take logs: Logs, tuning: Tuning) -> History {
  span = logs.span else fail EmptyLogs {}
  var standing = Map<Text, List<Booking>>()
  for booking in bookings {
    room = booking.slot.room
    _ = logs.rooms.get_or_insert_by(room.key, () => RoomLog { name: room })
    if not booking.is_canceled { standing.get_or_insert(room.key, []).push(booking) }
  }

  var found = List<Meeting>()
  for key, log in logs.rooms {
    unwatched = log.unwatched(tuning.max_silence)
    activity = Activity(log.motion, displays.sessions(log.plugs), unwatched, tuning)
    found.append(meetings.find(log.name, activity, standing.get_or_insert(key, [])))
  }

  found.sort_by(meeting => (meeting.span.start, meeting.room.key[..]))
  History { span, meetings: found }
}
