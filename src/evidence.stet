// Gathers what each room's sensors showed.
import ./activity { Activity }
import ./calendar { Booking }
import ./displays { Session }
import ./rows { Name }
import ./sensors { Logs, RoomLog }
import ./timeline { Minute, Timeline, forever }
import ./tuning { Tuning }

pub data Evidence { name: Name, activity: Activity, unwatched: Timeline }

pub spec fn are_keyed_by_name(rooms: Map<Text, Evidence>) -> Bool {
  every key, room in rooms { room.name.key == key }
}

// The timeline has every minute that the logs leave unwatched in this room.
pub spec fn is_wary(unwatched: Timeline, key: Str, logs: Logs, max_silence: Int) -> Bool {
  every minute in -forever..forever {
    unwatched.has(minute)
      or (logs.rooms.get(key) is some(log) and log.is_watched(minute, max_silence))
  }
}

// The activity was worked out from the room's own log, or from no events if it has none.
spec fn is_from_log(activity: Activity, key: Str, logs: Logs) -> Bool {
  if logs.rooms.get(key) is some(log) {
    activity.events.motion == log.motion
      and activity.events.sessions == displays.sessions(log.plugs)
  } else {
    activity.events.motion.size == 0 and activity.events.sessions.size == 0
  }
}

spec fn are_from_logs(rooms: Map<Text, Evidence>, logs: Logs, tuning: Tuning) -> Bool {
  every key, room in rooms {
    is_from_log(room.activity, key, logs)
      and room.activity.tuning == tuning
      and is_wary(room.unwatched, key, logs, tuning.max_silence)
  }
}

pub spec fn have_same_events(rooms: Map<Text, Evidence>, earlier: Map<Text, Evidence>) -> Bool {
  every key, room in rooms {
    earlier.get(key) is some(was)
      and room.name == was.name
      and identical(room.activity.events, was.activity.events)
      and room.activity.tuning == was.activity.tuning
      and identical(room.unwatched, was.unwatched)
  }
}

// Returns every booked or logged room, by its key.
pub fn gather(
  bookings: [Booking],
  logs: Logs,
  sessions: Map<Text, List<Session>>,
  tuning: Tuning,
) -> Map<Text, Evidence> {
  proved require logs.has_sessions(sessions)
  claim are_from_logs(result, logs, tuning) and are_keyed_by_name(result)
  claim every _, log in logs.rooms { result.has(log.name.key) }
  claim every booking in bookings { result.has(booking.slot.room.key) }

  var rooms = Map<Text, Evidence>()
  for key, name in room_names(bookings, logs) {
    no_sensors = RoomLog { name }
    log = logs.rooms.get(key) else no_sensors
    unwatched = log.unwatched(tuning.max_silence)
    activity = Activity(log.motion, sessions.get(key) else [], unwatched, tuning)
    rooms[key] = Evidence { name, activity, unwatched }
  }

  rooms
}

// Returns every room's name, by its key. The logs' spelling is preferred.
fn room_names(bookings: [Booking], logs: Logs) -> Map<Text, Name> {
  claim every key, name in result { name.key == key }
  claim every _, log in logs.rooms { result.has(log.name.key) }
  claim every booking in bookings { result.has(booking.slot.room.key) }

  var names = Map<Text, Name>()
  for _, log in logs.rooms { names[log.name.key] = log.name }
  for booking in bookings {
    room = booking.slot.room
    if not names.has(room.key) { names[room.key] = room }
  }

  names
}

pub fn with_handovers(
  sensed: Map<Text, Evidence>,
  handovers: Map<Text, List<Minute>>,
) -> Map<Text, Evidence> {
  claim have_same_events(result, sensed)

  var rooms = Map<Text, Evidence>()
  for key, room in sensed {
    rooms[key] = Evidence {
      ..room,
      activity: room.activity.with_handovers(handovers.get(key) else []),
    }
  }

  rooms
}

pub fn room_of(name: Name, rooms: Map<Text, Evidence>) -> read Evidence {
  rooms.get(name.key) else panic("every booked or logged room has evidence")
}
