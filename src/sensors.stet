// Reads the motion and display logs, and sorts their events by room.
import zone
import ./displays { Plug, Session }
import ./outages { Health }
import ./rows { Name, Row }
import ./timeline { Minute, Span, Timeline, any_has, forever, joined, minute_of }

// All that one room's sensors logged, in the order of the files.
pub data RoomLog {
  name: Name,
  motion: List<Minute> = [],  // A minute is here once for each of its events.
  plugs: List<Plug> = [],
  motion_sensors: Map<Text, Health> = Map(),
  display: Health = Health {},
}

pub data Logs {
  rooms: Map<Text, RoomLog> = Map(),  // These are found by their names' keys.
  span: Span? = none,                 // This runs from the first event to the last.
  has_heartbeats: Bool = false,
}

type MotionEvent = motion | heartbeat | online | offline
type DisplayEvent = connect | disconnect | online | offline

pub fn Logs.read_motion(edit self, text: Str, local_zone: zone.Zone) {
  rows.for_each_row(text, ["room", "time", "event"], local_zone, row => {
    word = row.required("event")
    event = MotionEvent.from_name(word.lower_ascii())
      else fail row.bad("event is \"{word}\", and not motion, heartbeat, online or offline")
    at = time_of(row, event is :online)
    if event is :heartbeat { @has_heartbeats = true }

    @change_room(Name(row.required("room")), at, room => {
      edit sensor =
        room.motion_sensors.get_or_insert(Name(row.optional("sensor") else "").key, Health {})
      if event is not :offline { sensor.heard.push(minute_of(at)) }
      match event {
        :motion => room.motion.push(minute_of(at))
        :heartbeat => {}
        :online => sensor.came_online.push(at)
        :offline => sensor.went_offline.push(at)
      }
    })
  })
}

pub fn Logs.read_displays(edit self, text: Str, local_zone: zone.Zone) {
  rows.for_each_row(text, ["room", "time", "event"], local_zone, row => {
    word = row.required("event")
    event = DisplayEvent.from_name(word.lower_ascii())
      else fail row.bad("event is \"{word}\", and not connect, disconnect, online or offline")
    at = time_of(row, event is :online)
    laptop = row.optional("device").map(name => Name(name))

    @change_room(Name(row.required("room")), at, room => {
      match event {
        :connect | :disconnect =>
          room.plugs.push(Plug { at, is_connect: event is :connect, laptop })
        :online => room.display.came_online.push(at)
        :offline => room.display.went_offline.push(at)
      }
    })
  })
}

// In the hour that the clocks repeat, an outage is taken to be as long as it could have been.
fn time_of(row: Row, ends_outage: Bool) -> Moment {
  row.printable(if ends_outage { row.latest_time("time") } else { row.time("time") })
}

fn Logs.change_room(edit self, name: Name, at: Moment, change: fn(edit RoomLog)) {
  minute = minute_of(at)
  so_far = @span else Span { start: minute, end: minute + 1 }
  @span = Span { start: min(so_far.start, minute), end: max(so_far.end, minute + 1) }

  edit room = @rooms.get_or_insert_by(name.key, () => RoomLog { name })

  // Of several spellings, the one that's shown mustn't depend on the order of the rows.
  if name.shown < room.name.shown { room.name = name }
  change(edit room)
}

// These are the display sessions of just the logged rooms, by the same keys.
pub spec fn Logs.has_sessions(self, by_room: Map<Text, List<Session>>) -> Bool {
  (every key, _ in by_room { @rooms.has(key) }) and every key, log in @rooms {
    by_room.get(key) is some(own) and own == displays.sessions(log.plugs)
  }
}

pub fn Logs.sessions(self) -> Map<Text, List<Session>> {
  claim @has_sessions(result)

  var by_room = Map<Text, List<Session>>()
  for key, log in @rooms { by_room[key] = displays.sessions(log.plugs) }
  by_room
}

// The room has a motion sensor, all of them are working, and its display isn't offline.
pub spec fn RoomLog.is_watched(self, minute: Int, max_silence: Int) -> Bool {
  @motion_sensors.size > 0
    and @display.is_working_display(minute)
    and every sensor in @motion_sensors.values() { sensor.is_working(minute, max_silence) }
}

// Returns the minutes in which the room could have been used without its sensors noticing.
pub fn RoomLog.unwatched(self, max_silence: Size) -> Timeline {
  claim every minute in -forever..forever { result.has(minute) or @is_watched(minute, max_silence) }

  sensors = @motion_sensors.values()
  if sensors.is_empty() { return Timeline.of([Span { start: -forever, end: forever }]) }

  var spans = @display.display_outages()
  for at, sensor in sensors {
    invariant every minute in -forever..forever {
      any_has(spans, minute)
        or (@display.is_working_display(minute)
          and every done in 0..at { sensors[done].is_working(minute, max_silence) })
    }

    spans = joined(spans, sensor.outages(max_silence))
  }

  Timeline.of(spans)
}
