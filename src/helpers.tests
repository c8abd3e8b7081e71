// Short ways to write times in tests. They're all on 1 January 1970, in UTC.
import zone { LocalTime, Zone }
import ./calendar { Booking, Slot }
import ./displays { Plug, Session }
import ./history { History }
import ./hours { Hours }
import ./opening { Opening }
import ./outages { Health }
import ./rows { Name }
import ./sensors { Logs, RoomLog }
import ./timeline { Minute, Span }
import ./tuning { Tuning }

pub const back_to_back = "a@9:00-10:00 b@10:00-11:00"

// Reads a time such as 9:30.
pub fn at(clock: Str) -> Minute {
  (hours, some(minutes)) = clock.cut(':') else panic("a time has a colon")
  (hours.to_int() else panic("bad hours")) * 60 + (minutes.to_int() else panic("bad minutes"))
}

// Reads a span such as 9:30-10:00.
pub fn span(clocks: Str) -> Span {
  (start, some(end)) = clocks.cut('-') else panic("a span has a dash")
  Span { start: at(start), end: at(end) }
}

pub fn clock(minute: Int) -> Text { "{minute / 60}:{(minute % 60).zero_pad(2)}" }

pub fn clocks(shown: Span) -> Text { "{clock(shown.start)}-{clock(shown.end)}" }

// Reads motion such as "9:00-9:30 9:40 10:00-11:00/5". A span has an event in each minute, or at
// the interval after its slash.
pub fn motion(words: Str) -> List<Minute> {
  var minutes = List<Minute>()
  for word in words.words() {
    (times, interval) = word.cut('/')
    if not times.has('-') {
      minutes.push(at(times))
      continue
    }

    moving = span(times)
    step = (interval else "1").to_int() else panic("bad interval")
    for minute in moving.start..moving.end by step { minutes.push(minute) }
  }

  minutes
}

// Reads display sessions such as "ann@9:00-9:30 bo@9:35-10:00".
pub fn sessions(words: Str) -> List<Session> {
  words.words().map(word => {
    (laptop, some(times)) = word.cut('@') else panic("a session has an @")
    Session { laptop: Name(laptop), span: span(times) }
  })
}

// Reads bookings such as "a@9:00-10:00 b@10:00-11:00". An id's first letter is its organizer.
pub fn bookings(words: Str, room: Str = "Oak") -> List<Booking> {
  words.words().map(word => {
    (id, some(times)) = word.cut('@') else panic("a booking has an @")
    Booking {
      id,
      slot: Slot { room: Name(room), span: span(times) },
      title: id,
      organizer: Name(id[..1]),
    }
  })
}

pub fn moment(minute: Minute) -> Moment { Moment.from_seconds(minute * 60) }

// Returns the log of a room whose motion sensor works all day.
pub fn room(name: Str, moving: Str, connected: Str = "") -> RoomLog {
  var log = RoomLog { name: Name(name), motion: motion(moving) }
  log.motion_sensors[""] = Health { heard: motion("0:00-24:01/30") }
  for session in sessions(connected) {
    log.plugs.push(Plug {
      at: moment(session.span.start),
      is_connect: true,
      laptop: session.laptop,
    })

    log.plugs.push(Plug { at: moment(session.span.end), is_connect: false, laptop: session.laptop })
  }

  log
}

pub fn logs(rooms: [RoomLog]) -> Logs {
  Logs { rooms: Map.of(rooms, log => (log.name.key, log)), span: span("0:00-24:00") }
}

// Returns what the program makes of a day in these rooms, with the usual thresholds.
pub fn rebuilt(booked: [Booking], rooms: [RoomLog]) -> History {
  history.rebuild(booked, logs(rooms), Tuning {})
}

// Says whether a minute is open the slow way, by asking the zone for its date and time.
pub fn is_open(opening: Opening, minute: Minute, local_zone: Zone) -> Bool {
  shown = local_zone.to_local(moment(minute))
  not shown.date.is_before(opening.from else shown.date)
    and not shown.date.is_after(opening.to else shown.date)
    and not opening.closed.has(shown.date)
    and (opening.hours.is_empty() or opening.hours.any(own => is_during(own, shown)))
}

fn is_during(own: Hours, shown: LocalTime) -> Bool {
  var weekday = own.first
  while weekday + 1 != shown.date.weekday() {
    if weekday == own.last { return false }
    weekday = (weekday + 1) % 7
  }

  own.start <= shown.time.hour * 60 + shown.time.minute < own.end
}
