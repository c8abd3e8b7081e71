// Finds when a booking's group was in its room, going by a laptop with its organizer's name.
import ./calendar { Booking, Slot }
import ./displays { Session }
import ./meetings { Meeting }
import ./rows { Name }
import ./sensors { Logs }
import ./timeline { Minute, Span, Timeline, any_has }
import ./turns { Turn }

// This has the minutes on the display, by the room's key and then the laptop's.
pub type Arrivals { by_room: Map<Text, Map<Text, Timeline>> = Map() }

// A laptop with the name of the booking's organizer was on this room's display.
pub spec fn Arrivals.has(self, booking: Booking, room: Text, minute: Int) -> Bool {
  booking.organizer is some(organizer) and @shows(room, organizer.key, minute)
}

spec fn Arrivals.shows(self, room: Text, laptop: Text, minute: Int) -> Bool {
  @by_room.get(room) is some(laptops) and laptops.get(laptop) is some(times) and times.has(minute)
}

spec fn is_connected(sessions: [Session], laptop: Text, minute: Int) -> Bool {
  any session in sessions { session.laptop?.key == laptop and session.span.has(minute) }
}

// No minute of a named laptop's session is left out.
pub spec fn Arrivals.cover(self, logs: Logs) -> Bool {
  every room, log in logs.rooms {
    every laptop: Text {
      every minute: Int {
        if is_connected(displays.sessions(log.plugs), laptop, minute) {
          @shows(room, laptop, minute)
        }
      }
    }
  }
}

pub fn Arrivals.new(sessions_by_room: Map<Text, List<Session>>) -> Arrivals {
  claim every room, sessions in sessions_by_room {
    every laptop: Text {
      every minute: Int {
        if is_connected(sessions, laptop, minute) { result.shows(room, laptop, minute) }
      }
    }
  }

  var arrivals = Arrivals {}
  for room, sessions in sessions_by_room { arrivals.by_room[room] = by_laptop(sessions) }
  arrivals
}

fn by_laptop(sessions: [Session]) -> Map<Text, Timeline> {
  claim every laptop: Text {
    every minute: Int {
      if is_connected(sessions, laptop, minute) {
        result.get(laptop) is some(times) and times.has(minute)
      }
    }
  }

  var spans = Map<Text, List<Span>>()
  for at, session in sessions {
    invariant every laptop: Text {
      every minute: Int {
        if is_connected(sessions[..at], laptop, minute) {
          spans.get(laptop) is some(own) and any_has(own, minute)
        }
      }
    }

    if session.laptop is some(laptop) { spans.get_or_insert(laptop.key, []).push(session.span) }
  }

  var timelines = Map<Text, Timeline>()
  for laptop, own in spans { timelines[laptop] = Timeline.of(own) }
  timelines
}

// Returns when the organizer's laptop was connected, if it's on the display in the slot.
pub fn Arrivals.of(self, organizer: Name?, slot: Slot) -> Minute? {
  claim every minute in slot.span.start..slot.span.end {
    if organizer is some(named) and @shows(slot.room.key, named.key, minute) {
      result is some(arrived) and arrived <= minute
    }
  }

  times = try (try @by_room.get(slot.room.key)).get((try organizer).key)
  times.first_touching(slot.span)?.start
}

// Returns the meeting's *handover*, if it has one: the minute inside it by which the room had
// passed to a later group. That's its booked end, or when that group's laptop was connected,
// whichever is later. The turns are its room's, in order of their starts.
pub fn Arrivals.handover_in(self, meeting: Meeting, turns: [Turn]) -> Minute? {
  own = try meeting.booking
  due = own.slot.span.end
  if meeting.span.end <= due { return none }

  // These are the slots that it runs into, or else the next one.
  began = max(own.slot.span.start, meeting.span.start)
  later = turns[turns.partition_point(next => next.slot.span.start <= began)..]
  reached = later.partition_point(next => next.slot.span.start < meeting.span.end)
  arrived = try later.first_items(max(reached, 1))
    .filter(next => next.slot.span.end > due and not next.shares_organizer(Turn.of(own)))
    .filter_map(next => @of(next.organizer(), next.slot))
    .min()
  if arrived < meeting.span.end { max(due, arrived) } else { none }
}
