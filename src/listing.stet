// Finds and traces every room's meetings, and lists them.
import ./arrivals { Arrivals }
import ./calendar { Booking }
import ./evidence { Evidence, are_keyed_by_name, have_same_events, room_of }
import ./meetings { Meeting }
import ./moves { Missing }
import ./timeline { Minute }
import ./turns { Turn }
import ./usage { Usage }
import ./walk_ins { WalkIns }

pub data Listing {
  meetings: List<Meeting>,     // These are in order of their starts.
  rooms: Map<Text, Evidence>,  // These have the handovers between the meetings.
}

pub spec fn never_share_a_room(meetings: [Meeting]) -> Bool {
  every i in 0..meetings.size {
    every j in 0..i {
      meetings[i].room.key != meetings[j].room.key
        or meetings[i].span.end <= meetings[j].span.start
        or meetings[j].span.end <= meetings[i].span.start
    }
  }
}

// The meeting is as `meetings.find` gave it, in its room's activity.
spec fn is_found_in(meeting: Meeting, rooms: Map<Text, Evidence>) -> Bool {
  rooms.get(meeting.room.key) is some(room)
    and room.activity.events.are_more_than_looks(meeting.span, room.activity.tuning.min_meeting)
    and room.activity.events.has_sign(meeting.span.end - 1)
}

// The same once it's listed, when a laptop no longer takes it past its booked end.
spec fn is_listed_from(meeting: Meeting, rooms: Map<Text, Evidence>) -> Bool {
  rooms.get(meeting.room.key) is some(room)
    and meeting.is_shown_by(room.activity.events, room.activity.tuning.min_meeting)
    and (meeting.booking is not some(booking)
      or meeting.span.end <= booking.slot.span.end
      or room.activity.events.has_motion(meeting.span.end - 1))
}

// Whether a meeting runs on past a handover depends on whose it is, which is only known once it has
// been found and traced. So the meetings are listed again, with the handovers so far, until none
// does. No meeting is found across a known handover, so this ends.
pub fn list_meetings(
  bookings: [Booking],
  arrivals: Arrivals,
  sensed: Map<Text, Evidence>,
) -> Listing {
  proved require are_keyed_by_name(sensed)
  claim have_same_events(result.rooms, sensed)
  claim never_share_a_room(result.meetings)
  claim every meeting in result.meetings { is_listed_from(meeting, result.rooms) }

  turns_by_room = turns.by_room(bookings)
  var handovers = Map<Text, List<Minute>>()
  loop {
    rooms = evidence.with_handovers(sensed, handovers)
    listed = trace_and_list(find_meetings(turns_by_room, rooms), bookings, rooms)
    crossed = crossed_handovers(listed, turns_by_room, arrivals)
    if crossed.is_empty() { return Listing { meetings: listed, rooms } }
    for (key, minute) in crossed { handovers.get_or_insert(key, []).push(minute) }
  }
}

// Returns the room's key and the minute of each handover that a meeting runs on past.
fn crossed_handovers(
  listed: [Meeting],
  turns_by_room: Map<Text, List<Turn>>,
  arrivals: Arrivals,
) -> List<(Text, Minute)> {
  listed.filter_map(meeting => {
    key = meeting.room.key
    (key, try arrivals.handover_in(meeting, try turns_by_room.get(key)))
  })
}

// Returns the meetings before tracing, in order of their starts.
fn find_meetings(
  turns_by_room: Map<Text, List<Turn>>,
  rooms: Map<Text, Evidence>,
) -> List<Meeting> {
  proved require are_keyed_by_name(rooms)
  claim never_share_a_room(result)
  claim every meeting in result { is_found_in(meeting, rooms) }

  var found = List<Meeting>()
  for key, room in rooms {
    invariant every meeting in found { is_found_in(meeting, rooms) }
    invariant every meeting in found { not _rest.has(meeting.room.key) }

    found.append(meetings.find(room.name, room.activity, turns_by_room.get(key) else []))
  }

  found.sort_by(meeting => (meeting.span.start, meeting.room.key[..]))
  found
}

// Traces the groups that have no meeting in their own rooms, and returns the listed meetings.
fn trace_and_list(
  found: [Meeting],
  bookings: [Booking],
  rooms: Map<Text, Evidence>,
) -> List<Meeting> {
  proved require never_share_a_room(found)
  proved require every meeting in found { is_found_in(meeting, rooms) }
  claim never_share_a_room(result)
  claim every meeting in result { is_listed_from(meeting, rooms) }

  untraced = as_listed(found, rooms)
  spoken_for = WalkIns(untraced).spoken_for(bookings)
  missing = missing_groups(bookings, found, rooms, Usage(untraced))
  listed = as_listed(moves.traced(found, missing, spoken_for), rooms)

  // A traced meeting has a new booked end, so a room that it seemed to take may have been free.
  revised = missing_groups(bookings, found, rooms, Usage(listed))
  if revised == missing {
    listed
  } else {
    as_listed(moves.traced(found, revised, spoken_for), rooms)
  }
}

fn as_listed(found: [Meeting], rooms: Map<Text, Evidence>) -> List<Meeting> {
  proved require never_share_a_room(found)
  proved require every meeting in found { is_found_in(meeting, rooms) }
  claim never_share_a_room(result)
  claim every meeting in result {
    is_listed_from(meeting, rooms) and any whole in found { whole.room.key == meeting.room.key }
  }

  var listed = List<Meeting>()
  for at, meeting in found {
    invariant every done in listed {
      any whole in found[..at] {
        whole.room.key == done.room.key
          and whole.span.start == done.span.start
          and done.span.end <= whole.span.end
      }
    }

    span = meeting.listed_span(room_of(meeting.room, rooms).activity) else continue
    listed.push(Meeting { ..meeting, span })
  }

  listed
}

fn missing_groups(
  bookings: [Booking],
  found: [Meeting],
  rooms: Map<Text, Evidence>,
  usage: Usage,
) -> List<Missing> {
  var attended = Set<Text>()
  for meeting in found {
    if meeting.booking is some(booking) { attended.add(booking.id) }
  }

  bookings
    .filter(booking => booking.status is :standing and not attended.has(booking.id))
    .map(booking => Missing {
      booking,
      was_room_taken: usage.was_taken(
        booking.slot,
        room_of(booking.slot.room, rooms).activity.tuning.grace,
      ),
    })
}
