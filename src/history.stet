// Puts the calendar and the sensor logs together, for the whole office.
import ./activity { Activity }
import ./arrivals { Arrivals }
import ./calendar { Booking, have_distinct_ids }
import ./displays
import ./ledger { Timelines }
import ./looks { Events }
import ./meetings { Meeting }
import ./moves { Missing }
import ./outcomes { Evidence, Outcome, is_partly_unseen }
import ./rows { Name }
import ./sensors { Logs, RoomLog }
import ./timeline { Minute, Span, Timeline, forever }
import ./tuning { Tuning }
import ./turns { Turn }
import ./usage { Usage, is_used }
import ./walk_ins { WalkIns }

pub data Verdict {
  booking: Booking,
  outcome: Outcome,
  meetings: List<Meeting>,
  met_before_canceling: Bool = false,  // That meeting is a walk-in, and so isn't in `meetings`.
}

pub data Room { name: Name, timelines: Timelines }

pub data History {
  span: Span,               // This is the time that the logs cover.
  meetings: List<Meeting>,  // These are in order of their starts, as the verdicts are.
  verdicts: List<Verdict>,
  rooms: List<Room>,  // These are in order of their names.
  arrivals: Arrivals,
  tuning: Tuning,
}

pub data EmptyLogs {}

// Every sensor in the booking's room was working, in every minute of its slot.
spec fn was_watched(booking: Booking, logs: Logs, max_silence: Int) -> Bool {
  logs.rooms.get(booking.slot.room.key) is some(log)
    and every minute in booking.slot.span.start..booking.slot.span.end {
      log.is_watched(minute, max_silence)
    }
}

// The timeline has every minute that the logs leave unwatched in this room.
spec fn is_wary(unwatched: Timeline, key: Str, logs: Logs, max_silence: Int) -> Bool {
  every minute in -forever..forever {
    unwatched.has(minute)
      or (logs.rooms.get(key) is some(log) and log.is_watched(minute, max_silence))
  }
}

// The events in the meeting's own room show more than a few looks through the door.
spec fn really_happened(meeting: Meeting, logs: Logs, min_meeting: Int) -> Bool {
  logs.rooms.get(meeting.room.key) is some(log)
    and meeting.is_shown_by(
      Events { motion: log.motion, sessions: displays.sessions(log.plugs) },
      min_meeting,
    )
}

// The activity was worked out from the room's own log, or from no events if it has none.
spec fn is_from_log(activity: Activity, key: Str, logs: Logs) -> Bool {
  if logs.rooms.get(key) is some(log) {
    activity.events.motion == log.motion
      and activity.events.sessions == displays.sessions(log.plugs)
  } else {
    activity.events.motion.size == 0 and activity.events.sessions.size == 0
  }
}

spec fn are_from_logs(rooms: Map<Text, Evidence>, logs: Logs, tuning: Tuning) -> Bool {
  every key, room in rooms {
    is_from_log(room.activity, key, logs)
      and room.activity.tuning == tuning
      and is_wary(room.unwatched, key, logs, tuning.max_silence)
  }
}

spec fn have_same_events(rooms: Map<Text, Evidence>, earlier: Map<Text, Evidence>) -> Bool {
  every key, room in rooms {
    earlier.get(key) is some(was)
      and identical(room.activity.events, was.activity.events)
      and room.activity.tuning == was.activity.tuning
      and identical(room.unwatched, was.unwatched)
  }
}

// The meeting is as `meetings.find` gave it, in its room's activity.
spec fn is_found_in(meeting: Meeting, rooms: Map<Text, Evidence>) -> Bool {
  rooms.get(meeting.room.key) is some(room)
    and room.activity.events.are_more_than_looks(meeting.span, room.activity.tuning.min_meeting)
    and room.activity.events.has_sign(meeting.span.end - 1)
}

// The same once it's listed, when a laptop no longer takes it past its booked end.
spec fn is_listed_from(meeting: Meeting, rooms: Map<Text, Evidence>) -> Bool {
  rooms.get(meeting.room.key) is some(room)
    and meeting.is_shown_by(room.activity.events, room.activity.tuning.min_meeting)
    and (meeting.booking is not some(booking)
      or meeting.span.end <= booking.slot.span.end
      or room.activity.events.has_motion(meeting.span.end - 1))
}

// If the meeting goes past its booked end, its room's sensors saw motion in its last minute.
spec fn overruns_in_person(meeting: Meeting, logs: Logs) -> Bool {
  meeting.booking is not some(booking)
    or meeting.span.end <= booking.slot.span.end
    or (logs.rooms.get(meeting.room.key) is some(log) and log.motion.has(meeting.span.end - 1))
}

spec fn never_share_a_room(meetings: [Meeting]) -> Bool {
  every i in 0..meetings.size {
    every j in 0..i {
      meetings[i].room.key != meetings[j].room.key
        or meetings[i].span.end <= meetings[j].span.start
        or meetings[j].span.end <= meetings[i].span.start
    }
  }
}

spec fn has_meeting(booking: Booking, meetings: [Meeting]) -> Bool {
  any meeting in meetings { meeting.booking is some(own) and own.id == booking.id }
}

// A booking that stands is called held, here or elsewhere, just if it has one of these meetings.
spec fn Verdict.agrees_with(self, meetings: [Meeting]) -> Bool {
  (@outcome is :held | :moved) == (@booking.status is :standing and has_meeting(@booking, meetings))
}

spec fn are_verdicts_on(verdicts: [Verdict], bookings: [Booking]) -> Bool {
  verdicts.size == bookings.size
    and every at, verdict in verdicts { verdict.booking == bookings[at] }
}

// Only the panel gave it up, after its first minute, and no meeting had been in its slot by then.
spec fn was_released_unused(booking: Booking, meetings: [Meeting]) -> Bool {
  booking.status is :released(release)
    and booking.slot.span.start < release
    and every minute in booking.slot.span.start..booking.slot.span.end {
      minute >= release or not is_used(booking.slot.room.key, minute, meetings)
    }
}

spec fn is_booked(key: Str, minute: Int, bookings: [Booking]) -> Bool {
  any booking in bookings {
    booking.status is :standing and booking.slot.room.key == key and booking.slot.span.has(minute)
  }
}

spec fn Room.is_used_for(self, meetings: [Meeting]) -> Bool {
  every minute: Int {
    @timelines.used.has(minute) == is_used(@name.key, minute, meetings)
  }
}

spec fn Room.is_booked_for(self, bookings: [Booking]) -> Bool {
  every minute: Int {
    @timelines.booked.has(minute) == is_booked(@name.key, minute, bookings)
  }
}

spec fn has_room(rooms: [Room], key: Str) -> Bool {
  any room in rooms { room.name.key == key }
}

spec fn has_no_room_twice(rooms: [Room]) -> Bool {
  every i in 0..rooms.size {
    every j in 0..i { rooms[i].name.key != rooms[j].name.key }
  }
}

// The bookings are in order of their starts.
pub fn rebuild(bookings: [Booking], logs: Logs, tuning: Tuning) -> History {
  proved require have_distinct_ids(bookings)
  claim fails == (logs.span is none)
  claim if succeeds { are_verdicts_on(result.verdicts, bookings) }
  claim if succeeds {
    every verdict in result.verdicts { verdict.agrees_with(result.meetings) }
  }

  claim if succeeds {
    every verdict in result.verdicts {
      if verdict.outcome is :no_show { was_watched(verdict.booking, logs, tuning.max_silence) }
    }
  }

  claim if succeeds {
    every verdict in result.verdicts {
      (verdict.outcome is :canceled)
        == (verdict.booking.status is not :standing
          and not was_released_unused(verdict.booking, result.meetings))
    }
  }

  // Whatever the sensors saw, a booking that someone canceled is never held against its group.
  claim if succeeds {
    every verdict in result.verdicts {
      if verdict.booking.status is :canceled(_) { verdict.outcome is :canceled }
    }
  }

  // Only a minute that the sensors missed keeps any other release from being a no-show.
  claim if succeeds {
    every verdict in result.verdicts {
      if verdict.booking.status is not :standing and verdict.outcome is not :canceled | :no_show {
        any room in result.rooms {
          room.name.key == verdict.booking.slot.room.key
            and is_partly_unseen(verdict.booking.slot.span, room.timelines.unwatched, result.span)
        }
      }
    }
  }

  claim if succeeds {
    every meeting in result.meetings { really_happened(meeting, logs, tuning.min_meeting) }
  }

  claim if succeeds {
    every meeting in result.meetings { overruns_in_person(meeting, logs) }
  }

  claim if succeeds { never_share_a_room(result.meetings) }

  // Each room has one account, whose times are those of its meetings, bookings and outages.
  claim if succeeds { has_no_room_twice(result.rooms) }
  claim if succeeds {
    every booking in bookings { has_room(result.rooms, booking.slot.room.key) }
  }

  claim if succeeds {
    every _, log in logs.rooms { has_room(result.rooms, log.name.key) }
  }

  claim if succeeds {
    every room in result.rooms { room.is_used_for(result.meetings) }
  }

  claim if succeeds {
    every room in result.rooms { room.is_booked_for(bookings) }
  }

  claim if succeeds {
    every room in result.rooms {
      is_wary(room.timelines.unwatched, room.name.key, logs, tuning.max_silence)
    }
  }

  claim if succeeds { result.arrivals.cover(logs) }
  claim if succeeds { logs.span == result.span and result.tuning == tuning }

  span = logs.span else fail EmptyLogs {}
  names = room_names(bookings, logs)
  arrivals = Arrivals(logs)
  (listed, evidence) =
    list_meetings(names, bookings, arrivals, gather_evidence(names, logs, tuning))
  usage = Usage(listed)
  rooms = accounts(names, bookings, evidence, usage)
  verdicts = judge_all(bookings, listed, evidence, usage, span)
  prove every verdict in verdicts {
    if verdict.outcome is :no_show {
      every minute in verdict.booking.slot.span.start..verdict.booking.slot.span.end {
        logs.rooms.get(verdict.booking.slot.room.key) is some(log)
          and log.is_watched(minute, tuning.max_silence)
      }
    }
  }

  History { span, meetings: listed, verdicts, rooms, arrivals, tuning }
}

fn gather_evidence(names: Map<Text, Name>, logs: Logs, tuning: Tuning) -> Map<Text, Evidence> {
  claim are_from_logs(result, logs, tuning)

  var evidence = Map<Text, Evidence>()
  for key, name in names {
    no_sensors = RoomLog { name }
    log = logs.rooms.get(key) else no_sensors
    unwatched = log.unwatched(tuning.max_silence)
    activity = Activity(log.motion, displays.sessions(log.plugs), unwatched, tuning)
    evidence[key] = Evidence { activity, unwatched }
  }

  evidence
}

// Returns the meetings in order of their starts, and the rooms with the handovers between them.
//
// Whether a meeting runs on past a handover depends on whose it is, which is only known once it has
// been found and traced. So the meetings are listed again, with the handovers so far, until none
// does. No meeting is found across a known handover, so this ends.
fn list_meetings(
  names: Map<Text, Name>,
  bookings: [Booking],
  arrivals: Arrivals,
  sensed: Map<Text, Evidence>,
) -> (List<Meeting>, Map<Text, Evidence>) {
  proved require every key, name in names { name.key == key }
  claim have_same_events(result.1, sensed)
  claim never_share_a_room(result.0)
  claim every meeting in result.0 { is_listed_from(meeting, result.1) }

  turns_by_room = turns.by_room(bookings)
  var handovers = Map<Text, List<Minute>>()
  loop {
    rooms = with_handovers(sensed, handovers)
    listed = trace_and_list(find_meetings(names, turns_by_room, rooms), bookings, rooms)
    crossed = crossed_handovers(listed, turns_by_room, arrivals)
    if crossed.is_empty() { return (listed, rooms) }
    for (key, minute) in crossed { handovers.get_or_insert(key, []).push(minute) }
  }
}

fn with_handovers(
  sensed: Map<Text, Evidence>,
  handovers: Map<Text, List<Minute>>,
) -> Map<Text, Evidence> {
  claim have_same_events(result, sensed)

  var rooms = Map<Text, Evidence>()
  for key, room in sensed {
    invariant have_same_events(rooms, sensed)

    rooms[key] = Evidence {
      ..room,
      activity: room.activity.with_handovers(handovers.get(key) else []),
    }
  }

  rooms
}

// Returns the room's key and the minute of each handover that a meeting runs on past.
fn crossed_handovers(
  listed: [Meeting],
  turns_by_room: Map<Text, List<Turn>>,
  arrivals: Arrivals,
) -> List<(Text, Minute)> {
  listed.filter_map(meeting => {
    key = meeting.room.key
    (key, try arrivals.handover_in(meeting, try turns_by_room.get(key)))
  })
}

// Returns the meetings before tracing, in order of their starts.
fn find_meetings(
  names: Map<Text, Name>,
  turns_by_room: Map<Text, List<Turn>>,
  rooms: Map<Text, Evidence>,
) -> List<Meeting> {
  proved require every key, name in names { name.key == key }
  claim never_share_a_room(result)
  claim every meeting in result { is_found_in(meeting, rooms) }

  var found = List<Meeting>()
  for key, name in names {
    invariant every meeting in found { is_found_in(meeting, rooms) }
    invariant every meeting in found { not _rest.has(meeting.room.key) }
    invariant never_share_a_room(found)

    found.append(meetings.find(name, room_of(name, rooms).activity, turns_by_room.get(key) else []))
  }

  found.sort_by(meeting => (meeting.span.start, meeting.room.key[..]))
  found
}

// Traces the groups that have no meeting in their own rooms, and returns the meetings as they're
// listed.
fn trace_and_list(
  found: [Meeting],
  bookings: [Booking],
  rooms: Map<Text, Evidence>,
) -> List<Meeting> {
  proved require never_share_a_room(found)
  proved require every meeting in found { is_found_in(meeting, rooms) }
  claim never_share_a_room(result)
  claim every meeting in result { is_listed_from(meeting, rooms) }

  untraced = as_listed(found, rooms)
  spoken_for = WalkIns(untraced).spoken_for(bookings)
  missing = missing_groups(bookings, found, rooms, Usage(untraced))
  listed = as_listed(moves.traced(found, missing, spoken_for), rooms)

  // A traced meeting has a new booked end, so a room that it seemed to take may have been free.
  revised = missing_groups(bookings, found, rooms, Usage(listed))
  if revised == missing {
    listed
  } else {
    as_listed(moves.traced(found, revised, spoken_for), rooms)
  }
}

fn as_listed(found: [Meeting], rooms: Map<Text, Evidence>) -> List<Meeting> {
  proved require never_share_a_room(found)
  proved require every meeting in found { is_found_in(meeting, rooms) }
  claim never_share_a_room(result)
  claim every meeting in result {
    is_listed_from(meeting, rooms) and any whole in found { whole.room.key == meeting.room.key }
  }

  var listed = List<Meeting>()
  for at, meeting in found {
    invariant every done in listed {
      any whole in found[..at] {
        whole.room.key == done.room.key
          and whole.span.start == done.span.start
          and done.span.end <= whole.span.end
      }
    }

    span = meeting.listed_span(room_of(meeting.room, rooms).activity) else continue
    listed.push(Meeting { ..meeting, span })
  }

  listed
}

// Returns the rooms in order of their names.
fn accounts(
  names: Map<Text, Name>,
  bookings: [Booking],
  evidence: Map<Text, Evidence>,
  usage: Usage,
) -> List<Room> {
  proved require every key, name in names { name.key == key }
  claim has_no_room_twice(result)
  claim every key, _ in names { has_room(result, key) }
  claim every room in result { room.is_booked_for(bookings) }
  claim every room in result {
    evidence.get(room.name.key) is some(seen) and room.timelines.unwatched == seen.unwatched
  }

  claim every room in result {
    every minute: Int {
      room.timelines.used.has(minute) == usage.has(room.name.key, minute)
    }
  }

  standing = standing_by_room(bookings)
  var rooms = List<Room>()
  for key, name in names {
    invariant every room in rooms { not _rest.has(room.name.key) }
    invariant every done, _ in names { _rest.has(done) or has_room(rooms, done) }
    invariant has_no_room_twice(rooms)
    invariant every room in rooms { room.is_booked_for(bookings) }

    no_bookings = List<Booking>()
    booked = Timeline.of((standing.get(key) else no_bookings).map(booking => booking.slot.span))
    seen = room_of(name, evidence)
    rooms.push(Room {
      name,
      timelines: Timelines { used: usage.in_room(name), booked, unwatched: seen.unwatched },
    })
  }

  rooms.sort_by(room => room.name.key[..])
  rooms
}

// Returns every room's name, by its key. The logs' spelling is preferred.
fn room_names(bookings: [Booking], logs: Logs) -> Map<Text, Name> {
  claim every key, name in result { name.key == key }
  claim every _, log in logs.rooms { result.has(log.name.key) }
  claim every booking in bookings { result.has(booking.slot.room.key) }

  var names = Map<Text, Name>()
  for _, log in logs.rooms { names[log.name.key] = log.name }
  for booking in bookings {
    room = booking.slot.room
    if not names.has(room.key) { names[room.key] = room }
  }

  names
}

// Returns the bookings that stand, by their rooms' keys.
fn standing_by_room(bookings: [Booking]) -> Map<Text, List<Booking>> {
  claim every key, own in result {
    every booking in own {
      bookings.has(booking) and booking.status is :standing and booking.slot.room.key == key
    }
  }

  claim every booking in bookings {
    booking.status is not :standing
      or (result.get(booking.slot.room.key) is some(own) and own.has(booking))
  }

  var standing = Map<Text, List<Booking>>()
  for booking in bookings {
    if booking.status is :standing {
      standing.get_or_insert(booking.slot.room.key, []).push(booking)
    }
  }

  standing
}

fn room_of(name: Name, rooms: Map<Text, Evidence>) -> read Evidence {
  rooms.get(name.key) else panic("every booked or logged room has evidence")
}

fn missing_groups(
  bookings: [Booking],
  found: [Meeting],
  rooms: Map<Text, Evidence>,
  usage: Usage,
) -> List<Missing> {
  var attended = Set<Text>()
  for meeting in found {
    if meeting.booking is some(booking) { attended.add(booking.id) }
  }

  bookings
    .filter(booking => booking.status is :standing and not attended.has(booking.id))
    .map(booking => Missing {
      booking,
      was_room_taken: usage.was_taken(
        booking.slot,
        room_of(booking.slot.room, rooms).activity.tuning.grace,
      ),
    })
}

fn judge_all(
  bookings: [Booking],
  found: [Meeting],
  rooms: Map<Text, Evidence>,
  usage: Usage,
  logged: Span,
) -> List<Verdict> {
  proved require have_distinct_ids(bookings)
  proved require usage.is_of(found)
  claim are_verdicts_on(result, bookings)
  claim every verdict in result { verdict.agrees_with(found) }
  claim every verdict in result {
    if verdict.outcome is :no_show {
      rooms.get(verdict.booking.slot.room.key) is some(room)
        and every minute in verdict.booking.slot.span.start..verdict.booking.slot.span.end {
          not room.unwatched.has(minute)
        }
    }
  }

  claim every verdict in result {
    (verdict.outcome is :canceled)
      == (verdict.booking.status is not :standing
        and not was_released_unused(verdict.booking, found))
  }

  claim every verdict in result {
    if verdict.booking.status is not :standing and verdict.outcome is not :canceled | :no_show {
      rooms.get(verdict.booking.slot.room.key) is some(room)
        and is_partly_unseen(verdict.booking.slot.span, room.unwatched, logged)
    }
  }

  var by_booking = Map<Text, List<Meeting>>()
  for meeting in found {
    if meeting.booking is some(booking) { by_booking.get_or_insert(booking.id, []).push(meeting) }
  }

  walk_ins = WalkIns(found)
  var verdicts = List<Verdict>()
  for at, booking in bookings {
    invariant every _, own in by_booking { own.size > 0 }
    invariant every later in at..bookings.size {
      by_booking.has(bookings[later].id) == has_meeting(bookings[later], found)
    }

    own = by_booking.swap_remove(booking.id) else []
    outcome =
      outcomes.judge(booking, own, room_of(booking.slot.room, rooms), usage, walk_ins, logged)
    prove (outcome is :canceled)
      == (booking.status is not :standing and not was_released_unused(booking, found))
    met_before_canceling = walk_ins.met_before_canceling(booking)
    verdicts.push(Verdict { booking, outcome, meetings: own, met_before_canceling })
  }

  verdicts
}
