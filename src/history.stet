// Puts the calendar and the sensor logs together, for the whole office.
import ./accounts { Room, has_no_room_twice, has_room }
import ./arrivals { Arrivals }
import ./calendar { Booking, have_distinct_ids }
import ./displays
import ./evidence { is_wary }
import ./listing { list_meetings, never_share_a_room }
import ./looks { Events }
import ./meetings { Meeting }
import ./outcomes { is_partly_unseen }
import ./sensors { Logs }
import ./timeline { Span }
import ./tuning { Tuning }
import ./usage { Usage }
import ./verdicts { Verdict, are_verdicts_on, judge_all, was_released_unused }

pub data History {
  span: Span,               // This is the time that the logs cover.
  meetings: List<Meeting>,  // These are in order of their starts, as the verdicts are.
  verdicts: List<Verdict>,
  rooms: List<Room>,  // These are in order of their names.
  arrivals: Arrivals,
  tuning: Tuning,
}

pub data EmptyLogs {}

// Every sensor in the booking's room was working, in every minute of its slot.
spec fn was_watched(booking: Booking, logs: Logs, max_silence: Int) -> Bool {
  logs.rooms.get(booking.slot.room.key) is some(log)
    and every minute in booking.slot.span.start..booking.slot.span.end {
      log.is_watched(minute, max_silence)
    }
}

// The events in the meeting's own room show more than a few looks through the door.
spec fn really_happened(meeting: Meeting, logs: Logs, min_meeting: Int) -> Bool {
  logs.rooms.get(meeting.room.key) is some(log)
    and meeting.is_shown_by(
      Events { motion: log.motion, sessions: displays.sessions(log.plugs) },
      min_meeting,
    )
}

// If the meeting goes past its booked end, its room's sensors saw motion in its last minute.
spec fn overruns_in_person(meeting: Meeting, logs: Logs) -> Bool {
  meeting.booking is not some(booking)
    or meeting.span.end <= booking.slot.span.end
    or (logs.rooms.get(meeting.room.key) is some(log) and log.motion.has(meeting.span.end - 1))
}

// The bookings are in order of their starts.
pub fn rebuild(bookings: [Booking], logs: Logs, tuning: Tuning) -> History {
  proved require have_distinct_ids(bookings)
  claim fails == (logs.span is none)
  claim if succeeds { are_verdicts_on(result.verdicts, bookings) }
  claim if succeeds {
    every verdict in result.verdicts { verdict.agrees_with(result.meetings) }
  }

  claim if succeeds {
    every verdict in result.verdicts {
      if verdict.outcome is :no_show { was_watched(verdict.booking, logs, tuning.max_silence) }
    }
  }

  claim if succeeds {
    every verdict in result.verdicts {
      (verdict.outcome is :canceled)
        == (verdict.booking.status is not :standing
          and not was_released_unused(verdict.booking, result.meetings))
    }
  }

  // Whatever the sensors saw, a booking that someone canceled is never held against its group.
  claim if succeeds {
    every verdict in result.verdicts {
      if verdict.booking.status is :canceled(_) { verdict.outcome is :canceled }
    }
  }

  // Only a minute that the sensors missed keeps any other release from being a no-show.
  claim if succeeds {
    every verdict in result.verdicts {
      if verdict.booking.status is not :standing and verdict.outcome is not :canceled | :no_show {
        any room in result.rooms {
          room.name.key == verdict.booking.slot.room.key
            and is_partly_unseen(verdict.booking.slot.span, room.timelines.unwatched, result.span)
        }
      }
    }
  }

  claim if succeeds {
    every meeting in result.meetings { really_happened(meeting, logs, tuning.min_meeting) }
  }

  claim if succeeds {
    every meeting in result.meetings { overruns_in_person(meeting, logs) }
  }

  claim if succeeds { never_share_a_room(result.meetings) }

  // Each room has one account, whose times are those of its meetings, bookings and outages.
  claim if succeeds { has_no_room_twice(result.rooms) }
  claim if succeeds {
    every booking in bookings { has_room(result.rooms, booking.slot.room.key) }
  }

  claim if succeeds {
    every _, log in logs.rooms { has_room(result.rooms, log.name.key) }
  }

  claim if succeeds {
    every room in result.rooms { room.is_used_for(result.meetings) }
  }

  claim if succeeds {
    every room in result.rooms { room.is_booked_for(bookings) }
  }

  claim if succeeds {
    every room in result.rooms {
      is_wary(room.timelines.unwatched, room.name.key, logs, tuning.max_silence)
    }
  }

  claim if succeeds { result.arrivals.cover(logs) }
  claim if succeeds { logs.span == result.span and result.tuning == tuning }

  span = logs.span else fail EmptyLogs {}
  sessions = logs.sessions()
  arrivals = Arrivals(sessions)
  sensed = evidence.gather(bookings, logs, sessions, tuning)
  listed = list_meetings(bookings, arrivals, sensed)
  usage = Usage(listed.meetings)
  rooms = accounts.of_rooms(bookings, sensed, usage)
  verdicts = judge_all(bookings, listed.meetings, listed.rooms, usage, span)
  prove every verdict in verdicts {
    if verdict.outcome is :no_show {
      every minute in verdict.booking.slot.span.start..verdict.booking.slot.span.end {
        logs.rooms.get(verdict.booking.slot.room.key) is some(log)
          and log.is_watched(minute, tuning.max_silence)
      }
    }
  }

  History { span, meetings: listed.meetings, verdicts, rooms, arrivals, tuning }
}
