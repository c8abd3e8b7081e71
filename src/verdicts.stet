// Gives each booking its meetings and its outcome.
import ./calendar { Booking, have_distinct_ids }
import ./evidence { Evidence, room_of }
import ./meetings { Meeting }
import ./outcomes { Outcome, is_partly_unseen }
import ./timeline { Span }
import ./usage { Usage, is_used }
import ./walk_ins { WalkIns }

pub data Verdict {
  booking: Booking,
  outcome: Outcome,
  meetings: List<Meeting>,
  met_before_canceling: Bool = false,  // That meeting is a walk-in, and so isn't in `meetings`.
}

spec fn has_meeting(booking: Booking, meetings: [Meeting]) -> Bool {
  any meeting in meetings { meeting.booking is some(own) and own.id == booking.id }
}

// A booking that stands is called held, here or elsewhere, just if it has one of these meetings.
pub spec fn Verdict.agrees_with(self, meetings: [Meeting]) -> Bool {
  (@outcome is :held | :moved) == (@booking.status is :standing and has_meeting(@booking, meetings))
}

pub spec fn are_verdicts_on(verdicts: [Verdict], bookings: [Booking]) -> Bool {
  verdicts.size == bookings.size
    and every at, verdict in verdicts { verdict.booking == bookings[at] }
}

// Only the panel gave it up, after its first minute, and no meeting had been in its slot by then.
pub spec fn was_released_unused(booking: Booking, meetings: [Meeting]) -> Bool {
  booking.status is :released(release)
    and booking.slot.span.start < release
    and every minute in booking.slot.span.start..booking.slot.span.end {
      minute >= release or not is_used(booking.slot.room.key, minute, meetings)
    }
}

pub fn judge_all(
  bookings: [Booking],
  found: [Meeting],
  rooms: Map<Text, Evidence>,
  usage: Usage,
  logged: Span,
) -> List<Verdict> {
  proved require have_distinct_ids(bookings)
  proved require usage.is_of(found)
  claim are_verdicts_on(result, bookings)
  claim every verdict in result { verdict.agrees_with(found) }
  claim every verdict in result {
    if verdict.outcome is :no_show {
      rooms.get(verdict.booking.slot.room.key) is some(room)
        and every minute in verdict.booking.slot.span.start..verdict.booking.slot.span.end {
          not room.unwatched.has(minute)
        }
    }
  }

  claim every verdict in result {
    (verdict.outcome is :canceled)
      == (verdict.booking.status is not :standing
        and not was_released_unused(verdict.booking, found))
  }

  claim every verdict in result {
    if verdict.booking.status is not :standing and verdict.outcome is not :canceled | :no_show {
      rooms.get(verdict.booking.slot.room.key) is some(room)
        and is_partly_unseen(verdict.booking.slot.span, room.unwatched, logged)
    }
  }

  var by_booking = Map<Text, List<Meeting>>()
  for meeting in found {
    if meeting.booking is some(booking) { by_booking.get_or_insert(booking.id, []).push(meeting) }
  }

  walk_ins = WalkIns(found)
  var verdicts = List<Verdict>()
  for at, booking in bookings {
    invariant every _, own in by_booking { own.size > 0 }
    invariant every later in at..bookings.size {
      by_booking.has(bookings[later].id) == has_meeting(bookings[later], found)
    }

    own = by_booking.swap_remove(booking.id) else []
    outcome =
      outcomes.judge(booking, own, room_of(booking.slot.room, rooms), usage, walk_ins, logged)
    met_before_canceling = walk_ins.met_before_canceling(booking)
    verdicts.push(Verdict { booking, outcome, meetings: own, met_before_canceling })
  }

  verdicts
}
