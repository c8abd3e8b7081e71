// Finds the overruns that kept the next group out of its room.
import ./arrivals { Arrivals }
import ./calendar { Booking, Slot }
import ./history { History }
import ./meetings { Meeting }
import ./timeline { Span }
import ./verdicts { Verdict }

// What the displaced group did.
pub type Fate = started_late | moved(room: Text) | rebooked | canceled | not_seen

pub data Displacement {
  meeting: Meeting,
  overran: Booking,
  displaced: Booking,
  lost: Span,  // These are the minutes that the displaced group lost.
  fate: Fate,
}

type Overrun { meeting: Meeting, booking: Booking }

// The meeting was in this slot's room for the minutes that were lost, which were in this slot and
// not in its own.
spec fn Displacement.took_from(self, slot: Slot) -> Bool {
  @meeting.room.key == slot.room.key and every minute in @lost.start..@lost.end {
    @meeting.span.has(minute) and slot.span.has(minute) and not @overran.slot.span.has(minute)
  }
}

// A canceled booking was only displaced if it was still standing when the meeting was due out.
spec fn Displacement.is_fair(self, grace: Int) -> Bool {
  @lost.length() > grace
    and @meeting.booking == @overran
    and @overran.id != @displaced.id
    and ((@displaced.status is :standing and @took_from(@displaced.slot))
      or any former in @displaced.former_slots {
        @took_from(former.slot) and former.until >= @overran.slot.span.end
      })
}

spec fn are_filed_by_room(by_room: Map<Text, List<Overrun>>, meetings: [Meeting]) -> Bool {
  every key, overruns in by_room {
    every overrun in overruns {
      overrun.meeting.room.key == key
        and overrun.meeting.booking == overrun.booking
        and meetings.has(overrun.meeting)
    }
  }
}

// Returns the displacements in order of the displaced bookings' starts.
pub fn displacements(history: History) -> List<Displacement> {
  claim every found in result { found.is_fair(history.tuning.grace) }

  // No group lost a minute in which its organizer's laptop was on that room's display.
  claim every found in result {
    every minute in found.lost.start..found.lost.end {
      not history.arrivals.has(found.displaced, found.meeting.room.key, minute)
    }
  }

  claim every found in result { history.meetings.has(found.meeting) }
  claim every found in result {
    any verdict in history.verdicts { verdict.booking == found.displaced }
  }

  var by_room = Map<Text, List<Overrun>>()
  for meeting in history.meetings {
    invariant are_filed_by_room(by_room, history.meetings)

    if meeting.booking is some(booking) and meeting.span.end > booking.slot.span.end {
      by_room.get_or_insert(meeting.room.key, []).push(Overrun { meeting, booking })
    }
  }

  history.verdicts.filter_map(
    verdict => displacement_of(verdict, by_room, history.arrivals, history.tuning.grace)
  )
}

fn displacement_of(
  verdict: Verdict,
  by_room: Map<Text, List<Overrun>>,
  arrivals: Arrivals,
  grace: Size,
) -> Displacement? {
  next = verdict.booking

  // A group that finds its room in use may change or cancel its booking on the spot.
  for former in next.former_slots {
    found = displaced_from(former.slot, next, by_room, arrivals, grace) else continue
    if found.overran.slot.span.end <= former.until <= found.meeting.span.end {
      return Displacement {
        ..found,
        fate: if next.status is :standing { :rebooked } else { :canceled },
      }
    }
  }

  if next.status is not :standing { return none }
  found = try displaced_from(next.slot, next, by_room, arrivals, grace)
  meeting = verdict.meetings.first() else return found
  Displacement {
    ..found,
    fate: if verdict.outcome is :moved { :moved(meeting.room.shown) } else { :started_late },
  }
}

fn displaced_from(
  slot: Slot,
  next: Booking,
  by_room: Map<Text, List<Overrun>>,
  arrivals: Arrivals,
  grace: Size,
) -> Displacement? {
  overruns = try by_room.get(slot.room.key)
  overrun = try overruns.get(
    overruns.partition_point(earlier => earlier.meeting.span.end <= slot.span.start)
  )
  if overrun.booking.id == next.id or overrun.booking.shares_organizer(next) { return none }

  // Once its organizer's laptop is on the display, a group has the room, even in a slot that it
  // gave up.
  arrived = arrivals.of(next.organizer, slot) else slot.span.end
  if arrived <= slot.span.start { return none }
  waited = Span { start: slot.span.start, end: arrived }
  lost = try minutes_taken(overrun.meeting.span, overrun.booking.slot.span, waited, grace)
  Displacement {
    meeting: overrun.meeting,
    overran: overrun.booking,
    displaced: next,
    lost,
    fate: :not_seen,
  }
}

// Returns the part of the next slot that a meeting took after its own had ended, unless that's
// within the grace.
fn minutes_taken(meeting: Span, own: Span, next: Span, grace: Size) -> Span? {
  // Nobody is blamed for a minute that they had booked, or weren't there for, or that wasn't the
  // next group's.
  claim if result is some(lost) {
    lost.length() > grace and every minute in lost.start..lost.end {
      meeting.has(minute) and next.has(minute) and not own.has(minute)
    }
  }

  // A meeting that runs well into the slot after its own is always blamed.
  claim if meeting.start < own.end <= next.start
      and min(meeting.end, next.end) - next.start > grace {
    result is some(lost) and lost.start == next.start and lost.end == min(meeting.end, next.end)
  }

  if next.start <= max(own.start, meeting.start) { return none }  // That's a double booking.
  (start, end) = (max(own.end, next.start), min(meeting.end, next.end))
  if end - start > grace { Span { start, end } } else { none }
}
