// Finds one room's meetings, and attaches each to a booking or leaves it as a walk-in.
import ./activity { Activity }
import ./calendar { Booking }
import ./changeovers { Part, Sign }
import ./fit { closeness, fits, max_early }
import ./looks { Events }
import ./rows { Name }
import ./timeline { Span }
import ./turns { Turn, openings }

// What ties a meeting to a booking when its room and time don't. The strongest comes first.
pub table Clue | words: Str {
  laptop       | "their laptop"
  former_room  | "booked there before"
  timing       | "timing only"
}

pub data Meeting {
  room: Name,
  span: Span,
  changeover: List<Sign> = [],  // This says how it was told from the meeting just before it.
  laptops: List<Name> = [],
  booking: Booking? = none,  // This is none for a walk-in.
  traced_by: Clue? = none,
}

// It's more than a few looks, and ends with a sign of people or at its booked end.
pub spec fn Meeting.is_shown_by(self, events: Events, min_meeting: Int) -> Bool {
  events.are_more_than_looks(@span, min_meeting)
    and (events.has_sign(@span.end - 1) or @booking?.slot.span.end == @span.end)
}

// Returns the minutes that the meeting is listed with, if any. A laptop doesn't take it past its
// booked end.
pub fn Meeting.listed_span(self, activity: Activity) -> Span? {
  booking = @booking else return @span
  activity.without_left_laptop(@span, booking.slot.span.end)
}

spec fn never_overlap(meetings: [Meeting]) -> Bool {
  every i in 0..meetings.size {
    every j in 0..i { meetings[j].span.end <= meetings[i].span.start }
  }
}

// What a room's meetings so far say about whose the next one is.
type Earlier {
  latest: Span? = none,
  laptops_by_booking: Map<Text, List<Name>> = Map(),  // Each booking that has met has an entry.
}

// The turns are the room's own, in order of their starts.
// A meeting still has all its laptop's minutes, since tracing may give it another booked end.
pub fn find(room: Name, activity: Activity, turns: [Turn]) -> List<Meeting> {
  claim never_overlap(result)
  claim every meeting in result {
    activity.events.are_more_than_looks(meeting.span, activity.tuning.min_meeting)
      and activity.events.has_sign(meeting.span.end - 1)
  }

  claim every meeting in result { meeting.room == room }

  periods = activity.periods()
  nearby = turns_during(periods, turns)
  var meetings = List<Meeting>(), earlier = Earlier {}
  for at, period in periods {
    holder = holder_of(period, activity, nearby[at], earlier)
    parts = changeovers.split(period, nearby[at], holder, activity)
    for part_at, part in parts {
      invariant every done in meetings {
        done.span.end <= if part_at == 0 { period.start } else { parts[part_at - 1].span.end }
      }

      span = activity.meeting_in(part.span) else continue
      laptops = laptops_in(activity, span)
      booking = booking_for(span, laptops, part, nearby[at], earlier)
      is_handed_over = activity.is_handover(part.span.start)
      changeover: List<Sign> = if is_handed_over {
        [:new_laptop]
      } else {
        part.opened_by?.signs else []
      }

      meeting = Meeting { room, span, changeover, laptops, booking }
      earlier.latest = meeting.listed_span(activity) else continue
      if booking is some(held) {
        earlier.laptops_by_booking.get_or_insert(held.id, []).extend(laptops)
      }

      meetings.push(meeting)
    }
  }

  meetings
}

// The span and the laptops are those of the part's meeting.
fn booking_for(
  span: Span,
  laptops: [Name],
  part: Part,
  turns: [Turn],
  earlier: Earlier,
) -> Booking? {
  may_resume = part.opened_by?.next?.may_open_with_resumed_meeting() else true
  turns
    .filter_map(turn => turn.booking())
    .filter(booking => may_resume or not earlier.laptops_by_booking.has(booking.id))
    .filter(booking => suits(span, laptops, booking, earlier))
    .min_by(booking => {
      // After a wait or a break, a group that overruns may be nearer to the next slot's start.
      slot = booking.slot.span
      followed_it = part.closed_by?.next is some(next) and next.is_for(booking)
      (followed_it or span.start < slot.start - max_early, closeness(span, slot))
    })
}

// Says whether this use could be the booking's first meeting, or a later one if it has met.
fn suits(span: Span, laptops: [Name], booking: Booking, earlier: Earlier) -> Bool {
  match earlier.laptops_by_booking.get(booking.id) {
    some(earlier_laptops) => resumes(span, laptops, booking.slot.span, earlier_laptops)
    none => fits(span, what_is_left(booking.slot.span, earlier.latest))
  }
}

// Returns the turn whose group begins the period.
fn holder_of(period: Span, activity: Activity, turns: [Turn], earlier: Earlier) -> Turn? {
  from turns

  openings(period, turns)
    .filter_map(((turn, opening)) => {
      booking = try turn.booking()
      if suits(opening, laptops_in(activity, opening), booking, earlier) { turn } else { none }
    })
    .min_by(turn => closeness(period, turn.slot.span))
}

// Returns, for each of the ordered periods, the turns that overlap it.
fn turns_during(periods: [Span], turns: [Turn]) -> List<List<Turn>> {
  var nearby = List.filled(periods.size, List<Turn>())
  for turn in turns {
    first = periods.partition_point(period => period.end <= turn.slot.span.start)
    last = periods.partition_point(period => period.start < turn.slot.span.end)
    for at in first..last { nearby[at].push(turn) }
  }

  nearby
}

fn laptops_in(activity: Activity, span: Span) -> List<Name> {
  var laptops = List<Name>()
  for session in activity.sessions_in(span) {
    laptop = session.laptop else continue
    if not laptops.any(seen => seen.key == laptop.key) { laptops.push(laptop) }
  }

  laptops
}

// A group that had to wait for the room is judged by the time that was left for it.
pub fn what_is_left(slot: Span, previous_meeting: Span?) -> Span {
  if previous_meeting is some(previous) and previous.start < slot.start < previous.end < slot.end {
    Span { start: previous.end, end: slot.end }
  } else {
    slot
  }
}

// Says whether a later meeting in a slot is the booking's own group, back from a break.
fn resumes(span: Span, laptops: [Name], slot: Span, earlier_laptops: [Name]) -> Bool {
  overlap = span.overlap(slot)
  if laptops.is_empty() or earlier_laptops.is_empty() { return 4 * overlap >= 3 * span.length() }

  overlap > 0 and laptops.any(own => earlier_laptops.any(earlier => earlier.key == own.key))
}
