// Finds one room's meetings, and attaches each to a booking or leaves it as a walk-in.
import ./activity { Activity }
import ./calendar { Booking }
import ./changeovers { Part, Sign }
import ./fit { closeness, fits, max_early }
import ./looks { Events }
import ./rows { Name }
import ./timeline { Span }

// What ties a meeting to a booking when its room and time don't. The strongest comes first.
pub table Clue | words: Str {
  laptop       | "their laptop"
  former_room  | "booked there before"
  timing       | "timing only"
}

pub data Meeting {
  room: Name,
  span: Span,
  changeover: List<Sign> = [],  // This says how it was told from the meeting just before it.
  laptops: List<Name> = [],
  booking: Booking? = none,  // This is none for a walk-in.
  traced_by: Clue? = none,
}

// It's more than a few looks, and ends with a sign of people or at its booked end.
pub spec fn Meeting.is_shown_by(self, events: Events, min_meeting: Int) -> Bool {
  events.are_more_than_looks(@span, min_meeting)
    and (events.has_sign(@span.end - 1) or @booking?.slot.span.end == @span.end)
}

// Returns the minutes that the meeting is listed with, if any. A laptop doesn't take it past its
// booked end.
pub fn Meeting.listed_span(self, activity: Activity) -> Span? {
  booking = @booking else return @span
  activity.without_left_laptop(@span, booking.slot.span.end)
}

spec fn never_overlap(meetings: [Meeting]) -> Bool {
  every i in 0..meetings.size {
    every j in 0..i { meetings[j].span.end <= meetings[i].span.start }
  }
}

// The bookings are the room's own, in order of their starts. The canceled ones only split its use.
// A meeting still has all its laptop's minutes, since tracing may give it another booked end.
pub fn find(room: Name, activity: Activity, bookings: [Booking]) -> List<Meeting> {
  claim never_overlap(result)
  claim every meeting in result {
    activity.events.are_more_than_looks(meeting.span, activity.tuning.min_meeting)
      and activity.events.has_sign(meeting.span.end - 1)
  }

  claim every meeting in result { meeting.room == room }

  periods = activity.periods()
  nearby = bookings_during(periods, bookings)
  var meetings = List<Meeting>(), laptops_by_booking = Map<Text, List<Name>>()
  var previous: Span? = none
  for at, period in periods {
    holder = holder_of(period, activity, nearby[at], previous, laptops_by_booking)
    parts = changeovers.split(period, nearby[at], holder, activity)
    for part_at, part in parts {
      invariant every done in meetings {
        done.span.end <= if part_at == 0 { period.start } else { parts[part_at - 1].span.end }
      }

      span = activity.meeting_in(part.span) else continue
      laptops = laptops_in(activity, span)
      booking = booking_for(
        span,
        laptops,
        nearby[at],
        previous,
        laptops_by_booking,
        part.handed_to,
        may_resume: not part.opens_canceled_slot,
      )
      is_handed_over = at > 0 and periods[at - 1].end == part.span.start
      changeover: List<Sign> = if is_handed_over { [:new_laptop] } else { part.opened_by }
      meeting = Meeting { room, span, changeover, laptops, booking }
      previous = meeting.listed_span(activity) else continue
      if booking is some(held) {
        laptops_by_booking.get_or_insert(held.id, []).extend(laptops)
      }

      meetings.push(meeting)
    }
  }

  meetings
}

// `laptops_by_booking` has an entry for each booking that has had a meeting already.
fn booking_for(
  span: Span,
  laptops: [Name],
  bookings: [Booking],
  previous_meeting: Span?,
  laptops_by_booking: Map<Text, List<Name>>,
  handed_to: Text? = none,
  may_resume: Bool = true,  // People who took a canceled slot over aren't back from a break.
) -> Booking? {
  bookings
    .filter(
      booking => not booking.is_canceled and match laptops_by_booking.get(booking.id) {
        some(earlier_laptops) =>
          may_resume and resumes(span, laptops, booking.slot.span, earlier_laptops)
        none => fits(span, what_is_left(booking.slot.span, previous_meeting))
      }
    )
    .min_by(booking => {
      // After a wait or a break, a group that overruns may be nearer to the next slot's start.
      slot = booking.slot.span
      came_later = handed_to == booking.id or span.start < slot.start - max_early
      (came_later, closeness(span, slot))
    })
}

// Returns the booking whose group begins the period, going by the use until that booking ends.
fn holder_of(
  period: Span,
  activity: Activity,
  bookings: [Booking],
  previous_meeting: Span?,
  laptops_by_booking: Map<Text, List<Name>>,
) -> Booking? {
  // If another booking is about to begin, this may be its group coming early.
  about_to_begin = bookings.filter(next => 0 < next.slot.span.start - period.start <= max_early)
  if about_to_begin.any(next => not next.is_canceled) { return none }

  bookings
    .filter(booking => booking.slot.span.start <= period.start)
    .filter_map(booking => {
      // So may it be a canceled one's, unless all of the use would go to the earlier booking.
      end = if about_to_begin.is_empty() {
        min(period.end, booking.slot.span.end)
      } else {
        period.end
      }

      opening = Span { start: period.start, end }
      laptops = laptops_in(activity, opening)
      booking_for(opening, laptops, [booking], previous_meeting, laptops_by_booking)
    })
    .min_by(booking => closeness(period, booking.slot.span))
}

// Returns, for each of the ordered periods, the bookings that overlap it.
fn bookings_during(periods: [Span], bookings: [Booking]) -> List<List<Booking>> {
  var nearby = List.filled(periods.size, List<Booking>())
  for booking in bookings {
    first = periods.partition_point(period => period.end <= booking.slot.span.start)
    last = periods.partition_point(period => period.start < booking.slot.span.end)
    for at in first..last { nearby[at].push(booking) }
  }

  nearby
}

fn laptops_in(activity: Activity, span: Span) -> List<Name> {
  var laptops = List<Name>()
  for session in activity.sessions_in(span) {
    laptop = session.laptop else continue
    if not laptops.any(seen => seen.key == laptop.key) { laptops.push(laptop) }
  }

  laptops
}

// A group that had to wait for the room is judged by the time that was left for it.
pub fn what_is_left(slot: Span, previous_meeting: Span?) -> Span {
  if previous_meeting is some(previous) and previous.start < slot.start < previous.end < slot.end {
    Span { start: previous.end, end: slot.end }
  } else {
    slot
  }
}

// Says whether a later meeting in a slot is the booking's own group, back from a break.
fn resumes(span: Span, laptops: [Name], slot: Span, earlier_laptops: [Name]) -> Bool {
  overlap = span.overlap(slot)
  if laptops.is_empty() or earlier_laptops.is_empty() { return 4 * overlap >= 3 * span.length() }

  overlap > 0 and laptops.any(own => earlier_laptops.any(earlier => earlier.key == own.key))
}
