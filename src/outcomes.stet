// Decides what became of each booking.
import ./activity { Activity, looks_that_add_up }
import ./calendar { Booking }
import ./evidence { Evidence }
import ./fit { max_early }
import ./meetings { Meeting }
import ./timeline { Span, Timeline }
import ./usage { Usage }
import ./walk_ins { WalkIns }

// Walk-ins that take this many minutes of a slot may have been its own group, coming late.
const doubtful_use = 60

pub table Outcome | words: Str {
  held            | "held"
  moved           | "held in another room"
  room_taken      | "room was taken"
  no_show         | "no-show"
  unclear         | "unclear"
  unwatched       | "sensors offline"
  outside_logs    | "outside the logs"
  canceled        | "canceled"
}

// Some of the slot is outside the logs, or in an outage.
pub spec fn is_partly_unseen(slot: Span, unwatched: Timeline, logged: Span) -> Bool {
  slot.start < logged.start
    or slot.end > logged.end
    or any outage in unwatched.spans { outage.overlap(slot) > 0 }
}

// `meetings` has the booking's own meetings, in any room.
pub fn judge(
  booking: Booking,
  meetings: [Meeting],
  room: Evidence,
  usage: Usage,
  walk_ins: WalkIns,
  logged: Span,
) -> Outcome {
  claim if result is :no_show {
    every minute in booking.slot.span.start..booking.slot.span.end {
      not room.unwatched.has(minute)
    }
  }

  claim (result is :held | :moved) == (booking.status is :standing and not meetings.is_empty())
  claim (result is :canceled)
    == (booking.status is not :standing and not was_empty_until_release(booking, usage))
  claim if booking.status is not :standing and result is not :canceled | :no_show {
    is_partly_unseen(booking.slot.span, room.unwatched, logged)
  }

  slot = booking.slot.span
  if booking.status is not :standing {
    if not was_empty_until_release(booking, usage) { return :canceled }
    return why_unseen(slot, room.unwatched, logged) else :no_show
  }

  if meetings.first() is some(first) {
    return if first.room.key == booking.slot.room.key { :held } else { :moved }
  }

  if usage.was_taken(booking.slot, room.activity.tuning.grace) { return :room_taken }
  if why_unseen(slot, room.unwatched, logged) is some(reason) { return reason }
  if walk_ins.minutes_in(booking.slot) >= doubtful_use { return :unclear }
  if has_stray_signs(slot, room.activity, usage.in_room(booking.slot.room)) {
    :unclear
  } else {
    :no_show
  }
}

// Only the panel gave the booking up, and the room had stood empty since its slot began.
fn was_empty_until_release(booking: Booking, usage: Usage) -> Bool {
  slot = booking.slot.span
  booking.status is :released(release)
    and slot.start < release
    and not usage.in_room(booking.slot.room)
      .touches(Span { start: slot.start, end: min(release, slot.end) })
}

// Returns none if the sensors watched all of the slot.
fn why_unseen(slot: Span, unwatched: Timeline, logged: Span) -> Outcome? {
  if slot.start < logged.start or slot.end > logged.end { return :outside_logs }
  if unwatched.touches(slot) { :unwatched } else { none }
}

// Outside the room's meetings, there's too little to call a meeting, but more than a look or two.
fn has_stray_signs(slot: Span, activity: Activity, used: Timeline) -> Bool {
  looks = activity.stirs_in(slot).count(run => not used.touches(run))
  looks >= looks_that_add_up
    or activity.sessions_in(Span { start: slot.start - max_early, end: slot.end })
      .any(session => session.span.overlap(slot) > 0 and not used.touches(session.span))
}
