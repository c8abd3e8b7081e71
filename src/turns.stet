// Lists the slots in which a booked group may have come to a room, and has all of the rule for a
// slot that was given up late.
//
// That's a slot that was released or canceled after its first minute. Its group may only have
// forgotten to check in, so the room's use is split for it as if the booking stood. But no meeting
// is attached to it. The functions here give each way in which it differs from a slot that stands.
import ./calendar { Booking, Slot }
import ./fit { closeness, fits, max_early }
import ./rows { Name }
import ./timeline { Span }

// `source` is private, since it may have another slot by now.
pub type Turn { pub readonly slot: read Slot, source: read Booking, is_given_up: Bool }

// The booking has to stand.
pub fn Turn.of(booking: Booking) -> Turn {
  Turn { slot: booking.slot, source: booking, is_given_up: false }
}

// Returns each room's turns in order of their starts, by the room's key. In a tie, those that stand
// come first.
pub fn by_room(bookings: [Booking]) -> Map<Text, List<Turn>> {
  var rooms = Map<Text, List<Turn>>()
  for booking in bookings {
    if booking.status is :standing {
      rooms.get_or_insert(booking.slot.room.key, []).push(Turn.of(booking))
    }
  }

  for booking in bookings {
    for turn in given_up_late(booking) { rooms.get_or_insert(turn.slot.room.key, []).push(turn) }
  }

  for _, edit own in rooms { own.sort_by_int(turn => turn.slot.span.start) }
  rooms
}

// A slot counts even if its booking was brought back later, but not if that was only moved.
fn given_up_late(booking: Booking) -> List<Turn> {
  var turns = List<Turn>()
  for former in booking.former_slots {
    if not former.was_moved and former.slot.span.start < former.until {
      turns.push(Turn { slot: former.slot, source: booking, is_given_up: true })
    }
  }

  if booking.status.given_up_at() is some(until) and booking.slot.span.start < until {
    turns.push(Turn { slot: booking.slot, source: booking, is_given_up: true })
  }

  turns.dedup_by(turn => turn.slot)
  turns
}

pub fn Turn.is_for(self, booking: Booking) -> Bool { @source.id == booking.id }

pub fn Turn.organizer(self) -> read Name? { @source.organizer }

pub fn Turn.shares_organizer(self, other: Turn) -> Bool { @source.shares_organizer(other.source) }

// Returns the booking that a meeting in this turn can be attached to. A slot that was given up has
// none, and so has no booked end for a walk-in to be split off either.
pub fn Turn.booking(self) -> read Booking? {
  if @is_given_up { none } else { @source }
}

// People who took the room over for a slot that was given up aren't an earlier group that's back
// from a break.
pub fn Turn.may_open_with_resumed_meeting(self) -> Bool { not @is_given_up }

// Returns the turn whose group has the room in the span, when `holder` was the last known to. A
// slot that was given up yields to any booking that fits.
pub fn holder_during(span: Span, holder: Turn?, turns: [Turn]) -> Turn? {
  if holder is some(known) and not known.is_given_up { return known }
  fitting = turns.filter(turn => not turn.is_given_up and fits(span, turn.slot.span))
  fitting.min_by(turn => closeness(span, turn.slot.span)) else holder
}

// Says whether the next group has to wait for this turn's. It needn't if it has booked time that
// was given up.
pub fn Turn.goes_before(self, next: Turn) -> Bool {
  not @is_given_up or @slot.span.end <= next.slot.span.start
}

// Returns each turn that has begun when the period does, with the use that has to suit its booking
// for its group to be the one that begins the period. That's the use until its booked end, but for
// people who may be coming early for the next turn. If that one stands they're taken to be, and if
// it was given up they are unless all of the period suits the earlier booking.
pub fn openings(period: Span, turns: [Turn]) -> List<(Turn, Span)> {
  about_to_begin = turns.filter(next => 0 < next.slot.span.start - period.start <= max_early)
  if about_to_begin.any(next => not next.is_given_up) { return [] }

  turns.filter(turn => turn.slot.span.start <= period.start).map(turn => {
    end = if about_to_begin.is_empty() { min(period.end, turn.slot.span.end) } else { period.end }
    (turn, Span { start: period.start, end })
  })
}
