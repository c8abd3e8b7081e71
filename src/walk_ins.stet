// Finds the walk-ins in a booking's slot, for what they say about that booking.
import ./calendar { Booking, Slot }
import ./fit { fits }
import ./meetings { Meeting, what_is_left }
import ./timeline { Minute, Span }

type WalkIn { span: Span, previous_meeting: Span? }

// Each room's are in order, and are found by its name's key.
pub type WalkIns { by_room: Map<Text, List<WalkIn>> }

// The meetings are in order of their starts.
pub fn WalkIns.new(meetings: [Meeting]) -> WalkIns {
  var by_room = Map<Text, List<WalkIn>>(), latest = Map<Text, Span>()
  for meeting in meetings {
    if meeting.booking is none {
      walk_in = WalkIn { span: meeting.span, previous_meeting: latest.get(meeting.room.key) }
      by_room.get_or_insert(meeting.room.key, []).push(walk_in)
    }

    latest[meeting.room.key] = meeting.span
  }

  WalkIns { by_room }
}

fn WalkIns.during(self, slot: Slot) -> [WalkIn] {
  in_room = @by_room.get(slot.room.key) else return []
  first = in_room.partition_point(walk_in => walk_in.span.end <= slot.span.start)
  last = in_room.partition_point(walk_in => walk_in.span.start < slot.span.end)
  in_room[first..last]
}

// Counts the slot's minutes that walk-ins take.
pub fn WalkIns.minutes_in(self, slot: Slot) -> Int {
  @during(slot).sum(walk_in => walk_in.span.overlap(slot.span))
}

// Says whether the booking's group seems to have met, and only then to have canceled it.
pub fn WalkIns.met_before_canceling(self, booking: Booking) -> Bool {
  not @before_canceling(booking).is_empty()
}

// Returns the room's key and the start of each walk-in that shows that of one of the bookings.
pub fn WalkIns.spoken_for(self, bookings: [Booking]) -> Set<(Text, Minute)> {
  var places = Set<(Text, Minute)>()
  for booking in bookings {
    for walk_in in @before_canceling(booking) {
      places.add((booking.slot.room.key, walk_in.span.start))
    }
  }

  places
}

fn WalkIns.before_canceling(self, booking: Booking) -> List<WalkIn> {
  canceled_at = booking.status.given_up_at() else return []
  @during(booking.slot).filter(
    walk_in => walk_in.span.start < canceled_at
      and fits(walk_in.span, what_is_left(booking.slot.span, walk_in.previous_meeting))
  )
}
