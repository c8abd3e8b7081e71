// Accounts for each of a room's minutes.
import ./timeline { Minute, Span, Timeline, forever }

pub type Kind = used_booked | used_unbooked | booked_empty | booked_unwatched | free

pub data Timelines { used: Timeline, booked: Timeline, unwatched: Timeline }

pub data State { is_used: Bool, is_booked: Bool, is_unwatched: Bool }

// Returns the room's state in this minute, and a later minute up to which it stays so.
pub fn Timelines.state_at(self, minute: Minute) -> (State, Minute) {
  require minute < forever
  claim minute < result.1 and every later in minute..result.1 {
    @used.has(later) == result.0.is_used
      and @booked.has(later) == result.0.is_booked
      and @unwatched.has(later) == result.0.is_unwatched
  }

  (is_used, used_until) = @used.state_at(minute)
  (is_booked, booked_until) = @booked.state_at(minute)
  (is_unwatched, unwatched_until) = @unwatched.state_at(minute)
  (State { is_used, is_booked, is_unwatched }, min(min(used_until, booked_until), unwatched_until))
}

table kind_of(is_used: Bool, is_booked: Bool, is_unwatched: Bool) -> Kind {
  true  | true  | _     => :used_booked
  true  | false | _     => :used_unbooked
  false | true  | false => :booked_empty
  false | true  | true  => :booked_unwatched
  false | false | _     => :free
}

pub proof fn kinds_mean_what_they_say(is_used: Bool, is_booked: Bool, is_unwatched: Bool) {
  claim (kind_of(is_used, is_booked, is_unwatched) is :used_booked | :used_unbooked) == is_used
  claim (kind_of(is_used, is_booked, is_unwatched) is :used_unbooked | :free) == not is_booked

  // A minute is only called empty if the sensors were working.
  claim (kind_of(is_used, is_booked, is_unwatched) is :booked_empty)
    == (is_booked and not is_used and not is_unwatched)
}

spec fn Timelines.count(self, kind: Kind, open: Timeline, start: Int, end: Int) -> Int {
  range_list(start, end).count(minute => open.has(minute) and @kind_at(minute) == kind)
}

pub spec fn Timelines.kind_at(self, minute: Int) -> Kind {
  kind_of(@used.has(minute), @booked.has(minute), @unwatched.has(minute))
}

// Counts the span's open minutes of one kind.
pub fn Timelines.minutes(self, kind: Kind, open: Timeline, span: Span) -> Int {
  claim result == @count(kind, open, span.start, span.end)

  var total = 0, at = span.start
  while at < span.end {
    invariant span.start <= at <= span.end and total == @count(kind, open, span.start, at)

    (state, state_until) = @state_at(at)
    until = min(state_until, span.end)
    if kind_of(state.is_used, state.is_booked, state.is_unwatched) == kind {
      total += open.minutes_in(Span { start: at, end: until })
    }

    at = until
  }

  total
}

// However bookings, meetings and outages overlap, the five kinds add up to the open time.
pub proof fn each_minute_is_counted_once(room: Timelines, open: Timeline, span: Span) {
  claim room.minutes(:used_booked, open, span)
      + room.minutes(:used_unbooked, open, span)
      + room.minutes(:booked_empty, open, span)
      + room.minutes(:booked_unwatched, open, span)
      + room.minutes(:free, open, span)
    == open.minutes_in(span)
}
