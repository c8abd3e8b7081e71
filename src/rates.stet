// Works out rates of use, from the minutes in which a room's sensors were working.
import ./ledger { Timelines }
import ./timeline { Span, Timeline }

// Open minutes, of one room or summed over several. The last three count only the watched ones.
pub data Tally { open: Int = 0, watched: Int = 0, booked: Int = 0, used: Int = 0, wasted: Int = 0 }

pub type Column = open | watched | booked | used | wasted

pub spec fn Tally.get(self, column: Column) -> Int {
  match column {
    :open => @open
    :watched => @watched
    :booked => @booked
    :used => @used
    :wasted => @wasted
  }
}

// Says whether an open minute of the room belongs in this column of a Tally.
pub spec fn is_counted(column: Column, room: Timelines, minute: Int) -> Bool {
  is_watched = not room.unwatched.has(minute)
  match column {
    :open => true
    :watched => is_watched
    :booked => is_watched and room.booked.has(minute)
    :used => is_watched and room.used.has(minute)
    :wasted => is_watched and room.booked.has(minute) and not room.used.has(minute)
  }
}

pub spec fn count(column: Column, room: Timelines, open: Timeline, start: Int, end: Int) -> Int {
  range_list(start, end).count(minute => open.has(minute) and is_counted(column, room, minute))
}

// Counts the room's open minutes in the span.
pub fn Tally.of(room: Timelines, open: Timeline, span: Span) -> Tally {
  claim every column: Column {
    result.get(column) == count(column, room, open, span.start, span.end)
  }

  var tally = Tally {}, at = span.start
  while at < span.end {
    invariant span.start <= at <= span.end
    invariant every column: Column {
      tally.get(column) == count(column, room, open, span.start, at)
    }

    (state, state_until) = room.state_at(at)
    until = min(state_until, span.end)
    tally.add_minutes(state, open.minutes_in(Span { start: at, end: until }))
    at = until
  }

  tally
}

pub fn Tally.add_minutes(edit self, state: ledger.State, minutes: Int) {
  @open += minutes
  if state.is_unwatched { return }
  @watched += minutes
  if state.is_booked { @booked += minutes }
  if state.is_used { @used += minutes }
  if state.is_booked and not state.is_used { @wasted += minutes }
}

pub fn Tally.add(edit self, other: Tally, times: Int = 1) {
  @open += other.open * times
  @watched += other.watched * times
  @booked += other.booked * times
  @used += other.used * times
  @wasted += other.wasted * times
}

// A room's rates are the same, whichever of the minutes in its outages are booked or used.
pub proof fn outages_enter_no_rate(
  room: Timelines,
  other: Timelines,
  open: Timeline,
  span: Span,
  column: Column,
) {
  require room.unwatched == other.unwatched
  require every minute in span.start..span.end {
    room.unwatched.has(minute)
      or (room.used.has(minute) == other.used.has(minute)
        and room.booked.has(minute) == other.booked.has(minute))
  }

  claim Tally.of(room, open, span).get(column) == Tally.of(other, open, span).get(column)
}

// Returns a whole percentage, with a half rounded up, or none if there's nothing to divide by.
pub fn percent(part: Int, whole: Int) -> Int? {
  require 0 <= part <= whole
  claim (result is none) == (whole == 0)
  claim if result is some(rate) {
    (2 * rate - 1) * whole <= 200 * part < (2 * rate + 1) * whole
  }

  if whole == 0 { none } else { (200 * part + whole) / (2 * whole) }
}
