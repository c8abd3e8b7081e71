// Says which minutes are open, by the clock and date in the report's zone.
part proofs/opening

import time { Date }
import zone { Zone }
import ./clock { minutes_per_day }
import ./hours { Hours }
import ./ledger { Kind, Timelines }
import ./rates { Column, Tally }
import ./timeline { Minute, Span, Timeline, any_has, forever }

// With nothing set, every minute is open.
pub data Opening {
  hours: List<Hours> = [],  // With none, a day is open around the clock.
  closed: List<Date> = [],
  from: Date? = none,  // This is the period's first day, and `to` is its last.
  to: Date? = none,
}

spec fn Opening.is_open_day(self, reading: Int) -> Bool {
  day = reading.floor_div(24 * 60)
  (@from is not some(first) or first.day_number() <= day)
    and (@to is not some(last) or day <= last.day_number())
    and every date in @closed { date.day_number() != day }
}

pub spec fn Opening.is_open(self, minute: Int, local_zone: Zone) -> Bool {
  reading = clock.reading_at(minute, local_zone)
  @is_open_day(reading) and (@hours.size == 0 or any own in @hours { own.has(reading) })
}

pub spec fn Opening.has_open_minute(self, span: Span, local_zone: Zone) -> Bool {
  any minute in span.start..span.end { @is_open(minute, local_zone) }
}

// The timeline has just the span's open minutes.
spec fn Opening.opens(self, open: Timeline, span: Span, local_zone: Zone) -> Bool {
  every minute: Int {
    open.has(minute) == (span.has(minute) and @is_open(minute, local_zone))
  }
}

// Returns the span's open minutes.
pub fn Opening.within(self, span: Span, local_zone: Zone) -> Timeline {
  claim @opens(result, span, local_zone)

  var spans = List<Span>(), at = span.start
  while at < span.end {
    invariant every minute: Int {
      any_has(spans, minute) == (span.start <= minute < at and @is_open(minute, local_zone))
    }

    (is_open, until) = @state_at(at, local_zone)
    end = min(until, span.end)
    if is_open { spans.push(Span { start: at, end }) }
    at = end
  }

  Timeline.of(spans)
}

// Returns true if the span has an open minute. It stops at the first, since a booking may last
// until the year 9999.
pub fn Opening.touches(self, span: Span, local_zone: Zone) -> Bool {
  claim result == @has_open_minute(span, local_zone)

  var at = span.start
  while at < span.end {
    (is_open, until) = @state_at(at, local_zone)
    if is_open { return true }
    at = until
  }

  false
}

// Cuts the span to the period, whatever is closed in it. Returns none if that leaves nothing.
pub fn Opening.cut_to_period(self, span: Span, local_zone: Zone) -> Span? {
  period = Opening { from: @from, to: @to }.within(span, local_zone)
  Span { start: (try period.spans.first()).start, end: (try period.spans.last()).end }
}

// Says whether the minute is open, and gives a later minute up to which that stays so.
fn Opening.state_at(self, minute: Minute, local_zone: Zone) -> (Bool, Minute) {
  claim minute < result.1
  claim every later in minute..result.1 { @is_open(later, local_zone) == result.0 }

  (lead, lead_until) = clock.lead_at(minute, local_zone)
  (is_open_day, day_until) = @date_state(minute + lead)
  until = min(day_until - lead, lead_until)
  if not is_open_day or @hours.is_empty() { return (is_open_day, until) }

  (is_open, hours_until) = hours.state_at(@hours, minute + lead)
  (is_open, min(hours_until - lead, until))
}

// The same for a reading of the clock, going by its date.
fn Opening.date_state(self, reading: Int) -> (Bool, Int) {
  require reading < forever
  claim reading < result.1
  claim every later in reading..result.1 { @is_open_day(later) == result.0 }

  day = reading.floor_div(minutes_per_day)
  if @from is some(first) and day < first.day_number() {
    return (false, first.day_number() * minutes_per_day)
  }

  if @to is some(last) and day > last.day_number() { return (false, forever) }

  var next_closed = @to.map(last => last.day_number() + 1) else forever
  for date in @closed {
    if date.day_number() == day { return (false, (day + 1) * minutes_per_day) }
    if date.day_number() > day { next_closed = min(next_closed, date.day_number()) }
  }

  (true, next_closed * minutes_per_day)
}
