// Adds up all the rooms for each hour of the week, with all weeks together.
part proofs/week

import zone { Zone }
import ./accounts { Room }
import ./clock
import ./rates { Column, Tally }
import ./timeline { Minute, Span, Timeline, forever }

pub const hours_per_week = 7 * 24

// What the rooms did in some minutes. The last three are the most rooms in any one of them, watched
// or not.
pub data Load {
  tally: Tally = Tally {},
  most_booked: Int = 0,
  most_used: Int = 0,
  most_possible: Int = 0,  // These were used, or in an outage.
}

pub type Peak = booked | used | possible

pub spec fn Load.most(self, peak: Peak) -> Int {
  match peak {
    :booked => @most_booked
    :used => @most_used
    :possible => @most_possible
  }
}

spec fn rooms_at(peak: Peak, rooms: [Room], minute: Int) -> Int {
  match peak {
    :booked => rooms.count(room => room.timelines.booked.has(minute))
    :used => rooms.count(room => room.timelines.used.has(minute))
    :possible =>
      rooms.count(room => room.timelines.used.has(minute) or room.timelines.unwatched.has(minute))
  }
}

spec fn rooms_counted(column: Column, rooms: [Room], minute: Int) -> Int {
  rooms.count(room => rates.is_counted(column, room.timelines, minute))
}

spec fn Load.is_of_minute(self, rooms: [Room], minute: Int) -> Bool {
  (every peak: Peak { @most(peak) == rooms_at(peak, rooms, minute) })
    and every column: Column { @tally.get(column) == rooms_counted(column, rooms, minute) }
}

spec data Office { rooms: List<Room>, open: Timeline, local_zone: Zone }

// The minute is open, and the clock shows this hour of the week. 1970 began on a Thursday.
spec fn Office.is_in(self, hour: Int, minute: Int) -> Bool {
  @open.has(minute)
    and (clock.reading_at(minute, @local_zone).floor_div(60) + 3 * 24).floor_mod(7 * 24) == hour
}

spec fn Office.sum(self, hour: Int, column: Column, start: Int, end: Int) -> Int {
  range_list(start, end)
    .sum(minute => if @is_in(hour, minute) { rooms_counted(column, @rooms, minute) } else { 0 })
}

// None of the hour's minutes had more rooms than this, and one had this many.
spec fn Office.peaks_at(self, most: Int, hour: Int, peak: Peak, start: Int, end: Int) -> Bool {
  (every minute in start..end {
    not @is_in(hour, minute) or rooms_at(peak, @rooms, minute) <= most
  })
    and (most == 0 or any minute in start..end {
      @is_in(hour, minute) and rooms_at(peak, @rooms, minute) == most
    })
}

spec fn Office.has_load(self, load: Load, hour: Int, start: Int, end: Int) -> Bool {
  (every column: Column { load.tally.get(column) == @sum(hour, column, start, end) })
    and every peak: Peak { @peaks_at(load.most(peak), hour, peak, start, end) }
}

spec fn Load.is_sum_of(self, before: Load, each: Load, minutes: Int) -> Bool {
  (every column: Column {
    @tally.get(column) == before.tally.get(column) + each.tally.get(column) * minutes
  }) and every peak: Peak { @most(peak) == max(before.most(peak), each.most(peak)) }
}

// Returns the load of the span's open minutes in each hour of the week, from Monday at 00:00.
pub fn loads(rooms: [Room], open: Timeline, span: Span, local_zone: Zone) -> List<Load> {
  claim result.size == 7 * 24
  spec office = Office { rooms, open, local_zone }
  claim every hour, load in result { office.has_load(load, hour, span.start, span.end) }

  var hours = List.filled(hours_per_week, Load {}), at = span.start

  // These are only looked up when they may have changed, as one stray event can add years of hours.
  var lead = 0, lead_until = at, current = Load {}, current_until = at
  while at < span.end {
    invariant every minute in at..lead_until {
      clock.reading_at(minute, local_zone) == minute + lead
    }

    invariant every minute in at..current_until { current.is_of_minute(rooms, minute) }
    invariant every hour, load in hours { office.has_load(load, hour, span.start, at) }

    (is_open, open_until) = open.state_at(at)
    if not is_open {
      at = min(open_until, span.end)
      continue
    }

    if at >= lead_until { (lead, lead_until) = clock.lead_at(at, local_zone) }
    if at >= current_until { (current, current_until) = load_at(rooms, at) }
    next_hour = at + 60 - (at + lead).floor_mod(60)
    until = min(min(min(open_until, span.end), min(lead_until, current_until)), next_hour)
    own = hour_of_week(at + lead)
    spec before = hours
    hours[own].add(current, until - at)
    proof own_minutes_are_added(
      office,
      before[own],
      current,
      hours[own],
      own,
      span.start,
      at,
      until,
    )
    prove every hour, load in hours {
      if hour != own { office.has_load(load, hour, span.start, until) }
    } by {
      other_minutes_change_nothing(office, load, hour, span.start, at, until)
    }

    at = until
  }

  hours
}

fn hour_of_week(reading: Int) -> Int {
  claim result == (reading.floor_div(60) + 3 * 24).floor_mod(7 * 24)

  24 * clock.weekday_of(reading) + reading.floor_mod(clock.minutes_per_day) / 60
}

// Returns one minute's load, and a later minute up to which each has the same.
fn load_at(rooms: [Room], minute: Minute) -> (Load, Minute) {
  require minute < forever
  claim minute < result.1
    and every later in minute..result.1 { result.0.is_of_minute(rooms, later) }

  var load = Load {}, until: Minute = forever
  for at, room in rooms {
    invariant minute < until
      and every later in minute..until { load.is_of_minute(rooms[..at], later) }

    (state, state_until) = room.timelines.state_at(minute)
    until = min(until, state_until)
    load.tally.add_minutes(state, 1)
    if state.is_booked { load.most_booked += 1 }
    if state.is_used { load.most_used += 1 }
    if state.is_used or state.is_unwatched { load.most_possible += 1 }
  }

  (load, until)
}

// Adds some minutes that each had this load.
fn Load.add(edit self, load: Load, minutes: Int) {
  claim @is_sum_of(old self, load, minutes)

  @tally.add(load.tally, times: minutes)
  @most_booked = max(@most_booked, load.most_booked)
  @most_used = max(@most_used, load.most_used)
  @most_possible = max(@most_possible, load.most_possible)
}
