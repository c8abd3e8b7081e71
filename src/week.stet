// Adds up all the rooms for each hour of the week, with all weeks together.
import zone { Zone }
import ./clock
import ./history { Room }
import ./rates { Tally }
import ./timeline { Minute, Span, Timeline, forever }

pub const hours_per_week = 7 * 24

// What the rooms did in some minutes. The last three are the most rooms in any one of them, watched
// or not.
pub data Load {
  tally: Tally = Tally {},
  most_booked: Int = 0,
  most_used: Int = 0,
  most_possible: Int = 0,  // These were used, or in an outage.
}

// Returns the load of the span's open minutes in each hour of the week, from Monday at 00:00.
pub fn loads(rooms: [Room], open: Timeline, span: Span, local_zone: Zone) -> List<Load> {
  var hours = List.filled(hours_per_week, Load {}), at = span.start

  // These are only looked up when they may have changed, as one stray event can add years of hours.
  var lead = 0, lead_until = at, load = Load {}, load_until = at
  while at < span.end {
    (is_open, open_until) = open.state_at(at)
    if not is_open {
      at = open_until
      continue
    }

    if at >= lead_until { (lead, lead_until) = clock.lead_at(at, local_zone) }
    if at >= load_until { (load, load_until) = load_at(rooms, at) }
    next_hour = at + 60 - (at + lead).floor_mod(60)
    until = min(min(min(open_until, span.end), min(lead_until, load_until)), next_hour)
    hours[hour_of_week(at + lead)].add(load, until - at)
    at = until
  }

  hours
}

fn hour_of_week(reading: Int) -> Int {
  24 * clock.weekday_of(reading) + reading.floor_mod(clock.minutes_per_day) / 60
}

// Returns one minute's load, and a later minute up to which each has the same.
fn load_at(rooms: [Room], minute: Minute) -> (Load, Minute) {
  var load = Load {}, until: Minute = forever
  for room in rooms {
    (state, state_until) = room.timelines.state_at(minute)
    until = min(until, state_until)
    load.tally.add_minutes(state, 1)
    if state.is_booked { load.most_booked += 1 }
    if state.is_used { load.most_used += 1 }
    if state.is_used or state.is_unwatched { load.most_possible += 1 }
  }

  (load, until)
}

// Adds some minutes that each had this load.
fn Load.add(edit self, load: Load, minutes: Int) {
  @tally.add(load.tally, times: minutes)
  @most_booked = max(@most_booked, load.most_booked)
  @most_used = max(@most_used, load.most_used)
  @most_possible = max(@most_possible, load.most_possible)
}
