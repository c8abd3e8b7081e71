// Finds the minutes in which a sensor can't be trusted to have noticed people.
import ./timeline { Minute, Span, any_has, forever, joined, minute_of }

// What a sensor has logged about itself, in any order.
pub data Health {
  heard: List<Minute> = [],  // These are the minutes with any sign of life.
  went_offline: List<Moment> = [],
  came_online: List<Moment> = [],
}

// The `offline` has come by this minute, and no later `online` says that it was back before it.
spec fn Health.is_down_since(self, down: Moment, minute: Int) -> Bool {
  minute_of(down) <= minute and every up in @came_online { up <= down or minute_of(up) >= minute }
}

// An `offline` with an `online` at the very same time is a restart. A motion sensor is back from
// one at its next sign of life in a later minute.
spec fn Health.is_logged_offline(self, minute: Int) -> Bool {
  any down in @went_offline {
    @is_down_since(down, minute)
      and not (@came_online.has(down) and any sign in @heard { minute_of(down) < sign <= minute })
  }
}

// The sensor was heard from on both sides of this minute, with no long silence between.
pub spec fn Health.is_heard_around(self, minute: Int, max_silence: Int) -> Bool {
  any before in @heard {
    any after in @heard { before <= minute <= after and after - before <= max_silence }
  }
}

// This minute is between the sensor's last sign of life and an `offline`.
spec fn Health.is_going_offline(self, minute: Int) -> Bool {
  (any sign in @heard { sign <= minute }) and any down in @went_offline {
    minute <= minute_of(down) and every sign in @heard { sign <= minute or sign > minute_of(down) }
  }
}

// This minute is between the sensor's last sign of life and this `online`. What's heard in the
// minute of the `online` may have come after it, so it doesn't count.
spec fn Health.is_coming_online(self, minute: Int, up: Moment) -> Bool {
  minute <= minute_of(up) and every sign in @heard { sign <= minute or sign >= minute_of(up) }
}

// This is for a motion sensor, which is expected to report regularly.
pub spec fn Health.is_working(self, minute: Int, max_silence: Int) -> Bool {
  @is_heard_around(minute, max_silence)
    and not @is_logged_offline(minute)
    and not @is_going_offline(minute)
    and every up in @came_online { not @is_coming_online(minute, up) }
}

// A display is silent unless it's used, so only an `offline` tells against it, and a restart only
// for its own minute.
pub spec fn Health.is_working_display(self, minute: Int) -> Bool {
  every down in @went_offline {
    not @is_down_since(down, minute) or (@came_online.has(down) and minute_of(down) < minute)
  }
}

// Returns the outages of a sensor that's expected to report regularly.
pub fn Health.outages(self, max_silence: Size) -> List<Span> {
  claim every minute in -forever..forever {
    any_has(result, minute) or @is_working(minute, max_silence)
  }

  joined(joined(@logged_outages(), @power_cuts()), @silences(max_silence))
}

// A display's last event may be days old, so a logged outage begins when it's logged.
pub fn Health.display_outages(self) -> List<Span> {
  claim every minute in -forever..forever { any_has(result, minute) != @is_working_display(minute) }

  came_online = @came_online.sorted()
  @went_offline.map(down => Span {
    start: minute_of(down),
    end: end_of_outage(down, came_online, minute_of(down) + 1),
  })
}

// After a power cut, a sensor logs only `online`. It may have been down since it was last heard.
fn Health.power_cuts(self) -> List<Span> {
  claim every minute in -forever..forever {
    any_has(result, minute) or every up in @came_online { not @is_coming_online(minute, up) }
  }

  if @came_online.is_empty() { return [] }
  heard = @heard.sorted()
  @came_online.map(up => outage_until(up, heard))
}

fn outage_until(up: Moment, heard: [Minute]) -> Span {
  heard_before = heard.partition_point(minute => minute < minute_of(up))
  Span {
    start: if heard_before > 0 { heard[heard_before - 1] } else { -forever },
    end: minute_of(up) + 1,
  }
}

// An outage is logged some time after it begins, so it's taken back to the last sign of life.
fn Health.logged_outages(self) -> List<Span> {
  claim every minute in -forever..forever {
    any_has(result, minute) == (@is_logged_offline(minute) or @is_going_offline(minute))
  }

  heard = @heard.sorted()
  came_online = @came_online.sorted()
  @went_offline.map(down => outage_from(down, heard, came_online))
}

fn outage_from(down: Moment, heard: [Minute], came_online: [Moment]) -> Span {
  claim result.start <= minute_of(down)
  claim result.end == forever
    or (any up in came_online { up > down and result.end == minute_of(up) + 1 })
    or (came_online.has(down) and heard.has(result.end))

  heard_before = heard.partition_point(minute => minute <= minute_of(down))
  Span {
    start: if heard_before > 0 { heard[heard_before - 1] } else { minute_of(down) },
    end: end_of_outage(down, came_online, heard.get(heard_before) else forever),
  }
}

// An outage lasts until a later `online`. After one at the very same time, it's over by
// `end_of_restart`.
fn end_of_outage(down: Moment, came_online: [Moment], end_of_restart: Minute) -> Minute {
  next_up = came_online.partition_point(up => up <= down)
  end = if next_up < came_online.size { minute_of(came_online[next_up]) + 1 } else { forever }
  if next_up > 0 and came_online[next_up - 1] == down { min(end, end_of_restart) } else { end }
}

// Returns the long silences, including all the time before the first sign of life and after the
// last.
fn Health.silences(self, max_silence: Size) -> List<Span> {
  claim every minute in -forever..forever {
    any_has(result, minute) or @is_heard_around(minute, max_silence)
  }

  heard = @heard.sorted()
  var silences = List<Span>(), next: Int = -forever
  for at, minute in heard {
    invariant next == if at == 0 { -forever } else { heard[at - 1] + 1 }
    invariant every earlier in -forever..next {
      any_has(silences, earlier) or @is_heard_around(earlier, max_silence)
    }

    is_long = at == 0 or minute - heard[at - 1] > max_silence
    if is_long and next < minute { silences.push(Span { start: next, end: minute }) }
    next = minute + 1
  }

  if next < forever { silences.push(Span { start: next, end: forever }) }
  silences
}
