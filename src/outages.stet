// Finds the minutes in which a sensor can't be trusted to have noticed people.
import ./timeline { Minute, Span, any_has, forever, joined, minute_of }

// What a sensor has logged about itself, in any order.
pub data Health {
  heard: List<Minute> = [],  // These are the minutes with any sign of life.
  went_offline: List<Moment> = [],
  came_online: List<Moment> = [],
}

// The log says that the sensor went offline, and doesn't say that it was back before this minute.
pub spec fn Health.is_logged_offline(self, minute: Int) -> Bool {
  any down in @went_offline {
    minute_of(down) <= minute and every up in @came_online { up <= down or minute_of(up) >= minute }
  }
}

// The sensor was heard from on both sides of this minute, with no long silence between.
pub spec fn Health.is_heard_around(self, minute: Int, max_silence: Int) -> Bool {
  any before in @heard {
    any after in @heard { before <= minute <= after and after - before <= max_silence }
  }
}

pub spec fn Health.is_working(self, minute: Int, max_silence: Int) -> Bool {
  @is_heard_around(minute, max_silence) and not @is_logged_offline(minute)
}

// Returns the outages of a sensor that's expected to report regularly.
pub fn Health.outages(self, max_silence: Size) -> List<Span> {
  claim every minute in -forever..forever {
    any_has(result, minute) or @is_working(minute, max_silence)
  }

  joined(@logged_outages(), @silences(max_silence))
}

// An outage is logged some time after it begins, so it's taken back to the last sign of life.
pub fn Health.logged_outages(self) -> List<Span> {
  claim every minute in -forever..forever {
    if @is_logged_offline(minute) { any_has(result, minute) }
  }

  heard = @heard.sorted()
  came_online = @came_online.sorted()
  @went_offline.map(down => outage_from(down, heard, came_online))
}

fn outage_from(down: Moment, heard: [Minute], came_online: [Moment]) -> Span {
  claim result.start <= minute_of(down)
  claim result.end == forever
    or any up in came_online { up > down and result.end == minute_of(up) + 1 }

  heard_before = heard.partition_point(minute => minute <= minute_of(down))
  next_up = came_online.partition_point(up => up <= down)
  Span {
    start: if heard_before > 0 { heard[heard_before - 1] } else { minute_of(down) },
    end: if next_up < came_online.size { minute_of(came_online[next_up]) + 1 } else { forever },
  }
}

// Returns the long silences, including all the time before the first sign of life and after the
// last.
fn Health.silences(self, max_silence: Size) -> List<Span> {
  claim every minute in -forever..forever {
    any_has(result, minute) or @is_heard_around(minute, max_silence)
  }

  heard = @heard.sorted()
  var silences = List<Span>(), next: Int = -forever
  for at, minute in heard {
    invariant next == if at == 0 { -forever } else { heard[at - 1] + 1 }
    invariant every earlier in -forever..next {
      any_has(silences, earlier) or @is_heard_around(earlier, max_silence)
    }

    is_long = at == 0 or minute - heard[at - 1] > max_silence
    if is_long and next < minute { silences.push(Span { start: next, end: minute }) }
    next = minute + 1
  }

  if next < forever { silences.push(Span { start: next, end: forever }) }
  silences
}
