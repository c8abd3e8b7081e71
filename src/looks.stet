// Says what it takes to be more than a few looks through the door, in terms of the events alone.
// Only claims use this. Its numbers are written out, so that a change to the code's breaks a proof.
import ./displays { Session }
import ./timeline { Minute, Span }

// What one room's sensors saw of people.
pub data Events { motion: List<Minute>, sessions: List<Session> }

pub spec fn Events.has_motion(self, minute: Int) -> Bool {
  any moved in @motion { moved == minute }
}

pub spec fn Events.has_sign(self, minute: Int) -> Bool {
  @has_motion(minute) or any session in @sessions { session.span.has(minute) }
}

// Motion has been reported in three minutes running, so the sensors aren't slow.
pub spec fn Events.are_quick(self) -> Bool {
  any minute in @motion { @has_motion(minute + 1) and @has_motion(minute + 2) }
}

// There are this many signs, no two of which could be from one look. A look touches at most two
// minutes.
pub spec fn Events.has_apart(self, count: Int, start: Int, end: Int) -> Bool {
  count <= 0
    or any minute in start..end { @has_sign(minute) and @has_apart(count - 1, minute + 2, end) }
}

// There are signs in three of some seven minutes running.
pub spec fn Events.has_three_close(self, span: Span) -> Bool {
  any first in span.start..span.end {
    @has_sign(first) and any second in first + 1..span.end {
      @has_sign(second)
        and any third in second + 1..span.end { @has_sign(third) and third - first < 7 }
    }
  }
}

pub spec fn Events.are_more_than_looks(self, span: Span, min_meeting: Int) -> Bool {
  span.end - span.start >= min_meeting
    and @has_sign(span.start)
    and @has_sign(span.end - 1)
    and (min_meeting < 5 or @has_apart(3, span.start, span.end))
    and (not @are_quick() or @has_three_close(span) or @has_apart(5, span.start, span.end))
}

// These lemmas name the minutes that show each of those.

pub proof fn three_are_close(events: Events, span: Span, a: Int, b: Int, c: Int) {
  require span.start <= a < b < c < span.end, c - a < 7
  require events.has_sign(a), events.has_sign(b), events.has_sign(c)
  claim events.has_three_close(span)
}

pub proof fn three_are_apart(events: Events, start: Int, a: Int, b: Int, c: Int, end: Int) {
  require start <= a, a + 2 <= b, b + 2 <= c, c < end
  require events.has_sign(a), events.has_sign(b), events.has_sign(c)
  claim events.has_apart(3, start, end)

  one_more_apart(events, 0, b + 2, c, end)
  one_more_apart(events, 1, a + 2, b, end)
  one_more_apart(events, 2, start, a, end)
}

pub proof fn one_more_apart(events: Events, count: Int, start: Int, minute: Int, end: Int) {
  require start <= minute < end, events.has_sign(minute)
  require count >= 0, events.has_apart(count, minute + 2, end)
  claim events.has_apart(count + 1, start, end)
}

// What follows from the unbroken runs of signs in a span.
pub proof fn runs_show(events: Events, span: Span, runs: [Span]) {
  require every run in runs { span.start <= run.start and run.end <= span.end }
  require every run in runs {
    every minute in run.start..run.end { events.has_sign(minute) }
  }

  require every i in 0..runs.size {
    every j in 0..i { runs[j].end < runs[i].start }
  }

  claim if runs.size >= 3 or runs.sum(run => run.length()) >= 5 {
    events.has_apart(3, span.start, span.end)
  }

  claim if runs.size >= 5 { events.has_apart(5, span.start, span.end) }
  claim every run in runs {
    if run.length() >= 3 { events.has_three_close(span) }
  }

  claim every at in 2..runs.size {
    if runs[at].start - (runs[at - 2].end - 1) < 7 { events.has_three_close(span) }
  }

  prove every run in runs {
    if run.length() >= 3 { events.has_three_close(span) }
  } by {
    three_are_close(events, span, run.start, run.start + 1, run.start + 2)
  }

  prove every at in 2..runs.size {
    if runs[at].start - (runs[at - 2].end - 1) < 7 { events.has_three_close(span) }
  } by {
    three_are_close(events, span, runs[at - 2].end - 1, runs[at - 1].start, runs[at].start)
  }

  if runs.size >= 5 {
    three_are_apart(
      events,
      runs[1].start + 2,
      runs[2].start,
      runs[3].start,
      runs[4].start,
      span.end,
    )
    one_more_apart(events, 3, runs[0].start + 2, runs[1].start, span.end)
    one_more_apart(events, 4, span.start, runs[0].start, span.end)
  }

  if runs.size >= 3 {
    three_are_apart(events, span.start, runs[0].start, runs[1].start, runs[2].start, span.end)
  } else if runs.sum(run => run.length()) >= 5 {
    first = runs[0]
    last = runs[runs.size - 1]
    middle = if first.length() >= 3 { first.start + 2 } else { last.start }
    three_are_apart(events, span.start, first.start, middle, last.end - 1, span.end)
  }
}
