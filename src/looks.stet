// Says what it takes to be more than a few looks through the door, in terms of the events alone.
// Only claims use this. Its numbers are written out, so that a change to the code's breaks a proof.
import ./displays { Session }
import ./timeline { Minute, Span }

// What one room's sensors saw of people.
pub data Events { motion: List<Minute>, sessions: List<Session> }

pub spec fn Events.has_motion(self, minute: Int) -> Bool {
  any moved in @motion { moved == minute }
}

pub spec fn Events.has_sign(self, minute: Int) -> Bool {
  @has_motion(minute) or any session in @sessions { session.span.has(minute) }
}

// Motion has been reported in three minutes running, so the sensors aren't slow.
pub spec fn Events.are_quick(self) -> Bool {
  any minute in @motion { @has_motion(minute + 1) and @has_motion(minute + 2) }
}

// There are this many signs, no two of which could be from one look. A look touches at most two
// minutes.
pub spec fn Events.has_apart(self, count: Int, start: Int, end: Int) -> Bool {
  count <= 0
    or any minute in start..end { @has_sign(minute) and @has_apart(count - 1, minute + 2, end) }
}

// There are signs in three of some seven minutes running.
pub spec fn Events.has_three_close(self, span: Span) -> Bool {
  any first in span.start..span.end {
    @has_sign(first) and any second in first + 1..span.end {
      @has_sign(second)
        and any third in second + 1..span.end { @has_sign(third) and third - first < 7 }
    }
  }
}

pub spec fn Events.are_more_than_looks(self, span: Span, min_meeting: Int) -> Bool {
  span.end - span.start >= min_meeting
    and @has_sign(span.start)
    and (min_meeting < 5 or @has_apart(3, span.start, span.end))
    and (not @are_quick() or @has_three_close(span) or @has_apart(5, span.start, span.end))
}

// What follows from the unbroken runs of signs in a span.
pub proof fn runs_show(events: Events, span: Span, runs: [Span]) {
  require every run in runs { span.start <= run.start and run.end <= span.end }
  require every run in runs {
    every minute in run.start..run.end { events.has_sign(minute) }
  }

  require every i in 0..runs.size {
    every j in 0..i { runs[j].end < runs[i].start }
  }

  claim if runs.size >= 3 or runs.sum(run => run.length()) >= 5 {
    events.has_apart(3, span.start, span.end)
  }

  claim if runs.size >= 5 { events.has_apart(5, span.start, span.end) }
  claim every run in runs {
    if run.length() >= 3 { events.has_three_close(span) }
  }

  claim every at in 2..runs.size {
    if runs[at].start - (runs[at - 2].end - 1) < 7 { events.has_three_close(span) }
  }
}
