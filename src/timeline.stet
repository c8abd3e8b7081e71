// Spans and sets of whole minutes, which is the unit that all the rules work in.

// This is further from 1970 than any Moment, so it can stand for a span that never ends.
pub const forever = 1 << 40

// Minutes since the start of 1970, in UTC.
pub type Minute = Int where -forever <= it <= forever

pub fn minute_of(moment: Moment) -> Minute {
  claim result * 60 <= moment.seconds() < result * 60 + 60

  moment.micros().floor_div(60_000_000)
}

// Returns the first minute that begins at or after the moment.
pub fn minute_from(moment: Moment) -> Minute {
  (moment.micros() + 59_999_999).floor_div(60_000_000)
}

// The minutes from `start` up to `end`, which isn't one of them.
pub data Span { start: Minute, end: Minute } where start < end

pub fn Span.length(self) -> Int { @end - @start }

// Returns the first minute after the span's first half.
pub fn Span.middle(self) -> Minute { @start + (@length() + 1) / 2 }

pub spec fn Span.has(self, minute: Int) -> Bool { @start <= minute < @end }

// Returns the number of minutes that are in both spans.
pub fn Span.overlap(self, other: Span) -> Int {
  max(min(@end, other.end) - max(@start, other.start), 0)
}

pub spec fn any_has(spans: [Span], minute: Int) -> Bool {
  any span in spans { span.has(minute) }
}

// Each span ends before the next begins, or just as it does.
pub spec fn are_in_order(spans: [Span]) -> Bool {
  every i in 0..spans.size {
    every j in 0..i { spans[j].end <= spans[i].start }
  }
}

pub fn joined(first: [Span], second: [Span]) -> List<Span> {
  claim every minute: Int {
    any_has(result, minute) == (any_has(first, minute) or any_has(second, minute))
  }

  var all_spans = copy first
  all_spans.extend(second)
  all_spans
}

// A set of minutes. Its spans are in order and have gaps between them, so no minute is in it twice.
pub type Timeline { pub readonly spans: List<Span> = [] }
  claim every i in 0..@spans.size {
    every j in 0..i { @spans[j].end < @spans[i].start }
  }

pub spec fn Timeline.has(self, minute: Int) -> Bool { any_has(@spans, minute) }

// The spans may overlap, and may be in any order.
pub fn Timeline.of(spans: [Span]) -> Timeline {
  claim every minute: Int { result.has(minute) == any_has(spans, minute) }

  var sorted = copy spans, timeline = Timeline {}
  sorted.sort_by_int(span => span.start)
  for at, span in sorted {
    invariant every minute: Int { timeline.has(minute) == any_has(sorted[..at], minute) }

    timeline.add_latest(span)
  }

  timeline
}

fn Timeline.add_latest(edit self, span: Span) {
  proved require every added in @spans { added.start <= span.start }
  claim every minute: Int { @has(minute) == ((old self).has(minute) or span.has(minute)) }
  claim every added in @spans { added.start <= span.start }

  if @spans.last() is some(last) and span.start <= last.end {
    @spans[@spans.size - 1] = Span { start: last.start, end: max(last.end, span.end) }
  } else {
    @spans.push(span)
  }
}

// Returns true if any minute of the span is in the set.
pub fn Timeline.touches(self, span: Span) -> Bool {
  claim if not result {
    every minute in span.start..span.end { not @has(minute) }
  }

  claim if result {
    any own in @spans { own.overlap(span) > 0 }
  }

  claim if result {
    any minute in span.start..span.end { @has(minute) }
  }

  at = @spans.partition_point(own => own.end <= span.start)
  prove at == @spans.size or @has(max(@spans[at].start, span.start))
  at < @spans.size and @spans[at].start < span.end
}

// Returns the whole of the set's first span that has a minute of this one.
pub fn Timeline.first_touching(self, span: Span) -> Span? {
  claim every minute in span.start..span.end {
    if @has(minute) { result is some(first) and first.start <= minute }
  }

  first = try @spans.get(@spans.partition_point(own => own.end <= span.start))
  if first.start < span.end { first } else { none }
}

// Returns the parts of the set that are inside the span.
pub fn Timeline.within(self, span: Span) -> List<Span> {
  claim every part in result { span.start <= part.start and part.end <= span.end }
  claim every part in result {
    every minute in part.start..part.end { @has(minute) }
  }

  claim every minute in span.start..span.end { any_has(result, minute) == @has(minute) }
  claim every i in 0..result.size {
    every j in 0..i { result[j].end < result[i].start }
  }

  first = @spans.partition_point(own => own.end <= span.start)
  last = @spans.partition_point(own => own.start < span.end)
  @spans[first..last].map(own => Span {
    start: max(own.start, span.start),
    end: min(own.end, span.end),
  })
}

// Counts the span's minutes that are in the set.
pub fn Timeline.minutes_in(self, span: Span) -> Int {
  claim result == range_list(span.start, span.end).count(minute => @has(minute))

  first = @spans.partition_point(own => own.end <= span.start)
  last = @spans.partition_point(own => own.start < span.end)
  var total = 0
  spec var done: Int = span.start
  for at in first..last {
    invariant done == if at == first { span.start } else { min(@spans[at - 1].end, span.end) }
    invariant span.start <= done
      and total == range_list(span.start, done).count(minute => @has(minute))

    spec from = max(@spans[at].start, span.start)
    spec until = min(@spans[at].end, span.end)
    prove every minute in done..from { not @has(minute) }
    prove every minute in from..until { @has(minute) }
    prove range_list(span.start, from).count(minute => @has(minute)) == total
    total += @spans[at].overlap(span)
    spec done = until
  }

  total
}

// Says whether the minute is in the set, and gives the first later minute for which that changes.
pub fn Timeline.state_at(self, minute: Minute) -> (Bool, Minute) {
  require minute < forever
  claim minute < result.1 and every later in minute..result.1 { @has(later) == result.0 }

  at = @spans.partition_point(own => own.end <= minute)
  next = @spans.get(at) else return (false, forever)
  if next.start <= minute { (true, next.end) } else { (false, next.start) }
}
