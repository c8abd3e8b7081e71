type Small = Int where 0 <= it <= 20

fn span_of(pair: (Small, Small)) -> Span { Span { start: pair.0, end: pair.0 + 1 + pair.1 / 4 } }

test "a moment is rounded down or up to a minute, also before 1970" {
  expect minute_of(Moment.from_seconds(119)) == 1
  expect minute_from(Moment.from_seconds(61)) == 2
  expect minute_from(Moment.from_seconds(60)) == 1
  expect minute_of(Moment.from_seconds(-1)) == -1
}

test "a timeline agrees with a plain set of minutes" (
  pairs: List<(Small, Small)>,
  asked: (Small, Small),
) {
  spans = pairs.map(pair => span_of(pair))
  window = span_of(asked)
  var minutes = Set<Int>()
  for span in spans {
    for minute in span.start..span.end {
      if window.start <= minute < window.end { minutes.add(minute) }
    }
  }

  timeline = Timeline.of(spans)
  expect timeline.touches(window) == (minutes.size > 0)
  expect timeline.first_touching(window).map(first => max(first.start, window.start))
    == minutes.keys().min()
  expect timeline.within(window).sum(part => part.length()) == minutes.size
  expect timeline.minutes_in(window) == minutes.size
}
