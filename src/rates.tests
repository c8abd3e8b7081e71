import ./helpers { span }

test "a half is rounded up, and nothing is divided by nothing" {
  expect [(1, 8), (1, 200), (1, 201), (2, 3), (5, 5)].map(((part, whole)) => percent(part, whole))
    == [13, 1, 0, 67, 100]
  expect percent(0, 0) is none
}

test "a meeting that's seen during an outage isn't counted" {
  room = Timelines {
    used: Timeline.of([span("8:50-9:30")]),
    booked: Timeline.of([span("9:00-10:00")]),
    unwatched: Timeline.of([span("9:20-9:45")]),
  }

  expect Tally.of(room, Timeline.of([span("8:00-9:50")]), span("8:30-12:00"))
    == Tally { open: 80, watched: 55, booked: 25, used: 30, wasted: 5 }
}
