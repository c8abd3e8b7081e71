import ./helpers { span }

test "overlapping bookings and outages don't count a minute twice" {
  room = Timelines {
    used: Timeline.of([span("8:50-9:30")]),
    booked: Timeline.of([span("9:00-10:00"), span("9:00-10:30"), span("11:30-13:00")]),
    unwatched: Timeline.of([span("9:20-9:45"), span("9:40-9:50"), span("10:40-11:00")]),
  }

  logged = span("8:00-12:00")
  always_open = Timeline.of([logged])
  expect Kind.all.map(kind => room.minutes(kind, always_open, logged)) == [30, 10, 70, 20, 110]

  open = Timeline.of([span("8:55-9:10"), span("9:45-10:35"), span("11:50-14:00")])
  expect Kind.all.map(kind => room.minutes(kind, open, logged)) == [10, 5, 50, 5, 5]
}
