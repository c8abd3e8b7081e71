import ./helpers { back_to_back, bookings, clocks, rebuilt, room }

// Returns the meetings in Oak. A laptop has an organizer's name if that's an id's first letter.
fn in_oak(booked: [Booking], moving: Str, connected: Str) -> Text {
  rebuilt(booked, [room("Oak", moving, connected)]).meetings
    .map(meeting => "{meeting.booking?.id else "walk-in"} {clocks(meeting.span)}")
    .join(", ")
}

test "the next organizer's laptop ends a meeting, however early or briefly it was connected" {
  booked = bookings(back_to_back)
  expect in_oak(booked, "9:00-11:00", each("B@9:05-11:00", "b@9:44-10:20"))
    == "a 9:00-10:00, b 10:00-11:00"
  expect in_oak(booked, "9:00-10:25", "b@9:53-9:58 b@10:02-10:25") == "a 9:00-10:02, b 10:02-10:25"
  expect in_oak(booked, "9:00-10:20", "a@9:02-10:17 b@10:17-10:19") == "a 9:00-10:17"
  expect in_oak(bookings("a@9:00-9:30 b@10:00-11:00"), "9:00-11:00", "b@9:10-11:00")
    == "a 9:00-9:30, b 9:30-11:00"
}

test "a laptop with another name, or one that's gone before the slot, ends nothing" {
  expect in_oak(bookings(back_to_back), "9:00-11:00", "pc@9:44-11:00") == "a 9:00-11:00"
  expect in_oak(bookings(back_to_back), "9:00-10:20", "b@9:30-10:00") == "a 9:00-10:20"
}

test "neither a group that comes very early nor a booking inside another is handed over to" {
  expect in_oak(bookings("b@10:00-11:00"), "9:30-11:00", "b@9:32-10:58") == "b 9:30-11:00"
  expect in_oak(bookings("a@9:00-11:00 b@10:00-10:30"), "9:00-11:10", "b@10:05-10:25")
    == "a 9:00-11:10"
}

test "a meeting that moved here ends by its own booking" {
  booked = bookings("a@9:00-10:00", "Elm") + bookings("b@10:00-11:00")
  expect in_oak(booked, "9:00-10:12", "a@9:00-9:40 b@9:44-10:10") == "a 9:00-10:00, b 10:00-10:12"
}

test "the laptop stays with its own group, which can overrun in turn" {
  expect in_oak(bookings("{back_to_back} c@11:00-12:00"), "9:00-12:00", "b@9:44-11:20")
    == "a 9:00-10:00, b 10:00-11:20, c 11:20-12:00"
}

test "a laptop that's there through two earlier bookings ends both" {
  expect in_oak(bookings("z@8:00-9:00 {back_to_back}"), "8:00-11:00", "b@8:30-11:00")
    == "z 8:00-9:00, a 9:00-10:00, b 10:00-11:00"
}
