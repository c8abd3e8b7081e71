import ./calendar { FormerSlot }
import ./helpers { bookings, rebuilt, room }
import ./sensors { RoomLog }

// Describes what became of the booking called b2.
fn b2(booked: [Booking], rooms: [RoomLog]) -> Text {
  verdicts = rebuilt(booked, rooms).verdicts
  verdict = verdicts.first_where(verdict => verdict.booking.id == "b2") else panic("b2 is booked")
  meeting = verdict.meetings.first() else return "{verdict.outcome.name}"
  "{verdict.outcome.name} {meeting.room.shown} {meeting.traced_by?.words else "-"}"
}

// Returns the room of each meeting that has a booking, and that booking.
fn attached(booked: [Booking], rooms: [RoomLog]) -> List<Text> {
  rebuilt(booked, rooms).meetings
    .filter_map(meeting => meeting.booking.map(booking => "{meeting.room.shown} {booking.id}"))
}

test "a group is traced by the laptop from its other meetings" {
  booked = bookings("b1@7:00-8:00 b2@10:00-11:00")
  oak = room("Oak", "7:00-8:00", "pc7@7:02-7:58")
  expect b2(booked, [oak, room("Elm", "10:05-11:00", "pc7@10:07-10:58")])
    == "moved Elm their laptop"
  expect b2(booked, [oak, room("Elm", "10:05-11:00", "pc9@10:07-10:58")]) == "no_show"
  expect b2(booked, [oak, room("Elm", "11:00-12:00", "pc7@11:02-11:58")]) == "no_show"
}

test "a laptop that everyone uses points to nobody" {
  booked = bookings("a@5:00-6:00 b1@7:00-8:00 b2@10:00-11:00")
  oak = room("Oak", "5:00-6:00 7:00-8:00", "loaner@5:02-5:58 loaner@7:02-7:58")
  expect b2(booked, [oak, room("Elm", "10:05-11:00", "loaner@10:07-10:58")]) == "no_show"
}

test "a very late group is known by its organizer's laptop" {
  expect b2(bookings("b2@10:00-11:00"), [room("Oak", "10:40-11:00", "B@10:41-10:59")])
    == "held Oak their laptop"
}

test "a group may go to the room that it used to have" {
  booking = bookings("b2@10:00-11:00")[0]
  former = FormerSlot { slot: bookings("b2@10:00-11:00", "Elm")[0].slot, until: 0 }
  rebooked = Booking { ..booking, former_slots: [former] }
  expect b2([rebooked], [room("Oak", ""), room("Elm", "10:00-10:40")])
    == "moved Elm booked there before"
}

test "timing is enough only for a group that was shut out, and with one candidate" {
  booked = bookings("a@9:00-10:00 b2@10:00-11:00")
  overrun = room("Oak", "9:00-10:20")
  elm = room("Elm", "10:05-11:00")
  expect b2(booked, [overrun, elm]) == "moved Elm timing only"
  expect b2(booked, [room("Oak", "9:00-10:00"), elm]) == "no_show"
  expect b2(booked, [overrun, elm, room("Ash", "10:02-10:55")]) == "room_taken"
}

test "a group that was shut out may use a room that's booked but empty" {
  booked = bookings("a@9:00-10:00 b2@10:00-11:00") + bookings("c@10:00-11:00", "Elm")
  overrun = room("Oak", "9:00-10:20")
  expect b2(booked, [overrun, room("Elm", "10:05-11:00", "b@10:07-10:58")])
    == "moved Elm their laptop"
  expect b2(booked, [overrun, room("Elm", "10:05-11:00", "c@10:07-10:30 b@10:31-10:58")])
    == "room_taken"
}

test "one meeting isn't given to two bookings" {
  booked = bookings("b1@10:00-11:00", "Ash") + bookings("b2@10:00-11:00")
  expect b2(booked, [room("Oak", ""), room("Elm", "10:05-11:00", "b@10:07-10:58")]) == "no_show"
}

test "timing needs both ends to be within 15 minutes, and no other group that was shut out" {
  booked = bookings("a@9:00-10:00 b2@10:00-11:00")
  overrun = room("Oak", "9:00-10:20")
  expect b2(booked, [overrun, room("Elm", each("9:45-11:15", "10:15-10:45"))])
    == "moved Elm timing only"
  expect b2(booked, [overrun, room("Elm", each("9:44-11:00", "10:16-11:00", "10:00-11:16"))])
    == "room_taken"

  rivals = bookings("c@9:00-10:00", "Ash") + booked + bookings("d@10:00-11:00", "Ash")
  expect b2(rivals, [overrun, room("Ash", "9:00-10:20"), room("Elm", "10:05-11:00")])
    == "room_taken"
}

test "a group whose room was free isn't traced to one that others had booked" {
  booked = bookings("b2@10:00-11:00") + bookings("c@10:00-11:00", "Elm")
  expect b2(booked, [room("Oak", ""), room("Elm", "10:05-11:00", "b@10:07-10:58")]) == "no_show"
}

test "a laptop doesn't trace a group to a meeting that's mostly outside its slot" {
  elm = room("Elm", "10:45-11:45", "b@10:46-11:44")
  expect b2(bookings("b2@10:00-11:00"), [room("Oak", ""), elm]) == "no_show"
}

test "a group is traced to one meeting, by the strongest clue, and only if it has none" {
  booking = bookings("b2@10:00-11:00")[0]
  former = FormerSlot { slot: bookings("b2@10:00-11:00", "Ash")[0].slot, until: 0 }
  booked = [Booking { ..booking, former_slots: [former] }]
  ash = room("Ash", "10:00-11:00")
  elm = room("Elm", "10:10-10:50", "b@10:11-10:49")
  expect attached(booked, [room("Oak", ""), ash, elm]) == ["Elm b2"]
  expect attached(booked, [room("Oak", "10:00-11:00"), ash, elm]) == ["Oak b2"]
}

test "a series is traced by its laptop, whoever organizes it" {
  booked = bookings("a@7:00-8:00 b2@10:00-11:00").map(booking => Booking { ..booking, series: "s" })
  oak = room("Oak", "7:00-8:00", "pc7@7:02-7:58")
  expect b2(booked, [oak, room("Elm", "10:05-11:00", "pc7@10:07-10:58")])
    == "moved Elm their laptop"
}

test "the meeting in question doesn't count toward whose a laptop is" {
  booked = bookings("b1@7:00-8:00 a@9:00-10:00 b2@10:00-11:00") + bookings("c@10:00-11:00", "Elm")
  oak = room("Oak", "7:00-8:00 9:00-10:20", "pc7@7:02-7:58")
  expect b2(booked, [oak, room("Elm", "10:05-11:00", "pc7@10:07-10:58")])
    == "moved Elm their laptop"
}

test "a canceled booking's meeting still keeps another walk-in from being the only one" {
  canceled = Booking {
    ..bookings("c@10:00-11:00", "Elm")[0],
    status: :canceled(helpers.at("10:10")),
  }

  booked = bookings("a@9:00-10:00 b2@10:00-11:00") + [canceled]
  rooms = [room("Oak", "9:00-10:20"), room("Elm", "10:05-11:00"), room("Ash", "10:02-10:55")]
  expect b2(booked, rooms) == "room_taken"
}
