import ./calendar { FormerSlot }
import ./helpers { at, back_to_back, bookings, rebuilt, room }
import ./sensors { RoomLog }

fn displaced(booked: [Booking], rooms: [RoomLog]) -> List<(Text, Text, Int, Fate)> {
  displacements(rebuilt(booked, rooms))
    .map(found => (found.overran.id, found.displaced.id, found.lost.length(), found.fate))
}

test "the next group starts late, moves or isn't seen" {
  expect displaced(bookings(back_to_back), [room("Oak", "9:00-10:15 10:19-11:00")])
    == [("a", "b", 15, :started_late)]
  expect displaced(bookings(back_to_back), [room("Oak", "9:00-10:15"), room("Elm", "10:05-11:00")])
    == [("a", "b", 15, :moved("Elm"))]
  expect displaced(bookings(back_to_back), [room("Oak", "9:00-10:06")])
    == [("a", "b", 6, :not_seen)]
}

test "nobody is displaced within the grace, by a free slot or by themselves" {
  expect displaced(bookings(back_to_back), [room("Oak", "9:00-10:05")]) == []
  expect displaced(bookings("a@9:00-10:00 b@10:30-11:00"), [room("Oak", "9:00-10:25")]) == []
  expect displaced(bookings("a1@9:00-10:00 a2@10:10-11:00"), [room("Oak", "9:00-10:20")]) == []
  expect displaced(bookings("a@9:00-10:00 b@9:00-11:00"), [room("Oak", "9:00-10:20")]) == []
}

test "a long overrun displaces several groups" {
  booked = bookings("a@9:00-10:00 b@10:00-10:30 c@10:30-11:00")
  expect displaced(booked, [room("Oak", "9:00-10:45", "ann@9:01-10:44")])
    == [("a", "b", 30, :not_seen), ("a", "c", 15, :not_seen)]
}

fn changed_at(clock: Str, is_canceled: Bool) -> List<(Text, Text, Int, Fate)> {
  var booked = bookings(back_to_back)
  booked[1].former_slots = [FormerSlot { slot: booked[1].slot, until: at(clock) }]
  if is_canceled {
    booked[1].status = :canceled(none)
  } else {
    booked[1].slot.span = helpers.span("15:00-16:00")
  }

  displaced(booked, [room("Oak", "9:00-10:20")])
}

test "a booking that was given up counts only if that happened during the overrun" {
  expect changed_at("10:04", true) == [("a", "b", 20, :canceled)]
  expect changed_at("10:04", false) == [("a", "b", 20, :rebooked)]
  expect changed_at(each("9:59", "16:00"), each(true, false)) == []
}

test "a group that rebooked lost only the minutes before its organizer's laptop was connected" {
  var booked = bookings(back_to_back)
  booked[1].former_slots = [FormerSlot { slot: booked[1].slot, until: at("10:04") }]
  booked[1].slot.span = helpers.span("15:00-16:00")
  expect displaced(booked, [room("Oak", "9:00-10:15", "B@10:12-10:14")])
    == [("a", "b", 12, :rebooked)]
  expect displaced(booked, [room("Oak", "9:00-10:15", "b@9:30-10:01")]) == []
  expect displaced(booked, [room("Oak", "9:00-10:15", each("b@9:30-10:00", "c@10:12-10:14"))])
    == [("a", "b", 15, :rebooked)]
}
