import ./calendar { Booking, FormerSlot }
import ./helpers { at, bookings, rebuilt, room }
import ./sensors { RoomLog }

// Returns a table's rows, without its headings.
fn rows_of(section: Section, booked: [Booking], rooms: [RoomLog]) -> List<Text> {
  day = rebuilt(booked, rooms)
  table_of(section, day, Zone.new_utc(), Opening {}).rows.map(row => row.join("|"))
}

fn given_up(room_name: Str, until: Str) -> FormerSlot {
  FormerSlot { slot: bookings("b@10:10-11:00", room_name)[0].slot, until: at(until) }
}

test "an overrun's row tells the minutes over from the minutes lost, and says what followed" {
  (is_canceled, former_slots, fate) = each(
    (false, List<FormerSlot>(), "weren't seen"),
    (true, List.filled(1, given_up("Oak", "10:12")), "canceled"),
    (false, List.filled(1, given_up("Oak", "10:12")), "rebooked"),
  )
  var booked = bookings("a@9:00-10:00 b@10:10-11:00")
  if is_canceled { booked[1].status = :canceled(none) }
  booked[1].former_slots = former_slots
  if fate == "rebooked" { booked[1].slot.span = helpers.span("15:00-16:00") }
  expect rows_of(:overruns, booked, [room("Oak", "9:00-10:20")])
    == ["Oak|1970-01-01 10:00|20|a|a|b|10|{fate}"]
}

test "a booking that changed rooms twice moved from the second" {
  var booked = bookings("b@10:10-11:00")
  booked[0].former_slots = [given_up("Ash", "7:00"), given_up("Elm", "8:00")]
  expect rows_of(:moves, booked, [room("Oak", "10:10-11:00")])
    == ["1970-01-01 10:10|b|b|Elm|Oak|calendar change"]
}

test "a booking's used minutes are those of all its meetings" {
  expect rows_of(:bookings, bookings("a@9:00-12:00"), [room("Oak", "9:00-10:00 11:00-11:30")])
    == ["a|a|Oak|1970-01-01 09:00|180|90|held"]
}

test "a meeting's row says how it was told from the one before" {
  oak = room("Oak", "9:00-10:10 10:14-11:00", "ann@9:02-10:08 bo@10:16-10:58")
  expect rows_of(:meetings, bookings("a@9:00-10:00 b@10:00-11:00"), [oak]) == [
    "Oak|1970-01-01 09:00|1970-01-01 10:10|70|a|a|",
    "Oak|1970-01-01 10:14|1970-01-01 11:00|46|b|b|new laptop, lull",
  ]
}
