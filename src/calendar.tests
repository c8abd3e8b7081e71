import ./helpers { at, span }

// Each line has an id, a room, a status and the time of the change. All are for 9:00 to 10:00.
fn bookings_of(lines: [Str]) -> List<Booking> {
  var text = "start,end,booking,room,status,changed_at\n"
  for line in lines { text.add("1970-01-01 09:00,1970-01-01 10:00,{line}\n") }
  read(text, zone.Zone.new_utc())
}

test "the latest change wins, wherever it is in the file" {
  bookings = bookings_of(["a,Elm,,1970-01-01 08:30", "a,Oak,confirmed,"])
  oak = Slot { room: Name("Oak"), span: span("9:00-10:00") }
  expect bookings == [
    Booking {
      id: "a",
      title: "a",
      slot: Slot { ..oak, room: Name("Elm") },
      former_slots: [FormerSlot { slot: oak, until: at("8:30") }],
    },
  ]
}

test "a cancellation wins a tie, and one with no time is final" {
  changed_at = each("1970-01-01 08:00", "")
  bookings = bookings_of(["a,Oak,Cancelled,{changed_at}", "a,Oak,,1970-01-01 08:00"])
  expect bookings.map(booking => booking.is_canceled) == [true]
}

test "a canceled booking can be restored" {
  bookings = bookings_of(["a,Oak,canceled,1970-01-01 07:00", "a,Oak,,1970-01-01 08:00"])
  expect bookings.map(booking => booking.is_canceled) == [false]
}

test "a repeated row is one booking, but two that disagree are refused" {
  expect bookings_of(["a,Oak,,", "a,Oak,,"]).size == 1
  expect bookings_of(["a,Oak,,", "a,Elm,,"]) fails BadRow { line: 3, .. }
}

test "an unknown status and an empty slot are refused" {
  expect bookings_of(["a,Oak,deleted,"]) fails BadRow { line: 2, .. }
  text = "booking,room,start,end,status\na,Oak,2027-01-04 09:00,2027-01-04 09:00,\n"
  expect read(text, zone.Zone.new_utc()) fails BadRow { line: 2, problem: "end isn't after start" }
}
