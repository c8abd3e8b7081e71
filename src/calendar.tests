import ./helpers { at, span }

// Each line has an id, a room, a status and the time of the change. All are for 9:00 to 10:00.
fn bookings_of(lines: [Str]) -> List<Booking> {
  var text = "start,end,booking,room,status,changed_at\n"
  for line in lines { text.add("1970-01-01 09:00,1970-01-01 10:00,{line}\n") }
  read(text, zone.Zone.new_utc())
}

test "the latest change wins, wherever it is in the file" {
  bookings = bookings_of(["a,Elm,,1970-01-01 08:30", "a,Oak,confirmed,"])
  oak = Slot { room: Name("Oak"), span: span("9:00-10:00") }
  expect bookings == [
    Booking {
      id: "a",
      title: "a",
      slot: Slot { ..oak, room: Name("Elm") },
      former_slots: [FormerSlot { slot: oak, until: at("8:30") }],
    },
  ]
}

test "a cancellation wins a tie, and one with no time is final" {
  (changed_at, status) =
    each(("1970-01-01 08:00", Status.canceled(at("8:00"))), ("", Status.canceled(none)))
  bookings = bookings_of(["a,Oak,Cancelled,{changed_at}", "a,Oak,,1970-01-01 08:00"])
  expect bookings.map(booking => booking.status) == [status]
}

test "a canceled booking can be restored" {
  bookings = bookings_of(["a,Oak,canceled,1970-01-01 07:00", "a,Oak,,1970-01-01 08:00"])
  expect bookings.map(booking => booking.status) == [:standing]
}

test "a booking is canceled at the first such row since it last stood" {
  lines: List<Str> = [
    "a,Oak,canceled,1970-01-01 06:00",
    "a,Oak,,1970-01-01 07:00",
    "a,Oak,canceled,1970-01-01 08:00:59",
    "a,Oak,canceled,1970-01-01 11:00",
  ]
  expect bookings_of(lines)[0].status == :canceled(at("8:00"))
  expect bookings_of(lines[..2])[0].status == :standing
  expect bookings_of(lines[..2] + ["a,Oak,canceled,"])[0].status == :canceled(none)
}

test "a release cancels at the first of several such rows, and gives up the slot" {
  [booking] = bookings_of([
    "a,Oak,released,1970-01-01 09:25",
    "a,Oak,,",
    "a,Oak,RELEASED,1970-01-01 09:10:59",
  ]) else panic("there's one booking")
  expect booking.status == :released(at("9:10"))
  expect booking.former_slots
    == [FormerSlot { slot: booking.slot, until: at("9:10"), was_moved: false }]
}

test "a release wins a tie, but a later row brings the booking back" {
  (confirmed_at, status) =
    each(("09:10:00", Status.released(at("9:10"))), ("09:10:01", Status.standing))
  bookings = bookings_of(["a,Oak,released,1970-01-01 09:10", "a,Oak,,1970-01-01 {confirmed_at}"])
  expect bookings.map(booking => booking.status) == [status]
}

test "a booking that someone also canceled isn't just released, unless it has stood since" {
  released = "a,Oak,released,1970-01-01 09:10"
  canceled = "a,Oak,canceled,{each("", "1970-01-01 08:00", "1970-01-01 09:10", "1970-01-01 11:00")}"
  expect bookings_of([canceled, released])[0].status is :canceled(_)
  expect bookings_of([released, canceled, "a,Oak,,1970-01-01 08:00"])[0].status is :canceled(_)
  restored = bookings_of([released, canceled, "a,Oak,tentative,1970-01-01 08:01"])[0]
  expect (restored.status is :released(_)) == canceled.ends_with("08:00")
}

test "a release is refused if it has no time, or disagrees with a cancellation at the same time" {
  expect bookings_of(["a,Oak,,", "a,Oak,released,"]) fails BadRow { line: 3, .. }
  text = "booking,room,start,end,status\na,Oak,2027-01-04 09:00,2027-01-04 10:00,released\n"
  expect read(text, zone.Zone.new_utc()) fails BadRow { line: 2, .. }

  elsewhere = "a,Elm,{each("canceled", "released")},1970-01-01 09:10"
  expect bookings_of(["a,Oak,released,1970-01-01 09:10", elsewhere]) fails BadRow { line: 3, .. }
}

test "a repeated row is one booking, but two that disagree are refused" {
  expect bookings_of(["a,Oak,,", "a,Oak,,"]).size == 1
  expect bookings_of(["a,Oak,,", "a,Elm,,"]) fails BadRow { line: 3, .. }
}

test "an unknown status and an empty slot are refused" {
  expect bookings_of(["a,Oak,deleted,"]) fails BadRow { line: 2, .. }
  text = "booking,room,start,end,status\na,Oak,2027-01-04 09:00,2027-01-04 09:00,\n"
  expect read(text, zone.Zone.new_utc()) fails BadRow { line: 2, problem: "end isn't after start" }
}

test "only a cancellation cancels" {
  status = each("", "confirmed", "Tentative")
  expect bookings_of(["a,Oak,{status},"]).map(booking => booking.status) == [:standing]
}

test "a slot is given up when it's canceled or changed, and only while it was held" {
  former = bookings_of([
    "a,Oak,,1970-01-01 05:00",
    "a,Oak,canceled,1970-01-01 06:00",
    "a,Elm,,1970-01-01 07:00",
    "a,Ash,,1970-01-01 08:00",
  ])[0].former_slots
  expect former.map(given_up => (given_up.slot.room.shown, given_up.until))
    == [("Oak", at("6:00")), ("Elm", at("8:00"))]
}

test "a new title doesn't give up the slot" {
  text = """
      booking,room,start,end,status,title,changed_at
      a,Oak,1970-01-01 09:00,1970-01-01 10:00,,Plan,
      a,Oak,1970-01-01 09:00,1970-01-01 10:00,,Budget,1970-01-01 08:00
      """
  expect read(text, zone.Zone.new_utc()).map(booking => (booking.title, booking.former_slots.size))
    == [("Budget", 0)]
}

test "another spelling of the room neither gives up the slot nor disagrees" {
  changed_at = each("1970-01-01 09:05", "")
  expect bookings_of(["a,Oak,,", "a,OAK,,{changed_at}"]).map(booking => booking.former_slots.size)
    == [0]
}

test "a slot is rounded outward, and an organizer's case is ignored but an id's isn't" {
  text = """
      booking,room,start,end,status,organizer
      A,Oak,1970-01-01 09:00:40,1970-01-01 09:59:10,,Ann
      a,Oak,1970-01-01 10:00,1970-01-01 11:00,,ANN
      """
  [first, second] = read(text, zone.Zone.new_utc()) else panic("there are two bookings")
  expect first.slot.span == span("9:00-10:00")
  expect first.shares_organizer(second)
}
