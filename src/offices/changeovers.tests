// How a meeting ends, whatever follows it and whoever's laptop is on the display.
import random
import zone
import ../helpers
import ../meetings { Meeting }
import ../overruns
import ../report { Section }
import ../timeline { Span }
import ../tuning { Tuning }
import ./files { Files, Row, each_of, lasting, stamp }

// Ann has Oak until 10:00, and other people may follow her, with or without a sign of it.
fn changeover_morning(edit rng: random.Rng) -> Files {
  var files = Files {}
  (start, due) = (helpers.at("9:00"), helpers.at("10:00"))
  files.bookings.push(Row { id: "a", slot: Span { start, end: due }, organizer: "ann" })
  for hour in 8..15 { files.motion.push("oak,{stamp(60 * hour)},heartbeat,") }

  left = due - 20 + rng.below(60)
  came = left + each_of(edit rng, [0, 0, 1, 4, 9])
  end = came + 3 + rng.below(each_of(edit rng, [30, 150]))
  files.add_motion("oak", start, left)
  files.add_motion("oak", came, end)
  for _ in 0..each_of(edit rng, [0, 0, 4]) { files.add_motion("oak", came, came + 1) }
  if rng.below(3) == 0 { files.add_laptop("oak", "ann", start + 2, left) }
  if rng.below(3) == 0 { files.add_laptop("oak", "guest", came + 1, end) }
  files
}

// Returns the meetings that there are with these rows added to the calendar.
fn Files.meetings_with(self, rows: List<Row>) -> List<Meeting> {
  Files { ..self, bookings: @bookings + rows }.rebuild(Tuning {}).meetings
}

// What became of Bob's booking, which followed Ann's in Oak.
type Sequel = stands | released | canceled_at_once | rebooked

// A group that's booked until 10:00 meets in Oak, and another is booked there next. Elm has a
// walk-in that the next group could be taken for.
data Morning { group: Group, next: Next, is_replugged: Bool, leaves_in_a_rush: Bool }
type Group = booked_here | booked_elsewhere | shut_out
type Next = none_booked | absent | absent_from_half_hour | very_late

// Returns the tables that say who met, who overran and who didn't come.
fn Morning.report(self, left: Int, looks: Str, unplugged: Int) -> Text {
  var booked = match @group {
    :booked_here => helpers.bookings("a@9:00-10:00")
    :booked_elsewhere => helpers.bookings("a@9:00-10:00", "Ash")
    :shut_out =>
      helpers.bookings("z@8:00-9:00 a@9:00-10:00", "Ash") + helpers.bookings("y@9:00-9:45")
  }

  if @next is not :none_booked {
    booked += helpers.bookings(
      "b@10:00-{if @next is :absent_from_half_hour { "10:30" } else { "11:30" }}"
    )
  }

  moving = "9:00-{helpers.clock(left)} {looks}"
    + (if @leaves_in_a_rush { " {helpers.clock(left - 1)}".repeat(4) } else { "" })
    + (if @next is :very_late { " 10:52-11:30" } else { "" })
  connected =
    (if @is_replugged { "a@9:02-9:40 a@9:46" } else { "a@9:02" }) + "-{helpers.clock(unplugged)}"
  rooms = [
    helpers.room("Oak", moving, connected),
    helpers.room("Elm", "10:02-11:28"),
    helpers.room("Ash", if @group is :shut_out { "8:00-9:20" } else { "" }),
  ]
  sections = Section.all.filter(section => section is not :outages)
  report.as_text(helpers.rebuilt(booked, rooms), sections, zone.Zone.new_utc())
}

test "a slot that's given up once it's begun ends the meeting before as if it stood" (seed: u64) {
  var rng = random.new(seed)
  files = changeover_morning(edit rng)
  start = helpers.at("10:00") + each_of(edit rng, [0, 0, 10, 30])
  organizer = if rng.below(5) == 0 { "ann" } else { "bob" }
  row = Row { id: "b", slot: lasting(start, each_of(edit rng, [15, 60, 180])), organizer }
  status = if rng.below(2) == 0 { "released" } else { "canceled" }
  standing = files.meetings_with([row])

  var rows: List<Row> = [row.changed(status, stamp(start + each_of(edit rng, [1, 10, 3000])))]
  match rng.below(3) {
    0 => {}
    1 => rows.push(row)
    else =>
      rows += [row, Row { ..row, room: "elm", slot: lasting(9000, 60), changed_at: stamp(8000) }]
  }

  late = files.meetings_with(rows)
  expect late[0] == standing[0]
  expect late.get(1)?.changeover == standing.get(1)?.changeover
  expect late.all(meeting => meeting.booking?.id != "b")

  early = row.changed(status, stamp(start - each_of(edit rng, [0, 1, 30]), 59))
  for change in [early, Row { ..row, status: "canceled" }] {
    expect files.meetings_with([row, change]) == files.meetings_with([])
  }
}

test "a meeting ends by its booked end, or when the next organizer's laptop is connected" (
  sequel: Sequel,
  has_moved_in: Bool,
  seed: u64,
) {
  var rng = random.new(seed), files = changeover_morning(edit rng)
  due = helpers.at("10:00")
  files.displays.clear()
  files.add_laptop("oak", "ann", due - 58, due - 50)
  if has_moved_in { files.bookings[0].room = "elm" }

  start = due + each_of(edit rng, [0, 0, 20])
  row = Row { id: "b", slot: lasting(start, 60), organizer: "Bob" }
  files.bookings.push(row)
  match sequel {
    :stands => {}
    :released => files.bookings.push(row.changed("released", stamp(start + 10)))
    :canceled_at_once => files.bookings.push(row.changed("canceled", stamp(start)))
    :rebooked =>
      files.bookings.push(Row { ..row, slot: lasting(900, 60), changed_at: stamp(start + 5) })
  }

  // He may have tried it earlier, and unplugged it before his slot.
  plugged = due - 30 + rng.below(70)
  unplugged = max(plugged, start) + 1 + rng.below(50)
  files.add_laptop("oak", "bob", plugged, unplugged)
  if plugged > due - 10 and rng.below(2) == 0 { files.add_laptop("oak", "bob", due - 20, due - 14) }

  history = files.rebuild(Tuning {})
  for found in overruns.displacements(history) { expect found.lost.end <= plugged }
  if sequel is :canceled_at_once | :rebooked { return }
  for meeting in history.meetings.filter(meeting => meeting.booking?.id == "a") {
    expect meeting.span.end <= max(due, plugged)
  }
}

test "a laptop that's left behind counts as if it were unplugged once its group was out" (
  morning: Morning,
  seed: u64,
) {
  // A group that moved has no booked end until it's traced. Till then its laptop counts as a
  // walk-in's does, and so can be taken for the next group, or for what that group waited for.
  if morning.group is not :booked_here
      and (morning.is_replugged or morning.next is :absent_from_half_hour | :very_late) {
    return
  }

  var rng = random.new(seed), looks = ""
  left = helpers.at("9:52") + rng.below(20)
  for _ in 0..rng.below(3) {
    looks.add(" {helpers.clock(max(left, 600) + 3 + rng.below(25))}")
  }

  due_out = max(left, helpers.at("10:00"))
  expect morning.report(left, looks, due_out + 1 + rng.below(left + 30 - due_out))
    == morning.report(left, looks, due_out)
}
