import random
import ./helpers { at, clock, clocks }
import ./timeline { Timeline }
import ./tuning { Tuning }

// A booking whose id begins with x was canceled once it had begun.
fn found(bookings: Str, motion: Str, sessions: Str = "") -> Text {
  activity =
    Activity(helpers.motion(motion), helpers.sessions(sessions), Timeline.of([]), Tuning {})
  var booked = helpers.bookings(bookings)
  for edit booking in booked {
    if booking.id.starts_with("x") { booking.status = :canceled(booking.slot.span.start + 1) }
  }

  find(Name("Oak"), activity, turns.by_room(booked).values().flat_map(own => own))
    .filter_map(
      meeting => "{meeting.booking?.id else "walk-in"} {clocks(try meeting.listed_span(activity))}"
    )
    .join(", ")
}

test "a meeting belongs to the booking that it fits" {
  expect found("a@9:00-10:00", "8:52-10:20") == "a 8:52-10:20"
  expect found("a@9:00-10:00", "9:05-9:15") == "a 9:05-9:15"
  expect found("a@9:00-10:00 b@10:00-11:00", "9:52-10:55") == "b 9:52-10:55"
  expect found("", "9:00-9:30") == "walk-in 9:00-9:30"
}

test "people who come after half of the slot has gone are a walk-in" {
  expect found("a@9:00-10:00", "9:29-9:55") == "a 9:29-9:55"
  expect found("a@9:00-10:00", "9:30-9:55") == "walk-in 9:30-9:55"
}

test "a double booking's meeting goes to the closer slot" {
  expect found("a@9:00-11:00 b@9:00-9:30", "9:02-9:33") == "b 9:02-9:33"
}

test "a group that had to wait keeps its booking" {
  expect found("a@9:00-10:00 b@10:00-11:00", "9:00-10:24 10:35-11:20")
    == "a 9:00-10:24, b 10:35-11:20"
}

test "a group that had to wait keeps its booking when it overruns in turn" {
  booked = "a@9:00-10:00 b@10:00-10:30 c@10:30-11:00"
  expect found(booked, "9:00-10:16 10:19-10:46 10:50-11:15")
    == "a 9:00-10:16, b 10:19-10:46, c 10:50-11:15"
}

test "a group comes back from a break, but other people are a walk-in" {
  expect found("a@9:00-17:00", "9:00-12:00 13:30-17:10") == "a 9:00-12:00, a 13:30-17:10"
  expect found("a@9:00-10:00", "9:00-9:20 9:40-9:58", "ann@9:01-9:19 bo@9:41-9:57")
    == "a 9:00-9:20, walk-in 9:40-9:58"
  expect found("a@9:00-10:00", "9:00-9:20 9:45-10:15") == "a 9:00-9:20, walk-in 9:45-10:15"
  expect found("a@9:00-10:00", "9:00-9:20 9:45-10:15", "ann@9:01-9:19 ann@9:46-10:14")
    == "a 9:00-9:20, a 9:45-10:15"
}

test "a meeting has to share half of the shorter of itself and the slot" {
  expect found("a@9:00-10:00", "8:50-9:10") == "a 8:50-9:10"
  expect found("a@9:00-10:00", "8:50-9:09") == "walk-in 8:50-9:09"
}

test "a group's laptop doesn't give it a meeting outside its slot" {
  expect found("a@9:00-10:00", "9:00-9:20 9:55 10:02-10:30", "ann@9:01-9:19 ann@10:03-10:29")
    == "a 9:00-9:20, walk-in 10:02-10:30"
}

test "a group that's back from a break keeps its overrun" {
  laptops = "ann@9:02-10:29 ann@10:46-12:39"
  expect found("a@9:00-12:00 b@12:00-13:00", "9:00-10:30 10:45-12:40", laptops)
    == "a 9:00-10:30, a 10:45-12:40"
}

test "a walk-in is split off a group that's back from a break" {
  expect found("a@9:00-12:00", "9:00-10:30 10:45-11:58 12:03-12:45")
    == "a 9:00-10:30, a 10:45-11:58, walk-in 12:03-12:45"
}

test "so is the next group, if it comes very early" {
  laptops = "ann@9:00-10:47 ann@11:10-12:14 bo@12:14-12:55"
  expect found("a@9:00-12:00 b@12:30-13:00", "9:00-10:47 11:10-12:55", laptops)
    == "a 9:00-10:47, a 11:10-12:14, b 12:14-12:55"
}

test "a break changes nothing about how a group's meeting ends, or about who follows it" (
  seed: u64,
) {
  var rng = random.new(seed)
  booked = "a@9:00-12:00 {each("", "b@12:00-13:00", "b@12:30-13:00", "a2@12:00-13:00")}"
  left = at("11:50") + rng.below(55)
  came = left + rng.below(9)
  next = clocks(Span { start: came, end: came + 5 + rng.below(60) })
  (next_motion, next_laptop) = each(("", ""), (next, ""), (next, "bo@{next}"))
  until = clock(left)
  unbroken = found(booked, "9:00-{until} {next_motion}", "ann@9:00-{until} {next_laptop}")

  paused = at("9:10") + rng.below(120)
  before = "9:00-{clock(paused)}"
  back = clock(paused + 11 + rng.below(15))
  expect found(
    booked,
    "{before} {back}-{until} {next_motion}",
    "ann@{before} ann@{back}-{until} {next_laptop}",
  ) == unbroken.replace("a 9:00-", "a {before}, a {back}-")
}

test "in a chain of overruns with a lull at each changeover, every group has its own booking" (
  seed: u64,
) {
  var rng = random.new(seed), booked = "", moving = "", expected = List<Text>()
  var due = at("9:00"), start = due
  for id in ["a", "b", "c", "d"] {
    slot = Span { start: due, end: due + 30 * (1 + rng.below(2)) }
    meeting = Span { start, end: slot.end + rng.below(21) }
    booked.add(" {id}@{clocks(slot)}")
    moving.add(" {clocks(meeting)}")
    expected.push("{id} {clocks(meeting)}")
    due = slot.end
    start = meeting.end + 3 + rng.below(2)
  }

  expect found(booked, moving) == expected.join(", ")
}

test "past its booked end, a meeting lasts through its last motion, but for a look or two" {
  (moving, end) = each(
    ("9:00-9:55", "10:00"),
    ("9:00-10:12", "10:12"),
    ("9:00-9:55 10:01", "10:00"),
    ("9:00-9:55 10:08 10:15-10:17", "10:00"),
    ("9:00-10:12 10:14", "10:15"),
    ("9:00-9:55 10:05 10:10 10:15", "10:16"),
    ("9:00-9:55 10:15-10:18", "10:18"),
  )
  expect found("a@9:00-10:00", moving, "ann@9:02-10:20") == "a 9:00-{end}"
}

test "a meeting that only a laptop shows ends at its booked end, if it's still long enough" {
  expect found("a@9:30-10:00", each("", "10:05"), "ann@9:40-10:10") == "a 9:40-10:00"
  expect found("a@9:00-10:00", "9:00-9:20", "ann@9:01-9:19 ann@9:56-10:20") == "a 9:00-9:20"
  expect found("a@9:00-10:00", "9:00-9:55", "ann@9:02-9:58 ann@10:02-10:14") == "a 9:00-10:00"
}

test "a laptop counts in full inside a slot, and for a walk-in" {
  expect found("a@9:00-10:00", "9:00-9:30", "ann@9:02-9:50") == "a 9:00-9:50"
  expect found("", "9:00-9:55", "ann@9:02-10:20") == "walk-in 9:00-10:20"
  expect found("a1@9:00-10:00 a2@10:00-11:00", "9:00-9:55", "ann@9:02-10:20")
    == "a1 9:00-10:00, a2 10:00-10:20"
}

test "what's left of a laptop's minutes is neither a walk-in nor the next group's meeting" {
  booked = "a@9:00-10:00 {each("", "b@10:00-10:30")}"
  expect found(booked, "9:00-9:55 9:54 9:54 9:54", "ann@9:02-9:40 ann@9:50-10:20") == "a 9:00-10:00"
}

test "a new laptop still shows a group that sits still" {
  expect found("a@9:00-10:00 b@10:00-11:00", "9:00-9:55", "ann@9:02-9:54 bo@10:02-10:30")
    == "a 9:00-9:55, b 10:02-10:30"
}

type SlotLength = Int where 10 <= it <= 480
type Gap = Int where 0 <= it <= 10

test "with no sign, an overrun takes under 30 minutes of the next slot, and under half" (
  length: SlotLength,
  gap: Gap,
) {
  due = at("10:00") + gap
  booked = "a@9:00-10:00 b@{clocks(Span { start: due, end: due + length })}"
  for covered in [5, 29, 30, 31, (length - 1) / 2, (length + 1) / 2, length] {
    if covered > length { continue }
    left = clock(due + covered)
    expect found(booked, "9:00-{left}")
      == if covered < 30 and 2 * covered < length {
        "a 9:00-{left}"
      } else {
        "a 9:00-{clock(due)}, b {clock(due)}-{left}"
      }
  }
}

test "what follows in a canceled slot is a walk-in, unless it fits a booking that stands" {
  booked = "a@9:00-10:00 x@10:00-13:00"
  expect found("{booked} c@10:12-11:00", "9:00-11:00") == "a 9:00-10:00, c 10:00-11:00"
  expect found("{booked} c@11:00-12:00", "9:00-12:00")
    == "a 9:00-10:00, walk-in 10:00-11:00, c 11:00-12:00"
  expect found("a@9:00-10:00 x@10:00-10:15 c@10:15-11:00", "9:00-11:00")
    == "a 9:00-10:00, walk-in 10:00-10:15, c 10:15-11:00"
  expect found(booked, "9:00-11:00", "ann@9:02-9:40 bo@9:50-10:20 ann@10:30-10:50")
    == "a 9:00-9:50, walk-in 9:50-11:00"
}

test "a canceled slot splits a walk-in at its start, and nowhere else" {
  expect found("x@10:00-11:00", "9:00-11:00") == "walk-in 9:00-10:00, walk-in 10:00-11:00"
  expect found("x@10:00-11:00", "9:50-11:00 11:04-12:00") == "walk-in 9:50-12:00"
}

test "use just before a canceled slot is its group's, unless the earlier group's laptop is back" {
  booked = "a@9:00-10:00 x@10:00-11:00"
  expect found(booked, "9:00-9:30 9:50-11:00") == "a 9:00-9:30, walk-in 9:50-11:00"
  expect found(booked, "9:00-9:30 9:50-11:00", "ann@9:00-9:30 ann@9:50-9:58")
    == "a 9:00-9:30, a 9:50-10:00, walk-in 10:00-11:00"
}

test "a short booking's group keeps its meeting, and no more, when the next laptop comes early" {
  expect found("a@9:45-10:00 b@10:00-10:30", "9:42-10:25", "pc@9:47-10:23")
    == "a 9:42-10:00, b 10:00-10:25"
}

test "if the calendar gives two groups their meetings, so it does with the second's laptop" {
  start = each(at("9:30"), at("9:45"), at("9:50"))
  booked = "a@{clock(start)}-10:00 b@10:00-11:00"
  for came in start - 10..start + 15 {
    moving = "{clock(came)}-11:00"
    if found(booked, moving) != "a {clock(came)}-10:00, b 10:00-11:00" { continue }
    for plugged in max(came, at("9:45"))..at("10:10") {
      [first, second] = found(booked, moving, "pc@{clock(plugged)}-11:00")
          .split(',')
          .map(part => part.trim())
        else panic("there are two meetings")
      expect first.starts_with("a ") and helpers.span(first[2..]).end <= at("10:00")
      expect second.starts_with("b ")
    }
  }
}
